// Accepts what a reconnection leaves in a stream, and gives the assembler the rest.
//
// The stream doesn't mark a reconnection. The server just stops, wherever it is, and then sends its
// recent transactions again from their starts.
import ./ledger { Ledger }
import ./protocol { Commit, Layout, Lsn, Message, Oid, RowChange, Xid }
import ./refusals { Refusal }
import ./saved
import ./transactions { Assembler, Outcome, Transaction }

// A resumer that's off gives every message to the assembler as it is.
pub type Mode = off | on

// How many columns a table has been described with.
pub type Width = (Oid, Int)

pub fn width_in(message: Message) -> Width? {
  :content(_, :layout(layout)) = message else return none
  (layout.table, layout.columns.size)
}

// A row that fits only an older layout than the committed one, which a replay alone may use.
pub data Misfit { table: Oid, columns: Int, values: Int }

type RowFate =
  | pass_on         // The assembler holds it, or refuses it.
  | skip            // It's a known replay's, so it will never be printed.
  | misfit(Misfit)  // It's skipped too, and its commit is refused unless that's a replay.

// What a transaction was when it was cut off. Only a whole one can be known for a replay by then.
type CutOff = unfinished | known_replay

fn CutOff.of(is_replay: Bool) -> CutOff {
  if is_replay { :known_replay } else { :unfinished }
}

pub type Resumer {
  mode: Mode,
  assembler: Assembler,
  ledger: Ledger,
  cut_off: Map<Xid, CutOff> = Map(),  // Those that were interrupted, and haven't started over.
  widths: Set<Width> = Set(),
  misfits: Map<Xid, Misfit> = Map(),  // The first in each open transaction that has any.
}

pub fn Resumer.new(mode: Mode) -> Resumer {
  Resumer { mode, assembler: Assembler(), ledger: Ledger() }
}

// Goes on as if it had been on from the start, given what it didn't keep while it was off.
pub fn Resumer.turn_on(edit self, printed: [(Xid, Lsn)], take widths: Set<Width>) {
  @mode = :on
  @widths = widths
  for (xid, lsn) in printed { @ledger.record(xid, lsn) }
}

pub fn Resumer.accept(edit self, take message: Message) -> Outcome {
  match @mode {
    :off => @assembler.accept(message)
    :on => @resume(message)
  }
}

// The transaction whose block the stream is in the middle of.
pub fn Resumer.open_block(self) -> Xid? {
  if @assembler.place is :block(xid) { xid } else { none }
}

// Lists the transactions that have started and not ended, apart from known replays.
pub fn Resumer.unfinished(self) -> List<Xid> {
  var xids = @assembler.unfinished()
  if @is_in_replay() { xids.retain(xid => @assembler.current() != xid) }
  xids.append(@awaited())
  xids.sort()
  xids.dedup()
  xids
}

// The id and position that a message commits, if it's in its place and its transaction isn't cut
// off.
spec fn Resumer.commit_in(self, message: Message) -> (Xid, Lsn)? {
  match (@assembler.place, message) {
    (:between, :stream_commit(xid, commit)) if not @cut_off.has(xid) => (xid, commit.lsn)
    (:whole(xid, announced), :commit(commit)) if commit.lsn == announced.lsn => (xid, commit.lsn)
    else => none
  }
}

// Whether a commit isn't after the last one, and ends a transaction that has no changes left.
spec fn Resumer.is_early_and_empty(self, xid: Xid, lsn: Lsn) -> Bool {
  @assembler.last_commit is some(last)
    and lsn <= last
    and @assembler.is_open(xid)
    and every entry in @assembler.held(xid) { entry.item is :layout(_) }
}

fn Resumer.resume(edit self, take message: Message) -> Outcome {
  proved require @mode is :on
  spec before = old self

  // A state that's saved after a refusal is that of the message before.
  claim if fails { identical(self, before) }

  // Whatever is replayed, no position is passed on twice, and none is out of order.
  claim if succeeds and result is :committed(transaction) {
    @assembler.last_commit == transaction.commit.lsn
      and if before.assembler.last_commit is some(last) { last < transaction.commit.lsn }
  } else {
    @assembler.last_commit == before.assembler.last_commit
  }

  // What's passed on is what was held. It overtakes nothing that's missing.
  claim if succeeds and result is :committed(Transaction { xid, commit, steps, .. }) {
    steps == before.assembler.held(xid).map(entry => entry.item)
      and (every other, lsn in before.ledger.missing { other == xid or commit.lsn < lsn })
      and @ledger.has_printed(xid, commit.lsn)
      and not @ledger.missing.has(xid)
  }

  // A replay's commit is accepted, and passes on no change and no layout.
  claim if before.commit_in(old message) is some((xid, lsn))
      and before.ledger.has_printed(xid, lsn) {
    succeeds and result is :nothing
  }

  // So is an early commit with nothing to print, unless there's another reason to refuse it.
  claim if before.commit_in(old message) is some((xid, lsn))
      and before.is_early_and_empty(xid, lsn)
      and not before.misfits.has(xid)
      and (every other, announced in before.ledger.missing { other == xid or lsn < announced }) {
    succeeds and result is :nothing and not @assembler.is_open(xid)
  }

  claim if succeeds and result is :nothing {
    identical(@assembler.committed_layouts, before.assembler.committed_layouts)
  }

  // Any other commit is passed on or refused, and never dropped in silence.
  claim if succeeds and old message is :commit(_) | :stream_commit(_, _) {
    before.commit_in(old message) is some((xid, lsn))
      and (before.ledger.has_printed(xid, lsn)
        or before.is_early_and_empty(xid, lsn)
        or result is :committed(_))
  }

  // A begin or a first block is never refused. It starts afresh, and cuts off what it interrupts.
  claim if old message is :begin(xid, _) | :stream_start(xid, true) {
    succeeds
      and @assembler.is_fresh(xid)
      and not @cut_off.has(xid)
      and if before.assembler.current() is some(other) and other != xid { @cut_off.has(other) }
  }

  claim if old message is :stream_start(xid, false) | :stream_commit(xid, _)
      and before.cut_off.has(xid) {
    fails
  }

  // A whole transaction that's cut off is missing, and stays so until it's passed on, or comes
  // back at its position with nothing to print.
  claim if old message is :begin(_, _) | :stream_start(_, true)
      and before.assembler.place is :whole(xid, announced)
      and not before.ledger.has_printed(xid, announced.lsn) {
    @ledger.missing.get(xid) is some(lsn) and lsn <= announced.lsn
  }

  claim every xid, announced in before.ledger.missing {
    (@ledger.missing.get(xid) is some(lsn) and lsn <= announced)
      or (succeeds and result is :committed(transaction) and transaction.xid == xid)
      or (before.commit_in(old message) == (xid, announced)
        and before.is_early_and_empty(xid, announced))
  }

  match (@assembler.place, message) {
    (_, :begin(xid, _) | :stream_start(xid, true)) => {
      @cut_off_current()
      @discard(xid)
    }
    (:between, :stream_start(xid, _) | :stream_commit(xid, _)) if @cut_off.has(xid) =>
      fail Refusal.cut_off(xid)
    (:between, :stream_abort(xid, savepoint)) if savepoint == xid => @discard(xid)
    (:between, :stream_commit(xid, commit)) => return @commit(xid, commit, message)
    (:whole(xid, announced), :commit(commit)) if commit.lsn == announced.lsn =>
      return @commit(xid, commit, message)
    (:whole(xid, _) | :block(xid), :content(owner, :row(table, change))) => {
      fate = @fate_of_row(xid, table, change)
      if fate is not :pass_on {
        @assembler.skip_row(owner)
        if fate is :misfit(row) and not @misfits.has(xid) { @misfits[xid] = row }
        return :nothing
      }
    }
    else => {}
  }

  @pass_on(message)
}

fn Resumer.pass_on(edit self, take message: Message) -> Outcome {
  described = width_in(message)
  names_cut_off = message is :stream_abort(_, savepoint) and @awaits(savepoint)
  outcome = @assembler.accept(message, names_cut_off)
  if described is some(width) { @widths.add(width) }
  if outcome is :committed(Transaction { xid, commit, .. }) { @ledger.record(xid, commit.lsn) }
  outcome
}

// Whether a transaction was cut off, and is unfinished.
fn Resumer.awaits(self, xid: Xid) -> Bool {
  @cut_off.get(xid) is some(:unfinished) or @ledger.missing.has(xid)
}

// An id may be listed twice.
fn Resumer.awaited(self) -> List<Xid> {
  @ledger.missing.keys() + @cut_off.keys().filter(xid => @awaits(xid))
}

// Only a whole transaction shows that it's a replay before its commit.
fn Resumer.is_in_replay(self) -> Bool {
  @assembler.place is :whole(xid, announced) and @ledger.has_printed(xid, announced.lsn)
}

fn Resumer.fate_of_row(self, xid: Xid, table: Oid, change: RowChange) -> RowFate {
  // Blocks under a printed id may be a replay, or may yet turn out to be a new transaction.
  is_replay = @is_in_replay()
  may_be_replay = is_replay or (@open_block() == xid and @ledger.has_printed_id(xid))
  if not may_be_replay { return :pass_on }

  columns = @assembler.layout_for(xid, table)?.columns.size else return :pass_on
  values = change.width() else return :pass_on
  if values == columns {
    return if is_replay { :skip } else { :pass_on }
  }

  // A replay that hasn't described the table may be using any layout that it ever had.
  if @assembler.has_own_layout(xid, table) or not @widths.has((table, values)) { return :pass_on }
  if is_replay { :skip } else { :misfit(Misfit { table, columns, values }) }
}

fn Resumer.commit(edit self, xid: Xid, commit: Commit, take message: Message) -> Outcome {
  proved require @commit_in(message) == (xid, commit.lsn)
  claim every other, announced in old @ledger.missing {
    @ledger.missing.get(other) == announced
      or (succeeds and result is :committed(transaction) and transaction.xid == other)
      or (other == xid
        and announced == commit.lsn
        and (old self).is_early_and_empty(xid, announced))
  }

  if @ledger.has_printed(xid, commit.lsn) {
    @discard(xid)
    return :nothing
  }

  if @misfits.get(xid) is some(row) { fail Refusal.wrong_width(row.table, row.columns, row.values) }
  if @ledger.overtaken_by(xid, commit.lsn) is some(other) { fail Refusal.missing(other) }

  // The server leaves out a transaction with no changes unless it sends it in blocks, so a replay
  // can be the first to bring one.
  if @assembler.last_commit is some(last)
      and commit.lsn <= last
      and @assembler.has_no_changes(xid) {
    if @ledger.missing.get(xid) == commit.lsn { @ledger.stop_awaiting(xid) }
    @discard(xid)
    return :nothing
  }

  @pass_on(message)
}

fn Resumer.cut_off_current(edit self) {
  xid = @assembler.current() else return
  is_replay = @is_in_replay()
  if @assembler.place is :whole(_, announced) and not is_replay { @ledger.miss(xid, announced.lsn) }
  @drop_contents(xid)
  @cut_off[xid] = CutOff.of(is_replay)
}

fn Resumer.discard(edit self, xid: Xid) {
  @drop_contents(xid)
  @cut_off.swap_remove(xid)
}

fn Resumer.drop_contents(edit self, xid: Xid) {
  @assembler.discard(xid)
  @misfits.swap_remove(xid)
}

pub fn Resumer.into_saved(take self, edit numbering: saved.Numbering) -> saved.Resumer {
  saved.Resumer {
    assembler: (take @assembler).into_saved(edit numbering),
    ledger: (take @ledger).into_saved(),
    cut_off: Map.of_pairs(@cut_off.map((xid, cut) => (xid, cut is :known_replay))),
    widths: take @widths,
    misfits: take @misfits,
  }
}

// Returns none if no resumer could have been saved as this.
pub fn Resumer.restore(take stored: saved.Resumer, layouts: [Frozen<Layout>]) -> Resumer? {
  Resumer {
    mode: :on,
    assembler: try Assembler.restore(take stored.assembler, layouts),
    ledger: Ledger.restore(stored.ledger),
    cut_off: Map.of_pairs(stored.cut_off.map((xid, is_replay) => (xid, CutOff.of(is_replay)))),
    widths: take stored.widths,
    misfits: take stored.misfits,
  }
}
