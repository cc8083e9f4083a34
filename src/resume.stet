// Accepts what a reconnection leaves in a stream, and gives the assembler the rest.
//
// The stream doesn't mark a reconnection. The server just stops, wherever it is, and then sends its
// recent transactions again from their starts.
import ./ledger { Ledger }
import ./protocol { Commit, Message, Xid }
import ./transactions { Assembler, Outcome, Refusal }

pub type Mode =
  | off
  | ready  // It refuses what `off` does, but keeps what it would need to be turned on.
  | on

pub type Resumer {
  mode: Mode,
  assembler: Assembler,
  ledger: Ledger,
  // Those that were interrupted and haven't started over, and whether each is known for a replay.
  cut_off: Map<Xid, Bool> = Map(),
}

pub fn Resumer.new(mode: Mode) -> Resumer {
  Resumer { mode, assembler: Assembler(), ledger: Ledger() }
}

pub fn Resumer.turn_on(edit self) { @mode = :on }

pub fn Resumer.accept(edit self, take message: Message) -> Outcome {
  match @mode {
    :off => @assembler.accept(message)
    :ready => @pass_on(message)
    :on => @resume(message)
  }
}

// The transaction whose block the stream is in the middle of.
pub fn Resumer.open_block(self) -> Xid? {
  if @assembler.place is :block(xid) { xid } else { none }
}

// Lists the transactions that have started and not ended, apart from known replays.
pub fn Resumer.unfinished(self) -> List<Xid> {
  var xids = @assembler.unfinished()
  if @is_in_replay() { xids.retain(xid => @assembler.current() != xid) }
  for xid, is_replay in @cut_off {
    if not is_replay { xids.push(xid) }
  }

  xids.append(@ledger.missing.keys())
  xids.sort()
  xids.dedup()
  xids
}

fn Resumer.resume(edit self, take message: Message) -> Outcome {
  match (@assembler.place, message) {
    (_, :begin(xid, _) | :stream_start(xid, true)) => {
      @cut_off_current()
      @discard(xid)
    }
    (:between, :stream_start(xid, _) | :stream_commit(xid, _)) if @cut_off.has(xid) =>
      fail Refusal.cut_off(xid)
    (:between, :stream_abort(xid, savepoint)) if savepoint == xid => @discard(xid)
    (:between, :stream_commit(xid, commit)) => return @commit(xid, commit, message)
    (:whole(xid, announced), :commit(commit)) if commit.lsn == announced.lsn =>
      return @commit(xid, commit, message)
    else => {}
  }

  @pass_on(message)
}

fn Resumer.pass_on(edit self, take message: Message) -> Outcome {
  outcome = @assembler.accept(message)
  if outcome is :committed(transaction) { @ledger.record(transaction.xid, transaction.commit.lsn) }
  outcome
}

// Only a whole transaction shows that it's a replay before its commit.
fn Resumer.is_in_replay(self) -> Bool {
  @assembler.place is :whole(xid, announced) and @ledger.has_printed(xid, announced.lsn)
}

fn Resumer.commit(edit self, xid: Xid, commit: Commit, take message: Message) -> Outcome {
  if @ledger.has_printed(xid, commit.lsn) {
    @discard(xid)
    return :nothing
  }

  if @ledger.overtaken_by(xid, commit.lsn) is some(other) { fail Refusal.missing(other) }
  @pass_on(message)
}

fn Resumer.cut_off_current(edit self) {
  xid = @assembler.current() else return
  is_replay = @is_in_replay()
  if @assembler.place is :whole(_, announced) and not is_replay { @ledger.miss(xid, announced.lsn) }
  @discard(xid)
  @cut_off[xid] = is_replay
}

fn Resumer.discard(edit self, xid: Xid) {
  @assembler.discard(xid)
  @cut_off.swap_remove(xid)
}
