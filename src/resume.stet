// Accepts what a reconnection leaves in a stream, and gives the assembler the rest.
//
// The stream doesn't mark a reconnection. The server just stops, wherever it is, and then sends its
// recent transactions again from their starts.
import ./protocol { Message, Xid }
import ./transactions { Assembler, Outcome, Refusal }

pub type Mode = off | on

pub type Resumer {
  mode: Mode,
  assembler: Assembler,
  cut_off: Set<Xid> = Set(),  // Those that were interrupted, and haven't started over.
}

pub fn Resumer.new(mode: Mode) -> Resumer { Resumer { mode, assembler: Assembler() } }

pub fn Resumer.turn_on(edit self) { @mode = :on }

pub fn Resumer.accept(edit self, take message: Message) -> Outcome {
  match @mode {
    :off => @assembler.accept(message)
    :on => @resume(message)
  }
}

// The transaction whose block the stream is in the middle of.
pub fn Resumer.open_block(self) -> Xid? {
  if @assembler.place is :block(xid) { xid } else { none }
}

// Lists the transactions that have started and not ended.
pub fn Resumer.unfinished(self) -> List<Xid> {
  (@assembler.unfinished() + @cut_off.keys()).sorted()
}

fn Resumer.resume(edit self, take message: Message) -> Outcome {
  match (@assembler.place, message) {
    (_, :begin(xid, _) | :stream_start(xid, true)) => {
      @cut_off_current()
      @discard(xid)
    }
    (:between, :stream_start(xid, _) | :stream_commit(xid, _)) if @cut_off.has(xid) =>
      fail Refusal.cut_off(xid)
    (:between, :stream_abort(xid, savepoint)) if savepoint == xid => @discard(xid)
    else => {}
  }

  @assembler.accept(message)
}

fn Resumer.cut_off_current(edit self) {
  xid = @assembler.current() else return
  @discard(xid)
  @cut_off.add(xid)
}

fn Resumer.discard(edit self, xid: Xid) {
  @assembler.discard(xid)
  @cut_off.swap_remove(xid)
}
