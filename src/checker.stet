// Refuses the messages that `decode` would, as `build` makes them. From a script's first
// reconnection on, it reads them as `decode --resume` would.
import ./protocol { Lsn, Message, Xid }
import ./refusals { Refusal }
import ./resume { Resumer, Width }
import ./transactions { Transaction }

// What the resumer will need if it's turned on. Most scripts never reconnect, and a list is much
// cheaper to keep than its ledger.
data Past { printed: List<(Xid, Lsn)> = [], widths: Set<Width> = Set() }

pub type Checker {
  resumer: Resumer,
  past: Past?,  // It's handed over at the first reconnection.
}

pub fn Checker.new() -> Checker { Checker { resumer: Resumer(:off), past: Past {} } }

pub fn Checker.reconnect(edit self) {
  Past { printed, widths } = @past.take() else return
  @resumer.turn_on(printed, widths)
}

pub fn Checker.refuse_unless_decodable(edit self, take message: Message) {
  // A reconnection can leave a block open. A reader would take this message's bytes for an owner.
  if message is :content(none, _) and @resumer.open_block() is some(xid) {
    fail Refusal.inside_transaction(xid)
  }

  described = resume.width_in(message)
  outcome = @resumer.accept(message)
  edit past = @past else return
  if described is some(width) { past.widths.add(width) }
  if outcome is :committed(Transaction { xid, commit, .. }) { past.printed.push((xid, commit.lsn)) }
}
