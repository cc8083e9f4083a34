// Which rollbacks are refused as strays.
import random
import server/scenarios { CommandResult, run_command }
import ./helpers { messages_of, refused, stream_of, with_tool }
import ./protocol { Commit, Content, Layout, Message, TruncateOptions, Xid }
import ./resume { Resumer }
import ./saved

const layout = Layout { table: 1, schema: [], name: [], identity: :default, columns: [] }

// Its savepoints are named by how far their ids are after its own.
data Open {
  sent: List<u32> = [],
  changes: List<u32> = [],
  rollbacks: List<(u32, u32)> = [],  // Each with the highest savepoint that had been named.
  highest: u32 = 0,
}

type Capture {
  is_resuming: Bool,
  resumer: Resumer,
  open: Map<Xid, Open> = Map(),
  cut_off: Set<Xid> = Set(),
}

// Returns false if the message is refused. A resumer goes through a state before each one.
fn Capture.accepts(edit self, message: Message) -> Bool {
  if @is_resuming {
    var numbering = saved.Numbering()
    stored = @resumer.into_saved(edit numbering)
    @resumer = Resumer.restore(stored, numbering.layouts()) else panic("a state reads back")
  }

  _ = @resumer.accept(message) catch _ { return false }
  true
}

fn Capture.is_stray(self, xid: Xid, savepoint: Xid) -> Bool {
  if @open.get(xid) is some(own) and own.sent.has(savepoint -% xid) { return false }
  @cut_off.has(savepoint)
    or @open.any((other, open) => other == savepoint or open.changes.has(savepoint -% other))
}

fn Open.roll_back(edit self, savepoint: u32) {
  if @rollbacks.any(((first, last)) => first <= savepoint <= last) { return }
  @highest = max(@highest, savepoint)
  @rollbacks.push((savepoint, @highest))
  @changes.retain(each => each < savepoint)
}

// Sends messages under a few ids at random, as a damaged capture might have them, so that
// transactions and savepoints keep meeting. A plain record of what was sent says which rollbacks
// have to be refused.
test "a rollback is refused exactly when its savepoint is only another transaction's" (
  seed: u32,
  is_resuming: Bool,
) {
  var rng = random.new(seed)
  var capture = Capture { is_resuming, resumer: Resumer(if is_resuming { :on } else { :off }) }
  expect capture.accepts(:content(none, :layout(layout)))
  contents: List<Content> = [
    :layout(layout),
    :row(1, :insert([])),
    :truncate([1], TruncateOptions {}),
  ]
  for step in 1..=80 {
    // The ids wrap around.
    (xid, savepoint) = (u32.wrap(rng.below(4) - 3), u32.wrap(rng.below(8) - 3))
    commit = Commit { lsn: u64(step), time: 0 }
    match rng.below(12) {
      0 if capture.open.has(xid) => {
        end: Message = if step % 2 == 0 {
          :stream_commit(xid, commit)
        } else {
          :stream_abort(xid, xid)
        }

        expect capture.accepts(end)
        capture.open.swap_remove(xid)
      }
      1 if is_resuming and savepoint != xid => {  // One is cut off, and the other starts over.
        for message in [
          Message.stream_start(savepoint, true),
          :stream_start(xid, true),
          :stream_stop,
        ] {
          expect capture.accepts(message)
        }

        capture.open.swap_remove(savepoint)
        capture.cut_off.add(savepoint)
        capture.cut_off.swap_remove(xid)
        capture.open[xid] = Open {}
      }
      2..=6 if savepoint != xid => {
        is_accepted = capture.accepts(:stream_abort(xid, savepoint))
        expect is_accepted == not capture.is_stray(xid, savepoint)
        if is_accepted and edit capture.open.get(xid) is some(open) {
          open.roll_back(savepoint -% xid)
        }
      }
      else => {
        content = contents[rng.below(contents.size)]
        expect capture.accepts(:stream_start(xid, not capture.open.has(xid)))
        is_accepted = capture.accepts(:content(savepoint, content))
        expect capture.accepts(:stream_stop)
        capture.cut_off.swap_remove(xid)
        edit open = capture.open.get_or_insert(xid, Open {})
        if not is_accepted { continue }
        open.sent.push(savepoint -% xid)
        open.highest = max(open.highest, savepoint -% xid)
        if content is not :layout(_) { open.changes.push(savepoint -% xid) }
      }
    }
  }
}

test "a rollback that names another transaction's savepoint is refused" with scenarios {
  script = """
    begin 2; table t (id int4 key, a text); insert t (0, 'first'); commit
    stream 10; insert t (1, 'a'); stop
    stream 11; savepoint 12; insert t (2, 'b'); stop
    stream 10; savepoint 13; insert t (3, 'c'); stop
    """
  good = stream_of(messages_of(script))
  input = good + stream_of([:stream_abort(10, 12)] + messages_of("commit 10 lsn 0/200; commit 11"))
  stdout = """
    BEGIN 2
      INSERT public.t id='0' a='first'
    COMMIT 2 lsn 0/100 time 2000-01-01T00:00:00.000000Z

    """
  reason = "savepoint 12 belongs to another transaction"
  with_tool(() => {
    expect run_command("decode {each("", "--resume")}", input: input)
      == CommandResult { ..refused("byte {good.size}: {reason}"), stdout }
  })
}
