// Heartbeats and other application messages, around a lost connection. These tests run the real
// main.
import random { Rng }
import server/scenarios { CommandResult, run_command }
import ./helpers { messages_of, stream_of, summary, unfinished, with_tool }
import ./model
import ./protocol { Lsn, Message, Xid }

// Where a server sends an application's message.
type Source = outside | whole | block(owner: Xid)

// Scripts have no statement for these.
fn application_message(source: Source, lsn: Lsn, prefix: Str, content: [u8]) -> List<u8> {
  var message: List<u8> = ['M']
  if source is :block(owner) { message.put_be32(owner) }
  message.push(u8(source is not :outside))
  message.put_be64(lsn)
  message.extend("{prefix}\0")
  message.put_be32(u32(content.size))
  concat([message, content, "\n"])
}

test "a heartbeat that follows a lost block is read as one, in that capture or the next"
    with scenarios {
  docs = "table t (id int4 key, a text)"
  long = "y".repeat(266)  // A misread heartbeat would end exactly where transaction 2 does.
  cut = stream_of(messages_of("stream 10; {docs}"))
    + application_message(:block(10), 9, "app", "a\nb")
    + stream_of([:content(10, :row(16384, :insert([:sent(:text(['1'])), :sent(:text(['a']))])))])
  rest = application_message(:outside, 0x40, "cdc", "x")
    + stream_of(messages_of("begin 2; {docs}; insert t (2, '{long}'); commit"))
    + cut
    + application_message(:outside, 0x2_0000_0040, "heartbeat", "x")
    + stream_of(messages_of("begin 10 lsn 2/100; {docs}; insert t (1, 'a'); commit"))
  printed: List<Text> = ["2", "id='2' a='{long}'", "10", "id='1' a='a'"]
  with_tool(() => {
    expect summary(run_command("decode --resume", input: cut + rest)) == printed
    expect summary(run_command("decode --state slot", input: cut)) == [unfinished(10)]
    expect summary(run_command("decode --state slot", input: rest)) == printed
  })
}

// Mostly a position whose first five bytes look like an id near the block's, and a flag.
fn any_position(edit rng: Rng, near: Xid) -> Lsn {
  ids = [0, 1, near -% 1, near, near +% 1, u32(rng.below(1 << 32))]
  high = (ids[rng.below(ids.size)] <<% 8) | u32([0, 1, 1, 2, 0xff][rng.below(5)])
  (u64(high) << 32) | u64([0, 0x40, rng.below(1 << 32)][rng.below(3)])
}

// The limit that README.md gives, for a message that follows a lost block.
fn is_past_limit(lsn: Lsn, prefix: Str, block: Xid) -> Bool {
  id = u32(lsn >> 40)
  prefix.size < 4 and (lsn >> 32) % 256 == 1 and id != 0 and id -% block < 1 << 31
}

// Returns each message's bytes, with application messages wherever a server could have sent them.
fn with_application_messages(messages: [Message], edit rng: Rng) -> List<List<u8>> {
  var pieces = List<List<u8>>(), source = Source.outside, block: Xid? = none
  for message in messages {
    // The connection may have dropped before any start.
    if message is :begin(_, _) | :stream_start(_, true) { source = :outside }
    for _ in 0..rng.below(3) {
      lsn = any_position(edit rng, block else 0)
      prefix = "heartbeat"[..rng.below(6)]
      if source is :block(0) { continue }  // No server gives out this id.
      if source is :outside and block is some(xid) and is_past_limit(lsn, prefix, xid) { continue }
      pieces.push(application_message(source, lsn, prefix, "x\nE\n"[..rng.below(5)]))
    }

    pieces.push(stream_of([message]))
    (source, block) = match message {
      :begin(_, _) => (:whole, none)
      :stream_start(xid, _) => (:block(xid), xid)
      :content(some(owner), _) => (:block(owner +% u32(rng.below(2))), block)
      :content(none, _) => (source, block)
      else => (:outside, none)
    }
  }

  pieces
}

test "wherever the connection drops, application messages make no difference" (seed: u32)
    with scenarios {
  var rng = random.new(seed)
  messages = messages_of(model.run(seed, steps: 60, reconnects: true).script)
  pieces = with_application_messages(messages, edit rng)
  cut = rng.below(pieces.size + 1)
  with_tool(() => {
    expected = run_command("decode --resume", input: stream_of(messages))
    expect expected.exit_code == 0
    expect run_command("decode --resume", input: pieces.join("")) == expected
    first = run_command("decode --state slot", input: pieces[..cut].join(""))
    second = run_command("decode --state slot", input: pieces[cut..].join(""))
    expect first.exit_code == 0
    expect CommandResult { ..second, stdout: first.stdout + second.stdout } == expected
  })
}
