// These tests run the real main, with its state in the file "slot".
import codec
import server/scenarios { CommandResult, read_file_bytes, run_command, write_file }
import ./helpers { expect_in_readme, messages_of, stream_of, summary, unfinished, with_tool }
import ./model
import ./model_columns
import ./protocol { Message }

fn carry_on(stream: [u8]) -> CommandResult { run_command("decode --state slot", input: stream) }

fn slot() -> List<u8> { read_file_bytes("slot") else panic("the state was saved") }

// Decodes the messages in pieces of the given sizes, taken in turn, and then all in one run.
fn expect_same_in_pieces(messages: [Message], sizes: [u8; 4]) {
  var printed = "", last = CommandResult {}, done = 0, runs = 0
  while done < messages.size {
    piece = messages[done..].first_items(sizes[runs % 4] % 24 + runs % 2)
    last = carry_on(stream_of(piece))
    expect last.exit_code == 0
    printed.add(last.stdout)
    done += piece.size
    runs += 1
  }

  expect run_command("decode --resume", input: stream_of(messages))
    == CommandResult { stdout: printed, stderr: last.stderr }
}

test "the pieces of a stream print what the whole does, however it's cut" (
  seed: u32,
  sizes: [u8; 4],
) with scenarios {
  script = if seed % 3 == 2 {
    model_columns.run(seed, steps: 30).script
  } else {
    model.run(seed, steps: 30, reconnects: true).script
  }

  with_tool(() => expect_same_in_pieces(messages_of(script), sizes))
}

const opening = "table t (id int4 key, a text); begin 1; insert t (1, 'kept'); commit"

test "a file that's empty, damaged or not a state is named and left alone" with scenarios {
  stderr = "txstream: \"slot\": not a state, or damaged\n"
  with_tool(() => {
    stream = stream_of(messages_of("{opening}; stream 2; update t (1, 'held')"))
    _ = carry_on(stream)
    good = slot()
    var files: List<List<u8>> = [stream, good + [0]]
    for at in 0..good.size {
      var flipped = copy good
      flipped[at] ^= 1
      files.append([copy good[..at], flipped])
    }

    for file in files { expect State.from_file(file) is none }
    for file in files[..6] {
      write_file("slot", file)
      expect carry_on(stream) == CommandResult { exit_code: 2, stderr }
      expect slot() == file
    }
  })
}

test "after a refusal, the state is that of the message before" with scenarios {
  (accepted, wrong): (Str, Str) = each(
    ("begin 2 lsn 0/50; insert t (2, 'x')", "commit"),
    ("begin 7; reconnect; begin 8; update t (1, 'x')", "commit"),
    ("stream 2; savepoint 3", "insert t (1)"),
    ("stream 2; insert t (2, 'x')", "commit 2"),
    ("stream 2; stream 3; stop", "stream 2"),
    ("begin 1 lsn 0/100", "table t (a text, a text, a text)"),
  )
  messages = messages_of("{opening}; {accepted}; {wrong}")
  before = stream_of(messages[..messages.size - 1])

  // A message may also be refused for being cut short.
  stream = each(stream_of(messages), stream_of(messages)[..before.size + 2])
  with_tool(() => {
    ended = carry_on(before)
    expected = slot()
    scenarios.remove_file("slot")

    // Byte numbers count from the start of each capture.
    first = stream_of(messages[..1])
    expect carry_on(first) == CommandResult {}
    refused = carry_on(stream[first.size..])
    expect refused.exit_code == 1 and refused.stdout == ended.stdout and slot() == expected
    expect refused.stderr.starts_with("txstream: byte {before.size - first.size}: ")
    expect refused.stderr.cut('\n').1 == ended.stderr
  })
}

test "the state keeps no value that's been overwritten or deleted, even if it's replayed"
    with scenarios {
  first = "begin 1 lsn 0/100; insert t (1, 'gone'); insert t (2, 'gone'); insert u ('gone')"
  script = "table t (id int4 key, a text); table u (a text); {first}; commit;"
    + "begin 2; update t (1, 'kept'); delete t old key (2, null); truncate u; commit; reconnect;"
    + each(first, "{first}; begin 3", "stream 1; insert t (1, 'gone'); begin 3")
  with_tool(() => {
    expect carry_on(stream_of(messages_of(script))).exit_code == 0
    expect slot().contains("kept") and not slot().contains("gone")
  })
}

test "the state is replaced whole or not at all" with scenarios {
  messages = messages_of("{opening}; begin 2; update t (1, 'new'); commit")
  with_tool(() => {
    _ = carry_on(stream_of(messages[..4]))
    scenarios.check_all_or_nothing("decode --state slot", input: stream_of(messages[4..]))
  })
}

test "a state that can't be written, or a stream that can't be read, exits with 2" with scenarios {
  stream = stream_of(messages_of(opening) + each([], [Message.stream_stop]))
  with_tool(() => {
    expect run_command("decode --state missing/slot", input: stream).exit_code == 2
    expect run_command("decode --state slot missing")
      == CommandResult { exit_code: 2, stderr: "txstream: \"missing\": no such file or folder\n" }
    expect read_file_bytes("slot") is none
  })
}

// A round trip can't show that a saved field has kept its meaning.
test "a state that an earlier release saved still opens" with scenarios {
  // Transaction 1 was printed, and then cut off in a replay. 7 was cut off, and 2 is open.
  hex = "747873747265616d2073746174650a837361af99f3aa8536046b7ce0bb12caf0f26162190040026401010700"
    + "85a518c057b56883e62afaa1024f353eb6c020730019000109a106c8043014a685019df3aa7fea61010201a1"
    + "02bc32deac01c3755900c18b5062c11ecdc1d8f34132c11ecdc1d8f34468656c64086060c081a36082de4af3"
    + "b4621900010160822b0b4d2fa1043043b48f1a9843d1e001a102060fab1c824f353eb6c020730001190040a1"
    + "02af993eb66162c1d8f34131c1d8f3446b657074006185df304b518f90de9d43d14174467075626c6963a203"
    + "1b00df306aa001426964829bdfb5f41720004161829bdfb5f4181920c0e5c81900404eba2c98586abffb"
  rest =
    "table t (id int4 key, a text); begin 4 lsn 0/200; update t (1, unchanged); commit; commit 2"
  with_tool(() => {
    write_file("slot", codec.from_hex(hex) else panic("the test's hex is wrong"))
    expect summary(carry_on(stream_of(messages_of(rest))))
      == ["4", "id='1' a=unchanged('kept')", "2", "id='2' a='held'", unfinished(7)]
  })
}

const first_capture = """
  begin 1 lsn 0/100
    table docs (id int4 key, body text)
    insert docs (1, 'first')
  commit
  begin 2 lsn 0/200
    update docs (1, 'second')
  commit
  begin 3 lsn 0/300
    table docs (id int4 key, body text, stars int4)
    update docs (1, unchanged, 4)
  commit
  stream 10
    table docs (id int4 key, body text, stars int4)
    insert docs (2, 'large', 1)
  stop
  begin 4 lsn 0/400
    update docs (1, unchanged, 5)

  reconnect  # The replay has the old layout, and is cut short.
  begin 1 lsn 0/100
    table docs (id int4 key, body text)
    insert docs (1, 'first')
  commit
  begin 2 lsn 0/200
    update docs (1, 'second')

  reconnect
  stream 10
    table docs (id int4 key, body text, stars int4)
    insert docs (2, 'large', 1)
  stop
  begin 4 lsn 0/400
    table docs (id int4 key, body text, stars int4)
    update docs (1, unchanged, 5)
  commit
  stream 10
    insert docs (3, '', null)
  """

const last_capture = """
  stream 4  # These two are replayed, each in the other way.
    table docs (id int4 key, body text, stars int4)
    update docs (1, unchanged, 5)
  stop
  commit 4 lsn 0/400
  begin 10 lsn 0/500
    insert docs (2, 'large', 1)
    insert docs (3, '', null)
    update docs (2, unchanged, 2)
  commit
  begin 20 lsn 0/600
    update docs (1, unchanged, 6)
    update docs (2, unchanged, 3)
  commit
  begin 7007 lsn 0/700
    update docs (1, 'lost', 7)

  reconnect  # 7007 never comes again.
  begin 7008 lsn 0/800
    table docs (id int4 key, body text, stars int4)
    update docs (1, unchanged, 8)
  commit
  """

// An update in transaction 10's open block, the end of that block, and the commit.
fn middle_capture() -> List<u8> {
  hex = "55 0000000a 00004000 4e 0003 740000000132 75 740000000132 0a 45 0a"
    + "63 0000000a 00 0000000000000500 0000000000000530 0000000000000000 0a"
  codec.from_hex(hex.replace(" ", "")) else panic("the test's hex is wrong")
}

test "a slot is followed through reconnections and three captures" with scenarios {
  before_loss = """
    BEGIN 1
      INSERT public.docs id='1' body='first'
    COMMIT 1 lsn 0/100 time 2000-01-01T00:00:00.000000Z
    BEGIN 2
      UPDATE public.docs id='1' body='second'
    COMMIT 2 lsn 0/200 time 2000-01-01T00:00:00.000000Z
    BEGIN 3
      UPDATE public.docs id='1' body=unchanged('second') stars='4'
    COMMIT 3 lsn 0/300 time 2000-01-01T00:00:00.000000Z

    """
  after_loss = """
    BEGIN 4
      UPDATE public.docs id='1' body=unchanged('second') stars='5'
    COMMIT 4 lsn 0/400 time 2000-01-01T00:00:00.000000Z

    """
  middle = """
    BEGIN 10
      INSERT public.docs id='2' body='large' stars='1'
      INSERT public.docs id='3' body='' stars=null
      UPDATE public.docs id='2' body=unchanged('large') stars='2'
    COMMIT 10 lsn 0/500 time 2000-01-01T00:00:00.000000Z

    """
  last = """
    BEGIN 20
      UPDATE public.docs id='1' body=unchanged('second') stars='6'
      UPDATE public.docs id='2' body=unchanged('large') stars='3'
    COMMIT 20 lsn 0/600 time 2000-01-01T00:00:00.000000Z

    """
  with_tool(() => {
    write_file("a.txt", first_capture)
    write_file("b.txt", last_capture)
    expect run_command("build a.txt -o a.stream") == CommandResult {}
    expect run_command("build b.txt -o b.stream --unchecked") == CommandResult {}

    plain = run_command("decode a.stream")
    expect plain.exit_code == 1 and plain.stdout == before_loss and plain.stderr.contains("middle")
    for option in ["--resume", "--state slot"] {
      expect run_command("decode {option} a.stream") == CommandResult {
        stdout: before_loss + after_loss,
        stderr: "txstream: transaction 10 is unfinished, and isn't shown\n",
      }
    }

    expect carry_on(middle_capture()) == CommandResult { stdout: middle }
    refused = run_command("decode --state slot b.stream")
    expect refused.exit_code == 1 and refused.stdout == last
    expect refused.stderr.contains("transaction 7007 is missing")
    expect run_command("decode --state a.txt a.stream")
      == CommandResult { exit_code: 2, stderr: "txstream: \"a.txt\": not a state, or damaged\n" }
  })
}

const monday: [u8] = embed "../examples/monday.txt"
const tuesday: [u8] = embed "../examples/tuesday.txt"

test "the README's example of both options runs as shown" with scenarios {
  commands = [
    "build examples/monday.txt -o monday.stream",
    "build examples/tuesday.txt -o tuesday.stream",
    "decode --resume monday.stream",
    "decode --state slot.state monday.stream > /dev/null",
    "decode --state slot.state tuesday.stream",
  ]
  with_tool(() => {
    write_file("examples/monday.txt", monday)
    write_file("examples/tuesday.txt", tuesday)
    expect_in_readme(commands)
  })
}
