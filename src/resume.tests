// These tests run the real main on scripts with reconnections, which have semicolons between lines.
import server/scenarios { CommandResult, run_command }
import ./helpers { built, resumed, summary, unfinished, with_tool }
import ./model
import ./protocol { Column, ColumnType, Layout }

const docs = "table t (id int4 key, a text)"

const out_of_order = "the commit's position isn't after that of the commit before it"

// A transaction from its start to its commit, sent whole or in two blocks.
fn either_way(xid: Xid, lsn: Str, content: Str) -> Text {
  each(
    "begin {xid} lsn {lsn}; {content}; commit",
    "stream {xid}; stop; stream {xid}; {content}; stop; commit {xid} lsn {lsn}",
  )
}

test "a transaction that starts over loses its changes and layouts" with scenarios {
  lost = "table t (id int4 key, b text); insert t (1, 'lost')"
  first = each("begin 1 lsn 0/100; {lost}", "stream 1; {lost}", "stream 1; {lost}; stop")
  again = either_way(1, "0/100", "update t (1, unchanged)")
  with_tool(() => {
    expect resumed("{docs}; {first}; reconnect; {again}") == ["1", "id='1' a=unchanged(unknown)"]
  })
}

test "a transaction that starts over can use a savepoint that it had rolled back" with scenarios {
  block = "stream 1; savepoint 2; insert t (1, 'x'); stop"
  with_tool(() => {
    expect resumed("{docs}; {block}; abort 1 savepoint 2; reconnect; {block}; commit 1")
      == ["1", "id='1' a='x'"]
  })
}

test "a transaction that never comes back stays unfinished, unless it's aborted" with scenarios {
  script = "{docs}; stream 1; insert t (1, 'lost'); {each("", "stop")}; reconnect;"
    + either_way(2, "0/100", "update t (1, unchanged)")
  printed: List<Text> = ["2", "id='1' a=unchanged(unknown)"]
  with_tool(() => {
    expect resumed(script) == printed + [unfinished(1)]
    expect resumed("{script}; abort 1") == printed
  })
}

test "a transaction that was cut off can't go on" with scenarios {
  cut = "reconnect; stream 1; {each("begin 2; commit", "stream 2; stop")}"
  with_tool(() => {
    expect resumed("{cut}; {each("stream 1", "commit 1")}", exit_code: 1).last()
      == "transaction 1 was cut off, and hasn't started over"
  })
}

test "only a begin or a first block may interrupt" with scenarios {
  open = each("begin 2", "stream 2")
  intruder = each("stream 1", "commit 1", "abort 1", "abort 2", "commit 2")
  with_tool(() => {
    expect resumed("reconnect; stream 1; stop; {open}; {intruder}", exit_code: 1)
      == ["this message can't come in the middle of transaction 2"]
  })
}

test "a replay prints nothing, and brings back no old value or layout" with scenarios {
  first = "{docs}; insert t (1, 'first')"
  script = "begin 1; {first}; commit;"
    + "begin 2; table t (id int4 key, a text, b text); update t (1, 'second', 'b'); commit;"
    + "reconnect; {either_way(1, "0/100", "{first}; truncate t")};"
    + "begin 3 lsn 0/300; update t (1, unchanged, unchanged); commit"
  with_tool(() => {
    expect resumed(script)[4..] == ["3", "id='1' a=unchanged('second') b=unchanged('b')"]
  })
}

test "a change that commits early is refused, unless its id and position were printed"
    with scenarios {
  start = "{docs}; begin 1; commit; begin 2; commit; reconnect"
  change = each("insert t (1, 'x')", "truncate t")
  (xid, lsn): (Xid, Str) = each((1, "0/200"), (2, "0/100"), (3, "0/200"), (1, "0/150"), (3, "0/50"))
  with_tool(() => {
    expect resumed("{start}; {either_way(xid, lsn, change)}", exit_code: 1)
      == ["1", "2", out_of_order]
  })
}

test "an early commit with no changes is dropped, but only with the option" with scenarios {
  start = "{docs}; begin 1; commit; begin 2; insert t (1, 'x'); commit; reconnect"
  (xid, lsn): (Xid, Str) = each((1, "0/200"), (2, "0/100"), (3, "0/200"), (1, "0/150"), (3, "0/50"))
  early = either_way(xid, lsn, "table t (id int4 key, b text)")
  with_tool(() => {
    expect resumed("{start}; {early}; {early}; begin 4 lsn 0/300; update t (1, unchanged); commit")
      == ["1", "2", "id='1' a='x'", "4", "id='1' a=unchanged('x')"]
    expect summary(run_command("decode stream")) == ["1", "2", "id='1' a='x'", out_of_order]
  })
}

test "a replay may bring a transaction with no changes, which was left out the first time"
    with scenarios {
  first = "begin 2 lsn 0/200; {docs}; insert t (1, 'a'); commit"
  script = "{first}; reconnect; stream 1; stop; commit 1 lsn 0/100;"
    + "stream 5; savepoint 6; {docs}; insert t (9, 'undone'); stop; abort 5 savepoint 6;"
    + "commit 5 lsn 0/180; {first}; begin 3 lsn 0/300; update t (1, unchanged); commit;"
    + "stream 7; stop; commit 7 lsn 0/400"
  late = "{script}; stream 8; insert t (2, 'late'); stop; commit 8 lsn 0/380"
  printed: List<Text> = ["2", "id='1' a='a'", "3", "id='1' a=unchanged('a')", "7"]
  with_tool(() => {
    expect resumed(script) == printed
    expect resumed(late, exit_code: 1) == printed + [out_of_order]
    expect summary(run_command("decode --state slot stream"))
      == printed + [out_of_order, unfinished(8)]
  })
}

test "an early commit is still refused for any other reason" with scenarios {
  start = "{docs}; table u (); begin 2 lsn 0/200; commit; reconnect"
  missing = "transaction 3 is missing, and should commit before this one"
  (early, reason): (Str, Str) = each(
    ("", out_of_order),
    ("stream 1; stop; commit 1 lsn 0/100", out_of_order),
    ("stream 1; insert u (); stop", out_of_order),
    ("stream 1; stream 3; stop", "transaction 1 was cut off, and hasn't started over"),
    ("begin 3 lsn 0/50; stream 1; stop", missing),
  )
  with_tool(() => {
    expect resumed("{start}; {early}; commit 1 lsn 0/100", exit_code: 1) == ["2", reason]
    expect summary(run_command("decode --resume --table t stream")) == [reason]
  })
}

test "an early commit with no changes ends the wait for that transaction, and for no other"
    with scenarios {
  start = "begin 2 lsn 0/200; commit; reconnect"
  rest = "{either_way(1, "0/100", "")}; begin 8 lsn 0/800; commit"
  with_tool(() => {
    expect resumed("{start}; begin 1 lsn 0/100; {rest}") == ["2", "8"]
    expect resumed("{start}; begin 1 lsn 0/700; {rest}", exit_code: 1)
      == ["2", "transaction 1 is missing, and should commit before this one"]
  })
}

test "an id that was printed can come again as a new transaction, and both can be replayed"
    with scenarios {
  both = either_way(1, "0/100", "insert t (1, 'x')") + ";" + either_way(1, "0/200", "truncate t")
  with_tool(() => {
    expect resumed("{docs}; reconnect; {both}; reconnect; {both}") == ["1", "id='1' a='x'", "1"]
  })
}

test "a whole replay that stops early isn't unfinished, and can't go on" with scenarios {
  script = "begin 1; commit; reconnect; begin 1 lsn 0/100"
  cut = "{script}; reconnect; begin 2; commit"
  with_tool(() => {
    expect resumed(script) == ["1"]
    expect resumed(cut) == ["1", "2"]
    expect resumed("{cut}; commit 1 lsn 0/100", exit_code: 1)
      == ["1", "2", "transaction 1 was cut off, and hasn't started over"]
  })
}

test "a replay's commit needs no blocks, but a new one's does" with scenarios {
  with_tool(() => {
    expect resumed("begin 1; commit; reconnect; commit 1 lsn 0/100") == ["1"]
    expect resumed("begin 1; commit; reconnect; commit 1 lsn 0/200", exit_code: 1)
      == ["1", "transaction 1 hasn't started, or has already ended"]
  })
}

test "no commit gets past a whole transaction that was cut off, until that's printed"
    with scenarios {
  // Starting over isn't enough, and nor is a replay of an earlier use of its id.
  meanwhile =
    each("", "stream 7; stop", "abort 7", "begin 7 lsn 0/100; commit", "begin 7 lsn 0/900")
  start = "begin 7; commit; begin 7 lsn 0/700; reconnect; begin 2 lsn 0/6FF; commit; {meanwhile}"
  with_tool(() => {
    expect resumed("{start}; {either_way(8, each("0/700", "0/800"), "")}", exit_code: 1)
      == ["7", "2", "transaction 7 is missing, and should commit before this one"]
  })
}

test "a whole transaction that was cut off is unfinished until it comes back" with scenarios {
  cut = "begin 7 lsn 0/700; reconnect; begin 2 lsn 0/100; commit"
  with_tool(() => {
    expect resumed("{cut}; {each("", "abort 7", "stream 7")}") == ["2", unfinished(7)]
    expect resumed("{cut}; {either_way(7, each("0/700", "0/750"), "")}; begin 8; commit")
      == ["2", "7", "8"]
  })
}

// Transaction 1 is printed under a layout that transaction 2 changes.
const widened = "{docs}; begin 1; insert t (1, 'first'); commit;"
  + "begin 2; table t (id int4 key, a text, b text); update t (1, 'second', 'b'); commit; reconnect"

test "a rollback can't name a transaction that was cut off, unless that's a known replay"
    with scenarios {
  rollback = "stream 1; savepoint 7; stop; abort 1 savepoint 7; commit 1 lsn 0/200"
  cut = each("stream 7", "begin 7 lsn 0/700", "begin 7 lsn 0/700; stream 2; stop; abort 7")
  with_tool(() => {
    expect resumed("reconnect; {cut}; {rollback}", exit_code: 1)
      == ["savepoint 7 belongs to another transaction"]
    expect resumed("begin 7; commit; reconnect; begin 7 lsn 0/100; {rollback}") == ["7", "1"]
  })
}

test "a replay can use an older layout without describing it" with scenarios {
  replay = either_way(1, "0/100", "insert t (1, 'first')")
  again = either_way(1, "0/300", "update t (1, unchanged, unchanged)")
  with_tool(() => {
    expect resumed("{widened}; {replay}; {again}")[4..]
      == ["1", "id='1' a=unchanged('second') b=unchanged('b')"]
  })
}

test "a new transaction can't use a replay's layout, even under a printed id" with scenarios {
  replay = either_way(1, "0/100", docs)
  new = either_way(each(1, 3), "0/300", "insert t (1, 'x')")
  with_tool(() => {
    expect resumed("{widened}; {replay}; {new}", exit_code: 1)[4..]
      == ["table 16384 has 3 columns, but the row has 2"]
  })
}

test "blocks that used an older layout can start over as a new transaction" with scenarios {
  new = either_way(1, "0/300", "insert t (2, 'x', 'y')")
  with_tool(() => {
    expect resumed("{widened}; stream 1; insert t (1, 'first'); stop; reconnect; {new}")[4..]
      == ["1", "id='2' a='x' b='y'"]
  })
}

test "a replay's row is refused if it fits no layout that could apply" with scenarios {
  (wrong, reason) = each(
    ("insert t (1)", "table 16384 has 3 columns, but the row has 1"),
    ("update t (1, 2, 3) old row (1, 2)", "table 16384 has 3 columns, but the row has 2"),
    ("{docs}; insert t (1, 2, 3)", "table 16384 has 2 columns, but the row has 3"),
    ("insert u ()", "no layout applies to table 16385"),
  )
  script = "{widened}; stream 9; table u (); stop; {either_way(1, "0/100", wrong)}"
  with_tool(() => { expect resumed(script, exit_code: 1)[4..] == [reason] })
}

test "a replay's row is refused if its savepoint was rolled back, whatever its layout" {
  var resumer = Resumer(:on)
  layout = Layout { table: 1, schema: [], name: [], identity: :default, columns: [] }
  wider = Layout { ..layout, columns: [Column { name: [], type: ColumnType { oid: 25 } }] }
  commit = Commit { lsn: 1, time: 0 }
  row: Message = :content(12, :row(1, :insert([])))
  messages: List<Message> = [
    :content(none, :layout(layout)),
    :begin(10, commit),
    :commit(commit),
    :content(none, :layout(wider)),
    :stream_start(10, true),
    row,
    :stream_stop,
    :stream_abort(10, 11),
    :stream_start(10, false),
  ]
  for message in messages { _ = resumer.accept(message) }
  expect resumer.accept(row) fails Refusal.already_rolled_back(12)
}

test "one stream can have a replay's old row, two cuts and a printed id that comes again"
    with scenarios {
  script = """
    table t (id int4 key, a text)
    begin 1
      insert t (1, 'first')
    commit
    begin 2
      table t (id int4 key, a text, b text)
      update t (1, 'second', 'b')
    commit
    reconnect
    stream 1  # This row fits only the older layout.
      insert t (1, 'first')
    stop
    commit 1 lsn 0/100
    begin 2 lsn 0/200  # A known replay, which is cut off.
    reconnect
    stream 7  # This is cut off too, and never comes back.
      insert t (7, 'lost', null)
    reconnect
    stream 1  # A printed id comes again as a new transaction.
      savepoint 2
    stop
    abort 1 savepoint 2
    stream 1
      update t (1, unchanged, unchanged)
    stop
    commit 1 lsn 0/300
    """
  stdout = """
    BEGIN 1
      INSERT public.t id='1' a='first'
    COMMIT 1 lsn 0/100 time 2000-01-01T00:00:00.000000Z
    BEGIN 2
      UPDATE public.t id='1' a='second' b='b'
    COMMIT 2 lsn 0/200 time 2000-01-01T00:00:00.000000Z
    BEGIN 1
      UPDATE public.t id='1' a=unchanged('second') b=unchanged('b')
    COMMIT 1 lsn 0/300 time 2000-01-01T00:00:00.000000Z

    """
  with_tool(() => {
    expect run_command("decode --resume", input: built(script))
      == CommandResult { stdout, stderr: "txstream: {unfinished(7)}\n" }
  })
}

test "however a random server replays, each change is printed once, with the latest values" (
  seed: u32,
) with scenarios {
  server = model.run(seed, steps: 150, reconnects: true)
  with_tool(() => {
    expect run_command("build -o stream", input: server.script) == CommandResult {}
    decoded = run_command("decode --resume stream")
    expect decoded.exit_code == 0 and decoded.stdout == server.output
  })
}

test "the model reaches replays, and cuts off each kind of transaction" {
  script = model.run(1, steps: 2000, reconnects: true).script
  for words in ["reconnect\nbegin", "reconnect\nstream", ")\nreconnect", "00\nreconnect"] {
    expect script.count(words) > 5
  }
}
