// These tests run the real main on a simulated machine.
import server/scenarios { CommandResult, read_file, run_command, write_file }
import ./helpers { built, changes_in, expect_output, messages_of, stream_of, with_tool }
import ./model
import ./protocol { Cell, Column, ColumnType, Commit, Content, Layout, Message, OldRow }
import ./protocol { TruncateOptions }

test "a stream that can't be read is refused" with scenarios {
  with_tool(() => {
    expect run_command("decode", input: "S\0\0\0\0\u{1}\nZ")
      == CommandResult { exit_code: 1, stderr: "txstream: byte 7: unknown kind of message\n" }
    expect run_command("decode x")
      == CommandResult { exit_code: 2, stderr: "txstream: \"x\": no such file or folder\n" }
  })
}

const commit = Commit { lsn: 0x1000, time: 0 }

// Starts transaction 7, and describes table 1.
fn opening() -> List<Message> {
  columns: List<Column> = [
    Column { name: "id".bytes, type: ColumnType { oid: 23 }, is_key: true },
    Column { name: "the body".bytes, type: ColumnType { oid: 25 } },
  ]
  layout = Layout { table: 1, schema: "s".bytes, name: "t".bytes, identity: :default, columns }
  [:begin(7, commit), :content(none, :layout(layout))]
}

test "each kind of change is printed" with scenarios {
  one: Cell = :sent(:text("1".bytes))
  two: Cell = :sent(:text("2".bytes))
  changes: List<Content> = [
    :row(1, :update(none, [one, :unchanged])),
    :row(1, :update(OldRow { is_whole: false, cells: [one, :sent(:null)] }, [two, :sent(:null)])),
    :row(1, :delete(OldRow { is_whole: true, cells: [two, :sent(:null)] })),
    :row(1, :insert([one, :sent(:text([]))])),
    :row(1, :update(none, [one, :unchanged])),
    :truncate([1, 1], TruncateOptions { cascade: true, restart_identity: true }),
  ]
  contents = changes.map(change => Message.content(none, change))
  stdout = """
    BEGIN 7
      UPDATE s.t id='1' "the body"=unchanged(unknown)
      UPDATE s.t id='2' "the body"=null OLD KEY id='1'
      DELETE s.t OLD ROW id='2' "the body"=null
      INSERT s.t id='1' "the body"=''
      UPDATE s.t id='1' "the body"=unchanged('')
      TRUNCATE s.t, s.t RESTART IDENTITY CASCADE
    COMMIT 7 lsn 0/1000 time 2000-01-01T00:00:00.000000Z

    """
  input = stream_of(opening() + contents + [:commit(commit)])
  with_tool(() => {
    expect run_command("decode", input: input) == CommandResult { stdout }
  })
}

test "an unfinished transaction is named, and not printed" with scenarios {
  with_tool(() => {
    expect run_command("decode -", input: stream_of(opening()))
      == CommandResult { stderr: "txstream: transaction 7 is unfinished, and isn't shown\n" }
    expect run_command("decode") == CommandResult {}
  })
}

test "what committed before a refusal is still printed" with scenarios {
  input = stream_of([:begin(7, commit), :commit(commit), :stream_stop])
  with_tool(() => {
    expect run_command("decode", input: input) == CommandResult {
      exit_code: 1,
      stdout: "BEGIN 7\nCOMMIT 7 lsn 0/1000 time 2000-01-01T00:00:00.000000Z\n",
      stderr: "txstream: byte 49: a block stops, but none was started\n",
    }
  })
}

const demo_script: [u8] = embed "../examples/demo.txt"
const demo_output: [u8] = embed "../examples/demo.out"

test "the demo is built and decoded" with scenarios {
  with_tool(() => {
    write_file("demo.txt", demo_script)
    expect run_command("build demo.txt -o stream") == CommandResult {}
    expect run_command("decode stream") == CommandResult { stdout: demo_output.utf8_lossy() }
  })
}

fn refused(message: Str) -> CommandResult {
  CommandResult { exit_code: 1, stderr: "txstream: {message}\n" }
}

test "a mistake in a script is reported by its line, and leaves the output alone" with scenarios {
  with_tool(() => {
    write_file("stream", "as it was")
    expect run_command("build -o stream", input: "begin 1\n\nbegin x")
      == refused("line 3, column 7: expected a number from 0 to 4294967295")
    expect run_command("build -o stream", input: "insert t ()")
      == refused("line 1: no table statement has defined this table")
    expect run_command("build -o stream", input: [0xff]) == refused("line 1: the line isn't UTF-8")
    expect read_file("stream") == "as it was"
    expect run_command("build stream -o stream").exit_code == 2
  })
}

test "a stream that makes no sense is built only on request" with scenarios {
  input = "table t (a text)\nbegin 1\ninsert t (1, 2)\ncommit"
  reason = "table 16384 has 1 column, but the row has 2"
  with_tool(() => {
    expect run_command("build -o stream", input: input) == refused("line 3: {reason}")
    expect run_command("build -o stream --unchecked", input: input) == CommandResult {}
    expect run_command("decode stream") == refused("byte 51: {reason}")
  })
}

test "a random server's stream decodes as the model says" (seed: u32) with scenarios {
  server = model.run(seed, steps: 250)
  with_tool(() => expect_output(server.script, server.output))
}

// Most tables are first described early in a run, so it takes many short ones to vary that.
test "a random server's first transactions decode as the model says" (seed: u32) with scenarios {
  servers = List.filled_by(8, at => model.run(seed +% u32(at) *% 0x2000_0000, steps: 30))
  with_tool(() => {
    for server in servers { expect_output(server.script, server.output) }
  })
}

test "the model reaches rollbacks, layout changes and values that are filled in" {
  server = model.run(1, steps: 3000)
  for words in [" savepoint ", "release ", "c text", "truncate ", "truncate t, ", "modifier"] {
    expect server.script.count(words) > 5
  }

  for words in ["part int4 key", "identity full", "identity nothing", "old row", "old key"] {
    expect server.script.count(words) > 5
  }

  expect server.late_commits > 5
  for words in ["unchanged('v", "unchanged('')", "unchanged(unknown)"] {
    expect server.output.count(words) > 5
  }

  // No key column has such a value.
  old_keys = server.output.lines().filter_map(line => line.cut_text(" OLD KEY").1)
  expect old_keys.count(fields => fields.contains("='v")) > 5
}

test "a stream that's cut anywhere gives whole transactions from the start of the output"
    with scenarios {
  with_tool(() => {
    stream = built(demo_script.utf8_lossy())
    for size in 0..stream.size {
      output = run_command("decode", input: stream[..size]).stdout
      rest = demo_output.strip_prefix(output)
      expect rest is some(later) and later.starts_with("BEGIN ")
    }
  })
}

test "a truncate forgets the rows of each table that it names, and of no other" with scenarios {
  tables = ["t", "u", "v"]
  var script = "begin 1\n"
  for name in tables {
    script.add("table {name} (id int4 key, a text)\ninsert {name} (1, 'x')\n")
  }

  script.add("truncate t, v\n")
  for name in tables { script.add("update {name} (1, unchanged)\n") }
  with_tool(() => {
    expect changes_in("{script}commit")[4..] == [
      "UPDATE public.t id='1' a=unchanged(unknown)",
      "UPDATE public.u id='1' a=unchanged('x')",
      "UPDATE public.v id='1' a=unchanged(unknown)",
    ]
  })
}

test "a message that makes no sense is refused by its place and its reason" with scenarios {
  // Whatever is refused, transaction 2 has a row waiting, and none of it may be printed.
  start = "table t (a text)\nstream 2\ninsert t (1)\nstop\n"
  (accepted, wrong, reason) = each(
    ("begin 3", "commit 2", "this message can't come in the middle of transaction 3"),
    ("", "insert t (1)", "this message can't come outside a transaction"),
    ("", "begin 2", "transaction 2 starts twice"),
    ("abort 2", "commit 2", "transaction 2 hasn't started, or has already ended"),
    ("stream 3\ntable u ()\nstop\nstream 2", "insert u ()", "no layout applies to table 16385"),
    ("stream 2", "table t (a text, a int4)", "table 16384 has two columns with the same name"),
    ("stream 2", "insert t ()", "table 16384 has 1 column, but the row has 0"),
  )
  with_tool(() => {
    offset = built(start + accepted).size
    expect run_command("build -o stream --unchecked", input: "{start}{accepted}\n{wrong}")
      == CommandResult {}
    expect run_command("decode stream") == refused("byte {offset}: {reason}")
  })
}

test "an old key shows all the values that it was sent with, and null is never filled in"
    with scenarios {
  // A partition's old row is marked by its table's identity, and filled by its own.
  script = """
    table ev (id int4, body text)
    table docs (id int4 key, n int4, body text)
    table logs (id int4, body text) identity full
    begin 1
      insert ev (2, 'b')
      delete ev old key (2, null)
      update ev (3, 'a') old key (1, null)
      update docs (1, 1, unchanged) old key (1, 0, 'long')
      update docs (4, 2, unchanged) old key (1, null, null)
      insert docs (5, 0, null)
      update docs (5, 1, unchanged)
      insert docs (6, null, '')
      delete docs old key (6, null, '')
      insert logs (1, 'long')
      update logs (2, unchanged) old row (1, null)
    commit
    """
  stdout = """
    BEGIN 1
      INSERT public.ev id='2' body='b'
      DELETE public.ev OLD KEY id='2'
      UPDATE public.ev id='3' body='a' OLD KEY id='1'
      UPDATE public.docs id='1' n='1' body=unchanged('long') OLD KEY id='1' n='0' body='long'
      UPDATE public.docs id='4' n='2' body=unchanged('long') OLD KEY id='1'
      INSERT public.docs id='5' n='0' body=null
      UPDATE public.docs id='5' n='1' body=unchanged(unknown)
      INSERT public.docs id='6' n=null body=''
      DELETE public.docs OLD KEY id='6' body=''
      INSERT public.logs id='1' body='long'
      UPDATE public.logs id='2' body=unchanged(unknown) OLD ROW id='1' body=null
    COMMIT 1 lsn 0/100 time 2000-01-01T00:00:00.000000Z

    """
  with_tool(() => expect_output(script, stdout))
}

test "a rollback that names another transaction's savepoint is refused" with scenarios {
  script = """
    begin 2; table t (id int4 key, a text); insert t (0, 'first'); commit
    stream 10; insert t (1, 'a'); stop
    stream 11; savepoint 12; insert t (2, 'b'); stop
    stream 10; savepoint 13; insert t (3, 'c'); stop
    """
  good = stream_of(messages_of(script))
  input = good + stream_of([:stream_abort(10, 12)] + messages_of("commit 10 lsn 0/200; commit 11"))
  stdout = """
    BEGIN 2
      INSERT public.t id='0' a='first'
    COMMIT 2 lsn 0/100 time 2000-01-01T00:00:00.000000Z

    """
  reason = "savepoint 12 belongs to another transaction"
  with_tool(() => {
    expect run_command("decode {each("", "--resume")}", input: input)
      == CommandResult { ..refused("byte {good.size}: {reason}"), stdout }
  })
}
