// These tests run the real main's `decode`, with no options.
import server/scenarios { CommandResult, run_command }
import ./helpers { built, changes_in, expect_output, refused, stream_of, with_tool }
import ./model
import ./protocol { Cell, Column, ColumnType, Commit, Content, Layout, Message, OldRow }
import ./protocol { TruncateOptions }

const commit = Commit { lsn: 0x1000, time: 0 }

// Starts transaction 7, and describes table 1.
fn opening() -> List<Message> {
  columns: List<Column> = [
    Column { name: "id".bytes, type: ColumnType { oid: 23 }, is_key: true },
    Column { name: "the body".bytes, type: ColumnType { oid: 25 } },
  ]
  layout = Layout { table: 1, schema: "s".bytes, name: "t".bytes, identity: :default, columns }
  [:begin(7, commit), :content(none, :layout(layout))]
}

test "each kind of change is printed" with scenarios {
  one: Cell = :sent(:text("1".bytes))
  two: Cell = :sent(:text("2".bytes))
  changes: List<Content> = [
    :row(1, :update(none, [one, :unchanged])),
    :row(1, :update(OldRow { is_whole: false, cells: [one, :sent(:null)] }, [two, :sent(:null)])),
    :row(1, :delete(OldRow { is_whole: true, cells: [two, :sent(:null)] })),
    :row(1, :insert([one, :sent(:text([]))])),
    :row(1, :update(none, [one, :unchanged])),
    :truncate([1, 1], TruncateOptions { cascade: true, restart_identity: true }),
  ]
  contents = changes.map(change => Message.content(none, change))
  stdout = """
    BEGIN 7
      UPDATE s.t id='1' "the body"=unchanged(unknown)
      UPDATE s.t id='2' "the body"=null OLD KEY id='1'
      DELETE s.t OLD ROW id='2' "the body"=null
      INSERT s.t id='1' "the body"=''
      UPDATE s.t id='1' "the body"=unchanged('')
      TRUNCATE s.t, s.t RESTART IDENTITY CASCADE
    COMMIT 7 lsn 0/1000 time 2000-01-01T00:00:00.000000Z

    """
  input = stream_of(opening() + contents + [:commit(commit)])
  with_tool(() => {
    expect run_command("decode", input: input) == CommandResult { stdout }
  })
}

test "odd names, values and ids are printed, and later rows follow their layouts" with scenarios {
  script = """
    table "my app"."Doc.s" (id int4 key, "the body" text, raw bytea)
    table "".pg_things (n int4)
    stream 4294967294
      insert "my app"."Doc.s" (1, 'it\\'s\\n\\\\ é\\xff', x'00ff')
      savepoint 4294967295
        insert "my app"."Doc.s" (2, 'ab' * 3, x'')
      release 4294967295
      savepoint 3  # The ids wrap around.
        savepoint 4
          update "my app"."Doc.s" (1, 'undone', null)
    stop
    abort 4294967294 savepoint 3
    stream 4294967294
      savepoint 5
        update "my app"."Doc.s" (1, unchanged, unchanged)
        insert "".pg_things ('null')
    stop
    commit 4294967294 lsn 1A/6B3748 time 2027-01-07T09:00:00.000001Z

    table t (id int4 key, data jsonb, b text)
    table ev (id int4, body text)
    stream 10  # It commits after b was dropped and added again.
      insert t (1, '\{}', 'dropped')
    stop
    table t (id int4 key, data jsonb)
    table t (id int4 key, data jsonb, b text)
    commit 10
    begin 20
      update t (1, unchanged, unchanged)
      insert ev (1, 'one')
      insert ev (2, 'two')
      delete ev old key (1, 'one')  # With no key, this names just one row.
      table ev (id int4 key, body text)
      update ev (1, unchanged)
      update ev (2, unchanged)
    commit
    """
  stdout = """
    BEGIN 4294967294
      INSERT "my app"."Doc.s" id='1' "the body"='it\\'s\\n\\\\ é\\xff' raw=x'00ff'
      INSERT "my app"."Doc.s" id='2' "the body"='ababab' raw=x''
      UPDATE "my app"."Doc.s" id='1' "the body"=unchanged('it\\'s\\n\\\\ é\\xff') raw=unchanged(x'00ff')
      INSERT pg_catalog.pg_things n='null'
    COMMIT 4294967294 lsn 1A/6B3748 time 2027-01-07T09:00:00.000001Z
    BEGIN 10
      INSERT public.t id='1' data='\{}' b='dropped'
    COMMIT 10 lsn 1A/6B3848 time 2027-01-07T09:00:00.000001Z
    BEGIN 20
      UPDATE public.t id='1' data=unchanged('\{}') b=unchanged(unknown)
      INSERT public.ev id='1' body='one'
      INSERT public.ev id='2' body='two'
      DELETE public.ev OLD KEY id='1' body='one'
      UPDATE public.ev id='1' body=unchanged(unknown)
      UPDATE public.ev id='2' body=unchanged('two')
    COMMIT 20 lsn 1A/6B3948 time 2027-01-07T09:00:00.000001Z

    """
  with_tool(() => expect_output(script, stdout))
}

test "an unfinished transaction is named, and not printed" with scenarios {
  with_tool(() => {
    expect run_command("decode -", input: stream_of(opening()))
      == CommandResult { stderr: "txstream: transaction 7 is unfinished, and isn't shown\n" }
    expect run_command("decode") == CommandResult {}
  })
}

test "what committed before a refusal is still printed" with scenarios {
  input = stream_of([:begin(7, commit), :commit(commit), :stream_stop])
  with_tool(() => {
    expect run_command("decode", input: input) == CommandResult {
      exit_code: 1,
      stdout: "BEGIN 7\nCOMMIT 7 lsn 0/1000 time 2000-01-01T00:00:00.000000Z\n",
      stderr: "txstream: byte 49: a block stops, but none was started\n",
    }
  })
}

test "a message that makes no sense is refused by its place and its reason" with scenarios {
  // Whatever is refused, transaction 2 has a row waiting, and none of it may be printed.
  start = "table t (a text)\nstream 2\ninsert t (1)\nstop\n"
  (accepted, wrong, reason) = each(
    ("begin 3", "commit 2", "this message can't come in the middle of transaction 3"),
    ("", "insert t (1)", "this message can't come outside a transaction"),
    ("", "begin 2", "transaction 2 starts twice"),
    ("abort 2", "commit 2", "transaction 2 hasn't started, or has already ended"),
    ("stream 3\ntable u ()\nstop\nstream 2", "insert u ()", "no layout applies to table 16385"),
    ("stream 2", "table t (a text, a int4)", "table 16384 has two columns with the same name"),
    ("stream 2", "insert t ()", "table 16384 has 1 column, but the row has 0"),
  )
  with_tool(() => {
    offset = built(start + accepted).size
    expect run_command("build -o stream --unchecked", input: "{start}{accepted}\n{wrong}")
      == CommandResult {}
    expect run_command("decode stream") == refused("byte {offset}: {reason}")
  })
}

test "a truncate forgets the rows of each table that it names, and of no other" with scenarios {
  tables = ["t", "u", "v"]
  var script = "begin 1\n"
  for name in tables {
    script.add("table {name} (id int4 key, a text)\ninsert {name} (1, 'x')\n")
  }

  script.add("truncate t, v\n")
  for name in tables { script.add("update {name} (1, unchanged)\n") }
  with_tool(() => {
    expect changes_in("{script}commit")[4..] == [
      "UPDATE public.t id='1' a=unchanged(unknown)",
      "UPDATE public.u id='1' a=unchanged('x')",
      "UPDATE public.v id='1' a=unchanged(unknown)",
    ]
  })
}

test "a random server's stream decodes as the model says" (seed: u32) with scenarios {
  server = model.run(seed, steps: 250)
  with_tool(() => expect_output(server.script, server.output))
}

// Most tables are first described early in a run, so it takes many short ones to vary that.
test "a random server's first transactions decode as the model says" (seed: u32) with scenarios {
  servers = List.filled_by(8, at => model.run(seed +% u32(at) *% 0x2000_0000, steps: 30))
  with_tool(() => {
    for server in servers { expect_output(server.script, server.output) }
  })
}

test "the model reaches rollbacks, layout changes and values that are filled in" {
  server = model.run(1, steps: 3000)
  for words in [" savepoint ", "release ", "c text", "truncate ", "truncate t, ", "modifier"] {
    expect server.script.count(words) > 5
  }

  for words in ["part int4 key", "identity full", "identity nothing", "old row", "old key"] {
    expect server.script.count(words) > 5
  }

  expect server.late_commits > 5
  for words in ["unchanged('v", "unchanged('')", "unchanged(unknown)"] {
    expect server.output.count(words) > 5
  }

  // No key column has such a value.
  old_keys = server.output.lines().filter_map(line => line.cut_text(" OLD KEY").1)
  expect old_keys.count(fields => fields.contains("='v")) > 5
}
