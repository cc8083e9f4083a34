fn public(name: Str) -> TableName { TableName { schema: "public".bytes, name: name.bytes } }

test "blank lines and comments" { expect parse_line(each("", "  ", " # begin 1")) is none }

test "a table" {
  expect parse_line(`table s."my t" (id int4 key, b 1043 modifier 84) oid 9 identity index # why`)
    == :define(Definition {
      name: TableName { schema: "s".bytes, name: "my t".bytes },
      columns: [
        Column { name: "id".bytes, type: ColumnType { oid: 23 }, is_key: true },
        Column { name: "b".bytes, type: ColumnType { oid: 1043, modifier: 84 } },
      ],
      oid: 9,
      identity: :index,
    })

  expect parse_line("table t (a text) identity full") is some(:define(full))
    and full.columns[0].is_key
}

test "changes" {
  hash: Cell = :sent(:text("#".bytes))
  expect parse_line("insert t ()") == :row(public("t"), :insert([]))
  expect parse_line("update t ('#', unchanged)")
    == :row(public("t"), :update(none, [hash, :unchanged]))
  expect parse_line("update t (unchanged) old key ('#')")
    == :row(public("t"), :update(OldRow { is_whole: false, cells: [hash] }, [:unchanged]))
  expect parse_line("delete t old row (null)")
    == :row(public("t"), :delete(OldRow { is_whole: true, cells: [:sent(:null)] }))
  expect parse_line("truncate a, b restart identity")
    == :truncate([public("a"), public("b")], TruncateOptions { restart_identity: true })
  expect parse_line("truncate a cascade")
    == :truncate([public("a")], TruncateOptions { cascade: true })
}

test "transactions" {
  expect parse_line("begin 1") == :begin(1, CommitOptions { lsn: none, time: none })
  expect parse_line("commit # 1") == :commit
  expect parse_line("commit 1 lsn 0/A time 2000-01-01T00:00:01Z")
    == :stream_commit(1, CommitOptions { lsn: 10, time: 1_000_000 })
  expect parse_line("abort 1") == :abort(1, none)
  expect parse_line("abort 1 savepoint 2") == :abort(1, 2)
  expect parse_line("reconnect # why") == :reconnect
}

// Gives the column and the message of a line's mistake.
fn mistake(text: Str) -> Text {
  _ = parse_line(text) catch e { return "{e.column}: {e.message}" }
  ""
}

test "a mistake is pointed at" {
  expect mistake("  select 1") == "3: unknown statement"
  expect mistake("stop 1") == "6: expected the end of the line"
  expect mistake("table t (a txt)") == "12: expected a type such as int4 or text, or a type's id"
  expect mistake("insert t (1 2)") == "13: expected a comma or a closing parenthesis"
  expect mistake("delete t (1)") == "10: expected old key or old row"
}

test "a row can be as wide as the protocol allows" {
  expect mistake("insert t ({"1,".repeat(65_534)}1)") == ""
  expect mistake("insert t ({"1,".repeat(65_535)}1)").ends_with("more than 65535 columns")
}
