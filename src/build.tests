// These tests run the real main's `build`.
import server/scenarios { CommandResult, read_file, run_command, write_file }
import ./helpers { refused, with_tool }

test "a mistake in a script is reported by its line, and leaves the output alone" with scenarios {
  with_tool(() => {
    write_file("stream", "as it was")
    expect run_command("build -o stream", input: "begin 1\n\nbegin x")
      == refused("line 3, column 7: expected a number from 0 to 4294967295")
    expect run_command("build -o stream", input: "# A comment counts.\ntable t (a txt)\n")
      == refused("line 2, column 12: expected a type such as int4 or text, or a type's id")
    expect run_command("build -o stream", input: "insert t ()")
      == refused("line 1: no table statement has defined this table")
    expect run_command("build -o stream", input: [0xff]) == refused("line 1: the line isn't UTF-8")
    expect read_file("stream") == "as it was"
    expect run_command("build stream -o stream").exit_code == 2
  })
}

test "a stream that makes no sense is built only on request" with scenarios {
  input = "table t (a text)\nbegin 1\ninsert t (1, 2)\ncommit"
  reason = "table 16384 has 1 column, but the row has 2"
  with_tool(() => {
    expect run_command("build -o stream", input: input) == refused("line 3: {reason}")
    expect run_command("build -o stream --unchecked", input: input) == CommandResult {}
    expect run_command("decode stream") == refused("byte 51: {reason}")
  })
}

test "build is strict until a reconnection, and decode is without the option" with scenarios {
  reason = "this message can't come in the middle of transaction 1"
  with_tool(() => {
    expect run_command("build -o stream", input: "stream 1\nbegin 2\nreconnect")
      == CommandResult { exit_code: 1, stderr: "txstream: line 2: {reason}\n" }
    expect run_command("build -o stream", input: "stream 1\nreconnect\nbegin 2") == CommandResult {}
    expect run_command("decode stream")
      == CommandResult { exit_code: 1, stderr: "txstream: byte 7: {reason}\n" }
  })
}

test "build refuses what would be misread as part of a block that was left open" with scenarios {
  docs = "table t (id int4 key, a text)"
  input = "{docs}\nstream 1\nreconnect\n{each(docs, "insert t (1, 'x')")}"
  stderr = "txstream: line 4: this message can't come in the middle of transaction 1\n"
  with_tool(() => {
    expect run_command("build -o stream", input: input) == CommandResult { exit_code: 1, stderr }
  })
}

test "after a reconnection, build knows the ids and layouts from before it" with scenarios {
  script = """
    table t (id int4 key, a text)
    begin 1
      insert t (1, 'first')
    commit
    begin 2
      table t (id int4 key, a text, b text)
      update t (1, 'second', 'b')
    commit
    reconnect
    stream 1  # This row fits only the older layout.
      insert t (1, 'first')
    stop
    commit 1 lsn 0/300
    """
  with_tool(() => {
    expect run_command("build -o stream", input: script)
      == refused("line 13: table 16384 has 3 columns, but the row has 2")
  })
}

test "build refuses a rollback that names a transaction which was cut off" with scenarios {
  script = "stream 7\nreconnect\nstream 1\n  savepoint 7\nstop\nabort 1 savepoint 7\n"
  with_tool(() => {
    expect run_command("build -o stream", input: script)
      == refused("line 6: savepoint 7 belongs to another transaction")
  })
}
