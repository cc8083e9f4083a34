// These tests run the real main on scripts that may have semicolons between their lines.
import random
import server/scenarios { CommandResult, read_file_bytes, run_command, write_file }
import ./helpers { changes, expect_in_readme, messages_of, stream_of, with_tool }
import ./model
import ./model_names
import ./protocol { TruncateOptions }

const shop = """
  table docs (id int4 key, stars int4, body text)
  table audit.docs (id int4 key, note text)
  table "Event Log" (id int4 key, line text)
  begin 1
    insert docs (1, 0, 'a long text')
    insert audit.docs (1, 'created')
    insert docs (2, 0, '')
  commit
  stream 10
    insert "Event Log" (1, 'started')
    savepoint 11
    insert docs (3, 0, 'undone')
  stop
  abort 10 savepoint 11
  begin 2
    update audit.docs (1, unchanged)
  commit
  commit 10
  begin 3
  commit
  begin 4
    update docs (1, 5, unchanged)
    truncate "Event Log", docs, audit.docs restart identity cascade
    truncate audit.docs
  commit
  stream 20
    insert audit.docs (2, 'never finished')
  stop
  """

test "only the chosen tables are shown, and the same transactions are unfinished" with scenarios {
  stderr = "txstream: transaction 20 is unfinished, and isn't shown\n"
  docs = """
    BEGIN 1
      INSERT public.docs id='1' stars='0' body='a long text'
      INSERT public.docs id='2' stars='0' body=''
    COMMIT 1 lsn 0/100 time 2000-01-01T00:00:00.000000Z
    BEGIN 4
      UPDATE public.docs id='1' stars='5' body=unchanged('a long text')
      TRUNCATE public.docs RESTART IDENTITY CASCADE
    COMMIT 4 lsn 0/500 time 2000-01-01T00:00:00.000000Z

    """
  others = """
    BEGIN 1
      INSERT audit.docs id='1' note='created'
    COMMIT 1 lsn 0/100 time 2000-01-01T00:00:00.000000Z
    BEGIN 2
      UPDATE audit.docs id='1' note=unchanged('created')
    COMMIT 2 lsn 0/200 time 2000-01-01T00:00:00.000000Z
    BEGIN 10
      INSERT public."Event Log" id='1' line='started'
    COMMIT 10 lsn 0/300 time 2000-01-01T00:00:00.000000Z
    BEGIN 4
      TRUNCATE public."Event Log", audit.docs RESTART IDENTITY CASCADE
      TRUNCATE audit.docs
    COMMIT 4 lsn 0/500 time 2000-01-01T00:00:00.000000Z

    """
  with_tool(() => {
    write_file("s.txt", shop)
    expect run_command("build s.txt -o s.stream") == CommandResult {}
    for options in ["--table docs", "--table docs --table public.docs --table absent"] {
      expect run_command("decode {options} s.stream") == CommandResult { stdout: docs, stderr }
    }

    expect run_command(`decode --table audit.docs --table '"Event Log"' s.stream`)
      == CommandResult { stdout: others, stderr }
    expect run_command("decode --table Docs s.stream") == CommandResult { stderr }
  })
}

test "a name that can't be read is a bad option, and no state is saved" with scenarios {
  with_tool(() => {
    for name in ["shop.public.docs", "", "a.", ".a", "a b", "a,b", "a#b", `"a`, `"\x00"`, "é"] {
      refused = run_command("decode --state slot --table docs --table '{name}'")
      expect refused.exit_code == 2 and refused.stdout == "" and refused.stderr.contains("--table")
    }

    expect read_file_bytes("slot") is none
  })
}

test "a transaction that isn't shown still counts for replays and commit order" with scenarios {
  script = """
    table docs (id int4 key, stars int4, body text)
    table logs (id int4 key, line text)
    begin 1 lsn 0/100; insert docs (1, 0, 'a long text'); commit
    begin 2 lsn 0/200; insert logs (1, 'one'); commit
    reconnect
    begin 2 lsn 0/200; insert logs (1, 'one'); commit
    begin 3 lsn 0/300; update docs (1, 1, unchanged); delete logs old key (1, null); commit
    begin 4 lsn 0/500; insert logs (2, 'two'); commit
    begin 5 lsn 0/400; insert docs (2, 0, 'out of order'); commit
    """
  stdout = """
    BEGIN 1
      INSERT public.docs id='1' stars='0' body='a long text'
    COMMIT 1 lsn 0/100 time 2000-01-01T00:00:00.000000Z
    BEGIN 3
      UPDATE public.docs id='1' stars='1' body=unchanged('a long text')
    COMMIT 3 lsn 0/300 time 2000-01-01T00:00:00.000000Z

    """
  with_tool(() => {
    write_file("r.txt", script.replace(";", "\n"))
    expect run_command("build r.txt --unchecked -o r.stream") == CommandResult {}
    refused = run_command("decode --table public.docs --state slot.state r.stream")
    expect refused.exit_code == 1 and refused.stdout == stdout
    expect refused.stderr.contains("position")
  })
}

fn stream(script: Str) -> List<u8> { stream_of(messages_of(script)) }

test "a table is chosen by the name that it's printed under, and by no other" with scenarios {
  names = [`"".t`, "t", "s.t", `"s.t"`, "T", `"#\xff\n"`]
  printed = ["pg_catalog.t", "public.t", "s.t", `public."s.t"`, "public.T", `public."#\xff\n"`]
  input =
    stream("begin 1; {names.map(name => "table {name} (); insert {name} ();").join("")} commit")
  with_tool(() => {
    for name in printed {
      expect changes("--table '{name}'", input) == ["INSERT {name}"]
    }

    expect changes(`--table ' "s" . t '`, input) == ["INSERT s.t"]
    expect changes(`--table '"".t'`, input).is_empty()
  })
}

test "a truncate of no tables is printed only without the option" with scenarios {
  messages = messages_of("begin 1; commit")
  input = stream_of([messages[0], :content(none, :truncate([], TruncateOptions {})), messages[1]])
  with_tool(() => {
    expect changes("", input) == ["TRUNCATE"]
    expect run_command("decode --table t", input: input) == CommandResult {}
  })
}

test "a change goes by its table's name at the time, and leaves no value out of date"
    with scenarios {
  (unseen, first, second): (Str, Str, Str) = each(
    ("", "'one'", "'two'"),
    ("update tmp (1, 'new')", "unknown", "'two'"),
    ("update tmp (2, unchanged) old key (1, null)", "unknown", "unknown"),
    ("delete tmp old key (2, null)", "'one'", "unknown"),
    ("insert tmp (3, 'new')", "'one'", "'two'"),
    ("truncate tmp", "unknown", "unknown"),
    ("table tmp (id int4 key) oid 7; table tmp (id int4 key, a text) oid 7", "unknown", "unknown"),
  )
  input = stream("""
    table t (id int4 key, a text) oid 7
    begin 1; insert t (1, 'one'); insert t (2, 'two'); commit
    begin 2; table tmp (id int4 key, a text) oid 7; {unseen}; commit
    begin 3; table t (id int4 key, a text); update t (1, unchanged); update t (2, unchanged); commit
    """)
  with_tool(() => {
    expect changes("--table t", input)[2..] == [
      "UPDATE public.t id='1' a=unchanged({first})",
      "UPDATE public.t id='2' a=unchanged({second})",
    ]
  })
}

test "a late row that's passed over is forgotten by its own key, under any layout" with scenarios {
  (columns, second): (Str, Str) =
    each(("id int4 key, a text, b int8", "'two'"), ("id int4, a text, b int8 key", "unknown"))
  input = stream("""
    table tmp (id int4 key, a text) oid 7
    stream 1; update tmp (1, 'new'); stop
    table t ({columns}) oid 7
    begin 2; insert t (1, 'one', 5); insert t (2, 'two', 6); commit
    commit 1
    begin 3; update t (1, unchanged, 5); update t (2, unchanged, 6); commit
    """)
  with_tool(() => {
    expect changes("--table t", input)[2..] == [
      "UPDATE public.t id='1' a=unchanged(unknown) b='5'",
      "UPDATE public.t id='2' a=unchanged({second}) b='6'",
    ]
  })
}

const two_tables = "table t (id int4 key, a text); table u (id int4 key, a text)"

test "a state keeps neither a value that's passed over, nor the one that it replaced"
    with scenarios {
  messages = messages_of("""
    {two_tables}
    begin 1; insert u (1, 'gone'); insert u (2, 'kept'); commit
    begin 2; update u (1, 'hidden'); insert u (3, 'hidden'); commit
    begin 3; update u (1, unchanged); update u (2, unchanged); update u (3, unchanged); commit
    """)
  with_tool(() => {
    expect changes("--state slot", stream_of(messages[..6])).size == 2
    expect changes("--state slot --table t", stream_of(messages[6..10])).is_empty()
    expect read_file_bytes("slot") is some(slot)
      and not slot.contains("gone")
      and not slot.contains("hidden")

    // The replay of transaction 2 isn't printed, though its table is chosen now.
    expect changes("--state slot", stream_of(messages[6..])) == [
      "UPDATE public.u id='1' a=unchanged(unknown)",
      "UPDATE public.u id='2' a=unchanged('kept')",
      "UPDATE public.u id='3' a=unchanged(unknown)",
    ]
  })
}

test "an unfinished transaction goes by the choice of the run in which it commits" with scenarios {
  messages = messages_of(
    two_tables + each(
      "; begin 1; insert t (1, 'x'); insert u (1, 'y'); commit",
      "; stream 1; insert t (1, 'x'); insert u (1, 'y'); stop; commit 1",
    )
  )
  with_tool(() => {
    expect run_command("decode --state slot --table t", input: stream_of(messages[..5]))
      == CommandResult { stderr: "txstream: transaction 1 is unfinished, and isn't shown\n" }
    expect changes("--state slot --table u", stream_of(messages[5..]))
      == ["INSERT public.u id='1' a='y'"]
  })
}

fn options_for(chosen: [Text]) -> Text { chosen.map(name => " --table {name}").join("") }

const choices: List<List<Text>> = [["t"], ["u"], ["v", "t"], ["t", "u", "v"], ["w"]]

test "a random server's chosen tables are shown as the model says" (seed: u32, reconnects: Bool)
    with scenarios {
  chosen = choices[Int(seed) % choices.size]
  server = model.run(seed, steps: 100, reconnects: reconnects, chosen: chosen)
  command = "decode{options_for(chosen)}{if reconnects { " --resume" } else { "" }}"
  with_tool(() => {
    decoded = run_command(command, input: stream(server.script))
    expect decoded.exit_code == 0 and decoded.stdout == server.output
  })
}

test "a damaged stream is refused in the same way, whichever tables are chosen" (seed: u32)
    with scenarios {
  var rng = random.new(seed)
  var messages = messages_of(model.run(seed, steps: 40, reconnects: seed % 2 == 0).script)
  (one, other) = (rng.below(messages.size), rng.below(messages.size))
  match rng.below(4) {
    0 => _ = messages.remove(one)
    1 => messages.swap(one, other)
    2 => messages.truncate(one)
    else => {}
  }

  var input = stream_of(messages)
  if not input.is_empty() and rng.below(3) == 0 { input[rng.below(input.size)] ^= 1 }
  options = options_for(choices[rng.below(choices.size)])
  with_tool(() => {
    for mode in ["", "--resume"] {
      all = run_command("decode {mode}", input: input)
      chosen = run_command("decode {mode}{options}", input: input)
      expect chosen.exit_code == all.exit_code and chosen.stderr == all.stderr
    }
  })
}

test "however names and choices change, a value that's filled in is the true one" (seed: u32)
    with scenarios {
  with_tool(() => {
    for capture in model_names.run(seed) {
      expect changes("--state slot{options_for(capture.chosen)}", stream(capture.script))
        == capture.changes
    }
  })
}

const example: [u8] = embed "../examples/shop.txt"

test "the README's example of --table runs as shown" with scenarios {
  with_tool(() => {
    write_file("examples/shop.txt", example)
    expect_in_readme([
      "build examples/shop.txt -o shop.stream",
      `decode --table docs --table '"Event Log"' shop.stream`,
    ])
  })
}
