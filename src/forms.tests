// Keys that are sent in text by one connection and in binary by another. These tests run the real
// main.
import server/scenarios { CommandResult, run_command }
import ./helpers { messages_of, resumed, stream_of, with_tool }
import ./model_forms

test "a value that was overwritten under its key's other form doesn't come back" with scenarios {
  script = """
    table t (id int4 key, n int4, body text); table u (id int4 key, body text)
    begin 1; insert t (1, 0, 'old'); insert u (1, 'kept'); commit; reconnect
    begin 2; update t (x'00000001', x'00000001', x'6e6577')
    update t (x'00000001', x'00000002', unchanged); commit; reconnect
    begin 3; update t (1, 3, unchanged); update u (1, unchanged); commit
    """
  with_tool(() => {
    expect resumed(script) == [
      "1",
      "id='1' n='0' body='old'",
      "2",
      "id=x'00000001' n=x'00000001' body=x'6e6577'",
      "id=x'00000001' n=x'00000002' body=unchanged(x'6e6577')",
      "3",
      "id='1' n='3' body=unchanged(unknown)",
    ]
    expect run_command("decode stream").stdout.contains("public.u id='1' body=unchanged('kept')")
  })
}

test "however runs switch between text and binary, a value that's filled in is the true one" (
  seed: u32,
) with scenarios {
  captures = model_forms.run(seed)
  with_tool(() => {
    var printed = ""
    for capture in captures {
      input = stream_of(messages_of(capture.script))
      output = run_command("decode --state slot", input: input).stdout
      shown = output.words().filter_map(word => word.strip_prefix("body=unchanged"))
      expect shown.size == capture.fillings.size
      for at, filling in capture.fillings {
        if filling.may_be_unknown and shown[at] == "(unknown)" { continue }
        expect shown[at] == "({filling.value})"
      }

      printed.add(output)
    }

    whole = stream_of(captures.flat_map(capture => messages_of(capture.script)))
    expect run_command("decode", input: whole) == CommandResult { stdout: printed }
  })
}
