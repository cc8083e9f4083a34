// The command line as a whole. These tests run the real main on a simulated machine.
import server/scenarios { CommandResult, run_command, write_file }
import ./helpers { built, expect_in_readme, with_tool }

test "a stream that can't be read is refused" with scenarios {
  with_tool(() => {
    expect run_command("decode", input: "S\0\0\0\0\u{1}\nZ")
      == CommandResult { exit_code: 1, stderr: "txstream: byte 7: unknown kind of message\n" }
    expect run_command("decode x")
      == CommandResult { exit_code: 2, stderr: "txstream: \"x\": no such file or folder\n" }
  })
}

const demo_script: [u8] = embed "../examples/demo.txt"
const demo_output: [u8] = embed "../examples/demo.out"

test "the demo is built and decoded" with scenarios {
  with_tool(() => {
    write_file("demo.txt", demo_script)
    expect run_command("build demo.txt -o stream") == CommandResult {}
    expect run_command("decode stream") == CommandResult { stdout: demo_output.utf8_lossy() }
  })
}

test "the README's first example runs as shown" with scenarios {
  with_tool(() => {
    write_file("examples/demo.txt", demo_script)
    expect_in_readme(["build examples/demo.txt -o demo.stream", "decode demo.stream"])
  })
}

test "a stream that's cut anywhere gives whole transactions from the start of the output"
    with scenarios {
  with_tool(() => {
    stream = built(demo_script.utf8_lossy())
    for size in 0..stream.size {
      output = run_command("decode", input: stream[..size]).stdout
      rest = demo_output.strip_prefix(output)
      expect rest is some(later) and later.starts_with("BEGIN ")
    }
  })
}
