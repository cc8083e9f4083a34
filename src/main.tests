// These tests run the real main on a simulated machine.
import server/scenarios { CommandResult, run_command }

fn with_tool(scene: fn()) { scenarios.run(main, autostart: false, scene) }

test "a stream that can't be read is refused" with scenarios {
  with_tool(() => {
    expect run_command("decode", input: "S\0\0\0\0\0\nZ")
      == CommandResult { exit_code: 1, stderr: "txstream: byte 7: unknown kind of message\n" }
    expect run_command("decode x")
      == CommandResult { exit_code: 2, stderr: "txstream: \"x\": no such file or folder\n" }
  })
}
