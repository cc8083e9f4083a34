import server/scenarios { CommandResult, read_file_bytes, run_command }
import ./builder { Builder }
import ./main
import ./protocol { Message, Xid }
import ./script
import ./writer

// Runs a scene on a simulated machine, where `run_command` starts the real main.
pub fn with_tool(scene: fn()) { scenarios.run(main.main, autostart: false, scene) }

// Decodes a stream that needs no message, and lists the changes that are printed.
pub fn changes(options: Str, input: [u8]) -> List<Text> {
  decoded = run_command("decode {options}", input: input)
  expect decoded.exit_code == 0 and decoded.stderr == ""
  decoded.stdout.lines().filter_map(line => copy try line.strip_prefix("  "))
}

// Runs `build` on a script that it has to accept, and returns the stream.
pub fn built(text: Str) -> List<u8> {
  expect run_command("build -o stream", input: text) == CommandResult {}
  read_file_bytes("stream") else panic("build saved the stream")
}

pub fn changes_in(text: Str) -> List<Text> { changes("", built(text)) }

pub fn expect_output(text: Str, stdout: Str) {
  expect run_command("decode", input: built(text)) == CommandResult { stdout }
}

pub fn refused(message: Str) -> CommandResult {
  CommandResult { exit_code: 1, stderr: "txstream: {message}\n" }
}

// Lists the ids and changes that are printed, and then the messages, without their byte numbers.
pub fn summary(decoded: CommandResult) -> List<Text> {
  printed = decoded.stdout.lines().filter_map(line => {
    if line.starts_with("COMMIT ") { return none }
    copy (line.strip_prefix("BEGIN ") else try line.cut_text("public.t ").1)
  })

  printed + decoded.stderr.lines().map(line => copy (line.cut_last(':').1 else line).trim())
}

// Decodes a script with --resume, and checks that build agrees on whether it's refused.
pub fn resumed(lines: Str, exit_code: Int = 0) -> List<Text> {
  input = lines.replace(";", "\n")
  expect run_command("build -o stream", input: input).exit_code == exit_code
  expect run_command("build -o stream --unchecked", input: input) == CommandResult {}
  decoded = run_command("decode --resume stream")
  expect decoded.exit_code == exit_code
  summary(decoded)
}

pub fn unfinished(xid: Xid) -> Text { "transaction {xid} is unfinished, and isn't shown" }

// Takes a script that may have semicolons between its lines.
pub fn messages_of(text: Str) -> List<Message> {
  var builder = Builder()
  statements = text.replace(";", "\n").lines().filter_map(script.parse_line)
  statements.flat_map(statement => builder.messages_for(statement))
}

pub fn stream_of(messages: [Message]) -> List<u8> {
  var stream = List<u8>()
  for message in messages { writer.put_message(edit stream, message) }
  stream
}

const readme: [u8] = embed "../README.md"

// Runs the commands, and checks that README.md shows them with what they print.
pub fn expect_in_readme(commands: [Str]) {
  var shown = ""
  for command in commands {
    shown.add("    $ ./txstream {command}\n")
    (arguments, redirection) = command.cut('>')
    ran = run_command(arguments)
    expect ran.exit_code == 0 and ran.stderr == ""
    if redirection is none {
      for line in ran.stdout.lines() { shown.add("    {line}\n") }
    }
  }

  expect readme.contains("\n\n{shown}\n")
}
