// The `build` command, which turns a script into a stream.
import cli
import io
import scan
import ./builder { Builder }
import ./checker { Checker }
import ./notices { complain, exit_bad_input }
import ./refusals
import ./script
import ./writer

pub data Options {
  script: cli.FileOrDash?,
  out: cli.FileOrDash?,  // write the stream here, and not to standard output
  unchecked: Bool,       // build it even if decode would refuse it
}

pub Options is cli.Cli { script as "SCRIPT", out as "-o --out" }

type NotUtf8 {}

pub fn run(options: Options) -> u8 {
  source = options.script?.path()
  out = options.out?.path()
  redirected = if source is none { io.open_stdin() } else { none }
  if out is some(path) and is_script(path, source, redirected) {
    return cli.report(cli.invalid("txstream", "--out is the script itself"))
  }

  var stream = Builder(), checker = Checker(), line_number = 0, bytes = List<u8>()
  io.save_or_print(out, write => script_reader(source, redirected).each_line(line => {
    line_number += 1
    statement = script.parse_line(line.utf8() else fail NotUtf8 {}) else return
    if statement is :reconnect { checker.reconnect() }
    for message in take stream.messages_for(statement) {
      bytes.clear()
      writer.put_message(edit bytes, message)
      if not options.unchecked { checker.refuse_unless_decodable(message) }
      write(bytes)
    }
  })) catch e {
    reason = match e {
      NotUtf8(_) => ": the line isn't UTF-8"
      scan.ParseError(error) => ", column {error.column}: {error.message}"
      builder.Mistake(mistake) => ": {mistake.message()}"
      refusals.Refusal(refusal) => ": {refusal.message()}"
      io.Error(failure) => fail failure
    }

    return complain(exit_bad_input, "line {line_number}{reason}")
  }

  0
}

// The script is either named, or a file that standard input is redirected from, or neither.
fn is_script(path: Path, named: Path?, redirected: io.File?) -> Bool {
  if named is some(source) { return io.is_same_file(source, path) }
  redirected is some(file) and io.stat(path) is some(stat) and stat.is_same_file(file.stat())
}

fn script_reader(named: Path?, redirected: io.File?) -> io.Reader {
  if redirected is some(file) { file.reader() } else { io.reader_or_stdin(named) }
}
