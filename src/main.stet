// The command line. Only this module and the reader touch files.
import cli
import io
import system
import ./reader { Reader }

// Reads a PostgreSQL logical replication stream (pgoutput).
data Options { command: Command }

type Command =
  | decode(Decode)  // count a stream's messages

data Decode { stream: cli.FileOrDash? }

Options is cli.Cli { command as "COMMAND" }
Decode is cli.Cli { stream as "STREAM" }

const exit_bad_input: u8 = 1
const exit_io_failure: u8 = 2

fn report(exit_code: u8, message: Str) -> u8 {
  io.report(exit_code, "txstream: {system.unquoted_line(message)}")
}

fn decode(options: Decode) -> u8 {
  var stream = Reader(io.reader_or_stdin(options.stream?.path())), count = 0
  {
    while stream.next() is not none { count += 1 }
  } catch reader.Damage(damage) {
    return report(exit_bad_input, "byte {stream.offset}: {damage.message}")
  }

  Console.print(count.with_noun("message", "messages"))
  0
}

fn main() -> u8 {
  options = cli.read<Options>("txstream") catch e { return cli.report(e) }
  match options.command {
    :decode(decoding) => decode(decoding)
  } catch e {
    report(exit_io_failure, "{e}")
  }
}
