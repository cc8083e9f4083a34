// The command line. Only the two commands and the reader touch files.
must only panic explicitly

import cli
import ./build
import ./decode
import ./notices { complain, exit_io_failure }

// Decodes and builds PostgreSQL logical replication streams (pgoutput).
data Options { command: Command }

type Command =
  | decode(decode.Options)  // print a stream's committed transactions
  | build(build.Options)    // build a stream from a script

Options is cli.Cli { command as "COMMAND" }

fn main() -> u8 {
  options = cli.read<Options>("txstream") catch e { return cli.report(e) }
  {
    match options.command {
      :decode(decoding) => decode.run(decoding)
      :build(building) => build.run(building)
    }
  } catch e {
    complain(exit_io_failure, "{e}")
  }
}
