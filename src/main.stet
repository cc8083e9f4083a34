// The command line. Only this module and the reader touch files.
import cli
import io
import system
import ./memory { Memory }
import ./reader { Reader }
import ./report
import ./transactions { Assembler, Transaction }

// Reads a PostgreSQL logical replication stream (pgoutput).
data Options { command: Command }

type Command =
  | decode(Decode)  // print a stream's committed transactions

data Decode { stream: cli.FileOrDash? }

Options is cli.Cli { command as "COMMAND" }
Decode is cli.Cli { stream as "STREAM" }

const exit_bad_input: u8 = 1
const exit_io_failure: u8 = 2

// Prints the message on standard error, and returns the code.
fn tell(exit_code: u8, message: Str) -> u8 {
  io.report(exit_code, "txstream: {system.unquoted_line(message)}")
}

fn print_transaction(transaction: Transaction, edit rows: Memory, print: fn([u8]) fails io.Error) {
  var line = List<u8>()
  report.put_begin(edit line, transaction)
  for step in transaction.steps {
    print(line)
    line.clear()
    match step {
      :layout(layout) => rows.describe(layout)
      :row(layout, change) => {
        before = rows.apply(layout, change)
        report.put_row_change(edit line, layout.value, change, before)
      }
      :truncate(tables, options) => {
        for layout in tables { rows.truncate(layout.table) }
        report.put_truncate(edit line, tables, options)
      }
    }
  }

  report.put_commit(edit line, transaction)
  print(line)
}

fn decode(options: Decode) -> u8 {
  var stream = Reader(io.reader_or_stdin(options.stream?.path()))
  var assembler = Assembler(), rows = Memory()
  io.with_stdout(print => {
    while stream.next() is some(message) {
      match assembler.accept(message) {
        :nothing => {}
        :described(layout) => rows.describe(layout)
        :committed(transaction) => print_transaction(transaction, edit rows, print)
      }
    }
  }) catch e {
    return match e {
      reader.Damage(damage) => tell(exit_bad_input, "byte {stream.offset}: {damage.message}")
      transactions.Refusal(refusal) =>
        tell(exit_bad_input, "byte {stream.offset}: {refusal.message()}")
      io.Error(failure) => fail failure
    }
  }

  // A capture has to stop somewhere, so this isn't a failure.
  for xid in assembler.unfinished() {
    _ = tell(0, "transaction {xid} is unfinished, and isn't shown")
  }

  0
}

fn main() -> u8 {
  options = cli.read<Options>("txstream") catch e { return cli.report(e) }
  {
    match options.command {
      :decode(decoding) => decode(decoding)
    }
  } catch e {
    tell(exit_io_failure, "{e}")
  }
}
