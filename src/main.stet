// The command line. Only this module and the reader touch files.
must only panic explicitly

import cli
import io
import system
import ./build
import ./choice { Choice }
import ./notices { complain, exit_bad_input, exit_io_failure, warn }
import ./reader { Reader }
import ./refusals
import ./report
import ./script
import ./state { State }
import ./timeline { Timeline }
import ./transactions { Transaction }

// Decodes and builds PostgreSQL logical replication streams (pgoutput).
data Options { command: Command }

type Command =
  | decode(Decode)        // print a stream's committed transactions
  | build(build.Options)  // build a stream from a script

data Decode {
  stream: cli.FileOrDash?,
  resume: Bool,        // accept what a reconnection leaves in the stream
  state: cli.File?,    // resume, and keep what's known in this file from run to run
  tables: List<Text>,  // show only the tables that are named, each as name or schema.name
}

Options is cli.Cli { command as "COMMAND" }

Decode is cli.Cli {
  stream as "STREAM", state as "--state FILE", tables as "--table NAME"
}

spec fn changes_written() -> Int {
  report.put_row_change.calls.size + report.put_truncate.calls.size
}

fn print_transaction(
  transaction: Transaction,
  choice: Choice,
  edit rows: Timeline,
  print: fn([u8]) fails io.Error,
) {
  // A line is written for each change to a chosen table, in order, and for no other.
  spec chosen = transaction.steps.filter(step => choice.shows_step(step))
  claim if succeeds { changes_written() == chosen.size }
  claim before report.put_row_change(_, layout, change, _) {
    chosen.get(changes_written()) is some(:row(row))
      and row.layout.value == layout
      and row.change == change
      and choice.has(layout)
  }

  claim before report.put_truncate(_, listed, options) {
    chosen.get(changes_written()) is some(:truncate(tables, sent))
      and listed == tables.filter(layout => choice.has(layout.value))
      and options == sent
  }

  // If tables were chosen, a transaction with no such line has no BEGIN or COMMIT either.
  spec times_shown = if choice.is_everything() or not chosen.is_empty() { 1 } else { 0 }
  claim if succeeds {
    report.put_begin.calls.size == times_shown and report.put_commit.calls.size == times_shown
  }

  // A row is filled in with what the memory gave for that change.
  claim before report.put_row_change(_, layout, change, known) {
    last Timeline.apply(_, applied, _) returned given
      and applied.layout.value == layout
      and applied.change == change
      and given == known
  }

  // No other table's row is remembered, and the memory still hears of each.
  claim before Timeline.apply(_, row, _) { choice.has(row.layout.value) }
  claim if succeeds {
    every step in transaction.steps {
      if step is :row(row) and not choice.has(row.layout.value) {
        Timeline.pass_over(step: row) called
      }
    }
  }

  is_shown = choice.shows(transaction)
  var line = List<u8>()
  if is_shown { report.put_begin(edit line, transaction) }
  for step in transaction.steps {
    if not line.is_empty() { print(line) }
    line.clear()
    match step {
      :layout(description) => rows.describe(description, transaction.arrival)
      :row(row) if not choice.shows_step(step) => rows.pass_over(row, transaction.arrival)
      :row(row) => {
        before = rows.apply(row, transaction.arrival)
        report.put_row_change(edit line, row.layout.value, row.change, before)
      }
      :truncate(tables, options) => {
        rows.truncate(tables)
        if choice.shows_step(step) {
          report.put_truncate(edit line, tables.filter(layout => choice.has(layout.value)), options)
        }
      }
    }
  }

  if is_shown {
    report.put_commit(edit line, transaction)
    print(line)
  }
}

// Returns the place and the reason if the stream is refused.
fn print_stream(
  edit stream: Reader,
  choice: Choice,
  edit state: State,
  print: fn([u8]) fails io.Error,
) -> Text? {
  {
    while stream.next() is some(message) {
      match state.resumer.accept(message) {
        :nothing => {}
        :described(description, arrival) => state.rows.describe(description, arrival)
        :committed(transaction) => print_transaction(transaction, choice, edit state.rows, print)
      }
    }
  } catch e {
    return match e {
      reader.Damage(damage) => "byte {stream.offset}: {damage.message}"
      refusals.Refusal(refusal) => "byte {stream.offset}: {refusal.message()}"
      io.Error(failure) => fail failure
    }
  }

  none
}

// Returns none if the file is there, and isn't a state.
fn load_state(path: Path) -> State? {
  file = io.read(path) catch io.Error { reason: :missing, .. } { return State(:on) }
  State.from_file(file)
}

fn read_table_option(name: Str) -> script.TableName {
  typed = system.raw_name_bytes(name)
  text = typed.utf8() else fail cli.invalid("txstream", "--table {name}: the name isn't UTF-8")
  script.parse_table_name(text) catch e {
    fail cli.invalid("txstream", "--table {name}: {system.unquoted_line(e.message)}")
  }
}

fn decode(options: Decode) -> u8 {
  // The state never says that something was printed when it wasn't.
  claim before io.save(_, _, _) { io.with_stdout returned _ }

  tables = options.tables.map(name => read_table_option(name)) catch e { return cli.report(e) }
  choice = Choice(tables)
  state_file = options.state?.path()
  var state = if state_file is some(path) {
    load_state(path) else return complain(exit_io_failure, "\"{path}\": not a state, or damaged")
  } else {
    State(if options.resume { :on } else { :off })
  }

  input = io.reader_or_stdin(options.stream?.path())
  may_reconnect = options.resume or state_file is not none
  var stream = Reader(input, may_reconnect, state.resumer.open_block())

  // A refusal isn't passed through with_stdout, where it would hide that output was lost.
  var refusal: Text? = none
  io.with_stdout(print => {
    refusal = print_stream(edit stream, choice, edit state, print)
  }) catch e {
    if refusal is none or state_file is not none { fail e }
  }

  exit_code: u8 = if refusal is some(reason) { complain(exit_bad_input, reason) } else { 0 }

  // A capture has to stop somewhere, so this isn't a failure.
  if refusal is none or state_file is not none {
    for xid in state.resumer.unfinished() {
      warn("transaction {xid} is unfinished, and isn't shown")
    }
  }

  if state_file is some(path) { io.save(path, state.into_file()) }
  exit_code
}

fn main() -> u8 {
  options = cli.read<Options>("txstream") catch e { return cli.report(e) }
  {
    match options.command {
      :decode(decoding) => decode(decoding)
      :build(building) => build.run(building)
    }
  } catch e {
    complain(exit_io_failure, "{e}")
  }
}
