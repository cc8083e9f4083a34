// The `decode` command, which prints a stream's committed transactions.
import cli
import io
import system
import ./choice { Choice }
import ./notices { complain, exit_bad_input, exit_io_failure, warn }
import ./printer { print_transaction }
import ./reader { Reader }
import ./refusals
import ./script
import ./state { State }

pub data Options {
  stream: cli.FileOrDash?,
  resume: Bool,        // accept what a reconnection leaves in the stream
  state: cli.File?,    // resume, and keep what's known in this file from run to run
  tables: List<Text>,  // show only the tables that are named, each as name or schema.name
}

pub Options is cli.Cli {
  stream as "STREAM", state as "--state FILE", tables as "--table NAME"
}

pub fn run(options: Options) -> u8 {
  // The state never says that something was printed when it wasn't.
  claim before io.save(_, _, _) { io.with_stdout returned _ }

  tables = options.tables.map(name => read_table_option(name)) catch e { return cli.report(e) }
  source = options.stream?.path()
  match options.state {
    none => run_without_state(source, Choice(tables), options.resume)
    some(file) => run_with_state(source, Choice(tables), file.path())
  }
}

fn run_without_state(source: Path?, choice: Choice, may_reconnect: Bool) -> u8 {
  var state = State(if may_reconnect { :on } else { :off }), refusal: Text? = none
  var stream = Reader(io.reader_or_stdin(source), may_reconnect)
  io.with_stdout(print => {
    refusal = print_stream(edit stream, choice, edit state, print)
  }) catch e {
    // A refusal is all that's reported, even if output was lost too.
    if refusal is none { fail e }
  }

  if refusal is some(reason) { return complain(exit_bad_input, reason) }
  warn_of_unfinished(state)
  0
}

fn run_with_state(source: Path?, choice: Choice, path: Path) -> u8 {
  var state =
    load_state(path) else return complain(exit_io_failure, "\"{path}\": not a state, or damaged")
  var stream =
    Reader(io.reader_or_stdin(source), may_reconnect: true, block: state.resumer.open_block())

  // Lost output ends the run here, even after a refusal, so that the old state stays.
  var refusal: Text? = none
  io.with_stdout(print => {
    refusal = print_stream(edit stream, choice, edit state, print)
  })

  // After a refusal, the state is saved as if the capture had ended just before it.
  exit_code: u8 = if refusal is some(reason) { complain(exit_bad_input, reason) } else { 0 }
  warn_of_unfinished(state)
  io.save(path, state.into_file())
  exit_code
}

// A capture has to stop somewhere, so this isn't a failure.
fn warn_of_unfinished(state: State) {
  for xid in state.resumer.unfinished() { warn("transaction {xid} is unfinished, and isn't shown") }
}

fn read_table_option(name: Str) -> script.TableName {
  typed = system.raw_name_bytes(name)
  text = typed.utf8() else fail cli.invalid("txstream", "--table {name}: the name isn't UTF-8")
  script.parse_table_name(text) catch e {
    fail cli.invalid("txstream", "--table {name}: {system.unquoted_line(e.message)}")
  }
}

// Returns none if the file is there, and isn't a state.
fn load_state(path: Path) -> State? {
  file = io.read(path) catch io.Error { reason: :missing, .. } { return State(:on) }
  State.from_file(file)
}

// Returns the place and the reason if the stream is refused. That isn't a failure, or with_stdout
// would pass it on without saying whether the output was written.
fn print_stream(
  edit stream: Reader,
  choice: Choice,
  edit state: State,
  print: fn([u8]) fails io.Error,
) -> Text? {
  {
    while stream.next() is some(message) {
      match state.resumer.accept(message) {
        :nothing => {}
        :described(description, arrival) => state.timeline.describe(description, arrival)
        :committed(transaction) =>
          print_transaction(transaction, choice, edit state.timeline, print)
      }
    }
  } catch e {
    return match e {
      reader.Damage(damage) => "byte {stream.offset}: {damage.message}"
      refusals.Refusal(refusal) => "byte {stream.offset}: {refusal.message()}"
      io.Error(failure) => fail failure
    }
  }

  none
}
