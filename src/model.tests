// A plain model of a server, written from SPEC.md. It acts at random, and writes down both a script
// of what it did and the output that should come of it. It calls nothing of the program's: its
// savepoints are copies of the transaction, and it keeps values by row and column name.
import random { Rng }

// A value is spelled the same in a script and in the output.
type Fields = List<(Text, Text)>

type Action =
  | alter(columns: List<Text>)
  | insert(id: Int, Fields)
  | update(old_id: Int, id: Int, Fields)
  | delete(id: Int)
  | truncate

type Session { xid: Int, actions: List<Action> = [], savepoints: List<(Int, List<Action>)> = [] }

pub type Server {
  pub script: Text = "table t (id int4 key, a text, b text)\n",
  pub output: Text = "",
  columns: List<Text> = ["a", "b"],
  values: Map<(Int, Text), Text> = Map(),
  sessions: List<Session> = [],
  last_xid: Int = 4_294_967_290,  // Ids wrap around during a run.
  last_value: Int = 0,
  commits: Int = 0,
  rng: Rng,
}

pub fn run(seed: u32, steps: Int) -> Server {
  var server = Server { rng: random.new(seed) }
  for _ in 0..steps { server.step() }
  while server.sessions.pop() is some(session) { server.script.add("abort {session.xid}\n") }
  server
}

fn Server.step(edit self) {
  if @sessions.size < 3 and @rng.below(3) == 0 {
    @sessions.push(Session { xid: @new_xid() })
    @script.add("stream {@last_xid}\nstop\n")
  }

  if @sessions.is_empty() or @rng.below(6) == 0 { return @run_small_transaction() }
  var session = @sessions.remove(@rng.below(@sessions.size))
  match @rng.below(12) {
    0 => return @script.add("abort {session.xid}\n")
    1 | 2 => {
      @script.add("commit {session.xid}\n")
      return @commit(session)
    }
    3..=5 if session.savepoints.size > 0 => {
      at = @rng.below(session.savepoints.size)
      (savepoint, actions) = copy session.savepoints[at]
      @script.add("abort {session.xid} savepoint {savepoint}\n")
      session.actions = actions
      session.savepoints.truncate(at)
    }
    else => @run_block(edit session)
  }

  @sessions.push(session)
}

fn Server.new_xid(edit self) -> Int {
  @last_xid = (@last_xid + 1) % (1 << 32)
  @last_xid
}

fn Server.run_small_transaction(edit self) {
  var session = Session { xid: @new_xid() }
  @script.add("begin {session.xid}\n")
  for _ in 0..@rng.below(4) { @act(edit session) }
  @script.add("commit\n")
  @commit(session)
}

fn Server.run_block(edit self, edit session: Session) {
  @script.add("stream {session.xid}\n")
  for _ in 0..@rng.below(8) {
    match @rng.below(7) {
      0 | 1 => {
        session.savepoints.push((@new_xid(), session.actions))
        @script.add("savepoint {@last_xid}\n")
      }
      2 if session.savepoints.size > 0 => {
        at = @rng.below(session.savepoints.size)
        @script.add("release {session.savepoints[at].0}\n")
        session.savepoints.truncate(at)
      }
      else => @act(edit session)
    }
  }

  @script.add("stop\n")
}

// `session` isn't in @sessions while it acts. Altering the table locks the others out of it.
fn Server.act(edit self, edit session: Session) {
  if @sessions.any(other => other.actions.any(action => action is :alter(_))) { return }
  var columns = copy @columns
  for action in session.actions {
    if action is :alter(own) { columns = own }
  }

  if @sessions.all(other => other.actions.is_empty()) and @rng.below(6) == 0 {
    name = ["a", "b", "c"][@rng.below(3)]
    if columns.find(name) is some(at) { _ = columns.remove(at) } else { columns.push(name) }
    @script.add("table t (id int4 key{columns.map(column => ", {column} text").join("")})\n")
    return session.actions.push(:alter(columns))
  }

  id = @rng.below(3)
  old_id = if @rng.below(5) == 0 { @rng.below(3) } else { id }
  fields: Fields = columns.map(column => (column, @new_value()))
  row = "({id}{fields.map(((_, value)) => ", {value}").join("")})"
  old_key = "old key ({old_id}{", null".repeat(columns.size)})"
  (line, action) = match @rng.below(30) {
    0 => ("truncate t", Action.truncate)
    1..=3 => ("delete t {old_key}", :delete(old_id))
    4..=9 => ("insert t {row}", :insert(id, fields))
    else =>
      ("update t {row} {if old_id == id { "" } else { old_key }}", :update(old_id, id, fields))
  }

  @script.add("{line}\n")
  session.actions.push(action)
}

// Each text is used once, so one that leaks from elsewhere can't pass for the right one.
fn Server.new_value(edit self) -> Text {
  @last_value += 1
  match @rng.below(8) {
    0 => "null"
    1 => "''"
    2..=4 => "'v{@last_value}'"
    else => "unchanged"
  }
}

fn Server.commit(edit self, session: Session) {
  @output.add("BEGIN {session.xid}\n")
  for action in session.actions {
    match action {
      :alter(columns) => {
        @columns = columns
        @values.retain(((_, column), _) => columns.has(column))
      }
      :insert(id, fields) => {
        shown = @write_row(none, id, fields)
        @output.add("  INSERT public.t {shown}\n")
      }
      :update(old_id, id, fields) => {
        shown = @write_row(old_id, id, fields)
        old_key = if old_id == id { "" } else { " OLD KEY id='{old_id}'" }
        @output.add("  UPDATE public.t {shown}{old_key}\n")
      }
      :delete(id) => {
        @values.retain(((row, _), _) => row != id)
        @output.add("  DELETE public.t OLD KEY id='{id}'\n")
      }
      :truncate => {
        @values.clear()
        @output.add("  TRUNCATE public.t\n")
      }
    }
  }

  @commits += 1
  lsn = "0/{@commits.hex(1).upper_ascii()}00"
  @output.add("COMMIT {session.xid} lsn {lsn} time 2000-01-01T00:00:00.000000Z\n")
}

// Returns the row as it should be shown.
fn Server.write_row(edit self, old_id: Int?, id: Int, fields: Fields) -> Text {
  before = copy @values
  @values.retain(((row, _), _) => row != id and row != old_id)
  var shown = "id='{id}'"
  for (column, value) in fields {
    if value != "unchanged" {
      @values[(id, column)] = value
      shown.add(" {column}={value}")
    } else if old_id is some(row) and before.get((row, column)) is some(earlier) {
      @values[(id, column)] = earlier
      shown.add(" {column}=unchanged({earlier})")
    } else {
      shown.add(" {column}=unchanged(unknown)")
    }
  }

  shown
}
