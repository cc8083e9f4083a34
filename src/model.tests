// A plain model of a server, written from SPEC.md. It acts at random, and writes down both a script
// of what it did and the output that should come of it. It calls nothing of the program's: its
// savepoints are copies of the transaction, and it keeps values by row and column name.
import random { Rng }
import ./model_table { Change, Column, Fields, OldFields, Shape, Table }

type Action =
  | describe(table: Text, Shape)  // The server tells a layout, and alters nothing.
  | alter(table: Text, Shape)
  | change(table: Text, Shape, Change, version: Int)  // The table's, when the change is sent.
  | truncate(List<Text>)

type Session {
  xid: Int,
  actions: List<Action> = [],
  savepoints: List<(Int, List<Action>)> = [],
  described: Set<Text> = Set(),  // The tables that it has described since its last rollback.
  is_late: Bool = false,         // Whether another has altered a table that it had used.
  is_left_out: Bool = false,     // Whether it had no changes, and wasn't sent the first time.
}

pub type Server {
  pub script: Text = "",
  pub output: Text = "",
  shapes: Map<Text, Shape> = Map(),  // As they're committed.
  published: Set<Text> = Set(),      // The tables whose committed shape the stream has told.
  tables: Map<Text, Table> = Map(),
  // Changes that committed after another transaction altered their table.
  pub late_commits: Int = 0,
  sessions: List<Session> = [],
  last_xid: Int = 4_294_967_290,  // Ids wrap around during a run.
  last_value: Int = 0,
  committed: List<Session> = [],
  reconnects: Bool,
  chosen: List<Text>,  // The tables whose changes are shown, if that isn't all of them.
  rng: Rng,
}

// The key comes after a column, so that it moves when that one is dropped.
fn first_shape() -> Shape {
  Shape {
    columns: [
      Column { name: "a", type: "text" },
      Column { name: "id", type: "int4", is_key: true },
      Column { name: "b", type: "text" },
      Column { name: "part", type: "int4" },
    ],
  }
}

pub fn run(seed: u32, steps: Int, reconnects: Bool = false, chosen: [Text] = []) -> Server {
  var server = Server { reconnects, chosen, rng: random.new(seed) }
  for name in ["t", "u", "v"] {
    server.tables[name] = Table(first_shape())
    server.shapes[name] = first_shape()
    if server.rng.below(3) == 0 { server.alter_outside(name, first_shape()) }
  }

  for _ in 0..steps {
    server.step()
    if server.loses_connection() { server.reconnect() }
  }

  while server.sessions.pop() is some(session) { server.script.add("abort {session.xid}\n") }
  server
}

fn Server.step(edit self) {
  if @rng.below(40) == 0 {
    for table in @unlocked() {
      if @rng.below(2) == 0 { @alter_outside(table, @altered(@shapes[table])) }
    }
  }

  if @sessions.size < 3 and @rng.below(3) == 0 {
    @sessions.push(Session { xid: @new_xid() })
    @script.add("stream {@last_xid}\nstop\n")
  }

  if @sessions.is_empty() or @rng.below(6) == 0 { return @run_small_transaction() }
  var session = @sessions.remove(@rng.below(@sessions.size))
  match @rng.below(12) {
    0 => return @script.add("abort {session.xid}\n")
    1 | 2 => {
      @script.add("commit {session.xid}{@next_position()}\n")
      return @commit(session)
    }
    3..=5 if session.savepoints.size > 0 => {
      at = @rng.below(session.savepoints.size)
      (savepoint, actions) = copy session.savepoints[at]
      @script.add("abort {session.xid} savepoint {savepoint}\n")
      session.actions = actions
      session.described.clear()
      session.savepoints.truncate(at)
    }
    else => @run_block(edit session)
  }

  @sessions.push(session)
}

fn Server.new_xid(edit self) -> Int {
  @last_xid = (@last_xid + 1) % (1 << 32)
  @last_xid
}

fn Server.run_small_transaction(edit self) {
  var session = Session { xid: @new_xid() }
  if @reconnects and @rng.below(4) == 0 {
    // If it's replayed, it describes a table as that once was.
    actions: List<Action> = [:describe("t", first_shape())]
    return @committed.push(Session { ..session, actions, is_left_out: true })
  }

  @script.add("begin {session.xid}{@next_position()}\n")
  for _ in 0..@rng.below(4) { @act(edit session) }
  if @loses_connection() {
    @reconnect()
    @script.add(@sent_again(session, @committed.size).join(""))
  } else {
    @script.add("commit\n")
  }

  @commit(session)
}

fn position(commits_before: Int) -> Text { " lsn 0/{(commits_before + 1).hex(1).upper_ascii()}00" }

// A script's default position follows the last commit in it, which may be a replay.
fn Server.next_position(self) -> Text {
  if @reconnects { position(@committed.size) } else { "" }
}

fn Server.loses_connection(edit self) -> Bool { @reconnects and @rng.below(10) == 0 }

// Replays recent transactions, perhaps several times and in part, and starts the open ones over.
fn Server.reconnect(edit self) {
  if @script.ends_with("stop\n") and @rng.below(2) == 0 { @script.truncate(@script.size - 5) }
  for _ in 0..=@rng.below(2) {
    var lines = List<Text>()
    last_sent = @committed.find_last_where(session => not session.is_left_out) else -1
    for at in max(@committed.size - @rng.below(8), 0)..=last_sent {
      lines.append(@sent_again(@committed[at], at))
    }

    if @rng.below(2) == 0 { lines.truncate(@rng.below(lines.size + 1)) }
    @script.add("reconnect\n{lines.join("")}")
  }

  // Only a begin or a first block can follow a transaction that's left without its end.
  @script.add("reconnect\nstream {@new_xid()}\nstop\nabort {@last_xid}\n")
  for session in take replace(edit @sessions, []) {
    if session.is_late {  // Its old layouts couldn't be told from new ones.
      @script.add("abort {session.xid}\n")
    } else {
      @script.add("stream {session.xid}\n{session.actions.map(line_of).join("")}stop\n")
      @sessions.push(Session { ..session, savepoints: [] })
    }
  }
}

// The lines of a transaction from its start to its commit, whole or in blocks.
fn Server.sent_again(edit self, session: Session, commits_before: Int) -> List<Text> {
  (xid, lsn) = (session.xid, position(commits_before))
  is_whole = not session.is_left_out and @rng.below(2) == 0
  var lines: List<Text> = [if is_whole { "begin {xid}{lsn}\n" } else { "stream {xid}\n" }]
  for action in session.actions {
    if not is_whole and @rng.below(4) == 0 { lines.append(["stop\n", "stream {xid}\n"]) }
    lines.push(line_of(action))
  }

  lines.append(if is_whole { ["commit\n"] } else { ["stop\n", "commit {xid}{lsn}\n"] })
  lines
}

fn line_of(action: Action) -> Text {
  match action {
    :describe(table, shape) | :alter(table, shape) => definition(table, shape)
    :change(table, shape, change, _) => "{statement(table, shape, change)}\n"
    :truncate(names) => "truncate {names.join(", ")}\n"
  }
}

fn Server.run_block(edit self, edit session: Session) {
  @script.add("stream {session.xid}\n")
  for _ in 0..@rng.below(8) {
    match @rng.below(7) {
      0 | 1 => {
        session.savepoints.push((@new_xid(), session.actions))
        @script.add("savepoint {@last_xid}\n")
      }
      2 if session.savepoints.size > 0 => {
        at = @rng.below(session.savepoints.size)
        @script.add("release {session.savepoints[at].0}\n")
        session.savepoints.truncate(at)
      }
      else => @act(edit session)
    }
  }

  @script.add("stop\n")
}

fn Action.touches(self, table: Str) -> Bool {
  match self {
    :describe(name, _) | :alter(name, _) | :change(name, _, _, _) => name == table
    :truncate(names) => names.has(table)
  }
}

fn Session.has_altered(self, table: Str) -> Bool {
  @actions.any(action => action is :alter(name, _) and name == table)
}

fn Session.own_shape(self, table: Str) -> Shape? {
  for action in reverse @actions {
    if action is :describe(name, shape) | :alter(name, shape) and name == table { return shape }
  }

  none
}

// Altering a table locks the other sessions out of it.
fn Server.unlocked(self) -> List<Text> {
  @shapes.keys().filter(name => not @sessions.any(other => other.has_altered(name)))
}

// `session` isn't in @sessions while it acts.
fn Server.act(edit self, edit session: Session) {
  unlocked = @unlocked()
  if unlocked.is_empty() { return }
  if @rng.below(40) == 0 {
    names = unlocked.filter(_ => @rng.below(3) > 0)
    if names.is_empty() { return }
    for name in names { _ = @introduce(edit session, name) }
    @script.add("truncate {names.join(", ")}\n")
    return session.actions.push(:truncate(names))
  }

  // The first table is the busiest, so that its rows are met again.
  table = unlocked[if @rng.below(2) == 0 { 0 } else { @rng.below(unlocked.size) }]
  is_in_use = @sessions.any(other => other.actions.any(action => action.touches(table)))
  if @rng.below(if is_in_use { 25 } else { 5 }) == 0 { return @alter(edit session, table) }

  shape = @introduce(edit session, table)
  change = @new_change(table, shape)
  @script.add("{statement(table, shape, change)}\n")
  session.actions.push(:change(table, shape, change, @tables[table].latest()))
}

// Returns the shape that the session's next change to a table has, after describing it if need be.
// A server describes it in each transaction and after each rollback, and may do so at any time.
fn Server.introduce(edit self, edit session: Session, table: Str) -> Shape {
  own = session.own_shape(table)
  shape = own else @shapes[table]
  is_told = own is not none or @published.has(table)
  if is_told and @rng.below(8) >= if session.described.has(table) { 1 } else { 6 } { return shape }

  // If another transaction has altered the table meanwhile, this one may or may not catch up.
  told = if session.has_altered(table) or @rng.below(2) == 0 { shape } else { @shapes[table] }
  @describe(table, told)
  session.described.add(table)
  session.actions.push(:describe(table, told))
  told
}

fn Server.alter(edit self, edit session: Session, table: Str) {
  var shape = session.own_shape(table) else @shapes[table]
  if not session.has_altered(table) and shape != @shapes[table] {
    shape = @shapes[table]
    @describe(table, shape)
    session.actions.push(:describe(table, shape))
  }

  altered = @altered(shape)
  if altered == shape { return }
  @describe(table, altered)
  session.actions.push(:alter(table, altered))
}

fn Server.alter_outside(edit self, table: Str, shape: Shape) {
  @describe(table, shape)
  @publish(table, shape)
}

fn Server.publish(edit self, table: Str, shape: Shape) {
  @tables[table].alter(shape)
  @shapes[table] = shape
  @published.add(table)
  for edit session in @sessions {
    if session.actions.any(action => action.touches(table)) { session.is_late = true }
  }
}

fn Server.altered(edit self, take shape: Shape) -> Shape {
  name = ["a", "b", "c"][@rng.below(3)]
  found = shape.columns.find_where(column => column.name == name)
  match (@rng.below(8), found) {
    (0..=2, _) => {
      keys: List<Str> = [
        "id", "id", "id", "id", "part", "id part", "id part", "full", "full", "nothing",
      ]
      key = keys[@rng.below(keys.size)]
      shape.identity = model_table.Identity.from_name(key) else :default
      for edit column in shape.columns { column.is_key = key.words().has(column.name) }
    }
    (_, none) => shape.columns.push(Column { name, type: "text" })
    (3, some(at)) =>
      shape.columns[at].type = ["text", "varchar", "varchar modifier 14"][@rng.below(3)]
    (4, some(at)) => {  // It's renamed, and a column that had the new name takes the old one.
      new_name = ["a", "b", "c"][@rng.below(3)]
      for edit column in shape.columns {
        if column.name == new_name { column.name = name }
      }

      shape.columns[at].name = new_name
    }
    (_, some(at)) => _ = shape.columns.remove(at)
  }

  shape
}

fn Server.describe(edit self, table: Str, shape: Shape) { @script.add(definition(table, shape)) }

fn definition(table: Str, shape: Shape) -> Text {
  columns = shape.columns.map(
    column => "{column.name} {column.type}{if column.is_key { " key" } else { "" }}"
  )
  "table {table} ({columns.join(", ")}) identity {shape.identity.name}\n"
}

fn Server.new_change(edit self, table: Str, shape: Shape) -> Change {
  fields = @new_fields(shape)
  match @rng.below(30) {
    0..=2 => :delete(@old_row(table, shape))
    3..=8 => :insert(fields)
    9..=14 => :update(@old_row(table, shape), fields)
    _ if shape.identity is :full => :update(@old_row(table, shape), fields)
    else => :update(none, fields)
  }
}

fn Server.old_row(edit self, table: Str, shape: Shape) -> OldFields {
  fields = @new_fields(shape)
  if shape.identity is not :full and @rng.below(4) < if shape.is_keyed() { 3 } else { 1 } {
    // A partition fills an old key by its own identity, which may have other columns.
    key = shape.columns.filter(column => column.is_key).map(column => column.name)
    has_more = not shape.is_keyed() or @rng.below(4) == 0
    return OldFields {
      is_whole: false,
      fields: fields.filter(((name, value)) => key.has(name) or (has_more and value[0] == '\'')),
    }
  }

  // A whole row is mostly one that was seen, or a table with no key would never find it.
  rows = @tables[table].rows
  if rows.is_empty() or @rng.below(3) == 0 { return OldFields { is_whole: true, fields } }
  seen = rows[@rng.below(rows.size)]
  OldFields {
    is_whole: true,
    fields: fields.map(((name, value)) => (name, seen.get(name) else value)),
  }
}

fn Server.new_fields(edit self, shape: Shape) -> Fields {
  shape.columns.map(column => (column.name, @new_value(column)))
}

// Each text is used once, so one that leaks from elsewhere can't pass for the right one. The
// integers are few, so that keys meet.
fn Server.new_value(edit self, column: Column) -> Text {
  if column.type == "int4" {
    return if @rng.below(30) == 0 { "unchanged" } else { "'{@rng.below(3)}'" }
  }

  @last_value += 1
  match @rng.below(8) {
    0 => "null"
    1 => "''"
    2..=4 => "'v{@last_value}'"
    else => "unchanged"
  }
}

fn statement(table: Str, shape: Shape, change: Change) -> Text {
  match change {
    :insert(fields) => "insert {table} {row_text(shape, fields)}"
    :update(none, fields) => "update {table} {row_text(shape, fields)}"
    :update(some(old_row), fields) =>
      "update {table} {row_text(shape, fields)} {old_row_text(shape, old_row)}"
    :delete(old_row) => "delete {table} {old_row_text(shape, old_row)}"
  }
}

fn old_row_text(shape: Shape, old_row: OldFields) -> Text {
  "old {if old_row.is_whole { "row" } else { "key" }} {row_text(shape, old_row.fields)}"
}

fn row_text(shape: Shape, fields: Fields) -> Text {
  values = Map.of_pairs(fields)
  "({shape.columns.map(column => values.get(column.name) else "null").join(", ")})"
}

table verb(change: Change) -> Str {
  :insert(_)    => "INSERT"
  :update(_, _) => "UPDATE"
  :delete(_)    => "DELETE"
}

fn Server.shows(self, table: Str) -> Bool { @chosen.is_empty() or @chosen.has(table) }

fn Server.commit(edit self, session: Session) {
  var altered = Set<Text>(), lines = ""
  for action in session.actions {
    match action {
      :describe(table, _) => @published.add(table)
      :alter(table, shape) => {
        altered.add(table)
        @publish(table, shape)
      }
      :change(table, shape, change, sent_at) => {
        if shape != @shapes[table] { @late_commits += 1 }
        version = if altered.has(table) { @tables[table].latest() } else { sent_at }
        shown = @tables[table].apply(shape, version, change)
        if @shows(table) { lines.add("  {verb(change)} public.{table}{shown}\n") }
      }
      :truncate(names) => {
        for name in names { @tables[name].rows.clear() }
        listed = names.filter(name => @shows(name)).map(name => "public.{name}")
        if not listed.is_empty() { lines.add("  TRUNCATE {listed.join(", ")}\n") }
      }
    }
  }

  if @chosen.is_empty() or not lines.is_empty() {
    @output.add("BEGIN {session.xid}\n{lines}COMMIT {session.xid}{position(@committed.size)}")
    @output.add(" time 2000-01-01T00:00:00.000000Z\n")
  }

  @committed.push(session)
}
