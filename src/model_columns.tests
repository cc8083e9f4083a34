// A server that knows each column by an id, and so knows every true value without any rule of the
// program's. It adds and drops columns while transactions are open.
import random { Rng }

data Column { id: Int, name: Text }

// A value of none is unchanged.
data Update { key: Int, values: List<(Column, Text?)> }

data Session {
  xid: Int,
  updates: List<Update> = [],
  has_described: Bool = false,
  altered: Set<Int> = Set(),  // The columns that have come or gone since it began.
  has_seen_drop: Bool = false,
}

// A field as it's truly shown. If `may_be_unknown`, its value needn't be filled in.
pub data Field { text: Text, may_be_unknown: Bool }

pub type Server {
  pub script: Text = "",
  pub lines: List<List<Field>> = [],
  columns: List<Column> = [],
  values: Map<(Int, Int), Text> = Map(),  // By key and column id.
  doubtful: Set<Int> = Set(),  // The columns that came or went under a row that was open at a drop.
  sessions: List<Session> = [],
  last_id: Int = 0,
  mostly_adds: Bool,
  rng: Rng,
}

pub fn run(seed: u32, steps: Int) -> Server {
  var server = Server { mostly_adds: seed % 2 == 0, rng: random.new(seed) }
  server.describe()
  for _ in 0..steps {
    match server.rng.below(6) {
      0 => server.alter()
      1 => server.commit()
      else => server.update()
    }
  }

  while not server.sessions.is_empty() { server.commit() }
  server
}

fn Server.new_id(edit self) -> Int {
  @last_id += 1
  @last_id
}

fn Server.describe(edit self) {
  @script.add("table t (id int4 key{@columns.map(column => ", {column.name} text").join("")})\n")
}

fn Server.alter(edit self) {
  name = ["a", "b", "c", "d", "e"][@rng.below(if @mostly_adds { 5 } else { 3 })]
  found = @columns.find_where(each => each.name == name)
  if found is not none and @mostly_adds and @rng.below(3) > 0 { return }
  column = if found is some(at) {
    @columns.remove(at)
  } else {
    @columns.push(Column { id: @new_id(), name })
    copy @columns[@columns.size - 1]
  }

  for edit session in @sessions {
    session.altered.add(column.id)
    if found is not none { session.has_seen_drop = true }
    if session.has_seen_drop { @doubtful.add_all(session.altered) }
  }

  is_outside = @rng.below(2) == 0
  if not is_outside { @script.add("begin {@new_id()}\n") }
  @describe()
  if not is_outside { @script.add("commit\n") }
}

fn Server.update(edit self) {
  at = @rng.below(min(@sessions.size + 1, 3))
  if at == @sessions.size { @sessions.push(Session { xid: @new_id() }) }
  @script.add("stream {@sessions[at].xid}\n")
  if @sessions[at].has_described or @rng.below(4) == 0 {
    @describe()
    @sessions[at].has_described = true
  }

  var update = Update { key: @rng.below(2), values: [] }
  @script.add("update t ({update.key}")
  for column in copy @columns {
    value: Text? = if @rng.below(3) == 0 { "'{@new_id()}'" } else { none }
    @script.add(", {value else "unchanged"}")
    update.values.push((column, value))
  }

  @script.add(")\nstop\n")
  @sessions[at].updates.push(update)
}

fn Server.commit(edit self) {
  if @sessions.is_empty() { return }
  session = @sessions.remove(@rng.below(@sessions.size))
  @script.add("commit {session.xid}\n")
  for update in session.updates {
    var line = List<Field>()
    for (column, value) in update.values {
      place = (update.key, column.id)
      line.push(Field {
        text: "{column.name}={value else "unchanged({@values.get(place) else "unknown"})"}",
        may_be_unknown: value is none and @doubtful.has(column.id),
      })

      if value is some(sent) { @values[place] = sent }
    }

    @lines.push(line)
  }
}
