// A server that knows each column by an id, and so knows every true value without any rule of the
// program's. It adds, drops, renames and replaces columns while transactions are open.
import random { Rng }

data Column { id: Int, name: Text, type: Text }

// A value of none is unchanged.
data Update { key: Int, values: List<(Column, Text?)> }

data Session {
  xid: Int,
  updates: List<Update> = [],
  described: List<Column>? = none,  // The layout that it last sent, which it may keep using.
  altered: Set<Int> = Set(),  // The columns that have come, or been put in doubt, since it began.
  has_seen_loss: Bool = false,
}

// A field as it's truly shown. If `may_be_unknown`, its value needn't be filled in.
pub data Field { text: Text, may_be_unknown: Bool }

pub type Server {
  pub script: Text = "",
  pub lines: List<List<Field>> = [],
  columns: List<Column> = [],
  values: Map<(Int, Int), Text> = Map(),  // By key and column id.
  doubtful: Set<(Int, Int)> = Set(),      // Those that may be forgotten until they're sent again.
  sessions: List<Session> = [],
  last_id: Int = 0,
  mostly_adds: Bool,
  rng: Rng,
}

const key_count = 2

pub fn run(seed: u32, steps: Int) -> Server {
  var server = Server { mostly_adds: seed % 2 == 0, rng: random.new(seed) }
  server.describe()
  for _ in 0..steps {
    match server.rng.below(6) {
      0 => server.alter()
      1 => server.commit()
      else => server.update()
    }
  }

  while not server.sessions.is_empty() { server.commit() }
  server
}

fn Server.new_id(edit self) -> Int {
  @last_id += 1
  @last_id
}

fn spelled(columns: [Column]) -> Text {
  columns.map(column => ", {column.name} {column.type}").join("")
}

fn Server.describe(edit self) { @script.add("table t (id int4 key{spelled(@columns)})\n") }

fn Server.any_name(edit self) -> Text {
  ["a", "b", "c", "d", "e"][@rng.below(if @mostly_adds { 5 } else { 4 })]
}

fn Server.doubt(edit self, columns: Set<Int>) {
  for id in columns {
    for key in 0..key_count { @doubtful.add((key, id)) }
  }
}

// Drops a column, renames it, or drops it and gives its name to another. Returns the columns that
// this puts in doubt: all that have the type of one of those, and any that a name has jumped over.
fn Server.free_name(edit self, at: Int) -> Set<Int> {
  before = copy @columns
  name = @any_name()
  other = before.find_where(column => column.name == name)
  var doubted = List<Column>()
  match (@rng.below(3), other) {
    (1 | 2, none) => @columns[at].name = name
    (1 | 2, some(heir)) => {
      @columns[heir].name = before[at].name
      if before[heir].type == before[at].type {
        doubted.extend(before[min(at, heir)..max(at, heir)])
      }

      @columns.remove(at)
    }
    else => @columns.remove(at)
  }

  types = before.filter(column => not @columns.has(column)).map(column => column.type)
  doubted.append(before.filter(column => types.has(column.type)))
  Set.of(doubted.map(column => column.id))
}

fn Server.alter(edit self) {
  name = @any_name()
  found = @columns.find_where(each => each.name == name)
  if found is not none and @mostly_adds and @rng.below(3) > 0 { return }
  altered = if found is some(at) {
    @free_name(at)
  } else {
    type = if @rng.below(3) == 0 { "jsonb" } else { "text" }
    @columns.push(Column { id: @new_id(), name, type })
    Set.of([@last_id])
  }

  @doubt(altered)
  for edit session in @sessions {
    session.altered.add_all(altered)
    if found is not none { session.has_seen_loss = true }

    // The stream can't tell a layout from a later one that looks the same.
    if session.described is some(own) and spelled(own) == spelled(@columns) {
      session.described = @columns
    }
  }

  is_outside = @rng.below(2) == 0
  if not is_outside { @script.add("begin {@new_id()}\n") }
  @describe()
  if not is_outside { @script.add("commit\n") }
}

fn Server.update(edit self) {
  at = @rng.below(min(@sessions.size + 1, 3))
  if at == @sessions.size { @sessions.push(Session { xid: @new_id() }) }
  @script.add("stream {@sessions[at].xid}\n")
  if @rng.below(if @sessions[at].described is none { 4 } else { 2 }) == 0 {
    @describe()
    @sessions[at].described = @columns
  }

  var update = Update { key: @rng.below(key_count), values: [] }
  @script.add("update t ({update.key}")
  for column in copy (@sessions[at].described else @columns) {
    value: Text? = if @rng.below(3) == 0 { "'{@new_id()}'" } else { none }
    @script.add(", {value else "unchanged"}")
    update.values.push((column, value))
  }

  @script.add(")\nstop\n")
  @sessions[at].updates.push(update)
}

fn Server.commit(edit self) {
  if @sessions.is_empty() { return }
  session = @sessions.remove(@rng.below(@sessions.size))
  @script.add("commit {session.xid}\n")
  for update in session.updates {
    if session.has_seen_loss { @doubt(session.altered) }
    var line = List<Field>()
    for (column, value) in update.values {
      place = (update.key, column.id)
      line.push(Field {
        text: "{column.name}={value else "unchanged({@values.get(place) else "unknown"})"}",
        may_be_unknown: value is none and @doubtful.has(place),
      })

      if value is some(sent) {
        @values[place] = sent
        @doubtful.swap_remove(place)
      }
    }

    @lines.push(line)
  }

  if session.has_seen_loss { @doubt(session.altered) }
}
