// Turns a script's statements into the messages that a server would send.
import ./protocol { Commit, Content, Layout, Message, Oid, Tables, Xid }
import ./script { CommitOptions, Definition, Statement, TableName }

const first_oid: Oid = 16384  // The server gives this id to the first object that a user makes.
const lsn_step: u64 = 0x100

pub type Mistake =
  | undefined_table
  | too_many_tables
  | no_block
  | savepoint_not_open(Xid)
  | id_too_low(Xid)
  | no_lsn_left

pub fn Mistake.message(self) -> Text {
  match self {
    :undefined_table => "no table statement has defined this table"
    :too_many_tables => "a truncate can't name more than {protocol.max_truncated_tables} tables"
    :no_block => "a savepoint can only be opened or released between stream and stop"
    :savepoint_not_open(xid) => "savepoint {xid} isn't open in this transaction"
    :id_too_low(xid) => "a savepoint's id has to be above {xid}, the last one in its transaction"
    :no_lsn_left => "there's no position after the last commit's"
  }
}

// How a script has nested the savepoints of a transaction that's sent in blocks.
type Nesting {
  last_id: Xid,
  open: List<Xid> = [],       // The outermost is first.
  surviving: List<Xid> = [],  // Those that are open or released, in the order that they began.
}

pub type Builder {
  oids: Map<TableName, Oid> = Map(),
  used_oids: Set<Oid> = Set(),
  next_oid: Oid = first_oid,
  streamed: Map<Xid, Nesting> = Map(),
  block: Xid? = none,
  last_commit: Commit = Commit { lsn: 0, time: 0 },
}

pub fn Builder.new() -> Builder { Builder {} }

// It doesn't check that the messages make sense in this order. An Assembler does that.
pub fn Builder.messages_for(edit self, take statement: Statement) -> List<Message> {
  match take statement {
    :define(definition) => [@content(:layout(@define(definition)))]
    :row(table, change) => [@content(:row(@oid_of(table), change))]
    :truncate(tables, options) => {
      oids = Tables.of(tables.map(table => @oid_of(table))) else fail Mistake.too_many_tables
      [@content(:truncate(oids, options))]
    }
    :begin(xid, options) => {
      @block = none
      [:begin(xid, @next_commit(options))]
    }
    :commit => [:commit(@last_commit)]
    :stream(xid) => {
      is_first = not @streamed.has(xid)
      if is_first { @streamed[xid] = Nesting { last_id: xid } }
      @block = xid
      [:stream_start(xid, is_first)]
    }
    :stop => {
      @block = none
      [:stream_stop]
    }
    :savepoint(savepoint) => {
      xid = @block else fail Mistake.no_block
      edit nesting = @streamed.get(xid) else fail Mistake.no_block
      nesting.begin(xid, savepoint)
      []
    }
    :release(savepoint) => {
      edit nesting = @streamed.get(@block else fail Mistake.no_block) else fail Mistake.no_block
      nesting.close(savepoint)
      []
    }
    :abort(xid, some(savepoint)) => {
      edit nesting = @streamed.get(xid) else fail Mistake.savepoint_not_open(savepoint)
      aborts(xid, nesting.roll_back(savepoint), savepoint)
    }
    :abort(xid, none) => aborts(xid, @streamed.swap_remove(xid)?.surviving else [], xid)
    :stream_commit(xid, options) => {
      @streamed.swap_remove(xid)
      [:stream_commit(xid, @next_commit(options))]
    }
    :reconnect => {
      @streamed = Map()
      @block = none
      []
    }
  }
}

// The server names each nested savepoint before the one that holds them.
fn aborts(xid: Xid, nested: [Xid], outer: Xid) -> List<Message> {
  nested.map(savepoint => Message.stream_abort(xid, savepoint)) + [:stream_abort(xid, outer)]
}

fn Builder.content(self, take content: Content) -> Message {
  owner = @block.map(xid => @streamed.get(xid)?.open.last() else xid)
  :content(owner, content)
}

fn Builder.define(edit self, take definition: Definition) -> Layout {
  Definition { name, columns, oid, identity } = take definition
  table = oid else @oids.get(name) else @unused_oid()
  @oids[name] = table
  @used_oids.add(table)
  Layout { table, schema: name.schema, name: name.name, identity, columns }
}

fn Builder.unused_oid(edit self) -> Oid {
  while @used_oids.has(@next_oid) {
    @next_oid = @next_oid.checked_add(1) else panic("a script has fewer than 4 billion tables")
  }

  @next_oid
}

fn Builder.oid_of(self, table: TableName) -> Oid {
  @oids.get(table) else fail Mistake.undefined_table
}

fn Builder.next_commit(edit self, options: CommitOptions) -> Commit {
  lsn = options.lsn else @last_commit.lsn.checked_add(lsn_step) else fail Mistake.no_lsn_left
  @last_commit = Commit { lsn, time: options.time else @last_commit.time }
  @last_commit
}

// The decoder tells nesting from the order of ids, so a script has to keep the server's order.
fn Nesting.begin(edit self, xid: Xid, savepoint: Xid) {
  is_later = 0 < i32.wrap(savepoint -% @last_id) and 0 < i32.wrap(savepoint -% xid)
  if not is_later { fail Mistake.id_too_low(@last_id) }
  @last_id = savepoint
  @open.push(savepoint)
  @surviving.push(savepoint)
}

fn Nesting.close(edit self, savepoint: Xid) {
  at = @open.find_last_where(xid => xid == savepoint)
    else fail Mistake.savepoint_not_open(savepoint)
  @open.truncate(at)
}

// Returns the savepoints that were nested in it.
fn Nesting.roll_back(edit self, savepoint: Xid) -> List<Xid> {
  @close(savepoint)
  at = @surviving.find_last_where(xid => xid == savepoint) else panic("an open savepoint survives")
  nested = @surviving.split_off(at + 1)
  @surviving.truncate(at)
  nested
}
