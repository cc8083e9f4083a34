// Reads messages from a stream as pg_recvlogical saves it, with a line feed after each one.
//
// A message has no length in front of it, so the only way to find its end is to read every field.
import io
import ./protocol { Cell, Column, ColumnType, Commit, Content, Identity, Layout, Message, Name }
import ./protocol { OldRow, Payload, Row, RowChange, TruncateOptions, Xid }

pub table Damage | message: Str {
  cut_short      | "the stream ends inside a message"
  no_line_feed   | "the message isn't followed by a line feed"
  unknown_kind   | "unknown kind of message"
  two_phase      | "two-phase commit isn't supported"
  bad_flags      | "the message has flags that the protocol doesn't define"
  bad_identity   | "unknown replica identity"
  bad_row_marker | "a row is missing, or has the wrong marker"
  bad_value_kind | "unknown kind of value"
  bad_size       | "a value's size is negative"
}

pub unique type Reader {
  input: io.Reader,
  may_reconnect: Bool,           // If so, a block may be left without its end.
  block: Xid?,                   // In a block, content has an extra field for its owner.
  pub readonly offset: Int = 0,  // Where the latest message starts.
}

// A capture starts in a block if the one before it ended there.
pub fn Reader.new(
  take input: io.Reader,
  may_reconnect: Bool = false,
  block: Xid? = none,
) -> Reader {
  Reader { input, may_reconnect, block }
}

// Returns the next message, or none at the end of the stream.
pub fn Reader.next(edit self) -> Message? {
  while @input.fill(1) > 0 {
    @offset = @input.position()
    message = @message()
    if @byte() != '\n' { fail Damage.no_line_feed }
    if message is not none { return message }
  }

  none
}

// Returns none for a message that has no bearing on rows.
fn Reader.message(edit self) -> Message? {
  match @byte() {
    'B' => {
      @block = none  // A lost connection leaves a block without its end.
      commit = Commit { lsn: @be64(), time: Int.wrap(@be64()) }
      :begin(@be32(), commit)
    }
    'C' => :commit(@commit())
    'S' => {
      xid = @be32()
      @block = xid
      :stream_start(xid, @flags(1) == 1)
    }
    'E' => {
      @block = none
      :stream_stop
    }
    'c' => :stream_commit(@be32(), @commit())
    'A' => :stream_abort(@be32(), @be32())
    'R' => :content(@owner(), :layout(@layout()))
    'I' => :content(@owner(), :row(@be32(), :insert(@new_row(@byte()))))
    'U' => :content(@owner(), :row(@be32(), @update()))
    'D' => :content(@owner(), :row(@be32(), :delete(@old_row(@byte()))))
    'T' => :content(@owner(), @truncate())
    'Y' => {  // The name of a type that isn't built in.
      _ = (@owner(), @be32(), @name(), @name())
      none
    }
    'O' => {  // The server on which a transaction first ran.
      _ = (@be64(), @name())
      none
    }
    'M' => {  // A message from an application.
      if not @is_after_lost_block() { _ = @owner() }
      _ = (@flags(1), @be64(), @name(), @payload())
      none
    }
    'b' | 'P' | 'K' | 'r' | 'p' => fail Damage.two_phase
    else => fail Damage.unknown_kind
  }
}

fn Reader.owner(edit self) -> u32? {
  if @block is none { none } else { @be32() }
}

// Whether the application message that's ahead is from outside any transaction, though a block is
// open. A server may send one on a new connection before it starts any transaction.
//
// Such a message starts with the flag 0 and its position. One in the block starts with the id of
// its transaction or a savepoint, which is never 0, and then the flag 1.
fn Reader.is_after_lost_block(edit self) -> Bool {
  xid = @block else return false
  if not @may_reconnect { return false }
  _ = @input.fill(5)
  ahead = @input.buffered()
  owner = ahead.be32(0) else return false
  fits_block = owner != 0 and i32.wrap(owner -% xid) >= 0 and ahead.get(4) == 1
  ahead[0] == 0 and not fits_block
}

fn Reader.commit(edit self) -> Commit {
  _ = @flags(0)
  lsn = @be64()
  _ = @be64()  // Where the commit's record ends.
  Commit { lsn, time: Int.wrap(@be64()) }
}

fn Reader.layout(edit self) -> Layout {
  table = @be32()
  schema = @name()
  name = @name()
  code = @byte()
  identity = Identity.all.first_where(each => each.code == code) else fail Damage.bad_identity
  var columns = List<Column>()
  for _ in 0..@be16() { columns.push(@column()) }
  Layout { table, schema, name, identity, columns }
}

fn Reader.column(edit self) -> Column {
  is_key = @flags(1) == 1
  name = @name()
  Column { name, type: ColumnType { oid: @be32(), modifier: i32.wrap(@be32()) }, is_key }
}

fn Reader.update(edit self) -> RowChange {
  marker = @byte()
  if marker == 'N' { return :update(none, @row()) }
  :update(@old_row(marker), @new_row(@byte()))
}

fn Reader.truncate(edit self) -> Content {
  count = @be32()
  flags = @flags(3)
  var tables = List<u32>()
  for _ in 0..count { tables.push(@be32()) }
  :truncate(tables, TruncateOptions { cascade: flags & 1 != 0, restart_identity: flags & 2 != 0 })
}

fn Reader.new_row(edit self, marker: u8) -> Row {
  if marker != 'N' { fail Damage.bad_row_marker }
  @row()
}

fn Reader.old_row(edit self, marker: u8) -> OldRow {
  if marker is not 'K' | 'O' { fail Damage.bad_row_marker }
  OldRow { is_whole: marker == 'O', cells: @row() }
}

fn Reader.row(edit self) -> Row {
  var cells = List<Cell>()
  for _ in 0..@be16() {
    cells.push(match @byte() {
      'n' => :sent(:null)
      'u' => :unchanged
      't' => :sent(:text(@payload()))
      'b' => :sent(:binary(@payload()))
      else => fail Damage.bad_value_kind
    })
  }

  cells
}

// Copies the bytes as they arrive, so that a damaged size can't reserve memory.
fn Reader.payload(edit self) -> Payload {
  size = Int(@be32())
  if size > protocol.max_value_bytes { fail Damage.bad_size }
  var payload = List<u8>()
  while payload.size < size {
    if @input.fill(1) == 0 { fail Damage.cut_short }
    count = min(size - payload.size, @input.buffered().size)
    payload.extend(@input.buffered()[..count])
    @input.skip(count)
  }

  payload
}

fn Reader.name(edit self) -> Name {
  var name = List<u8>()
  loop {
    byte = @byte()
    if byte == 0 { return name }
    name.push(byte)
  }
}

fn Reader.flags(edit self, allowed: u8) -> u8 {
  flags = @byte()
  if flags & ~allowed != 0 { fail Damage.bad_flags }
  flags
}

fn Reader.byte(edit self) -> u8 {
  _ = @input.fill(1)
  byte = @input.buffered().first() else fail Damage.cut_short
  @input.skip(1)
  byte
}

fn Reader.be16(edit self) -> u16 {
  _ = @input.fill(2)
  number = @input.buffered().be16(0) else fail Damage.cut_short
  @input.skip(2)
  number
}

fn Reader.be32(edit self) -> u32 {
  _ = @input.fill(4)
  number = @input.buffered().be32(0) else fail Damage.cut_short
  @input.skip(4)
  number
}

fn Reader.be64(edit self) -> u64 {
  _ = @input.fill(8)
  number = @input.buffered().be64(0) else fail Damage.cut_short
  @input.skip(8)
  number
}
