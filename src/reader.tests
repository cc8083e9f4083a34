// These messages are written out by hand from the protocol's description, so that they don't share
// a mistake with the writer.
import codec
import system { FakeDisk }

with Fs, Disk, FileInfo, FileControl = FakeDisk.new()

fn read_bytes(stream: [u8], may_reconnect: Bool = false) -> List<Message> {
  Fs.files["stream"] = stream
  var reader = Reader(io.reader("stream"), may_reconnect), messages = List<Message>()
  while reader.next() is some(message) { messages.push(message) }
  messages
}

// Takes each message as a letter followed by hex, with spaces between its fields.
fn hex_stream(messages: [Str]) -> List<u8> {
  messages.flat_map(message => {
    fields = codec.from_hex(message[1..].replace(" ", "")) else panic("the test's hex is wrong")
    concat([message[..1], fields, "\n"])
  })
}

fn read_hex(messages: [Str]) -> List<Message> { read_bytes(hex_stream(messages)) }

fn text(value: Str) -> Cell { :sent(:text(value.bytes)) }

test "a whole transaction" {
  commit = Commit { lsn: 0x1_0000_0020, time: -2 }
  expect read_hex([
    "B 0000000100000020 fffffffffffffffe 000002bc",
    "I 00004000 4e 0005 6e 75 7400000000 74000000020a41 620000000100",
    "C 00 0000000100000020 0000000100000050 fffffffffffffffe",
  ])
    == [
      :begin(700, commit),
      :content(none, :row(16384, :insert([
        :sent(:null),
        :unchanged,
        text(""),
        text("\nA"),
        :sent(:binary([0])),
      ]))),
      :commit(commit),
    ]
}

test "a layout" {
  columns: List<Column> = [
    Column { name: "id".bytes, type: ColumnType { oid: 23 }, is_key: true },
    Column { name: "b".bytes, type: ColumnType { oid: 1043, modifier: 84 } },
  ]
  layout = Layout { table: 7, schema: "s".bytes, name: "t".bytes, identity: :index, columns }
  expect read_hex([
    "R 00000007 7300 7400 69 0002 01 696400 00000017 ffffffff 00 6200 00000413 00000054",
  ]) == [:content(none, :layout(layout))]
}

test "content has an owner only in a block" {
  key = OldRow { is_whole: false, cells: [text("1")] }
  whole = OldRow { ..key, is_whole: true }
  expect read_hex([
    "S 00000009 01",
    "U 0000000a 00000007 4e 0001 75",
    "U 0000000a 00000007 4b 0001 740000000131 4e 0001 75",
    "D 00000009 00000007 4f 0001 740000000131",
    "E",
    "A 00000009 0000000a",
    "T 00000002 02 00000007 00000008",
    "c 00000009 00 0000000000000005 0000000000000006 0000000000000007",
  ])
    == [
      :stream_start(9, true),
      :content(10, :row(7, :update(none, [:unchanged]))),
      :content(10, :row(7, :update(key, [:unchanged]))),
      :content(9, :row(7, :delete(whole))),
      :stream_stop,
      :stream_abort(9, 10),
      :content(none, :truncate([7, 8], TruncateOptions { restart_identity: true })),
      :stream_commit(9, Commit { lsn: 5, time: 7 }),
    ]
}

test "types, origins and application messages are ignored" {
  expect read_hex([
    "Y 00004001 7300 6d6f6f6400",
    "O 0000000000000001 6100",
    "M 00 0000000000000001 7000 00000002 0a0a",
    "S 00000009 00",
    "Y 00000009 00004001 7300 6d6f6f6400",
    "M 00000009 01 0000000000000001 7000 00000000",
  ]) == [:stream_start(9, false)]
}

test "a block's application message needs an owner only if there can be no reconnection" {
  stream = hex_stream(["S 00000009 01", "M 00 0000000000000040 7000 00000000", "E"])
  expect read_bytes(stream, may_reconnect: true) == [:stream_start(9, true), :stream_stop]
  expect read_bytes(stream) fails Damage.cut_short
}

test "an application message that could be a block's is taken for one" {
  (xid, owner) = each(
    ("00000009", "00000009"),
    ("00000009", "0000000c"),
    ("7f000000", "7f000001"),
    ("fffffffe", "00000003"),
  )
  stream = hex_stream(["S {xid} 01", "M {owner} 01 0000000000000040 7000 00000000", "E"])
  expect read_bytes(stream, may_reconnect: true)[1..] == [:stream_stop]
  expect read_bytes(stream[..each(8..stream.size - 2)], may_reconnect: true) fails Damage.cut_short
}

test "each kind of damage is named" {
  expect read_hex(["E 00"]) fails Damage.no_line_feed
  expect read_hex(["Z"]) fails Damage.unknown_kind
  expect read_hex([each("b", "P", "K", "r", "p")]) fails Damage.two_phase
  expect read_hex(["S 00000009 02"]) fails Damage.bad_flags
  expect read_hex(["R 00000007 00 00 78 0000"]) fails Damage.bad_identity
  expect read_hex(["I 00000007 4b 0000"]) fails Damage.bad_row_marker
  expect read_hex(["D 00000007 4e 0000"]) fails Damage.bad_row_marker
  expect read_hex(["I 00000007 4e 0001 78"]) fails Damage.bad_value_kind
  expect read_hex(["I 00000007 4e 0001 74 80000000"]) fails Damage.bad_size
  expect read_hex(["I 00000007 4e 0001 74 7fffffff"]) fails Damage.cut_short
}

test "a message that's cut anywhere is refused" {
  stream = hex_stream(["U 00000007 4b 0001 740000000131 4e 0001 75"])
  expect read_bytes(stream[..each(1..stream.size)]) fails Damage.cut_short
}

test "content has no owner after a begin, even if a block was open" {
  expect read_hex([
    "S 00000009 01",
    "B 0000000000000005 0000000000000007 0000000a",
    "I 00000007 4e 0000",
  ])[2..] == [:content(none, :row(7, :insert([])))]
}
