import ./helpers { messages_of }

test "a change belongs to the innermost open savepoint, across blocks" {
  messages = messages_of(
    "table t (); stream 1; insert t (); savepoint 2; savepoint 3; stop; begin 9; insert t (); commit;"
      + "stream 1; insert t (); release 3; insert t (); savepoint 4; release 2; insert t ()"
  )
  owners = messages.filter_map(message => if message is :content(owner, :row(_, _)) {
    owner else 0
  } else {
    none
  })

  expect owners == [1, 0, 3, 2, 1]
  expect messages.filter(message => message is :stream_start(_, _))
    == [:stream_start(1, true), :stream_start(1, false)]
}

test "an abort names the savepoints inside it, and no others" {
  messages = messages_of(
    "stream 1; savepoint 2; release 2; savepoint 3; savepoint 4; release 4; savepoint 5; stop;"
      + "abort 1 savepoint 3; abort 1"
  )
  expect messages[2..] == [4, 5, 3, 2, 1].map(savepoint => Message.stream_abort(1, u32(savepoint)))
}

test "a table keeps its id, and a new one gets an id that's free" {
  messages = messages_of(
    "table a () oid 16385; table b (); table c (); table b (x text); table d () oid 16384"
  )
  oids = messages.filter_map(message => if message is :content(_, :layout(layout)) {
    layout.table
  } else {
    none
  })

  expect oids == [16385, 16384, 16386, 16384, 16384]
}

test "a commit follows the one before it, unless it's placed" {
  first = Commit { lsn: 0x20, time: 1_000_000 }
  expect messages_of("begin 1 lsn 0/20 time 2000-01-01T00:00:01Z; commit; commit 2")
    == [:begin(1, first), :commit(first), :stream_commit(2, Commit { ..first, lsn: 0x120 })]
  expect messages_of("commit 1 lsn FFFFFFFF/FFFFFFFF; commit 2") fails Mistake.no_lsn_left
}

test "savepoints follow the server's rules" {
  expect messages_of("begin 1; {each("savepoint", "release")} 2") fails Mistake.no_block
  expect messages_of(
    "stream 5; savepoint 7; savepoint {each(4, 5, 6, 7)}"
  ) fails Mistake.id_too_low(7)
  expect messages_of(
    "stream 1; savepoint 2; release 2; stop; abort 1 savepoint 2"
  ) fails Mistake.savepoint_not_open(2)
  expect messages_of("stream 4294967295; savepoint 3").size == 1
}

expect messages_of("insert t ()") fails Mistake.undefined_table

test "a reconnection writes nothing, closes the savepoints and makes each next block a first" {
  start = "table t (); stream 1; savepoint 2; stop; stream 5; savepoint 6; reconnect"
  insert: Content = :row(16384, :insert([]))
  expect messages_of("{start}; stream 1; insert t (); savepoint 2; stop; stream 5")[4..]
    == [:stream_start(1, true), :content(1, insert), :stream_stop, :stream_start(5, true)]
  expect messages_of("{start}; abort 1 savepoint 2") fails Mistake.savepoint_not_open(2)
  expect messages_of("{start}; savepoint 7") fails Mistake.no_block
}

test "a begin in the middle of a block has changes of its own" {
  expect messages_of("table t (); stream 1; begin 2; insert t ()").last() is some(:content(none, _))
}
