import ./helpers
import ./model
import ./protocol { Column, ColumnType, RowChange, TruncateOptions }
import ./steps { RowStep }

// Describes table 1, which has one column.
fn describe(owner: Xid?, column: Str) -> Message {
  columns: List<Column> = [Column { name: column.bytes, type: ColumnType { oid: 25 } }]
  :content(owner, :layout(Layout { table: 1, schema: [], name: [], identity: :default, columns }))
}

fn insert(owner: Xid?, value: Str) -> Message {
  :content(owner, :row(1, :insert([:sent(:text(value.bytes))])))
}

fn at(lsn: Lsn) -> Commit { Commit { lsn, time: 0 } }

fn block(xid: Xid, is_first: Bool, contents: [Message]) -> List<Message> {
  [[Message.stream_start(xid, is_first)], contents, [:stream_stop]].flat_map(part => copy part)
}

fn whole(xid: Xid, lsn: Lsn, contents: [Message]) -> List<Message> {
  [[Message.begin(xid, at(lsn))], contents, [:commit(at(lsn))]].flat_map(part => copy part)
}

// Starts with a column named "a" if `is_described`, and lists each inserted row as "xid
// column=value".
fn assemble(parts: [List<Message>], is_described: Bool = true) -> List<Text> {
  var assembler = Assembler(), rows = List<Text>()
  if is_described { _ = assembler.accept(describe(none, "a")) }
  for message in parts.flat_map(part => part) {
    :committed(transaction) = assembler.accept(message) else continue
    for step in transaction.steps {
      :row(RowStep { layout, change: :insert([:sent(:text(value))]), .. }) = step else continue
      rows.push("{transaction.xid} {layout.columns[0].name.utf8_lossy()}={value.utf8_lossy()}")
    }
  }

  rows
}

test "transactions come in commit order, without the aborted and the unfinished" {
  expect assemble([
    block(10, true, [insert(10, "first")]),
    block(20, true, [insert(20, "aborted")]),
    block(30, true, [insert(30, "unfinished")]),
    whole(40, 1, [insert(none, "small")]),
    block(10, false, [insert(10, "second")]),
    [:stream_abort(20, 20), :stream_commit(10, at(2))],
  ]) == ["40 a=small", "10 a=first", "10 a=second"]
}

test "a rollback takes nested savepoints with it, even those that wrote first" {
  expect assemble([
    block(10, true, [insert(11, "released"), insert(13, "inner"), insert(12, "outer")]),
    block(10, false, [insert(14, "inner too")]),
    [:stream_abort(10, 12)],
    block(10, false, [insert(15, "later"), insert(10, "last")]),
    [:stream_commit(10, at(1))],
  ]) == ["10 a=released", "10 a=later", "10 a=last"]
}

test "a rollback of a savepoint that wrote nothing itself takes its nested ones" {
  expect assemble([
    block(10, true, [insert(10, "kept"), insert(12, "inner")]),
    [:stream_abort(10, 11), :stream_commit(10, at(1))],
  ]) == ["10 a=kept"]
}

test "a layout is private until it commits, and earlier rows keep theirs" {
  expect assemble([
    block(10, true, [insert(10, "1"), describe(10, "b"), insert(10, "2")]),
    whole(20, 1, [insert(none, "3")]),
    [:stream_commit(10, at(2))],
    whole(30, 3, [insert(none, "4")]),
  ]) == ["20 a=3", "10 a=1", "10 b=2", "30 b=4"]
}

test "a layout is rolled back with its savepoint or its transaction" {
  expect assemble([
    block(10, true, [describe(10, "b"), describe(11, "c"), insert(11, "1")]),
    block(20, true, [describe(20, "d")]),
    [:stream_abort(10, 11), :stream_abort(20, 20)],
    whole(30, 1, [insert(none, "2")]),
    block(10, false, [insert(10, "3")]),
    [:stream_commit(10, at(2))],
    whole(40, 3, [insert(none, "4")]),
  ]) == ["30 a=2", "10 b=3", "40 b=4"]
}

test "committing a repeated layout doesn't undo a change" {
  expect assemble(
    [
      block(10, true, [describe(10, "a"), insert(10, "1")]),
      whole(20, 1, [describe(none, "b")]),
      [:stream_commit(10, at(2))],
      whole(30, 3, [insert(none, "2")]),
    ],
    is_described: each(true, false),
  ) == ["10 a=1", "30 b=2"]
}

test "a layout that's repeated after another's change, or after a rollback, doesn't undo it" {
  expect assemble(
    [
      block(10, true, [describe(10, "a"), insert(10, "1")]),
      each(whole(20, 1, [describe(none, "b")]), [describe(none, "b")]),
      block(10, false, [describe(11, "a"), insert(11, "rolled back")]),
      [:stream_abort(10, 11)],
      block(10, false, [describe(10, "a"), insert(10, "2")]),
      [:stream_commit(10, at(2))],
      whole(30, 3, [insert(none, "3")]),
    ],
    is_described: each(true, false),
  ) == ["10 a=1", "10 a=2", "30 b=3"]
}

test "catching up with one change doesn't undo the next" {
  expect assemble(
    [
      block(10, true, [describe(10, "a")]),
      whole(20, 1, [describe(none, "b")]),
      block(10, false, [describe(10, "b"), insert(10, "1")]),
      whole(30, 2, [describe(none, "c")]),
      [:stream_commit(10, at(3))],
      whole(40, 4, [insert(none, "2")]),
    ],
    is_described: each(true, false),
  ) == ["10 b=1", "40 c=2"]
}

test "a table's first layout is published by a commit, and not by an abort" {
  opening = block(10, true, [describe(10, "a")])
  row = whole(20, 2, [insert(none, "1")])
  expect assemble([opening, [:stream_commit(10, at(1))], row], is_described: false) == ["20 a=1"]
  expect assemble(
    [opening, each([], [:stream_abort(10, 10)]), row],
    is_described: false,
  ) fails Refusal.no_layout(1)
}

test "of two first layouts, the later one stays, whichever commits first" {
  (one, other): (Xid, Xid) = each((10, 20), (20, 10))
  expect assemble(
    [
      block(10, true, [describe(10, "a")]),
      block(20, true, [describe(20, "b")]),
      [:stream_commit(one, at(1)), :stream_commit(other, at(2))],
      whole(30, 3, [insert(none, "1")]),
    ],
    is_described: each(true, false),
  ) == ["30 b=1"]
}

test "a change outlasts a first layout that came after it, whichever commits first" {
  (one, other): (Xid, Xid) = each((10, 20), (20, 10))
  expect assemble(
    [
      block(10, true, [describe(10, "a"), describe(10, "b")]),
      block(20, true, [describe(20, "a")]),
      [:stream_commit(one, at(1)), :stream_commit(other, at(2))],
      whole(30, 3, [insert(none, "1")]),
    ],
    is_described: each(true, false),
  ) == ["30 b=1"]
}

test "of two changes, the one that commits last stays" {
  latest = each("a", "b")
  expect assemble([
    block(10, true, [describe(10, "b"), describe(10, latest)]),
    whole(20, 1, [describe(none, "c")]),
    [:stream_commit(10, at(2))],
    whole(30, 3, [insert(none, "1")]),
  ]) == ["30 {latest}=1"]
}

test "a transaction can change a layout and change it back" {
  expect assemble([
    whole(10, 1, [describe(none, "b"), describe(none, "a")]),
    whole(20, 2, [insert(none, "1")]),
  ]) == ["20 a=1"]
}

test "an abort of a transaction that was never sent is ignored" {
  expect assemble([[:stream_abort(10, each(10, 11))]]) == []
}

test "messages that are out of place are refused" {
  opening: Message = each(:begin(10, at(1)), :stream_start(10, true))
  intruder: Message = each(
    :begin(20, at(1)),
    :stream_start(20, true),
    :stream_commit(10, at(1)),
    :stream_abort(10, 10),
  )
  expect assemble([[opening, intruder]]) fails Refusal.inside_transaction(10)
  expect assemble([block(10, true, []), [opening]]) fails Refusal.already_started(10)
  expect assemble([block(10, true, [:commit(at(1))])]) fails Refusal.inside_transaction(10)
  expect assemble([[:commit(at(1))]]) fails Refusal.outside_transaction
  expect assemble([[insert(none, "")]]) fails Refusal.outside_transaction
  expect assemble([whole(10, 1, [:stream_stop])]) fails Refusal.outside_block
  expect assemble([block(10, false, [])]) fails Refusal.not_started(10)
}

test "what was rolled back can't go on" {
  started = block(10, true, [])
  expect assemble([
    started,
    [:stream_abort(10, 10), :stream_commit(10, at(1))],
  ]) fails Refusal.not_started(10)
  expect assemble([
    started,
    [:stream_abort(10, 11)],
    block(10, false, [insert(11, "")]),
  ]) fails Refusal.already_rolled_back(11)
}

test "a commit in the wrong position is refused" {
  expect assemble([[:begin(10, at(1)), :commit(at(2))]]) fails Refusal.commit_differs_from_begin
  expect assemble([whole(10, 2, []), whole(20, each(1, 2), [])]) fails Refusal.commit_out_of_order
}

test "a change has to fit a layout" {
  empty = protocol.OldRow { is_whole: false, cells: [] }
  change: RowChange =
    each(:insert([]), :update(none, []), :update(empty, [:unchanged]), :delete(empty))
  expect assemble([whole(10, 1, [:content(none, :row(1, change))])]) fails Refusal.wrong_width(
    1,
    1,
    0,
  )
  expect assemble([whole(10, 1, [:content(none, :row(2, change))])]) fails Refusal.no_layout(2)
  expect assemble([
    whole(10, 1, [:content(none, :truncate([1, 2], TruncateOptions {}))]),
  ]) fails Refusal.no_layout(2)
}

test "a layout can't repeat a column" {
  column = Column { name: "a".bytes, type: ColumnType { oid: 25 } }
  layout = Layout { table: 1, schema: [], name: [], identity: :default, columns: [column, column] }
  expect assemble([[:content(none, :layout(layout))]]) fails Refusal.repeated_column(1)
}

test "a savepoint that was rolled back with an outer one can't go on" {
  expect assemble([
    block(10, true, [insert(11, "outer"), insert(12, "inner")]),
    [:stream_abort(10, 11)],
    block(10, false, [insert(12, "inner again")]),
    [:stream_commit(10, at(1))],
  ]) fails Refusal.already_rolled_back(12)
}

test "naming a savepoint that's already rolled back discards nothing more" {
  expect assemble([
    block(10, true, [insert(11, "outer"), insert(12, "inner")]),
    [:stream_abort(10, 11)],
    block(10, false, [insert(13, "later")]),
    [:stream_abort(10, each(11, 12)), :stream_commit(10, at(1))],
  ]) == ["10 a=later"]
}

test "a message that's refused changes nothing" {
  (opening, wrong): (Message, Message) = each(
    (:begin(20, at(1)), :commit(at(1))),
    (:stream_start(20, true), :content(21, :row(1, :insert([])))),
    (:stream_start(20, true), :stream_commit(20, at(3))),
  )
  var assembler = Assembler()
  for message in whole(10, 2, [describe(none, "a")]) + [opening] { _ = assembler.accept(message) }
  before = copy assembler
  expect assembler.accept(wrong) fails _
  expect assembler == before
}

test "an assembler is restored as it was, after any message" (seed: u32) {
  var assembler = Assembler()
  for message in helpers.messages_of(model.run(seed, steps: 80).script) {
    _ = assembler.accept(message)
    var numbering = saved.Numbering(), expected = copy assembler
    stored = assembler.into_saved(edit numbering)
    open_transactions.drop_empty_layouts(edit expected.pending)
    expect Assembler.restore(stored, numbering.layouts()) == expected
  }
}
