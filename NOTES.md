# Notes

## Open questions
None.

## Rules that must always hold
1. Nothing from an aborted or unfinished transaction, or a rolled-back savepoint, reaches the output:
   not as a row, not as a layout, and not as a value that's filled in. Nor does such a layout make any
   value unknown.
2. Every other change is printed once, however the server replays. With `--table`, that's each change
   to a chosen table, and no other is printed. Transactions come in commit order, and a transaction's
   changes come in the order that they were made.
3. A printed change shows all of its text and binary values, and null, empty and unchanged values never
   look alike.
4. An unchanged value is the latest value of that column in that row, or else it's shown as unknown. So
   it's never null, never that of a column whose name it took, and never an earlier one that was
   replayed, or overwritten under its key's other form. That's within the limits that README.md gives.
5. A row is read under the layout that applied when it arrived, whatever layouts come later.
6. A stream that can't be read is refused, with the place and the reason. No transaction is printed
   in part because of it.
7. However a stream is cut between messages, decoding its pieces in turn with one `--state` prints
   exactly what one run with `--resume` prints, if all the runs choose the same tables.
8. The state is replaced whole or not at all, and only after the output has been written.
9. Choosing tables never changes whether or where a stream is refused, or which transactions are
   named as unfinished.
10. The values of a change that `--table` passes over aren't remembered after its commit.
11. Wherever the connection drops between messages, application messages make no difference to what's
    printed, within the limit that README.md gives.

## Other rules
README.md explains the terms.

### Messages and savepoints
- Two-phase commit and parallel streaming (protocol versions 3 and 4) are refused, and so is a stream
  that ends inside a message.
- Type, origin and application messages are read and not printed.
- Savepoints nest in the order of their ids, which wrap around. Rolling one back also discards those
  with later ids in its transaction, up to the highest that the stream has had so far. That holds even
  if nothing was sent under it.
- A rollback is refused as a *stray* if its transaction has sent no change or layout under that id, and
  another unfinished transaction has that id or holds a change under it. For this, a transaction that
  was cut off is unfinished, unless it's a known replay, and holds nothing. A type or an application
  message doesn't count as sent.
- A transaction that was never sent, or a savepoint that's been rolled back by itself or with an outer
  one, can't be used. An abort or a rollback of one is ignored, unless it's a stray. Anything else is
  refused.

### Reconnections
- A commit with the id and position of a printed one is a replay even if no blocks came before it,
  unless that transaction was cut off.
- An early commit with no changes left is dropped only if its transaction has started, and nothing but
  its position is wrong. A layout isn't a change for this.
- A replay's row has to fit the replay's own layout, if it has one for that table. Otherwise any
  layout that the stream has described for the table will do. Blocks that needed an older layout, and
  then commit as a new transaction, are refused at that commit.
- A transaction that was cut off is named as unfinished, unless it's a *known replay*: a whole one that
  announced the position at which it had been printed. An abort ends one that was cut off in a block.
- A whole transaction that was cut off is awaited at the lowest position that it announced, until a
  commit with its id is printed, at any position, or is dropped at that one for having no changes.
  It's awaited even if it's aborted, or lies before the last commit and so never can be printed.
- Unfinished transactions are named after a refusal only with `--state`. If the stream's file can't be
  read, the state isn't saved.

### Layouts
- A layout outside any transaction applies at once. One in a transaction is one of three kinds:
  - It's a *repeat* if it's the committed layout, and then doesn't replace a newer one at its commit.
    Saying the transaction's own layout again alters nothing.
  - It's a table's *first* if the table has no committed layout, and none in that transaction. It
    replaces only another first layout that arrived before it.
  - Any other is a *change*, as are all that follow it for that table in its transaction. Of two
    changes, the one that commits last stays.
- The rules for forgetting apply from each of a committed transaction's layouts for a table to its
  next, even if neither counts as a change.
- When two columns change places, the one that moved back is forgotten. So is the one that moved
  ahead, if a column of its type has gone. If they have one type, all of that type are forgotten.
- A row that commits after another transaction has changed its table's layout shares values only
  with the columns that were there throughout. If the table has a key, and has only gained columns
  at its end, nothing is forgotten. Otherwise the other columns are, for the whole table, and so
  are those that the change put in doubt, even if they've been sent since. If its own transaction
  changes the layout too, the row goes through the other's change first, and its own counts as a
  change from the other's layout.
- A transaction may keep using its own layout after others have changed the table. Such a row counts
  as sent under the latest committed layout that looks like its own, or before them all if none does.

### Keys
- When a table's key changes, a row is kept if its new key is known and no other remembered row
  shares it.
- A table with no key knows a row by all its values. So forgetting one column forgets its rows, an old
  key identifies a row only if it has a value in every column, and the form of every column counts.
- Each key column has its own form, and null has none. One remembered row in the other form, even from
  an earlier run, is enough for all of that table's rows to be forgotten.
- A null in a whole old row makes that column's unchanged value unknown, even if another is remembered.

### Names, times and scripts
- A `--table` NAME may have spaces around its parts, as in a script, but no comment.
- A table whose schema is sent empty is printed under `pg_catalog`, and only that name chooses it.
- A commit time outside the years 0 to 9999 is printed as microseconds since 2000.
- In a script, table ids count up from 16384. A name keeps its table's id even after a rename, so a new
  table under the old name needs an `oid` of its own.
- In a script, a commit's position defaults to 0x100 after the last one, and its time to the last one's,
  or the start of 2000.
- After a `reconnect` that leaves a block open, `build` refuses a layout or a change before the next
  `begin` or `stream`, since `decode` would misread it as part of that block.
- `build` refuses to write over its own script, whether that's named or redirected with `<`. It can't
  spare one that reaches it through a pipe.
