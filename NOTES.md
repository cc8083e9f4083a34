# Notes

## Open questions
None.

## Rules that must always hold
1. Nothing from an aborted or unfinished transaction, or a rolled-back savepoint, reaches the output:
   not as a row, not as a layout, and not as a value that's filled in. Nor does such a layout make any
   value unknown.
2. Every other change is printed once, however the server replays. With `--table`, that's each change
   to a chosen table, and no other is printed. Transactions come in commit order, and a transaction's
   changes come in the order that they were made.
3. A printed change shows all of its text and binary values, and null, empty and unchanged values never
   look alike.
4. An unchanged value is the latest value of that column in that row, or else it's shown as unknown. So
   it's never null, never that of a column whose name it took, and never an earlier one that was
   replayed, or overwritten under its key's other form. That's within the limits that README.md gives.
5. A row is read under the layout that applied when it arrived, whatever layouts come later.
6. A stream that can't be read is refused, with the place and the reason. No transaction is printed
   in part because of it.
7. However a stream is cut between messages, decoding its pieces in turn with one `--state` prints
   exactly what one run with `--resume` prints, if all the runs choose the same tables.
8. The state is replaced whole or not at all, and only after the output has been written.
9. Choosing tables never changes whether or where a stream is refused, or which transactions are
   named as unfinished.
10. The values of a change that `--table` passes over aren't remembered after its commit.
11. Wherever the connection drops between messages, application messages make no difference to what's
    printed, within the limit that README.md gives.

## Other rules
- Two-phase commit and parallel streaming (protocol versions 3 and 4) are refused.
- Savepoints nest in the order of their ids, which wrap around. Rolling one back also discards those
  with later ids in its transaction, up to the highest that the stream has had so far.
- A change from a savepoint that's been rolled back, by itself or with an outer one, is refused.
  Another rollback of it is passed over, unless it's a stray.
- An abort of a transaction that was never sent is passed over, unless it's a stray rollback. Any other
  use of one is refused.
- For a stray rollback, a transaction that was cut off is unfinished, unless it's a known replay, and
  holds nothing. A layout counts as sent under an id, but not as a change that's held. A type or an
  application message counts as neither.
- Without `--resume`, a commit whose position isn't after the last one is refused. So is a replay
  after a reconnection, at its first repeated commit or start.
- With `--resume`, an early commit with no changes left is passed over only if its transaction has
  started, and nothing but its position is wrong. A layout isn't a change for this.
- With `--resume`, a commit with the id and position of a printed one is a replay even if no blocks
  came before it, unless that transaction was cut off.
- A replay's row has to fit the replay's own layout, if it has one for that table. Otherwise any
  layout that the stream has described for the table will do. Blocks that needed an older layout, and
  then commit as a new transaction, are refused at that commit.
- A transaction that was cut off is named as unfinished, unless it was a whole one that announced
  the position at which it had been printed. An abort ends one that was cut off in a block.
- A whole transaction that was cut off is awaited at the lowest position that it announced, until a
  commit with its id is printed, at any position, or is passed over at that one for having no changes.
  It's awaited even if it's aborted, or lies before the last commit and so never can be printed.
- With `--state`, unfinished transactions are named after a refusal too. If the stream's file can't
  be read, the state stays as it was.
- Without `--table`, a transaction that commits with no changes left is still printed, as `BEGIN` and
  `COMMIT`.
- A run with `--table` keeps what it knows of the other tables, in memory and in a state, apart from
  the rows whose changes it passes over.
- A `--table` NAME may have spaces around its parts, as in a script, but no comment.
- A table whose schema is sent empty is printed under `pg_catalog`, and only that name chooses it.
- A stream that ends between messages exits with 0. One that ends inside a message exits with 1.
- Type, origin and application messages are read and not printed.
- A layout outside any transaction applies at once. One that only repeats the committed layout, or
  its transaction's own, isn't a change, so it doesn't replace a newer one at its commit.
- A layout is a table's first if the table has no committed one, and none in that transaction. That
  isn't a change either, and replaces only another first layout that arrived before it. Any other
  layout is a change, as are all that follow it for that table in its transaction. Of two changes,
  the one that commits last stays.
- The rules for forgetting apply from each of a committed transaction's layouts for a table to its
  next, even if neither counts as a change.
- A column's values are forgotten when it's dropped, renamed or given another type or modifier.
  README.md says when the other columns of its type are forgotten too.
- When two columns change places, the one that moved back is forgotten. So is the one that moved
  ahead, if a column of its type has gone. If they have one type, all of that type are forgotten.
- A row that commits after another transaction has changed its table's layout shares values only
  with the columns that were there throughout. If the table has a key, and has only gained columns
  at its end, nothing is forgotten. Otherwise the other columns are, for the whole table, and so
  are those that the change put in doubt, even if they've been sent since. If its own transaction
  changes the layout too, the row goes through the other's change first, and its own counts as a
  change from the other's layout.
- A transaction may keep using its own layout after others have changed the table. Such a row counts
  as sent under the latest committed layout that looks like its own, or before them all if none does.
- When a table's key changes, a row is kept if its new key is known and no other remembered row
  shares it. A table with no key knows a row by all its values, so forgetting one column forgets its
  rows.
- An update or a delete whose row can't be identified makes the table's values unknown. On a table with
  no key, an old key identifies its row only if it has a value in every column.
- Each key column has its own form, text or binary, and null has none. In a table with no key, every
  column counts. One remembered row in the other form is enough for all of the table's to be forgotten.
- A null in a whole old row makes that column's unchanged value unknown, even if another is remembered.
- A commit time outside the years 0 to 9999 is printed as microseconds since 2000.
- In a script, a table's schema defaults to `public`, and table ids count up from 16384. A commit's
  position defaults to 0x100 after the last one, and its time to the last one's, or the start of 2000.
- In a script, a name keeps its table's id even after a rename, so a new table under the old name
  needs an `oid` of its own.
- After a `reconnect` that leaves a block open, `build` refuses a layout or a change before the next
  `begin` or `stream`, since `decode` would misread it as part of that block.
- `build` refuses to write over its own script, whether that's named or redirected with `<`. It can't
  spare one that reaches it through a pipe.
