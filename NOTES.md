# Notes

## Open questions
- **Which stream?** SPEC.md names no format. What it describes is PostgreSQL's `pgoutput` (protocol
  versions 1 and 2), so that's what is read and built, framed as `pg_recvlogical` saves it.
  Two-phase commit and parallel streaming (versions 3 and 4) aren't in SPEC.md, and are refused.
  No server could be run where this was written, so a real capture should be tried and kept as a test.
- **Is a column the same one after a layout change?** The stream has no column ids, so a column is
  known by its name, type and place. The stream can't show a table rewrite that keeps those, or a
  column that's dropped while another of its type takes its name and place: `(id, body, new_body)`
  to `(id, body)` looks like the drop of `new_body`. After those, a value that's filled in may be the
  old column's, which breaks rule 4. The alternative is to forget a column when a neighbor of its type
  goes, or a whole table whenever it's described again. The server does that in every large
  transaction, so most unchanged values would be unknown.
- **Does the stream have every change?** It's taken to. If a publication leaves out inserts or
  deletes, or a table is out of it for a while, a value that's filled in may be out of date.
- **May a column be dropped under an open transaction's rows?** A server's locks rule it out, but a
  script can do it. Such a late row then gets `unknown` for the dropped column, even if its value was
  seen, and can make other values unknown too (see below). The alternative is to keep every column
  that a table has ever had, and never free a dropped one.
- **Should a replay be skipped?** After a reconnection a server may send transactions again, and
  `pg_recvlogical` adds them to the same file. That's refused at the first repeated commit or start,
  so nothing is printed twice, and nothing after it is decoded. The alternative is to pass over old
  commits and restart open transactions, which would also hide a stream that's out of order.
- **Is a table's first layout a change?** The stream doesn't say. It's taken as none, so it gives way
  to another transaction's change or later first layout. That's wrong only if it came from altering
  the table while the other transaction was using that table, which a server's locks rule out.

## Rules that must always hold
1. Nothing from an aborted or unfinished transaction, or a rolled-back savepoint, appears in the
   output: not as a row, not as a layout, and not as a value that's filled in.
2. Every other change is printed once. Transactions come in commit order, and a transaction's
   changes come in the order that they were made.
3. Null, empty and unchanged values never look alike.
4. An unchanged value is the latest value of that column in that row, or else it's shown as unknown.
5. A row is read under the layout that applied when it arrived, whatever layouts come later.
6. A stream that can't be read is refused, with the place and the reason. No transaction is printed
   in part because of it.

## Other rules
- Savepoints nest in the order of their ids, which wrap around. Rolling one back also discards those
  with later ids in its transaction, up to the highest that the stream has had so far.
- A change from a savepoint that's been rolled back, by itself or with an outer one, is refused.
  Another rollback of it is passed over.
- An abort of a transaction that was never sent is passed over. Any other use of one is refused.
- A commit whose position isn't after the last one is refused.
- A transaction that commits with no changes left is still printed, as `BEGIN` and `COMMIT`.
- A stream that ends between messages exits with 0. One that ends inside a message exits with 1.
- Type, origin and application messages are read and not printed.
- A layout outside any transaction applies at once. One that only repeats the committed layout, or
  its transaction's own, isn't a change, so it doesn't replace a newer one at its commit.
- A layout is a table's first if the table has no committed one, and none in that transaction. That
  isn't a change either, and replaces only another first layout that arrived before it. Any other
  layout is a change, as are all that follow it for that table in its transaction. Of two changes,
  the one that commits last stays.
- A column's values are forgotten when it's dropped, renamed or given another type or modifier.
- When two columns change places, the one that moved back is forgotten. So is the one that moved
  ahead, if a column of its type has gone. If they have one type, all of that type are forgotten.
- A row that commits after another transaction has changed its table's layout shares values only
  with the columns that were there throughout. If the table has a key, and has only gained columns
  at its end, nothing is forgotten. Otherwise the other columns are, for the whole table. If its own
  transaction changes the layout too, the row goes through the other's change first, and rows that
  follow its own change are matched to the other's columns by name and type.
- When a table's key changes, a row is kept if its new key is known and no other row shares it.
- An update or a delete whose row can't be identified makes the table's values unknown.
- A commit time outside the years 0 to 9999 is printed as microseconds since 2000.
- In a script, a table's schema defaults to `public`, and table ids count up from 16384. A commit's
  position defaults to 0x100 after the last one, and its time to the last one's, or the start of 2000.
- In a script, a name keeps its table's id even after a rename, so a new table under the old name
  needs an `oid` of its own.
- `build` refuses to write over its own script, even one that's on standard input.
