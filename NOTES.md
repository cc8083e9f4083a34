# Notes

## Open questions
- **Which stream?** SPEC.md names no format. What it describes is PostgreSQL's `pgoutput` (protocol
  versions 1 and 2), so that's what is read and built, framed as `pg_recvlogical` saves it.
  Two-phase commit and parallel streaming (versions 3 and 4) aren't in SPEC.md, and are refused.
- **Is a column the same one after a layout change?** The stream has no column ids, so a column is
  known by its name and type, as a replica knows it. The stream can't show a table rewrite that
  keeps both, or a column that's dropped while another of its type is renamed to take its place.
  After those, a value that's filled in may be the old column's. The alternative is to forget every
  value whenever a table is described again, which would make most unchanged values unknown.

## Rules that must always hold
1. Nothing from an aborted or unfinished transaction, or a rolled-back savepoint, appears in the
   output: not as a row, not as a layout, and not as a value that's filled in.
2. Every other change is printed once. Transactions come in commit order, and a transaction's
   changes come in the order that they were made.
3. Null, empty and unchanged values never look alike.
4. An unchanged value is the latest value of that column in that row, or else it's shown as unknown.
5. A row is read under the layout that applied when it arrived, whatever layouts come later.
6. A stream that can't be read is refused, with the place and the reason. No transaction is printed
   in part because of it.
