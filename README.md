# txstream

txstream shows database developers what PostgreSQL sends to its logical replicas. It reads the server's
change stream (`pgoutput`, protocol versions 1 and 2), and prints the committed transactions in commit
order. It discards what was rolled back, and fills in the large values that the server left out because
they were unchanged. It can also build a stream from a readable script, for tests.

**It hasn't been tried against a real server,** and it has other [limits](#limits).

## Running it
First build the program:

    stet build -o txstream

Then turn the script [examples/demo.txt](examples/demo.txt) into a stream, and decode that:

    $ ./txstream build examples/demo.txt -o demo.stream
    $ ./txstream decode demo.stream
    BEGIN 700
      INSERT public.docs id='1' title='Draft' body='a long text'
    COMMIT 700 lsn 0/100 time 2027-01-07T09:00:00.000000Z
    BEGIN 705
      UPDATE public.docs id='2' title=null body=unchanged(unknown)
    COMMIT 705 lsn 0/200 time 2027-01-07T09:00:00.000000Z
    BEGIN 701
      UPDATE public.docs id='1' title='' body=unchanged('a long text')
      UPDATE public.docs id='9' body=unchanged('a long text') stars='5' OLD KEY id='1'
    COMMIT 701 lsn 0/300 time 2027-01-07T09:00:05.000000Z

The script also has an aborted transaction and two rolled-back savepoints, and nothing of those appears.
Row 1's `body` is filled in from transaction 700. Row 2's was never seen, so it's unknown.

To decode your own server's changes, save a `pgoutput` slot with `pg_recvlogical`, giving it
`-o proto_version=2 -o streaming=on` and a publication. That writes a line feed after each message, as
`decode` expects. A live pipe works too, since each transaction is printed as it commits.

## Terms
- The server sends a small transaction **whole**. It sends a large one while that's still running, in
  **blocks**, which other transactions can come between.
- A commit's **position** is its place in the server's log, such as `lsn 0/100`.
- A **change** is an insert, an update, a delete or a truncate. An update or a delete may come with an
  **old row**, which has the key or all of the row as it was.
- A **layout** gives a table's name, columns and key. Rows are read under a layout, since they carry
  only values. A table's **identity** says which columns its old rows have.
- A value's **form** is text or binary. Each connection chooses one.
- When a connection is lost, the transaction that was being sent is **cut off**. After the
  reconnection, the server sends recent transactions again. One that was already printed is a **replay**.
- A **capture** is a file with part of a stream. A **state** is a file that carries what `decode` knows
  from one capture to the next.
- A stream is **refused** at the first message that's damaged or makes no sense. What committed before
  that is still printed.

## What's proved, and what's only tested
`decode` reads each message, and holds a transaction's changes until it commits. It then *releases*
them for printing, and fills in values from the rows that it remembers. The proofs cover every input,
but only one of those steps at a time. **That the steps add up to the right output is only tested.**

### Proved
**Transactions,** without `--resume` or `--state`:
- A transaction is released at its commit and at no other time, with exactly the changes that were
  held for it, in order. Each commit's position is after the one before.
- An abort discards its transaction. A savepoint's rollback discards just the changes and layouts
  that came under its id or a later one. No message alters what's held for another transaction.
- A row keeps the layout that applied when it arrived. A transaction's layouts apply to others from its
  commit, and no earlier. One that it only repeated never undoes another's change of layout.
- A message that can be read is refused exactly when it's out of place, has no layout to fit, repeats
  a column's name, comes from a savepoint that was rolled back, rolls back another transaction's
  savepoint, or commits at the wrong position. It then changes nothing.

**Reconnections,** with either option:
- A transaction that's released comes after the one before, has exactly the changes that were held for
  it, and goes on a list of those printed.
- A commit that's on that list releases nothing, and changes no committed layout. Any other is released
  or refused, unless it has no changes and isn't after the last one.
- A transaction can always start over, and then holds nothing from before. While it's cut off, its
  later blocks and a commit that names it are refused.
- If a whole transaction is cut off before it's printed, no other is released at or past its position
  until it comes back.
- A message that's refused changes nothing, and the state is saved only after the output was written.

**Values that are filled in:**
- Such a value comes from the change's old row, or from the same column of the remembered row with the
  same key. If neither has it, it's unknown.
- A new row is remembered if its key is known. A deleted or truncated row is forgotten, and a row whose
  key changes isn't found by its old one.
- A table's earlier rows are all forgotten if an update or a delete doesn't say which row it's about,
  or if a change sends the key in the other form. Otherwise a change leaves other rows alone, unless it
  takes one's key.
- Across a layout change, a value never moves to another row, or to a column with another name, type or
  modifier. It's forgotten exactly when the [rules for that](#values-after-a-layout-change) say so.

**Printing:**
- A line is made for each released change to a [chosen table](#choosing-tables), in order, and for no
  other. No value of a change to another table is remembered, and the row that it changed is forgotten.
- A printed change shows every column of its new row, and every text or binary value of its old row,
  each under its own column's name.
- A printed value reads back as the one that was sent or filled in. Null, empty, unchanged and unknown
  never look alike, and null is never filled in.

No input can make an index or a conversion in this program's code fail. Five assumptions that are
written as `panic` calls, and the overflow of plain counters, are checked at run time instead.

### Only tested
- The stream's bytes are read as the right messages, and a refusal gives the right place and reason.
  Application messages, such as heartbeats, make no difference wherever the connection drops.
- Every message is handled, and every line that's made reaches the output.
- The remembered rows go through the right truncates and layout changes, in order. So a layout that's
  repeated or rolled back makes nothing unknown, and a row that commits after its table has changed
  shares no value with a later column of the same name.
- After a reconnection, a replay is always recognized, and leaves later output as it would have been.
  A new transaction is never taken for one. The right changes are held, the right rollbacks are refused,
  a replay may use the right layouts, and a transaction stays cut off until it starts over.
- A state reads back as it was saved, so a stream's pieces print what the whole does. Damage to it is
  noticed, it's replaced whole, and it drops old values.
- `--table` reads its name rightly, changes no refusal, names the same transactions as unfinished, and
  leaves a table's other rows known.
- The rest of a printed line is right: its order, an old row's nulls, and its names, positions and times.
- `build` makes the stream that its script describes.

Besides examples, the tests run plain models of a server that interleave transactions, alter tables and
lose connections at random. The main model shares the program's rules for matching columns, so others
know each column and row by an id, and check the values that are filled in against the true ones.

## Reference
Both commands read standard input if they're given no file, and print to standard output. They exit
with 1 for a bad stream or script, naming the byte or the line, and with 2 for a bad option or a file
that can't be used. [NOTES.md](NOTES.md) has the rules for rarer cases.

### The output
| A value printed as | Is |
|-|-|
| `null` | null |
| `'text'`, `''` | text, with the escapes `\\`, `\'`, `\n`, `\r`, `\t` and `\xff` |
| `x'00ff'` | a value that was sent in binary |
| `unchanged('text')` | left out by the server, and filled in from an earlier row or the old row |
| `unchanged(unknown)` | left out by the server, and not known. The server never leaves out a null, so null is never filled in |

`OLD KEY` or `OLD ROW` comes before an old row. An old key shows its key columns, and every other column
that was sent with a value, as a partition's may be.

A transaction with no changes left is printed as just `BEGIN` and `COMMIT`. One that's unfinished when
the stream ends isn't printed, and is named on standard error. That isn't a failure.

### Choosing tables
`--table NAME` shows only that table, and may be given several times. A change to any other table is
**passed over**. Here, [examples/shop.txt](examples/shop.txt) also has `audit.docs`, which is all that
transaction 2 changes:

    $ ./txstream build examples/shop.txt -o shop.stream
    $ ./txstream decode --table docs --table '"Event Log"' shop.stream
    BEGIN 1
      INSERT public.docs id='1' stars='0' body='a long text'
      INSERT public."Event Log" id='1' line='started'
    COMMIT 1 lsn 0/100 time 2000-01-01T00:00:00.000000Z
    BEGIN 3
      UPDATE public.docs id='1' stars='5' body=unchanged('a long text')
      TRUNCATE public."Event Log" CASCADE
    COMMIT 3 lsn 0/300 time 2000-01-01T00:00:00.000000Z

- NAME is written as in a [script](#scripts). It has to be exactly the name that a change would be
  printed under, so a table that's renamed needs both names. A NAME that can't be read is a bad option.
- A truncate lists only the chosen tables, and is left out if it has none.
- A transaction with no change left to show isn't shown. It still counts as printed, for commit order
  and for replays, so a later run with the same state won't show it either.
- The whole stream is still checked, and the same transactions are named as unfinished.
- The values of a change that's passed over aren't remembered after its commit. Until then they're
  held, in a state too, since the choice belongs to the run and isn't saved.
- If its row was known, from an earlier run or under another name, that row is forgotten. So a value
  that's needed later shows as unknown, and not out of date. All other rows stay known.

### Reconnections and captures
By default, a replay is refused, like any commit whose position isn't after the last one. `--resume`
accepts what a reconnection leaves in a stream. `--state FILE` does too, and keeps a state in FILE. Here,
[Monday's capture](examples/monday.txt) has a reconnection, and [Tuesday's](examples/tuesday.txt)
replays an old value before it leaves that column out:

    $ ./txstream build examples/monday.txt -o monday.stream
    $ ./txstream build examples/tuesday.txt -o tuesday.stream
    $ ./txstream decode --resume monday.stream
    BEGIN 1
      INSERT public.docs id='1' stars='0' body='a long text'
    COMMIT 1 lsn 0/100 time 2000-01-01T00:00:00.000000Z
    BEGIN 2
      UPDATE public.docs id='1' stars='1' body='a longer text'
    COMMIT 2 lsn 0/200 time 2000-01-01T00:00:00.000000Z
    $ ./txstream decode --state slot.state monday.stream > /dev/null
    $ ./txstream decode --state slot.state tuesday.stream
    BEGIN 3
      UPDATE public.docs id='1' stars='2' body=unchanged('a longer text')
    COMMIT 3 lsn 0/300 time 2000-01-01T00:00:00.000000Z

Remove slot.state to run that again, since it now says that all three have been printed.

**With either option:**
- A commit with the id and position of one that's been printed is a replay. It prints nothing, and
  changes no value or layout.
- Any other commit that isn't after the last one is refused, unless its transaction has no changes
  left, to any table. That one is dropped, since the server may have left it out the first time.
- A begin or a first block starts its transaction over, however that came before.
- If it interrupts a whole transaction or a block, the interrupted one is cut off. Its later blocks
  and its commit are refused until it starts over.
- If a whole transaction is cut off before it's printed, another's commit at or past its position is
  refused, and the message names the one that's missing.

**With `--state FILE`:**
- FILE has the known values, the layouts, what's been printed and the unfinished transactions, so a
  capture may end between any two messages. Byte numbers count from each capture's start.
- If FILE doesn't exist, the run starts afresh. If it's empty, damaged or not a state, the run prints
  nothing, leaves it alone and exits with 2.
- FILE is replaced, whole or not at all, when the stream ends or is refused. After a refusal, it's as
  if the capture had ended just before that message. If it can't be written, the run exits with 2.
- If the output can't be written or the run is killed, FILE stays as it was. Decoding that capture
  again loses nothing, and repeats whatever did get printed.

### Values after a layout change
The stream has no column ids. When `(id, body, new_body)` becomes `(id, body)`, either `new_body` was
dropped, or `body` was and `new_body` took its name. So a column's values are forgotten when it's
dropped, renamed or given another type or modifier, such as the 80 in `varchar(80)`. The other columns
follow this rule, for each type and modifier alone:

- Take the names of the table's columns of that type and modifier, in order, key columns included. If
  the new list is the old one, perhaps with more names at its end, this rule forgets nothing.
- Otherwise every column of that type and modifier is forgotten, in every row of that table.
- A column that's in the table's key both before and after is spared. A table with `identity full`
  has no key for this purpose.

In the demo, `title` is a `varchar`, so dropping it leaves the values of `body`, which is `text`. A
forgotten value is known again once the stream sends it, in a new row or an old row. A layout that's
only repeated makes nothing unknown, and a row that comes before the change in its own transaction is
still filled in. [NOTES.md](NOTES.md) has the rules for columns that change places and keys that change.

### Scripts
A script has one statement on each line, and `#` starts a comment. XID is the id of a transaction or a
savepoint.

| Statement | What it does |
|-|-|
| `table T (id int4 key, body text) [oid N] [identity I]` | Describes a table, or changes its layout. I is `default`, `nothing`, `full` or `index`. To rename a table, give a new name the same `oid` |
| `begin XID [lsn 0/1A0] [time 2027-01-07T09:00:00Z]` … `commit` | A transaction that's sent whole |
| `stream XID` … `stop` | One block of a transaction that's sent while it runs |
| `savepoint XID`, `release XID` | Opens or releases a savepoint, in a block. Its id has to be above the earlier ones in its transaction |
| `abort XID savepoint XID` | Rolls back and closes an open savepoint, with those inside it |
| `abort XID`, `commit XID [lsn …] [time …]` | Ends a transaction that was sent in blocks |
| `insert T (1, 'a')` | Inserts a row |
| `update T (2, unchanged) [old key (1, null)]` | Updates a row. An old key has every column, with null for those that it lacks |
| `delete T old key (1, null)` | Deletes a row. Here and in an update, `old row (1, 'a')` sends a whole old row |
| `truncate T, U [restart identity] [cascade]` | Empties tables |
| `reconnect` | Writes nothing. It leaves any whole transaction or block without its end, closes all savepoints, and makes each transaction's next block its first. Tables keep their ids |

- A value is `null`, `unchanged`, a number, `'text'` or `x'00ff'`. `'ab' * 5000` repeats one.
- A table is `name` or `schema.name`, and the default schema is `public`. A name that isn't letters,
  digits and `_` goes in `"quotes"`.
- A type is `bool`, `bytea`, `int2`, `int4`, `int8`, `float4`, `float8`, `numeric`, `text`,
  `varchar`, `json`, `jsonb`, `uuid`, `date`, `timestamp`, `timestamptz` or a type's numeric id.
  `modifier N` may follow it. Values aren't checked against types.

A script whose stream `decode` would refuse is refused too, unless you pass `--unchecked`. From its
first `reconnect` on, it's checked as `decode --resume` would read it. After a mistake, the file that
`-o` names is left as it was, but standard output may have part of the stream.

## Limits
Most of these give no warning, and the run exits with 0.

### Values that are filled in
**A value can be out of date** after something that the stream can't show:
- A table is rewritten, or a column is replaced in a way that leaves the names and types looking as
  before, or only added to.
- The publication leaves out a change.
- A key is spelled in two ways in one form, as a `timestamptz` is in two time zones.
- A row changes in a partition whose identity differs from its table's. The stream doesn't say which
  partition a row is in, so a state may also keep a deleted value from one.

**A value can come from another row** after a key column is replaced, as when `id` is dropped and `id2`
takes its name. After such a migration, decode the later transactions in a new run with a new state.

### Layouts
- **Renaming a schema while a transaction is open can bring back the old name.** If that transaction
  changed a table's layout and commits later, rows are printed under the old name until the table is
  described again. Give `--table` both names.
- **A replay's layouts are discarded, though the server won't send them again.** If the new connection
  asks for other publications, later rows can be refused, or printed under the wrong column names. When
  you change publications, start a new capture and a new state.
- **Some replayed layouts are taken as new ones.** That's any layout outside a transaction, which only
  scripts should have, and an old one in a transaction that hasn't been printed, even if that's been
  started over. Such a layout can make values unknown, and applies to later rows until the table is
  described again, in anything but a replay. If it looks like the latest layout, its rows count as sent
  under that one.

### Captures and states
Keep your captures, and copy the state before each run. You can then undo most of these mistakes by
decoding again from the copy.

- **Decoding a capture twice with one state can print rows twice,** if it has blocks of an unfinished
  transaction. Decode each capture once, and only when it's complete.
- **A skipped capture may go unnoticed,** since positions have gaps anyway. Values can then be out of
  date, a transaction can lack rows, and rolled-back rows can be printed. If a replay later brings one
  of its transactions, that's refused. Decode every capture, in order.
- **Ctrl-C on a live pipe doesn't save the state,** so it amounts to a skipped capture. Stop only the
  program that writes to the pipe, or save the stream to a file and decode that.
- **A mistyped `--table` uses up the capture.** A NAME that matches nothing is no error, and the state
  counts the transactions as printed. Try a new NAME without `--state` first.
- **The state can get ahead of the output,** if a pipe's reader fails after taking the output, or the
  power fails before that reaches the disk. Write to a file, and keep the old state until that's safe.
- **Nothing locks a state,** and the last run to finish replaces it. Have runs take turns.
- **A capture that's torn inside a message, and then added to, can print a row that never was,** though
  it's usually refused. After a full disk or a crash, have `pg_recvlogical` start a new file.
- **A transaction that's aborted while the connection is down can stay in the state,** with its rows,
  and every run names it as unfinished. If you know that it was aborted, build the script `abort XID`,
  and decode that between two captures, when no block or whole transaction is open.
- **A whole transaction that was cut off and never comes back holds up the later ones.** Only a new
  state gets past it.
- **A state can hold a replay's old values.** Blocks under an id that's been printed count as unfinished
  until their commit shows that they're a replay. The state has their rows until then, or until they're
  cut off, started over or aborted. Apart from those and a partition's, it keeps no committed value that
  has since been overwritten or deleted.
- **A heartbeat that follows a cut-off block can be misread as part of that block.** The capture is then
  most likely refused, but a transaction can be lost. It takes a prefix of under four bytes, so use a
  longer one. It also takes a message whose first four bytes are the id of the block's transaction or a
  later id, other than 0, and whose fifth is 1. After a block of transaction 0xA, those are the positions
  `A01/…`, `B01/…` and so on, and no position below `101/0` is ever one.

### Output and scripts
- **Without `--state`, a refusal can hide that output was lost,** as on a full disk. The run exits with 1
  and names only the bad byte, so check the output after a refusal.
- **`cat script | ./txstream build -o script` replaces the script.** Name the script, or redirect it with
  `<`, so that `build` can spare it.

### Time and memory
- Unfinished transactions, each table's layouts and the latest version of every row are kept in memory.
  A stream of 160 MB, with two million changes to a million rows, takes about 1.5 seconds and 350 MB.
- `--table` saves memory. Passing over a million rows of 100 bytes, in small transactions, takes 13 MB
  where showing them takes 300 MB.
- A layout change that does more than add columns goes through all of that table's rows.
- With `--resume` or `--state`, the id and position of every printed transaction are kept, at about 50
  bytes of memory and 10 of state each. A million rows of 100 bytes make a state of 100 MB, and add under
  a second to each run.
