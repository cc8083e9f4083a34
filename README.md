# txstream

An independent reader for the change stream that PostgreSQL sends to its logical replicas
(`pgoutput`, protocol versions 1 and 2). It prints the committed transactions in commit order. It
reads each row under the layout that applied to it, discards what was rolled back, and fills in large
values that the server left out as unchanged. It also builds streams from a script, for tests.

    stet build -o txstream
    ./txstream build examples/demo.txt -o demo.stream
    ./txstream decode demo.stream

That builds [examples/demo.txt](examples/demo.txt), and prints:

    BEGIN 700
      INSERT public.docs id='1' title='Draft' body='a long text'
    COMMIT 700 lsn 0/100 time 2027-01-07T09:00:00.000000Z
    BEGIN 705
      UPDATE public.docs id='2' title=null body=unchanged(unknown)
    COMMIT 705 lsn 0/200 time 2027-01-07T09:00:00.000000Z
    BEGIN 701
      UPDATE public.docs id='1' title='' body=unchanged('a long text')
      UPDATE public.docs id='9' body=unchanged('a long text') stars='5' OLD KEY id='1'
    COMMIT 701 lsn 0/300 time 2027-01-07T09:00:05.000000Z

Both commands read standard input if they're given no file, and print to standard output. They exit
with 1 for a bad stream or script, naming the byte or the line, and with 2 for a bad option or a file
that can't be used.

## Decoding
A stream is the protocol's messages with a line feed after each. That's the form in which
`pg_recvlogical` saves a `pgoutput` slot, given `-o proto_version=2 -o streaming=on` and a
publication. It can be a live pipe, since each transaction is printed as it commits.

| A value printed as | Is |
|-|-|
| `null` | null |
| `'text'`, `''` | text, with the escapes `\\`, `\'`, `\n`, `\r`, `\t` and `\xff` |
| `x'00ff'` | a value that was sent in binary |
| `unchanged('text')` | left out by the server, and filled in from an earlier row or the old row |
| `unchanged(unknown)` | left out by the server, and not known. The server never leaves out a null, so null is never filled in |

`OLD KEY` or `OLD ROW` comes before what the server sent of the row as it was. An old key shows its key
columns and every other column that was sent with a value, as a partition's may be. A transaction that's
unfinished when the stream ends is named on standard error, and isn't printed.

**The stream doesn't say which partition a row is in.** So where a partition's identity differs from
its table's, a value that's filled in may be out of date, and a state may keep a deleted one.

A savepoint's rollback is refused as a *stray* if its transaction has sent no change or layout under
that id, and another unfinished transaction has that id or holds a change under it. Any other rollback
of an unseen savepoint is taken to be of an outer one, and discards the later ones in its transaction.

Each connection sends its values in text or in binary, and a key can't be matched with its other form.
So when a change sends a key column in the other form than its table's remembered rows have, those rows
are forgotten, even if they're from an earlier run. Other tables keep their rows.

Unfinished transactions, each table's layouts and the latest version of every row are kept in memory.
A stream of 160 MB, with two million changes to a million rows, takes about 1.5 seconds and 350 MB.
A layout change that does more than add columns goes through all of that table's rows.

## Choosing tables
`--table NAME` shows only that table, and may be given several times. Here,
[examples/shop.txt](examples/shop.txt) also has `audit.docs`, which is all that transaction 2 changes:

    $ ./txstream build examples/shop.txt -o shop.stream
    $ ./txstream decode --table docs --table '"Event Log"' shop.stream
    BEGIN 1
      INSERT public.docs id='1' stars='0' body='a long text'
      INSERT public."Event Log" id='1' line='started'
    COMMIT 1 lsn 0/100 time 2000-01-01T00:00:00.000000Z
    BEGIN 3
      UPDATE public.docs id='1' stars='5' body=unchanged('a long text')
      TRUNCATE public."Event Log" CASCADE
    COMMIT 3 lsn 0/300 time 2000-01-01T00:00:00.000000Z

- NAME is written as in a [script](#scripts), with `public` as the default schema. It has to be exactly
  the name that a change would be printed under, so a table that's renamed needs both names. A NAME
  that can't be read is a bad option. One that the stream never has is no error.
- A truncate lists only the chosen tables, and is left out if it has none.
- A transaction with no change left to show isn't printed. It still counts as printed, for commit
  order and for replays, so a later run with the same state won't show it either.
- The whole stream is still checked, and the same transactions are named as unfinished.
- A change to any other table is passed over, and its values aren't remembered after its commit.
  Until then they're held, in a state too, since the choice belongs to the run and isn't saved.
- If its row was known, from an earlier run or under another name, that row is forgotten. So a value
  that's needed later shows as unknown, and not out of date. The table's other rows stay known, as
  they would without the option.

Passing over a million rows of 100 bytes, in small transactions, takes 13 MB where showing them takes
300 MB.

## Reconnections and rotated captures
After a lost connection, the server sends recent transactions again. `--resume` accepts that.
`--state FILE` does too, and carries all that's known from one run to the next. Here,
[Monday's capture](examples/monday.txt) has a reconnection, and [Tuesday's](examples/tuesday.txt)
replays an old value before it leaves that column out:

    $ ./txstream build examples/monday.txt -o monday.stream
    $ ./txstream build examples/tuesday.txt -o tuesday.stream
    $ ./txstream decode --resume monday.stream
    BEGIN 1
      INSERT public.docs id='1' stars='0' body='a long text'
    COMMIT 1 lsn 0/100 time 2000-01-01T00:00:00.000000Z
    BEGIN 2
      UPDATE public.docs id='1' stars='1' body='a longer text'
    COMMIT 2 lsn 0/200 time 2000-01-01T00:00:00.000000Z
    $ ./txstream decode --state slot.state monday.stream > /dev/null
    $ ./txstream decode --state slot.state tuesday.stream
    BEGIN 3
      UPDATE public.docs id='1' stars='2' body=unchanged('a longer text')
    COMMIT 3 lsn 0/300 time 2000-01-01T00:00:00.000000Z

Remove slot.state to run that again, since it now says that all three have been printed.

**With `--resume`:**
- A commit with the id and position of one that's been printed is a replay. It prints nothing, and
  changes no value or layout.
- Any other commit that isn't after the last one printed is refused, unless its transaction has no
  changes left, to any table. That one is passed over like a replay, since the server may have left
  it out the first time.
- A begin or a first block starts its transaction over, whole or in blocks, however it came before.
- If that interrupts a whole transaction or a block, the interrupted one is cut off. Its later blocks
  and its commit are refused until it starts over.
- If a whole transaction is cut off before it's printed, another's commit at or past its position is
  refused, and the message names the one that's missing. Only a new state gets past a missing
  transaction that never comes.
- An application message, such as a heartbeat, makes no difference, even if it comes from outside any
  transaction after a block was left without its end.

**With `--state FILE`:**
- FILE has the known values, the layouts, what's been printed and the unfinished transactions, so a
  capture may end between any two messages. Byte numbers count from each capture's start.
- If FILE doesn't exist, the run starts afresh. If it's empty, damaged or not a state, the run prints
  nothing, leaves it alone and exits with 2.
- FILE is replaced, whole or not at all, when the stream ends or is refused. After a refusal, it's as
  if the capture had ended just before that message. If it can't be written, the run exits with 2.
- If the output can't be written or the run is killed, FILE stays as it was. Decoding that capture
  again loses nothing, and repeats whatever did get printed.

**Their limits:**
- **A heartbeat that follows a lost block can look like one of that block's messages.** It's taken for
  one if its first four bytes are the id of the block's transaction or a later id, other than 0, and its
  fifth is 1. After a block of transaction 0xA, those are the positions `A01/…`, `B01/…` and so on, and
  no position below `101/0` is ever one. Even then it's misread only if its prefix has fewer than four
  bytes. The capture is then most likely refused, but a transaction can be lost.
- **Some replayed layouts can't be told from new ones,** and are taken as changes. That's any layout
  outside a transaction, and an old one in a transaction that hasn't been printed, even if that's
  been started over. Such a layout can make values unknown, and applies to later rows until the table
  is described again, in anything but a replay. If it looks like the latest layout, its rows count as
  sent under that one.
- **A skipped capture may go unnoticed,** since positions have gaps anyway. A value that it changed
  is then filled in out of date. If a replay later brings one of its transactions, that's refused.
- Blocks under an id that's been printed count as unfinished until their commit shows that they're a
  replay. FILE has their rows until then, or until they're cut off, started over or aborted. It keeps
  no other committed value that has since been overwritten or deleted, except from a
  [partition with its own identity](#decoding).
- The id and position of every printed transaction are kept, at about 50 bytes of memory and 10 of
  FILE each. A million rows of 100 bytes make a FILE of 100 MB, and add under a second to each run.
- Runs that share a FILE have to take turns. Nothing locks it, and the last to finish replaces it.

## Values after a layout change
The stream has no column ids. When `(id, body, new_body)` becomes `(id, body)`, either `new_body` was
dropped, or `body` was and `new_body` took its name. So values are forgotten by one rule:

- Take the names of the table's columns of one type and modifier, in order, key columns included. If
  the new list is the old one, perhaps with more names at its end, this rule forgets nothing.
- Otherwise, as after a drop, a rename, a change of type, or a new name in front of an old one, every
  column of that type and modifier is forgotten, in every row of that table.
- A column that's in the table's key both before and after is spared. A table with `identity full`
  has no key for this purpose.
- Each type and modifier is judged alone. In the example above, `title` is a `varchar`, so dropping it
  leaves the values of `body`, which is `text`.
- A forgotten value is known again once the stream sends it, in a new row or an old row.

A layout that's only repeated, was rolled back or never committed makes nothing unknown, and a row
that comes before the change in its own transaction is still filled in. [NOTES.md](NOTES.md) has the
other reasons for which a value is forgotten.

**A value that's filled in can still be out of date** after something that the stream can't show:
- a replaced key column
- a table rewrite
- a replacement that leaves the names and types looking as before, or only added to
- a change that the publication leaves out, since the stream is taken to have every change
- a capture that was skipped, with `--state`
- a key that's spelled in two ways in one form, as a `timestamptz` is in two time zones
- a change in a partition whose identity differs from its table's

## Scripts
A script has one statement on each line, and `#` starts a comment.

| Statement | What it does |
|-|-|
| `table T (id int4 key, body text) [oid N] [identity I]` | Describes a table, or changes its layout. I is `default`, `nothing`, `full` or `index`. To rename a table, give a new name the same `oid` |
| `begin XID [lsn 0/1A0] [time 2027-01-07T09:00:00Z]` … `commit` | A transaction that's sent whole |
| `stream XID` … `stop` | One block of a transaction that's sent while it runs |
| `savepoint XID`, `release XID` | Opens or releases a savepoint, in a block. Its id has to be above the earlier ones in its transaction |
| `abort XID savepoint XID` | Rolls back and closes an open savepoint, with those inside it |
| `abort XID`, `commit XID [lsn …] [time …]` | Ends a transaction that was sent in blocks |
| `insert T (1, 'a')` | |
| `update T (2, unchanged) [old key (1, null)]` | An old key has every column, with null for those that it lacks |
| `delete T old key (1, null)` | Here and in an update, `old row (1, 'a')` sends a whole old row |
| `truncate T, U [restart identity] [cascade]` | |
| `reconnect` | Writes nothing. It leaves any whole transaction or block without its end, closes all savepoints, and makes each transaction's next block its first. Tables keep their ids |

- A value is `null`, `unchanged`, a number, `'text'` or `x'00ff'`. `'ab' * 5000` repeats one.
- A table is `name` or `schema.name`. A name that isn't letters, digits and `_` goes in `"quotes"`.
- A type is `bool`, `bytea`, `int2`, `int4`, `int8`, `float4`, `float8`, `numeric`, `text`,
  `varchar`, `json`, `jsonb`, `uuid`, `date`, `timestamp`, `timestamptz` or a type's numeric id.
  `modifier N` may follow it. Values aren't checked against types.

A script whose stream `decode` would refuse is refused too, unless you pass `--unchecked`. From its
first `reconnect` on, it's checked as `decode --resume` would read it. After a mistake, the file that
`-o` names is left as it was, but standard output may have part of the stream.

## What's proved, and what's tested
`decode` reads each message from the stream's bytes, and holds a transaction's changes until it
commits. It then *releases* them for printing, and fills in values from its *memory* of earlier rows.
The proofs are about one of those steps at a time. That they add up to the right output for a whole
stream is only tested, as are the other things in the last list below.

**Transactions,** without `--resume`
- A message that can be read is refused exactly when it's out of place, has no layout to fit, repeats
  a column's name, comes from a savepoint that was rolled back, is a stray rollback, or commits at the
  wrong position. It then changes nothing.
- A transaction is released at its commit and at no other time, with exactly the changes that were
  held for it, in order. Each commit's position is after the one before.
- An abort discards its transaction. A savepoint's rollback discards just the changes and layouts
  that came under its id or a later one, and only once. No message alters what's held for another
  transaction.
- A row keeps the layout that applied when it arrived: its transaction's own latest, or else the
  committed one.
- A transaction's layout changes apply to other transactions from its commit, and no earlier. A layout
  that it only repeated, or that was a table's first, never replaces a change. [NOTES.md](NOTES.md)
  says which is which.

**Reconnections,** with `--resume` or `--state`
- A transaction that's released comes after the one before, has exactly the changes that were held for
  it, and goes on the list of those printed. Any other commit is refused, unless its id and position
  are on that list, or it isn't after the last one and no change is held for it.
- A commit that's on the list is accepted, unless it's out of place or its transaction is cut off. It
  releases nothing, and changes no committed layout.
- So is a commit that isn't after the last one, if its transaction is open and holds no change. That
  ends the transaction. The exceptions are one that would overtake a missing transaction, and one that
  had a row which only a replay's layout could fit.
- A begin or a first block is never refused, and leaves its transaction with no changes, layouts or
  savepoints. The transaction that it interrupts is cut off. While a transaction is cut off, its later
  blocks and a commit that names it are refused.
- If a whole transaction is cut off before it's printed, no other is released at or past its position
  until it has been, or has been passed over at that position for having no changes.
- A message that's refused changes nothing, and the state is saved only after the output was written.

**Chosen tables**
- A table is chosen exactly when its schema and name were given, or no `--table` was.
- For a released transaction, one line is made for each change to a chosen table, in order, and none
  for any other change. A truncate's line has just its chosen tables, in order, and its options. With
  `--table`, `BEGIN` and `COMMIT` lines are made exactly when there's a change to show.
- A change to a row of any other table adds nothing to the memory. The row that it changed is
  forgotten, and so is any row with the key that it sent.

**Values that are filled in**
- Such a value comes from the change's old row, or from the same column of the remembered row with the
  same key. If neither has it, it's unknown.
- If a change sends a key column in text and a remembered row of its table has that in binary, or the
  other way round, nothing is filled in from the table's earlier rows, and they're all forgotten.
- A new row is remembered, with what was known of the values that it left out, if its key is known.
  A deleted or truncated row is forgotten, and a row whose key changes isn't found by its old one.
  After an update or a delete that doesn't say which row it's about, the table's earlier rows are all
  forgotten.
- A change leaves other tables alone. Apart from those two cases, it also leaves its own table's other
  rows, unless its new row takes one's key.
- Across a layout change, a value never moves to another row, or to a column with another name, type or
  modifier. It's forgotten exactly when its column has gone, the
  [rule above](#values-after-a-layout-change) says so, the order of the columns casts doubt on it
  (NOTES.md says when), or its row can no longer be identified.
- When a layout change takes away a column's name, no other column of its type and modifier keeps a
  value, unless it stays in the key.
- The memory is given each change as it was sent. If columns were added before it committed, it may
  also be told that those are unchanged.

**Printing**
- A printed change shows every column of its new row, and every text or binary value of its old row,
  each under its own column's name.
- A printed value reads back as the one that was sent. What's inside `unchanged(…)` reads back as the
  one that was known of that same column, or is `unknown` if that was null or there was none. No two
  of these look alike, so null, empty, unchanged and unknown stay distinct.

No input can make an index or a conversion in this program's code fail. Five assumptions that are
written as `panic` calls, and the overflow of plain counters, are checked at run time instead.

**Only tested**
- That the stream's bytes are read as the right messages, and the place and the reason that a refusal
  gives. Also that application messages make no difference, wherever the connection drops.
- That `decode` joins the steps rightly: every message is handled, the memory is told of each layout
  and truncate in order, and every line that's made reaches the output.
- Which layout changes the memory is told of, and which of two layouts is the older. So it's only
  tested that a layout that's repeated or rolled back makes nothing unknown, and that a row that
  commits after its table has changed shares no value with a later column of the same name.
- With `--resume`, that the list of printed transactions has all of those and no others. So it's only
  tested that a new transaction is never dropped as a replay, and that a replay is always recognized.
- With `--resume`, that the right changes are held, and so that aborted and rolled-back ones stay out.
  Also that a transaction stays cut off until it starts over, that a stray rollback is refused and
  nothing else is, which layouts a replay may use, and that a replay leaves later output as it would
  have been.
- That a state is read back as it was saved, so that a stream's pieces print what the whole does.
  Also that damage to it is noticed, that it's replaced whole, and that it drops old values.
- With `--table`, how NAME is read, that the same streams are refused and the same transactions are
  unfinished, and that a table's other rows stay known when a change is passed over.
- The rest of a printed line: which of an old row's nulls it has, the order of its fields, and how
  names, positions and times are written.
- `build` and its scripts.

Two tests compare the whole output with that of a plain model of a server. It interleaves
transactions and savepoints on three tables at random, changes their columns and keys, sends old keys
and whole old rows, and repeats layouts in later blocks and after rollbacks. That model shares the
program's rules for matching columns, so two more tests know each column by an id. They add, drop,
rename and replace columns, and check the values that are filled in against the true ones. Another
test has the model lose its connection and replay, and one cuts such streams into pieces at random.
The model chooses tables too, and a smaller one swaps their names and changes the choice between runs.
Another switches between text and binary from run to run, and checks the values against the true ones.
One more reuses a few ids at random, as a damaged capture might, and checks which rollbacks are refused.

**The format hasn't been tried against a real server.** Its tests use messages written by hand.
