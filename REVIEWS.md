# Reviews

## 2027-01-07, of a4ea8cc
Two bugs were found, both after a reconnection. None was found in `--table`.

### What was tried
- 6,000 histories from a new model of the server, with locks, savepoints, changes of columns, keys and
  names, and ids that wrap. Each was sent whole, in blocks and with reconnections, and decoded with
  `--table` and in pieces through a state. No line was wrong, and how it was sent made no difference.
- 12,000 streams that ignore locks, and 36,000 damaged ones. Nothing panicked, each state could be read
  back, and `--table` changed no refusal. In four streams it filled in a value that's unknown without
  it, but each of those gave two rows one key.
- Odd names, values and times. Each printed name that was tried chooses its table.
- A state that's a link, a folder, cut short, the stream itself or shared by two runs. A full disk, a
  live pipe, and the program piped into itself.
- A value of 2 GB, a state of 4.4 GB, 65,535 columns and 200,000 nested savepoints.
- **Not a real server,** since PostgreSQL wouldn't start here as root. The model follows the reviewer's
  knowledge of `pgoutput`.

The inputs below use this shell function:

    s() { echo "$1" | tr ';' '\n' | ./txstream build; }

### Bug 1: an application message after a lost connection is misread, and can lose a transaction
The connection is lost in the middle of a block. The first thing that the server sends afterwards is an
application message from outside any transaction, such as a heartbeat, with `-o messages=true`. This one
has the position 0/80, the prefix `cdc` and the content `x`:

    s "table d (id int4 key, body text); stream 10; insert d (1, 'a')" > cut
    printf 'M\0\0\0\0\0\0\0\0\200cdc\0\0\0\0\1x\n' > message
    s "begin 2; table d (id int4 key, body text); insert d (2, 'y' * 263); commit;
       begin 10; insert d (1, 'a'); commit" > rest
    cat cut message rest | ./txstream decode --resume

**Right answer:** transactions 2 and 10, as for `cat cut rest` or `cat message rest`. NOTES.md says that
application messages are read and not printed, and that every committed change is printed once (rule 2).

**What it did:** it printed only transaction 10, and exited with 0 with nothing on standard error.
Transaction 2 was lost.

That loss takes an unlucky size. More often the good stream is refused, as it is with 264 for 263 ("byte
76: the message isn't followed by a line feed"). With the prefix `heartbeat` it's read rightly at 0/80,
but refused at 2/80, which is 8 GB into a server's log:

    printf 'M\0\0\0\0\2\0\0\0\200heartbeat\0\0\0\0\1x\n' > message
    ./txstream decode --state slot cut
    cat message rest | ./txstream decode --state slot

That gives "byte 0: the message has flags that the protocol doesn't define", on every try.

### Bug 2: an overwritten value is filled in if a key was sent both as text and in binary
`binary` is an option of each connection, so one slot's captures can have both forms. Here it's on for
one connection, which changes row 1's body to `new`:

    s "table d (id int4 key, n int4, body text); begin 1; insert d (1, 0, 'old'); commit; reconnect;
       begin 2; update d (x'00000001', x'00000001', x'6e6577'); commit; reconnect;
       begin 3; update d (1, 2, unchanged); commit" | ./txstream decode --resume

**Right answer:** transaction 3 has `body=unchanged(x'6e6577')` or `body=unchanged(unknown)`, by rule 4.
This isn't among README.md's limits, and the stream does show that the key's form has changed.

**What it did:** it printed `body=unchanged('old')`, and exited with 0.

### For the owner to decide
Each of these was seen. README.md doesn't mention the first or the last, and gives the others as limits.

1. **A capture that's decoded twice with one state can double its rows.** Take three captures: a first
   block of transaction 10, a later block that inserts row 2, and the commit. Decode the second twice,
   and row 2 is printed twice, with exit 0. The same happens if a capture is refused for ending inside a
   message, as one that's still being written is, and is decoded again once it's whole. Rule 9 asks for
   this, but README.md's example makes a second run look harmless. Should a state know its last capture?
2. **A skipped capture does more than README.md says,** which is that a value may be out of date. If it
   had a middle block, the transaction is printed without those rows. If it had a savepoint's rollback,
   the rolled-back rows are printed. Both exit with 0.
3. **Ctrl-C on a live pipe with `--state` amounts to a skipped capture.** The state isn't saved, and
   there's no file to decode again. A run printed `body='new'` and was interrupted, and the next, without
   a replay, printed `unchanged('old')`. Should SIGINT and SIGTERM save the state?
4. **Two runs that share a state** gave that same old value, with no warning. Should it be locked?
5. **A mistyped `--table` with `--state` uses up the capture.** It prints nothing and exits with 0, and so
   does a second run with the right name. Should a NAME that never matched get a warning?
6. **A replaced key column fills in another row's value.** With rows `(1, 2, 'one')` and `(2, 1, 'two')`
   in `(id key, id2, body)`, drop `id` and rename `id2` to it. Row 1 then shows `unchanged('one')`, and
   not `'two'`. A replacement that leaves the names as they were shows the old column's value too.
7. **A replayed layout outside a transaction** makes later rows print under the old column names. Only
   scripts should meet this, since a server sends its layouts inside transactions.
8. **A refusal hides that output was lost,** without `--state`. A short stream that's refused at its end,
   decoded to a full disk, exits with 1 and names only the bad byte.
