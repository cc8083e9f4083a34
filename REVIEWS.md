# Reviews
Each review is of the commit that it names. Bugs 1 to 4 and gap 9 have since been fixed, within the
limits that README.md gives.

## 2027-01-07, of a4ea8cc
Two bugs were found, both after a reconnection. None was found in `--table`.

### What was tried
- 6,000 histories from a new model of the server, with locks, savepoints, changes of columns, keys and
  names, and ids that wrap. Each was sent whole, in blocks and with reconnections, and decoded with
  `--table` and in pieces through a state. No line was wrong, and how it was sent made no difference.
- 12,000 streams that ignore locks, and 36,000 damaged ones. Nothing panicked, each state could be read
  back, and `--table` changed no refusal. In four streams it filled in a value that's unknown without
  it, but each of those gave two rows one key.
- Odd names, values and times. Each printed name that was tried chooses its table.
- A state that's a link, a folder, cut short, the stream itself or shared by two runs. A full disk, a
  live pipe, and the program piped into itself.
- A value of 2 GB, a state of 4.4 GB, 65,535 columns and 200,000 nested savepoints.
- **Not a real server,** since PostgreSQL wouldn't start here as root. The model follows the reviewer's
  knowledge of `pgoutput`.

The inputs below use this shell function:

    s() { echo "$1" | tr ';' '\n' | ./txstream build; }

### Bug 1: an application message after a lost connection is misread, and can lose a transaction
The connection is lost in the middle of a block. The first thing that the server sends afterwards is an
application message from outside any transaction, such as a heartbeat, with `-o messages=true`. This one
has the position 0/80, the prefix `cdc` and the content `x`:

    s "table d (id int4 key, body text); stream 10; insert d (1, 'a')" > cut
    printf 'M\0\0\0\0\0\0\0\0\200cdc\0\0\0\0\1x\n' > message
    s "begin 2; table d (id int4 key, body text); insert d (2, 'y' * 263); commit;
       begin 10; insert d (1, 'a'); commit" > rest
    cat cut message rest | ./txstream decode --resume

**Right answer:** transactions 2 and 10, as for `cat cut rest` or `cat message rest`. NOTES.md says that
application messages are read and not printed, and that every committed change is printed once (rule 2).

**What it did:** it printed only transaction 10, and exited with 0 with nothing on standard error.
Transaction 2 was lost.

That loss takes an unlucky size. More often the good stream is refused, as it is with 264 for 263 ("byte
76: the message isn't followed by a line feed"). With the prefix `heartbeat` it's read rightly at 0/80,
but refused at 2/80, which is 8 GB into a server's log:

    printf 'M\0\0\0\0\2\0\0\0\200heartbeat\0\0\0\0\1x\n' > message
    ./txstream decode --state slot cut
    cat message rest | ./txstream decode --state slot

That gives "byte 0: the message has flags that the protocol doesn't define", on every try.

### Bug 2: an overwritten value is filled in if a key was sent both as text and in binary
`binary` is an option of each connection, so one slot's captures can have both forms. Here it's on for
one connection, which changes row 1's body to `new`:

    s "table d (id int4 key, n int4, body text); begin 1; insert d (1, 0, 'old'); commit; reconnect;
       begin 2; update d (x'00000001', x'00000001', x'6e6577'); commit; reconnect;
       begin 3; update d (1, 2, unchanged); commit" | ./txstream decode --resume

**Right answer:** transaction 3 has `body=unchanged(x'6e6577')` or `body=unchanged(unknown)`, by rule 4.
This isn't among README.md's limits, and the stream does show that the key's form has changed.

**What it did:** it printed `body=unchanged('old')`, and exited with 0.

### For the owner to decide
Each of these was seen. README.md doesn't mention the first or the last, and gives the others as limits.

1. **A capture that's decoded twice with one state can double its rows.** Take three captures: a first
   block of transaction 10, a later block that inserts row 2, and the commit. Decode the second twice,
   and row 2 is printed twice, with exit 0. The same happens if a capture is refused for ending inside a
   message, as one that's still being written is, and is decoded again once it's whole. Rule 9 asks for
   this, but README.md's example makes a second run look harmless. Should a state know its last capture?
2. **A skipped capture does more than README.md says,** which is that a value may be out of date. If it
   had a middle block, the transaction is printed without those rows. If it had a savepoint's rollback,
   the rolled-back rows are printed. Both exit with 0.
3. **Ctrl-C on a live pipe with `--state` amounts to a skipped capture.** The state isn't saved, and
   there's no file to decode again. A run printed `body='new'` and was interrupted, and the next, without
   a replay, printed `unchanged('old')`. Should SIGINT and SIGTERM save the state?
4. **Two runs that share a state** gave that same old value, with no warning. Should it be locked?
5. **A mistyped `--table` with `--state` uses up the capture.** It prints nothing and exits with 0, and so
   does a second run with the right name. Should a NAME that never matched get a warning?
6. **A replaced key column fills in another row's value.** With rows `(1, 2, 'one')` and `(2, 1, 'two')`
   in `(id key, id2, body)`, drop `id` and rename `id2` to it. Row 1 then shows `unchanged('one')`, and
   not `'two'`. A replacement that leaves the names as they were shows the old column's value too.
7. **A replayed layout outside a transaction** makes later rows print under the old column names. Only
   scripts should meet this, since a server sends its layouts inside transactions.
8. **A refusal hides that output was lost,** without `--state`. A short stream that's refused at its end,
   decoded to a full disk, exits with 1 and names only the bad byte.

## 2027-01-07, a second review, of bc4fe9c
The code is as it was for the review above, so its two bugs stand. Two more were found, both with
partitioned tables. The numbers go on from there, and `s` is the same function.

### What was tried
- What a server sends that the models don't: partitions, empty transactions, changes that take no lock
  on the table, and connections whose settings differ.
- `build`: odd text, numbers, times and line ends, and `-o` as a pipe or a link. In 1,500 scripts that
  were grown a random statement at a time, it accepted nothing that `decode` refused.
- 3,000 histories that move between two keys, `identity full` and no key, each in 24 runs through a
  state. No filled-in value was wrong, and no state kept an overwritten or deleted one.
- Closed and non-blocking streams, 60 kills around the saving of a state, and a capture that's
  replaced, emptied or added to while it's read. Nothing went wrong.
- 200,000 tables, open transactions, savepoints, reconnections or truncates, each decoded in under a second.
  One shape is slow, but no server should have it: 50,000 open transactions that each send a table's
  first layout, and commit in swapped pairs, take 20 seconds.
- **Still not a real server.** What one sends is from the reviewer's knowledge of `pgoutput`. The machine
  code of PostgreSQL 15.18 agrees on how an old row is marked, and that only whole transactions are
  left out when they're empty.

With `publish_via_partition_root`, the server describes both a table and its partition, and sends each
change under the table. It marks an old row as a key or as whole by the *table's* identity, but fills it
by the *partition's*. The two often differ, since setting a table's identity leaves its partitions alone.

### Bug 3: values in an old key are dropped, so a delete may not say which row it deleted
The table has no key, and its partition has one:

    s "begin 1; table ev (id int4, body text); table ev_1 (id int4 key, body text);
       insert ev (1, 'a'); insert ev (2, 'b'); delete ev old key (2, null); commit" | ./txstream decode

**Right answer:** a delete that shows `id='2'`. README.md says that `OLD KEY` "comes before what the
server sent of the row as it was".

**What it did:** it printed `DELETE public.ev OLD KEY` and no values, and exited with 0. Every delete
from that table looks the same, and an update's old key is lost too.

Likewise if the table has a key, and its partition has `identity full`:

    s "begin 1; table ev (id int4 key, n int4, body text); table ev_1 (id int4, n int4, body text) identity full;
       update ev (1, 1, unchanged) old key (1, 0, 'long'); commit" | ./txstream decode

That prints `body=unchanged(unknown) OLD KEY id='1'`, though the same message has `n='0'` and `body='long'`.

### Bug 4: a large value is filled in as null
The table has `identity full`, and its partition only a key. An update changes the key:

    s "begin 1; table ev (id int4, body text) identity full; table ev_1 (id int4 key, body text);
       insert ev (1, 'long'); update ev (2, unchanged) old row (1, null); commit" | ./txstream decode

**Right answer:** `body=unchanged('long')` or `body=unchanged(unknown)`, by rule 4. The server leaves out
only large values, so one that's left out is never null. This isn't among README.md's limits.

**What it did:** it printed `body=unchanged(null)`, and exited with 0. Also, after
`delete ev old row (1, null)` in place of the update, a state still has `long`, though README.md says
that it keeps no deleted value.

### For the owner to decide
Each of these was seen. The first three follow rules in README.md or NOTES.md, which don't give the harm.

9. **A replay can have a commit that was never sent before, and the rest of the capture is refused.**
   From version 15 the server leaves out a transaction with no published changes, unless it's sent in
   blocks. A replay may send it in blocks, as when `streaming` has been turned on or memory is shorter:

       s "begin 2 lsn 0/200; table d (id int4 key); insert d (1); commit" > first
       s "stream 1; stop; commit 1; begin 2; table d (id int4 key); insert d (1); commit;
          begin 3; insert d (2); commit" > second
       cat first second | ./txstream decode --resume

   That exits with 1 before transaction 3, as does every try with `--state`. Should an early commit with
   no changes be passed over?
10. **A replay's layouts are dropped, though the server won't send them again.** That matters if a
    connection asks for other publications. A table that's new in the replay has its later rows refused.
    If the list of columns differs, a value is printed under another's name with exit 0, here `a='b'`:

        s "begin 1; table d (id int4 key, a text); insert d (1, 'a'); commit; reconnect;
           begin 1 lsn 0/100; table d (id int4 key, b text); insert d (1, 'b'); commit;
           begin 2; insert d (2, 'b'); commit" | ./txstream decode --resume

11. **"Of two changes, the one that commits last stays" can bring back an old name.** Renaming a schema
    doesn't wait for an open transaction. Unless the table is described again, row 3 is printed under
    `s.d`, and `--table t.d` leaves it out, with exit 0:

        s "table s.d (id int4 key); stream 1; table s.d (id int4 key, a text); insert s.d (1, 'a'); stop;
           begin 2; table t.d (id int4 key, a text) oid 16384; insert t.d (2, 'a'); commit; commit 1;
           begin 3; insert t.d (3, 'a'); commit" | ./txstream decode --table t.d

12. **A capture that's torn inside a message, and then added to, can print a row that never was.** A full
    disk can leave one, since `pg_recvlogical` reconnects and appends. Of this stream's 312 cuts, 307 are
    refused and two give an extra row, with the next messages in its value, and exit 0:

        s "begin 1; table d (id int4 key, body text); insert d (1, 'y' * 200); commit" > whole
        (head -c 264 whole; cat whole) | ./txstream decode --resume

13. **A key that's spelled in two ways gives an overwritten value,** as in bug 2, but with no sign in the
    stream. A `timestamptz` key does that if one connection has another time zone. A row was inserted at
    `09:00+00`, updated at `10:00+01`, and then filled in from the insert. README.md's limits lack this.
14. **The state can get ahead of the output.** `decode --state slot first | (sleep 1; false)` saves it,
    since the pipe took the output, and a second run prints nothing. Also, the state is synced to disk and
    the output isn't, so a power cut could do the same. README.md could warn of both.
15. **A transaction that's aborted while the connection is down stays in the state,** with its rows, if the
    server never mentions it again. Every later run names it as unfinished.
16. **`cat script | ./txstream build -o script` replaces the script.** NOTES.md says that it's spared even on
    standard input, which holds only for `< script`.
