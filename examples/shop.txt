# Three tables share a slot. README.md picks two of them out with --table.
table docs (id int4 key, stars int4, body text)
table audit.docs (id int4 key, note text)
table "Event Log" (id int4 key, line text)

begin 1
  insert docs (1, 0, 'a long text')
  insert audit.docs (1, 'created')
  insert "Event Log" (1, 'started')
commit

begin 2
  update audit.docs (1, 'read')
commit

begin 3
  update docs (1, 5, unchanged)
  truncate audit.docs, "Event Log" cascade
commit
