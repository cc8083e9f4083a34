table docs (id int4 key, title varchar, body text)

begin 700 time 2027-01-07T09:00:00Z
  insert docs (1, 'Draft', 'a long text')
commit

stream 701                    # A large transaction, sent while it runs
  update docs (1, '', unchanged)
  savepoint 702
    update docs (1, 'Oops', 'a mistake')
    savepoint 703
      delete docs old key (1, null, null)
stop

stream 704
  insert docs (3, 'Never committed', null)
stop

begin 705
  update docs (2, null, unchanged)
commit

abort 701 savepoint 702       # This takes 703 with it
abort 704

stream 701
  # No text column goes, so body keeps its values.
  table docs (id int4 key, body text, stars int4)
  update docs (9, unchanged, 5) old key (1, null, null)
stop
commit 701 time 2027-01-07T09:00:05Z
