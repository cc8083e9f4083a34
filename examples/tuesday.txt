begin 1 lsn 0/100             # This capture starts with a replay
  table docs (id int4 key, stars int4, body text)
  insert docs (1, 0, 'a long text')
commit
begin 3 lsn 0/300
  update docs (1, 2, unchanged)
commit
