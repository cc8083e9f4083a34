begin 1 lsn 0/100
  table docs (id int4 key, stars int4, body text)
  insert docs (1, 0, 'a long text')
commit
begin 2 lsn 0/200
  update docs (1, 1, 'a longer text')

reconnect                     # The server sends 1 again, and starts 2 over
begin 1 lsn 0/100
  table docs (id int4 key, stars int4, body text)
  insert docs (1, 0, 'a long text')
commit
begin 2 lsn 0/200
  update docs (1, 1, 'a longer text')
commit
