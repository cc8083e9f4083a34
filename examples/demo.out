BEGIN 700
  INSERT public.docs id='1' title='Draft' body='a long text'
COMMIT 700 lsn 0/100 time 2027-01-07T09:00:00.000000Z
BEGIN 705
  UPDATE public.docs id='2' title=null body=unchanged(unknown)
COMMIT 705 lsn 0/200 time 2027-01-07T09:00:00.000000Z
BEGIN 701
  UPDATE public.docs id='1' title='' body=unchanged('a long text')
  UPDATE public.docs id='9' body=unchanged('a long text') stars='5' OLD KEY id='1'
COMMIT 701 lsn 0/300 time 2027-01-07T09:00:05.000000Z
