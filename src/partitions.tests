// This test runs the real main on changes as a server sends them for a partition.
import server/scenarios
import ./helpers { expect_output, with_tool }

test "an old key shows all the values that it was sent with, and null is never filled in"
    with scenarios {
  // A partition's old row is marked by its table's identity, and filled by its own.
  script = """
    table ev (id int4, body text)
    table docs (id int4 key, n int4, body text)
    table logs (id int4, body text) identity full
    begin 1
      insert ev (2, 'b')
      delete ev old key (2, null)
      update ev (3, 'a') old key (1, null)
      update docs (1, 1, unchanged) old key (1, 0, 'long')
      update docs (4, 2, unchanged) old key (1, null, null)
      insert docs (5, 0, null)
      update docs (5, 1, unchanged)
      insert docs (6, null, '')
      delete docs old key (6, null, '')
      insert logs (1, 'long')
      update logs (2, unchanged) old row (1, null)
    commit
    """
  stdout = """
    BEGIN 1
      INSERT public.ev id='2' body='b'
      DELETE public.ev OLD KEY id='2'
      UPDATE public.ev id='3' body='a' OLD KEY id='1'
      UPDATE public.docs id='1' n='1' body=unchanged('long') OLD KEY id='1' n='0' body='long'
      UPDATE public.docs id='4' n='2' body=unchanged('long') OLD KEY id='1'
      INSERT public.docs id='5' n='0' body=null
      UPDATE public.docs id='5' n='1' body=unchanged(unknown)
      INSERT public.docs id='6' n=null body=''
      DELETE public.docs OLD KEY id='6' body=''
      INSERT public.logs id='1' body='long'
      UPDATE public.logs id='2' body=unchanged(unknown) OLD ROW id='1' body=null
    COMMIT 1 lsn 0/100 time 2000-01-01T00:00:00.000000Z

    """
  with_tool(() => expect_output(script, stdout))
}
