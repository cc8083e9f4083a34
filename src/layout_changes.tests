// Which values outlast a change of layout. These tests run the real main.
import server/scenarios
import ./helpers { changes_in, expect_output, with_tool }
import ./model_columns

test "a column that's dropped and added outside any transaction starts unknown" with scenarios {
  (type, shown) = each(("text", "unknown"), ("jsonb", "'x'"))
  script = """
    table t (id int4 key, a {type}, b text)
    begin 1
      insert t (1, 'x', 'y')
    commit
    table t (id int4 key, a {type})
    table t (id int4 key, a {type}, b text)
    begin 2
      update t (1, unchanged, unchanged)
    commit
    """
  with_tool(() => {
    expect changes_in(script)[1..]
      == ["UPDATE public.t id='1' a=unchanged({shown}) b=unchanged(unknown)"]
  })
}

test "a column keeps its values only while it keeps its modifier" with scenarios {
  (type, shown) = each(("varchar modifier 84", "unknown"), ("varchar modifier 24", "'x'"))
  script = """
    begin 1
      table t (id int4 key, a {type}, b varchar modifier 84, c varchar modifier 84)
      insert t (1, 'x', 'y', 'z')
      table t (id int4 key, a {type}, b varchar modifier 14, c varchar)
      update t (1, unchanged, unchanged, unchanged)
    commit
    """
  with_tool(() => {
    expect changes_in(script)[1..]
      == ["UPDATE public.t id='1' a=unchanged({shown}) b=unchanged(unknown) c=unchanged(unknown)"]
  })
}

test "a column that's replaced between two descriptions doesn't get the old one's values"
    with scenarios {
  // `draft` is renamed to `body` after that's dropped. The server describes only the outcome.
  (columns, values, altered, update) = each(
    (
      "body text, stars int4, draft text",
      "'old', 5, 'new'",
      "stars int4, body text",
      "6, unchanged",
    ),
    (
      "draft text, stars int4, body text",
      "'new', 5, 'old'",
      "body text, stars int4",
      "unchanged, 6",
    ),
  )
  script = """
    begin 1
      table t (id int8 key, {columns})
      insert t (1, {values})
      table t (id int8 key, {altered})
      update t (1, {update})
    commit
    """
  with_tool(() => {
    expect changes_in(script)[1].contains(" body=unchanged(unknown)")
  })
}

test "a replaced column is unknown in each row until it's sent again" with scenarios {
  script = """
    table docs (id int4 key, stars int4, body text)
    begin 1
      insert docs (1, 0, 'old')
      insert docs (2, 0, 'old 2')
    commit
    table docs (id int4 key, stars int4, body text, new_body text)
    begin 2
      update docs (1, 0, unchanged, 'new')
      update docs (2, 0, unchanged, 'new 2')
    commit
    table docs (id int4 key, stars int4, body text)
    begin 3
      update docs (1, 1, unchanged)
      update docs (1, 2, 'newer')
      update docs (1, 3, unchanged)
      update docs (2, 1, unchanged)
    commit
    """
  stdout = """
    BEGIN 1
      INSERT public.docs id='1' stars='0' body='old'
      INSERT public.docs id='2' stars='0' body='old 2'
    COMMIT 1 lsn 0/100 time 2000-01-01T00:00:00.000000Z
    BEGIN 2
      UPDATE public.docs id='1' stars='0' body=unchanged('old') new_body='new'
      UPDATE public.docs id='2' stars='0' body=unchanged('old 2') new_body='new 2'
    COMMIT 2 lsn 0/200 time 2000-01-01T00:00:00.000000Z
    BEGIN 3
      UPDATE public.docs id='1' stars='1' body=unchanged(unknown)
      UPDATE public.docs id='1' stars='2' body='newer'
      UPDATE public.docs id='1' stars='3' body=unchanged('newer')
      UPDATE public.docs id='2' stars='1' body=unchanged(unknown)
    COMMIT 3 lsn 0/300 time 2000-01-01T00:00:00.000000Z

    """
  with_tool(() => expect_output(script, stdout))
}

test "no kind of migration gives a column the value of one whose name it took" with scenarios {
  script = """
    table kept (id int4 key, body text, new_body text)
    table pair (id int4 key, a text, b text, new_a text, new_b text)
    table front (id int4 key, body text)
    table whole (id int4 key, body text key, new_body text key) identity full
    begin 1
      insert kept (1, 'old', 'new')
      insert pair (1, 'old a', 'old b', 'new a', 'new b')
      insert front (1, 'old')
      insert whole (1, 'old', 'new')
      insert whole (2, 'old 2', 'new 2')
    commit
    table kept (id int4 key, old_body text, body text)
    table pair (id int4 key, a text, b text)
    table front (id int4 key, old_body text, body text)
    table whole (id int4 key, body text key) identity full
    begin 2
      update kept (1, unchanged, unchanged)
      update pair (1, unchanged, unchanged)
      update front (1, unchanged, unchanged)
      update whole (1, unchanged) old row (1, 'new')
    commit
    table whole (id int4 key, body text)
    begin 3
      update whole (1, unchanged)
      update whole (2, unchanged)
    commit
    """
  stdout = """
    BEGIN 1
      INSERT public.kept id='1' body='old' new_body='new'
      INSERT public.pair id='1' a='old a' b='old b' new_a='new a' new_b='new b'
      INSERT public.front id='1' body='old'
      INSERT public.whole id='1' body='old' new_body='new'
      INSERT public.whole id='2' body='old 2' new_body='new 2'
    COMMIT 1 lsn 0/100 time 2000-01-01T00:00:00.000000Z
    BEGIN 2
      UPDATE public.kept id='1' old_body=unchanged(unknown) body=unchanged(unknown)
      UPDATE public.pair id='1' a=unchanged(unknown) b=unchanged(unknown)
      UPDATE public.front id='1' old_body=unchanged(unknown) body=unchanged(unknown)
      UPDATE public.whole id='1' body=unchanged('new') OLD ROW id='1' body='new'
    COMMIT 2 lsn 0/200 time 2000-01-01T00:00:00.000000Z
    BEGIN 3
      UPDATE public.whole id='1' body=unchanged('new')
      UPDATE public.whole id='2' body=unchanged(unknown)
    COMMIT 3 lsn 0/300 time 2000-01-01T00:00:00.000000Z

    """
  with_tool(() => expect_output(script, stdout))
}

test "each type and modifier is judged alone, and the key is spared" with scenarios {
  script = """
    table pages (slug text key, title text, body text, data jsonb)
    table notes (id int4 key, short varchar modifier 24, long varchar modifier 9004)
    table posts (id int4 key, title text, body text)
    table other (id int4 key, title text, body text)
    begin 1
      insert pages ('home', 'Home', 'text', '\{}')
      insert notes (1, 's', 'l')
      insert posts (1, 't', 'b')
      insert other (1, 't', 'b')
    commit
    table pages (slug text key, body text, data jsonb)
    table notes (id int4 key, long varchar modifier 9004)
    table posts (id int4 key, heading text, body text)
    table other (id int4 key, title text, body text, more text)
    begin 2
      update pages ('home', unchanged, unchanged)
      update notes (1, unchanged)
      update posts (1, unchanged, unchanged)
      update other (1, unchanged, unchanged, null)
    commit
    """
  stdout = """
    BEGIN 1
      INSERT public.pages slug='home' title='Home' body='text' data='\{}'
      INSERT public.notes id='1' short='s' long='l'
      INSERT public.posts id='1' title='t' body='b'
      INSERT public.other id='1' title='t' body='b'
    COMMIT 1 lsn 0/100 time 2000-01-01T00:00:00.000000Z
    BEGIN 2
      UPDATE public.pages slug='home' body=unchanged(unknown) data=unchanged('\{}')
      UPDATE public.notes id='1' long=unchanged('l')
      UPDATE public.posts id='1' heading=unchanged(unknown) body=unchanged(unknown)
      UPDATE public.other id='1' title=unchanged('t') body=unchanged('b') more=null
    COMMIT 2 lsn 0/200 time 2000-01-01T00:00:00.000000Z

    """
  with_tool(() => expect_output(script, stdout))
}

test "a layout that's rolled back, repeated or only added to loses no value" with scenarios {
  script = """
    table docs (id int4 key, body text, new_body text)
    begin 1
      insert docs (1, 'old', 'new')
    commit
    stream 10
      table docs (id int4 key, body text)
      update docs (1, unchanged)
    stop
    abort 10
    stream 20
      savepoint 21
        table docs (id int4 key, body text)
        update docs (1, unchanged)
    stop
    abort 20 savepoint 21
    stream 20
      table docs (id int4 key, body text, new_body text)
      update docs (1, unchanged, unchanged)
    stop
    begin 30
      table docs (id int4 key, body text, new_body text, note text)
      insert docs (2, 'old 2', 'new 2', 'n')
    commit
    commit 20
    stream 40
      update docs (2, unchanged, unchanged, unchanged)
      table docs (id int4 key, body text, note text)
      update docs (2, unchanged, unchanged)
    stop
    commit 40
    """
  stdout = """
    BEGIN 1
      INSERT public.docs id='1' body='old' new_body='new'
    COMMIT 1 lsn 0/100 time 2000-01-01T00:00:00.000000Z
    BEGIN 30
      INSERT public.docs id='2' body='old 2' new_body='new 2' note='n'
    COMMIT 30 lsn 0/200 time 2000-01-01T00:00:00.000000Z
    BEGIN 20
      UPDATE public.docs id='1' body=unchanged('old') new_body=unchanged('new')
    COMMIT 20 lsn 0/300 time 2000-01-01T00:00:00.000000Z
    BEGIN 40
      UPDATE public.docs id='2' body=unchanged('old 2') new_body=unchanged('new 2') note=unchanged('n')
      UPDATE public.docs id='2' body=unchanged(unknown) note=unchanged(unknown)
    COMMIT 40 lsn 0/400 time 2000-01-01T00:00:00.000000Z

    """
  with_tool(() => expect_output(script, stdout))
}

test "a value that's filled in is the true one, however columns come and go" (seed: u32)
    with scenarios {
  server = model_columns.run(seed, steps: 150)
  with_tool(() => {
    lines = changes_in(server.script)
    expect lines.size == server.lines.size
    for at, fields in server.lines {
      shown = lines[at].words().list()[3..]
      expect shown.size == fields.size
      for place, field in fields {
        if field.may_be_unknown and shown[place].ends_with("=unchanged(unknown)") { continue }
        expect shown[place] == field.text
      }
    }
  })
}
