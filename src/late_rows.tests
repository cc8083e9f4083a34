// A row is late if another transaction changes its table's layout before it commits. These tests
// run the real main.
import server/scenarios
import ./helpers { changes_in, with_tool }

test "a table that's first described in a block keeps a newer layout at that commit"
    with scenarios {
  script = """
    stream 10
      table t (id int4 key, a text)
      insert t (1, 'x')
    stop
    begin 20
      table t (id int4 key, a text, b text)
    commit
    commit 10
    begin 30
      update t (1, unchanged, 'y')
    commit
    """
  with_tool(() => {
    expect changes_in(each("", "table t (id int4 key, a text)\n") + script)
      == ["INSERT public.t id='1' a='x'", "UPDATE public.t id='1' a=unchanged('x') b='y'"]
  })
}

test "a row that commits after its column was dropped gives nothing to a new column"
    with scenarios {
  adds_again = "table t (id int4 key, a text)"
  script = """
    table t (id int4 key, a text)
    stream 10
      insert t (1, 'dropped')
    stop
    begin 20
      table t (id int4 key)
    commit
    commit 10
    {each("{adds_again}\nbegin 30", "begin 30\n{adds_again}")}
      update t (1, unchanged)
    commit
    """
  with_tool(() => {
    expect changes_in(script)[1..] == ["UPDATE public.t id='1' a=unchanged(unknown)"]
  })
}

test "a row that commits after its column was dropped and added again has no part in the new one"
    with scenarios {
  (type, shown) = each(("text", "unknown"), ("jsonb", "'x'"))
  script = """
    table t (id int4 key, a {type}, b text)
    stream 10
      insert t (1, 'x', 'dropped')
      update t (2, 'y', unchanged)
    stop
    table t (id int4 key, a {type})
    table t (id int4 key, a {type}, b text)
    begin 20
      update t (2, 'z', 'added')
    commit
    commit 10
    begin 30
      update t (1, unchanged, unchanged)
    commit
    """
  with_tool(() => {
    expect changes_in(script)[2..] == [
      "UPDATE public.t id='2' a='y' b=unchanged(unknown)",
      "UPDATE public.t id='1' a=unchanged({shown}) b=unchanged(unknown)",
    ]
  })
}

test "a row that commits after a column was added leaves that column's values alone"
    with scenarios {
  script = """
    table t (id int4 key, a text)
    stream 10
      update t (3, 'x') old key (1, null)
    stop
    begin 20
      table t (id int4 key, a text, b text)
      insert t (1, 'p', 'its own')
      insert t (2, 'q', 'another')
    commit
    commit 10
    begin 30
      update t (2, unchanged, unchanged)
      update t (3, unchanged, unchanged)
    commit
    """
  with_tool(() => {
    expect changes_in(script)[2..] == [
      "UPDATE public.t id='3' a='x' OLD KEY id='1'",
      "UPDATE public.t id='2' a=unchanged('q') b=unchanged('another')",
      "UPDATE public.t id='3' a=unchanged('x') b=unchanged('its own')",
    ]
  })
}

test "a late row gives nothing to a new column of the same name, whenever it's sent"
    with scenarios {
  // Transaction 10 keeps its own layout, so it can send the column even after the drop.
  row = "stream 10\ninsert t (1, 'dropped')\nstop"
  (drop, add) = ("table t (id int4 key)", "table t (id int4 key, a text)")
  add_more = "table t (id int4 key, a text, b text)"
  events: List<Str> = each(
    [row, drop, add, add_more, "commit 10"],
    [drop, row, add, add_more, "commit 10"],
    [drop, row, add, "commit 10", add_more],
    [drop, row, "commit 10", add, add_more],
  )
  script = """
    {add}
    stream 10
      {add}
    stop
    {events.join("\n")}
    begin 30
      update t (1, unchanged, 'y')
    commit
    """
  with_tool(() => {
    expect changes_in(script)[1..] == ["UPDATE public.t id='1' a=unchanged(unknown) b='y'"]
  })
}

test "a late row is found by its own key, if an added column has joined the table's"
    with scenarios {
  script = """
    table t (id int4 key, a text)
    stream 10
      insert t (1, 'x')
      update t (1, unchanged)
    stop
    table t (id int4 key, a text, b int4 key)
    commit 10
    """
  with_tool(() => {
    expect changes_in(script)[1..] == ["UPDATE public.t id='1' a=unchanged('x')"]
  })
}

test "a late row goes through another's layout change before its own transaction's" with scenarios {
  script = """
    table t (id int4, a text)
    stream 10
      insert t (1, 'x')
      table t (id int4 key, a text)
      update t (1, unchanged)
    stop
    table t (id int4, a text, b int4)
    commit 10
    """

  // The other change commits first, and the row lacks part of the key that it gives the table.
  with_tool(() => {
    expect changes_in(script)[1..] == ["UPDATE public.t id='1' a=unchanged(unknown)"]
  })
}

test "a late row shares no value across a replacement, and keeps those of other types"
    with scenarios {
  script = """
    table t (id int4 key, body text, new_body text, data jsonb)
    stream 10
      update t (1, unchanged, unchanged, unchanged)
      update t (2, 'old', 'new', '2')
    stop
    table t (id int4 key, body text, data jsonb, more jsonb)
    begin 20
      insert t (1, 'new', '1', null)
    commit
    commit 10
    begin 30
      update t (2, unchanged, unchanged, null)
    commit
    """
  with_tool(() => {
    expect changes_in(script)[1..] == [
      "UPDATE public.t id='1' body=unchanged(unknown) new_body=unchanged(unknown) data=unchanged('1')",
      "UPDATE public.t id='2' body='old' new_body='new' data='2'",
      "UPDATE public.t id='2' body=unchanged(unknown) data=unchanged('2') more=null",
    ]
  })
}

test "a row that's sent under an old layout shares no value across a replacement since"
    with scenarios {
  // Transaction 10 keeps its own layout, which looks as if only `data` had been dropped since.
  script = """
    table t (id int4 key, body text, data jsonb)
    stream 10
      table t (id int4 key, body text, data jsonb)
    stop
    table t (id int4 key, body text, new_body text)
    table t (id int4 key, body text)
    begin 20
      insert t (1, 'new')
    commit
    stream 10
      update t (1, unchanged, null)
      insert t (2, 'old', null)
    stop
    commit 10
    begin 30
      update t (2, unchanged)
    commit
    """
  with_tool(() => {
    expect changes_in(script)[1..] == [
      "UPDATE public.t id='1' body=unchanged(unknown) data=null",
      "INSERT public.t id='2' body='old' data=null",
      "UPDATE public.t id='2' body=unchanged(unknown)",
    ]
  })
}

test "two open transactions can each be the first to describe one change" with scenarios {
  // A server describes an altered table only when a transaction next uses it.
  altered = "table t (id int4 key, b text)"
  script = """
    table t (id int4 key, a text)
    stream 10
      {altered}
      insert t (1, 'x')
    stop
    stream 20
      {altered}
      insert t (2, 'y')
    stop
    {each("commit 10\ncommit 20", "commit 20\ncommit 10")}
    begin 30
      update t (1, unchanged)
      update t (2, unchanged)
    commit
    """
  with_tool(() => {
    expect changes_in(script)[2..]
      == ["UPDATE public.t id='1' b=unchanged('x')", "UPDATE public.t id='2' b=unchanged('y')"]
  })
}

test "first layouts that gave way share no value across a replacement" with scenarios {
  script = """
    stream 10
      table t (id int4 key, body text, new_body text, data jsonb)
      insert t (1, 'old', 'new', '1')
    stop
    stream 20
      table t (id int4 key, body text, data jsonb, n int8)
      update t (1, unchanged, unchanged, 5)
      update t (1, unchanged, unchanged, unchanged)
    stop
    table t (id int4 key, body text, data jsonb)
    commit 10
    commit 20
    """
  with_tool(() => {
    expect changes_in(script)[1..] == [
      "UPDATE public.t id='1' body=unchanged(unknown) data=unchanged('1') n='5'",
      "UPDATE public.t id='1' body=unchanged(unknown) data=unchanged('1') n=unchanged('5')",
    ]
  })
}

test "a replacement counts even if it leads from a first layout to the committed one"
    with scenarios {
  script = """
    stream 10
      table t (id int4 key, body text)
    stop
    stream 20
      table t (id int4 key, body text, new_body text)
      insert t (1, 'old', 'new')
    stop
    commit 10
    stream 20
      table t (id int4 key, body text)
      update t (1, unchanged)
    stop
    commit 20
    """
  with_tool(() => {
    expect changes_in(script)[1..] == ["UPDATE public.t id='1' body=unchanged(unknown)"]
  })
}

test "a transaction's own replacement counts, whatever the others describe and commit"
    with scenarios {
  layouts = ["body text", "body text, new_body text", "body text, data jsonb"]
  others: List<Text> = [
    "stream 10\ntable t (id int4 key, {each(layouts)})\nstop",
    "stream 30\ntable t (id int4 key, {each(layouts)})\nstop",
    "commit 10",
    "commit 30",
  ]
  own: List<Text> = [
    "stream 20\ntable t (id int4 key, {layouts[1]})\ninsert t (1, 'old', 'new')\nstop",
    "stream 20\ntable t (id int4 key, {layouts[0]})\nupdate t (1, unchanged)\nstop",
    "commit 20",
  ]
  with_tool(() => {
    // Each bit says whose event comes next.
    for order in 0..128 {
      turns = List.filled_by(7, at => (order >> at) % 2 == 1)
      if turns.count(is_own => is_own) != own.size { continue }
      var script = "", done = 0
      for at, is_own in turns {
        script.add("{if is_own { own[done] } else { others[at - done] }}\n")
        if is_own { done += 1 }
      }

      expect changes_in(script)[1..] == ["UPDATE public.t id='1' body=unchanged(unknown)"]
    }
  })
}
