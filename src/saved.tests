import ./helpers { messages_of }
import ./model
import ./resume
import ./timeline { Timeline }
import ./transactions

fn take_in(edit timeline: Timeline, outcome: transactions.Outcome) {
  if outcome is :described(description, arrival) { timeline.describe(description, arrival) }
  :committed(transaction) = outcome else return
  for step in transaction.steps {
    match step {
      :layout(description) => timeline.describe(description, transaction.arrival)
      :row(row) => _ = timeline.apply(row, transaction.arrival)
      :truncate(tables, _) => timeline.truncate(tables)
    }
  }
}

test "a timeline is restored as it was, after any message" (seed: u32) {
  var assembler = transactions.Assembler(), timeline = Timeline()
  for message in messages_of(model.run(seed, steps: 80).script) {
    take_in(edit timeline, assembler.accept(message))
    var numbering = Numbering()
    stored = timeline.into_saved(edit numbering)
    expect Timeline.restore(stored, numbering.layouts()) == timeline
  }
}

test "a resumer is restored with what's printed, missing, cut off and only fit for a replay" {
  script = "table t (a text); begin 1; commit; table t (); stream 1; insert t (1); stop; stream 2;"
    + "begin 7 lsn 0/700; begin 5 lsn 0/900; begin 6 lsn 0/500; reconnect; begin 1 lsn 0/100; stream 3"
  var resumer = resume.Resumer(:on)
  for message in messages_of(script) {
    _ = resumer.accept(message)
    var numbering = Numbering()
    stored = resumer.into_saved(edit numbering)
    expect resume.Resumer.restore(stored, numbering.layouts()) == resumer
  }
}
