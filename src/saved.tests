import ./builder { Builder }
import ./model
import ./protocol { Message }
import ./script
import ./timeline
import ./transactions

fn messages_of(text: Str) -> List<Message> {
  var builder = Builder()
  text.lines().filter_map(script.parse_line).flat_map(statement => builder.messages_for(statement))
}

fn take_in(edit rows: timeline.Timeline, outcome: transactions.Outcome) {
  if outcome is :described(description, arrival) { rows.describe(description, arrival) }
  :committed(transaction) = outcome else return
  for step in transaction.steps {
    match step {
      :layout(description) => rows.describe(description, transaction.arrival)
      :row(row) => _ = rows.apply(row, transaction.arrival)
      :truncate(tables, _) => rows.truncate(tables)
    }
  }
}

test "a timeline is restored as it was, after any message" (seed: u32) {
  var assembler = transactions.Assembler(), rows = timeline.Timeline()
  for message in messages_of(model.run(seed, steps: 80).script) {
    take_in(edit rows, assembler.accept(message))
    var numbering = Numbering()
    stored = rows.into_saved(edit numbering)
    expect timeline.Timeline.restore(stored, numbering.layouts()) == rows
  }
}
