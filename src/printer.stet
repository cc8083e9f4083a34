// Prints a committed transaction, as it takes the memory through that transaction's steps.
import io
import ./choice { Choice }
import ./report
import ./timeline { Timeline }
import ./transactions { Transaction }

spec fn changes_written() -> Int {
  report.put_row_change.calls.size + report.put_truncate.calls.size
}

pub fn print_transaction(
  transaction: Transaction,
  choice: Choice,
  edit timeline: Timeline,
  print: fn([u8]) fails io.Error,
) {
  // A line is written for each change to a chosen table, in order, and for no other.
  spec chosen = transaction.steps.filter(step => choice.shows_step(step))
  claim if succeeds { changes_written() == chosen.size }
  claim before report.put_row_change(_, layout, change, _) {
    chosen.get(changes_written()) is some(:row(row))
      and row.layout.value == layout
      and row.change == change
      and choice.has(layout)
  }

  claim before report.put_truncate(_, listed, options) {
    chosen.get(changes_written()) is some(:truncate(tables, sent))
      and listed == tables.filter(layout => choice.has(layout.value))
      and options == sent
  }

  // If tables were chosen, a transaction with no such line has no BEGIN or COMMIT either.
  spec times_shown = if choice.is_everything() or not chosen.is_empty() { 1 } else { 0 }
  claim if succeeds {
    report.put_begin.calls.size == times_shown and report.put_commit.calls.size == times_shown
  }

  // A row is filled in with what the memory gave for that change.
  claim before report.put_row_change(_, layout, change, known) {
    last Timeline.apply(_, applied, _) returned given
      and applied.layout.value == layout
      and applied.change == change
      and given == known
  }

  // No other table's row is remembered, and the memory still hears of each.
  claim before Timeline.apply(_, row, _) { choice.has(row.layout.value) }
  claim if succeeds {
    every step in transaction.steps {
      if step is :row(row) and not choice.has(row.layout.value) {
        Timeline.pass_over(step: row) called
      }
    }
  }

  is_shown = choice.shows(transaction)
  var unprinted = List<u8>()
  if is_shown { report.put_begin(edit unprinted, transaction) }
  for step in transaction.steps {
    match step {
      :layout(description) => timeline.describe(description, transaction.arrival)
      :row(row) if not choice.shows_step(step) => timeline.pass_over(row, transaction.arrival)
      :row(row) => {
        before = timeline.apply(row, transaction.arrival)
        report.put_row_change(edit unprinted, row.layout.value, row.change, before)
      }
      :truncate(tables, options) => {
        timeline.truncate(tables)
        if choice.shows_step(step) {
          listed = tables.filter(layout => choice.has(layout.value))
          report.put_truncate(edit unprinted, listed, options)
        }
      }
    }

    if not unprinted.is_empty() { print(unprinted) }
    unprinted.clear()
  }

  if is_shown {
    report.put_commit(edit unprinted, transaction)
    print(unprinted)
  }
}
