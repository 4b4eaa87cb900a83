// One year of one program, loss by loss, for checking by hand.
import unicode
import ./coverage { Coverage, Dollars, Program }
import ./events { Event }
import ./model { Kind }

// `payments` has one amount for each of the program's layers.
data Entry { payments: List<Int>, retained: Dollars }

fn enter(edit coverage: Coverage, event: Event) -> Entry {
  claim result.payments.sum() + result.retained == event.loss

  before = copy coverage.paid
  retained = coverage.settle(event.cause, event.loss)
  var payments = List<Int>()
  for i in 0..before.size {
    invariant payments.sum() == coverage.paid[..i].sum() - before[..i].sum()

    payments.push(coverage.paid[i] - before[i])
  }

  Entry { payments, retained }
}

fn row(number: Str, kind: Str, loss: Int, payments: [Int], retained: Int) -> List<Text> {
  var cells: List<Text> = [number, kind, loss.with_commas()]
  for payment in payments { cells.push(payment.with_commas()) }
  cells + [retained.with_commas()]
}

pub fn text(kinds: [Kind], program: Program, year: [Event]) -> Text {
  var heading: List<Text> = ["Event", "Kind", "Loss"]
  for layer in program.layers { heading.push(layer.name) }
  heading.push("Retained")

  var coverage = Coverage(program), rows: List<List<Text>> = [heading], retained = 0
  for i, event in year {
    entry = enter(edit coverage, event)
    retained += entry.retained
    rows.push(row("{i + 1}", kinds[event.cause].name, event.loss, entry.payments, entry.retained))
  }

  rows.push(row("", "Total", year.sum(event => Int(event.loss)), coverage.paid, retained))
  unicode.format_table(rows, List.filled_by(heading.size, i => if i == 1 { :left } else { :right }))
}
