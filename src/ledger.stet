// One year of one program, loss by loss, for checking by hand.
import unicode
import ./coverage { Coverage, Dollars, Layer, Left, Program }
import ./events { Event }
import ./model { Kind }
import ./settlement

// `payments` has one amount for each of the program's layers.
data Entry { payments: List<Int>, retained: Dollars }

// Whether each layer pays what the rules give, with this much of its terms left, and the bank the
// rest.
spec fn is_entry(entry: Entry, layers: [Layer], left: [Left], event: Event) -> Bool {
  left.size == layers.size
    and entry.payments.size == layers.size
    and entry.payments.sum() + entry.retained == event.loss
    and every i, paid in entry.payments { paid == settlement.payment(layers, left, event, i) }
}

fn enter(edit coverage: Coverage, event: Event) -> Entry {
  spec layers = (old coverage).program.layers
  claim is_entry(result, layers, old coverage.left, event)
  claim coverage.program == old coverage.program
  claim coverage.left == settlement.settled(layers, old coverage.left, event)

  before = copy coverage.paid
  retained = coverage.settle(event.cause, event.loss)
  var payments = List<Int>()
  for i in 0..before.size {
    invariant payments.sum() == coverage.paid[..i].sum() - before[..i].sum()

    payments.push(coverage.paid[i] - before[i])
  }

  Entry { payments, retained }
}

// Returns who pays each of a year's losses.
fn entries(program: Program, year: [Event]) -> List<Entry> {
  spec layers = program.layers
  claim result.size == year.size
  claim every n, entry in result {
    is_entry(entry, layers, settlement.left_after(layers, year[..n]), year[n])
  }

  // No layer's column adds up to more than its cap.
  claim every i, layer in layers { result.sum(entry => entry.payments[i]) <= layer.yearly_cap }

  var coverage = Coverage(program), found = List<Entry>()
  for n, event in year {
    invariant coverage.program == program, found.size == n
    invariant coverage.left == settlement.left_after(layers, year[..n])

    invariant every i in 0..layers.size {
      found.sum(entry => entry.payments[i]) == coverage.paid[i]
    }

    found.push(enter(edit coverage, event))
  }

  found
}

fn row(number: Str, kind: Str, loss: Int, payments: [Int], retained: Int) -> List<Text> {
  var cells: List<Text> = [number, kind, loss.with_commas()]
  for payment in payments { cells.push(payment.with_commas()) }
  cells + [retained.with_commas()]
}

pub fn text(kinds: [Kind], program: Program, year: [Event]) -> Text {
  var heading: List<Text> = ["Event", "Kind", "Loss"]
  for layer in program.layers { heading.push(layer.name) }
  heading.push("Retained")

  all = entries(program, year)
  var rows: List<List<Text>> = [heading]
  for i, entry in all {
    event = year[i]
    rows.push(row("{i + 1}", kinds[event.cause].name, event.loss, entry.payments, entry.retained))
  }

  paid = List.filled_by(program.layers.size, i => all.sum(entry => entry.payments[i]))
  retained = all.sum(entry => Int(entry.retained))
  rows.push(row("", "Total", year.sum(event => Int(event.loss)), paid, retained))
  unicode.format_table(rows, List.filled_by(heading.size, i => if i == 1 { :left } else { :right }))
}
