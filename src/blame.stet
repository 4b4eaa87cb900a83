// Which kinds of loss make up the worst years. The main run keeps only each year's total, so these
// few years are drawn again and settled plainly.
import parallel
import ./coverage { Coverage, Program }
import ./events { Source, Year }

pub data BadYear { year: Year, retained: Int }

// One kind of loss, added up over the bad years. It leads a year if the bank retains more of it
// than of any other kind, or as much as a later kind.
pub data Blame { losses: i128 = 0, retained: i128 = 0, years_led: Size = 0 }

fn add_year(edit totals: [Blame], source: Source, program: Program, bad: BadYear) {
  var coverage = Coverage(program), retained = List.filled(totals.size, 0)
  for event in source.events(bad.year) {
    totals[event.cause].losses += event.loss
    retained[event.cause] += coverage.settle(event.cause, event.loss)
  }

  if retained.sum() != bad.retained { panic("year {bad.year} differs from a plain run") }

  for cause, amount in retained { totals[cause].retained += amount }
  if bad.retained > 0 and retained.find_max_by(amount => amount) is some(leader) {
    totals[leader].years_led += 1
  }
}

fn add_totals(edit totals: [Blame], more: [Blame]) {
  for cause, part in more {
    totals[cause].losses += part.losses
    totals[cause].retained += part.retained
    totals[cause].years_led += part.years_led
  }
}

// Returns a total for each kind of loss.
pub fn assign(source: Source, program: Program, years: [BadYear]) -> List<Blame> {
  parallel.fold(
    years.size,
    64,
    List.filled(source.curves.size, Blame {}),
    (edit totals, i) => add_year(edit totals, source, program, years[i]),
    (edit totals, take part) => add_totals(edit totals, part),
  )
}
