// Blames one program's worst years plainly, by drawing each again and settling it a loss at a time.
//
// Only `--plain` and the checks use this. The default report uses src/shared_blame.stet, which is
// tested against it.
import parallel
import ./coverage { Coverage, Program }
import ./events { Source }
import ./summary { BadYear, Blame }

fn add_year(edit totals: [Blame], source: Source, program: Program, bad: BadYear) {
  var coverage = Coverage(program), retained = List.filled(totals.size, 0)
  for event in source.events(bad.year) {
    totals[event.cause].losses += event.loss
    retained[event.cause] += coverage.settle(event.cause, event.loss)
  }

  if retained.sum() != bad.retained { panic("year {bad.year} differs from a plain run") }

  for cause, amount in retained { totals[cause].retained += amount }
  if bad.retained > 0 and retained.find_max_by(amount => amount) is some(leader) {
    totals[leader].years_led += 1
  }
}

fn add_totals(edit totals: [Blame], more: [Blame]) {
  for cause, part in more {
    totals[cause].losses += part.losses
    totals[cause].retained += part.retained
    totals[cause].years_led += part.years_led
  }
}

// Returns a total for each kind of loss.
pub fn assign(source: Source, program: Program, years: [BadYear]) -> List<Blame> {
  parallel.fold(
    years.size,
    64,
    List.filled(source.curves.size, Blame {}),
    (edit totals, i) => add_year(edit totals, source, program, years[i]),
    (edit totals, take part) => add_totals(edit totals, part),
  )
}
