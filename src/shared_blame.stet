// Blames the worst years of all the programs at once. Their worst years are mostly the same ones,
// so each is drawn only once.
//
// The years are drawn plainly and settled a loss at a time, with nothing from the lanes, so their
// totals are a check on the fast run.
import parallel
import ./blame { BadYear, Blame }
import ./coverage { Dollars, Program, max_dollars }
import ./events { Event, Source }

data Terms { number: Size, deductible: Dollars, event_limit: Dollars }

// A program, with the layers that cover each cause. None pays for a loss at or below `floor`.
data Policy { position: Size, floor: Dollars, caps: List<Dollars>, by_cause: List<List<Terms>> }

fn policy(program: Program, position: Size, cause_count: Size) -> Policy {
  var by_cause = List.filled(cause_count, List<Terms>())
  for number, layer in program.layers {
    terms = Terms { number, deductible: layer.deductible, event_limit: layer.event_limit }
    for edit covering in by_cause { covering.push(terms) }
    for cause in Set.of(layer.excluded) { _ = by_cause[cause].pop() }
  }

  floor = program.layers.first()?.deductible else max_dollars
  Policy { position, floor, caps: program.layers.map(layer => layer.yearly_cap), by_cause }
}

// Takes what the layers pay for a year's events off each cause's `retained`.
fn Policy.settle(self, year: [Event], edit retained: [Int]) {
  var left = copy @caps
  for event in year {
    var reached = 0
    for layer in @by_cause[event.cause] {
      start = max(reached, layer.deductible)
      if event.loss <= start { break }

      payment = min(event.loss - start, min(layer.event_limit, left[layer.number]))
      left[layer.number] -= payment
      retained[event.cause] -= payment
      reached = start + payment
    }
  }
}

// This is `retain` without a branch, which would often be mispredicted.
fn keep_above(edit year: List<Event>, floor: Dollars) {
  var count: Size = 0
  for i in 0..year.size {
    event = copy year[i]
    year[count] = event
    count += Int(event.loss > floor)
  }

  year.truncate(count)
}

// Adds a year to one program's totals, given each kind's losses and what's retained of them.
fn record(edit totals: [Blame], bad: BadYear, losses: [Int], retained: [Int]) {
  if retained.sum() != bad.retained { panic("year {bad.year} differs from a plain run") }

  var leader: Size = 0
  for cause, amount in retained {
    totals[cause].losses += losses[cause]
    totals[cause].retained += amount
    if amount > retained[leader] { leader = cause }
  }

  totals[leader].years_led += Int(retained[leader] > 0)
}

// Adds a year to the totals of each program whose next bad year it is. `policies` are in order of
// their floors, so that each passes fewer events on to the next.
fn add_year(
  edit totals: [List<Blame>],
  source: Source,
  policies: [Policy],
  year: Int,
  edit waiting: [[BadYear]],
) {
  var events = source.events(year), losses = List.filled(source.curves.size, 0)
  for event in events { losses[event.cause] += event.loss }

  for policy in policies {
    edit bad_years = waiting[policy.position]
    if bad_years.is_empty() or bad_years[0].year != year { continue }

    var retained = copy losses
    if not policy.caps.is_empty() {
      keep_above(edit events, policy.floor)
      policy.settle(events, edit retained)
    }

    record(edit totals[policy.position], bad_years[0], losses, retained)
    bad_years = bad_years[1..]
  }
}

const part_count = 32

// Returns the years that are in one of the equal parts of a run that ends with `last`.
fn part_of(years: [BadYear], part: Size, last: Int) -> [BadYear] {
  from = years.partition_point(bad => bad.year <= last * part / part_count)
  years[from..years.partition_point(bad => bad.year <= last * (part + 1) / part_count)]
}

// Returns each program's total for each kind of loss, given its worst years in order.
pub fn assign(source: Source, programs: [Program], worst: [List<BadYear>]) -> List<List<Blame>> {
  require source.suits(programs), worst.size == programs.size
  require worst.all(years => years.is_sorted_by(bad => bad.year))
  tested claim result
    == List.filled_by(programs.size, p => blame.assign(source, programs[p], worst[p]))

  kinds = source.curves.size
  policies =
    List.filled_by(programs.size, p => policy(programs[p], p, kinds)).sorted_by(it => it.floor)
  last = worst.filter_map(years => years.last()?.year).max() else 0
  parallel.fold(
    part_count,
    part_count,
    List.filled(programs.size, List.filled(kinds, Blame {})),
    (edit totals, part) => {
      var waiting = List<[BadYear]>()
      for years in worst { waiting.push(part_of(years, part, last)) }
      while waiting.filter_map(years => years.first()?.year).min() is some(year) {
        add_year(edit totals, source, policies, year, edit waiting)
      }
    },
    (edit totals, take part) => {
      for p, kinds_of_part in part {
        for cause, more in kinds_of_part {
          edit total = totals[p][cause]
          total.losses += more.losses
          total.retained += more.retained
          total.years_led += more.years_led
        }
      }
    },
  )
}
