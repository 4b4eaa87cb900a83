// Finds which kinds of loss make up the worst years, for the default report. The lanes keep only
// each year's total, so these few years are drawn again. The programs' worst years are mostly the
// same ones, so each is drawn only once for them all.
//
// The years are drawn plainly and settled a loss at a time, with nothing from the lanes, so their
// totals are a check on the fast run. Each is checked for every program, since a year that the
// lanes understated for one is likely to be among another's worst.
import parallel
import ./coverage { Program }
import ./events { Source }
import ./plain_blame
import ./policies { Losses, Policy }
import ./summary { BadYear, Blame }

// A program's worst years, in order and once each. None of its others retains more than `cutoff`.
pub data Worst { years: List<BadYear>, cutoff: Int }
  where every i in 1..years.size { years[i - 1].year < years[i].year }

// A program's policy and cutoff, and its position in the model.
data Entry { position: Size, policy: Policy, cutoff: Int }

// Adds a year to one program's totals, given each kind's losses and what's retained of them.
fn record(edit totals: [Blame], bad: BadYear, losses: [Int], retained: [Int]) {
  if retained.sum() != bad.retained { panic("year {bad.year} differs from a plain run") }

  var leader: Size = 0
  for cause, amount in retained {
    totals[cause].losses += losses[cause]
    totals[cause].retained += amount
    if amount > retained[leader] { leader = cause }
  }

  totals[leader].years_led += Int(retained[leader] > 0)
}

// Adds a year to the totals of each program whose next bad year it is. `entries` are in order of
// their floors, so that each passes fewer events on to the next.
fn add_year(
  edit totals: [List<Blame>],
  source: Source,
  entries: [Entry],
  year: Int,
  edit waiting: [[BadYear]],
) {
  var losses = Losses(source.events(year), source.curves.size)
  total = losses.by_cause.sum()
  for entry in entries {
    edit bad_years = waiting[entry.position]
    if bad_years.first()?.year == year {
      retained = losses.retained(entry.policy)
      record(edit totals[entry.position], bad_years[0], losses.by_cause, retained)
      bad_years = bad_years[1..]
    } else if total > entry.cutoff and losses.retained(entry.policy).sum() > entry.cutoff {
      panic("year {year} is missing from a program's worst years")
    }
  }
}

const part_count = 32

// Returns the years that are in one of the equal parts of a run that ends with `last`.
fn part_of(years: [BadYear], part: Size, last: Int) -> [BadYear] {
  from = years.partition_point(bad => bad.year <= last * part / part_count)
  years[from..years.partition_point(bad => bad.year <= last * (part + 1) / part_count)]
}

// Returns each program's total for each kind of loss, over its worst years.
pub fn assign(source: Source, programs: [Program], worst: [Worst]) -> List<List<Blame>> {
  require source.suits(programs), worst.size == programs.size
  tested claim result
    == List.filled_by(programs.size, p => plain_blame.assign(source, programs[p], worst[p].years))

  kinds = source.curves.size
  entries = List
    .filled_by(programs.size, p => Entry {
      position: p,
      policy: Policy(programs[p], kinds),
      cutoff: worst[p].cutoff,
    })
    .sorted_by(entry => entry.policy.floor)
  last = worst.filter_map(own => own.years.last()?.year).max() else 0
  parallel.fold(
    part_count,
    part_count,
    List.filled(programs.size, List.filled(kinds, Blame {})),
    (edit totals, part) => {
      var waiting = List<[BadYear]>()
      for own in worst { waiting.push(part_of(own.years, part, last)) }
      while waiting.filter_map(years => years.first()?.year).min() is some(year) {
        add_year(edit totals, source, entries, year, edit waiting)
      }
    },
    (edit totals, take part) => {
      for p, kinds_of_part in part {
        for cause, more in kinds_of_part {
          edit total = totals[p][cause]
          total.losses += more.losses
          total.retained += more.retained
          total.years_led += more.years_led
        }
      }
    },
  )
}
