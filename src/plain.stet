// The plain run: one year at a time, and one loss at a time.
import ./coverage { Coverage, Layer, Left, Program }
import ./events { Event, Source, Year, max_years }
import ./settlement

// What a layer did over a run of years, with how many ended with nothing left of its cap, and of
// its yearly deductible if it has one.
pub data LayerUse { paid: i128 = 0, years_used_up: Size = 0, years_deductible_used_up: Size = 0 }

// What a program did over a run of years, with what the bank retained in each.
pub data Outcome { retained: List<Int>, layers: List<LayerUse> }

// Returns what the bank retains of a year's losses, and the coverage as the year ends.
fn settle_year(program: Program, year: [Event]) -> (Int, Coverage) {
  claim result.0 == settlement.retained(program.layers, year)
  claim 0 <= result.0 <= year.sum(event => Int(event.loss))
  claim result.1.program == program, result.1.left == settlement.left_after(program.layers, year)

  var coverage = Coverage(program), retained = 0
  for i, event in year {
    invariant coverage.program == program
    invariant coverage.left == settlement.left_after(program.layers, year[..i])
    invariant retained + coverage.paid.sum() == year[..i].sum(done => Int(done.loss))

    retained += coverage.settle(event.cause, event.loss)
  }

  prove every n in 0..coverage.paid.size + 1 {
    coverage.paid[..n].sum() == settlement.paid_by_first(program.layers, coverage.left, n)
  }

  (retained, coverage)
}

// The losses of the year that comes this far after `first`.
pub spec fn year_at(source: Source, first: Year, place: Int) -> [Event] {
  opaque
  if 1 <= first + place <= max_years { source.year(first + place) } else { [] }
}

// What a layer has left at the end of that year.
pub spec fn left_at(source: Source, layers: [Layer], first: Year, place: Int, i: Int) -> Left {
  require 0 <= i < layers.size

  settlement.left_after(layers, year_at(source, first, place))[i]
}

pub spec fn has_used_deductible(layer: Layer, left: Left) -> Bool {
  layer.yearly_deductible > 0 and left.deductible == 0
}

// Whether these are the layers' totals over the years at these places.
pub spec fn are_uses(
  uses: [LayerUse],
  source: Source,
  layers: [Layer],
  first: Year,
  places: [Int],
) -> Bool {
  uses.size == layers.size and every i, used in uses {
    used.paid
        == places.sum(place => settlement.paid(layers[i], left_at(source, layers, first, place, i)))
      and used.years_used_up
        == places.count(place => left_at(source, layers, first, place, i).cap == 0)
      and used.years_deductible_used_up == places.count(
        place => has_used_deductible(layers[i], left_at(source, layers, first, place, i))
      )
  }
}

// Whether this is what the rules give, over `count` years that begin with `first`.
pub spec fn is_outcome(
  outcome: Outcome,
  source: Source,
  layers: [Layer],
  first: Year,
  count: Int,
) -> Bool {
  outcome.retained.size == count
    and (every place, amount in outcome.retained {
      amount == settlement.retained(layers, year_at(source, first, place))
    })
    and are_uses(outcome.layers, source, layers, first, range_list(0, count))
}

// Adds a year's losses to a program's outcome.
fn Outcome.add(edit self, program: Program, year: [Event]) {
  proved require @layers.size == program.layers.size
  spec ending = settlement.left_after(program.layers, year)
  claim @retained == old @retained + [settlement.retained(program.layers, year)]
  claim @layers.size == program.layers.size,
    every i, used in @layers {
      used.paid == (old @layers)[i].paid + settlement.paid(program.layers[i], ending[i])
        and used.years_used_up == (old @layers)[i].years_used_up + Int(ending[i].cap == 0)
        and used.years_deductible_used_up
          == (old @layers)[i].years_deductible_used_up
            + Int(has_used_deductible(program.layers[i], ending[i]))
    }

  (retained, coverage) = settle_year(program, year)
  @retained.push(retained)
  for i, left in coverage.left {
    edit used = @layers[i]
    used.paid += coverage.paid[i]
    used.years_used_up += Int(left.cap == 0)
    used.years_deductible_used_up += Int(
      program.layers[i].yearly_deductible > 0 and left.deductible == 0
    )
  }
}

// Returns an outcome for each program, over `count` years that begin with `first`.
pub fn simulate(source: Source, programs: [Program], first: Year, count: Size) -> List<Outcome> {
  require source.suits(programs)
  claim result.size == programs.size
  claim every p, outcome in result {
    is_outcome(outcome, source, programs[p].layers, first, count)
  }

  var outcomes = programs.map(program => Outcome {
    retained: [],
    layers: List.filled(program.layers.size, LayerUse {}),
  })

  for place in 0..count {
    losses = source.events(first + place)
    prove losses == year_at(source, first, place)
    for p, program in programs {
      invariant every q, outcome in outcomes {
        is_outcome(outcome, source, programs[q].layers, first, place + Int(q < p))
      }

      outcomes[p].add(program, losses)
      prove range_list(0, place + 1) == range_list(0, place) + [place]
      prove is_outcome(outcomes[p], source, program.layers, first, place + 1)
    }
  }

  outcomes
}
