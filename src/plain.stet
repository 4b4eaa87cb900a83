// The plain run: one year at a time, and one loss at a time.
import ./coverage { Coverage, Dollars, Layer, Left, Program }
import ./events { Event, Source, Year, max_years }
import ./settlement

// What a layer did over a run of years, with how many ended with nothing left of its cap, of its
// yearly deductible if it has one, and of each sublimit.
pub data LayerUse {
  paid: i128 = 0,
  years_cap_used_up: Size = 0,
  years_deductible_used_up: Size = 0,
  years_sublimit_used_up: List<Size> = [],
}

// What a layer has done before any year is run.
pub fn unused(layer: Layer) -> LayerUse {
  LayerUse { years_sublimit_used_up: layer.sublimits.map(_ => 0) }
}

// What a program did over a run of years, with what the bank retained in each.
pub data Outcome { retained: List<Int>, layers: List<LayerUse> }

// Returns what the bank retains of a year's losses, and the coverage as the year ends.
fn settle_year(program: Program, year: [Event]) -> (Int, Coverage) {
  claim result.0 == settlement.retained(program.layers, year)
  claim 0 <= result.0 <= year.sum(event => Int(event.loss))
  claim result.1.program == program, result.1.left == settlement.left_after(program.layers, year)

  var coverage = Coverage(program), retained = 0
  for i, event in year {
    invariant coverage.left == settlement.left_after(program.layers, year[..i])
    invariant retained + coverage.paid.sum() == year[..i].sum(done => Int(done.loss))

    retained += coverage.settle(event.cause, event.loss)
  }

  (retained, coverage)
}

// The losses of the year that comes this far after `first`.
pub spec fn year_at(source: Source, first: Year, place: Int) -> [Event] {
  opaque
  if 1 <= first + place <= max_years { source.year(first + place) } else { [] }
}

// What a layer has left at the end of that year.
pub spec fn left_at(source: Source, layers: [Layer], first: Year, place: Int, i: Int) -> Left {
  require 0 <= i < layers.size

  settlement.left_after(layers, year_at(source, first, place))[i]
}

pub spec fn has_used_deductible(layer: Layer, left: Left) -> Bool {
  layer.yearly_deductible > 0 and left.deductible == 0
}

pub spec fn has_used_sublimit(left: Left, place: Int) -> Bool { left.sublimits.get(place) == 0 }

// Whether these are the layers' totals over the years at these places.
pub spec fn are_uses(
  uses: [LayerUse],
  source: Source,
  layers: [Layer],
  first: Year,
  places: [Int],
) -> Bool {
  uses.size == layers.size and every i, used in uses {
    used.paid
        == places.sum(place => settlement.paid(layers[i], left_at(source, layers, first, place, i)))
      and used.years_cap_used_up
        == places.count(place => left_at(source, layers, first, place, i).cap == 0)
      and used.years_deductible_used_up == places.count(
        place => has_used_deductible(layers[i], left_at(source, layers, first, place, i))
      )
      and used.years_sublimit_used_up.size == layers[i].sublimits.size
      and every s, years in used.years_sublimit_used_up {
        years
          == places.count(place => has_used_sublimit(left_at(source, layers, first, place, i), s))
      }
  }
}

// Whether this is what the rules give, over `count` years that begin with `first`.
pub spec fn is_outcome(
  outcome: Outcome,
  source: Source,
  layers: [Layer],
  first: Year,
  count: Int,
) -> Bool {
  outcome.retained.size == count
    and (every place, amount in outcome.retained {
      amount == settlement.retained(layers, year_at(source, first, place))
    })
    and are_uses(outcome.layers, source, layers, first, range_list(0, count))
}

// Whether `used` is `before`, with one more year that ended with this much left.
spec fn has_one_more(used: LayerUse, before: LayerUse, layer: Layer, left: Left) -> Bool {
  used.paid == before.paid + settlement.paid(layer, left)
    and used.years_cap_used_up == before.years_cap_used_up + Int(left.cap == 0)
    and used.years_deductible_used_up
      == before.years_deductible_used_up + Int(has_used_deductible(layer, left))
    and used.years_sublimit_used_up.size == before.years_sublimit_used_up.size
    and every s, years in used.years_sublimit_used_up {
      years == before.years_sublimit_used_up[s] + Int(has_used_sublimit(left, s))
    }
}

inline fn LayerUse.add(edit self, layer: Layer, paid: Dollars, left: Left) {
  proved require paid == settlement.paid(layer, left)
  claim has_one_more(self, old self, layer, left)

  @paid += paid
  @years_cap_used_up += Int(left.cap == 0)
  @years_deductible_used_up += Int(layer.yearly_deductible > 0 and left.deductible == 0)
  for s, amount in left.sublimits { @years_sublimit_used_up[s] += Int(amount == 0) }
}

// Adds a year's losses to a program's outcome.
fn Outcome.add(edit self, program: Program, year: [Event]) {
  proved require @layers.size == program.layers.size
  spec left = settlement.left_after(program.layers, year)
  claim @retained == old @retained + [settlement.retained(program.layers, year)]
  claim @layers.size == program.layers.size,
    every i, used in @layers {
      has_one_more(used, (old @layers)[i], program.layers[i], left[i])
    }

  (retained, coverage) = settle_year(program, year)
  @retained.push(retained)
  for i, layer in program.layers { @layers[i].add(layer, coverage.paid[i], coverage.left[i]) }
}

// Returns an outcome for each program, over `count` years that begin with `first`.
pub fn simulate(source: Source, programs: [Program], first: Year, count: Size) -> List<Outcome> {
  require source.suits(programs)
  claim result.size == programs.size
  claim every p, outcome in result {
    is_outcome(outcome, source, programs[p].layers, first, count)
  }

  var outcomes = programs.map(program => Outcome {
    retained: [],
    layers: program.layers.map(layer => unused(layer)),
  })

  for place in 0..count {
    losses = source.events(first + place)
    prove losses == year_at(source, first, place)
    for p, program in programs {
      invariant every q, outcome in outcomes {
        is_outcome(outcome, source, programs[q].layers, first, place + Int(q < p))
      }

      outcomes[p].add(program, losses)
      prove range_list(0, place + 1) == range_list(0, place) + [place]
      prove is_outcome(outcomes[p], source, program.layers, first, place + 1)
    }
  }

  outcomes
}
