// Sums up one program's years as they come, in any order, and keeps only those that could matter.
import ./blame { BadYear }
import ./brackets { Bracket }
import ./coverage { Program }
import ./events { Year }
import ./percentiles
import ./plain { LayerUse, Outcome }
import ./study { Plan, Summary }

// `cutoff` brackets the least that a worst year retains. `candidates` has the years that have
// reached its low end, in order, and is pruned when it has grown to `prune_at`.
pub type Tally {
  total_retained: i128 = 0,
  layers: List<LayerUse>,
  at_percentiles: List<Bracket>,
  worst_count: Size,
  cutoff: Bracket,
  candidates: List<BadYear>,
  prune_at: Size = 0,
}

pub fn Tally.new(program: Program, plan: Plan, reach: Size) -> Tally {
  years = plan.years

  // A list that doubled as it grew would leave as much again behind it.
  var candidates = List<BadYear>()
  candidates.reserve(plan.worst_count() + plan.worst_count() / 4 + plan.batch_size())
  Tally {
    layers: List.filled(program.layers.size, LayerUse {}),
    at_percentiles: plan.percentiles.map(percent => {
      Bracket(years - 1 - percentiles.years_beyond(percent, years), years, reach)
    }),
    worst_count: plan.worst_count(),
    cutoff: Bracket(years - plan.worst_count(), years, reach),
    candidates,
  }
}

// Drops the candidates that retain less than `least`, and the latest that tie with it if there are
// more than could be among the worst.
fn Tally.prune(edit self, least: Int) {
  var ties_left = @worst_count - @candidates.count(bad => bad.retained > least)
  @candidates.retain(bad => {
    ties_left -= Int(bad.retained == least)
    bad.retained > least or (bad.retained == least and ties_left >= 0)
  })

  @prune_at = @candidates.size + @candidates.size / 4
}

// Adds the outcome of some years that begin with `first`.
pub fn Tally.add(edit self, first: Year, outcome: Outcome) {
  @total_retained += outcome.retained.sum(amount => i128(amount))
  for i, layer in outcome.layers {
    @layers[i].paid += layer.paid
    @layers[i].years_used_up += layer.years_used_up
  }

  for edit bracket in @at_percentiles { bracket.add(outcome.retained) }
  @cutoff.add(outcome.retained)

  least = @cutoff.low()
  place = @candidates.partition_point(bad => bad.year < first)
  later = @candidates.size - place
  for i, retained in outcome.retained {
    if retained >= least { @candidates.push(BadYear { year: first + i, retained }) }
  }

  @candidates[place..].rotate_left(later)
  if @candidates.size >= @prune_at { @prune(least) }
}

// Returns a summary with no blame yet, and the worst years in order, or none if a bracket missed.
pub fn Tally.finish(take self) -> (Summary, List<BadYear>)? {
  var at_percentiles = List<Int>()
  for edit bracket in @at_percentiles { at_percentiles.push(try bracket.finish()) }
  @prune(try @cutoff.finish())

  worst = @candidates.max_by(bad => bad.retained) else panic("there's at least one year")
  summary = Summary {
    total_retained: @total_retained,
    at_percentiles,
    worst_year: worst.year,
    worst_retained: worst.retained,
    layers: @layers,
    blame: [],
  }

  (summary, take @candidates)
}
