// Sums up one program's years as they come, in any order, and keeps only those that could matter.
import ./brackets { Bracket, is_at_rank }
import ./coverage { Program }
import ./events { Year }
import ./percentiles { Percent, is_percentile }
import ./plain { LayerUse, Outcome }
import ./plan { Plan }
import ./summary { BadYear, Figures }

// `cutoff` brackets the least that a worst year retains. `candidates` has years that reach its low
// end, in order, and is pruned when that rises or when it has grown to `prune_at`.
pub type Tally {
  total_retained: i128 = 0,
  layers: List<LayerUse>,
  at_percentiles: List<Bracket>,
  worst_count: Size,
  cutoff: Bracket,
  candidates: List<BadYear>,
  prune_at: Size = 0,
  pub readonly plan: ProofOnly<Plan>,
  // What's retained in each year so far.
  pub readonly amounts: ProofOnly<List<Int>> = proof_only([]),
}
  claim @total_retained == @amounts.sum()
  claim @at_percentiles.size == @plan.percentiles.size
  claim every i, bracket in @at_percentiles {
    bracket.amounts == @amounts and seeks(bracket, @plan.years, @plan.percentiles[i])
  }

  claim @worst_count == @plan.worst_count()
  claim @cutoff.amounts == @amounts,
    @cutoff.years == @plan.years,
    @cutoff.rank == @plan.years - @worst_count
  claim has_the_worst(@candidates, @amounts, @worst_count, @cutoff.low())
  claim every bad in @candidates { bad.retained >= @cutoff.low() }

spec fn seeks(bracket: Bracket, years: Year, percent: Percent) -> Bool {
  bracket.years == years and bracket.rank == years - 1 - percentiles.years_beyond(percent, years)
}

// Whether the candidates have the `count` largest of the amounts, of those that reach `least`.
spec fn has_the_worst(candidates: [BadYear], amounts: [Int], count: Int, least: Int) -> Bool {
  every limit: Int {
    if limit >= least {
      min(candidates.count(bad => bad.retained >= limit), count)
        == min(amounts.count(amount => amount >= limit), count)
    }
  }
}

pub fn Tally.new(program: Program, plan: Plan, reach: Size) -> Tally {
  claim result.plan == plan, result.amounts.is_empty()

  years = plan.years

  // A list that doubled as it grew would leave as much again behind it.
  var candidates = List<BadYear>()
  candidates.reserve(plan.worst_count() + plan.worst_count() / 4 + plan.batch_size())
  Tally {
    layers: program.layers.map(layer => plain.unused(layer)),
    at_percentiles: plan.percentiles.map(percent => {
      Bracket(years - 1 - percentiles.years_beyond(percent, years), years, reach)
    }),
    worst_count: plan.worst_count(),
    cutoff: Bracket(years - plan.worst_count(), years, reach),
    candidates,
    plan: proof_only(plan),
  }
}

// Drops the candidates that retain less than `least`, and the latest that tie with it if there are
// more than could be among the `count` worst.
fn prune(edit candidates: List<BadYear>, count: Size, least: Int) {
  spec all = old candidates
  spec above = all.count(bad => bad.retained > least)
  claim candidates.size == max(min(all.count(bad => bad.retained >= least), count), above)
  claim every bad in candidates { bad.retained >= least }
  claim every limit: Int {
    if limit > least {
      candidates.count(bad => bad.retained >= limit) == all.count(bad => bad.retained >= limit)
    }
  }

  most_ties = max(count - candidates.count(bad => bad.retained > least), 0)
  var kept: Size = 0, ties = 0
  for i in 0..candidates.size {
    invariant kept <= i, candidates.size == all.size, candidates[i..] == all[i..]
    invariant ties == all[..i].count(bad => bad.retained == least)
    invariant kept == all[..i].count(bad => bad.retained > least) + min(ties, most_ties)
    invariant every bad in candidates[..kept] { bad.retained >= least }
    invariant every limit: Int {
      if limit > least {
        candidates[..kept].count(bad => bad.retained >= limit)
          == all[..i].count(bad => bad.retained >= limit)
      }
    }

    bad = copy candidates[i]
    ties += Int(bad.retained == least)
    if bad.retained > least or (bad.retained == least and ties <= most_ties) {
      candidates[kept] = bad
      kept += 1
    }
  }

  candidates.truncate(kept)
}

// Adds the years that reach `least` and could be among the `count` worst, and keeps the candidates
// in order.
fn enlist(edit candidates: List<BadYear>, first: Year, amounts: [Int], count: Size, least: Int) {
  proved require every bad in candidates { bad.retained >= least }
  claim every bad in candidates { bad.retained >= least }
  claim min(candidates.size, count)
    == min((old candidates).size + amounts.count(amount => amount >= least), count)
  claim every limit: Int {
    if limit > least {
      candidates.count(bad => bad.retained >= limit)
        == (old candidates).count(bad => bad.retained >= limit)
          + amounts.count(amount => amount >= limit)
    }
  }

  place = candidates.partition_point(bad => bad.year < first)
  later = candidates.size - place

  // Of years that tie, the earliest count. So once there are enough earlier candidates, a year has
  // to beat `least`. Nearly every year can tie with it, if losses are rare or under a stop-loss.
  needed = if place < count { least } else { least + 1 }
  for i, retained in amounts {
    invariant candidates.size
      == (old candidates).size + amounts[..i].count(amount => amount >= needed)
    invariant every limit: Int {
      if limit > least {
        candidates.count(bad => bad.retained >= limit)
          == (old candidates).count(bad => bad.retained >= limit)
            + amounts[..i].count(amount => amount >= limit)
      }
    }

    if retained >= needed { candidates.push(BadYear { year: first + i, retained }) }
  }

  candidates[place..].rotate_left(later)
}

// Adds the outcome of some years that begin with `first`.
pub fn Tally.add(edit self, first: Year, outcome: Outcome) {
  claim @plan == old @plan, @amounts == old @amounts + outcome.retained

  @total_retained += outcome.retained.sum(amount => i128(amount))
  for i, layer in outcome.layers {
    @layers[i].paid += layer.paid
    @layers[i].years_cap_used_up += layer.years_cap_used_up
    @layers[i].years_deductible_used_up += layer.years_deductible_used_up
    for s, count in layer.years_sublimit_used_up { @layers[i].years_sublimit_used_up[s] += count }
  }

  for edit bracket in @at_percentiles { bracket.add(outcome.retained) }
  earlier_low = @cutoff.low()
  @cutoff.add(outcome.retained)
  @amounts = proof_only(@amounts + outcome.retained)

  if @cutoff.low() > earlier_low or @candidates.size >= @prune_at {
    prune(edit @candidates, @worst_count, @cutoff.low())
    @prune_at = @candidates.size + @candidates.size / 4
  }

  enlist(edit @candidates, first, outcome.retained, @worst_count, @cutoff.low())
}

proof fn cuts_off_the_worst(
  candidates: [BadYear],
  amounts: [Int],
  count: Int,
  low: Int,
  least: Int,
) {
  require Int.min_value() <= low <= least <= Int.max_value(), count > 0
  require has_the_worst(candidates, amounts, count, low),
    is_at_rank(amounts, amounts.size - count, least)
  claim amounts.count(amount => amount > least) < count <= amounts.count(amount => amount >= least)
  claim candidates.count(bad => bad.retained > least) < count
  claim candidates.count(bad => bad.retained >= least) >= count

  if least < Int.max_value() { same_count(candidates, amounts, count, low, least + 1) }
}

proof fn same_count(candidates: [BadYear], amounts: [Int], count: Int, low: Int, limit: Int) {
  require Int.min_value() <= low <= limit <= Int.max_value(),
    has_the_worst(candidates, amounts, count, low)
  claim min(candidates.count(bad => bad.retained >= limit), count)
    == min(amounts.count(amount => amount >= limit), count)
}

proof fn is_the_largest(worst: [BadYear], amounts: [Int], top: BadYear) {
  require worst.has(top), every bad in worst { bad.retained <= top.retained }
  require every amount in amounts { amount <= Int.max_value() }
  require has_the_worst(worst, amounts, worst.size, Int.min_value())
  claim amounts.has(top.retained), every amount in amounts { amount <= top.retained }

  same_count(worst, amounts, worst.size, Int.min_value(), top.retained)
  if top.retained < Int.max_value() {
    same_count(worst, amounts, worst.size, Int.min_value(), top.retained + 1)
  }
}

// Returns the figures and the worst years in order, or none if a bracket missed.
pub fn Tally.finish(take self) -> (Figures, List<BadYear>)? {
  // Each percentile is right, by the same rule as the plain study's.
  claim if result is some((figures, _)) {
    @amounts.size == @plan.years
      and figures.total_retained == @amounts.sum()
      and figures.at_percentiles.size == @plan.percentiles.size
      and every i, percent in @plan.percentiles {
        is_percentile(@amounts, percent, figures.at_percentiles[i])
      }
  }

  claim if result is some((figures, _)) {
    @amounts.has(figures.worst_retained)
      and every amount in @amounts { amount <= figures.worst_retained }
  }

  // The worst years have the largest amounts, so none that's worse is left out.
  claim if result is some((_, worst)) {
    worst.size == @plan.worst_count() and every limit: Int {
      worst.count(bad => bad.retained >= limit)
        == min(@amounts.count(amount => amount >= limit), worst.size)
    }
  }

  // The year that's named as the very worst is one of those, so it's checked along with them.
  claim if result is some((figures, worst)) {
    worst.has(BadYear { year: figures.worst_year, retained: figures.worst_retained })
  }

  // Every year with anything retained is counted, up to the number of worst years.
  claim if result is some((figures, _)) {
    figures.retaining_count == min(@amounts.count(amount => amount > 0), @plan.worst_count())
  }

  var at_percentiles = List<Int>()
  for i in 0..@at_percentiles.size {
    invariant at_percentiles.size == i, @at_percentiles.size == (old @at_percentiles).size

    at_percentiles.push(try @at_percentiles[i].finish())
  }

  least = try @cutoff.finish()
  proof cuts_off_the_worst(@candidates, @amounts, @worst_count, (old @cutoff).low(), least)
  prune(edit @candidates, @worst_count, least)

  worst = @candidates.max_by(bad => bad.retained) else panic("there's at least one year")
  proof is_the_largest(@candidates, @amounts, worst)
  proof same_count(@candidates, @amounts, @worst_count, Int.min_value(), 1)
  figures = Figures {
    total_retained: @total_retained,
    at_percentiles,
    worst_year: worst.year,
    worst_retained: worst.retained,
    retaining_count: @candidates.count(bad => bad.retained > 0),
    layers: @layers,
  }

  (figures, take @candidates)
}
