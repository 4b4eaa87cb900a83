// Simulates all the years on every core, and sums up each program.
import parallel
import ./blame { BadYear, Blame }
import ./coverage { Program }
import ./events { Source, Year }
import ./lanes { Lanes }
import ./model { Model }
import ./percentiles { Percent, Ranking }
import ./plain { LayerUse, Outcome }
import ./shared_blame

pub data Plan {
  years: Year,
  seed: u64,
  percentiles: List<Percent>,
  worst_beyond: Percent = 99.9,
  is_plain: Bool = false,
}

// How many years count as the worst. A short run still shows its one worst year.
pub fn Plan.worst_count(self) -> Size { max(percentiles.years_beyond(@worst_beyond, @years), 1) }

pub data Summary {
  total_retained: i128,
  at_percentiles: List<Int>,  // What's retained in a year, at each of the plan's percentiles.
  worst_year: Year,
  worst_retained: Int,
  layers: List<LayerUse>,
  blame: List<Blame>,  // For each kind of loss, over the worst years.
}

// A run of years that one core simulates, with an outcome for each program.
data Batch { first: Year, outcomes: List<Outcome> }

// Batches are small enough to stay in a core's cache, and to give every core some of a short run.
// Their size has no effect on the results.
fn simulate(source: Source, programs: [Program], plan: Plan) -> List<Batch> {
  size = min(plan.years.ceil_div(64).round_up(16), 4096)
  fast = Lanes(source, programs)
  parallel.filled_by(plan.years.ceil_div(size), index => {
    first = index * size + 1
    count = min(size, plan.years - index * size)
    outcomes = if plan.is_plain {
      plain.simulate(source, programs, first, count)
    } else {
      fast.simulate(first, count)
    }

    Batch { first, outcomes }
  })
}

// Joins the batches' outcomes for one program.
fn join(batches: [Batch], position: Size, program: Program, years: Year) -> Outcome {
  var whole = Outcome { retained: [], layers: List.filled(program.layers.size, LayerUse {}) }
  whole.retained.reserve(years)
  for batch in batches {
    whole.retained.extend(batch.outcomes[position].retained)
    for i, layer in batch.outcomes[position].layers {
      whole.layers[i].paid += layer.paid
      whole.layers[i].years_used_up += layer.years_used_up
    }
  }

  whole
}

// Returns the `count` years in which a program retains the most. Of years that tie for the last
// places, the earliest are taken, which is a fair sample since years are independent.
fn worst_years(batches: [Batch], position: Size, ranking: Ranking, count: Size) -> List<BadYear> {
  worst_amounts = ranking.amounts.last_items(count)
  cutoff = worst_amounts[0]
  var years = List<BadYear>(), ties_left = worst_amounts.count(amount => amount == cutoff)
  for batch in batches {
    for i, retained in batch.outcomes[position].retained {
      if retained < cutoff or (retained == cutoff and ties_left == 0) { continue }
      ties_left -= Int(retained == cutoff)
      years.push(BadYear { year: batch.first + i, retained })
    }
  }

  years
}

// Returns a summary with no blame yet, and the years to blame.
fn summarize(
  batches: [Batch],
  position: Size,
  program: Program,
  plan: Plan,
) -> (Summary, List<BadYear>) {
  Outcome { retained, layers } = join(batches, position, program, plan.years)
  ranking = Ranking(retained)
  bad_years = worst_years(batches, position, ranking, plan.worst_count())
  worst = bad_years.max_by(bad => bad.retained) else panic("there's at least one year")
  summary = Summary {
    total_retained: ranking.amounts.sum(amount => i128(amount)),
    at_percentiles: plan.percentiles.map(percent => ranking.at(percent)),
    worst_year: worst.year,
    worst_retained: worst.retained,
    layers,
    blame: [],
  }

  (summary, bad_years)
}

// Returns a summary for each of the model's programs.
pub fn run(bank: Model, plan: Plan) -> List<Summary> {
  source = Source(bank, plan.seed)
  programs = bank.programs
  batches = simulate(source, programs, plan)
  found = parallel.filled_by(programs.size, p => summarize(batches, p, programs[p], plan))
  worst = found.map(((_, years)) => years)
  blames = if plan.is_plain {
    List.filled_by(programs.size, p => blame.assign(source, programs[p], worst[p]))
  } else {
    shared_blame.assign(source, programs, worst)
  }

  List.filled_by(programs.size, p => Summary { ..found[p].0, blame: blames[p] })
}
