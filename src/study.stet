// Simulates all the years on every core, and sums up each program.
import parallel
import ./coverage { Program }
import ./events { Source, Year }
import ./model { Model }
import ./percentiles { Percent, Ranking }
import ./plain { LayerUse, Outcome }

pub data Plan { years: Year, seed: u64, percentiles: List<Percent> }

pub data Summary {
  total_retained: i128,
  at_percentiles: List<Int>,  // What's retained in a year, at each of the plan's percentiles.
  worst_year: Year,
  worst_retained: Int,
  layers: List<LayerUse>,
}

// A run of years that one core simulates, with an outcome for each program.
data Batch { first: Year, outcomes: List<Outcome> }

// Batches are small enough to stay in a core's cache, and to give every core some of a short run.
// Their size has no effect on the results.
fn simulate(source: Source, programs: [Program], plan: Plan) -> List<Batch> {
  size = min(plan.years.ceil_div(64).round_up(16), 4096)
  parallel.filled_by(plan.years.ceil_div(size), index => {
    first = index * size + 1
    count = min(size, plan.years - index * size)
    Batch { first, outcomes: plain.simulate(source, programs, first, count) }
  })
}

// Joins the batches' outcomes for one program.
fn join(batches: [Batch], position: Size, program: Program, years: Year) -> Outcome {
  var whole = Outcome { retained: [], layers: List.filled(program.layers.size, LayerUse {}) }
  whole.retained.reserve(years)
  for batch in batches {
    whole.retained.extend(batch.outcomes[position].retained)
    for i, layer in batch.outcomes[position].layers {
      whole.layers[i].paid += layer.paid
      whole.layers[i].years_used_up += layer.years_used_up
    }
  }

  whole
}

fn summarize(batches: [Batch], position: Size, program: Program, plan: Plan) -> Summary {
  Outcome { retained, layers } = join(batches, position, program, plan.years)
  worst = retained.find_max_by(amount => amount) else panic("there's at least one year")
  ranking = Ranking(retained)
  Summary {
    total_retained: ranking.amounts.sum(amount => i128(amount)),
    at_percentiles: plan.percentiles.map(percent => ranking.at(percent)),
    worst_year: worst + 1,
    worst_retained: ranking.amounts[plan.years - 1],
    layers,
  }
}

// Returns a summary for each of the model's programs.
pub fn run(bank: Model, plan: Plan) -> List<Summary> {
  source = Source(bank, plan.seed)
  batches = simulate(source, bank.programs, plan)
  parallel.filled_by(bank.programs.size, p => summarize(batches, p, bank.programs[p], plan))
}
