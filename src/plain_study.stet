// The plain study, which keeps every year of every program and then sorts them.
import parallel
import ./coverage { Program }
import ./events { Source, Year }
import ./percentiles { Ranking }
import ./plain { Outcome }
import ./plain_blame
import ./plan { Batch, Plan }
import ./summary { BadYear, Figures, Summary }

fn simulate(source: Source, programs: [Program], plan: Plan) -> List<Batch> {
  size = plan.batch_size()
  parallel.filled_by(plan.years.ceil_div(size), index => {
    first = index * size + 1
    count = min(size, plan.years - index * size)
    Batch { first, outcomes: plain.simulate(source, programs, first, count) }
  })
}

// Joins the batches' outcomes for one program.
fn join(batches: [Batch], position: Size, program: Program, years: Year) -> Outcome {
  var whole = Outcome { retained: [], layers: program.layers.map(layer => plain.unused(layer)) }
  whole.retained.reserve(years)
  for batch in batches {
    whole.retained.extend(batch.outcomes[position].retained)
    for i, layer in batch.outcomes[position].layers {
      whole.layers[i].paid += layer.paid
      whole.layers[i].years_cap_used_up += layer.years_cap_used_up
      whole.layers[i].years_deductible_used_up += layer.years_deductible_used_up
      for s, count in layer.years_sublimit_used_up {
        whole.layers[i].years_sublimit_used_up[s] += count
      }
    }
  }

  whole
}

// Returns the `count` years in which a program retains the most. Of years that tie for the last
// places, the earliest are taken, which is a fair sample since years are independent.
fn worst_years(batches: [Batch], position: Size, ranking: Ranking, count: Size) -> List<BadYear> {
  worst_amounts = ranking.amounts.last_items(count)
  cutoff = worst_amounts[0]
  var years = List<BadYear>(), ties_left = worst_amounts.count(amount => amount == cutoff)
  for batch in batches {
    for i, retained in batch.outcomes[position].retained {
      if retained < cutoff or (retained == cutoff and ties_left == 0) { continue }
      ties_left -= Int(retained == cutoff)
      years.push(BadYear { year: batch.first + i, retained })
    }
  }

  years
}

fn summarize(
  source: Source,
  batches: [Batch],
  position: Size,
  program: Program,
  plan: Plan,
) -> Summary {
  Outcome { retained, layers } = join(batches, position, program, plan.years)
  ranking = Ranking(retained)
  bad_years = worst_years(batches, position, ranking, plan.worst_count())
  worst = bad_years.max_by(bad => bad.retained) else panic("there's at least one year")
  figures = Figures {
    total_retained: ranking.amounts.sum(amount => i128(amount)),
    at_percentiles: plan.percentiles.map(percent => ranking.at(percent)),
    worst_year: worst.year,
    worst_retained: worst.retained,
    retaining_count: bad_years.count(bad => bad.retained > 0),
    layers,
  }

  Summary { figures, blame: plain_blame.assign(source, program, bad_years) }
}

pub fn run(source: Source, programs: [Program], plan: Plan) -> List<Summary> {
  batches = simulate(source, programs, plan)
  parallel.filled_by(programs.size, p => summarize(source, batches, p, programs[p], plan))
}
