// Simulates all the years on every core, and sums up each program.
import cores
import parallel
import ./blame { Blame }
import ./brackets { usual_reach }
import ./coverage { Program }
import ./events { Source, Year }
import ./lanes { Lanes }
import ./model { Model }
import ./percentiles { Percent }
import ./plain { LayerUse, Outcome }
import ./plain_study
import ./shared_blame { Worst }
import ./tally { Tally }

pub data Plan {
  years: Year,
  seed: u64,
  percentiles: List<Percent>,
  worst_beyond: Percent = 99.9,
  is_plain: Bool = false,
}

// How many years count as the worst. A short run still shows its one worst year.
pub fn Plan.worst_count(self) -> Size { max(percentiles.years_beyond(@worst_beyond, @years), 1) }

pub data Summary {
  total_retained: i128,
  at_percentiles: List<Int>,  // What's retained in a year, at each of the plan's percentiles.
  worst_year: Year,
  worst_retained: Int,
  layers: List<LayerUse>,
  blame: List<Blame>,  // For each kind of loss, over the worst years.
}

// A run of years that one core simulates, with an outcome for each program.
pub data Batch { first: Year, outcomes: List<Outcome> }

// Batches are small enough to stay in a core's cache, and to give every core some of a short run.
// Their size has no effect on the results.
pub fn Plan.batch_size(self) -> Size { min(@years.ceil_div(64).round_up(16), 1024) }

// How many years have been handed out, and a tally for each program of those that have come back.
data Agenda { started: Size = 0, tallies: List<Tally> }

fn Agenda.next(edit self, plan: Plan) -> (Year, Size)? {
  if @started == plan.years { return none }
  first = @started + 1
  count = min(plan.batch_size(), plan.years - @started)
  @started += count
  (first, count)
}

// Each batch is tallied as it's finished, and then dropped. Their order has no effect on the
// results.
fn tally_years(source: Source, programs: [Program], plan: Plan, reach: Size) -> List<Tally> {
  fast = Lanes(source, programs)
  finished = parallel.work_through(
    Agenda { tallies: programs.map(program => Tally(program, plan, reach)) },
    at_once: cores.count(),
    next: (edit agenda) => agenda.next(plan),
    run: ((first, count)) => Batch { first, outcomes: fast.simulate(first, count) },
    finish: (edit agenda, take batch) => {
      for p, outcome in batch.outcomes { agenda.tallies[p].add(batch.first, outcome) }
    },
  )

  finished.tallies
}

// `reach` is how wide the brackets are. If one misses, the years are run again with wider ones.
fn run_fast(source: Source, programs: [Program], plan: Plan, reach: Size) -> List<Summary> {
  var summaries = List<Summary>(), worst = List<Worst>()
  for tally in take tally_years(source, programs, plan, reach) {
    (summary, bad_years) =
      tally.finish() else return run_fast(source, programs, plan, 4 * reach + 1)
    summaries.push(summary)
    cutoff = bad_years.min_by(bad => bad.retained)?.retained else panic("there's a worst year")
    worst.push(Worst { years: bad_years, cutoff })
  }

  for p, totals in shared_blame.assign(source, programs, worst) { summaries[p].blame = totals }
  summaries
}

// Returns a summary for each of the model's programs.
pub fn run(bank: Model, plan: Plan) -> List<Summary> {
  source = Source(bank, plan.seed)
  if plan.is_plain {
    plain_study.run(source, bank.programs, plan)
  } else {
    run_fast(source, bank.programs, plan, usual_reach)
  }
}
