// Simulates all the years on every core, and sums up each program.
import cores
import parallel
import ./blame { Blame }
import ./brackets { usual_reach }
import ./coverage { Program }
import ./events { Source, Year }
import ./lanes { Lanes }
import ./model { Model }
import ./percentiles { Percent }
import ./plain { LayerUse, Outcome }
import ./plain_study
import ./rows { width }
import ./shared_blame { Worst }
import ./tally { Tally }

pub data Plan {
  years: Year,
  seed: u64,
  percentiles: List<Percent>,
  worst_beyond: Percent = 99.9,
  is_plain: Bool = false,
}

// How many years count as the worst. A short run still shows its one worst year.
pub fn Plan.worst_count(self) -> Size {
  claim result == max(@years * (100_000_000 - @worst_beyond.units) / 100_000_000, 1)

  max(percentiles.years_beyond(@worst_beyond, @years), 1)
}

pub data Summary {
  total_retained: i128,
  at_percentiles: List<Int>,  // What's retained in a year, at each of the plan's percentiles.
  worst_year: Year,
  worst_retained: Int,
  retaining_count: Size,  // How many of the worst years have anything retained.
  layers: List<LayerUse>,
  blame: List<Blame>,  // For each kind of loss, over the worst years.
}

// A run of years that one core simulates, with an outcome for each program.
pub data Batch { first: Year, outcomes: List<Outcome> }

// Batches are small enough to stay in a core's cache, and to give every core some of a short run.
// Their size has no effect on the results.
pub fn Plan.batch_size(self) -> Size { min(@years.ceil_div(64).round_up(16), 1024) }

// Some years to simulate, and whether to check them against a plain run.
data Job { first: Year, count: Size, is_audited: Bool }

// A run begins with an audited row of years, and has another after about this many more. A plain
// year can take 300 times as long as a lane's, so that adds up to 1% to the time.
const audit_interval = 1 << 19

// How many years have been handed out, and a tally for each program of those that have come back.
data Agenda { started: Size = 0, next_audit: Size = 0, tallies: List<Tally> }

fn Agenda.next(edit self, plan: Plan) -> Job? {
  // Each job begins where the one before it ended, and they stop only at the last year.
  claim (result is none) == (old @started == plan.years)
  claim if result is some(job) {
    job.first == old @started + 1
      and @started == old @started + job.count
      and old @started < @started <= plan.years
  }

  if @started == plan.years { return none }
  is_audited = @started >= @next_audit
  if is_audited { @next_audit += audit_interval }
  count = min(if is_audited { width } else { plan.batch_size() }, plan.years - @started)
  job = Job { first: @started + 1, count, is_audited }
  @started += count
  job
}

// Stops the run unless these are the plain run's outcomes, for every year and every layer.
fn audit(source: Source, programs: [Program], job: Job, outcomes: [Outcome]) {
  if outcomes != plain.simulate(source, programs, job.first, job.count) {
    panic("the years from {job.first} differ from a plain run")
  }
}

fn Job.run(self, fast: Lanes) -> Batch {
  outcomes = fast.simulate(@first, @count)
  if @is_audited { audit(fast.source, fast.programs, self, outcomes) }
  Batch { first: @first, outcomes }
}

// Each batch is tallied as it's finished, and then dropped. Their order has no effect on the
// results.
fn tally_years(fast: Lanes, plan: Plan, reach: Size) -> List<Tally> {
  finished = parallel.work_through(
    Agenda { tallies: fast.programs.map(program => Tally(program, plan, reach)) },
    at_once: cores.count(),
    next: (edit agenda) => agenda.next(plan),
    run: job => job.run(fast),
    finish: (edit agenda, take batch) => {
      for p, outcome in batch.outcomes { agenda.tallies[p].add(batch.first, outcome) }
    },
  )

  finished.tallies
}

// `reach` is how wide the brackets are. If one misses, the years are run again with wider ones.
fn run_fast(source: Source, programs: [Program], plan: Plan, reach: Size) -> List<Summary> {
  fast = Lanes(source, programs)
  var summaries = List<Summary>(), worst = List<Worst>()
  for tally in take tally_years(fast, plan, reach) {
    (summary, bad_years) =
      tally.finish() else return run_fast(source, programs, plan, 4 * reach + 1)
    summaries.push(summary)
    cutoff = bad_years.min_by(bad => bad.retained)?.retained else panic("there's a worst year")
    worst.push(Worst { years: bad_years, cutoff })
  }

  // Ordinary years seldom reach the top layers, so each program's very worst is audited too.
  for year in Set.of(summaries.map(summary => summary.worst_year)) {
    _ = Job { first: year, count: 1, is_audited: true }.run(fast)
  }

  for p, totals in shared_blame.assign(source, programs, worst) { summaries[p].blame = totals }
  summaries
}

// Returns a summary for each of the model's programs.
pub fn run(bank: Model, plan: Plan) -> List<Summary> {
  source = Source(bank, plan.seed)
  if plan.is_plain {
    plain_study.run(source, bank.programs, plan)
  } else {
    run_fast(source, bank.programs, plan, usual_reach)
  }
}
