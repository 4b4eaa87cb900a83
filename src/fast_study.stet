// The fast study, which the default report uses. It runs the lanes on every core, tallies the years
// as they come, and audits some of them against a plain run.
import cores
import parallel
import ./brackets { usual_reach }
import ./coverage { Program }
import ./events { Source, Year }
import ./lanes { Lanes }
import ./plain { Outcome }
import ./plan { Batch, Plan }
import ./rows { width }
import ./shared_blame { Worst }
import ./summary { Figures, Summary }
import ./tally { Tally }

// Some years to simulate, and whether to check them against a plain run.
data Job { first: Year, count: Size, is_audited: Bool }

// A run begins with an audited row of years, and has another after about this many more. A plain
// year can take 300 times as long as a lane's, so that adds up to 1% to the time.
const audit_interval = 1 << 19

// How many years have been handed out, and a tally for each program of those that have come back.
data Agenda { started: Size = 0, next_audit: Size = 0, tallies: List<Tally> }

fn Agenda.next(edit self, plan: Plan) -> Job? {
  // Each job begins where the one before it ended, and they stop only at the last year.
  claim (result is none) == (old @started == plan.years)
  claim if result is some(job) {
    job.first == old @started + 1
      and @started == old @started + job.count
      and old @started < @started <= plan.years
  }

  if @started == plan.years { return none }
  is_audited = @started >= @next_audit
  if is_audited { @next_audit += audit_interval }
  count = min(if is_audited { width } else { plan.batch_size() }, plan.years - @started)
  job = Job { first: @started + 1, count, is_audited }
  @started += count
  job
}

// Stops the run unless these are the plain run's outcomes, for every year and every layer.
fn audit(source: Source, programs: [Program], job: Job, outcomes: [Outcome]) {
  if outcomes != plain.simulate(source, programs, job.first, job.count) {
    panic("the years from {job.first} differ from a plain run")
  }
}

fn Job.run(self, fast: Lanes) -> Batch {
  outcomes = fast.simulate(@first, @count)
  if @is_audited { audit(fast.source, fast.programs, self, outcomes) }
  Batch { first: @first, outcomes }
}

// Each batch is tallied as it's finished, and then dropped. Their order has no effect on the
// results.
fn tally_years(fast: Lanes, plan: Plan, reach: Size) -> List<Tally> {
  finished = parallel.work_through(
    Agenda { tallies: fast.programs.map(program => Tally(program, plan, reach)) },
    at_once: cores.count(),
    next: (edit agenda) => agenda.next(plan),
    run: job => job.run(fast),
    finish: (edit agenda, take batch) => {
      for p, outcome in batch.outcomes { agenda.tallies[p].add(batch.first, outcome) }
    },
  )

  finished.tallies
}

// `reach` is how wide the brackets are. If one misses, the years are run again with wider ones.
pub fn run(
  source: Source,
  programs: [Program],
  plan: Plan,
  reach: Size = usual_reach,
) -> List<Summary> {
  fast = Lanes(source, programs)
  var figures = List<Figures>(), worst = List<Worst>()
  for tally in take tally_years(fast, plan, reach) {
    (own, bad_years) = tally.finish() else return run(source, programs, plan, 4 * reach + 1)
    figures.push(own)
    cutoff = bad_years.min_by(bad => bad.retained)?.retained else panic("there's a worst year")
    worst.push(Worst { years: bad_years, cutoff })
  }

  // Ordinary years seldom reach the top layers, so each program's very worst is audited too.
  for year in Set.of(figures.map(own => own.worst_year)) {
    _ = Job { first: year, count: 1, is_audited: true }.run(fast)
  }

  blame = shared_blame.assign(source, programs, worst)
  List.filled_by(programs.size, p => Summary { figures: figures[p], blame: blame[p] })
}
