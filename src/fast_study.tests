import sim
import tasks
import ./percentiles { Percent }
import ./plain_study
import ./samples { any_model, small }

// With no reach at all, the brackets nearly always miss, and the years are run again.
test "generated models give the plain study's summaries, however narrow the brackets" (seed: u64) {
  given = any_model()
  choices: List<Percent> = [50, 75, 99, 99.999999]
  plan = Plan {
    years: 1 + Sim.below(100),
    seed,
    percentiles: List.filled_by(Sim.below(3), _ => sim.one_of(choices)),
    worst_beyond: sim.one_of(choices),
  }

  source = Source(given, seed)
  expect run(source, given.programs, plan, sim.one_of([0, 1, usual_reach]))
    == plain_study.run(source, given.programs, plan)
}

test "a long run has a row of audited years at its start, and in every half million" {
  plan = Plan { years: 2_000_000, seed: 1, percentiles: [] }
  var agenda = Agenda { tallies: [] }, audited = List<(Int, Int)>()
  while agenda.next(plan) is some(job) {
    if job.is_audited { audited.push((job.first, job.count)) }
  }

  expect audited == [(1, 16), (524_305, 16), (1_048_609, 16), (1_572_913, 16)]
}

type Slip = nothing | wrong_year | wrong_layer | wrong_cap

test "an audit stops the run for any slip, even one that leaves the totals alone" {
  sim.allow_panics(1)
  (source, programs) = (Source(small(), 1), small().programs)
  var outcomes = plain.simulate(source, programs, 5, 16)
  edit insured = outcomes[1]
  slip = each(Slip.all)
  match slip {
    :nothing => {}
    :wrong_year => insured.retained.reverse()
    :wrong_layer => {
      insured.layers[0].paid -= 1
      insured.layers[1].paid += 1
    }
    :wrong_cap => insured.layers[1].years_cap_used_up += 1
  }

  job = Job { first: 5, count: 16, is_audited: true }
  expect (tasks.isolated(() => audit(source, programs, job, outcomes)) succeeds)
    == (slip is :nothing)
}
