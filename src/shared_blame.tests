import sim
import tasks
import ./coverage { Sublimit }
import ./model { Model }
import ./samples { any_large_model, any_model, bank, small }
import ./plain

// Takes the chosen ones of a program's first years for its worst. The cutoff is as low as the
// others allow.
fn years_of(source: Source, program: Program, count: Size, is_chosen: fn(Size) -> Bool) -> Worst {
  var years = List<BadYear>(), cutoff = 0
  for i, retained in plain.simulate(source, [program], 1, count)[0].retained {
    if is_chosen(i) {
      years.push(BadYear { year: i + 1, retained })
    } else {
      cutoff = max(cutoff, retained)
    }
  }

  Worst { years, cutoff }
}

fn expect_plain_blame(given: Model, seed: u64, count: Size, is_chosen: fn(Size, Size) -> Bool) {
  source = Source(given, seed)
  programs = given.programs
  worst =
    List.filled_by(programs.size, p => years_of(source, programs[p], count, i => is_chosen(p, i)))
  for p, totals in assign(source, programs, worst) {
    expect totals == plain_blame.assign(source, programs[p], worst[p].years)
  }
}

test "programs that share some of their worst years are blamed as if they were alone" {
  expect_plain_blame(each(small(), bank()), 3, each(0, 1, 70), (p, i) => i % (p + 2) == 0)
}

test "generated models are blamed as they are plainly" (seed: u64) {
  expect_plain_blame(any_model(), seed, Sim.below(40), (_, _) => sim.one_of([true, false]))
}

test "large generated models are blamed as they are plainly" (seed: u64) {
  set_time_limit(120s)

  expect_plain_blame(any_large_model(), seed, 3, (_, _) => sim.one_of([true, false]))
}

// Whether the blame stops, if the insured program's worst years are said to be these. Year 3 is the
// worst without insurance. It has $37 of losses, of which the insured bank retains $18.
fn is_stopped(insured: Worst) -> Bool {
  sim.allow_panics(1)
  uninsured = Worst { years: [BadYear { year: 3, retained: 37 }], cutoff: 37 }
  _ = tasks.isolated(() => assign(Source(small(), 7), small().programs, [
    uninsured,
    insured,
  ])) catch _ {
    return true
  }

  false
}

test "a worst year with the wrong total stops the run" {
  retained = each(17, 18, 19)
  expect is_stopped(Worst { years: [BadYear { year: 3, retained }], cutoff: 0 }) == (retained != 18)
}

test "a bad year that was left out of a program's worst stops the run" {
  expect is_stopped(Worst { years: [], cutoff: 17 })
  expect not is_stopped(Worst { years: [], cutoff: 18 })
}

test "a worst year that's listed twice stops the run" {
  sim.allow_panics(1)
  second: Int = each(3, 4)
  years: List<BadYear> = [BadYear { year: 3, retained: 18 }, BadYear { year: second, retained: 18 }]
  expect (tasks.isolated(() => Worst { years, cutoff: 18 }) succeeds) == (second != 3)
}

test "a program with a sublimit is blamed as it is plainly" {
  var given = small()
  edit low = given.programs[1].layers[0]
  low.sublimits = [Sublimit { name: "suits", yearly_cap: 10 }]
  low.sublimit_by_cause = [none, 0]
  expect_plain_blame(given, 3, 70, (_, i) => i % 2 == 0)
}
