import sim
import ./model { Model }
import ./samples { any_model, bank, small }
import ./plain

// Returns the chosen ones of a program's first years, with what it retains in each.
fn years_of(
  source: Source,
  program: Program,
  count: Size,
  is_chosen: fn(Size) -> Bool,
) -> List<BadYear> {
  var years = List<BadYear>()
  for i, retained in plain.simulate(source, [program], 1, count)[0].retained {
    if is_chosen(i) { years.push(BadYear { year: i + 1, retained }) }
  }

  years
}

fn expect_plain_blame(given: Model, seed: u64, count: Size, is_chosen: fn(Size, Size) -> Bool) {
  source = Source(given, seed)
  programs = given.programs
  worst =
    List.filled_by(programs.size, p => years_of(source, programs[p], count, i => is_chosen(p, i)))
  for p, totals in assign(source, programs, worst) {
    expect totals == blame.assign(source, programs[p], worst[p])
  }
}

test "programs that share some of their worst years are blamed as if they were alone" {
  expect_plain_blame(each(small(), bank()), 3, each(0, 1, 70), (p, i) => i % (p + 2) == 0)
}

test "generated models are blamed as they are plainly" (seed: u64) {
  expect_plain_blame(any_model(), seed, Sim.below(40), (_, _) => sim.one_of([true, false]))
}
