import ./samples { small }

test "each kind is blamed for its own losses, and a year for its largest kind" (seed: u64) {
  source = Source(small(), seed)
  program = small().programs[1]
  var years = List<BadYear>(), expected = [Blame {}; 2]
  for year in 1..=100 {
    var coverage = Coverage(program), kept = [0; 2]
    for event in source.events(year) {
      retained = coverage.settle(event.cause, event.loss)
      kept[event.cause] += retained
      expected[event.cause].losses += event.loss
      expected[event.cause].retained += retained
    }

    if kept[1] > kept[0] { expected[1].years_led += 1 }
    if kept[0] >= kept[1] and kept[0] > 0 { expected[0].years_led += 1 }
    years.push(BadYear { year, retained: kept[0] + kept[1] })
  }

  expect assign(source, program, years) == expected
}
