import ./events { Year }
import ./plain
import ./plain_blame
import ./samples { small }
import ./summary { BadYear }

test "a study in batches sums up one plain run of all its years" {
  years: Year = each(1, 15, 16, 17, 1024, 1025, 3000)
  bank = small()
  outcomes = plain.simulate(Source(bank, 5), bank.programs, 1, years)
  plan = Plan {
    years,
    seed: 5,
    percentiles: [50, 99],
    worst_beyond: 50,
    is_plain: each(false, true),
  }

  for p, summary in run(bank, plan) {
    figures = summary.figures
    retained = outcomes[p].retained
    rising = retained.sorted()
    expect figures.total_retained == retained.sum()
    expect figures.at_percentiles
      == [rising[years.ceil_div(2) - 1], rising[(years * 99).ceil_div(100) - 1]]
    expect figures.worst_retained == retained.max()
    expect figures.worst_year - 1 == retained.find(figures.worst_retained)
    expect figures.layers == outcomes[p].layers

    // Small amounts tie often, and a stable sort keeps the earliest years first.
    worst_first = List
      .filled_by(years, i => BadYear { year: i + 1, retained: retained[i] })
      .sorted_by(bad => -bad.retained)
    worst = worst_first[..max(years / 2, 1)]
    expect summary.blame == plain_blame.assign(Source(bank, 5), bank.programs[p], worst)
  }
}

// With losses of one size, the answers come straight from the Poisson table.
test "a study agrees with a model that can be solved by hand" {
  bank = model.parse(concat([
    `{"losses": [{"name": "a", "per_year": 2, "median": 100, "one_in_100": 100, "largest": 100}],`,
    ` "programs": [{"name": "A", "layers":`,
    `   [{"name": "only", "deductible": 10, "event_limit": 80, "yearly_cap": 200}]}]}`,
  ]))

  summaries = run(bank, Plan { years: 40_000, seed: 1, percentiles: [50, 90, 99] })
  expect summaries[0].figures.at_percentiles == [200, 400, 600]
  expect summaries[1].figures.at_percentiles == [40, 200, 400]

  // The third loss uses up the cap, in 32.33% of years. The margin is four standard deviations.
  expect (summaries[1].figures.layers[0].years_cap_used_up - 12_933).abs() < 375
}
