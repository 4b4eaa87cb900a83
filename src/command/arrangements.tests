// Layers give the same answers however the lanes arrange them. src/lanes.tests generates more.
import server/scenarios
import ./harness { model_of, oploss, printed }

test "sublimits hold in stacked, overlapping and mixed layers, with losses in the billions"
    with scenarios {
  source = `
    {"losses": [
      {"name": "errors", "per_year": 300, "median": 20000, "one_in_100": 2000000,
        "largest": 50000000},
      {"name": "outages", "per_year": 4, "median": 100000000, "one_in_100": 3000000000,
        "largest": 20000000000},
      {"name": "lawsuits", "per_year": 2, "median": 300000000, "one_in_100": 9000000000,
        "largest": 90000000000}
    ], "programs": [
      {"name": "Stacked", "layers": [
        {"name": "low", "deductible": 1000000, "event_limit": 99000000, "yearly_cap": 400000000,
          "sublimits": [{"name": "slips", "losses": ["errors"], "yearly_cap": 3000000}]},
        {"name": "high", "deductible": 100000000, "event_limit": 5000000000,
          "yearly_cap": 6000000000, "yearly_deductible": 200000000, "percent_paid": 80}
      ]},
      {"name": "Overlapping", "layers": [
        {"name": "low", "deductible": 1000000, "event_limit": 1000000000, "yearly_cap": 3000000000,
          "sublimits": [{"name": "cyber", "losses": ["outages"], "yearly_cap": 1000000000}]},
        {"name": "high", "deductible": 500000000, "event_limit": 5000000000,
          "yearly_cap": 5000000000, "percent_paid": 62.5,
          "sublimits": [{"name": "legal", "losses": ["lawsuits"], "yearly_cap": 2000000000}]}
      ]},
      {"name": "Mixed", "layers": [
        {"name": "low", "deductible": 1000000, "event_limit": 1000000000, "yearly_cap": 2000000000,
          "excludes": ["lawsuits"], "yearly_deductible": 50000000},
        {"name": "high", "deductible": 2000000, "event_limit": 5000000000,
          "yearly_cap": 7000000000, "excludes": ["errors"],
          "sublimits": [{"name": "cyber", "losses": ["outages"], "yearly_cap": 500000000}]}
      ]}
    ]}
    `

  stdout = """
    500 years simulated with seed 1. Amounts are in dollars.

    An average year             No insurance         Stacked     Overlapping           Mixed
      Losses                   2,832,035,659   2,832,035,659   2,832,035,659   2,832,035,659
      Insured                              0   1,787,492,802   1,928,417,412   2,273,869,528
      Retained                 2,832,035,659   1,044,542,857     903,618,247     558,166,131
      Premiums                             0               0               0               0
      Retained plus premiums   2,832,035,659   1,044,542,857     903,618,247     558,166,131

    Retained in a bad year      No insurance         Stacked     Overlapping           Mixed
      80% (1 in 5)             4,066,603,132   1,071,388,387   1,106,690,114     149,523,624
      Worst simulated         21,793,739,185  16,593,739,185  17,760,210,149  15,062,210,149
        in year                          265             265             161             161

    No insurance: its worst 100 years (beyond 80%)
      Kind of loss   Average loss       Retained    Share  Years as the largest
      lawsuits      4,977,989,520  4,977,989,520   66.32%                    62
      outages       2,487,106,896  2,487,106,896   33.13%                    38
      errors           41,397,804     41,397,804    0.55%                     0
      All           7,506,494,220  7,506,494,220  100.00%                   100

    Stacked: its layers
      Layer  Premium   Average paid  Years with cap used up
      low          0    341,428,313            280 (56.00%)
      high         0  1,446,064,489              29 (5.80%)

    Stacked: its yearly deductibles and sublimits
      Term                          Amount  Years used up
      low: slips sublimit        3,000,000   408 (81.60%)
      high: yearly deductible  200,000,000   447 (89.40%)

    Stacked: its worst 100 years (beyond 80%)
      Kind of loss   Average loss       Retained    Share  Years as the largest
      lawsuits      4,962,553,496  2,248,873,200   70.65%                    59
      outages       2,449,320,029    895,876,176   28.14%                    41
      errors           41,070,452     38,567,161    1.21%                     0
      All           7,452,943,977  3,183,316,537  100.00%                   100

    Overlapping: its layers
      Layer  Premium   Average paid  Years with cap used up
      low          0  1,474,556,050              32 (6.40%)
      high         0    453,861,363               8 (1.60%)

    Overlapping: its yearly deductibles and sublimits
      Term                         Amount  Years used up
      low: cyber sublimit   1,000,000,000   188 (37.60%)
      high: legal sublimit  2,000,000,000    61 (12.20%)

    Overlapping: its worst 100 years (beyond 80%)
      Kind of loss   Average loss       Retained    Share  Years as the largest
      lawsuits      4,676,279,524  2,537,647,845   69.93%                    50
      outages       2,638,890,471  1,061,841,036   29.26%                    50
      errors           43,327,452     29,535,180    0.81%                     0
      All           7,358,497,447  3,629,024,060  100.00%                   100

    Mixed: its layers
      Layer  Premium   Average paid  Years with cap used up
      low          0    806,764,656              43 (8.60%)
      high         0  1,467,104,872              11 (2.20%)

    Mixed: its yearly deductibles and sublimits
      Term                         Amount  Years used up
      low: yearly deductible   50,000,000   477 (95.40%)
      high: cyber sublimit    500,000,000    80 (16.00%)

    Mixed: its worst 100 years (beyond 80%)
      Kind of loss   Average loss       Retained    Share  Years as the largest
      lawsuits      3,700,470,405  1,249,826,250   50.95%                    26
      outages       2,994,695,366  1,170,939,141   47.73%                    74
      errors           41,897,876     32,416,874    1.32%                     0
      All           6,737,063,648  2,453,182,265  100.00%                   100

    """

  expect oploss(source, "report model.json --years 500 --worst 80 -p 80") == printed(stdout)
}

// Layer `i` covers the kinds that are the binary digits of `i + 1`. Every third layer overlaps the
// next, and every second has a sublimit for its first kind.
fn numbered_layer(i: Int) -> Text {
  kinds = List.filled_by(6, kind => kind)
  excludes = kinds.filter(kind => ((i + 1) >> kind) & 1 == 0).map(kind => "\"k{kind}\"").join(", ")
  first = (i + 1).trailing_zeros()
  sublimit = "\{\"name\": \"part\", \"losses\": [\"k{first}\"], \"yearly_cap\": 150}"
  "\{\"name\": \"l{i}\", \"deductible\": {100 * i}, \"yearly_cap\": 350, "
    + "\"event_limit\": {if i % 3 == 0 { 130 } else { 100 }}, \"excludes\": [{excludes}], "
    + "\"sublimits\": [{if i % 2 == 1 { sublimit } else { "" }}]}"
}

test "sublimits hold in a program with more than 32 different lists of exclusions" with scenarios {
  losses = List.filled_by(6, kind => {
    "\{\"name\": \"k{kind}\", \"per_year\": 2, \"median\": {500 * (kind + 1)}, "
      + `"one_in_100": 9000, "largest": 20000}`
  })

  layers = List.filled_by(40, i => numbered_layer(i))
  source = model_of(losses.join(", "), `{"name": "Many", "layers": [` + layers.join(", ") + "]}")
  stdout = """
    Figure,No insurance,Many
    Average losses,26783,26783
    Average insured,0,7469
    Average retained,26783,19314
    Premiums,0,0
    Average retained plus premiums,26783,19314
    Retained at 90%,39930,30310
    Worst simulated,69145,57826

    """

  expect oploss(source, "report model.json --csv --years 1000 -p 90") == printed(stdout)
}
