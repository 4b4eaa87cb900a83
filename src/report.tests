import csv as reader
import ./coverage { Sublimit }
import ./events { Source }
import ./samples { small }
import ./study

const insured_figures = Figures {
  total_retained: 4_401_600,
  at_percentiles: [2900, 8865],
  worst_year: 1234,
  worst_retained: 11_900,
  retaining_count: 4,
  layers: [LayerUse { paid: 280_800, years_cap_used_up: 1001 }, LayerUse { paid: 120_000 }],
}

test "a report sets the programs side by side" {
  plan = Plan { years: 4000, seed: 9, percentiles: [97, 99.9] }
  uninsured = Summary {
    figures: Figures {
      total_retained: 4_802_400,
      at_percentiles: [3000, 9000],
      worst_year: 17,
      worst_retained: 12_000,
      retaining_count: 4,
      layers: [],
    },
    blame: [
      Blame { losses: 400, retained: 400 },
      Blame { losses: 39_600, retained: 39_600, years_led: 4 },
    ],
  }

  insured = Summary {
    figures: insured_figures,
    blame: [
      Blame { losses: 400, retained: 80, years_led: 1 },
      Blame { losses: 39_600, retained: 39_440, years_led: 3 },
    ],
  }

  expect text(small(), plan, [uninsured, insured]) == """
    4,000 years simulated with seed 9. Amounts are in dollars.

    An average year           No insurance       A
      Losses                         1,201   1,201
      Insured                            0     101
      Retained                       1,201   1,100
      Premiums                           0       3
      Retained plus premiums         1,201   1,103

    Retained in a bad year    No insurance       A
      97% (about 1 in 33)            3,000   2,900
      99.9% (1 in 1,000)             9,000   8,865  UNRELIABLE
      Worst simulated               12,000  11,900
        in year                         17    1234
    UNRELIABLE: 99.9% has 4 years beyond it, and needs 100, which takes a run of 100,000.

    No insurance: its worst 4 years (beyond 99.9%)  UNRELIABLE
      Kind of loss  Average loss  Retained    Share  Years as the largest
      suit                 9,900     9,900   99.00%                     4
      outage                 100       100    1.00%                     0
      All                 10,000    10,000  100.00%                     4

    A: its layers
      Layer  Premium  Average paid  Years with cap used up
      low          3            70          1,001 (25.02%)
      top          0            30               0 (0.00%)

    A: its worst 4 years (beyond 99.9%)  UNRELIABLE
      Kind of loss  Average loss  Retained    Share  Years as the largest
      suit                 9,900     9,860   99.80%                     3
      outage                 100        20    0.20%                     1
      All                 10,000     9,880  100.00%                     4

    """
}

test "a program's yearly deductibles above 0 have a table, with its sublimits" {
  var program = copy small().programs[1]
  usage = [
    LayerUse { years_sublimit_used_up: [1] },
    LayerUse { years_deductible_used_up: 25, years_sublimit_used_up: [0, 200] },
  ]

  expect terms_table(program, usage, 200) is none

  program.layers[1].yearly_deductible = 10_000_000
  expect terms_table(program, usage, 200) == """
      Term                        Amount  Years used up
      top: yearly deductible  10,000,000    25 (12.50%)

    """

  cyber = Sublimit { name: "cyber", yearly_cap: 25 }
  program.layers[0].sublimits = [cyber]
  program.layers[1].sublimits = [Sublimit { name: "legal", yearly_cap: 3000 }, cyber]
  expect terms_table(program, usage, 200) == """
      Term                        Amount  Years used up
      low: cyber sublimit             25      1 (0.50%)
      top: yearly deductible  10,000,000    25 (12.50%)
      top: legal sublimit          3,000      0 (0.00%)
      top: cyber sublimit             25  200 (100.00%)

    """
}

test "years in which nothing is retained have no shares" {
  expect blame_table(small().kinds, [Blame { losses: 8 }, Blame {}], 1) == """
      Kind of loss  Average loss  Retained  Share  Years as the largest
      outage                   8         0      -                     0
      suit                     0         0      -                     0
      All                      8         0      -                     0

    """
}

fn heading_for(years: Year, retaining_count: Size) -> Text {
  figures = Figures { ..insured_figures, retaining_count }
  worst_heading(small().programs[1], Plan { years, seed: 1, percentiles: [] }, figures)
}

test "worst years are marked only if fewer than 100 have anything retained" {
  expect heading_for(100_000, 100) == "A: its worst 100 years (beyond 99.9%)\n"
  expect heading_for(100_000, 99) == "A: its worst 100 years (beyond 99.9%)  UNRELIABLE\n"
  expect heading_for(999, 1) == "A: its worst 1 year (beyond 99.9%)  UNRELIABLE\n"
}

// Runs of these lengths have a little under 100 worst years beyond 50%, or a good many more.
type ShortRun = Int where 190 <= it <= 400

test "a report's marks go by the years in which each program retains anything" (
  seed: u64,
  years: ShortRun,
  is_plain: Bool,
) {
  // About 4 years in 10 have a loss, and the insurance pays all of a few of those.
  var bank = small()
  bank.kinds[0].per_year = 0.05
  bank.programs[1].layers[0].deductible = 0

  plan = Plan { years, seed, percentiles: [], worst_beyond: 50, is_plain }
  marks = text(bank, plan, study.run(bank, plan))
    .lines()
    .filter(line => line.contains("its worst"))
    .map(line => line.ends_with("UNRELIABLE"))
  expect marks == plain.simulate(Source(bank, seed), bank.programs, 1, years).map(outcome => {
    outcome.retained.sorted().last_items(years / 2).count(amount => amount > 0) < 100
  })
}

test "a name is marked or quoted only as a spreadsheet needs" {
  sign = each("=", "+", "-", "@")
  expect csv_name(sign) == "'{sign}"
  expect csv_name("{sign}1,2") == "\"'{sign}1,2\""
  expect csv_name(`"`) == `""""`

  as_it_is = each("A{sign}1", " {sign}1 ", "'{sign}1", "a;b", "007", "Zürich", "\u{feff}A")
  expect csv_name(as_it_is) == as_it_is
}

type Piece = Int where 0 <= it < 10

test "a name reads back as one cell, which isn't a formula" (first: Piece, rest: List<Piece>) {
  pieces: List<Text> = ["=", "+", "-", "@", ",", `"`, "'", " ", "a", "é"]
  name = pieces[first] + rest.map(piece => pieces[piece]).join("")
  cell = if first < 4 { "'{name}" } else { name }
  expect reader.rows(csv_line("Figure", [csv_name(name), "next"]), ',')
    == [["Figure", cell, "next"]]
}
