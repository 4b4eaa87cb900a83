import csv as reader
import ./coverage { Sublimit }
import ./plain { LayerUse }
import ./samples { small }

test "a report sets the programs side by side" {
  plan = Plan { years: 4000, seed: 9, percentiles: [97, 99.9] }
  uninsured = Summary {
    total_retained: 4_802_400,
    at_percentiles: [3000, 9000],
    worst_year: 17,
    worst_retained: 12_000,
    layers: [],
    blame: [
      Blame { losses: 400, retained: 400 },
      Blame { losses: 39_600, retained: 39_600, years_led: 4 },
    ],
  }

  insured = Summary {
    total_retained: 4_401_600,
    at_percentiles: [2900, 8865],
    worst_year: 1234,
    worst_retained: 11_900,
    layers: [LayerUse { paid: 280_800, years_used_up: 1001 }, LayerUse { paid: 120_000 }],
    blame: [
      Blame { losses: 400, retained: 80, years_led: 1 },
      Blame { losses: 39_600, retained: 39_440, years_led: 3 },
    ],
  }

  expect text(small(), plan, [uninsured, insured]) == """
    4,000 years simulated with seed 9. Amounts are in dollars.

    An average year           No insurance       A
      Losses                         1,201   1,201
      Insured                            0     101
      Retained                       1,201   1,100
      Premiums                           0       3
      Retained plus premiums         1,201   1,103

    Retained in a bad year    No insurance       A
      97% (about 1 in 33)            3,000   2,900
      99.9% (1 in 1,000)             9,000   8,865  UNRELIABLE
      Worst simulated               12,000  11,900
        in year                         17    1234
    UNRELIABLE: 99.9% has 4 years beyond it, and needs 100, which takes a run of 100,000.

    No insurance: its worst 4 years (beyond 99.9%)  UNRELIABLE
      Kind of loss  Average loss  Retained    Share  Years as the largest
      suit                 9,900     9,900   99.00%                     4
      outage                 100       100    1.00%                     0
      All                 10,000    10,000  100.00%                     4

    A: its layers
      Layer  Premium  Average paid  Years with cap used up
      low          3            70          1,001 (25.02%)
      top          0            30               0 (0.00%)

    A: its worst 4 years (beyond 99.9%)  UNRELIABLE
      Kind of loss  Average loss  Retained    Share  Years as the largest
      suit                 9,900     9,860   99.80%                     3
      outage                 100        20    0.20%                     1
      All                 10,000     9,880  100.00%                     4

    """
}

test "a program's yearly deductibles above 0 have a table, with its sublimits" {
  var program = copy small().programs[1]
  summary = Summary {
    total_retained: 0,
    at_percentiles: [],
    worst_year: 1,
    worst_retained: 0,
    layers: [
      LayerUse { years_sublimit_used_up: [1] },
      LayerUse { years_deductible_used_up: 25, years_sublimit_used_up: [0, 200] },
    ],
    blame: [],
  }

  expect terms_table(program, summary, 200) is none

  program.layers[1].yearly_deductible = 10_000_000
  expect terms_table(program, summary, 200) == """
      Term                        Amount  Years used up
      top: yearly deductible  10,000,000    25 (12.50%)

    """

  cyber = Sublimit { name: "cyber", yearly_cap: 25 }
  program.layers[0].sublimits = [cyber]
  program.layers[1].sublimits = [Sublimit { name: "legal", yearly_cap: 3000 }, cyber]
  expect terms_table(program, summary, 200) == """
      Term                        Amount  Years used up
      low: cyber sublimit             25      1 (0.50%)
      top: yearly deductible  10,000,000    25 (12.50%)
      top: legal sublimit          3,000      0 (0.00%)
      top: cyber sublimit             25  200 (100.00%)

    """
}

test "years in which nothing is retained have no shares" {
  expect blame_table(small().kinds, [Blame { losses: 8 }, Blame {}], 1) == """
      Kind of loss  Average loss  Retained  Share  Years as the largest
      outage                   8         0      -                     0
      suit                     0         0      -                     0
      All                      8         0      -                     0

    """
}

test "worst years are marked only if there are fewer than 100" {
  plan = Plan { years: 100_000, seed: 1, percentiles: [] }
  expect worst_heading(small().programs[1], plan) == "A: its worst 100 years (beyond 99.9%)\n"
  expect worst_heading(small().programs[1], Plan { ..plan, years: 999 })
    == "A: its worst 1 year (beyond 99.9%)  UNRELIABLE\n"
}

test "a name is marked or quoted only as a spreadsheet needs" {
  sign = each("=", "+", "-", "@")
  expect csv_name(sign) == "'{sign}"
  expect csv_name("{sign}1,2") == "\"'{sign}1,2\""
  expect csv_name(`"`) == `""""`

  as_it_is = each("A{sign}1", " {sign}1 ", "'{sign}1", "a;b", "007", "Zürich", "\u{feff}A")
  expect csv_name(as_it_is) == as_it_is
}

type Piece = Int where 0 <= it < 10

test "a name reads back as one cell, which isn't a formula" (first: Piece, rest: List<Piece>) {
  pieces: List<Text> = ["=", "+", "-", "@", ",", `"`, "'", " ", "a", "é"]
  name = pieces[first] + rest.map(piece => pieces[piece]).join("")
  cell = if first < 4 { "'{name}" } else { name }
  expect reader.rows(csv_line("Figure", [csv_name(name), "next"]), ',')
    == [["Figure", cell, "next"]]
}
