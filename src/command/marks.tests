// When a percentile, or a program's worst years, are marked UNRELIABLE.
import server/scenarios
import ../samples { small_json }
import ./harness { oploss, printed, zero_cap_json }

test "a report marks just the percentiles with fewer than 100 years beyond" with scenarios {
  marked = oploss(small_json, "report model.json --years 10000 --worst 99").stdout
    .lines()
    .filter(line => line.ends_with("UNRELIABLE"))
    .map(line => "{line.trim().cut(' ').0}")
  expect marked == ["99.9%", "99.99%"]

  expect not oploss(small_json, "report model.json --years 200 -p 50").stdout.contains("50% has")
  expect oploss(small_json, "report model.json --years 199 -p 50").stdout
    .contains("50% has 99 years")
}

test "a CSV table marks just the percentiles with fewer than 100 years beyond" with scenarios {
  lines = oploss(small_json, "report model.json --csv --years 10000").stdout.lines()
  expect lines[6..].map(line => "{line.cut(',').0}") == [
    "Retained at 50%",
    "Retained at 90%",
    "Retained at 99%",
    "Retained at 99.9% (UNRELIABLE)",
    "Retained at 99.99% (UNRELIABLE)",
    "Worst simulated",
  ]

  expect lines.all(line => line.count(",") == 2)
  expect oploss(small_json, "report model.json --csv --years 200 -p 50").stdout.contains("at 50%,")
  expect oploss(small_json, "report model.json --csv --years 199 -p 50").stdout
    .contains("at 50% (UNRELIABLE),")
}

test "worst years are marked if 99 or none of them retain anything, and not if 100 do"
    with scenarios {
  source = `
    {"losses": [
      {"name": "lawsuits", "per_year": 0.2, "median": 1000000, "one_in_100": 20000000,
        "largest": 90000000},
      {"name": "outages", "per_year": 0.1, "median": 1000000, "one_in_100": 20000000,
        "largest": 90000000}
    ], "programs": [
      {"name": "Thin", "layers": [
        {"name": "only", "deductible": 0, "event_limit": 45548, "yearly_cap": 45548}
      ]},
      {"name": "Whole", "layers": [
        {"name": "only", "deductible": 0, "event_limit": 1000000000000,
          "yearly_cap": 1000000000000}
      ]}
    ]}
    `

  stdout = """
    434 years simulated with seed 1. Amounts are in dollars.

    An average year           No insurance        Thin    Whole
      Losses                       588,335     588,335  588,335
      Insured                            0      10,495  588,335
      Retained                     588,335     577,840        0
      Premiums                           0           0        0
      Retained plus premiums       588,335     577,840        0

    Retained in a bad year    No insurance        Thin    Whole
      50% (1 in 2)                       0           0        0
      Worst simulated           25,016,004  24,970,456        0
        in year                        105         105        1

    No insurance: its worst 217 years (beyond 50%)
      Kind of loss  Average loss   Retained    Share  Years as the largest
      lawsuits           844,362    844,362   71.76%                    71
      outages            332,308    332,308   28.24%                    29
      All              1,176,670  1,176,670  100.00%                   100

    Thin: its layers
      Layer  Premium  Average paid  Years with cap used up
      only         0        10,495            100 (23.04%)

    Thin: its worst 217 years (beyond 50%)  UNRELIABLE
      Kind of loss  Average loss   Retained    Share  Years as the largest
      lawsuits           844,152    829,879   71.81%                    70
      outages            332,308    325,802   28.19%                    29
      All              1,176,460  1,155,680  100.00%                    99

    Whole: its layers
      Layer  Premium  Average paid  Years with cap used up
      only         0       588,335               0 (0.00%)

    Whole: its worst 217 years (beyond 50%)  UNRELIABLE
      Kind of loss  Average loss  Retained  Share  Years as the largest
      lawsuits           496,795         0      -                     0
      outages            144,379         0      -                     0
      All                641,173         0      -                     0

    """

  command = "report model.json --years 434 --worst 50 -p 50"
  expect oploss(source, command + each("", " --plain")) == printed(stdout)
}

test "a run of one year has everything marked, and that year is its worst" with scenarios {
  stdout = """
    1 year simulated with seed 1. Amounts are in dollars.

    An average year           No insurance  Quote
      Losses                           900    900
      Insured                            0    300
      Retained                         900    600
      Premiums                           0      0
      Retained plus premiums           900    600

    Retained in a bad year    No insurance  Quote
      50% (1 in 2)                     900    600  UNRELIABLE
      97% (about 1 in 33)              900    600  UNRELIABLE
      Worst simulated                  900    600
        in year                          1      1
    UNRELIABLE: 50% has 0 years beyond it, and needs 100, which takes a run of 200.
    UNRELIABLE: 97% has 0 years beyond it, and needs 100, which takes a run of 3,334.

    No insurance: its worst 1 year (beyond 99.9%)  UNRELIABLE
      Kind of loss  Average loss  Retained    Share  Years as the largest
      outages                900       900  100.00%                     1
      All                    900       900  100.00%                     1

    Quote: its layers
      Layer  Premium  Average paid  Years with cap used up
      off          0             0             1 (100.00%)
      live         0           300               0 (0.00%)

    Quote: its yearly deductibles and sublimits
      Term                    Amount  Years used up
      off: yearly deductible     700      0 (0.00%)

    Quote: its worst 1 year (beyond 99.9%)  UNRELIABLE
      Kind of loss  Average loss  Retained    Share  Years as the largest
      outages                900       600  100.00%                     1
      All                    900       600  100.00%                     1

    """

  expect oploss(zero_cap_json, "report model.json --years 1 -p 97 -p 50") == printed(stdout)
}
