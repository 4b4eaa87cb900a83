// These tests run the real main on a simulated machine.
import server/scenarios
import ./command/harness { oploss, printed, refused }
import ./samples { small_json }

test "a report marks just the percentiles with fewer than 100 years beyond" with scenarios {
  marked = oploss(small_json, "report model.json --years 10000 --worst 99").stdout
    .lines()
    .filter(line => line.ends_with("UNRELIABLE"))
    .map(line => "{line.trim().cut(' ').0}")
  expect marked == ["99.9%", "99.99%"]

  expect not oploss(small_json, "report model.json --years 200 -p 50").stdout.contains("50% has")
  expect oploss(small_json, "report model.json --years 199 -p 50").stdout
    .contains("50% has 99 years")
}

test "percentiles are shown in order, and once each" with scenarios {
  shown = oploss(small_json, "report model.json --years 2000 -p 95 -p 75 -p 95.0").stdout
    .lines()
    .filter(line => line.contains("1 in "))
    .map(line => "{line.trim().cut(' ').0}")
  expect shown == ["75%", "95%"]
}

test "a plain run prints the same report" with scenarios {
  fast = oploss(small_json, "report model.json --years 5000 --seed 3")
  expect fast.exit_code == 0
  expect oploss(small_json, "report model.json --years 5000 --seed 3 --plain") == fast
}

test "a wrong command line exits with 2" with scenarios {
  expect oploss(small_json, each("", "year model.json 0 A", "year model.json 1")).exit_code == 2
  option = each("--years 0", "--years 1000000001", "-p 0.999", "-p 100", "--seed -1")
  expect oploss(small_json, "report model.json {option}").exit_code == 2
}

test "a CSV table marks just the percentiles with fewer than 100 years beyond" with scenarios {
  lines = oploss(small_json, "report model.json --csv --years 10000").stdout.lines()
  expect lines[6..].map(line => "{line.cut(',').0}") == [
    "Retained at 50%",
    "Retained at 90%",
    "Retained at 99%",
    "Retained at 99.9% (UNRELIABLE)",
    "Retained at 99.99% (UNRELIABLE)",
    "Worst simulated",
  ]

  expect lines.all(line => line.count(",") == 2)
  expect oploss(small_json, "report model.json --csv --years 200 -p 50").stdout.contains("at 50%,")
  expect oploss(small_json, "report model.json --csv --years 199 -p 50").stdout
    .contains("at 50% (UNRELIABLE),")
}

test "a CSV table is the same with --plain or any --worst" with scenarios {
  command = "report model.json --csv --years 2000 --seed 3"
  usual = oploss(small_json, command)
  expect usual.exit_code == 0
  expect oploss(small_json, "{command} {each("--plain", "--worst 50", "--worst 99.999999")}")
    == usual
}

test "only the report's help has --csv" with scenarios {
  expect oploss(small_json, "report --help").stdout.contains("--csv")
  expect not oploss(small_json, "year --help").stdout.contains("--csv")
}

test "a report has a table of yearly deductibles and sublimits, with or without SIMD"
    with scenarios {
  source = `
    {"losses": [
      {"name": "errors", "per_year": 20, "median": 50000, "one_in_100": 3000000,
        "largest": 100000000},
      {"name": "outages", "per_year": 3, "median": 1000000, "one_in_100": 20000000,
        "largest": 200000000},
      {"name": "data breaches", "per_year": 1, "median": 4000000, "one_in_100": 90000000,
        "largest": 600000000},
      {"name": "lawsuits", "per_year": 2, "median": 2000000, "one_in_100": 60000000,
        "largest": 900000000}
    ], "programs": [
      {"name": "Quote", "layers": [
        {"name": "first excess", "deductible": 25000000, "event_limit": 75000000,
          "yearly_cap": 75000000, "premium": 1300000, "percent_paid": 87.5,
          "sublimits": [
            {"name": "legal", "losses": ["lawsuits"], "yearly_cap": 30000000},
            {"name": "cyber", "losses": ["outages", "data breaches"], "yearly_cap": 25000000}
          ]},
        {"name": "primary", "deductible": 5000000, "event_limit": 20000000,
          "yearly_cap": 30000000, "premium": 3400000, "yearly_deductible": 10000000,
          "percent_paid": 90, "excludes": ["errors"],
          "sublimits": [
            {"name": "cyber", "losses": ["data breaches"], "yearly_cap": 15000000}
          ]}
      ]},
      {"name": "Shared", "layers": [
        {"name": "only", "deductible": 5000000, "event_limit": 20000000, "yearly_cap": 30000000,
          "yearly_deductible": 0, "sublimits": [], "percent_paid": 66.67}
      ]}
    ]}
    `

  stdout = """
    1,000 years simulated with seed 1. Amounts are in dollars.

    An average year           No insurance        Quote       Shared
      Losses                    33,007,228   33,007,228   33,007,228
      Insured                            0    6,058,907    6,488,285
      Retained                  33,007,228   26,948,321   26,518,943
      Premiums                           0    4,700,000            0
      Retained plus premiums    33,007,228   31,648,321   26,518,943

    Retained in a bad year    No insurance        Quote       Shared
      90% (1 in 10)             61,243,398   41,258,705   43,812,316
      99% (1 in 100)           148,959,929  108,498,985  128,958,929  UNRELIABLE
      Worst simulated          484,802,326  445,123,872  464,801,326
        in year                         65           65           65
    UNRELIABLE: 99% has 10 years beyond it, and needs 100, which takes a run of 10,000.

    No insurance: its worst 100 years (beyond 90%)
      Kind of loss   Average loss     Retained    Share  Years as the largest
      data breaches    44,257,435   44,257,435   42.83%                    42
      lawsuits         39,421,031   39,421,031   38.15%                    49
      outages          13,123,007   13,123,007   12.70%                     8
      errors            6,541,311    6,541,311    6.33%                     1
      All             103,342,784  103,342,784  100.00%                   100

    Quote: its layers
      Layer           Premium  Average paid  Years with cap used up
      primary       3,400,000     3,803,159              16 (1.60%)
      first excess  1,300,000     2,255,748               1 (0.10%)

    Quote: its yearly deductibles and sublimits
      Term                              Amount  Years used up
      primary: yearly deductible    10,000,000   390 (39.00%)
      primary: cyber sublimit       15,000,000     29 (2.90%)
      first excess: legal sublimit  30,000,000     15 (1.50%)
      first excess: cyber sublimit  25,000,000     29 (2.90%)

    Quote: its worst 100 years (beyond 90%)
      Kind of loss   Average loss    Retained    Share  Years as the largest
      data breaches    43,273,994  30,712,283   43.02%                    35
      lawsuits         33,194,541  21,369,660   29.93%                    41
      outages          13,946,896  11,560,300   16.19%                    17
      errors            8,428,725   7,747,894   10.85%                     7
      All              98,844,155  71,390,137  100.00%                   100

    Shared: its layers
      Layer  Premium  Average paid  Years with cap used up
      only         0     6,488,286              59 (5.90%)

    Shared: its worst 100 years (beyond 90%)
      Kind of loss   Average loss    Retained    Share  Years as the largest
      data breaches    44,214,289  37,599,634   43.85%                    41
      lawsuits         39,291,987  31,000,759   36.15%                    50
      outages          12,901,193  10,856,814   12.66%                     8
      errors            6,735,411   6,289,302    7.33%                     1
      All             103,142,880  85,746,509  100.00%                   100

    """

  command = "report model.json --years 1000 --worst 90 -p 90 -p 99"
  expect oploss(source, command + each("", " --plain")) == printed(stdout)
}

const two_quotes: Str = embed "../test/two_quotes.json"

test "--csv prints just the comparison" with scenarios {
  stdout = """
    Figure,No insurance,Tower,As quoted
    Average losses,23076497,23076497,23076497
    Average insured,0,8077019,1841663
    Average retained,23076497,14999478,21234834
    Premiums,0,4700000,2100000
    Average retained plus premiums,23076497,19699478,23334834
    Retained at 50%,17539111,13463515,17507310
    Retained at 90%,43070959,22915454,36218230
    Worst simulated,351129514,250005351,336617768

    """

  command = "report model.json --csv --years 2000 -p 50 -p 90"
  expect oploss(two_quotes, command) == printed(stdout)
}

test "--csv takes the report's options, and has its percentiles in order" with scenarios {
  stdout = """
    Figure,No insurance,Tower,As quoted
    Average losses,24074792,24074792,24074792
    Average insured,0,8713412,1997098
    Average retained,24074792,15361380,22077694
    Premiums,0,4700000,2100000
    Average retained plus premiums,24074792,20061380,24177694
    Retained at 50%,16814118,13653110,16658966
    Retained at 75.5%,29050600,18616989,27425072
    Worst simulated,495579386,394452279,481064990

    """

  command = "--seed 7 report model.json --csv --years 1000 -p 75.50 -p 50 -p 75.5"
  expect oploss(two_quotes, "{command} --plain --worst 60") == printed(stdout)
}

test "--csv marks and quotes the programs' names" with scenarios {
  source = `
    {"losses": [
      {"name": "outages", "per_year": 4, "median": 1000, "one_in_100": 1000, "largest": 1000}
    ], "programs": [
      {"name": "Tower, cheaper", "layers": [
        {"name": "only", "deductible": 0, "event_limit": 600, "yearly_cap": 2000, "premium": 0}
      ]},
      {"name": "The \"A\" quote", "layers": [
        {"name": "only", "deductible": 100, "event_limit": 600, "yearly_cap": 2000, "premium": 50}
      ]},
      {"name": "+25M cyber", "layers": [
        {"name": "only", "deductible": 200, "event_limit": 600, "yearly_cap": 2000, "premium": 100}
      ]},
      {"name": "=Tower, \"B\"", "layers": [
        {"name": "only", "deductible": 300, "event_limit": 600, "yearly_cap": 2000, "premium": 150}
      ]},
      {"name": "-5% premium", "layers": [
        {"name": "only", "deductible": 400, "event_limit": 600, "yearly_cap": 2000, "premium": 200}
      ]},
      {"name": "@home", "layers": [
        {"name": "only", "deductible": 500, "event_limit": 600, "yearly_cap": 2000, "premium": 250}
      ]},
      {"name": "Zürich's A-1", "layers": [
        {"name": "only", "deductible": 600, "event_limit": 600, "yearly_cap": 2000, "premium": 300}
      ]}
    ]}
    `

  stdout = """
    Figure,No insurance,"Tower, cheaper","The ""A"" quote",'+25M cyber,"'=Tower, ""B""",'-5% premium,'@home,Zürich's A-1
    Average losses,3878,3878,3878,3878,3878,3878,3878,3878
    Average insured,0,1707,1707,1707,1707,1707,1602,1412
    Average retained,3878,2171,2171,2171,2171,2171,2276,2466
    Premiums,0,0,50,100,150,200,250,300
    Average retained plus premiums,3878,2171,2221,2271,2321,2371,2526,2766
    Retained at 50%,4000,2000,2000,2000,2000,2000,2000,2400
    Worst simulated,11000,9000,9000,9000,9000,9000,9000,9000

    """

  command = "report model.json --csv --years 400 -p 50"
  expect oploss(source, command) == printed(stdout)
}

test "--csv has trillions in digits, and needs no program" with scenarios {
  source = `
    {"losses": [
      {"name": "ruin", "per_year": 3, "median": 1000000000000, "one_in_100": 1000000000000,
        "largest": 1000000000000}
    ], "programs": []}
    `

  stdout = """
    Figure,No insurance
    Average losses,2888333333333
    Average insured,0
    Average retained,2888333333333
    Premiums,0
    Average retained plus premiums,2888333333333
    Retained at 66.666667%,3000000000000
    Worst simulated,9000000000000

    """

  command = "report model.json --csv --years 600 -p 66.666667"
  expect oploss(source, command) == printed(stdout)
}

test "--csv prints nothing for a model that's refused" with scenarios {
  source = two_quotes.replace(`["errors"]`, `["floods"]`)
  reason = `layer "primary" excludes "floods", which isn't one of the losses`
  expect oploss(source, "report model.json --csv") == refused("model.json: {reason}")
}

test "year doesn't take --csv" with scenarios {
  ended = oploss(two_quotes, each("year model.json 1 Tower --csv", "--csv year model.json 1 Tower"))
  expect ended.exit_code == 2 and ended.stdout == ""
}

test "worst years are marked if 99 or none of them retain anything, and not if 100 do"
    with scenarios {
  source = `
    {"losses": [
      {"name": "lawsuits", "per_year": 0.2, "median": 1000000, "one_in_100": 20000000,
        "largest": 90000000},
      {"name": "outages", "per_year": 0.1, "median": 1000000, "one_in_100": 20000000,
        "largest": 90000000}
    ], "programs": [
      {"name": "Thin", "layers": [
        {"name": "only", "deductible": 0, "event_limit": 45548, "yearly_cap": 45548}
      ]},
      {"name": "Whole", "layers": [
        {"name": "only", "deductible": 0, "event_limit": 1000000000000,
          "yearly_cap": 1000000000000}
      ]}
    ]}
    `

  stdout = """
    434 years simulated with seed 1. Amounts are in dollars.

    An average year           No insurance        Thin    Whole
      Losses                       588,335     588,335  588,335
      Insured                            0      10,495  588,335
      Retained                     588,335     577,840        0
      Premiums                           0           0        0
      Retained plus premiums       588,335     577,840        0

    Retained in a bad year    No insurance        Thin    Whole
      50% (1 in 2)                       0           0        0
      Worst simulated           25,016,004  24,970,456        0
        in year                        105         105        1

    No insurance: its worst 217 years (beyond 50%)
      Kind of loss  Average loss   Retained    Share  Years as the largest
      lawsuits           844,362    844,362   71.76%                    71
      outages            332,308    332,308   28.24%                    29
      All              1,176,670  1,176,670  100.00%                   100

    Thin: its layers
      Layer  Premium  Average paid  Years with cap used up
      only         0        10,495            100 (23.04%)

    Thin: its worst 217 years (beyond 50%)  UNRELIABLE
      Kind of loss  Average loss   Retained    Share  Years as the largest
      lawsuits           844,152    829,879   71.81%                    70
      outages            332,308    325,802   28.19%                    29
      All              1,176,460  1,155,680  100.00%                    99

    Whole: its layers
      Layer  Premium  Average paid  Years with cap used up
      only         0       588,335               0 (0.00%)

    Whole: its worst 217 years (beyond 50%)  UNRELIABLE
      Kind of loss  Average loss  Retained  Share  Years as the largest
      lawsuits           496,795         0      -                     0
      outages            144,379         0      -                     0
      All                641,173         0      -                     0

    """

  command = "report model.json --years 434 --worst 50 -p 50"
  expect oploss(source, command + each("", " --plain")) == printed(stdout)
}
