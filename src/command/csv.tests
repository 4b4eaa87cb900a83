// The table that --csv prints. marks.tests has its marks, and test/csv.sh runs a million years.
import server/scenarios
import ../samples { small_json }
import ./harness { oploss, printed, refused }

const two_quotes: Str = embed "../../test/two_quotes.json"

test "--csv prints just the comparison" with scenarios {
  stdout = """
    Figure,No insurance,Tower,As quoted
    Average losses,23076497,23076497,23076497
    Average insured,0,8077019,1841663
    Average retained,23076497,14999478,21234834
    Premiums,0,4700000,2100000
    Average retained plus premiums,23076497,19699478,23334834
    Retained at 50%,17539111,13463515,17507310
    Retained at 90%,43070959,22915454,36218230
    Worst simulated,351129514,250005351,336617768

    """

  command = "report model.json --csv --years 2000 -p 50 -p 90"
  expect oploss(two_quotes, command) == printed(stdout)
}

test "--csv takes the report's options, and has its percentiles in order" with scenarios {
  stdout = """
    Figure,No insurance,Tower,As quoted
    Average losses,24074792,24074792,24074792
    Average insured,0,8713412,1997098
    Average retained,24074792,15361380,22077694
    Premiums,0,4700000,2100000
    Average retained plus premiums,24074792,20061380,24177694
    Retained at 50%,16814118,13653110,16658966
    Retained at 75.5%,29050600,18616989,27425072
    Worst simulated,495579386,394452279,481064990

    """

  command = "--seed 7 report model.json --csv --years 1000 -p 75.50 -p 50 -p 75.5"
  expect oploss(two_quotes, "{command} --plain --worst 60") == printed(stdout)
}

test "a CSV table is the same with --plain or any --worst" with scenarios {
  command = "report model.json --csv --years 2000 --seed 3"
  usual = oploss(small_json, command)
  expect usual.exit_code == 0
  expect oploss(small_json, "{command} {each("--plain", "--worst 50", "--worst 99.999999")}")
    == usual
}

test "--csv marks and quotes the programs' names" with scenarios {
  source = `
    {"losses": [
      {"name": "outages", "per_year": 4, "median": 1000, "one_in_100": 1000, "largest": 1000}
    ], "programs": [
      {"name": "Tower, cheaper", "layers": [
        {"name": "only", "deductible": 0, "event_limit": 600, "yearly_cap": 2000, "premium": 0}
      ]},
      {"name": "The \"A\" quote", "layers": [
        {"name": "only", "deductible": 100, "event_limit": 600, "yearly_cap": 2000, "premium": 50}
      ]},
      {"name": "+25M cyber", "layers": [
        {"name": "only", "deductible": 200, "event_limit": 600, "yearly_cap": 2000, "premium": 100}
      ]},
      {"name": "=Tower, \"B\"", "layers": [
        {"name": "only", "deductible": 300, "event_limit": 600, "yearly_cap": 2000, "premium": 150}
      ]},
      {"name": "-5% premium", "layers": [
        {"name": "only", "deductible": 400, "event_limit": 600, "yearly_cap": 2000, "premium": 200}
      ]},
      {"name": "@home", "layers": [
        {"name": "only", "deductible": 500, "event_limit": 600, "yearly_cap": 2000, "premium": 250}
      ]},
      {"name": "Zürich's A-1", "layers": [
        {"name": "only", "deductible": 600, "event_limit": 600, "yearly_cap": 2000, "premium": 300}
      ]}
    ]}
    `

  stdout = """
    Figure,No insurance,"Tower, cheaper","The ""A"" quote",'+25M cyber,"'=Tower, ""B""",'-5% premium,'@home,Zürich's A-1
    Average losses,3878,3878,3878,3878,3878,3878,3878,3878
    Average insured,0,1707,1707,1707,1707,1707,1602,1412
    Average retained,3878,2171,2171,2171,2171,2171,2276,2466
    Premiums,0,0,50,100,150,200,250,300
    Average retained plus premiums,3878,2171,2221,2271,2321,2371,2526,2766
    Retained at 50%,4000,2000,2000,2000,2000,2000,2000,2400
    Worst simulated,11000,9000,9000,9000,9000,9000,9000,9000

    """

  command = "report model.json --csv --years 400 -p 50"
  expect oploss(source, command) == printed(stdout)
}

test "--csv has trillions in digits, and needs no program" with scenarios {
  source = `
    {"losses": [
      {"name": "ruin", "per_year": 3, "median": 1000000000000, "one_in_100": 1000000000000,
        "largest": 1000000000000}
    ], "programs": []}
    `

  stdout = """
    Figure,No insurance
    Average losses,2888333333333
    Average insured,0
    Average retained,2888333333333
    Premiums,0
    Average retained plus premiums,2888333333333
    Retained at 66.666667%,3000000000000
    Worst simulated,9000000000000

    """

  command = "report model.json --csv --years 600 -p 66.666667"
  expect oploss(source, command) == printed(stdout)
}

test "--csv prints nothing for a model that's refused" with scenarios {
  source = two_quotes.replace(`["errors"]`, `["floods"]`)
  reason = `layer "primary" excludes "floods", which isn't one of the losses`
  expect oploss(source, "report model.json --csv") == refused("model.json: {reason}")
}

test "year doesn't take --csv" with scenarios {
  ended = oploss(two_quotes, each("year model.json 1 Tower --csv", "--csv year model.json 1 Tower"))
  expect ended.exit_code == 2 and ended.stdout == ""
}

test "only the report's help has --csv" with scenarios {
  expect oploss(small_json, "report --help").stdout.contains("--csv")
  expect not oploss(small_json, "year --help").stdout.contains("--csv")
}
