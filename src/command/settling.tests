// Who pays each loss, as `year` lists it.
import server/scenarios
import ../samples { small_json }
import ./harness { model_of, oploss, printed, three_kinds, zero_cap_json }

test "a year is listed loss by loss" with scenarios {
  expect oploss(small_json, "year model.json 3 A --seed 7").stdout == """
    Year 3 of seed 7, with A. Amounts are in dollars.

    Event  Kind    Loss  low  top  Retained
        1  outage    10    5    0         5
        2  outage     3    0    0         3
        3  outage     7    2    0         5
        4  outage    17   12    0         5
           Total     37   19    0        18

    """
}

test "the bank bears a yearly deductible first, and an excluded loss doesn't wear it down"
    with scenarios {
  source = `
    {"losses": [
      {"name": "outages", "per_year": 4, "median": 1000, "one_in_100": 1000, "largest": 1000},
      {"name": "fraud", "per_year": 1, "median": 700, "one_in_100": 700, "largest": 700}
    ], "programs": [
      {"name": "Quote", "layers": [
        {"name": "aggregate", "deductible": 100, "event_limit": 600, "yearly_cap": 1000,
          "yearly_deductible": 800, "excludes": ["fraud"]}
      ]}
    ]}
    `

  stdout = """
    Year 69 of seed 1, with Quote. Amounts are in dollars.

    Event  Kind      Loss  aggregate  Retained
        1  outages  1,000          0     1,000
        2  fraud      700          0       700
        3  outages  1,000        400       600
        4  outages  1,000        600       400
        5  outages  1,000          0     1,000
        6  outages  1,000          0     1,000
           Total    5,700      1,000     4,700

    """

  expect oploss(source, "year model.json 69 Quote") == printed(stdout)
}

test "a percent is paid of the whole year's cover, rounded down" with scenarios {
  source = `
    {"losses": [
      {"name": "errors", "per_year": 5, "median": 3333, "one_in_100": 3333, "largest": 3333}
    ], "programs": [
      {"name": "Quote", "layers": [
        {"name": "shared", "deductible": 0, "event_limit": 5000, "yearly_cap": 10000,
          "percent_paid": 57.35}
      ]}
    ]}
    `

  stdout = """
    Year 8 of seed 1, with Quote. Amounts are in dollars.

    Event  Kind      Loss  shared  Retained
        1  errors   3,333   1,911     1,422
        2  errors   3,333   1,911     1,422
        3  errors   3,333   1,912     1,421
        4  errors   3,333       1     3,332
        5  errors   3,333       0     3,333
           Total   16,665   5,735    10,930

    """

  expect oploss(source, "year model.json 8 Quote") == printed(stdout)
}

test "kinds share a sublimit, and an umbrella drops down to what it cuts off" with scenarios {
  source = model_of(three_kinds, `
    {"name": "Quote", "layers": [
      {"name": "primary", "deductible": 100, "event_limit": 500, "yearly_cap": 1600,
        "sublimits": [
          {"name": "cyber", "losses": ["outages", "breaches"], "yearly_cap": 700}
        ]},
      {"name": "umbrella", "deductible": 100, "event_limit": 250, "yearly_cap": 10000}
    ]}
    `)

  stdout = """
    Year 717 of seed 1, with Quote. Amounts are in dollars.

    Event  Kind       Loss  primary  umbrella  Retained
        1  breaches    700      500       100       100
        2  outages     900      200       250       450
        3  outages     900        0       250       650
        4  lawsuits    800      500       200       100
        5  lawsuits    800      400       250       150
           Total     4,100    1,600     1,050     1,450

    """

  expect oploss(source, "year model.json 717 Quote") == printed(stdout)
}

test "all three terms work together" with scenarios {
  source = model_of(three_kinds, `
    {"name": "Quote", "layers": [
      {"name": "primary", "deductible": 100, "event_limit": 500, "yearly_cap": 1600,
        "yearly_deductible": 650, "percent_paid": 90,
        "sublimits": [
          {"name": "cyber", "losses": ["outages", "breaches"], "yearly_cap": 555}
        ]},
      {"name": "umbrella", "deductible": 100, "event_limit": 251, "yearly_cap": 10000,
        "percent_paid": 50}
    ]}
    `)

  stdout = """
    Year 141 of seed 1, with Quote. Amounts are in dollars.

    Event  Kind       Loss  primary  umbrella  Retained
        1  lawsuits    800        0       100       700
        2  breaches    700      315        50       335
        3  breaches    700      184       125       391
        4  breaches    700        0       126       574
        5  lawsuits    800      450       100       250
           Total     3,700      949       501     2,250

    """

  expect oploss(source, "year model.json 141 Quote") == printed(stdout)
}

test "the largest terms are exact" with scenarios {
  source = `
    {"losses": [
      {"name": "ruin", "per_year": 3, "median": 1000000000000, "one_in_100": 1000000000000,
        "largest": 1000000000000}
    ], "programs": [
      {"name": "Quote", "layers": [
        {"name": "all", "deductible": 0, "event_limit": 1000000000000,
          "yearly_cap": 1000000000000, "yearly_deductible": 999999999999, "percent_paid": 99.99}
      ]}
    ]}
    `

  stdout = """
    Year 8 of seed 1, with Quote. Amounts are in dollars.

    Event  Kind                Loss              all           Retained
        1  ruin   1,000,000,000,000                0  1,000,000,000,000
        2  ruin   1,000,000,000,000  999,900,000,000        100,000,000
        3  ruin   1,000,000,000,000                0  1,000,000,000,000
           Total  3,000,000,000,000  999,900,000,000  2,000,100,000,000

    """

  expect oploss(source, "year model.json 8 Quote") == printed(stdout)
}

test "a year with no losses has only its total" with scenarios {
  stdout = """
    Year 7 of seed 1, with Quote. Amounts are in dollars.

    Event  Kind   Loss  off  live  Retained
           Total     0    0     0         0

    """

  expect oploss(zero_cap_json, "year model.json 7 Quote") == printed(stdout)
}

test "a layer with a cap of 0 still takes its yearly deductible from a later one" with scenarios {
  stdout = """
    Year 6 of seed 1, with Quote. Amounts are in dollars.

    Event  Kind      Loss  off   live  Retained
        1  outages    900    0    300       600
        2  outages    900    0    600       300
        3  outages    900    0    600       300
        4  outages    900    0      0       900
           Total    3,600    0  1,500     2,100

    """

  expect oploss(zero_cap_json, "year model.json 6 Quote") == printed(stdout)
}
