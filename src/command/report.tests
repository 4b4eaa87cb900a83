// What a report shows, which is the same with or without --plain.
import server/scenarios
import ../samples { small_json }
import ./harness { oploss, printed }

test "percentiles are shown in order, and once each" with scenarios {
  shown = oploss(small_json, "report model.json --years 2000 -p 95 -p 75 -p 95.0").stdout
    .lines()
    .filter(line => line.contains("1 in "))
    .map(line => "{line.trim().cut(' ').0}")
  expect shown == ["75%", "95%"]
}

test "a plain run prints the same report" with scenarios {
  fast = oploss(small_json, "report model.json --years 5000 --seed 3")
  expect fast.exit_code == 0
  expect oploss(small_json, "report model.json --years 5000 --seed 3 --plain") == fast
}

test "a report has a table of yearly deductibles and sublimits, with or without SIMD"
    with scenarios {
  source = `
    {"losses": [
      {"name": "errors", "per_year": 20, "median": 50000, "one_in_100": 3000000,
        "largest": 100000000},
      {"name": "outages", "per_year": 3, "median": 1000000, "one_in_100": 20000000,
        "largest": 200000000},
      {"name": "data breaches", "per_year": 1, "median": 4000000, "one_in_100": 90000000,
        "largest": 600000000},
      {"name": "lawsuits", "per_year": 2, "median": 2000000, "one_in_100": 60000000,
        "largest": 900000000}
    ], "programs": [
      {"name": "Quote", "layers": [
        {"name": "first excess", "deductible": 25000000, "event_limit": 75000000,
          "yearly_cap": 75000000, "premium": 1300000, "percent_paid": 87.5,
          "sublimits": [
            {"name": "legal", "losses": ["lawsuits"], "yearly_cap": 30000000},
            {"name": "cyber", "losses": ["outages", "data breaches"], "yearly_cap": 25000000}
          ]},
        {"name": "primary", "deductible": 5000000, "event_limit": 20000000,
          "yearly_cap": 30000000, "premium": 3400000, "yearly_deductible": 10000000,
          "percent_paid": 90, "excludes": ["errors"],
          "sublimits": [
            {"name": "cyber", "losses": ["data breaches"], "yearly_cap": 15000000}
          ]}
      ]},
      {"name": "Shared", "layers": [
        {"name": "only", "deductible": 5000000, "event_limit": 20000000, "yearly_cap": 30000000,
          "yearly_deductible": 0, "sublimits": [], "percent_paid": 66.67}
      ]}
    ]}
    `

  stdout = """
    1,000 years simulated with seed 1. Amounts are in dollars.

    An average year           No insurance        Quote       Shared
      Losses                    33,007,228   33,007,228   33,007,228
      Insured                            0    6,058,907    6,488,285
      Retained                  33,007,228   26,948,321   26,518,943
      Premiums                           0    4,700,000            0
      Retained plus premiums    33,007,228   31,648,321   26,518,943

    Retained in a bad year    No insurance        Quote       Shared
      90% (1 in 10)             61,243,398   41,258,705   43,812,316
      99% (1 in 100)           148,959,929  108,498,985  128,958,929  UNRELIABLE
      Worst simulated          484,802,326  445,123,872  464,801,326
        in year                         65           65           65
    UNRELIABLE: 99% has 10 years beyond it, and needs 100, which takes a run of 10,000.

    No insurance: its worst 100 years (beyond 90%)
      Kind of loss   Average loss     Retained    Share  Years as the largest
      data breaches    44,257,435   44,257,435   42.83%                    42
      lawsuits         39,421,031   39,421,031   38.15%                    49
      outages          13,123,007   13,123,007   12.70%                     8
      errors            6,541,311    6,541,311    6.33%                     1
      All             103,342,784  103,342,784  100.00%                   100

    Quote: its layers
      Layer           Premium  Average paid  Years with cap used up
      primary       3,400,000     3,803,159              16 (1.60%)
      first excess  1,300,000     2,255,748               1 (0.10%)

    Quote: its yearly deductibles and sublimits
      Term                              Amount  Years used up
      primary: yearly deductible    10,000,000   390 (39.00%)
      primary: cyber sublimit       15,000,000     29 (2.90%)
      first excess: legal sublimit  30,000,000     15 (1.50%)
      first excess: cyber sublimit  25,000,000     29 (2.90%)

    Quote: its worst 100 years (beyond 90%)
      Kind of loss   Average loss    Retained    Share  Years as the largest
      data breaches    43,273,994  30,712,283   43.02%                    35
      lawsuits         33,194,541  21,369,660   29.93%                    41
      outages          13,946,896  11,560,300   16.19%                    17
      errors            8,428,725   7,747,894   10.85%                     7
      All              98,844,155  71,390,137  100.00%                   100

    Shared: its layers
      Layer  Premium  Average paid  Years with cap used up
      only         0     6,488,286              59 (5.90%)

    Shared: its worst 100 years (beyond 90%)
      Kind of loss   Average loss    Retained    Share  Years as the largest
      data breaches    44,214,289  37,599,634   43.85%                    41
      lawsuits         39,291,987  31,000,759   36.15%                    50
      outages          12,901,193  10,856,814   12.66%                     8
      errors            6,735,411   6,289,302    7.33%                     1
      All             103,142,880  85,746,509  100.00%                   100

    """

  command = "report model.json --years 1000 --worst 90 -p 90 -p 99"
  expect oploss(source, command + each("", " --plain")) == printed(stdout)
}

test "of years that tie the earliest are the worst, and of kinds the first is the largest"
    with scenarios {
  source = `
    {"losses": [
      {"name": "outages", "per_year": 1, "median": 500, "one_in_100": 500, "largest": 500},
      {"name": "lawsuits", "per_year": 1, "median": 500, "one_in_100": 500, "largest": 500}
    ], "programs": [
      {"name": "Stop-loss", "layers": [
        {"name": "only", "deductible": 0, "event_limit": 1000000, "yearly_cap": 1000000,
          "yearly_deductible": 1000}
      ]}
    ]}
    `

  stdout = """
    3,000 years simulated with seed 1. Amounts are in dollars.

    An average year           No insurance  Stop-loss
      Losses                           984        984
      Insured                            0        252
      Retained                         984        732
      Premiums                           0          0
      Retained plus premiums           984        732

    Retained in a bad year    No insurance  Stop-loss
      90% (1 in 10)                  2,000      1,000
      Worst simulated                4,000      1,000
        in year                       1541          2

    No insurance: its worst 150 years (beyond 95%)
      Kind of loss  Average loss  Retained    Share  Years as the largest
      outages              1,310     1,310   50.13%                    82
      lawsuits             1,303     1,303   49.87%                    68
      All                  2,613     2,613  100.00%                   150

    Stop-loss: its layers
      Layer  Premium  Average paid  Years with cap used up
      only         0           252               0 (0.00%)

    Stop-loss: its yearly deductibles and sublimits
      Term                     Amount   Years used up
      only: yearly deductible   1,000  1,788 (59.60%)

    Stop-loss: its worst 150 years (beyond 95%)
      Kind of loss  Average loss  Retained    Share  Years as the largest
      outages                720       537   53.67%                   117
      lawsuits               657       463   46.33%                    33
      All                  1,377     1,000  100.00%                   150

    """

  expect oploss(source, "report model.json --years 3000 --worst 95 -p 90") == printed(stdout)
}
