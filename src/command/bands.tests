// Layers that share a band are refused, and no others.
import server/scenarios
import ./harness { lawsuits_and_outages, model_of, oploss, printed, refused }

const shared_band_reason = `model.json: layers "Alpha" and "Beta" of "Shared" may share a band, `
  + "since they have the same deductible, a kind of loss in common and percents that add up to "
  + "100 or less. Write shares of one band as one layer with their percents added"

test "two halves of one band are refused" with scenarios {
  source = `
    {"losses": [
      {"name": "lawsuits", "per_year": 1, "median": 5000000, "one_in_100": 5000000,
        "largest": 5000000}
    ], "programs": [
      {"name": "Shared", "layers": [
        {"name": "Alpha", "deductible": 1000000, "event_limit": 10000000, "yearly_cap": 100000000,
          "percent_paid": 50},
        {"name": "Beta", "deductible": 1000000, "event_limit": 10000000, "yearly_cap": 100000000,
          "percent_paid": 50}
      ]}
    ]}
    `

  command = "report model.json" + each("", " --csv", " --plain")
  expect oploss(source, "{command} --years 100") == refused(shared_band_reason)
}

test "a shared band is refused whatever its other terms, and whichever program is asked for"
    with scenarios {
  source = model_of(lawsuits_and_outages, `
    {"name": "Sound", "layers": [
      {"name": "only", "deductible": 1000000, "event_limit": 10000000, "yearly_cap": 100000000,
        "percent_paid": 90}
    ]},
    {"name": "Shared", "layers": [
      {"name": "Alpha", "deductible": 1000000, "event_limit": 10000000, "yearly_cap": 100000000,
        "percent_paid": 33.33, "excludes": ["outages"]},
      {"name": "Whole", "deductible": 1000000, "event_limit": 10000000, "yearly_cap": 100000000,
        "percent_paid": 100},
      {"name": "Beta", "deductible": 1000000, "event_limit": 5000000, "yearly_cap": 5000000,
        "percent_paid": 40}
    ]}
    `)

  expect oploss(source, "year model.json 1 Sound") == refused(shared_band_reason)
}

test "layers that just miss sharing a band are settled one after the other" with scenarios {
  source = model_of(lawsuits_and_outages, `
    {"name": "Over", "layers": [
      {"name": "Alpha", "deductible": 1000000, "event_limit": 10000000, "yearly_cap": 100000000,
        "percent_paid": 50},
      {"name": "Beta", "deductible": 1000000, "event_limit": 10000000, "yearly_cap": 100000000,
        "percent_paid": 50.01}
    ]},
    {"name": "Higher", "layers": [
      {"name": "Alpha", "deductible": 1000000, "event_limit": 10000000, "yearly_cap": 100000000,
        "percent_paid": 50},
      {"name": "Beta", "deductible": 1000001, "event_limit": 10000000, "yearly_cap": 100000000,
        "percent_paid": 50}
    ]},
    {"name": "By cause", "layers": [
      {"name": "Alpha", "deductible": 1000000, "event_limit": 10000000, "yearly_cap": 100000000,
        "percent_paid": 50, "excludes": ["outages"]},
      {"name": "Beta", "deductible": 1000000, "event_limit": 10000000, "yearly_cap": 100000000,
        "percent_paid": 50, "excludes": ["lawsuits"]}
    ]}
    `)

  stdout = """
    Figure,No insurance,Over,Higher,By cause
    Average losses,11677914,11677914,11677914,11677914
    Average insured,0,4284745,4284684,3980422
    Average retained,11677914,7393169,7393230,7697492
    Premiums,0,0,0,0
    Average retained plus premiums,11677914,7393169,7393230,7697492
    Retained at 50%,9475566,6000000,6000000,6000000
    Worst simulated,121508435,98601527,98602527,103602527

    """

  command = "report model.json --csv --years 400 -p 50"
  expect oploss(source, command) == printed(stdout)
}
