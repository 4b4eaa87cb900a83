import ./coverage { Sublimit }
import ./samples { small }

test "a year's outcome is the total of its ledger" {
  // This is the year that src/command/settling.tests lists loss by loss.
  expect simulate(Source(small(), 7), small().programs, 3, 1) == [
    Outcome { retained: [37], layers: [] },
    Outcome { retained: [18], layers: [LayerUse { paid: 19 }, LayerUse {}] },
  ]
}

test "caps are whole again each year, and no dollar is lost" (seed: u64) {
  [uninsured, insured] =
    simulate(Source(small(), seed), small().programs, 1, 200) else panic("there are two programs")

  payments = List.filled_by(200, year => uninsured.retained[year] - insured.retained[year])
  expect payments.all(paid => 0 <= paid <= 75 + 60)
  expect payments.sum() == insured.layers.sum(layer => layer.paid)
  expect payments.sum() > 75 + 60
}

test "a yearly deductible is used up by just its amount" {
  // In this year the low layer is offered $19.
  var program = copy small().programs[1]
  amount: Int = each(18, 19, 20)
  program.layers[0].yearly_deductible = amount
  expect simulate(Source(small(), 7), [program], 3, 1)[0].layers == [
    LayerUse { paid: Int(amount == 18), years_deductible_used_up: Int(amount < 20) },
    LayerUse {},
  ]
}

test "a sublimit is used up only by what the cap lets through" {
  var program = copy small().programs[1]
  edit low = program.layers[0]
  low.sublimits = [Sublimit { name: "outages", yearly_cap: 15 }]
  low.sublimit_by_cause = [0]
  cap: Int = each(14, 15, 16)
  low.yearly_cap = cap
  expect simulate(Source(small(), 7), [program], 3, 1)[0].layers[0] == LayerUse {
    paid: min(cap, 15),
    years_cap_used_up: Int(cap <= 15),
    years_sublimit_used_up: [Int(cap >= 15)],
  }
}
