const outage = 0
const lawsuit = 1

fn layer(deductible: Dollars, event_limit: Dollars, yearly_cap: Dollars) -> Layer {
  Layer { name: "layer", deductible, event_limit, yearly_cap }
}

// Returns what the bank retains of each of a year's outages, and what each layer pays in all.
fn settle_all(take layers: List<Layer>, losses: [Dollars]) -> (List<Dollars>, List<Dollars>) {
  program = Program { name: "program", layers }
  var coverage = Coverage(program), retained = List<Dollars>()
  for loss in losses { retained.push(coverage.settle(outage, loss)) }
  (retained, coverage.paid)
}

test "a layer pays above its deductible, up to its limit" {
  expect settle_all([layer(10, 50, 1000)], [0, 10, 11, 60, 61]) == ([0, 10, 10, 10, 11], [101])
}

test "a cap wears down, and the loss that uses it up is paid in part" {
  expect settle_all([layer(10, 50, 80)], [100, 100, 100]) == ([50, 70, 100], [80])
}

test "an excess layer keeps its deductible when the layer below is used up" {
  expect settle_all([layer(10, 40, 40), layer(50, 100, 500)], [70, 70]) == ([10, 50], [40, 40])
}

test "layers that overlap pay one above the other, and the second drops down" {
  expect settle_all([layer(10, 40, 40), layer(10, 100, 500)], [70, 70]) == ([10, 10], [40, 80])
}

test "an excluded cause is paid nothing, and leaves the cap alone" {
  program = Program { name: "program", layers: [Layer { ..layer(0, 50, 50), excluded: [lawsuit] }] }
  var coverage = Coverage(program)
  expect coverage.settle(lawsuit, 40) == 40
  expect coverage.settle(outage, 50) == 0
}

test "the largest amounts are exact" {
  all = layer(1, max_dollars, max_dollars)
  expect settle_all([all], [max_dollars, max_dollars]) == ([1, max_dollars - 1], [max_dollars])
}

test "a layer pays its percent of what it has covered all year, rounded down" {
  half = Layer { ..layer(0, 50, 50), percent_paid: 50 }
  expect settle_all([half], [1, 1, 1]) == ([1, 0, 1], [1])
}

test "a limit and a cap are for all of a layer, and no later layer pays the bank's part" {
  most = Layer { ..layer(0, 20, 30), percent_paid: 90 }
  expect settle_all([most], [50, 50, 50]) == ([32, 41, 50], [27])
  expect settle_all([most, layer(0, 50, 500)], [50, 50, 50]) == ([2, 1, 0], [27, 120])
}

test "a yearly deductible wears down by what a layer is offered, and leaves its cap alone" {
  late = Layer { ..layer(10, 60, 100), yearly_deductible: 80 }
  expect settle_all([late], [10, 100, 100, 100, 100]) == ([10, 100, 60, 40, 100], [100])
}

test "no later layer pays a yearly deductible, even one of a layer with no cap" {
  empty = Layer { ..layer(0, 20, 0), yearly_deductible: 30 }
  expect settle_all([empty, layer(0, 50, 500)], [50, 50, 50]) == ([20, 10, 0], [0, 120])
}

test "kinds share a sublimit within the cap, and a later layer drops down to what it cuts off" {
  primary = Layer {
    ..layer(0, 50, 100),
    yearly_deductible: 10,
    sublimits: [Sublimit { name: "cyber", yearly_cap: 60 }],
    sublimit_by_cause: [0, none, 0],
  }

  program = Program { name: "program", layers: [primary, layer(0, 5, 500)] }
  var coverage = Coverage(program)
  expect coverage.settle(outage, 50) == 10
  expect coverage.settle(2, 50) == 25
  expect coverage.left[0] == Left { deductible: 0, cap: 40, sublimits: [0] }
  expect coverage.settle(outage, 50) == 45
  expect coverage.settle(lawsuit, 50) == 5
  expect coverage.paid == [100, 15]
}

type Small = Int where 0 <= it <= 40

data Sample {
  deductible: Small,
  event_limit: Small,
  yearly_cap: Small,
  excludes_lawsuits: Bool,
  yearly_deductible: Small?,
  percent_paid: PercentPaid?,
  sublimits: [Small; 2],
  sublimit_by_cause: [Bool?; 2],
}

// What a layer of the model has done this year. `owed` is in hundredths of a cent.
data Account {
  borne: Int = 0,
  covered: Int = 0,
  under: [Int; 2] = [0; 2],
  owed: Int = 0,
  paid: Int = 0,
}

// The model offers each dollar of a loss to the layers in turn, and the first that may take it
// does.
test "matches a model that pays a dollar at a time" (
  samples: List<Sample>,
  losses: [(Bool, Small)],
) {
  layers = samples.sorted_by(sample => sample.deductible).map(sample => Layer {
    ..layer(sample.deductible, sample.event_limit, sample.yearly_cap),
    excluded: if sample.excludes_lawsuits { [lawsuit] } else { [] },
    yearly_deductible: sample.yearly_deductible else 0,
    percent_paid: sample.percent_paid else 100,
    sublimits: sample.sublimits.map(yearly_cap => Sublimit { name: "sublimit", yearly_cap }),
    sublimit_by_cause: sample.sublimit_by_cause.map(
      own => own.map(is_second => Size(Int(is_second)))
    ),
  })

  program = Program { name: "program", layers }
  var coverage = Coverage(program), accounts = List.filled(layers.size, Account {})
  for (is_lawsuit, loss) in losses {
    cause = if is_lawsuit { lawsuit } else { outage }
    var this_event = List.filled(layers.size, 0), retained: Int = loss
    for dollar in 1..=loss {
      for i, offered in layers {
        edit account = accounts[i]
        if dollar <= offered.deductible or offered.excluded.has(cause) { continue }
        if this_event[i] == offered.event_limit { continue }
        if account.borne < offered.yearly_deductible {
          this_event[i] += 1
          account.borne += 1
          break
        }

        if account.covered == offered.yearly_cap { continue }
        if offered.sublimit_by_cause[cause] is some(place) {
          if account.under[place] == offered.sublimits[place].yearly_cap { continue }
          account.under[place] += 1
        }

        this_event[i] += 1
        account.covered += 1
        account.owed += offered.percent_paid.units
        if account.owed >= 10_000 {
          account.owed -= 10_000
          account.paid += 1
          retained -= 1
        }

        break
      }
    }

    expect coverage.settle(cause, loss) == retained
    expect coverage.paid == accounts.map(account => account.paid)
  }
}
