const outage = 0
const lawsuit = 1

fn layer(deductible: Dollars, event_limit: Dollars, yearly_cap: Dollars) -> Layer {
  Layer { name: "layer", deductible, event_limit, yearly_cap }
}

// Returns what the bank retains of each of a year's outages, and what each layer pays in all.
fn settle_all(take layers: List<Layer>, losses: [Dollars]) -> (List<Dollars>, List<Dollars>) {
  program = Program { name: "program", layers }
  var coverage = Coverage(program), retained = List<Dollars>()
  for loss in losses { retained.push(coverage.settle(outage, loss)) }
  (retained, coverage.paid)
}

test "a layer pays above its deductible, up to its limit" {
  expect settle_all([layer(10, 50, 1000)], [0, 10, 11, 60, 61]) == ([0, 10, 10, 10, 11], [101])
}

test "a cap wears down, and the loss that uses it up is paid in part" {
  expect settle_all([layer(10, 50, 80)], [100, 100, 100]) == ([50, 70, 100], [80])
}

test "an excess layer keeps its deductible when the layer below is used up" {
  expect settle_all([layer(10, 40, 40), layer(50, 100, 500)], [70, 70]) == ([10, 50], [40, 40])
}

test "layers that overlap pay one above the other, and the second drops down" {
  expect settle_all([layer(10, 40, 40), layer(10, 100, 500)], [70, 70]) == ([10, 10], [40, 80])
}

test "an excluded cause is paid nothing, and leaves the cap alone" {
  program = Program { name: "program", layers: [Layer { ..layer(0, 50, 50), excluded: [lawsuit] }] }
  var coverage = Coverage(program)
  expect coverage.settle(lawsuit, 40) == 40
  expect coverage.settle(outage, 50) == 0
}

test "the largest amounts are exact" {
  all = layer(1, max_dollars, max_dollars)
  expect settle_all([all], [max_dollars, max_dollars]) == ([1, max_dollars - 1], [max_dollars])
}

type Small = Int where 0 <= it <= 40

data Terms { deductible: Small, event_limit: Small, yearly_cap: Small, excludes_lawsuits: Bool }

// The model offers each dollar of a loss to the layers in turn, and the first that may pay it does.
test "matches a model that pays a dollar at a time" (terms: List<Terms>, losses: [(Bool, Small)]) {
  layers = terms.sorted_by(term => term.deductible).map(term => Layer {
    ..layer(term.deductible, term.event_limit, term.yearly_cap),
    excluded: if term.excludes_lawsuits { [lawsuit] } else { [] },
  })

  program = Program { name: "program", layers }
  var coverage = Coverage(program), this_year = List.filled(layers.size, 0)
  for (is_lawsuit, loss) in losses {
    cause = if is_lawsuit { lawsuit } else { outage }
    var this_event = List.filled(layers.size, 0)
    for dollar in 1..=loss {
      for i, offered in layers {
        if dollar <= offered.deductible or offered.excluded.has(cause) { continue }
        if this_event[i] == offered.event_limit or this_year[i] == offered.yearly_cap { continue }
        this_event[i] += 1
        this_year[i] += 1
        break
      }
    }

    expect coverage.settle(cause, loss) == loss - this_event.sum()
    expect coverage.paid == this_year
  }
}
