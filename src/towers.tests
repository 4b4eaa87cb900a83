import ./coverage { Coverage, Layer, Sublimit }
import ./soundness

fn layer(deductible: Dollars, event_limit: Dollars, take excluded: List<Cause> = []) -> Layer {
  Layer { name: "layer", deductible, event_limit, yearly_cap: 1000, excluded }
}

fn Pile.numbers(self) -> List<Int> { @layers.map(layer => layer.number) }

// Returns the numbers of the layers in each pile of each tower, and then in each mixed pile. Layers
// are numbered through all the programs in turn.
fn shape(programs: [List<Layer>]) -> Text {
  found = arrange(programs.map(layers => Program { name: "program", layers }), 2)
  numbered = found.towers.map(
    tower => (
      tower.cover,
      tower.piles.map(pile => {
        pile.layers.map(own => programs[..own.program].sum(layers => layers.size) + own.number)
      }),
    )
  )

  towers = numbered.filter(tower => tower.0 is not none).map(tower => tower.1)
  "{towers} {numbered.filter(tower => tower.0 is none).flat_map(tower => tower.1)}"
}

test "layers that just touch stand alone, and share a tower with other programs' layers" {
  expect shape([[layer(10, 40), layer(50, 100)], [layer(20, 5)]]) == "[[[0], [2], [1]]] []"
}

test "layers that overlap are a pile, and so is one that they push the others into" {
  expect shape([[layer(10, 41), layer(50, 100)]]) == "[[[0, 1]]] []"
  expect shape([[layer(10, 40), layer(10, 40), layer(89, 1), layer(91, 1)]])
    == "[[[0, 1, 2], [3]]] []"
}

test "a layer can take more than its cap of a loss, by its yearly deductible" {
  capped = Layer { ..layer(10, 100), yearly_cap: 40 }
  expect shape([[capped, layer(50, 100)]]) == "[[[0], [1]]] []"
  expect shape([[Layer { ..capped, yearly_deductible: 1 }, layer(50, 100)]]) == "[[[0, 1]]] []"
}

test "layers for different causes don't overlap, until one covers both" {
  expect shape([[layer(10, 40, [0]), layer(10, 40, [1])]]) == "[[[0]], [[1]]] []"
  expect shape([[layer(10, 40, [0]), layer(10, 40, [1]), layer(20, 40)]]) == "[] [[0, 1, 2]]"
}

// Puts the first cause under the last of this many sublimits.
fn limited(deductible: Dollars, count: Size) -> Layer {
  Layer {
    ..layer(deductible, 10),
    sublimits: List.filled(count, Sublimit { name: "sublimit", yearly_cap: 5 }),
    sublimit_by_cause: [count - 1],
  }
}

test "piles with sublimits have a tower of their own" {
  expect shape([[layer(10, 10), limited(20, 1), layer(30, 10), limited(40, 1), layer(45, 10)]])
    == "[[[0], [2]], [[1], [3, 4]]] []"
}

test "layers share a field if they can, and none is split between two words" {
  layers = List.filled_by(22, i => limited(10 * i, 1 + i / 2))
  programs = [Program { name: "program", layers }]
  arranged = arrange(programs, 2)
  expect soundness.check(arranged, programs, 2)

  fields = arranged.towers[0].piles.filter_map(pile => pile.layers[0].sublimit_field)
  expect Set.of(fields.map(field => field.word * 32 + field.shift)).keys()
    == [1, 2, 4, 6, 9, 12, 15, 18, 22, 26, 32]
}

type Small = Int where 0 <= it <= 40

data Sample {
  deductible: Small,
  event_limit: Small,
  yearly_deductible: Small?,
  yearly_cap: Small,
  excluded: Bool?,
}

// Returns what each layer pays for these losses.
fn payments(take layers: List<Layer>, losses: [(Bool, Small)]) -> List<Dollars> {
  program = Program { name: "program", layers }
  var coverage = Coverage(program)
  for (cause, loss) in losses { _ = coverage.settle(Int(cause), 2 * loss) }
  coverage.paid
}

test "a pile pays the same by itself as in its program" (
  samples: [Sample],
  losses: [(Bool, Small)],
) {
  layers = samples.sorted_by(sample => sample.deductible).map(sample => Layer {
    name: "layer",
    deductible: 2 * sample.deductible,
    event_limit: sample.event_limit / 2,
    yearly_deductible: sample.yearly_deductible else 0,
    yearly_cap: sample.yearly_cap,
    excluded: if sample.excluded is some(cause) { [Int(cause)] } else { [] },
  })

  together = payments(layers, losses)
  arranged = arrange([Program { name: "program", layers }], 2)
  expect soundness.check(arranged, [Program { name: "program", layers }], 2)
  found = arranged.towers.flat_map(tower => tower.piles)
  expect found.flat_map(pile => pile.numbers()).sorted() == List.filled_by(layers.size, i => i)
  for pile in found {
    expect payments(pile.numbers().map(i => layers[i]), losses)
      == pile.numbers().map(i => together[i])
  }
}
