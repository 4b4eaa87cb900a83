import ./coverage { Sublimit }
import ./towers { Pile, Tower }

// The upper layer doesn't cover the second cause. The lower one ends at 50.
fn two_layers(upper_deductible: Int) -> Program {
  lower = Layer { name: "lower", deductible: 10, event_limit: 40, yearly_cap: 100 }
  upper = Layer { ..lower, name: "upper", deductible: upper_deductible, excluded: [1] }
  Program { name: "program", layers: [lower, upper] }
}

// Puts each layer in a pile by itself, whether or not they overlap.
fn apart(program: Program) -> Arrangement {
  piles = List.filled_by(2, number => {
    Layer { deductible, event_limit, yearly_cap, .. } = program.layers[number]
    Pile {
      layers: [
        PiledLayer { program: 0, number, deductible, event_limit, yearly_cap, cover: number },
      ],
    }
  })

  Arrangement {
    cause_words: [[0b11, 0b01]],
    towers: piles.map(pile => Tower { cover: pile.cover(), piles: [pile] }),
    seats: [[Seat {}, Seat { tower: 1 }]],
  }
}

test "layers can be settled apart only if they don't share a dollar" {
  expect check(apart(two_layers(50)), [two_layers(50)], 2)
  expect not check(apart(two_layers(49)), [two_layers(49)], 2)
}

type Slip =
  | deductible
  | event_limit
  | yearly_deductible
  | yearly_cap
  | sublimit
  | exclusion
  | order
  | missing_layer

test "an arrangement that differs from its program is refused" {
  var program = two_layers(50), arranged = apart(two_layers(50))
  match each(Slip.all) {
    :deductible => program.layers[1].deductible = 51
    :event_limit => program.layers[1].event_limit = 39
    :yearly_deductible => program.layers[1].yearly_deductible = 1
    :yearly_cap => program.layers[1].yearly_cap = 99
    :sublimit => program.layers[1].sublimits = [Sublimit { name: "sublimit", yearly_cap: 5 }]
    :exclusion => arranged.cause_words[0][1] = 0b11
    :order => arranged.seats[0].reverse()
    :missing_layer => arranged.seats[0].truncate(1)
  }

  expect not check(arranged, [program], 2)
}

test "an arrangement that puts a cause under the wrong sublimit is refused" {
  var program = two_layers(50)
  program.layers[0].sublimits = List.filled(2, Sublimit { name: "sublimit", yearly_cap: 5 })
  program.layers[0].sublimit_by_cause = [none, 1]
  var arranged = towers.arrange([program], 2)

  // The field comes after the bits of the two covers.
  number: u32 = each(0, 1, 2, 3)
  arranged.cause_words[0][1] = 0b01 | (number << 2)
  expect check(arranged, [program], 2) == (number == 2)
}
