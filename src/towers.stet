// Arranges the layers of all the programs by the causes that they cover, so that the lanes can sort
// out a year's losses once for all of them.
import ./coverage { Cause, Dollars, Layer, Program }

// A layer's terms. Layers are numbered through all the programs in turn.
pub data Terms {
  number: Size,
  deductible: Dollars,
  event_limit: Dollars,
  yearly_cap: Dollars,
  covers: List<Bool>,  // For each cause.
}

// Layers of one program that could pay the same dollar, and so have to be settled in turn. What
// they pay doesn't depend on any other layer. Most often there's just one.
pub data Pile { layers: List<Terms> } where layers.size > 0

pub fn Pile.deductible(self) -> Dollars { @layers[0].deductible }

// The piles, of any program, whose layers all cover just these causes, from the lowest deductible
// up.
pub data Tower { covers: List<Bool>, piles: List<Pile> } where piles.size > 0

pub fn Tower.deductible(self) -> Dollars { @piles[0].deductible() }

// `towers` are in order of their lowest deductibles. `mixed` has the piles that fit in none.
pub data Arrangement { towers: List<Tower>, mixed: List<Pile> }

fn terms(layer: Layer, number: Size, cause_count: Size) -> Terms {
  var covers = List.filled(cause_count, true)
  for cause in layer.excluded { covers[cause] = false }
  Terms {
    number,
    deductible: layer.deductible,
    event_limit: layer.event_limit,
    yearly_cap: layer.yearly_cap,
    covers,
  }
}

// How far up a loss of one cause the layers so far could pay, and the last of them that covers it.
data Reach { top: Int = 0, layer: Size = 0 }

// Splits one program's layers into piles.
fn piles(layers: [Terms], cause_count: Size) -> List<Pile> {
  var pile_of: List<Size> = List.filled_by(layers.size, i => i)
  var reaches = List.filled(cause_count, Reach {})
  for i, layer in layers {
    for cause in 0..cause_count {
      if not layer.covers[cause] { continue }
      Reach { top, layer: below } = copy reaches[cause]
      (upper, lower) = (pile_of[i], pile_of[below])
      if top > layer.deductible and upper != lower {
        for edit pile in pile_of {
          pile = if pile == upper { lower } else { pile }
        }
      }

      most = min(layer.event_limit, layer.yearly_cap)
      reaches[cause] = Reach { top: max(top, layer.deductible) + most, layer: i }
    }
  }

  var members = Map<Size, List<Terms>>()
  for i, layer in layers { members.get_or_insert(pile_of[i], []).push(layer) }
  members.map((_, found) => Pile { layers: found })
}

pub fn arrange(programs: [Program], cause_count: Size) -> Arrangement {
  var all = List<Pile>(), first = 0
  for program in programs {
    layers =
      List.filled_by(program.layers.size, i => terms(program.layers[i], first + i, cause_count))
    all.append(piles(layers, cause_count))
    first += layers.size
  }

  all.sort_by(pile => pile.deductible())
  var by_covers = Map<List<Bool>, List<Pile>>(), mixed = List<Pile>()
  for pile in all {
    covers = pile.layers[0].covers
    if pile.layers.all(layer => layer.covers == covers) {
      by_covers.get_or_insert(covers, []).push(pile)
    } else {
      mixed.push(pile)
    }
  }

  Arrangement { towers: by_covers.map((covers, found) => Tower { covers, piles: found }), mixed }
}
