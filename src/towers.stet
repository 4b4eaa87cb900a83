// Arranges the layers of all the programs by the causes that they cover, so that the lanes can sort
// out a year's losses once for all of them.
import ./coverage { Cause, Dollars, Program }

// Whether each cause is covered.
type Cover = List<Bool>

// Some of the bits in one of a cause's words. They hold the position of its sublimit plus one, or 0
// if it has none.
pub data Field { word: Size, shift: Int where 0 <= it < 32, mask: u32 }

// What the lanes need of a program's layer, which is at `number` in its list.
pub data PiledLayer {
  program: Size,
  number: Size,
  deductible: Dollars,
  event_limit: Dollars,
  yearly_deductible: Dollars = 0,
  yearly_cap: Dollars,
  cover: Size,  // Layers that cover the same causes have the same number here.
  sublimits: List<Dollars> = [],
  sublimit_field: Field? = none,
}

// Layers of one program that could take the same dollar, and so have to be settled in turn. What
// they pay doesn't depend on any other layer. Most often there's just one.
pub data Pile { layers: List<PiledLayer> }
  where layers.size > 0, layers.is_sorted_by(layer => layer.deductible)

pub fn Pile.deductible(self) -> Dollars { @layers[0].deductible }

// Returns the cover that all its layers have, or none if it's *mixed*.
pub fn Pile.cover(self) -> Size? {
  cover = @layers[0].cover
  if @layers.all(layer => layer.cover == cover) { cover } else { none }
}

pub fn Pile.has_sublimits(self) -> Bool { @layers.any(layer => layer.sublimit_field is not none) }

// The piles, of any program, that have this cover, from the lowest deductible up. Those with
// sublimits have a tower of their own, since they have to tell the covered causes apart.
pub data Tower { cover: Size?, has_sublimits: Bool = false, piles: List<Pile> }
  where piles.size > 0,
    piles.is_sorted_by(pile => pile.deductible()),
    piles.all(pile => pile.cover() == cover and pile.has_sublimits() == has_sublimits)

pub fn Tower.deductible(self) -> Dollars { @piles[0].deductible() }

// Where a layer is in an arrangement.
pub data Seat { tower: Size = 0, pile: Size = 0, position: Size = 0 }

// Each cause has some words of 32 bits, and `cause_words[word][cause]` is one of them. They begin
// with a bit for each cover, which is set if it applies to the cause. The fields that hold the
// sublimits' numbers come after those.
pub data Arrangement {
  cause_words: List<List<u32>>,
  towers: List<Tower>,
  seats: List<List<Seat>>,  // For each layer of each program.
} where towers.is_sorted_by(tower => tower.deductible())

// How far up a loss of one cause the layers so far could take, and the last of them that covers it.
data Reach { top: Int = 0, layer: Size = 0 }

// Splits one program's layers into piles.
fn piles(layers: [PiledLayer], covers: [Cover], cause_count: Size) -> List<Pile> {
  var pile_of: List<Size> = List.filled_by(layers.size, i => i)
  var reaches = List.filled(cause_count, Reach {})
  for i, layer in layers {
    for cause in 0..cause_count {
      if not covers[layer.cover][cause] { continue }
      Reach { top, layer: below } = copy reaches[cause]
      (upper, lower) = (pile_of[i], pile_of[below])
      if top > layer.deductible and upper != lower {
        for edit pile in pile_of {
          pile = if pile == upper { lower } else { pile }
        }
      }

      most = min(layer.event_limit, layer.yearly_deductible + layer.yearly_cap)
      reaches[cause] = Reach { top: max(top, layer.deductible) + most, layer: i }
    }
  }

  var members = Map<Size, List<PiledLayer>>()
  for i, layer in layers { members.get_or_insert(pile_of[i], []).push(layer) }
  members.map((_, found) => Pile { layers: found })
}

fn seats(programs: [Program], towers: [Tower]) -> List<List<Seat>> {
  var found = programs.map(program => List.filled(program.layers.size, Seat {}))
  for t, tower in towers {
    for p, pile in tower.piles {
      for position, layer in pile.layers {
        found[layer.program][layer.number] = Seat { tower: t, pile: p, position }
      }
    }
  }

  found
}

fn bits_by_cause(covers: [Cover], cause_count: Size) -> List<u32> {
  require covers.size <= 32

  List.filled_by(cause_count, cause => {
    var bits: u32 = 0
    for place, cover in covers { bits |= u32(Int(cover[cause])) << place }
    bits
  })
}

// The causes' words as they're filled, with how many of each cause's bits are taken.
data Packing { cause_words: List<List<u32>>, bits_taken: Size }

fn Packing.new(covers: [Cover], cause_count: Size) -> Packing {
  Packing {
    cause_words: covers.chunks(32).map(some_covers => bits_by_cause(some_covers, cause_count)),
    bits_taken: covers.size,
  }
}

// Adds a field of `size` bits that holds each cause's number. It's never split between two words.
fn Packing.add_field(edit self, numbers: [Int], size: Size) -> Field {
  start = if @bits_taken % 32 + size > 32 { @bits_taken.round_up(32) } else { @bits_taken }
  field = Field { word: start / 32, shift: start % 32, mask: u32((1 << size) - 1) }
  @bits_taken = start + size

  if field.word == @cause_words.size { @cause_words.push(List.filled(numbers.size, u32(0))) }
  for cause, number in numbers {
    @cause_words[field.word][cause] |= u32(number) << field.shift
  }

  field
}

// Gives a field to each layer that has sublimits. Those that group the causes alike share one.
fn add_fields(
  edit piled: [List<PiledLayer>],
  edit packing: Packing,
  programs: [Program],
  cause_count: Size,
) {
  var fields = Map<List<Int>, Field>()
  for p, program in programs {
    for number, layer in program.layers {
      if layer.sublimits.is_empty() { continue }
      numbers = List.filled_by(
        cause_count,
        cause => layer.sublimit_for(cause).map(place => place + 1) else 0,
      )
      size = 64 - layer.sublimits.size.leading_zeros()
      piled[p][number].sublimit_field =
        fields.get_or_insert_by(numbers, () => packing.add_field(numbers, size))
    }
  }
}

pub fn arrange(programs: [Program], cause_count: Size) -> Arrangement {
  var places = Map<Cover, Size>(), piled = List.filled(programs.size, List<PiledLayer>())
  for p, program in programs {
    for number, layer in program.layers {
      piled[p].push(PiledLayer {
        program: p,
        number,
        deductible: layer.deductible,
        event_limit: layer.event_limit,
        yearly_deductible: layer.yearly_deductible,
        yearly_cap: layer.yearly_cap,
        cover: places.get_or_insert(layer.cover(cause_count), places.size),
        sublimits: layer.sublimits.map(sublimit => sublimit.yearly_cap),
      })
    }
  }

  covers = places.keys()
  var packing = Packing(covers, cause_count)
  add_fields(edit piled, edit packing, programs, cause_count)
  all = piled.flat_map(layers => piles(layers, covers, cause_count))
  towers = all
    .sorted_by(pile => pile.deductible())
    .group_by(pile => (pile.cover(), pile.has_sublimits()))
    .map(((cover, has_sublimits), found) => Tower { cover, has_sublimits, piles: found })

  Arrangement { cause_words: packing.cause_words, seats: seats(programs, towers), towers }
}

// A lane carries a label with each loss, which says who covers it and under which sublimits. That's
// its cause's word if there's only one, and otherwise just the cause.
pub fn Arrangement.labels_are_bits(self) -> Bool { @cause_words.size == 1 }

// A cause's words, and those that a label stands for.
pub spec fn Arrangement.words_for(self, cause: Int) -> [u32] {
  @cause_words.map(bits => bits.get(cause) else 0)
}

pub spec fn Arrangement.words_of(self, label: u32) -> [u32] {
  if @cause_words.size == 1 { [label] } else { @words_for(label) }
}

pub fn Arrangement.label(self, cause: Cause) -> u32 {
  claim @words_of(result) == @words_for(cause)

  if @labels_are_bits() { @cause_words[0][cause] } else { u32(cause) }
}
