// Checks an arrangement before the lanes use it. In one that passes, each pile pays by itself just
// what its layers would pay in their program, so nothing has to be proved of how it was found.
part proofs/soundness

import ./coverage { Cause, Layer, Left, Program }
import ./events { Event }
import ./settlement
import ./towers { Arrangement, Seat, PiledLayer }
import ./wear { Claim, applies, sublimit_in }

// How far up a loss of this cause the first `count` layers could take.
spec fn top(layers: [Layer], cause: Cause, count: Int) -> Int {
  require 0 <= count <= layers.size

  if count == 0 { return 0 }
  (layer, before) = (layers[count - 1], top(layers, cause, count - 1))
  if layer.excluded.has(cause) { return before }
  max(before, layer.deductible) + min(layer.event_limit, layer.yearly_deductible + layer.yearly_cap)
}

// The last of the first `count` layers that covers this cause, or -1.
spec fn last_covering(layers: [Layer], cause: Cause, count: Int) -> Int {
  require 0 <= count <= layers.size
  claim -1 <= result < count

  if count == 0 { return -1 }
  if layers[count - 1].excluded.has(cause) {
    last_covering(layers, cause, count - 1)
  } else {
    count - 1
  }
}

// Whether the layers below this one could take a dollar of this cause that it could take.
spec fn overlaps(layers: [Layer], cause: Cause, number: Int) -> Bool {
  require 0 <= number < layers.size

  not layers[number].excluded.has(cause) and top(layers, cause, number) > layers[number].deductible
}

// Whether this is a true copy of one of the layers.
spec fn is_copy(
  arranged: Arrangement,
  own: PiledLayer,
  layers: [Layer],
  cause_count: Size,
) -> Bool {
  own.number < layers.size
    and own.deductible == layers[own.number].deductible
    and own.event_limit == layers[own.number].event_limit
    and own.yearly_deductible == layers[own.number].yearly_deductible
    and own.yearly_cap == layers[own.number].yearly_cap
    and own.sublimits == layers[own.number].sublimits.map(sublimit => sublimit.yearly_cap)
    and every cause in 0..cause_count {
      applies(arranged.words_for(cause), own.cover) == not layers[own.number].excluded.has(cause)
        and sublimit_in(arranged.words_for(cause), own) == layers[own.number].sublimit_for(cause)
    }
}

// Whether a pile has some of these layers in order, and with each, any that it overlaps from above.
pub spec fn is_sound_pile(
  arranged: Arrangement,
  pile: [PiledLayer],
  layers: [Layer],
  cause_count: Size,
) -> Bool {
  opaque
  settlement.is_in_order(layers)
    and (every own in pile { is_copy(arranged, own, layers, cause_count) })
    and (every j in 0..pile.size {
      every i in 0..j { pile[i].number < pile[j].number }
    })
    and every own in pile {
      every cause in 0..cause_count {
        if overlaps(layers, cause, own.number) {
          has_layer(pile, last_covering(layers, cause, own.number))
        }
      }
    }
}

spec fn has_layer(pile: [PiledLayer], number: Int) -> Bool {
  any own in pile { own.number == number }
}

pub spec fn is_seat(arranged: Arrangement, seat: Seat) -> Bool {
  seat.tower < arranged.towers.size
    and seat.pile < arranged.towers[seat.tower].piles.size
    and seat.position < arranged.towers[seat.tower].piles[seat.pile].layers.size
}

pub spec fn pile_at(arranged: Arrangement, seat: Seat) -> [PiledLayer] {
  require is_seat(arranged, seat)

  arranged.towers[seat.tower].piles[seat.pile].layers
}

// Whether each layer has a seat in a sound pile.
pub spec fn are_seated(
  arranged: Arrangement,
  seats: [Seat],
  layers: [Layer],
  cause_count: Size,
) -> Bool {
  seats.size == layers.size and every number, seat in seats {
    is_seat(arranged, seat)
      and pile_at(arranged, seat)[seat.position].number == number
      and is_sound_pile(arranged, pile_at(arranged, seat), layers, cause_count)
  }
}

pub spec fn is_sound(arranged: Arrangement, programs: [Program], cause_count: Size) -> Bool {
  arranged.seats.size == programs.size and every p, program in programs {
    are_seated(arranged, arranged.seats[p], program.layers, cause_count)
  }
}

fn is_covered(arranged: Arrangement, cover: Size, cause: Cause) -> Bool {
  claim result == applies(arranged.words_for(cause), cover)

  word = if arranged.labels_are_bits() { 0 } else { cover / 32 }
  (arranged.cause_words[word][cause] >> (cover % 32)) & 1 == 1
}

fn sublimit_of(arranged: Arrangement, own: PiledLayer, cause: Cause) -> Size? {
  claim result == sublimit_in(arranged.words_for(cause), own)

  field = try own.sublimit_field
  number = (arranged.cause_words[field.word][cause] >> field.shift) & field.mask
  if number == 0 { none } else { number - 1 }
}

// Whether a layer is at its seat, and the pile there has only layers whose seats are in it.
spec fn is_at_seat(
  arranged: Arrangement,
  seats: [Seat],
  layers: [Layer],
  cause_count: Size,
  number: Int,
) -> Bool {
  require 0 <= number < seats.size

  seat = seats[number]
  if not is_seat(arranged, seat) { return false }
  pile = pile_at(arranged, seat)
  pile[seat.position].number == number
    and is_copy(arranged, pile[seat.position], layers, cause_count)
    and every position, other in pile {
      seats.get(other.number) == Seat { ..seat, position }
        and (position == 0 or pile[position - 1].number < other.number)
    }
}

fn check_seat(
  arranged: Arrangement,
  seats: [Seat],
  layers: [Layer],
  cause_count: Size,
  number: Size,
) -> Bool {
  require number < seats.size
  claim if result { is_at_seat(arranged, seats, layers, cause_count, number) }

  (seat, layer) = (seats[number], layers[number])
  pile = arranged.towers[seat.tower].piles[seat.pile].layers
  own = pile[seat.position]
  if own.number != number or own.deductible != layer.deductible { return false }
  if own.event_limit != layer.event_limit or own.yearly_cap != layer.yearly_cap { return false }
  if own.yearly_deductible != layer.yearly_deductible { return false }
  if own.sublimits != layer.sublimits.map(sublimit => sublimit.yearly_cap) { return false }

  for cause, expected in layer.cover(cause_count) {
    if is_covered(arranged, own.cover, cause) != expected { return false }
    if sublimit_of(arranged, own, cause) != layer.sublimit_for(cause) { return false }
  }

  for position, other in pile {
    if seats.get(other.number) != Seat { ..seat, position } { return false }
    if position > 0 and pile[position - 1].number >= other.number { return false }
  }

  true
}

// Whether each layer that overlaps in this cause shares a pile with the last before it to cover it.
spec fn are_linked(seats: [Seat], layers: [Layer], cause: Cause, count: Int) -> Bool {
  require 0 <= count <= layers.size, seats.size == layers.size

  every number in 0..count {
    below = last_covering(layers, cause, number)
    if overlaps(layers, cause, number) {
      below >= 0
        and seats[below].tower == seats[number].tower
        and seats[below].pile == seats[number].pile
    }
  }
}

fn check_links(seats: [Seat], layers: [Layer], covers: [List<Bool>], cause: Cause) -> Bool {
  require seats.size == layers.size
  proved require covers.size == layers.size,
    every number, cover in covers { cover.get(cause) == not layers[number].excluded.has(cause) }

  claim if result { are_linked(seats, layers, cause, layers.size) }

  var reach = 0, below = -1
  for number, layer in layers {
    invariant reach == top(layers, cause, number), below == last_covering(layers, cause, number)

    if not covers[number][cause] { continue }
    if reach > layer.deductible {
      if seats[below].tower != seats[number].tower or seats[below].pile != seats[number].pile {
        return false
      }
    }

    reach = max(reach, layer.deductible)
      + min(layer.event_limit, layer.yearly_deductible + layer.yearly_cap)
    below = number
  }

  true
}

fn check_program(
  arranged: Arrangement,
  seats: [Seat],
  program: Program,
  cause_count: Size,
) -> Bool {
  claim if result { are_seated(arranged, seats, program.layers, cause_count) }

  layers = program.layers
  if seats.size != layers.size { return false }
  for number in 0..layers.size {
    if not check_seat(arranged, seats, layers, cause_count, number) { return false }
  }

  covers = layers.map(layer => layer.cover(cause_count))
  for cause in 0..cause_count {
    if not check_links(seats, layers, covers, cause) { return false }
  }

  prove every number, seat in seats {
    is_sound_pile(arranged, pile_at(arranged, seat), layers, cause_count)
  } by {
    checked_pile_is_sound(arranged, seats, layers, cause_count, number)
  }

  true
}

pub fn check(arranged: Arrangement, programs: [Program], cause_count: Size) -> Bool {
  claim if result { is_sound(arranged, programs, cause_count) }

  if arranged.seats.size != programs.size { return false }
  for p, program in programs {
    if not check_program(arranged, arranged.seats[p], program, cause_count) { return false }
  }

  true
}

// What a pile's layers have left, picked from those of its whole program.
pub spec fn picked(pile: [PiledLayer], left: [Left]) -> [Left] {
  pile.map(own => left.get(own.number) else Left { deductible: 0, cap: 0 })
}

pub spec fn claim_for(arranged: Arrangement, event: Event) -> Claim {
  Claim { words: arranged.words_for(event.cause), loss: event.loss }
}

// A sound pile pays the same by itself as in its program.
pub proof fn pays_as_in_its_program(
  arranged: Arrangement,
  pile: [PiledLayer],
  layers: [Layer],
  cause_count: Size,
  left: [Left],
  event: Event,
) {
  require is_sound_pile(arranged, pile, layers, cause_count), settlement.is_state(layers, left)
  require event.cause < cause_count
  claim wear.worn(pile, picked(pile, left), claim_for(arranged, event))
    == picked(pile, settlement.settled(layers, left, event))

  pile_left = picked(pile, left)
  first = claim_for(arranged, event)
  prove every j in 0..pile.size {
    wear.worn(pile, pile_left, first)[j] == picked(pile, settlement.settled(layers, left, event))[j]
  } by {
    worn_at(pile, pile_left, first, j)
    keeps_pace(pile, layers, left, event, first, pile[j].number, j)
    same_offer(pile, layers, left, event, first, j)
  }
}
