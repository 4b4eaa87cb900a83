// The lemmas that the proofs in src/soundness.stet use.
part of soundness

proof fn checked_pile_is_sound(
  arranged: Arrangement,
  seats: [Seat],
  layers: [Layer],
  cause_count: Size,
  number: Int,
) {
  require seats.size == layers.size, 0 <= number < seats.size, settlement.is_in_order(layers)
  require every n in 0..seats.size { is_at_seat(arranged, seats, layers, cause_count, n) }
  require every cause in 0..cause_count { are_linked(seats, layers, cause, layers.size) }
  claim is_sound_pile(arranged, pile_at(arranged, seats[number]), layers, cause_count)

  seat = seats[number]
  pile = pile_at(arranged, seat)
  prove every position, own in pile {
    own.number < seats.size and seats[own.number] == Seat { ..seat, position }
  }

  prove every own in pile {
    every cause in 0..cause_count {
      if overlaps(layers, cause, own.number) {
        has_layer(pile, last_covering(layers, cause, own.number))
      }
    }
  } by {
    below = last_covering(layers, cause, own.number)
    prove is_at_seat(arranged, seats, layers, cause_count, below)
  }
}

// What's passed on to the layer at position `j` of a pile.
spec fn claim_at(pile: [PiledLayer], pile_left: [Left], first: Claim, j: Int) -> Claim {
  require 0 <= j <= pile.size, pile_left.size == pile.size
  claim result.words == first.words, result.loss == first.loss

  if j == 0 {
    first
  } else {
    claim_at(pile, pile_left, first, j - 1).after(pile[j - 1], pile_left[j - 1])
  }
}

proof fn worn_from(pile: [PiledLayer], pile_left: [Left], first: Claim, j: Int) {
  require 0 <= j <= pile.size, pile_left.size == pile.size
  claim wear.worn(pile, pile_left, first)[j..]
    == wear.worn(pile[j..], pile_left[j..], claim_at(pile, pile_left, first, j))

  if j > 0 { worn_from(pile, pile_left, first, j - 1) }
}

proof fn worn_at(pile: [PiledLayer], pile_left: [Left], first: Claim, j: Int) {
  require 0 <= j < pile.size, pile_left.size == pile.size
  claim wear.worn(pile, pile_left, first)[j]
    == claim_at(pile, pile_left, first, j).leaves(pile[j], pile_left[j])

  worn_from(pile, pile_left, first, j)
}

// What a sound pile says of one cause.
spec fn follows(pile: [PiledLayer], layers: [Layer], cause: Cause, words: [u32]) -> Bool {
  settlement.is_in_order(layers)
    and (every j in 0..pile.size {
      every i in 0..j { pile[i].number < pile[j].number }
    })
    and every own in pile {
      own.number < layers.size
        and own.deductible == layers[own.number].deductible
        and own.event_limit == layers[own.number].event_limit
        and applies(words, own.cover) == not layers[own.number].excluded.has(cause)
        and sublimit_in(words, own) == layers[own.number].sublimit_for(cause)
        and (not overlaps(layers, cause, own.number)
          or has_layer(pile, last_covering(layers, cause, own.number)))
    }
}

proof fn reached_is_within_top(layers: [Layer], left: [Left], event: Event, count: Int) {
  require settlement.is_state(layers, left), 0 <= count <= layers.size
  claim settlement.reached(layers, left, event, count) <= top(layers, event.cause, count)
}

// Whether a pile that has reached this far is in step with its program, just before layer `number`.
// It's never ahead, and it's only behind if another pile's layer was the last to cover the cause.
spec fn is_in_step(
  pile: [PiledLayer],
  layers: [Layer],
  left: [Left],
  event: Event,
  number: Int,
  reached: Int,
) -> Bool {
  require 0 <= number < layers.size, left.size == layers.size

  whole = settlement.reached(layers, left, event, number)
  reached <= max(whole, layers[number].deductible)
    and (reached >= min(whole, event.loss)
      or not has_layer(pile, last_covering(layers, event.cause, number)))
}

proof fn same_offer(
  pile: [PiledLayer],
  layers: [Layer],
  left: [Left],
  event: Event,
  first: Claim,
  j: Int,
) {
  require follows(pile, layers, event.cause, first.words), settlement.is_state(layers, left)
  require 0 <= j < pile.size, first.loss == event.loss

  spec number = pile[j].number
  spec own = claim_at(pile, picked(pile, left), first, j)

  require is_in_step(pile, layers, left, event, number, own.reached)

  claim own.offer(pile[j]) == settlement.offered(layers, left, event, number)
  claim if not layers[number].excluded.has(event.cause) {
    own.start(pile[j]) == min(settlement.start(layers, left, event, number), event.loss)
  }

  reached_is_within_top(layers, left, event, number)
}

// `j` of the pile's layers come before layer `number`.
proof fn keeps_pace(
  pile: [PiledLayer],
  layers: [Layer],
  left: [Left],
  event: Event,
  first: Claim,
  number: Int,
  j: Int,
) {
  require follows(pile, layers, event.cause, first.words), settlement.is_state(layers, left)
  require first.loss == event.loss,
    first.reached == 0,
    0 <= number < layers.size,
    0 <= j <= pile.size
  require j == 0 or pile[j - 1].number < number, j == pile.size or number <= pile[j].number
  decreases number
  claim is_in_step(
    pile,
    layers,
    left,
    event,
    number,
    claim_at(pile, picked(pile, left), first, j).reached,
  )

  if number > 0 {
    if j > 0 and pile[j - 1].number == number - 1 {
      keeps_pace(pile, layers, left, event, first, number - 1, j - 1)
      same_offer(pile, layers, left, event, first, j - 1)
    } else {
      keeps_pace(pile, layers, left, event, first, number - 1, j)
    }
  }
}
