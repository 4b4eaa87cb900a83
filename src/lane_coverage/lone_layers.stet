// Settles a pile of one layer, which overlaps no other. `claim_in_turn` would give the same
// answers, but most piles are like this, so they have faster loops of their own.
part of lane_coverage

// Takes what a layer is offered off its yearly deductible, and then off its cap.
inline fn wear_down<T: Amount>(edit left: Balances, offered: [T; width]) {
  proved require every k in 0..width { offered[k].dollars() >= 0 }
  claim every k in 0..width {
    left.in_lane(k) == settlement.after((old left).in_lane(k), none, offered[k].dollars())
  }

  var rest = [0; width]
  for k in 0..width { rest[k] = offered[k].dollars() }
  if edit left.deductible is some(own) {
    for k in 0..width {
      borne = min(rest[k], own[k])
      own[k] -= borne
      rest[k] -= borne
    }
  }

  for k in 0..width { left.cap[k] = max(left.cap[k] - rest[k], 0) }
}

// Claims these losses from a layer with no sublimits. Their order makes no difference to what it
// pays, so it only has to add them up. Moves the rows with a loss above `next` to the front, and
// returns how many there are.
inline fn claim_alone<T: Amount, R: Queued of T>(
  layers: Arrangement,
  layer: PiledLayer,
  edit left: Balances,
  edit queue: [R],
  next: T,
) -> Size {
  spec all = row_claims(layers, old queue)
  proved require not R.has_labels, all_fit(all, largest<T>())
  claim is_worn([layer], [old left], [left], all)
  claim result <= queue.size,
    queue[..result] == (old queue).filter(own => has_loss_above(own.amounts(), next))

  bottom = T.at_most(layer.deductible)
  top = T.at_most(layer.deductible + layer.event_limit)

  // The deductibles are all taken off first. That may wrap, but the claims end up no larger than
  // the losses' total, which fits.
  deductibles = bottom.dollars() * queue.size
  var claims = [T.wrapped(-deductibles); width], count: Size = 0
  spec var ahead = deductibles
  for row in 0..queue.size {
    invariant count <= row, queue[row..] == (old queue)[row..]
    invariant ahead == bottom.dollars() * (queue.size - row), 0 <= ahead <= deductibles
    invariant every k in 0..width {
      owed = wear.uncapped(layer, all[k][..row])
      owed <= largest<T>() and claims[k] == T.wrapped(owed - ahead)
    }

    queued = copy queue[row]
    losses = queued.amounts()
    prove every k in 0..width {
      owed = wear.uncapped(layer, all[k][..row + 1])
      owed <= largest<T>()
        and owed - wear.uncapped(layer, all[k][..row])
          == min(max(losses[k], bottom), top).dollars() - bottom.dollars()
    } by {
      prove wear.fits(all[k], largest<T>()), all[k][row].loss == losses[k].dollars()
      wear.uncapped_part_fits(layer, all[k], row, largest<T>())
    }

    for k in 0..width { claims[k] = claims[k].plus(min(max(losses[k], bottom), top)) }
    queue[count] = queued
    count += Int(any_lane(k => losses[k] > next))
    spec ahead -= bottom.dollars()
  }

  prove every k in 0..width { claims[k].dollars() == wear.uncapped(layer, all[k]) }
  wear_down(edit left, claims)

  prove every k in 0..width {
    lane([left], k) == wear.worn_by([layer], lane([old left], k), all[k])
  } by {
    prove lane([old left], k) == [(old left).in_lane(k)], lane([left], k) == [left.in_lane(k)]
    wear.lone_layer_pays_a_sum(layer, (old left).in_lane(k), all[k])
  }

  count
}

// Does what `claim_alone` does, for a layer with sublimits. The order of its losses decides which
// of those they wear down before the cap runs out. It's a near copy of `claim_first`, which stays
// for speed: with no layer to pass dollars on to, it works on the queue in place.
inline fn claim_in_order<T: Amount, R: Queued of T>(
  layers: Arrangement,
  layer: PiledLayer,
  edit left: Balances,
  edit queue: [R],
  next: T,
) -> Size {
  spec all = row_claims(layers, old queue)
  proved require R.has_labels, all_fit(all, largest<T>()), are_covered(layers, queue, layer.cover)
  claim is_worn([layer], [old left], [left], all)
  claim result <= queue.size,
    queue[..result] == (old queue).filter(row => has_loss_above(row.amounts(), next))

  deductible = T.at_most(layer.deductible)
  limit = T.at_most(layer.event_limit)
  var cut = CutBalances.new<T>(false, left), count: Size = 0
  for i in 0..queue.size {
    invariant count <= i, queue[i..] == (old queue)[i..]
    invariant every k in 0..width {
      has_followed([layer], [left.in_lane(k)], largest<T>(), cut.in_lane(k), all[k][..i])
    }

    spec old_cut = cut
    row = copy queue[i]
    losses = row.amounts()
    var reached = [T.at_most(0); width]
    cut.claim_row(
      false,
      deductible,
      limit,
      next,
      losses,
      sublimit_numbers(layers, layer, row.label_row()),
      edit reached,
    )
    prove every k in 0..width {
      has_followed([layer], [left.in_lane(k)], largest<T>(), cut.in_lane(k), all[k][..i + 1])
    } by {
      prove wear.fits(all[k], largest<T>()), all[k][i] == row_claim(layers, row, k)
      following_one_more(
        [layer],
        [left.in_lane(k)],
        largest<T>(),
        old_cut.in_lane(k),
        cut.in_lane(k),
        all[k],
        i,
      )
    }

    queue[count] = row
    count += Int(any_lane(k => losses[k] > next))
  }

  cut.save(false, edit left)
  count
}
