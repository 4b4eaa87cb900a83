// Settles a pile of layers that overlap. Each passes on to the next the dollars that it didn't
// take.
part of lane_coverage

// Losses that a pile hasn't finished with. Each dollar below `reached` has been taken, or is under
// the deductibles to come.
data Unpaid<T: Amount> { labels: Row, losses: [T; width], reached: [T; width] }

inline fn fresh<T: Amount>(row: Priced<T>) -> Unpaid<T> {
  Unpaid { labels: row.labels, losses: row.losses, reached: [T.at_most(0); width] }
}

fn grow_unpaid<T: Amount>(edit unpaid: List<Unpaid<T>>, size: Size) {
  zeros = [T.at_most(0); width]
  unpaid.grow_to(size, Unpaid { labels: [0; width], losses: zeros, reached: zeros })
}

// Claims these losses from the first of the layers that remain of a pile. Moves the rows that have
// more to pay to the front, and returns how many there are. The rows' labels are only
// read if it `has_labels`, which a mixed pile or one with sublimits needs.
inline fn claim_first<T: Amount>(
  layers: Arrangement,
  has_labels: Bool,
  is_cap_only: Bool,
  remaining: [PiledLayer],
  edit left: [Balances],
  edit unpaid: [Unpaid<T>],
) -> Size {
  require remaining.size > 0, left.size == remaining.size
  spec all = unpaid_claims(layers, has_labels, old unpaid)
  proved require all_fit(all, largest<T>()), not is_cap_only or has_only_a_cap(left[0])
  claim result <= unpaid.size, left[1..] == (old left)[1..]
  claim wear.are_passed_on(
    remaining,
    old left,
    left[0],
    all,
    unpaid_claims(layers, has_labels, unpaid[..result]),
  )

  layer = remaining[0]
  deductible = T.at_most(layer.deductible)
  limit = T.at_most(layer.event_limit)
  next = T.at_most(remaining.get(1)?.deductible else Int.max_value())
  var cut = CutBalances.new<T>(is_cap_only, left[0]), count: Size = 0
  prove every k in 0..width {
    is_partway(remaining, lane(left, k), largest<T>(), cut.in_lane(k), [], [])
  } by {
    wear.nothing_is_passed_yet(remaining, lane(left, k))
  }

  for i in 0..unpaid.size {
    spec passed = unpaid_claims(layers, has_labels, unpaid[..count])

    invariant count <= i, unpaid[i..] == (old unpaid)[i..]
    invariant every k in 0..width {
      is_partway(remaining, lane(left, k), largest<T>(), cut.in_lane(k), all[k][..i], passed[k])
    }

    spec row = unpaid[i]
    spec kept = unpaid[..count]
    spec old_cut = cut
    losses = copy unpaid[i].losses
    claimed = if has_labels {
      covered(layers, layers.labels_are_bits(), layer.cover, unpaid[i].labels, losses)
    } else {
      losses
    }

    numbers = if has_labels and not is_cap_only {
      sublimit_numbers(layers, layer, unpaid[i].labels)
    } else {
      [u32(0); width]
    }

    var reached = copy unpaid[i].reached
    prove every k in 0..width { cut.in_lane(k).is_possible(is_cap_only) }
    cut.claim_row(is_cap_only, deductible, limit, next, claimed, numbers, edit reached)

    if has_labels { unpaid[count].labels = unpaid[i].labels }
    unpaid[count].losses = losses
    unpaid[count].reached = reached
    spec rest = unpaid[count]
    is_kept = any_lane(k => losses[k] > reached[k])
    count += Int(is_kept)

    prove unpaid[..count] == if is_kept { kept + [rest] } else { kept }
    prove every k in 0..width {
      is_partway(
        remaining,
        lane(left, k),
        largest<T>(),
        cut.in_lane(k),
        all[k][..i + 1],
        unpaid_claims(layers, has_labels, unpaid[..count])[k],
      )
    } by {
      so_far = unpaid_claims(layers, has_labels, kept)[k]
      more = unpaid_claim(layers, has_labels, rest, k)
      prove wear.fits(all[k], largest<T>()), all[k][i] == unpaid_claim(layers, has_labels, row, k)
      prove unpaid_claims(layers, has_labels, unpaid[..count])[k]
        == if is_kept { so_far + [more] } else { so_far }
      clamping_is_harmless(
        remaining,
        lane(left, k),
        largest<T>(),
        old_cut.in_lane(k),
        cut.in_lane(k),
        all[k],
        i,
        so_far,
        more,
        is_kept,
      )
    }
  }

  prove every k in 0..width { all[k][..unpaid.size] == all[k] }
  cut.save(is_cap_only, edit left[0])

  prove every k in 0..width {
    wear.is_passed_on(
      remaining,
      lane(old left, k),
      left[0].in_lane(k),
      all[k],
      unpaid_claims(layers, has_labels, unpaid[..count])[k],
    )
  } by {
    saving_is_exact(
      remaining,
      lane(old left, k),
      largest<T>(),
      cut.in_lane(k),
      all[k],
      left[0].in_lane(k),
    )
  }

  count
}

// Claims these losses from each of a pile's layers in turn.
inline fn claim_in_turn<T: Amount>(
  layers: Arrangement,
  has_labels: Bool,
  pile: Pile,
  edit left: [Balances],
  edit unpaid: [Unpaid<T>],
) {
  require left.size == pile.layers.size
  spec all = unpaid_claims(layers, has_labels, old unpaid)
  proved require all_fit(all, largest<T>())
  claim is_worn(pile.layers, old left, left, all)

  var waiting = unpaid.size, i: Size = 0
  while waiting > 0 and i < left.size {
    // The first `i` layers are settled, and the others need only the rows that are waiting.
    invariant wear.is_worn_up_to(
      pile.layers,
      old left,
      left,
      i,
      all,
      unpaid_claims(layers, has_labels, unpaid[..waiting]),
    )

    spec middle = left
    spec claims = unpaid_claims(layers, has_labels, unpaid[..waiting])
    remaining = pile.layers[i..]

    // A layer with only a cap left gets its own copy of the loop, for speed.
    if not has_any_left(left[i]) {
      proof wear.used_up_layer_passes_all_on(remaining, left[i..], claims, largest<T>())
    } else if has_only_a_cap(left[i]) {
      waiting =
        claim_first(layers, has_labels, true, remaining, edit left[i..], edit unpaid[..waiting])
    } else {
      waiting =
        claim_first(layers, has_labels, false, remaining, edit left[i..], edit unpaid[..waiting])
    }

    proof wear.one_more_layer(
      pile.layers,
      old left,
      middle,
      left,
      i,
      all,
      claims,
      unpaid_claims(layers, has_labels, unpaid[..waiting]),
      largest<T>(),
    )
    i += 1
  }

  proof wear.after_the_last_layer(
    pile.layers,
    old left,
    left,
    i,
    all,
    unpaid_claims(layers, has_labels, unpaid[..waiting]),
  )
}
