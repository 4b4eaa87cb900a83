// Wears down one layer a row at a time, for piles in which the order of the losses matters.
part of lane_coverage

// What a layer has left, with each amount cut down to what a T can hold. Losses whose total fits in
// one can't use up any more.
data CutBalances<T: Amount> { deductible: [T; width], cap: [T; width], sublimits: List<[T; width]> }

inline fn has_only_a_cap(left: Balances) -> Bool {
  left.deductible is none and left.sublimits.is_empty()
}

inline fn cut_down<T: Amount>(amounts: Amounts) -> [T; width] {
  claim every k in 0..width { result[k].dollars() == min(amounts[k], largest<T>()) }

  var cut = [T.at_most(0); width]
  for k in 0..width { cut[k] = T.at_most(amounts[k]) }
  cut
}

// Returns what's really left of amounts that were cut down, and then worn down to `cut`.
inline fn restore<T: Amount>(amounts: Amounts, cut: [T; width]) -> Amounts {
  proved require every k in 0..width { 0 <= cut[k].dollars() <= min(amounts[k], largest<T>()) }
  claim every k in 0..width {
    result[k] == restored(amounts[k], largest<T>(), cut[k].dollars())
  }

  before = cut_down<T>(amounts)
  var spent = [0; width], left: Amounts = [0; width]
  for k in 0..width { spent[k] = before[k].minus(cut[k]).dollars() }
  for k in 0..width { left[k] = amounts[k] - spent[k] }
  left
}

// Here and below, for speed, only the cap is looked at if the layer `is_cap_only`.
inline fn CutBalances.new<T: Amount>(is_cap_only: Bool, left: Balances) -> CutBalances<T> {
  proved require not is_cap_only or has_only_a_cap(left)
  claim every k in 0..width {
    result.in_lane(k).mirrors(left.in_lane(k), left.in_lane(k), largest<T>(), 0)
  }

  var cut = CutBalances {
    deductible: [T.at_most(0); width],
    cap: cut_down<T>(left.cap),
    sublimits: [],
  }

  if not is_cap_only {
    if left.deductible is some(amounts) { cut.deductible = cut_down<T>(amounts) }
    cut.sublimits = left.sublimits.map(amounts => cut_down<T>(amounts))
  }

  cut
}

// Wears down the balances that these were cut down from, by as much as these have been.
inline fn CutBalances.save(self, is_cap_only: Bool, edit left: Balances) {
  proved require not is_cap_only or has_only_a_cap(left)
  proved require every k in 0..width { @in_lane(k).is_within(left.in_lane(k), largest<T>()) }
  claim every k in 0..width {
    @in_lane(k).stands_for((old left).in_lane(k), left.in_lane(k), largest<T>())
  }

  left.cap = restore(left.cap, @cap)
  if not is_cap_only {
    if edit left.deductible is some(amounts) { amounts = restore(amounts, @deductible) }
    for place, cut in @sublimits {
      invariant every done in 0..place {
        every k in 0..width {
          left.sublimits[done][k]
            == restored((old left).sublimits[done][k], largest<T>(), @sublimits[done][k].dollars())
        }
      }

      left.sublimits[place] = restore(left.sublimits[place], cut)
    }
  }
}

// Returns the number of each loss's sublimit in a layer.
inline fn sublimit_numbers(layers: Arrangement, layer: PiledLayer, labels: Row) -> Row {
  claim every k in 0..width {
    wear.named_sublimit(result[k]) == wear.sublimit_in(layers.words_of(labels[k]), layer)
  }

  field = layer.sublimit_field else return [0; width]
  by_cause = layers.cause_words[field.word][..]
  var bits = copy labels
  if not layers.labels_are_bits() {
    for k in 0..width { bits[k] = by_cause[labels[k]] }
  }

  for k in 0..width { bits[k] = (bits[k] >> field.shift) & field.mask }
  bits
}

// Holds each amount to what's left of the sublimit that has its number, and wears that down.
inline fn claim_sublimits<T: Amount>(
  numbers: Row,
  edit amounts: [T; width],
  edit sublimits: [[T; width]],
) {
  proved require every k in 0..width {
    amounts[k].dollars() >= 0 and every left in sublimits { left[k].dollars() >= 0 }
  }

  claim are_limited(numbers, old amounts, amounts, old sublimits, sublimits, sublimits.size)

  for place in 0..sublimits.size {
    own = u32(place + 1)
    var left = copy sublimits[place]
    for k in 0..width {
      amounts[k] = if numbers[k] == own { min(amounts[k], left[k]) } else { amounts[k] }
      left[k] = if numbers[k] == own { left[k].minus(amounts[k]) } else { left[k] }
    }

    sublimits[place] = left
  }
}

// Claims a row of losses from a layer, and moves each one's `reached` up to where the next layer
// can begin. `numbers` has the number of each one's sublimit.
inline fn CutBalances.claim_row(
  edit self,
  is_cap_only: Bool,
  deductible: T,
  limit: T,
  next: T,
  claimed: [T; width],
  numbers: Row,
  edit reached: [T; width],
) {
  proved require deductible.dollars() >= 0, limit.dollars() >= 0
  proved require every k in 0..width { @in_lane(k).is_possible(is_cap_only) }
  claim every k in 0..width {
    start = max((old reached)[k].dollars(), deductible.dollars())
    offered = settlement.offer(claimed[k].dollars(), start, limit.dollars())
    (before, sublimit) = ((old self).in_lane(k), wear.named_sublimit(numbers[k]))
    @in_lane(k).follows(before, sublimit, offered)
      and reached[k].dollars() == max(start + before.share(sublimit, offered), next.dollars())
  }

  var starts = copy reached, amounts = copy claimed
  for k in 0..width {
    starts[k] = max(reached[k], deductible)
    amounts[k] = min(max(claimed[k], starts[k]).minus(starts[k]), limit)
  }

  spec (first_starts, offers) = (starts, amounts)
  prove every k in 0..width {
    starts[k].dollars() == max(reached[k].dollars(), deductible.dollars())
      and offers[k].dollars()
        == settlement.offer(claimed[k].dollars(), starts[k].dollars(), limit.dollars())
  }

  if not is_cap_only {
    for k in 0..width {
      borne = min(amounts[k], @deductible[k])
      @deductible[k] = @deductible[k].minus(borne)
      starts[k] = starts[k].plus(borne)
      amounts[k] = amounts[k].minus(borne)
    }
  }

  prove every k in 0..width {
    borne = (old self).in_lane(k).borne(offers[k].dollars())
    @deductible[k].dollars() == (old self).deductible[k].dollars() - borne
      and starts[k].dollars() == first_starts[k].dollars() + borne
      and amounts[k].dollars() == offers[k].dollars() - borne
  }

  for k in 0..width { amounts[k] = min(amounts[k], @cap[k]) }
  if not is_cap_only { claim_sublimits(numbers, edit amounts, edit @sublimits) }
  prove every k in 0..width {
    amounts[k].dollars()
      == (old self).in_lane(k).covered(wear.named_sublimit(numbers[k]), offers[k].dollars())
  }

  for k in 0..width {
    @cap[k] = @cap[k].minus(amounts[k])
    reached[k] = max(starts[k].plus(amounts[k]), next)
  }
}
