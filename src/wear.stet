// What it means for a pile to settle the lanes' losses, as definitions that only proofs use.
// src/lane_coverage.stet is proved to follow these, and src/soundness.stet shows that they pay what
// src/settlement.stet says.
import ./coverage { Left }
import ./rows { Balances, width }
import ./settlement
import ./towers { PiledLayer }

// A loss on its way up a pile. `words` are its cause's, and are empty if every cover applies
// and no sublimit does. Each dollar below `reached` has been taken, or is under a deductible.
pub spec data Claim { words: List<u32> = [], loss: Int, reached: Int = 0 }

pub spec fn applies(words: [u32], cover: Int) -> Bool {
  word = if words.size == 1 { 0 } else { cover / 32 }
  not (0 <= word < words.size) or has_bit(words[word], cover % 32)
}

pub spec fn sublimit_in(words: [u32], layer: PiledLayer) -> Size? {
  field = try layer.sublimit_field
  named_sublimit(((try words.get(field.word)) >> field.shift) & field.mask)
}

pub spec fn named_sublimit(number: u32) -> Size? {
  if number == 0 { none } else { number - 1 }
}

pub spec fn Claim.start(self, layer: PiledLayer) -> Int {
  min(max(@reached, layer.deductible), @loss)
}

pub spec fn Claim.offer(self, layer: PiledLayer) -> Int {
  if applies(@words, layer.cover) {
    settlement.offer(@loss, @start(layer), layer.event_limit)
  } else {
    0
  }
}

// What a layer has left afterward.
pub spec fn Claim.leaves(self, layer: PiledLayer, left: Left) -> Left {
  settlement.after(left, sublimit_in(@words, layer), @offer(layer))
}

// What a layer passes on to the next.
pub spec fn Claim.after(self, layer: PiledLayer, left: Left) -> Claim {
  Claim {
    ..self,
    reached: @start(layer) + settlement.share(left, sublimit_in(@words, layer), @offer(layer)),
  }
}

// What these layers have left after one loss.
pub spec fn worn(layers: [PiledLayer], left: [Left], own: Claim) -> [Left] {
  require left.size == layers.size
  claim result.size == layers.size

  if layers.is_empty() { return [] }
  [own.leaves(layers[0], left[0])] + worn(layers[1..], left[1..], own.after(layers[0], left[0]))
}

// The same, after some losses in turn.
pub spec fn worn_by(layers: [PiledLayer], left: [Left], claims: [Claim]) -> [Left] {
  require left.size == layers.size
  claim result.size == layers.size

  last = claims.last() else return left
  worn(layers, worn_by(layers, left, claims[..claims.size - 1]), last)
}

pub spec fn total(claims: [Claim]) -> Int { claims.sum(own => own.loss) }

// Whether these losses add up to no more than `largest`.
pub spec fn fits(claims: [Claim], largest: Int) -> Bool {
  total(claims) <= largest and every own in claims { own.loss >= 0 }
}

pub spec fn above(claims: [Claim], floor: Int) -> [Claim] { claims.filter(own => own.loss > floor) }

// The rest are about all the lanes at once. Each takes a list of claims for each lane.

pub spec fn by_lane<R: Exact>(rows: [R], claim_in: fn(R, Int) -> Claim) -> [[Claim]] {
  range_list(0, width).map(k => rows.map(row => claim_in(row, k)))
}

// One lane's amounts, from a row for each layer.
pub spec fn lane(left: [Balances], k: Int) -> [Left] {
  require 0 <= k < width

  left.map(row => row.in_lane(k))
}

// Whether the balances went from `before` to `after` as each lane's claims wear them down.
pub spec fn is_worn(
  layers: [PiledLayer],
  before: [Balances],
  after: [Balances],
  lanes: [[Claim]],
) -> Bool {
  opaque
  before.size == layers.size
    and after.size == layers.size
    and lanes.size == width
    and every k in 0..width { lane(after, k) == worn_by(layers, lane(before, k), lanes[k]) }
}

pub spec fn all_fit(lanes: [[Claim]], largest: Int) -> Bool {
  opaque
  lanes.size == width and every k in 0..width { fits(lanes[k], largest) }
}

// Whether `kept` has all the claims that are above `floor`, in order.
pub spec fn stand_for(kept: [[Claim]], all: [[Claim]], floor: Int) -> Bool {
  opaque
  kept.size == width
    and all.size == width
    and every k in 0..width { above(kept[k], floor) == above(all[k], floor) }
}

// A claim that's been paid as far as the first deductible lets it go changes nothing.
pub proof fn finished_claim_is_unpaid(layers: [PiledLayer], left: [Left], own: Claim) {
  require left.size == layers.size, layers.is_empty() or own.start(layers[0]) == own.loss
  claim worn(layers, left, own) == left

  if not layers.is_empty() {
    finished_claim_is_unpaid(layers[1..], left[1..], own.after(layers[0], left[0]))
  }
}

proof fn small_claims_are_unpaid(layers: [PiledLayer], left: [Left], claims: [Claim], floor: Int) {
  require left.size == layers.size, layers.size > 0, floor <= layers[0].deductible
  claim worn_by(layers, left, above(claims, floor)) == worn_by(layers, left, claims)

  if claims.last() is some(last) {
    before = claims[..claims.size - 1]
    small_claims_are_unpaid(layers, left, before, floor)
    if last.loss <= floor {
      finished_claim_is_unpaid(layers, worn_by(layers, left, before), last)
    }
  }
}

// The rows that were dropped would have changed nothing.
pub proof fn thinning_is_harmless(
  layers: [PiledLayer],
  before: [Balances],
  after: [Balances],
  kept: [[Claim]],
  all: [[Claim]],
  floor: Int,
) {
  require layers.size > 0, floor <= layers[0].deductible
  require stand_for(kept, all, floor), is_worn(layers, before, after, kept)
  claim is_worn(layers, before, after, all)

  prove every k in 0..width { lane(after, k) == worn_by(layers, lane(before, k), all[k]) } by {
    small_claims_are_unpaid(layers, lane(before, k), kept[k], floor)
    small_claims_are_unpaid(layers, lane(before, k), all[k], floor)
  }
}

proof fn raising_the_floor(claims: [Claim], low: Int, high: Int) {
  require low <= high
  claim above(above(claims, low), high) == above(claims, high)
}

pub proof fn thinning_again(
  kept: [[Claim]],
  middle: [[Claim]],
  all: [[Claim]],
  low: Int,
  high: Int,
) {
  require low <= high, stand_for(middle, all, low), stand_for(kept, middle, high)
  claim stand_for(kept, all, high)

  prove every k in 0..width { above(middle[k], high) == above(all[k], high) } by {
    raising_the_floor(middle[k], low, high)
    raising_the_floor(all[k], low, high)
  }
}

proof fn thinning_a_lane<R: Exact>(
  rows: [R],
  keeps: fn(R) -> Bool,
  claim_in: fn(R) -> Claim,
  floor: Int,
) {
  require every row in rows {
    claim_in(row).loss >= 0 and (keeps(row) or claim_in(row).loss <= floor)
  }

  spec kept = rows.filter(keeps).map(claim_in)
  claim above(kept, floor) == above(rows.map(claim_in), floor)
  claim fits(kept, total(rows.map(claim_in)))

  if rows.last() is some(last) {
    before = rows[..rows.size - 1]
    thinning_a_lane(before, keeps, claim_in, floor)
    prove rows.map(claim_in) == before.map(claim_in) + [claim_in(last)]
    prove kept
      == before.filter(keeps).map(claim_in) + if keeps(last) { [claim_in(last)] } else { [] }
  }
}

// It's safe to keep just the rows that have a loss above `floor` in some lane.
pub proof fn thinning<R: Exact>(
  rows: [R],
  keeps: fn(R) -> Bool,
  claim_in: fn(R, Int) -> Claim,
  floor: Int,
  largest: Int,
) {
  require all_fit(by_lane(rows, claim_in), largest)
  require every row in rows {
    keeps(row) or every k in 0..width { claim_in(row, k).loss <= floor }
  }

  claim stand_for(by_lane(rows.filter(keeps), claim_in), by_lane(rows, claim_in), floor)
  claim all_fit(by_lane(rows.filter(keeps), claim_in), largest)

  kept = by_lane(rows.filter(keeps), claim_in)
  all = by_lane(rows, claim_in)
  prove every k in 0..width {
    above(kept[k], floor) == above(all[k], floor) and fits(kept[k], largest)
  } by {
    thinning_a_lane(rows, keeps, row => claim_in(row, k), floor)
  }
}

spec fn is_spent(left: Left) -> Bool { left.deductible == 0 and left.cap == 0 }

pub spec fn is_used_up(left: [Balances]) -> Bool {
  every row in left {
    every k in 0..width { is_spent(row.in_lane(k)) }
  }
}

proof fn nothing_left_for_one(layers: [PiledLayer], left: [Left], own: Claim) {
  require left.size == layers.size, every rest in left { is_spent(rest) }
  claim worn(layers, left, own) == left

  if not layers.is_empty() {
    nothing_left_for_one(layers[1..], left[1..], own.after(layers[0], left[0]))
  }
}

proof fn nothing_left(layers: [PiledLayer], left: [Left], claims: [Claim]) {
  require left.size == layers.size, every rest in left { is_spent(rest) }
  claim worn_by(layers, left, claims) == left

  if claims.last() is some(last) {
    nothing_left(layers, left, claims[..claims.size - 1])
    nothing_left_for_one(layers, left, last)
  }
}

pub proof fn used_up_pile_stays_so(layers: [PiledLayer], left: [Balances], lanes: [[Claim]]) {
  require left.size == layers.size, lanes.size == width, is_used_up(left)
  claim is_worn(layers, left, left, lanes)

  prove every k in 0..width { worn_by(layers, lane(left, k), lanes[k]) == lane(left, k) } by {
    nothing_left(layers, lane(left, k), lanes[k])
  }
}

// What a layer is offered of these claims, if it has no layer below it.
pub spec fn uncapped(layer: PiledLayer, claims: [Claim]) -> Int {
  claim result >= 0

  claims.sum(own => min(max(own.loss - layer.deductible, 0), layer.event_limit))
}

pub proof fn lone_layer_pays_a_sum(layer: PiledLayer, left: Left, claims: [Claim]) {
  require every own in claims { own.words.is_empty() and own.reached == 0 }
  claim worn_by([layer], [left], claims) == [settlement.after(left, none, uncapped(layer, claims))]

  if claims.last() is some(last) {
    before = claims[..claims.size - 1]
    lone_layer_pays_a_sum(layer, left, before)
  }
}

// The claims as layers with this cover see them, with a loss of 0 for those that it doesn't apply
// to. Only layers with sublimits still need each claim's words after that.
pub spec fn masked(lanes: [[Claim]], cover: Int, keeps_words: Bool) -> [[Claim]] {
  lanes.map(claims => claims.map(own => own.masked(cover, keeps_words)))
}

pub spec fn Claim.masked(self, cover: Int, keeps_words: Bool) -> Claim {
  Claim {
    words: if keeps_words { @words } else { [] },
    loss: if applies(@words, cover) { @loss } else { 0 },
    reached: @reached,
  }
}

// Whether masked claims tell these layers all that they need.
spec fn can_mask(layers: [PiledLayer], cover: Int, keeps_words: Bool) -> Bool {
  every layer in layers {
    layer.cover == cover and (keeps_words or layer.sublimit_field is none)
  }
}

proof fn masking_one(
  layers: [PiledLayer],
  left: [Left],
  own: Claim,
  cover: Int,
  keeps_words: Bool,
) {
  require left.size == layers.size, can_mask(layers, cover, keeps_words)
  claim if applies(own.words, cover) {
    worn(layers, left, own) == worn(layers, left, own.masked(cover, keeps_words))
  } else {
    worn(layers, left, own) == left
  }

  if not layers.is_empty() {
    masking_one(layers[1..], left[1..], own.after(layers[0], left[0]), cover, keeps_words)
  }
}

proof fn masking_a_lane(
  layers: [PiledLayer],
  left: [Left],
  claims: [Claim],
  cover: Int,
  keeps_words: Bool,
) {
  require left.size == layers.size, can_mask(layers, cover, keeps_words)
  claim worn_by(layers, left, claims.map(own => own.masked(cover, keeps_words)))
    == worn_by(layers, left, claims)

  if claims.last() is some(last) {
    before = claims[..claims.size - 1]
    masking_a_lane(layers, left, before, cover, keeps_words)
    masking_one(layers, worn_by(layers, left, before), last, cover, keeps_words)
    if not applies(last.words, cover) {
      finished_claim_is_unpaid(
        layers,
        worn_by(layers, left, before),
        last.masked(cover, keeps_words),
      )
    }
  }
}

pub proof fn masking_is_harmless(
  layers: [PiledLayer],
  before: [Balances],
  after: [Balances],
  lanes: [[Claim]],
  cover: Int,
  keeps_words: Bool,
) {
  require is_worn(layers, before, after, masked(lanes, cover, keeps_words)),
    can_mask(layers, cover, keeps_words)
  claim is_worn(layers, before, after, lanes)

  prove every k in 0..width { lane(after, k) == worn_by(layers, lane(before, k), lanes[k]) } by {
    masking_a_lane(layers, lane(before, k), lanes[k], cover, keeps_words)
  }
}

pub proof fn masked_claims_fit(lanes: [[Claim]], cover: Int, keeps_words: Bool, largest: Int) {
  require all_fit(lanes, largest)
  claim all_fit(masked(lanes, cover, keeps_words), largest)
}

// The lanes settle a pile a layer at a time. This says that the first layer is left with
// `first_left` after the claims that are `done`, and has `passed` on all that the others need of
// them.
pub spec fn is_passed_on(
  layers: [PiledLayer],
  left: [Left],
  first_left: Left,
  done: [Claim],
  passed: [Claim],
) -> Bool {
  opaque

  require layers.size == left.size, layers.size > 0

  worn_by(layers, left, done) == [first_left] + worn_by(layers[1..], left[1..], passed)
    and fits(passed, total(done))
}

// Whether the layers above the first would treat these two claims alike.
pub spec fn is_alike(layers: [PiledLayer], a: Claim, b: Claim) -> Bool {
  a.loss == b.loss
    and a.words == b.words
    and (layers.size < 2 or a.start(layers[1]) == b.start(layers[1]))
}

pub proof fn passing_one_on(
  layers: [PiledLayer],
  left: [Left],
  first_left: Left,
  done: [Claim],
  passed: [Claim],
  own: Claim,
  rest: Claim,
  is_kept: Bool,
) {
  require layers.size == left.size,
    layers.size > 0,
    is_passed_on(layers, left, first_left, done, passed)
  require own.loss >= 0,
    is_alike(layers, rest, own.after(layers[0], first_left)),
    is_kept or rest.reached >= rest.loss
  claim is_passed_on(
    layers,
    left,
    own.leaves(layers[0], first_left),
    done + [own],
    if is_kept { passed + [rest] } else { passed },
  )

  others = worn_by(layers[1..], left[1..], passed)
  prove worn(layers[1..], others, own.after(layers[0], first_left))
    == worn(layers[1..], others, rest)
  prove worn_by(layers, left, done + [own])
    == [own.leaves(layers[0], first_left)] + worn(layers[1..], others, rest)
  if not is_kept { finished_claim_is_unpaid(layers[1..], others, rest) }
}

proof fn skipping_in_a_lane(layers: [PiledLayer], left: [Left], claims: [Claim]) {
  require layers.size == left.size, layers.size > 0, is_spent(left[0])
  require layers.size == 1 or layers[0].deductible <= layers[1].deductible
  require every own in claims { own.loss >= 0 }
  claim is_passed_on(layers, left, left[0], claims, claims)

  if claims.last() is some(last) {
    before = claims[..claims.size - 1]
    skipping_in_a_lane(layers, left, before)
  }
}

// The same in every lane.
pub spec fn are_passed_on(
  layers: [PiledLayer],
  left: [Balances],
  first_left: Balances,
  done: [[Claim]],
  passed: [[Claim]],
) -> Bool {
  opaque
  layers.size == left.size
    and layers.size > 0
    and done.size == width
    and passed.size == width
    and every k in 0..width {
      is_passed_on(layers, lane(left, k), first_left.in_lane(k), done[k], passed[k])
    }
}

pub proof fn used_up_layer_passes_all_on(
  layers: [PiledLayer],
  left: [Balances],
  lanes: [[Claim]],
  largest: Int,
) {
  require layers.size == left.size, layers.size > 0, all_fit(lanes, largest)
  require layers.size == 1 or layers[0].deductible <= layers[1].deductible
  require every k in 0..width { is_spent(left[0].in_lane(k)) }
  claim are_passed_on(layers, left, left[0], lanes, lanes)

  prove every k in 0..width {
    is_passed_on(layers, lane(left, k), left[0].in_lane(k), lanes[k], lanes[k])
  } by {
    skipping_in_a_lane(layers, lane(left, k), lanes[k])
  }
}

// Whether the first `count` layers have settled `all` the claims, and left `waiting` for the
// others.
pub spec fn is_worn_up_to(
  layers: [PiledLayer],
  before: [Balances],
  after: [Balances],
  count: Int,
  all: [[Claim]],
  waiting: [[Claim]],
) -> Bool {
  opaque
  0 <= count <= layers.size
    and before.size == layers.size
    and after.size == layers.size
    and all.size == width
    and waiting.size == width
    and every k in 0..width {
      worn_by(layers, lane(before, k), all[k])
        == lane(after[..count], k) + worn_by(layers[count..], lane(after[count..], k), waiting[k])
    }
}

pub proof fn one_more_layer(
  layers: [PiledLayer],
  before: [Balances],
  middle: [Balances],
  after: [Balances],
  i: Int,
  all: [[Claim]],
  waiting: [[Claim]],
  passed: [[Claim]],
  largest: Int,
) {
  require 0 <= i < layers.size, middle.size == layers.size, after.size == layers.size
  require after[..i] == middle[..i], after[i + 1..] == middle[i + 1..]
  require is_worn_up_to(layers, before, middle, i, all, waiting), all_fit(waiting, largest)
  require are_passed_on(layers[i..], middle[i..], after[i], waiting, passed)
  claim is_worn_up_to(layers, before, after, i + 1, all, passed), all_fit(passed, largest)

  prove every k in 0..width {
    worn_by(layers, lane(before, k), all[k])
        == lane(after[..i + 1], k) + worn_by(layers[i + 1..], lane(after[i + 1..], k), passed[k])
      and fits(passed[k], largest)
  } by {
    prove is_passed_on(
      layers[i..],
      lane(middle[i..], k),
      after[i].in_lane(k),
      waiting[k],
      passed[k],
    )
  }
}

pub proof fn after_the_last_layer(
  layers: [PiledLayer],
  before: [Balances],
  after: [Balances],
  count: Int,
  all: [[Claim]],
  waiting: [[Claim]],
) {
  require is_worn_up_to(layers, before, after, count, all, waiting)
  require count == layers.size or every claims in waiting { claims.is_empty() }
  claim is_worn(layers, before, after, all)
}

pub proof fn nothing_is_passed_yet(layers: [PiledLayer], left: [Left]) {
  require layers.size == left.size, layers.size > 0
  claim is_passed_on(layers, left, left[0], [], [])
}

pub proof fn uncapped_part_fits(layer: PiledLayer, claims: [Claim], i: Int, largest: Int) {
  require fits(claims, largest), 0 <= i < claims.size
  claim 0 <= claims[i].loss <= largest, uncapped(layer, claims[..i + 1]) <= largest
  claim uncapped(layer, claims[..i + 1])
    == uncapped(layer, claims[..i])
      + min(max(claims[i].loss - layer.deductible, 0), layer.event_limit)
}
