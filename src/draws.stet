// Draws events in SIMD lanes, one year in each. It shares the plain run's tables but none of its
// arithmetic, so that each is a check on the other.
//
// Nearly all losses fit in 32 bits, where a vector holds twice as many and one gather fetches both
// of a loss's knots. So a block of events is first priced as *narrow* numbers, and only priced
// again as *wide* ones if that overflows.
import cpu/simd
import cpu/simd512
import ./coverage { Cause, Dollars }
import ./events { Source }
import ./frequencies { Causes, ticket_bits }
import ./sizes { Curve, chance_bits, fraction_bits, knot_bits }

pub const width = 16

// These have one number for each lane.
pub type Row = [u32; width]
pub type Amounts = [Dollars; width]
pub type Bits = [u64; width]

// Narrow losses, and a lane's total of them in one block, are below this.
pub const narrow_limit = 1 << 31

// One xoshiro256** generator for each lane, with the state of a `random.Rng`.
pub data Generators { a: Bits, b: Bits, c: Bits, d: Bits }

inline fn Generators.next(edit self) -> Bits {
  var out = [u64(0); width]
  for k in 0..width {
    out[k] = (@b[k] *% 5).rotate_left(7) *% 9
    shifted = @b[k] <<% 17
    @c[k] ^= @a[k]
    @d[k] ^= @b[k]
    @b[k] ^= @c[k]
    @a[k] ^= @d[k]
    @c[k] ^= shifted
    @d[k] = @d[k].rotate_left(45)
  }

  out
}

// An event in each lane, which hasn't been priced yet.
//
// From its top bits down, a *spot* says how many times the event's chance halves, what its cause
// is, and which knot of that halving it lies after. That order keeps the commonest knots of all the
// causes together in the cache. A fraction says how far the event is toward the next knot.
pub data Draw { spots: Row = [0; width], fractions: Row = [0; width] }

// An event in each lane, with its narrow loss.
pub data Priced { spots: Row = [0; width], losses: Row = [0; width] }

const steps = 1 << knot_bits

// A fraction is left where it's found in 32 bits of chance, below the leading one and the knot.
const fraction_shift = 31 - knot_bits - fraction_bits

// This makes a drop times a fraction come out in the top half of 64 bits.
const drop_shift = 32 - fraction_bits - fraction_shift

// The narrow table ends after this many halvings, and leaves one event in 16 million to be wide.
const narrow_halvings = 24

// A spot has room for this many bits of cause.
const max_cause_bits = 19

// This many columns of the alias table fit in registers.
const few_columns = 16

pub type Tables {
  cause_bits: Int where 0 <= it <= max_cause_bits,
  edges: List<Int> where it.size >= few_columns,
  stretches: List<u64> where 0 < it.size <= 1 << 30,  // One for each spot, and then `too_wide`.
}

// Puts each column of the alias table in one number: its last ticket-sized number that's no higher
// than the first ticket that it gives away, and whose low bits name the other cause. The lower of a
// ticket and its column's edge then ends in the ticket's cause.
fn edges(causes: Causes) -> List<Int> {
  size = causes.columns.size
  List.filled_by(max(size, few_columns), i => {
    own = i % size
    column = causes.columns[own]
    column.height * size + own - (own - column.other).floor_mod(size)
  })
}

const too_wide: u64 = narrow_limit << 32

// Packs the size at a knot above its drop to the next.
fn stretch(curve: Curve, knot: Size) -> u64 {
  above = curve.knots[knot]
  drop = above - curve.knots[knot + 1]
  if above >= narrow_limit or not (0 <= drop < 1 << (32 - drop_shift)) { return too_wide }
  (u64(above) << 32) | (u64(drop) << drop_shift)
}

inline fn knot_at(halvings: Int, step: Int) -> Int { (chance_bits - 1 - halvings) * steps + step }

// Returns none if there are too many kinds of loss for a spot to name.
pub fn Tables.of(source: Source) -> Tables? {
  cause_bits = u64(source.causes.columns.size - 1).bit_width()
  if cause_bits > max_cause_bits { return none }

  var stretches = List.filled((narrow_halvings << cause_bits) * steps + 1, too_wide)
  for halvings in 0..narrow_halvings {
    for cause, curve in source.curves {
      first = ((halvings << cause_bits) + cause) * steps
      for step in 0..steps {
        stretches[first + step] = stretch(curve, knot_at(halvings, step))
      }
    }
  }

  Tables { cause_bits, edges: edges(source.causes), stretches }
}

inline fn Tables.cause_mask(self) -> u32 { (u32(1) << @cause_bits) - 1 }

pub inline fn Tables.causes(self, spots: Row) -> [Cause; width] {
  mask = @cause_mask()
  var causes: [Cause; width] = [0; width]
  for k in 0..width { causes[k] = (spots[k] >> knot_bits) & mask }
  causes
}

// Returns numbers whose low bits are the causes for these random bits.
inline fn pick_causes(random_bits: Bits, edge_of: fn(Int) -> Int) -> Row {
  var tickets = [0; width], found = [0; width], picks = [u32(0); width]
  for k in 0..width { tickets[k] = Int(random_bits[k] >> (64 - ticket_bits)) }
  for k in 0..width { found[k] = edge_of(tickets[k]) }
  for k in 0..width { picks[k] = u32.wrap(min(tickets[k], found[k])) }
  picks
}

inline fn locate(cause_bits: Int, picks: Row, random_bits: Bits) -> Draw {
  require 0 <= cause_bits <= max_cause_bits

  lowest = u64(1) << (64 - chance_bits)
  var chances = [u64(0); width], zeros = [0; width]
  for k in 0..width { chances[k] = (random_bits[k] & ~(lowest - 1)) | lowest }
  for k in 0..width { zeros[k] = chances[k].leading_zeros() }
  for k in 0..width { chances[k] = chances[k] <<% zeros[k] }

  var halvings = [u32(0); width], leading = [u32(0); width]
  for k in 0..width { halvings[k] = u32(zeros[k]) }
  for k in 0..width { leading[k] = u32(chances[k] >> 32) }

  cause_field = ((u32(1) << cause_bits) - 1) << knot_bits
  var spots = [u32(0); width], fractions = [u32(0); width]
  for k in 0..width {
    spots[k] = (halvings[k] << (cause_bits + knot_bits))
      | ((picks[k] <<% knot_bits) & cause_field)
      | ((leading[k] >> (31 - knot_bits)) & (steps - 1))
    fractions[k] = leading[k] & (((1 << fraction_bits) - 1) << fraction_shift)
  }

  Draw { spots, fractions }
}

inline fn draw_with(
  cause_bits: Int,
  edit saved: Generators,
  edit block: [Draw],
  edge_of: fn(Int) -> Int,
) {
  require 0 <= cause_bits <= max_cause_bits

  var generators = copy saved
  for edit draw in block {
    picks = pick_causes(generators.next(), edge_of)
    draw = locate(cause_bits, picks, generators.next())
  }

  saved = generators
}

// Fills a block with each lane's next events.
pub simd fn Tables.draw(self, edit generators: Generators, edit block: [Draw]) {
  simd.enable_gathers()
  simd512.enable()

  all = @edges[..]
  if all.size == few_columns {
    var few = [0; few_columns]
    for i in 0..few_columns { few[i] = all[i] }
    draw_with(@cause_bits, edit generators, edit block, ticket => few[ticket & (few_columns - 1)])
  } else {
    draw_with(@cause_bits, edit generators, edit block, ticket => all[ticket & (all.size - 1)])
  }
}

// A loss that doesn't fit comes out as `narrow_limit`.
inline fn narrow_losses(stretches: [u64], draw: Draw) -> Row {
  require 0 < stretches.size <= 1 << 30

  last = u32(stretches.size - 1)
  var found = [u64(0); width], drops = [u64(0); width], losses = [u32(0); width]
  for k in 0..width { found[k] = stretches[min(draw.spots[k], last)] }
  for k in 0..width {
    drops[k] = u64(u32.wrap(found[k])) * u64(draw.fractions[k]) + (1 << 31)
  }

  // A size never drops by more than itself, so this doesn't wrap.
  for k in 0..width { losses[k] = u32(found[k] >> 32) -% u32(drops[k] >> 32) }
  losses
}

// A block's total in each lane, and how many of its rows were kept.
pub data Pricing { totals: Row, kept: Size }

inline fn price_with(
  stretches: [u64],
  block: [Draw],
  floor: u32,
  edit kept: [Priced],
  is_live: fn(u32, Size) -> Bool,
) -> Pricing? {
  require 0 < stretches.size <= 1 << 30, block.size <= kept.size, block.size <= 1 << 20

  var totals = [u32(0); width], seen = [u32(0); width], count: Size = 0
  for row, draw in block {
    var losses = narrow_losses(stretches, draw)
    for k in 0..width {
      losses[k] = if is_live(u32(row), k) { losses[k] } else { 0 }
    }

    // A total can't wrap until it or a loss has reached the limit, which `seen` remembers.
    for k in 0..width { totals[k] = totals[k] +% losses[k] }
    for k in 0..width { seen[k] |= totals[k] | losses[k] }

    kept[count] = Priced { spots: draw.spots, losses }
    count += Int(any_above(losses, floor))
  }

  if any_above(seen, narrow_limit - 1) { none } else { Pricing { totals, kept: count } }
}

pub inline fn any_above(row: Row, floor: u32) -> Bool {
  var above: u32 = 0
  for k in 0..width {
    above |= if row[k] > floor { u32(1) << k } else { 0 }
  }

  above != 0
}

// Prices a block, and copies each row that has a loss above `floor` to `kept`. A lane has losses of
// 0 after its `live` events. Returns none if the block has to be priced as wide numbers.
pub simd fn Tables.price_narrow(
  self,
  block: [Draw],
  live: Row,
  floor: u32,
  edit kept: [Priced],
) -> Pricing? {
  require block.size <= kept.size, block.size <= 1 << 20

  simd.enable_gathers()
  simd512.enable()

  var fewest = u32.max_value()
  for count in live { fewest = min(fewest, count) }
  if fewest >= block.size {
    price_with(@stretches, block, floor, edit kept, (_, _) => true)
  } else {
    price_with(@stretches, block, floor, edit kept, (row, k) => row < live[k])
  }
}

pub inline fn Tables.wide_losses(self, curves: [Curve], draw: Draw) -> Amounts {
  causes = @causes(draw.spots)
  var knots = [0; width], above: Amounts = [0; width], below: Amounts = [0; width]
  for k in 0..width {
    spot = Int(draw.spots[k])
    knots[k] = knot_at(spot >> (@cause_bits + knot_bits), spot & (steps - 1))
  }

  for k in 0..width { above[k] = curves[causes[k]].knots[knots[k]] }
  for k in 0..width { below[k] = curves[causes[k]].knots[knots[k] + 1] }

  var losses: Amounts = [0; width]
  for k in 0..width {
    fraction = Int(draw.fractions[k] >> fraction_shift) & ((1 << fraction_bits) - 1)
    drop = (above[k] - below[k]) * fraction
    losses[k] = above[k] - ((drop + (1 << (fraction_bits - 1))) >> fraction_bits)
  }

  losses
}
