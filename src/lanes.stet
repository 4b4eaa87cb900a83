// The fast run. Each SIMD lane draws one year's events in order and wears down that year's
// coverage, until its events run out. It shares the plain run's tables but none of its arithmetic,
// so that each is a check on the other.
import cpu/simd
import cpu/simd512
import ./coverage { Dollars, Program }
import ./events { Source, Year }
import ./frequencies { Causes, EventCount, ticket_bits }
import ./plain { LayerUse, Outcome }
import ./sizes { Curve, chance_bits, fraction_bits, knot_bits }

const width = 16

type Amounts = [Dollars; width]
type Totals = [Int; width]
type Bits = [u64; width]

// One xoshiro256** generator for each lane, with the state of a `random.Rng`.
data Generators { a: Bits, b: Bits, c: Bits, d: Bits }

inline fn Generators.next(edit self) -> Bits {
  var out = [u64(0); width]
  for k in 0..width {
    out[k] = (@b[k] *% 5).rotate_left(7) *% 9
    shifted = @b[k] <<% 17
    @c[k] ^= @a[k]
    @d[k] ^= @b[k]
    @b[k] ^= @c[k]
    @a[k] ^= @d[k]
    @c[k] ^= shifted
    @d[k] = @d[k].rotate_left(45)
  }

  out
}

// Puts each column of the alias table in one number, its height above its other cause, so that a
// lane fetches it with one gather.
fn pack(causes: Causes) -> List<Int> {
  causes.columns.map(column => column.height * causes.columns.size + column.other)
}

inline fn draw_causes(columns: [Int], random_bits: Bits) -> [Size; width] {
  require columns.size >= 1

  mask = columns.size - 1
  var tickets = [0; width], packed = [0; width], causes: [Size; width] = [0; width]
  for k in 0..width { tickets[k] = Int(random_bits[k] >> (64 - ticket_bits)) }
  for k in 0..width { packed[k] = columns[tickets[k] & mask] }
  for k in 0..width {
    causes[k] = (if (tickets[k] | mask) < packed[k] { tickets[k] } else { packed[k] }) & mask
  }

  causes
}

const bits_of_one: u64 = 1023 << 52
const first_knot_bits: u64 = (1023 - chance_bits) << knot_bits

inline fn draw_losses(curves: [Curve], causes: [Size; width], random_bits: Bits) -> Amounts {
  // AVX2 can't count leading zeros, but subtracting floats can. The exponent of the chance and the
  // top of its mantissa are the knot, and the next bits say how far it is to the next one.
  var knots = [0; width], fractions = [0; width]
  for k in 0..width {
    chance = F64.from_bits(bits_of_one | (random_bits[k] >> (64 - chance_bits)) | 1) - 1.0
    position = chance.bits() >> (chance_bits - knot_bits - fraction_bits)
    knots[k] = Int(position >> fraction_bits) - Int(first_knot_bits)
    fractions[k] = Int(position & ((1 << fraction_bits) - 1))
  }

  var above: Amounts = [0; width], below: Amounts = [0; width], losses: Amounts = [0; width]
  for k in 0..width { above[k] = curves[causes[k]].knots[knots[k]] }
  for k in 0..width { below[k] = curves[causes[k]].knots[knots[k] + 1] }
  for k in 0..width {
    drop = (above[k] - below[k]) * fractions[k]
    losses[k] = above[k] - ((drop + (1 << (fraction_bits - 1))) >> fraction_bits)
  }

  losses
}

// A layer, and what's left of its cap in each lane's year. An excluded cause has a limit of 0.
data LaneLayer { deductible: Dollars, limit_by_cause: List<Dollars>, left: Amounts }

fn lane_layers(program: Program, cause_count: Size) -> List<LaneLayer> {
  program.layers.map(layer => {
    var limit_by_cause: List<Dollars> = List.filled(cause_count, layer.event_limit)
    for cause in layer.excluded { limit_by_cause[cause] = 0 }
    LaneLayer { deductible: layer.deductible, limit_by_cause, left: [layer.yearly_cap; width] }
  })
}

inline fn settle(edit layers: [LaneLayer], causes: [Size; width], losses: Amounts) {
  var reached: Amounts = [0; width]
  for edit layer in layers {
    // Most losses are small, and the deductibles only rise from here.
    var lanes_above: u32 = 0
    for k in 0..width {
      lanes_above |= if losses[k] > layer.deductible { u32(1) << k } else { 0 }
    }

    if lanes_above == 0 { return }

    var limits: Amounts = [0; width], left = layer.left
    for k in 0..width { limits[k] = layer.limit_by_cause[causes[k]] }
    for k in 0..width {
      start = max(reached[k], layer.deductible)
      payment = min(max(losses[k] - start, 0), min(limits[k], left[k]))
      left[k] -= payment
      reached[k] = start + payment
    }

    layer.left = left
  }
}

// Runs a year in each lane through every program, and returns each year's total loss.
simd fn run_years(
  columns: [Int],
  curves: [Curve],
  start: Generators,
  counts: [EventCount; width],
  edit programs: [List<LaneLayer>],
) -> Totals {
  simd.enable_gathers()
  simd512.enable()

  var generators = copy start, totals = [0; width], longest: EventCount = 0
  for count in counts { longest = max(longest, count) }
  for event in 0..longest {
    causes = draw_causes(columns, generators.next())
    var losses = draw_losses(curves, causes, generators.next())

    // A lane whose events have run out has losses of 0, which change nothing.
    for k in 0..width {
      losses[k] = if event < counts[k] { losses[k] } else { 0 }
    }

    for k in 0..width { totals[k] += losses[k] }
    for edit layers in programs { settle(edit layers, causes, losses) }
  }

  totals
}

// Adds the lanes' years to a program's outcome, and renews its caps. `places` says where each
// lane's year goes.
fn close_years(
  program: Program,
  edit layers: [LaneLayer],
  totals: Totals,
  places: [Size],
  edit outcome: Outcome,
) {
  var retained = copy totals
  for i, layer in program.layers {
    var paid = 0, used_up = 0
    for k in 0..places.size {
      retained[k] -= layer.yearly_cap - layers[i].left[k]
      paid += layer.yearly_cap - layers[i].left[k]
      used_up += Int(layers[i].left[k] == 0)
    }

    outcome.layers[i].paid += paid
    outcome.layers[i].years_used_up += used_up
    layers[i].left = [layer.yearly_cap; width]
  }

  for k, place in places { outcome.retained[place] = retained[k] }
}

// Returns an outcome for each program, over `count` years that begin with `first`.
pub fn simulate(source: Source, programs: [Program], first: Year, count: Size) -> List<Outcome> {
  require source.suits(programs)
  tested claim same as plain.simulate

  columns = pack(source.causes)
  var lane_programs = programs.map(program => lane_layers(program, source.curves.size))
  var outcomes = programs.map(program => Outcome {
    retained: List.filled(count, 0),
    layers: List.filled(program.layers.size, LayerUse {}),
  })

  // Years with about as many events run side by side, so that few lanes sit idle.
  beginnings = List.filled_by(count, place => source.begin(first + place))
  var order: List<Size> = List.filled_by(count, place => place)
  order.sort_by_int(place => beginnings[place].0)

  for places in order.chunks(width) {
    var counts: [EventCount; width] = [0; width]
    var generators = Generators { a: [0; width], b: [0; width], c: [0; width], d: [0; width] }
    for k, place in places {
      counts[k] = beginnings[place].0
      (generators.a[k], generators.b[k], generators.c[k], generators.d[k]) =
        beginnings[place].1.stand_in()
    }

    totals = run_years(columns, source.curves, generators, counts, edit lane_programs)
    for p, program in programs {
      close_years(program, edit lane_programs[p], totals, places, edit outcomes[p])
    }
  }

  outcomes
}
