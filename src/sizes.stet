// How large a loss is.
//
// A draw is the chance that a loss would be larger, from 2^-52 up to 1. A table holds the size at
// 64 evenly spaced knots in each doubling of that chance, so it's as fine far out in the tail as it
// is at the median. Between knots the size is a straight line. That needs only integers, so a
// vector lane gets the same dollars as a plain run.
import math { tau }
import ./coverage { Dollars, max_dollars }

pub const chance_bits = 52
pub const knot_bits = 6
pub const fraction_bits = 22  // With 41 bits of height, a product fits in an Int.
pub const knot_count = (chance_bits << knot_bits) + 1

pub type Shape = lognormal | pareto

// Half of all losses are above `median`, and one in 100 is above `one_in_100`. A loss that would be
// above `largest` costs `largest`.
pub data Severity { shape: Shape, median: Dollars, one_in_100: Dollars, largest: Dollars }
  where 1 <= median <= one_in_100 <= largest

// A size before it's held to the largest. Knots near that are far less than a factor of 2 apart, so
// this has room for the first one above it.
pub type Height = Int where 0 <= it <= max_height

const max_height = 2 * max_dollars

// The sizes at the knots, from the rarest loss down to the smallest. They go on above `largest`,
// since a line to a knot that was held to it would cut the corner.
pub type Curve { pub readonly knots: [Height; knot_count], pub readonly largest: Dollars }

fn knot_chance(knot: Size) -> F64 {
  steps = 1 << knot_bits

  // At a chance of 1, a lognormal loss is 0 however large its median. This stand-in gives the
  // smallest losses about their true average.
  if knot == knot_count - 1 { return 1.0 - 1.0 / 1024.0 }
  F64(steps + knot % steps).ldexp(knot / steps - chance_bits - knot_bits)
}

// Returns the z that a standard normal exceeds with this chance, by Newton's method on the log of
// the tail. That's concave, so the method converges from anywhere.
fn normal_score(chance: F64) -> F64 {
  var z = (-2.0 * chance.ln()).sqrt()
  for _ in 0..16 {
    tail = 0.5 * (z / F64(2).sqrt()).erfc()
    density = (-0.5 * z * z).exp() / tau.sqrt()
    z += (tail / chance).ln() * tail / density
  }

  z
}

const normal_scores: List<F64> = List.filled_by(knot_count, knot => normal_score(knot_chance(knot)))
const normal_score_of_1_in_100 = normal_score(0.01)

// Where a knot's size lies on a log scale that has the median at 0 and the 1-in-100 loss at 1.
fn Shape.score(self, knot: Size) -> F64 {
  match self {
    :lognormal => normal_scores[knot] / normal_score_of_1_in_100
    :pareto => (2.0 * knot_chance(knot)).ln() / F64(0.02).ln()
  }
}

pub fn Curve.new(severity: Severity) -> Curve {
  claim result.largest == severity.largest

  median = F64(severity.median)
  spread = F64(severity.one_in_100) / median
  var knots: [Height; knot_count] = [0; knot_count]
  for knot in 0..knot_count {
    size = median * spread.pow(severity.shape.score(knot))
    knots[knot] = size.round().to_int_clamped(0, max_height)
  }

  Curve { knots, largest: severity.largest }
}

// A place on a curve, which is a fraction of the way from one knot to the next.
pub data Point { knot: Knot, fraction: Fraction }

pub type Knot = Int where 0 <= it < knot_count - 1
pub type Fraction = Int where 0 <= it < 1 << fraction_bits

pub fn Point.of(random_bits: u64) -> Point {
  claim never panics

  chance = (random_bits >> (64 - chance_bits)) | 1
  doubling = chance.bit_width() - 1

  // The bits below the leading one choose a knot, and then how far it is to the next.
  mantissa = (chance << (chance_bits - doubling)) - (1 << chance_bits)
  position = Int(mantissa >> (chance_bits - knot_bits - fraction_bits))
  Point {
    knot: (doubling << knot_bits) + (position >> fraction_bits),
    fraction: position % (1 << fraction_bits),
  }
}

pub spec fn between(above: Int, below: Int, fraction: Fraction) -> Int {
  claim min(above, below) <= result <= max(above, below)

  above - ((above - below) * fraction + (1 << (fraction_bits - 1))).floor_div(1 << fraction_bits)
}

pub spec fn Curve.at(self, point: Point) -> Dollars {
  opaque
  min(between(@knots[point.knot], @knots[point.knot + 1], point.fraction), @largest)
}

// Returns the loss for 64 random bits. Smaller numbers give larger losses.
pub fn Curve.size(self, random_bits: u64) -> Dollars {
  claim result == @at(Point.of(random_bits)), result <= @largest

  Point { knot, fraction } = Point.of(random_bits)
  drop = (@knots[knot] - @knots[knot + 1]) * fraction
  min(@knots[knot] - ((drop + (1 << (fraction_bits - 1))) >> fraction_bits), @largest)
}
