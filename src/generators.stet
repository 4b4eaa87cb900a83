// Begins a year in each lane, with the generator and the number of events that a plain run gives
// it.
import random
import cpu/simd512
import ./events { Source, Year }
import ./frequencies { Counts }
import ./rows { Bits, Row, any_lane, width }

// One xoshiro256** generator for each lane, with the state of a `random.Rng`.
pub data Generators { a: Bits, b: Bits, c: Bits, d: Bits }

pub inline fn Generators.next(edit self) -> Bits {
  var out = [u64(0); width]
  for k in 0..width {
    out[k] = (@b[k] *% 5).rotate_left(7) *% 9
    shifted = @b[k] <<% 17
    @c[k] ^= @a[k]
    @d[k] ^= @b[k]
    @b[k] ^= @c[k]
    @a[k] ^= @d[k]
    @c[k] ^= shifted
    @d[k] = @d[k].rotate_left(45)
  }

  out
}

// A year's place is how far it comes after `first`.
inline fn Generators.of(seed: u64, first: Year, places: Row) -> Generators {
  var a = [u64(0); width], b = [u64(0); width], c = [u64(0); width], d = [u64(0); width]
  for k in 0..width {
    (a[k], b[k], c[k], d[k]) = random.stream(seed, first + places[k]).stand_in()
  }

  Generators { a, b, c, d }
}

// Returns each lane's number of events. It's quick if they're about the same.
inline fn count_events(counts: Counts, random_bits: Bits) -> Row {
  var draws = [0.0; width], lowest = u64.max_value()
  for k in 0..width { draws[k] = F64(Int(random_bits[k] >> 11)) * unit }
  for k in 0..width { lowest = min(lowest, random_bits[k]) }

  fewest = counts.count(F64(Int(lowest >> 11)) * unit)
  var found = [u32(fewest); width]
  for chance in counts.at_most[fewest - counts.fewest..] {
    if not any_lane(k => chance <= draws[k]) { break }
    for k in 0..width {
      found[k] += if chance <= draws[k] { 1 } else { 0 }
    }
  }

  found
}

// The step between the draws of `Rng.float`.
const unit = F64(1).ldexp(-53)

// Returns how many events each of these years has, and the generators to draw them from.
pub inline fn begin(source: Source, first: Year, places: Row) -> (Row, Generators) {
  var generators = Generators.of(source.seed, first, places)
  counts = count_events(source.counts, generators.next())
  (counts, generators)
}

// Returns the places of `count` years, roughly from the fewest events to the most. Those go by a
// year's first draw, so this is a counting sort on its top byte.
pub simd fn by_event_count(seed: u64, first: Year, count: Size) -> List<u32> {
  simd512.enable()

  var tops = List.filled(count.round_up(width), u8(0))
  for at in 0..count by width {
    var places = [u32(0); width]
    for k in 0..width { places[k] = u32(at) + u32(k) }
    var generators = Generators.of(seed, first, places)
    draws = generators.next()
    edit row = tops[at..at + width]
    for k in 0..width { row[k] = u8(draws[k] >> 56) }
  }

  var starts = [0; 257], order = List.filled(count, u32(0))
  for top in tops[..count] { starts[Int(top) + 1] += 1 }
  for top in 0..256 { starts[top + 1] += starts[top] }
  for place, top in tops[..count] {
    order[starts[top]] = u32(place)
    starts[top] += 1
  }

  order
}
