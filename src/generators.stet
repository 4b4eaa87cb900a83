// Begins a year in each lane, with the generator and the number of events that a plain run gives
// it.
part proofs/generators

import random
import cpu/simd512
import ./events { Source, State, Year, advanced, output, unit }
import ./frequencies { Counts }
import ./rows { Bits, Row, any_lane, width }

// One xoshiro256** generator for each lane, with the state of a `random.Rng`.
pub data Generators { a: Bits, b: Bits, c: Bits, d: Bits }

pub spec fn Generators.state(self, k: Int) -> State {
  require 0 <= k < width

  (@a[k], @b[k], @c[k], @d[k])
}

// Whether each lane has drawn this many events since `start`.
pub spec fn Generators.is_after(self, start: Generators, count: Int) -> Bool {
  every k in 0..width { @state(k) == events.after_events(start.state(k), count) }
}

pub inline fn Generators.next(edit self) -> Bits {
  claim every k in 0..width {
    result[k] == output((old self).state(k)) and @state(k) == advanced((old self).state(k))
  }

  var out = [u64(0); width]
  for k in 0..width {
    out[k] = (@b[k] *% 5).rotate_left(7) *% 9
    shifted = @b[k] <<% 17
    @c[k] ^= @a[k]
    @d[k] ^= @b[k]
    @b[k] ^= @c[k]
    @a[k] ^= @d[k]
    @c[k] ^= shifted
    @d[k] = @d[k].rotate_left(45)
  }

  out
}

// A year's place is how far it comes after `first`.
inline fn Generators.of(seed: u64, first: Year, places: Row) -> Generators {
  claim every k in 0..width {
    result.state(k) == random.stream(seed, first + places[k]).stand_in()
  }

  var a = [u64(0); width], b = [u64(0); width], c = [u64(0); width], d = [u64(0); width]
  for k in 0..width {
    (a[k], b[k], c[k], d[k]) = random.stream(seed, first + places[k]).stand_in()
  }

  Generators { a, b, c, d }
}

// Returns each lane's number of events. It's quick if they're about the same.
inline fn count_events(counts: Counts, random_bits: Bits) -> Row {
  claim every k in 0..width {
    result[k] == counts.count_for(F64(Int(random_bits[k] >> 11)) * unit)
  }

  var draws = [0.0; width], lowest = u64.max_value()
  for k in 0..width { draws[k] = F64(Int(random_bits[k] >> 11)) * unit }
  for k in 0..width { lowest = min(lowest, random_bits[k]) }

  fewest = counts.count(F64(Int(lowest >> 11)) * unit)
  var found = [u32(fewest); width]
  spec least = F64(Int(lowest >> 11)) * unit
  prove every k in 0..width { least <= draws[k] } by {
    draws_rise(Int(lowest >> 11), Int(random_bits[k] >> 11))
  }

  prove every k in 0..width {
    counts.at_most[..fewest - counts.fewest].count(chance => chance <= draws[k])
      == fewest - counts.fewest
  } by {
    first_steps_are_passed(counts.at_most, least, draws[k])
  }

  for i in fewest - counts.fewest..counts.at_most.size {
    invariant every k in 0..width {
      found[k] == counts.fewest + counts.at_most[..i].count(step => step <= draws[k])
    }

    chance = counts.at_most[i]
    if not any_lane(k => chance <= draws[k]) {
      prove every k in 0..width { found[k] == counts.count_for(draws[k]) } by {
        later_steps_are_not(counts.at_most, i, draws[k])
      }

      return found
    }

    for k in 0..width {
      found[k] += if chance <= draws[k] { 1 } else { 0 }
    }
  }

  found
}

// Returns how many events each of these years has, and the generators to draw them from.
pub inline fn begin(source: Source, first: Year, places: Row) -> (Row, Generators) {
  claim every k in 0..width {
    if first + places[k] <= events.max_years {
      result.0[k] == source.event_count(first + places[k])
        and result.1.state(k) == advanced(source.first_state(first + places[k]))
    }
  }

  var generators = Generators.of(source.seed, first, places)
  counts = count_events(source.counts, generators.next())
  (counts, generators)
}

// Returns the places of `count` years, roughly from the fewest events to the most. Those go by a
// year's first draw, so this is a counting sort on its top byte.
pub simd fn by_event_count(seed: u64, first: Year, count: Size) -> List<u32> {
  claim is_permutation(result.map(place => Int(place)), range_list(0, count))

  simd512.enable()

  var tops = List.filled(count.round_up(width), u8(0))
  for at in 0..count by width {
    var places = [u32(0); width]
    for k in 0..width { places[k] = u32(at) + u32(k) }
    var generators = Generators.of(seed, first, places)
    draws = generators.next()
    edit row = tops[at..at + width]
    for k in 0..width { row[k] = u8(draws[k] >> 56) }
  }

  in_order_of(tops[..count])
}

// Returns the positions of these keys, from the lowest key up.
inline fn in_order_of(keys: [u8]) -> List<u32> {
  claim is_permutation(result.map(place => Int(place)), range_list(0, keys.size))

  var starts = [0; 257], order = List.filled(keys.size, u32(0))
  for place, key in keys {
    invariant starts[0] == 0,
      every top in 0..256 { starts[top + 1] == keys[..place].count(own => own == top) }

    starts[Int(key) + 1] += 1
  }

  for top in 0..256 {
    invariant every done in 0..top + 1 { starts[done] == keys.count(own => own < done) }
    invariant every later in top..256 { starts[later + 1] == keys.count(own => own == later) }

    starts[top + 1] += starts[top]
  }

  for place, key in keys {
    invariant every top in 0..256 { starts[top] == slot(keys, top, place) }
    invariant every done in 0..place {
      order.get(slot(keys, keys[done], done)) is some(found) and found == done
    }

    prove every done in 0..place { slot(keys, keys[done], done) != slot(keys, key, place) } by {
      slots_differ(keys, done, place)
    }

    order[starts[key]] = u32(place)
    starts[key] += 1
  }

  proof has_each_once(order.map(own => Int(own)))
  order
}
