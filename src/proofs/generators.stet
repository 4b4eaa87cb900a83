// The lemmas that the proofs in src/generators.stet use.
part of generators

proof fn draws_rise(low: Int, high: Int) {
  require 0 <= low <= high < 1 << 53
  claim F64(low) * unit <= F64(high) * unit
}

proof fn first_steps_are_passed(steps: [F64], least: F64, draw: F64) {
  require least <= draw, every i in 1..steps.size { steps[i - 1] <= steps[i] }

  spec passed = steps.count(step => step <= least)
  claim steps[..passed].count(step => step <= draw) == passed

  prove every i in 0..passed { steps[i] <= least } by { later_steps_are_not(steps, i, least) }
}

proof fn later_steps_are_not(steps: [F64], from: Int, draw: F64) {
  require 0 <= from < steps.size,
    not (steps[from] <= draw),
    every i in 1..steps.size { steps[i - 1] <= steps[i] }
  claim steps.count(step => step <= draw) == steps[..from].count(step => step <= draw)
}

// Where a counting sort would put a key that came at this place.
spec fn slot(keys: [u8], key: Int, place: Int) -> Int {
  require 0 <= place <= keys.size

  keys.count(own => own < key) + keys[..place].count(own => own == key)
}

proof fn slot_is_with_its_key(keys: [u8], place: Int, higher: Int) {
  require 0 <= place < keys.size, keys[place] < higher
  claim slot(keys, keys[place], place) < keys.count(own => own < higher)
}

proof fn slots_differ(keys: [u8], first: Int, second: Int) {
  require 0 <= first < second < keys.size
  claim slot(keys, keys[first], first) != slot(keys, keys[second], second)

  if keys[first] < keys[second] { slot_is_with_its_key(keys, first, keys[second]) }
  if keys[second] < keys[first] { slot_is_with_its_key(keys, second, keys[first]) }
}

proof fn has_each_once(places: [Int]) {
  require every place in 0..places.size { places.has(place) }
  decreases places.size
  claim is_permutation(places, range_list(0, places.size))

  if places.find_where(place => place == places.size - 1) is some(at) {
    has_each_once(places.without(at))
  }
}
