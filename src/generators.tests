import ./samples { bank }

test "a lane's count is the plain one, on both sides of each step in the table" {
  counts = Counts(each(1e-300, 0.7, 45.5, 800.0))
  for chance in counts.at_most {
    step = chance.ldexp(53).to_int() else panic("a chance is at most 1")
    var bits = [u64(0); width]
    for k in 1..width {
      bits[k] = u64((step + k - width / 2).clamp(0, (1 << 53) - 1)) << 11
    }

    found = count_events(counts, bits)
    for k in 0..width {
      expect found[k] == counts.count(F64(bits[k] >> 11).ldexp(-53))
    }
  }
}

test "each year is placed once, beside years with about as many events" {
  source = Source(bank(), 4)
  count = each(0, 1, 17, 400)
  order = by_event_count(source.seed, 1000, count)
  expect order.sorted() == List.filled_by(count, place => u32(place))

  sizes = order.map(place => source.events(1000 + place).size)
  for i in width..count { expect sizes[i - width] <= sizes[i] }
}
