const last_draw = 1.0 - F64(1).ldexp(-53)

test "counts follow the published Poisson table" {
  // With a mean of 2, the running chances are 0.135335, 0.406006, 0.676676 and 0.857123.
  counts = Counts(2.0)
  draws = [0.0, 0.135335, 0.135336, 0.406005, 0.406006, 0.676676, 0.676677, 0.857123, 0.857124]
  expect draws.map(draw => counts.count(draw)) == [0, 0, 1, 1, 2, 2, 3, 3, 4]
}

test "the mean and the variance of the counts are both the rate" {
  mean: TotalRate = each(0.001, 0.7, 1.0, 45.5, 800.0, 1_000_000.0)
  counts = Counts(mean)
  var below = 0.0, average = 0.0, variance = 0.0
  for i, at_most in counts.at_most {
    count = F64(counts.fewest + i)
    average += (at_most - below) * count
    variance += (at_most - below) * (count - mean).powi(2)
    below = at_most
  }

  expect average.is_near(mean, mean * 1e-9)
  expect variance.is_near(mean, mean * 1e-9)
}

test "the extreme draws give a count in range" {
  expect Counts(1e-300).count(last_draw) == 0
  expect 1_007_000 < Counts(1_000_000.0).count(last_draw) < 1_009_000
  expect Counts(1_000_000.0).count(0.0) >= 989_000
}

// Counts the tickets that the table gives to each column's number.
fn Causes.tickets(self) -> List<Int> {
  full = (1 << ticket_bits) / @columns.size
  var tickets = List.filled(@columns.size, 0)
  for own, column in @columns {
    tickets[own] += column.height
    tickets[column.other] += full - column.height
  }

  tickets
}

test "each cause gets its share of the tickets, and one that never happens gets none" (
  last: u16,
  others: [u16],
) {
  rates: List<Rate> = rates_ending_above_zero(others, last)
  for cause, tickets in Causes(rates).tickets() {
    rate = if cause < rates.size { rates[cause] } else { 0.0 }
    expect (tickets == 0) == (rate == 0.0)
    expect F64(tickets).ldexp(-ticket_bits).is_near(rate / rates.sum(), 1e-12)
  }
}

fn rates_ending_above_zero(others: [u16], last: u16) -> List<Rate> {
  var rates: List<Rate> = others.map(rate => F64(rate) / 7.0)
  rates.push(F64(last) + 0.5)
  rates
}

test "a very rare cause isn't lost beside a very common one" {
  share = F64(Causes([999_999.0, 0.000001]).tickets()[1]).ldexp(-ticket_bits)
  expect share.is_near(1e-12, 1e-17)
}

test "evenly spread draws pick each cause in proportion" {
  causes = Causes([1.0, 0.0, 5.0, 2.0, 8.0])
  var picks = [0; 5]
  for height in 0..16 {
    for column in 0..8 {
      picks[causes.cause((u64(height) << 60) | (u64(column) << 2))] += 1
    }
  }

  expect picks == [8, 0, 40, 16, 64]
}
