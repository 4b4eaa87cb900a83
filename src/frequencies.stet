// How many losses a year has, and the cause of each.
//
// Each kind of loss is an independent Poisson process. That's the same as drawing one Poisson count
// for the year and then a cause for each event, which puts the kinds in a random order.
import ./coverage { Cause }

// With `max_dollars`, this keeps a year's total inside 64 bits.
pub const max_events_per_year = 1_000_000

pub type Rate = F64 where 0.0 <= it <= F64(max_events_per_year), "must be from 0 to 1,000,000"

// The sum of all the rates. Adding floats can take that just past the limit when it's really on it.
pub type TotalRate = F64 where 0.0 < it <= F64(max_events_per_year) + 0.001

pub type EventCount = Int where 0 <= it < 1 << 20

// `at_most[i]` is the chance that a year has no more than `fewest + i` events.
pub type Counts { pub readonly fewest: EventCount, pub readonly at_most: List<F64> }
  where fewest + at_most.size < 1 << 20, every i in 1..at_most.size { at_most[i - 1] <= at_most[i] }

pub spec fn Counts.count_for(self, draw: F64) -> EventCount {
  @fewest + @at_most.count(chance => chance <= draw)
}

pub fn Counts.new(mean: TotalRate) -> Counts {
  // The chance of a count outside this range is too small for a 53-bit draw to land on.
  mode = mean.to_int() else panic("a rate is finite")
  reach = 10 * mode.isqrt() + 30
  fewest = max(mode - reach, 0)

  // Work outward from the likeliest count, since e^-mean underflows for a large mean.
  var weights = List.filled(mode + reach - fewest + 1, 1.0)
  for i in mode - fewest + 1..weights.size { weights[i] = weights[i - 1] * mean / F64(fewest + i) }
  for i in reverse 0..mode - fewest { weights[i] = weights[i + 1] * F64(fewest + i + 1) / mean }

  for i in 1..weights.size { weights[i] += weights[i - 1] }
  total = weights[weights.size - 1]
  Counts { fewest, at_most: weights.map(weight => weight / total) }
}

// Returns the number of events for a draw that's at least 0 and below 1.
pub fn Counts.count(self, draw: F64) -> EventCount {
  claim result == @count_for(draw)

  @fewest + @at_most.partition_point(chance => chance <= draw)
}

// Causes share out this many bits' worth of equally likely tickets.
pub const ticket_bits = 62

// One column of Walker's alias table. Tickets below `height` go to the cause with this column's
// number, and the rest go to `other`.
pub data Column { height: Tickets, other: Cause }

type Tickets = Int where 0 <= it <= 1 << ticket_bits

// Columns past the last cause only pad the table, and give away all their tickets.
pub type Causes { pub readonly count: Size, pub readonly columns: List<Column> }
  where columns.size.is_power_of_two() and count <= columns.size and every own, column in columns {
    column.other < count
      and column.height <= if own < count { (1 << ticket_bits) / columns.size } else { 0 }
  }

// Shares out all the tickets in proportion to the rates. The commonest cause absorbs the rounding.
fn share_tickets(rates: [Rate]) -> List<Int> {
  total = rates.sum()
  var tickets = rates.map(rate => {
    (rate / total).ldexp(ticket_bits).to_int() else panic("some rate is above 0")
  })

  commonest = tickets.find_max_by(count => count) else panic("there's a cause")
  tickets[commonest] += (1 << ticket_bits) - tickets.sum()
  tickets
}

pub fn Causes.new(rates: [Rate]) -> Causes {
  require rates.any(rate => rate > 0.0)

  column_count = 1 << u64(rates.size - 1).bit_width()
  full = (1 << ticket_bits) / column_count
  var tickets = share_tickets(rates)
  tickets.grow_to(column_count, 0)

  var short = List<Cause>(), tall = List<Cause>()
  for cause, count in tickets {
    if count < full { short.push(cause) } else { tall.push(cause) }
  }

  // Top up each short column from a tall one, which may leave that one short.
  var columns = List.filled_by(column_count, cause => Column { height: full, other: cause })
  while short.pop() is some(cause) {
    other = tall.pop() else panic("the tickets fill the columns exactly")
    columns[cause] = Column { height: tickets[cause], other }
    tickets[other] -= full - tickets[cause]
    if tickets[other] < full { short.push(other) } else { tall.push(other) }
  }

  Causes { count: rates.size, columns }
}

// Returns the cause for 64 random bits.
pub fn Causes.cause(self, random_bits: u64) -> Cause {
  claim never panics
  claim result < @count

  ticket = Int(random_bits >> (64 - ticket_bits))
  own = ticket % @columns.size
  if ticket / @columns.size < @columns[own].height { own } else { @columns[own].other }
}
