import random
import ./coverage { Dollars }
import ./model { Kind, Model }
import ./samples { bank }
import ./sizes { Severity }

fn tables_of(source: Source) -> Tables {
  Tables.of(source, List.filled_by(source.curves.size, cause => u32(cause)))
    else panic("there are few kinds")
}

// A run would take far too long to reach the rarest draws, so these are handed to the lanes.
test "a lane's loss is the plain one, from the rarest draw to the commonest" (random_bits: u64) {
  source = Source(bank(), 1)
  tables = tables_of(source)
  cause_bits = tables.cause_bits
  causes: Row = [0, 1, 2, 3, 4, 5, 0, 1, 2, 3, 4, 5, 0, 1, 2, 3]
  for shift in 0..64 {
    var bits = [u64(0); width]
    for k in 1..width { bits[k] = (~random_bits).rotate_left(5 * k) >> shift }
    drawn = locate(cause_bits, causes, bits)
    wide = wide_losses(cause_bits, source.curves, drawn)
    narrow = narrow_losses(fetch(tables.stretches, drawn.spots), drawn.fractions)
    for k in 0..width {
      expect wide[k] == source.curves[causes[k]].size(bits[k])

      // The example's losses are all narrow, apart from those too rare for the table and those in
      // the stretch that crosses the largest.
      (curve, knot) = (source.curves[causes[k]], Point.of(bits[k]).knot)
      crosses = curve.knots[knot + 1] < curve.largest < curve.knots[knot]
      is_rare = bits[k].leading_zeros() >= narrow_halvings
      expect narrow[k] == if is_rare or crosses { narrow_limit } else { wide[k] }
    }
  }
}

test "a lane's cause is the plain one, on both sides of each column's edge" {
  causes = Causes(each([1.0], [0.0, 1.0], [1.0, 0.0, 5.0, 2.0, 8.0], [999_999.0, 0.000001, 0.5]))
  all = edges(causes)
  for own, column in causes.columns {
    var bits = [u64(0); width]
    for k in 0..width {
      ticket = (column.height + k - width / 2) * causes.columns.size + own
      bits[k] = u64.wrap(ticket) <<% (64 - ticket_bits)
    }

    picks = pick_causes(bits, ticket => all[ticket % all.size])
    for k in 0..width {
      expect Int(picks[k]) % causes.columns.size == causes.cause(bits[k])
    }
  }
}

// Draws a block of eight rows, in which each lane has `count` events that all cost the same.
// Returns its totals, and how many rows it kept.
fn equal_losses(loss: Dollars, count: u32) -> (Row, Size)? {
  severity = Severity { shape: :pareto, median: loss, one_in_100: loss, largest: loss }
  kinds: List<Kind> = [Kind { name: "kind", per_year: 1.0, severity }]
  (a, b, c, d) = random.new(1).stand_in()
  start = Generators { a: [a; width], b: [b; width], c: [c; width], d: [d; width] }
  var generators = copy start, rows = [Priced { labels: [0; width], losses: [u32(0); width] }; 8]
  source = Source(Model { kinds, programs: [] }, 1)
  tables = tables_of(source)
  block = tables.narrow_block(edit generators, [count; width], 0, edit rows)

  // A block that has to be wide is drawn again, from the same place.
  expect (block is none) == (generators == start)
  block.map(found => (found.totals, found.kept))
}

test "a block is narrow only while its total is below 2^31, even if that wraps back to 0" {
  expect equal_losses(narrow_limit - 1, 1) == ([u32(narrow_limit - 1); width], 1)
  expect equal_losses((1 << 28) - 1, 8) == ([u32(narrow_limit - 8); width], 8)
  expect equal_losses(narrow_limit, each(1, 2, 8)) is none
  expect equal_losses(each(1 << 28, 1 << 29, 1 << 32), 8) is none
}
