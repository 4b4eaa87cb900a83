import ./model { Kind, Model }
import ./samples { bank }
import ./sizes { Severity }

fn tables_of(source: Source) -> Tables { Tables.of(source) else panic("there are few kinds") }

// A run would take far too long to reach the rarest draws, so these are handed to the lanes.
test "a lane's loss is the plain one, from the rarest draw to the commonest" (random_bits: u64) {
  source = Source(bank(), 1)
  tables = tables_of(source)
  causes: Row = [0, 1, 2, 3, 4, 5, 0, 1, 2, 3, 4, 5, 0, 1, 2, 3]
  for shift in 0..64 {
    var bits = [u64(0); width]
    for k in 1..width { bits[k] = (~random_bits).rotate_left(5 * k) >> shift }
    draw = locate(tables.cause_bits, causes, bits)
    for k in 0..width { expect tables.causes(draw.spots)[k] == causes[k] }

    wide = tables.wide_losses(source.curves, draw)
    narrow = narrow_losses(tables.stretches, draw)
    for k in 0..width {
      expect wide[k] == source.curves[causes[k]].size(bits[k])

      // The example's losses all fit in 32 bits, so only the rarest are left out of the table.
      expect narrow[k]
        == if bits[k] >> (64 - narrow_halvings) == 0 { narrow_limit } else { wide[k] }
    }
  }
}

test "a lane's cause is the plain one, on both sides of each column's edge" {
  causes = Causes(each([1.0], [0.0, 1.0], [1.0, 0.0, 5.0, 2.0, 8.0], [999_999.0, 0.000001, 0.5]))
  all = edges(causes)
  for own, column in causes.columns {
    var bits = [u64(0); width]
    for k in 0..width {
      ticket = (column.height + k - width / 2) * causes.columns.size + own
      bits[k] = u64.wrap(ticket) <<% (64 - ticket_bits)
    }

    picks = pick_causes(bits, ticket => all[ticket % all.size])
    for k in 0..width {
      expect Int(picks[k]) % causes.columns.size == causes.cause(bits[k])
    }
  }
}

// Prices this many events in each lane, which all cost the same.
fn price_equal_losses(loss: Dollars, count: u32) -> Pricing? {
  severity = Severity { shape: :pareto, median: loss, one_in_100: loss, largest: loss }
  kinds: List<Kind> = [Kind { name: "kind", per_year: 1.0, severity }]
  tables = tables_of(Source(Model { kinds, programs: [] }, 1))
  block = [locate(0, [0; width], [1 << 63; width]); 8]
  var kept = [Priced {}; 8]
  tables.price_narrow(block, [count; width], 0, edit kept)
}

test "a block is narrow only while its total is below 2^31, even if that wraps back to 0" {
  expect price_equal_losses(narrow_limit - 1, 1)
    == Pricing { totals: [narrow_limit - 1; width], kept: 1 }
  expect price_equal_losses((1 << 28) - 1, 8)
    == Pricing { totals: [narrow_limit - 8; width], kept: 8 }
  expect price_equal_losses(narrow_limit, each(1, 2, 8)) is none
  expect price_equal_losses(each(1 << 28, 1 << 29, 1 << 32), 8) is none
}
