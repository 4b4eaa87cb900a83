import ./plain { LayerUse }
import ./samples { small }

test "a report sets the programs side by side" {
  plan = Plan { years: 4000, seed: 9, percentiles: [97, 99.9] }
  uninsured = Summary {
    total_retained: 4_802_400,
    at_percentiles: [3000, 9000],
    worst_year: 17,
    worst_retained: 12_000,
    layers: [],
  }

  insured = Summary {
    total_retained: 4_401_600,
    at_percentiles: [2900, 8865],
    worst_year: 1234,
    worst_retained: 11_900,
    layers: [LayerUse { paid: 280_800, years_used_up: 1001 }, LayerUse { paid: 120_000 }],
  }

  expect text(small(), plan, [uninsured, insured]) == """
    4,000 years simulated with seed 9. Amounts are in dollars.

    An average year           No insurance       A
      Losses                         1,201   1,201
      Insured                            0     101
      Retained                       1,201   1,100
      Premiums                           0       3
      Retained plus premiums         1,201   1,103

    Retained in a bad year    No insurance       A
      97% (about 1 in 33)            3,000   2,900
      99.9% (1 in 1,000)             9,000   8,865  UNRELIABLE
      Worst simulated               12,000  11,900
        in year                         17    1234
    UNRELIABLE: 99.9% has 4 years beyond it, and needs 100, which takes a run of 100,000.

    A
      Layer  Premium  Average paid  Years with cap used up
      low          3            70          1,001 (25.02%)
      top          0            30               0 (0.00%)

    """
}
