import ./samples { small }

test "a ledger shows who pays each loss, as the caps wear down" {
  year = [(0, 4), (0, 90), (1, 200), (0, 70), (0, 20)].map(((cause, loss)) => Event { cause, loss })
  expect text(small().kinds, small().programs[1], year) == """
    Event  Kind    Loss  low  top  Retained
        1  outage     4    0    0         4
        2  outage    90   25   40        25
        3  suit     200   25    0       175
        4  outage    70   25   20        25
        5  outage    20    0    0        20
           Total    384   75   60       249

    """
}

test "a quiet year has only its total" {
  expect text(small().kinds, small().programs[0], []) == """
    Event  Kind   Loss  Retained
           Total     0         0

    """
}
