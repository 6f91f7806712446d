import ./model { chart_after }

test "the grid shows what was heard and what follows, and the key has just those marks" {
  expect draw(chart_after([12, 10, 7, 0, 20], 3, [(0, 1), (0, 2), (1, 2), (2, 3)])) == """
         A  B  C  D  E   lower  higher
      A  \\  ~> >> >> .       3       0  too high
      B  ~< \\  ~> >> .       2       1
      C  << ~< \\  >> .       1       2
      D  << << << \\  .       0       3  too low
      E  .  .  .  .  \\       0       0

      The middle melon has at most 2 lower and at most 2 higher.
      Beside a column's melon, the row's:
        >>  sounds higher
        <<  sounds lower
        ~>  sounds alike, but is higher
        ~<  sounds alike, but is lower
        .   isn't ranked
    """
}

test "the other marks" {
  chart = chart_after([2, 0, 1, 2], 1, [(0, 1), (1, 2), (2, 3)])
  expect mark_at(chart, 0, 2) == :higher and mark_at(chart, 2, 0) == :lower
  expect mark_at(chart, 0, 3) == :at_least and mark_at(chart, 3, 0) == :at_most
  expect mark_at(chart, 1, 2) == :alike

  closed = chart_after([2, 0, 1, 2], 1, [(0, 1), (1, 2), (2, 3), (0, 3)])
  expect mark_at(closed, 0, 3) == :alike_at_least and mark_at(closed, 3, 0) == :alike_at_most
  expect mark_at(chart_after([5, 5], 0, [(0, 1)]), 0, 1) == :level
}
