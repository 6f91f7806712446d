import ./model { chart_after }

test "two melons that sound alike are explained through the third" {
  expect explain(chart_after([6, 4, 2], 3, [(0, 1), (2, 0), (1, 2)]), 1, 0) == """
    B is lower than A.
      By thump 2, A is at least 4 above C.
      By thump 3, C is at most 3 below B.
      So A is at least 1 above B.
    """
}

test "a direct thump is preferred to a longer chain" {
  expect explain(chart_after([20, 10, 0], 3, [(0, 1), (1, 2), (0, 2)]), 0, 2)
    == "A is higher than C.\n  By thump 3, A is at least 4 above C."
}

test "a pair that isn't ranked gets advice" {
  chart = chart_after([6, 4, 2], 3, [(0, 1)])
  expect explain(chart, 0, 1).ends_with("look for a melon that differs from just one.")
  expect explain(chart, 0, 2) == "A is not ranked against C. You haven't thumped that pair."
}

test "a chain can run through the whole of the largest pile" {
  chart = chart_after(List.filled_by(25, i => i), 0, List.filled_by(24, i => (i, i + 1)))
  expect explain(chart, 24, 0).ends_with("So Y is at least 24 above A.")
}

test "a pair that why gave up on may turn out to be level, but neither is higher" {
  (notes, pairs) = ([1, 1, 2, 0], [(0, 1), (0, 2), (0, 3), (1, 2), (1, 3)])
  expect explain(chart_after(notes, 1, pairs), 0, 1).ends_with("that either is higher.")
  expect chart_after(notes, 1, pairs + [(2, 3)]).rank(0, 1) == :level
}
