import ./model { chart_after }

test "a melon that's known to be level with another couldn't be lower or higher than it" {
  expect explain(chart_after([1, 1, 2, 3, 3], 0, [(0, 1)]), 0) == """
    Your thumps don't settle A.
      A could be lower than C, D and E.
      A could be higher than C, D and E.
    """
}
