import ./ear { Tolerance }
import ./model { chart_after }

// The news of the last of these thumps.
fn latest_news(notes: [Int], tolerance: Tolerance, pairs: [(Melon, Melon)]) -> Text {
  after = chart_after(notes, tolerance, pairs)
  before = chart_after(notes, tolerance, pairs[..pairs.size - 1])
  news(before, after, after.thumps[pairs.size - 1])
}

test "a thump's news has its new rankings, and who is left" {
  expect latest_news([30, 20, 18, 10, 0], 3, [(1, 2), (1, 3), (0, 1)]) == """
    Thump 3: Tink, tonk. A is higher than B.
      So A is higher than C and D.
      Still in the running: B, C and E.
    """
}

test "a thump that was bound to sound as it did is pointed out" {
  expect latest_news([30, 20, 10, 5, 0], 3, [(0, 1), (1, 2), (2, 0)]) == """
    Thump 3: Tonk, tink. C is lower than A.
      The chart could have told you that.
    """
}

test "a tie is reported once" {
  expect latest_news([0, 0, 1, 2, 3], 0, [(1, 0)]) == """
    Thump 1: Tunk, tunk. B and A are too close to call.
      So A is level with B.
    """
}

test "melons with the same news share a sentence" {
  expect latest_news([10, 11, 12, 0, 30], 3, [(0, 1), (0, 2), (0, 3)])
    .contains("So B and C are higher than D.")
}
