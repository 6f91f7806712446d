import ./model { SmallGame, chart_after, fitting_piles, model_sound }

test "two melons that sound alike are ranked through a third that differs from just one" {
  expect chart_after([6, 4, 2], 3, [(0, 1)]).rank(0, 1) == :unknown

  chart = chart_after([6, 4, 2], 3, [(0, 1), (0, 2), (1, 2)])
  expect chart.known_sound(0, 1) == :too_close
  expect chart.rank(0, 1) == :above
  expect chart.rank(2, 1) == :below
}

test "a third that differs from both ranks nothing" {
  expect chart_after([12, 10, 2], 3, [(0, 1), (0, 2), (1, 2)]).rank(0, 1) == :unknown
}

test "sounding alike doesn't carry along a chain" {
  chart = chart_after([0, 1, 2], 3, [(0, 1), (1, 2)])
  expect chart.known_sound(0, 2) is none
  expect chart.rank(0, 2) == :unknown
}

test "two clear steps outweigh two close calls" {
  chart = chart_after([20, 10, 11, 12, 2], 3, [(0, 1), (1, 2), (2, 3), (3, 4)])
  expect chart.rank(0, 4) == :above
  expect chart.known_sound(0, 4) is none
}

test "whole numbers can leave room for just a tie" {
  expect chart_after([2, 0, 1, 2], 1, [(0, 1), (1, 2), (2, 3)]).rank(0, 3) == :at_least
  expect chart_after([5, 5], 0, [(0, 1)]).rank(0, 1) == :level
}

test "the chart has all that's true of every pile that fits, and nothing else" (
  game: SmallGame<4, 6>,
) {
  chart = game.chart()
  piles = fitting_piles(4, game.tolerance, chart.thumps)
  for a in 0..4 {
    for b in 0..4 {
      signs = Set.of(piles.map(pile => (pile[a] - pile[b]).sign()))
      expected: Rank = match (signs.has(-1), signs.has(0), signs.has(1)) {
        (false, false, true) => :above
        (true, false, false) => :below
        (false, true, false) => :level
        (false, true, true) => :at_least
        (true, true, false) => :at_most
        else => :unknown
      }

      expect chart.rank(a, b) == expected

      sounds = Set.of(piles.map(pile => model_sound(pile[a], pile[b], game.tolerance))).keys()
      expect chart.known_sound(a, b) == if sounds is [only] { some(only) } else { none }
    }
  }
}
