import ./game { Game }

// Picks the middle of three melons that all sound different, after these thumps.
fn ending_after(pairs: [(Melon, Melon)]) -> Ending {
  var game = Game(Pile([0, 10, 20], 3))
  for (first, second) in pairs { _ = game.thump(first, second) }
  game.pick(1)
}

test "the fewer thumps win the contest" {
  expect contest(ending_after([(0, 1), (1, 2)]), 3).contains("You beat her by 1,")
  expect contest(ending_after([(0, 1), (1, 2), (0, 2)]), 2).contains("She wins by 1,")
}

test "pairs go twenty to a row" {
  thumps = List.filled_by(21, i => Thump { first: i + 1, second: 0, sound: :higher })
  row = "BA CA DA EA FA GA HA IA JA KA LA MA NA OA PA QA RA SA TA UA"
  expect pair_list("These:", thumps[..20]) == "These:\n  {row}"
  expect pair_list("These:", thumps) == "These:\n  {row}\n  VA"
}
