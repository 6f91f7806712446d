import ./ear { Tolerance }
import ./model { OneOf, SharpEar, fitting_piles, model_sound }
import ./pile { PileSize, deal }

fn game_after(notes: [Int], tolerance: Tolerance, pairs: [(Melon, Melon)]) -> Game {
  var game = Game(Pile(notes, tolerance))
  for (first, second) in pairs { _ = game.thump(first, second) }
  game
}

test "the right pick is lucky until the last thump that it needs" {
  expect game_after([6, 4, 2], 3, []).pick(1).grade == :lucky([6, 1, 2])
  expect game_after([6, 4, 2], 3, [(0, 1), (0, 2)]).pick(1).grade == :lucky([6, 7, 2])
  expect game_after([6, 4, 2], 3, [(0, 1), (0, 2), (1, 2)]).pick(1).grade == :proved
}

test "another melon is wrong, with or without thumps" {
  expect game_after([6, 4, 2], 3, []).pick(each(0, 2)).grade == :wrong
  expect game_after([6, 4, 2], 3, [(0, 1), (0, 2), (1, 2)]).pick(each(0, 2)).grade == :wrong
}

test "a proof doesn't need the others to be ranked among themselves" {
  game = game_after([0, 0, 10, 20, 21], 3, [(2, 0), (2, 1), (2, 3), (2, 4)])
  expect game.pick(2).grade == :proved
}

test "grades and standings agree with a list of all the piles that fit" (
  tolerance: SharpEar,
  seed: u64,
  skipped: List<(OneOf<5>, OneOf<5>)>,
) {
  pile = deal(5, tolerance, seed)
  var pairs = List<(Melon, Melon)>()
  for first in 0..5 {
    for second in 0..first {
      if not skipped.any(((a, b)) => a == first and b == second) { pairs.push((first, second)) }
    }
  }

  chart = game_after(pile.notes, tolerance, pairs).chart
  piles = fitting_piles(5, tolerance, chart.thumps)
  for pick in 0..5 {
    is_right = pile.notes[pick] == pile.notes.sorted()[2]
    is_forced = piles.all(notes => notes[pick] == notes.sorted()[2])
    is_possible = piles.any(notes => notes[pick] == notes.sorted()[2])
    match chart.standing(pick) {
      :middle => expect is_forced
      :possible => expect is_possible and not is_forced
      :too_low => expect piles.all(notes => notes[pick] < notes.sorted()[2])
      :too_high => expect piles.all(notes => notes[pick] > notes.sorted()[2])
    }

    match game_after(pile.notes, tolerance, pairs).pick(pick).grade {
      :proved => expect is_forced
      :wrong => expect not is_right
      :lucky(notes) => {
        expect is_right and not is_forced and notes[pick] != notes.sorted()[2]
        for thump in chart.thumps {
          expect model_sound(notes[thump.first], notes[thump.second], tolerance) == thump.sound
        }
      }
    }
  }
}
