// One game: a hidden pile, the player's thumps, and the grade of the final pick.
import ./chart { Chart, Thump }
import ./ear { Sound, hear, sound_of }
import ./fact { forces }
import ./pile { Melon, Pile, has_one_middle, is_middle, sounding_the_same_keeps_the_middle }

// The pile is private, and only comes out of a call that ends the game. A game is unique, so that
// nobody can peek by picking from a copy.
pub unique type Game { pile: Pile, pub readonly chart: Chart }
  claim @chart.tolerance == @pile.tolerance and @chart.is_fit_by(@pile.notes)
  claim every method { identical(@pile, old @pile) }

// A lucky pick comes with notes that would have sounded the same, and made it wrong.
pub type Grade = proved | lucky(counterexample: List<Int>) | wrong

pub type Ending {
  pub readonly pile: Pile,
  pub readonly chart: Chart,
  pub readonly pick: Melon,
  pub readonly grade: Grade,
}
  claim @chart.tolerance == @pile.tolerance and @chart.is_fit_by(@pile.notes)
  claim (@grade is :proved) == forces(@chart, :middle(@pick))
  claim (@grade is :wrong) == not is_middle(@pile.notes, @pick)
  claim if @grade is :lucky(notes) { @chart.is_fit_by(notes) and not is_middle(notes, @pick) }

// Claims in other modules can speak of the pile, though their code can't read it.
pub spec fn Game.hidden_pile(self) -> Pile { @pile }

pub spec fn Game.hidden_sound(self, first: Melon, second: Melon) -> Sound {
  sound_of(@pile.notes[first], @pile.notes[second], @pile.tolerance)
}

pub fn Game.new(take pile: Pile) -> Game {
  claim identical(result.pile, old pile) and result.chart.thumps.is_empty()
  claim identical(result.chart, Chart(old pile.notes.size, old pile.tolerance))

  Game { chart: Chart(pile.notes.size, pile.tolerance), pile }
}

// A pair is recorded once, so hearing it again costs nothing.
pub fn Game.thump(edit self, first: Melon, second: Melon) -> Sound {
  require 0 <= first < @chart.size, 0 <= second < @chart.size
  claim result == sound_of(@pile.notes[first], @pile.notes[second], @pile.tolerance)
  claim @chart.has_thumped(first, second)
  claim @chart.thumps
    == if (old @chart).has_thumped(first, second) {
      old @chart.thumps
    } else {
      old @chart.thumps + [Thump { first, second, sound: result }]
    }

  sound = hear(@pile.notes[first], @pile.notes[second], @pile.tolerance)
  if not @chart.has_thumped(first, second) { @chart.record(Thump { first, second, sound }) }
  sound
}

pub fn Game.pick(take self, pick: Melon) -> Ending {
  require 0 <= pick < @chart.size
  claim result.pick == pick and identical(result.pile, old @pile)
  claim identical(result.chart, old @chart)

  grade: Grade = if @chart.forces_middle(pick) {
    :proved
  } else if pick == @pile.middle {
    :lucky(@chart.counterexample(@pile.notes, pick))
  } else {
    :wrong
  }

  prove if is_middle(@pile.notes, pick) { pick == @pile.middle } by { has_one_middle(@pile, pick) }
  Ending { pile: @pile, chart: @chart, pick, grade }
}

// Another game, which starts where this one ended.
pub fn Ending.resumed(self) -> Game { Game { pile: @pile, chart: @chart } }

// No game is unwinnable: once every pair has been thumped, the middle melon is forced.
pub proof fn thumping_every_pair_earns_a_proof(game: Game) {
  require game.chart.has_every_pair()
  claim forces(game.chart, :middle(game.pile.middle))

  prove every notes: [Int] {
    if game.chart.is_fit_by(notes) { is_middle(notes, game.pile.middle) }
  } by {
    sounding_the_same_keeps_the_middle(game.pile, notes)
  }
}
