// One turn of the game: a line from the player, and what comes of it.
import ./chart { Chart, Thump }
import ./command
import ./game { Game }
import ./grid
import ./pile { Melon, Pair }
import ./stallholder
import ./talk
import ./why_melon
import ./why_pair

pub type Outcome = reply(Text) | pick(Melon) | quit

fn thump(edit game: Game, first: Melon, second: Melon) -> Text {
  before = game.chart
  made = Thump { first, second, sound: game.thump(first, second) }
  if before.has_thumped(first, second) { return talk.heard_again(made) }
  talk.news(before, game.chart, made)
}

pub fn play_line(edit game: Game, line: [u8]) -> Outcome fails nothing {
  claim identical(game.hidden_pile(), (old game).hidden_pile())

  // Only a thump is counted, and every other line is free.
  claim identical(game.chart, old game.chart) or thumped_pair(line, old game.chart.size) is not none

  // A new pair is charted as it was typed, and the player is told of just what it sounded like.
  claim if thumped_pair(line, old game.chart.size) is some((first, second))
      and not (old game.chart).has_thumped(first, second) {
    game.chart.thumps
      == old game.chart.thumps + [Thump { first, second, sound: game.hidden_sound(first, second) }]
  }

  claim before talk.news(_, _, told) { is_true_thump(told, old game, line) }
  claim before talk.heard_again(told) { is_true_thump(told, old game, line) }

  // What's proved of `why` holds for the reply, with the melons in the order typed.
  claim if command.parse(line, old game.chart.size) returns :why((first, second)) {
    result == :reply(why_pair.explain(game.chart, first, second))
  }

  claim if command.parse(line, old game.chart.size) returns :why_melon(melon) {
    result == :reply(why_melon.explain(game.chart, melon))
  }

  // The game ends just when the player says so, and with the melon that they named.
  claim (result is :quit) == (command.parse(line, old game.chart.size) returns :quit)
  claim every melon: Melon {
    (result == :pick(melon)) == (command.parse(line, old game.chart.size) returns :pick(melon))
  }

  typed = command.parse(line, game.chart.size) catch e {
    return :reply(talk.mistake(e, game.chart.size))
  }

  match typed {
    :thump((first, second)) => :reply(thump(edit game, first, second))
    :why((first, second)) => :reply(why_pair.explain(game.chart, first, second))
    :why_melon(melon) => :reply(why_melon.explain(game.chart, melon))
    :chart => :reply(grid.draw(game.chart))
    :hint => :reply(talk.hint(stallholder.advise(game.chart)))
    :help => :reply(talk.help)
    :pick(melon) => :pick(melon)
    :quit => :quit
  }
}

spec fn thumped_pair(line: [u8], size: Int) -> Pair? {
  if command.parse(line, size) returns :thump(pair) { some(pair) } else { none }
}

spec fn is_true_thump(thump: Thump, game: Game, line: [u8]) -> Bool {
  thumped_pair(line, game.chart.size) == (thump.first, thump.second)
    and thump.sound == game.hidden_sound(thump.first, thump.second)
}

// A turn gives away nothing about the notes but the sound of the pair that was thumped, if any.
// Take two games with the same chart, whatever their notes. Unless the line thumps a pair that
// sounds different in the two, it gets the same reply in both, and their charts still match.
// This is an ordinary function, with its rule as a ProofOnly result, because a lemma can't make a
// call that edits a game.
pub fn keeps_the_notes_hidden(edit one: Game, edit other: Game, line: [u8]) -> ProofOnly<Bool> {
  proved require identical(one.chart, other.chart)
  proved require if thumped_pair(line, one.chart.size) is some((a, b)) {
    one.hidden_sound(a, b) == other.hidden_sound(a, b)
  }

  claim result

  outcomes = (play_line(edit one, line), play_line(edit other, line))

  // This step keeps the search short.
  prove identical(one.chart, other.chart)
  proof_only(identical(outcomes.0, outcomes.1) and identical(one.chart, other.chart))
}
