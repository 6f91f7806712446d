import cli
import io
import system
import ./chart { Chart }
import ./debrief
import ./game { Game }
import ./pile { Melon, deal }
import ./setup { Options, Origin, usual_size }
import ./stallholder
import ./stock { BadList }
import ./talk
import ./turn

// Prints a reply, and a blank line to set it off from what the player types next.
fn say(text: Str) {
  claim io.printed() == "{text}\n\n".bytes

  Console.print("{text}\n")
}

// Welcomes the player, and answers their lines until they pick a melon. Returns none if they leave
// without one.
fn play(edit game: Game) -> Melon? uses Stdin, Console {
  claim identical(game.hidden_pile(), (old game).hidden_pile())

  // All that's printed is the welcome and the replies of `play_line`, which keep the notes hidden.
  claim never uses Console except [say]
  claim before talk.welcome(chart) { identical(chart, old game.chart) }
  claim before say(text) {
    if say.calls.size == 0 {
      talk.welcome returned text
    } else {
      last turn.play_line returned :reply(text)
    }
  }

  // Nor can a reply be repeated or left out, or the game cut short, to give something away.
  claim before say(_) { say.calls.size == turn.play_line.calls.size }
  claim before turn.play_line(_, _) { say.calls.size == turn.play_line.calls.size + 1 }
  claim if succeeds and result is none {
    last io.read_stdin_line returned none or last turn.play_line returned :quit
  }

  // Each line that's read is played once, and answered before the next is read.
  claim before turn.play_line(_, _) { io.read_stdin_line.calls.size == say.calls.size }
  claim before io.read_stdin_line(_) { say.calls.size == io.read_stdin_line.calls.size + 1 }

  // Nobody thumps or picks but the player.
  claim never uses Game.thump except [turn.play_line]
  claim never uses Game.pick
  claim before turn.play_line(_, line) { last io.read_stdin_line returned some(line) }
  claim if succeeds and result is some(melon) { last turn.play_line returned :pick(melon) }

  say(talk.welcome(game.chart))
  while io.read_stdin_line(system.no_limit) is some(line) {
    match turn.play_line(edit game, line) {
      :reply(text) => say(text)
      :pick(melon) => return melon
      :quit => break
    }
  }

  none
}

// Grades the pick and shows the proof, if there is a pick, and says how to get the same pile again.
fn finish(take game: Game, pick: Melon?, origin: Origin) {
  claim before Game.pick(graded, melon) { identical(graded, old game) and pick == melon }
  claim before debrief.verdict(ending) {
    last Game.pick returned graded and identical(ending, graded)
  }

  claim pick is none or debrief.verdict called
  claim after debrief.verdict(_) returned text { say(text) called }

  // The stallholder only carries on once the grade and the count have been said. Those are of the
  // game as the player left it, and are said just once.
  claim before debrief.contest(ending, _) {
    last Game.pick returned graded and identical(ending, graded)
  }

  claim before stallholder.finish_the_job(_) {
    (any debrief.verdict(_) returned grade { say(grade) called })
      and any debrief.contest(_, _) returned count { say(count) called }
  }

  claim debrief.verdict.calls.size <= 1 and debrief.contest.calls.size <= 1

  // The proof that's then shown is for that same game.
  claim before debrief.paragraphs(ending) {
    last Game.pick returned graded and identical(ending, graded)
  }

  claim after debrief.paragraphs(_) returned text { say(text) called }
  claim pick is none or debrief.paragraphs called

  if pick is some(melon) {
    ending = game.pick(melon)
    say(debrief.verdict(ending))
    say(debrief.contest(ending, stallholder.thumps_needed(ending.pile)))
    say(debrief.paragraphs(ending))
    Console.print(debrief.last_line(origin, ending.chart, ending.pile))
  } else {
    say(debrief.left_without_a_pick)
    Console.print(debrief.last_line(origin, game.chart, none))
  }
}

fn deal_and_play(options: Options) uses Stdin, Console, Random {
  // The game is played on the notes that were given, or else on a pile of the size that was asked
  // for. Either has the tolerance that was asked for.
  claim before play(game) {
    if options.notes is some(list) {
      stock.spells(list, game.hidden_pile().notes)
        and game.hidden_pile().tolerance == options.tolerance
    } else {
      last deal(options.melons else usual_size, options.tolerance) returned pile
        and identical(game.hidden_pile(), pile)
    }
  }

  claim before deal(_, _, seed) { options.seed is none or options.seed == seed }

  // It starts from a blank chart, and nothing is added to that behind the player's back.
  claim before play(game) {
    identical(game.chart, Chart(game.hidden_pile().notes.size, options.tolerance))
  }

  claim never uses Game.thump except [play, stallholder.thumps_needed, stallholder.finish_the_job]
  claim never uses stallholder.finish_the_job except [finish]

  // Only `play` prints until the game has ended, and what's graded is the player's game and pick.
  claim never uses Console except [play, finish]
  claim before finish(game, pick) {
    play.calls.size == 1
      and every play(played) returned chosen { identical(game, played) and pick == chosen }
  }

  claim if succeeds { finish called }

  (pile, origin) = setup.pile_for(options)
  var game = Game(pile)
  pick = play(edit game)
  finish(game, pick, origin)
}

fn main() -> u8 {
  claim if io.read_stdin_line failed { result == 1 }
  claim if stock.pile_from failed { result == 2 and play never called }
  claim if cli.read returned _
      and stock.pile_from never failed
      and io.read_stdin_line never failed {
    result == 0
  }

  claim never uses deal except [deal_and_play]
  claim never uses stock.pile_from except [deal_and_play]

  options = setup.read_options() catch e { return cli.report(e) }
  deal_and_play(options) catch e {
    return match e {
      BadList(problem) => cli.report(setup.bad_option(problem))
      io.Error(problem) => io.report(1, "thump: {problem}")
    }
  }

  0
}
