import cli
import io
import system
import ./chart { Thump }
import ./command
import ./game { Game }
import ./grid
import ./stallholder
import ./talk
import ./why
import ./ear { Tolerance }
import ./pile { Melon, PileSize, deal }

// Thump for the Middle Melon: find the melon with the middle note, by ear.
data Options {
  melons: PileSize = 7,      // how many melons are in the pile, an odd number from 3 to 25
  tolerance: Tolerance = 3,  // the widest gap between notes that is too close to call
  seed: u64?,                // deal the pile with this number, and not a random one
}

Options is cli.Cli

// Prints a reply, and a blank line to set it off from what the player types next.
fn say(text: Str) { Console.print("{text}\n") }

fn thump(edit game: Game, first: Melon, second: Melon) -> Text {
  before = game.chart
  made = Thump { first, second, sound: game.thump(first, second) }
  if before.has_thumped(first, second) { return talk.heard_again(made) }
  talk.news(before, game.chart, made)
}

// Answers the player's lines until they pick a melon. Returns none if they leave without one.
fn play(edit game: Game) -> Melon? {
  while io.read_stdin_line(system.no_limit) is some(line) {
    typed = command.parse(line, game.chart.size) catch e {
      say(talk.mistake(e, game.chart.size))
      continue
    }

    match typed {
      :thump((first, second)) => say(thump(edit game, first, second))
      :why((first, second)) => say(why.explain(game.chart, first, second))
      :chart => say(grid.draw(game.chart))
      :hint => say(talk.hint(stallholder.advise(game.chart)))
      :help => say(talk.help)
      :pick(melon) => return melon
      :quit => break
    }
  }

  none
}

fn main() -> u8 {
  claim if io.read_stdin_line failed { result == 1 }
  claim if cli.read returned _ and io.read_stdin_line never failed { result == 0 }

  options = cli.read<Options>("thump") catch e { return cli.report(e) }
  seed = options.seed else u64(Random.below(1_000_000))
  var game = Game(deal(options.melons, options.tolerance, seed))
  say(talk.welcome(game.chart))

  pick = play(edit game) catch e { return io.report(1, "thump: {e}") }
  if pick is some(melon) {
    ending = game.pick(melon)
    say(talk.verdict(ending))
    say(talk.contest(ending, stallholder.thumps_needed(ending.pile)))
  } else {
    say("You leave without a melon.")
  }

  Console.print(
    "This pile again: --melons {options.melons} --tolerance {options.tolerance} --seed {seed}"
  )
  0
}
