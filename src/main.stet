import cli
import io
import system
import ./game { Game }
import ./stallholder
import ./talk
import ./turn
import ./ear { Tolerance }
import ./pile { Melon, PileSize, deal }

// Thump for the Middle Melon: find the melon with the middle note, by ear.
data Options {
  melons: PileSize = 7,      // how many melons are in the pile, an odd number from 3 to 25
  tolerance: Tolerance = 3,  // the widest gap between notes that is too close to call
  seed: u64?,                // deal the pile with this number, and not a random one
}

Options is cli.Cli

// Prints a reply, and a blank line to set it off from what the player types next.
fn say(text: Str) { Console.print("{text}\n") }

// Answers the player's lines until they pick a melon. Returns none if they leave without one.
fn play(edit game: Game) -> Melon? {
  while io.read_stdin_line(system.no_limit) is some(line) {
    match turn.play_line(edit game, line) {
      :reply(text) => say(text)
      :pick(melon) => return melon
      :quit => break
    }
  }

  none
}

fn main() -> u8 {
  claim if io.read_stdin_line failed { result == 1 }
  claim if cli.read returned _ and io.read_stdin_line never failed { result == 0 }

  options = cli.read<Options>("thump") catch e { return cli.report(e) }
  seed = options.seed else u64(Random.below(1_000_000))
  var game = Game(deal(options.melons, options.tolerance, seed))
  say(talk.welcome(game.chart))

  pick = play(edit game) catch e { return io.report(1, "thump: {e}") }
  if pick is some(melon) {
    ending = game.pick(melon)
    say(talk.verdict(ending))
    say(talk.contest(ending, stallholder.thumps_needed(ending.pile)))
  } else {
    say("You leave without a melon.")
  }

  Console.print(
    "This pile again: --melons {options.melons} --tolerance {options.tolerance} --seed {seed}"
  )
  0
}
