// The command line: its options, the pile that they ask for, and the words for a bad one.
import cli
import system
import ./ear { Tolerance }
import ./pile { Pile, PileSize, deal }
import ./stock { BadList }

pub const usual_size = 7

// Thump for the Middle Melon: find the melon with the middle note, by ear.
// In any pile, the middle melon must be one that can be told from each of the others:
// either the two sound different, or a third melon differs from just one of them.
pub data Options {
  melons: PileSize?,  // how many melons are in the pile, an odd number from 3 to 25 (7 by default)
  tolerance: Tolerance = 3,  // the widest gap between notes that is too close to call
  seed: u64?,  // deal the pile with this number, and not a random one
  notes: Text?,  // deal these notes to A, B, C and so on, as in 112,115,110 (each 0 to 1000000)
} where notes is none or (melons is none and seed is none)

Options is cli.Cli { notes as "--notes LIST" }

// Where a game's pile came from.
pub type Origin = seed(u64) | by_hand

fn was_given(option: Str) -> Bool uses Env {
  Env.args().any(argument => argument.cut('=').0 == option)
}

// Reads the command line. The parser stops at its first complaint, which may be only a symptom of a
// mistake with --notes: a bad value for an option that can't go with it anyway, or the pieces of a
// list that the shell has split. So those two mistakes are worded here, from what was typed, and
// the `where` on Options needs no message.
pub fn read_options() -> Options {
  cli.read<Options>("thump") catch error {
    if not was_given("--notes") { fail error }
    if was_given("--melons") or was_given("--seed") {
      fail cli.invalid("thump", "--notes can't go with --melons or --seed")
    }

    if error.reason is not :no_operands { fail error }
    fail cli.invalid("thump", "--notes takes just one list, with commas and no spaces")
  }
}

pub fn pile_for(options: Options) -> (Pile, Origin) uses Random {
  if options.notes is some(list) { return (stock.pile_from(list, options.tolerance), :by_hand) }
  seed = options.seed else u64(Random.below(1_000_000))
  (deal(options.melons else usual_size, options.tolerance, seed), :seed(seed))
}

// A list that `pile_for` refuses is a bad option like any other.
pub fn bad_option(problem: BadList) -> cli.Error {
  cli.invalid("thump", system.unquoted_line("--notes: {problem}"))
}
