import cli
import ./ear { Tolerance }
import ./pile { PileSize, deal }

// Thump for the Middle Melon: find the melon with the middle note, by ear.
data Options {
  melons: PileSize = 7,      // how many melons are in the pile, an odd number from 3 to 25
  tolerance: Tolerance = 3,  // the widest gap between notes that is too close to call
  seed: u64?,                // deal the pile with this number, and not a random one
}

Options is cli.Cli

fn main() -> u8 {
  options = cli.read<Options>("thump") catch e { return cli.report(e) }
  seed = options.seed else u64(Random.below(1_000_000))
  dealt = deal(options.melons, options.tolerance, seed)
  Console.print("Pile {seed} has {dealt.notes.size} melons.")
  0
}
