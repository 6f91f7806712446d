import ./ear { Tolerance }
import ./pile { PileSize, deal }

test "from any opening, her advice never repeats a pair and ends in a proved pick" (
  size: PileSize,
  tolerance: Tolerance,
  seed: u64,
  opening: List<(u8, u8)>,
) {
  var game = Game(deal(size, tolerance, seed))
  for (a, b) in opening { _ = game.thump(Int(a) % size, Int(b) % size) }
  loop {
    match advise(game.chart) {
      :thump((first, second)) => {
        expect not game.chart.has_thumped(first, second)
        _ = game.thump(first, second)
      }
      :pick(melon) => {
        expect game.pick(melon).grade == :proved
        return
      }
    }
  }
}

// Choosing open pairs at random takes about 14.
test "she averages under 12 thumps on the usual pile, which has 21 pairs" {
  expect List.filled_by(200, seed => thumps_needed(deal(7, 3, u64(seed)))).sum() < 12 * 200
}
