// A rival who gives hints and sets the score to beat. She has the player's ear, and chooses her
// thumps from the chart alone.
import ./chart { Chart }
import ./fact { forces }
import ./game { Ending, Game }
import ./pile { Melon, Pair, Pile }

pub type Advice = thump(Pair) | pick(Melon)

fn distance_from_middle(chart: Chart, melon: Melon) -> Int {
  (chart.count_below(melon) - chart.count_above(melon)).abs()
}

// Of the pairs whose sound is still open, she prefers melons that are in the running, and then
// those that seem nearest to the middle.
pub fn advise(chart: Chart) -> Advice {
  // She never tells the player to guess, or to thump on once a pick would be proved.
  claim if result is :pick(melon) { forces(chart, :middle(melon)) }
  claim if result is :thump(_) {
    every melon in 0..chart.size { not chart.forces_middle(melon) }
  }

  // Nor does she suggest a thump whose sound the chart knows.
  claim if result is :thump((a, b)) { 0 <= a < b < chart.size and chart.known_sound(a, b) is none }

  melons = chart.melons()
  if melons.first_where(melon => chart.forces_middle(melon)) is some(melon) { return :pick(melon) }

  is_out = melons.map(melon => chart.standing(melon) is not :possible)
  distances = melons.map(melon => distance_from_middle(chart, melon))
  var open_pairs = List<Pair>()
  for a in melons {
    for b in a + 1..chart.size {
      if chart.known_sound(a, b) is none { open_pairs.push((a, b)) }
    }
  }

  best =
    open_pairs.min_by(((a, b)) => (Int(is_out[a]) + Int(is_out[b]), distances[a] + distances[b]))
  :thump(best else panic("every sound is known, and yet no melon is forced"))
}

// The chart once she has followed her own advice, up to where she'd pick.
fn play_out(take game: Game) -> Chart {
  claim (old game.chart.thumps).is_prefix_of(result.thumps)
  claim result.tolerance == old game.chart.tolerance
  claim result.is_fit_by((old game).hidden_pile().notes)

  while advise(game.chart) is :thump((first, second)) { _ = game.thump(first, second) }
  game.chart
}

// How many thumps she takes to prove this pile's middle melon.
pub fn thumps_needed(pile: Pile) -> Int { play_out(Game(pile)).thumps.size }

// The player's thumps, and after them those that she takes to prove the middle melon from there.
pub fn finish_the_job(ending: Ending) -> Chart {
  claim ending.chart.thumps.is_prefix_of(result.thumps)
  claim result.tolerance == ending.pile.tolerance and result.is_fit_by(ending.pile.notes)

  play_out(ending.resumed())
}
