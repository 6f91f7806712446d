import ./model { SmallGame }
import ./why_pair

test "the chart ranks a pair just when a true, unbroken chain does" (game: SmallGame<6, 8>) {
  chart = game.chart()
  for a in 0..6 {
    for b in 0..6 {
      if a == b { continue }
      _ = why_pair.explain(chart, a, b)
      chain = shortest_chain(chart, a, b, 1)
      expect (chain is not none) == (chart.rank(a, b) is :above)

      found = chain else continue
      var at = a
      for link in found {
        expect link.from == at and game.notes[link.from] - game.notes[link.to] >= link.gap
        expect chart.thumps[link.thump_number - 1].is_of(link.from, link.to)
        at = link.to
      }

      expect at == b
    }
  }
}
