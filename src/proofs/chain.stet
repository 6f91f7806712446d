// Proves what a chain shows.
part of chain

// In any pile that sounds like a chain, its ends are at least the sum of its gaps apart.
pub proof fn gaps_add_up(chain: [Link], chart: Chart, high: Melon, low: Melon, notes: [Int]) {
  require 0 <= high < notes.size, 0 <= low < notes.size
  require is_chain(chain, chart, high, low), sounds_like(notes, chart.tolerance, chain)
  claim notes[high] - notes[low] >= chain.sum(link => link.gap)

  if chain.last() is some(last) {
    gaps_add_up(chain[..chain.size - 1], chart, high, last.from, notes)
  }
}

proof fn more_thumps_keep_a_chain(
  chain: [Link],
  fewer: Chart,
  more: Chart,
  high: Melon,
  low: Melon,
) {
  require fewer.tolerance == more.tolerance, every thump in fewer.thumps { more.thumps.has(thump) }
  require is_chain(chain, fewer, high, low)
  claim is_chain(chain, more, high, low)

  if chain.last() is some(last) {
    more_thumps_keep_a_chain(chain[..chain.size - 1], fewer, more, high, last.from)
  }
}
