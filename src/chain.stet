// Finds the chains of thumps that show how two melons' notes stand.
part proofs/chain

import ./chart { Chart }
import ./ear { Sound, sound_of }
import ./fact { thinned }
import ./pile { Melon }

// One thump, read as "the note of `from` minus the note of `to` is at least `gap`". The sound is
// that of `from` beside `to`. A clear thump is read from its higher melon, and a close call either
// way.
pub data Link { from: Melon, to: Melon, sound: Sound, gap: Int, thump_number: Int }
  where sound is not :lower

spec fn was_heard(link: Link, chart: Chart) -> Bool {
  (gap, reversed) = if link.sound is :higher {
    (chart.tolerance + 1, Sound.lower)
  } else {
    (-chart.tolerance, Sound.too_close)
  }

  link.gap == gap and any thump in chart.thumps {
    (thump.first == link.from and thump.second == link.to and thump.sound == link.sound)
      or (thump.first == link.to and thump.second == link.from and thump.sound == reversed)
  }
}

// The links were all heard, and lead from `high` to `low` without a break.
pub spec fn is_chain(chain: [Link], chart: Chart, high: Melon, low: Melon) -> Bool {
  last = chain.last() else return high == low
  last.to == low
    and was_heard(last, chart)
    and is_chain(chain[..chain.size - 1], chart, high, last.from)
}

// A pile with these notes would sound just as the chain says.
pub spec fn sounds_like(notes: [Int], tolerance: Int, chain: [Link]) -> Bool {
  every link in chain {
    0 <= link.from < notes.size
      and 0 <= link.to < notes.size
      and sound_of(notes[link.from], notes[link.to], tolerance) == link.sound
  }
}

fn links(chart: Chart) -> List<Link> {
  claim every link in result { was_heard(link, chart) }

  var found = List<Link>()
  for index, thump in chart.thumps {
    (sound, gap) = match thump.sound {
      :higher | :lower => (Sound.higher, chart.tolerance + 1)
      :too_close => (Sound.too_close, -chart.tolerance)
    }

    link = Link { from: thump.first, to: thump.second, sound, gap, thump_number: index + 1 }
    if thump.sound is not :lower { found.push(link) }
    if thump.sound is not :higher { found.push(Link { ..link, from: link.to, to: link.from }) }
  }

  found
}

pub fn total_gap(chain: [Link]) -> Int { chain.sum(link => link.gap) }

// The fewest links from `high` to `low` whose gaps add up to at least `gap`, if there are any.
pub fn shortest_chain(chart: Chart, high: Melon, low: Melon, gap: Int) -> List<Link>? {
  claim if result is some(chain) {
    is_chain(chain, chart, high, low) and chain.sum(link => link.gap) >= gap
  }

  all_links = links(chart)
  var best = Map<Melon, List<Link>>()
  best[high] = []

  // Each round allows one more link, and a chain never needs to visit a melon twice.
  for _ in 1..chart.size {
    invariant every melon, chain in best { is_chain(chain, chart, high, melon) }

    shorter = copy best
    for link in all_links {
      invariant every melon, chain in best { is_chain(chain, chart, high, melon) }

      start = shorter.get(link.from) else continue
      if best.get(link.to) is some(rival) and total_gap(rival) >= total_gap(start) + link.gap {
        continue
      }

      best[link.to] = start + [link]
    }

    if best.get(low) is some(chain) and total_gap(chain) >= gap { return chain }
  }

  none
}

// The thumps that are left when the chart is thinned for this lead alone, from its higher end. None
// of them can be spared, so the shortest chain among them has them all.
pub fn thinned_chain(chart: Chart, high: Melon, low: Melon, gap: Int) -> List<Link> {
  claim is_chain(result, chart, high, low) and result.sum(link => link.gap) >= gap

  left = thinned(chart, :leads(high, low, gap))
  chain = shortest_chain(left, high, low, gap) else panic("a ranking has no chain of thumps")
  proof more_thumps_keep_a_chain(chain, left, chart, high, low)
  chain
}
