// Explains a ranking in the chart, or a melon's standing, by the chains of thumps that lead to it.
part proofs/why

import ./chart { Chart, higher_takes_a_difference, open_sounds_could_tell_apart }
import ./command { name }
import ./fact { settled, thinned }
import ./pile { Melon }
import ./talk { list_names, rank_words }

// One thump, read as "the note of `from` minus the note of `to` is at least `gap`".
data Link { from: Melon, to: Melon, gap: Int, thump_number: Int }

fn links(chart: Chart) -> List<Link> {
  var found = List<Link>()
  for index, thump in chart.thumps {
    gap = if thump.sound is :too_close { -chart.tolerance } else { chart.tolerance + 1 }
    link = Link { from: thump.first, to: thump.second, gap, thump_number: index + 1 }
    if thump.sound is not :lower { found.push(link) }
    if thump.sound is not :higher { found.push(Link { ..link, from: link.to, to: link.from }) }
  }

  found
}

fn total_gap(chain: [Link]) -> Int { chain.sum(link => link.gap) }

// The fewest links from `high` to `low` whose gaps add up to at least `gap`, if there are any.
fn shortest_chain(chart: Chart, high: Melon, low: Melon, gap: Int) -> List<Link>? {
  all_links = links(chart)
  var best = Map<Melon, List<Link>>()
  best[high] = []

  // Each round allows one more link, and a chain never needs to visit a melon twice.
  for _ in 1..chart.size {
    shorter = copy best
    for link in all_links {
      start = shorter.get(link.from) else continue
      if best.get(link.to) is some(rival) and total_gap(rival) >= total_gap(start) + link.gap {
        continue
      }

      best[link.to] = start + [link]
    }

    if best.get(low) is some(chain) and total_gap(chain) >= gap { return chain }
  }

  none
}

fn gap_words(from: Melon, to: Melon, gap: Int) -> Text {
  if gap > 0 { return "{name(from)} is at least {gap} above {name(to)}" }
  if gap < 0 { return "{name(from)} is at most {-gap} below {name(to)}" }
  "{name(from)} is no lower than {name(to)}"
}

fn argument(chart: Chart, high: Melon, low: Melon, gap: Int) -> Text {
  chain = shortest_chain(chart, high, low, gap) else panic("a ranking has no chain of thumps")
  var text = ""
  for link in chain {
    text.add("\n  By thump {link.thump_number}, {gap_words(link.from, link.to, link.gap)}.")
  }

  if chain.size > 1 { text.add("\n  So {gap_words(high, low, total_gap(chain))}.") }
  text
}

pub fn explain(chart: Chart, a: Melon, b: Melon) -> Text {
  require 0 <= a < chart.size, 0 <= b < chart.size
  claim result.starts_with("{name(a)} is not") == (chart.rank(a, b) is :unknown)

  rank = chart.rank(a, b)
  sound = chart.known_sound(a, b)
  gap = if sound is some(:higher | :lower) { chart.tolerance + 1 } else { 1 }
  "{name(a)} is {rank_words(rank)} {name(b)}." + match rank {
    :above => argument(chart, a, b, gap)
    :below => argument(chart, b, a, gap)
    :at_least => argument(chart, a, b, 0)
    :at_most => argument(chart, b, a, 0)
    :level => argument(chart, a, b, 0) + argument(chart, b, a, 0)
    :unknown if sound is none => " You haven't thumped that pair."
    :unknown if chart.knows_every_sound(a) and chart.knows_every_sound(b) =>
      " They sound alike, and no melon differs from just one."
        + "\n  No thump can show that either is higher."
    :unknown => " They sound alike, so look for a melon that differs from just one."
  }
}

// Says on which sides the melon could still have more than half the pile.
fn doubts(chart: Chart, melon: Melon) -> Text {
  higher = chart.melons().filter(other => chart.may_be_above(other, melon))
  lower = chart.melons().filter(other => chart.may_be_above(melon, other))
  var text = ""
  for (words, others) in [("lower", higher), ("higher", lower)] {
    if others.size > chart.size / 2 {
      text.add("\n  {name(melon)} could be {words} than {list_names(others)}.")
    }
  }

  text
}

pub fn explain_melon(chart: Chart, melon: Melon) -> Text {
  require 0 <= melon < chart.size

  fact = settled(chart, melon)
    else return "Your thumps don't settle {name(melon)}." + doubts(chart, melon)
  heading = match fact {
    :middle(_) => "{name(melon)} must have the middle note."
    :too_low(_) => "{name(melon)} is too low."
    :too_high(_) => "{name(melon)} is too high."
  }

  kept = thinned(chart, fact)
  "{heading}\n  That takes {kept.thumps.size} of the {chart.thumps.size} thumps."
}
