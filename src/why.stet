// Explains a ranking in the chart, or a melon's standing, by the chains of thumps that lead to it.
part proofs/why

import ./chart { Chart, Rank, higher_takes_a_difference, open_sounds_could_tell_apart }
import ./command { name }
import ./fact { Fact, thinned }
import ./pile { Melon }
import ./talk { list_names, rank_words }

// One thump, read as "the note of `from` minus the note of `to` is at least `gap`".
data Link { from: Melon, to: Melon, gap: Int, thump_number: Int }

fn links(chart: Chart) -> List<Link> {
  var found = List<Link>()
  for index, thump in chart.thumps {
    gap = if thump.sound is :too_close { -chart.tolerance } else { chart.tolerance + 1 }
    link = Link { from: thump.first, to: thump.second, gap, thump_number: index + 1 }
    if thump.sound is not :lower { found.push(link) }
    if thump.sound is not :higher { found.push(Link { ..link, from: link.to, to: link.from }) }
  }

  found
}

fn total_gap(chain: [Link]) -> Int { chain.sum(link => link.gap) }

// The fewest links from `high` to `low` whose gaps add up to at least `gap`, if there are any.
fn shortest_chain(chart: Chart, high: Melon, low: Melon, gap: Int) -> List<Link>? {
  all_links = links(chart)
  var best = Map<Melon, List<Link>>()
  best[high] = []

  // Each round allows one more link, and a chain never needs to visit a melon twice.
  for _ in 1..chart.size {
    shorter = copy best
    for link in all_links {
      start = shorter.get(link.from) else continue
      if best.get(link.to) is some(rival) and total_gap(rival) >= total_gap(start) + link.gap {
        continue
      }

      best[link.to] = start + [link]
    }

    if best.get(low) is some(chain) and total_gap(chain) >= gap { return chain }
  }

  none
}

fn gap_words(from: Melon, to: Melon, gap: Int) -> Text {
  if gap > 0 { return "{name(from)} is at least {gap} above {name(to)}" }
  if gap < 0 { return "{name(from)} is at most {-gap} below {name(to)}" }
  "{name(from)} is no lower than {name(to)}"
}

fn argument(chart: Chart, high: Melon, low: Melon, gap: Int) -> Text {
  chain = shortest_chain(chart, high, low, gap) else panic("a ranking has no chain of thumps")
  var text = ""
  for link in chain {
    text.add("\n  By thump {link.thump_number}, {gap_words(link.from, link.to, link.gap)}.")
  }

  if chain.size > 1 { text.add("\n  So {gap_words(high, low, total_gap(chain))}.") }
  text
}

pub fn explain(chart: Chart, a: Melon, b: Melon) -> Text {
  require 0 <= a < chart.size, 0 <= b < chart.size
  claim result.starts_with("{name(a)} is not") == (chart.rank(a, b) is :unknown)

  rank = chart.rank(a, b)
  sound = chart.known_sound(a, b)
  gap = if sound is some(:higher | :lower) { chart.tolerance + 1 } else { 1 }
  "{name(a)} is {rank_words(rank)} {name(b)}." + match rank {
    :above => argument(chart, a, b, gap)
    :below => argument(chart, b, a, gap)
    :at_least => argument(chart, a, b, 0)
    :at_most => argument(chart, b, a, 0)
    :level => argument(chart, a, b, 0) + argument(chart, b, a, 0)
    :unknown if sound is none => " You haven't thumped that pair."
    :unknown if chart.knows_every_sound(a) and chart.knows_every_sound(b) =>
      " They sound alike, and no melon differs from just one."
        + "\n  No thump can show that either is higher."
    :unknown => " They sound alike, so look for a melon that differs from just one."
  }
}

// Says on which sides the melon could still have more than half the pile.
fn doubts(chart: Chart, melon: Melon) -> Text {
  higher = chart.melons().filter(other => chart.may_be_above(other, melon))
  lower = chart.melons().filter(other => chart.may_be_above(melon, other))
  var text = ""
  for (words, others) in [("lower", higher), ("higher", lower)] {
    if others.size > chart.size / 2 {
      text.add("\n  {name(melon)} could be {words} than {list_names(others)}.")
    }
  }

  text
}

// The thumps that are left when the chart is thinned for this lead alone, from its higher end. None
// of them can be spared, so the shortest chain among them has them all.
fn thinned_chain(chart: Chart, high: Melon, low: Melon, gap: Int) -> List<Link> {
  shortest_chain(thinned(chart, :leads(high, low, gap)), high, low, gap)
    else panic("a ranking has no chain of thumps")
}

// Words such as "C ~ D >> A".
fn chain_words(chart: Chart, high: Melon, low: Melon, gap: Int) -> Text {
  var text = Text(name(high))
  for link in thinned_chain(chart, high, low, gap) {
    text.add(" {if link.gap > 0 { ">>" } else { "~" }} {name(link.to)}")
  }

  text
}

// Says how `other` stands to the melon that's being explained.
fn chain_line(kept: Chart, other: Melon, melon: Melon) -> Text {
  match kept.rank(other, melon) {
    :below => "{name(other)} is lower: {chain_words(kept, melon, other, 1)}"
    :at_most => "{name(other)} is no higher: {chain_words(kept, melon, other, 0)}"
    :above => "{name(other)} is higher: {chain_words(kept, other, melon, 1)}"
    :at_least => "{name(other)} is no lower: {chain_words(kept, other, melon, 0)}"
    :level | :unknown => panic("a melon that's on neither side has no line")
  }
}

// Thins the chart for a fact about a melon. Each side in turn gets a line for every melon that the
// kept thumps give one of its ranks.
fn grounds(chart: Chart, fact: Fact, melon: Melon, sides: [List<Rank>]) -> Text {
  kept = thinned(chart, fact)
  var text = ""
  for ranks in sides {
    for other in kept.melons() {
      if ranks.has(kept.rank(other, melon)) { text.add("\n  {chain_line(kept, other, melon)}") }
    }
  }

  "{text}\n  That takes {kept.thumps.size} of the {chart.thumps.size} thumps."
}

pub fn explain_melon(chart: Chart, melon: Melon) -> Text {
  require 0 <= melon < chart.size

  match chart.standing(melon) {
    // No melon shares the middle one's note, so each of the others is on just one side.
    :middle => "{name(melon)} must have the middle note."
      + grounds(chart, :middle(melon), melon, [[:below, :at_most], [:above, :at_least]])
    :too_low => "{name(melon)} is too low." + grounds(chart, :too_low(melon), melon, [[:above]])
    :too_high => "{name(melon)} is too high." + grounds(chart, :too_high(melon), melon, [[:below]])
    :possible => "Your thumps don't settle {name(melon)}." + doubts(chart, melon)
  }
}
