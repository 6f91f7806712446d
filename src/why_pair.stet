// Answers `why A B`, with the chain of thumps that ranks two melons, or with advice if none does.
part proofs/why_pair

import ./chain { shortest_chain, total_gap }
import ./chart {
  Chart, higher_takes_a_difference, known_sounds_cant_tell_apart, open_sounds_could_tell_apart,
}
import ./names { name }
import ./pile { Melon }
import ./talk { rank_words }

fn gap_words(from: Melon, to: Melon, gap: Int) -> Text {
  if gap > 0 { return "{name(from)} is at least {gap} above {name(to)}" }
  if gap < 0 { return "{name(from)} is at most {-gap} below {name(to)}" }
  "{name(from)} is no lower than {name(to)}"
}

fn argument(chart: Chart, high: Melon, low: Melon, gap: Int) -> Text {
  chain = shortest_chain(chart, high, low, gap) else panic("a ranking has no chain of thumps")
  var text = ""
  for link in chain {
    text.add("\n  By thump {link.thump_number}, {gap_words(link.from, link.to, link.gap)}.")
  }

  if chain.size > 1 { text.add("\n  So {gap_words(high, low, total_gap(chain))}.") }
  text
}

pub fn explain(chart: Chart, a: Melon, b: Melon) -> Text {
  require 0 <= a < chart.size, 0 <= b < chart.size
  claim result.starts_with("{name(a)} is not") == (chart.rank(a, b) is :unknown)

  rank = chart.rank(a, b)
  sound = chart.known_sound(a, b)
  gap = if sound is some(:higher | :lower) { chart.tolerance + 1 } else { 1 }
  "{name(a)} is {rank_words(rank)} {name(b)}." + match rank {
    :above => argument(chart, a, b, gap)
    :below => argument(chart, b, a, gap)
    :at_least => argument(chart, a, b, 0)
    :at_most => argument(chart, b, a, 0)
    :level => argument(chart, a, b, 0) + argument(chart, b, a, 0)
    :unknown if sound is none => " You haven't thumped that pair."
    :unknown if chart.knows_every_sound(a) and chart.knows_every_sound(b) =>
      " They sound alike, and no melon differs from just one."
        + "\n  No thump can show that either is higher."
    :unknown => " They sound alike, so look for a melon that differs from just one."
  }
}
