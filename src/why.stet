// Explains a ranking in the chart, or a melon's standing, by the chains of thumps that lead to it.
part proofs/why

import ./chart {
  Chart, Rank, higher_takes_a_difference, known_sounds_cant_tell_apart,
  open_sounds_could_tell_apart,
}
import ./command { name }
import ./ear { Sound, sound_of }
import ./fact { Fact, forces, thinned }
import ./pile { Melon }
import ./talk { list_names, rank_words }

// One thump, read as "the note of `from` minus the note of `to` is at least `gap`".
data Link { from: Melon, to: Melon, gap: Int, thump_number: Int }

// How the link's first melon sounds beside its second, as a chain shows it.
spec fn link_sound(link: Link) -> Sound {
  if link.gap > 0 { :higher } else { :too_close }
}

spec fn was_heard(link: Link, chart: Chart) -> Bool {
  link.gap == (if link.gap > 0 { chart.tolerance + 1 } else { -chart.tolerance })
    and any thump in chart.thumps {
      (thump.first == link.from and thump.second == link.to and thump.sound == link_sound(link))
        or (thump.first == link.to
          and thump.second == link.from
          and thump.sound == if link.gap > 0 { :lower } else { :too_close })
    }
}

// The links were all heard, and lead from `high` to `low` without a break.
spec fn is_chain(chain: [Link], chart: Chart, high: Melon, low: Melon) -> Bool {
  last = chain.last() else return high == low
  last.to == low
    and was_heard(last, chart)
    and is_chain(chain[..chain.size - 1], chart, high, last.from)
}

fn links(chart: Chart) -> List<Link> {
  claim every link in result { was_heard(link, chart) }

  var found = List<Link>()
  for index, thump in chart.thumps {
    gap = if thump.sound is :too_close { -chart.tolerance } else { chart.tolerance + 1 }
    link = Link { from: thump.first, to: thump.second, gap, thump_number: index + 1 }
    if thump.sound is not :lower { found.push(link) }
    if thump.sound is not :higher { found.push(Link { ..link, from: link.to, to: link.from }) }
  }

  found
}

fn total_gap(chain: [Link]) -> Int { chain.sum(link => link.gap) }

// The fewest links from `high` to `low` whose gaps add up to at least `gap`, if there are any.
fn shortest_chain(chart: Chart, high: Melon, low: Melon, gap: Int) -> List<Link>? {
  claim if result is some(chain) {
    is_chain(chain, chart, high, low) and chain.sum(link => link.gap) >= gap
  }

  all_links = links(chart)
  var best = Map<Melon, List<Link>>()
  best[high] = []

  // Each round allows one more link, and a chain never needs to visit a melon twice.
  for _ in 1..chart.size {
    invariant every melon, chain in best { is_chain(chain, chart, high, melon) }

    shorter = copy best
    for link in all_links {
      invariant every melon, chain in best { is_chain(chain, chart, high, melon) }

      start = shorter.get(link.from) else continue
      if best.get(link.to) is some(rival) and total_gap(rival) >= total_gap(start) + link.gap {
        continue
      }

      best[link.to] = start + [link]
    }

    if best.get(low) is some(chain) and total_gap(chain) >= gap { return chain }
  }

  none
}

fn gap_words(from: Melon, to: Melon, gap: Int) -> Text {
  if gap > 0 { return "{name(from)} is at least {gap} above {name(to)}" }
  if gap < 0 { return "{name(from)} is at most {-gap} below {name(to)}" }
  "{name(from)} is no lower than {name(to)}"
}

fn argument(chart: Chart, high: Melon, low: Melon, gap: Int) -> Text {
  chain = shortest_chain(chart, high, low, gap) else panic("a ranking has no chain of thumps")
  var text = ""
  for link in chain {
    text.add("\n  By thump {link.thump_number}, {gap_words(link.from, link.to, link.gap)}.")
  }

  if chain.size > 1 { text.add("\n  So {gap_words(high, low, total_gap(chain))}.") }
  text
}

pub fn explain(chart: Chart, a: Melon, b: Melon) -> Text {
  require 0 <= a < chart.size, 0 <= b < chart.size
  claim result.starts_with("{name(a)} is not") == (chart.rank(a, b) is :unknown)

  rank = chart.rank(a, b)
  sound = chart.known_sound(a, b)
  gap = if sound is some(:higher | :lower) { chart.tolerance + 1 } else { 1 }
  "{name(a)} is {rank_words(rank)} {name(b)}." + match rank {
    :above => argument(chart, a, b, gap)
    :below => argument(chart, b, a, gap)
    :at_least => argument(chart, a, b, 0)
    :at_most => argument(chart, b, a, 0)
    :level => argument(chart, a, b, 0) + argument(chart, b, a, 0)
    :unknown if sound is none => " You haven't thumped that pair."
    :unknown if chart.knows_every_sound(a) and chart.knows_every_sound(b) =>
      " They sound alike, and no melon differs from just one."
        + "\n  No thump can show that either is higher."
    :unknown => " They sound alike, so look for a melon that differs from just one."
  }
}

// Says on which sides the melon could still have more than half the pile.
fn doubts(chart: Chart, melon: Melon) -> Text {
  higher = chart.melons().filter(other => chart.may_be_above(other, melon))
  lower = chart.melons().filter(other => chart.may_be_above(melon, other))
  var text = ""
  for (words, others) in [("lower", higher), ("higher", lower)] {
    if others.size > chart.size / 2 {
      text.add("\n  {name(melon)} could be {words} than {list_names(others)}.")
    }
  }

  text
}

// The thumps that are left when the chart is thinned for this lead alone, from its higher end. None
// of them can be spared, so the shortest chain among them has them all.
fn thinned_chain(chart: Chart, high: Melon, low: Melon, gap: Int) -> List<Link> {
  claim is_chain(result, chart, high, low) and result.sum(link => link.gap) >= gap

  left = thinned(chart, :leads(high, low, gap))
  chain = shortest_chain(left, high, low, gap) else panic("a ranking has no chain of thumps")
  proof more_thumps_keep_a_chain(chain, left, chart, high, low)
  chain
}

// Words such as "C ~ D >> A".
fn chain_words(high: Melon, chain: [Link]) -> Text {
  name(high)
    + chain.map(link => " {if link.gap > 0 { ">>" } else { "~" }} {name(link.to)}").join("")
}

// A pile with these notes would sound just as the chain says.
spec fn sounds_like(notes: [Int], tolerance: Int, chain: [Link]) -> Bool {
  every link in chain {
    0 <= link.from < notes.size
      and 0 <= link.to < notes.size
      and sound_of(notes[link.from], notes[link.to], tolerance) == link_sound(link)
  }
}

// What a player takes a line's words to say of its melon's note, beside the explained melon's.
spec fn line_is_true(note: Int, words: Str, explained: Int) -> Bool {
  match words {
    "lower" => note < explained
    "no higher" => note <= explained
    "higher" => note > explained
    else => words == "no lower" and note >= explained
  }
}

// Says how `other` stands to the melon that's being explained.
fn chain_line(kept: Chart, other: Melon, melon: Melon) -> Text {
  require 0 <= other < kept.size, 0 <= melon < kept.size

  // The chain was really heard, and is enough by itself to make the line's words true.
  claim any chain_words(high, chain) returned text {
    (is_chain(chain, kept, high, other) or is_chain(chain, kept, high, melon))
      and any words in ["lower", "no higher", "higher", "no lower"] {
        result == "{name(other)} is {words}: {text}" and every notes: [Int] {
          if notes.size == kept.size and sounds_like(notes, kept.tolerance, chain) {
            line_is_true(notes[other], words, notes[melon])
          }
        }
      }
  }

  (words, high, low, gap) = match kept.rank(other, melon) {
    :below => ("lower", melon, other, 1)
    :at_most => ("no higher", melon, other, 0)
    :above => ("higher", other, melon, 1)
    :at_least => ("no lower", other, melon, 0)
    :level | :unknown => panic("a melon that's on neither side has no line")
  }

  chain = thinned_chain(kept, high, low, gap)
  prove every notes: [Int] {
    if notes.size == kept.size and sounds_like(notes, kept.tolerance, chain) {
      notes[high] - notes[low] >= gap
    }
  } by {
    gaps_add_up(chain, kept, high, low, notes)
  }

  "{name(other)} is {words}: {chain_words(high, chain)}"
}

// Thins the chart for a fact about a melon. Each side in turn gets a line for every melon that the
// kept thumps give one of its ranks.
fn grounds(chart: Chart, fact: Fact, melon: Melon, sides: [List<Rank>]) -> Text {
  claim before chain_line(kept, _, explained) {
    identical(kept, thinned(chart, fact)) and explained == melon
  }

  claim result.ends_with(
    "That takes {thinned(chart, fact).thumps.size} of the {chart.thumps.size} thumps."
  )

  kept = thinned(chart, fact)
  var text = ""
  for ranks in sides {
    for other in kept.melons() {
      if ranks.has(kept.rank(other, melon)) { text.add("\n  {chain_line(kept, other, melon)}") }
    }
  }

  "{text}\n  That takes {kept.thumps.size} of the {chart.thumps.size} thumps."
}

pub fn explain_melon(chart: Chart, melon: Melon) -> Text {
  require 0 <= melon < chart.size
  claim if chart.standing(melon) is :possible { result.starts_with("Your thumps don't settle") }

  // Otherwise the thumps are thinned for just what the first line says, and the chart forces that.
  claim chart.standing(melon) is :possible or any grounds(whole, fact, explained, _) returned text {
    identical(whole, chart) and explained == melon and forces(chart, fact) and match fact {
      :middle(named) =>
        named == melon and result == "{name(melon)} must have the middle note.{text}"
      :too_low(named) => named == melon and result == "{name(melon)} is too low.{text}"
      :too_high(named) => named == melon and result == "{name(melon)} is too high.{text}"
      :leads(_, _, _) => false
    }
  }

  match chart.standing(melon) {
    // No melon shares the middle one's note, so each of the others is on just one side.
    :middle => "{name(melon)} must have the middle note."
      + grounds(chart, :middle(melon), melon, [[:below, :at_most], [:above, :at_least]])
    :too_low => "{name(melon)} is too low." + grounds(chart, :too_low(melon), melon, [[:above]])
    :too_high => "{name(melon)} is too high." + grounds(chart, :too_high(melon), melon, [[:below]])
    :possible => "Your thumps don't settle {name(melon)}." + doubts(chart, melon)
  }
}
