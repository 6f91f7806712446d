// Answers `why A`, with the proof that a melon is out or is the middle one, or with what's still
// open.
import ./chain { Link, gaps_add_up, is_chain, sounds_like, thinned_chain }
import ./chart { Chart, Rank }
import ./fact { Fact, forces, thinned }
import ./names { list_names, name }
import ./pile { Melon }

// What a player takes a line's words to say of its melon's note, beside the explained melon's.
spec fn line_is_true(note: Int, words: Str, explained: Int) -> Bool {
  match words {
    "lower" => note < explained
    "no higher" => note <= explained
    "higher" => note > explained
    else => words == "no lower" and note >= explained
  }
}

// Words such as "C ~ D >> A".
fn chain_words(high: Melon, chain: [Link]) -> Text {
  steps = chain.map(link => " {if link.sound is :higher { ">>" } else { "~" }} {name(link.to)}")
  name(high) + steps.join("")
}

// Says how `other` stands to the melon that's being explained.
fn chain_line(kept: Chart, other: Melon, melon: Melon) -> Text {
  require 0 <= other < kept.size, 0 <= melon < kept.size

  // The chain was really heard, and is enough by itself to make the line's words true.
  claim any chain_words(high, chain) returned text {
    (is_chain(chain, kept, high, other) or is_chain(chain, kept, high, melon))
      and any words in ["lower", "no higher", "higher", "no lower"] {
        result == "{name(other)} is {words}: {text}" and every notes: [Int] {
          if notes.size == kept.size and sounds_like(notes, kept.tolerance, chain) {
            line_is_true(notes[other], words, notes[melon])
          }
        }
      }
  }

  (words, high, low, gap) = match kept.rank(other, melon) {
    :below => ("lower", melon, other, 1)
    :at_most => ("no higher", melon, other, 0)
    :above => ("higher", other, melon, 1)
    :at_least => ("no lower", other, melon, 0)
    :level | :unknown => panic("a melon that's on neither side has no line")
  }

  chain = thinned_chain(kept, high, low, gap)
  prove every notes: [Int] {
    if notes.size == kept.size and sounds_like(notes, kept.tolerance, chain) {
      notes[high] - notes[low] >= gap
    }
  } by {
    gaps_add_up(chain, kept, high, low, notes)
  }

  "{name(other)} is {words}: {chain_words(high, chain)}"
}

// Where other melons lie, beside the one that's being explained.
type Side = lower | higher | no_higher | no_lower

table is_on(side: Side, rank: Rank) -> Bool {
  :lower     | :below              => true
  :higher    | :above              => true
  :no_higher | :below or :at_most  => true
  :no_lower  | :above or :at_least => true
  _          | _                   => false
}

// Thins the chart for a fact about a melon. Each side in turn gets a line for every melon that the
// kept thumps put there.
fn grounds(chart: Chart, fact: Fact, melon: Melon, sides: [Side]) -> Text {
  claim before chain_line(kept, _, explained) {
    identical(kept, thinned(chart, fact)) and explained == melon
  }

  claim result.ends_with(
    "That takes {thinned(chart, fact).thumps.size} of the {chart.thumps.size} thumps."
  )

  kept = thinned(chart, fact)
  var text = ""
  for side in sides {
    for other in kept.melons() {
      if is_on(side, kept.rank(other, melon)) { text.add("\n  {chain_line(kept, other, melon)}") }
    }
  }

  "{text}\n  That takes {kept.thumps.size} of the {chart.thumps.size} thumps."
}

// Says on which sides the melon could still have more than half the pile.
fn doubts(chart: Chart, melon: Melon) -> Text {
  could_be_lower_than = chart.melons().filter(other => chart.may_be_above(other, melon))
  could_be_higher_than = chart.melons().filter(other => chart.may_be_above(melon, other))
  var text = ""
  if could_be_lower_than.size > chart.size / 2 {
    text.add("\n  {name(melon)} could be lower than {list_names(could_be_lower_than)}.")
  }

  if could_be_higher_than.size > chart.size / 2 {
    text.add("\n  {name(melon)} could be higher than {list_names(could_be_higher_than)}.")
  }

  text
}

pub fn explain(chart: Chart, melon: Melon) -> Text {
  require 0 <= melon < chart.size
  claim if chart.standing(melon) is :possible { result.starts_with("Your thumps don't settle") }

  // Otherwise the thumps are thinned for just what the first line says, and the chart forces that.
  claim chart.standing(melon) is :possible or any grounds(whole, fact, explained, _) returned text {
    identical(whole, chart) and explained == melon and forces(chart, fact) and match fact {
      :middle(named) =>
        named == melon and result == "{name(melon)} must have the middle note.{text}"
      :too_low(named) => named == melon and result == "{name(melon)} is too low.{text}"
      :too_high(named) => named == melon and result == "{name(melon)} is too high.{text}"
      :leads(_, _, _) => false
    }
  }

  match chart.standing(melon) {
    // No melon shares the middle one's note, so each of the others is on just one side.
    :middle => "{name(melon)} must have the middle note."
      + grounds(chart, :middle(melon), melon, [:no_higher, :no_lower])
    :too_low => "{name(melon)} is too low." + grounds(chart, :too_low(melon), melon, [:higher])
    :too_high => "{name(melon)} is too high." + grounds(chart, :too_high(melon), melon, [:lower])
    :possible => "Your thumps don't settle {name(melon)}." + doubts(chart, melon)
  }
}
