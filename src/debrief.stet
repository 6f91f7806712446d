// All that the program says once the game has ended, in the order that it's said.
import ./chart { Chart, Thump }
import ./fact { forces, thinned }
import ./game { Ending }
import ./names { name }
import ./pile { Melon, Pile, all_melons, is_middle }
import ./setup { Origin }
import ./stallholder
import ./why_melon

pub const left_without_a_pick = "You leave without a melon."

// Lists the melons from low to high, with the pick in brackets.
fn lineup(notes: [Int], pick: Melon) -> Text {
  melons = all_melons(notes.size).sorted_by(melon => notes[melon])
  entries = melons.map(melon => {
    entry = "{name(melon)} {notes[melon]}"
    if melon == pick { "[{entry}]" } else { entry }
  })

  entries.chunks(9).map(row => "  {row.join("  ")}").join("\n")
}

pub fn verdict(ending: Ending) -> Text {
  claim result.starts_with("PROVED") == forces(ending.chart, :middle(ending.pick))
  claim result.starts_with("WRONG") == not is_middle(ending.pile.notes, ending.pick)

  pick = name(ending.pick)
  thumps = ending.chart.thumps.size.with_noun("thump", "thumps")
  notes = "From low to high, the notes were:\n{lineup(ending.pile.notes, ending.pick)}"
  match ending.grade {
    :proved => "PROVED in {thumps}. The middle melon had to be {pick}.\n{notes}"
    :wrong =>
      "WRONG after {thumps}. The middle melon was {name(ending.pile.middle)}, not {pick}.\n{notes}"
    :lucky(counterexample) => """
      LUCKY after {thumps}. {pick} is the middle melon, but you hadn't proved it.
      {notes}
      For all you heard, they could have been:
      {lineup(counterexample, ending.pick)}
      Only your thumps count toward a proof, even if that pile would never be dealt.
      """
  }
}

// How the player did against the stallholder. Only a proof can match or beat her.
pub fn contest(ending: Ending, her_thumps: Int) -> Text {
  lead = her_thumps - ending.chart.thumps.size
  remark = if ending.grade is not :proved {
    "She never guesses."
  } else if lead > 0 {
    "You beat her by {lead}, and the melon is on the house!"
  } else if lead == 0 {
    "It's a draw, and she tips her hat."
  } else {
    "She wins by {-lead}, but it's a fine melon."
  }

  "The stallholder proves this pile in {her_thumps} thumps. {remark}"
}

// Lists the pairs of these thumps under a heading.
fn pair_list(heading: Str, thumps: [Thump]) -> Text {
  pairs = thumps.map(thump => "{name(thump.first)}{name(thump.second)}")
  heading + pairs.chunks(20).map(row => "\n  {row.join(" ")}").join("")
}

// The thumps that the proof of a proved pick doesn't keep.
fn spare_thumps(ending: Ending) -> List<Thump> {
  kept = thinned(ending.chart, :middle(ending.pick))
  ending.chart.thumps.filter(thump => not kept.thumps.has(thump))
}

// Says what `why` would have said of the pick. A proved pick then gets its spare thumps. Any other
// gets the thumps with which the stallholder finishes the job, and her proof of the middle melon.
pub fn paragraphs(ending: Ending) -> Text {
  var said: List<Text> = [why_melon.explain(ending.chart, ending.pick)]
  match ending.grade {
    :proved => {
      spare = spare_thumps(ending)
      if not spare.is_empty() { said.push(pair_list("This proof didn't need:", spare)) }
    }
    :lucky(_) | :wrong => {
      finished = stallholder.finish_the_job(ending)
      hers = finished.thumps[ending.chart.thumps.size..]
      if not hers.is_empty() {
        said.push(pair_list("The stallholder finishes the job:", hers))
      }

      said.push(why_melon.explain(finished, ending.pile.middle))
    }
  }

  said.join("\n\n")
}

// Says how to get the same pile again. Notes that were set by hand stay hidden unless a pick has
// revealed them.
pub fn last_line(origin: Origin, chart: Chart, revealed: Pile?) -> Text {
  match origin {
    :seed(seed) =>
      "This pile again: --melons {chart.size} --tolerance {chart.tolerance} --seed {seed}"
    :by_hand => {
      pile = revealed else return "This pile was set by hand."
      notes = pile.notes.map(note => "{note}").join(",")
      "This pile again: --notes {notes} --tolerance {pile.tolerance}"
    }
  }
}
