// What the program says to the player.
import ./chart { Chart, Thump }
import ./command { Mistake, name }
import ./game { Ending }
import ./pile { Melon, all_melons }

pub const help = """
    A B       thump two melons (AB will do)
    pick A    choose the middle melon, and end the game
    help      show these commands
    quit      leave without a melon
  """

pub fn welcome(chart: Chart) -> Text {
  ear = if chart.tolerance == 0 {
    "only equal notes are too close to call"
  } else {
    "a gap of {chart.tolerance} or less is too close to call"
  }

  """
    THUMP FOR THE MIDDLE MELON

    There are {chart.size} melons, A to {name(chart.size - 1)}. The best is the one with the middle note.
    Notes are whole numbers, and {ear}.
    Two melons that sound alike can be ranked by a third that differs from just one.
    Anyone can guess. Can you prove your pick?

    {help}
    """
}

pub fn mistake(mistake: Mistake, size: Int) -> Text {
  match mistake {
    :not_understood => "Type two letters to thump, as in A B, or help for the other commands."
    :no_such_melon(melon) => "There's no melon {name(melon)}. They go from A to {name(size - 1)}."
    :same_melon => "That takes two different melons."
  }
}

pub fn heard(thump: Thump) -> Text {
  (first, second) = (name(thump.first), name(thump.second))
  match thump.sound {
    :higher => "Tink, tonk. {first} is higher than {second}."
    :lower => "Tonk, tink. {first} is lower than {second}."
    :too_close => "Tunk, tunk. {first} and {second} are too close to call."
  }
}

// Lists the melons from low to high, with the pick in brackets.
fn lineup(notes: [Int], pick: Melon) -> Text {
  melons = all_melons(notes.size).sorted_by(melon => notes[melon])
  entries = melons.map(melon => {
    entry = "{name(melon)} {notes[melon]}"
    if melon == pick { "[{entry}]" } else { entry }
  })

  entries.chunks(9).map(row => "  {row.join("  ")}").join("\n")
}

pub fn verdict(ending: Ending) -> Text {
  pick = name(ending.pick)
  thumps = ending.chart.thumps.size.with_noun("thump", "thumps")
  notes = "From low to high, the notes were:\n{lineup(ending.pile.notes, ending.pick)}"
  match ending.grade {
    :proved => "PROVED in {thumps}. The middle melon had to be {pick}.\n{notes}"
    :wrong =>
      "WRONG after {thumps}. The middle melon was {name(ending.pile.middle)}, not {pick}.\n{notes}"
    :lucky(counterexample) => """
      LUCKY after {thumps}. {pick} is the middle melon, but you hadn't proved it.
      {notes}
      For all you heard, they could have been:
      {lineup(counterexample, ending.pick)}
      """
  }
}
