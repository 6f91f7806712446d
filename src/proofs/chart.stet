// Proves that the chart misses nothing. Each lemma starts from any `notes` that fit the thumps, and
// moves them until they go against what the chart leaves open, while they still fit. The moved
// notes may outgrow an Int, so they're UnboundedNotes.
part of chart

// Whatever lead the chart doesn't show, some pile that fits the thumps goes against.
pub proof fn misses_no_lead(chart: Chart, notes: [Int], high: Melon, low: Melon, gap: Int) {
  require 0 <= high < chart.size, 0 <= low < chart.size, chart.is_fit_by(notes)
  claim chart.leads_by(high, low, gap) or any unbounded: UnboundedNotes {
    chart.is_fit_by(unbounded.notes) and unbounded.notes[high] - unbounded.notes[low] < gap
  }

  narrow = UnboundedNotes { notes: chart.gaps.lowest(notes, high, gap) }
  prove chart.is_fit_by(narrow.notes)
}

spec fn always_ranks(chart: Chart, a: Melon, b: Melon, rank: Rank) -> Bool {
  0 <= a < chart.size and 0 <= b < chart.size and every unbounded: UnboundedNotes {
    if chart.is_fit_by(unbounded.notes) { is_ranked(unbounded.notes[a], unbounded.notes[b], rank) }
  }
}

// The chart has a ranking exactly when it holds in all the piles that fit.
pub proof fn misses_no_ranking(chart: Chart, notes: [Int], a: Melon, b: Melon) {
  require 0 <= a < chart.size, 0 <= b < chart.size, chart.is_fit_by(notes)
  claim (chart.rank(a, b) is :above) == always_ranks(chart, a, b, :above)
  claim (chart.rank(a, b) is :below) == always_ranks(chart, a, b, :below)
  claim (chart.rank(a, b) is :above | :level | :at_least) == always_ranks(chart, a, b, :at_least)
  claim (chart.rank(a, b) is :below | :level | :at_most) == always_ranks(chart, a, b, :at_most)

  // The chart reads a ranking from these four leads, and it misses none of them.
  misses_no_lead(chart, notes, a, b, 1)
  misses_no_lead(chart, notes, a, b, 0)
  misses_no_lead(chart, notes, b, a, 1)
  misses_no_lead(chart, notes, b, a, 0)
}

spec fn always_sounds(chart: Chart, a: Melon, b: Melon, sound: Sound) -> Bool {
  0 <= a < chart.size and 0 <= b < chart.size and every unbounded: UnboundedNotes {
    if chart.is_fit_by(unbounded.notes) {
      sound_of(unbounded.notes[a], unbounded.notes[b], chart.tolerance) == sound
    }
  }
}

// The chart knows a pair's sound exactly when it's the same in all the piles that fit.
pub proof fn misses_no_sound(chart: Chart, notes: [Int], a: Melon, b: Melon, sound: Sound) {
  require 0 <= a < chart.size, 0 <= b < chart.size, chart.is_fit_by(notes)
  claim (chart.known_sound(a, b) == sound) == always_sounds(chart, a, b, sound)

  // The chart reads a sound from these four leads, and it misses none of them.
  misses_no_lead(chart, notes, a, b, chart.tolerance + 1)
  misses_no_lead(chart, notes, a, b, -chart.tolerance)
  misses_no_lead(chart, notes, b, a, chart.tolerance + 1)
  misses_no_lead(chart, notes, b, a, -chart.tolerance)
}

// Whatever standing the chart doesn't give a melon, some pile that fits the thumps goes against.
pub proof fn misses_no_standing(chart: Chart, notes: [Int], melon: Melon) {
  require 0 <= melon < chart.size, chart.is_fit_by(notes)
  claim chart.standing(melon) is :middle or any unbounded: UnboundedNotes {
    chart.is_fit_by(unbounded.notes) and not is_middle(unbounded.notes, melon)
  }

  claim chart.standing(melon) is :too_low or any unbounded: UnboundedNotes {
    chart.is_fit_by(unbounded.notes) and notes_above(unbounded.notes, melon) <= chart.size / 2
  }

  claim chart.standing(melon) is :too_high or any unbounded: UnboundedNotes {
    chart.is_fit_by(unbounded.notes) and notes_below(unbounded.notes, melon) <= chart.size / 2
  }

  low = UnboundedNotes { notes: chart.gaps.lowest(notes, melon, 0) }
  high = UnboundedNotes { notes: chart.gaps.highest(notes, melon, 0) }
  prove chart.is_fit_by(low.notes) and chart.is_fit_by(high.notes)
  prove chart.forces_middle(melon)
    or not is_middle(low.notes, melon)
    or not is_middle(high.notes, melon)

  few_above = UnboundedNotes { notes: chart.gaps.highest(notes, melon, 1) }
  prove chart.is_fit_by(few_above.notes)
  prove notes_above(few_above.notes, melon) <= chart.count_above(melon)

  few_below = UnboundedNotes { notes: chart.gaps.lowest(notes, melon, 1) }
  prove chart.is_fit_by(few_below.notes)
  prove notes_below(few_below.notes, melon) <= chart.count_below(melon)
  prove chart.count_above(melon) + chart.count_below(melon) <= chart.size
}

// Unless the chart rules it out, there's a pile that fits in which `high` leads `third` by `gap`,
// and `low` doesn't.
proof fn could_part(chart: Chart, notes: [Int], high: Melon, low: Melon, third: Melon, gap: Int) {
  require 0 <= high < chart.size, 0 <= low < chart.size, 0 <= third < chart.size
  require chart.is_fit_by(notes), -chart.tolerance <= gap <= chart.tolerance + 1
  claim chart.leads_by(low, high, 0)
    or chart.leads_by(low, third, gap)
    or chart.leads_by(third, high, 1 - gap)
    or any unbounded: UnboundedNotes {
      chart.is_fit_by(unbounded.notes)
        and unbounded.notes[low] < unbounded.notes[third] + gap <= unbounded.notes[high]
    }

  // The second move has to be no larger than it needs to be, or it could undo the first.
  sunk = chart.gaps.lowest(notes, third, 1 - gap)
  note = min(sunk[low], sunk[third] + gap - 1)
  parted = UnboundedNotes { notes: chart.gaps.moved_down(sunk, low, note) }
  prove chart.is_fit_by(parted.notes)
}

// If two melons aren't ranked, then a third whose sound beside either is open could tell them
// apart.
pub proof fn open_sounds_could_tell_apart(chart: Chart, notes: [Int], a: Melon, b: Melon) {
  require 0 <= a < chart.size, 0 <= b < chart.size, chart.is_fit_by(notes)
  claim if chart.rank(a, b) is :unknown and any third in 0..chart.size {
    chart.known_sound(a, third) is none or chart.known_sound(b, third) is none
  } {
    chart.could_tell_apart(a, b)
  }

  third = chart.melons().first_where(
    third => chart.known_sound(a, third) is none or chart.known_sound(b, third) is none
  ) else return
  could_part(chart, notes, a, b, third, chart.tolerance + 1)
  could_part(chart, notes, a, b, third, -chart.tolerance)
  could_part(chart, notes, b, a, third, chart.tolerance + 1)
  could_part(chart, notes, b, a, third, -chart.tolerance)
}

// If every sound beside them is known, no melon could, since two known sounds that differ would
// have ranked them.
pub proof fn known_sounds_cant_tell_apart(chart: Chart, a: Melon, b: Melon) {
  require 0 <= a < chart.size, 0 <= b < chart.size
  claim if chart.rank(a, b) is :unknown and every third in 0..chart.size {
    chart.known_sound(a, third) is not none and chart.known_sound(b, third) is not none
  } {
    not chart.could_tell_apart(a, b)
  }
}

// The chart only has one melon higher than another if some melon tells the two apart.
pub proof fn higher_takes_a_difference(chart: Chart, notes: [Int], a: Melon, b: Melon) {
  require 0 <= a < chart.size, 0 <= b < chart.size
  require chart.is_fit_by(notes)
  claim if chart.rank(a, b) is :above | :below { can_tell_apart(notes, chart.tolerance, a, b) }

  // Otherwise the pile would sound just the same if the two had the same note.
  prove can_tell_apart(notes, chart.tolerance, a, b)
    or chart.is_fit_by(notes.with_item_at(a, notes[b]))
}
