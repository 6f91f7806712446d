// Proves that the chart misses nothing. Whatever it leaves open, some notes that fit the thumps go
// against. The game never calls this code.
part of chart

// Given notes that fit the thumps, returns others that fit too. If the chart doesn't show that a
// leads b by `gap`, then in those it doesn't.
fn Chart.narrowed(self, notes: [Int], a: Melon, b: Melon, gap: Int) -> List<Int> {
  require 0 <= a < @size, 0 <= b < @size
  proved require @is_fit_by(notes)
  claim @is_fit_by(result)
  claim @leads_by(a, b, gap) or result[a] - result[b] < gap

  @gaps.lowered(notes, a, min(notes[a], notes[b] + gap - 1))
}

// Every ranking that holds in all the piles that fit is in the chart.
pub fn misses_no_ranking(chart: Chart, notes: [Int], a: Melon, b: Melon) -> ProofOnly<Bool> {
  require 0 <= a < chart.size, 0 <= b < chart.size
  proved require chart.is_fit_by(notes)
  claim result

  _witnesses = [
    chart.narrowed(notes, a, b, 1),
    chart.narrowed(notes, a, b, 0),
    chart.narrowed(notes, b, a, 1),
    chart.narrowed(notes, b, a, 0),
  ]
  rank = chart.rank(a, b)
  proof_only(
    (rank is :above) == always_ranks(chart, a, b, :above)
      and (rank is :below) == always_ranks(chart, a, b, :below)
      and (rank is :above | :level | :at_least) == always_ranks(chart, a, b, :at_least)
      and (rank is :below | :level | :at_most) == always_ranks(chart, a, b, :at_most)
  )
}

spec fn always_ranks(chart: Chart, a: Melon, b: Melon, rank: Rank) -> Bool {
  0 <= a < chart.size and 0 <= b < chart.size and every notes: [Int] {
    if chart.is_fit_by(notes) { is_ranked(notes[a], notes[b], rank) }
  }
}

// If a pair would sound the same in all the piles that fit, the chart knows how.
pub fn misses_no_sound(
  chart: Chart,
  notes: [Int],
  a: Melon,
  b: Melon,
  sound: Sound,
) -> ProofOnly<Bool> {
  require 0 <= a < chart.size, 0 <= b < chart.size
  proved require chart.is_fit_by(notes)
  claim result

  _witnesses = [
    chart.narrowed(notes, a, b, chart.tolerance + 1),
    chart.narrowed(notes, a, b, -chart.tolerance),
    chart.narrowed(notes, b, a, chart.tolerance + 1),
    chart.narrowed(notes, b, a, -chart.tolerance),
  ]
  proof_only((chart.known_sound(a, b) == sound) == always_sounds(chart, a, b, sound))
}

spec fn always_sounds(chart: Chart, a: Melon, b: Melon, sound: Sound) -> Bool {
  0 <= a < chart.size and 0 <= b < chart.size and every notes: [Int] {
    if chart.is_fit_by(notes) { sound_of(notes[a], notes[b], chart.tolerance) == sound }
  }
}

// Given notes that fit the thumps, returns others that fit too. Unless the chart rules it out,
// `high` leads `third` by `gap` in those, and `low` doesn't.
fn Chart.parted(self, notes: [Int], high: Melon, low: Melon, third: Melon, gap: Int) -> List<Int> {
  require 0 <= high < @size, 0 <= low < @size, 0 <= third < @size
  proved require @is_fit_by(notes)
  claim @is_fit_by(result)
  claim @leads_by(low, high, 0)
    or @leads_by(low, third, gap)
    or @leads_by(third, high, 1 - gap)
    or result[low] - result[third] < gap <= result[high] - result[third]

  @narrowed(@narrowed(notes, third, high, 1 - gap), low, third, gap)
}

// If two melons aren't ranked, then a third whose sound beside either is open could tell them
// apart.
pub fn open_sounds_could_tell_apart(chart: Chart, notes: [Int], a: Melon, b: Melon) {
  require 0 <= a < chart.size, 0 <= b < chart.size
  proved require chart.is_fit_by(notes)
  claim if chart.rank(a, b) is :unknown and any third in 0..chart.size {
    chart.known_sound(a, third) is none or chart.known_sound(b, third) is none
  } {
    chart.could_tell_apart(a, b)
  }

  third = chart.melons().first_where(
    third => chart.known_sound(a, third) is none or chart.known_sound(b, third) is none
  ) else return
  _witnesses = [
    chart.parted(notes, a, b, third, chart.tolerance + 1),
    chart.parted(notes, a, b, third, -chart.tolerance),
    chart.parted(notes, b, a, third, chart.tolerance + 1),
    chart.parted(notes, b, a, third, -chart.tolerance),
  ]
}

// The chart only has one melon higher than another if some melon tells the two apart.
pub proof fn higher_takes_a_difference(chart: Chart, notes: [Int], a: Melon, b: Melon) {
  require 0 <= a < chart.size, 0 <= b < chart.size
  require chart.is_fit_by(notes)
  claim if chart.rank(a, b) is :above | :below { can_tell_apart(notes, chart.tolerance, a, b) }

  // Otherwise the pile would sound just the same if the two had the same note.
  prove can_tell_apart(notes, chart.tolerance, a, b)
    or chart.is_fit_by(notes.with_item_at(a, notes[b]))
}

// Whatever standing the chart doesn't give a melon, some pile that fits the thumps goes against.
pub proof fn misses_no_standing(chart: Chart, notes: [Int], melon: Melon) {
  require 0 <= melon < chart.size, chart.is_fit_by(notes), chart.gaps.allows(notes)
  claim chart.standing(melon) is :middle or any unbounded: UnboundedNotes {
    chart.is_fit_by(unbounded.notes) and not is_middle(unbounded.notes, melon)
  }

  claim chart.standing(melon) is :too_low or any unbounded: UnboundedNotes {
    chart.is_fit_by(unbounded.notes) and notes_above(unbounded.notes, melon) <= chart.size / 2
  }

  claim chart.standing(melon) is :too_high or any unbounded: UnboundedNotes {
    chart.is_fit_by(unbounded.notes) and notes_below(unbounded.notes, melon) <= chart.size / 2
  }

  low = UnboundedNotes { notes: chart.gaps.lowest(notes, melon, 0) }
  high = UnboundedNotes { notes: chart.gaps.highest(notes, melon, 0) }
  prove chart.is_fit_by(low.notes) and chart.is_fit_by(high.notes)
  prove chart.forces_middle(melon)
    or not is_middle(low.notes, melon)
    or not is_middle(high.notes, melon)

  few_above = UnboundedNotes { notes: chart.gaps.highest(notes, melon, 1) }
  prove chart.is_fit_by(few_above.notes)
  prove notes_above(few_above.notes, melon) <= chart.count_above(melon)

  few_below = UnboundedNotes { notes: chart.gaps.lowest(notes, melon, 1) }
  prove chart.is_fit_by(few_below.notes)
  prove notes_below(few_below.notes, melon) <= chart.count_below(melon)
  prove chart.count_above(melon) + chart.count_below(melon) <= chart.size
}

// So does some pile go against any lead that the chart doesn't show.
pub proof fn misses_no_lead(chart: Chart, notes: [Int], high: Melon, low: Melon, gap: Int) {
  require 0 <= high < chart.size, 0 <= low < chart.size
  require chart.is_fit_by(notes), chart.gaps.allows(notes)
  claim chart.leads_by(high, low, gap) or any unbounded: UnboundedNotes {
    chart.is_fit_by(unbounded.notes) and unbounded.notes[high] - unbounded.notes[low] < gap
  }

  narrow = UnboundedNotes { notes: chart.gaps.lowest(notes, high, gap) }
  prove chart.is_fit_by(narrow.notes)
}
