// Something that thumps may show, and the thumps that it takes to show it.
import ./chart { Chart, Thump, misses_no_lead, misses_no_standing, would_hear }
import ./gaps { UnboundedNotes }
import ./pile { Melon, is_middle, notes_above, notes_below }

pub type Fact =
  | middle(Melon)
  | too_low(Melon)
  | too_high(Melon)
  | leads(high: Melon, low: Melon, gap: Int)  // The note of high minus that of low is at least gap.

pub spec fn is_true(fact: Fact, notes: [Int]) -> Bool {
  size = notes.size
  match fact {
    :middle(melon) => is_middle(notes, melon)
    :too_low(melon) => 0 <= melon < size and notes_above(notes, melon) > size / 2
    :too_high(melon) => 0 <= melon < size and notes_below(notes, melon) > size / 2
    :leads(high, low, gap) =>
      0 <= high < size and 0 <= low < size and notes[high] - notes[low] >= gap
  }
}

// The fact is true of every pile that fits the chart's thumps.
pub spec fn forces(chart: Chart, fact: Fact) -> Bool {
  every notes: [Int] {
    if chart.is_fit_by(notes) { is_true(fact, notes) }
  }
}

// The fact is false of some pile that fits all of the chart's thumps but this one.
pub spec fn is_needed(left_out: Thump, chart: Chart, fact: Fact) -> Bool {
  any unbounded: UnboundedNotes {
    unbounded.notes.size == chart.size
      and not is_true(fact, unbounded.notes)
      and every thump in chart.thumps {
        thump == left_out or would_hear(unbounded.notes, chart.tolerance, thump)
      }
  }
}

// The fact is false of some pile that fits. Here and above, that pile comes from the lemmas in
// proofs/chart.stet, so its notes are unbounded.
spec fn could_be_false(chart: Chart, fact: Fact) -> Bool {
  any unbounded: UnboundedNotes {
    chart.is_fit_by(unbounded.notes) and not is_true(fact, unbounded.notes)
  }
}

fn shows(chart: Chart, fact: Fact) -> Bool {
  claim if result { forces(chart, fact) } else { could_be_false(chart, fact) }

  is_shown = match fact {
    :middle(melon) => chart.standing(melon) is :middle
    :too_low(melon) => chart.standing(melon) is :too_low
    :too_high(melon) => chart.standing(melon) is :too_high
    :leads(high, low, gap) => chart.leads_by(high, low, gap)
  }

  prove every notes: [Int] {
    if chart.is_fit_by(notes) { is_shown or could_be_false(chart, fact) }
  } by {
    match fact {
      :middle(melon) | :too_low(melon) | :too_high(melon) => misses_no_standing(chart, notes, melon)
      :leads(high, low, gap) => misses_no_lead(chart, notes, high, low, gap)
    }
  }

  is_shown
}

// Goes through the thumps from newest to oldest, and drops each that the fact can do without.
// Returns a chart of those that are kept.
pub fn thinned(chart: Chart, fact: Fact) -> Chart {
  claim result.size == chart.size and result.tolerance == chart.tolerance
  claim every thump in result.thumps { chart.thumps.has(thump) }

  // The kept thumps force the fact by themselves, and wouldn't if any one were left out.
  claim if forces(chart, fact) { forces(result, fact) }
  claim every thump in result.thumps { is_needed(thump, result, fact) }

  var kept = copy chart
  for at, thump in reverse chart.thumps {
    invariant every seen in chart.thumps[at..] {
      if kept.thumps.has(seen) { is_needed(seen, kept, fact) }
    }

    rest = kept.without(thump)
    if shows(rest, fact) { kept = rest }
  }

  kept
}
