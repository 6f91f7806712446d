// Something that thumps may show, and the thumps that it takes to show it.
import ./chart { Chart }
import ./pile { Melon }

pub type Fact =
  | middle(Melon)
  | too_low(Melon)
  | too_high(Melon)
  | leads(high: Melon, low: Melon, gap: Int)  // The note of high minus that of low is at least gap.

fn shows(chart: Chart, fact: Fact) -> Bool {
  match fact {
    :middle(melon) => chart.standing(melon) is :middle
    :too_low(melon) => chart.standing(melon) is :too_low
    :too_high(melon) => chart.standing(melon) is :too_high
    :leads(high, low, gap) => chart.leads_by(high, low, gap)
  }
}

// Goes through the thumps from newest to oldest, and drops each that the fact can do without.
// Returns a chart of those that are kept.
pub fn thinned(chart: Chart, fact: Fact) -> Chart {
  var kept = copy chart
  for thump in reverse chart.thumps {
    rest = kept.without(thump)
    if shows(rest, fact) { kept = rest }
  }

  kept
}
