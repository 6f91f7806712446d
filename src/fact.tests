import ./chart { Thump }
import ./model { OneOf, chart_after, fitting_piles }
import ./pile { deal }

fn pairs_of(chart: Chart) -> List<(Melon, Melon)> {
  chart.thumps.map(thump => (thump.first, thump.second))
}

test "of two ways to show a fact, the one that was complete first is kept" {
  notes = [0, 10, 20]
  expect pairs_of(thinned(chart_after(notes, 3, [(0, 1), (1, 2), (0, 2)]), :too_low(0)))
    == [(0, 1), (1, 2)]
  expect pairs_of(thinned(chart_after(notes, 3, [(2, 0), (0, 1), (1, 2)]), :too_low(0)))
    == [(2, 0), (0, 1)]
}

// Whether the fact is true of every pile of five that would have sounded like this.
fn is_forced_by(thumps: [Thump], tolerance: Int, fact: Fact) -> Bool {
  fitting_piles(5, tolerance, thumps).all(notes => {
    middle_note = notes.sorted()[2]
    match fact {
      :middle(melon) => notes[melon] == middle_note
      :too_low(melon) => notes[melon] < middle_note
      :too_high(melon) => notes[melon] > middle_note
      :leads(high, low, gap) => notes[high] - notes[low] >= gap
    }
  })
}

test "the kept thumps force a standing in all the piles that fit, and none can be spared" (
  is_ear_perfect: Bool,
  seed: u64,
  opening: List<(OneOf<5>, OneOf<5>)>,
  melon: OneOf<5>,
) {
  tolerance = Int(not is_ear_perfect)
  var pairs = List<(Melon, Melon)>()
  for (a, b) in opening {
    if a != b { pairs.push_unique((min(a, b), max(a, b))) }
  }

  for a in 0..5 {
    for b in a + 1..5 { pairs.push_unique((a, b)) }
  }

  chart = chart_after(deal(5, tolerance, seed).notes, tolerance, pairs)
  fact: Fact = match chart.standing(melon) {
    :middle => :middle(melon)
    :too_low => :too_low(melon)
    :too_high => :too_high(melon)
    :possible => panic("every pair was thumped, and yet a melon isn't settled")
  }

  kept = thinned(chart, fact).thumps
  expect kept == chart.thumps.filter(thump => kept.has(thump))
  expect is_forced_by(kept, tolerance, fact)
  for left_out in kept {
    expect not is_forced_by(kept.filter(thump => thump != left_out), tolerance, fact)
  }
}
