// Proves that the chart misses nothing. Whatever it leaves open, some notes that fit the thumps go
// against. The game never calls this code.
part of chart

// Given notes that fit the thumps, returns others that fit too. If the chart doesn't show that a
// leads b by `gap`, then in those it doesn't.
fn Chart.narrowed(self, notes: [Int], a: Melon, b: Melon, gap: Int) -> List<Int> {
  require 0 <= a < @size, 0 <= b < @size
  proved require @is_fit_by(notes)
  claim @is_fit_by(result)
  claim @leads_by(a, b, gap) or result[a] - result[b] < gap

  @gaps.lowered(notes, a, min(notes[a], notes[b] + gap - 1))
}

// Every ranking that holds in all the piles that fit is in the chart.
pub fn misses_no_ranking(chart: Chart, notes: [Int], a: Melon, b: Melon) -> ProofOnly<Bool> {
  require 0 <= a < chart.size, 0 <= b < chart.size
  proved require chart.is_fit_by(notes)
  claim result

  _witnesses = [
    chart.narrowed(notes, a, b, 1),
    chart.narrowed(notes, a, b, 0),
    chart.narrowed(notes, b, a, 1),
    chart.narrowed(notes, b, a, 0),
  ]
  rank = chart.rank(a, b)
  proof_only(
    (rank is :above) == always_ranks(chart, a, b, :above)
      and (rank is :below) == always_ranks(chart, a, b, :below)
      and (rank is :above | :level | :at_least) == always_ranks(chart, a, b, :at_least)
      and (rank is :below | :level | :at_most) == always_ranks(chart, a, b, :at_most)
  )
}

spec fn always_ranks(chart: Chart, a: Melon, b: Melon, rank: Rank) -> Bool {
  0 <= a < chart.size and 0 <= b < chart.size and every notes: [Int] {
    if chart.is_fit_by(notes) { is_ranked(notes[a], notes[b], rank) }
  }
}

// If a pair would sound the same in all the piles that fit, the chart knows how.
pub fn misses_no_sound(
  chart: Chart,
  notes: [Int],
  a: Melon,
  b: Melon,
  sound: Sound,
) -> ProofOnly<Bool> {
  require 0 <= a < chart.size, 0 <= b < chart.size
  proved require chart.is_fit_by(notes)
  claim result

  _witnesses = [
    chart.narrowed(notes, a, b, chart.tolerance + 1),
    chart.narrowed(notes, a, b, -chart.tolerance),
    chart.narrowed(notes, b, a, chart.tolerance + 1),
    chart.narrowed(notes, b, a, -chart.tolerance),
  ]
  proof_only((chart.known_sound(a, b) == sound) == always_sounds(chart, a, b, sound))
}

spec fn always_sounds(chart: Chart, a: Melon, b: Melon, sound: Sound) -> Bool {
  0 <= a < chart.size and 0 <= b < chart.size and every notes: [Int] {
    if chart.is_fit_by(notes) { sound_of(notes[a], notes[b], chart.tolerance) == sound }
  }
}
