// Proves what `why` tells the player about two melons that sound alike. The game never calls this
// code.
part of why

spec fn is_unranked_close_call(chart: Chart, a: Melon, b: Melon) -> Bool {
  require 0 <= a < chart.size, 0 <= b < chart.size

  chart.rank(a, b) is :unknown and chart.known_sound(a, b) == :too_close
}

// The player is sent after a third melon just when, for all they've heard, there could be one.
pub fn sends_only_after_a_possible_melon(
  chart: Chart,
  notes: [Int],
  a: Melon,
  b: Melon,
) -> ProofOnly<Bool> {
  require 0 <= a < chart.size, 0 <= b < chart.size
  proved require chart.is_fit_by(notes)
  claim result

  open_sounds_could_tell_apart(chart, notes, a, b)
  is_sent = explain(chart, a, b)
    == "{name(a)} is not ranked against {name(b)}. "
      + "They sound alike, so look for a melon that differs from just one."
  proof_only(is_sent == (is_unranked_close_call(chart, a, b) and chart.could_tell_apart(a, b)))
}
