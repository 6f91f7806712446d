// Proves what `why` tells the player about two melons that sound alike. The game never calls this
// code.
part of why_pair

spec fn is_unranked_close_call(chart: Chart, a: Melon, b: Melon) -> Bool {
  require 0 <= a < chart.size, 0 <= b < chart.size

  chart.rank(a, b) is :unknown and chart.known_sound(a, b) == :too_close
}

// The next two rules are ordinary functions and not lemmas, because the prover only follows the
// text of `explain` through a call that's made in code. Each returns its rule as a ProofOnly, since
// code can't evaluate a spec function, and claims that it's true.

// The player is sent after a third melon just when, for all they've heard, there could be one.
pub fn sends_only_after_a_possible_melon(
  chart: Chart,
  notes: [Int],
  a: Melon,
  b: Melon,
) -> ProofOnly<Bool> {
  require 0 <= a < chart.size, 0 <= b < chart.size
  proved require chart.is_fit_by(notes)
  claim result

  proof open_sounds_could_tell_apart(chart, notes, a, b)
  proof known_sounds_cant_tell_apart(chart, a, b)
  is_sent = explain(chart, a, b)
    == "{name(a)} is not ranked against {name(b)}. "
      + "They sound alike, so look for a melon that differs from just one."
  proof_only(is_sent == (is_unranked_close_call(chart, a, b) and chart.could_tell_apart(a, b)))
}

// The player is told that there's no third melon just when there can't be one. However they then
// thump the same pile, the `later` chart never has either of the two higher.
pub fn gives_up_only_for_good(
  chart: Chart,
  later: Chart,
  notes: [Int],
  a: Melon,
  b: Melon,
) -> ProofOnly<Bool> {
  require 0 <= a < chart.size, 0 <= b < chart.size
  proved require chart.is_fit_by(notes) and later.is_fit_by(notes)
  proved require later.tolerance == chart.tolerance
  claim result

  proof open_sounds_could_tell_apart(chart, notes, a, b)
  proof known_sounds_cant_tell_apart(chart, a, b)
  gives_up = explain(chart, a, b)
    == "{name(a)} is not ranked against {name(b)}. "
      + "They sound alike, and no melon differs from just one."
      + "\n  No thump can show that either is higher."

  prove gives_up == (is_unranked_close_call(chart, a, b) and not chart.could_tell_apart(a, b))
  proof higher_takes_a_difference(later, notes, a, b)
  proof_only(
    gives_up == (is_unranked_close_call(chart, a, b) and not chart.could_tell_apart(a, b))
      and not (gives_up and later.rank(a, b) is :above | :below)
  )
}
