// What `why A B` says of two melons.
import server/scenarios
import ./main { with_game }
import ./transcript { run_game, three_melons }

with scenarios

fn no_third_melon(a: Str, b: Str) -> Text {
  """
    {a} is not ranked against {b}. They sound alike, and no melon differs from just one.
      No thump can show that either is higher.
    """
}

fn look_for_a_third(a: Str, b: Str) -> Text {
  "{a} is not ranked against {b}. They sound alike, so look for a melon that differs from just one."
}

fn not_thumped(a: Str, b: Str) -> Text {
  "{a} is not ranked against {b}. You haven't thumped that pair."
}

test "why explains a ranking" {
  with_game(() => {
    expect run_game(three_melons, "bc, ab, why ac").text().contains("So A is at least 1 above C.")
  })
}

test "a pair is explained once it's ranked, though all its sounds are known" {
  with_game(() => {
    lines = "ab, why a b, ac, why a b, bc, why a b, pick a"
    expect run_game(three_melons, lines).answers_to_why() == [
      look_for_a_third("A", "B"),
      look_for_a_third("A", "B"),
      """
        A is lower than B.
          By thump 3, B is at least 4 above C.
          By thump 2, C is at most 3 below A.
          So B is at least 1 above A.
        """,
    ]

    lines_for_a_tie = "ab, ac, ad, ae, why a b, why d e, quit"
    expect run_game("--melons 5 --tolerance 0 --seed 7", lines_for_a_tie).answers_to_why() == [
      """
        A is level with B.
          By thump 1, A is no lower than B.
          By thump 1, B is no lower than A.
        """,
      not_thumped("D", "E"),
    ]
  })
}

test "why doesn't send me after a melon whose sounds already follow" {
  with_game(() => {
    lines = "ab, ac, de, ad, cd, bc, bd, why a b, ae, be, why b a, quit"
    expect run_game("--melons 5 --seed 6", lines).answers_to_why()
      == [no_third_melon("A", "B"), no_third_melon("B", "A")]
  })
}

test "why sends me on until the last sound beside either melon is known" {
  with_game(() => {
    lines = "ab, ac, ad, ae, bc, bd, why a b, be, why a b, why a c, why a d, quit"
    expect run_game("--melons 5 --seed 45", lines).answers_to_why() == [
      look_for_a_third("A", "B"),
      no_third_melon("A", "B"),
      look_for_a_third("A", "C"),
      "A is lower than D.\n  By thump 3, D is at least 4 above A.",
    ]
  })
}

test "the pair's own sound may only follow from other thumps" {
  with_game(() => {
    lines = "ab, ae, be, bg, cf, df, ef, why a g, eg, why a g, WHY GA, why c d, quit"
    expect run_game("--tolerance 2 --seed 0", lines).answers_to_why() == [
      not_thumped("A", "G"),
      no_third_melon("A", "G"),
      no_third_melon("G", "A"),
      not_thumped("C", "D"),
    ]
  })
}

test "of three melons that sound alike, just one pair may have no third" {
  with_game(() => {
    lines = "ab, cd, ce, cf, cg, ac, de, df, ef, ad, ae, why d e, why d f, hint, quit"
    expect run_game("--seed 7", lines).answers_to_why()
      == [no_third_melon("D", "E"), look_for_a_third("D", "F")]
  })
}

test "two melons with different notes may have no third" {
  with_game(() => {
    lines = "ab, cd, ae, ac, ad, de, bd, why a d, why b c, pick e"  // A is 126, and D is 127.
    expect run_game("--melons 5 --seed 34", lines).answers_to_why()
      == [no_third_melon("A", "D"), not_thumped("B", "C")]
  })
}
