// What `why A` says of one melon.
import server/scenarios
import ./main { with_game }
import ./transcript { run_game, three_melons }

with scenarios

test "why for one melon is free, and refuses a bad letter as pick does" {
  with_game(() => {
    expect run_game(three_melons, "why a, why d, why, why 1, ab").text() == """
      Your thumps don't settle A.
        A could be lower than B and C.
        A could be higher than B and C.

      There's no melon D. They go from A to C.

      Type two letters to thump, as in A B, or help for the other commands.

      Type two letters to thump, as in A B, or help for the other commands.

      Thump 1: Tunk, tunk. A and B are too close to call.

      You leave without a melon.
      """
  })
}

test "why says on which sides an unsettled melon could have most of the pile" {
  with_game(() => {
    lines = "ab, cd, ef, ac, why c, ce, bg, ag, ad, why c"
    expect run_game("--seed 7", lines).answers_to_why() == [
      """
        Your thumps don't settle C.
          C could be lower than A, D, E, F and G.
          C could be higher than A, B, D, E, F and G.
        """,
      """
        Your thumps don't settle C.
          C could be higher than A, B, E, F and G.
        """,
    ]

    expect run_game("--melons 5 --tolerance 0 --seed 7", "ab, ac, why a").answers_to_why()
      == ["Your thumps don't settle A.\n  A could be lower than C, D and E."]
  })
}

test "why says whether a settled melon is out, or the middle one" {
  with_game(() => {
    expect run_game(three_melons, "ab, ac, bc, cb, why a, WHY  B, why c").answers_to_why() == [
      """
        A must have the middle note.
          C is lower: A ~ B >> C
          B is higher: B >> C ~ A
          That takes 3 of the 3 thumps.
        """,
      """
        B is too high.
          A is lower: B >> C ~ A
          C is lower: B >> C
          That takes 2 of the 3 thumps.
        """,
      """
        C is too low.
          A is higher: A ~ B >> C
          B is higher: B >> C
          That takes 2 of the 3 thumps.
        """,
    ]
  })
}

test "why's chains use only the kept thumps, even where a later one is more direct" {
  with_game(() => {
    lines = "ab, cd, ef, ac, ce, bg, why g, ag, ad, ae, af, why c, bd, why d, why b"
    expect run_game("--seed 7", lines).answers_to_why() == [
      """
        G is too low.
          A is higher: A >> B >> G
          B is higher: B >> G
          C is higher: C ~ A >> B >> G
          D is higher: D ~ C ~ A >> B >> G
          That takes 4 of the 6 thumps.
        """,
      """
        C must have the middle note.
          A is lower: C ~ D >> A
          B is lower: C ~ A >> B
          G is lower: C ~ A >> B >> G
          D is higher: D >> A ~ C
          E is higher: E >> A ~ C
          F is higher: F >> A ~ C
          That takes 7 of the 10 thumps.
        """,
      """
        D is too high.
          A is lower: D >> A
          B is lower: D >> A >> B
          C is lower: D >> A ~ C
          G is lower: D >> A >> B >> G
          That takes 4 of the 11 thumps.
        """,
      """
        B is too low.
          A is higher: A >> B
          C is higher: C ~ D >> A >> B
          D is higher: D >> A >> B
          E is higher: E ~ C ~ D >> A >> B
          That takes 4 of the 11 thumps.
        """,
    ]
  })
}

test "a melon that's out lists only those that the kept thumps put on the far side" {
  with_game(() => {
    lines = "eb, de, c b, ce, ae, dc, cd, ab, ac, bd, ad, why b"
    expect run_game("--melons 5 --tolerance 1 --seed 0", lines).answers_to_why() == [
      """
        B is too high.
          A is lower: B >> D ~ A
          C is lower: B >> C
          D is lower: B >> D
          That takes 3 of the 10 thumps.
        """,
    ]
  })
}

test "why says where the kept thumps leave room for a tie" {
  with_game(() => {
    lines = "ad, ab, be, ce, de, why e, why a"
    expect run_game("--melons 5 --tolerance 1 --seed 0", lines).answers_to_why() == [
      """
        E is too high.
          A is lower: E >> D ~ A
          C is lower: E >> C
          D is lower: E >> D
          That takes 3 of the 5 thumps.
        """,
      """
        A must have the middle note.
          C is no higher: A ~ B ~ E >> C
          D is no higher: A ~ B ~ E >> D
          B is no lower: B ~ E >> D ~ A
          E is higher: E >> D ~ A
          That takes 5 of the 5 thumps.
        """,
    ]
  })
}

test "with a perfect ear, a chain can pass through level melons" {
  with_game(() => {
    lines = "ab, ac, cd, de, why a, why c, why e"
    expect run_game("--melons 5 --tolerance 0 --seed 7", lines).answers_to_why() == [
      """
        A is too low.
          C is higher: C >> A
          D is higher: D >> C >> A
          E is higher: E ~ D >> C >> A
          That takes 3 of the 4 thumps.
        """,
      """
        C must have the middle note.
          A is lower: C >> A
          B is lower: C >> A ~ B
          D is higher: D >> C
          E is higher: E ~ D >> C
          That takes 4 of the 4 thumps.
        """,
      """
        E is too high.
          A is lower: E ~ D >> C >> A
          B is lower: E ~ D >> C >> A ~ B
          C is lower: E ~ D >> C
          That takes 4 of the 4 thumps.
        """,
    ]
  })
}
