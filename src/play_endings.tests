// What's printed after a pick: the verdict, the stallholder's count and the proof.
import server/scenarios { run_command }
import ./main { with_game }
import ./transcript { run_game, three_melons }

with scenarios

test "a proved pick" {
  with_game(() => {
    expect run_game(three_melons, "a b, ca, thump B C, pick a").text() == """
      Thump 1: Tunk, tunk. A and B are too close to call.

      Thump 2: Tunk, tunk. C and A are too close to call.

      Thump 3: Tink, tonk. B is higher than C.
        So A is higher than C.
        So B is higher than A.
        That settles it: A must have the middle note.

      PROVED in 3 thumps. The middle melon had to be A.
      From low to high, the notes were:
        C 110  [A 112]  B 115

      The stallholder proves this pile in 3 thumps. It's a draw, and she tips her hat.

      A must have the middle note.
        C is lower: A ~ B >> C
        B is higher: B >> C ~ A
        That takes 3 of the 3 thumps.
      """
  })
}

test "a proved pick is shown its proof, and the thumps that it didn't need" {
  with_game(() => {
    lines = "ab, cd, ef, ac, ce, bg, ag, ad, ae, af, bd, pick c"
    expect run_game("--melons 7 --tolerance 3 --seed 7", lines).after_the_verdict() == """
      The stallholder proves this pile in 12 thumps. You beat her by 1, and the melon is on the house!

      C must have the middle note.
        A is lower: C ~ D >> A
        B is lower: C ~ A >> B
        G is lower: C ~ A >> B >> G
        D is higher: D >> A ~ C
        E is higher: E >> A ~ C
        F is higher: F >> A ~ C
        That takes 7 of the 11 thumps.

      This proof didn't need:
        EF CE AG BD
      """
  })
}

test "spare pairs are listed once, as first typed, even if they ruled out a tie" {
  with_game(() => {
    lines = "eb, de, c b, ce, ae, dc, cd, ab, ac, bd, ad, pick a"
    expect run_game("--melons 5 --tolerance 1 --seed 0", lines).after_the_verdict() == """
      The stallholder proves this pile in 5 thumps. She wins by 5, but it's a fine melon.

      A must have the middle note.
        C is no higher: A ~ E ~ B >> C
        D is lower: A ~ E >> D
        B is no lower: B ~ E >> D ~ A
        E is higher: E >> D ~ A
        That takes 5 of the 10 thumps.

      This proof didn't need:
        CE DC AB AC BD
      """
  })
}

test "with a perfect ear, level melons can be part of a proof that beats her" {
  lines = "ab, ac, hint, cd, de, chart, hint, pick c"
  with_game(() => {
    game = run_game("--notes 4,4,5,6,6 --tolerance 0", lines)
    expect game.text() == """
      Thump 1: Tunk, tunk. A and B are too close to call.
        So A is level with B.

      Thump 2: Tonk, tink. A is lower than C.
        So C is higher than B.

      "I'd try D and E," says the stallholder.

      Thump 3: Tonk, tink. C is lower than D.
        So D is higher than A and B.
        Still in the running: A, B, C and E.

      Thump 4: Tunk, tunk. D and E are too close to call.
        So D is level with E.
        So E is higher than A, B and C.
        That settles it: C must have the middle note.

           A  B  C  D  E   lower  higher
        A  \\  =  << << <<      0       3  too low
        B  =  \\  << << <<      0       3  too low
        C  >> >> \\  << <<      2       2  the middle!
        D  >> >> >> \\  =       3       0  too high
        E  >> >> >> =  \\       3       0  too high

        The middle melon has at most 2 lower and at most 2 higher.
        Beside a column's melon, the row's:
          >>  sounds higher
          <<  sounds lower
          =   has the same note

      "You've heard enough. Pick C," says the stallholder.

      PROVED in 4 thumps. The middle melon had to be C.
      From low to high, the notes were:
        A 4  B 4  [C 5]  D 6  E 6

      The stallholder proves this pile in 5 thumps. You beat her by 1, and the melon is on the house!

      C must have the middle note.
        A is lower: C >> A
        B is lower: C >> A ~ B
        D is higher: D >> C
        E is higher: E ~ D >> C
        That takes 4 of the 4 thumps.
      """
    expect game.last_line == "This pile again: --notes 4,4,5,6,6 --tolerance 0"
  })
}

test "a player who follows every hint draws with the stallholder" {
  arguments = "--melons {each(5, 7)} --tolerance {each(0, 3)} --seed {each(1, 2)}"
  with_game(() => {
    var input = "", thumps = 0
    loop {
      printed = run_command(arguments, input: input + "hint\n").stdout
      if printed.cut_text("Pick ").1 is some(melon) {
        ending = run_command(arguments, input: input + "pick {melon[..1]}\n").stdout
        expect ending.contains("PROVED in {thumps} thumps.")
        expect ending.contains("proves this pile in {thumps} thumps. It's a draw")
        return
      }

      pair = printed.cut_text("I'd try ").1 else panic("there was no hint")
      input.add("{pair.cut(',').0.replace(" and ", " ")}\n")
      thumps += 1
      expect thumps <= 21
    }
  })
}

test "a lucky pick is shown notes that would have made it wrong" {
  with_game(() => {
    expect run_game(three_melons, "c b, pick a").text() == """
      Thump 1: Tonk, tink. C is lower than B.

      LUCKY after 1 thump. A is the middle melon, but you hadn't proved it.
      From low to high, the notes were:
        C 110  [A 112]  B 115
      For all you heard, they could have been:
        [A 109]  C 110  B 115
      Only your thumps count toward a proof, even if that pile would never be dealt.

      The stallholder proves this pile in 3 thumps. She never guesses.

      Your thumps don't settle A.
        A could be lower than B and C.
        A could be higher than B and C.

      The stallholder finishes the job:
        AB AC

      A must have the middle note.
        C is lower: A ~ B >> C
        B is higher: B >> C ~ A
        That takes 3 of the 3 thumps.
      """
  })
}

test "a lucky verdict says why its other notes count, whether or not they'd be dealt" {
  (notes, tolerance, lines, lineup, other_notes, exit_code) = each(
    ("112,115,110", 3, "ab, ac, pick a", "[A 109]  C 110  B 112", "109,112,110", 2),
    ("20,10,30", 3, "ab, pick a", "B 10  C 30  [A 31]", "31,10,30", 2),
    ("20,10,30", 0, "ab, pick a", "B 10  C 30  [A 31]", "31,10,30", 0),
  )
  with_game(() => {
    expect run_command("--notes {other_notes} --tolerance {tolerance}").exit_code == exit_code
    expect run_game("--notes {notes} --tolerance {tolerance}", lines).text().contains("""
      For all you heard, they could have been:
        {lineup}
      Only your thumps count toward a proof, even if that pile would never be dealt.

      The stallholder proves
      """)
  })
}

test "a lucky pick may be shown notes that I couldn't have given" {
  with_game(() => {
    expect run_game("--notes 0,10,20", "pick b").text().contains("  [B -1]  A 0  C 20\n")
    expect run_game("--notes 0,10,1000000", "ab, pick b").text().contains("[B 1000001]\n")
  })
}

test "after a lucky pick, the stallholder adds the thumps that were missing" {
  with_game(() => {
    lines = "ab, cd, ef, ac, ce, bg, ag, ad, pick c"
    expect run_game("--melons 7 --tolerance 3 --seed 7", lines).after_the_verdict() == """
      The stallholder proves this pile in 12 thumps. She never guesses.

      Your thumps don't settle C.
        C could be higher than A, B, E, F and G.

      The stallholder finishes the job:
        AF AE

      C must have the middle note.
        A is lower: C ~ D >> A
        B is lower: C ~ A >> B
        G is lower: C ~ A >> B >> G
        D is higher: D >> A ~ C
        E is higher: E >> A ~ C
        F is higher: F >> A ~ C
        That takes 7 of the 10 thumps.
      """
  })
}

test "a lucky pick may have been just one thump short" {
  with_game(() => {
    lines = "ab, cd, ae, ac, ad, de, bd, pick e"
    expect run_game("--melons 5 --tolerance 3 --seed 34", lines).after_the_verdict() == """
      The stallholder proves this pile in 8 thumps. She never guesses.

      Your thumps don't settle E.
        E could be higher than A, B, C and D.

      The stallholder finishes the job:
        BE

      E must have the middle note.
        B is lower: E ~ A >> B
        C is lower: E ~ A >> C
        A is higher: A >> B ~ E
        D is higher: D >> B ~ E
        That takes 5 of the 8 thumps.
      """
  })
}

test "on the largest pile, the notes go nine to a row" {
  lines = "ok, a z, pick c"
  with_game(() => {
    game = run_game("--melons 25 --tolerance 1 --seed 18446744073709551615", lines)
    expect game.text() == """
      Thump 1: Tonk, tink. O is lower than K.

      There's no melon Z. They go from A to Y.

      LUCKY after 1 thump. C is the middle melon, but you hadn't proved it.
      From low to high, the notes were:
        F 137  X 137  R 140  Y 140  T 142  Q 145  J 147  A 148  B 151
        O 154  P 154  M 158  [C 160]  N 161  V 162  K 163  D 164  U 164
        E 167  H 167  S 167  W 167  L 171  G 174  I 174
      For all you heard, they could have been:
        [C 136]  F 137  X 137  R 140  Y 140  T 142  Q 145  J 147  A 148
        B 151  O 154  P 154  M 158  N 161  V 162  K 163  D 164  U 164
        E 167  H 167  S 167  W 167  L 171  G 174  I 174
      Only your thumps count toward a proof, even if that pile would never be dealt.

      The stallholder proves this pile in 41 thumps. She never guesses.

      Your thumps don't settle C.
        C could be lower than A, B, D, E, F, G, H, I, J, K, L, M, N, O, P, Q, R, S, T, U, V, W, X and Y.
        C could be higher than A, B, D, E, F, G, H, I, J, K, L, M, N, O, P, Q, R, S, T, U, V, W, X and Y.

      The stallholder finishes the job:
        AB CD EF GH IJ LM NP QR ST UV WX AY AC CE CF CG CH CI JK LN
        MN NO QS QT QU QV QW BX CJ CK CM CN CQ VX BC SV VW CV BN NQ
        NV

      C must have the middle note.
        A is lower: C >> B >> A
        B is lower: C >> B
        F is lower: C >> F
        J is lower: C >> J
        M is lower: C ~ N >> M
        O is lower: C ~ N >> O
        P is lower: C ~ N >> P
        Q is no higher: C ~ N ~ V >> Q
        R is lower: C ~ N ~ V >> Q >> R
        T is lower: C ~ N ~ V >> Q >> T
        X is lower: C >> B >> X
        Y is lower: C >> B >> A >> Y
        D is higher: D >> C
        E is higher: E >> C
        G is higher: G >> H >> C
        H is higher: H >> C
        I is higher: I >> C
        K is higher: K >> C
        L is higher: L >> N ~ C
        N is higher: N ~ V >> C
        S is higher: S >> V >> C
        U is higher: U >> V >> C
        V is higher: V >> C
        W is higher: W >> V >> C
        That takes 25 of the 42 thumps.
      """
  })
}

test "a wrong pick is final" {
  with_game(() => {
    expect run_game(three_melons, "pick b, pick a").text() == """
      WRONG after 0 thumps. The middle melon was A, not B.
      From low to high, the notes were:
        C 110  A 112  [B 115]

      The stallholder proves this pile in 3 thumps. She never guesses.

      Your thumps don't settle B.
        B could be lower than A and C.
        B could be higher than A and C.

      The stallholder finishes the job:
        AB AC BC

      A must have the middle note.
        C is lower: A ~ B >> C
        B is higher: B >> C ~ A
        That takes 3 of the 3 thumps.
      """
  })
}

test "after a wrong pick, she has nothing to add to a chart that settled it" {
  with_game(() => {
    lines = "ab, cd, ef, ac, ce, bg, ag, ad, ae, af, pick a"
    expect run_game("--melons 7 --tolerance 3 --seed 7", lines).after_the_verdict() == """
      The stallholder proves this pile in 12 thumps. She never guesses.

      A is too low.
        C is higher: C ~ D >> A
        D is higher: D >> A
        E is higher: E >> A
        F is higher: F ~ E >> A
        That takes 4 of the 10 thumps.

      C must have the middle note.
        A is lower: C ~ D >> A
        B is lower: C ~ A >> B
        G is lower: C ~ A >> B >> G
        D is higher: D >> A ~ C
        E is higher: E >> A ~ C
        F is higher: F >> A ~ C
        That takes 7 of the 10 thumps.
      """
  })
}

test "a wrong pick may be unsettled, though the middle melon is settled" {
  with_game(() => {
    lines = "ad, ab, be, ce, de, pick b"
    expect run_game("--melons 5 --tolerance 1 --seed 0", lines).after_the_verdict() == """
      The stallholder proves this pile in 5 thumps. She never guesses.

      Your thumps don't settle B.
        B could be higher than A, C and D.

      A must have the middle note.
        C is no higher: A ~ B ~ E >> C
        D is no higher: A ~ B ~ E >> D
        B is no lower: B ~ E >> D ~ A
        E is higher: E >> D ~ A
        That takes 5 of the 5 thumps.
      """
  })
}

test "her thumps go twenty to a row, and are counted after mine" {
  with_game(() => {
    lines = "ka, pick a"
    expect run_game("--melons 11 --tolerance 3 --seed 2", lines).after_the_verdict() == """
      The stallholder proves this pile in 27 thumps. She never guesses.

      Your thumps don't settle A.
        A could be lower than B, C, D, E, F, G, H, I, J and K.
        A could be higher than B, C, D, E, F, G, H, I and J.

      The stallholder finishes the job:
        BC DE FG FH IJ AB BD BE BF BG BI BK IK EI HI HK BH FI FK GH
        GI GK AH EK JK AI

      K must have the middle note.
        A is lower: K >> A
        E is lower: K >> A ~ I >> E
        H is lower: K >> A ~ H
        I is lower: K >> A ~ I
        J is lower: K >> A ~ I >> J
        B is higher: B >> K
        C is higher: C >> B >> K
        D is higher: D >> B >> K
        F is higher: F ~ B >> K
        G is higher: G ~ B >> K
        That takes 10 of the 27 thumps.
      """
  })
}
