// The pile that the options choose, and the last line, which says how to get it again.
import server/scenarios { CommandResult, run_command }
import ./main { with_game }
import ./transcript { run_game }

with scenarios

test "the usual pile has seven melons and a tolerance of 3" {
  with_game(() => {
    expect run_command("--seed 5") == run_command("--melons 7 --tolerance 3 --seed 5")
  })
}

test "the last line's options deal the same pile again" {
  with_game(() => {
    first = run_command("--melons 9 --tolerance 5", input: "pick a\n")
    (_, some(options)) = first.stdout.cut_text("This pile again: ") else panic("no options")
    expect run_command(options.trim(), input: "pick a\n") == first
  })
}

test "notes that are set by hand play just as a seed's do, but for the last line" {
  (seeded, notes, lines) = each(
    ("--melons 3 --seed 1", "112,115,110", "ab, ac, bc, why a c, pick a"),
    ("--seed 7", "136,127,139,142,142,140,122", "ab, cd, ef, ac, ce, bg, pick c"),
  )
  input = lines.replace(", ", "\n")
  with_game(() => {
    (game, _) = run_command(seeded, input: input).stdout.cut_text("This pile again: ")
    expect run_command("--notes {notes}", input: input)
      == CommandResult { stdout: "{game}This pile again: --notes {notes} --tolerance 3\n" }
  })
}

test "notes may be far apart, and come back without leading zeros" {
  lines = "ab, cb, hint, ac, pick c"
  with_game(() => {
    game = run_game("--tolerance 10 --notes 1000000,0,0500", lines)
    expect game.text() == """
      Thump 1: Tink, tonk. A is higher than B.

      Thump 2: Tink, tonk. C is higher than B.
        Still in the running: A and C.

      "I'd try A and C," says the stallholder.

      Thump 3: Tink, tonk. A is higher than C.
        That settles it: C must have the middle note.

      PROVED in 3 thumps. The middle melon had to be C.
      From low to high, the notes were:
        B 0  [C 500]  A 1000000

      The stallholder proves this pile in 3 thumps. It's a draw, and she tips her hat.

      C must have the middle note.
        B is lower: C >> B
        A is higher: A >> C
        That takes 2 of the 3 thumps.

      This proof didn't need:
        AB
      """
    expect game.last_line == "This pile again: --notes 1000000,0,500 --tolerance 10"
  })
}

test "notes away from the middle may repeat" {
  lines = "ab, ad, cd, de, bd, pick c"
  with_game(() => {
    game = run_game("--notes 0,0,8,7,11", lines)
    expect game.text() == """
      Thump 1: Tunk, tunk. A and B are too close to call.

      Thump 2: Tonk, tink. A is lower than D.
        So D is higher than B.

      Thump 3: Tunk, tunk. C and D are too close to call.
        So C is higher than A.

      Thump 4: Tonk, tink. D is lower than E.
        So E is higher than A, B and C.
        Still in the running: B, C and D.

      Thump 5: Tonk, tink. B is lower than D.
        So C is higher than B.
        Still in the running: C and D.

      WRONG after 5 thumps. The middle melon was D, not C.
      From low to high, the notes were:
        A 0  B 0  D 7  [C 8]  E 11

      The stallholder proves this pile in 8 thumps. She never guesses.

      Your thumps don't settle C.
        C could be higher than A, B and D.

      The stallholder finishes the job:
        AC BC CE

      D must have the middle note.
        A is lower: D >> A
        B is lower: D >> A ~ B
        C is higher: C ~ E >> D
        E is higher: E >> D
        That takes 4 of the 8 thumps.
      """
    expect game.last_line == "This pile again: --notes 0,0,8,7,11 --tolerance 3"
  })
}

test "if --notes is given twice, the last list counts" {
  lines = "pick b"
  with_game(() => {
    game = run_game("--notes 5,9,9 --notes 0,10,20", lines)
    expect game.text() == """
      LUCKY after 0 thumps. B is the middle melon, but you hadn't proved it.
      From low to high, the notes were:
        A 0  [B 10]  C 20
      For all you heard, they could have been:
        [B -1]  A 0  C 20
      Only your thumps count toward a proof, even if that pile would never be dealt.

      The stallholder proves this pile in 3 thumps. She never guesses.

      Your thumps don't settle B.
        B could be lower than A and C.
        B could be higher than A and C.

      The stallholder finishes the job:
        AB AC BC

      B must have the middle note.
        A is lower: B >> A
        C is higher: C >> B
        That takes 2 of the 3 thumps.
      """
    expect game.last_line == "This pile again: --notes 0,10,20 --tolerance 3"
  })
}
