// Typing lines, and the replies to thumps, mistakes, `chart`, `hint` and `help`.
import server/scenarios { run_command }
import ./main { with_game }
import ./talk
import ./transcript { run_game, three_melons }

with scenarios

test "a line may end with CR LF, and the last one needn't end at all" {
  lines = ["c b", "", each("ab", "chart", "hint", "help", "why a", "pick a", "quit")]
  newline = each("\n", "\r\n")
  input = lines.join(newline) + each("", newline)
  with_game(() => {
    expect run_command(three_melons, input: input)
      == run_command(three_melons, input: lines.join("\n"))
  })
}

test "mistakes and repeats cost nothing" {
  with_game(() => {
    expect run_game(three_melons, "a a, pick d, melon, ab, ba, ac").text() == """
      That takes two different melons.

      There's no melon D. They go from A to C.

      Type two letters to thump, as in A B, or help for the other commands.

      Thump 1: Tunk, tunk. A and B are too close to call.

      Tunk, tunk. B and A are too close to call. You'd heard that, so it's free.

      Thump 2: Tunk, tunk. A and C are too close to call.

      You leave without a melon.
      """
  })
}

test "a game goes on after mistakes, and takes a command in any of its forms" {
  lines = "a a, melon, pick ab, thump a d,  Thump  aB , thump b c, , ?"
  with_game(() => {
    game = run_game("--notes 112,115,110", lines)
    expect game.text() == """
      That takes two different melons.

      Type two letters to thump, as in A B, or help for the other commands.

      Type two letters to thump, as in A B, or help for the other commands.

      There's no melon D. They go from A to C.

      Thump 1: Tunk, tunk. A and B are too close to call.

      Thump 2: Tink, tonk. B is higher than C.
        So A is higher than C.
        Still in the running: A and B.

           A  B  C   lower  higher
        A  \\  ~  >       1       0
        B  ~  \\  >>      1       0
        C  <  << \\       0       2  too low

        The middle melon has at most 1 lower and at most 1 higher.
        Beside a column's melon, the row's:
          >>  sounds higher
          <<  sounds lower
          >   is higher, but may sound alike
          <   is lower, but may sound alike
          ~   sounds alike, and isn't ranked

      {talk.help}

      You leave without a melon.
      """
    expect game.last_line == "This pile was set by hand."
  })
}

test "an empty line shows the chart" {
  with_game(() => {
    printed = run_game(three_melons, "bc, , ").text()  // The input is "bc\n\n".
    expect printed == run_game(three_melons, "bc, chart").text()
    expect printed.contains("  B  .  \\  >>      1       0\n")
  })
}

test "the news, the chart and why all say where there's room for just a tie" {
  lines = "ab, bc, cd, chart, why a d, why d a, ad, chart, quit"
  with_game(() => {
    game = run_game("--notes 12,10,11,12,0 --tolerance 1", lines)
    expect game.text() == """
      Thump 1: Tink, tonk. A is higher than B.

      Thump 2: Tunk, tunk. B and C are too close to call.
        So A is higher than C.

      Thump 3: Tunk, tunk. C and D are too close to call.
        So A is at least as high as D.

           A  B  C  D  E   lower  higher
        A  \\  >> >  >= .       2       0
        B  << \\  ~  .  .       0       1
        C  <  ~  \\  ~  .       0       1
        D  <= .  ~  \\  .       0       0
        E  .  .  .  .  \\       0       0

        The middle melon has at most 2 lower and at most 2 higher.
        Beside a column's melon, the row's:
          >>  sounds higher
          <<  sounds lower
          >   is higher, but may sound alike
          <   is lower, but may sound alike
          >=  is at least as high
          <=  is no higher
          ~   sounds alike, and isn't ranked
          .   isn't ranked

      A is at least as high as D.
        By thump 1, A is at least 2 above B.
        By thump 2, B is at most 1 below C.
        By thump 3, C is at most 1 below D.
        So A is no lower than D.

      D is no higher than A.
        By thump 1, A is at least 2 above B.
        By thump 2, B is at most 1 below C.
        By thump 3, C is at most 1 below D.
        So A is no lower than D.

      Thump 4: Tunk, tunk. A and D are too close to call.
        So C is at least as high as B.
        So D is higher than B.
        So D is at least as high as C.

           A  B  C  D  E   lower  higher
        A  \\  >> >  ~+ .       2       0
        B  << \\  ~- <  .       0       2
        C  <  ~+ \\  ~- .       0       1
        D  ~- >  ~+ \\  .       1       0
        E  .  .  .  .  \\       0       0

        The middle melon has at most 2 lower and at most 2 higher.
        Beside a column's melon, the row's:
          >>  sounds higher
          <<  sounds lower
          >   is higher, but may sound alike
          <   is lower, but may sound alike
          ~+  sounds alike, and is at least as high
          ~-  sounds alike, and is no higher
          .   isn't ranked

      You leave without a melon.
      """
    expect game.last_line == "This pile was set by hand."
  })
}

test "the chart shows a close call, even if one melon is at least as high" {
  with_game(() => {
    printed = run_game("--tolerance 1 --seed 1", "ab, ac, bc, bd, ce, de, chart, ae").text()
    expect printed.contains("A and E are too close to call.\n  The chart could have told you that.")

    // C and E were heard to sound alike, and it follows that A and E do too.
    for melon in ["C", "A"] {
      row = printed.lines().first_where(line => line.starts_with("  {melon}  "))
        else panic("there's no row for {melon}")
      expect row.words().list()[5].starts_with("~")
    }
  })
}

test "the chart doesn't promise that no melon is level with the middle one" {
  with_game(() => {
    // With A level with B, and D with E, only C could have exactly 2 lower and 2 higher.
    printed = run_game("--melons 5 --tolerance 0 --seed 7", "ab, de, chart, pick c").text()
    expect printed.contains("LUCKY after 2 thumps")
    expect not printed.contains("has 2 lower and 2 higher")
  })
}

test "the chart is promised only rankings and sounds, in the welcome and in help" {
  with_game(() => {
    printed = run_command("--notes 20,10,12,14,30", input: "ab\nbc\ncd\nchart\nhelp\n").stdout

    // A can't sound lower than D, but that pair looks like A and E, of which nothing is known.
    expect printed.contains("\n  A  \\  >> >  .  .       2       0\n")
    promise = "  chart     show every ranking and sound that follows (or just press Enter)"
    expect printed.lines().filter(line => line.starts_with("  chart ")) == [promise, promise]
  })
}

test "a hint names a pair, or the melon once it's forced" {
  with_game(() => {
    expect run_game(three_melons, "ab, hint")
      .text()
      .contains(`"I'd try A and C," says the stallholder.`)
    expect run_game(three_melons, "ab, ac, bc, hint").text().contains("Pick A,")
  })
}

test "help lists the commands, and says nothing else" {
  line = each("help", "?")
  with_game(() => {
    expect run_game(three_melons, line).text() == "{talk.help}\n\nYou leave without a melon."
  })
}

expect talk.help.contains(
  "rank two melons\n  why A     show why a melon is out, or must be the middle one\n  hint "
)
