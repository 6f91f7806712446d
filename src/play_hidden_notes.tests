// Nothing but a pick gives the notes away.
import server/scenarios { run_command }
import ./ear { Sound }
import ./main { with_game }
import ./model { model_sound }
import ./names { name }
import ./pile { Melon, deal }
import ./transcript { run_game, three_melons }

with scenarios

test "leaving keeps the notes hidden" {
  lines = each("", "quit, pick a")
  with_game(() => {
    expect run_game(three_melons, lines).text() == "You leave without a melon."
  })
}

test "a friend who leaves without a pick isn't shown the notes" {
  lines = each("ab, ac, hint, quit", "ab, ac, hint")
  with_game(() => {
    game = run_game("--notes 111,112,107,110,112 --tolerance 1", lines)
    expect game.text() == """
      Thump 1: Tunk, tunk. A and B are too close to call.

      Thump 2: Tink, tonk. A is higher than C.
        So B is higher than C.

      "I'd try D and E," says the stallholder.

      You leave without a melon.
      """
    expect game.last_line == "This pile was set by hand."
  })
}

test "piles that sound the same are told apart by nothing before the end" {
  tolerance = each(0, 1, 3)
  pairs = each<List<(Melon, Melon)>>([], [(0, 1), (1, 2), (1, 0), (2, 3)])
  free_lines = "help\nchart\nhint\nwhy a c\nwhy e b\nwhy a\nwhy c\na a\npick z\nmelon\n"
  thumps = pairs.map(((a, b)) => "{name(a)} {name(b)}\n{free_lines}")
  input = free_lines + thumps.join("")
  with_game(() => {
    var first_seen = Map<List<Sound>, (Melon, Text)>(), other_middles = 0
    for seed in 0..30 {
      pile = deal(5, tolerance, u64(seed))
      sounds = pairs.map(((a, b)) => model_sound(pile.notes[a], pile.notes[b], tolerance))
      run = run_command("--melons 5 --tolerance {tolerance} --seed {seed}", input: input)
      printed = run.stdout.strip_suffix(" --seed {seed}\n") else panic("there was no seed")
      (middle, expected) = first_seen.get_or_insert(sounds, (pile.middle, printed))
      expect run.exit_code == 0 and run.stderr == ""
      expect printed == expected
      if middle != pile.middle { other_middles += 1 }
    }

    expect other_middles >= 10  // There were secrets to keep.
  })
}
