// These tests run the real main on a simulated machine.
import random
import server/scenarios { CommandResult, run_command }
import ./chart { Thump }
import ./ear { Sound }
import ./games/transcript { run_game, three_melons }
import ./model { chart_after, model_refusal, model_sound }
import ./reader { Reader, letter, read_commands }

pub fn with_game(scene: fn()) { scenarios.run(main, autostart: false, scene) }

test "the last line's options deal the same pile again" with scenarios {
  with_game(() => {
    first = run_command("--melons 9 --tolerance 5", input: "pick a\n")
    (_, some(options)) = first.stdout.cut_text("This pile again: ") else panic("no options")
    expect run_command(options.trim(), input: "pick a\n") == first
  })
}

test "the usual pile has seven melons and a tolerance of 3" with scenarios {
  with_game(() => {
    expect run_command("--seed 5") == run_command("--melons 7 --tolerance 3 --seed 5")
  })
}

test "options out of range are refused" with scenarios {
  arguments = each(
    "--melons 1",
    "--melons 8",
    "--melons 27",
    "--tolerance -1",
    "--tolerance 1.5",
    "--tolerance 1001",
    "--seed x",
  )
  with_game(() => {
    run = run_command(arguments)
    expect run.exit_code == 2 and run.stdout == ""
  })
}

test "notes that are set by hand play just as a seed's do, but for the last line" with scenarios {
  (seeded, notes, lines) = each(
    ("--melons 3 --seed 1", "112,115,110", "ab, ac, bc, why a c, pick a"),
    ("--seed 7", "136,127,139,142,142,140,122", "ab, cd, ef, ac, ce, bg, pick c"),
  )
  input = lines.replace(", ", "\n")
  with_game(() => {
    (game, _) = run_command(seeded, input: input).stdout.cut_text("This pile again: ")
    expect run_command("--notes {notes}", input: input)
      == CommandResult { stdout: "{game}This pile again: --notes {notes} --tolerance 3\n" }
  })
}

test "notes may be far apart, and come back without leading zeros" with scenarios {
  lines = "ab, cb, hint, ac, pick c"
  with_game(() => {
    game = run_game("--tolerance 10 --notes 1000000,0,0500", lines)
    expect game.text() == """
      Thump 1: Tink, tonk. A is higher than B.

      Thump 2: Tink, tonk. C is higher than B.
        Still in the running: A and C.

      "I'd try A and C," says the stallholder.

      Thump 3: Tink, tonk. A is higher than C.
        That settles it: C must have the middle note.

      PROVED in 3 thumps. The middle melon had to be C.
      From low to high, the notes were:
        B 0  [C 500]  A 1000000

      The stallholder proves this pile in 3 thumps. It's a draw, and she tips her hat.

      C must have the middle note.
        B is lower: C >> B
        A is higher: A >> C
        That takes 2 of the 3 thumps.

      This proof didn't need:
        AB
      """
    expect game.last_line == "This pile again: --notes 1000000,0,500 --tolerance 10"
  })
}

test "notes away from the middle may repeat" with scenarios {
  lines = "ab, ad, cd, de, bd, pick c"
  with_game(() => {
    game = run_game("--notes 0,0,8,7,11", lines)
    expect game.text() == """
      Thump 1: Tunk, tunk. A and B are too close to call.

      Thump 2: Tonk, tink. A is lower than D.
        So D is higher than B.

      Thump 3: Tunk, tunk. C and D are too close to call.
        So C is higher than A.

      Thump 4: Tonk, tink. D is lower than E.
        So E is higher than A, B and C.
        Still in the running: B, C and D.

      Thump 5: Tonk, tink. B is lower than D.
        So C is higher than B.
        Still in the running: C and D.

      WRONG after 5 thumps. The middle melon was D, not C.
      From low to high, the notes were:
        A 0  B 0  D 7  [C 8]  E 11

      The stallholder proves this pile in 8 thumps. She never guesses.

      Your thumps don't settle C.
        C could be higher than A, B and D.

      The stallholder finishes the job:
        AC BC CE

      D must have the middle note.
        A is lower: D >> A
        B is lower: D >> A ~ B
        C is higher: C ~ E >> D
        E is higher: E >> D
        That takes 4 of the 8 thumps.
      """
    expect game.last_line == "This pile again: --notes 0,0,8,7,11 --tolerance 3"
  })
}

fn refusal(message: Str) -> CommandResult {
  CommandResult { exit_code: 2, stderr: "thump: --notes: {message} (see --help)\n" }
}

test "a bad list is a bad option, and the message says what's wrong" with scenarios {
  not_a_note = "must be a whole number from 0 to 1000000, in digits alone"
  (arguments, message) = each<(Text, Text)>(
    ("--notes 10,20,30,40", "must be an odd number of notes from 3 to 25, not 4"),
    ("--notes 10,20,1000001", "note 3 {not_a_note}"),
    ("--notes -10,20,30", "note 1 {not_a_note}"),
    ("--notes=", "note 1 {not_a_note}"),
    // These are reported before the shared note.
    ("--notes 9,9,9,9", "must be an odd number of notes from 3 to 25, not 4"),
    ("--notes 9,9,x", "note 3 {not_a_note}"),
  )
  with_game(() => {
    expect run_command(arguments, input: "quit\n") == refusal(message)
  })
}

test "a refusal names the first two melons that share the middle note" with scenarios {
  (notes, melons) = each(
    ("5,9,9", "B and C"),
    ("5,5,5", "A and B"),
    ("8,20,7,1,7,7,0", "C and E"),  // At a tolerance of 3, A can't be told from them either.
    ("0,0,9,20,9", "C and E"),      // A and B share a note too, but not the middle one.
  )
  arguments = "--notes {notes}{each("", " --tolerance 0", " --tolerance 1000")}"
  with_game(() => {
    expect run_command(arguments, input: "quit\n")
      == refusal("{melons} share the middle note, so no tolerance can tell them apart")
  })
}

test "or else it names the middle melon, and the first that it can't be told from" with scenarios {
  (notes, middle, other, tolerance) = each(
    ("10,11,12", "B", "A", 3),
    ("10,11,12 --tolerance 2", "B", "A", 2),
    ("9,30,12,11,13,0,40", "C", "D", 3),  // A sounds like C too, but E tells those two apart.
    ("10,10,11,30,30", "C", "A", 3),
  )
  with_game(() => {
    expect run_command("--notes {notes}", input: "quit\n") == refusal(
      "the middle melon, {middle}, can't be told from {other} at a tolerance of {tolerance}"
    )
  })
}

test "--help gives the rule for the middle melon, which a refusal sends me to" with scenarios {
  with_game(() => {
    help = run_command("--help").stdout.words().list().join(" ")
    expect help.contains("middle melon must be one that can be told from each of the others")
  })
}

test "notes can't go with a size or a seed, even the usual size" with scenarios {
  arguments = each(
    "--notes 10,20,30 --melons 3",
    "--melons 7 --notes 10,20,30,40,50,60,70",
    "--notes 10,20,30 --seed 0",
    "--melons 4 --notes 10,20,30,40",
    "--notes=10,20,30 --seed=x",
  )
  with_game(() => {
    expect run_command(arguments, input: "quit\n") == CommandResult {
      exit_code: 2,
      stderr: "thump: --notes can't go with --melons or --seed (see --help)\n",
    }
  })
}

test "a list that the shell has split at its spaces is a bad list too" with scenarios {
  arguments = each("--notes 10, 20, 30", "--notes 10 20 30", "--notes=10,20,30 ,40,50")
  with_game(() => {
    expect run_command(arguments, input: "quit\n") == CommandResult {
      exit_code: 2,
      stderr: "thump: --notes takes just one list, with commas and no spaces (see --help)\n",
    }
  })
}

test "--notes isn't blamed for other mistakes" with scenarios {
  arguments = each("10 20 30", "--melons 4", "--notes 10,20,30 --tolerance 1001")
  with_game(() => {
    run = run_command(arguments)
    expect run.exit_code == 2 and not run.stderr.contains("--notes")
  })
}

test "--help lists --notes, and the usual size" with scenarios {
  with_game(() => {
    help = run_command("--help").stdout
    expect help.contains("\n  --notes LIST ") and help.contains("({usual_size} by default)")
  })
}

type Move = thump(Melon, Melon) | why(Melon, Melon) | why_melon(Melon) | chart | hint

fn line_for(move: Move) -> Text {
  match move {
    :thump(a, b) => "{letter(a)} {letter(b)}"
    :why(a, b) => "why {letter(a)} {letter(b)}"
    :why_melon(melon) => "why {letter(melon)}"
    :chart => "chart"
    :hint => "hint"
  }
}

// The thumps that a player would add to these by following every hint.
fn thumps_by_hints(pile: Pile, thumps: [Thump]) -> List<Thump> {
  var chart = chart_after(pile.notes, pile.tolerance, thumps.map(t => (t.first, t.second)))
  while stallholder.advise(chart) is :thump((first, second)) {
    sound = model_sound(pile.notes[first], pile.notes[second], pile.tolerance)
    chart.record(Thump { first, second, sound })
  }

  chart.thumps[thumps.size..]
}

// If there are any thumps, the next paragraph has to list their pairs.
fn expect_pairs(edit unread: List<Text>, heading: Str, thumps: [Thump]) {
  if thumps.is_empty() { return }
  var expected = Text(heading)
  for at, thump in thumps {
    expected.add(if at % 20 == 0 { "\n  " } else { " " })
    expected.add(letter(thump.first) + letter(thump.second))
  }

  expect unread.remove(0) == expected
}

// Plays a whole game with arguments that should deal this pile, and has a Reader check all that it
// prints. Returns the phrases that it read.
fn play_and_read(arguments: Str, pile: Pile, moves: [Move], pick: Melon) -> Set<Text> {
  game = run_game(arguments, (moves.map(line_for) + ["pick {letter(pick)}"]).join(", "))
  var reader = Reader(game.rules), unread = copy game.paragraphs
  expect reader.heard.size == pile.notes.size and reader.heard.tolerance == pile.tolerance
  read_commands(talk.help)

  for move in moves {
    match move {
      :thump(a, b) => reader.read_thump(unread.remove(0), a, b)
      :why(a, b) => reader.read_why(unread.remove(0), a, b)
      :why_melon(melon) => reader.read_why_melon(unread.remove(0), melon)
      :chart => reader.read_chart(unread.remove(0), unread.remove(0))
      :hint => reader.read_hint(unread.remove(0))
    }
  }

  expect reader.read_verdict(unread.remove(0), pick) == pile.notes
  expect unread.remove(0)
    .starts_with("The stallholder proves this pile in {stallholder.thumps_needed(pile)} ")
  reader.read_why_melon(unread.remove(0), pick)
  if reader.heard.forces(pick) {
    kept = reader.heard.thinned(heard => heard.forces(pick)).thumps
    dropped = reader.heard.thumps.filter(thump => not kept.has(thump))
    expect_pairs(edit unread, "This proof didn't need:", dropped)
  } else {
    hers = thumps_by_hints(pile, reader.heard.thumps)
    expect_pairs(edit unread, "The stallholder finishes the job:", hers)
    reader.overhear(hers)
    expect reader.heard.forces(pile.middle)
    reader.read_why_melon(unread.remove(0), pile.middle)
  }

  expect unread.is_empty()
  expect game.last_line == "This pile again: {arguments}"
  reader.phrases
}

fn random_pair(edit rng: random.Rng, size: PileSize) -> (Melon, Melon) {
  first = rng.below(size)
  (first, (first + 1 + rng.below(size - 1)) % size)
}

// Thumps pairs at random, and asks some free questions after each.
fn random_moves(size: PileSize, thumps: Int, seed: u64) -> List<Move> {
  var rng = random.new(seed), moves = List<Move>()
  for _ in 0..thumps {
    (first, second) = random_pair(edit rng, size)
    moves.extend([:thump(first, second), :chart, :hint, :why_melon(first)])
    for _ in 0..4 {
      (a, b) = random_pair(edit rng, size)
      moves.push(:why(a, b))
    }
  }

  moves
}

test "every phrase comes up in these games, and follows from the thumps" with scenarios {
  with_game(() => {
    var phrases = Set<Text>()
    for seed in 0..48 {
      (melons, tolerance) = (3 + 2 * (seed % 3), seed % 4)
      arguments = "--melons {melons} --tolerance {tolerance} --seed {seed}"
      pile = deal(melons, tolerance, u64(seed))
      moves = random_moves(melons, seed / 2, u64(seed))
      pick = if seed % 5 == 0 { 0 } else { pile.middle }
      phrases.add_all(play_and_read(arguments, pile, moves, pick))
    }

    expected = """
      higher than, at least as high as, level with, no higher than, lower than, not ranked against,
      at least N above, at most N below, no lower than, look for a melon, no melon differs,
      must have the middle note., is too low., is too high., could be lower, could be higher,
      is lower, is no higher, is higher, is no lower,
      PROVED, LUCKY, WRONG,
      >>, <<, >, <, ~>, ~<, ~+, ~-, >=, <=, =, ~, ., the middle!, too low, too high
      """
    expect phrases == Set.of(expected.split(',').map(phrase => Text(phrase.trim())))
  })
}

type FewThumps = Int where 0 <= it <= 30

test "all that any game prints follows from its thumps" (
  melons: PileSize,
  tolerance: Tolerance,
  seed: u64,
  thumps: FewThumps,
  pick: u8?,
) with scenarios {
  with_game(() => {
    arguments = "--melons {melons} --tolerance {tolerance} --seed {seed}"
    pile = deal(melons, tolerance, seed)
    melon = if pick is some(n) { Int(n) % melons } else { pile.middle }
    _ = play_and_read(arguments, pile, random_moves(melons, thumps, seed), melon)
  })
}

// Notes in up to four bunches, from both ends of the range and between. No seed deals such a pile.
fn bunched_notes(size: PileSize, tolerance: Tolerance, seed: u64) -> List<Int> {
  var rng = random.new(seed), notes = List<Int>()
  bunches = rng.between(1, 4)
  width = rng.between(1, size) * (tolerance + 1)
  for _ in 0..size {
    start = [0, 1_000_000 - width, 500_000, width][rng.below(bunches)]
    notes.push(start + rng.between(0, width))
  }

  notes
}

fn arguments_for(notes: [Int], tolerance: Tolerance) -> Text {
  "--notes {notes.map(note => "{note}").join(",")} --tolerance {tolerance}"
}

test "any list is either played, or refused for the melons that are at fault" with scenarios {
  size = 2 * each(1..=12) + 1
  tolerance = each(0, 1, 3, 1000)
  with_game(() => {
    for seed in 0..20 {
      notes = bunched_notes(size, tolerance, u64(seed))
      run = run_command(arguments_for(notes, tolerance))
      if model_refusal(notes, tolerance) is some(message) {
        expect run == refusal(message)
      } else {
        expect run.exit_code == 0 and run.stderr == ""
      }
    }
  })
}

test "all that a game with --notes prints follows from its thumps" (
  melons: PileSize,
  tolerance: Tolerance,
  seed: u64,
  thumps: FewThumps,
  pick: u8?,
) with scenarios {
  notes = bunched_notes(melons, tolerance, seed)
  arguments = arguments_for(notes, tolerance)
  with_game(() => {
    if model_refusal(notes, tolerance) is some(message) {
      expect run_command(arguments, input: "pick a\n") == refusal(message)
    } else {
      pile = Pile(notes, tolerance) catch flaw { panic("a fair list was refused: {flaw}") }
      melon = if pick is some(n) { Int(n) % melons } else { pile.middle }
      _ = play_and_read(arguments, pile, random_moves(melons, thumps, seed), melon)
    }
  })
}
