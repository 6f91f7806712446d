// Generated games, in which all that's printed is held to the models.
import random
import server/scenarios { run_command }
import ./chart { Thump }
import ./ear { Tolerance }
import ./main { with_game }
import ./model { UpTo, chart_after, model_refusal, model_sound }
import ./pile { Melon, Pile, PileSize, deal }
import ./reader { Reader, letter }
import ./stallholder
import ./play_bad_options { refusal }
import ./transcript { run_game }

with scenarios

type Move = thump(Melon, Melon) | why(Melon, Melon) | why_melon(Melon) | chart | hint

fn line_for(move: Move) -> Text {
  match move {
    :thump(a, b) => "{letter(a)} {letter(b)}"
    :why(a, b) => "why {letter(a)} {letter(b)}"
    :why_melon(melon) => "why {letter(melon)}"
    :chart => "chart"
    :hint => "hint"
  }
}

// The thumps that a player would add to these by following every hint.
fn thumps_by_hints(pile: Pile, thumps: [Thump]) -> List<Thump> {
  var chart = chart_after(pile.notes, pile.tolerance, thumps.map(t => (t.first, t.second)))
  while stallholder.advise(chart) is :thump((first, second)) {
    sound = model_sound(pile.notes[first], pile.notes[second], pile.tolerance)
    chart.record(Thump { first, second, sound })
  }

  chart.thumps[thumps.size..]
}

// If there are any thumps, the next paragraph has to list their pairs.
fn expect_pairs(edit unread: List<Text>, heading: Str, thumps: [Thump]) {
  if thumps.is_empty() { return }
  var expected = Text(heading)
  for at, thump in thumps {
    expected.add(if at % 20 == 0 { "\n  " } else { " " })
    expected.add(letter(thump.first) + letter(thump.second))
  }

  expect unread.remove(0) == expected
}

// Plays a whole game with arguments that should deal this pile, and has a Reader check all that it
// prints. Returns the phrases that it read.
fn play_and_read(arguments: Str, pile: Pile, moves: [Move], pick: Melon) -> Set<Text> {
  game = run_game(arguments, (moves.map(line_for) + ["pick {letter(pick)}"]).join(", "))
  var reader = Reader(game.rules), unread = copy game.paragraphs
  expect reader.heard.size == pile.notes.size and reader.heard.tolerance == pile.tolerance

  for move in moves {
    match move {
      :thump(a, b) => reader.read_thump(unread.remove(0), a, b)
      :why(a, b) => reader.read_why(unread.remove(0), a, b)
      :why_melon(melon) => reader.read_why_melon(unread.remove(0), melon)
      :chart => reader.read_chart(unread.remove(0), unread.remove(0))
      :hint => reader.read_hint(unread.remove(0))
    }
  }

  expect reader.read_verdict(unread.remove(0), pick) == pile.notes
  expect unread.remove(0)
    .starts_with("The stallholder proves this pile in {stallholder.thumps_needed(pile)} ")
  reader.read_why_melon(unread.remove(0), pick)
  if reader.heard.forces(pick) {
    kept = reader.heard.thinned(heard => heard.forces(pick)).thumps
    dropped = reader.heard.thumps.filter(thump => not kept.has(thump))
    expect_pairs(edit unread, "This proof didn't need:", dropped)
  } else {
    hers = thumps_by_hints(pile, reader.heard.thumps)
    expect_pairs(edit unread, "The stallholder finishes the job:", hers)
    reader.overhear(hers)
    expect reader.heard.forces(pile.middle)
    reader.read_why_melon(unread.remove(0), pile.middle)
  }

  expect unread.is_empty()
  expect game.last_line == "This pile again: {arguments}"
  reader.phrases
}

fn random_pair(edit rng: random.Rng, size: PileSize) -> (Melon, Melon) {
  first = rng.below(size)
  (first, (first + 1 + rng.below(size - 1)) % size)
}

// Thumps pairs at random, and asks some free questions after each.
fn random_moves(size: PileSize, thumps: Int, seed: u64) -> List<Move> {
  var rng = random.new(seed), moves = List<Move>()
  for _ in 0..thumps {
    (first, second) = random_pair(edit rng, size)
    moves.extend([:thump(first, second), :chart, :hint, :why_melon(first)])
    for _ in 0..4 {
      (a, b) = random_pair(edit rng, size)
      moves.push(:why(a, b))
    }
  }

  moves
}

test "every phrase comes up in these games, and follows from the thumps" {
  with_game(() => {
    var phrases = Set<Text>()
    for seed in 0..48 {
      (melons, tolerance) = (3 + 2 * (seed % 3), seed % 4)
      arguments = "--melons {melons} --tolerance {tolerance} --seed {seed}"
      pile = deal(melons, tolerance, u64(seed))
      moves = random_moves(melons, seed / 2, u64(seed))
      pick = if seed % 5 == 0 { 0 } else { pile.middle }
      phrases.add_all(play_and_read(arguments, pile, moves, pick))
    }

    expected = """
      higher than, at least as high as, level with, no higher than, lower than, not ranked against,
      at least N above, at most N below, no lower than, look for a melon, no melon differs,
      must have the middle note., is too low., is too high., could be lower, could be higher,
      is lower, is no higher, is higher, is no lower,
      PROVED, LUCKY, WRONG,
      >>, <<, >, <, ~>, ~<, ~+, ~-, >=, <=, =, ~, ., the middle!, too low, too high
      """
    expect phrases == Set.of(expected.split(',').map(phrase => Text(phrase.trim())))
  })
}

test "all that any game prints follows from its thumps" (
  melons: PileSize,
  tolerance: Tolerance,
  seed: u64,
  thumps: UpTo<30>,
  pick: u8?,
) {
  with_game(() => {
    arguments = "--melons {melons} --tolerance {tolerance} --seed {seed}"
    pile = deal(melons, tolerance, seed)
    melon = if pick is some(n) { Int(n) % melons } else { pile.middle }
    _ = play_and_read(arguments, pile, random_moves(melons, thumps, seed), melon)
  })
}

// Notes in up to four bunches, from both ends of the range and between. No seed deals such a pile.
fn bunched_notes(size: PileSize, tolerance: Tolerance, seed: u64) -> List<Int> {
  var rng = random.new(seed), notes = List<Int>()
  bunches = rng.between(1, 4)
  width = rng.between(1, size) * (tolerance + 1)
  for _ in 0..size {
    start = [0, 1_000_000 - width, 500_000, width][rng.below(bunches)]
    notes.push(start + rng.between(0, width))
  }

  notes
}

fn arguments_for(notes: [Int], tolerance: Tolerance) -> Text {
  "--notes {notes.map(note => "{note}").join(",")} --tolerance {tolerance}"
}

test "any list is either played, or refused for the melons that are at fault" {
  size = 2 * each(1..=12) + 1
  tolerance = each(0, 1, 3, 1000)
  with_game(() => {
    for seed in 0..20 {
      notes = bunched_notes(size, tolerance, u64(seed))
      run = run_command(arguments_for(notes, tolerance))
      if model_refusal(notes, tolerance) is some(message) {
        expect run == refusal(message)
      } else {
        expect run.exit_code == 0 and run.stderr == ""
      }
    }
  })
}

test "all that a game with --notes prints follows from its thumps" (
  melons: PileSize,
  tolerance: Tolerance,
  seed: u64,
  thumps: UpTo<30>,
  pick: u8?,
) {
  notes = bunched_notes(melons, tolerance, seed)
  arguments = arguments_for(notes, tolerance)
  with_game(() => {
    if model_refusal(notes, tolerance) is some(message) {
      expect run_command(arguments, input: "pick a\n") == refusal(message)
    } else {
      pile = Pile(notes, tolerance) catch flaw { panic("a fair list was refused: {flaw}") }
      melon = if pick is some(n) { Int(n) % melons } else { pile.middle }
      _ = play_and_read(arguments, pile, random_moves(melons, thumps, seed), melon)
    }
  })
}
