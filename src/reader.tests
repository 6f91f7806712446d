// Reads a game's output as a player would, and holds each sentence to what the thumps so far have
// shown. It has its own idea of what the words mean, and a line that it doesn't know fails.
import ./chart { Thump }
import ./ear { Sound }
import ./heard { Heard }
import ./model { model_sound }

pub type Reader {
  pub readonly heard: Heard,
  told: Set<(Int, Int)> = Set(),  // The first melon was said to be higher than the second.
  pub readonly phrases: Set<Text> = Set(),  // These were read, and so were put to the test.
}

pub fn letter(melon: Int) -> Text { "{Char(u8(melon) + 'A')}" }

fn melon_named(word: Str) -> Int {
  expect word.size == 1
  Int(word[0]) - Int('A')
}

// Reads "A, B and C".
fn melons_named(words: Str) -> List<Int> {
  words.replace(" and ", ", ").split_text(", ").map(word => melon_named(word))
}

fn number(word: Str) -> Int { word.to_int() else panic("{word} isn't a number") }

// The text in place of each * in the pattern, or none if it doesn't match.
fn blanks(text: Str, pattern: Str) -> List<Text>? {
  pieces = pattern.split('*').list()
  var rest = try text.strip_prefix(pieces[0]), found = List<Text>()
  for piece in pieces[1..] {
    (blank, after) = if piece.is_empty() { (rest, some("")) } else { rest.cut_text(piece) }
    found.push(blank)
    rest = try after
  }

  if rest.is_empty() { found } else { none }
}

// The size and the tolerance come from the welcome alone.
pub fn Reader.new(welcome: Str) -> Reader {
  lines = welcome.lines()
  some([size, last]) = blanks(
    lines[0],
    "There are * melons, A to *. The best is the one with the middle note.",
  ) else panic("can't read {lines[0]}")
  expect melon_named(last) == number(size) - 1

  some([ear]) = blanks(lines[1], "Notes are whole numbers, and * too close to call.")
    else panic("can't read {lines[1]}")
  tolerance = match blanks(ear, "a gap of * or less is") {
    some([gap]) => number(gap)
    _ if ear == "only equal notes are" => 0
    else => panic("can't read {ear}")
  }

  Reader { heard: Heard(number(size), tolerance, []) }
}

fn read_sound(sentence: Str, first: Int, second: Int) -> Sound {
  (a, b) = (letter(first), letter(second))
  if sentence == "Tink, tonk. {a} is higher than {b}." { return :higher }
  if sentence == "Tonk, tink. {a} is lower than {b}." { return :lower }
  expect sentence == "Tunk, tunk. {a} and {b} are too close to call."
  :too_close
}

// The words have to follow from the thumps, and say all that follows about which is higher.
fn Reader.read_ranking(edit self, a: Int, words: Str, b: Int) {
  @phrases.add(words)
  known =
    (@heard.shows(a, b, 1), @heard.shows(a, b, 0), @heard.shows(b, a, 0), @heard.shows(b, a, 1))
  expect known == match words {
    "higher than" => (true, true, false, false)
    "at least as high as" => (false, true, false, false)
    "level with" => (false, true, true, false)
    "no higher than" => (false, false, true, false)
    "lower than" => (false, false, true, true)
    "not ranked against" => (false, false, false, false)
    else => panic("can't read {words}")
  }
}

// Reads "So A and B are higher than C."
fn Reader.read_deduction(edit self, sentence: Str) {
  for words in ["higher than", "at least as high as", "level with"] {
    some([subjects, objects]) =
      blanks(sentence.replace(" are ", " is "), "So * is {words} *.") else continue
    for a in melons_named(subjects) {
      for b in melons_named(objects) {
        @read_ranking(a, words, b)
        if words == "higher than" { @told.add((a, b)) }
      }
    }

    return
  }

  panic("can't read {sentence}")
}

pub fn Reader.read_thump(edit self, reply: Str, first: Int, second: Int) {
  before = @heard
  if before.thumps.any(thump => thump.is_of(first, second)) {
    sentence =
      reply.strip_suffix(" You'd heard that, so it's free.") else panic("can't read {reply}")
    expect before.sound(first, second) == read_sound(sentence, first, second)
    return
  }

  lines = reply.split_text("\n  ").list()
  sentence =
    lines[0].strip_prefix("Thump {before.thumps.size + 1}: ") else panic("can't read {reply}")
  sound = read_sound(sentence, first, second)
  @heard = Heard(before.size, before.tolerance, before.thumps + [Thump { first, second, sound }])
  if sound is :higher { @told.add((first, second)) }
  if sound is :lower { @told.add((second, first)) }

  for line in lines[1..] {
    if line == "The chart could have told you that." {
      expect before.sound(first, second) == sound
    } else if blanks(line, "That settles it: * must have the middle note.") is some([melon]) {
      expect @heard.forces(melon_named(melon))
    } else if blanks(line, "Still in the running: *.") is some([melons]) {
      expect melons_named(melons) == @heard.melons().filter(melon => not @heard.rules_out(melon))
      expect not @heard.melons().any(melon => @heard.forces(melon))
    } else {
      @read_deduction(line)
    }
  }

  // The player has been told of every melon that is known to be higher than another.
  expect @told.size == @heard.melons().sum(melon => @heard.count_lower(melon))
}

// "The note of `high` minus the note of `low` is at least `gap`."
data Bound { high: Int, low: Int, gap: Int }

fn Reader.read_bound(edit self, words: Str) -> Bound {
  if blanks(words, "* is at least * above *") is some([high, gap, low]) {
    @phrases.add("at least N above")
    return Bound { high: melon_named(high), low: melon_named(low), gap: number(gap) }
  }

  if blanks(words, "* is at most * below *") is some([high, gap, low]) {
    @phrases.add("at most N below")
    return Bound { high: melon_named(high), low: melon_named(low), gap: -number(gap) }
  }

  some([high, low]) = blanks(words, "* is no lower than *") else panic("can't read {words}")
  @phrases.add("no lower than")
  Bound { high: melon_named(high), low: melon_named(low), gap: 0 }
}

// Reads a chain of thumps from the front of `lines`, which has to show at least the goal.
fn Reader.read_argument(edit self, edit lines: List<Text>, goal: Bound) {
  var so_far = Bound { high: goal.high, low: goal.high, gap: 0 }, links = 0
  while so_far.low != goal.low {
    line = lines.remove(0)
    some([count, words]) = blanks(line, "By thump *, *.") else panic("can't read {line}")
    link = @read_bound(words)
    by_that_thump = Heard(@heard.size, @heard.tolerance, [@heard.thumps[number(count) - 1]])
    expect link.high == so_far.low and by_that_thump.shows(link.high, link.low, link.gap)
    so_far = Bound { high: goal.high, low: link.low, gap: so_far.gap + link.gap }
    links += 1
  }

  expect so_far.gap >= goal.gap
  if links > 1 {
    line = lines.remove(0)
    some([words]) = blanks(line, "So *.") else panic("can't read {line}")
    expect @read_bound(words) == so_far
  }
}

pub fn Reader.read_why(edit self, reply: Str, a: Int, b: Int) {
  var lines = reply.split_text("\n  ").map(line => Text(line))
  heading = lines.remove(0)
  some([words, advice]) =
    blanks(heading, "{letter(a)} is * {letter(b)}.*") else panic("can't read {heading}")
  @read_ranking(a, words, b)

  if words != "not ranked against" {
    expect advice == ""
  } else if advice == " You haven't thumped that pair." {
    expect @heard.sound(a, b) is none
  } else if advice == " They sound alike, so look for a melon that differs from just one." {
    @phrases.add("look for a melon")
    expect @heard.sound(a, b) == :too_close and @heard.could_differ_from_just_one(a, b)
  } else {
    @phrases.add("no melon differs")
    expect advice == " They sound alike, and no melon differs from just one."
    expect lines.remove(0) == "No thump can show that either is higher."
    expect @heard.sound(a, b) == :too_close and not @heard.could_differ_from_just_one(a, b)
  }

  for (high, low) in [(a, b), (b, a)] {
    if @heard.shows(high, low, 0) {
      @read_argument(edit lines, Bound { high, low, gap: Int(@heard.shows(high, low, 1)) })
    }
  }

  expect lines.is_empty()
}

// Reads "C ~ D >> A", which has to show the goal by just the thumps that thinning leaves.
fn read_chain(kept: Heard, chain: Str, goal: Bound) {
  words = chain.split(' ').list()
  var at = melon_named(words[0]), gap = 0, used = List<Thump>()
  expect at == goal.high
  for step in words[1..].chunks(2) {
    next = melon_named(step[1])
    thump = kept.thumps.first_where(t => t.is_of(at, next)) else panic("{chain} wasn't all heard")
    sound = Heard(kept.size, kept.tolerance, [thump]).sound(at, next)
    expect (step[0] == ">>" and sound == :higher) or (step[0] == "~" and sound == :too_close)
    gap += if step[0] == ">>" { kept.tolerance + 1 } else { -kept.tolerance }
    used.push(thump)
    at = next
  }

  expect at == goal.low and gap >= goal.gap
  left = kept.thinned(heard => heard.shows(goal.high, goal.low, goal.gap)).thumps
  expect used.size == left.size and left.all(thump => used.has(thump))
}

// Reads "A is lower: C ~ D >> A", which has to say all that the kept thumps show of that pair.
// Returns the melon that it's about.
fn Reader.read_chain_line(edit self, kept: Heard, line: Str, melon: Int) -> Int {
  some([subject, words, chain]) = blanks(line, "* is *: *") else panic("can't read {line}")
  @phrases.add("is {words}")
  other = melon_named(subject)
  goal = match words {
    "lower" => Bound { high: melon, low: other, gap: 1 }
    "no higher" => Bound { high: melon, low: other, gap: 0 }
    "higher" => Bound { high: other, low: melon, gap: 1 }
    "no lower" => Bound { high: other, low: melon, gap: 0 }
    else => panic("can't read {line}")
  }

  expect kept.shows(goal.high, goal.low, 1) == (goal.gap == 1)
  read_chain(kept, chain, goal)
  other
}

fn Reader.read_doubts(edit self, lines: [Str], melon: Int) {
  expect not @heard.forces(melon) and not @heard.rules_out(melon)
  sides = [
    ("lower", @heard.melons().filter(other => not @heard.shows(melon, other, 0))),
    ("higher", @heard.melons().filter(other => not @heard.shows(other, melon, 0))),
  ].filter(((_, others)) => 2 * others.size > @heard.size)
  expect lines.size == sides.size and not lines.is_empty()
  for at, (words, others) in sides {
    @phrases.add("could be {words}")
    some([names]) = blanks(lines[at], "{letter(melon)} could be {words} than *.")
      else panic("can't read {lines[at]}")
    expect melons_named(names) == others
  }
}

fn first_line_follows(heard: Heard, line: Str, melon: Int) -> Bool {
  match line.trim_prefix(letter(melon)) {
    " must have the middle note." => heard.forces(melon)
    " is too low." => 2 * heard.count_higher(melon) > heard.size
    " is too high." => 2 * heard.count_lower(melon) > heard.size
    else => panic("can't read {line}")
  }
}

pub fn Reader.read_why_melon(edit self, reply: Str, melon: Int) {
  lines = reply.split_text("\n  ").list()
  if lines[0] == "Your thumps don't settle {letter(melon)}." {
    @read_doubts(lines[1..], melon)
    return
  }

  @phrases.add(lines[0][2..])
  expect first_line_follows(@heard, lines[0], melon)
  kept = @heard.thinned(heard => first_line_follows(heard, lines[0], melon))
  expect lines.last() == "That takes {kept.thumps.size} of the {@heard.thumps.size} thumps."

  listed = lines[1..lines.size - 1].map(line => @read_chain_line(kept, line, melon))
  others = kept.melons().filter(other => other != melon)
  expect listed
    == if lines[0].ends_with("low.") {
      others.filter(other => kept.shows(other, melon, 1))
    } else if lines[0].ends_with("high.") {
      others.filter(other => kept.shows(melon, other, 1))
    } else {
      others.sorted_by(other => kept.shows(other, melon, 0))
    }
}

// What a mark in the grid says of the row's melon beside the column's: their ranking, the sound
// that they must make if it names one, and its entry in the key.
fn mark_meaning(symbol: Str) -> (Str, Sound?, Str) {
  match symbol {
    ">>" => ("higher than", :higher, "sounds higher")
    "<<" => ("lower than", :lower, "sounds lower")
    ">" => ("higher than", none, "is higher, but may sound alike")
    "<" => ("lower than", none, "is lower, but may sound alike")
    "~>" => ("higher than", :too_close, "sounds alike, but is higher")
    "~<" => ("lower than", :too_close, "sounds alike, but is lower")
    "~+" => ("at least as high as", :too_close, "sounds alike, and is at least as high")
    "~-" => ("no higher than", :too_close, "sounds alike, and is no higher")
    ">=" => ("at least as high as", none, "is at least as high")
    "<=" => ("no higher than", none, "is no higher")
    "=" => ("level with", :too_close, "has the same note")
    "~" => ("not ranked against", :too_close, "sounds alike, and isn't ranked")
    "." => ("not ranked against", none, "isn't ranked")
    else => panic("can't read {symbol}")
  }
}

// Returns the row's marks.
fn Reader.read_row(edit self, line: Str, row: Int) -> List<Text> {
  size = @heard.size
  words = line.words().list()
  expect words[0] == letter(row) and words[row + 1] == "\\"

  var marks = List<Text>()
  for column, symbol in words[1..=size] {
    if column == row { continue }
    (ranking, sound, _) = mark_meaning(symbol)
    @read_ranking(row, ranking, column)
    expect @heard.sound(row, column) == sound
    marks.push(symbol)
  }

  (lower, higher) = (number(words[size + 1]), number(words[size + 2]))
  expect lower == @heard.count_lower(row) and higher == @heard.count_higher(row)

  standing = words[size + 3..].join(" ")
  @phrases.extend(marks)
  if standing != "" { @phrases.add(standing) }
  match standing {
    "the middle!" => expect @heard.forces(row)
    "too low" => expect 2 * higher > size
    "too high" => expect 2 * lower > size
    else => expect standing == "" and not @heard.forces(row) and not @heard.rules_out(row)
  }

  marks
}

pub fn Reader.read_chart(edit self, grid: Str, key: Str) {
  rows = grid.lines()
  expect rows.size == @heard.size + 1
  expect rows[0].words().list().join(" ") == "{@heard.melons().map(letter).join(" ")} lower higher"

  var marks = Set<Text>()
  for row, line in rows[1..] { marks.extend(@read_row(line, row)) }

  entries = key.lines().map(line => line.words().list().join(" "))
  half = (@heard.size - 1) / 2
  expect entries[0] == "The middle melon has at most {half} lower and at most {half} higher."
  expect entries[1] == "Beside a column's melon, the row's:"
  expect entries[2..].sorted() == marks.map(symbol => "{symbol} {mark_meaning(symbol).2}").sorted()
}

pub fn Reader.read_hint(self, reply: Str) {
  if blanks(reply, `"You've heard enough. Pick *," says the stallholder.`) is some([melon]) {
    expect @heard.forces(melon_named(melon))
    return
  }

  some([a, b]) =
    blanks(reply, `"I'd try * and *," says the stallholder.`) else panic("can't read {reply}")
  expect @heard.sound(melon_named(a), melon_named(b)) is none
  expect not @heard.melons().any(melon => @heard.forces(melon))
}

// Reads notes from low to high, with the pick in brackets. They have to explain every thump, by the
// tolerance that was announced.
fn Reader.read_notes(self, lineup: Str, pick: Int) -> List<Int> {
  words = lineup.replace("[", "").replace("]", "").words().map(word => Text(word))
  entries = words.chunks(2).map(entry => (melon_named(entry[0]), number(entry[1])))
  expect entries.map(entry => entry.1).is_sorted()
  expect entries.map(entry => entry.0).sorted() == @heard.melons()

  notes = entries.sorted().map(entry => entry.1)
  expect lineup.count("[") == 1 and lineup.contains("[{letter(pick)} {notes[pick]}]")
  for thump in @heard.thumps {
    expect model_sound(notes[thump.first], notes[thump.second], @heard.tolerance) == thump.sound
  }

  notes
}

fn middle_note(notes: [Int]) -> Int { notes.sorted()[notes.size / 2] }

// Notes that are held against a pick have to make it wrong. They needn't be a pile that could be
// dealt, so they have to come with the reason that they count.
fn Reader.read_other_notes(self, text: Str, pick: Int) {
  (lineup, reason) = text.cut_last('\n')
  expect reason == "Only your thumps count toward a proof, even if that pile would never be dealt."

  notes = @read_notes(lineup, pick)
  expect notes[pick] != middle_note(notes)
}

// Returns the notes that were revealed.
pub fn Reader.read_verdict(edit self, reply: Str, pick: Int) -> List<Int> {
  some([grade, lineups]) =
    blanks(reply, "*\nFrom low to high, the notes were:\n*") else panic("can't read {reply}")
  (real, imagined) = lineups.cut_text("\nFor all you heard, they could have been:\n")
  notes = @read_notes(real, pick)
  middle = notes.find(middle_note(notes)) else panic("there's no middle note")
  expect notes.count(note => note == notes[middle]) == 1

  thumps = @heard.thumps.size.with_noun("thump", "thumps")
  @phrases.add(grade.cut(' ').0)
  if pick != middle {
    expect grade
      == "WRONG after {thumps}. The middle melon was {letter(middle)}, not {letter(pick)}."
  } else if @heard.forces(pick) {
    expect grade == "PROVED in {thumps}. The middle melon had to be {letter(pick)}."
  } else {
    expect grade
      == "LUCKY after {thumps}. {letter(pick)} is the middle melon, but you hadn't proved it."
    @read_other_notes(imagined else panic("there are no other notes"), pick)
  }

  expect (imagined is not none) == grade.starts_with("LUCKY")
  notes
}

// Counts the stallholder's thumps after the player's.
pub fn Reader.overhear(edit self, thumps: [Thump]) {
  @heard = Heard(@heard.size, @heard.tolerance, @heard.thumps + thumps)
}
