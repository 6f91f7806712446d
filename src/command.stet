// The lines that a player can type.
import ./names { melon_named }
import ./pile { Melon, Pair }

pub type Command =
  | thump(Pair)
  | why(Pair)
  | why_melon(Melon)
  | pick(Melon)
  | chart
  | hint
  | help
  | quit

pub type Mistake = not_understood | no_such_melon(Melon) | same_melon

fn parse_melon(word: Str, size: Int) -> Melon {
  melon = melon_named(word) else fail Mistake.not_understood
  if melon >= size { fail Mistake.no_such_melon(melon) }
  melon
}

// Reads "a b" or "ab".
fn parse_pair(words: [Str], size: Int) -> Pair {
  (first, second) = match words {
    [a, b] => (parse_melon(a, size), parse_melon(b, size))
    [both] if both.size == 2 and both.is_ascii() => {
      (parse_melon(both[..1], size), parse_melon(both[1..], size))
    }
    else => fail Mistake.not_understood
  }

  if first == second { fail Mistake.same_melon }
  (first, second)
}

// Reads a line for a pile of this size. Case and extra spaces don't matter.
pub fn parse(line: [u8], size: Int) -> Command {
  claim if succeeds and result is :thump((a, b)) | :why((a, b)) {
    0 <= a < size and 0 <= b < size and a != b
  }

  claim if succeeds and result is :pick(melon) | :why_melon(melon) { 0 <= melon < size }

  text = (line.utf8() else fail Mistake.not_understood).lower_ascii()
  words = text.words().list()
  match words {
    [] | ["chart"] => :chart
    ["help" | "?"] => :help
    ["hint"] => :hint
    ["quit"] => :quit
    ["pick", word] => :pick(parse_melon(word, size))
    ["why", word] if word.size == 1 => :why_melon(parse_melon(word, size))
    ["why", ..] => :why(parse_pair(words[1..], size))
    ["thump", ..] => :thump(parse_pair(words[1..], size))
    else => :thump(parse_pair(words, size))
  }
}

test "a thump can be typed in several ways" {
  expect parse(each("a c", "AC", "thump a c", " Thump \t aC "), 3) == :thump((0, 2))
}

test "a line that isn't a command is refused, and so a pick is never guessed at" {
  line = each("a", "abc", "a b c", "1 2", "é", "pick", "pick ab", "pick a b", "thump", "quit now")
  expect parse(line, 3) fails :not_understood
}

test "why refuses a bad letter as pick does" {
  verb = each("pick", "why")
  expect parse("{verb} d", 3) fails :no_such_melon(3)
  expect parse("{verb} {each("", "1", "é", "abc")}", 3) fails :not_understood
}

expect parse(" ", 3) == :chart
expect parse("why c a", 3) == :why((2, 0))
expect parse("why ca", 3) == :why((2, 0))
expect parse("WHY  C", 3) == :why_melon(2)
expect parse("PICK c", 3) == :pick(2)
expect parse("pick d", 3) fails :no_such_melon(3)
expect parse("a z", 25) fails :no_such_melon(25)
expect parse("b B", 3) fails :same_melon
expect parse([0xff, 'a'], 3) fails :not_understood
