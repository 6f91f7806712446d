// What the program says to the player while the game goes on.
import ./chart { Chart, Rank, Thump, is_ranked }
import ./command { Mistake }
import ./names { list_names, name }
import ./pile { Melon }
import ./stallholder { Advice }

pub const help = """
    A B       thump two melons (AB will do)
    chart     show every ranking and sound that follows (or just press Enter)
    why A B   show the thumps that rank two melons
    why A     show why a melon is out, or must be the middle one
    hint      ask the stallholder what she'd do next
    pick A    choose the middle melon, and end the game
    help      show these commands
    quit      leave without a melon
  """

pub fn welcome(chart: Chart) -> Text {
  ear = if chart.tolerance == 0 {
    "only equal notes are too close to call"
  } else {
    "a gap of {chart.tolerance} or less is too close to call"
  }

  """
    THUMP FOR THE MIDDLE MELON

    There are {chart.size} melons, A to {name(chart.size - 1)}. The best is the one with the middle note.
    Notes are whole numbers, and {ear}.
    Two melons that sound alike can be ranked by a third that differs from just one.
    Anyone can guess. Can you prove your pick, in fewer thumps than the stallholder?

    {help}
    """
}

pub fn mistake(mistake: Mistake, size: Int) -> Text {
  match mistake {
    :not_understood => "Type two letters to thump, as in A B, or help for the other commands."
    :no_such_melon(melon) => "There's no melon {name(melon)}. They go from A to {name(size - 1)}."
    :same_melon => "That takes two different melons."
  }
}

fn heard(thump: Thump) -> Text {
  (first, second) = (name(thump.first), name(thump.second))
  match thump.sound {
    :higher => "Tink, tonk. {first} is higher than {second}."
    :lower => "Tonk, tink. {first} is lower than {second}."
    :too_close => "Tunk, tunk. {first} and {second} are too close to call."
  }
}

pub fn heard_again(thump: Thump) -> Text { "{heard(thump)} You'd heard that, so it's free." }

pub table rank_words(rank: Rank) -> Str {
  :above    => "higher than"
  :below    => "lower than"
  :level    => "level with"
  :at_least => "at least as high as"
  :at_most  => "no higher than"
  :unknown  => "not ranked against"
}

// What a player takes the words to say of two notes.
spec fn words_are_true(first: Int, words: Str, second: Int) -> Bool {
  match words {
    "higher than" => first > second
    "lower than" => first < second
    "level with" => first == second
    "at least as high as" => first >= second
    "no higher than" => first <= second
    else => words == "not ranked against"
  }
}

pub proof fn words_say_just_the_rank(first: Int, rank: Rank, second: Int) {
  claim words_are_true(first, rank_words(rank), second) == is_ranked(first, second, rank)
}

// The rankings that a thump added to the chart, apart from one that the player just heard. Melons
// that have the same news share a sentence.
fn deductions(before: Chart, after: Chart, thump: Thump) -> List<Text> {
  var subjects = Map<(Rank, List<Melon>), List<Melon>>()
  for a in after.melons() {
    for rank in [Rank.above, :at_least, :level] {
      others = after.melons().filter(b => {
        is_new = after.rank(a, b) == rank and before.rank(a, b) != rank
        was_heard = thump.sound is not :too_close and thump.is_of(a, b)
        is_mirror_image = rank is :level and b < a
        is_new and not was_heard and not is_mirror_image
      })

      if not others.is_empty() { subjects.get_or_insert((rank, others), []).push(a) }
    }
  }

  subjects.map(((rank, others), melons) => {
    verb = if melons.size == 1 { "is" } else { "are" }
    "So {list_names(melons)} {verb} {rank_words(rank)} {list_names(others)}."
  })
}

fn race(chart: Chart) -> Text {
  if chart.melons().first_where(melon => chart.standing(melon) is :middle) is some(melon) {
    return "That settles it: {name(melon)} must have the middle note."
  }

  "Still in the running: {list_names(chart.melons().filter(melon => chart.standing(melon) is :possible))}."
}

// What was heard at a new thump, and how that changed the chart.
pub fn news(before: Chart, after: Chart, thump: Thump) -> Text {
  var lines = deductions(before, after, thump)
  if before.known_sound(thump.first, thump.second) is not none {
    lines.push("The chart could have told you that.")
  }

  if race(after) != race(before) { lines.push(race(after)) }
  "Thump {after.thumps.size}: {heard(thump)}" + lines.map(line => "\n  {line}").join("")
}

pub fn hint(advice: Advice) -> Text {
  match advice {
    :thump((first, second)) => "\"I'd try {name(first)} and {name(second)},\" says the stallholder."
    :pick(melon) => "\"You've heard enough. Pick {name(melon)},\" says the stallholder."
  }
}
