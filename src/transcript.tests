// Runs a game, and cuts up what it prints. A test calls these inside `with_game`.
import server/scenarios { run_command }
import ./talk

// The notes of this pile are A 112, B 115 and C 110.
pub const three_melons = "--melons 3 --seed 1"

pub data Transcript {
  typed: List<Text>,
  rules: Text,             // The welcome's paragraph that gives the size and the tolerance.
  paragraphs: List<Text>,  // All that comes between the welcome and the last line.
  last_line: Text,
}

// Types these lines, which have commas between them, and then ends the input. The game has to go
// without an error, and if it was given a seed, its last line has to say how to deal it again.
pub fn run_game(arguments: Str, lines: Str) -> Transcript {
  typed = lines.split_text(", ").map(line => Text(line))
  run = run_command(arguments, input: typed.join("\n"))
  expect run.exit_code == 0 and run.stderr == ""

  printed = run.stdout.strip_suffix("\n") else panic("the last line wasn't ended")
  all = printed.split_text("\n\n").map(paragraph => Text(paragraph))
  [title, rules, commands, .., last_line] = all else panic("the output ended early")
  expect title == "THUMP FOR THE MIDDLE MELON" and commands == talk.help

  if value_of("--seed", arguments) is some(seed) {
    melons = value_of("--melons", arguments) else "7"
    tolerance = value_of("--tolerance", arguments) else "3"
    expect last_line == "This pile again: --melons {melons} --tolerance {tolerance} --seed {seed}"
  }

  Transcript { typed, rules, paragraphs: all[3..all.size - 1], last_line }
}

fn value_of(option: Str, arguments: Str) -> Text? {
  words = arguments.words().list()
  words[(try words.find(option)) + 1]
}

// All that's printed between the welcome and the last line.
pub fn Transcript.text(self) -> Text { @paragraphs.join("\n\n") }

// The reply to each `why`. The game mustn't ask for the chart, whose reply is two paragraphs.
pub fn Transcript.answers_to_why(self) -> List<Text> {
  var answers = List<Text>()
  for at, line in @typed {
    if line.lower_ascii().starts_with("why") { answers.push(@paragraphs[at]) }
  }

  answers
}

// What's printed from the stallholder's count up to the last line.
pub fn Transcript.after_the_verdict(self) -> Text {
  at = @paragraphs.find_where(paragraph => paragraph.starts_with("The stallholder proves"))
    else panic("there was no count")
  @paragraphs[at..].join("\n\n")
}
