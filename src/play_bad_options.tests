// Command lines that are refused, what the message says, and the --help that it points to.
import server/scenarios { CommandResult, run_command }
import ./main { with_game }
import ./setup { usual_size }

with scenarios

test "options out of range are refused" {
  arguments = each(
    "--melons 1",
    "--melons 8",
    "--melons 27",
    "--tolerance -1",
    "--tolerance 1.5",
    "--tolerance 1001",
    "--seed x",
  )
  with_game(() => {
    run = run_command(arguments)
    expect run.exit_code == 2 and run.stdout == ""
  })
}

test "a bad size is told what the sizes are" {
  with_game(() => {
    run = run_command("--melons 8", input: "quit\n")
    expect run.exit_code == 2 and run.stdout == ""
    expect run.stderr.contains("must be an odd number from 3 to 25")
  })
}

test "notes can't go with a size or a seed, even the usual size" {
  arguments = each(
    "--notes 10,20,30 --melons 3",
    "--melons 7 --notes 10,20,30,40,50,60,70",
    "--notes 10,20,30 --seed 0",
    "--melons 4 --notes 10,20,30,40",
    "--notes=10,20,30 --seed=x",
  )
  with_game(() => {
    expect run_command(arguments, input: "quit\n") == CommandResult {
      exit_code: 2,
      stderr: "thump: --notes can't go with --melons or --seed (see --help)\n",
    }
  })
}

test "a list that the shell has split at its spaces is a bad list too" {
  arguments = each("--notes 10, 20, 30", "--notes 10 20 30", "--notes=10,20,30 ,40,50")
  with_game(() => {
    expect run_command(arguments, input: "quit\n") == CommandResult {
      exit_code: 2,
      stderr: "thump: --notes takes just one list, with commas and no spaces (see --help)\n",
    }
  })
}

test "--notes isn't blamed for other mistakes" {
  arguments = each("10 20 30", "--melons 4", "--notes 10,20,30 --tolerance 1001")
  with_game(() => {
    run = run_command(arguments)
    expect run.exit_code == 2 and not run.stderr.contains("--notes")
  })
}

pub fn refusal(message: Str) -> CommandResult {
  CommandResult { exit_code: 2, stderr: "thump: --notes: {message} (see --help)\n" }
}

test "a bad list is a bad option, and the message says what's wrong" {
  not_a_note = "must be a whole number from 0 to 1000000, in digits alone"
  (arguments, message) = each<(Text, Text)>(
    ("--notes 10,20,30,40", "must be an odd number of notes from 3 to 25, not 4"),
    ("--notes 10,20,1000001", "note 3 {not_a_note}"),
    ("--notes -10,20,30", "note 1 {not_a_note}"),
    ("--notes=", "note 1 {not_a_note}"),
    // These are reported before the shared note.
    ("--notes 9,9,9,9", "must be an odd number of notes from 3 to 25, not 4"),
    ("--notes 9,9,x", "note 3 {not_a_note}"),
  )
  with_game(() => {
    expect run_command(arguments, input: "quit\n") == refusal(message)
  })
}

test "a refusal names the first two melons that share the middle note" {
  (notes, melons) = each(
    ("5,9,9", "B and C"),
    ("5,5,5", "A and B"),
    ("8,20,7,1,7,7,0", "C and E"),  // At a tolerance of 3, A can't be told from them either.
    ("0,0,9,20,9", "C and E"),      // A and B share a note too, but not the middle one.
  )
  arguments = "--notes {notes}{each("", " --tolerance 0", " --tolerance 1000")}"
  with_game(() => {
    expect run_command(arguments, input: "quit\n")
      == refusal("{melons} share the middle note, so no tolerance can tell them apart")
  })
}

test "or else it names the middle melon, and the first that it can't be told from" {
  (notes, middle, other, tolerance) = each(
    ("10,11,12", "B", "A", 3),
    ("10,11,12 --tolerance 2", "B", "A", 2),
    ("9,30,12,11,13,0,40", "C", "D", 3),  // A sounds like C too, but E tells those two apart.
    ("10,10,11,30,30", "C", "A", 3),
  )
  with_game(() => {
    expect run_command("--notes {notes}", input: "quit\n") == refusal(
      "the middle melon, {middle}, can't be told from {other} at a tolerance of {tolerance}"
    )
  })
}

test "--help gives the rule for the middle melon, which a refusal sends me to" {
  with_game(() => {
    help = run_command("--help").stdout.words().list().join(" ")
    expect help.contains("middle melon must be one that can be told from each of the others")
  })
}

test "--help lists --notes, and the usual size" {
  with_game(() => {
    help = run_command("--help").stdout
    expect help.contains("\n  --notes LIST ") and help.contains("({usual_size} by default)")
  })
}
