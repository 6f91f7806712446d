// The tests that run the real main are in play_*.tests, with a file for each part of the game, and
// transcript.tests cuts up what a game prints.
import server/scenarios { run_command }

// Runs a scene on a simulated machine, where `run_command` starts the game.
pub fn with_game(scene: fn()) { scenarios.run(main, autostart: false, scene) }

test "--help gives the rule for the middle melon, which a refusal sends me to" with scenarios {
  with_game(() => {
    help = run_command("--help").stdout.words().list().join(" ")
    expect help.contains("middle melon must be one that can be told from each of the others")
  })
}

test "--help lists --notes, and the usual size" with scenarios {
  with_game(() => {
    help = run_command("--help").stdout
    expect help.contains("\n  --notes LIST ") and help.contains("({usual_size} by default)")
  })
}
