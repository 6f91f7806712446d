// The tests that run the real main are in play_*.tests, with a file for each part of the game, and
// transcript.tests cuts up what a game prints.
import server/scenarios

// Runs a scene on a simulated machine, where `run_command` starts the game.
pub fn with_game(scene: fn()) { scenarios.run(main, autostart: false, scene) }
