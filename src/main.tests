// These tests run the real main on a simulated machine.
import server/scenarios { run_command }

fn with_game(scene: fn()) { scenarios.run(main, autostart: false, scene) }

test "the options choose the pile" with scenarios {
  with_game(() => {
    expect run_command("--melons 9 --seed 4").stdout.contains("Pile 4 has 9 melons")
  })
}

test "options out of range are refused" with scenarios {
  arguments = each(
    "--melons 1",
    "--melons 8",
    "--melons 27",
    "--tolerance -1",
    "--tolerance 1.5",
    "--tolerance 1001",
    "--seed x",
  )
  with_game(() => {
    run = run_command(arguments)
    expect run.exit_code == 2 and run.stdout == ""
  })
}
