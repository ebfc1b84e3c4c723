// These tests run the real main on a simulated machine.
import server/scenarios { CommandResult, run_command }

fn with_tool(scene: fn()) { scenarios.run(main, autostart: false, scene) }

test "computer mice play a whole game" (seed: u32) with scenarios {
  with_tool(() => {
    run = run_command("--rivals 3 --rounds 2 --seed {seed}")
    expect run.exit_code == 0 and run.stderr == ""
    expect run.stdout.count("\nBallot ") == 24
    expect run.stdout.count("must bell the cat") == 6
    expect run.stdout.ends_with(" wins!\n") or run.stdout.ends_with(" share the win.\n")
    expect run.stdout.lines().all(line => line.size < 80)
  })
}

test "a seed repeats a game" with scenarios {
  with_tool(() => {
    expect run_command("--seed 5") == run_command("--seed 5")
    expect run_command("--seed 5").stdout.cut('=').1 != run_command("--seed 6").stdout.cut('=').1
  })
}

test "wrong options are refused" with scenarios {
  with_tool(() => {
    run = run_command(each("--rivals 1", "--rivals 6", "--rounds 0", "--seed -1", "cat"))
    expect run.exit_code == 2 and run.stdout == ""
  })
}
