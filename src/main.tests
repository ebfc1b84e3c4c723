// Runs the real main on a simulated machine, and tests its options. The tests in end_to_end/ use
// these helpers to play games.
import server/scenarios { run_command }
import ./referee { Setup }

// With this seed, Bramble's agenda is Clover, Bramble, Dusty, Ember, Acorn, and Acorn chairs next.
pub const short_game = "--seed 3 --rounds 1"

// With the agenda "abcde", every mouse but Bramble is predicted to excuse Acorn in the first
// ballot.
pub const two_humans = "--humans 2 --rounds 1 --seed 8"

pub fn with_tool(scene: fn()) { scenarios.run(main, autostart: false, scene) }

pub fn play(input: Str, options: Str = short_game) -> Text {
  run = run_command(options, input: input)
  expect run.exit_code == 0 and run.stderr == ""
  run.stdout
}

test "computer mice play a whole game" (seed: u32) with scenarios {
  with_tool(() => {
    run = run_command("--humans 0 --rivals 3 --rounds 2 --seed {seed}")
    expect run.exit_code == 0 and run.stderr == ""
    expect run.stdout.count("\nBallot ") == 24
    expect run.stdout.count("must bell the cat") == 6
    expect run.stdout.ends_with(" wins!\n") or run.stdout.ends_with(" share the win.\n")
    expect run.stdout.lines().all(line => line.size < 80)
  })
}

test "wrong options are refused" with scenarios {
  with_tool(() => {
    run = run_command(
      each(
        "--humans 0 --rivals 1",
        "--rivals 0",
        "--rivals 5",
        "--humans 6",
        "--rounds 0",
        "--seed -1",
        "cat",
      )
    )
    expect run.exit_code == 2 and run.stdout == ""
  })
}

test "a lineup that's refused is told how many can play" with scenarios {
  with_tool(() => {
    run = run_command("--humans 3 --rivals 3")
    expect run.exit_code == 2 and run.stdout == ""
    expect run.stderr == "bell: --humans and --rivals must add up to between 2 and 5 (see --help)\n"
  })
}

test "the defaults are one human, three rounds and just enough rivals" with scenarios {
  (options, humans, player_count) = each(
    ("", 1, 2),
    ("--humans 0", 0, 2),
    ("--humans 2", 2, 2),
    ("--humans 4", 4, 4),
    ("--rivals 3", 1, 4),
  )
  with_tool(() => {
    setup = Setup { humans, player_count, rounds: 3, seed: 7 }
    expect play("", "{options} --seed 7") == play("", setup.options())
  })
}
