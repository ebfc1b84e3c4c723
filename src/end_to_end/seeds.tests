// What a seed repeats, and when one that the game picked is told.
import server/scenarios { becomes_true, run_command, start_command }
import ../game { Lineup }
import ../main { play, with_tool }
import ../referee { input_of }

test "a seed repeats a game" with scenarios {
  with_tool(() => {
    expect run_command("--humans 0 --seed 5") == run_command("--humans 0 --seed 5")
    expect run_command("--humans 0 --seed 5").stdout.cut('=').1
      != run_command("--humans 0 --seed 6").stdout.cut('=').1
  })
}

fn tables(output: Str) -> List<Text> {
  output.lines().filter(line => line.contains(" feels ")).map(line => "{line}")
}

test "a seed gives the same friendships however you play" (seed: u32) with scenarios {
  with_tool(() => {
    typed = referee.random_lines(seed, 400).filter(line => line is not :mice)
    played = play(input_of(typed), "--humans 1 --rounds 2 --seed {seed}")
    watched = play("", "--humans 0 --rivals 4 --rounds 1 --seed {seed}")
    expect tables(played).size == 20 and tables(played) == tables(watched)
    expect tables(play(input_of(typed), "--draft --rounds 2 --seed {seed}")) == tables(watched)
  })
}

fn printed_seed(output: Str) -> Text {
  after = output.replace("\n", " ").cut_text("The seed is ").1 else panic("the seed is printed")
  after.cut('.').0
}

test "each game picks a new seed, and keeps it back while it waits for a move" with scenarios {
  with_tool(() => {
    process = start_command("")
    expect becomes_true(1s, () => process.stdout().contains("whom do you excuse?"))
    expect not process.stdout().contains("seed")
    expect process.stdout().contains(" after 3 rounds wins.\n\n")

    process.type_text("quit\n")
    expect process.wait_for_exit(1s) == 0
    output = process.stdout()
    expect output.ends_with(" and 3 cheese.\nThe seed is {printed_seed(output)}.\n")
    expect printed_seed(play("quit\n", options: "")) != printed_seed(output)
  })
}

test "any game tells a seed that it picked only in its last line, and that seed repeats it" (
  lineup: Lineup,
  has_drafts: Bool,
  typing_seed: u32,
) with scenarios {
  (lines, farewell) = each((0, ""), (20, ""), (20, "quit\n\n"), (2000, ""))
  input = input_of(referee.random_lines(typing_seed, lines)) + farewell
  draft = if has_drafts { " --draft" } else { "" }
  options = "--humans {lineup.humans} --rivals {lineup.rivals} --rounds 1{draft}"
  with_tool(() => {
    output = play(input, options)
    seed = printed_seed(output)
    played = output.trim_suffix("\nThe seed is {seed}.\n")
    expect not played.contains("seed")

    // A very short seed could match a tally or a score by chance.
    expect seed.size < 3 or not played.contains(seed)

    // Given that seed, the game differs only in where it tells it.
    (opening, some(rest)) = played.cut_text("wins.\n\n") else panic("the opening ends at \"wins.\"")
    repeated = play(input, "{options} --seed {seed}")
    expect repeated.trim_prefix(opening).trim_suffix("\n\n{rest}\n").replace("\n", " ")
      == "wins. The seed is {seed}."
  })
}
