// These tests run the real main on a simulated machine.
import server/scenarios { becomes_true, run_command, start_command }
import ./referee { Setup }

pub fn with_tool(scene: fn()) { scenarios.run(main, autostart: false, scene) }

test "computer mice play a whole game" (seed: u32) with scenarios {
  with_tool(() => {
    run = run_command("--humans 0 --rivals 3 --rounds 2 --seed {seed}")
    expect run.exit_code == 0 and run.stderr == ""
    expect run.stdout.count("\nBallot ") == 24
    expect run.stdout.count("must bell the cat") == 6
    expect run.stdout.ends_with(" wins!\n") or run.stdout.ends_with(" share the win.\n")
    expect run.stdout.lines().all(line => line.size < 80)
  })
}

test "a seed repeats a game" with scenarios {
  with_tool(() => {
    expect run_command("--humans 0 --seed 5") == run_command("--humans 0 --seed 5")
    expect run_command("--humans 0 --seed 5").stdout.cut('=').1
      != run_command("--humans 0 --seed 6").stdout.cut('=').1
  })
}

test "wrong options are refused" with scenarios {
  with_tool(() => {
    run = run_command(
      each(
        "--humans 0 --rivals 1",
        "--rivals 0",
        "--rivals 5",
        "--humans 6",
        "--rounds 0",
        "--seed -1",
        "cat",
      )
    )
    expect run.exit_code == 2 and run.stdout == ""
  })
}

test "a lineup that's refused is told how many can play" with scenarios {
  with_tool(() => {
    run = run_command("--humans 3 --rivals 3")
    expect run.exit_code == 2 and run.stdout == ""
    expect run.stderr == "bell: --humans and --rivals must add up to between 2 and 5 (see --help)\n"
  })
}

// With this seed, Bramble's agenda is Clover, Bramble, Dusty, Ember, Acorn, and Acorn chairs next.
const short_game = "--seed 3 --rounds 1"

pub fn play(input: Str, options: Str = short_game) -> Text {
  run = run_command(options, input: input)
  expect run.exit_code == 0 and run.stderr == ""
  run.stdout
}

test "a human who takes the advice gets the predicted ending" with scenarios {
  with_tool(() => {
    output = play("\n\n\n\n")
    expect output.contains("Bramble sets the agenda: Clover, Bramble, Dusty, Ember, Acorn.")
    expect output.contains("""
        Excuse Dusty, likely with 2 others:   Ember should go (grief 2 for you).
        Excuse Ember, likely with 2 others:   Acorn should go (grief 5 for you).
      > Acorn, whom do you excuse? Enter alone means Dusty.
        You have 3 cheese: "d 1" buys 1 extra vote. A tie excuses Ember.
      """)
    expect output.contains("Ember must bell the cat, just as the agenda promised.")
    expect output.contains("Grief: Acorn +2, Bramble +0.")
  })
}

test "a human spends cheese, and then sets an agenda" with scenarios {
  with_tool(() => {
    output = play("\n\nember 2\n\nbadce\n")
    expect output.contains("To excuse Ember:   5 (Acorn +2 bought, Dusty, Ember)")
    expect output.contains("Acorn must bell the cat, though the agenda was expected to send Ember.")
    expect output.contains("Acorn has 5 grief and 2 cheese.")
    expect output.contains("  Bramble would go in place of Acorn, Dusty or Ember\n")
    expect output.contains("Acorn sets the agenda: Bramble, Acorn, Dusty, Clover, Ember.")
  })
}

const moves = ["c", "d 1", "", "a 2", "abcde", "a", "a 1", "", ""]

// What happened in a game, without the questions and the replies to them.
fn events(output: Str) -> List<Text> {
  marks = ["  To excuse", "Acorn sets", "Bramble sets", "Grief:"]
  output.lines().filter(line => marks.any(mark => line.starts_with(mark))).map(line => "{line}")
}

test "a line that's refused, or that only asks for advice, costs nothing" with scenarios {
  with_tool(() => {
    noise = each(
      "squeak",
      "a 99",
      "b 99",
      "a b c",
      "a -1",
      "help",
      "mice",
      "try",
      "try a 1",
      "try edcba",
      "try a enough",
      "try b sure",
      "enough",
      "a en",
    )
    plain = play(moves.join("\n") + "\n")
    expect plain.contains("the bell stays on")

    noisy = play(moves.map(move => "{noise}\n{move}\n").join(""))
    expect events(noisy) == events(plain)
    expect noisy.cut_text("the bell stays on").1 == plain.cut_text("the bell stays on").1
  })
}

test "a stray comma is refused, and the voter is asked again" with scenarios {
  with_tool(() => {
    output = play("{each(",", " , ,")}\nbramble 2\n")
    expect events(output) == events(play("bramble 2\n"))
    expect output.contains("I don't know that mouse.")
  })
}

test "humans take turns at one keyboard" with scenarios {
  with_tool(() => {
    output = play("abcde\na 1\nb 2\n", "--humans 2 --seed 3")
    expect output.contains("The players are Acorn (human) and Bramble (human).")
    expect output.contains("> Bramble, put the five mice in order")
    expect output.contains("Acorn +1 bought") and output.contains("Bramble +2 bought")
  })
}

test "quitting, or the end of the input, adjourns the game" with scenarios {
  with_tool(() => {
    expect play(each("c 1\nQuit\nc 1\n", "c 1\n", "c 1")).ends_with("""
      The mice adjourn, and the cat goes unbelled.
      Acorn has 0 grief and 2 cheese.
      Bramble has 0 grief and 3 cheese.

      """)
  })
}

test "each question is printed before its answer is read" with scenarios {
  with_tool(() => {
    process = start_command(short_game)
    expect becomes_true(1s, () => process.stdout().ends_with("A tie excuses Bramble.\n"))
    process.type_text("c\n")
    expect becomes_true(1s, () => process.stdout().ends_with("A tie excuses Dusty.\n"))
    process.close_input()
    expect process.wait_for_exit(1s) == 0
  })
}

test "a chair can try an agenda" with scenarios {
  with_tool(() => {
    expect play("\n\n\n\ntry abcde\n").contains("""
      If everyone looks ahead, and nobody buys a vote:
        Acorn or Bramble:  Bramble is excused, 4 to 1.
        Acorn or Clover:   Clover is excused, 4 to 1.
        Acorn or Dusty:    Dusty is excused, 3 to 2.
        Acorn or Ember:    Ember is excused, 3 to 2.
        Acorn goes. Grief: Acorn +5, Bramble +0.
      > Acorn, put
      """)
  })
}

test "a voter can try a branch" with scenarios {
  with_tool(() => {
    expect play("\n\ntry ember\n").contains("""
      Suppose that Ember is excused.
      If everyone looks ahead, and nobody buys a vote:
        Dusty or Acorn:    Dusty is excused, 4 to 1.
        Acorn goes. Grief: Acorn +5, Bramble +1.
      """)
  })
}

test "help lists the commands, and mice shows the table again" with scenarios {
  with_tool(() => {
    output = play("help\nmice\n")
    expect output.contains("leave the game") and output.count("Grief if we send:") == 2
    expect output.lines().all(line => line.size < 80)
  })
}

test "help explains placing and leads in a draft game, and a whole agenda in any other"
    with scenarios {
  has_drafts = each(false, true)
  with_tool(() => {
    output = play("help\n", if has_drafts { "{short_game} --draft" } else { short_game })
    for phrase in ["In the draft:", "Your lead, for an ending", "take turns placing"] {
      expect output.contains(phrase) == has_drafts
    }

    for phrase in ["In the chair:", "set the agenda", "one player sets"] {
      expect output.contains(phrase) != has_drafts
    }

    expect output.contains("In a ballot:") and output.lines().all(line => line.size < 80)
  })
}

test "help describes enough and sure, with or without a draft" with scenarios {
  with_tool(() => {
    output = play("help\n", each(short_game, "{short_game} --draft"))
    for command in ["clover enough", "clover sure", "try c enough"] {
      expect output.contains("\n  {command} ")
    }
  })
}

test "help doesn't call an empty line best, since it can lose a game that the other vote wins"
    with scenarios {
  with_tool(() => {
    options = "--draft --rounds 1 --seed 297"
    until_last_ballot = "a\nb\n\n\n\n\na\nb\n\n\n\n"
    expect play("{until_last_ballot}\n", options).ends_with("\nBramble wins!\n")
    expect play("{until_last_ballot}e\n", options).ends_with("\nAcorn wins!\n")

    output = play("{until_last_ballot}help\n", options)
    expect not output.contains("best for you")
    expect output.contains("the ending that grieves you least")
  })
}

fn input_of(typed: [referee.Line]) -> Text { typed.map(line => "{line.text()}\n").join("") }

fn refereed(setup: Setup, typed: [referee.Line]) -> referee.Outcome {
  output = play(input_of(typed), setup.options())
  expect output.lines().all(line => line.size < 80)
  referee.check_game(setup, typed, output)
}

type Players = Int where 2 <= it <= 5

test "the referee agrees with any game among computer mice" (players: Players, seed: u32)
    with scenarios {
  with_tool(() => {
    expect refereed(Setup { humans: 0, players, rounds: 2, seed }, []) == :finished
  })
}

test "the referee agrees with a full-length game for each lineup that has humans" with scenarios {
  players = each(2..6)
  humans = each(1..players + 1)
  seed = u32(10 * players + humans)
  with_tool(() => {
    expect refereed(Setup { humans, players, rounds: 3, seed }, referee.random_lines(seed, 1500))
      == :finished
  })
}

test "the referee agrees with a game whose input may end at any question" (
  lineup: Lineup,
  seed: u32,
  lines: u8,
) with scenarios {
  setup = Setup { humans: lineup.humans, players: lineup.humans + lineup.rivals, rounds: 1, seed }
  with_tool(() => { _ = refereed(setup, referee.random_lines(seed, lines)) })
}

test "the referee agrees with any draft game among computer mice" (players: Players, seed: u32)
    with scenarios {
  setup = Setup { humans: 0, players, rounds: 2, seed, has_drafts: true }
  with_tool(() => { expect refereed(setup, []) == :finished })
}

test "the referee agrees with a full-length draft game for each lineup that has humans"
    with scenarios {
  players = each(2..6)
  humans = each(1..players + 1)
  setup = Setup { humans, players, rounds: 3, seed: u32(10 * players + humans), has_drafts: true }
  with_tool(() => {
    expect refereed(setup, referee.random_lines(setup.seed, 2000)) == :finished
  })
}

test "the referee agrees with a draft game whose input may end at any question" (
  lineup: Lineup,
  seed: u32,
  lines: u8,
) with scenarios {
  players = lineup.humans + lineup.rivals
  setup = Setup { humans: lineup.humans, players, rounds: 1, seed, has_drafts: true }
  with_tool(() => { _ = refereed(setup, referee.random_lines(seed, lines)) })
}

test "the defaults are one human, three rounds and just enough rivals" with scenarios {
  (options, humans, players) = each(
    ("", 1, 2),
    ("--humans 0", 0, 2),
    ("--humans 2", 2, 2),
    ("--humans 4", 4, 4),
    ("--rivals 3", 1, 4),
  )
  with_tool(() => {
    setup = Setup { humans, players, rounds: 3, seed: 7 }
    expect play("", "{options} --seed 7") == play("", setup.options())
  })
}

fn printed_seed(output: Str) -> Text {
  after = output.replace("\n", " ").cut_text("The seed is ").1 else panic("the seed is printed")
  after.cut('.').0
}

test "a game with no seed picks a new one, and prints it so that it can be played again"
    with scenarios {
  with_tool(() => {
    first = play("", "--humans 0")
    seed = printed_seed(first)
    sentence = "The seed is {seed}."
    expect play("", "--humans 0 --seed {seed}").replace(" {sentence}", "") + "{sentence}\n" == first
    expect printed_seed(play("", "--humans 0")) != seed
  })
}

test "a seed that the game picked isn't shown until the player quits" with scenarios {
  with_tool(() => {
    process = start_command("")
    expect becomes_true(1s, () => process.stdout().contains("whom do you excuse?"))
    expect not process.stdout().contains("seed")
    expect process.stdout().contains(" after 3 rounds wins.\n\n")

    process.type_text("quit\n")
    expect process.wait_for_exit(1s) == 0
    output = process.stdout()
    expect output.ends_with(" and 3 cheese.\nThe seed is {printed_seed(output)}.\n")
  })
}

test "any game tells a seed that it picked only in its last line, and that seed repeats it" (
  lineup: Lineup,
  has_drafts: Bool,
  typing_seed: u32,
) with scenarios {
  (lines, farewell) = each((0, ""), (20, ""), (20, "quit\n\n"), (2000, ""))
  input = input_of(referee.random_lines(typing_seed, lines)) + farewell
  draft = if has_drafts { " --draft" } else { "" }
  options = "--humans {lineup.humans} --rivals {lineup.rivals} --rounds 1{draft}"
  with_tool(() => {
    output = play(input, options)
    seed = printed_seed(output)
    played = output.trim_suffix("\nThe seed is {seed}.\n")
    expect not played.contains("seed")

    // A very short seed could match a tally or a score by chance.
    expect seed.size < 3 or not played.contains(seed)

    // Given that seed, the game differs only in where it tells it.
    (opening, some(rest)) = played.cut_text("wins.\n\n") else panic("the opening ends at \"wins.\"")
    repeated = play(input, "{options} --seed {seed}")
    expect repeated.trim_prefix(opening).trim_suffix("\n\n{rest}\n").replace("\n", " ")
      == "wins. The seed is {seed}."
  })
}

fn tables(output: Str) -> List<Text> {
  output.lines().filter(line => line.contains(" feels ")).map(line => "{line}")
}

test "a seed gives the same friendships however you play" (seed: u32) with scenarios {
  with_tool(() => {
    typed = referee.random_lines(seed, 400).filter(line => line is not :mice)
    played = play(input_of(typed), "--humans 1 --rounds 2 --seed {seed}")
    watched = play("", "--humans 0 --rivals 4 --rounds 1 --seed {seed}")
    expect tables(played).size == 20 and tables(played) == tables(watched)
    expect tables(play(input_of(typed), "--draft --rounds 2 --seed {seed}")) == tables(watched)
  })
}

test "a question mark asks for help, which gives the cheese that's really handed out"
    with scenarios {
  with_tool(() => {
    expect play("?\n") == play("help\n")
    expect play("?\n").count("Players start with 3 cheese, and get 1 more each later night.") == 2
  })
}

// With the agenda "abcde", every mouse but Bramble is predicted to excuse Acorn in the first
// ballot.
pub const two_humans = "--humans 2 --rounds 1 --seed 8"

test "a word that takes more cheese than the voter has is refused, as that number is"
    with scenarios {
  with_tool(() => {
    // Bramble needs 3 for a tie, and 6 to be sure of one.
    refused = play("abcde\na\nb sure\nb enough\n", two_humans)
    expect refused.replace("That takes 6 extra votes.\n", "")
      == play("abcde\na\nb 6\nb 3\n", two_humans)
    expect refused.count("You don't have that much cheese.") == 1
    expect refused.contains("To excuse Bramble: 4 (Bramble +3 bought)")
  })
}

test "a word that's refused tells its number, and the voter is asked again" with scenarios {
  with_tool(() => {
    expect play("c sure\n", "--seed 3").contains("""
      A tie excuses Bramble.
      That takes 5 extra votes.
      You don't have that much cheese.
      > Acorn, whom do you excuse?
      """)
  })
}

test "a trial tells the number even if the voter can't afford it" with scenarios {
  with_tool(() => {
    output = play("abcde\na\ntry b sure\n", two_humans)
    expect output.contains("\nThat takes 6 extra votes.\nSuppose that Bramble is excused.\n")
    expect output.replace("That takes 6 extra votes.\n", "")
      == play("abcde\na\ntry b\n", two_humans)
  })
}

test "the number is the same whatever an earlier human typed in that ballot" with scenarios {
  earlier = each("", "a 3", "a enough", "a sure", "b", "b 3", "b enough", "b sure", "b 4\na 2")
  with_tool(() => {
    output = play("abcde\n{earlier}\ntry b enough\ntry b sure\ntry a sure\n", two_humans)
    expect output.lines().filter(line => line.starts_with("That takes"))
      == ["That takes 3 extra votes.", "That takes 6 extra votes.", "That takes 0 extra votes."]
  })
}
