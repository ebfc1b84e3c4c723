// Has the referee follow whole games of every kind, with random lines typed.
import server/scenarios
import ../game { Lineup }
import ../main { play, with_tool }
import ../referee { Setup, input_of }

fn refereed(setup: Setup, typed: [referee.Line]) -> referee.Outcome {
  output = play(input_of(typed), setup.options())
  expect output.lines().all(line => line.size < 80)
  referee.check_game(setup, typed, output)
}

type Players = Int where 2 <= it <= 5

test "the referee agrees with any game among computer mice" (player_count: Players, seed: u32)
    with scenarios {
  setup = Setup { humans: 0, player_count, rounds: 2, seed, has_drafts: each(false, true) }
  with_tool(() => { expect refereed(setup, []) == :finished })
}

test "the referee agrees with a full-length game for each lineup that has humans" with scenarios {
  player_count = each(2..6)
  humans = each(1..player_count + 1)
  seed = u32(10 * player_count + humans)
  setup = Setup { humans, player_count, rounds: 3, seed, has_drafts: each(false, true) }
  with_tool(() => {
    expect refereed(setup, referee.random_lines(seed, 2000)) == :finished
  })
}

test "the referee agrees with a game whose input may end at any question" (
  lineup: Lineup,
  seed: u32,
  lines: u8,
) with scenarios {
  player_count = lineup.humans + lineup.rivals
  setup = Setup {
    humans: lineup.humans,
    player_count,
    rounds: 1,
    seed,
    has_drafts: each(false, true),
  }

  with_tool(() => { _ = refereed(setup, referee.random_lines(seed, lines)) })
}
