// Who Bells the Cat: reads the options, and plays one game.
import cli
import ./game { Game, Lineup, Rounds, Seats }
import ./session

// A voting game in which mice scheme over who must bell the cat.
data Options {
  rivals: Seats = 2,   // computer players
  rounds: Rounds = 3,  // how many times each player chairs
  seed: u64?,          // deal the same friendships again
} where 2 <= rivals, "there must be 2 to 5 players"

Options is cli.Cli

// A seed that we pick is short, so that it's easy to type again.
const fresh_seeds = 1_000_000

fn main() -> u8 {
  options = cli.read<Options>("bell") catch e { return cli.report(e) }
  seed = options.seed else u64(Random.below(fresh_seeds))
  lineup = Lineup { humans: 0, rivals: options.rivals }
  var state = Game(lineup, options.rounds, seed)
  session.play(edit state, seed)
  0
}
