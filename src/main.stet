// Who Bells the Cat: reads the options, and plays one game.
import cli
import io
import ./game { Game, Lineup, Rounds, Seats }
import ./session
import ./story

// A voting game in which mice scheme over who must bell the cat.
data Options {
  humans: Seats = 1,   // players at this keyboard
  rivals: Seats?,      // computer players, by default just enough to make two players
  rounds: Rounds = 3,  // how many times each player chairs
  seed: u64?,          // deal the same friendships again
  draft: Bool,         // the players build each agenda together, one mouse at a time
}

Options is cli.Cli

// A seed that we pick is short, so that it's easy to type again.
const fresh_seeds = 1_000_000

fn main() -> u8 {
  // A seed that the players didn't give isn't told until play has ended.
  claim session.play.calls.size <= 1
  claim before story.disclosure(told) {
    (last cli.read<Options> returned given and given.seed == told) or session.play returned _
  }

  // The seed that's told is the one that the game was made from.
  claim before story.disclosure(told) { last Game.new(seed: used) returned _ and used == told }
  claim before session.play(played, _) { last Game.new returned made and identical(made, played) }

  // A game that ends without an error tells its seed just once.
  claim if session.play returned _ { story.disclosure.calls.size == 1 }

  options = cli.read<Options>("bell") catch e { return cli.report(e) }
  rivals = options.rivals else max(game.min_players - options.humans, 0)
  if not game.is_playable(options.humans, rivals) {
    return cli.report(cli.invalid("bell", "--humans and --rivals must add up to between 2 and 5"))
  }

  seed = options.seed else u64(Random.below(fresh_seeds))
  state = Game(Lineup { humans: options.humans, rivals }, options.rounds, seed, options.draft)
  session.play(state, options.seed) catch e { return io.report(1, "bell: {e}") }
  if options.seed is none { Console.print(story.disclosure(seed)) }
  0
}
