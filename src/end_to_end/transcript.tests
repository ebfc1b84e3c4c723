// Checks a sample game, which is written as it looks at a terminal.
import ../main { play, with_tool }

// The game never prints this, so it can mark the lines that a human types.
const typed_mark = "»"

// Types the transcript's marked lines, and expects the game to print exactly the others.
pub fn replay(options: Str, transcript: Str) {
  var typed = "", printed = ""
  for line in transcript.lines() {
    match line.strip_prefix(typed_mark) {
      some(reply) => typed.add("{reply.trim_prefix(" ")}\n")
      none => printed.add("{line}\n")
    }
  }

  with_tool(() => { expect play(typed, options) == printed })
}

// A game with a human in it opens with one of these.
pub const draft_rules = """
  Each night, the players take turns placing the mice on the agenda. Everyone
  votes on which of the first two to excuse. The other stays on the hook and
  faces the next mouse, and whoever is on the hook after the last ballot must
  bell the cat. You then take the grief that the night's table shows.

  Players start with 3 cheese, and get 1 more each later night. One cheese buys
  one extra vote, in secret, win or lose. A tie excuses the newcomer.

  Computer mice reason back from the last ballot, and vote for the ending they
  like best. But they don't foresee cheese, and that's your chance.

  Type "help" to see what you can say.
  """

pub const chair_rules = """
  Each night, one player sets the agenda: an order of the five mice. Everyone
  votes on which of the first two to excuse. The other stays on the hook and
  faces the next mouse, and whoever is on the hook after the last ballot must
  bell the cat. You then take the grief that the night's table shows.

  Players start with 3 cheese, and get 1 more each later night. One cheese buys
  one extra vote, in secret, win or lose. A tie excuses the newcomer.

  Computer mice reason back from the last ballot, and vote for the ending they
  like best. But they don't foresee cheese, and that's your chance.

  Type "help" to see what you can say.
  """
