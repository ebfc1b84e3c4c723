// What a voter is told, and what it buys, when it types `enough` or `sure`.
import server/scenarios
import ../main { play, two_humans, with_tool }

test "a word that takes more cheese than the voter has is refused, as that number is"
    with scenarios {
  with_tool(() => {
    // Bramble needs 3 for a tie, and 6 to be sure of one.
    refused = play("abcde\na\nb sure\nb enough\n", two_humans)
    expect refused.replace("That takes 6 extra votes.\n", "")
      == play("abcde\na\nb 6\nb 3\n", two_humans)
    expect refused.count("You don't have that much cheese.") == 1
    expect refused.contains("To excuse Bramble: 4 (Bramble +3 bought)")
  })
}

test "a word that's refused tells its number, and the voter is asked again" with scenarios {
  with_tool(() => {
    expect play("c sure\n", "--seed 3").contains("""
      A tie excuses Bramble.
      That takes 5 extra votes.
      You don't have that much cheese.
      > Acorn, whom do you excuse?
      """)
  })
}

test "a trial tells the number even if the voter can't afford it" with scenarios {
  with_tool(() => {
    output = play("abcde\na\ntry b sure\n", two_humans)
    expect output.contains("\nThat takes 6 extra votes.\nSuppose that Bramble is excused.\n")
    expect output.replace("That takes 6 extra votes.\n", "")
      == play("abcde\na\ntry b\n", two_humans)
  })
}

test "the number is the same whatever an earlier human typed in that ballot" with scenarios {
  earlier = each("", "a 3", "a enough", "a sure", "b", "b 3", "b enough", "b sure", "b 4\na 2")
  with_tool(() => {
    output = play("abcde\n{earlier}\ntry b enough\ntry b sure\ntry a sure\n", two_humans)
    expect output.lines().filter(line => line.starts_with("That takes"))
      == ["That takes 3 extra votes.", "That takes 6 extra votes.", "That takes 0 extra votes."]
  })
}
