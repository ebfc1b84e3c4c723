// What `help` says, in each kind of game.
import server/scenarios
import ../main { play, short_game, with_tool }

test "help lists the commands, and mice shows the table again" with scenarios {
  with_tool(() => {
    output = play("help\nmice\n")
    expect output.contains("leave the game") and output.count("Grief if we send:") == 2
    expect output.lines().all(line => line.size < 80)
  })
}

test "a question mark asks for help, which gives the cheese that's really handed out"
    with scenarios {
  with_tool(() => {
    expect play("?\n") == play("help\n")
    expect play("?\n").count("Players start with 3 cheese, and get 1 more each later night.") == 2
  })
}

test "help explains placing and leads in a draft game, and a whole agenda in any other"
    with scenarios {
  has_drafts = each(false, true)
  with_tool(() => {
    output = play("help\n", if has_drafts { "{short_game} --draft" } else { short_game })
    for phrase in ["In the draft:", "Your lead, for an ending", "take turns placing"] {
      expect output.contains(phrase) == has_drafts
    }

    for phrase in ["In the chair:", "set the agenda", "one player sets"] {
      expect output.contains(phrase) != has_drafts
    }

    expect output.contains("In a ballot:") and output.lines().all(line => line.size < 80)
  })
}

test "help describes enough and sure, with or without a draft" with scenarios {
  with_tool(() => {
    output = play("help\n", each(short_game, "{short_game} --draft"))
    for command in ["clover enough", "clover sure", "try c enough"] {
      expect output.contains("\n  {command} ")
    }
  })
}

test "help doesn't call an empty line best, since it can lose a game that the other vote wins"
    with scenarios {
  with_tool(() => {
    options = "--draft --rounds 1 --seed 297"
    until_last_ballot = "a\nb\n\n\n\n\na\nb\n\n\n\n"
    expect play("{until_last_ballot}\n", options).ends_with("\nBramble wins!\n")
    expect play("{until_last_ballot}e\n", options).ends_with("\nAcorn wins!\n")

    output = play("{until_last_ballot}help\n", options)
    expect not output.contains("best for you")
    expect output.contains("the ending that grieves you least")
  })
}
