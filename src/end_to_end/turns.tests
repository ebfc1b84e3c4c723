// What a human is asked on its turn, and what comes of each kind of reply.
import server/scenarios { becomes_true, start_command }
import ../main { play, short_game, with_tool }

test "each question is printed before its answer is read" with scenarios {
  with_tool(() => {
    process = start_command(short_game)
    expect becomes_true(1s, () => process.stdout().ends_with("A tie excuses Bramble.\n"))
    process.type_text("c\n")
    expect becomes_true(1s, () => process.stdout().ends_with("A tie excuses Dusty.\n"))
    process.close_input()
    expect process.wait_for_exit(1s) == 0
  })
}

test "a human who takes the advice gets the predicted ending" with scenarios {
  with_tool(() => {
    output = play("\n\n\n\n")
    expect output.contains("Bramble sets the agenda: Clover, Bramble, Dusty, Ember, Acorn.")
    expect output.contains("""
        Excuse Dusty, likely with 2 others:   Ember should go (grief 2 for you).
        Excuse Ember, likely with 2 others:   Acorn should go (grief 5 for you).
      > Acorn, whom do you excuse? Enter alone means Dusty.
        You have 3 cheese: "d 1" buys 1 extra vote. A tie excuses Ember.
      """)
    expect output.contains("Ember must bell the cat, just as the agenda promised.")
    expect output.contains("Grief: Acorn +2, Bramble +0.")
  })
}

test "a human spends cheese, and then sets an agenda" with scenarios {
  with_tool(() => {
    output = play("\n\nember 2\n\nbadce\n")
    expect output.contains("To excuse Ember:   5 (Acorn +2 bought, Dusty, Ember)")
    expect output.contains("Acorn must bell the cat, though the agenda was expected to send Ember.")
    expect output.contains("Acorn has 5 grief and 2 cheese.")
    expect output.contains("  Bramble would go in place of Acorn, Dusty or Ember\n")
    expect output.contains("Acorn sets the agenda: Bramble, Acorn, Dusty, Clover, Ember.")
  })
}

test "humans take turns at one keyboard" with scenarios {
  with_tool(() => {
    output = play("abcde\na 1\nb 2\n", "--humans 2 --seed 3")
    expect output.contains("The players are Acorn (human) and Bramble (human).")
    expect output.contains("> Bramble, put the five mice in order")
    expect output.contains("Acorn +1 bought") and output.contains("Bramble +2 bought")
  })
}

test "a chair can try an agenda" with scenarios {
  with_tool(() => {
    expect play("\n\n\n\ntry abcde\n").contains("""
      If everyone looks ahead, and nobody buys a vote:
        Acorn or Bramble:  Bramble is excused, 4 to 1.
        Acorn or Clover:   Clover is excused, 4 to 1.
        Acorn or Dusty:    Dusty is excused, 3 to 2.
        Acorn or Ember:    Ember is excused, 3 to 2.
        Acorn goes. Grief: Acorn +5, Bramble +0.
      > Acorn, put
      """)
  })
}

test "a voter can try a branch" with scenarios {
  with_tool(() => {
    expect play("\n\ntry ember\n").contains("""
      Suppose that Ember is excused.
      If everyone looks ahead, and nobody buys a vote:
        Dusty or Acorn:    Dusty is excused, 4 to 1.
        Acorn goes. Grief: Acorn +5, Bramble +1.
      """)
  })
}

const moves = ["c", "d 1", "", "a 2", "abcde", "a", "a 1", "", ""]

// What happened in a game, without the questions and the replies to them.
fn events(output: Str) -> List<Text> {
  marks = ["  To excuse", "Acorn sets", "Bramble sets", "Grief:"]
  output.lines().filter(line => marks.any(mark => line.starts_with(mark))).map(line => "{line}")
}

test "a line that's refused, or that only asks for advice, costs nothing" with scenarios {
  with_tool(() => {
    noise = each(
      "squeak",
      "a 99",
      "b 99",
      "a b c",
      "a -1",
      "help",
      "mice",
      "try",
      "try a 1",
      "try edcba",
      "try a enough",
      "try b sure",
      "enough",
      "a en",
    )
    plain = play(moves.join("\n") + "\n")
    expect plain.contains("the bell stays on")

    noisy = play(moves.map(move => "{noise}\n{move}\n").join(""))
    expect events(noisy) == events(plain)
    expect noisy.cut_text("the bell stays on").1 == plain.cut_text("the bell stays on").1
  })
}

test "a stray comma is refused, and the voter is asked again" with scenarios {
  with_tool(() => {
    output = play("{each(",", " , ,")}\nbramble 2\n")
    expect events(output) == events(play("bramble 2\n"))
    expect output.contains("I don't know that mouse.")
  })
}

test "quitting, or the end of the input, adjourns the game" with scenarios {
  with_tool(() => {
    expect play(each("c 1\nQuit\nc 1\n", "c 1\n", "c 1")).ends_with("""
      The mice adjourn, and the cat goes unbelled.
      Acorn has 0 grief and 2 cheese.
      Bramble has 0 grief and 3 cheese.

      """)
  })
}
