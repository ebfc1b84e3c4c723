import ./ballot { Vote, Votes }
import ./meeting { Motion }
import ./samples

fn held_with(outlook: Forecast, votes: Votes) -> Ballot {
  Ballot { outlook, votes, tally: ballot.count(votes) }
}

// Excusing Acorn sends Clover, and excusing Clover sends Ember.
fn fork() -> Forecast {
  Forecast(samples.circle(), Motion { holder: :acorn, newcomer: :clover, waiting: [:ember] })
}

test "the minutes give the tally, and explain a scheming vote" {
  expect report(held_with(fork(), fork().expected_votes())) == """
      To excuse Acorn:   3 (Acorn, Bramble, Ember)
      To excuse Clover:  2 (Clover, Dusty)
      Acorn is excused, and Clover is on the hook.
      ! Ember is fonder of Clover, but votes to excuse Acorn for a better ending.
        This way should send Clover (grief 2), and the other would send Ember
        (grief 5).
    """
}

test "the minutes show bought votes, a tie, and humans' odd votes" {
  var votes = fork().expected_votes()
  votes[0].excuses = :newcomer
  votes[1].extra = 3
  votes[4].excuses = :newcomer
  expect report(held_with(fork(), votes)) == """
      To excuse Acorn:   4 (Bramble +3 bought)
      To excuse Clover:  4 (Acorn, Clover, Dusty, Ember)
      A tie favors the newcomer. Clover is excused, and Acorn is on the hook.
      ! Acorn would love to be excused, but votes to excuse Clover with no gain in
        sight. This way should send Ember (grief 3), and the other would send
        Clover (grief 1).
      ! Ember follows its heart and votes to excuse Clover, despite a worse ending.
        This way should send Ember (grief 5), and the other would send Clover
        (grief 2).
    """
}

test "exactly the votes against feelings or interest are explained" (seed: u32, sides: [Side; 5]) {
  friendships = samples.dealt(seed)
  outlook =
    Forecast(friendships, Motion { holder: :dusty, newcomer: :acorn, waiting: [:ember, :clover] })
  text = report(held_with(outlook, mice.per_mouse(mouse => Vote { excuses: sides[Int(mouse)] })))
  for seat, mouse in Mouse.all {
    (spared, left): (Mouse, Mouse) = if sides[seat] == :holder {
      (:dusty, :acorn)
    } else {
      (:acorn, :dusty)
    }

    sent = forecast.predict(friendships, left, [:ember, :clover])
    otherwise = forecast.predict(friendships, spared, [:ember, :clover])
    is_surprising = friendships.grief(mouse, spared) < friendships.grief(mouse, left)
      or friendships.grief(mouse, sent) > friendships.grief(mouse, otherwise)
    expect text.count("! {mouse.title} ") == Int(is_surprising)
  }
}

test "an explanation says when the vote makes no difference" {
  outlook =
    Forecast(samples.circle(), Motion { holder: :clover, newcomer: :dusty, waiting: [:bramble] })
  expect explain(outlook, :acorn, :holder, :contrary)
    == "Acorn is fonder of Dusty, but votes to excuse Clover with no gain in sight. "
      + "Either way should send Bramble (grief 0)."
}
