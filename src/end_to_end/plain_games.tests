// The owner's sample games without a draft. A human types each line that begins with "»".
import server/scenarios
import ../main { two_humans }
import ./transcript { chair_rules, replay }

test "without --draft, the chair still sets the whole agenda" with scenarios {
  replay(two_humans, """
    WHO BELLS THE CAT

    All the mice agree that the cat needs a bell. Nobody agrees who should go.

    The players are Acorn (human) and Bramble (human). The one with the least grief
    after 1 round wins. The seed is 8.

    {chair_rules}

    === Round 1 of 1: Bramble is in the chair ===
    Grief if we send:  Acorn  Bramble  Clover  Dusty  Ember
      Acorn feels          5        3       2      0      1
      Bramble feels        0        5       1      3      2
      Clover feels         3        2       5      0      1
      Dusty feels          1        0       2      5      3
      Ember feels          3        1       0      2      5
    Acorn has 0 grief and 3 cheese.
    Bramble has 0 grief and 3 cheese.

    In a last ballot:
      Acorn would go in place of Clover or Ember
      Bramble would go in place of Acorn
      Clover would go in place of Bramble, Dusty or Ember
      Dusty would go in place of Acorn, Bramble or Ember
      Ember would go in place of Bramble
    > Bramble, put the five mice in order, as in "c a e b d".
      To see how an order would go, begin with "try".
    » clover
    An agenda names each of the five mice once, as in "a b c d e".
    > Bramble, put the five mice in order, as in "c a e b d".
      To see how an order would go, begin with "try".
    » try cdabe
    If everyone looks ahead, and nobody buys a vote:
      Clover or Dusty:   Clover is excused, 3 to 2.
      Dusty or Acorn:    Acorn is excused, 3 to 2.
      Dusty or Bramble:  Bramble is excused, 3 to 2.
      Dusty or Ember:    Ember is excused, 3 to 2.
      Dusty goes. Grief: Acorn +0, Bramble +3.
    > Bramble, put the five mice in order, as in "c a e b d".
      To see how an order would go, begin with "try".
    » cdabe

    Bramble sets the agenda: Clover, Dusty, Acorn, Bramble, Ember.

    Ballot 1 of 4: excuse Clover or Dusty? Still to come: Acorn, Bramble, Ember.
      Excuse Clover, likely with 2 others:  Dusty should go (grief 0 for you).
      Excuse Dusty, likely with 2 others:   Acorn should go (grief 5 for you).
    > Acorn, whom do you excuse? Enter alone means Clover.
      You have 3 cheese: "c 1" buys 1 extra vote. A tie excuses Dusty.
    » c 1
      Excuse Clover, likely with 3 others:  Dusty should go (grief 3 for you).
      Excuse Dusty, likely with 1 other:    Acorn should go (grief 0 for you).
    > Bramble, whom do you excuse? Enter alone means Dusty.
      You have 3 cheese: "d 1" buys 1 extra vote. A tie excuses Dusty.
    » d
      To excuse Clover:  4 (Acorn +1 bought, Clover, Ember)
      To excuse Dusty:   2 (Bramble, Dusty)
      Clover is excused, and Dusty is on the hook.
      ! Ember is fonder of Dusty, but votes to excuse Clover for a better ending.
        This way should send Dusty (grief 2), and the other would send Acorn (grief
        3).

    Ballot 2 of 4: excuse Dusty or Acorn? Still to come: Bramble, Ember.
      Excuse Dusty, likely with 2 others:   Acorn should go (grief 5 for you).
      Excuse Acorn, likely with 2 others:   Dusty should go (grief 0 for you).
    > Acorn, whom do you excuse? Enter alone means Acorn.
      You have 2 cheese: "a 1" buys 1 extra vote. A tie excuses Acorn.
    » quit

    The mice adjourn, and the cat goes unbelled.
    Acorn has 0 grief and 2 cheese.
    Bramble has 0 grief and 3 cheese.
    """)
}

test "a voter asks for help, tries a ballot, and is refused a huge or negative number"
    with scenarios {
  replay(
    "--seed 3 --rounds 1",
    """
      WHO BELLS THE CAT

      All the mice agree that the cat needs a bell. Nobody agrees who should go.

      The players are Acorn (human) and Bramble (computer). The one with the least
      grief after 1 round wins. The seed is 3.

      {chair_rules}

      === Round 1 of 1: Bramble is in the chair ===
      Grief if we send:  Acorn  Bramble  Clover  Dusty  Ember
        Acorn feels          5        1       3      0      2
        Bramble feels        1        5       3      2      0
        Clover feels         1        2       5      3      0
        Dusty feels          1        2       0      5      3
        Ember feels          0        2       1      3      5
      Acorn has 0 grief and 3 cheese.
      Bramble has 0 grief and 3 cheese.

      Bramble sets the agenda: Clover, Bramble, Dusty, Ember, Acorn.

      Ballot 1 of 4: excuse Clover or Bramble? Still to come: Dusty, Ember, Acorn.
        Excuse Clover, likely with 1 other:   Ember should go (grief 2 for you).
        Excuse Bramble, likely with 3 others: Ember should go (grief 2 for you).
      > Acorn, whom do you excuse? Enter alone means Clover.
        You have 3 cheese: "c 1" buys 1 extra vote. A tie excuses Bramble.
      » help
      Each night, one player sets the agenda: an order of the five mice. Everyone
      votes on which of the first two to excuse. The other stays on the hook and
      faces the next mouse, and whoever is on the hook after the last ballot must
      bell the cat. You then take the grief that the night's table shows.

      Players start with 3 cheese, and get 1 more each later night. One cheese buys
      one extra vote, in secret, win or lose. A tie excuses the newcomer.

      Computer mice reason back from the last ballot, and vote for the ending they
      like best. But they don't foresee cheese, and that's your chance.

      In the chair:
        c a e b d       set the agenda ("caebd" and whole names work too)
        try c a e b d   see how that agenda is expected to go
      In a ballot:
        clover          vote to excuse Clover ("c" works too)
        clover 2        the same, and buy 2 extra votes
        clover enough   buy the fewest that excuse Clover, if the other mice take
                        their likely sides and buy nothing
        clover sure     buy the fewest that excuse Clover, if the other mice take
                        their likely sides, whatever they buy
        (Enter)         vote for the ending that grieves you least, and buy nothing
                        (this ignores the scores, so it may not be the vote that
                        wins the game)
        try clover      see how the night is expected to go if Clover is excused
        try c enough    the same, and see how many votes that takes ("sure" too)
      At any time:
        mice            show tonight's grief table, and the scores
        help            show this
        quit            leave the game
      > Acorn, whom do you excuse? Enter alone means Clover.
        You have 3 cheese: "c 1" buys 1 extra vote. A tie excuses Bramble.
      » try
      If everyone looks ahead, and nobody buys a vote:
        Clover or Bramble: Bramble is excused, 3 to 2.
        Clover or Dusty:   Clover is excused, 3 to 2.
        Dusty or Ember:    Dusty is excused, 3 to 2.
        Ember or Acorn:    Acorn is excused, 3 to 2.
        Ember goes. Grief: Acorn +2, Bramble +0.
      > Acorn, whom do you excuse? Enter alone means Clover.
        You have 3 cheese: "c 1" buys 1 extra vote. A tie excuses Bramble.
      » try b 2
      Suppose that Bramble is excused.
      If everyone looks ahead, and nobody buys a vote:
        Clover or Dusty:   Clover is excused, 3 to 2.
        Dusty or Ember:    Dusty is excused, 3 to 2.
        Ember or Acorn:    Acorn is excused, 3 to 2.
        Ember goes. Grief: Acorn +2, Bramble +0.
      > Acorn, whom do you excuse? Enter alone means Clover.
        You have 3 cheese: "c 1" buys 1 extra vote. A tie excuses Bramble.
      » b 99999999999999999999
      You don't have that much cheese.
      > Acorn, whom do you excuse? Enter alone means Clover.
        You have 3 cheese: "c 1" buys 1 extra vote. A tie excuses Bramble.
      » b -1
      Name one mouse to excuse, and then any number of votes to buy.
      > Acorn, whom do you excuse? Enter alone means Clover.
        You have 3 cheese: "c 1" buys 1 extra vote. A tie excuses Bramble.
      » excuse b,+2
        To excuse Clover:  1 (Clover)
        To excuse Bramble: 6 (Acorn +2 bought, Bramble, Dusty, Ember)
        Bramble is excused, and Clover is on the hook.
        ! Acorn is fonder of Clover, but votes to excuse Bramble with no gain in
          sight. Either way should send Ember (grief 2).

      Ballot 2 of 4: excuse Clover or Dusty? Still to come: Ember, Acorn.
        Excuse Clover, likely with 2 others:  Ember should go (grief 2 for you).
        Excuse Dusty, likely with 2 others:   Ember should go (grief 2 for you).
      > Acorn, whom do you excuse? Enter alone means Clover.
        You have 1 cheese: "c 1" buys 1 extra vote. A tie excuses Dusty.
      » quit

      The mice adjourn, and the cat goes unbelled.
      Acorn has 0 grief and 1 cheese.
      Bramble has 0 grief and 3 cheese.
      """,
  )
}

test "two computers set their own agendas, and share the win" with scenarios {
  replay(
    "--humans 0 --rounds 1 --seed 2",
    """
      WHO BELLS THE CAT

      All the mice agree that the cat needs a bell. Nobody agrees who should go.

      The players are Acorn (computer) and Bramble (computer). The one with the least
      grief after 1 round wins. The seed is 2.

      === Round 1 of 1: Bramble is in the chair ===
      Grief if we send:  Acorn  Bramble  Clover  Dusty  Ember
        Acorn feels          5        3       0      2      1
        Bramble feels        1        5       0      3      2
        Clover feels         2        1       5      3      0
        Dusty feels          1        0       3      5      2
        Ember feels          0        1       3      2      5
      Acorn has 0 grief and 3 cheese.
      Bramble has 0 grief and 3 cheese.

      Bramble sets the agenda: Dusty, Bramble, Acorn, Clover, Ember.

      Ballot 1 of 4: excuse Dusty or Bramble? Still to come: Acorn, Clover, Ember.
        To excuse Dusty:   3 (Clover, Dusty, Ember)
        To excuse Bramble: 2 (Acorn, Bramble)
        Dusty is excused, and Bramble is on the hook.

      Ballot 2 of 4: excuse Bramble or Acorn? Still to come: Clover, Ember.
        To excuse Bramble: 3 (Clover, Dusty, Ember)
        To excuse Acorn:   4 (Acorn +1 bought, Bramble +1 bought)
        Acorn is excused, and Bramble is on the hook.
        ! Bramble would love to be excused, but votes to excuse Acorn for a better
          ending. This way should send Clover (grief 0), and the other would send
          Acorn (grief 1).
        ! Clover is fonder of Acorn, but votes to excuse Bramble for a better ending.
          This way should send Acorn (grief 2), and the other would send Clover
          (grief 5).
        ! Dusty is fonder of Acorn, but votes to excuse Bramble for a better ending.
          This way should send Acorn (grief 1), and the other would send Clover
          (grief 3).

      Ballot 3 of 4: excuse Bramble or Clover? Still to come: Ember.
        To excuse Bramble: 3 (Acorn, Bramble, Ember)
        To excuse Clover:  2 (Clover, Dusty)
        Bramble is excused, and Clover is on the hook.
        ! Ember is fonder of Clover, but votes to excuse Bramble for a better ending.
          This way should send Clover (grief 3), and the other would send Ember
          (grief 5).

      Ballot 4 of 4: excuse Clover or Ember? The other one goes.
        To excuse Clover:  2 (Clover, Dusty)
        To excuse Ember:   3 (Acorn, Bramble, Ember)
        Ember is excused, and Clover is on the hook.

      Clover must bell the cat, though the agenda was expected to send Acorn.
      Clover muffles the bell in a sock, and slips under the pantry door.
      Grief: Acorn +0, Bramble +0.

      Clover is home by dawn, a few whiskers short. By noon the cat has slipped the
      bell, and by supper all the friendships have changed.

      === Round 1 of 1: Acorn is in the chair (last night) ===
      Grief if we send:  Acorn  Bramble  Clover  Dusty  Ember
        Acorn feels          5        0       3      2      1
        Bramble feels        0        5       3      2      1
        Clover feels         2        1       5      0      3
        Dusty feels          3        2       0      5      1
        Ember feels          1        3       0      2      5
      Acorn has 0 grief and 3 cheese.
      Bramble has 0 grief and 3 cheese.

      Acorn sets the agenda: Clover, Acorn, Dusty, Bramble, Ember.

      Ballot 1 of 4: excuse Clover or Acorn? Still to come: Dusty, Bramble, Ember.
        To excuse Clover:  2 (Bramble, Clover)
        To excuse Acorn:   3 (Acorn, Dusty, Ember)
        Acorn is excused, and Clover is on the hook.

      Ballot 2 of 4: excuse Clover or Dusty? Still to come: Bramble, Ember.
        To excuse Clover:  3 (Acorn, Bramble, Clover)
        To excuse Dusty:   2 (Dusty, Ember)
        Clover is excused, and Dusty is on the hook.

      Ballot 3 of 4: excuse Dusty or Bramble? Still to come: Ember.
        To excuse Dusty:   5 (Acorn +2 bought, Clover, Ember)
        To excuse Bramble: 5 (Bramble +3 bought, Dusty)
        A tie favors the newcomer. Bramble is excused, and Dusty is on the hook.
        ! Clover is fonder of Bramble, but votes to excuse Dusty for a better ending.
          This way should send Bramble (grief 1), and the other would send Ember
          (grief 3).
        ! Dusty would love to be excused, but votes to excuse Bramble for a better
          ending. This way should send Ember (grief 1), and the other would send
          Bramble (grief 2).
        ! Ember is fonder of Bramble, but votes to excuse Dusty for a better ending.
          This way should send Bramble (grief 3), and the other would send Ember
          (grief 5).

      Ballot 4 of 4: excuse Dusty or Ember? The other one goes.
        To excuse Dusty:   3 (Acorn, Bramble, Dusty)
        To excuse Ember:   2 (Clover, Ember)
        Dusty is excused, and Ember is on the hook.

      Ember must bell the cat, though the agenda was expected to send Bramble.
      Ember says it was going that way anyhow, and marches toward the hearth.
      Grief: Acorn +1, Bramble +1.

      === At last, the bell stays on ===
      Acorn has 1 grief and 1 cheese.
      Bramble has 1 grief and 0 cheese.
      Acorn and Bramble share the win.
      """,
  )
}

test "humans' odd votes are explained" with scenarios {
  replay(
    "--humans 2 --rounds 1 --seed 229",
    """
      WHO BELLS THE CAT

      All the mice agree that the cat needs a bell. Nobody agrees who should go.

      The players are Acorn (human) and Bramble (human). The one with the least grief
      after 1 round wins. The seed is 229.

      {chair_rules}

      === Round 1 of 1: Bramble is in the chair ===
      Grief if we send:  Acorn  Bramble  Clover  Dusty  Ember
        Acorn feels          5        2       3      0      1
        Bramble feels        3        5       2      1      0
        Clover feels         0        3       5      1      2
        Dusty feels          3        0       2      5      1
        Ember feels          2        0       1      3      5
      Acorn has 0 grief and 3 cheese.
      Bramble has 0 grief and 3 cheese.

      In a last ballot:
        Acorn would go in place of Dusty
        Bramble would go in place of Acorn or Clover
        Clover would go in place of Acorn
        Dusty would go in place of Bramble, Clover or Ember
        Ember would go in place of Acorn, Bramble or Clover
      > Bramble, put the five mice in order, as in "c a e b d".
        To see how an order would go, begin with "try".
      » abcde

      Bramble sets the agenda: Acorn, Bramble, Clover, Dusty, Ember.

      Ballot 1 of 4: excuse Acorn or Bramble? Still to come: Clover, Dusty, Ember.
        Excuse Acorn, likely with 2 others:   Dusty should go (grief 0 for you).
        Excuse Bramble, likely with 2 others: Dusty should go (grief 0 for you).
      > Acorn, whom do you excuse? Enter alone means Acorn.
        You have 3 cheese: "a 1" buys 1 extra vote. A tie excuses Bramble.
      » a
        Excuse Acorn, likely with 3 others:   Dusty should go (grief 1 for you).
        Excuse Bramble, likely with 1 other:  Dusty should go (grief 1 for you).
      > Bramble, whom do you excuse? Enter alone means Bramble.
        You have 3 cheese: "b 1" buys 1 extra vote. A tie excuses Bramble.
      » a
        To excuse Acorn:   4 (Acorn, Bramble, Dusty, Ember)
        To excuse Bramble: 1 (Clover)
        Acorn is excused, and Bramble is on the hook.
        ! Bramble would love to be excused, but votes to excuse Acorn with no gain in
          sight. Either way should send Dusty (grief 1).

      Ballot 2 of 4: excuse Bramble or Clover? Still to come: Dusty, Ember.
        Excuse Bramble, likely with 1 other:  Dusty should go (grief 0 for you).
        Excuse Clover, likely with 3 others:  Dusty should go (grief 0 for you).
      > Acorn, whom do you excuse? Enter alone means Clover.
        You have 3 cheese: "c 1" buys 1 extra vote. A tie excuses Clover.
      » c
        Excuse Bramble, likely alone:         Dusty should go (grief 1 for you).
        Excuse Clover, likely with 4 others:  Dusty should go (grief 1 for you).
      > Bramble, whom do you excuse? Enter alone means Bramble.
        You have 3 cheese: "b 1" buys 1 extra vote. A tie excuses Clover.
      » c
        To excuse Bramble: 0 (nobody)
        To excuse Clover:  5 (Acorn, Bramble, Clover, Dusty, Ember)
        Clover is excused, and Bramble is on the hook.
        ! Bramble would love to be excused, but votes to excuse Clover with no gain
          in sight. Either way should send Dusty (grief 1).

      Ballot 3 of 4: excuse Bramble or Dusty? Still to come: Ember.
        Excuse Bramble, likely with 2 others: Dusty should go (grief 0 for you).
        Excuse Dusty, likely with 2 others:   Ember should go (grief 1 for you).
      > Acorn, whom do you excuse? Enter alone means Bramble.
        You have 3 cheese: "b 1" buys 1 extra vote. A tie excuses Dusty.
      » b
        Excuse Bramble, likely with 3 others: Dusty should go (grief 1 for you).
        Excuse Dusty, likely with 1 other:    Ember should go (grief 0 for you).
      > Bramble, whom do you excuse? Enter alone means Dusty.
        You have 3 cheese: "d 1" buys 1 extra vote. A tie excuses Dusty.
      » b
        To excuse Bramble: 4 (Acorn, Bramble, Clover, Ember)
        To excuse Dusty:   1 (Dusty)
        Bramble is excused, and Dusty is on the hook.
        ! Bramble follows its heart and votes to excuse itself, despite a worse
          ending. This way should send Dusty (grief 1), and the other would send
          Ember (grief 0).
        ! Ember is fonder of Dusty, but votes to excuse Bramble for a better ending.
          This way should send Dusty (grief 3), and the other would send Ember (grief
          5).

      Ballot 4 of 4: excuse Dusty or Ember? The other one goes.
        Excuse Dusty, likely with 2 others:   Ember should go (grief 1 for you).
        Excuse Ember, likely with 2 others:   Dusty should go (grief 0 for you).
      > Acorn, whom do you excuse? Enter alone means Ember.
        You have 3 cheese: "e 1" buys 1 extra vote. A tie excuses Ember.
      » e
        Excuse Dusty, likely with 1 other:    Ember should go (grief 0 for you).
        Excuse Ember, likely with 3 others:   Dusty should go (grief 1 for you).
      > Bramble, whom do you excuse? Enter alone means Dusty.
        You have 3 cheese: "d 1" buys 1 extra vote. A tie excuses Ember.
      » e
        To excuse Dusty:   1 (Dusty)
        To excuse Ember:   4 (Acorn, Bramble, Clover, Ember)
        Ember is excused, and Dusty is on the hook.
        ! Bramble is fonder of Dusty, but votes to excuse Ember with no gain in
          sight. This way should send Dusty (grief 1), and the other would send Ember
          (grief 0).

      Dusty must bell the cat, just as the agenda promised.
      Dusty sneezes twice, apologizes, and disappears behind the coal scuttle.
      Grief: Acorn +0, Bramble +1.

      Dusty is home by dawn, a few whiskers short. By noon the cat has slipped the
      bell, and by supper all the friendships have changed.

      === Round 1 of 1: Acorn is in the chair (last night) ===
      Grief if we send:  Acorn  Bramble  Clover  Dusty  Ember
        Acorn feels          5        2       1      0      3
        Bramble feels        1        5       2      0      3
        Clover feels         1        0       5      3      2
        Dusty feels          3        1       0      5      2
        Ember feels          3        0       1      2      5
      Acorn has 0 grief and 4 cheese.
      Bramble has 1 grief and 4 cheese.

      In a last ballot:
        Acorn would go in place of Ember
        Bramble would go in place of Acorn, Dusty or Ember
        Clover would go in place of Acorn, Bramble or Ember
        Dusty would go in place of Acorn, Clover or Ember
        Ember would always be excused
      > Acorn, put the five mice in order, as in "c a e b d".
        To see how an order would go, begin with "try".

      The mice adjourn, and the cat goes unbelled.
      Acorn has 0 grief and 4 cheese.
      Bramble has 1 grief and 4 cheese.
      """,
  )
}

test "five humans play with the largest seed, and a long tally wraps" with scenarios {
  replay(
    "--humans 5 --rounds 1 --seed 18446744073709551615",
    """
      WHO BELLS THE CAT

      All the mice agree that the cat needs a bell. Nobody agrees who should go.

      The players are Acorn (human), Bramble (human), Clover (human), Dusty (human)
      and Ember (human). The one with the least grief after 1 round wins. The seed is
      18446744073709551615.

      {chair_rules}

      === Round 1 of 1: Ember is in the chair ===
      Grief if we send:  Acorn  Bramble  Clover  Dusty  Ember
        Acorn feels          5        2       1      0      3
        Bramble feels        1        5       3      0      2
        Clover feels         1        0       5      3      2
        Dusty feels          2        0       1      5      3
        Ember feels          1        3       0      2      5
      Acorn has 0 grief and 3 cheese.
      Bramble has 0 grief and 3 cheese.
      Clover has 0 grief and 3 cheese.
      Dusty has 0 grief and 3 cheese.
      Ember has 0 grief and 3 cheese.

      In a last ballot:
        Acorn would go in place of Dusty or Ember
        Bramble would go in place of Acorn or Ember
        Clover would go in place of Acorn, Bramble or Ember
        Dusty would go in place of Bramble, Clover or Ember
        Ember would always be excused
      > Ember, put the five mice in order, as in "c a e b d".
        To see how an order would go, begin with "try".
      » try e,d,c,b,a
      If everyone looks ahead, and nobody buys a vote:
        Ember or Dusty:    Ember is excused, 3 to 2.
        Dusty or Clover:   Dusty is excused, 3 to 2.
        Clover or Bramble: Bramble is excused, 3 to 2.
        Clover or Acorn:   Acorn is excused, 3 to 2.
        Clover goes. Grief: Acorn +1, Bramble +3, Clover +5, Dusty +1, Ember +0.
      > Ember, put the five mice in order, as in "c a e b d".
        To see how an order would go, begin with "try".
      » edcba

      Ember sets the agenda: Ember, Dusty, Clover, Bramble, Acorn.

      Ballot 1 of 4: excuse Ember or Dusty? Still to come: Clover, Bramble, Acorn.
        Excuse Ember, likely with 2 others:   Clover should go (grief 1 for you).
        Excuse Dusty, likely with 2 others:   Clover should go (grief 1 for you).
      > Acorn, whom do you excuse? Enter alone means Ember.
        You have 3 cheese: "e 1" buys 1 extra vote. A tie excuses Dusty.
      » e 1
        Excuse Ember, likely with 2 others:   Clover should go (grief 3 for you).
        Excuse Dusty, likely with 2 others:   Clover should go (grief 3 for you).
      > Bramble, whom do you excuse? Enter alone means Ember.
        You have 3 cheese: "e 1" buys 1 extra vote. A tie excuses Dusty.
      » e 2
        Excuse Ember, likely with 3 others:   Clover should go (grief 5 for you).
        Excuse Dusty, likely with 1 other:    Clover should go (grief 5 for you).
      > Clover, whom do you excuse? Enter alone means Dusty.
        You have 3 cheese: "d 1" buys 1 extra vote. A tie excuses Dusty.
      » e 3
        Excuse Ember, likely with 3 others:   Clover should go (grief 1 for you).
        Excuse Dusty, likely with 1 other:    Clover should go (grief 1 for you).
      > Dusty, whom do you excuse? Enter alone means Dusty.
        You have 3 cheese: "d 1" buys 1 extra vote. A tie excuses Dusty.
      » e 1
        Excuse Ember, likely with 2 others:   Clover should go (grief 0 for you).
        Excuse Dusty, likely with 2 others:   Clover should go (grief 0 for you).
      > Ember, whom do you excuse? Enter alone means Ember.
        You have 3 cheese: "e 1" buys 1 extra vote. A tie excuses Dusty.
      » e 2
        To excuse Ember:   14 (Acorn +1 bought, Bramble +2 bought, Clover +3 bought,
                              Dusty +1 bought, Ember +2 bought)
        To excuse Dusty:   0 (nobody)
        Ember is excused, and Dusty is on the hook.
        ! Clover is fonder of Dusty, but votes to excuse Ember with no gain in sight.
          Either way should send Clover (grief 5).
        ! Dusty would love to be excused, but votes to excuse Ember with no gain in
          sight. Either way should send Clover (grief 1).

      Ballot 2 of 4: excuse Dusty or Clover? Still to come: Bramble, Acorn.
        Excuse Dusty, likely with 2 others:   Clover should go (grief 1 for you).
        Excuse Clover, likely with 2 others:  Bramble should go (grief 2 for you).
      > Acorn, whom do you excuse? Enter alone means Dusty.
        You have 2 cheese: "d 1" buys 1 extra vote. A tie excuses Clover.
      » quit

      The mice adjourn, and the cat goes unbelled.
      Acorn has 0 grief and 2 cheese.
      Bramble has 0 grief and 1 cheese.
      Clover has 0 grief and 0 cheese.
      Dusty has 0 grief and 2 cheese.
      Ember has 0 grief and 1 cheese.
      """,
  )
}
