// The owner's sample games of `enough` and `sure`. A human types each line that begins with "»".
import server/scenarios
import ../main { two_humans }
import ./transcript { chair_rules, draft_rules, replay }

test "enough buys nothing for a winning side, and a tie for the newcomer" with scenarios {
  replay(two_humans, """
    WHO BELLS THE CAT

    All the mice agree that the cat needs a bell. Nobody agrees who should go.

    The players are Acorn (human) and Bramble (human). The one with the least grief
    after 1 round wins. The seed is 8.

    {chair_rules}

    === Round 1 of 1: Bramble is in the chair ===
    Grief if we send:  Acorn  Bramble  Clover  Dusty  Ember
      Acorn feels          5        3       2      0      1
      Bramble feels        0        5       1      3      2
      Clover feels         3        2       5      0      1
      Dusty feels          1        0       2      5      3
      Ember feels          3        1       0      2      5
    Acorn has 0 grief and 3 cheese.
    Bramble has 0 grief and 3 cheese.

    In a last ballot:
      Acorn would go in place of Clover or Ember
      Bramble would go in place of Acorn
      Clover would go in place of Bramble, Dusty or Ember
      Dusty would go in place of Acorn, Bramble or Ember
      Ember would go in place of Bramble
    > Bramble, put the five mice in order, as in "c a e b d".
      To see how an order would go, begin with "try".
    » abcde

    Bramble sets the agenda: Acorn, Bramble, Clover, Dusty, Ember.

    Ballot 1 of 4: excuse Acorn or Bramble? Still to come: Clover, Dusty, Ember.
      Excuse Acorn, likely with 3 others:   Clover should go (grief 2 for you).
      Excuse Bramble, likely with 1 other:  Clover should go (grief 2 for you).
    > Acorn, whom do you excuse? Enter alone means Acorn.
      You have 3 cheese: "a 1" buys 1 extra vote. A tie excuses Bramble.
    » a enough
      Excuse Acorn, likely with 4 others:   Clover should go (grief 1 for you).
      Excuse Bramble, likely alone:         Clover should go (grief 1 for you).
    > Bramble, whom do you excuse? Enter alone means Bramble.
      You have 3 cheese: "b 1" buys 1 extra vote. A tie excuses Bramble.
    »
      To excuse Acorn:   4 (Acorn, Clover, Dusty, Ember)
      To excuse Bramble: 1 (Bramble)
      Acorn is excused, and Bramble is on the hook.

    Ballot 2 of 4: excuse Bramble or Clover? Still to come: Dusty, Ember.
      Excuse Bramble, likely with 3 others: Clover should go (grief 2 for you).
      Excuse Clover, likely with 1 other:   Dusty should go (grief 0 for you).
    > Acorn, whom do you excuse? Enter alone means Clover.
      You have 3 cheese: "c 1" buys 1 extra vote. A tie excuses Clover.
    » clover enough
      Excuse Bramble, likely with 2 others: Clover should go (grief 1 for you).
      Excuse Clover, likely with 2 others:  Dusty should go (grief 3 for you).
    > Bramble, whom do you excuse? Enter alone means Bramble.
      You have 3 cheese: "b 1" buys 1 extra vote. A tie excuses Clover.
    »
      To excuse Bramble: 3 (Bramble, Dusty, Ember)
      To excuse Clover:  3 (Acorn +1 bought, Clover)
      A tie favors the newcomer. Clover is excused, and Bramble is on the hook.
      ! Acorn is fonder of Bramble, but votes to excuse Clover for a better ending.
        This way should send Dusty (grief 0), and the other would send Clover
        (grief 2).
      ! Dusty is fonder of Clover, but votes to excuse Bramble for a better ending.
        This way should send Clover (grief 2), and the other would send Dusty
        (grief 5).

    Ballot 3 of 4: excuse Bramble or Dusty? Still to come: Ember.
      Excuse Bramble, likely with 2 others: Dusty should go (grief 0 for you).
      Excuse Dusty, likely with 2 others:   Ember should go (grief 1 for you).
    > Acorn, whom do you excuse? Enter alone means Bramble.
      You have 2 cheese: "b 1" buys 1 extra vote. A tie excuses Dusty.
    » quit

    The mice adjourn, and the cat goes unbelled.
    Acorn has 0 grief and 2 cheese.
    Bramble has 0 grief and 3 cheese.
    """)
}

test "two humans buy by enough and by sure in one ballot" with scenarios {
  replay(two_humans, """
    WHO BELLS THE CAT

    All the mice agree that the cat needs a bell. Nobody agrees who should go.

    The players are Acorn (human) and Bramble (human). The one with the least grief
    after 1 round wins. The seed is 8.

    {chair_rules}

    === Round 1 of 1: Bramble is in the chair ===
    Grief if we send:  Acorn  Bramble  Clover  Dusty  Ember
      Acorn feels          5        3       2      0      1
      Bramble feels        0        5       1      3      2
      Clover feels         3        2       5      0      1
      Dusty feels          1        0       2      5      3
      Ember feels          3        1       0      2      5
    Acorn has 0 grief and 3 cheese.
    Bramble has 0 grief and 3 cheese.

    In a last ballot:
      Acorn would go in place of Clover or Ember
      Bramble would go in place of Acorn
      Clover would go in place of Bramble, Dusty or Ember
      Dusty would go in place of Acorn, Bramble or Ember
      Ember would go in place of Bramble
    > Bramble, put the five mice in order, as in "c a e b d".
      To see how an order would go, begin with "try".
    » abcde

    Bramble sets the agenda: Acorn, Bramble, Clover, Dusty, Ember.

    Ballot 1 of 4: excuse Acorn or Bramble? Still to come: Clover, Dusty, Ember.
      Excuse Acorn, likely with 3 others:   Clover should go (grief 2 for you).
      Excuse Bramble, likely with 1 other:  Clover should go (grief 2 for you).
    > Acorn, whom do you excuse? Enter alone means Acorn.
      You have 3 cheese: "a 1" buys 1 extra vote. A tie excuses Bramble.
    »
      Excuse Acorn, likely with 4 others:   Clover should go (grief 1 for you).
      Excuse Bramble, likely alone:         Clover should go (grief 1 for you).
    > Bramble, whom do you excuse? Enter alone means Bramble.
      You have 3 cheese: "b 1" buys 1 extra vote. A tie excuses Bramble.
    »
      To excuse Acorn:   4 (Acorn, Clover, Dusty, Ember)
      To excuse Bramble: 1 (Bramble)
      Acorn is excused, and Bramble is on the hook.

    Ballot 2 of 4: excuse Bramble or Clover? Still to come: Dusty, Ember.
      Excuse Bramble, likely with 3 others: Clover should go (grief 2 for you).
      Excuse Clover, likely with 1 other:   Dusty should go (grief 0 for you).
    > Acorn, whom do you excuse? Enter alone means Clover.
      You have 3 cheese: "c 1" buys 1 extra vote. A tie excuses Clover.
    »
      Excuse Bramble, likely with 2 others: Clover should go (grief 1 for you).
      Excuse Clover, likely with 2 others:  Dusty should go (grief 3 for you).
    > Bramble, whom do you excuse? Enter alone means Bramble.
      You have 3 cheese: "b 1" buys 1 extra vote. A tie excuses Clover.
    »
      To excuse Bramble: 3 (Bramble, Dusty, Ember)
      To excuse Clover:  2 (Acorn, Clover)
      Bramble is excused, and Clover is on the hook.
      ! Acorn is fonder of Bramble, but votes to excuse Clover for a better ending.
        This way should send Dusty (grief 0), and the other would send Clover
        (grief 2).
      ! Dusty is fonder of Clover, but votes to excuse Bramble for a better ending.
        This way should send Clover (grief 2), and the other would send Dusty
        (grief 5).

    Ballot 3 of 4: excuse Clover or Dusty? Still to come: Ember.
      Excuse Clover, likely with 1 other:   Dusty should go (grief 0 for you).
      Excuse Dusty, likely with 3 others:   Clover should go (grief 2 for you).
    > Acorn, whom do you excuse? Enter alone means Clover.
      You have 3 cheese: "c 1" buys 1 extra vote. A tie excuses Dusty.
    » excuse C ENOUGH
      Excuse Clover, likely with 2 others:  Dusty should go (grief 3 for you).
      Excuse Dusty, likely with 2 others:   Clover should go (grief 1 for you).
    > Bramble, whom do you excuse? Enter alone means Dusty.
      You have 3 cheese: "d 1" buys 1 extra vote. A tie excuses Dusty.
    » dusty Sure
      To excuse Clover:  4 (Acorn +2 bought, Clover)
      To excuse Dusty:   5 (Bramble +2 bought, Dusty, Ember)
      Dusty is excused, and Clover is on the hook.

    Ballot 4 of 4: excuse Clover or Ember? The other one goes.
      Excuse Clover, likely with 1 other:   Ember should go (grief 1 for you).
      Excuse Ember, likely with 3 others:   Clover should go (grief 2 for you).
    > Acorn, whom do you excuse? Enter alone means Clover.
      You have 1 cheese: "c 1" buys 1 extra vote. A tie excuses Ember.
    » quit

    The mice adjourn, and the cat goes unbelled.
    Acorn has 0 grief and 1 cheese.
    Bramble has 0 grief and 1 cheese.
    """)
}

test "a word that takes all the voter's cheese is accepted, and tells no number" with scenarios {
  replay(
    "--humans 2 --rounds 1 --seed 1",
    """
      WHO BELLS THE CAT

      All the mice agree that the cat needs a bell. Nobody agrees who should go.

      The players are Acorn (human) and Bramble (human). The one with the least grief
      after 1 round wins. The seed is 1.

      {chair_rules}

      === Round 1 of 1: Bramble is in the chair ===
      Grief if we send:  Acorn  Bramble  Clover  Dusty  Ember
        Acorn feels          5        0       2      3      1
        Bramble feels        1        5       3      2      0
        Clover feels         3        2       5      1      0
        Dusty feels          0        1       3      5      2
        Ember feels          0        1       2      3      5
      Acorn has 0 grief and 3 cheese.
      Bramble has 0 grief and 3 cheese.

      In a last ballot:
        Acorn would go in place of Bramble, Clover or Dusty
        Bramble would go in place of Clover, Dusty or Ember
        Clover would go in place of Dusty
        Dusty would always be excused
        Ember would go in place of Acorn, Clover or Dusty
      > Bramble, put the five mice in order, as in "c a e b d".
        To see how an order would go, begin with "try".
      » abcde

      Bramble sets the agenda: Acorn, Bramble, Clover, Dusty, Ember.

      Ballot 1 of 4: excuse Acorn or Bramble? Still to come: Clover, Dusty, Ember.
        Excuse Acorn, likely with 2 others:   Bramble should go (grief 0 for you).
        Excuse Bramble, likely with 2 others: Ember should go (grief 1 for you).
      > Acorn, whom do you excuse? Enter alone means Acorn.
        You have 3 cheese: "a 1" buys 1 extra vote. A tie excuses Bramble.
      » a sure
        Excuse Acorn, likely with 3 others:   Bramble should go (grief 5 for you).
        Excuse Bramble, likely with 1 other:  Ember should go (grief 0 for you).
      > Bramble, whom do you excuse? Enter alone means Bramble.
        You have 3 cheese: "b 1" buys 1 extra vote. A tie excuses Bramble.
      » b 3
        To excuse Acorn:   6 (Acorn +3 bought, Dusty, Ember)
        To excuse Bramble: 5 (Bramble +3 bought, Clover)
        Acorn is excused, and Bramble is on the hook.
        ! Clover is fonder of Acorn, but votes to excuse Bramble for a better ending.
          This way should send Ember (grief 0), and the other would send Bramble
          (grief 2).
        ! Dusty is fonder of Bramble, but votes to excuse Acorn for a better ending.
          This way should send Bramble (grief 1), and the other would send Ember
          (grief 2).
        ! Ember is fonder of Bramble, but votes to excuse Acorn for a better ending.
          This way should send Bramble (grief 1), and the other would send Ember
          (grief 5).

      Ballot 2 of 4: excuse Bramble or Clover? Still to come: Dusty, Ember.
        Excuse Bramble, likely with 2 others: Ember should go (grief 1 for you).
        Excuse Clover, likely with 2 others:  Bramble should go (grief 0 for you).
      > Acorn, whom do you excuse? Enter alone means Clover. You have no cheese.

      The mice adjourn, and the cat goes unbelled.
      Acorn has 0 grief and 0 cheese.
      Bramble has 0 grief and 0 cheese.
      """,
  )
}

test "sure works in a draft game, but not while placing a mouse" with scenarios {
  replay(
    "--draft --rounds 1 --seed 15",
    """
      WHO BELLS THE CAT

      All the mice agree that the cat needs a bell. Nobody agrees who should go.

      The players are Acorn (human) and Bramble (computer). The one with the least
      grief after 1 round wins. The seed is 15.

      {draft_rules}

      === Round 1 of 1: Bramble is in the chair ===
      Grief if we send:  Acorn  Bramble  Clover  Dusty  Ember
        Acorn feels          5        1       2      3      0
        Bramble feels        3        5       2      0      1
        Clover feels         0        1       5      2      3
        Dusty feels          1        2       0      5      3
        Ember feels          0        2       3      1      5
      Acorn has 0 grief and 3 cheese.
      Bramble has 0 grief and 3 cheese.

      In a last ballot:
        Acorn would go in place of Bramble, Dusty or Ember
        Bramble would go in place of Clover, Dusty or Ember
        Clover would go in place of Acorn
        Dusty would go in place of Clover or Ember
        Ember would go in place of Clover

      Bramble places Acorn first.
      > Acorn, who comes second: Bramble, Clover, Dusty or Ember?
        So far: Acorn. To see how each would go, type "try".
      » dusty enough
      Name one mouse to place next.
      > Acorn, who comes second: Bramble, Clover, Dusty or Ember?
        So far: Acorn. To see how each would go, type "try".
      » dusty
      Acorn places Dusty second.
      Bramble places Clover third.
      > Acorn, who comes fourth: Bramble or Ember?
        So far: Acorn, Dusty, Clover. To see how each would go, type "try".
      » bramble
      Acorn places Bramble fourth.

      The agenda is: Acorn, Dusty, Clover, Bramble, Ember.

      Ballot 1 of 4: excuse Acorn or Dusty? Still to come: Clover, Bramble, Ember.
        Excuse Acorn, likely alone:           Bramble should go (grief 1 for you).
        Excuse Dusty, likely with 4 others:   Acorn should go (grief 5 for you).
      > Acorn, whom do you excuse? Enter alone means Acorn.
        You have 3 cheese: "a 1" buys 1 extra vote. A tie excuses Dusty.
      »
        To excuse Acorn:   1 (Acorn)
        To excuse Dusty:   4 (Bramble, Clover, Dusty, Ember)
        Dusty is excused, and Acorn is on the hook.
        ! Bramble is fonder of Acorn, but votes to excuse Dusty for a better ending.
          This way should send Acorn (grief 3), and the other would send Bramble
          (grief 5).

      Ballot 2 of 4: excuse Acorn or Clover? Still to come: Bramble, Ember.
        Excuse Acorn, likely alone:           Bramble should go (grief 1 for you).
        Excuse Clover, likely with 4 others:  Acorn should go (grief 5 for you).
      > Acorn, whom do you excuse? Enter alone means Acorn.
        You have 3 cheese: "a 1" buys 1 extra vote. A tie excuses Clover.
      »
        To excuse Acorn:   1 (Acorn)
        To excuse Clover:  4 (Bramble, Clover, Dusty, Ember)
        Clover is excused, and Acorn is on the hook.
        ! Bramble is fonder of Acorn, but votes to excuse Clover for a better ending.
          This way should send Acorn (grief 3), and the other would send Bramble
          (grief 5).
        ! Dusty is fonder of Acorn, but votes to excuse Clover for a better ending.
          This way should send Acorn (grief 1), and the other would send Bramble
          (grief 2).

      Ballot 3 of 4: excuse Acorn or Bramble? Still to come: Ember.
        Excuse Acorn, likely alone:           Bramble should go (grief 1 for you).
        Excuse Bramble, likely with 4 others: Acorn should go (grief 5 for you).
      > Acorn, whom do you excuse? Enter alone means Acorn.
        You have 3 cheese: "a 1" buys 1 extra vote. A tie excuses Bramble.
      »
        To excuse Acorn:   1 (Acorn)
        To excuse Bramble: 4 (Bramble, Clover, Dusty, Ember)
        Bramble is excused, and Acorn is on the hook.

      Ballot 4 of 4: excuse Acorn or Ember? The other one goes.
        Excuse Acorn, likely with 1 other:    Ember should go (grief 0 for you).
        Excuse Ember, likely with 3 others:   Acorn should go (grief 5 for you).
      > Acorn, whom do you excuse? Enter alone means Acorn.
        You have 3 cheese: "a 1" buys 1 extra vote. A tie excuses Ember.
      » acorn sure
        To excuse Acorn:   4 (Acorn +2 bought, Bramble)
        To excuse Ember:   3 (Clover, Dusty, Ember)
        Acorn is excused, and Ember is on the hook.

      Ember must bell the cat, though the agenda was expected to send Acorn.
      Ember says it was going that way anyhow, and marches toward the hearth.
      Grief: Acorn +0, Bramble +1.

      Ember is home by dawn, a few whiskers short. By noon the cat has slipped the
      bell, and by supper all the friendships have changed.

      === Round 1 of 1: Acorn is in the chair (last night) ===
      Grief if we send:  Acorn  Bramble  Clover  Dusty  Ember
        Acorn feels          5        1       3      0      2
        Bramble feels        3        5       0      1      2
        Clover feels         3        1       5      0      2
        Dusty feels          3        0       2      5      1
        Ember feels          3        2       0      1      5
      Acorn has 0 grief and 2 cheese.
      Bramble has 1 grief and 4 cheese.

      In a last ballot:
        Acorn would always be excused
        Bramble would go in place of Acorn, Clover or Ember
        Clover would go in place of Acorn or Dusty
        Dusty would go in place of Acorn, Bramble or Ember
        Ember would go in place of Acorn or Clover

      > Acorn, who comes first: Acorn, Bramble, Clover, Dusty or Ember?
        So far: nobody. To see how each would go, type "try".
      » quit

      The mice adjourn, and the cat goes unbelled.
      Acorn has 0 grief and 2 cheese.
      Bramble has 1 grief and 4 cheese.
      """,
  )
}

test "sure counts a computer's cheese, though it won't spend any" with scenarios {
  replay(
    "--draft --seed 1",
    """
      WHO BELLS THE CAT

      All the mice agree that the cat needs a bell. Nobody agrees who should go.

      The players are Acorn (human) and Bramble (computer). The one with the least
      grief after 3 rounds wins. The seed is 1.

      {draft_rules}

      === Round 1 of 3: Bramble is in the chair ===
      Grief if we send:  Acorn  Bramble  Clover  Dusty  Ember
        Acorn feels          5        0       2      3      1
        Bramble feels        1        5       3      2      0
        Clover feels         3        2       5      1      0
        Dusty feels          0        1       3      5      2
        Ember feels          0        1       2      3      5
      Acorn has 0 grief and 3 cheese.
      Bramble has 0 grief and 3 cheese.

      In a last ballot:
        Acorn would go in place of Bramble, Clover or Dusty
        Bramble would go in place of Clover, Dusty or Ember
        Clover would go in place of Dusty
        Dusty would always be excused
        Ember would go in place of Acorn, Clover or Dusty

      Bramble places Clover first.
      > Acorn, who comes second: Acorn, Bramble, Dusty or Ember?
        So far: Clover. To see how each would go, type "try".
      » dusty
      Acorn places Dusty second.
      Bramble places Ember third.
      > Acorn, who comes fourth: Acorn or Bramble?
        So far: Clover, Dusty, Ember. To see how each would go, type "try".
      » bramble
      Acorn places Bramble fourth.

      The agenda is: Clover, Dusty, Ember, Bramble, Acorn.

      Ballot 1 of 4: excuse Clover or Dusty? Still to come: Ember, Bramble, Acorn.
        Excuse Clover, likely with 2 others:  Ember should go (grief 1 for you).
        Excuse Dusty, likely with 2 others:   Ember should go (grief 1 for you).
      > Acorn, whom do you excuse? Enter alone means Dusty.
        You have 3 cheese: "d 1" buys 1 extra vote. A tie excuses Dusty.
      » dusty sure
        To excuse Clover:  2 (Bramble, Clover)
        To excuse Dusty:   5 (Acorn +2 bought, Dusty, Ember)
        Dusty is excused, and Clover is on the hook.

      Ballot 2 of 4: excuse Clover or Ember? Still to come: Bramble, Acorn.
        Excuse Clover, likely with 2 others:  Ember should go (grief 1 for you).
        Excuse Ember, likely with 2 others:   Acorn should go (grief 5 for you).
      > Acorn, whom do you excuse? Enter alone means Clover.
        You have 1 cheese: "c 1" buys 1 extra vote. A tie excuses Ember.
      » quit

      The mice adjourn, and the cat goes unbelled.
      Acorn has 0 grief and 1 cheese.
      Bramble has 0 grief and 3 cheese.
      """,
  )
}

test "sure takes no account of what another human has just typed" with scenarios {
  replay(
    "--humans 3 --rounds 1 --seed 6",
    """
      WHO BELLS THE CAT

      All the mice agree that the cat needs a bell. Nobody agrees who should go.

      The players are Acorn (human), Bramble (human) and Clover (human). The one with
      the least grief after 1 round wins. The seed is 6.

      {chair_rules}

      === Round 1 of 1: Clover is in the chair ===
      Grief if we send:  Acorn  Bramble  Clover  Dusty  Ember
        Acorn feels          5        1       2      0      3
        Bramble feels        0        5       1      3      2
        Clover feels         1        0       5      2      3
        Dusty feels          0        1       2      5      3
        Ember feels          3        1       2      0      5
      Acorn has 0 grief and 3 cheese.
      Bramble has 0 grief and 3 cheese.
      Clover has 0 grief and 3 cheese.

      In a last ballot:
        Acorn would go in place of Clover, Dusty or Ember
        Bramble would go in place of Acorn, Clover or Ember
        Clover would go in place of Ember
        Dusty would go in place of Bramble, Clover or Ember
        Ember would always be excused
      > Clover, put the five mice in order, as in "c a e b d".
        To see how an order would go, begin with "try".
      » deabc

      Clover sets the agenda: Dusty, Ember, Acorn, Bramble, Clover.

      Ballot 1 of 4: excuse Dusty or Ember? Still to come: Acorn, Bramble, Clover.
        Excuse Dusty, likely with 2 others:   Bramble should go (grief 1 for you).
        Excuse Ember, likely with 2 others:   Dusty should go (grief 0 for you).
      > Acorn, whom do you excuse? Enter alone means Ember.
        You have 3 cheese: "e 1" buys 1 extra vote. A tie excuses Ember.
      » d 1
        Excuse Dusty, likely with 2 others:   Bramble should go (grief 5 for you).
        Excuse Ember, likely with 2 others:   Dusty should go (grief 3 for you).
      > Bramble, whom do you excuse? Enter alone means Ember.
        You have 3 cheese: "e 1" buys 1 extra vote. A tie excuses Ember.
      » try e sure
      That takes 2 extra votes.
      Suppose that Ember is excused.
      If everyone looks ahead, and nobody buys a vote:
        Dusty or Acorn:    Acorn is excused, 3 to 2.
        Dusty or Bramble:  Bramble is excused, 3 to 2.
        Dusty or Clover:   Clover is excused, 3 to 2.
        Dusty goes. Grief: Acorn +0, Bramble +3, Clover +2.
      > Bramble, whom do you excuse? Enter alone means Ember.
        You have 3 cheese: "e 1" buys 1 extra vote. A tie excuses Ember.
      » e sure
        Excuse Dusty, likely with 1 other:    Bramble should go (grief 0 for you).
        Excuse Ember, likely with 3 others:   Dusty should go (grief 2 for you).
      > Clover, whom do you excuse? Enter alone means Dusty.
        You have 3 cheese: "d 1" buys 1 extra vote. A tie excuses Ember.
      » d 2
        To excuse Dusty:   6 (Acorn +1 bought, Clover +2 bought, Dusty)
        To excuse Ember:   4 (Bramble +2 bought, Ember)
        Dusty is excused, and Ember is on the hook.
        ! Acorn is fonder of Ember, but votes to excuse Dusty with no gain in sight.
          This way should send Bramble (grief 1), and the other would send Dusty
          (grief 0).
        ! Bramble is fonder of Dusty, but votes to excuse Ember for a better ending.
          This way should send Dusty (grief 3), and the other would send Bramble
          (grief 5).
        ! Clover is fonder of Ember, but votes to excuse Dusty for a better ending.
          This way should send Bramble (grief 0), and the other would send Dusty
          (grief 2).

      Ballot 2 of 4: excuse Ember or Acorn? Still to come: Bramble, Clover.
        Excuse Ember, likely with 4 others:   Bramble should go (grief 1 for you).
        Excuse Acorn, likely alone:           Bramble should go (grief 1 for you).
      > Acorn, whom do you excuse? Enter alone means Acorn.
        You have 2 cheese: "a 1" buys 1 extra vote. A tie excuses Acorn.
      » quit

      The mice adjourn, and the cat goes unbelled.
      Acorn has 0 grief and 2 cheese.
      Bramble has 0 grief and 1 cheese.
      Clover has 0 grief and 1 cheese.
      """,
  )
}

test "a voter tries both words, and is refused any other use of them" with scenarios {
  replay(two_humans, """
    WHO BELLS THE CAT

    All the mice agree that the cat needs a bell. Nobody agrees who should go.

    The players are Acorn (human) and Bramble (human). The one with the least grief
    after 1 round wins. The seed is 8.

    {chair_rules}

    === Round 1 of 1: Bramble is in the chair ===
    Grief if we send:  Acorn  Bramble  Clover  Dusty  Ember
      Acorn feels          5        3       2      0      1
      Bramble feels        0        5       1      3      2
      Clover feels         3        2       5      0      1
      Dusty feels          1        0       2      5      3
      Ember feels          3        1       0      2      5
    Acorn has 0 grief and 3 cheese.
    Bramble has 0 grief and 3 cheese.

    In a last ballot:
      Acorn would go in place of Clover or Ember
      Bramble would go in place of Acorn
      Clover would go in place of Bramble, Dusty or Ember
      Dusty would go in place of Acorn, Bramble or Ember
      Ember would go in place of Bramble
    > Bramble, put the five mice in order, as in "c a e b d".
      To see how an order would go, begin with "try".
    » abcde

    Bramble sets the agenda: Acorn, Bramble, Clover, Dusty, Ember.

    Ballot 1 of 4: excuse Acorn or Bramble? Still to come: Clover, Dusty, Ember.
      Excuse Acorn, likely with 3 others:   Clover should go (grief 2 for you).
      Excuse Bramble, likely with 1 other:  Clover should go (grief 2 for you).
    > Acorn, whom do you excuse? Enter alone means Acorn.
      You have 3 cheese: "a 1" buys 1 extra vote. A tie excuses Bramble.
    » try a enough
    That takes 0 extra votes.
    Suppose that Acorn is excused.
    If everyone looks ahead, and nobody buys a vote:
      Bramble or Clover: Bramble is excused, 3 to 2.
      Clover or Dusty:   Dusty is excused, 3 to 2.
      Clover or Ember:   Ember is excused, 3 to 2.
      Clover goes. Grief: Acorn +2, Bramble +1.
    > Acorn, whom do you excuse? Enter alone means Acorn.
      You have 3 cheese: "a 1" buys 1 extra vote. A tie excuses Bramble.
    » try b enough
    That takes 1 extra vote.
    Suppose that Bramble is excused.
    If everyone looks ahead, and nobody buys a vote:
      Acorn or Clover:   Acorn is excused, 3 to 2.
      Clover or Dusty:   Dusty is excused, 3 to 2.
      Clover or Ember:   Ember is excused, 3 to 2.
      Clover goes. Grief: Acorn +2, Bramble +1.
    > Acorn, whom do you excuse? Enter alone means Acorn.
      You have 3 cheese: "a 1" buys 1 extra vote. A tie excuses Bramble.
    » enough
    I don't know that mouse. Type "help" to see what you can say.
    > Acorn, whom do you excuse? Enter alone means Acorn.
      You have 3 cheese: "a 1" buys 1 extra vote. A tie excuses Bramble.
    » a en
    Name one mouse to excuse, and then any number of votes to buy.
    > Acorn, whom do you excuse? Enter alone means Acorn.
      You have 3 cheese: "a 1" buys 1 extra vote. A tie excuses Bramble.
    » a sure 1
    Name one mouse to excuse, and then any number of votes to buy.
    > Acorn, whom do you excuse? Enter alone means Acorn.
      You have 3 cheese: "a 1" buys 1 extra vote. A tie excuses Bramble.
    » c enough
    That mouse isn't in this ballot.
    > Acorn, whom do you excuse? Enter alone means Acorn.
      You have 3 cheese: "a 1" buys 1 extra vote. A tie excuses Bramble.
    » try a sure
    That takes 1 extra vote.
    Suppose that Acorn is excused.
    If everyone looks ahead, and nobody buys a vote:
      Bramble or Clover: Bramble is excused, 3 to 2.
      Clover or Dusty:   Dusty is excused, 3 to 2.
      Clover or Ember:   Ember is excused, 3 to 2.
      Clover goes. Grief: Acorn +2, Bramble +1.
    > Acorn, whom do you excuse? Enter alone means Acorn.
      You have 3 cheese: "a 1" buys 1 extra vote. A tie excuses Bramble.
    » a sure
      Excuse Acorn, likely with 4 others:   Clover should go (grief 1 for you).
      Excuse Bramble, likely alone:         Clover should go (grief 1 for you).
    > Bramble, whom do you excuse? Enter alone means Bramble.
      You have 3 cheese: "b 1" buys 1 extra vote. A tie excuses Bramble.
    » b 3
      To excuse Acorn:   5 (Acorn +1 bought, Clover, Dusty, Ember)
      To excuse Bramble: 4 (Bramble +3 bought)
      Acorn is excused, and Bramble is on the hook.

    Ballot 2 of 4: excuse Bramble or Clover? Still to come: Dusty, Ember.
      Excuse Bramble, likely with 3 others: Clover should go (grief 2 for you).
      Excuse Clover, likely with 1 other:   Dusty should go (grief 0 for you).
    > Acorn, whom do you excuse? Enter alone means Clover.
      You have 2 cheese: "c 1" buys 1 extra vote. A tie excuses Clover.
    » quit

    The mice adjourn, and the cat goes unbelled.
    Acorn has 0 grief and 2 cheese.
    Bramble has 0 grief and 0 cheese.
    """)
}

test "a refused word tells the number that try does, and a refused number tells none"
    with scenarios {
  replay(two_humans, """
    WHO BELLS THE CAT

    All the mice agree that the cat needs a bell. Nobody agrees who should go.

    The players are Acorn (human) and Bramble (human). The one with the least grief
    after 1 round wins. The seed is 8.

    {chair_rules}

    === Round 1 of 1: Bramble is in the chair ===
    Grief if we send:  Acorn  Bramble  Clover  Dusty  Ember
      Acorn feels          5        3       2      0      1
      Bramble feels        0        5       1      3      2
      Clover feels         3        2       5      0      1
      Dusty feels          1        0       2      5      3
      Ember feels          3        1       0      2      5
    Acorn has 0 grief and 3 cheese.
    Bramble has 0 grief and 3 cheese.

    In a last ballot:
      Acorn would go in place of Clover or Ember
      Bramble would go in place of Acorn
      Clover would go in place of Bramble, Dusty or Ember
      Dusty would go in place of Acorn, Bramble or Ember
      Ember would go in place of Bramble
    > Bramble, put the five mice in order, as in "c a e b d".
      To see how an order would go, begin with "try".
    » abcde

    Bramble sets the agenda: Acorn, Bramble, Clover, Dusty, Ember.

    Ballot 1 of 4: excuse Acorn or Bramble? Still to come: Clover, Dusty, Ember.
      Excuse Acorn, likely with 3 others:   Clover should go (grief 2 for you).
      Excuse Bramble, likely with 1 other:  Clover should go (grief 2 for you).
    > Acorn, whom do you excuse? Enter alone means Acorn.
      You have 3 cheese: "a 1" buys 1 extra vote. A tie excuses Bramble.
    »
      Excuse Acorn, likely with 4 others:   Clover should go (grief 1 for you).
      Excuse Bramble, likely alone:         Clover should go (grief 1 for you).
    > Bramble, whom do you excuse? Enter alone means Bramble.
      You have 3 cheese: "b 1" buys 1 extra vote. A tie excuses Bramble.
    »
      To excuse Acorn:   4 (Acorn, Clover, Dusty, Ember)
      To excuse Bramble: 1 (Bramble)
      Acorn is excused, and Bramble is on the hook.

    Ballot 2 of 4: excuse Bramble or Clover? Still to come: Dusty, Ember.
      Excuse Bramble, likely with 3 others: Clover should go (grief 2 for you).
      Excuse Clover, likely with 1 other:   Dusty should go (grief 0 for you).
    > Acorn, whom do you excuse? Enter alone means Clover.
      You have 3 cheese: "c 1" buys 1 extra vote. A tie excuses Clover.
    » clover sure
    That takes 4 extra votes.
    You don't have that much cheese.
    > Acorn, whom do you excuse? Enter alone means Clover.
      You have 3 cheese: "c 1" buys 1 extra vote. A tie excuses Clover.
    » clover 4
    You don't have that much cheese.
    > Acorn, whom do you excuse? Enter alone means Clover.
      You have 3 cheese: "c 1" buys 1 extra vote. A tie excuses Clover.
    » try clover 4
    You don't have that much cheese.
    > Acorn, whom do you excuse? Enter alone means Clover.
      You have 3 cheese: "c 1" buys 1 extra vote. A tie excuses Clover.
    » try clover sure
    That takes 4 extra votes.
    Suppose that Clover is excused.
    If everyone looks ahead, and nobody buys a vote:
      Bramble or Dusty:  Bramble is excused, 3 to 2.
      Dusty or Ember:    Ember is excused, 3 to 2.
      Dusty goes. Grief: Acorn +0, Bramble +3.
    > Acorn, whom do you excuse? Enter alone means Clover.
      You have 3 cheese: "c 1" buys 1 extra vote. A tie excuses Clover.
    » mice
    Grief if we send:  Acorn  Bramble  Clover  Dusty  Ember
      Acorn feels          5        3       2      0      1
      Bramble feels        0        5       1      3      2
      Clover feels         3        2       5      0      1
      Dusty feels          1        0       2      5      3
      Ember feels          3        1       0      2      5
    Acorn has 0 grief and 3 cheese.
    Bramble has 0 grief and 3 cheese.
    > Acorn, whom do you excuse? Enter alone means Clover.
      You have 3 cheese: "c 1" buys 1 extra vote. A tie excuses Clover.
    » clover 3
      Excuse Bramble, likely with 2 others: Clover should go (grief 1 for you).
      Excuse Clover, likely with 2 others:  Dusty should go (grief 3 for you).
    > Bramble, whom do you excuse? Enter alone means Bramble.
      You have 3 cheese: "b 1" buys 1 extra vote. A tie excuses Clover.
    »
      To excuse Bramble: 3 (Bramble, Dusty, Ember)
      To excuse Clover:  5 (Acorn +3 bought, Clover)
      Clover is excused, and Bramble is on the hook.
      ! Acorn is fonder of Bramble, but votes to excuse Clover for a better ending.
        This way should send Dusty (grief 0), and the other would send Clover
        (grief 2).
      ! Dusty is fonder of Clover, but votes to excuse Bramble for a better ending.
        This way should send Clover (grief 2), and the other would send Dusty
        (grief 5).

    Ballot 3 of 4: excuse Bramble or Dusty? Still to come: Ember.
      Excuse Bramble, likely with 2 others: Dusty should go (grief 0 for you).
      Excuse Dusty, likely with 2 others:   Ember should go (grief 1 for you).
    > Acorn, whom do you excuse? Enter alone means Bramble. You have no cheese.

    The mice adjourn, and the cat goes unbelled.
    Acorn has 0 grief and 0 cheese.
    Bramble has 0 grief and 3 cheese.
    """)
}

test "a voter with no cheese is told that enough takes 1 extra vote" with scenarios {
  replay(
    "--humans 2 --rounds 1 --seed 4",
    """
      WHO BELLS THE CAT

      All the mice agree that the cat needs a bell. Nobody agrees who should go.

      The players are Acorn (human) and Bramble (human). The one with the least grief
      after 1 round wins. The seed is 4.

      {chair_rules}

      === Round 1 of 1: Bramble is in the chair ===
      Grief if we send:  Acorn  Bramble  Clover  Dusty  Ember
        Acorn feels          5        1       3      2      0
        Bramble feels        2        5       1      0      3
        Clover feels         1        3       5      2      0
        Dusty feels          2        3       0      5      1
        Ember feels          0        3       1      2      5
      Acorn has 0 grief and 3 cheese.
      Bramble has 0 grief and 3 cheese.

      In a last ballot:
        Acorn would go in place of Bramble or Dusty
        Bramble would always be excused
        Clover would go in place of Acorn, Bramble or Ember
        Dusty would go in place of Bramble or Clover
        Ember would go in place of Acorn, Bramble or Dusty
      > Bramble, put the five mice in order, as in "c a e b d".
        To see how an order would go, begin with "try".
      » abcde

      Bramble sets the agenda: Acorn, Bramble, Clover, Dusty, Ember.

      Ballot 1 of 4: excuse Acorn or Bramble? Still to come: Clover, Dusty, Ember.
        Excuse Acorn, likely alone:           Clover should go (grief 3 for you).
        Excuse Bramble, likely with 4 others: Clover should go (grief 3 for you).
      > Acorn, whom do you excuse? Enter alone means Acorn.
        You have 3 cheese: "a 1" buys 1 extra vote. A tie excuses Bramble.
      » a 3
        Excuse Acorn, likely with 1 other:    Clover should go (grief 1 for you).
        Excuse Bramble, likely with 3 others: Clover should go (grief 1 for you).
      > Bramble, whom do you excuse? Enter alone means Bramble.
        You have 3 cheese: "b 1" buys 1 extra vote. A tie excuses Bramble.
      »
        To excuse Acorn:   4 (Acorn +3 bought)
        To excuse Bramble: 4 (Bramble, Clover, Dusty, Ember)
        A tie favors the newcomer. Bramble is excused, and Acorn is on the hook.

      Ballot 2 of 4: excuse Acorn or Clover? Still to come: Dusty, Ember.
        Excuse Acorn, likely with 3 others:   Clover should go (grief 3 for you).
        Excuse Clover, likely with 1 other:   Ember should go (grief 0 for you).
      > Acorn, whom do you excuse? Enter alone means Clover. You have no cheese.
      » c enough
      That takes 1 extra vote.
      You don't have that much cheese.
      > Acorn, whom do you excuse? Enter alone means Clover. You have no cheese.
      » c
        Excuse Acorn, likely with 2 others:   Clover should go (grief 1 for you).
        Excuse Clover, likely with 2 others:  Ember should go (grief 3 for you).
      > Bramble, whom do you excuse? Enter alone means Acorn.
        You have 3 cheese: "a 1" buys 1 extra vote. A tie excuses Clover.
      »
        To excuse Acorn:   3 (Bramble, Dusty, Ember)
        To excuse Clover:  2 (Acorn, Clover)
        Acorn is excused, and Clover is on the hook.
        ! Acorn would love to be excused, but votes to excuse Clover for a better
          ending. This way should send Ember (grief 0), and the other would send
          Clover (grief 3).
        ! Ember is fonder of Clover, but votes to excuse Acorn for a better ending.
          This way should send Clover (grief 1), and the other would send Ember
          (grief 5).

      Ballot 3 of 4: excuse Clover or Dusty? Still to come: Ember.
        Excuse Clover, likely with 1 other:   Ember should go (grief 0 for you).
        Excuse Dusty, likely with 3 others:   Clover should go (grief 3 for you).
      > Acorn, whom do you excuse? Enter alone means Clover. You have no cheese.

      The mice adjourn, and the cat goes unbelled.
      Acorn has 0 grief and 0 cheese.
      Bramble has 0 grief and 3 cheese.
      """,
  )
}

test "a later human in a draft game is told the number for sure, and buys enough instead"
    with scenarios {
  replay(
    "--draft --humans 3 --rounds 1 --seed 7",
    """
      WHO BELLS THE CAT

      All the mice agree that the cat needs a bell. Nobody agrees who should go.

      The players are Acorn (human), Bramble (human) and Clover (human). The one with
      the least grief after 1 round wins. The seed is 7.

      {draft_rules}

      === Round 1 of 1: Clover is in the chair ===
      Grief if we send:  Acorn  Bramble  Clover  Dusty  Ember
        Acorn feels          5        2       1      3      0
        Bramble feels        0        5       1      2      3
        Clover feels         3        0       5      1      2
        Dusty feels          3        2       1      5      0
        Ember feels          1        0       2      3      5
      Acorn has 0 grief and 3 cheese.
      Bramble has 0 grief and 3 cheese.
      Clover has 0 grief and 3 cheese.

      In a last ballot:
        Acorn would go in place of Clover or Dusty
        Bramble would go in place of Acorn or Dusty
        Clover would go in place of Bramble or Dusty
        Dusty would go in place of Ember
        Ember would go in place of Acorn, Bramble or Clover

      > Clover, who comes first: Acorn, Bramble, Clover, Dusty or Ember?
        So far: nobody. To see how each would go, type "try".
      » a
      Clover places Acorn first.
      > Bramble, who comes second: Bramble, Clover, Dusty or Ember?
        So far: Acorn. To see how each would go, type "try".
      » b
      Bramble places Bramble second.
      > Acorn, who comes third: Clover, Dusty or Ember?
        So far: Acorn, Bramble. To see how each would go, type "try".
      » c
      Acorn places Clover third.
      > Clover, who comes fourth: Dusty or Ember?
        So far: Acorn, Bramble, Clover. To see how each would go, type "try".
      » d
      Clover places Dusty fourth.

      The agenda is: Acorn, Bramble, Clover, Dusty, Ember.

      Ballot 1 of 4: excuse Acorn or Bramble? Still to come: Clover, Dusty, Ember.
        Excuse Acorn, likely with 3 others:   Dusty should go (grief 3 for you).
        Excuse Bramble, likely with 1 other:  Dusty should go (grief 3 for you).
      > Acorn, whom do you excuse? Enter alone means Acorn.
        You have 3 cheese: "a 1" buys 1 extra vote. A tie excuses Bramble.
      » a 3
        Excuse Acorn, likely with 4 others:   Dusty should go (grief 2 for you).
        Excuse Bramble, likely alone:         Dusty should go (grief 2 for you).
      > Bramble, whom do you excuse? Enter alone means Bramble.
        You have 3 cheese: "b 1" buys 1 extra vote. A tie excuses Bramble.
      » excuse Br SURE
      That takes 9 extra votes.
      You don't have that much cheese.
      > Bramble, whom do you excuse? Enter alone means Bramble.
        You have 3 cheese: "b 1" buys 1 extra vote. A tie excuses Bramble.
      » b enough
        Excuse Acorn, likely with 3 others:   Dusty should go (grief 1 for you).
        Excuse Bramble, likely with 1 other:  Dusty should go (grief 1 for you).
      > Clover, whom do you excuse? Enter alone means Acorn.
        You have 3 cheese: "a 1" buys 1 extra vote. A tie excuses Bramble.
      »
        To excuse Acorn:   7 (Acorn +3 bought, Clover, Dusty, Ember)
        To excuse Bramble: 4 (Bramble +3 bought)
        Acorn is excused, and Bramble is on the hook.

      Ballot 2 of 4: excuse Bramble or Clover? Still to come: Dusty, Ember.
        Excuse Bramble, likely with 2 others: Dusty should go (grief 3 for you).
        Excuse Clover, likely with 2 others:  Dusty should go (grief 3 for you).
      > Acorn, whom do you excuse? Enter alone means Bramble. You have no cheese.
      » quit

      The mice adjourn, and the cat goes unbelled.
      Acorn has 0 grief and 0 cheese.
      Bramble has 0 grief and 0 cheese.
      Clover has 0 grief and 3 cheese.
      """,
  )
}
