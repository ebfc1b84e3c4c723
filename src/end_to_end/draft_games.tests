// The owner's sample games of drafting an agenda. A human types each line that begins with "»".
import server/scenarios
import ./transcript { draft_rules, replay }

test "a human tries each mouse, and drafts with a computer" with scenarios {
  replay(
    "--draft --seed 3",
    """
      WHO BELLS THE CAT

      All the mice agree that the cat needs a bell. Nobody agrees who should go.

      The players are Acorn (human) and Bramble (computer). The one with the least
      grief after 3 rounds wins. The seed is 3.

      {draft_rules}

      === Round 1 of 3: Bramble is in the chair ===
      Grief if we send:  Acorn  Bramble  Clover  Dusty  Ember
        Acorn feels          5        1       3      0      2
        Bramble feels        1        5       3      2      0
        Clover feels         1        2       5      3      0
        Dusty feels          1        2       0      5      3
        Ember feels          0        2       1      3      5
      Acorn has 0 grief and 3 cheese.
      Bramble has 0 grief and 3 cheese.

      In a last ballot:
        Acorn would go in place of Bramble, Clover or Dusty
        Bramble would go in place of Dusty or Ember
        Clover would go in place of Bramble
        Dusty would go in place of Clover
        Ember would go in place of Acorn, Clover or Dusty

      Bramble places Clover first.
      > Acorn, who comes second: Acorn, Bramble, Dusty or Ember?
        So far: Clover. To see how each would go, type "try".
      » try
        Place Acorn: Acorn should go (grief 5 for you, lead -4).
        Place Bramble: Ember should go (grief 2 for you, lead -2).
        Place Dusty: Ember should go (grief 2 for you, lead -2).
        Place Ember: Acorn should go (grief 5 for you, lead -4).
      > Acorn, who comes second: Acorn, Bramble, Dusty or Ember?
        So far: Clover. To see how each would go, type "try".
      » try e
      The agenda should be: Clover, Ember, Acorn, Bramble, Dusty.
      If everyone looks ahead, and nobody buys a vote:
        Clover or Ember:   Clover is excused, 3 to 2.
        Ember or Acorn:    Ember is excused, 4 to 1.
        Acorn or Bramble:  Bramble is excused, 4 to 1.
        Acorn or Dusty:    Dusty is excused, 4 to 1.
        Acorn goes. Grief: Acorn +5, Bramble +1.
      > Acorn, who comes second: Acorn, Bramble, Dusty or Ember?
        So far: Clover. To see how each would go, type "try".
      » EMB
      Acorn places Ember second.
      Bramble places Acorn third.
      > Acorn, who comes fourth: Bramble or Dusty?
        So far: Clover, Ember, Acorn. To see how each would go, type "try".
      » try
        Place Bramble: Acorn should go (grief 5 for you, lead -4).
        Place Dusty: Acorn should go (grief 5 for you, lead -4).
      > Acorn, who comes fourth: Bramble or Dusty?
        So far: Clover, Ember, Acorn. To see how each would go, type "try".
      » bramble
      Acorn places Bramble fourth.

      The agenda is: Clover, Ember, Acorn, Bramble, Dusty.

      Ballot 1 of 4: excuse Clover or Ember? Still to come: Acorn, Bramble, Dusty.
        Excuse Clover, likely with 2 others:  Acorn should go (grief 5 for you).
        Excuse Ember, likely with 2 others:   Acorn should go (grief 5 for you).
      > Acorn, whom do you excuse? Enter alone means Clover.
        You have 3 cheese: "c 1" buys 1 extra vote. A tie excuses Ember.
      » quit

      The mice adjourn, and the cat goes unbelled.
      Acorn has 0 grief and 3 cheese.
      Bramble has 0 grief and 3 cheese.
      """,
  )
}

test "a line that places no mouse is refused, and the same player is asked again" with scenarios {
  replay(
    "--draft --humans 2 --seed 8",
    """
      WHO BELLS THE CAT

      All the mice agree that the cat needs a bell. Nobody agrees who should go.

      The players are Acorn (human) and Bramble (human). The one with the least grief
      after 3 rounds wins. The seed is 8.

      {draft_rules}

      === Round 1 of 3: Bramble is in the chair ===
      Grief if we send:  Acorn  Bramble  Clover  Dusty  Ember
        Acorn feels          5        3       2      0      1
        Bramble feels        0        5       1      3      2
        Clover feels         3        2       5      0      1
        Dusty feels          1        0       2      5      3
        Ember feels          3        1       0      2      5
      Acorn has 0 grief and 3 cheese.
      Bramble has 0 grief and 3 cheese.

      In a last ballot:
        Acorn would go in place of Clover or Ember
        Bramble would go in place of Acorn
        Clover would go in place of Bramble, Dusty or Ember
        Dusty would go in place of Acorn, Bramble or Ember
        Ember would go in place of Bramble

      > Bramble, who comes first: Acorn, Bramble, Clover, Dusty or Ember?
        So far: nobody. To see how each would go, type "try".
      »
      Name one mouse to place next.
      > Bramble, who comes first: Acorn, Bramble, Clover, Dusty or Ember?
        So far: nobody. To see how each would go, type "try".
      » caebd
      I don't know that mouse. Type "help" to see what you can say.
      > Bramble, who comes first: Acorn, Bramble, Clover, Dusty or Ember?
        So far: nobody. To see how each would go, type "try".
      » c a
      Name one mouse to place next.
      > Bramble, who comes first: Acorn, Bramble, Clover, Dusty or Ember?
        So far: nobody. To see how each would go, type "try".
      » clover
      Bramble places Clover first.
      > Acorn, who comes second: Acorn, Bramble, Dusty or Ember?
        So far: Clover. To see how each would go, type "try".
      » c
      That mouse is already on the agenda.
      > Acorn, who comes second: Acorn, Bramble, Dusty or Ember?
        So far: Clover. To see how each would go, type "try".
      » try clover
      That mouse is already on the agenda.
      > Acorn, who comes second: Acorn, Bramble, Dusty or Ember?
        So far: Clover. To see how each would go, type "try".
      » try a b
      Name one mouse to place next.
      > Acorn, who comes second: Acorn, Bramble, Dusty or Ember?
        So far: Clover. To see how each would go, type "try".
      » dusty 1
      Name one mouse to place next.
      > Acorn, who comes second: Acorn, Bramble, Dusty or Ember?
        So far: Clover. To see how each would go, type "try".
      » ,
      I don't know that mouse. Type "help" to see what you can say.
      > Acorn, who comes second: Acorn, Bramble, Dusty or Ember?
        So far: Clover. To see how each would go, type "try".
      » mice
      Grief if we send:  Acorn  Bramble  Clover  Dusty  Ember
        Acorn feels          5        3       2      0      1
        Bramble feels        0        5       1      3      2
        Clover feels         3        2       5      0      1
        Dusty feels          1        0       2      5      3
        Ember feels          3        1       0      2      5
      Acorn has 0 grief and 3 cheese.
      Bramble has 0 grief and 3 cheese.
      > Acorn, who comes second: Acorn, Bramble, Dusty or Ember?
        So far: Clover. To see how each would go, type "try".
      » d
      Acorn places Dusty second.
      > Bramble, who comes third: Acorn, Bramble or Ember?
        So far: Clover, Dusty. To see how each would go, type "try".
      » a
      Bramble places Acorn third.
      > Acorn, who comes fourth: Bramble or Ember?
        So far: Clover, Dusty, Acorn. To see how each would go, type "try".

      The mice adjourn, and the cat goes unbelled.
      Acorn has 0 grief and 3 cheese.
      Bramble has 0 grief and 3 cheese.
      """,
  )
}

test "three players draft in turn, from each chair" with scenarios {
  replay(
    "--draft --rivals 2 --rounds 1 --seed 171",
    """
      WHO BELLS THE CAT

      All the mice agree that the cat needs a bell. Nobody agrees who should go.

      The players are Acorn (human), Bramble (computer) and Clover (computer). The
      one with the least grief after 1 round wins. The seed is 171.

      {draft_rules}

      === Round 1 of 1: Clover is in the chair ===
      Grief if we send:  Acorn  Bramble  Clover  Dusty  Ember
        Acorn feels          5        1       2      0      3
        Bramble feels        2        5       0      1      3
        Clover feels         1        2       5      3      0
        Dusty feels          1        2       0      5      3
        Ember feels          0        1       3      2      5
      Acorn has 0 grief and 3 cheese.
      Bramble has 0 grief and 3 cheese.
      Clover has 0 grief and 3 cheese.

      In a last ballot:
        Acorn would go in place of Bramble, Dusty or Ember
        Bramble would go in place of Clover, Dusty or Ember
        Clover would go in place of Acorn or Ember
        Dusty would go in place of Clover or Ember
        Ember would always be excused

      Clover places Acorn first.
      Bramble places Ember second.
      > Acorn, who comes third: Bramble, Clover or Dusty?
        So far: Acorn, Ember. To see how each would go, type "try".
      » clover
      Acorn places Clover third.
      Clover places Dusty fourth.

      The agenda is: Acorn, Ember, Clover, Dusty, Bramble.

      Ballot 1 of 4: excuse Acorn or Ember? Still to come: Clover, Dusty, Bramble.
        Excuse Acorn, likely alone:           Bramble should go (grief 1 for you).
        Excuse Ember, likely with 4 others:   Acorn should go (grief 5 for you).
      > Acorn, whom do you excuse? Enter alone means Acorn.
        You have 3 cheese: "a 1" buys 1 extra vote. A tie excuses Ember.
      »
        To excuse Acorn:   1 (Acorn)
        To excuse Ember:   4 (Bramble, Clover, Dusty, Ember)
        Ember is excused, and Acorn is on the hook.
        ! Clover is fonder of Acorn, but votes to excuse Ember for a better ending.
          This way should send Acorn (grief 1), and the other would send Bramble
          (grief 2).

      Ballot 2 of 4: excuse Acorn or Clover? Still to come: Dusty, Bramble.
        Excuse Acorn, likely alone:           Bramble should go (grief 1 for you).
        Excuse Clover, likely with 4 others:  Acorn should go (grief 5 for you).
      > Acorn, whom do you excuse? Enter alone means Acorn.
        You have 3 cheese: "a 1" buys 1 extra vote. A tie excuses Clover.
      »
        To excuse Acorn:   1 (Acorn)
        To excuse Clover:  4 (Bramble, Clover, Dusty, Ember)
        Clover is excused, and Acorn is on the hook.
        ! Bramble is fonder of Acorn, but votes to excuse Clover for a better ending.
          This way should send Acorn (grief 2), and the other would send Bramble
          (grief 5).
        ! Dusty is fonder of Acorn, but votes to excuse Clover for a better ending.
          This way should send Acorn (grief 1), and the other would send Bramble
          (grief 2).

      Ballot 3 of 4: excuse Acorn or Dusty? Still to come: Bramble.
        Excuse Acorn, likely alone:           Bramble should go (grief 1 for you).
        Excuse Dusty, likely with 4 others:   Acorn should go (grief 5 for you).
      > Acorn, whom do you excuse? Enter alone means Acorn.
        You have 3 cheese: "a 1" buys 1 extra vote. A tie excuses Dusty.
      »
        To excuse Acorn:   1 (Acorn)
        To excuse Dusty:   4 (Bramble, Clover, Dusty, Ember)
        Dusty is excused, and Acorn is on the hook.
        ! Bramble is fonder of Acorn, but votes to excuse Dusty for a better ending.
          This way should send Acorn (grief 2), and the other would send Bramble
          (grief 5).

      Ballot 4 of 4: excuse Acorn or Bramble? The other one goes.
        Excuse Acorn, likely alone:           Bramble should go (grief 1 for you).
        Excuse Bramble, likely with 4 others: Acorn should go (grief 5 for you).
      > Acorn, whom do you excuse? Enter alone means Acorn.
        You have 3 cheese: "a 1" buys 1 extra vote. A tie excuses Bramble.
      »
        To excuse Acorn:   1 (Acorn)
        To excuse Bramble: 4 (Bramble, Clover, Dusty, Ember)
        Bramble is excused, and Acorn is on the hook.

      Acorn must bell the cat, just as the agenda promised.
      Acorn makes a short will, and tiptoes out along the baseboard.
      Grief: Acorn +5, Bramble +2, Clover +1.

      Acorn is home by dawn, a few whiskers short. By noon the cat has slipped the
      bell, and by supper all the friendships have changed.

      === Round 1 of 1: Bramble is in the chair ===
      Grief if we send:  Acorn  Bramble  Clover  Dusty  Ember
        Acorn feels          5        1       2      3      0
        Bramble feels        0        5       3      1      2
        Clover feels         3        1       5      0      2
        Dusty feels          2        3       1      5      0
        Ember feels          0        2       3      1      5
      Acorn has 5 grief and 4 cheese.
      Bramble has 2 grief and 4 cheese.
      Clover has 1 grief and 4 cheese.

      In a last ballot:
        Acorn would go in place of Bramble, Clover or Dusty
        Bramble would go in place of Clover
        Clover would always be excused
        Dusty would go in place of Bramble, Clover or Ember
        Ember would go in place of Acorn, Bramble or Clover

      Bramble places Bramble first.
      > Acorn, who comes second: Acorn, Clover, Dusty or Ember?
        So far: Bramble. To see how each would go, type "try".
      » clover
      Acorn places Clover second.
      Clover places Dusty third.
      Bramble places Ember fourth.

      The agenda is: Bramble, Clover, Dusty, Ember, Acorn.

      Ballot 1 of 4: excuse Bramble or Clover? Still to come: Dusty, Ember, Acorn.
        Excuse Bramble, likely with 2 others: Ember should go (grief 0 for you).
        Excuse Clover, likely with 2 others:  Ember should go (grief 0 for you).
      > Acorn, whom do you excuse? Enter alone means Clover.
        You have 4 cheese: "c 1" buys 1 extra vote. A tie excuses Clover.
      » quit

      The mice adjourn, and the cat goes unbelled.
      Acorn has 5 grief and 4 cheese.
      Bramble has 2 grief and 4 cheese.
      Clover has 1 grief and 4 cheese.
      """,
  )
}

test "with five players, one gets no turn in the draft" with scenarios {
  replay(
    "--draft --rivals 4 --seed 21",
    """
      WHO BELLS THE CAT

      All the mice agree that the cat needs a bell. Nobody agrees who should go.

      The players are Acorn (human), Bramble (computer), Clover (computer), Dusty
      (computer) and Ember (computer). The one with the least grief after 3 rounds
      wins. The seed is 21.

      {draft_rules}

      === Round 1 of 3: Ember is in the chair ===
      Grief if we send:  Acorn  Bramble  Clover  Dusty  Ember
        Acorn feels          5        0       1      3      2
        Bramble feels        3        5       0      1      2
        Clover feels         0        1       5      2      3
        Dusty feels          1        2       3      5      0
        Ember feels          2        1       3      0      5
      Acorn has 0 grief and 3 cheese.
      Bramble has 0 grief and 3 cheese.
      Clover has 0 grief and 3 cheese.
      Dusty has 0 grief and 3 cheese.
      Ember has 0 grief and 3 cheese.

      In a last ballot:
        Acorn would go in place of Bramble or Clover
        Bramble would go in place of Clover, Dusty or Ember
        Clover would go in place of Dusty or Ember
        Dusty would go in place of Acorn or Ember
        Ember would go in place of Acorn

      Ember places Ember first.
      Dusty places Dusty second.
      Clover places Acorn third.
      Bramble places Bramble fourth.

      The agenda is: Ember, Dusty, Acorn, Bramble, Clover.

      Ballot 1 of 4: excuse Ember or Dusty? Still to come: Acorn, Bramble, Clover.
        Excuse Ember, likely with 3 others:   Acorn should go (grief 5 for you).
        Excuse Dusty, likely with 1 other:    Acorn should go (grief 5 for you).
      > Acorn, whom do you excuse? Enter alone means Dusty.
        You have 3 cheese: "d 1" buys 1 extra vote. A tie excuses Dusty.

      The mice adjourn, and the cat goes unbelled.
      Acorn has 0 grief and 3 cheese.
      Bramble has 0 grief and 3 cheese.
      Clover has 0 grief and 3 cheese.
      Dusty has 0 grief and 3 cheese.
      Ember has 0 grief and 3 cheese.
      """,
  )
}

test "a computer in a draft game buys votes for a lead, and not just for less grief"
    with scenarios {
  replay(
    "--draft --rounds 1 --seed 577",
    """
      WHO BELLS THE CAT

      All the mice agree that the cat needs a bell. Nobody agrees who should go.

      The players are Acorn (human) and Bramble (computer). The one with the least
      grief after 1 round wins. The seed is 577.

      {draft_rules}

      === Round 1 of 1: Bramble is in the chair ===
      Grief if we send:  Acorn  Bramble  Clover  Dusty  Ember
        Acorn feels          5        3       2      1      0
        Bramble feels        3        5       1      2      0
        Clover feels         0        1       5      3      2
        Dusty feels          0        2       3      5      1
        Ember feels          2        1       3      0      5
      Acorn has 0 grief and 3 cheese.
      Bramble has 0 grief and 3 cheese.

      In a last ballot:
        Acorn would go in place of Bramble, Clover or Ember
        Bramble would go in place of Clover
        Clover would always be excused
        Dusty would go in place of Acorn, Bramble or Clover
        Ember would go in place of Bramble, Clover or Dusty

      Bramble places Bramble first.
      > Acorn, who comes second: Acorn, Clover, Dusty or Ember?
        So far: Bramble. To see how each would go, type "try".
      » a
      Acorn places Acorn second.
      Bramble places Dusty third.
      > Acorn, who comes fourth: Clover or Ember?
        So far: Bramble, Acorn, Dusty. To see how each would go, type "try".
      » clover
      Acorn places Clover fourth.

      The agenda is: Bramble, Acorn, Dusty, Clover, Ember.

      Ballot 1 of 4: excuse Bramble or Acorn? Still to come: Dusty, Clover, Ember.
        Excuse Bramble, likely with 3 others: Acorn should go (grief 5 for you).
        Excuse Acorn, likely with 1 other:    Ember should go (grief 0 for you).
      > Acorn, whom do you excuse? Enter alone means Acorn.
        You have 3 cheese: "a 1" buys 1 extra vote. A tie excuses Acorn.
      »
        To excuse Bramble: 3 (Clover, Dusty, Ember)
        To excuse Acorn:   2 (Acorn, Bramble)
        Bramble is excused, and Acorn is on the hook.
        ! Bramble would love to be excused, but votes to excuse Acorn for a better
          ending. This way should send Ember (grief 0), and the other would send
          Acorn (grief 3).
        ! Ember is fonder of Acorn, but votes to excuse Bramble for a better ending.
          This way should send Acorn (grief 2), and the other would send Ember (grief
          5).

      Ballot 2 of 4: excuse Acorn or Dusty? Still to come: Clover, Ember.
        Excuse Acorn, likely with 1 other:    Ember should go (grief 0 for you).
        Excuse Dusty, likely with 3 others:   Acorn should go (grief 5 for you).
      > Acorn, whom do you excuse? Enter alone means Acorn.
        You have 3 cheese: "a 1" buys 1 extra vote. A tie excuses Dusty.
      »
        To excuse Acorn:   2 (Acorn, Bramble)
        To excuse Dusty:   3 (Clover, Dusty, Ember)
        Dusty is excused, and Acorn is on the hook.
        ! Ember is fonder of Acorn, but votes to excuse Dusty for a better ending.
          This way should send Acorn (grief 2), and the other would send Ember (grief
          5).

      Ballot 3 of 4: excuse Acorn or Clover? Still to come: Ember.
        Excuse Acorn, likely with 1 other:    Ember should go (grief 0 for you).
        Excuse Clover, likely with 3 others:  Acorn should go (grief 5 for you).
      > Acorn, whom do you excuse? Enter alone means Acorn.
        You have 3 cheese: "a 1" buys 1 extra vote. A tie excuses Clover.
      »
        To excuse Acorn:   2 (Acorn, Bramble)
        To excuse Clover:  3 (Clover, Dusty, Ember)
        Clover is excused, and Acorn is on the hook.

      Ballot 4 of 4: excuse Acorn or Ember? The other one goes.
        Excuse Acorn, likely with 1 other:    Ember should go (grief 0 for you).
        Excuse Ember, likely with 3 others:   Acorn should go (grief 5 for you).
      > Acorn, whom do you excuse? Enter alone means Acorn.
        You have 3 cheese: "a 1" buys 1 extra vote. A tie excuses Ember.
      »
        To excuse Acorn:   2 (Acorn, Bramble)
        To excuse Ember:   3 (Clover, Dusty, Ember)
        Ember is excused, and Acorn is on the hook.

      Acorn must bell the cat, just as the agenda promised.
      Acorn makes a short will, and tiptoes out along the baseboard.
      Grief: Acorn +5, Bramble +3.

      Acorn is home by dawn, a few whiskers short. By noon the cat has slipped the
      bell, and by supper all the friendships have changed.

      === Round 1 of 1: Acorn is in the chair (last night) ===
      Grief if we send:  Acorn  Bramble  Clover  Dusty  Ember
        Acorn feels          5        3       0      1      2
        Bramble feels        2        5       0      1      3
        Clover feels         0        2       5      3      1
        Dusty feels          3        1       2      5      0
        Ember feels          1        0       3      2      5
      Acorn has 5 grief and 4 cheese.
      Bramble has 3 grief and 4 cheese.

      In a last ballot:
        Acorn would go in place of Dusty or Ember
        Bramble would go in place of Acorn, Clover or Dusty
        Clover would go in place of Acorn, Dusty or Ember
        Dusty would go in place of Ember
        Ember would go in place of Bramble

      > Acorn, who comes first: Acorn, Bramble, Clover, Dusty or Ember?
        So far: nobody. To see how each would go, type "try".
      » bramble
      Acorn places Bramble first.
      Bramble places Ember second.
      > Acorn, who comes third: Acorn, Clover or Dusty?
        So far: Bramble, Ember. To see how each would go, type "try".
      » acorn
      Acorn places Acorn third.
      Bramble places Dusty fourth.

      The agenda is: Bramble, Ember, Acorn, Dusty, Clover.

      Ballot 1 of 4: excuse Bramble or Ember? Still to come: Acorn, Dusty, Clover.
        Excuse Bramble, likely with 1 other:  Clover should go (grief 0 for you).
        Excuse Ember, likely with 3 others:   Bramble should go (grief 3 for you).
      > Acorn, whom do you excuse? Enter alone means Bramble.
        You have 4 cheese: "b 1" buys 1 extra vote. A tie excuses Ember.
      »
        To excuse Bramble: 4 (Acorn, Bramble +2 bought)
        To excuse Ember:   3 (Clover, Dusty, Ember)
        Bramble is excused, and Ember is on the hook.
        ! Clover is fonder of Bramble, but votes to excuse Ember for a better ending.
          This way should send Bramble (grief 2), and the other would send Clover
          (grief 5).
        ! Dusty is fonder of Bramble, but votes to excuse Ember for a better ending.
          This way should send Bramble (grief 1), and the other would send Clover
          (grief 2).

      Ballot 2 of 4: excuse Ember or Acorn? Still to come: Dusty, Clover.
        Excuse Ember, likely with 3 others:   Clover should go (grief 0 for you).
        Excuse Acorn, likely with 1 other:    Clover should go (grief 0 for you).
      > Acorn, whom do you excuse? Enter alone means Acorn.
        You have 4 cheese: "a 1" buys 1 extra vote. A tie excuses Acorn.
      »
        To excuse Ember:   3 (Bramble, Clover, Ember)
        To excuse Acorn:   2 (Acorn, Dusty)
        Ember is excused, and Acorn is on the hook.

      Ballot 3 of 4: excuse Acorn or Dusty? Still to come: Clover.
        Excuse Acorn, likely with 1 other:    Clover should go (grief 0 for you).
        Excuse Dusty, likely with 3 others:   Clover should go (grief 0 for you).
      > Acorn, whom do you excuse? Enter alone means Acorn.
        You have 4 cheese: "a 1" buys 1 extra vote. A tie excuses Dusty.
      »
        To excuse Acorn:   2 (Acorn, Bramble)
        To excuse Dusty:   3 (Clover, Dusty, Ember)
        Dusty is excused, and Acorn is on the hook.

      Ballot 4 of 4: excuse Acorn or Clover? The other one goes.
        Excuse Acorn, likely with 2 others:   Clover should go (grief 0 for you).
        Excuse Clover, likely with 2 others:  Acorn should go (grief 5 for you).
      > Acorn, whom do you excuse? Enter alone means Acorn.
        You have 4 cheese: "a 1" buys 1 extra vote. A tie excuses Clover.
      »
        To excuse Acorn:   3 (Acorn, Bramble, Dusty)
        To excuse Clover:  2 (Clover, Ember)
        Acorn is excused, and Clover is on the hook.

      Clover must bell the cat, though the agenda was expected to send Bramble.
      Clover muffles the bell in a sock, and slips under the pantry door.
      Grief: Acorn +0, Bramble +0.

      === At last, the bell stays on ===
      Acorn has 5 grief and 4 cheese.
      Bramble has 3 grief and 2 cheese.
      Bramble wins!
      """,
  )
}

test "a computer in a draft game buys nothing if its lead is the same either way" with scenarios {
  replay(
    "--draft --seed 139",
    """
      WHO BELLS THE CAT

      All the mice agree that the cat needs a bell. Nobody agrees who should go.

      The players are Acorn (human) and Bramble (computer). The one with the least
      grief after 3 rounds wins. The seed is 139.

      {draft_rules}

      === Round 1 of 3: Bramble is in the chair ===
      Grief if we send:  Acorn  Bramble  Clover  Dusty  Ember
        Acorn feels          5        1       3      2      0
        Bramble feels        3        5       1      0      2
        Clover feels         1        3       5      2      0
        Dusty feels          0        3       1      5      2
        Ember feels          0        3       2      1      5
      Acorn has 0 grief and 3 cheese.
      Bramble has 0 grief and 3 cheese.

      In a last ballot:
        Acorn would go in place of Bramble, Clover or Dusty
        Bramble would always be excused
        Clover would go in place of Bramble or Ember
        Dusty would go in place of Bramble or Clover
        Ember would go in place of Acorn, Bramble or Dusty

      Bramble places Acorn first.
      > Acorn, who comes second: Bramble, Clover, Dusty or Ember?
        So far: Acorn. To see how each would go, type "try".
      » Ember
      Acorn places Ember second.
      Bramble places Dusty third.
      > Acorn, who comes fourth: Bramble or Clover?
        So far: Acorn, Ember, Dusty. To see how each would go, type "try".
      » Clover
      Acorn places Clover fourth.

      The agenda is: Acorn, Ember, Dusty, Clover, Bramble.

      Ballot 1 of 4: excuse Acorn or Ember? Still to come: Dusty, Clover, Bramble.
        Excuse Acorn, likely with 1 other:    Dusty should go (grief 2 for you).
        Excuse Ember, likely with 3 others:   Acorn should go (grief 5 for you).
      > Acorn, whom do you excuse? Enter alone means Acorn.
        You have 3 cheese: "a 1" buys 1 extra vote. A tie excuses Ember.
      »
        To excuse Acorn:   2 (Acorn, Bramble)
        To excuse Ember:   3 (Clover, Dusty, Ember)
        Ember is excused, and Acorn is on the hook.
        ! Clover is fonder of Acorn, but votes to excuse Ember for a better ending.
          This way should send Acorn (grief 1), and the other would send Dusty (grief
          2).

      Ballot 2 of 4: excuse Acorn or Dusty? Still to come: Clover, Bramble.
        Excuse Acorn, likely with 1 other:    Dusty should go (grief 2 for you).
        Excuse Dusty, likely with 3 others:   Acorn should go (grief 5 for you).
      > Acorn, whom do you excuse? Enter alone means Acorn.
        You have 3 cheese: "a 1" buys 1 extra vote. A tie excuses Dusty.
      »
        To excuse Acorn:   2 (Acorn, Bramble)
        To excuse Dusty:   3 (Clover, Dusty, Ember)
        Dusty is excused, and Acorn is on the hook.

      Ballot 3 of 4: excuse Acorn or Clover? Still to come: Bramble.
        Excuse Acorn, likely with 1 other:    Clover should go (grief 3 for you).
        Excuse Clover, likely with 3 others:  Acorn should go (grief 5 for you).
      > Acorn, whom do you excuse? Enter alone means Acorn.
        You have 3 cheese: "a 1" buys 1 extra vote. A tie excuses Clover.
      »
        To excuse Acorn:   2 (Acorn, Bramble)
        To excuse Clover:  3 (Clover, Dusty, Ember)
        Clover is excused, and Acorn is on the hook.

      Ballot 4 of 4: excuse Acorn or Bramble? The other one goes.
        Excuse Acorn, likely alone:           Bramble should go (grief 1 for you).
        Excuse Bramble, likely with 4 others: Acorn should go (grief 5 for you).
      > Acorn, whom do you excuse? Enter alone means Acorn.
        You have 3 cheese: "a 1" buys 1 extra vote. A tie excuses Bramble.
      »
        To excuse Acorn:   1 (Acorn)
        To excuse Bramble: 4 (Bramble, Clover, Dusty, Ember)
        Bramble is excused, and Acorn is on the hook.

      Acorn must bell the cat, just as the agenda promised.
      Acorn makes a short will, and tiptoes out along the baseboard.
      Grief: Acorn +5, Bramble +3.

      Acorn is home by dawn, a few whiskers short. By noon the cat has slipped the
      bell, and by supper all the friendships have changed.

      === Round 1 of 3: Acorn is in the chair ===
      Grief if we send:  Acorn  Bramble  Clover  Dusty  Ember
        Acorn feels          5        3       1      2      0
        Bramble feels        0        5       3      1      2
        Clover feels         0        3       5      2      1
        Dusty feels          1        0       3      5      2
        Ember feels          3        1       0      2      5
      Acorn has 5 grief and 4 cheese.
      Bramble has 3 grief and 4 cheese.

      In a last ballot:
        Acorn would go in place of Clover, Dusty or Ember
        Bramble would go in place of Acorn
        Clover would go in place of Bramble or Dusty
        Dusty would go in place of Bramble
        Ember would go in place of Bramble, Clover or Dusty

      > Acorn, who comes first: Acorn, Bramble, Clover, Dusty or Ember?
        So far: nobody. To see how each would go, type "try".
      » quit

      The mice adjourn, and the cat goes unbelled.
      Acorn has 5 grief and 4 cheese.
      Bramble has 3 grief and 4 cheese.
      """,
  )
}

test "an empty line votes for the least grief, even when that loses the game" with scenarios {
  replay(
    "--draft --rounds 1 --seed 297",
    """
      WHO BELLS THE CAT

      All the mice agree that the cat needs a bell. Nobody agrees who should go.

      The players are Acorn (human) and Bramble (computer). The one with the least
      grief after 1 round wins. The seed is 297.

      {draft_rules}

      === Round 1 of 1: Bramble is in the chair ===
      Grief if we send:  Acorn  Bramble  Clover  Dusty  Ember
        Acorn feels          5        2       0      1      3
        Bramble feels        3        5       0      2      1
        Clover feels         3        1       5      2      0
        Dusty feels          3        0       2      5      1
        Ember feels          1        2       3      0      5
      Acorn has 0 grief and 3 cheese.
      Bramble has 0 grief and 3 cheese.

      In a last ballot:
        Acorn would always be excused
        Bramble would go in place of Acorn, Clover or Ember
        Clover would go in place of Acorn, Dusty or Ember
        Dusty would go in place of Acorn or Bramble
        Ember would go in place of Acorn or Dusty

      Bramble places Ember first.
      > Acorn, who comes second: Acorn, Bramble, Clover or Dusty?
        So far: Ember. To see how each would go, type "try".
      » a
      Acorn places Acorn second.
      Bramble places Clover third.
      > Acorn, who comes fourth: Bramble or Dusty?
        So far: Ember, Acorn, Clover. To see how each would go, type "try".
      » b
      Acorn places Bramble fourth.

      The agenda is: Ember, Acorn, Clover, Bramble, Dusty.

      Ballot 1 of 4: excuse Ember or Acorn? Still to come: Clover, Bramble, Dusty.
        Excuse Ember, likely with 1 other:    Clover should go (grief 0 for you).
        Excuse Acorn, likely with 3 others:   Clover should go (grief 0 for you).
      > Acorn, whom do you excuse? Enter alone means Acorn.
        You have 3 cheese: "a 1" buys 1 extra vote. A tie excuses Acorn.
      »
        To excuse Ember:   1 (Ember)
        To excuse Acorn:   4 (Acorn, Bramble, Clover, Dusty)
        Acorn is excused, and Ember is on the hook.

      Ballot 2 of 4: excuse Ember or Clover? Still to come: Bramble, Dusty.
        Excuse Ember, likely with 2 others:   Clover should go (grief 0 for you).
        Excuse Clover, likely with 2 others:  Ember should go (grief 3 for you).
      > Acorn, whom do you excuse? Enter alone means Ember.
        You have 3 cheese: "e 1" buys 1 extra vote. A tie excuses Clover.
      »
        To excuse Ember:   3 (Acorn, Bramble, Ember)
        To excuse Clover:  2 (Clover, Dusty)
        Ember is excused, and Clover is on the hook.

      Ballot 3 of 4: excuse Clover or Bramble? Still to come: Dusty.
        Excuse Clover, likely with 2 others:  Dusty should go (grief 1 for you).
        Excuse Bramble, likely with 2 others: Clover should go (grief 0 for you).
      > Acorn, whom do you excuse? Enter alone means Bramble.
        You have 3 cheese: "b 1" buys 1 extra vote. A tie excuses Bramble.
      »
        To excuse Clover:  2 (Clover, Ember)
        To excuse Bramble: 3 (Acorn, Bramble, Dusty)
        Bramble is excused, and Clover is on the hook.
        ! Dusty is fonder of Clover, but votes to excuse Bramble for a better ending.
          This way should send Clover (grief 2), and the other would send Dusty
          (grief 5).

      Ballot 4 of 4: excuse Clover or Dusty? The other one goes.
        Excuse Clover, likely with 2 others:  Dusty should go (grief 1 for you).
        Excuse Dusty, likely with 2 others:   Clover should go (grief 0 for you).
      > Acorn, whom do you excuse? Enter alone means Dusty.
        You have 3 cheese: "d 1" buys 1 extra vote. A tie excuses Dusty.
      »
        To excuse Clover:  2 (Clover, Ember)
        To excuse Dusty:   3 (Acorn, Bramble, Dusty)
        Dusty is excused, and Clover is on the hook.

      Clover must bell the cat, just as the agenda promised.
      Clover muffles the bell in a sock, and slips under the pantry door.
      Grief: Acorn +0, Bramble +0.

      Clover is home by dawn, a few whiskers short. By noon the cat has slipped the
      bell, and by supper all the friendships have changed.

      === Round 1 of 1: Acorn is in the chair (last night) ===
      Grief if we send:  Acorn  Bramble  Clover  Dusty  Ember
        Acorn feels          5        0       2      3      1
        Bramble feels        1        5       3      2      0
        Clover feels         2        0       5      1      3
        Dusty feels          2        3       0      5      1
        Ember feels          1        3       0      2      5
      Acorn has 0 grief and 4 cheese.
      Bramble has 0 grief and 4 cheese.

      In a last ballot:
        Acorn would go in place of Bramble or Dusty
        Bramble would go in place of Dusty or Ember
        Clover would go in place of Acorn, Bramble or Dusty
        Dusty would always be excused
        Ember would go in place of Acorn, Clover or Dusty

      > Acorn, who comes first: Acorn, Bramble, Clover, Dusty or Ember?
        So far: nobody. To see how each would go, type "try".
      » a
      Acorn places Acorn first.
      Bramble places Dusty second.
      > Acorn, who comes third: Bramble, Clover or Ember?
        So far: Acorn, Dusty. To see how each would go, type "try".
      » b
      Acorn places Bramble third.
      Bramble places Ember fourth.

      The agenda is: Acorn, Dusty, Bramble, Ember, Clover.

      Ballot 1 of 4: excuse Acorn or Dusty? Still to come: Bramble, Ember, Clover.
        Excuse Acorn, likely with 1 other:    Ember should go (grief 1 for you).
        Excuse Dusty, likely with 3 others:   Ember should go (grief 1 for you).
      > Acorn, whom do you excuse? Enter alone means Acorn.
        You have 4 cheese: "a 1" buys 1 extra vote. A tie excuses Dusty.
      »
        To excuse Acorn:   2 (Acorn, Clover)
        To excuse Dusty:   3 (Bramble, Dusty, Ember)
        Dusty is excused, and Acorn is on the hook.

      Ballot 2 of 4: excuse Acorn or Bramble? Still to come: Ember, Clover.
        Excuse Acorn, likely with 1 other:    Ember should go (grief 1 for you).
        Excuse Bramble, likely with 3 others: Ember should go (grief 1 for you).
      > Acorn, whom do you excuse? Enter alone means Acorn.
        You have 4 cheese: "a 1" buys 1 extra vote. A tie excuses Bramble.
      »
        To excuse Acorn:   2 (Acorn, Clover)
        To excuse Bramble: 3 (Bramble, Dusty, Ember)
        Bramble is excused, and Acorn is on the hook.

      Ballot 3 of 4: excuse Acorn or Ember? Still to come: Clover.
        Excuse Acorn, likely with 2 others:   Ember should go (grief 1 for you).
        Excuse Ember, likely with 2 others:   Clover should go (grief 2 for you).
      > Acorn, whom do you excuse? Enter alone means Acorn.
        You have 4 cheese: "a 1" buys 1 extra vote. A tie excuses Ember.
      »
        To excuse Acorn:   3 (Acorn, Bramble, Clover)
        To excuse Ember:   2 (Dusty, Ember)
        Acorn is excused, and Ember is on the hook.
        ! Clover is fonder of Ember, but votes to excuse Acorn for a better ending.
          This way should send Ember (grief 3), and the other would send Clover
          (grief 5).
        ! Dusty is fonder of Acorn, but votes to excuse Ember for a better ending.
          This way should send Clover (grief 0), and the other would send Ember
          (grief 1).

      Ballot 4 of 4: excuse Ember or Clover? The other one goes.
        Excuse Ember, likely with 2 others:   Clover should go (grief 2 for you).
        Excuse Clover, likely with 2 others:  Ember should go (grief 1 for you).
      > Acorn, whom do you excuse? Enter alone means Clover.
        You have 4 cheese: "c 1" buys 1 extra vote. A tie excuses Clover.
      »
        To excuse Ember:   2 (Dusty, Ember)
        To excuse Clover:  3 (Acorn, Bramble, Clover)
        Clover is excused, and Ember is on the hook.

      Ember must bell the cat, just as the agenda promised.
      Ember says it was going that way anyhow, and marches toward the hearth.
      Grief: Acorn +1, Bramble +0.

      === At last, the bell stays on ===
      Acorn has 1 grief and 4 cheese.
      Bramble has 0 grief and 4 cheese.
      Bramble wins!
      """,
  )
}

test "a rival votes by its own grief, even when that loses the game" with scenarios {
  replay(
    "--draft --rounds 1 --seed 964",
    """
      WHO BELLS THE CAT

      All the mice agree that the cat needs a bell. Nobody agrees who should go.

      The players are Acorn (human) and Bramble (computer). The one with the least
      grief after 1 round wins. The seed is 964.

      {draft_rules}

      === Round 1 of 1: Bramble is in the chair ===
      Grief if we send:  Acorn  Bramble  Clover  Dusty  Ember
        Acorn feels          5        1       0      2      3
        Bramble feels        0        5       1      3      2
        Clover feels         2        3       5      1      0
        Dusty feels          2        1       3      5      0
        Ember feels          3        2       1      0      5
      Acorn has 0 grief and 3 cheese.
      Bramble has 0 grief and 3 cheese.

      In a last ballot:
        Acorn would go in place of Clover
        Bramble would go in place of Acorn
        Clover would go in place of Bramble, Dusty or Ember
        Dusty would go in place of Acorn or Bramble
        Ember would go in place of Acorn, Bramble or Dusty

      Bramble places Bramble first.
      > Acorn, who comes second: Acorn, Clover, Dusty or Ember?
        So far: Bramble. To see how each would go, type "try".
      » a
      Acorn places Acorn second.
      Bramble places Dusty third.
      > Acorn, who comes fourth: Clover or Ember?
        So far: Bramble, Acorn, Dusty. To see how each would go, type "try".
      » c
      Acorn places Clover fourth.

      The agenda is: Bramble, Acorn, Dusty, Clover, Ember.

      Ballot 1 of 4: excuse Bramble or Acorn? Still to come: Dusty, Clover, Ember.
        Excuse Bramble, likely with 2 others: Clover should go (grief 0 for you).
        Excuse Acorn, likely with 2 others:   Clover should go (grief 0 for you).
      > Acorn, whom do you excuse? Enter alone means Acorn.
        You have 3 cheese: "a 1" buys 1 extra vote. A tie excuses Acorn.
      »
        To excuse Bramble: 2 (Bramble, Clover)
        To excuse Acorn:   3 (Acorn, Dusty, Ember)
        Acorn is excused, and Bramble is on the hook.

      Ballot 2 of 4: excuse Bramble or Dusty? Still to come: Clover, Ember.
        Excuse Bramble, likely with 3 others: Clover should go (grief 0 for you).
        Excuse Dusty, likely with 1 other:    Clover should go (grief 0 for you).
      > Acorn, whom do you excuse? Enter alone means Dusty.
        You have 3 cheese: "d 1" buys 1 extra vote. A tie excuses Dusty.
      »
        To excuse Bramble: 3 (Bramble, Clover, Ember)
        To excuse Dusty:   2 (Acorn, Dusty)
        Bramble is excused, and Dusty is on the hook.

      Ballot 3 of 4: excuse Dusty or Clover? Still to come: Ember.
        Excuse Dusty, likely with 2 others:   Clover should go (grief 0 for you).
        Excuse Clover, likely with 2 others:  Ember should go (grief 3 for you).
      > Acorn, whom do you excuse? Enter alone means Dusty.
        You have 3 cheese: "d 1" buys 1 extra vote. A tie excuses Clover.
      »
        To excuse Dusty:   3 (Acorn, Bramble, Ember)
        To excuse Clover:  2 (Clover, Dusty)
        Dusty is excused, and Clover is on the hook.
        ! Dusty would love to be excused, but votes to excuse Clover for a better
          ending. This way should send Ember (grief 0), and the other would send
          Clover (grief 3).
        ! Ember is fonder of Clover, but votes to excuse Dusty for a better ending.
          This way should send Clover (grief 1), and the other would send Ember
          (grief 5).

      Ballot 4 of 4: excuse Clover or Ember? The other one goes.
        Excuse Clover, likely with 2 others:  Ember should go (grief 3 for you).
        Excuse Ember, likely with 2 others:   Clover should go (grief 0 for you).
      > Acorn, whom do you excuse? Enter alone means Ember.
        You have 3 cheese: "e 1" buys 1 extra vote. A tie excuses Ember.
      »
        To excuse Clover:  2 (Clover, Dusty)
        To excuse Ember:   3 (Acorn, Bramble, Ember)
        Ember is excused, and Clover is on the hook.

      Clover must bell the cat, just as the agenda promised.
      Clover muffles the bell in a sock, and slips under the pantry door.
      Grief: Acorn +0, Bramble +1.

      Clover is home by dawn, a few whiskers short. By noon the cat has slipped the
      bell, and by supper all the friendships have changed.

      === Round 1 of 1: Acorn is in the chair (last night) ===
      Grief if we send:  Acorn  Bramble  Clover  Dusty  Ember
        Acorn feels          5        1       0      3      2
        Bramble feels        3        5       0      1      2
        Clover feels         1        2       5      0      3
        Dusty feels          3        0       1      5      2
        Ember feels          0        2       3      1      5
      Acorn has 0 grief and 4 cheese.
      Bramble has 1 grief and 4 cheese.

      In a last ballot:
        Acorn would go in place of Bramble
        Bramble would go in place of Clover or Ember
        Clover would go in place of Acorn, Dusty or Ember
        Dusty would go in place of Acorn, Bramble or Ember
        Ember would go in place of Acorn

      > Acorn, who comes first: Acorn, Bramble, Clover, Dusty or Ember?
        So far: nobody. To see how each would go, type "try".
      » a
      Acorn places Acorn first.
      Bramble places Ember second.
      > Acorn, who comes third: Bramble, Clover or Dusty?
        So far: Acorn, Ember. To see how each would go, type "try".
      » b
      Acorn places Bramble third.
      Bramble places Clover fourth.

      The agenda is: Acorn, Ember, Bramble, Clover, Dusty.

      Ballot 1 of 4: excuse Acorn or Ember? Still to come: Bramble, Clover, Dusty.
        Excuse Acorn, likely with 2 others:   Clover should go (grief 0 for you).
        Excuse Ember, likely with 2 others:   Clover should go (grief 0 for you).
      > Acorn, whom do you excuse? Enter alone means Acorn.
        You have 4 cheese: "a 1" buys 1 extra vote. A tie excuses Ember.
      »
        To excuse Acorn:   3 (Acorn, Bramble, Dusty)
        To excuse Ember:   2 (Clover, Ember)
        Acorn is excused, and Ember is on the hook.

      Ballot 2 of 4: excuse Ember or Bramble? Still to come: Clover, Dusty.
        Excuse Ember, likely with 3 others:   Clover should go (grief 0 for you).
        Excuse Bramble, likely with 1 other:  Clover should go (grief 0 for you).
      > Acorn, whom do you excuse? Enter alone means Ember.
        You have 4 cheese: "e 1" buys 1 extra vote. A tie excuses Bramble.
      »
        To excuse Ember:   4 (Acorn, Clover, Dusty, Ember)
        To excuse Bramble: 1 (Bramble)
        Ember is excused, and Bramble is on the hook.

      Ballot 3 of 4: excuse Bramble or Clover? Still to come: Dusty.
        Excuse Bramble, likely with 2 others: Clover should go (grief 0 for you).
        Excuse Clover, likely with 2 others:  Dusty should go (grief 3 for you).
      > Acorn, whom do you excuse? Enter alone means Bramble.
        You have 4 cheese: "b 1" buys 1 extra vote. A tie excuses Clover.
      »
        To excuse Bramble: 3 (Acorn, Bramble, Dusty)
        To excuse Clover:  2 (Clover, Ember)
        Bramble is excused, and Clover is on the hook.
        ! Dusty is fonder of Clover, but votes to excuse Bramble for a better ending.
          This way should send Clover (grief 1), and the other would send Dusty
          (grief 5).

      Ballot 4 of 4: excuse Clover or Dusty? The other one goes.
        Excuse Clover, likely with 2 others:  Dusty should go (grief 3 for you).
        Excuse Dusty, likely with 2 others:   Clover should go (grief 0 for you).
      > Acorn, whom do you excuse? Enter alone means Dusty.
        You have 4 cheese: "d 1" buys 1 extra vote. A tie excuses Dusty.
      »
        To excuse Clover:  2 (Clover, Ember)
        To excuse Dusty:   3 (Acorn, Bramble, Dusty)
        Dusty is excused, and Clover is on the hook.

      Clover must bell the cat, just as the agenda promised.
      Clover muffles the bell in a sock, and slips under the pantry door.
      Grief: Acorn +0, Bramble +0.

      === At last, the bell stays on ===
      Acorn has 0 grief and 4 cheese.
      Bramble has 1 grief and 4 cheese.
      Acorn wins!
      """,
  )
}

test "a human asks for help in a draft" with scenarios {
  replay(
    "--draft --seed 3",
    """
      WHO BELLS THE CAT

      All the mice agree that the cat needs a bell. Nobody agrees who should go.

      The players are Acorn (human) and Bramble (computer). The one with the least
      grief after 3 rounds wins. The seed is 3.

      {draft_rules}

      === Round 1 of 3: Bramble is in the chair ===
      Grief if we send:  Acorn  Bramble  Clover  Dusty  Ember
        Acorn feels          5        1       3      0      2
        Bramble feels        1        5       3      2      0
        Clover feels         1        2       5      3      0
        Dusty feels          1        2       0      5      3
        Ember feels          0        2       1      3      5
      Acorn has 0 grief and 3 cheese.
      Bramble has 0 grief and 3 cheese.

      In a last ballot:
        Acorn would go in place of Bramble, Clover or Dusty
        Bramble would go in place of Dusty or Ember
        Clover would go in place of Bramble
        Dusty would go in place of Clover
        Ember would go in place of Acorn, Clover or Dusty

      Bramble places Clover first.
      > Acorn, who comes second: Acorn, Bramble, Dusty or Ember?
        So far: Clover. To see how each would go, type "try".
      » ?
      Each night, the players take turns placing the mice on the agenda. Everyone
      votes on which of the first two to excuse. The other stays on the hook and
      faces the next mouse, and whoever is on the hook after the last ballot must
      bell the cat. You then take the grief that the night's table shows.

      Players start with 3 cheese, and get 1 more each later night. One cheese buys
      one extra vote, in secret, win or lose. A tie excuses the newcomer.

      Computer mice reason back from the last ballot, and vote for the ending they
      like best. But they don't foresee cheese, and that's your chance.

      The chair places the first mouse, and the turn passes as the chair does. After
      four turns, the mouse that's left goes last.

      Your lead, for an ending, is the least total grief among the other players
      minus your own, with that ending counted in. It may be negative. Computer
      players place for the greatest lead, and only buy votes to improve it.
      But they vote by their own grief, even when that costs them the game.

      In the draft:
        clover          place Clover next ("c" is enough)
        try             see each mouse's likely ending, with your grief and lead
        try clover      see how the night is expected to go if Clover is placed
      In a ballot:
        clover          vote to excuse Clover ("c" works too)
        clover 2        the same, and buy 2 extra votes
        clover enough   buy the fewest that excuse Clover, if the other mice take
                        their likely sides and buy nothing
        clover sure     buy the fewest that excuse Clover, if the other mice take
                        their likely sides, whatever they buy
        (Enter)         vote for the ending that grieves you least, and buy nothing
                        (this ignores the scores, so it may not be the vote that
                        wins the game)
        try clover      see how the night is expected to go if Clover is excused
        try c enough    the same, and see how many votes that takes ("sure" too)
      At any time:
        mice            show tonight's grief table, and the scores
        help            show this
        quit            leave the game
      > Acorn, who comes second: Acorn, Bramble, Dusty or Ember?
        So far: Clover. To see how each would go, type "try".

      The mice adjourn, and the cat goes unbelled.
      Acorn has 0 grief and 3 cheese.
      Bramble has 0 grief and 3 cheese.
      """,
  )
}

test "three computers draft their own agendas" with scenarios {
  replay(
    "--draft --humans 0 --rivals 3 --rounds 1 --seed 5",
    """
      WHO BELLS THE CAT

      All the mice agree that the cat needs a bell. Nobody agrees who should go.

      The players are Acorn (computer), Bramble (computer) and Clover (computer). The
      one with the least grief after 1 round wins. The seed is 5.

      === Round 1 of 1: Clover is in the chair ===
      Grief if we send:  Acorn  Bramble  Clover  Dusty  Ember
        Acorn feels          5        0       2      3      1
        Bramble feels        0        5       3      1      2
        Clover feels         1        3       5      0      2
        Dusty feels          2        1       3      5      0
        Ember feels          2        3       0      1      5
      Acorn has 0 grief and 3 cheese.
      Bramble has 0 grief and 3 cheese.
      Clover has 0 grief and 3 cheese.

      Clover places Clover first.
      Bramble places Bramble second.
      Acorn places Acorn third.
      Clover places Dusty fourth.

      The agenda is: Clover, Bramble, Acorn, Dusty, Ember.

      Ballot 1 of 4: excuse Clover or Bramble? Still to come: Acorn, Dusty, Ember.
        To excuse Clover:  3 (Acorn, Clover, Dusty)
        To excuse Bramble: 2 (Bramble, Ember)
        Clover is excused, and Bramble is on the hook.

      Ballot 2 of 4: excuse Bramble or Acorn? Still to come: Dusty, Ember.
        To excuse Bramble: 3 (Bramble, Clover, Ember)
        To excuse Acorn:   2 (Acorn, Dusty)
        Bramble is excused, and Acorn is on the hook.

      Ballot 3 of 4: excuse Acorn or Dusty? Still to come: Ember.
        To excuse Acorn:   6 (Acorn +1 bought, Clover +2 bought, Ember)
        To excuse Dusty:   4 (Bramble +2 bought, Dusty)
        Acorn is excused, and Dusty is on the hook.

      Ballot 4 of 4: excuse Dusty or Ember? The other one goes.
        To excuse Dusty:   4 (Acorn +2 bought, Dusty)
        To excuse Ember:   4 (Bramble, Clover +1 bought, Ember)
        A tie favors the newcomer. Ember is excused, and Dusty is on the hook.

      Dusty must bell the cat, just as the agenda promised.
      Dusty sneezes twice, apologizes, and disappears behind the coal scuttle.
      Grief: Acorn +3, Bramble +1, Clover +0.

      Dusty is home by dawn, a few whiskers short. By noon the cat has slipped the
      bell, and by supper all the friendships have changed.

      === Round 1 of 1: Bramble is in the chair ===
      Grief if we send:  Acorn  Bramble  Clover  Dusty  Ember
        Acorn feels          5        3       0      2      1
        Bramble feels        0        5       2      1      3
        Clover feels         3        1       5      0      2
        Dusty feels          0        1       2      5      3
        Ember feels          2        3       0      1      5
      Acorn has 3 grief and 1 cheese.
      Bramble has 1 grief and 2 cheese.
      Clover has 0 grief and 1 cheese.

      Bramble places Clover first.
      Acorn places Acorn second.
      Clover places Ember third.
      Bramble places Bramble fourth.

      The agenda is: Clover, Acorn, Ember, Bramble, Dusty.

      Ballot 1 of 4: excuse Clover or Acorn? Still to come: Ember, Bramble, Dusty.
        To excuse Clover:  2 (Bramble, Clover)
        To excuse Acorn:   4 (Acorn +1 bought, Dusty, Ember)
        Acorn is excused, and Clover is on the hook.
        ! Dusty is fonder of Clover, but votes to excuse Acorn for a better ending.
          This way should send Clover (grief 2), and the other would send Dusty
          (grief 5).

      Ballot 2 of 4: excuse Clover or Ember? Still to come: Bramble, Dusty.
        To excuse Clover:  2 (Bramble, Clover)
        To excuse Ember:   3 (Acorn, Dusty, Ember)
        Ember is excused, and Clover is on the hook.
        ! Bramble is fonder of Ember, but votes to excuse Clover for a better ending.
          This way should send Dusty (grief 1), and the other would send Clover
          (grief 2).

      Ballot 3 of 4: excuse Clover or Bramble? Still to come: Dusty.
        To excuse Clover:  2 (Bramble, Clover)
        To excuse Bramble: 3 (Acorn, Dusty, Ember)
        Bramble is excused, and Clover is on the hook.
        ! Bramble would love to be excused, but votes to excuse Clover for a better
          ending. This way should send Dusty (grief 1), and the other would send
          Clover (grief 2).
        ! Dusty is fonder of Clover, but votes to excuse Bramble for a better ending.
          This way should send Clover (grief 2), and the other would send Dusty
          (grief 5).

      Ballot 4 of 4: excuse Clover or Dusty? The other one goes.
        To excuse Clover:  2 (Bramble, Clover)
        To excuse Dusty:   3 (Acorn, Dusty, Ember)
        Dusty is excused, and Clover is on the hook.

      Clover must bell the cat, just as the agenda promised.
      Clover muffles the bell in a sock, and slips under the pantry door.
      Grief: Acorn +0, Bramble +2, Clover +5.

      Clover is home by dawn, a few whiskers short. By noon the cat has slipped the
      bell, and by supper all the friendships have changed.

      === Round 1 of 1: Acorn is in the chair (last night) ===
      Grief if we send:  Acorn  Bramble  Clover  Dusty  Ember
        Acorn feels          5        0       2      1      3
        Bramble feels        2        5       0      1      3
        Clover feels         2        1       5      0      3
        Dusty feels          2        0       3      5      1
        Ember feels          3        2       0      1      5
      Acorn has 3 grief and 1 cheese.
      Bramble has 3 grief and 3 cheese.
      Clover has 5 grief and 2 cheese.

      Acorn places Bramble first.
      Clover places Dusty second.
      Bramble places Ember third.
      Acorn places Acorn fourth.

      The agenda is: Bramble, Dusty, Ember, Acorn, Clover.

      Ballot 1 of 4: excuse Bramble or Dusty? Still to come: Ember, Acorn, Clover.
        To excuse Bramble: 4 (Bramble +2 bought, Ember)
        To excuse Dusty:   4 (Acorn, Clover +1 bought, Dusty)
        A tie favors the newcomer. Dusty is excused, and Bramble is on the hook.
        ! Clover is fonder of Bramble, but votes to excuse Dusty for a better ending.
          This way should send Bramble (grief 1), and the other would send Clover
          (grief 5).

      Ballot 2 of 4: excuse Bramble or Ember? Still to come: Acorn, Clover.
        To excuse Bramble: 2 (Bramble, Ember)
        To excuse Ember:   3 (Acorn, Clover, Dusty)
        Ember is excused, and Bramble is on the hook.
        ! Ember would love to be excused, but votes to excuse Bramble for a better
          ending. This way should send Clover (grief 0), and the other would send
          Bramble (grief 2).

      Ballot 3 of 4: excuse Bramble or Acorn? Still to come: Clover.
        To excuse Bramble: 2 (Bramble, Ember)
        To excuse Acorn:   3 (Acorn, Clover, Dusty)
        Acorn is excused, and Bramble is on the hook.
        ! Ember is fonder of Acorn, but votes to excuse Bramble for a better ending.
          This way should send Clover (grief 0), and the other would send Bramble
          (grief 2).

      Ballot 4 of 4: excuse Bramble or Clover? The other one goes.
        To excuse Bramble: 2 (Bramble, Ember)
        To excuse Clover:  3 (Acorn, Clover, Dusty)
        Clover is excused, and Bramble is on the hook.

      Bramble must bell the cat, just as the agenda promised.
      Bramble demands a recount, is refused, and stamps off with the ribbon.
      Grief: Acorn +0, Bramble +5, Clover +1.

      === At last, the bell stays on ===
      Acorn has 3 grief and 1 cheese.
      Bramble has 8 grief and 1 cheese.
      Clover has 6 grief and 1 cheese.
      Acorn wins!
      """,
  )
}
