// The owner's sample games without a draft. A human types each line that begins with "»".
import server/scenarios
import ../main { two_humans }
import ./transcript { chair_rules, replay }

test "without --draft, the chair still sets the whole agenda" with scenarios {
  replay(two_humans, """
    WHO BELLS THE CAT

    All the mice agree that the cat needs a bell. Nobody agrees who should go.

    The players are Acorn (human) and Bramble (human). The one with the least grief
    after 1 round wins. The seed is 8.

    {chair_rules}

    === Round 1 of 1: Bramble is in the chair ===
    Grief if we send:  Acorn  Bramble  Clover  Dusty  Ember
      Acorn feels          5        3       2      0      1
      Bramble feels        0        5       1      3      2
      Clover feels         3        2       5      0      1
      Dusty feels          1        0       2      5      3
      Ember feels          3        1       0      2      5
    Acorn has 0 grief and 3 cheese.
    Bramble has 0 grief and 3 cheese.

    In a last ballot:
      Acorn would go in place of Clover or Ember
      Bramble would go in place of Acorn
      Clover would go in place of Bramble, Dusty or Ember
      Dusty would go in place of Acorn, Bramble or Ember
      Ember would go in place of Bramble
    > Bramble, put the five mice in order, as in "c a e b d".
      To see how an order would go, begin with "try".
    » clover
    An agenda names each of the five mice once, as in "a b c d e".
    > Bramble, put the five mice in order, as in "c a e b d".
      To see how an order would go, begin with "try".
    » try cdabe
    If everyone looks ahead, and nobody buys a vote:
      Clover or Dusty:   Clover is excused, 3 to 2.
      Dusty or Acorn:    Acorn is excused, 3 to 2.
      Dusty or Bramble:  Bramble is excused, 3 to 2.
      Dusty or Ember:    Ember is excused, 3 to 2.
      Dusty goes. Grief: Acorn +0, Bramble +3.
    > Bramble, put the five mice in order, as in "c a e b d".
      To see how an order would go, begin with "try".
    » cdabe

    Bramble sets the agenda: Clover, Dusty, Acorn, Bramble, Ember.

    Ballot 1 of 4: excuse Clover or Dusty? Still to come: Acorn, Bramble, Ember.
      Excuse Clover, likely with 2 others:  Dusty should go (grief 0 for you).
      Excuse Dusty, likely with 2 others:   Acorn should go (grief 5 for you).
    > Acorn, whom do you excuse? Enter alone means Clover.
      You have 3 cheese: "c 1" buys 1 extra vote. A tie excuses Dusty.
    » c 1
      Excuse Clover, likely with 3 others:  Dusty should go (grief 3 for you).
      Excuse Dusty, likely with 1 other:    Acorn should go (grief 0 for you).
    > Bramble, whom do you excuse? Enter alone means Dusty.
      You have 3 cheese: "d 1" buys 1 extra vote. A tie excuses Dusty.
    » d
      To excuse Clover:  4 (Acorn +1 bought, Clover, Ember)
      To excuse Dusty:   2 (Bramble, Dusty)
      Clover is excused, and Dusty is on the hook.
      ! Ember is fonder of Dusty, but votes to excuse Clover for a better ending.
        This way should send Dusty (grief 2), and the other would send Acorn (grief
        3).

    Ballot 2 of 4: excuse Dusty or Acorn? Still to come: Bramble, Ember.
      Excuse Dusty, likely with 2 others:   Acorn should go (grief 5 for you).
      Excuse Acorn, likely with 2 others:   Dusty should go (grief 0 for you).
    > Acorn, whom do you excuse? Enter alone means Acorn.
      You have 2 cheese: "a 1" buys 1 extra vote. A tie excuses Acorn.
    » quit

    The mice adjourn, and the cat goes unbelled.
    Acorn has 0 grief and 2 cheese.
    Bramble has 0 grief and 3 cheese.
    """)
}
