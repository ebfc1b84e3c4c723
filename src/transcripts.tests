// All that the owner's sample games print. The tests in main.tests give their options and input.

const draft_rules = """
  Each night, the players take turns placing the mice on the agenda. Everyone
  votes on which of the first two to excuse. The other stays on the hook and
  faces the next mouse, and whoever is on the hook after the last ballot must
  bell the cat. You then take the grief that the night's table shows.

  Players start with 3 cheese, and get 1 more each later night. One cheese buys
  one extra vote, in secret, win or lose. A tie excuses the newcomer.

  Computer mice reason back from the last ballot, and vote for the ending they
  like best. But they don't foresee cheese, and that's your chance.

  Type "help" to see what you can say.
  """

pub const trials = """
  WHO BELLS THE CAT

  All the mice agree that the cat needs a bell. Nobody agrees who should go.

  The players are Acorn (human) and Bramble (computer). The one with the least
  grief after 3 rounds wins. The seed is 3.

  {draft_rules}

  === Round 1 of 3: Bramble is in the chair ===
  Grief if we send:  Acorn  Bramble  Clover  Dusty  Ember
    Acorn feels          5        1       3      0      2
    Bramble feels        1        5       3      2      0
    Clover feels         1        2       5      3      0
    Dusty feels          1        2       0      5      3
    Ember feels          0        2       1      3      5
  Acorn has 0 grief and 3 cheese.
  Bramble has 0 grief and 3 cheese.

  In a last ballot:
    Acorn would go in place of Bramble, Clover or Dusty
    Bramble would go in place of Dusty or Ember
    Clover would go in place of Bramble
    Dusty would go in place of Clover
    Ember would go in place of Acorn, Clover or Dusty

  Bramble places Clover first.
  > Acorn, who comes second: Acorn, Bramble, Dusty or Ember?
    So far: Clover. To see how each would go, type "try".
    Place Acorn: Acorn should go (grief 5 for you, lead -4).
    Place Bramble: Ember should go (grief 2 for you, lead -2).
    Place Dusty: Ember should go (grief 2 for you, lead -2).
    Place Ember: Acorn should go (grief 5 for you, lead -4).
  > Acorn, who comes second: Acorn, Bramble, Dusty or Ember?
    So far: Clover. To see how each would go, type "try".
  The agenda should be: Clover, Ember, Acorn, Bramble, Dusty.
  If everyone looks ahead, and nobody buys a vote:
    Clover or Ember:   Clover is excused, 3 to 2.
    Ember or Acorn:    Ember is excused, 4 to 1.
    Acorn or Bramble:  Bramble is excused, 4 to 1.
    Acorn or Dusty:    Dusty is excused, 4 to 1.
    Acorn goes. Grief: Acorn +5, Bramble +1.
  > Acorn, who comes second: Acorn, Bramble, Dusty or Ember?
    So far: Clover. To see how each would go, type "try".
  Acorn places Ember second.
  Bramble places Acorn third.
  > Acorn, who comes fourth: Bramble or Dusty?
    So far: Clover, Ember, Acorn. To see how each would go, type "try".
    Place Bramble: Acorn should go (grief 5 for you, lead -4).
    Place Dusty: Acorn should go (grief 5 for you, lead -4).
  > Acorn, who comes fourth: Bramble or Dusty?
    So far: Clover, Ember, Acorn. To see how each would go, type "try".
  Acorn places Bramble fourth.

  The agenda is: Clover, Ember, Acorn, Bramble, Dusty.

  Ballot 1 of 4: excuse Clover or Ember? Still to come: Acorn, Bramble, Dusty.
    Excuse Clover, likely with 2 others:  Acorn should go (grief 5 for you).
    Excuse Ember, likely with 2 others:   Acorn should go (grief 5 for you).
  > Acorn, whom do you excuse? Enter alone means Clover.
    You have 3 cheese: "c 1" buys 1 extra vote. A tie excuses Ember.

  The mice adjourn, and the cat goes unbelled.
  Acorn has 0 grief and 3 cheese.
  Bramble has 0 grief and 3 cheese.

  """

pub const refusals = """
  WHO BELLS THE CAT

  All the mice agree that the cat needs a bell. Nobody agrees who should go.

  The players are Acorn (human) and Bramble (human). The one with the least grief
  after 3 rounds wins. The seed is 8.

  {draft_rules}

  === Round 1 of 3: Bramble is in the chair ===
  Grief if we send:  Acorn  Bramble  Clover  Dusty  Ember
    Acorn feels          5        3       2      0      1
    Bramble feels        0        5       1      3      2
    Clover feels         3        2       5      0      1
    Dusty feels          1        0       2      5      3
    Ember feels          3        1       0      2      5
  Acorn has 0 grief and 3 cheese.
  Bramble has 0 grief and 3 cheese.

  In a last ballot:
    Acorn would go in place of Clover or Ember
    Bramble would go in place of Acorn
    Clover would go in place of Bramble, Dusty or Ember
    Dusty would go in place of Acorn, Bramble or Ember
    Ember would go in place of Bramble

  > Bramble, who comes first: Acorn, Bramble, Clover, Dusty or Ember?
    So far: nobody. To see how each would go, type "try".
  Name one mouse to place next.
  > Bramble, who comes first: Acorn, Bramble, Clover, Dusty or Ember?
    So far: nobody. To see how each would go, type "try".
  I don't know that mouse. Type "help" to see what you can say.
  > Bramble, who comes first: Acorn, Bramble, Clover, Dusty or Ember?
    So far: nobody. To see how each would go, type "try".
  Name one mouse to place next.
  > Bramble, who comes first: Acorn, Bramble, Clover, Dusty or Ember?
    So far: nobody. To see how each would go, type "try".
  Bramble places Clover first.
  > Acorn, who comes second: Acorn, Bramble, Dusty or Ember?
    So far: Clover. To see how each would go, type "try".
  That mouse is already on the agenda.
  > Acorn, who comes second: Acorn, Bramble, Dusty or Ember?
    So far: Clover. To see how each would go, type "try".
  That mouse is already on the agenda.
  > Acorn, who comes second: Acorn, Bramble, Dusty or Ember?
    So far: Clover. To see how each would go, type "try".
  Name one mouse to place next.
  > Acorn, who comes second: Acorn, Bramble, Dusty or Ember?
    So far: Clover. To see how each would go, type "try".
  Name one mouse to place next.
  > Acorn, who comes second: Acorn, Bramble, Dusty or Ember?
    So far: Clover. To see how each would go, type "try".
  I don't know that mouse. Type "help" to see what you can say.
  > Acorn, who comes second: Acorn, Bramble, Dusty or Ember?
    So far: Clover. To see how each would go, type "try".
  Grief if we send:  Acorn  Bramble  Clover  Dusty  Ember
    Acorn feels          5        3       2      0      1
    Bramble feels        0        5       1      3      2
    Clover feels         3        2       5      0      1
    Dusty feels          1        0       2      5      3
    Ember feels          3        1       0      2      5
  Acorn has 0 grief and 3 cheese.
  Bramble has 0 grief and 3 cheese.
  > Acorn, who comes second: Acorn, Bramble, Dusty or Ember?
    So far: Clover. To see how each would go, type "try".
  Acorn places Dusty second.
  > Bramble, who comes third: Acorn, Bramble or Ember?
    So far: Clover, Dusty. To see how each would go, type "try".
  Bramble places Acorn third.
  > Acorn, who comes fourth: Bramble or Ember?
    So far: Clover, Dusty, Acorn. To see how each would go, type "try".

  The mice adjourn, and the cat goes unbelled.
  Acorn has 0 grief and 3 cheese.
  Bramble has 0 grief and 3 cheese.

  """
