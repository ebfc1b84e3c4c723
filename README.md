# Who Bells the Cat

A voting game for the terminal. Five mice agree that the cat needs a bell, and each has friends it
would hate to send. You scheme over the order of the votes, and spend cheese to tip them.

    stet build
    tmp/main                        # you against one computer rival, for six nights
    tmp/main --seed 3 --rounds 1    # a short game, with the same friendships every time
    tmp/main --humans 2 --rivals 1  # two people at one keyboard, and a computer rival
    tmp/main --humans 0             # watch the computer play itself

## How to play

Each night, a table shows the grief that each mouse would feel if each of the five were sent: 0 to 3
for the others, and 5 for itself. One player sets the agenda, which is an order of the five mice.
Everyone votes on which of the first two to excuse. The other stays on the hook and faces the next
mouse, and whoever is on the hook after the fourth ballot must bell the cat. The player with the
least grief at the end of the game wins.

Players start with 3 cheese, and get 1 more each later night. A cheese buys one extra vote, in
secret, and is spent win or lose. A tie excuses the newcomer.

Computer mice reason back from the last ballot, so they often vote against their feelings. The game
tells you why:

    Ballot 3 of 4: excuse Dusty or Ember? Still to come: Acorn.
      ...
      To excuse Dusty:   3 (Acorn, Bramble, Clover)
      To excuse Ember:   2 (Dusty, Ember)
      Dusty is excused, and Ember is on the hook.
      ...
      ! Dusty would love to be excused, but votes to excuse Ember for a better
        ending. This way should send Acorn (grief 1), and the other would send
        Ember (grief 3).

They don't foresee cheese, though. Lead them to a close ballot, and then buy it.

| Type | To |
|-|-|
| `c a e b d`, `caebd` or whole names | set the agenda |
| `clover` or `c` | vote to excuse Clover |
| `clover 2` | do that, and buy 2 extra votes |
| an empty line | vote for the ending that's best for you, and buy nothing |
| `try caebd`, `try clover`, or in a ballot just `try` | see how the night is expected to go, at no cost |
| `mice`, `help`, `quit` | see the table again, see the rules, or leave |

## What's proved

- Each side's tally is the mice that voted for it plus the extra votes that they bought, and the
  candidate with more votes is excused.
- Each extra vote costs its buyer exactly one cheese.
- When the ballots run out, one mouse is chosen, and it's the only one that was never excused.
- A computer mouse votes for the branch whose predicted ending it prefers. It never votes for a
  branch that's predicted to send it, if the other would spare it.
- A prediction is what you'd get by following both branches of every later ballot. It stays the same
  from one ballot to the next, if everyone votes for the ending it prefers and nobody buys a vote.
- A vote counts as surprising exactly when it goes against the voter's feelings, or for a predicted
  ending that the voter likes less.

**Checked as the game runs:** nobody's cheese goes below zero, an agenda names each mouse once, and
each mouse ranks all five with no ties and itself dearest.

**Only tested:** that the printed tallies and explanations match the ballots, what a typed line
means, that a refused line or a trial costs nothing, the turns in the chair, the scores and the
winner, a computer's choice of agenda and of how much to buy, and that every deal leaves the chair at
least three mice to choose from.
