# Who Bells the Cat

This is a voting game for the terminal, about how the order of the votes decides their outcome. Five
mice agree that the cat needs a bell, and each has friends it would hate to send. You scheme over the
agenda, and spend cheese to tip the ballots, so that the mouse who goes is one that you can spare.

Build it with `stet build`, and then start it in one of these ways:

    tmp/main                        # you against one computer rival, for six nights
    tmp/main --seed 3 --rounds 1    # a short game, with the same friendships every time
    tmp/main --humans 2 --rivals 1  # two people at one keyboard, and a computer rival
    tmp/main --humans 0             # watch the computer play itself
    tmp/main --draft                # the players build each agenda together, in any lineup

## How to play

The mice sit in the order Acorn, Bramble, Clover, Dusty and Ember. Two to five of them are players:
humans take the first seats, and computer rivals take the next. The computer also votes for any mice
that are left. Those can be sent too, but they have no cheese, never chair and can't win.

Each night, a new table shows the grief that each mouse would feel if each of the five were sent. It
ranks the other four from 0 to 3, and would feel 5 for itself. The player with the least grief at the
end of the game wins.

The player in the chair sets the agenda, which is an order of the five mice. Everyone votes on which
of the first two to excuse. The other stays on the hook and faces the next mouse, who is the newcomer.
Whoever is on the hook after the fourth ballot must bell the cat. In a round, each player chairs one
night, from the last player down to Acorn. A game has three rounds, unless you give `--rounds`.

Players start with 3 cheese, and get 1 more each later night. A cheese buys one extra vote, in
secret, and is spent win or lose. A tie excuses the newcomer.

Computer mice reason back from the last ballot, so they often vote against their feelings, and the game
tells you why. They don't foresee cheese, though. Lead them to a close ballot, and then buy it.

### An example

Run `tmp/main --seed 76`, and type `try acorn enough`, `acorn 2` and `quit`, each on its own line.
They're marked with » here, and the rest is what the game prints.

```text
WHO BELLS THE CAT

All the mice agree that the cat needs a bell. Nobody agrees who should go.

The players are Acorn (human) and Bramble (computer). The one with the least
grief after 3 rounds wins. The seed is 76.

Each night, one player sets the agenda: an order of the five mice. Everyone
votes on which of the first two to excuse. The other stays on the hook and
faces the next mouse, and whoever is on the hook after the last ballot must
bell the cat. You then take the grief that the night's table shows.

Players start with 3 cheese, and get 1 more each later night. One cheese buys
one extra vote, in secret, win or lose. A tie excuses the newcomer.

Computer mice reason back from the last ballot, and vote for the ending they
like best. But they don't foresee cheese, and that's your chance.

Type "help" to see what you can say.

=== Round 1 of 3: Bramble is in the chair ===
Grief if we send:  Acorn  Bramble  Clover  Dusty  Ember
  Acorn feels          5        1       2      3      0
  Bramble feels        2        5       1      0      3
  Clover feels         2        0       5      3      1
  Dusty feels          0        3       1      5      2
  Ember feels          2        0       3      1      5
Acorn has 0 grief and 3 cheese.
Bramble has 0 grief and 3 cheese.

Bramble sets the agenda: Acorn, Dusty, Bramble, Clover, Ember.

Ballot 1 of 4: excuse Acorn or Dusty? Still to come: Bramble, Clover, Ember.
  Excuse Acorn, likely with 1 other:    Clover should go (grief 2 for you).
  Excuse Dusty, likely with 3 others:   Acorn should go (grief 5 for you).
> Acorn, whom do you excuse? Enter alone means Acorn.
  You have 3 cheese: "a 1" buys 1 extra vote. A tie excuses Dusty.
» try acorn enough
That takes 2 extra votes.
Suppose that Acorn is excused.
If everyone looks ahead, and nobody buys a vote:
  Dusty or Bramble:  Dusty is excused, 4 to 1.
  Bramble or Clover: Bramble is excused, 3 to 2.
  Clover or Ember:   Ember is excused, 3 to 2.
  Clover goes. Grief: Acorn +2, Bramble +1.
> Acorn, whom do you excuse? Enter alone means Acorn.
  You have 3 cheese: "a 1" buys 1 extra vote. A tie excuses Dusty.
» acorn 2
  To excuse Acorn:   6 (Acorn +2 bought, Bramble +2 bought)
  To excuse Dusty:   3 (Clover, Dusty, Ember)
  Acorn is excused, and Dusty is on the hook.
  ! Ember is fonder of Acorn, but votes to excuse Dusty for a better ending.
    This way should send Acorn (grief 2), and the other would send Clover
    (grief 3).

Ballot 2 of 4: excuse Dusty or Bramble? Still to come: Clover, Ember.
  Excuse Dusty, likely with 3 others:   Clover should go (grief 2 for you).
  Excuse Bramble, likely with 1 other:  Clover should go (grief 2 for you).
> Acorn, whom do you excuse? Enter alone means Dusty.
  You have 1 cheese: "d 1" buys 1 extra vote. A tie excuses Bramble.
» quit

The mice adjourn, and the cat goes unbelled.
Acorn has 0 grief and 1 cheese.
Bramble has 0 grief and 1 cheese.
```

You are Acorn, and Bramble's agenda was set to send you. You asked what it would take to be excused,
and bought those two votes, so now Clover is expected to go. The line with a `!` explains a surprising
vote.

### What you can type

| Type | To |
|-|-|
| `c a e b d`, `caebd` or whole names | set the agenda |
| `clover` or `c` | vote to excuse Clover |
| `clover 2` | do that, and buy 2 extra votes |
| `clover enough` | do that, and buy the fewest that excuse Clover if nobody else buys |
| `clover sure` | do that, and buy the fewest that excuse Clover whatever the others buy |
| an empty line | vote for the ending that grieves you least, and buy nothing. This ignores the scores, so it may not be the vote that wins the game |
| `try caebd`, or in a ballot just `try` | see how the night is expected to go, at no cost |
| `try clover` | the same, supposing that Clover is excused, whether or not you can bring that about |
| `try clover enough` or `try clover sure` | the same, and see how many extra votes that takes |
| `mice`, `help`, `quit` | see the table again, see the rules, or leave |

`enough` and `sure` work in any ballot, and are typed in full. Both suppose that every other mouse
takes its predicted side, as in "likely with 2 others", so a human who changes sides can still beat
you. `sure` also supposes that each player on the other side spends all the cheese that it had when
the ballot began. The number may be 0. If it's more than you can afford, you're told the number, the
vote is refused and you're asked again. `try` tells you the number whether or not you can afford it.

### Drafting the agenda

With `--draft`, nobody sets a whole agenda. The chair places its first mouse, and the turn passes as
the chair does: down the seats, and from Acorn to the last player. After four turns the remaining
mouse goes last, so with five players one gets no turn. A seed deals the same friendships either way.

Your *lead*, for an ending, is the least total grief among the other players minus your own, with
that ending's grief counted in for everyone. It may be negative. In a draft game, a rival places
and buys for its lead, but votes by its own grief, even when that costs it the game. It reasons back
from the last turn, and places the mouse that gives it the greatest lead. It only buys votes if the
branch that it votes for gives it a greater lead than the other.

| Type | To |
|-|-|
| `clover` or `c` | place Clover next |
| `try` | list each unplaced mouse, with its predicted ending and your grief and lead for that |
| `try clover` | see the agenda that's predicted if Clover is placed, and how it's expected to go |

### Playing a game again

A seed repeats a game, if you give it with the same options and type the same lines. That includes the
computers' secret bids, so anyone who knows the seed can find them out with a second copy.

With `--seed`, the seed is in the opening, and isn't repeated at the end. Otherwise the game picks one,
and only prints it as its last line: after the winner, or after the scores if you quit or the input
ends. A game that's killed, or that ends in an error, doesn't print it.

A picked seed is below 1,000,000, so that it's easy to type again. That also means that a script could
search for it during the game, by trying every seed against the first night's table.

## What's proved

`stet prove` proves these rules for every input. Each is about one step of the game, such as a ballot
or a turn, and none says that the game never crashes.

- **Ballots.** Each tally is the mice voting plus the extra votes bought. The candidate with more votes
  is excused, or the newcomer in a tie. Four ballots leave exactly one mouse unexcused, and it's sent.
- **Cheese.** An extra vote costs its buyer one cheese, and nobody spends more than it has.
- **Computer mice.** Each votes for the branch whose predicted ending it prefers, and bids within the
  limits in NOTES.md. In the chair, it picks an agenda that's predicted to grieve it least, of those
  that it considers. A prediction holds from one step to the next, if everyone places and votes as
  predicted and nobody buys a vote.
- **Explanations.** Every surprising vote gets one, and no other vote does.
- **Drafts.** The players place in turn, and each mouse is placed once and never moves. A computer
  places the mouse that's predicted to give it the greatest lead, and only buys votes for a greater lead.
- **Your turn.** A line that's refused or only tried changes no cheese, score or turn. The move that
  counts is the one in your own last reply.
- **`enough` and `sure`.** Each buys just the fewest votes described above, whatever another human has
  typed in that ballot. Any number that a trial or a refusal tells is worked out the same way.
- **The score.** A night adds to each score the grief for the mouse that was sent, and the winners are
  exactly the players with the least grief.
- **The seed.** The sentence that tells a picked seed doesn't come until play has ended, and has the
  seed that the game was made from.

Three more rules are checked as the game runs. An agenda names each mouse once, each mouse ranks all
five with no ties and itself dearest, and a deal is thrown back if most would rather send one mouse than
any other.

## What's only tested

`stet test --scripts` tests the rest.

- The steps come in the right order, each ballot carries on from the one before, and all of them go by
  the table that was shown that night.
- The options and the lines that you type are read as you meant them, a move is refused only when it
  breaks a rule, and the exit codes are right.
- What's printed, including each tally, explanation, refusal and winner, shows what was worked out.
- A computer chair considers all 120 agendas, and could send any of at least three mice. A computer's
  agendas and bids vary, and its vote doesn't depend on a human's in the same ballot.
- A seed repeats its game, and gives the same friendships however you play. A picked seed shows nowhere
  but in the last line.

The tests in src/end_to_end/ play whole games. Many are followed by src/referee.tests, a plain model of
the rules that shares no code with the game. So if you reword what the game prints, reword it in those
places and in the example above, and update the checksum in test/run.sh.
