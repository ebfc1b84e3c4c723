# Notes

## Open questions
SPEC.md is a short brief, so these are decisions that the owner may want to change.
- **Is every mouse a player?** Here five mice vote and can be sent, and two to five of them are
  players, who chair, hold cheese and can win. With two, you arrange every other agenda.
- **What is one turn at arranging the agenda?** Here it's a whole night's agenda.
- **Do predictions allow for cheese?** Here they don't. Extra votes are bought in secret as a ballot
  is cast, so a prediction supposes that nobody buys any, and that humans reason as computer mice do.
- **Which votes are surprising?** Here it's a vote to excuse the candidate that the voter likes less,
  or a human's vote for the predicted ending that it likes less.
- **Should a computer player play to win?** Here it only lessens its own grief, and ignores the scores.
  So on the last night it may set an agenda that's predicted to lose it the game, when another would
  win (`--humans 0 --seed 3`), or lose the last ballot while holding enough cheese to make sure of it
  (`--humans 0 --seed 200`).
- **How secret should a bid be?** Here a second human sees the first one's vote and cheese on the
  screen, just above its own question. The printed seed also repeats the computers' bids, so a player
  can learn them from a second copy of the game.
- **Should the seats be even?** Here the chair goes around in a fixed order. In 10,000 duels between
  computers, Acorn won 43% and Bramble 48%. A lone human is always Acorn.

## Rules that must always hold
1. Each tally equals the mice voting plus the extra votes bought, and the side with more votes wins.
2. Exactly one mouse is finally chosen, and it's the only one that was never excused.
3. A computer mouse always votes for the branch whose predicted ending it prefers.
4. A prediction comes true if everyone votes as predicted and nobody buys a vote.
5. An extra vote costs one cheese, and nobody spends cheese that it doesn't have.
6. Every surprising vote is explained, and no other vote is called a surprise.
7. A line that the game can't accept costs me nothing: no vote, no cheese and no turn.

## Other rules
- Humans take the first seats, from Acorn on, and rivals the next. The other mice have no cheese.
- In each round, the last player chairs first and Acorn chairs last.
- Friendships are public and are dealt again each night. No deal has a mouse that would be sent
  whatever the agenda.
- If both branches are predicted to end the same way, a computer mouse excuses the candidate that it's
  fonder of, and buys nothing.
- A computer chair picks at random among the agendas that are predicted to grieve it least. It doesn't
  try to hurt its rivals.
- A computer player buys a random number of votes, from enough to win if nobody else buys to enough to
  win whatever its opponents buy. It supposes that everyone takes the predicted side, so a human who
  changes sides can still beat it. Until the last night, it spends at most one more than the grief at
  stake. If that or its cheese isn't enough, it buys none.
- A computer mouse never sees a human's vote before it casts its own. Humans who share a keyboard can
  see each other's, unless they look away.
- Players who tie for the least grief share the win. Leftover cheese is worth nothing.
- A seed gives the same friendships however you play.
- `?` is short for `help`. Commas count as spaces, but a line of nothing but commas is refused.
- `quit` or the end of the input prints the scores, names no winner and exits with 0. A wrong option
  exits with 2, and input that can't be read with 1.
