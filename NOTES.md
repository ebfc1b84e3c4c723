# Notes

## Rules that must always hold
1. Each tally equals the mice voting plus the extra votes bought, and the side with more votes wins.
2. Exactly one mouse is finally chosen, and it's the only one that was never excused.
3. A computer mouse always votes for the branch whose predicted ending it prefers.
4. A prediction comes true if everyone places and votes as predicted and nobody buys a vote.
5. An extra vote costs one cheese, and nobody spends cheese that it doesn't have.
6. Every surprising vote is explained, and no other vote is called a surprise.
7. A line that the game can't accept costs me nothing: no vote, no cheese and no turn. If it's an
   `enough` or `sure` that I can't afford, it tells the same number that `try` would.
8. In a draft, each mouse is placed exactly once, by the player whose turn it is or as the one left
   over, and never moves.
9. A computer player never places a mouse when another is predicted to give it a greater lead.
10. With `enough`, my mouse is excused if the others take their predicted sides and buy nothing. With
    `sure`, it's excused if they take those sides, whatever they buy. Neither buys more than that takes.
11. The number for either word never depends on what another human has typed in the same ballot.
12. The same seed, options and lines give the same agendas, votes, bids and scores. That goes for a
    seed that the game picked too, so it's never shown while a move can still be made.

## Other rules
- The order of the chair is fixed, though it makes the seats a little uneven.
- No deal has a mouse that would be sent whatever the agenda.
- A seed gives the same friendships however you play.
- A prediction supposes that nobody buys a vote, and that humans reason as computer mice do.
- A vote is surprising if it's to excuse the candidate that the voter likes less, or if it's a
  human's vote for the predicted ending that it likes less.
- If both branches are predicted to end the same way, a computer mouse excuses the candidate that it's
  fonder of, and buys nothing.
- Without `--draft`, a computer player ignores the scores. In the chair, it picks at random among the
  agendas that are predicted to grieve it least.
- A computer player buys a random number of votes, from enough to win if nobody else buys to enough to
  win whatever its opponents buy. It supposes that everyone takes the predicted side, so a human who
  changes sides can still beat it. Until the last night, it spends at most one more than the grief at
  stake. If that or its cheese isn't enough, it buys none.
- A computer mouse never sees a human's vote before it casts its own. Humans who share a keyboard can
  see each other's, unless they look away.
- `enough` and `sure` count my own vote for the mouse that I name, whichever side I was predicted to
  take. `sure` counts an opponent's cheese even if it's a computer that wouldn't spend it.
- Those two words are typed in either case, and only in place of a vote's number. A vote by either
  word that's accepted isn't told its number first.
- A typed number that's more than my cheese is refused, after `try` too, and no number is told.
- Players who tie for the least grief share the win. Leftover cheese is worth nothing.
- `?` is short for `help`. Commas count as spaces, but a line of nothing but commas is refused.
- `quit` or the end of the input prints the scores, names no winner and exits with 0. A wrong option
  exits with 2, and input that can't be read with 1.

With `--draft`:
- A computer player supposes that every player places as it would. Among the mice that give it the
  greatest lead, it takes the ending that grieves it least, and then the mouse that it's fondest of,
  itself above all.
- If any human is playing, the "In a last ballot" list comes once before each draft, even on a night
  when no human gets a turn.
- A human places a mouse by one name. An empty line, several words, a mouse that's placed already and
  any other word are refused, and the same player is asked again. `try` refuses the same words.
- A lead is printed with a sign only if it's negative.
