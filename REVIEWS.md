# Reviews

## 2027-01-07, at 9610eda

**No bug found.**

### What I tried
- 4,000 games of the built program against a separate model, written for this review: every lineup,
  with and without `--draft`, with random lines typed and input that ends early. It agreed on every
  agenda, placement, bid limit, tally, score and winner, and on which votes were explained. That's
  132,651 ballots, with 57,576 votes by `enough` or `sure` and 13,990 trials of them.
- Odd lines: short names, mixed case, `excuse` after `try`, tabs, commas, CR LF, a byte-order mark, NUL,
  bytes that aren't UTF-8, signed and huge numbers, and near misses such as `c sure sure`.
- The edges of each option, a real terminal with Ctrl-D, closed input, a full disk for the output, and
  the game piped into itself.
- Size: 100,000 draft nights take 4.5 s, and 200,000 trials of a draft 3.4 s. A line of 100 MB is
  refused, but as an agenda it takes 4.4 GB of memory. No player would type that.
- Five slips in a scratch copy, to see where the proofs stop. `stet prove` passed with each, and the
  tests caught each: using other friendships than those shown, carrying on with a ballot's loser
  excused, taking a line of commas for a blank one, refusing a vote that costs all your cheese, and
  having `c enough` buy nothing.

### For the owner to decide
These follow the tickets or NOTES.md, so they aren't bugs, but each can cost a player.

1. **An empty line can lose a game that the other vote would win.** It goes by your own grief, and no
   ballot's question shows your lead. With `--draft --rounds 1 --seed 297`, type `a`, `b`, four empty
   lines, `a`, `b` and three empty lines. On the last ballot, an empty line loses the game 1 to 0. `e`
   wins it 2 to 3, and is reported as a vote "with no gain in sight". `help` and README.md's table call
   the empty line's ending "best for you". Should they say that it's the one that grieves you least?
2. **`sure` can lose to a human who changes sides,** and the cheese is still spent. With
   `--humans 2 --seed 2`, type `abcde`, `a sure` and `b 3`. Acorn pays 2 and loses 3 to 7. A human who's
   predicted to be an ally isn't counted as a threat, and the question doesn't name the allies.
   `help` and README.md do warn of this. Is that enough?
3. **A word that costs more than you have is refused, without its number.** With `--seed 3`, `c sure`
   gets "You don't have that much cheese.", and `try c sure` then says 5, against 3 held. This is the
   open question in NOTES.md. It's common: about one in four such votes in the random games.

## 2027-01-07, at 3391e24

**No bug found.** This review looked where the one above didn't.

### What I tried
- What the game says, word for word, against a new model. That's 600 games played a line at a time over
  live pipes, half with `--draft`, with 72,366 answers to `try` and 21,372 explanations. It also checked
  each "likely with", "Enter alone means", "In a last ballot" and "as the agenda promised", and the table
  and cheese that `mice` shows partway through a night. No question was held back, and no line passed 79 columns.
- Changing one thing. Each of those games went the same way without its trials, refusals, `help` and
  `mice`, and had the same friendships in another lineup with `--draft` switched. Reversing a human's
  vote, 2,400 times, never changed a computer's in that ballot. 200 printed seeds each repeated their game.
- Older builds, with 300 games of random lines each. The output is just what it was before drafts
  (f820781), and with `--draft`, before `enough` and `sure` (920c46d). The 13 given cases match too.
- All 704 patterns of majorities that a deal allows, in the model. In each, the agenda can send at
  least three mice.
- Input a byte at a time, a last line with no newline, a non-blocking pipe and terminal, stopping and
  resuming partway through a line, SIGINT, SIGTERM and SIGHUP, arrow keys, and Unicode spaces and digits.
- The seats, in 2,000 computer games for each of 2, 3 and 5 players, with and without `--draft`. They're
  a little uneven, as NOTES.md says. The widest gap is in a plain duel, where Acorn wins 46.5%.

### For the owner to decide
These follow the spec, the tickets or NOTES.md, so they aren't bugs. The three above are still open.

4. **A rival can vote for its own defeat,** though README.md says that in a draft game "rivals play to
   win". With `--draft --rounds 1 --seed 964`, type `a`, `c`, four empty lines, `a`, `b` and four empty
   lines. Bramble casts the deciding vote for Dusty, and loses with 1 grief to 0. A vote for Clover would
   have won, with 2 to 3. It happened in the last ballot of 53 of 3,000 computer duels with `--draft`.
   Should a rival vote by its lead on the last night?
5. **A line typed twice spends the next human's cheese.** With `--humans 2 --seed 2`, type `abcde`, `a 3`
   and `a 3` again. The second is Bramble's vote, and costs all its cheese. Nothing can be taken back.
   Should there be a pause between humans?
6. **The seed gives away the secret bids,** since it's printed at the start. With `--seed 7`, an empty
   line in a second copy shows that Bramble buys 1. Then `a 2` wins the real ballot, though `try a sure`
   says 4. Should a seed that the game picked be printed only at the end?
