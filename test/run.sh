#!/bin/sh
set -e
# Tests the built program, $PROGRAM. It runs in an empty folder.

"$PROGRAM" --help | grep -q usage
"$PROGRAM" --help | grep -q -e '--draft .*one mouse at a time'

code=0
"$PROGRAM" --humans 6 2> err || code=$?
test "$code" = 2

# Input that can't be read is an error, and isn't taken for the end of the input.
code=0
"$PROGRAM" --seed 3 < . > out 2> err || code=$?
test "$code" = 1
grep -q '^bell: ' err
test "$(grep -c adjourn out)" = 0

# A human plays a whole game.
printf '\n\n\n\ntry abcde\nedcba\n\n\n\n\n' | "$PROGRAM" --seed 3 --rounds 1 > out
test "$(grep -c 'must bell the cat,' out)" = 2
tail -n 1 out | grep -q win

# A seed that the game picked comes last and nowhere else, and repeats all 10,000 nights.
"$PROGRAM" --humans 0 --rivals 5 --rounds 2000 > out
seed=$(sed -n '$s/^The seed is \([0-9]*\)\.$/\1/p' out)
test "$(grep -c seed out)" = 1
"$PROGRAM" --humans 0 --rivals 5 --rounds 2000 --seed "$seed" > again
test "$(sed '1,/^===/d; $d' out | cksum)" = "$(sed '1,/^===/d' again | cksum)"

# A very long line is refused like any other, and the game goes on.
{ head -c 10000000 /dev/zero | tr '\0' a; printf '\nc\n'; } | "$PROGRAM" --seed 3 > out
test "$(grep -c 'is excused, and' out)" = 1

# Five computers play 10,000 nights of each kind of game, for the next three checks.
"$PROGRAM" --humans 0 --rivals 5 --rounds 2000 --seed 1 > plain_game
"$PROGRAM" --humans 0 --rivals 5 --rounds 2000 --seed 1 --draft > draft_game

# Every printed tally adds up, and each night sends one mouse.
for game in plain_game draft_game; do
  test "$(grep -c 'must bell the cat,' "$game")" = 10000
  awk '
    function check(    words, count, i, sum) {
      count = split(line, words, /[ (),]+/)
      for (i = 6; i <= count; i++) {
        if (words[i] ~ /^[A-E]/) { sum++; mice++ }
        if (words[i] ~ /^\+/) sum += substr(words[i], 2)
      }
      if (sum != words[5]) { print "wrong tally: " line; wrong = 1 }
      line = ""
    }
    /^  To excuse/ || line != "" { line = line $0; if (line ~ /\)$/) check() }
    END { exit wrong || mice != 10000 * 4 * 5 }
  ' "$game"
done

# In each of the draft game's nights, the agenda is the four mice as they were placed, and the fifth.
awk '
  / places / { placed = placed $3 ", " }
  /^The agenda is:/ {
    if (placed != $4 " " $5 " " $6 " " $7 " ") wrong = 1
    if (!(/Acorn/ && /Bramble/ && /Clover/ && /Dusty/ && /Ember/) || NF != 8) wrong = 1
    placed = ""
    agendas++
  }
  END { exit wrong || agendas != 10000 }
' draft_game

# A seed that a player has kept gives the same game in every version. The referee accepts any fair
# deal, agenda or bid, so this checksum pins the ones that are drawn, and the words that tell them.
# Update it only for a change that's meant to reword this game or alter its play, and only once a diff
# of the old and new output shows nothing else.
test "$(cksum < plain_game)" = "3055059373 22006547"

# Computers always take their predicted sides, so in 10,000 nights Acorn never loses a ballot that it
# has paid to be sure of. Each question refuses the lines that don't suit it.
lines=$(printf '%s\n' 'a sure' 'b sure' 'c sure' 'd sure' 'e sure' a b c d e abcde)
for draft in "" --draft; do
  yes "$lines" | head -n 1000000 | "$PROGRAM" --rivals 4 --rounds 2000 --seed 1 $draft > out
  test "$(grep -c 'must bell the cat,' out)" = 10000
  awk '
    /^  To excuse .*\(Acorn \+/ { backed = substr($3, 1, length($3) - 1); purchases++ }
    / is on the hook\.$/ {
      if (backed != "" && index($0, backed " is excused,") == 0) { print "lost: " $0; wrong = 1 }
      backed = ""
    }
    END { exit wrong || purchases < 1000 }
  ' out
done
