// Three mice would excuse the newcomer, and two the holder. One of those two buys extra votes.
fn outnumbered(extra: Cheese) -> Tally {
  newcomer = Vote { excuses: :newcomer }
  count([newcomer, Vote { excuses: :holder, extra }, newcomer, Vote { excuses: :holder }, newcomer])
}

test "without cheese, the majority wins" {
  expect outnumbered(0) == Tally { holder: 2, newcomer: 3 }
  expect outnumbered(0).excused() == :newcomer
}

test "a tie excuses the newcomer" {
  expect outnumbered(1) == Tally { holder: 3, newcomer: 3 }
  expect outnumbered(1).excused() == :newcomer
}

test "extra votes can beat the majority" {
  expect outnumbered(2) == Tally { holder: 4, newcomer: 3 }
  expect outnumbered(2).excused() == :holder
}

test "a side's shortfall is the fewest extra votes that win" {
  expect outnumbered(0).shortfall(:holder) == 2
  expect outnumbered(1).shortfall(:newcomer) == 0
  expect outnumbered(2).shortfall(:newcomer) == 1
}
