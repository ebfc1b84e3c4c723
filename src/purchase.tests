import ./meeting { Motion }
import ./samples { close_vote }

fn needed(voter: Mouse, side: Side, aim: Aim, larders: Larders = [3; 5]) -> Int {
  votes_needed(Forecast(samples.circle(), close_vote), larders, voter, side, aim)
}

test "the holder has to win outright, and the newcomer only has to tie" {
  expect needed(:acorn, :holder, :enough) == 2

  swapped = Forecast(samples.circle(), Motion { holder: :clover, newcomer: :acorn, waiting: [] })
  expect votes_needed(swapped, [3; 5], :acorn, :newcomer, :enough) == 1
}

test "a side that's winning needs no extra votes" {
  expect needed(:clover, :newcomer, :enough) == 0
  expect needed(:clover, :newcomer, :sure, [1, 0, 3, 0, 0]) == 0
}

test "sure counts each opponent's cheese, and no ally's" {
  expect needed(:acorn, :holder, :sure, [10, 20, 1, 2, 4]) == 9
  expect needed(:clover, :newcomer, :sure, [1, 2, 10, 20, 40]) == 2
}

test "a voter who changes sides takes its vote along, and isn't its own opponent" {
  expect needed(:clover, :holder, :enough) == 0
  expect needed(:clover, :holder, :sure, [0, 0, 9, 1, 2]) == 3
}

test "the number doesn't depend on what the voter can afford" {
  expect needed(:acorn, :holder, :sure, [each(0, 4, 5, 6), 0, 3, 0, 0]) == 5
}
