import ./meeting { Motion }
import ./samples

test "a vote is judged by the voter's feelings and by its ending" {
  // Excusing Acorn sends Clover, and excusing Clover sends Ember.
  motion = Motion { holder: :acorn, newcomer: :clover, waiting: [:ember] }
  outlook = Forecast(samples.circle(), motion)
  expect of_vote(outlook, :ember, :holder) == :scheming
  expect of_vote(outlook, :ember, :newcomer) == :sentimental
  expect of_vote(outlook, :acorn, :holder) is none
  expect of_vote(outlook, :acorn, :newcomer) == :contrary
}

test "a vote against feelings is a surprise, even if both branches end the same way" {
  motion = Motion { holder: :clover, newcomer: :dusty, waiting: [:bramble] }
  outlook = Forecast(samples.circle(), motion)
  expect of_vote(outlook, :clover, :holder) is none
  expect of_vote(outlook, :clover, :newcomer) == :contrary
}
