import random
import ./samples { play_out }

test "on the last ballot, every mouse follows its feelings" (seed: u32, mouse: Mouse) {
  forecast = Forecast(samples.dealt(seed), Motion { holder: :dusty, newcomer: :acorn, waiting: [] })
  expect forecast.ending(:holder) == :acorn and forecast.ending(:newcomer) == :dusty
  expect forecast.shrewd_side(mouse) == forecast.heartfelt_side(mouse)
}

// In the last ballot, Clover would be sent in place of Ember, but Ember in place of Acorn.
test "a mouse votes against its feelings to get a better ending" {
  motion = Motion { holder: :acorn, newcomer: :clover, waiting: [:ember] }
  forecast = Forecast(samples.circle(), motion)
  expect forecast.ending(:holder) == :clover and forecast.ending(:newcomer) == :ember

  // Ember is fonder of Clover, but excusing Clover would send Ember.
  expect forecast.heartfelt_side(:ember) == :newcomer
  expect forecast.shrewd_side(:ember) == :holder
  expect forecast.expected_tally() == ballot.Tally { holder: 3, newcomer: 2 }
}

test "when both branches end the same way, every mouse follows its feelings" (mouse: Mouse) {
  motion = Motion { holder: :clover, newcomer: :dusty, waiting: [:bramble] }
  forecast = Forecast(samples.circle(), motion)
  expect forecast.ending(:holder) == :bramble and forecast.ending(:newcomer) == :bramble
  expect forecast.shrewd_side(mouse) == forecast.heartfelt_side(mouse)
}

test "a meeting of shrewd mice sends the mouse that was predicted" (seed: u32) {
  var rng = random.new(seed), order = copy Mouse.all[..]
  rng.shuffle(edit order)
  friendships = mice.shuffled(edit rng)
  expect play_out(friendships, order) == predict(friendships, order[0], order[1..])
}
