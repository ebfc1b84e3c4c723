// Values that several modules' tests share.
import random
import ./mice { Friendships }

// Each mouse is gladdest to send the next one around the circle, and fondest of the one before.
pub fn circle() -> Friendships {
  Friendships([[5, 0, 1, 2, 3], [3, 5, 0, 1, 2], [2, 3, 5, 0, 1], [1, 2, 3, 5, 0], [0, 1, 2, 3, 5]])
}

pub fn dealt(seed: u32) -> Friendships {
  var rng = random.new(seed)
  mice.deal(edit rng)
}
