// Values and helpers that several modules' tests share.
import random
import ./forecast { Forecast }
import ./meeting { Agenda, Meeting, Motion }
import ./mice { Friendships, Mouse }
import ./stakes { PlayerCount, Stakes }

// Each mouse is gladdest to send the next one around the circle, and fondest of the one before.
pub fn circle() -> Friendships {
  Friendships([[5, 0, 1, 2, 3], [3, 5, 0, 1, 2], [2, 3, 5, 0, 1], [1, 2, 3, 5, 0], [0, 1, 2, 3, 5]])
}

// In the circle, Acorn and Bramble would excuse Acorn, and the other three would excuse Clover.
pub const close_vote = Motion { holder: :acorn, newcomer: :clover, waiting: [] }

pub fn in_circle(player_count: PlayerCount, totals: [Int; 5]) -> Stakes {
  Stakes { friendships: circle(), player_count, totals }
}

pub fn dealt(seed: u32) -> Friendships {
  var rng = random.new(seed)
  mice.deal(edit rng)
}

// Holds every ballot, with shrewd votes and no cheese, and returns the mouse that's chosen.
pub fn play_out(friendships: Friendships, agenda: Agenda) -> Mouse {
  var meeting = Meeting(agenda)
  while meeting.motion() is some(motion) {
    meeting.excuse(Forecast(friendships, motion).expected_tally().excused())
  }

  meeting.chosen() else panic("a meeting with no motion left has chosen a mouse")
}
