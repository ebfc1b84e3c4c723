// Which votes need explaining.
import ./ballot { Side }
import ./forecast { Forecast }
import ./mice { Mouse }

pub type Surprise =
  | scheming     // against its feelings, for a better ending
  | sentimental  // with its feelings, for a worse ending
  | contrary     // against its feelings, for an ending that's no better

// Returns none for a vote that agrees with both the mouse's feelings and its interest.
pub fn of_vote(outlook: Forecast, mouse: Mouse, side: Side) -> Surprise? {
  spec spared = outlook.friendships.grief(mouse, outlook.motion.candidate(side))
  spec left = outlook.friendships.grief(mouse, outlook.motion.candidate(side.other()))
  spec gain = outlook.grief(mouse, side.other()) - outlook.grief(mouse, side)
  claim if outlook.motion.holder != outlook.motion.newcomer {
    match result {
      none => spared > left and gain >= 0
      some(:scheming) => spared < left and gain > 0
      some(:sentimental) => spared > left and gain < 0
      some(:contrary) => spared < left and gain <= 0
    }
  }

  // A computer mouse always has a good reason.
  claim if side == outlook.shrewd_side(mouse) { result is none or result == :scheming }

  is_heartfelt = side == outlook.heartfelt_side(mouse)
  is_shrewd = side == outlook.shrewd_side(mouse)
  classify(is_heartfelt, is_shrewd)
}

table classify(is_heartfelt: Bool, is_shrewd: Bool) -> Surprise? {
  true  | true  => none
  false | true  => :scheming
  true  | false => :sentimental
  false | false => :contrary
}
