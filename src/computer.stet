// How a computer mouse arranges an agenda, votes and spends its cheese.
import random
import ./ballot { Larders, Side, Vote }
import ./forecast { Forecast, reasoned_ending }
import ./meeting { Agenda }
import ./mice { Friendships, Mouse, mouse_count }
import ./stakes { Stakes }

// No listed agenda has a predicted ending that would grieve the chair less than this one's.
pub spec fn suits_best(friendships: Friendships, chair: Mouse, agenda: Agenda) -> Bool {
  every other in meeting.agendas {
    friendships.grief(chair, reasoned_ending(friendships, agenda[0], agenda[1..]))
      <= friendships.grief(chair, reasoned_ending(friendships, other[0], other[1..]))
  }
}

// Picks at random among the agendas whose predicted ending grieves the chair least.
pub fn arrange(friendships: Friendships, chair: Mouse, edit rng: random.Rng) -> Agenda {
  claim suits_best(friendships, chair, result)

  var agendas = copy meeting.agendas
  rng.shuffle(edit agendas)
  agendas.min_by(
    agenda => friendships.grief(chair, forecast.predict(friendships, agenda[0], agenda[1..]))
  ) else panic("there is always an agenda")
}

// What a computer's spending depends on, besides the ballot itself.
pub data Situation { larders: Larders, stakes: Stakes, has_drafts: Bool, is_last_night: Bool }

// With something at stake, a bid is from what wins if nobody else buys to what wins whatever they
// buy. A mouse that can't or won't spend enough to win buys nothing. In a draft game, so does one
// whose branch wouldn't give it the greater lead.
pub spec fn is_sensible_bid(
  outlook: Forecast,
  mouse: Mouse,
  situation: Situation,
  bid: Int,
) -> Bool {
  Situation { larders, stakes, has_drafts, is_last_night } = situation
  side = outlook.shrewd_side(mouse)
  stake = outlook.grief(mouse, side.other()) - outlook.grief(mouse, side)
  allies = Mouse.all.count(other => outlook.shrewd_side(other) == side)
  needed = (mouse_count - allies) - allies + Int(side == :holder)
  against =
    Mouse.all.filter(other => outlook.shrewd_side(other) != side).sum(other => larders[Int(other)])
  can_spend = bid <= larders[Int(mouse)] and (is_last_night or bid <= stake + 1)
  can_win = needed <= larders[Int(mouse)] and (is_last_night or needed <= stake + 1)
  gains_lead = stakes.exact_lead(mouse, outlook.ending(side))
    > stakes.exact_lead(mouse, outlook.ending(side.other()))
  if stake > 0 and can_win and (gains_lead or not has_drafts) {
    can_spend and needed <= bid <= max(needed + against, 0)
  } else {
    bid == 0
  }
}

pub fn vote(outlook: Forecast, mouse: Mouse, situation: Situation, edit rng: random.Rng) -> Vote {
  claim result.excuses == outlook.shrewd_side(mouse)
  claim result.extra <= situation.larders[Int(mouse)]
  claim is_sensible_bid(outlook, mouse, situation, result.extra)

  side = outlook.shrewd_side(mouse)
  stake = outlook.grief(mouse, side.other()) - outlook.grief(mouse, side)
  if stake == 0 or not may_buy(outlook, mouse, side, situation) { return Vote { excuses: side } }

  // Cheese is worth about a grief a piece, until there are no more nights to save it for.
  cheese = situation.larders[Int(mouse)]
  budget = if situation.is_last_night { cheese } else { min(cheese, stake + 1) }

  // It bids somewhere from what wins if nobody else buys, to what wins whatever they buy. The
  // amount is random, or a human could always beat it by one.
  shortfall = outlook.expected_tally().shortfall(side)
  opposing_cheese = Mouse.all
    .filter(other => outlook.shrewd_side(other) != side)
    .sum(other => situation.larders[Int(other)])

  spec allies = Mouse.all.count(other => outlook.shrewd_side(other) == side)
  prove shortfall == (mouse_count - allies) - allies + Int(side == :holder)

  lowest = max(shortfall, 0)
  highest = min(shortfall + opposing_cheese, budget)
  Vote { excuses: side, extra: if lowest <= highest { rng.between(lowest, highest) } else { 0 } }
}

// In a draft game, a computer only pays for a branch that improves its lead.
fn may_buy(outlook: Forecast, mouse: Mouse, side: Side, situation: Situation) -> Bool {
  if not situation.has_drafts { return true }

  tonight = situation.stakes
  tonight.lead(mouse, outlook.ending(side)) > tonight.lead(mouse, outlook.ending(side.other()))
}
