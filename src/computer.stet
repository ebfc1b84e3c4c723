// How a computer mouse arranges an agenda, votes and spends its cheese.
import random
import ./ballot { Cheese, Vote }
import ./forecast { Forecast }
import ./meeting { Agenda }
import ./mice { Friendships, Mouse, mouse_count }

// Each mouse's cheese, in the order of `Mouse.all`.
pub type Larders = [Cheese; mouse_count]

// Picks at random among the agendas whose predicted ending grieves the chair least.
pub fn arrange(friendships: Friendships, chair: Mouse, edit rng: random.Rng) -> Agenda {
  var agendas = copy meeting.agendas
  rng.shuffle(edit agendas)
  agendas.min_by(
    agenda => friendships.grief(chair, forecast.predict(friendships, agenda[0], agenda[1..]))
  ) else panic("there is always an agenda")
}

pub fn vote(
  outlook: Forecast,
  mouse: Mouse,
  larders: Larders,
  is_last_night: Bool,
  edit rng: random.Rng,
) -> Vote {
  claim result.excuses == outlook.shrewd_side(mouse)
  claim result.extra <= larders[Int(mouse)]

  side = outlook.shrewd_side(mouse)
  stake = outlook.grief(mouse, side.other()) - outlook.grief(mouse, side)
  if stake == 0 { return Vote { excuses: side } }

  // Cheese is worth about a grief a piece, until there are no more nights to save it for.
  cheese = larders[Int(mouse)]
  budget = if is_last_night { cheese } else { min(cheese, stake + 1) }

  // It bids somewhere from what wins if nobody else buys, to what wins whatever they buy. The
  // amount is random, or a human could always beat it by one.
  shortfall = outlook.expected_tally().shortfall(side)
  opposing_cheese =
    Mouse.all.filter(other => outlook.shrewd_side(other) != side).sum(other => larders[Int(other)])
  lowest = max(shortfall, 0)
  highest = min(shortfall + opposing_cheese, budget)
  Vote { excuses: side, extra: if lowest <= highest { rng.between(lowest, highest) } else { 0 } }
}
