// Counts the extra votes that it takes to excuse a candidate, for a human who'd rather not.
import ./ballot { Cheese, Larders, Side, Vote, Votes }
import ./forecast { Forecast }
import ./mice { Mouse }

// To win if nobody else buys, or whatever the others buy.
pub type Aim = enough | sure

spec fn is_excused(votes: Votes, side: Side) -> Bool {
  (side == :holder) == (ballot.support(votes, :holder) > ballot.support(votes, :newcomer))
}

// The ballots that a word has to win. Every other mouse takes its predicted side, and buys nothing
// for `enough`, or anything that it can afford for `sure`.
spec fn is_foreseen(
  outlook: Forecast,
  larders: Larders,
  voter: Mouse,
  aim: Aim,
  votes: Votes,
) -> Bool {
  every mouse: Mouse {
    if mouse != voter {
      votes[Int(mouse)].excuses == outlook.shrewd_side(mouse)
        and votes[Int(mouse)].extra <= if aim == :sure { larders[Int(mouse)] } else { 0 }
    }
  }
}

// The hardest of those to win, with the voter's own vote in it.
spec fn hardest(outlook: Forecast, larders: Larders, voter: Mouse, aim: Aim, own: Vote) -> Votes {
  mice.per_mouse(mouse => if mouse == voter {
    own
  } else if aim == :sure and outlook.shrewd_side(mouse) != own.excuses {
    Vote { excuses: outlook.shrewd_side(mouse), extra: larders[Int(mouse)] }
  } else {
    Vote { excuses: outlook.shrewd_side(mouse) }
  })
}

// The fewest extra votes that excuse a side, if every other mouse takes its predicted side. That
// may be more than the voter can afford.
pub fn votes_needed(
  outlook: Forecast,
  larders: Larders,
  voter: Mouse,
  side: Side,
  aim: Aim,
) -> Cheese {
  // The voter never pays this and loses, unless another mouse does what the word doesn't allow for.
  claim every cast: Votes {
    if is_foreseen(outlook, larders, voter, aim, cast)
        and cast[Int(voter)] == Vote { excuses: side, extra: result } {
      is_excused(cast, side)
    }
  }

  // No cheese is wasted, since any smaller number could lose.
  claim every fewer in 0..result {
    spec cast = hardest(outlook, larders, voter, aim, Vote { excuses: side, extra: fewer })
    is_foreseen(outlook, larders, voter, aim, cast)
      and cast[Int(voter)] == Vote { excuses: side, extra: fewer }
      and not is_excused(cast, side)
  }

  votes = mice.per_mouse(mouse => {
    // The voter may be going against its own predicted side.
    excuses = if mouse == voter { side } else { outlook.shrewd_side(mouse) }
    Vote { excuses, extra: if aim == :sure and excuses != side { larders[Int(mouse)] } else { 0 } }
  })

  max(ballot.count(votes).shortfall(side), 0)
}
