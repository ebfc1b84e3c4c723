// Decides what comes of a human's reply in a ballot.
import ./ballot { Cheese, Larders, Side, Vote }
import ./commands { Mistake, Reply, Request }
import ./forecast { Forecast }
import ./mice { Mouse }
import ./purchase

// The price is a number that was counted for `enough` or `sure`, and is told before the action.
pub data Ruling { action: Action, price: Cheese? = none }

pub type Action =
  | cast(Vote)
  | refuse(Mistake)
  | rehearse       // show how the night is expected to go
  | suppose(Side)  // the same, if this side is excused

pub fn of_reply(reply: Reply, outlook: Forecast, larders: Larders, voter: Mouse) -> Ruling {
  if reply.words.is_empty() {
    shrewd_vote = Vote { excuses: outlook.shrewd_side(voter) }
    return Ruling { action: if reply.is_trial { :rehearse } else { :cast(shrewd_vote) } }
  }

  request = commands.vote(reply.words, outlook.motion) catch mistake {
    return Ruling { action: :refuse(mistake) }
  }

  of_request(request, reply.is_trial, outlook, larders, voter)
}

fn of_request(
  request: Request,
  is_trial: Bool,
  outlook: Forecast,
  larders: Larders,
  voter: Mouse,
) -> Ruling {
  // A trial never costs a vote, and nobody buys more than it can pay for.
  claim if result.action is :cast(vote) { not is_trial and vote.extra <= larders[Int(voter)] }

  // A typed number is refused just when it's more than the voter has, in a trial too. So is a
  // word's number, but never in a trial.
  claim (result.action is :refuse(_)) == match request.amount {
    :exactly(number) => number > larders[Int(voter)]
    :counted(_) => not is_trial and result.price is some(number) and number > larders[Int(voter)]
    :countless => true
  }

  // A word tells its number unless its vote is cast, and a typed number never does.
  claim (result.price is not none)
    == (request.amount is :counted(_) and result.action is not :cast(_))

  side = request.excuses
  wanted: Cheese? = match request.amount {
    :exactly(number) => number
    :counted(aim) => purchase.votes_needed(outlook, larders, voter, side, aim)
    :countless => none
  }

  // A voter that typed a number knows it already, so only a word has a price to tell.
  price = if request.amount is :counted(_) { wanted } else { none }

  // Trying a word is how a voter learns its price, so it needn't have the cheese.
  if is_trial and price is not none { return Ruling { action: :suppose(side), price } }

  if wanted is some(extra) and extra <= larders[Int(voter)] {
    Ruling { action: if is_trial { :suppose(side) } else { :cast(Vote { excuses: side, extra }) } }
  } else {
    Ruling { action: :refuse(:too_little_cheese), price }
  }
}
