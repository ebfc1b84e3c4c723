// One vote between two candidates. The winner is excused, and the other stays on the hook.
import ./mice { mouse_count }

// The holder was already on the hook, and the newcomer is next on the agenda.
pub type Side = holder | newcomer

pub fn Side.other(self) -> Side {
  claim result != self

  if self == :holder { :newcomer } else { :holder }
}

pub type Cheese = Int where it >= 0

// Each mouse's cheese, in the order of `Mouse.all`.
pub type Larders = [Cheese; mouse_count]

pub data Vote { excuses: Side, extra: Cheese = 0 }

// One vote for each mouse, in the order of `Mouse.all`.
pub type Votes = [Vote; mouse_count]

// The number of votes to excuse each candidate.
pub data Tally { holder: Int, newcomer: Int }

pub fn Tally.votes_for(self, side: Side) -> Int {
  if side == :holder { @holder } else { @newcomer }
}

// It takes more votes than the newcomer has to get off the hook, so a tie excuses the newcomer.
pub fn Tally.excused(self) -> Side {
  claim @votes_for(result) >= @votes_for(result.other())
  claim if @holder == @newcomer { result == :newcomer }

  if @holder > @newcomer { :holder } else { :newcomer }
}

// How many more votes a side needs to win. If it's winning, this is minus the votes it can spare.
pub fn Tally.shortfall(self, side: Side) -> Int {
  claim (result <= 0) == (@excused() == side)

  if side == :holder { @newcomer + 1 - @holder } else { @holder - @newcomer }
}

// The mice that voted for a side, plus the extra votes that they bought.
pub spec fn support(votes: Votes, side: Side) -> Int {
  votes.count(vote => vote.excuses == side)
    + votes.sum(vote => if vote.excuses == side { vote.extra } else { 0 })
}

pub fn count(votes: Votes) -> Tally {
  claim result.holder == support(votes, :holder) and result.newcomer == support(votes, :newcomer)

  // No vote is lost or counted twice.
  claim result.holder + result.newcomer == mouse_count + votes.sum(vote => vote.extra)

  var tally = Tally { holder: 0, newcomer: 0 }
  for vote in votes {
    match vote.excuses {
      :holder => tally.holder += 1 + vote.extra
      :newcomer => tally.newcomer += 1 + vote.extra
    }
  }

  tally
}
