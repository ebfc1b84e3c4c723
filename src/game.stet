// A whole game: who plays, whose turn it is to chair, and everyone's cheese and grief.
import random
import ./ballot { Cheese, Larders, Side, Tally, Vote, Votes }
import ./computer { Situation }
import ./forecast { Forecast, reasoned_ending }
import ./meeting { Agenda, Meeting }
import ./mice { Friendships, Mouse, mouse_count }
import ./stakes { PlayerCount, Stakes }

// Cheese is scarce so that the agenda matters. In a duel, about two nights in three go to plan.
pub const starting_cheese = 3
pub const nightly_cheese = 1

pub const min_players = 2

// The first mice are humans, and the next are their computer rivals. Those are the players. Any
// others are computer mice too, but they only vote.
pub data Lineup { humans: Seats, rivals: Seats } where is_playable(humans, rivals)
pub type Seats = Int where 0 <= it <= mouse_count

pub fn is_playable(humans: Seats, rivals: Seats) -> Bool {
  min_players <= humans + rivals <= mouse_count
}

pub fn Lineup.player_count(self) -> PlayerCount {
  claim result == @humans + @rivals

  @humans + @rivals
}

pub fn Lineup.is_human(self, mouse: Mouse) -> Bool {
  claim result == Mouse.all[..@humans].has(mouse)

  Int(mouse) < @humans
}

pub fn Lineup.is_player(self, mouse: Mouse) -> Bool { Int(mouse) < @player_count() }

pub fn Lineup.players(self) -> List<Mouse> {
  claim result == Mouse.all[..@player_count()]

  Mouse.all.filter(mouse => @is_player(mouse))
}

// In a round, each player chairs one night.
pub type Rounds = Int where it >= 1

// The humans' votes, in the order of `Mouse.all`. A computer mouse's entry is ignored.
pub type Answers = [Vote?; mouse_count]

// A ballot that has been held, with the forecast that the mice went by.
pub data Ballot { outlook: Forecast, votes: Votes, tally: Tally }

pub fn Ballot.vote(self, mouse: Mouse) -> Vote { @votes[Int(mouse)] }

pub type Game {
  pub readonly lineup: Lineup,
  pub readonly rounds: Rounds,
  pub readonly has_drafts: Bool,
  pub readonly round: Int = 1,
  turn: Size = 0,
  pub readonly larders: Larders = [0; mouse_count],
  griefs: [Int; mouse_count] = [0; mouse_count],
  // Deals have their own generator, so that a seed gives the same friendships however you play.
  deals: random.Rng,
  whims: random.Rng,
}
  claim @turn < @lineup.player_count()

  // A mouse that isn't a player never has cheese, so it can't buy a vote.
  claim every mouse: Mouse { @lineup.is_player(mouse) or @larders[Int(mouse)] == 0 }

// How many nights have ended.
pub spec fn Game.nights_played(self) -> Int { (@round - 1) * @lineup.player_count() + @turn }

// How many are still to end, counting tonight. Each player chairs one in each round.
pub spec fn Game.nights_left(self) -> Int { @rounds * @lineup.player_count() - @nights_played() }

pub fn Game.new(lineup: Lineup, rounds: Rounds, seed: u64, has_drafts: Bool = false) -> Game {
  claim result.lineup == lineup and result.rounds == rounds and result.nights_played() == 0
  claim result.has_drafts == has_drafts
  claim every mouse: Mouse { result.cheese(mouse) == 0 and result.grief(mouse) == 0 }

  Game { lineup, rounds, has_drafts, deals: random.stream(seed, 0), whims: random.stream(seed, 1) }
}

pub fn Game.cheese(self, mouse: Mouse) -> Cheese { @larders[Int(mouse)] }
pub fn Game.grief(self, mouse: Mouse) -> Int { @griefs[Int(mouse)] }

pub fn Game.stakes(self, friendships: Friendships) -> Stakes {
  claim result.friendships == friendships and result.player_count == @lineup.players().size
  claim every mouse: Mouse { result.totals[Int(mouse)] == @grief(mouse) }

  Stakes { friendships, player_count: @lineup.player_count(), totals: @griefs }
}

pub fn Game.is_over(self) -> Bool {
  claim result == (@nights_left() <= 0)

  @round > @rounds
}

// The last player chairs first, so that a newcomer sees a meeting before arranging one.
pub fn Game.chair(self) -> Mouse {
  spec count = @lineup.player_count()
  claim Int(result) == count - 1 - @nights_played().floor_mod(count)

  @lineup.players().reversed()[@turn]
}

fn Game.is_last_turn(self) -> Bool { @turn + 1 == @lineup.player_count() }

pub fn Game.is_last_night(self) -> Bool {
  claim result == (@nights_left() == 1)

  @round == @rounds and @is_last_turn()
}

// Gives the players their cheese, and deals the night's friendships.
pub fn Game.begin_night(edit self) -> Friendships {
  // Each player gets 3 cheese on the first night and 1 on each later one, and keeps what it had.
  claim every mouse: Mouse {
    @cheese(mouse) - (old self).cheese(mouse)
      == if not @lineup.is_player(mouse) { 0 } else if @nights_played() == 0 { 3 } else { 1 }
  }

  claim identical(self, Game { ..old self, larders: @larders, deals: @deals })

  ration = if @round == 1 and @turn == 0 { starting_cheese } else { nightly_cheese }
  for player in @lineup.players() { @larders[Int(player)] += ration }

  mice.deal(edit @deals)
}

pub fn Game.computer_agenda(edit self, friendships: Friendships) -> Agenda {
  claim computer.suits_best(friendships, @chair(), result)
  claim identical(self, Game { ..old self, whims: @whims })

  computer.arrange(friendships, @chair(), edit @whims)
}

// Who is predicted to go, if this side is excused in the meeting's next ballot.
spec fn branch_ending(friendships: Friendships, meeting: Meeting, excused: Side) -> Mouse {
  newcomer = meeting.waiting.first() else return meeting.on_hook
  left = if excused == :holder { newcomer } else { meeting.on_hook }
  reasoned_ending(friendships, left, meeting.waiting[1..])
}

spec fn prefers(friendships: Friendships, meeting: Meeting, mouse: Mouse, side: Side) -> Bool {
  friendships.grief(mouse, branch_ending(friendships, meeting, side))
    <= friendships.grief(mouse, branch_ending(friendships, meeting, side.other()))
}

// Each mouse casts just one vote, for the ending that it prefers.
spec fn are_shrewd(friendships: Friendships, meeting: Meeting, votes: Votes) -> Bool {
  every mouse: Mouse {
    votes[Int(mouse)].extra == 0 and prefers(friendships, meeting, mouse, votes[Int(mouse)].excuses)
  }
}

// With such votes, a side's support is the number of mice that prefer its ending.
proof fn support_is_preference(
  friendships: Friendships,
  meeting: Meeting,
  votes: Votes,
  side: Side,
) {
  spec ending = branch_ending(friendships, meeting, side)
  spec other = branch_ending(friendships, meeting, side.other())
  claim if are_shrewd(friendships, meeting, votes) and ending != other {
    ballot.support(votes, side) == Mouse.all.count(
      mouse => friendships.grief(mouse, ending) < friendships.grief(mouse, other)
    )
  }

  if are_shrewd(friendships, meeting, votes) and ending != other {
    prove every mouse: Mouse {
      friendships.grief(mouse, ending) != friendships.grief(mouse, other)
    }

    prove every mouse: Mouse {
      (votes[Int(mouse)].excuses == side)
        == (friendships.grief(mouse, ending) < friendships.grief(mouse, other))
    }

    prove every seat in 0..mouse_count { votes[seat] == votes[Int(Mouse.all[seat])] }
    prove every seat in 0..mouse_count { votes[seat].extra == 0 }
    prove ballot.support(votes, side) == votes.count(vote => vote.excuses == side)
  }
}

// So the branch with more support is the predicted one.
proof fn winner_is_predicted(
  friendships: Friendships,
  meeting: Meeting,
  votes: Votes,
  winner: Side,
) {
  require meeting.waiting.size > 0

  spec has_won =
    (winner == :holder) == (ballot.support(votes, :holder) > ballot.support(votes, :newcomer))
  claim if are_shrewd(friendships, meeting, votes) and has_won {
    branch_ending(friendships, meeting, winner)
      == reasoned_ending(friendships, meeting.on_hook, meeting.waiting)
  }

  support_is_preference(friendships, meeting, votes, :holder)
  support_is_preference(friendships, meeting, votes, :newcomer)
}

// Each human has given a vote that it can afford.
pub spec fn Game.can_accept(self, answers: Answers) -> Bool {
  every mouse: Mouse {
    if @lineup.is_human(mouse) {
      answers[Int(mouse)] is some(vote) and vote.extra <= @cheese(mouse)
    }
  }
}

// A computer bids by this game's own cheese, scores and nights left. This builds its own
// Situation, so that the claims also check the one in `gather_votes`.
spec fn Game.is_allowed_bid(self, outlook: Forecast, mouse: Mouse, bid: Int) -> Bool {
  situation = Situation {
    larders: @larders,
    stakes: @stakes(outlook.friendships),
    has_drafts: @has_drafts,
    is_last_night: @nights_left() == 1,
  }

  computer.is_sensible_bid(outlook, mouse, situation, bid)
}

// Holds the meeting's next ballot.
pub fn Game.hold_ballot(
  edit self,
  friendships: Friendships,
  edit meeting: Meeting,
  answers: Answers,
) -> Ballot {
  proved require not meeting.waiting.is_empty() and @can_accept(answers)

  // The tally is the mice voting plus the votes paid for, and the candidate with more is excused.
  claim result.tally.holder == ballot.support(result.votes, :holder)
  claim result.tally.newcomer == ballot.support(result.votes, :newcomer)
  claim result.tally.holder + result.tally.newcomer
    == mouse_count + (old @larders).sum() - @larders.sum()
  claim meeting.on_hook
    == if result.tally.holder > result.tally.newcomer {
      (old meeting).waiting[0]
    } else {
      (old meeting).on_hook
    }

  claim meeting.waiting == (old meeting).waiting[1..]

  // The record is of this ballot, since the minutes take their names and endings from it.
  claim (old meeting).motion() == result.outlook.motion
    and result.outlook.friendships == friendships

  // Each extra vote costs its buyer one cheese, and a human's vote is the one that it gave.
  claim every mouse: Mouse {
    @cheese(mouse) == (old self).cheese(mouse) - result.vote(mouse).extra
  }

  claim every mouse: Mouse {
    if @lineup.is_human(mouse) { answers[Int(mouse)] == result.vote(mouse) }
  }

  // A ballot changes no score, turn or deal.
  claim identical(self, Game { ..old self, larders: @larders, whims: @whims })

  // A computer mouse votes for the branch whose predicted ending it prefers.
  claim every mouse: Mouse {
    @lineup.is_human(mouse) or prefers(friendships, old meeting, mouse, result.vote(mouse).excuses)
  }

  // So it never votes for its own doom, if the other branch would spare it.
  claim every mouse: Mouse {
    spec side = result.vote(mouse).excuses
    if not @lineup.is_human(mouse) and branch_ending(friendships, old meeting, side) == mouse {
      branch_ending(friendships, old meeting, side.other()) == mouse
    }
  }

  // It bids from its own larder, and the stake limits its bid on every night but the game's last.
  claim every mouse: Mouse {
    @lineup.is_human(mouse)
      or (old self).is_allowed_bid(result.outlook, mouse, result.vote(mouse).extra)
  }

  // If the humans vote that way too, and nobody buys a vote, the predicted ending doesn't change.
  claim if are_shrewd(friendships, old meeting, result.votes) {
    reasoned_ending(friendships, meeting.on_hook, meeting.waiting)
      == reasoned_ending(friendships, (old meeting).on_hook, (old meeting).waiting)
  }

  outlook = Forecast(friendships, meeting.motion() else panic("the meeting is over"))
  votes = @gather_votes(outlook, answers)

  // Nobody overspends. A claim wouldn't show that, since it leaves out calls that panic.
  prove every seat in 0..mouse_count { votes[seat].extra <= @larders[seat] }
  for seat, vote in votes { @larders[seat] -= vote.extra }

  tally = ballot.count(votes)
  proof winner_is_predicted(friendships, meeting, votes, tally.excused())
  meeting.excuse(tally.excused())
  Ballot { outlook, votes, tally }
}

// Votes are secret until all are in, so a computer mouse never sees the humans' answers.
fn Game.gather_votes(edit self, outlook: Forecast, answers: Answers) -> Votes {
  claim every mouse: Mouse {
    if @lineup.is_human(mouse) {
      answers[Int(mouse)] == result[Int(mouse)]
    } else {
      result[Int(mouse)].excuses == outlook.shrewd_side(mouse)
        and (old self).is_allowed_bid(outlook, mouse, result[Int(mouse)].extra)
    }
  }

  situation = Situation {
    larders: @larders,
    stakes: @stakes(outlook.friendships),
    has_drafts: @has_drafts,
    is_last_night: @is_last_night(),
  }

  mice.per_mouse(mouse => if @lineup.is_human(mouse) {
    answers[Int(mouse)] else panic("a human wasn't asked to vote")
  } else {
    computer.vote(outlook, mouse, situation, edit @whims)
  })
}

// Everyone grieves for the mouse that was sent, and the chair passes on.
pub fn Game.end_night(edit self, friendships: Friendships, sent: Mouse) {
  claim every mouse: Mouse {
    @grief(mouse) == (old self).grief(mouse) + friendships.grief(mouse, sent)
  }

  claim @nights_played() == (old self).nights_played() + 1
  claim identical(self, Game { ..old self, round: @round, turn: @turn, griefs: @griefs })

  for mouse in Mouse.all { @griefs[Int(mouse)] += friendships.grief(mouse, sent) }

  if @is_last_turn() {
    @round += 1
    @turn = 0
  } else {
    @turn += 1
  }
}

// The players with the least grief.
pub fn Game.leaders(self) -> List<Mouse> {
  claim every mouse: Mouse {
    result.has(mouse)
      == (@lineup.is_player(mouse) and every other: Mouse {
        if @lineup.is_player(other) { @grief(mouse) <= @grief(other) }
      })
  }

  // Somebody always wins, and nobody is named twice.
  claim not result.is_empty()
  claim every mouse: Mouse { result.count(each => each == mouse) <= 1 }

  players = @lineup.players()
  players.filter(player => players.all(other => @grief(player) <= @grief(other)))
}
