import ./samples

const duel = Lineup { humans: 1, rivals: 1 }

test "each player chairs once a round, and only players get cheese" {
  var game = Game(Lineup { humans: 1, rivals: 2 }, 2, 7), chairs = List<Mouse>()
  while not game.is_over() {
    chairs.push(game.chair())
    expect game.is_last_night() == (chairs.size == 6)
    friendships = game.begin_night()
    game.end_night(friendships, :ember)
  }

  expect chairs == [:clover, :bramble, :acorn, :clover, :bramble, :acorn]
  expect game.larders == [8, 8, 8, 0, 0]
}

test "the player with the least grief leads, and a tie is shared" {
  var game = Game(duel, 3, 7)
  game.end_night(samples.circle(), :clover)
  expect (game.grief(:acorn), game.grief(:bramble)) == (1, 0)
  expect game.leaders() == [:bramble]

  game.end_night(samples.circle(), :bramble)
  expect game.leaders() == [:acorn]

  for _ in 0..2 { game.end_night(samples.circle(), :acorn) }
  expect (game.grief(:acorn), game.grief(:bramble)) == (11, 11)
  expect game.leaders() == [:acorn, :bramble]
}

// A last ballot. In the circle, Acorn and Bramble would excuse Acorn, and the other three Clover.
fn close_ballot() -> Meeting {
  var meeting = Meeting([:acorn, :bramble, :dusty, :ember, :clover])
  for _ in 0..3 { meeting.excuse(:newcomer) }
  meeting
}

test "cheese overturns the last ballot, and each buyer pays for its own votes" {
  var game = Game(duel, 1, 7), meeting = close_ballot()
  _ = game.begin_night()

  answers: Answers = [Vote { excuses: :holder, extra: 1 }, none, none, none, none]
  held = game.hold_ballot(samples.circle(), edit meeting, answers)

  // Bramble would rather send Clover too. It can't see Acorn's vote, so it buys both that it needs.
  expect held.tally == Tally { holder: 5, newcomer: 3 }
  expect meeting.chosen() == :clover
  expect game.larders == [2, 1, 0, 0, 0]
}

test "any night ends with one mouse chosen, and all the cheese accounted for" (
  lineup: Lineup,
  seed: u64,
  moves: [[(Side, u8); mouse_count]; 4],
) {
  var game = Game(lineup, 1, seed), bought = 0
  friendships = game.begin_night()
  var meeting = Meeting(game.computer_agenda(friendships))
  for wishes in moves {
    var answers: Answers = [none; mouse_count]
    for seat, (excuses, extra) in wishes {
      answers[seat] = Vote { excuses, extra: Int(extra) % (game.larders[seat] + 1) }
    }

    held = game.hold_ballot(friendships, edit meeting, answers)
    bought += held.tally.holder + held.tally.newcomer - 5
  }

  expect meeting.chosen() is not none and meeting.excused.size == 4
  expect bought + game.larders.sum() == 3 * (lineup.humans + lineup.rivals)
}

test "a computer player saves its cheese until the very last night" {
  // Bramble stands to gain 3, so it would spend 4. It takes 11 to be sure of outbidding Clover.
  var highest_bids = [0; 6]
  for seed in 0..100 {
    var game = Game(Lineup { humans: 1, rivals: 2 }, 2, u64(seed))
    for edit highest in highest_bids {
      game.larders = [0, 9, 9, 0, 0]
      var meeting = close_ballot()
      held = game.hold_ballot(samples.circle(), edit meeting, [Vote { excuses: :holder }; 5])
      highest = max(highest, held.vote(:bramble).extra)
      game.end_night(samples.circle(), meeting.on_hook)
    }
  }

  expect highest_bids == [4, 4, 4, 4, 4, 9]
}

test "what the humans answer makes no difference to a computer's vote" (
  seed: u64,
  wishes: [(Side, u8); 2],
) {
  var game = Game(Lineup { humans: 2, rivals: 3 }, 1, seed)
  game.larders = [9; 5]
  friendships = mice.deal(edit game.deals)
  var meeting = Meeting(game.computer_agenda(friendships))
  var answers: Answers = [none; 5]
  for seat, (excuses, extra) in wishes { answers[seat] = Vote { excuses, extra: Int(extra) % 3 } }

  while meeting.chosen() is none {
    var other_game = copy game, other_meeting = copy meeting
    other = other_game.hold_ballot(friendships, edit other_meeting, [Vote { excuses: :holder }; 5])
    held = game.hold_ballot(friendships, edit meeting, answers)
    expect held.votes[2..] == other.votes[2..]
  }
}

// Bramble votes to excuse the holder, and needs 2 extra votes. Nobody else has any cheese.
fn bramble_buys(players: Seats, griefs: [Int; 5], agenda: Agenda, has_drafts: Bool) -> Int {
  var game = Game(Lineup { humans: 0, rivals: players }, 2, 7, has_drafts)
  var meeting = Meeting(agenda)
  game.larders = [0, 9, 0, 0, 0]
  game.griefs = griefs
  for _ in 0..3 { meeting.excuse(:newcomer) }

  vote = game.hold_ballot(samples.circle(), edit meeting, [none; 5]).vote(:bramble)
  expect vote.excuses == :holder
  vote.extra
}

// Bramble would rather send Clover than Acorn. That costs Acorn 4 less, and Clover 3 more.
test "in a draft game, a computer only buys votes for a greater lead" {
  agenda: Agenda = [:acorn, :bramble, :dusty, :ember, :clover]
  expect bramble_buys(2, [0; 5], agenda, has_drafts: false) == 2
  expect bramble_buys(2, [0; 5], agenda, has_drafts: true) == 0

  // With Clover playing too, Bramble's lead would be 1 either way if Clover starts with 2 grief.
  expect bramble_buys(3, [0, 0, 3, 0, 0], agenda, has_drafts: true) == 0
  expect bramble_buys(3, [0, 0, 2, 0, 0], agenda, has_drafts: true) == 0
  expect bramble_buys(3, [0, 0, 1, 0, 0], agenda, has_drafts: true) == 2
}
