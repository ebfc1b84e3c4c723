import ./meeting { Motion }
import ./samples { close_vote, play_out }

test "no agenda would suit the chair better than the one it arranges" (seed: u32, chair: Mouse) {
  var rng = random.new(seed)
  friendships = samples.dealt(seed)
  grief = friendships.grief(chair, play_out(friendships, arrange(friendships, chair, edit rng)))
  expect meeting.agendas.all(
    other => grief <= friendships.grief(chair, play_out(friendships, other))
  )
}

test "a chair always has at least three mice that it could send" (seed: u32) {
  friendships = samples.dealt(seed)
  expect Set.of(meeting.agendas.map(agenda => play_out(friendships, agenda))).size >= 3
}

// Every amount that the mouse buys in a hundred tries.
fn bids(motion: Motion, mouse: Mouse, larders: Larders, is_last_night: Bool = false) -> List<Int> {
  var rng = random.new(1), seen = Set<Int>()
  outlook = Forecast(samples.circle(), motion)
  stakes = Stakes { friendships: samples.circle(), player_count: 5, totals: [0; 5] }
  situation = Situation { larders, stakes, has_drafts: false, is_last_night }
  for _ in 0..100 { seen.add(vote(outlook, mouse, situation, edit rng).extra) }

  seen.keys().sorted()
}

test "a losing mouse buys just enough, if nobody can outbid it" {
  expect bids(close_vote, :acorn, [9, 0, 0, 0, 0]) == [2]
}

test "a mouse that can't buy enough buys nothing" {
  expect bids(close_vote, :acorn, [1, 0, 9, 0, 0]) == [0]
}

test "a mouse varies its bid against an opponent with cheese, up to what's at stake" {
  expect bids(close_vote, :acorn, [9, 0, 1, 0, 0]) == [2, 3]
  expect bids(close_vote, :acorn, [9, 0, 9, 0, 0]) == [2, 3, 4, 5]
  expect bids(close_vote, :acorn, [7, 0, 9, 0, 0], is_last_night: true) == [2, 3, 4, 5, 6, 7]
}

test "a winning mouse only buys votes if it could be overtaken" {
  expect bids(close_vote, :clover, [1, 0, 9, 0, 0]) == [0]
  expect bids(close_vote, :clover, [3, 0, 9, 0, 0]) == [0, 1, 2]
}

test "nobody buys a vote when both branches end the same way" (mouse: Mouse) {
  motion = Motion { holder: :clover, newcomer: :dusty, waiting: [:bramble] }
  expect bids(motion, mouse, [9; 5], is_last_night: true) == [0]
}

test "a chair varies its agenda, among all that suit it best" {
  var rng = random.new(1), seen = Set<Agenda>()
  circle = samples.circle()
  for _ in 0..200 { seen.add(arrange(circle, :acorn, edit rng)) }

  expect seen == Set.of(meeting.agendas.filter(agenda => play_out(circle, agenda) == :bramble))
}
