import ./samples { in_circle, play_out }
import ./stakes { PlayerCount, Stakes }

fn drafted(stakes: Stakes, chair: Mouse, placed: [Mouse]) -> Draft {
  var draft = Draft(stakes, chair)
  for mouse in placed { draft = draft.placing(mouse) }
  draft
}

fn choices(draft: Draft) -> List<(Mouse, Mouse)> {
  draft.unplaced().map(mouse => (mouse, of_placing(draft, mouse).sent))
}

// Sending Clover costs Bramble 0 and Acorn 1. Sending Acorn costs Bramble 3 and Acorn 5.
test "a player takes more grief for a greater lead" {
  draft = drafted(in_circle(2, [0; 5]), :acorn, [:acorn, :bramble, :dusty])
  expect draft.placer() == :bramble and choices(draft) == [(:clover, :clover), (:ember, :acorn)]
  expect best(draft).agenda == [:acorn, :bramble, :dusty, :ember, :clover]
}

test "a player aims at the opponent that's ahead" {
  placed: List<Mouse> = [:acorn, :bramble, :dusty]
  expect best(drafted(in_circle(3, [0, 0, 9, 0, 0]), :bramble, placed)).sent == :acorn
  expect best(drafted(in_circle(3, [9, 0, 0, 0, 0]), :bramble, placed)).sent == :clover
}

// Either ending leaves Acorn 1 behind. Acorn is fonder of Ember than of Bramble.
test "among equal leads, a player takes the least grief" {
  draft = drafted(in_circle(2, [0; 5]), :bramble, [:acorn, :clover, :dusty])
  expect draft.placer() == :acorn and choices(draft) == [(:bramble, :clover), (:ember, :ember)]
  expect best(draft).mouse == :bramble
}

fn fresh_draft(seed: u32, player_count: PlayerCount, totals: [u8; 5]) -> Draft {
  stakes = Stakes {
    friendships: samples.dealt(seed),
    player_count,
    totals: mice.per_mouse(mouse => Int(totals[Int(mouse)]) % 8),
  }

  Draft(stakes, Mouse.all[Int(seed) % player_count])
}

test "of the mice that lead to one ending, a player places the one it's fondest of" (
  seed: u32,
  player_count: PlayerCount,
  totals: [u8; 5],
) {
  draft = fresh_draft(seed, player_count, totals)
  chosen = best(draft)
  for (mouse, sent) in choices(draft) {
    expect sent != chosen.sent
      or not draft.stakes.friendships.would_rather_send(draft.placer(), chosen.mouse, mouse)
  }
}

test "a prediction comes true if everyone places and votes as predicted" (
  seed: u32,
  player_count: PlayerCount,
  totals: [u8; 5],
  first: Mouse,
) {
  start = fresh_draft(seed, player_count, totals)
  predicted = of_placing(start, first)
  var draft = start.placing(first)
  while not draft.is_over() { draft = draft.placing(best(draft).mouse) }

  expect draft.agenda() == predicted.agenda
  expect play_out(draft.stakes.friendships, draft.agenda()) == predicted.sent
}
