import ./samples
import ./stakes { PlayerCount }

fn fresh(player_count: PlayerCount, chair: Mouse) -> Draft {
  Draft(Stakes { friendships: samples.circle(), player_count, totals: [0; 5] }, chair)
}

fn placers(player_count: PlayerCount, chair: Mouse) -> List<Mouse> {
  var draft = fresh(player_count, chair), seen = List<Mouse>()
  while not draft.is_over() {
    seen.push(draft.placer())
    draft = draft.placing(draft.unplaced()[0])
  }

  seen
}

test "the chair places first, and the turn passes down the seats and around" {
  expect placers(2, :acorn) == [:acorn, :bramble, :acorn, :bramble]
  expect placers(3, :bramble) == [:bramble, :acorn, :clover, :bramble]
  expect placers(4, :dusty) == [:dusty, :clover, :bramble, :acorn]
  expect placers(5, :bramble) == [:bramble, :acorn, :ember, :dusty]
}

test "any agenda can be drafted, and the mouse that's left over goes last" {
  for agenda in meeting.agendas {
    var draft = fresh(2, :acorn)
    for at, mouse in agenda[..4] {
      expect draft.unplaced() == agenda[at..].sorted_by(each => each.name)
      draft = draft.placing(mouse)
    }

    expect draft.is_over() and draft.agenda() == agenda
  }
}
