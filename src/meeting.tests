test "an agenda names each mouse once" {
  expect Agenda.of([:ember, :acorn, :dusty, :bramble, :clover]) is not none
  expect Agenda.of([:ember, :acorn, :dusty, :bramble]) is none
  expect Agenda.of([:ember, :acorn, :dusty, :bramble, :ember]) is none
  expect Agenda.of([]) is none
}

test "whoever isn't excused faces the next mouse" {
  var meeting = Meeting([:ember, :acorn, :dusty, :bramble, :clover])
  meeting.excuse(:holder)
  meeting.excuse(:newcomer)
  expect meeting.excused == [:ember, :dusty]
  expect meeting.motion() == Motion { holder: :acorn, newcomer: :bramble, waiting: [:clover] }
}

test "one mouse is chosen, after exactly four ballots" (results: [Side; 4]) {
  var meeting = Meeting([:ember, :acorn, :dusty, :bramble, :clover])
  for side in results {
    expect meeting.chosen() is none
    meeting.excuse(side)
  }

  expect meeting.motion() is none
  left = Mouse.all.filter(mouse => not meeting.excused.has(mouse))
  expect left.size == 1 and meeting.chosen() == left[0]
}

test "every agenda is listed once" { expect agendas.size == 120 and Set.of(agendas).size == 120 }
