import ./samples { in_circle }

test "a lead counts earlier nights and tonight's ending, and may be negative" {
  duel = in_circle(2, [4, 6, 0, 0, 0])
  expect Mouse.all.map(sent => duel.lead(:acorn, sent)) == [0, 7, 1, 1, 1]
  expect Mouse.all.map(sent => duel.lead(:bramble, sent)) == [0, -7, -1, -1, -1]
}

test "a lead is over whichever other player is best placed after the ending" {
  three = in_circle(3, [0, 2, 1, 0, 0])
  expect three.lead(:acorn, :dusty) == 1 - 2
  expect three.lead(:acorn, :clover) == 2 - 1
}

test "a mouse that isn't a player has no effect on a lead" (sent: Mouse) {
  expect in_circle(2, [9, 9, 0, 0, 0]).lead(:acorn, sent) == in_circle(2, [9; 5]).lead(:acorn, sent)
}
