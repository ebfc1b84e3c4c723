import ./samples

test "a deal gives each mouse a grief of 0 to 3 for the others, and 5 for itself" (seed: u32) {
  friendships = samples.dealt(seed)
  for mouse in Mouse.all {
    expect Mouse.all.map(sent => Int(friendships.grief(mouse, sent))).sorted() == [0, 1, 2, 3, 5]
    expect friendships.grief(mouse, mouse) == 5
  }
}

test "in a deal, every mouse has another that most would rather send" (seed: u32) {
  friendships = samples.dealt(seed)
  expect Mouse.all.all(spared => Mouse.all.any(sent => friendships.most_would_send(sent, spared)))
}

test "a majority can go around in a circle" {
  circle = samples.circle()
  expect circle.most_would_send(:acorn, :clover)
  expect circle.most_would_send(:clover, :ember)
  expect circle.most_would_send(:ember, :acorn)
  expect not circle.most_would_send(:acorn, :ember)
  expect not circle.has_scapegoat()
}

test "a mouse that nobody likes is a scapegoat" {
  expect Friendships([
    [5, 1, 2, 3, 0],
    [1, 5, 2, 3, 0],
    [1, 2, 5, 3, 0],
    [1, 2, 3, 5, 0],
    [0, 1, 2, 3, 5],
  ]).has_scapegoat()
}

expect per_mouse(mouse => mouse) == Mouse.all and Mouse.all.size == mouse_count
