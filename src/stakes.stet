// What each of a night's endings would do to the players' standing.
import ./mice { Friendships, Mouse, mouse_count }

// The players are the first mice.
pub type PlayerCount = Int where 2 <= it <= mouse_count

// The totals are each mouse's grief from earlier nights, in the order of `Mouse.all`.
pub data Stakes { friendships: Friendships, players: PlayerCount, totals: [Int; mouse_count] }

fn Stakes.total(self, player: Mouse, sent: Mouse) -> Int {
  @totals[Int(player)] + @friendships.grief(player, sent)
}

// How far a player would be ahead of the best of the others, if this mouse were sent.
pub fn Stakes.lead(self, player: Mouse, sent: Mouse) -> Int {
  others = Mouse.all[..@players].filter(other => other != player)
  least = others.map(other => @total(other, sent)).min() else panic("a game has two players")
  least - @total(player, sent)
}
