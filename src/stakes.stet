// What each of a night's endings would do to the players' standing.
import ./mice { Friendships, Mouse, mouse_count }

// The players are the first mice.
pub type PlayerCount = Int where 2 <= it <= mouse_count

// The totals are each mouse's grief from earlier nights, in the order of `Mouse.all`.
pub data Stakes { friendships: Friendships, player_count: PlayerCount, totals: [Int; mouse_count] }

fn Stakes.total(self, player: Mouse, sent: Mouse) -> Int {
  @totals[Int(player)] + @friendships.grief(player, sent)
}

// What a lead means: the least that any other player's total would exceed this one's by.
pub spec fn Stakes.exact_lead(self, player: Mouse, sent: Mouse) -> Int {
  opaque

  var least = @gap(player, if player == :acorn { :bramble } else { :acorn }, sent)
  for other in Mouse.all {
    if Int(other) < @player_count and other != player {
      least = min(least, @gap(player, other, sent))
    }
  }

  least
}

spec fn Stakes.gap(self, player: Mouse, other: Mouse, sent: Mouse) -> Int {
  (@totals[Int(other)] - @totals[Int(player)])
    + (@friendships.grief(other, sent) - @friendships.grief(player, sent))
}

// How far a player would be ahead of the best of the others, if this mouse were sent.
pub fn Stakes.lead(self, player: Mouse, sent: Mouse) -> Int {
  claim result == @exact_lead(player, sent)

  // It's positive just when the player would have less grief than every other.
  claim (result > 0) == every other: Mouse {
    if Int(other) < @player_count and other != player { @gap(player, other, sent) > 0 }
  }

  others = Mouse.all[..@player_count].filter(other => other != player)
  least = others.map(other => @total(other, sent)).min() else panic("a game has two players")
  least - @total(player, sent)
}
