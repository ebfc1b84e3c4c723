// An agenda that the players build together, taking turns to place the next mouse.
import ./meeting { Agenda }
import ./mice { Mouse, mouse_count }
import ./stakes { Stakes }

// The mouse that's left over goes last, and takes no turn.
const turns = mouse_count - 1

pub type Draft {
  pub readonly stakes: Stakes,
  pub readonly chair: Mouse,
  pub readonly placed: List<Mouse>,
}
  claim Int(@chair) < @stakes.player_count and @placed.size <= 4

  // No mouse is placed twice.
  claim every mouse: Mouse { @placed.count(each => each == mouse) <= 1 }

pub fn Draft.new(stakes: Stakes, chair: Mouse) -> Draft {
  proved require Int(chair) < stakes.player_count
  claim result.stakes == stakes and result.placed.is_empty() and result.placer() == chair

  Draft { stakes, chair, placed: [] }
}

pub fn Draft.is_over(self) -> Bool { @placed.size == turns }

// The turn passes as the chair does: down the seats, and from Acorn to the last player.
pub fn Draft.placer(self) -> Mouse {
  claim Int(result) < @stakes.player_count

  Mouse.all[(Int(@chair) - @placed.size).floor_mod(@stakes.player_count)]
}

// These are in alphabetical order.
pub fn Draft.unplaced(self) -> List<Mouse> {
  claim every mouse: Mouse { result.has(mouse) != @placed.has(mouse) }

  Mouse.all.filter(mouse => not @placed.has(mouse))
}

// The draft once this mouse has been placed next.
pub fn Draft.placing(self, mouse: Mouse) -> Draft {
  proved require not @is_over() and not @placed.has(mouse)

  // No mouse moves, and the turn passes to the seat below, or from Acorn to the last player.
  claim result.placed == @placed + [mouse] and result.stakes == @stakes and result.chair == @chair
  claim Int(result.placer()) + 1
    == if @placer() == :acorn { @stakes.player_count } else { Int(@placer()) }

  Draft { ..self, placed: copy @placed + [mouse] }
}

pub fn Draft.agenda(self) -> Agenda {
  proved require @is_over()
  claim result[..4] == @placed and not @placed.has(result[4])

  order = copy @placed + @unplaced()

  prove @placed == [@placed[0], @placed[1], @placed[2], @placed[3]]
  prove @unplaced().size == 1

  // It names each mouse once. A claim wouldn't show that, since it leaves out calls that panic.
  prove order.size == 5 and every mouse: Mouse { order.count(each => each == mouse) == 1 }
  order
}
