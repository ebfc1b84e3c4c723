// An agenda that the players build together, taking turns to place the next mouse.
import ./meeting { Agenda }
import ./mice { Mouse, mouse_count }
import ./stakes { Stakes }

// The mouse that's left over goes last, and takes no turn.
const turns = mouse_count - 1

pub type Draft {
  pub readonly stakes: Stakes,
  pub readonly chair: Mouse,
  pub readonly placed: List<Mouse>,
}

pub fn Draft.new(stakes: Stakes, chair: Mouse) -> Draft { Draft { stakes, chair, placed: [] } }

pub fn Draft.is_over(self) -> Bool { @placed.size == turns }

// The turn passes as the chair does: down the seats, and from Acorn to the last player.
pub fn Draft.placer(self) -> Mouse {
  Mouse.all[(Int(@chair) - @placed.size).floor_mod(@stakes.players)]
}

// These are in alphabetical order.
pub fn Draft.unplaced(self) -> List<Mouse> { Mouse.all.filter(mouse => not @placed.has(mouse)) }

// The draft once this mouse has been placed next.
pub fn Draft.placing(self, mouse: Mouse) -> Draft {
  require not @is_over() and not @placed.has(mouse)

  Draft { ..self, placed: copy @placed + [mouse] }
}

pub fn Draft.agenda(self) -> Agenda {
  require @is_over()

  copy @placed + @unplaced()
}
