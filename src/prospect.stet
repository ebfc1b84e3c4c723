// Predicts where a draft leads, by reasoning backward from its last turn. A prediction supposes
// that every player places as a computer would, and that the ballots then go as they're forecast.
import ./draft { Draft }
import ./forecast
import ./meeting { Agenda }
import ./mice { Mouse }

// The agenda and the ending that are predicted if a mouse is placed next.
pub data Prospect { mouse: Mouse, agenda: Agenda, sent: Mouse }

pub fn of_placing(draft: Draft, mouse: Mouse) -> Prospect {
  next = draft.placing(mouse)
  agenda = if next.is_over() { next.agenda() } else { best(next).agenda }
  sent = forecast.predict(draft.stakes.friendships, agenda[0], agenda[1..])
  Prospect { mouse, agenda, sent }
}

// The placer wants the greatest lead, then the least grief, and then the mouse that it's fondest
// of.
pub fn best(draft: Draft) -> Prospect {
  placer = draft.placer()
  friendships = draft.stakes.friendships
  prospects = draft.unplaced().map(mouse => of_placing(draft, mouse))
  prospects.max_by(
    prospect => (
      draft.stakes.lead(placer, prospect.sent),
      -friendships.grief(placer, prospect.sent),
      friendships.grief(placer, prospect.mouse),
    )
  ) else panic("a draft always has a mouse left")
}
