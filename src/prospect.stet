// Predicts where a draft leads, by reasoning backward from its last turn. A prediction supposes
// that every player places as a computer would, and that the ballots then go as they're forecast.
import ./draft { Draft }
import ./forecast { reasoned_ending }
import ./meeting { Agenda }
import ./mice { Mouse }
import ./stakes { Stakes }

// What a prediction means: follow each mouse to its ending, and go on with the placer's favorite.
pub spec fn reasoned_agenda(stakes: Stakes, chair: Mouse, placed: [Mouse]) -> [Mouse] {
  decreases 4 - placed.size
  claim result.size >= placed.size and result[..placed.size] == placed

  if placed.size >= 4 {
    return placed + Mouse.all.filter(mouse => not placed.has(mouse))
  }

  placer = Mouse.all[(Int(chair) - placed.size).floor_mod(stakes.player_count)]
  endings = [
    sent_by(stakes, reasoned_agenda(stakes, chair, placed + [:acorn])),
    sent_by(stakes, reasoned_agenda(stakes, chair, placed + [:bramble])),
    sent_by(stakes, reasoned_agenda(stakes, chair, placed + [:clover])),
    sent_by(stakes, reasoned_agenda(stakes, chair, placed + [:dusty])),
    sent_by(stakes, reasoned_agenda(stakes, chair, placed + [:ember])),
  ]
  next = Mouse.all.first_where(mouse => is_favorite(stakes, placer, placed, endings, mouse))
    else return placed
  reasoned_agenda(stakes, chair, placed + [next])
}

pub spec fn sent_by(stakes: Stakes, order: [Mouse]) -> Mouse {
  require order.size > 0

  reasoned_ending(stakes.friendships, order[0], order[1..])
}

// The endings are those of placing each mouse, in the order of `Mouse.all`.
spec fn is_favorite(
  stakes: Stakes,
  placer: Mouse,
  placed: [Mouse],
  endings: [Mouse; mice.mouse_count],
  mouse: Mouse,
) -> Bool {
  not placed.has(mouse) and every other: Mouse {
    placed.has(other)
      or is_as_good(stakes, placer, (mouse, endings[Int(mouse)]), (other, endings[Int(other)]))
  }
}

// Compares two mice to place, each with the ending that it leads to.
spec fn is_as_good(
  stakes: Stakes,
  placer: Mouse,
  one: (Mouse, Mouse),
  other: (Mouse, Mouse),
) -> Bool {
  (mouse, sent) = one
  (other_mouse, other_sent) = other
  if stakes.exact_lead(placer, sent) != stakes.exact_lead(placer, other_sent) {
    stakes.exact_lead(placer, sent) > stakes.exact_lead(placer, other_sent)
  } else if sent != other_sent {
    stakes.friendships.would_rather_send(placer, sent, other_sent)
  } else {
    mouse == other_mouse or stakes.friendships.would_rather_send(placer, other_mouse, mouse)
  }
}

pub spec fn agenda_after(draft: Draft, mouse: Mouse) -> [Mouse] {
  reasoned_agenda(draft.stakes, draft.chair, draft.placed + [mouse])
}

pub spec fn sent_after(draft: Draft, mouse: Mouse) -> Mouse {
  sent_by(draft.stakes, agenda_after(draft, mouse))
}

// Whether this is the mouse that a computer is meant to place.
pub spec fn is_best(draft: Draft, mouse: Mouse) -> Bool {
  not draft.placed.has(mouse) and every other: Mouse {
    draft.placed.has(other)
      or is_as_good(
        draft.stakes,
        draft.placer(),
        (mouse, sent_after(draft, mouse)),
        (other, sent_after(draft, other)),
      )
  }
}

// The agenda and the ending that are predicted if a mouse is placed next.
pub data Prospect { mouse: Mouse, agenda: Agenda, sent: Mouse }

spec fn Prospect.is_reasoned(self, draft: Draft) -> Bool {
  @agenda == agenda_after(draft, @mouse) and @sent == sent_after(draft, @mouse)
}

pub fn of_placing(draft: Draft, mouse: Mouse) -> Prospect {
  proved require not draft.is_over() and not draft.placed.has(mouse)
  claim result.mouse == mouse and result.is_reasoned(draft)

  next = draft.placing(mouse)
  agenda = if next.is_over() { next.agenda() } else { best(next).agenda }
  sent = forecast.predict(draft.stakes.friendships, agenda[0], agenda[1..])
  Prospect { mouse, agenda, sent }
}

// What a computer places, if it's the placer.
pub fn best(draft: Draft) -> Prospect {
  proved require not draft.is_over()
  claim is_best(draft, result.mouse) and result.is_reasoned(draft)

  // No other mouse is predicted to give it a greater lead.
  claim every other: Mouse {
    draft.placed.has(other)
      or draft.stakes.exact_lead(draft.placer(), sent_after(draft, other))
        <= draft.stakes.exact_lead(draft.placer(), result.sent)
  }

  // Placing it leaves the predicted agenda as it was.
  claim result.agenda == reasoned_agenda(draft.stakes, draft.chair, draft.placed)

  prospects = draft.unplaced().map(mouse => of_placing(draft, mouse))
  prove every each in prospects { not draft.placed.has(each.mouse) and each.is_reasoned(draft) }
  prove every other: Mouse {
    draft.placed.has(other) or any each in prospects { each.mouse == other }
  }

  chosen = favorite(draft.stakes, draft.placer(), prospects)
  proof best_is_predicted(draft, chosen.mouse)
  chosen
}

// The placer wants the greatest lead, then the least grief, and then the mouse that it's fondest
// of.
fn favorite(stakes: Stakes, placer: Mouse, prospects: [Prospect]) -> Prospect {
  claim prospects.has(result)
  claim every other in prospects {
    is_as_good(stakes, placer, (result.mouse, result.sent), (other.mouse, other.sent))
  }

  prospects.max_by(
    prospect => (
      stakes.lead(placer, prospect.sent),
      -stakes.friendships.grief(placer, prospect.sent),
      stakes.friendships.grief(placer, prospect.mouse),
    )
  ) else panic("a draft always has a mouse left")
}

// No two mice are equally good, so the best is the one that the prediction goes on with.
proof fn best_is_predicted(draft: Draft, mouse: Mouse) {
  require not draft.is_over() and is_best(draft, mouse)
  claim agenda_after(draft, mouse) == reasoned_agenda(draft.stakes, draft.chair, draft.placed)

  placer = draft.placer()
  endings = [
    sent_after(draft, :acorn),
    sent_after(draft, :bramble),
    sent_after(draft, :clover),
    sent_after(draft, :dusty),
    sent_after(draft, :ember),
  ]
  prove is_favorite(draft.stakes, placer, draft.placed, endings, mouse)
  prove every other: Mouse {
    other == mouse or not is_favorite(draft.stakes, placer, draft.placed, endings, other)
  }

  prove Mouse.all.first_where(
    other => is_favorite(draft.stakes, placer, draft.placed, endings, other)
  ) == mouse
  unfold reasoned_agenda(draft.stakes, draft.chair, draft.placed)
}

// So a prediction comes true, since that for a finished draft is its own agenda.
pub proof fn finished_draft_is_predicted(draft: Draft) {
  require draft.is_over()
  claim if draft.agenda() returns agenda {
    agenda == reasoned_agenda(draft.stakes, draft.chair, draft.placed)
  }
}
