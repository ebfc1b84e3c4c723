// Predicts who will be sent, by reasoning backward from the last ballot. A prediction supposes that
// every mouse reasons this way, and that nobody buys a vote.
import ./ballot { Side, Vote, Votes }
import ./meeting { Motion }
import ./mice { Friendships, Mouse }

// What a prediction means: follow both branches of the next ballot to their endings, and take the
// one that more mice prefer.
pub spec fn reasoned_ending(friendships: Friendships, on_hook: Mouse, waiting: [Mouse]) -> Mouse {
  if waiting.size == 0 { return on_hook }

  kept = reasoned_ending(friendships, on_hook, waiting[1..])
  changed = reasoned_ending(friendships, waiting[0], waiting[1..])
  for_change =
    Mouse.all.count(mouse => friendships.grief(mouse, changed) < friendships.grief(mouse, kept))
  for_keeping =
    Mouse.all.count(mouse => friendships.grief(mouse, kept) < friendships.grief(mouse, changed))
  if for_change > for_keeping { changed } else { kept }
}

// The predicted ending of the branch in which this side is excused.
pub spec fn reasoned_branch(friendships: Friendships, motion: Motion, excused: Side) -> Mouse {
  match excused {
    :holder => reasoned_ending(friendships, motion.newcomer, motion.waiting)
    :newcomer => reasoned_ending(friendships, motion.holder, motion.waiting)
  }
}

pub fn predict(friendships: Friendships, on_hook: Mouse, waiting: [Mouse]) -> Mouse {
  claim result == reasoned_ending(friendships, on_hook, waiting)

  // For each mouse, who goes if that mouse is on the hook at this point of the agenda.
  var endings = Mouse.all
  for at, newcomer in reverse waiting {
    invariant every holder: Mouse {
      endings[Int(holder)] == reasoned_ending(friendships, holder, waiting[at..])
    }

    changed = endings[Int(newcomer)]
    for edit ending in endings {
      if friendships.most_would_send(changed, ending) { ending = changed }
    }
  }

  endings[Int(on_hook)]
}

// A motion, and where each of its two branches is predicted to end.
pub type Forecast {
  pub readonly friendships: Friendships,
  pub readonly motion: Motion,
  if_holder_excused: Mouse,
  if_newcomer_excused: Mouse,
}
  claim @if_holder_excused == reasoned_branch(@friendships, @motion, :holder)
  claim @if_newcomer_excused == reasoned_branch(@friendships, @motion, :newcomer)

pub fn Forecast.new(friendships: Friendships, motion: Motion) -> Forecast {
  Forecast {
    friendships,
    motion,
    if_holder_excused: predict(friendships, motion.newcomer, motion.waiting),
    if_newcomer_excused: predict(friendships, motion.holder, motion.waiting),
  }
}

pub fn Forecast.ending(self, excused: Side) -> Mouse {
  claim result == reasoned_branch(@friendships, @motion, excused)

  if excused == :holder { @if_holder_excused } else { @if_newcomer_excused }
}

pub fn Forecast.grief(self, mouse: Mouse, excused: Side) -> mice.Grief {
  claim result == @friendships.grief(mouse, reasoned_branch(@friendships, @motion, excused))

  @friendships.grief(mouse, @ending(excused))
}

// The candidate that a mouse is fonder of, and would excuse if it didn't look ahead.
pub fn Forecast.heartfelt_side(self, mouse: Mouse) -> Side {
  claim @friendships.grief(mouse, @motion.candidate(result))
    >= @friendships.grief(mouse, @motion.candidate(result.other()))

  if @friendships.would_rather_send(mouse, @motion.newcomer, @motion.holder) {
    :holder
  } else {
    :newcomer
  }
}

// The branch whose ending a mouse prefers. If both end the same way, it follows its feelings.
pub fn Forecast.shrewd_side(self, mouse: Mouse) -> Side {
  claim @grief(mouse, result) <= @grief(mouse, result.other())
  claim if @ending(:holder) == @ending(:newcomer) { result == @heartfelt_side(mouse) }

  heartfelt = @heartfelt_side(mouse)
  if @grief(mouse, heartfelt.other()) < @grief(mouse, heartfelt) {
    heartfelt.other()
  } else {
    heartfelt
  }
}

pub fn Forecast.expected_votes(self) -> Votes {
  mice.per_mouse(mouse => Vote { excuses: @shrewd_side(mouse) })
}

pub fn Forecast.expected_tally(self) -> ballot.Tally {
  claim result.holder == Mouse.all.count(mouse => @shrewd_side(mouse) == :holder)
  claim result.newcomer == Mouse.all.count(mouse => @shrewd_side(mouse) == :newcomer)

  ballot.count(@expected_votes())
}
