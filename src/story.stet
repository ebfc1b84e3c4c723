// What the game says around the ballots: the night's friendships, its agenda and its ending.
import unicode
import ./draft { Draft }
import ./game { Game }
import ./meeting { Agenda, Meeting, Motion }
import ./mice { Friendships, Mouse }
import ./prose { ordinals, paragraph, series, titles }

pub fn opening(state: Game, given_seed: u64?) -> Text {
  players = state.lineup.players().map(mouse => {
    if state.lineup.is_human(mouse) { "{mouse.title} (human)" } else { "{mouse.title} (computer)" }
  })

  reminder = if given_seed is some(seed) { " {disclosure(seed)}" } else { "" }
  [
    "WHO BELLS THE CAT",
    paragraph("All the mice agree that the cat needs a bell. Nobody agrees who should go."),
    paragraph(
      "The players are {series(players)}. The one with the least grief after {state.rounds.with_noun("round", "rounds")} wins.{reminder}"
    ),
  ].join("\n\n")
}

// This gives away the computers' bids, so main's claims say when it may be shown.
pub fn disclosure(seed: u64) -> Text { "The seed is {seed}." }

pub fn night_heading(state: Game) -> Text {
  last = if state.is_last_night() { " (last night)" } else { "" }
  "=== Round {state.round} of {state.rounds}: {state.chair().title} is in the chair{last} ==="
}

// Who would grieve for whom tonight, and how the players stand.
pub fn council(state: Game, friendships: Friendships) -> Text {
  var rows: List<List<Text>> = [["Grief if we send:"] + titles(Mouse.all)]
  for mouse in Mouse.all {
    griefs = Mouse.all.map(sent => "{friendships.grief(mouse, sent)}")
    rows.push(["  {mouse.title} feels"] + griefs)
  }

  unicode.format_table(rows, [:left, :right, :right, :right, :right, :right]) + standings(state)
}

fn standings(state: Game) -> Text {
  scores = state.lineup.players().map(player => {
    "{player.title} has {state.grief(player)} grief and {state.cheese(player)} cheese."
  })

  scores.join("\n")
}

pub fn agenda(chair: Mouse, order: Agenda) -> Text {
  "{chair.title} sets the agenda: {titles(order).join(", ")}."
}

pub fn placement(draft: Draft, mouse: Mouse) -> Text {
  "{draft.placer().title} places {mouse.title} {ordinals[draft.placed.size]}."
}

pub fn drafted_agenda(order: Agenda) -> Text { "The agenda is: {titles(order).join(", ")}." }

pub fn motion(question: Motion) -> Text {
  ballots = mice.mouse_count - 1
  heading = "Ballot {ballots - question.waiting.size} of {ballots}: excuse {question.holder.title} or {question.newcomer.title}?"
  if question.waiting.is_empty() {
    "{heading} The other one goes."
  } else {
    "{heading} Still to come: {titles(question.waiting).join(", ")}."
  }
}

table errand(mouse: Mouse) -> Str {
  :acorn   => "Acorn makes a short will, and tiptoes out along the baseboard."
  :bramble => "Bramble demands a recount, is refused, and stamps off with the ribbon."
  :clover  => "Clover muffles the bell in a sock, and slips under the pantry door."
  :dusty   => "Dusty sneezes twice, apologizes, and disappears behind the coal scuttle."
  :ember   => "Ember says it was going that way anyhow, and marches toward the hearth."
}

pub fn ending(state: Game, friendships: Friendships, sent: Mouse, predicted: Mouse) -> Text {
  plan = if sent == predicted {
    "just as the agenda promised"
  } else {
    "though the agenda was expected to send {predicted.title}"
  }

  griefs = state.lineup.players().map(player => "{player.title} +{friendships.grief(player, sent)}")
  [
    paragraph("{sent.title} must bell the cat, {plan}."),
    errand(sent),
    "Grief: {griefs.join(", ")}.",
  ].join("\n")
}

pub fn morning(sent: Mouse) -> Text {
  paragraph(
    "{sent.title} is home by dawn, a few whiskers short. By noon the cat has slipped the bell, and by supper all the friendships have changed."
  )
}

pub fn verdict(state: Game) -> Text {
  claim every mouse: Mouse {
    if state.leaders() == [mouse] { result.ends_with("\n{mouse.title} wins!") }
  }

  leaders = titles(state.leaders())
  winners = if leaders.size == 1 {
    "{leaders[0]} wins!"
  } else {
    "{series(leaders)} share the win."
  }

  "=== At last, the bell stays on ===\n{standings(state)}\n{winners}"
}

pub fn adjournment(state: Game) -> Text {
  "The mice adjourn, and the cat goes unbelled.\n{standings(state)}"
}
