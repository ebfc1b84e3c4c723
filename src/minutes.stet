// The report of a ballot: its tally, and an explanation of each surprising vote.
import ./ballot { Side }
import ./forecast { Forecast }
import ./game { Ballot }
import ./mice { Mouse }
import ./prose
import ./surprise { Surprise }

pub fn report(held: Ballot) -> Text {
  // An explanation is written for each surprising vote, and for no other.
  claim every mouse: Mouse {
    (explain(mouse: mouse) called)
      == (surprise.of_vote(held.outlook, mouse, held.vote(mouse).excuses) is not none)
  }

  var lines = [tally_line(held, :holder), tally_line(held, :newcomer), result_line(held)].list()
  for mouse in Mouse.all {
    side = held.vote(mouse).excuses
    if surprise.of_vote(held.outlook, mouse, side) is some(kind) {
      lines.push(prose.paragraph(explain(held.outlook, mouse, side, kind), "  ! "))
    }
  }

  lines.join("\n")
}

fn tally_line(held: Ballot, side: Side) -> Text {
  voters = Mouse.all.filter(mouse => held.vote(mouse).excuses == side).map(mouse => {
    extra = held.vote(mouse).extra
    if extra == 0 { "{mouse.title}" } else { "{mouse.title} +{extra} bought" }
  })

  names = if voters.is_empty() { "nobody" } else { voters.join(", ") }
  label = "To excuse {held.outlook.motion.candidate(side).title}:"
  prose.paragraph("({names})", "  {label.pad_end(18)} {held.tally.votes_for(side)} ")
}

fn result_line(held: Ballot) -> Text {
  side = held.tally.excused()
  excused = held.outlook.motion.candidate(side).title
  left = held.outlook.motion.candidate(side.other()).title
  tie = if held.tally.holder == held.tally.newcomer { "A tie favors the newcomer. " } else { "" }
  "  {tie}{excused} is excused, and {left} is on the hook."
}

fn explain(outlook: Forecast, mouse: Mouse, side: Side, kind: Surprise) -> Text {
  backed = outlook.motion.candidate(side)
  opposed = outlook.motion.candidate(side.other())
  feeling = if opposed == mouse {
    "would love to be excused"
  } else {
    "is fonder of {opposed.title}"
  }

  vote = "votes to excuse {if backed == mouse { "itself" } else { backed.title }}"
  reason = match kind {
    :scheming => "{feeling}, but {vote} for a better ending"
    :sentimental => "follows its heart and {vote}, despite a worse ending"
    :contrary => "{feeling}, but {vote} with no gain in sight"
  }

  "{mouse.title} {reason}. {compare_endings(outlook, mouse, side)}"
}

fn compare_endings(outlook: Forecast, voter: Mouse, side: Side) -> Text {
  taken = ending_phrase(outlook, voter, side)
  if outlook.ending(:holder) == outlook.ending(:newcomer) {
    return "Either way should send {taken}."
  }

  "This way should send {taken}, and the other would send {ending_phrase(outlook, voter, side.other())}."
}

fn ending_phrase(outlook: Forecast, voter: Mouse, side: Side) -> Text {
  "{outlook.ending(side).title} (grief {outlook.grief(voter, side)})"
}
