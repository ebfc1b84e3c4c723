// The report of a ballot: its tally, and an explanation of each surprising vote.
import ./ballot { Side }
import ./forecast { Forecast }
import ./game { Ballot }
import ./mice { Mouse }
import ./prose
import ./surprise { Surprise }

pub fn report(held: Ballot) -> Text {
  var lines = [tally_line(held, :holder), tally_line(held, :newcomer), result_line(held)].list()
  for mouse in Mouse.all {
    side = held.vote(mouse).excuses
    if surprise.of_vote(held.outlook, mouse, side) is some(kind) {
      lines.push(prose.paragraph(explain(held.outlook, mouse, side, kind), "  ! "))
    }
  }

  lines.join("\n")
}

fn tally_line(held: Ballot, side: Side) -> Text {
  voters = Mouse.all.filter(mouse => held.vote(mouse).excuses == side).map(mouse => {
    extra = held.vote(mouse).extra
    if extra == 0 { "{mouse.title}" } else { "{mouse.title} +{extra} bought" }
  })

  names = if voters.is_empty() { "nobody" } else { voters.join(", ") }
  label = "To excuse {held.outlook.motion.candidate(side).title}:"
  prose.paragraph("({names})", "  {label.pad_end(18)} {held.tally.votes_for(side)} ")
}

fn result_line(held: Ballot) -> Text {
  side = held.tally.excused()
  excused = held.outlook.motion.candidate(side).title
  left = held.outlook.motion.candidate(side.other()).title
  tie = if held.tally.holder == held.tally.newcomer { "A tie favors the newcomer. " } else { "" }
  "  {tie}{excused} is excused, and {left} is on the hook."
}

fn explain(outlook: Forecast, mouse: Mouse, side: Side, kind: Surprise) -> Text {
  backed = candidate_name(outlook, mouse, side)
  opposed = candidate_name(outlook, mouse, side.other())
  taken = ending_phrase(outlook, mouse, side)
  avoided = ending_phrase(outlook, mouse, side.other())
  endings = if outlook.ending(:holder) == outlook.ending(:newcomer) {
    "Either branch is expected to send {taken}."
  } else {
    "That branch is expected to send {taken}, and the other {avoided}."
  }

  match kind {
    :scheming => "{mouse.title} is fonder of {opposed}, but votes to excuse {backed} for a better ending. {endings}"
    :sentimental => "{mouse.title} follows its heart and votes to excuse {backed}, despite a worse ending. {endings}"
    :contrary => "{mouse.title} is fonder of {opposed}, but votes to excuse {backed} with no gain in sight. {endings}"
  }
}

fn candidate_name(outlook: Forecast, voter: Mouse, side: Side) -> Str {
  candidate = outlook.motion.candidate(side)
  if candidate == voter { "itself" } else { candidate.title }
}

fn ending_phrase(outlook: Forecast, voter: Mouse, side: Side) -> Text {
  "{outlook.ending(side).title} (grief {outlook.grief(voter, side)})"
}
