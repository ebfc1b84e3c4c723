// The questions put to a human, with what it needs to know to answer them.
import ./ballot { Cheese, Side }
import ./draft { Draft }
import ./forecast { Forecast }
import ./game { nightly_cheese, starting_cheese }
import ./meeting { Agenda, Meeting }
import ./mice { Friendships, Mouse }
import ./prose { ordinals, paragraph, series, titles }
import ./prospect

// Who beats whom in a last ballot, which is where a chair's reasoning starts.
pub fn pairings(friendships: Friendships) -> Text {
  lines = Mouse.all.map(sent => {
    spared = Mouse.all.filter(other => friendships.most_would_send(sent, other))
    if spared.is_empty() {
      "  {sent.title} would always be excused"
    } else {
      "  {sent.title} would go in place of {series(titles(spared), "or")}"
    }
  })

  "In a last ballot:\n{lines.join("\n")}"
}

pub fn agenda_question(chair: Mouse) -> Text {
  "> {chair.title}, put the five mice in order, as in \"c a e b d\".\n  To see how an order would go, begin with \"try\"."
}

pub fn placement_question(draft: Draft) -> Text {
  choices = series(titles(draft.unplaced()), "or")
  question = "> {draft.placer().title}, who comes {ordinals[draft.placed.size]}: {choices}?"
  so_far = if draft.placed.is_empty() { "nobody" } else { titles(draft.placed).join(", ") }
  "{question}\n  So far: {so_far}. To see how each would go, type \"try\"."
}

// Where each mouse would lead, if it were placed next.
pub fn prospects(draft: Draft) -> Text {
  proved require not draft.is_over()

  placer = draft.placer()
  lines = draft.unplaced().map(mouse => {
    sent = prospect.of_placing(draft, mouse).sent
    grief = draft.stakes.friendships.grief(placer, sent)
    lead = draft.stakes.lead(placer, sent)
    "  Place {mouse.title}: {sent.title} should go (grief {grief} for you, lead {lead})."
  })

  lines.join("\n")
}

pub fn expected_agenda(order: Agenda) -> Text {
  "The agenda should be: {titles(order).join(", ")}."
}

pub fn branches(outlook: Forecast, voter: Mouse) -> Text {
  Side.all.map(side => branch(outlook, voter, side)).join("\n")
}

fn branch(outlook: Forecast, voter: Mouse, side: Side) -> Text {
  allies = Mouse.all.count(mouse => mouse != voter and outlook.shrewd_side(mouse) == side)
  company = if allies == 0 { "alone" } else { "with {allies.with_noun("other", "others")}" }
  label = "Excuse {outlook.motion.candidate(side).title}, likely {company}:"
  outcome = "{outlook.ending(side).title} should go (grief {outlook.grief(voter, side)} for you)"
  "  {label.pad_end(37)} {outcome}."
}

pub fn vote_question(outlook: Forecast, voter: Mouse, cheese: Cheese) -> Text {
  name = outlook.motion.candidate(outlook.shrewd_side(voter)).title
  question = "> {voter.title}, whom do you excuse? Enter alone means {name}."
  if cheese == 0 { return "{question} You have no cheese." }

  example = "\"{name[..1].lower_ascii()} 1\" buys 1 extra vote"
  "{question}\n  You have {cheese} cheese: {example}. A tie excuses {outlook.motion.newcomer.title}."
}

pub fn price(extra: Cheese) -> Text { "That takes {extra.with_noun("extra vote", "extra votes")}." }

// How the rest of a meeting is expected to go, if nobody buys a vote.
pub fn rehearsal(friendships: Friendships, start: Meeting, players: [Mouse]) -> Text {
  var meeting = copy start, lines = List<Text>()
  while meeting.motion() is some(motion) {
    tally = Forecast(friendships, motion).expected_tally()
    side = tally.excused()
    score = "{tally.votes_for(side)} to {tally.votes_for(side.other())}"
    pair = "{motion.holder.title} or {motion.newcomer.title}:"
    lines.push("  {pair.pad_end(18)} {motion.candidate(side).title} is excused, {score}.")
    meeting.excuse(side)
  }

  sent = meeting.on_hook
  griefs = players.map(player => "{player.title} +{friendships.grief(player, sent)}")
  lines.push(paragraph("{sent.title} goes. Grief: {griefs.join(", ")}.", "  "))
  "If everyone looks ahead, and nobody buys a vote:\n{lines.join("\n")}"
}

// The same, supposing that this side is excused in the next ballot.
pub fn supposition(outlook: Forecast, start: Meeting, side: Side, players: [Mouse]) -> Text {
  var imagined = copy start
  imagined.excuse(side)
  premise = "Suppose that {outlook.motion.candidate(side).title} is excused."
  "{premise}\n{rehearsal(outlook.friendships, imagined, players)}"
}

pub fn rules(has_drafts: Bool) -> Text {
  arranging = if has_drafts {
    "the players take turns placing the mice on the agenda"
  } else {
    "one player sets the agenda: an order of the five mice"
  }

  """
    Each night, {arranging}. Everyone
    votes on which of the first two to excuse. The other stays on the hook and
    faces the next mouse, and whoever is on the hook after the last ballot must
    bell the cat. You then take the grief that the night's table shows.

    Players start with {starting_cheese} cheese, and get {nightly_cheese} more each later night. One cheese buys
    one extra vote, in secret, win or lose. A tie excuses the newcomer.

    Computer mice reason back from the last ballot, and vote for the ending they
    like best. But they don't foresee cheese, and that's your chance.
    """
}

pub fn help(has_drafts: Bool) -> Text {
  arranging = if has_drafts { "{drafting}\n\n{draft_commands}" } else { chair_commands }
  "{rules(has_drafts)}\n\n{arranging}\n{other_commands}"
}

const drafting = """
  The chair places the first mouse, and the turn passes as the chair does. After
  four turns, the mouse that's left goes last.

  Your lead, for an ending, is the least total grief among the other players
  minus your own, with that ending counted in. It may be negative. Computer
  players place for the greatest lead, and only buy votes to improve it.
  But they vote by their own grief, even when that costs them the game.
  """

const draft_commands = """
  In the draft:
    clover          place Clover next (\"c\" is enough)
    try             see each mouse's likely ending, with your grief and lead
    try clover      see how the night is expected to go if Clover is placed
  """

const chair_commands = """
  In the chair:
    c a e b d       set the agenda (\"caebd\" and whole names work too)
    try c a e b d   see how that agenda is expected to go
  """

const other_commands = """
  In a ballot:
    clover          vote to excuse Clover (\"c\" works too)
    clover 2        the same, and buy 2 extra votes
    clover enough   buy the fewest that excuse Clover, if the other mice take
                    their likely sides and buy nothing
    clover sure     buy the fewest that excuse Clover, if the other mice take
                    their likely sides, whatever they buy
    (Enter)         vote for the ending that grieves you least, and buy nothing
                    (this ignores the scores, so it may not be the vote that
                    wins the game)
    try clover      see how the night is expected to go if Clover is excused
    try c enough    the same, and see how many votes that takes (\"sure\" too)
  At any time:
    mice            show tonight's grief table, and the scores
    help            show this
    quit            leave the game
  """
