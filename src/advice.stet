// The questions put to a human, with what it needs to know to answer them.
import ./ballot { Cheese, Side }
import ./forecast { Forecast }
import ./mice { Friendships, Mouse }
import ./prose { paragraph, series, titles }

// Who beats whom in a last ballot, which is where a chair's reasoning starts.
pub fn pairings(friendships: Friendships) -> Text {
  lines = Mouse.all.map(sent => {
    spared = Mouse.all.filter(other => friendships.most_would_send(sent, other))
    if spared.is_empty() {
      "  {sent.title} would always be excused"
    } else {
      "  {sent.title} would go in place of {series(titles(spared), "or")}"
    }
  })

  "In a last ballot:\n{lines.join("\n")}"
}

pub fn agenda_question(chair: Mouse) -> Text {
  "> {chair.title}, put the five mice in order, as in \"c a e b d\"."
}

pub fn branches(outlook: Forecast, voter: Mouse) -> Text {
  Side.all.map(side => branch(outlook, voter, side)).join("\n")
}

fn branch(outlook: Forecast, voter: Mouse, side: Side) -> Text {
  allies = Mouse.all.count(mouse => mouse != voter and outlook.shrewd_side(mouse) == side)
  company = if allies == 0 { "alone" } else { "with {allies.with_noun("other", "others")}" }
  label = "Excuse {outlook.motion.candidate(side).title}, likely {company}:"
  outcome = "{outlook.ending(side).title} should go (grief {outlook.grief(voter, side)} for you)"
  "  {label.pad_end(37)} {outcome}."
}

pub fn vote_question(outlook: Forecast, voter: Mouse, cheese: Cheese) -> Text {
  name = outlook.motion.candidate(outlook.shrewd_side(voter)).title
  question = "> {voter.title}, whom do you excuse? Enter alone means {name}."
  if cheese == 0 { return "{question} You have no cheese." }

  example = "\"{name[..1].lower_ascii()} 1\" buys 1 extra vote"
  "{question}\n  You have {cheese} cheese: {example}. A tie excuses {outlook.motion.newcomer.title}."
}
