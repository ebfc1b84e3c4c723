// Plays a game at the terminal, a line at a time.
import io
import ./advice
import ./ballot { Vote }
import ./commands { Reply }
import ./draft { Draft }
import ./forecast { Forecast }
import ./game { Answers, Game }
import ./meeting { Agenda, Meeting }
import ./mice { Friendships, Mouse }
import ./minutes
import ./prospect
import ./purchase
import ./ruling
import ./story

type Session { state: Game, input: io.Reader }

// A human quit, or the input ended.
type Adjourned {}

pub fn play(state: Game, given_seed: u64?) {
  var session = Session { state, input: io.stdin() }
  Console.print(story.opening(state, given_seed))
  if state.lineup.humans > 0 {
    announce("{advice.rules(state.has_drafts)}\n\nType \"help\" to see what you can say.")
  }

  while not session.state.is_over() {
    session.play_night() catch Adjourned {} { return announce(story.adjournment(session.state)) }
  }

  announce(story.verdict(session.state))
}

fn Session.play_night(edit self) {
  // A night has four ballots, and then the chair passes on.
  claim if succeeds {
    Game.hold_ballot.calls.size == 4 and @state.nights_played() == (old @state).nights_played() + 1
  }

  // Only a draft game has a draft, and the agenda that it announces is the drafted one.
  claim before Session.draft_agenda(_, dealt) {
    (old @state).has_drafts and last Game.begin_night returned tonight and tonight == dealt
  }

  claim before story.drafted_agenda(order) {
    last Session.draft_agenda returned given and given == order
  }

  // In any other game, the agenda that's announced is the chair's own.
  claim before story.agenda(chair, order) {
    chair == (old @state).chair()
      and if (old @state).lineup.is_human(chair) {
        last Session.ask_agenda(_, _, asked) returned given and asked == chair and given == order
      } else {
        last Game.computer_agenda returned given and given == order
      }
  }

  // The meeting starts from that agenda, and each ballot counts the answers that were just given.
  claim before Game.hold_ballot(_, _, held, answers) {
    (last Session.ask_votes returned given and given == answers)
      and if Game.hold_ballot.calls.size == 0 {
        if (old @state).has_drafts {
          last Session.draft_agenda returned order and [held.on_hook] + held.waiting == order
        } else {
          last story.agenda(_, order) returned _ and [held.on_hook] + held.waiting == order
        }
      }
  }

  // The humans answered by the forecast for that very ballot.
  claim before Game.hold_ballot(_, dealt, held, _) {
    last Session.ask_votes(_, outlook, _) returned _
      and outlook.friendships == dealt
      and held.motion() == outlook.motion
  }

  // Everyone grieves for the mouse that the meeting chose, and that's the one that's announced.
  claim before Game.end_night(_, _, sent) {
    last Meeting.chosen returned some(chosen) and chosen == sent
  }

  claim before story.ending(_, _, sent, _) {
    last Meeting.chosen returned some(chosen) and chosen == sent
  }

  friendships = @state.begin_night()
  announce(story.night_heading(@state))
  Console.print(story.council(@state, friendships))

  agenda = @settle_agenda(friendships)
  var meeting = Meeting(agenda)
  while meeting.motion() is some(motion) {
    invariant Game.hold_ballot.calls.size + meeting.waiting.size == 4

    announce(story.motion(motion))
    answers = @ask_votes(Forecast(friendships, motion), meeting)
    Console.print(minutes.report(@state.hold_ballot(friendships, edit meeting, answers)))
  }

  sent = meeting.chosen() else panic("a meeting with no motion left has chosen a mouse")
  predicted = forecast.predict(friendships, agenda[0], agenda[1..])
  @state.end_night(friendships, sent)
  announce(story.ending(@state, friendships, sent, predicted))
  if not @state.is_over() { announce(story.morning(sent)) }
}

// Gets tonight's agenda, from a draft or from the chair, and announces it.
fn Session.settle_agenda(edit self, friendships: Friendships) -> Agenda {
  if @state.has_drafts {
    drafted = @draft_agenda(friendships)
    announce(story.drafted_agenda(drafted))
    return drafted
  }

  chair = @state.chair()
  agenda = if @state.lineup.is_human(chair) {
    @ask_agenda(friendships, chair)
  } else {
    @state.computer_agenda(friendships)
  }

  announce(story.agenda(chair, agenda))
  agenda
}

fn Session.ask_agenda(edit self, friendships: Friendships, chair: Mouse) -> Agenda {
  // Asking changes nothing, however many lines are refused or only tried.
  claim identical(@state, old @state)

  // The agenda is the one in the last reply, which wasn't a trial.
  claim if succeeds {
    last Session.ask returned reply
      and not reply.is_trial
      and commands.agenda(reply.words) == result
  }

  announce(advice.pairings(friendships))
  loop {
    reply = @ask(advice.agenda_question(chair), friendships)
    agenda = commands.agenda(reply.words) catch mistake {
      Console.print(mistake.message)
      continue
    }

    if not reply.is_trial { return agenda }

    @rehearse(friendships, Meeting(agenda))
  }
}

fn Session.draft_agenda(edit self, friendships: Friendships) -> Agenda {
  claim identical(@state, old @state)

  // The turns come in order, from tonight's chair. A human places the mouse that it has just named,
  // and a computer the best one for tonight's friendships and scores.
  claim before story.placement(draft, mouse) {
    draft.stakes == (old @state).stakes(friendships)
      and draft.chair == (old @state).chair()
      and draft.placed.size == story.placement.calls.size
      and if (old @state).lineup.is_human(draft.placer()) {
        last Session.ask_placement(_, asked) returned given and asked == draft and given == mouse
      } else {
        prospect.is_best(draft, mouse)
      }
  }

  // Four mice are announced, and each ends up in the place that was announced for it.
  claim if succeeds {
    story.placement.calls.size == 4 and every story.placement(draft, mouse) returned _ {
      draft.placed.size < 4 and result[draft.placed.size] == mouse
    }
  }

  // Among computers, the agenda is the one that was predicted before the first turn.
  claim if succeeds and @state.lineup.humans == 0 {
    result == prospect.reasoned_agenda(@state.stakes(friendships), @state.chair(), [])
  }

  if @state.lineup.humans > 0 { announce(advice.pairings(friendships)) }
  Console.print("")

  var draft = Draft(@state.stakes(friendships), @state.chair())
  while not draft.is_over() {
    invariant draft.placed.size == story.placement.calls.size
    invariant every story.placement(earlier, mouse) returned _ {
      earlier.placed.size < draft.placed.size and draft.placed[earlier.placed.size] == mouse
    }

    mouse = if @state.lineup.is_human(draft.placer()) {
      @ask_placement(draft)
    } else {
      prospect.best(draft).mouse
    }

    Console.print(story.placement(draft, mouse))
    draft = draft.placing(mouse)
  }

  proof prospect.finished_draft_is_predicted(draft)
  draft.agenda()
}

fn Session.ask_placement(edit self, draft: Draft) -> Mouse {
  proved require not draft.is_over()

  // Asking changes nothing, however many lines are refused or only tried.
  claim identical(@state, old @state)

  // The mouse is an unplaced one, and is named in the last reply, which wasn't a trial.
  claim if succeeds {
    not draft.placed.has(result)
      and last Session.ask returned reply
      and not reply.is_trial
      and commands.placement(reply.words, draft.placed) == result
  }

  friendships = draft.stakes.friendships
  loop {
    reply = @ask(advice.placement_question(draft), friendships)
    if reply.is_trial and reply.words.is_empty() {
      Console.print(advice.prospects(draft))
      continue
    }

    mouse = commands.placement(reply.words, draft.placed) catch mistake {
      Console.print(mistake.message)
      continue
    }

    if not reply.is_trial { return mouse }

    agenda = prospect.of_placing(draft, mouse).agenda
    Console.print(advice.expected_agenda(agenda))
    @rehearse(friendships, Meeting(agenda))
  }
}

fn Session.ask_votes(edit self, outlook: Forecast, meeting: Meeting) -> Answers {
  claim identical(@state, old @state)
  claim if succeeds { @state.can_accept(result) }

  // Each human is asked, and the answer in its seat is its own.
  claim if succeeds {
    every mouse: Mouse {
      if @state.lineup.is_human(mouse) {
        any Session.ask_vote(voter: voter) returned vote {
          voter == mouse and result[Int(mouse)] == vote
        }
      }
    }
  }

  // Each is asked with the same forecast and cheese, whatever those before it have typed.
  claim before Session.ask_vote(session, given, _, _) {
    given == outlook and session.state.larders == (old @state).larders
  }

  var answers: Answers = [none; mice.mouse_count]
  for seat, mouse in Mouse.all {
    if @state.lineup.is_human(mouse) { answers[seat] = @ask_vote(outlook, meeting, mouse) }
  }

  answers
}

fn Session.ask_vote(edit self, outlook: Forecast, meeting: Meeting, voter: Mouse) -> Vote {
  // Asking changes nothing, however many lines are refused or only tried.
  claim identical(@state, old @state)

  // The voter is offered its own cheese, and can't spend more.
  claim before advice.vote_question(_, asked, offered) {
    asked == voter and offered == (old @state).cheese(voter)
  }

  claim if succeeds { result.extra <= @state.cheese(voter) }

  // No number is kept back: each one that's counted is told before the voter is asked again.
  claim before Session.ask(_, _, _) { advice.price.calls.size == purchase.votes_needed.calls.size }

  // In a trial or a refusal, that's the number that the same words would buy.
  claim before advice.price(told) {
    last commands.vote returned request
      and request.amount is :counted(aim)
      and told == purchase.votes_needed(outlook, (old @state).larders, voter, request.excuses, aim)
  }

  // The vote is the one in the last reply, which wasn't a trial. An empty one is the shrewd vote.
  claim if succeeds {
    last Session.ask returned reply
      and not reply.is_trial
      and if reply.words.is_empty() {
        result.excuses == outlook.shrewd_side(voter) and result.extra == 0
      } else {
        spec request = commands.vote(reply.words, outlook.motion)
        result.excuses == request.excuses and match request.amount {
          :exactly(extra) => result.extra == extra
          :counted(aim) => result.extra
            == purchase.votes_needed(outlook, @state.larders, voter, request.excuses, aim)
          :countless => false
        }
      }
  }

  Console.print(advice.branches(outlook, voter))
  question = advice.vote_question(outlook, voter, @state.cheese(voter))
  loop {
    reply = @ask(question, outlook.friendships)

    // Nobody pays until all have answered, so the larders give away no other human's answer.
    ruled = ruling.of_reply(reply, outlook, @state.larders, voter)
    if ruled.price is some(extra) { Console.print(advice.price(extra)) }

    match ruled.action {
      :cast(vote) => return vote
      :refuse(mistake) => Console.print(mistake.message)
      :rehearse => @rehearse(outlook.friendships, meeting)
      :suppose(side) =>
        Console.print(advice.supposition(outlook, meeting, side, @state.lineup.players()))
    }
  }
}

fn Session.rehearse(self, friendships: Friendships, meeting: Meeting) {
  Console.print(advice.rehearsal(friendships, meeting, @state.lineup.players()))
}

// Asks until the reply is a move or a trial of one, and handles the commands that work anywhere.
fn Session.ask(edit self, question: Str, friendships: Friendships) -> Reply {
  claim identical(@state, old @state)

  // The reply is the last line's words, and is a trial exactly when they begin with "try".
  claim if succeeds {
    last commands.words returned typed
      and result.is_trial == (typed.first() == "try")
      and result.words == typed[Int(result.is_trial)..]
  }

  loop {
    Console.print(question)
    words = commands.words(@input.read_line() else fail Adjourned {})
    match words {
      ["quit"] => fail Adjourned {}
      ["help"] | ["?"] => Console.print(advice.help(@state.has_drafts))
      ["mice"] => Console.print(story.council(@state, friendships))
      ["try", ..] => return Reply { words: copy words[1..], is_trial: true }
      else => return Reply { words, is_trial: false }
    }
  }
}

// Prints a blank line first.
fn announce(text: Str) { Console.print("\n{text}") }
