// Plays a game at the terminal, a line at a time.
import io
import ./advice
import ./ballot { Vote }
import ./commands { Mistake }
import ./forecast { Forecast }
import ./game { Answers, Game }
import ./meeting { Agenda, Meeting }
import ./mice { Friendships, Mouse }
import ./minutes
import ./story

type Session { state: Game, input: io.Reader }

// A human quit, or the input ended.
type Adjourned {}

pub fn play(state: Game, seed: u64) {
  var session = Session { state, input: io.stdin() }
  Console.print(story.opening(state, seed))
  while not session.state.is_over() {
    session.play_night() catch Adjourned {} { return announce(story.adjournment(session.state)) }
  }

  announce(story.verdict(session.state))
}

fn Session.play_night(edit self) {
  friendships = @state.begin_night()
  announce(story.night_heading(@state))
  Console.print(story.council(@state, friendships))

  chair = @state.chair()
  agenda = if @state.lineup.is_human(chair) {
    @ask_agenda(friendships, chair)
  } else {
    @state.computer_agenda(friendships)
  }

  announce(story.agenda(chair, agenda))

  var meeting = Meeting(agenda)
  while meeting.motion() is some(motion) {
    announce(story.motion(motion))
    answers = @ask_votes(Forecast(friendships, motion))
    Console.print(minutes.report(@state.hold_ballot(friendships, edit meeting, answers)))
  }

  sent = meeting.chosen() else panic("a meeting with no motion left has chosen a mouse")
  predicted = forecast.predict(friendships, agenda[0], agenda[1..])
  @state.end_night(friendships, sent)
  announce(story.ending(@state, friendships, sent, predicted))
  if not @state.is_over() { announce(story.morning(sent)) }
}

fn Session.ask_agenda(edit self, friendships: Friendships, chair: Mouse) -> Agenda {
  announce(advice.pairings(friendships))
  loop {
    typed = @ask(advice.agenda_question(chair))
    return commands.agenda(typed) catch mistake {
      Console.print(mistake.message)
      continue
    }
  }
}

fn Session.ask_votes(edit self, outlook: Forecast) -> Answers {
  var answers: Answers = [none; mice.mouse_count]
  for seat, mouse in Mouse.all {
    if @state.lineup.is_human(mouse) { answers[seat] = @ask_vote(outlook, mouse) }
  }

  answers
}

fn Session.ask_vote(edit self, outlook: Forecast, voter: Mouse) -> Vote {
  Console.print(advice.branches(outlook, voter))
  cheese = @state.cheese(voter)
  loop {
    typed = @ask(advice.vote_question(outlook, voter, cheese))
    if typed.is_empty() { return Vote { excuses: outlook.shrewd_side(voter) } }

    return commands.vote(typed, outlook.motion, cheese) catch mistake {
      Console.print(mistake.message)
      continue
    }
  }
}

// Returns the words of the reply.
fn Session.ask(edit self, question: Str) -> List<Text> {
  Console.print(question)
  typed = commands.words(@input.read_line() else fail Adjourned {})
  if typed is ["quit"] { fail Adjourned {} }
  typed
}

// Prints a blank line first.
fn announce(text: Str) { Console.print("\n{text}") }
