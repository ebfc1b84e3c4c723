// Plays a game at the terminal, a line at a time.
import ./forecast { Forecast }
import ./game { Game }
import ./meeting { Meeting }
import ./minutes
import ./story

pub fn play(edit state: Game, seed: u64) {
  Console.print(story.opening(state, seed))
  while not state.is_over() { play_night(edit state) }
  announce(story.verdict(state))
}

fn play_night(edit state: Game) {
  friendships = state.begin_night()
  announce(story.night_heading(state))
  Console.print(story.council(state, friendships))

  agenda = state.computer_agenda(friendships)
  announce(story.agenda(state.chair(), agenda))

  var meeting = Meeting(agenda)
  while meeting.motion() is some(motion) {
    announce(story.motion(motion))
    Console.print(minutes.report(state.hold_ballot(friendships, edit meeting, [none; 5])))
  }

  sent = meeting.chosen() else panic("a meeting with no motion left has chosen a mouse")
  predicted = forecast.predict(friendships, agenda[0], agenda[1..])
  state.end_night(friendships, sent)
  announce(story.ending(state, friendships, sent, predicted))
  if not state.is_over() { announce(story.morning(sent)) }
}

// Prints a blank line first.
fn announce(text: Str) { Console.print("\n{text}") }
