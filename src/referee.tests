// Follows a whole game from what it printed, and checks it against the rules in README.md and
// NOTES.md. It imports none of the game's code, so that a slip there can't be repeated here.
import random

// A mouse is its position in this list.
const names: List<Text> = ["Acorn", "Bramble", "Clover", "Dusty", "Ember"]
const seats: List<Int> = [0, 1, 2, 3, 4]

pub data Setup { humans: Int, player_count: Int, rounds: Int, seed: u32, has_drafts: Bool = false }

pub fn Setup.options(self) -> Text {
  draft = if @has_drafts { " --draft" } else { "" }
  "--humans {@humans} --rivals {@player_count - @humans} --rounds {@rounds} --seed {@seed}{draft}"
}

// What a human types. Any line can come at any question, so many are refused.
pub type Line = move(Move) | trial(Move) | mice | help | nonsense
pub type Move = enter | name(Int) | vote(Cast) | counted(Int, Word) | agenda(List<Int>)
pub type Word = enough | sure
pub data Cast { excuses: Int, bought: Int = 0 }

pub fn input_of(typed: [Line]) -> Text { typed.map(line => "{line.text()}\n").join("") }

fn Line.text(self) -> Text {
  match self {
    :move(move) => move.text()
    :trial(move) => "try {move.text()}"
    :mice => "mice"
    :help => "help"
    :nonsense => "squeak"
  }
}

fn Move.text(self) -> Text {
  match self {
    :enter => ""
    :name(mouse) => names[mouse]
    :vote(vote) => "{names[vote.excuses]} {vote.bought}"
    :counted(mouse, word) => "{names[mouse]} {word.name}"
    :agenda(order) => named(order).join(" ")
  }
}

pub fn random_lines(seed: u32, count: Size) -> List<Line> {
  var rng = random.new(seed)
  List.filled_by(count, _ => {
    move: Move = match rng.below(10) {
      0 => :enter
      1 => :agenda(rng.sample(seats, 5))
      2 | 3 => :vote(Cast { excuses: rng.below(5) })
      4 | 5 => :name(rng.below(5))
      6 => :counted(rng.below(5), :enough)
      7 => :counted(rng.below(5), :sure)
      else => :vote(Cast { excuses: rng.below(5), bought: rng.between(1, 4) })
    }

    match rng.below(30) {
      0 => :mice
      1 => :help
      2 => :nonsense
      3..=6 => :trial(move)
      else => :move(move)
    }
  })
}

// The output, with each run of spaces and line breaks as one space, and how much has been read.
type Transcript { text: Text, at: Int = 0 }

fn Transcript.rest(self) -> Str { @text[@at..] }

fn Transcript.hear(edit self, phrase: Str) {
  expect @rest().first_bytes(phrase.size + 1) == "{phrase} "
  @at += phrase.size + 1
}

// Passes over prose that states no fact about this game.
fn Transcript.skip_past(edit self, phrase: Str) {
  @at += @rest().find_bytes(phrase) else panic("the game never says: {phrase}")
  @hear(phrase)
}

fn Transcript.word(edit self) -> Text {
  word = copy @rest().cut(' ').0
  @hear(word)
  word.trim_chars(ascii_set(",."))
}

// What each mouse would feel tonight, if each were sent.
type Night { griefs: List<List<Int>> }

// Who goes, if everyone looks ahead. The mice that aren't yet excused are in the agenda's order.
fn Night.ending(self, order: [Int]) -> Int {
  if order.size == 1 { return order[0] }

  @ending(without(order, @majority(order)))
}

fn without(order: [Int], excused: Int) -> List<Int> { order.filter(mouse => mouse != excused) }
fn opponent(order: [Int], candidate: Int) -> Int { order[0] + order[1] - candidate }

// The candidate that each mouse would excuse, for the better ending or else out of fondness.
fn Night.shrewd_votes(self, order: [Int]) -> List<Int> {
  (first, second) = (@ending(without(order, order[0])), @ending(without(order, order[1])))
  @griefs.map(feels => {
    prefers_first = if first == second {
      feels[order[0]] > feels[order[1]]
    } else {
      feels[first] < feels[second]
    }

    if prefers_first { order[0] } else { order[1] }
  })
}

fn Night.majority(self, order: [Int]) -> Int {
  if @shrewd_votes(order).count(vote => vote == order[0]) >= 3 { order[0] } else { order[1] }
}

// The least grief that a chair can get from an agenda that starts this way.
fn Night.least_grief(self, chair: Int, start: List<Int>) -> Int {
  if start.size == 5 { return @griefs[chair][@ending(start)] }

  seats
      .filter(next => not start.has(next))
      .map(next => @least_grief(chair, copy start + [next]))
      .min()
    else panic("a mouse is left")
}

fn total(votes: [Cast], candidate: Int) -> Int {
  votes.filter(vote => vote.excuses == candidate).sum(vote => 1 + vote.bought)
}

fn winner(votes: [Cast], order: [Int]) -> Int {
  if total(votes, order[0]) > total(votes, order[1]) { order[0] } else { order[1] }
}

fn named(mice: [Int]) -> List<Text> { mice.map(mouse => names[mouse]) }

fn listed(items: [Text], conjunction: Str) -> Text {
  last = items.size - 1
  if last == 0 { items[0] } else { "{items[..last].join(", ")} {conjunction} {items[last]}" }
}

type Referee {
  setup: Setup,
  output: Transcript,
  unread: List<Line>,  // the next is last
  night: Night = Night { griefs: [] },
  is_last_night: Bool = false,
  cheese: [Int; 5] = [0; 5],
  scores: [Int; 5] = [0; 5],
}

pub type Outcome = finished | adjourned
type InputEnded {}

pub fn check_game(setup: Setup, typed: [Line], stdout: Str) -> Outcome {
  output = Transcript { text: stdout.words().list().join(" ") + " " }
  var referee = Referee { setup, output, unread: typed.reversed() }, outcome = Outcome.finished
  referee.follow_game() catch InputEnded {} {
    referee.output.hear("The mice adjourn, and the cat goes unbelled.")
    referee.hear_standings()
    outcome = :adjourned
  }

  expect referee.output.rest() == ""
  outcome
}

fn Referee.players(self) -> List<Int> { seats[..@setup.player_count] }

fn Referee.follow_game(edit self) {
  players = @players()
    .map(seat => "{names[seat]} ({if seat < @setup.humans { "human" } else { "computer" }})")
  @output.skip_past("The players are {listed(players, "and")}.")
  @output.skip_past("after {@setup.rounds.with_noun("round", "rounds")} wins.")
  @output.hear("The seed is {@setup.seed}.")
  if @setup.humans > 0 { @output.skip_past("to see what you can say.") }

  nights = @setup.rounds * @setup.player_count
  for night in 0..nights {
    for player in @players() {
      @cheese[player] += if night == 0 { 3 } else { 1 }
    }

    @is_last_night = night == nights - 1
    @follow_night(
      1 + night / @setup.player_count,
      @setup.player_count - 1 - night % @setup.player_count,
    )
  }

  @output.hear("=== At last, the bell stays on ===")
  @hear_standings()

  least = @players().map(player => @scores[player]).min()
  winners = named(@players().filter(player => @scores[player] == least))
  @output.hear(
    "{listed(winners, "and")} {if winners.size == 1 { "wins!" } else { "share the win." }}"
  )
}

fn Referee.follow_night(edit self, round: Int, chair: Int) {
  last = if @is_last_night { " (last night)" } else { "" }
  @output.hear("=== Round {round} of {@setup.rounds}: {names[chair]} is in the chair{last} ===")
  @night = @read_table()
  @hear_standings()

  var order = if @setup.has_drafts {
    @follow_draft(chair)
  } else if chair < @setup.humans {
    @human_agenda(chair)
  } else {
    @computer_agenda(chair)
  }

  predicted = @night.ending(order)
  while order.size > 1 { order = without(order, @follow_ballot(order)) }

  sent = order[0]
  @output.hear("{names[sent]} must bell the cat,")
  @output.hear(
    if sent == predicted {
      "just as the agenda promised."
    } else {
      "though the agenda was expected to send {names[predicted]}."
    }
  )
  @output.hear(names[sent])
  @output.skip_past("Grief:")
  @hear_griefs(sent)
  for player in @players() { @scores[player] += @night.griefs[player][sent] }

  if not @is_last_night {
    @output.hear("{names[sent]} is home by dawn,")
    @output.skip_past("friendships have changed.")
  }
}

fn Referee.read_table(edit self) -> Night {
  @output.hear("Grief if we send: {names.join(" ")}")
  griefs = seats.map(mouse => {
    @output.hear("{names[mouse]} feels")
    feels = seats.map(_ => @output.word().to_int() else panic("a grief is a number"))
    expect feels.sorted() == [0, 1, 2, 3, 5] and feels[mouse] == 5
    feels
  })

  Night { griefs }
}

fn Referee.hear_standings(edit self) {
  for player in @players() {
    @output.hear("{names[player]} has {@scores[player]} grief and {@cheese[player]} cheese.")
  }
}

fn Referee.hear_griefs(edit self, sent: Int) {
  griefs = @players().map(player => "{names[player]} +{@night.griefs[player][sent]}")
  @output.hear("{griefs.join(", ")}.")
}

fn Referee.computer_agenda(edit self, chair: Int) -> List<Int> {
  @output.hear("{names[chair]} sets the agenda:")
  order = seats.map(_ => names.find(@output.word()) else panic("an agenda names mice"))
  expect order.sorted() == seats
  expect @night.griefs[chair][@night.ending(order)] == @night.least_grief(chair, [])
  order
}

// Returns the mouse that's excused.
fn Referee.follow_ballot(edit self, order: [Int]) -> Int {
  @output.hear("Ballot {6 - order.size} of 4: excuse {names[order[0]]} or {names[order[1]]}?")
  @output.hear(
    if order.size == 2 {
      "The other one goes."
    } else {
      "Still to come: {named(order[2..]).join(", ")}."
    }
  )

  votes = seats.map(mouse => if mouse < @setup.humans {
    @human_vote(order, mouse)
  } else {
    @computer_vote(order, mouse)
  })

  for candidate in order[..2] { @hear_tally(votes, candidate) }

  excused = winner(votes, order)
  if total(votes, order[0]) == total(votes, order[1]) { @output.hear("A tie favors the newcomer.") }
  @output.hear("{names[excused]} is excused, and {names[opponent(order, excused)]} is on the hook.")
  for mouse, vote in votes {
    @hear_any_surprise(order, mouse, vote.excuses)
    @cheese[mouse] -= vote.bought
    expect @cheese[mouse] >= 0
  }

  excused
}

// A bid is random, so this looks ahead to the tallies for it, and checks that it's allowed.
fn Referee.computer_vote(self, order: [Int], mouse: Int) -> Cast {
  tallies = @output.rest().cut_text("is on the hook.").0
  bought = match tallies.cut_text("{names[mouse]} +").1 {
    some(after) => after.cut(' ').0.to_int() else panic("a bid is a number")
    none => 0
  }

  expect @allowed_bids(order, mouse).has(bought)
  Cast { excuses: @night.shrewd_votes(order)[mouse], bought }
}

fn Referee.allowed_bids(self, order: [Int], mouse: Int) -> List<Int> {
  sides = @night.shrewd_votes(order)
  side = sides[mouse]
  feels = @night.griefs[mouse]
  sent = @night.ending(without(order, side))
  otherwise = @night.ending(without(order, opponent(order, side)))
  stake = feels[otherwise] - feels[sent]
  if stake == 0 { return [0] }
  if @setup.has_drafts and @lead(mouse, sent) <= @lead(mouse, otherwise) { return [0] }

  // Whether a bid wins, if the other side buys nothing or else all that it can.
  var bids = List<Int>()
  for bid in 0..=@cheese[mouse] {
    if bid > stake + 1 and not @is_last_night { break }

    var votes = sides.map(excuses => Cast { excuses })
    votes[mouse].bought = bid
    if winner(votes, order) != side { continue }

    for other in seats.filter(other => sides[other] != side) {
      votes[other].bought = @cheese[other]
    }

    is_sure = winner(votes, order) == side
    bids.push(bid)
    if is_sure { break }
  }

  if bids.is_empty() { [0] } else { bids }
}

fn Referee.hear_tally(edit self, votes: [Cast], candidate: Int) {
  voters = seats.filter(mouse => votes[mouse].excuses == candidate).map(mouse => {
    bought = votes[mouse].bought
    if bought == 0 { names[mouse] } else { "{names[mouse]} +{bought} bought" }
  })

  who = if voters.is_empty() { "nobody" } else { voters.join(", ") }
  @output.hear("To excuse {names[candidate]}: {total(votes, candidate)} ({who})")
}

fn Referee.hear_any_surprise(edit self, order: [Int], mouse: Int, backed: Int) {
  feels = @night.griefs[mouse]
  opposed = opponent(order, backed)
  sent = @night.ending(without(order, backed))
  otherwise = @night.ending(without(order, opposed))
  is_heartfelt = feels[backed] > feels[opposed]
  if is_heartfelt and feels[sent] <= feels[otherwise] { return }

  vote = "votes to excuse {if backed == mouse { "itself" } else { names[backed] }}"
  @output.hear("! {names[mouse]}")
  if is_heartfelt {
    @output.hear("follows its heart and {vote}, despite a worse ending.")
  } else {
    feeling = if opposed == mouse {
      "would love to be excused"
    } else {
      "is fonder of {names[opposed]}"
    }

    gain = if feels[sent] < feels[otherwise] {
      "for a better ending"
    } else {
      "with no gain in sight"
    }

    @output.hear("{feeling}, but {vote} {gain}.")
  }

  taken = "{names[sent]} (grief {feels[sent]})"
  @output.hear(
    if sent == otherwise {
      "Either way should send {taken}."
    } else {
      "This way should send {taken}, and the other would send {names[otherwise]} (grief {feels[otherwise]})."
    }
  )
}

const unknown_mouse = "I don't know that mouse. Type \"help\" to see what you can say."

// Follows a question until it gets a move, and says whether that's only a trial.
fn Referee.next_move(edit self, question: Str) -> (Move, Bool) {
  loop {
    @output.hear(question)
    match @unread.pop() else fail InputEnded {} {
      :move(move) => return (move, false)
      :trial(move) => return (move, true)
      :nonsense => @output.hear(unknown_mouse)
      :help => @hear_help()
      :mice => {
        expect @read_table() == @night
        @hear_standings()
      }
    }
  }
}

// Wherever the game chooses a move, help has to give the rule that the referee holds that move to,
// and say what the rule leaves out.
fn Referee.hear_help(edit self) {
  last_entry = "quit leave the game"
  help = copy @output.rest().cut_text(last_entry).0
  @output.skip_past(last_entry)

  // As in `shrewd_votes`, which never sees the scores.
  expect help.contains("(Enter) vote for the ending that grieves you least, and buy nothing")
  expect help.contains("ignores the scores, so it may not be the vote that wins the game")

  // As in `fewest_votes`.
  fewest = "buy the fewest that excuse Clover, if the other mice take their likely sides"
  expect help.contains("clover enough {fewest} and buy nothing")
  expect help.contains("clover sure {fewest}, whatever they buy")

  // As in `best_agenda`, `allowed_bids` and `computer_vote`.
  if @setup.has_drafts {
    expect help.contains("place for the greatest lead, and only buy votes to improve it")
    expect help.contains("vote by their own grief, even when that costs them the game")
  }
}

fn Referee.hear_pairings(edit self) {
  @output.hear("In a last ballot:")
  for sent in seats {
    spared = seats.filter(other => other != sent and @night.ending([sent, other]) == sent)
    @output.hear(names[sent])
    @output.hear(
      if spared.is_empty() {
        "would always be excused"
      } else {
        "would go in place of {listed(named(spared), "or")}"
      }
    )
  }
}

fn Referee.human_agenda(edit self, chair: Int) -> List<Int> {
  @hear_pairings()
  question = "> {names[chair]}, put the five mice in order, as in \"c a e b d\". "
    + "To see how an order would go, begin with \"try\"."
  loop {
    match @next_move(question) {
      (:enter, _) | (:name(_), _) =>
        @output.hear("An agenda names each of the five mice once, as in \"a b c d e\".")
      (:vote(_), _) | (:counted(_, _), _) => @output.hear(unknown_mouse)
      (:agenda(order), true) => @hear_rehearsal(order)
      (:agenda(order), false) => {
        @output.hear("{names[chair]} sets the agenda: {named(order).join(", ")}.")
        return order
      }
    }
  }
}

fn Referee.human_vote(edit self, order: [Int], voter: Int) -> Cast {
  sides = @night.shrewd_votes(order)
  for candidate in order[..2] {
    allies = without(seats, voter).count(mouse => sides[mouse] == candidate)
    company = if allies == 0 { "alone" } else { "with {allies.with_noun("other", "others")}" }
    sent = @night.ending(without(order, candidate))
    @output.hear("Excuse {names[candidate]}, likely {company}:")
    @output.hear("{names[sent]} should go (grief {@night.griefs[voter][sent]} for you).")
  }

  advised = names[sides[voter]]
  offer = if @cheese[voter] == 0 {
    "You have no cheese."
  } else {
    "You have {@cheese[voter]} cheese: \"{advised[..1].lower_ascii()} 1\" buys 1 extra vote. "
      + "A tie excuses {names[order[1]]}."
  }

  question = "> {names[voter]}, whom do you excuse? Enter alone means {advised}. {offer}"
  loop {
    match @next_move(question) {
      (:enter, false) => return Cast { excuses: sides[voter] }
      (:enter, true) => @hear_rehearsal(order)
      (:agenda(_), _) =>
        @output.hear("Name one mouse to excuse, and then any number of votes to buy.")
      (:name(mouse), _) | (:vote(Cast { excuses: mouse, .. }), _) | (:counted(mouse, _), _)
        if not order[..2].has(mouse) => @output.hear("That mouse isn't in this ballot.")
      (:vote(vote), _) if vote.bought > @cheese[voter] =>
        @output.hear("You don't have that much cheese.")
      (:vote(vote), false) => return vote
      (:name(mouse), false) => return Cast { excuses: mouse }
      (:name(mouse), true) | (:vote(Cast { excuses: mouse, .. }), true) =>
        @hear_branch(order, mouse)
      (:counted(mouse, word), false) => {
        bought = @fewest_votes(order, voter, mouse, word)
        if bought <= @cheese[voter] { return Cast { excuses: mouse, bought } }

        @hear_price(bought)
        @output.hear("You don't have that much cheese.")
      }
      (:counted(mouse, word), true) => {
        @hear_price(@fewest_votes(order, voter, mouse, word))
        @hear_branch(order, mouse)
      }
    }
  }
}

// Buys one vote after another, until the candidate would be excused.
fn Referee.fewest_votes(self, order: [Int], voter: Int, candidate: Int, word: Word) -> Int {
  var votes = @night.shrewd_votes(order).map(excuses => Cast { excuses })
  votes[voter].excuses = candidate
  for other in without(@players(), voter) {
    if word == :sure and votes[other].excuses != candidate { votes[other].bought = @cheese[other] }
  }

  while winner(votes, order) != candidate { votes[voter].bought += 1 }

  votes[voter].bought
}

fn Referee.hear_price(edit self, number: Int) {
  @output.hear("That takes {number} extra {if number == 1 { "vote" } else { "votes" }}.")
}

fn Referee.hear_branch(edit self, order: [Int], excused: Int) {
  @output.hear("Suppose that {names[excused]} is excused.")
  @hear_rehearsal(without(order, excused))
}

fn Referee.hear_rehearsal(edit self, start: [Int]) {
  @output.hear("If everyone looks ahead, and nobody buys a vote:")
  var order = copy start
  while order.size > 1 {
    excused = @night.majority(order)
    votes = @night.shrewd_votes(order).count(vote => vote == excused)
    @output.hear("{names[order[0]]} or {names[order[1]]}:")
    @output.hear("{names[excused]} is excused, {votes} to {5 - votes}.")
    order = without(order, excused)
  }

  @output.hear("{names[order[0]]} goes. Grief:")
  @hear_griefs(order[0])
}

fn Referee.lead(self, player: Int, sent: Int) -> Int {
  totals = seats.map(mouse => @scores[mouse] + @night.griefs[mouse][sent])
  without(@players(), player).map(other => totals[other]).sorted()[0] - totals[player]
}

fn Referee.player_after(self, player: Int) -> Int {
  if player == 0 { @setup.player_count - 1 } else { player - 1 }
}

fn unplaced(placed: [Int]) -> List<Int> { seats.filter(mouse => not placed.has(mouse)) }

// The agenda that's expected if this player places this mouse, and the rest place as computers do.
fn Referee.agenda_after(self, placed: [Int], player: Int, mouse: Int) -> List<Int> {
  start = copy placed + [mouse]
  if start.size == 4 { return start + unplaced(start) }

  @best_agenda(start, @player_after(player))
}

// Narrows a player's choices by each of its wishes in turn.
fn Referee.best_agenda(self, placed: [Int], player: Int) -> List<Int> {
  feels = @night.griefs[player]
  var choices = unplaced(placed).map(mouse => {
    order = @agenda_after(placed, player, mouse)
    (order, @night.ending(order))
  })

  greatest = choices.map(((_, sent)) => @lead(player, sent)).max()
  choices.retain(((_, sent)) => @lead(player, sent) == greatest)
  least = choices.map(((_, sent)) => feels[sent]).min()
  choices.retain(((_, sent)) => feels[sent] == least)
  choices.sort_by(((order, _)) => -feels[order[placed.size]])
  choices[0].0
}

fn Referee.follow_draft(edit self, chair: Int) -> List<Int> {
  if @setup.humans > 0 { @hear_pairings() }

  var placed = List<Int>(), player = chair
  for place in ["first", "second", "third", "fourth"] {
    mouse = if player < @setup.humans {
      @human_placement(placed, player, place)
    } else {
      @best_agenda(placed, player)[placed.size]
    }

    @output.hear("{names[player]} places {names[mouse]} {place}.")
    placed.push(mouse)
    player = @player_after(player)
  }

  order = placed + unplaced(placed)
  @output.hear("The agenda is: {named(order).join(", ")}.")
  order
}

fn Referee.human_placement(edit self, placed: [Int], player: Int, place: Str) -> Int {
  so_far = if placed.is_empty() { "nobody" } else { named(placed).join(", ") }
  question = "> {names[player]}, who comes {place}: {listed(named(unplaced(placed)), "or")}? "
    + "So far: {so_far}. To see how each would go, type \"try\"."
  loop {
    match @next_move(question) {
      (:enter, true) => for mouse in unplaced(placed) {
        sent = @night.ending(@agenda_after(placed, player, mouse))
        @output.hear("Place {names[mouse]}: {names[sent]} should go")
        @output.hear("(grief {@night.griefs[player][sent]} for you, lead {@lead(player, sent)}).")
      }
      (:enter, false) | (:vote(_), _) | (:counted(_, _), _) | (:agenda(_), _) =>
        @output.hear("Name one mouse to place next.")
      (:name(mouse), _) if placed.has(mouse) => @output.hear("That mouse is already on the agenda.")
      (:name(mouse), false) => return mouse
      (:name(mouse), true) => {
        order = @agenda_after(placed, player, mouse)
        @output.hear("The agenda should be: {named(order).join(", ")}.")
        @hear_rehearsal(order)
      }
    }
  }
}
