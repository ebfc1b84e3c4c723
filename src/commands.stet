// Reads what a human types. Case doesn't matter, and a name can be cut short to its initial.
import ./ballot { Cheese, Side }
import ./meeting { Agenda, Motion }
import ./mice { Mouse }
import ./purchase { Aim }

pub table Mistake   | message: Str {
  unknown_mouse     | "I don't know that mouse. Type \"help\" to see what you can say."
  bad_agenda        | "An agenda names each of the five mice once, as in \"a b c d e\"."
  bad_placement     | "Name one mouse to place next."
  already_placed    | "That mouse is already on the agenda."
  not_a_candidate   | "That mouse isn't in this ballot."
  bad_vote          | "Name one mouse to excuse, and then any number of votes to buy."
  too_little_cheese | "You don't have that much cheese."
}

// A move as it was typed. A trial only asks what the move would lead to.
pub data Reply { words: List<Text>, is_trial: Bool }

// A line's words, in lower case. Commas count as spaces, unless there's nothing else.
pub fn words(line: [u8]) -> List<Text> {
  // A line with no words casts a vote, so only a blank line may have none.
  claim result.is_empty() == line.all(byte => byte.is_space())

  if line.all(byte => byte.is_space()) { return [] }

  text = line.utf8_lossy().lower_ascii()
  found: List<Text> = text.replace(",", " ").words().map(word => "{word}")
  if found.is_empty() { [text] } else { found }
}

fn mouse_named(word: Str) -> Mouse {
  Mouse.all.first_where(mouse => mouse.name.starts_with(word)) else fail Mistake.unknown_mouse
}

// Reads five names, or their initials run together, as in "badce".
pub fn agenda(typed: [Text]) -> Agenda {
  names: List<Text> = match typed {
    [word] if word.bytes.all(letter => letter is 'a'..='e') =>
      word.char_list().map(letter => "{letter}")
    else => copy typed
  }

  Agenda.of(names.map(name => mouse_named(name))) else fail Mistake.bad_agenda
}

// Reads the name of the mouse to place next in a draft.
pub fn placement(typed: [Text], placed: [Mouse]) -> Mouse {
  claim if succeeds {
    typed.size == 1 and result.name.starts_with(typed[0]) and not placed.has(result)
  }

  // An unplaced mouse's name alone is always accepted.
  claim every mouse: Mouse {
    if typed.size == 1 and typed[0] == mouse.name and not placed.has(mouse) {
      succeeds and result == mouse
    }
  }

  [name] = typed else fail Mistake.bad_placement
  mouse = mouse_named(name)
  if placed.has(mouse) { fail Mistake.already_placed }
  mouse
}

// A vote as it was typed, with a number of extra votes or a word that asks for them to be counted.
pub data Request { excuses: Side, amount: Amount = :exactly(0) }

pub type Amount =
  | exactly(Cheese)
  | counted(Aim)
  | countless  // digits that don't fit in an Int, which is more than anyone has

// Reads "NAME" or "NAME AMOUNT", which may begin with "excuse".
pub fn vote(typed: [Text], motion: Motion) -> Request {
  // A candidate's name alone is always accepted, and buys nothing.
  claim every side: Side {
    if typed.size == 1 and typed[0] == motion.candidate(side).name {
      succeeds
        and motion.candidate(result.excuses) == motion.candidate(side)
        and result.amount == :exactly(0)
    }
  }

  // So is its name with either word, and nothing but that whole word, at the end, asks for a count.
  claim every side: Side, aim: Aim {
    if typed.size == 2 and typed[0] == motion.candidate(side).name and typed[1] == aim.name {
      succeeds
        and motion.candidate(result.excuses) == motion.candidate(side)
        and result.amount == :counted(aim)
    }
  }

  claim if succeeds and result.amount is :counted(aim) { typed.last() == aim.name }

  match typed[Int(typed.first() == "excuse")..] {
    [name] => Request { excuses: side_named(name, motion) }
    [name, word] => Request { excuses: side_named(name, motion), amount: amount(word) }
    else => fail Mistake.bad_vote
  }
}

fn side_named(word: Str, motion: Motion) -> Side {
  mouse = mouse_named(word)
  Side.all.first_where(side => motion.candidate(side) == mouse) else fail Mistake.not_a_candidate
}

fn amount(word: Str) -> Amount {
  if Aim.from_name(word) is some(aim) { return :counted(aim) }

  digits = word.trim_prefix("+")
  if digits.is_empty() or not digits.bytes.all(byte => byte.is_digit()) { fail Mistake.bad_vote }

  if digits.to_int() is some(extra) { :exactly(extra) } else { :countless }
}
