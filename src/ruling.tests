import ./samples { close_vote }

// Acorn has 3 cheese. To be excused it needs 2 extra votes, or 5 to be sure.
fn ruled(line: [u8], is_trial: Bool = false) -> Ruling {
  outlook = Forecast(samples.circle(), close_vote)
  of_reply(Reply { words: commands.words(line), is_trial }, outlook, [3, 0, 3, 0, 0], :acorn)
}

test "an empty line casts the shrewd vote, and an empty trial rehearses the night" {
  expect ruled("") == Ruling { action: :cast(Vote { excuses: :holder }) }
  expect ruled("", is_trial: true) == Ruling { action: :rehearse }
}

test "a vote that's affordable is cast, and tells no price" {
  expect ruled("a 3") == Ruling { action: :cast(Vote { excuses: :holder, extra: 3 }) }
  expect ruled("a enough") == Ruling { action: :cast(Vote { excuses: :holder, extra: 2 }) }
}

test "a number that's too much is refused with no price, in a trial too" {
  expect ruled(each("a 4", "a 99999999999999999999999"), each(false, true))
    == Ruling { action: :refuse(:too_little_cheese) }
}

test "a word that's too much is refused with its price, but can be tried" {
  expect ruled("a sure") == Ruling { action: :refuse(:too_little_cheese), price: 5 }
  expect ruled("a sure", is_trial: true) == Ruling { action: :suppose(:holder), price: 5 }
}

test "a wrong name is refused before its number is looked at" {
  expect ruled("e 4") == Ruling { action: :refuse(:not_a_candidate) }
}

test "any vote that's cast is affordable" (prefix: Bool, line: List<u8>) {
  if ruled(if prefix { concat(["a ", line]) } else { line }).action is :cast(vote) {
    expect vote.extra <= 3
  }
}
