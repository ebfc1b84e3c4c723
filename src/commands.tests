const question = Motion { holder: :clover, newcomer: :acorn, waiting: [:ember] }

fn read_vote(line: [u8]) -> Request { vote(words(line), question) }

expect words(each("", " ", " \t\r")).is_empty()

test "an agenda can be typed in several ways" {
  line = each("Bramble, Acorn, Dusty, Clover, Ember", " b a\td c e ", "BADCE", "bram,ac,dust,c,em")
  expect agenda(words(line)) == [:bramble, :acorn, :dusty, :clover, :ember]
}

test "an agenda has to name each mouse once" {
  line = each("", "a b c d", "a b c d d", "abcdea", "acorn", "a b c d e a")
  expect agenda(words(line)) fails :bad_agenda
  expect agenda(words(each("a b c d f", "abcdf", "acorns b c d e"))) fails :unknown_mouse
}

fn read_placement(line: [u8]) -> Mouse { placement(words(line), [:clover, :acorn]) }

test "a placement is one name, which may be cut short" {
  expect read_placement(each("Ember", "e", " EMB ", "ember,")) == :ember
}

test "a placement that can't be made says why" {
  expect read_placement(each("", "e b", "ember 1", "excuse ember", "x y")) fails :bad_placement
  expect read_placement(each("clover", "A")) fails :already_placed
  expect read_placement(each("caebd", "embers", ",", "1")) fails :unknown_mouse
}

test "a vote names a candidate, and may buy extra votes" {
  expect read_vote("c") == Request { excuses: :holder }
  expect read_vote("Acorn 0") == Request { excuses: :newcomer }
  expect read_vote("excuse clover +2") == Request { excuses: :holder, amount: :exactly(2) }
  expect read_vote("a 3") == Request { excuses: :newcomer, amount: :exactly(3) }
  expect read_vote("a 9223372036854775808") == Request { excuses: :newcomer, amount: :countless }
}

test "a vote that can't be cast says why" {
  expect read_vote("ember") fails :not_a_candidate
  expect read_vote("cat") fails :unknown_mouse
  expect read_vote([0xff, 0]) fails :unknown_mouse
  expect read_vote(each("a -1", "a +", "a 1.5", "a c", "a 1 1", "excuse", "")) fails :bad_vote
}

test "enough or sure can stand in place of the number" {
  expect read_vote(each("clover enough", "excuse C ENOUGH", "cl,Enough"))
    == Request { excuses: :holder, amount: :counted(:enough) }
  expect read_vote(each("acorn sure", "Excuse a Sure"))
    == Request { excuses: :newcomer, amount: :counted(:sure) }
}

test "enough and sure are typed in full, after a candidate's name" {
  expect read_vote(each("enough", "sure", "excuse enough", "sure a")) fails :unknown_mouse
  expect read_vote(
    each("a en", "a s", "a surely", "a +sure", "a sure 1", "a 1 sure", "a enough sure")
  ) fails :bad_vote
  expect read_vote(each("ember enough", "e sure")) fails :not_a_candidate
}

test "any line is read or refused" (line: List<u8>) {
  _ = agenda(words(line)) catch _ { return }
}
