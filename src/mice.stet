// The five mice, and how they feel about one another.
import random

// Each name has its own initial, so that one letter is enough to type.
pub table Mouse | title: Str {
  acorn         | "Acorn"
  bramble       | "Bramble"
  clover        | "Clover"
  dusty         | "Dusty"
  ember         | "Ember"
}

pub const mouse_count = 5

// Makes an array with a value for each mouse, in the order of `Mouse.all`.
pub fn per_mouse<T>(value: fn(Mouse) -> T) -> [T; mouse_count] {
  [value(:acorn), value(:bramble), value(:clover), value(:dusty), value(:ember)]
}

// How much a mouse would hate to see another sent to bell the cat.
pub type Grief = Int where 0 <= it <= own_grief

// Going yourself is worse than losing your best friend, who is worth 3.
pub const own_grief = 5

// A row for each mouse that grieves, and a column for each mouse that might be sent.
type GriefTable = [[Grief; mouse_count]; mouse_count]

pub type Friendships { rows: GriefTable }
  where is_strict(rows), "each mouse ranks all five, with no ties and itself dearest"

fn is_strict(rows: GriefTable) -> Bool {
  every mouse in 0..mouse_count, one in 0..mouse_count, other in 0..mouse_count {
    rows[mouse][mouse] == own_grief and (one == other or rows[mouse][one] != rows[mouse][other])
  }
}

pub fn Friendships.new(rows: GriefTable) -> Friendships { Friendships { rows } }

pub fn Friendships.grief(self, mouse: Mouse, sent: Mouse) -> Grief {
  claim (result == own_grief) == (mouse == sent)

  @rows[Int(mouse)][Int(sent)]
}

pub fn Friendships.would_rather_send(self, mouse: Mouse, sent: Mouse, spared: Mouse) -> Bool {
  @grief(mouse, sent) < @grief(mouse, spared)
}

// Whether most mice would rather send one than the other.
pub fn Friendships.most_would_send(self, sent: Mouse, spared: Mouse) -> Bool {
  2 * Mouse.all.count(mouse => @would_rather_send(mouse, sent, spared)) > mouse_count
}

// A mouse that most would rather send than any other goes whatever the agenda is.
fn Friendships.has_scapegoat(self) -> Bool {
  Mouse.all.any(sent => Mouse.all.all(spared => spared == sent or @most_would_send(sent, spared)))
}

// Deals friendships with no scapegoat, so that there's something to scheme over.
pub fn deal(edit rng: random.Rng) -> Friendships {
  loop {
    friendships = shuffled(edit rng)
    if not friendships.has_scapegoat() { return friendships }
  }
}

pub fn shuffled(edit rng: random.Rng) -> Friendships {
  var rows: GriefTable = [[own_grief; mouse_count]; mouse_count]
  for mouse in Mouse.all {
    var others = Mouse.all.filter(other => other != mouse)
    rng.shuffle(edit others)
    for grief, other in others { rows[Int(mouse)][Int(other)] = grief }
  }

  Friendships(rows)
}
