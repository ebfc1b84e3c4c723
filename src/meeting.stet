// A night's series of ballots. The first two mice on the agenda face a ballot, whoever isn't
// excused faces the third, and so on. The last one left on the hook bells the cat.
import ./ballot { Side }
import ./mice { Mouse }

pub type Agenda = List<Mouse> where is_agenda(it)

fn is_agenda(order: [Mouse]) -> Bool {
  order.size == mice.mouse_count and Mouse.all.all(mouse => order.count(each => each == mouse) == 1)
}

// All 120 ways to order the mice.
pub const agendas: List<Agenda> = orders_starting_with([])

fn orders_starting_with(start: List<Mouse>) -> List<Agenda> {
  if Agenda.of(start) is some(agenda) { return [agenda] }

  Mouse.all
    .filter(mouse => not start.has(mouse))
    .flat_map(next => orders_starting_with(copy start + [next]))
}

// The question that one ballot settles, and the mice that are still to come after it.
pub data Motion { holder: Mouse, newcomer: Mouse, waiting: List<Mouse> }

pub fn Motion.candidate(self, side: Side) -> Mouse {
  if side == :holder { @holder } else { @newcomer }
}

pub type Meeting {
  pub readonly excused: List<Mouse>,
  pub readonly on_hook: Mouse,
  pub readonly waiting: List<Mouse>,
}
  // Each mouse is in exactly one place.
  claim every mouse: Mouse {
    @excused.count(each => each == mouse)
        + Int(@on_hook == mouse)
        + @waiting.count(each => each == mouse)
      == 1
  }

pub fn Meeting.new(agenda: Agenda) -> Meeting {
  claim result.excused.is_empty() and [result.on_hook] + result.waiting == agenda

  Meeting { excused: [], on_hook: agenda[0], waiting: agenda[1..] }
}

// Returns none once the last ballot has been held.
pub fn Meeting.motion(self) -> Motion? {
  claim (result is none) == @waiting.is_empty()
  claim if result is some(motion) {
    motion.holder == @on_hook and [motion.newcomer] + motion.waiting == @waiting
  }

  // No mouse faces itself, and none comes back once it's excused.
  claim if result is some(motion) {
    motion.holder != motion.newcomer
      and not @excused.has(motion.holder)
      and not @excused.has(motion.newcomer)
  }

  newcomer = try @waiting.first()
  Motion { holder: @on_hook, newcomer, waiting: @waiting[1..] }
}

pub fn Meeting.excuse(edit self, side: Side) {
  require not @waiting.is_empty()
  claim @waiting == (old @waiting)[1..]
  claim match side {
    :holder => @excused == old @excused + [old @on_hook] and @on_hook == (old @waiting)[0]
    :newcomer => @excused == old @excused + [(old @waiting)[0]] and @on_hook == old @on_hook
  }

  newcomer = @waiting.remove(0)
  @excused.push(if side == :holder { replace(edit @on_hook, newcomer) } else { newcomer })
}

// The mouse that must bell the cat, or none while there are ballots to come.
pub fn Meeting.chosen(self) -> Mouse? {
  claim (result is not none) == @waiting.is_empty()
  claim if result is some(chosen) {
    every mouse: Mouse { @excused.has(mouse) == (mouse != chosen) }
  }

  if @waiting.is_empty() { @on_hook } else { none }
}
