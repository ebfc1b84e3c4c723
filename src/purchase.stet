// Counts the extra votes that it takes to excuse a candidate, for a human who'd rather not.
import ./ballot { Cheese, Side, Vote }
import ./computer { Larders }
import ./forecast { Forecast }
import ./mice { Mouse }

// To win if nobody else buys, or whatever the others buy.
pub type Aim = enough | sure

// The fewest extra votes that excuse a side, if every other mouse takes its predicted side. That
// may be more than the voter can afford.
pub fn votes_needed(
  outlook: Forecast,
  larders: Larders,
  voter: Mouse,
  side: Side,
  aim: Aim,
) -> Cheese {
  votes = mice.per_mouse(mouse => {
    // The voter may be going against its own predicted side.
    excuses = if mouse == voter { side } else { outlook.shrewd_side(mouse) }
    Vote { excuses, extra: if aim == :sure and excuses != side { larders[Int(mouse)] } else { 0 } }
  })

  max(ballot.count(votes).shortfall(side), 0)
}
