// Something to wrap: one of the shop's five giraffes, or a walk-in order.
import ./orders { Order }
import ./presents { Present }
import ./puzzle { Puzzle }
import ./walk_ins

pub type Job = present(Present) | order(Order)

pub fn Job.title(self) -> Text {
  match self {
    :present(present) => present.title
    :order(order) => order.title()
  }
}

// An order's puzzle takes a search, so an `Attempt` keeps hold of it.
pub fn Job.puzzle(self) -> Puzzle {
  match self {
    :present(present) => present.puzzle()
    :order(order) => walk_ins.puzzle_for(order)
  }
}
