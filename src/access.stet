// The ways to find a goal's facts in an index.
import ./facts { Order, Part }
import ./goals { Goal }
import ./query { Variable }

// Looks up the first `depth` parts of an index's keys. The other parts are tested afterward.
pub data Access { order: Order, depth: Depth }
pub type Depth = Int where 0 <= it <= 3

pub fn Access.parts(self) -> List<Part> { copy @order.parts()[..@depth] }

// Every way to find a goal's facts, once these variables have values.
pub fn possible_accesses(goal: Goal, bound: Set<Variable>) -> List<Access> {
  var accesses: List<Access> = [Access { order: :spo, depth: 0 }]
  for order in Order.all {
    for at, part in order.parts() {
      if not goal.at(part).is_known(bound) { break }
      accesses.push(Access { order, depth: at + 1 })
    }
  }

  accesses
}
