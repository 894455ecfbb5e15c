// The ways to find a goal's facts in an index.
import ./facts { Order, Part }
import ./goals { Goal }
import ./query { Variable }

// Looks up the first `depth` parts of an index's keys. The other parts are tested afterward.
pub data Access { order: Order, depth: Depth }
pub type Depth = Int where 0 <= it <= 3

// Going down an index costs about as much as reading this many neighboring facts.
pub const lookup_cost = 8.0

pub fn Access.parts(self) -> List<Part> { copy @order.parts()[..@depth] }

// What it costs to get to a goal's facts, before any are read.
pub fn Access.cost_of_lookups(self, goal: Goal) -> F64 {
  var lookups = 1.0
  for part in @parts() { lookups *= F64(goal.at(part).choices()) }
  lookups * lookup_cost
}

// Every way to find a goal's facts, once these variables have values.
pub fn possible_accesses(goal: Goal, bound: Set<Variable>) -> List<Access> {
  var accesses: List<Access> = [Access { order: :spo, depth: 0 }]
  for order in Order.all {
    for at, part in order.parts() {
      if not goal.at(part).is_known(bound) { break }
      accesses.push(Access { order, depth: at + 1 })
    }
  }

  accesses
}

// The ways to turn to if this one meets too many facts that don't fit. Each looks up more parts
// than the one before, and the last looks up all that are known.
pub fn Access.fallbacks(self, goal: Goal, bound: Set<Variable>) -> List<Access> {
  narrower = possible_accesses(goal, bound)
    .filter(way => way.depth > @depth and @parts().all(part => way.parts().has(part)))
  next = narrower.min_by(way => way.cost_of_lookups(goal)) else return []
  [next] + next.fallbacks(goal, bound)
}
