// Chooses the order of a query's patterns, and an index for each.
import ./facts { Order, Part }
import ./goals { Goal, Goals }
import ./query { Variable }

// A step looks up the first `depth` parts of an index's keys, and tests the other parts.
pub data Access { order: Order, depth: Depth }
pub type Depth = Int where 0 <= it <= 3

pub data Step { goal: Goal, access: Access }
pub data Plan { steps: List<Step>, optionals: List<Plan> }

pub fn Access.parts(self) -> List<Part> { copy @order.parts()[..@depth] }

// Every way to find a goal's facts, once these variables have values.
fn possible_accesses(goal: Goal, bound: Set<Variable>) -> List<Access> {
  var accesses: List<Access> = [Access { order: :spo, depth: 0 }]
  for order in Order.all {
    for at, part in order.parts() {
      if not goal.at(part).is_known(bound) { break }
      accesses.push(Access { order, depth: at + 1 })
    }
  }

  accesses
}

// Takes the patterns as they were written, and looks up as much of each as is known.
pub fn choose(goals: Goals, outer: Set<Variable>) -> Plan {
  var bound = copy outer, steps = List<Step>()
  for goal in goals.required {
    accesses = possible_accesses(goal, bound)
    access = accesses.max_by(each => each.depth) else panic("a full scan is always possible")
    steps.push(Step { goal, access })
    bound.extend(goal.variables())
  }

  Plan { steps, optionals: goals.optionals.map(inner => choose(inner, bound)) }
}
