// Chooses the order of a query's patterns, and an index for each.
import ./access { Access, possible_accesses }
import ./goals { Goal, Goals }
import ./query { Variable }

pub data Step { goal: Goal, access: Access }
pub data Plan { steps: List<Step>, optionals: List<Plan> }

// Takes the patterns as they were written, and looks up as much of each as is known.
pub fn choose(goals: Goals, outer: Set<Variable>) -> Plan {
  var bound = copy outer, steps = List<Step>()
  for goal in goals.required {
    accesses = possible_accesses(goal, bound)
    deepest = accesses.max_by(each => each.depth) else panic("a full scan is always possible")
    steps.push(Step { goal, access: deepest })
    bound.extend(goal.variables())
  }

  Plan { steps, optionals: goals.optionals.map(inner => choose(inner, bound)) }
}
