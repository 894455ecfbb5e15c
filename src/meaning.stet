// Which rows a plan stands for, given the facts that are held. The engine's claims use this.
import ./facts { Fact, Part }
import ./goals { Goal }
import ./plan { Plan, Step }
import ./rows { Row, extends, is_join }

part proofs/meaning

// The fact fits the goal, and `next` is `row` with the goal's variables set to the fact's terms.
pub spec fn fits(goal: Goal, fact: Fact, row: Row, next: Row) -> Bool {
  extends(next, row)
    and (every part: Part {
      match goal.wants[Int(part)] {
        :one_of(terms) => terms.has(fact.at(part))
        :variable(variable) => variable < next.size and next[variable] == fact.at(part)
      }
    })
    and every at in 0..row.size {
      next[at] == row[at]
        or any want in goal.wants { want is :variable(variable) and variable == at }
    }
}

// `met` is `row` once each step from `done` on has found a fact that fits.
pub spec fn meets_steps(held: [Fact], steps: [Step], done: Int, row: Row, met: Row) -> Bool {
  decreases steps.size - done

  if not (0 <= done < steps.size) { return met == row }
  any next: Row {
    meets_goal(held, steps[done].goal, row, next) and meets_steps(held, steps, done + 1, next, met)
  }
}

pub spec fn meets_goal(held: [Fact], goal: Goal, row: Row, next: Row) -> Bool {
  opaque
  any fact in held { fits(goal, fact, row, next) }
}

// `whole` is `row` once it has met the plan's steps from `done` on, and joined its optional groups.
pub spec fn is_match(held: [Fact], plan: Plan, done: Int, row: Row, whole: Row) -> Bool {
  any met: Row {
    meets_steps(held, plan.steps, done, row, met)
      and joins_optionals(held, plan.optionals, plan.optionals.size, met, whole)
  }
}

// Like `is_match`, but for just the first `count` of the optional groups.
pub spec fn completes(
  held: [Fact],
  plan: Plan,
  done: Int,
  count: Int,
  row: Row,
  whole: Row,
) -> Bool {
  opaque
  any met: Row {
    meets_steps(held, plan.steps, done, row, met)
      and joins_optionals(held, plan.optionals, count, met, whole)
  }
}

pub spec fn goal_uses(goal: Goal, at: Int) -> Bool {
  any want in goal.wants { want is :variable(variable) and variable == at }
}

pub spec fn steps_use(steps: [Step], done: Int, variable: Int) -> Bool {
  any at in 0..steps.size { at >= done and goal_uses(steps[at].goal, variable) }
}

pub spec fn groups_use(optionals: [Plan], count: Int, variable: Int) -> Bool {
  any at in 0..optionals.size { at < count and plan_uses(optionals[at], variable) }
}

pub spec fn plan_uses(plan: Plan, variable: Int) -> Bool {
  steps_use(plan.steps, 0, variable) or groups_use(plan.optionals, plan.optionals.size, variable)
}

pub spec fn rest_uses(plan: Plan, done: Int, count: Int, variable: Int) -> Bool {
  steps_use(plan.steps, done, variable) or groups_use(plan.optionals, count, variable)
}

// `whole` is `row` joined with a match of each of the first `count` groups that has any.
pub spec fn joins_optionals(
  held: [Fact],
  optionals: [Plan],
  count: Int,
  row: Row,
  whole: Row,
) -> Bool {
  if not (0 < count <= optionals.size) { return whole == row }

  optional = optionals[count - 1]
  if any addition: Row { is_match(held, optional, 0, row, addition) } {
    any earlier: Row {
      joins_optionals(held, optionals, count - 1, row, earlier) and any addition: Row {
        is_match(held, optional, 0, row, addition) and is_join(whole, earlier, addition)
      }
    }
  } else {
    joins_optionals(held, optionals, count - 1, row, whole)
  }
}

// A group that has a match never leaves its fields blank.
pub proof fn found_values_are_shown(
  held: [Fact],
  optionals: [Plan],
  count: Int,
  at: Int,
  row: Row,
  whole: Row,
) {
  require 0 <= at < count <= optionals.size and joins_optionals(held, optionals, count, row, whole)
  require any addition: Row { is_match(held, optionals[at], 0, row, addition) }
  decreases count
  claim shows_group(held, optionals[at], row, whole)

  if at < count - 1 {
    prove every earlier: Row {
      if joins_optionals(held, optionals, count - 1, row, earlier) {
        shows_group(held, optionals[at], row, earlier)
      }
    } by {
      found_values_are_shown(held, optionals, count - 1, at, row, earlier)
    }
  }
}

// `whole` has a value wherever one of the group's matches does.
spec fn shows_group(held: [Fact], optional: Plan, row: Row, whole: Row) -> Bool {
  any addition: Row {
    is_match(held, optional, 0, row, addition) and every at, cell in whole {
      cell is not none or (at < addition.size and addition[at] is none)
    }
  }
}
