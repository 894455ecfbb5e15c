// Why searches can be shared: the rest of a plan neither reads nor fills in any variable but those
// that it uses.
part of meaning

// What `whole` would have been, had it come from the row `to` and not from `from`.
pub spec fn moved(whole: Row, from: Row, to: Row) -> Row {
  opaque

  claim result.size == whole.size
  claim if from.size == whole.size and to.size == whole.size {
    every at in 0..whole.size {
      result[at] == if from[at] == to[at] { whole[at] } else { to[at] }
    }
  }

  if from.size != whole.size or to.size != whole.size { return whole }
  List.filled_by(whole.size, at => if from[at] == to[at] { whole[at] } else { to[at] })
}

proof fn goal_moves(held: [Fact], goal: Goal, from: Row, to: Row, next: Row) {
  require meets_goal(held, goal, from, next), from.size == to.size
  require every at in 0..from.size { from[at] == to[at] or not goal_uses(goal, at) }
  claim meets_goal(held, goal, to, moved(next, from, to))
}

proof fn steps_fill(held: [Fact], steps: [Step], done: Int, row: Row, met: Row) {
  require meets_steps(held, steps, done, row, met)
  decreases steps.size - done
  claim fills_steps(steps, done, row, met)

  if 0 <= done < steps.size {
    prove every next: Row {
      if meets_goal(held, steps[done].goal, row, next)
          and meets_steps(held, steps, done + 1, next, met) {
        fills_steps(steps, done, row, met)
      }
    } by {
      steps_fill(held, steps, done + 1, next, met)
    }
  }
}

spec fn fills_steps(steps: [Step], done: Int, row: Row, met: Row) -> Bool {
  extends(met, row) and every at in 0..row.size { met[at] == row[at] or steps_use(steps, done, at) }
}

proof fn steps_move(held: [Fact], steps: [Step], done: Int, from: Row, to: Row, met: Row) {
  require meets_steps(held, steps, done, from, met), from.size == to.size
  require every at in 0..from.size { from[at] == to[at] or not steps_use(steps, done, at) }
  decreases steps.size - done
  claim meets_steps(held, steps, done, to, moved(met, from, to))

  if 0 <= done < steps.size {
    prove every next: Row {
      if meets_goal(held, steps[done].goal, from, next)
          and meets_steps(held, steps, done + 1, next, met) {
        meets_steps(held, steps, done, to, moved(met, from, to))
      }
    } by {
      goal_moves(held, steps[done].goal, from, to, next)
      steps_move(held, steps, done + 1, next, moved(next, from, to), met)
      prove moved(met, next, moved(next, from, to)) == moved(met, from, to)
    }
  }
}

spec fn fills_groups(optionals: [Plan], count: Int, row: Row, whole: Row) -> Bool {
  extends(whole, row)
    and every at in 0..row.size { whole[at] == row[at] or groups_use(optionals, count, at) }
}

pub spec fn fills_rest(plan: Plan, done: Int, count: Int, row: Row, whole: Row) -> Bool {
  extends(whole, row)
    and every at in 0..row.size { whole[at] == row[at] or rest_uses(plan, done, count, at) }
}

proof fn groups_fill(held: [Fact], plan: Plan, count: Int, row: Row, whole: Row) {
  require joins_optionals(held, plan.optionals, count, row, whole)
  claim fills_groups(plan.optionals, count, row, whole)

  if 0 < count <= plan.optionals.size {
    last = plan.optionals[count - 1]
    prove every earlier: Row {
      if joins_optionals(held, plan.optionals, count - 1, row, earlier) {
        fills_groups(plan.optionals, count, row, earlier)
      }
    } by {
      groups_fill(held, plan, count - 1, row, earlier)
    }

    prove every addition: Row {
      if is_match(held, last, 0, row, addition) {
        fills_groups(plan.optionals, count, row, addition)
      }
    } by {
      rest_fills(held, last, 0, last.optionals.size, row, addition)
    }
  }
}

pub proof fn rest_fills(held: [Fact], plan: Plan, done: Int, count: Int, row: Row, whole: Row) {
  require completes(held, plan, done, count, row, whole)
  claim fills_rest(plan, done, count, row, whole)

  prove every met: Row {
    if meets_steps(held, plan.steps, done, row, met)
        and joins_optionals(held, plan.optionals, count, met, whole) {
      fills_rest(plan, done, count, row, whole)
    }
  } by {
    steps_fill(held, plan.steps, done, row, met)
    groups_fill(held, plan, count, met, whole)
  }
}

proof fn groups_move(held: [Fact], plan: Plan, count: Int, from: Row, to: Row, whole: Row) {
  require joins_optionals(held, plan.optionals, count, from, whole), from.size == to.size
  require every at in 0..from.size {
    from[at] == to[at] or not groups_use(plan.optionals, count, at)
  }

  claim joins_optionals(held, plan.optionals, count, to, moved(whole, from, to))

  if not (0 < count <= plan.optionals.size) { return }

  last = plan.optionals[count - 1]
  prove every at in 0..from.size { from[at] == to[at] or not plan_uses(last, at) }
  if any addition: Row { is_match(held, last, 0, from, addition) } {
    prove every earlier: Row {
      every addition: Row {
        if joins_optionals(held, plan.optionals, count - 1, from, earlier)
            and is_match(held, last, 0, from, addition)
            and is_join(whole, earlier, addition) {
          joins_optionals(held, plan.optionals, count, to, moved(whole, from, to))
        }
      }
    } by {
      groups_fill(held, plan, count - 1, from, earlier)
      groups_move(held, plan, count - 1, from, to, earlier)
      rest_fills(held, last, 0, last.optionals.size, from, addition)
      rest_moves(held, last, 0, last.optionals.size, from, to, addition)
      prove is_match(held, last, 0, to, moved(addition, from, to))
      prove is_join(moved(whole, from, to), moved(earlier, from, to), moved(addition, from, to))
    }
  } else {
    groups_move(held, plan, count - 1, from, to, whole)
    prove every addition: Row { not is_match(held, last, 0, to, addition) } by {
      rest_moves(held, last, 0, last.optionals.size, to, from, addition)
      prove is_match(held, last, 0, from, moved(addition, to, from))
    }
  }
}

// Two rows that agree on what the rest of the plan uses are completed in the same ways.
pub proof fn rest_moves(
  held: [Fact],
  plan: Plan,
  done: Int,
  count: Int,
  from: Row,
  to: Row,
  whole: Row,
) {
  require completes(held, plan, done, count, from, whole), from.size == to.size
  require every at in 0..from.size { from[at] == to[at] or not rest_uses(plan, done, count, at) }
  claim completes(held, plan, done, count, to, moved(whole, from, to))

  prove every met: Row {
    if meets_steps(held, plan.steps, done, from, met)
        and joins_optionals(held, plan.optionals, count, met, whole) {
      completes(held, plan, done, count, to, moved(whole, from, to))
    }
  } by {
    steps_fill(held, plan.steps, done, from, met)
    steps_move(held, plan.steps, done, from, to, met)
    groups_move(held, plan, count, met, moved(met, from, to), whole)
    prove moved(whole, met, moved(met, from, to)) == moved(whole, from, to)
  }
}

// Whatever the optional groups find, they leave a row.
pub proof fn groups_keep_row(held: [Fact], plan: Plan, count: Int, row: Row) {
  decreases count
  claim any whole: Row {
    joins_optionals(held, plan.optionals, count, row, whole) and extends(whole, row)
  }

  if not (0 < count <= plan.optionals.size) { return }

  last = plan.optionals[count - 1]
  groups_keep_row(held, plan, count - 1, row)
  prove every earlier: Row {
    every addition: Row {
      if joins_optionals(held, plan.optionals, count - 1, row, earlier)
          and extends(earlier, row)
          and is_match(held, last, 0, row, addition) {
        any whole: Row {
          joins_optionals(held, plan.optionals, count, row, whole) and extends(whole, row)
        }
      }
    }
  } by {
    rest_fills(held, last, 0, last.optionals.size, row, addition)
    prove is_join(moved(addition, row, earlier), earlier, addition)
  }
}

// `next` is one of the group's matches, or the row itself if there are none.
pub spec fn joins_group(held: [Fact], group: Plan, row: Row, next: Row) -> Bool {
  opaque
  is_match(held, group, 0, row, next)
    or (next == row and not any addition: Row { is_match(held, group, 0, row, addition) })
}

// The last of these groups shares no blank variable with the steps or the other groups.
pub spec fn last_is_apart(plan: Plan, done: Int, count: Int, row: Row) -> Bool {
  0 < count <= plan.optionals.size and every at in 0..row.size {
    row[at] is not none
      or not (plan_uses(plan.optionals[count - 1], at) and rest_uses(plan, done, count - 1, at))
  }
}

// A group that's apart can just as well be matched first.
pub proof fn last_can_go_first(
  held: [Fact],
  plan: Plan,
  done: Int,
  count: Int,
  row: Row,
  whole: Row,
) {
  require last_is_apart(plan, done, count, row)
  claim completes(held, plan, done, count, row, whole)
    == completes_after_last(held, plan, done, count, row, whole)

  last = plan.optionals[count - 1]
  if completes(held, plan, done, count, row, whole) {
    prove every met: Row {
      if meets_steps(held, plan.steps, done, row, met)
          and joins_optionals(held, plan.optionals, count, met, whole) {
        completes_after_last(held, plan, done, count, row, whole)
      }
    } by {
      last_moves_ahead(held, plan, done, count, row, met, whole)
    }
  } else {
    prove every next: Row {
      every met: Row {
        not (joins_group(held, last, row, next)
          and meets_steps(held, plan.steps, done, next, met)
          and joins_optionals(held, plan.optionals, count - 1, met, whole))
      }
    } by {
      last_moves_back(held, plan, done, count, row, next, met, whole)
    }
  }
}

pub spec fn completes_after_last(
  held: [Fact],
  plan: Plan,
  done: Int,
  count: Int,
  row: Row,
  whole: Row,
) -> Bool {
  0 < count <= plan.optionals.size and any next: Row {
    joins_group(held, plan.optionals[count - 1], row, next)
      and completes(held, plan, done, count - 1, next, whole)
  }
}

pub proof fn group_moves(held: [Fact], group: Plan, from: Row, to: Row, next: Row) {
  require joins_group(held, group, from, next), from.size == to.size
  require every at in 0..from.size { from[at] == to[at] or not plan_uses(group, at) }
  claim joins_group(held, group, to, moved(next, from, to))
  claim fills_rest(group, 0, group.optionals.size, from, next)

  if is_match(held, group, 0, from, next) {
    rest_fills(held, group, 0, group.optionals.size, from, next)
    rest_moves(held, group, 0, group.optionals.size, from, to, next)
  } else {
    prove every addition: Row { not is_match(held, group, 0, to, addition) } by {
      rest_moves(held, group, 0, group.optionals.size, to, from, addition)
    }
  }
}

// Restates `joins_optionals` without its two cases.
proof fn joins_last(held: [Fact], plan: Plan, count: Int, row: Row, whole: Row) {
  require 0 < count <= plan.optionals.size
  claim joins_optionals(held, plan.optionals, count, row, whole) == any earlier: Row {
    any next: Row {
      joins_optionals(held, plan.optionals, count - 1, row, earlier)
        and joins_group(held, plan.optionals[count - 1], row, next)
        and is_join(whole, earlier, next)
    }
  }

  last = plan.optionals[count - 1]
  if not any addition: Row { is_match(held, last, 0, row, addition) } {
    prove every earlier: Row {
      if joins_optionals(held, plan.optionals, count - 1, row, earlier) {
        is_join(whole, earlier, row) == (whole == earlier)
      }
    } by {
      groups_fill(held, plan, count - 1, row, earlier)
    }
  }
}

proof fn last_moves_ahead(
  held: [Fact],
  plan: Plan,
  done: Int,
  count: Int,
  row: Row,
  met: Row,
  whole: Row,
) {
  require last_is_apart(plan, done, count, row)
  require meets_steps(held, plan.steps, done, row, met)
  require joins_optionals(held, plan.optionals, count, met, whole)
  claim completes_after_last(held, plan, done, count, row, whole)

  last = plan.optionals[count - 1]
  steps_fill(held, plan.steps, done, row, met)
  joins_last(held, plan, count, met, whole)
  prove every earlier: Row {
    every addition: Row {
      if joins_optionals(held, plan.optionals, count - 1, met, earlier)
          and joins_group(held, last, met, addition)
          and is_join(whole, earlier, addition) {
        completes_after_last(held, plan, done, count, row, whole)
      }
    }
  } by {
    group_moves(held, last, met, row, addition)
    groups_fill(held, plan, count - 1, met, earlier)
    rest_moves(held, plan, done, count - 1, row, moved(addition, met, row), earlier)
    prove moved(earlier, row, moved(addition, met, row)) == whole
  }
}

proof fn last_moves_back(
  held: [Fact],
  plan: Plan,
  done: Int,
  count: Int,
  row: Row,
  next: Row,
  met: Row,
  whole: Row,
) {
  require last_is_apart(plan, done, count, row)
  require joins_group(held, plan.optionals[count - 1], row, next)
  require meets_steps(held, plan.steps, done, next, met)
  require joins_optionals(held, plan.optionals, count - 1, met, whole)
  claim completes(held, plan, done, count, row, whole)

  last = plan.optionals[count - 1]
  group_moves(held, last, row, row, next)
  steps_fill(held, plan.steps, done, next, met)
  groups_fill(held, plan, count - 1, met, whole)
  met_first = moved(met, next, row)
  steps_move(held, plan.steps, done, next, row, met)
  groups_move(held, plan, count - 1, met, met_first, whole)
  group_moves(held, last, row, met_first, next)
  prove is_join(whole, moved(whole, met, met_first), moved(next, row, met_first))
  joins_last(held, plan, count, met_first, whole)
}
