// What the engine remembers, so that a `select` needn't pair each book on a topic with each lesson.
//
// The rest of a plan only depends on the variables that it uses. So all the books on one topic call
// for the same search for lessons, and can share what it finds.
import ./plan { Plan }
import ./query { Variable }
import ./rows { Row }

// What's left of a plan: its steps from `done` on, and the first `groups` of its optional groups.
pub data Rest { done: Size, groups: Size }

pub fn all_of(plan: Plan) -> Rest { Rest { done: 0, groups: plan.optionals.size } }

pub fn Rest.uses(self, plan: Plan, variable: Variable) -> Bool {
  plan.steps[@done..].any(step => step.goal.uses(variable))
    or plan.optionals[..@groups].any(group => all_of(group).uses(group, variable))
}

// Whether the last group can be matched first, as it shares no blank variable with the others.
pub fn Rest.can_split(self, plan: Plan, row: Row) -> Bool {
  if @groups == 0 or (@groups == 1 and @done == plan.steps.size) { return false }

  others = Rest { done: @done, groups: @groups - 1 }
  last = plan.optionals[others.groups]
  for variable, cell in row {
    if cell is none and all_of(last).uses(last, variable) and others.uses(plan, variable) {
      return false
    }
  }

  true
}

// Leaves out each group that can be matched first.
pub fn Rest.core(self, plan: Plan, row: Row) -> Rest {
  var core = self
  while core.can_split(plan, row) { core.groups -= 1 }
  core
}

// `start` has just the values that the rest of the plan uses.
pub data Search { rest: Rest, start: Row }

pub fn Rest.search_from(self, plan: Plan, row: Row) -> Search {
  start = List.filled_by(row.size, at => if @uses(plan, at) { copy row[at] } else { none })
  Search { rest: self, start }
}

// Most searches are short or never come again, so endings are only kept for a long one that does.
pub data Memo {
  long: List<Set<Search>>,  // By the number of steps that were done.
  endings: Map<Search, List<Row>> = Map(),
  groups: List<Memo>,  // One for each of the plan's optional groups.
}

pub fn Memo.new(plan: Plan) -> Memo {
  Memo {
    long: List.filled(plan.steps.size + 1, Set<Search>()),
    groups: plan.optionals.map(group => Memo(group)),
  }
}
