// What the engine remembers, so that a `select` needn't pair each book on a topic with each lesson.
//
// The rest of a plan only depends on the variables that it uses. So all the books on one topic call
// for the same search for lessons, and can share what it finds.
import ./facts { Fact }
import ./meaning { completes, joins_group, joins_optionals, last_is_apart, moved, rest_uses }
import ./plan { Plan }
import ./query { Variable }
import ./rows { Collector, Look, Row, View, is_join }

part proofs/memo

// What's left of a plan: its steps from `done` on, and the first `groups` of its optional groups.
pub data Rest { done: Size, groups: Size }

pub fn all_of(plan: Plan) -> Rest { Rest { done: 0, groups: plan.optionals.size } }

pub fn Rest.uses(self, plan: Plan, variable: Variable) -> Bool {
  claim result == rest_uses(plan, @done, @groups, variable)

  plan.steps[@done..].any(step => step.goal.uses(variable))
    or plan.optionals[..@groups].any(group => all_of(group).uses(group, variable))
}

// Whether the last group can be matched first, as it shares no blank variable with the others.
pub fn Rest.can_split(self, plan: Plan, row: Row) -> Bool {
  claim if result { last_is_apart(plan, @done, @groups, row) }

  if @groups == 0 or (@groups == 1 and @done == plan.steps.size) { return false }

  others = Rest { done: @done, groups: @groups - 1 }
  last = plan.optionals[others.groups]
  for variable, cell in row {
    if cell is none and all_of(last).uses(last, variable) and others.uses(plan, variable) {
      return false
    }
  }

  true
}

// Leaves out each group that can be matched first.
pub fn Rest.core(self, plan: Plan, row: Row) -> Rest {
  claim result.done == @done

  var core = self
  while core.can_split(plan, row) { core.groups -= 1 }
  core
}

// `start` has just the values that the rest of the plan uses.
pub data Search { rest: Rest, start: Row }

pub spec fn Search.is_for(self, plan: Plan, row: Row) -> Bool {
  opaque
  @start.size == row.size and every at in 0..row.size {
    if rest_uses(plan, @rest.done, @rest.groups, at) {
      @start[at] == row[at]
    } else {
      @start[at] is none
    }
  }
}

pub fn Rest.search_from(self, plan: Plan, row: Row) -> Search {
  claim result.rest == self and result.is_for(plan, row)

  start = List.filled_by(row.size, at => if @uses(plan, at) { copy row[at] } else { none })
  Search { rest: self, start }
}

// Most searches are short or never come again, so endings are only kept for a long one that does.
pub data Memo {
  long: List<Set<Search>>,  // By the number of steps that were done.
  endings: Map<Search, List<Row>> = Map(),
  groups: List<Memo>,  // One for each of the plan's optional groups.
}

pub spec fn Rest.completes(self, held: [Fact], plan: Plan, row: Row, whole: Row) -> Bool {
  completes(held, plan, @done, @groups, row, whole)
}

// Each way to complete the row looks like one of these.
pub spec fn Rest.is_covered(
  self,
  held: [Fact],
  plan: Plan,
  row: Row,
  found: [Row],
  view: View,
) -> Bool {
  every whole: Row {
    if @completes(held, plan, row, whole) { view.has_alike(found, whole) }
  }
}

// These all complete the row, and any other way to do that looks like one of them.
pub spec fn Rest.ends_in(
  self,
  held: [Fact],
  plan: Plan,
  row: Row,
  endings: List<Row>,
  view: View,
) -> Bool {
  opaque
  @is_covered(held, plan, row, endings, view)
    and every ending in endings { @completes(held, plan, row, ending) }
}

// The collector has kept the rows that it had, and gained nothing but ways to complete this one.
pub spec fn Rest.only_adds(
  self,
  held: [Fact],
  plan: Plan,
  row: Row,
  before: [Row],
  after: [Row],
) -> Bool {
  every whole in after {
    before.has(whole) or any real: Row { real == whole and @completes(held, plan, row, real) }
  }
}

// What the memo and the collector remember is true.
pub spec fn Memo.agrees(self, found: Collector, held: [Fact], plan: Plan) -> Bool {
  @is_right(held, plan, found.view) and every visit in found.finished {
    visit.0.is_finished(held, plan, visit.1, found.given, found.view)
  }
}

pub spec fn Search.is_finished(
  self,
  held: [Fact],
  plan: Plan,
  looks: [Look],
  found: [Row],
  view: View,
) -> Bool {
  every row: Row {
    if @is_for(plan, row) and view.are_looks(looks, row) {
      @rest.is_covered(held, plan, row, found, view)
    }
  }
}

pub spec fn Memo.is_right(self, held: [Fact], plan: Plan, view: View) -> Bool {
  (every search, endings in @endings {
    search.rest.ends_in(held, plan, search.start, endings, view)
  })
    and @groups.size == plan.optionals.size
    and every at, inner in @groups { inner.is_right(held, plan.optionals[at], view) }
}

pub fn Memo.new(plan: Plan) -> Memo {
  claim every held: List<Fact> {
    every view: View { result.is_right(held, plan, view) }
  }

  Memo {
    long: List.filled(plan.steps.size + 1, Set<Search>()),
    groups: plan.optionals.map(group => Memo(group)),
  }
}

pub fn Memo.keep_endings(edit self, search: Search, take endings: List<Row>) {
  claim @endings.has(search)
  claim every held: List<Fact> {
    every plan: Plan {
      every view: View {
        if (old self).is_right(held, plan, view)
            and search.rest.ends_in(held, plan, search.start, old endings, view) {
          @is_right(held, plan, view)
        }
      }
    }
  }

  @endings[search] = endings
}
