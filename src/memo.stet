// What the engine remembers, so that a `select` needn't pair each book on a topic with each lesson.
//
// The rest of a plan only depends on the variables that it uses. So all the books on one topic call
// for the same search for lessons, and can share what it finds.
import ./collectors { Collector }
import ./facts { Fact }
import ./meaning { completes, joins_group, joins_optionals, last_is_apart, moved, rest_uses }
import ./plan { Plan }
import ./query { Query, Variable }
import ./rows { Look, Row, View, is_join }

part proofs/memo

// A search of up to this many facts is about as quick to repeat as to remember.
pub const short_search = 16

// Whether rows share searches, and if so, the effort above which a search counts as long.
pub type Sharing = off | above(effort: Int)

// If every variable is shown, each match needs a row of its own, so sharing would save little.
pub fn sharing_for(asked: Query) -> Sharing {
  if asked.hides_variables() { :above(short_search) } else { :off }
}

pub fn Sharing.is_long(self, effort: Int) -> Bool { self is :above(limit) and effort > limit }

// What's left of a plan: its steps from `done` on, and the first `groups` of its optional groups.
pub data Rest { done: Size, groups: Size }

pub fn all_of(plan: Plan) -> Rest { Rest { done: 0, groups: plan.optionals.size } }

pub fn Rest.uses(self, plan: Plan, variable: Variable) -> Bool {
  claim result == rest_uses(plan, @done, @groups, variable)

  plan.steps[@done..].any(step => step.goal.uses(variable))
    or plan.optionals[..@groups].any(group => all_of(group).uses(group, variable))
}

// Whether to match the last group first, so that more rows can share a search for the others. It
// mustn't have a blank variable in common with them. A group that's all that's left, or that makes
// many rows, is itself the search that's worth sharing.
pub fn Rest.can_split(self, plan: Plan, row: Row) -> Bool {
  claim if result { last_is_apart(plan, @done, @groups, row) }

  if @groups == 0 or (@groups == 1 and @done == plan.steps.size) { return false }

  others = Rest { done: @done, groups: @groups - 1 }
  last = plan.optionals[others.groups]
  if last.makes_many_rows() { return false }

  for variable, cell in row {
    if cell is none and all_of(last).uses(last, variable) and others.uses(plan, variable) {
      return false
    }
  }

  true
}

// Leaves out each group that can be matched first.
pub fn Rest.core(self, plan: Plan, row: Row) -> Rest {
  claim result.done == @done

  var core = self
  while core.can_split(plan, row) { core.groups -= 1 }
  core
}

// `start` has just the values that the rest of the plan uses.
pub data Search { rest: Rest, start: Row }

pub spec fn Search.is_for(self, plan: Plan, row: Row) -> Bool {
  opaque
  @start.size == row.size and every at in 0..row.size {
    if rest_uses(plan, @rest.done, @rest.groups, at) {
      @start[at] == row[at]
    } else {
      @start[at] is none
    }
  }
}

pub fn Rest.search_from(self, plan: Plan, row: Row) -> Search {
  claim result.rest == self and result.is_for(plan, row)

  start = List.filled_by(row.size, at => if @uses(plan, at) { copy row[at] } else { none })
  Search { rest: self, start }
}

// The matches so far of one plan or search. `found` already has all that each search in `finished`
// gives for a row with those looks, so another such row can be skipped.
pub data Progress { found: Collector, finished: Set<(Search, List<Look>)> = Set() }

// Most searches are short or never come again, so endings are only kept for a long one that does.
pub data Memo {
  long: List<Set<Search>>,  // By the number of steps that were done.
  endings: Map<Search, List<Row>> = Map(),
  groups: List<Memo>,  // One for each of the plan's optional groups.
}

pub fn Memo.new(plan: Plan) -> Memo {
  claim every held: List<Fact> {
    every view: View { result.is_right(held, plan, view) }
  }

  Memo {
    long: List.filled(plan.steps.size + 1, Set<Search>()),
    groups: plan.optionals.map(group => Memo(group)),
  }
}

pub fn Memo.keep_endings(edit self, search: Search, take endings: List<Row>) {
  claim @endings.has(search)
  claim every held: List<Fact> {
    every plan: Plan {
      every view: View {
        if (old self).is_right(held, plan, view)
            and search.rest.ends_in(held, plan, search.start, old endings, view) {
          @is_right(held, plan, view)
        }
      }
    }
  }

  @endings[search] = endings
}
