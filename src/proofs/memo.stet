// Terms and lemmas for the engine's claims, which say that sharing a search changes no answer.
part of memo

pub spec fn Rest.completes(self, held: [Fact], plan: Plan, row: Row, whole: Row) -> Bool {
  completes(held, plan, @done, @groups, row, whole)
}

// Each way to complete the row looks like one of these.
pub spec fn Rest.is_covered(
  self,
  held: [Fact],
  plan: Plan,
  row: Row,
  found: [Row],
  view: View,
) -> Bool {
  every whole: Row {
    if @completes(held, plan, row, whole) { view.has_alike(found, whole) }
  }
}

// These all complete the row, and any other way to do that looks like one of them.
pub spec fn Rest.ends_in(
  self,
  held: [Fact],
  plan: Plan,
  row: Row,
  endings: List<Row>,
  view: View,
) -> Bool {
  opaque
  @is_covered(held, plan, row, endings, view)
    and every ending in endings { @completes(held, plan, row, ending) }
}

pub spec fn Progress.covers(self, held: [Fact], plan: Plan, rest: Rest, row: Row) -> Bool {
  rest.is_covered(held, plan, row, @found.given, @found.view)
}

// The collector has gained nothing but ways to complete this row.
pub spec fn Progress.only_gains(
  self,
  before: Progress,
  held: [Fact],
  plan: Plan,
  rest: Rest,
  row: Row,
) -> Bool {
  every whole in @found.given {
    before.found.given.has(whole)
      or any real: Row { real == whole and rest.completes(held, plan, row, real) }
  }
}

// What the memo and the progress remember is true.
pub spec fn Memo.agrees(self, progress: Progress, held: [Fact], plan: Plan) -> Bool {
  found = progress.found
  @is_right(held, plan, found.view) and every visit in progress.finished {
    visit.0.is_finished(held, plan, visit.1, found.given, found.view)
  }
}

pub spec fn Search.is_finished(
  self,
  held: [Fact],
  plan: Plan,
  looks: [Look],
  found: [Row],
  view: View,
) -> Bool {
  every row: Row {
    if @is_for(plan, row) and view.are_looks(looks, row) {
      @rest.is_covered(held, plan, row, found, view)
    }
  }
}

pub spec fn Memo.is_right(self, held: [Fact], plan: Plan, view: View) -> Bool {
  (every search, endings in @endings {
    search.rest.ends_in(held, plan, search.start, endings, view)
  })
    and @groups.size == plan.optionals.size
    and every at, inner in @groups { inner.is_right(held, plan.optionals[at], view) }
}

// A row can stand in for another that looks like it, if they agree on what the rest uses.
proof fn stands_in(
  held: [Fact],
  plan: Plan,
  rest: Rest,
  row: Row,
  other: Row,
  whole: Row,
  view: View,
) {
  require rest.completes(held, plan, other, whole),
    view.are_alike(row, other),
    row.size == other.size
  require every at in 0..row.size {
    row[at] == other[at] or not rest_uses(plan, rest.done, rest.groups, at)
  }

  claim rest.completes(held, plan, row, moved(whole, other, row))
  claim view.are_alike(moved(whole, other, row), whole)

  meaning.rest_fills(held, plan, rest.done, rest.groups, other, whole)
  meaning.rest_moves(held, plan, rest.done, rest.groups, other, row, whole)
}

pub proof fn finishes(
  held: [Fact],
  plan: Plan,
  search: Search,
  row: Row,
  looks: [Look],
  found: [Row],
  view: View,
) {
  require search.is_for(plan, row), view.are_looks(looks, row)
  require search.rest.is_covered(held, plan, row, found, view)
  claim search.is_finished(held, plan, looks, found, view)

  prove every other: Row {
    every whole: Row {
      if search.is_for(plan, other)
          and view.are_looks(looks, other)
          and search.rest.completes(held, plan, other, whole) {
        view.has_alike(found, whole)
      }
    }
  } by {
    stands_in(held, plan, search.rest, row, other, whole, view)
  }
}

// A search's endings complete each row that it's for, once they have that row's other values.
pub proof fn endings_fit(
  held: [Fact],
  plan: Plan,
  search: Search,
  row: Row,
  endings: List<Row>,
  completions: List<Row>,
  view: View,
) {
  require search.is_for(plan, row), search.rest.ends_in(held, plan, search.start, endings, view)
  require completions.size == endings.size
  require every at, ending in endings { is_join(completions[at], ending, row) }
  claim search.rest.ends_in(held, plan, row, completions, view)

  (rest, start) = (search.rest, search.start)
  prove every at in 0..endings.size { rest.completes(held, plan, row, completions[at]) } by {
    meaning.rest_fills(held, plan, rest.done, rest.groups, start, endings[at])
    meaning.rest_moves(held, plan, rest.done, rest.groups, start, row, endings[at])
    prove moved(endings[at], start, row) == completions[at]
  }

  prove every whole: Row {
    if rest.completes(held, plan, row, whole) { view.has_alike(completions, whole) }
  } by {
    meaning.rest_fills(held, plan, rest.done, rest.groups, row, whole)
    meaning.rest_moves(held, plan, rest.done, rest.groups, row, start, whole)
    prove view.has_alike(endings, moved(whole, row, start))
  }
}

// Only the steps can drop a row, so it doesn't matter which optional groups a search has.
pub proof fn no_ending_no_match(
  held: [Fact],
  plan: Plan,
  core: Search,
  rest: Rest,
  row: Row,
  endings: List<Row>,
  view: View,
) {
  require core.is_for(plan, row), core.rest.done == rest.done
  require core.rest.ends_in(held, plan, core.start, endings, view), endings.is_empty()
  claim every whole: Row { not rest.completes(held, plan, row, whole) }

  prove every whole: Row { not core.rest.completes(held, plan, row, whole) } by {
    meaning.rest_moves(held, plan, rest.done, core.rest.groups, row, core.start, whole)
  }

  prove every met: Row {
    not meaning.meets_steps(held, plan.steps, rest.done, row, met)
  } by {
    meaning.groups_keep_row(held, plan, core.rest.groups, met)
    prove every whole: Row {
      if joins_optionals(held, plan.optionals, core.rest.groups, met, whole) {
        core.rest.completes(held, plan, row, whole)
      }
    }
  }
}

pub spec fn are_matches(
  held: [Fact],
  group: Plan,
  row: Row,
  matches: List<Row>,
  view: View,
) -> Bool {
  opaque
  (every whole in matches { meaning.is_match(held, group, 0, row, whole) }) and every whole: Row {
    if meaning.is_match(held, group, 0, row, whole) { view.has_alike(matches, whole) }
  }
}

pub spec fn are_joins(
  held: [Fact],
  plan: Plan,
  count: Int,
  row: Row,
  joined: List<Row>,
  view: View,
) -> Bool {
  opaque
  (every whole in joined { joins_optionals(held, plan.optionals, count, row, whole) })
    and every whole: Row {
      if joins_optionals(held, plan.optionals, count, row, whole) { view.has_alike(joined, whole) }
    }
}

pub proof fn joins_one_more(
  held: [Fact],
  plan: Plan,
  done: Int,
  row: Row,
  before: List<Row>,
  matches: List<Row>,
  joined: List<Row>,
  view: View,
) {
  require 0 <= done < plan.optionals.size, are_joins(held, plan, done, row, before, view)
  require are_matches(held, plan.optionals[done], row, matches, view)
  require if matches.is_empty() {
    joined == before
  } else {
    every whole in joined {
      any earlier in before {
        any addition in matches { is_join(whole, earlier, addition) }
      }
    }
  }

  require rows.has_each_join(joined, before, matches)

  claim are_joins(held, plan, done + 1, row, joined, view)

  if matches.is_empty() { return }

  prove every whole: Row {
    every earlier: Row {
      every addition: Row {
        if is_join(whole, earlier, addition)
            and view.has_alike(before, earlier)
            and view.has_alike(matches, addition) {
          view.has_alike(joined, whole)
        }
      }
    }
  } by {
    has_alike_join(before, matches, joined, earlier, addition, whole, view)
  }
}

proof fn has_alike_join(
  before: List<Row>,
  matches: List<Row>,
  joined: List<Row>,
  earlier: Row,
  addition: Row,
  whole: Row,
  view: View,
) {
  require rows.has_each_join(joined, before, matches), is_join(whole, earlier, addition)
  require view.has_alike(before, earlier), view.has_alike(matches, addition)
  claim view.has_alike(joined, whole)
}

// Completing each of these rows by `later` is as good as completing `row` by this.
pub spec fn Rest.goes_through(
  self,
  held: [Fact],
  plan: Plan,
  row: Row,
  later: Rest,
  extended: List<Row>,
  view: View,
) -> Bool {
  every whole: Row {
    (every next in extended {
      if later.completes(held, plan, next, whole) { @completes(held, plan, row, whole) }
    })
      and if @completes(held, plan, row, whole) {
        any next in extended {
          any other: Row {
            later.completes(held, plan, next, other) and view.are_alike(other, whole)
          }
        }
      }
  }
}

pub proof fn splits(
  held: [Fact],
  plan: Plan,
  rest: Rest,
  others: Rest,
  row: Row,
  matches: List<Row>,
  extended: List<Row>,
  view: View,
) {
  require last_is_apart(plan, rest.done, rest.groups, row)
  require others.done == rest.done, others.groups == rest.groups - 1
  require are_matches(held, plan.optionals[others.groups], row, matches, view)
  require extended == if matches.is_empty() { [row] } else { matches }
  claim rest.goes_through(held, plan, row, others, extended, view)

  last = plan.optionals[others.groups]
  prove every next: Row {
    if joins_group(held, last, row, next) { view.has_alike(extended, next) }
  }

  prove every whole: Row {
    rest.completes(held, plan, row, whole)
      == meaning.completes_after_last(held, plan, rest.done, rest.groups, row, whole)
  } by {
    meaning.last_can_go_first(held, plan, rest.done, rest.groups, row, whole)
  }

  prove every whole: Row {
    every missed: Row {
      every next in extended {
        if joins_group(held, last, row, missed)
            and others.completes(held, plan, missed, whole)
            and view.are_alike(next, missed) {
          any other: Row {
            others.completes(held, plan, next, other) and view.are_alike(other, whole)
          }
        }
      }
    }
  } by {
    meaning.group_moves(held, last, row, row, missed)
    meaning.group_moves(held, last, row, row, next)
    stands_in(held, plan, others, next, missed, whole, view)
  }
}

pub proof fn is_covered_through(
  held: [Fact],
  plan: Plan,
  rest: Rest,
  later: Rest,
  row: Row,
  extended: List<Row>,
  found: [Row],
  view: View,
) {
  require rest.goes_through(held, plan, row, later, extended, view)
  require every next in extended { later.is_covered(held, plan, next, found, view) }
  claim rest.is_covered(held, plan, row, found, view)

  prove every other: Row {
    every whole: Row {
      if view.has_alike(found, other) and view.are_alike(other, whole) {
        view.has_alike(found, whole)
      }
    }
  }
}
