// Runs a plan. It goes depth first, so it never holds all the rows of a join at once, and it can
// share a search among the rows that call for the same one (see memo.stet).
import ./access { Access }
import ./collectors
import ./facts { Fact, Part, Term }
import ./goals { Goal }
import ./meaning { fits, is_match, joins_optionals, last_is_apart, meets_goal, meets_steps }
import ./memo { Memo, Progress, Rest, Search, Sharing, all_of }
import ./plan { Plan, Step }
import ./query { Query }
import ./ranges { is_within }
import ./rows { Row, View, extends, filled, is_before, is_selection, left_join }
import ./store { Store }

// What one step has done. An optional group's unmatched rows are counted on its first step.
pub data Work {
  lookups: Int = 0,
  facts_read: Int = 0,
  rows: Int = 0,
  rows_kept_unmatched: Int = 0,
  fallbacks: Map<Access, Int> = Map(),  // How many rows each was used for.
}

// `work` is keyed by a goal's id, and has no entry for a step that no row reached.
pub type Engine {
  catalog: Store,
  sharing: Sharing,
  effort: Int = 0,  // A running count, whose growth during a search says whether that was long.
  pub readonly work: Map<Size, Work> = Map(),
}

pub fn Engine.new(take catalog: Store, sharing: Sharing = :off) -> Engine {
  Engine { catalog, sharing }
}

// Each step so far has found just the rows that these facts give. That's only tested, so the claims
// below have it as a condition.
pub spec fn steps_agree_with(held: [Fact]) -> Bool {
  every Engine.run_step(_, step, row) returned found {
    every next: Row { found.has(next) == meets_goal(held, step.goal, row, next) }
  }
}

// Returns the selected cells of each match that's within the query's ranges, in rising order.
pub fn Engine.answer(edit self, query: Query, plan: Plan) -> List<Row> {
  // No row is given twice, however many ways lead to it.
  claim if succeeds {
    every later in 0..result.size {
      every at in 0..later { result[at] != result[later] }
    }
  }

  // Every match within the ranges is there, and nothing else is.
  claim every held: List<Fact> {
    if succeeds and steps_agree_with(held) {
      (every whole: Row {
        if is_match(held, plan, 0, blank_row(query), whole) and is_within(whole, query.ranges) {
          any cells in result { is_selection(cells, whole, query.selected) }
        }
      })
        and every cells in result {
          any whole: Row {
            is_match(held, plan, 0, blank_row(query), whole)
              and is_within(whole, query.ranges)
              and is_selection(cells, whole, query.selected)
          }
        }
    }
  }

  // Whatever meets the required patterns is there, whether or not it has the optional fields.
  // Only a value that it does have can put it outside a range.
  claim every held: List<Fact> {
    every met: Row {
      if succeeds
          and steps_agree_with(held)
          and meets_steps(held, plan.steps, 0, blank_row(query), met) {
        any whole: Row {
          extends(whole, met)
            and is_match(held, plan, 0, blank_row(query), whole)
            and if is_within(whole, query.ranges) {
              any cells in result { is_selection(cells, whole, query.selected) }
            }
        }
      }
    }
  }

  // Ranges only judge finished matches. Inside an optional group, one would blank a field that's
  // out of range, and so make a new row.
  view = View { columns: query.selected, ranges: query.ranges }
  var progress = Progress { found: collectors.of_what_is_shown(view) }, known = Memo(plan)
  @collect_either_way(plan, all_of(plan), blank_row(query), edit known, edit progress)
  prove every held: List<Fact> {
    every met: Row {
      any whole: Row {
        joins_optionals(held, plan.optionals, plan.optionals.size, met, whole)
          and extends(whole, met)
      }
    }
  } by {
    meaning.groups_keep_row(held, plan, plan.optionals.size, met)
  }

  progress.found.into_rows()
}

fn blank_row(query: Query) -> Row { List<Term?>.filled(query.variables.size, none) }

// What each `collect_` method does. It finds each way for the rest of the plan to complete the row,
// or another that looks like it, and nothing else. Whatever it remembers is true.
spec fn has_collected(
  plan: Plan,
  rest: Rest,
  row: Row,
  known_before: Memo,
  before: Progress,
  known: Memo,
  progress: Progress,
) -> Bool {
  every held: List<Fact> {
    if steps_agree_with(held) and known_before.agrees(before, held, plan) {
      known.agrees(progress, held, plan)
        and progress.only_gains(before, held, plan, rest, row)
        and progress.covers(held, plan, rest, row)
    }
  }
}

// Shares this row's search if it has been long before. Otherwise takes the next step, and notes
// whether that turns out to be long.
fn Engine.collect_either_way(
  edit self,
  plan: Plan,
  rest: Rest,
  row: Row,
  edit known: Memo,
  edit progress: Progress,
) {
  claim progress.found.follows(old progress.found)
  claim if succeeds {
    has_collected(plan, rest, row, old known, old progress, known, progress)
  }

  view = progress.found.view
  if not known.long[rest.done].is_empty() {
    core = rest.core(plan, row).search_from(plan, row)
    if known.long[rest.done].has(core) {
      @learn_endings(plan, core, view, edit known)

      // No optional group is matched for a row that's going to be dropped.
      if not known.endings[core].is_empty() {
        @collect_by_sharing(plan, rest, row, edit known, edit progress)
      } else {
        prove every held: List<Fact> {
          if known.is_right(held, plan, view) { progress.covers(held, plan, rest, row) }
        } by {
          memo.no_ending_no_match(held, plan, core, rest, row, known.endings[core], view)
        }
      }

      return
    }
  }

  effort_before = @effort
  @collect_by_next_step(plan, rest, row, edit known, edit progress)
  if @sharing.is_long(@effort - effort_before) {
    _ = known.long[rest.done].add(rest.core(plan, row).search_from(plan, row))
  }
}

// Reads the indexes for the next step, or joins the optional groups if no step is left.
fn Engine.collect_by_next_step(
  edit self,
  plan: Plan,
  rest: Rest,
  row: Row,
  edit known: Memo,
  edit progress: Progress,
) {
  claim progress.found.follows(old progress.found)
  claim if succeeds {
    has_collected(plan, rest, row, old known, old progress, known, progress)
  }

  step = plan.steps.get(rest.done) else {
    joined = @with_optionals(plan, rest.groups, row, progress.found.view, edit known)
    return progress.found.add_all(joined)
  }

  later = Rest { ..rest, done: rest.done + 1 }
  extended = @run_step(step, row)
  for at, next in extended {
    invariant every held: List<Fact> {
      if steps_agree_with(held) and (old known).agrees(old progress, held, plan) {
        known.agrees(progress, held, plan)
          and progress.only_gains(old progress, held, plan, rest, row)
          and every earlier in 0..at { progress.covers(held, plan, later, extended[earlier]) }
      }
    }

    @collect_either_way(plan, later, next, edit known, edit progress)
  }
}

// Uses what the row's search found for other rows, or skips it if a row like it has been collected.
fn Engine.collect_by_sharing(
  edit self,
  plan: Plan,
  rest: Rest,
  row: Row,
  edit known: Memo,
  edit progress: Progress,
) {
  claim progress.found.follows(old progress.found)
  claim if succeeds {
    has_collected(plan, rest, row, old known, old progress, known, progress)
  }

  view = progress.found.view
  visit = (rest.search_from(plan, row), view.looks(row))
  if progress.finished.has(visit) { return }

  if rest.can_split(plan, row) {
    @collect_by_last_group(plan, rest, row, edit known, edit progress)
  } else {
    @collect_by_endings(plan, visit.0, row, edit known, edit progress)
  }

  prove every held: List<Fact> {
    if progress.covers(held, plan, rest, row) {
      visit.0.is_finished(held, plan, visit.1, progress.found.given, view)
    }
  } by {
    memo.finishes(held, plan, visit.0, row, visit.1, progress.found.given, view)
  }

  _ = progress.finished.add(visit)
}

// Matches the last optional group first, so that more rows can share a search for what's left.
fn Engine.collect_by_last_group(
  edit self,
  plan: Plan,
  rest: Rest,
  row: Row,
  edit known: Memo,
  edit progress: Progress,
) {
  proved require last_is_apart(plan, rest.done, rest.groups, row)
  claim progress.found.follows(old progress.found)
  claim if succeeds {
    has_collected(plan, rest, row, old known, old progress, known, progress)
  }

  view = progress.found.view
  others = Rest { ..rest, groups: rest.groups - 1 }
  var extended = @match_group(plan, others.groups, row, view, edit known)
  spec matches = extended
  if extended.is_empty() { extended.push(row) }
  prove every held: List<Fact> {
    if steps_agree_with(held) and (old known).agrees(old progress, held, plan) {
      rest.goes_through(held, plan, row, others, extended, view)
    }
  } by {
    memo.splits(held, plan, rest, others, row, matches, extended, view)
  }

  for at, next in extended {
    invariant every held: List<Fact> {
      if steps_agree_with(held) and (old known).agrees(old progress, held, plan) {
        known.agrees(progress, held, plan)
          and progress.only_gains(old progress, held, plan, rest, row)
          and every earlier in 0..at { progress.covers(held, plan, others, extended[earlier]) }
      }
    }

    @collect_by_sharing(plan, others, next, edit known, edit progress)
  }

  prove every held: List<Fact> {
    if steps_agree_with(held) and (old known).agrees(old progress, held, plan) {
      progress.covers(held, plan, rest, row)
    }
  } by {
    memo.is_covered_through(held, plan, rest, others, row, extended, progress.found.given, view)
  }
}

// Completes the row with each of its search's endings.
fn Engine.collect_by_endings(
  edit self,
  plan: Plan,
  search: Search,
  row: Row,
  edit known: Memo,
  edit progress: Progress,
) {
  proved require search.is_for(plan, row)
  claim progress.found.follows(old progress.found)
  claim if succeeds {
    has_collected(plan, search.rest, row, old known, old progress, known, progress)
  }

  view = progress.found.view
  @learn_endings(plan, search, view, edit known)
  completions = known.endings[search].map(ending => filled(ending, row))
  prove every held: List<Fact> {
    if known.is_right(held, plan, view) { search.rest.ends_in(held, plan, row, completions, view) }
  } by {
    memo.endings_fit(held, plan, search, row, known.endings[search], completions, view)
  }

  @add_effort(completions.size)
  progress.found.add_all(completions)
}

// Makes the search, unless its endings are known already.
fn Engine.learn_endings(edit self, plan: Plan, search: Search, view: View, edit known: Memo) {
  claim if succeeds { known.endings.has(search) }
  claim every held: List<Fact> {
    if succeeds and steps_agree_with(held) and (old known).is_right(held, plan, view) {
      known.is_right(held, plan, view)
    }
  }

  if known.endings.has(search) { return }

  var progress = Progress { found: collectors.of_each_look(view) }
  @collect_by_next_step(plan, search.rest, search.start, edit known, edit progress)
  spec given = progress.found.given
  endings = progress.found.into_rows()
  prove every row: Row {
    if view.has_alike(given, row) { view.has_alike(endings, row) }
  }

  prove every held: List<Fact> {
    if steps_agree_with(held) and (old known).is_right(held, plan, view) {
      known.is_right(held, plan, view)
        and search.rest.ends_in(held, plan, search.start, endings, view)
    }
  }

  known.keep_endings(search, endings)
}

// Joins the plan's first `count` optional groups. They share no variable that `row` lacks, so each
// is matched against `row` alone.
fn Engine.with_optionals(
  edit self,
  plan: Plan,
  count: Size,
  row: Row,
  view: View,
  edit known: Memo,
) -> List<Row> {
  // Whatever the optional groups find, the row is still there, with all its values.
  claim if succeeds {
    result.size >= 1 and every completed in result { extends(completed, row) }
  }

  // It gets the values of each group that matches.
  claim every held: List<Fact> {
    if succeeds and steps_agree_with(held) and (old known).is_right(held, plan, view) {
      known.is_right(held, plan, view) and memo.are_joins(held, plan, count, row, result, view)
    }
  }

  var joined: List<Row> = [row]
  for done in 0..count {
    invariant every held: List<Fact> {
      if steps_agree_with(held) and (old known).is_right(held, plan, view) {
        known.is_right(held, plan, view) and memo.are_joins(held, plan, done, row, joined, view)
      }
    }

    matches = @match_group(plan, done, row, view, edit known)
    spec before = joined
    joined = left_join(joined, matches)
    prove every held: List<Fact> {
      if steps_agree_with(held) and (old known).is_right(held, plan, view) {
        memo.are_joins(held, plan, done + 1, row, joined, view)
      }
    } by {
      memo.joins_one_more(held, plan, done, row, before, matches, joined, view)
    }
  }

  joined
}

fn Engine.match_group(
  edit self,
  plan: Plan,
  at: Size,
  row: Row,
  view: View,
  edit known: Memo,
) -> List<Row> {
  claim if succeeds { at < plan.optionals.size }
  claim every held: List<Fact> {
    if succeeds and steps_agree_with(held) and (old known).is_right(held, plan, view) {
      known.is_right(held, plan, view)
        and memo.are_matches(held, plan.optionals[at], row, result, view)
    }
  }

  group = plan.optionals[at]
  effort_before = @effort
  var progress = Progress { found: collectors.of_every_row(view) }
  @collect_either_way(group, all_of(group), row, edit known.groups[at], edit progress)
  matches = progress.found.into_rows()
  if matches.is_empty() { @work_of(group.steps[0]).rows_kept_unmatched += 1 }

  // Sharing a search wouldn't save the effort of its short groups, since those are split off.
  if not @sharing.is_long(@effort - effort_before) { @effort = effort_before }
  matches
}

// Counts the lookups, facts or endings that one row led to. The first is free, since it only
// carries the row on, and sharing only pays where a row fans out. Otherwise a chain of steps that
// each find one fact would count as a long search.
fn Engine.add_effort(edit self, count: Int) {
  if count > 1 { @effort += count - 1 }
}

fn Engine.work_of(edit self, step: Step) -> edit Work { @work.get_or_insert(step.goal.id, Work {}) }

fn Engine.run_step(edit self, step: Step, row: Row) -> List<Row> {
  var found = @read_index(step, row, step.access, step.fallbacks)

  // An item that's under several of the topics goes through the later steps only once.
  if step.goal.wants.any(want => want.choices() > 1) {
    found.sort_with(is_before)
    found.dedup()
  }

  @work_of(step).rows += found.size
  found
}

type Crowded {}

// The plan goes by averages, but one term may have most of the facts. So a search starts again by
// the next fallback, once the facts that don't fit have cost more than its lookups would.
fn Engine.read_index(
  edit self,
  step: Step,
  row: Row,
  way: Access,
  fallbacks: [Access],
) -> List<Row> {
  max_misses = fallbacks.first().map(next => next.cost_of_lookups(step.goal)) else F64.infinity()
  var found = List<Row>(), lookups = 0, facts_read = 0, is_crowded = false
  each_lookup(step.goal, way.parts(), row, [], leading => {
    lookups += 1
    @catalog.scan(way.order, leading, fact => {
      facts_read += 1
      if matched(step.goal, fact, row) is some(extended) { found.push(extended) }
      if F64(facts_read - found.size) > max_misses { fail Crowded {} }
    })
  }) catch Crowded(_) {
    is_crowded = true
  }

  @add_effort(max(lookups, facts_read))
  edit work = @work_of(step)
  work.lookups += lookups
  work.facts_read += facts_read
  if not is_crowded { return found }

  work.fallbacks.increment(fallbacks[0])
  @read_index(step, row, fallbacks[0], fallbacks[1..])
}

// Visits `leading` followed by each choice of terms for these parts.
fn each_lookup<E>(goal: Goal, parts: [Part], row: Row, leading: [Str], visit: fn([Str]) fails E) {
  [part, ..] = parts else return visit(leading)
  match goal.at(part) {
    :variable(variable) => {
      term = row[variable] else panic("a plan only looks up variables that have values")
      each_lookup(goal, parts[1..], row, leading + [term[..]], visit)
    }
    :one_of(terms) => for term in terms {
      each_lookup(goal, parts[1..], row, leading + [term[..]], visit)
    }
  }
}

// Returns the row with this fact's values, if the fact fits both the goal and the row.
fn matched(goal: Goal, fact: Fact, row: Row) -> Row? {
  claim every next: Row { (result == next) == fits(goal, fact, row, next) }

  var extended = copy row
  for part in Part.all {
    term = fact.at(part)
    match goal.at(part) {
      :one_of(terms) => if not terms.has(term) { return none }
      :variable(variable) if extended[variable] is none => extended[variable] = term
      :variable(variable) => if extended[variable] != term { return none }
    }
  }

  extended
}
