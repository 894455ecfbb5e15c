// Runs a plan. It goes depth first, so it never holds all the rows of a join at once.
import ./access { Access }
import ./facts { Fact, Part, Term }
import ./goals { Goal }
import ./meaning { fits, is_match, joins_optionals, meets_goal, meets_steps }
import ./plan { Plan, Step }
import ./query { Query }
import ./ranges { is_within }
import ./rows { Collector, Row, View, extends, is_before, is_selection, left_join }
import ./store { Store }

// What one step has done. An optional group's unmatched rows are counted on its first step.
pub data Work {
  lookups: Int = 0,
  facts_read: Int = 0,
  rows: Int = 0,
  rows_kept_unmatched: Int = 0,
  fallbacks: Map<Access, Int> = Map(),  // How many rows each was used for.
}

// `work` is keyed by a goal's id, and has no entry for a step that no row reached.
pub type Engine { catalog: Store, pub readonly work: Map<Size, Work> = Map() }

pub fn Engine.new(take catalog: Store) -> Engine { Engine { catalog } }

// Each step so far has found just the rows that these facts give. That's only tested, so the claims
// below have it as a condition.
pub spec fn steps_agree_with(held: [Fact]) -> Bool {
  every Engine.run_step(_, step, row) returned found {
    every next: Row { found.has(next) == meets_goal(held, step.goal, row, next) }
  }
}

// Returns the selected cells of each match that's within the query's ranges, in rising order.
pub fn Engine.answer(edit self, query: Query, plan: Plan) -> List<Row> {
  // No row is given twice, however many ways lead to it.
  claim if succeeds {
    every later in 0..result.size {
      every at in 0..later { result[at] != result[later] }
    }
  }

  // Every match within the ranges is there, and nothing else is.
  claim every held: List<Fact> {
    if succeeds and steps_agree_with(held) {
      (every whole: Row {
        if is_match(held, plan, 0, blank_row(query), whole) and is_within(whole, query.ranges) {
          any cells in result { is_selection(cells, whole, query.selected) }
        }
      })
        and every cells in result {
          any whole: Row {
            is_match(held, plan, 0, blank_row(query), whole)
              and is_within(whole, query.ranges)
              and is_selection(cells, whole, query.selected)
          }
        }
    }
  }

  // Whatever meets the required patterns is there, whether or not it has the optional fields.
  // Only a value that it does have can put it outside a range.
  claim every held: List<Fact> {
    every met: Row {
      if succeeds
          and steps_agree_with(held)
          and meets_steps(held, plan.steps, 0, blank_row(query), met) {
        any whole: Row {
          extends(whole, met)
            and is_match(held, plan, 0, blank_row(query), whole)
            and if is_within(whole, query.ranges) {
              any cells in result { is_selection(cells, whole, query.selected) }
            }
        }
      }
    }
  }

  // Ranges only judge finished matches. Inside an optional group, one would blank a field that's
  // out of range, and so make a new row.
  var found = Collector(View { columns: query.selected, ranges: query.ranges })
  @collect_matches(plan, 0, blank_row(query), edit found)
  found.sorted()
}

fn blank_row(query: Query) -> Row { List<Term?>.filled(query.variables.size, none) }

// Collects each way to complete a row that has been through the first `done` steps.
fn Engine.collect_matches(edit self, plan: Plan, done: Size, row: Row, edit found: Collector) {
  claim found.view == old found.view
  claim every whole in old found.given { found.given.has(whole) }
  claim every held: List<Fact> {
    if succeeds and steps_agree_with(held) {
      every whole: Row {
        found.given.has(whole)
          == ((old found.given).has(whole) or is_match(held, plan, done, row, whole))
      }
    }
  }

  claim every held: List<Fact> {
    every met: Row {
      if succeeds and steps_agree_with(held) and meets_steps(held, plan.steps, done, row, met) {
        any whole in found.given { extends(whole, met) }
      }
    }
  }

  if plan.steps.get(done) is some(step) {
    extended = @run_step(step, row)
    for at, next in extended {
      // No earlier match is lost.
      invariant every whole in old found.given { found.given.has(whole) }
      invariant every held: List<Fact> {
        if steps_agree_with(held) {
          every whole: Row {
            found.given.has(whole)
              == ((old found.given).has(whole) or any earlier in 0..at {
                is_match(held, plan, done + 1, extended[earlier], whole)
              })
          }
        }
      }

      invariant every held: List<Fact> {
        every met: Row {
          every earlier in 0..at {
            if steps_agree_with(held)
                and meets_steps(held, plan.steps, done + 1, extended[earlier], met) {
              any whole in found.given { extends(whole, met) }
            }
          }
        }
      }

      @collect_matches(plan, done + 1, next, edit found)
    }
  } else {
    completions = @with_optionals(plan.optionals, row)
    for at, completed in completions {
      invariant found.given == old found.given + completions[..at]

      found.add(completed)
    }
  }
}

// Optional groups share no variable that `row` lacks, so each is matched against `row` alone.
fn Engine.with_optionals(edit self, optionals: [Plan], row: Row) -> List<Row> {
  // Whatever the optional groups find, the row is still there, with all its values.
  claim if succeeds {
    result.size >= 1 and every completed in result { extends(completed, row) }
  }

  // It gets the values of each group that matches.
  claim every held: List<Fact> {
    if succeeds and steps_agree_with(held) {
      every whole: Row {
        result.has(whole) == joins_optionals(held, optionals, optionals.size, row, whole)
      }
    }
  }

  var joined: List<Row> = [row]
  for done, optional in optionals {
    invariant every held: List<Fact> {
      if steps_agree_with(held) {
        every whole: Row {
          joined.has(whole) == joins_optionals(held, optionals, done, row, whole)
        }
      }
    }

    var matches = Collector(none)
    @collect_matches(optional, 0, row, edit matches)
    if matches.whole.is_empty() { @work_of(optional.steps[0]).rows_kept_unmatched += 1 }
    spec before = joined
    joined = left_join(joined, matches.whole)
    prove every held: List<Fact> {
      if steps_agree_with(held) {
        every whole: Row {
          joined.has(whole) == joins_optionals(held, optionals, done + 1, row, whole)
        }
      }
    } by {
      meaning.joins_one_more(held, optionals, done, row, before, matches.whole)
    }
  }

  joined
}

fn Engine.work_of(edit self, step: Step) -> edit Work { @work.get_or_insert(step.goal.id, Work {}) }

fn Engine.run_step(edit self, step: Step, row: Row) -> List<Row> {
  var found = @search(step, row, step.access, step.fallbacks)

  // An item that's under several of the topics goes through the later steps only once.
  if step.goal.wants.any(want => want.choices() > 1) {
    found.sort_with(is_before)
    found.dedup()
  }

  @work_of(step).rows += found.size
  found
}

type Crowded {}

// The plan goes by averages, but one term may have most of the facts. So a search starts again by
// the next fallback, once the facts that don't fit have cost more than its lookups would.
fn Engine.search(edit self, step: Step, row: Row, way: Access, fallbacks: [Access]) -> List<Row> {
  max_misses = fallbacks.first().map(next => next.cost_of_lookups(step.goal)) else F64.infinity()
  var found = List<Row>(), lookups = 0, facts_read = 0, is_crowded = false
  each_lookup(step.goal, way.parts(), row, [], leading => {
    lookups += 1
    @catalog.scan(way.order, leading, fact => {
      facts_read += 1
      if matched(step.goal, fact, row) is some(extended) { found.push(extended) }
      if F64(facts_read - found.size) > max_misses { fail Crowded {} }
    })
  }) catch Crowded(_) {
    is_crowded = true
  }

  edit work = @work_of(step)
  work.lookups += lookups
  work.facts_read += facts_read
  if not is_crowded { return found }

  work.fallbacks.increment(fallbacks[0])
  @search(step, row, fallbacks[0], fallbacks[1..])
}

// Visits `leading` followed by each choice of terms for these parts.
fn each_lookup<E>(goal: Goal, parts: [Part], row: Row, leading: [Str], visit: fn([Str]) fails E) {
  [part, ..] = parts else return visit(leading)
  match goal.at(part) {
    :variable(variable) => {
      term = row[variable] else panic("a plan only looks up variables that have values")
      each_lookup(goal, parts[1..], row, leading + [term[..]], visit)
    }
    :one_of(terms) => for term in terms {
      each_lookup(goal, parts[1..], row, leading + [term[..]], visit)
    }
  }
}

// Returns the row with this fact's values, if the fact fits both the goal and the row.
fn matched(goal: Goal, fact: Fact, row: Row) -> Row? {
  claim every next: Row { (result == next) == fits(goal, fact, row, next) }

  var extended = copy row
  for part in Part.all {
    term = fact.at(part)
    match goal.at(part) {
      :one_of(terms) => if not terms.has(term) { return none }
      :variable(variable) if extended[variable] is none => extended[variable] = term
      :variable(variable) => if extended[variable] != term { return none }
    }
  }

  extended
}
