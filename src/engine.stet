// Runs a plan. It goes depth first, so it never holds all the rows of a join at once.
import ./facts { Fact, Part, Term }
import ./goals { Goal }
import ./plan { Plan, Step }
import ./query { Query }
import ./rows { Row, extends, is_before, left_join }
import ./store { Store }

// What one step has done. An optional group's unmatched rows are counted on its first step.
pub data Work { lookups: Int = 0, facts_read: Int = 0, rows: Int = 0, rows_kept_unmatched: Int = 0 }

// `work` is keyed by a goal's id, and has no entry for a step that no row reached.
pub type Engine { catalog: Store, pub readonly work: Map<Size, Work> = Map() }

pub fn Engine.new(take catalog: Store) -> Engine { Engine { catalog } }

// Returns the selected cells of each match, in rising order.
pub fn Engine.answer(edit self, query: Query, plan: Plan) -> List<Row> {
  // No row is given twice, however many ways lead to it.
  claim if succeeds {
    every later in 0..result.size {
      every at in 0..later { result[at] != result[later] }
    }
  }

  var found = Set<Row>()
  blank = List<Term?>.filled(query.variables.size, none)
  @each_match(
    plan,
    0,
    blank,
    row => _ = found.add(query.selected.map(variable => copy row[variable])),
  )
  var distinct = found.keys()
  distinct.sort_with(is_before)
  distinct
}

// Visits each way to complete a row that has been through the first `done` steps.
fn Engine.each_match(edit self, plan: Plan, done: Size, row: Row, visit: fn(Row)) {
  if plan.steps.get(done) is some(step) {
    for extended in @run_step(step, row) { @each_match(plan, done + 1, extended, visit) }
  } else {
    for completed in @with_optionals(plan.optionals, row) { visit(completed) }
  }
}

// Optional groups share no variable that `row` lacks, so each is matched against `row` alone.
fn Engine.with_optionals(edit self, optionals: [Plan], row: Row) -> List<Row> {
  // Whatever the optional groups find, the row is still there, with all its values.
  claim if succeeds {
    result.size >= 1 and every completed in result { extends(completed, row) }
  }

  var joined: List<Row> = [row]
  for optional in optionals {
    var matches = List<Row>()
    @each_match(optional, 0, row, found => matches.push(found))
    if matches.is_empty() { @work_of(optional.steps[0]).rows_kept_unmatched += 1 }
    joined = left_join(joined, matches)
  }

  joined
}

fn Engine.work_of(edit self, step: Step) -> edit Work { @work.get_or_insert(step.goal.id, Work {}) }

fn Engine.run_step(edit self, step: Step, row: Row) -> List<Row> {
  var found = List<Row>(), lookups = 0, facts_read = 0
  each_lookup(step.goal, step.access.parts(), row, [], leading => {
    lookups += 1
    @catalog.scan(step.access.order, leading, fact => {
      facts_read += 1
      if matched(step.goal, fact, row) is some(extended) { found.push(extended) }
    })
  })

  // An item that's under several of the topics goes through the later steps only once.
  if step.goal.wants.any(want => want.choices() > 1) {
    found.sort_with(is_before)
    found.dedup()
  }

  edit work = @work_of(step)
  work.lookups += lookups
  work.facts_read += facts_read
  work.rows += found.size
  found
}

// Visits `leading` followed by each choice of terms for these parts.
fn each_lookup<E>(goal: Goal, parts: [Part], row: Row, leading: [Str], visit: fn([Str]) fails E) {
  [part, ..] = parts else return visit(leading)
  match goal.at(part) {
    :variable(variable) => {
      term = row[variable] else panic("a plan only looks up variables that have values")
      each_lookup(goal, parts[1..], row, leading + [term[..]], visit)
    }
    :one_of(terms) => for term in terms {
      each_lookup(goal, parts[1..], row, leading + [term[..]], visit)
    }
  }
}

// Returns the row with this fact's values, if the fact fits both the goal and the row.
fn matched(goal: Goal, fact: Fact, row: Row) -> Row? {
  var extended = copy row
  for part in Part.all {
    term = fact.at(part)
    match goal.at(part) {
      :one_of(terms) => if not terms.has(term) { return none }
      :variable(variable) if extended[variable] is none => extended[variable] = term
      :variable(variable) => if extended[variable] != term { return none }
    }
  }

  extended
}
