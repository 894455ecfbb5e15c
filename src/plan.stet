// Chooses the order of a query's patterns, and an index for each.
import ./access { Access, lookup_cost, possible_accesses }
import ./estimates { Profile, Star, Yield }
import ./facts { Part }
import ./goals { Goal, Goals }
import ./memo { Sharing, all_of, short_search }
import ./query { Variable }
import ./store { Store }

pub data Step { goal: Goal, access: Access, fallbacks: List<Access>, yield: Yield }

// The optional groups come after all the steps, so they never decide whether a row is kept.
pub data Plan { steps: List<Step>, optionals: List<Plan> }

// What the steps so far tell us about a row.
data Knowledge {
  sharing: Sharing,
  rows: F64 = 1.0,  // How many we expect so far.
  goals: List<Goal> = [],
  bound: Set<Variable> = Set(),
  stars: Map<Variable, Star> = Map(),
}

// The plan has the same goals in the same groups, in any order.
pub spec fn Plan.is_for(self, goals: Goals) -> Bool {
  has_steps_for(@steps, goals.required)
    and (every optional in @optionals {
      any inner in goals.optionals { optional.is_for(inner) }
    })
    and (every inner in goals.optionals {
      any optional in @optionals { optional.is_for(inner) }
    })
}

spec fn has_steps_for(steps: [Step], required: [Goal]) -> Bool {
  is_permutation(steps.map(step => step.goal), required)
}

// `sharing` is what the engine will run the plan with (see memo.stet).
pub fn choose(edit catalog: Store, goals: Goals, sharing: Sharing = :off) -> Plan {
  choose_after(edit catalog, goals, Knowledge { sharing })
}

// Each step is the goal with the least burden. A tie goes to the earlier one.
fn choose_after(edit catalog: Store, goals: Goals, outer: Knowledge) -> Plan {
  // Whatever the estimates say, no pattern is lost, and no optional one becomes required.
  claim if succeeds { result.is_for(goals) }

  var known = copy outer, steps = List<Step>()
  around = outer.goals + goals.required
  var waiting = goals.required.map(goal => Profile(edit catalog, goal, around))
  while waiting.find_min_by(profile => known.burden(profile, waiting)) is some(best) {
    invariant is_permutation(
      steps.map(step => step.goal) + waiting.map(profile => profile.goal),
      goals.required,
    )

    yield = known.yield(waiting[best], waiting)
    next = waiting.remove(best)
    way = known.cheapest_access(next)
    steps.push(Step {
      goal: next.goal,
      access: way,
      fallbacks: way.fallbacks(next.goal, known.bound),
      yield,
    })

    known.learn(catalog, next)
    known.rows *= yield.rows
  }

  var optionals = List<Plan>()
  for done, inner in goals.optionals {
    // Each group so far has its own plan.
    invariant optionals.size == done
      and every at in 0..done { optionals[at].is_for(goals.optionals[at]) }

    optionals.push(choose_after(edit catalog, inner, known))
  }

  optionals.sort_by(optional => optional.rows_as_optional())
  if known.sharing is not :off {
    // Groups are split off a search from the end, so the first that can be goes last.
    optionals.sort_by(
      group => (not group.makes_many_rows(), -steps_needed(group, steps, outer.bound))
    )
  }

  Plan { steps, optionals }
}

// How many of the steps it takes to fill in all that they share with this group.
fn steps_needed(group: Plan, steps: [Step], outer: Set<Variable>) -> Int {
  var bound = copy outer, needed = 0
  for at, step in steps {
    for variable in step.goal.variables() {
      if bound.add(variable) and all_of(group).uses(group, variable) { needed = at + 1 }
    }
  }

  needed
}

// A goal is judged by the rows that it should leave. But one that shares no variable with the steps
// before it repeats the same search for every row, so each lookup after the first counts as a row.
fn Knowledge.burden(self, profile: Profile, waiting: [Profile]) -> F64 {
  rows = @yield(profile, waiting).rows
  if @bound.is_empty() or @bound.has_any(Set.of(profile.goal.variables())) { return rows }
  rows + cost(profile, @cheapest_access(profile)) / lookup_cost - 1.0
}

fn Knowledge.yield(self, profile: Profile, waiting: [Profile]) -> Yield {
  parts = Part.all.filter(part => profile.goal.at(part).is_known(@bound))
  expected = match profile.goal.at(:subject) {
    :variable(subject) => profile.yield(parts, @stars.get(subject))
    :one_of(_) => profile.yield(parts, none)
  }

  // A goal with no new variable keeps a row or drops it, however many of its facts match.
  if parts.size == Part.all.size { return Yield { ..expected, rows: expected.chance } }

  var rows = expected.rows
  for earlier in @goals {
    paired = profile.paired_rows.get(earlier.id) else continue
    rows = max(rows, min(paired, @most_paired_rows(profile, waiting)))
  }

  Yield { ..expected, rows }
}

// If the waiting goals need just one of a row's values, all the rows that have it can share a
// search. Each of the property's facts then makes about one row, however many it pairs with.
fn Knowledge.most_paired_rows(self, profile: Profile, waiting: [Profile]) -> F64 {
  if @sharing is :off { return F64.infinity() }

  needed = @bound.count(variable => waiting.any(other => other.goal.uses(variable)))
  if needed == 1 { profile.facts_matching([:property]) / max(@rows, 1.0) } else { F64.infinity() }
}

// Looking up more parts isn't always better. It's quicker to read a known book's three topics than
// to ask whether it has each of a thousand.
fn Knowledge.cheapest_access(self, profile: Profile) -> Access {
  accesses = possible_accesses(profile.goal, @bound)
  accesses.min_by(way => cost(profile, way)) else panic("a full scan is always possible")
}

fn cost(profile: Profile, way: Access) -> F64 {
  way.cost_of_lookups(profile.goal) + profile.facts_matching(way.parts())
}

fn Knowledge.learn(edit self, catalog: Store, profile: Profile) {
  @goals.push(profile.goal)
  @bound.extend(profile.goal.variables())
  if profile.goal.at(:subject) is :variable(subject) {
    edit star = @stars.get_or_insert_by(subject, () => Star(catalog.census()))
    star = star.joined(profile)
  }
}

// The rows that we expect an optional group to make of one row. A row with no match counts as one.
pub fn Plan.rows_as_optional(self) -> F64 {
  var rows = 1.0, chance = 1.0
  for step in @steps {
    rows *= step.yield.rows
    chance *= step.yield.chance
  }

  for optional in @optionals { rows *= optional.rows_as_optional() }
  rows + (1.0 - chance)
}

pub fn Plan.makes_many_rows(self) -> Bool { @rows_as_optional() > F64(short_search) }
