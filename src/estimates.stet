// Estimates how many facts match a goal. A bad estimate can make a query slow, but never wrong.
import math
import ./access { possible_accesses }
import ./census { Census }
import ./facts { Order, Part, Term }
import ./goals { Goal, Want }
import ./sampling
import ./store { Store }

// A larger set of terms is sampled, so that planning stays quick.
const max_counted_lookups = 1024
const max_sampled_properties = 16

// What the indexes and the census say about one goal.
pub type Profile {
  pub readonly goal: Goal,
  counts: [F64; 8],           // The facts that match its terms at each set of parts (see bit).
  distinct: [F64; 3],         // The different terms at each part, in facts with its properties.
  facts_by_shape: List<F64>,  // The facts with its properties, per subject of each shape.

  // The rows that it makes of each row of a goal that it pairs with, by that goal's id.
  pub readonly paired_rows: Map<Size, F64>,
}

fn bit(part: Part) -> Int { 1 << Int(part) }

// Nothing is shared out where there's nothing to share.
fn ratio(part: F64, whole: F64) -> F64 {
  if whole == 0.0 { 0.0 } else { part / whole }
}

// `around` has the goals that could come before this one.
pub fn Profile.new(edit catalog: Store, goal: Goal, around: [Goal]) -> Profile {
  claim if succeeds { identical(result.goal, goal) }

  var counts = [0.0; 8]
  for way in possible_accesses(goal, Set()) {
    parts = way.parts()
    counts[parts.sum(bit)] = count(edit catalog, goal, way.order, parts, [], max_counted_lookups)
  }

  var facts_by_shape = List<F64>(), subjects = 0
  for properties, tally in catalog.census().shapes {
    var matching = 0
    for at, property in properties {
      if allows(goal.at(:property), property) { matching += tally.fact_counts[at] }
    }

    facts_by_shape.push(F64(matching) / F64(tally.subjects))
    if matching > 0 { subjects += tally.subjects }
  }

  (properties, values) = match goal.at(:property) {
    :variable(_) => (
      sampling.estimate_distinct(edit catalog, :pos, []),
      sampling.estimate_distinct(edit catalog, :osp, []),
    )
    :one_of(terms) => (
      F64(terms.size),
      sampled_sum(
        terms,
        max_sampled_properties,
        term => sampling.estimate_distinct(edit catalog, :pos, [term]),
      ),
    )
  }

  Profile {
    goal,
    counts,
    distinct: [F64(subjects), properties, values],
    facts_by_shape,
    paired_rows: paired_rows(edit catalog, goal, around, counts[bit(:property)]),
  }
}

// `?a author ?p` and `?b author ?p` pair the books of each author. An average over the authors
// won't do for that, since an author of many books is also in many rows.
fn paired_rows(edit catalog: Store, goal: Goal, around: [Goal], facts: F64) -> Map<Size, F64> {
  var rows = Map<Size, F64>()
  :one_of(terms) = goal.at(:property) else return rows
  for (shared, order) in [(Part.subject, Order.spo), (Part.value, Order.pos)] {
    variable = goal.at(shared).as_variable() else continue
    partners = around.filter(other => {
      other.id != goal.id
        and other.at(shared).as_variable() == variable
        and other.at(:property) is :one_of(others)
        and others.has_any(terms)
    })

    if partners.is_empty() { continue }
    pairs = sampled_sum(
      terms,
      max_sampled_properties,
      term => sampling.estimate_pairs(edit catalog, order, term),
    )
    for partner in partners { rows[partner.id] = ratio(pairs, facts) }
  }

  rows
}

fn allows(want: Want, term: Str) -> Bool {
  match want {
    :variable(_) => true
    :one_of(terms) => terms.has(term)
  }
}

// Counts the facts that begin with `leading` and then have the goal's terms at these parts.
fn count(
  edit catalog: Store,
  goal: Goal,
  order: Order,
  parts: [Part],
  leading: [Str],
  budget: Int,
) -> F64 {
  [part, ..] = parts else return F64(catalog.count(order, leading))
  :one_of(terms) = goal.at(part) else panic("only a goal's terms are counted")
  budget_each = max(budget / terms.size, 1)
  sampled_sum(terms, budget, term => {
    count(edit catalog, goal, order, parts[1..], leading + [term], budget_each)
  })
}

// This is exact if there are at most `budget` terms.
fn sampled_sum<E>(terms: Set<Term>, budget: Int, measure: fn(Str) -> F64 fails E) -> F64 {
  stride = terms.size.ceil_div(budget)
  var total = 0.0, at = 0
  for term in terms {
    if at % stride == 0 { total += measure(term) }
    at += 1
  }

  total * F64(terms.size) / F64(terms.size.ceil_div(stride))
}

// Estimates the facts that match at these parts, for one value of each variable among them.
pub fn Profile.facts_matching(self, parts: [Part]) -> F64 {
  var fixed = 0, choices = 1.0
  for part in parts {
    match @goal.at(part) {
      :one_of(_) => fixed += bit(part)
      :variable(_) => choices *= @distinct[Int(part)]
    }
  }

  ratio(@counts[fixed], choices)
}

// What a step does to each row: how many rows it makes of it, and the chance that it makes any.
pub data Yield { rows: F64, chance: F64 }

// The share of the rows so far in which one variable is a subject of each shape. This is how the
// planner knows that whatever has an ISBN has a publisher too, and that no lesson has either.
pub type Star { shares: List<F64> }

pub fn Star.new(census: Census) -> Star {
  star_weighted(census.shapes.map((_, tally) => F64(tally.subjects)))
}

fn star_weighted(weights: [F64]) -> Star {
  total = math.sum(weights)
  Star { shares: weights.map(weight => ratio(weight, total)) }
}

// Returns the star once its variable has been this goal's subject.
pub fn Star.joined(self, profile: Profile) -> Star {
  star_weighted(List.filled_by(@shares.size, at => @shares[at] * profile.facts_by_shape[at]))
}

// `star` is there if the goal's subject was also the subject of an earlier step.
pub fn Profile.yield(self, known: [Part], star: read Star?) -> Yield {
  some(earlier) = star else {
    rows = @facts_matching(known)
    return Yield { rows, chance: min(rows, 1.0) }
  }

  var facts_each = 0.0, has_property = 0.0
  for at, share in earlier.shares {
    facts_each += share * @facts_by_shape[at]
    if @facts_by_shape[at] > 0.0 { has_property += share }
  }

  // The shapes have allowed for the goal's properties. The rest of the goal narrows that further.
  with_properties = @counts[if @goal.at(:property) is :one_of(_) { bit(:property) } else { 0 }]
  with_the_rest = @facts_matching(known.filter(part => part != :subject))
  rows = facts_each * ratio(with_the_rest, with_properties)
  Yield { rows, chance: min(rows, has_property) }
}
