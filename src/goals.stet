// A query's patterns, with each `under` replaced by the topics that it stands for.
import ./facts { Part, Term }
import ./hierarchy { Hierarchy, Reached }
import ./query { Group, Pattern, Slot, Variable }
import ./store { Store }

pub type Want = variable(Variable) | one_of(Set<Term>)

// Each of a query's goals has its own `id`.
pub data Goal { id: Size, wants: [Want; 3], text: Text }
pub data Goals { required: List<Goal>, optionals: List<Goals> }
pub data Expansion { topics: List<Term>, reached: List<Reached> }

pub fn Goal.at(self, part: Part) -> read Want { @wants[Int(part)] }

pub fn Want.as_variable(self) -> Variable? {
  if self is :variable(variable) { variable } else { none }
}

pub fn Goal.variables(self) -> List<Variable> { @wants.filter_map(want => want.as_variable()) }

pub fn Goal.uses(self, variable: Variable) -> Bool {
  @wants.any(want => want.as_variable() == variable)
}

// Whether we can tell what terms to look for, once these variables have values.
pub fn Want.is_known(self, bound: Set<Variable>) -> Bool {
  match self {
    :variable(variable) => bound.has(variable)
    :one_of(_) => true
  }
}

// How many lookups it takes to find a known want in an index.
pub fn Want.choices(self) -> Size {
  match self {
    :variable(_) => 1
    :one_of(terms) => terms.size
  }
}

// Each pattern has its goal, in the same group.
pub spec fn Goals.are_for(self, group: Group) -> Bool {
  @required.size == group.patterns.size
    and (every at, goal in @required { goal.is_for(group.patterns[at]) })
    and @optionals.size == group.optionals.size
    and every at, inner in @optionals { inner.are_for(group.optionals[at]) }
}

spec fn Goal.is_for(self, pattern: Pattern) -> Bool {
  every at in 0..3 { @wants[at].is_for(pattern.slots[at]) }
}

// Expander.want's own claim says which topics an `under` stands for.
spec fn Want.is_for(self, slot: Slot) -> Bool {
  match slot {
    :variable(variable) => self == :variable(variable)
    :one_of(given) => self is :one_of(terms)
      and every term: Term { terms.has(term) == given.has(term) }
    :under(_) => self is :one_of(_)
  }
}

type Expander { hierarchy: Hierarchy, expansions: List<Expansion> = [], goal_count: Size = 0 }

// `broader` has the properties that lead from a topic to a broader one.
pub fn expand(edit catalog: Store, group: Group, broader: [Term]) -> (Goals, List<Expansion>) {
  // No pattern is lost, and no optional one becomes required.
  claim if succeeds { result.0.are_for(group) }

  // Links are read in one pass for each property, and never by following them.
  claim Store.scan.calls.size <= broader.size

  var links = Hierarchy()
  if group.uses_under() {
    for property in broader {
      catalog.scan(:pos, [property], fact => links.link(fact.subject, fact.value))
    }
  }

  expand_by(links, group)
}

fn expand_by(take links: Hierarchy, group: Group) -> (Goals, List<Expansion>) {
  // No loop in the links can hang the expansion of a query.
  claim terminates
  claim result.0.are_for(group)

  var expander = Expander { hierarchy: links }
  expanded = expander.goals(group)
  (expanded, expander.expansions)
}

fn Expander.goals(edit self, group: Group) -> Goals {
  claim result.are_for(group)

  required = group.patterns.map(pattern => {
    @goal_count += 1
    [subject, property, value] = pattern.slots
    wants = [@want(subject), @want(property), @want(value)]
    Goal { id: @goal_count, wants, text: pattern.text }
  })

  Goals { required, optionals: group.optionals.map(inner => @goals(inner)) }
}

fn Expander.want(edit self, slot: Slot) -> Want {
  claim result.is_for(slot)

  // A query looks for just the topics that were reached, and its explanation lists the same ones.
  claim if slot is :under(topics) {
    any Hierarchy.expand(_, asked) returned reached {
      asked == topics
        and @expansions.last() is some(told)
        and told.topics == topics
        and told.reached == reached
        and result is :one_of(terms)
        and every term: Term { terms.has(term) == reached.any(each => each.topic == term) }
    }
  }

  match slot {
    :variable(variable) => :variable(variable)
    :one_of(terms) => :one_of(Set.of(terms))
    :under(topics) => {
      reached = @hierarchy.expand(topics)
      terms = Set.of(reached.map(each => copy each.topic))
      @expansions.push(Expansion { topics, reached })
      :one_of(terms)
    }
  }
}
