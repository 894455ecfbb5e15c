// Estimates what the indexes don't count, from a few of their facts. The planner uses this.
import ./facts { Fact, Order }
import ./store { Store }

const max_samples = 64

// Picks evenly spaced facts from those that `Store.scan` would visit.
fn sample_of(edit catalog: Store, order: Order, leading: [Str]) -> List<Fact> {
  total = catalog.count(order, leading)
  start = catalog.position_of(order, leading)
  samples = min(total, max_samples)
  List.filled_by(
    samples,
    at => catalog.fact_at(order, start + (2 * at + 1) * total / (2 * samples)),
  )
}

// Estimates how many different terms come next after these. Each of the n facts that share a term
// counts for 1/n of it, so a sample of the facts gives a fair estimate.
pub fn estimate_distinct(edit catalog: Store, order: Order, leading: [Str]) -> F64 {
  require leading.size < 3

  (total, sample) = (catalog.count(order, leading), sample_of(edit catalog, order, leading))
  var distinct = 0.0
  for fact in sample {
    sharing = catalog.count(order, leading + [fact.at(order.parts()[leading.size])[..]])
    distinct += F64(total) / F64(sample.size * sharing)
  }

  distinct
}

// Estimates the pairs of a property's facts that have the same first two terms in this order. A
// fact also pairs with itself.
pub fn estimate_pairs(edit catalog: Store, order: Order, property: Str) -> F64 {
  (total, sample) = (catalog.count(:pos, [property]), sample_of(edit catalog, :pos, [property]))
  var pairs = 0.0
  for fact in sample {
    sharing = catalog.count(order, [fact.at(order.first)[..], fact.at(order.second)[..]])
    pairs += F64(total) * F64(sharing) / F64(sample.size)
  }

  pairs
}
