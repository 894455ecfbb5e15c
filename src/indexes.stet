// An index is a tree whose keys are facts, with their parts in one order.
import ./census { Outline }
import ./contents { Contents }
import ./facts { Fact, Order }
import ./pages { Damaged, Pages }
import ./tree { Action, Tree }

// The tree is sound, and each of its keys is some fact's.
pub spec fn is_index(disk: Contents, index: Tree, order: Order) -> Bool {
  index.is_sound(disk) and every key in index.keys_on(disk) {
    any fact: Fact { key == order.key_for(fact) }
  }
}

pub fn fact_of(order: Order, key: [u8]) -> Fact {
  order.fact(key) else fail Damaged { what: "the {order.name} index has a key that isn't a fact" }
}

// Visits the outline of each subject that has keys with this prefix in an spo index.
pub fn each_outline(index: Tree, edit pages: Pages, prefix: [u8], visit: fn(Outline)) {
  var subject: Text? = none, outline = Outline {}
  index.scan(edit pages, prefix, key => {
    fact = fact_of(:spo, key)
    if subject != fact.subject {
      if subject is not none { visit(replace(edit outline, Outline {})) }
      subject = fact.subject
    }

    outline.add_fact(fact.property)
  })

  if subject is not none { visit(outline) }
}

pub fn changed_index(
  index: Tree,
  edit pages: Pages,
  order: Order,
  action: Action,
  batch: [Fact],
) -> Tree {
  claim every disk: Contents {
    if succeeds and disk.fits_every_page() and is_index(disk, index, order) {
      is_index(disk, result, order) and every fact: Fact {
        result.keys_on(disk).has(order.key_for(fact))
          == if batch.has(fact) {
            action is :add
          } else {
            index.keys_on(disk).has(order.key_for(fact))
          }
      }
    }
  }

  keys = order.sorted_keys(batch)
  prove every fact: Fact { keys.has(order.key_for(fact)) == batch.has(fact) } by {
    prove every given in batch {
      if order.key_for(given) == order.key_for(fact) { given == fact }
    } by {
      facts.keys_differ(order, given, fact)
    }
  }

  index.changed(edit pages, action, keys)
}
