// The record of who gives what, as a tree of gifts.
//
// A fact that's in the catalog and has no gift here is given by the school alone. So the school's
// own facts take no more room or time, and a catalog from before there were donors needs no
// upgrade.
import ./facts { Fact, Order }
import ./gifts { Donor, Gift, school }
import ./pages { Damaged, Pages }
import ./tree { Action, Tree }

pub data Ledger { tree: Tree = Tree {} }

fn gift_of(key: [u8]) -> Gift {
  Gift.from_key(key) else fail Damaged { what: "the record of donors has a key that isn't a gift" }
}

fn Ledger.recorded_donors(self, edit pages: Pages, fact: Fact) -> List<Donor> {
  var found = List<Donor>()
  @tree.scan(edit pages, Order.spo.key(fact), key => found.push(gift_of(key).donor))
  found
}

fn Ledger.mentions(self, edit pages: Pages, fact: Fact) -> Bool {
  not @recorded_donors(edit pages, fact).is_empty()
}

// A large batch that's looked up in any other order would keep rereading pages.
fn in_key_order<T>(batch: [T], fact_of: fn(T) -> read Fact) -> List<read T> {
  var sorted = List<read T>()
  for item in batch { sorted.push(item) }
  sorted.sort_by(item => {
    fact = fact_of(item)
    (fact.subject[..], fact.property[..], fact.value[..])
  })

  sorted
}

// Wherever this module is given an `index`, it's the spo index.
fn is_held(index: Tree, edit pages: Pages, fact: Fact) -> Bool {
  index.count(edit pages, Order.spo.key(fact)) > 0
}

// Returns each fact that's mentioned here, with its donors in rising order.
pub fn Ledger.read_all(self, edit pages: Pages) -> Map<Fact, List<Donor>> {
  var recorded = Map<Fact, List<Donor>>()
  @tree.scan(edit pages, [], key => {
    Gift { fact, donor } = take gift_of(key)
    recorded.get_or_insert(fact, []).push(donor)
  })

  recorded
}

fn Ledger.change(edit self, edit pages: Pages, action: Action, batch: [Gift]) {
  @tree = @tree.changed(edit pages, action, gifts.sorted_keys(batch))
}

// Makes the school a donor of facts that are about to be added.
pub fn Ledger.add(edit self, edit pages: Pages, batch: [Fact]) {
  if @tree.root is none { return }

  var shared = List<Gift>()
  for fact in in_key_order(batch, each => each) {
    if @mentions(edit pages, fact) { shared.push(Gift { fact, donor: school }) }
  }

  @change(edit pages, :add, shared)
}

// Forgets every donor of facts that are about to be removed.
pub fn Ledger.remove(edit self, edit pages: Pages, batch: [Fact]) {
  if @tree.root is none { return }

  var recorded = List<Gift>()
  for fact in in_key_order(batch, each => each) {
    for donor in @recorded_donors(edit pages, fact) { recorded.push(Gift { fact, donor }) }
  }

  @change(edit pages, :remove, recorded)
}

// Records gifts whose facts are about to be added to the index.
pub fn Ledger.give(edit self, edit pages: Pages, index: Tree, batch: [Gift]) {
  // Once a fact has a gift here, the school's has to be written down too.
  var implied = List<Gift>()
  for gift in in_key_order(batch, each => each.fact) {
    if is_held(index, edit pages, gift.fact) and not @mentions(edit pages, gift.fact) {
      implied.push(Gift { fact: gift.fact, donor: school })
    }
  }

  @change(edit pages, :add, implied)
  @change(edit pages, :add, batch)
}

// Forgets these gifts. Returns those of their facts that nobody gives any more.
pub fn Ledger.take_back(edit self, edit pages: Pages, batch: [Gift]) -> List<Fact> {
  before = copy self
  @change(edit pages, :remove, batch)
  var unwanted = List<Fact>()
  for gift in in_key_order(batch, each => each.fact) {
    if @mentions(edit pages, gift.fact) { continue }

    // A fact that was never mentioned is the school's, and only the school can take it back.
    if gift.donor == school or before.mentions(edit pages, gift.fact) { unwanted.push(gift.fact) }
  }

  unwanted
}

// Reads every gift, and fails unless its fact is in the index.
pub fn Ledger.check(self, edit pages: Pages, index: Tree) {
  @tree.verify(pages)
  for fact, _ in @read_all(edit pages) {
    if not is_held(index, edit pages, fact) {
      fail Damaged { what: "the record of donors has a fact that the indexes don't" }
    }
  }
}
