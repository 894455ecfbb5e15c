// The record of who gives what, as a tree of gifts.
//
// A fact that's in the catalog and has no gift here is given by the school alone. So the school's
// own facts take no more room or time, and a catalog from before there were donors needs no
// upgrade.
import ./contents { Contents }
import ./facts { Fact, Order }
import ./gifts { Donor, Gift, school }
import ./pages { Damaged, Pages }
import ./tree { Action, Tree }

pub data Ledger { tree: Tree = Tree {} }

pub spec fn Ledger.records(self, disk: Contents, gift: Gift) -> Bool {
  @tree.keys_on(disk).has(gift.key_for())
}

pub spec fn Ledger.has_donor(self, disk: Contents, fact: Fact) -> Bool {
  any donor: Donor { @records(disk, Gift { fact, donor }) }
}

// The school gives this fact, though that isn't written down.
pub spec fn Ledger.implies(self, disk: Contents, index: Tree, gift: Gift) -> Bool {
  gift.donor == school
    and index.keys_on(disk).has(Order.spo.key_for(gift.fact))
    and not @has_donor(disk, gift.fact)
}

// Whether each search so far has found just what its tree holds. That's only tested.
pub spec fn searches_are_right(disk: Contents) -> Bool {
  (every Ledger.recorded_donors(ledger, _, fact) returned found {
    every donor: Donor {
      found.has(donor) == ledger.records(disk, Gift { fact, donor })
    }
  })
    and every is_held(index, _, fact) returned found {
      found == index.keys_on(disk).has(Order.spo.key_for(fact))
    }
}

spec fn can_rely_on(disk: Contents, ledger: Ledger) -> Bool {
  disk.fits_every_page() and searches_are_right(disk) and ledger.tree.is_sound(disk)
}

fn gift_of(key: [u8]) -> Gift {
  Gift.from_key(key) else fail Damaged { what: "the record of donors has a key that isn't a gift" }
}

fn Ledger.recorded_donors(self, edit pages: Pages, fact: Fact) -> List<Donor> {
  var found = List<Donor>()
  @tree.scan(edit pages, Order.spo.key(fact), key => found.push(gift_of(key).donor))
  found
}

fn Ledger.mentions(self, edit pages: Pages, fact: Fact) -> Bool {
  claim every disk: Contents {
    if succeeds and searches_are_right(disk) { result == @has_donor(disk, fact) }
  }

  not @recorded_donors(edit pages, fact).is_empty()
}

// A large batch that's looked up in any other order would keep rereading pages.
fn in_key_order<T>(batch: [T], fact_of: fn(T) -> read Fact) -> List<read T> {
  claim is_permutation(result, batch)

  var sorted = List<read T>()
  for item in batch { sorted.push(item) }
  sorted.sort_by(item => {
    fact = fact_of(item)
    (fact.subject[..], fact.property[..], fact.value[..])
  })

  sorted
}

// Wherever this module is given an `index`, it's the spo index.
fn is_held(index: Tree, edit pages: Pages, fact: Fact) -> Bool {
  index.count(edit pages, Order.spo.key(fact)) > 0
}

// Returns each fact that's mentioned here, with its donors in rising order.
pub fn Ledger.read_all(self, edit pages: Pages) -> Map<Fact, List<Donor>> {
  var recorded = Map<Fact, List<Donor>>()
  @tree.scan(edit pages, [], key => {
    Gift { fact, donor } = take gift_of(key)
    recorded.get_or_insert(fact, []).push(donor)
  })

  recorded
}

fn Ledger.change(edit self, edit pages: Pages, action: Action, batch: [Gift]) {
  claim every disk: Contents {
    if succeeds and disk.fits_every_page() and (old @tree).is_sound(disk) {
      @tree.is_sound(disk) and every gift: Gift {
        @records(disk, gift)
          == if batch.has(gift) { action is :add } else { (old self).records(disk, gift) }
      }
    }
  }

  keys = gifts.sorted_keys(batch)
  prove every gift: Gift { keys.has(gift.key_for()) == batch.has(gift) } by {
    prove every given in batch {
      if given.key_for() == gift.key_for() { given == gift }
    } by {
      gifts.keys_differ(given, gift)
    }
  }

  @tree = @tree.changed(edit pages, action, keys)
}

// Makes the school a donor of facts that are about to be added.
pub fn Ledger.add(edit self, edit pages: Pages, batch: [Fact]) {
  claim every disk: Contents {
    if succeeds and can_rely_on(disk, old self) {
      @tree.is_sound(disk) and every gift: Gift {
        @records(disk, gift)
          == ((old self).records(disk, gift)
            or (gift.donor == school
              and batch.has(gift.fact)
              and (old self).has_donor(disk, gift.fact)))
      }
    }
  }

  if @tree.root is none { return }

  var shared = List<Gift>()
  sorted = in_key_order(batch, each => each)
  for done, fact in sorted {
    invariant every disk: Contents {
      if searches_are_right(disk) {
        every gift: Gift {
          shared.has(gift)
            == (gift.donor == school
              and sorted[..done].has(gift.fact)
              and @has_donor(disk, gift.fact))
        }
      }
    }

    if @mentions(edit pages, fact) { shared.push(Gift { fact, donor: school }) }
  }

  @change(edit pages, :add, shared)
}

// Forgets every donor of facts that are about to be removed.
pub fn Ledger.remove(edit self, edit pages: Pages, batch: [Fact]) {
  claim every disk: Contents {
    if succeeds and can_rely_on(disk, old self) {
      @tree.is_sound(disk) and every gift: Gift {
        @records(disk, gift) == ((old self).records(disk, gift) and not batch.has(gift.fact))
      }
    }
  }

  if @tree.root is none { return }

  var recorded = List<Gift>()
  sorted = in_key_order(batch, each => each)
  for done, fact in sorted {
    invariant every disk: Contents {
      if searches_are_right(disk) {
        every gift: Gift {
          recorded.has(gift) == (sorted[..done].has(gift.fact) and @records(disk, gift))
        }
      }
    }

    recorded.append(@recorded_donors(edit pages, fact).map(donor => Gift { fact, donor }))
  }

  @change(edit pages, :remove, recorded)
}

// Records gifts whose facts are about to be added to the index.
pub fn Ledger.give(edit self, edit pages: Pages, index: Tree, batch: [Gift]) {
  claim every disk: Contents {
    if succeeds and can_rely_on(disk, old self) {
      @tree.is_sound(disk) and every gift: Gift {
        @records(disk, gift)
          == ((old self).records(disk, gift)
            or batch.has(gift)
            or ((old self).implies(disk, index, gift)
              and any given in batch { given.fact == gift.fact }))
      }
    }
  }

  // Once a fact has a gift here, the school's has to be written down too.
  var implied = List<Gift>()
  sorted = in_key_order(batch, each => each.fact)
  for done, gift in sorted {
    invariant every disk: Contents {
      if searches_are_right(disk) {
        every other: Gift {
          implied.has(other)
            == (@implies(disk, index, other)
              and any given in sorted[..done] { given.fact == other.fact })
        }
      }
    }

    if is_held(index, edit pages, gift.fact) and not @mentions(edit pages, gift.fact) {
      implied.push(Gift { fact: gift.fact, donor: school })
    }
  }

  @change(edit pages, :add, implied)
  @change(edit pages, :add, batch)
}

// Forgets these gifts. Returns those of their facts that nobody gives any more.
pub fn Ledger.take_back(edit self, edit pages: Pages, batch: [Gift]) -> List<Fact> {
  claim every disk: Contents {
    if succeeds and can_rely_on(disk, old self) {
      @tree.is_sound(disk)
        and (every gift: Gift {
          @records(disk, gift) == ((old self).records(disk, gift) and not batch.has(gift))
        })
        and every fact: Fact {
          result.has(fact)
            == (not @has_donor(disk, fact) and any gift in batch {
              gift.fact == fact and (gift.donor == school or (old self).has_donor(disk, fact))
            })
        }
    }
  }

  before = copy self
  @change(edit pages, :remove, batch)
  var unwanted = List<Fact>()
  sorted = in_key_order(batch, each => each.fact)
  for done, gift in sorted {
    invariant every disk: Contents {
      if searches_are_right(disk) {
        every fact: Fact {
          unwanted.has(fact)
            == (not @has_donor(disk, fact) and any taken in sorted[..done] {
              taken.fact == fact and (taken.donor == school or before.has_donor(disk, fact))
            })
        }
      }
    }

    if @mentions(edit pages, gift.fact) { continue }

    // A fact that was never mentioned is the school's, and only the school can take it back.
    if gift.donor == school or before.mentions(edit pages, gift.fact) { unwanted.push(gift.fact) }
  }

  unwanted
}

// Reads every gift, and fails unless its fact is in the index.
pub fn Ledger.check(self, edit pages: Pages, index: Tree) {
  @tree.verify(pages)
  for fact, _ in @read_all(edit pages) {
    if not is_held(index, edit pages, fact) {
      fail Damaged { what: "the record of donors has a fact that the indexes don't" }
    }
  }
}
