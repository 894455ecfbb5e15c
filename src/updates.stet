// Makes a change to the indexes, the census and the ledger. That adds pages and edits a head in
// memory, and it's up to the store to save them.
import ./changes { Change, Counts }
import ./contents { Contents }
import ./facts { Fact, Order }
import ./gifts { Donor, Gift }
import ./heads { Head }
import ./indexes { changed_index, each_outline }
import ./ledger
import ./pages { Pages }
import ./tree { Action }

// What the claims about donors assume: pages read back, and searches find just what's in them.
pub spec fn reads_are_right(disk: Contents) -> Bool {
  disk.fits_every_page()
    and ledger.searches_are_right(disk)
    and every facts_from(head, _, donor) returned found {
      every fact: Fact { found.has(fact) == head.gives(disk, Gift { fact, donor }) }
    }
}

pub fn apply(edit head: Head, edit pages: Pages, wanted: Change) -> Counts {
  claim every disk: Contents {
    if succeeds and disk.fits_every_page() and (old head).indexes_agree(disk) {
      head.has_indexed(old head, disk, wanted)
    }
  }

  claim every disk: Contents {
    if succeeds and reads_are_right(disk) and (old head).is_whole(disk) {
      head.has_made(old head, disk, wanted)
    }
  }

  match wanted {
    :add(batch) => Counts { gained: add(edit head, edit pages, batch) }
    :remove(batch) => Counts { lost: remove(edit head, edit pages, batch) }
    :give(batch) => Counts { gained: give(edit head, edit pages, batch) }
    :take_back(batch) => Counts { lost: take_back(edit head, edit pages, batch) }
    :withdraw(donor) => {
      given = gifts_outside(head, edit pages, donor, [])
      Counts { lost: take_back(edit head, edit pages, given) }
    }
    :replace(donor, edition) => {
      lost = take_back(edit head, edit pages, gifts_outside(head, edit pages, donor, edition))
      Counts { lost, gained: give(edit head, edit pages, gifts.given_by(donor, edition)) }
    }
  }
}

fn add(edit head: Head, edit pages: Pages, batch: [Fact]) -> Int {
  claim every disk: Contents {
    if succeeds and reads_are_right(disk) and (old head).is_whole(disk) {
      head.has_made(old head, disk, :add(batch))
    }
  }

  head.ledger.add(edit pages, batch)
  change_facts(edit head, edit pages, :add, batch)
}

fn remove(edit head: Head, edit pages: Pages, batch: [Fact]) -> Int {
  claim every disk: Contents {
    if succeeds and reads_are_right(disk) and (old head).is_whole(disk) {
      head.has_made(old head, disk, :remove(batch))
    }
  }

  head.ledger.remove(edit pages, batch)
  change_facts(edit head, edit pages, :remove, batch)
}

fn give(edit head: Head, edit pages: Pages, batch: [Gift]) -> Int {
  claim every disk: Contents {
    if succeeds and reads_are_right(disk) and (old head).is_whole(disk) {
      head.has_made(old head, disk, :give(batch))
    }
  }

  head.ledger.give(edit pages, head.indexes[Int(Order.spo)], batch)
  change_facts(edit head, edit pages, :add, gifts.facts_of(batch))
}

fn take_back(edit head: Head, edit pages: Pages, batch: [Gift]) -> Int {
  claim every disk: Contents {
    if succeeds and reads_are_right(disk) and (old head).is_whole(disk) {
      head.has_made(old head, disk, :take_back(batch))
    }
  }

  unwanted = head.ledger.take_back(edit pages, batch)
  change_facts(edit head, edit pages, :remove, unwanted)
}

// Returns the donor's gifts of any facts but these.
fn gifts_outside(head: Head, edit pages: Pages, donor: Donor, edition: [Fact]) -> List<Gift> {
  claim every disk: Contents {
    if succeeds and reads_are_right(disk) {
      every gift: Gift {
        result.has(gift)
          == (gift.donor == donor and head.gives(disk, gift) and not edition.has(gift.fact))
      }
    }
  }

  var given = facts_from(head, edit pages, donor)
  kept = Set.of(edition)
  given.retain(fact => not kept.has(fact))
  gifts.given_by(donor, given)
}

fn facts_from(head: Head, edit pages: Pages, donor: Donor) -> List<Fact> {
  var found = List<Fact>()
  head.scan_donors(edit pages, :spo, (fact, donors) => if donors.has(donor) { found.push(fact) })
  found
}

// Changes the indexes and the census. Returns by how many facts the catalog changed.
fn change_facts(edit head: Head, edit pages: Pages, action: Action, batch: [Fact]) -> Int {
  old_index = copy head.index(:spo)
  change_indexes(edit head, edit pages, action, batch)
  new_index = copy head.index(:spo)
  var subjects = batch.map(fact => fact.subject[..])
  subjects.sort_by(subject => subject)
  subjects.dedup()
  for subject in subjects {
    prefix = facts.prefix_of([subject])
    each_outline(old_index, edit pages, prefix, outline => head.census.remove_subject(outline))
    each_outline(new_index, edit pages, prefix, outline => head.census.add_subject(outline))
  }

  (new_index.size() - old_index.size()).abs()
}

fn change_indexes(edit head: Head, edit pages: Pages, action: Action, batch: [Fact]) {
  claim every disk: Contents {
    if succeeds and disk.fits_every_page() and (old head).indexes_agree(disk) {
      head.indexes_agree(disk) and head.follows(old head, disk, action, batch)
    }
  }

  head.indexes = [
    changed_index(head.index(:spo), edit pages, :spo, action, batch),
    changed_index(head.index(:pos), edit pages, :pos, action, batch),
    changed_index(head.index(:osp), edit pages, :osp, action, batch),
  ]
}
