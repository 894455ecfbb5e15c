// A head describes the whole catalog at one moment. This has its format on disk, the reading of its
// facts, and the terms that claims use for what it holds.
import bytes { Bytes }
import crc
import ./census { Census }
import ./changes { Change }
import ./contents { Contents }
import ./facts { Fact, Order }
import ./gifts { Donor, Gift, school }
import ./indexes { fact_of, is_index }
import ./ledger { Ledger }
import ./pages { Pages }
import ./tree { Action, Tree }

pub data Head {
  generation: Size = 1,  // The number in the pages file's name.
  pages_size: Size = 0,
  indexes: [Tree; 3] = [Tree {}, Tree {}, Tree {}],  // One for each Order.
  census: Census = Census {},
  ledger: Ledger = Ledger {},
}

Head is Bytes { is_saved = true }

const head_magic = "catalog of facts\n"

pub fn encode_head(head: Head) -> List<u8> {
  claim decode_head(result) == head

  body = bytes.encode(head)
  concat([head_magic, crc.crc32c(0, body).be_bytes(), body])
}

pub fn decode_head(saved: [u8]) -> Head? {
  checked = try saved.strip_prefix(head_magic)
  checksum = try checked.be32(0)
  if checksum != crc.crc32c(0, checked[4..]) { return none }
  bytes.try_decode<Head>(checked[4..])
}

pub fn Head.index(self, order: Order) -> read Tree { @indexes[Int(order)] }

// Visits the facts whose keys in this order begin with these terms.
pub fn Head.scan<E>(
  self,
  edit pages: Pages,
  order: Order,
  leading: [Str],
  visit: fn(Fact) fails E,
) {
  @index(order).scan(edit pages, facts.prefix_of(leading), key => visit(fact_of(order, key)))
}

// Visits every fact in this order, with its donors in rising order. It reads no other index.
pub fn Head.scan_donors<E>(
  self,
  edit pages: Pages,
  order: Order,
  visit: fn(Fact, [Donor]) fails E,
) {
  recorded = @ledger.read_all(edit pages)
  @scan(edit pages, order, [], fact => {
    if recorded.get(fact) is some(donors) { visit(fact, donors) } else { visit(fact, [school]) }
  })
}

spec fn Head.holds(self, disk: Contents, order: Order, fact: Fact) -> Bool {
  @indexes[Int(order)].keys_on(disk).has(order.key_for(fact))
}

pub spec fn Head.indexes_agree(self, disk: Contents) -> Bool {
  every order: Order {
    is_index(disk, @indexes[Int(order)], order)
      and every fact: Fact { @holds(disk, order, fact) == @holds(disk, :spo, fact) }
  }
}

// Each index has gained or lost the facts in the batch, and no others.
pub spec fn Head.follows(
  self,
  before: Head,
  disk: Contents,
  action: Action,
  batch: [Fact],
) -> Bool {
  every order: Order {
    every fact: Fact {
      @holds(disk, order, fact)
        == if batch.has(fact) { action is :add } else { before.holds(disk, order, fact) }
    }
  }
}

// What a change does to the indexes, whatever the ledger holds. `has_made` says the rest.
pub spec fn Head.has_indexed(self, before: Head, disk: Contents, wanted: Change) -> Bool {
  @indexes_agree(disk) and match wanted {
    :add(batch) => @follows(before, disk, :add, batch)
    :remove(batch) => @follows(before, disk, :remove, batch)
    else => true
  }
}

pub spec fn Head.gives(self, disk: Contents, gift: Gift) -> Bool {
  @ledger.records(disk, gift) or @ledger.implies(disk, @indexes[Int(Order.spo)], gift)
}

// The indexes agree, and they hold a fact exactly when some donor gives it.
pub spec fn Head.is_whole(self, disk: Contents) -> Bool {
  @indexes_agree(disk) and @ledger.tree.is_sound(disk) and every fact: Fact {
    @holds(disk, :spo, fact) == any donor: Donor { @gives(disk, Gift { fact, donor }) }
  }
}

// The change has given and taken back what it says, and nothing else.
pub spec fn Head.has_made(self, before: Head, disk: Contents, wanted: Change) -> Bool {
  @is_whole(disk) and every gift: Gift {
    @gives(disk, gift) == wanted.leaves(gift, before.gives(disk, gift))
  }
}

// In a catalog from before there were donors, the school gives every fact, and nobody else gives
// any.
pub proof fn school_gives_old_facts(head: Head, disk: Contents, gift: Gift) {
  require head.ledger == Ledger {} and head.indexes_agree(disk)
  claim head.is_whole(disk)
  claim head.gives(disk, gift) == (gift.donor == school and head.holds(disk, :spo, gift.fact))
}
