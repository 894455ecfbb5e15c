// Donors, their gifts of facts, and the keys that sort those.
import ./facts { Fact, Order, Term }
import ./tree

// A slash ends the donor's part of an item's name, so it can't be in the donor's own.
pub type Donor = Term where not it.bytes.has('/')

pub data Gift { fact: Fact, donor: Donor }

// Gives the facts that come without a donor's name.
pub const school: Donor = "school"

pub const bad_donor_message = "a donor's name can't be blank, or hold a / or a zero byte"

// Makes a donor's name of what someone wrote.
pub fn donor(written: Str) -> Donor? { Donor.of(try facts.term(written)) }

pub fn given_by(donor: Donor, batch: [Fact]) -> List<Gift> {
  claim every gift: Gift {
    result.has(gift) == (gift.donor == donor and batch.has(gift.fact))
  }

  batch.map(fact => Gift { fact, donor })
}

pub fn facts_of(batch: [Gift]) -> List<Fact> {
  claim every fact: Fact {
    result.has(fact) == any gift in batch { gift.fact == fact }
  }

  batch.map(gift => copy gift.fact)
}

// A fact's gifts have keys that begin with its own spo key, and sort by their donors.
pub spec fn Gift.key_for(self) -> [u8] {
  opaque
  Order.spo.key_for(@fact) + @donor.bytes
}

pub fn Gift.key(self) -> List<u8> {
  claim result == @key_for()

  var key = Order.spo.key(@fact)
  key.extend(@donor)
  key
}

// Returns none if this isn't the key of any gift.
pub fn Gift.from_key(key: [u8]) -> Gift? {
  end = try key.find_last(0) + 1
  Gift { fact: try Order.spo.fact(key[..end]), donor: try Donor.of(try key[end..].utf8()) }
}

// The ledger gives back exactly the gift that it was given.
pub proof fn key_reads_back(gift: Gift) {
  claim Gift.from_key(gift.key()) == gift

  (key, start) = (gift.key(), Order.spo.key(gift.fact))
  facts.key_reads_back(:spo, gift.fact)
  prove key[..start.size] == start and key[start.size..] == gift.donor.bytes
}

// No two gifts have the same key.
pub proof fn keys_differ(a: Gift, b: Gift) {
  claim if a.key_for() == b.key_for() { a == b }
}

// Returns the keys of these gifts in rising order, each once.
pub fn sorted_keys(gifts: [Gift]) -> List<List<u8>> {
  claim every given in gifts { result.has(given.key_for()) }
  claim every key in result {
    any given in gifts { key == given.key_for() }
  }

  claim tree.is_rising(result)

  var keys = gifts.map(gift => gift.key())
  keys.sort_by(key => key[..])
  keys.dedup()
  keys
}
