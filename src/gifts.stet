// Donors, their gifts of facts, and the keys that sort those.
import ./facts { Fact, Order, Term }

// A slash ends the donor's part of an item's name, so it can't be in the donor's own.
pub type Donor = Term where not it.bytes.has('/')

pub data Gift { fact: Fact, donor: Donor }

// Gives the facts that come without a donor's name.
pub const school: Donor = "school"

pub const bad_donor_message = "a donor's name can't be blank, or hold a / or a zero byte"

// Makes a donor's name of what someone wrote.
pub fn donor(written: Str) -> Donor? { Donor.of(try facts.term(written)) }

pub fn given_by(donor: Donor, batch: [Fact]) -> List<Gift> {
  batch.map(fact => Gift { fact, donor })
}

// A fact's gifts have keys that begin with its own spo key, and sort by their donors.
pub fn Gift.key(self) -> List<u8> {
  var key = Order.spo.key(@fact)
  key.extend(@donor)
  key
}

// Returns none if this isn't the key of any gift.
pub fn Gift.from_key(key: [u8]) -> Gift? {
  end = try key.find_last(0) + 1
  Gift { fact: try Order.spo.fact(key[..end]), donor: try Donor.of(try key[end..].utf8()) }
}

// Returns the keys of these gifts in rising order, each once.
pub fn sorted_keys(gifts: [Gift]) -> List<List<u8>> {
  var keys = gifts.map(gift => gift.key())
  keys.sort_by(key => key[..])
  keys.dedup()
  keys
}
