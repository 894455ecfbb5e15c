// Facts, and the keys that sort them in three ways.
import unicode
import ./tree

// A subject, a property or a value. It has no zero byte, since that ends a term in a key.
pub type Term = Text where is_term(it)

pub data Fact { subject: Term, property: Term, value: Term }
pub type Part = subject | property | value

// Each order is a rotation of the others, so any choice of parts leads one of them.
pub table Order | first: Part | second: Part | third: Part {
  spo           | :subject    | :property    | :value
  pos           | :property   | :value       | :subject
  osp           | :value      | :subject     | :property
}

pub fn Order.parts(self) -> [Part; 3] { [@first, @second, @third] }

pub fn is_term(text: Str) -> Bool { text.size > 0 and not text.bytes.has(0) }

pub const bad_term_message = "a subject, a property or a value can't be blank or hold a zero byte"

// Makes a term of what someone wrote. Letters such as й can be typed as one character or as two,
// and both spellings give the same term.
pub fn term(written: Str) -> Term? {
  trimmed = unicode.trim(written)
  Term.of(unicode.nfc(trimmed))
}

pub fn fact(subject: Str, property: Str, value: Str) -> Fact? {
  Fact { subject: try term(subject), property: try term(property), value: try term(value) }
}

pub fn Fact.at(self, part: Part) -> read Term {
  match part {
    :subject => @subject
    :property => @property
    :value => @value
  }
}

fn add_to_key(edit key: List<u8>, term: Str) {
  key.extend(term)
  key.push(0)
}

// Returns the bytes that a key begins with if it begins with these terms.
pub fn prefix_of(terms: [Str]) -> List<u8> {
  var prefix = List<u8>()
  for leading in terms { add_to_key(edit prefix, leading) }
  prefix
}

spec fn ended(term: Term, rest: [u8]) -> [u8] { term.bytes + [0] + rest }

pub spec fn Order.key_for(self, fact: Fact) -> [u8] {
  opaque
  ended(fact.at(@first), ended(fact.at(@second), ended(fact.at(@third), [])))
}

pub fn Order.key(self, fact: Fact) -> List<u8> {
  claim result == @key_for(fact)

  var key = List<u8>()
  key.reserve(fact.subject.size + fact.property.size + fact.value.size + 3)
  add_to_key(edit key, fact.at(@first))
  add_to_key(edit key, fact.at(@second))
  add_to_key(edit key, fact.at(@third))
  key
}

// Returns the first term of a key, and the rest of the key.
fn split_key(key: [u8]) -> (Term, [u8])? {
  end = try key.find(0)
  (try Term.of(try key[..end].utf8()), key[end + 1..])
}

// Returns none if this isn't the key of any fact.
pub fn Order.fact(self, key: [u8]) -> Fact? {
  (first, after_first) = try split_key(key)
  (second, after_second) = try split_key(after_first)
  (third, rest) = try split_key(after_second)
  if not rest.is_empty() { return none }

  match self {
    :spo => Fact { subject: first, property: second, value: third }
    :pos => Fact { property: first, value: second, subject: third }
    :osp => Fact { value: first, subject: second, property: third }
  }
}

// Every index gives back exactly the fact that it was given.
pub proof fn key_reads_back(order: Order, given: Fact) {
  claim order.fact(order.key(given)) == given

  key = order.key(given)
  last = ended(given.at(order.third), [])
  last_two = ended(given.at(order.second), last)
  splits_at_term(key, given.at(order.first), last_two)
  splits_at_term(last_two, given.at(order.second), last)
  splits_at_term(last, given.at(order.third), [])
}

// No two facts have the same key.
pub proof fn keys_differ(order: Order, a: Fact, b: Fact) {
  claim if order.key_for(a) == order.key_for(b) { a == b }

  // Equal keys have the same first term and the same rest, and so on through the rest.
  (a_last, b_last) = (ended(a.at(order.third), []), ended(b.at(order.third), []))
  ends_differ(a.at(order.second), a_last, b.at(order.second), b_last)
}

proof fn ends_differ(a: Term, a_rest: [u8], b: Term, b_rest: [u8]) {
  claim if ended(a, a_rest) == ended(b, b_rest) { a == b and a_rest == b_rest }
}

proof fn splits_at_term(key: [u8], first: Term, rest: [u8]) {
  require key == ended(first, rest)
  claim key.find(0) == first.size
  claim key[..first.size] == first.bytes and key[first.size + 1..] == rest
}

// Returns the keys of these facts in rising order, each once.
pub fn Order.sorted_keys(self, facts: [Fact]) -> List<List<u8>> {
  claim every given in facts { result.has(@key_for(given)) }
  claim every key in result {
    any given in facts { key == @key_for(given) }
  }

  claim tree.is_rising(result)

  var keys = facts.map(fact => @key(fact))
  keys.sort_by(key => key[..])
  keys.dedup()
  keys
}
