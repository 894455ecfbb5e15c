// Gives a donor's items names of their own, so that two donors' book 17 stay two books.
import ./facts { Fact, Term }
import ./gifts { Donor }

pub data Naming {
  donor: Donor,
  broader: List<Term>,  // The properties that link topics, which are common to all donors.
  links: List<Term>,    // The properties whose values are the donor's items.
  has_shared_names: Bool,
}

fn own_name(donor: Donor, name: Term) -> Term {
  claim is_own_name(result, donor, name)

  "{donor}/{name}"
}

pub spec fn is_own_name(stored: Term, donor: Donor, name: Term) -> Bool {
  stored.bytes == donor.bytes + ['/'] + name.bytes
}

// Two items only get the same name if they had the same name, and came from the same donor.
pub proof fn items_stay_apart(stored: Term, a: Donor, a_name: Term, b: Donor, b_name: Term) {
  claim if is_own_name(stored, a, a_name) and is_own_name(stored, b, b_name) {
    a == b and a_name == b_name
  }
}

pub fn Naming.renamed(self, take fact: Fact) -> Fact {
  claim if @has_shared_names or @broader.has(old fact.property) {
    result == old fact
  } else {
    is_own_name(result.subject, @donor, old fact.subject)
      and result.property == old fact.property
      and if @links.has(old fact.property) {
        is_own_name(result.value, @donor, old fact.value)
      } else {
        result.value == old fact.value
      }
  }

  if @has_shared_names or @broader.has(fact.property) { return fact }

  fact.subject = own_name(@donor, fact.subject)
  if @links.has(fact.property) { fact.value = own_name(@donor, fact.value) }
  fact
}
