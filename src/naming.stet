// Gives a donor's items names of their own, so that two donors' book 17 stay two books.
import ./facts { Fact, Term }
import ./gifts { Donor }

pub data Naming {
  donor: Donor,
  broader: List<Term>,  // The properties that link topics, which are common to all donors.
  links: List<Term>,    // The properties whose values are the donor's items.
  has_shared_names: Bool,
}

fn own_name(donor: Donor, name: Term) -> Term { "{donor}/{name}" }

pub fn Naming.renamed(self, take fact: Fact) -> Fact {
  if @has_shared_names or @broader.has(fact.property) { return fact }

  fact.subject = own_name(@donor, fact.subject)
  if @links.has(fact.property) { fact.value = own_name(@donor, fact.value) }
  fact
}
