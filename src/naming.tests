import ./gifts

const nom = Naming {
  donor: "nom",
  broader: ["broader", "дээд"],
  links: ["next", "see", "дээд"],
  has_shared_names: false,
}

fn Naming.written(self, words: Str) -> Text {
  [subject, property, value] = words.words().list() else panic("a fact has three words")
  fact = @renamed(Fact { subject, property, value })
  "{fact.subject} {fact.property} {fact.value}"
}

test "subjects are renamed, and so are the values of links" {
  expect nom.written("17 grade 7") == "nom/17 grade 7"
  expect nom.written("17 next 18") == "nom/17 next nom/18"
  expect nom.written("nom/17 see nom/18") == "nom/nom/17 see nom/nom/18"
}

test "a fact that leads to a broader topic is never renamed, even as a link" {
  fact = each("algebra broader math", "algebra дээд math")
  expect nom.written(fact) == fact
}

test "with shared names, nothing is renamed" (fact: Fact) {
  shared = Naming { ..nom, links: [copy fact.property], has_shared_names: true }
  expect shared.renamed(fact) == fact
}

// Or loading a dump would trim or compose it into another name.
fn expect_stable(donor_written: Str, name_written: Str) {
  renamed = own_name(gifts.donor(donor_written) else return, facts.term(name_written) else return)
  expect facts.term(renamed) == renamed
}

test "a new name is already trimmed and composed" (donor: Text, name: Text) {
  expect_stable(donor, name)
}

test "a combining mark doesn't join the slash before it" {
  expect_stable("и", "{Char.of(u32(each(0x300..0x370))) else panic("these are characters")}x")
}
