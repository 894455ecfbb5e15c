import system { FakeDisk }
import ./facts { Fact }
import ./fixtures { given_facts }
import ./query

with Fs, Disk, FileInfo, FileControl = FakeDisk.new()

// 16 books have an ISBN, a grade and two topics each, and 48 lessons have only a grade.
fn school() -> Store {
  var batch = List<Fact>()
  for n in 0..64 {
    subject = "item{n}"
    batch.push(Fact { subject, property: "grade", value: "{n % 4}" })
    if n >= 16 { continue }
    batch.push(Fact { subject, property: "isbn", value: "978-{n}" })
    for value in ["x", "y"] { batch.push(Fact { subject, property: "topic", value }) }
  }

  given_facts(batch)
  store.open("db")
}

fn profile_of(edit catalog: Store, pattern: Str) -> Profile {
  (expanded, _) = goals.expand(edit catalog, query.parse(pattern).group, [])
  Profile(edit catalog, expanded.required[0], [])
}

test "terms are counted in the indexes, and a variable divides by its different values" {
  var catalog = school()
  expect profile_of(edit catalog, "?a grade 1|2|9").facts_matching([:property, :value]) == 32.0
  expect profile_of(edit catalog, "?a grade ?b").facts_matching([:property, :value]) == 16.0
  expect profile_of(edit catalog, "?a topic ?b").facts_matching([:subject, :property]) == 2.0
  expect profile_of(edit catalog, "?a unheard-of ?b").facts_matching(Part.all) == 0.0
}

test "an estimate depends on the properties that a subject is known to have" {
  var catalog = school()
  topics = profile_of(edit catalog, "?a topic ?b")
  any_subject = Star(catalog.census())
  with_isbn = any_subject.joined(profile_of(edit catalog, "?a isbn ?b"))
  with_grade = any_subject.joined(profile_of(edit catalog, "?a grade ?b"))
  expect topics.yield([:subject, :property], with_isbn) == Yield { rows: 2.0, chance: 1.0 }
  expect topics.yield([:subject, :property], with_grade) == Yield { rows: 0.5, chance: 0.25 }
}

test "a sample is scaled up to the whole set" {
  terms = Set.of(List.filled_by(100, n => Term("{n}")))
  var measured = 0
  expect sampled_sum(terms, 8, _ => {
    measured += 1
    3.0
  }) == 300.0 and measured == 8
}
