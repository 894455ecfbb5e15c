fn outline_of(properties: Str) -> Outline {
  var outline = Outline {}
  for property in properties.words() { outline.add_fact(property) }
  outline
}

test "subjects with the same properties share a shape, until the last of them goes" {
  var census = Census {}
  for subject in ["grade", "title topic topic", "title topic"] {
    census.add_subject(outline_of(subject))
  }

  book = outline_of("title topic").properties
  expect census.shapes.get(book) == Tally { subjects: 2, fact_counts: [2, 3] }
  expect census.ranked().map(shape => shape.0) == [2, 1]

  census.remove_subject(outline_of("title topic topic"))
  census.remove_subject(outline_of("grade"))
  expect census.shapes.size == 1
  expect census.shapes.get(book) == Tally { subjects: 1, fact_counts: [1, 1] }
}
