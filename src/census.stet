// Counts which properties occur together. A subject's shape is the set of properties that it has,
// which Neumann and Moerkotte call its characteristic set.

// A subject's properties in rising order, and how many facts it has for each.
pub data Outline { properties: List<Text> = [], fact_counts: List<Size> = [] }

// The subjects of one shape, and how many facts they have in all for each of its properties.
pub data Tally { subjects: Size, fact_counts: List<Size> }

pub data Census { shapes: Map<List<Text>, Tally> = Map() }

// A subject's facts have to come in the order of their properties.
pub fn Outline.add_fact(edit self, property: Str) {
  if @properties.last() != property {
    @properties.push(property)
    @fact_counts.push(0)
  }

  @fact_counts[@fact_counts.size - 1] += 1
}

pub fn Census.add_subject(edit self, outline: Outline) {
  edit tally = @shapes.get_or_insert_by(outline.properties, () => {
    Tally { subjects: 0, fact_counts: List.filled(outline.properties.size, Size(0)) }
  })

  tally.subjects += 1
  for at, count in outline.fact_counts { tally.fact_counts[at] += count }
}

pub fn Census.remove_subject(edit self, outline: Outline) {
  edit tally = @shapes.get(outline.properties) else panic("every stored subject has been counted")
  tally.subjects -= 1
  for at, count in outline.fact_counts { tally.fact_counts[at] -= count }
  if tally.subjects == 0 { _ = @shapes.swap_remove(outline.properties) }
}

// Returns each shape with its number of subjects, commonest first.
pub fn Census.ranked(self) -> List<(Size, List<Text>)> {
  @shapes
    .map((properties, tally) => (tally.subjects, copy properties))
    .sorted_by(((subjects, properties)) => (-subjects, properties[..]))
}
