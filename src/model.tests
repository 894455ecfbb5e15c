// Compares whole answers with a slow, plain model of the spec, which uses no index and no plan.
import random
import system { FakeDisk }
import ./facts { Fact }
import ./query
import ./rows
import ./search
import ./store

with Fs, Disk, FileInfo, FileControl = FakeDisk.new()

type Word = a | ab | c | broader
type Triple = [Word; 3]
type Place = variable(Text) | words(List<Word>) | under(Word)
data Question { patterns: List<List<Place>>, optionals: List<Question> }
type Values = Map<Text, Word>

// Whether at most `links` links lead up from the topic to `top`.
fn is_under(triples: [Triple], topic: Word, top: Word, links: Int) -> Bool {
  if topic == top { return true }
  links > 0 and Word.all.any(above => {
    triples.has([topic, :broader, above]) and is_under(triples, above, top, links - 1)
  })
}

fn fit(triples: [Triple], pattern: [Place], triple: Triple, before: Values) -> Values? {
  var values = copy before
  for at, word in triple {
    fits = match pattern[at] {
      :variable(name) => values.get_or_insert(name, word) == word
      :words(words) => words.has(word)
      :under(top) => is_under(triples, word, top, Word.all.size)
    }

    if not fits { return none }
  }

  values
}

fn solve(triples: [Triple], question: Question, start: Values) -> List<Values> {
  var found: List<Values> = [start]
  for pattern in question.patterns {
    found =
      found.flat_map(values => triples.filter_map(triple => fit(triples, pattern, triple, values)))
  }

  for optional in question.optionals {
    found = found.flat_map(values => {
      more = solve(triples, optional, values)
      if more.is_empty() { [values] } else { more }
    })
  }

  found
}

fn any_word(edit rng: random.Rng) -> Word { Word.all[rng.below(Word.all.size)] }

// A group uses the variables of the groups around it, and new ones, which are added to `names`.
fn any_question(
  edit rng: random.Rng,
  edit names: List<Text>,
  outer: [Text],
  depth: Int,
) -> Question {
  var usable = copy outer
  patterns = List.filled_by(1 + rng.below(3 - depth), _ => List.filled_by(3, _ => {
    kind = rng.below(8)
    if names.is_empty() or (kind < 2 and names.size < 5) {
      name = "?v{names.size}"
      names.push(name)
      usable.push(name)
      return Place.variable(name)
    }

    match kind {
      0..=3 => :variable(usable[rng.below(usable.size)])
      4 => :under(any_word(edit rng))
      else => :words(List.filled_by(1 + rng.below(2), _ => any_word(edit rng)))
    }
  }))

  optionals =
    List.filled_by(rng.below(3 - depth), _ => any_question(edit rng, edit names, usable, depth + 1))
  Question { patterns, optionals }
}

fn Place.written(self) -> Text {
  match self {
    :variable(name) => name
    :words(words) => words.map(word => word.name).join("|")
    :under(top) => "under {top.name}"
  }
}

fn Question.written(self) -> Text {
  required = @patterns.map(pattern => pattern.map(place => place.written()).join(" "))
  (required + @optionals.map(inner => "optional \{ {inner.written()} }")).join(", ")
}

test "answers match the model's" (seed: u32) {
  var rng = random.new(seed)
  triples: List<Triple> = List.filled_by(rng.below(40), _ => {
    [any_word(edit rng), any_word(edit rng), any_word(edit rng)]
  })

  store.create("db")
  _ = store.change("db", :add, triples.map(triple => {
    Fact { subject: triple[0].name, property: triple[1].name, value: triple[2].name }
  }))

  for _ in 0..10 {
    var names = List<Text>()
    question = any_question(edit rng, edit names, [], 0)
    rng.shuffle(edit names)
    names.truncate(1 + rng.below(6))

    var expected = solve(Set.of(triples).keys(), question, Map())
      .map(values => { names.map(name => Str(values.get(name)?.name else "")) })

    expected.sort()
    expected.dedup()
    text = "select {names.join(" ")} where {question.written()}"
    answer = search.run(store.open("db"), query.parse(text), ["broader"])
    expect answer.rows.map(row => row.map(cell => rows.cell_text(cell))) == expected
  }
}
