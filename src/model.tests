// Compares whole answers with a slow, plain model of the spec, which uses no index and no plan.
import random
import system { FakeDisk }
import ./access { possible_accesses }
import ./engine { Engine }
import ./estimates { Yield }
import ./facts { Fact, Term }
import ./goals { Goals }
import ./memo { Sharing }
import ./plan { Plan, Step }
import ./query { Query, Variable }
import ./ranges
import ./rows { Row }
import ./answers
import ./store
import ./tree { Action }

with Fs, Disk, FileInfo, FileControl = FakeDisk.new()

type Word = a | ab | c | broader | within | d
type Triple = [Word; 3]
type Place = variable(Text) | words(List<Word>) | under(List<Word>)
data Group { patterns: List<List<Place>>, optionals: List<Group> }
data Range { name: Text, low: Int, high: Int }
data Question { selected: List<Text>, group: Group, broader: List<Word>, ranges: List<Range> }
type Values = Map<Text, Word>

// Has a pair for each topic and each one that it's under, including itself.
type Ancestry = Set<(Word, Word)>

fn ancestry_of(triples: [Triple], broader: [Word]) -> Ancestry {
  var pairs = Set.of(Word.all.map(word => (word, word)))
  for _ in Word.all {
    for [topic, _, above] in triples.filter(triple => broader.has(triple[1])) {
      for top in Word.all {
        if pairs.has((above, top)) { _ = pairs.add((topic, top)) }
      }
    }
  }

  pairs
}

fn fit(ancestry: Ancestry, pattern: [Place], triple: Triple, before: Values) -> Values? {
  var values = copy before
  for at, word in triple {
    fits = match pattern[at] {
      :variable(name) => values.get_or_insert(name, word) == word
      :words(words) => words.has(word)
      :under(tops) => tops.any(top => ancestry.has((word, top)))
    }

    if not fits { return none }
  }

  values
}

fn solve(triples: [Triple], ancestry: Ancestry, group: Group, start: Values) -> List<Values> {
  var found: List<Values> = [start]
  for pattern in group.patterns {
    found =
      found.flat_map(values => triples.filter_map(triple => fit(ancestry, pattern, triple, values)))
  }

  for optional in group.optionals {
    found = found.flat_map(values => {
      more = solve(triples, ancestry, optional, values)
      if more.is_empty() { [values] } else { more }
    })
  }

  found
}

// Makes up changes and questions for the catalog in "db". `triples` is what that should hold.
type Trial {
  rng: random.Rng,
  word_count: Int,
  max_variables: Int,  // The model takes about `word_count` times as long for each one.
  padding: Text = "",  // Each term begins with this, so that a few facts can fill a page.
  spellings: List<Text> = Word.all.map(word => "{word.name}"),
  range_count: Int = 0,  // How many each question has.
  triples: List<Triple> = [],
}

fn Trial.term(self, word: Word) -> Term { "{@padding}{@spellings[Int(word)]}" }
fn Trial.any_word(edit self) -> Word { Word.all[@rng.below(@word_count)] }

fn Trial.any_words(edit self) -> List<Word> {
  List.filled_by(1 + @rng.below(@word_count / 2), _ => @any_word())
}

fn Trial.any_triples(edit self, count: Int) -> List<Triple> {
  List.filled_by(count, _ => [@any_word(), @any_word(), @any_word()])
}

fn Trial.change(edit self, action: Action, batch: [Triple]) {
  match action {
    :add => for triple in batch { @triples.push_unique(triple) }
    :remove => @triples.retain(triple => not batch.has(triple))
  }

  changed = batch.map(triple => {
    Fact { subject: @term(triple[0]), property: @term(triple[1]), value: @term(triple[2]) }
  })

  _ = store.change(
    store.open_folder("db"),
    if action is :add { :add(changed) } else { :remove(changed) },
  )
}

// A group uses the variables of the groups around it, and new ones, which are added to `names`.
fn Trial.any_group(edit self, edit names: List<Text>, outer: [Text], depth: Int) -> Group {
  var usable = copy outer
  patterns = List.filled_by(1 + @rng.below(3 - depth), _ => List.filled_by(3, _ => {
    kind = @rng.below(8)
    if names.is_empty() or (kind < 2 and names.size < @max_variables) {
      name = "?v{names.size}"
      names.push(name)
      usable.push(name)
      return Place.variable(name)
    }

    match kind {
      0..=3 => :variable(usable[@rng.below(usable.size)])
      4 => :under(@any_words())
      else => :words(@any_words())
    }
  }))

  optionals = List.filled_by(@rng.below(3 - depth), _ => @any_group(edit names, usable, depth + 1))
  Group { patterns, optionals }
}

fn Trial.any_question(edit self) -> Question {
  var names = List<Text>()
  group = @any_group(edit names, [], 0)
  ranges = List.filled_by(@range_count, _ => {
    low = @rng.below(11)
    Range { name: names[@rng.below(names.size)], low, high: @rng.between(low, 12) }
  })

  @rng.shuffle(edit names)
  names.truncate(1 + @rng.below(6))
  Question { selected: names, group, broader: @any_words(), ranges }
}

fn Trial.written(self, group: Group) -> Text {
  required = group.patterns.map(
    pattern => pattern
      .map(place => match place {
        :variable(name) => copy name
        :words(words) => words.map(word => @term(word)).join("|")
        :under(tops) => "under {tops.map(top => @term(top)).join("|")}"
      })
      .join(" ")
  )

  (required + group.optionals.map(inner => "optional \{ {@written(inner)} }")).join(", ")
}

fn Trial.parsed(self, question: Question) -> Query {
  var asked = query.parse("select {question.selected.join(" ")} where {@written(question.group)}")
  for range in question.ranges {
    text = "{range.name.trim_prefix("?")}={range.low}..{range.high}"
    asked.ranges.push(ranges.parse(text, asked.variables))
  }

  asked
}

fn Trial.is_left_out(self, values: Values, range: Range) -> Bool {
  word = values.get(range.name) else return false
  number = @term(word).parse_digits(10) else return true
  number < range.low or number > range.high
}

fn Trial.spelling_of(self, values: Values, name: Str) -> Str {
  if values.get(name) is some(word) { @spellings[Int(word)] } else { "" }
}

fn Trial.expect_answer(self, question: Question, answer: [Row]) {
  var expected = solve(@triples, ancestry_of(@triples, question.broader), question.group, Map())
    .filter(values => not question.ranges.any(range => @is_left_out(values, range)))
    .map(values => question.selected.map(name => @spelling_of(values, name)))

  expected.sort()
  expected.dedup()
  expect answer
    == expected.map(row => row.map(cell => @spellings.find(cell).map(at => @term(Word.all[at]))))
}

fn Trial.ask(edit self, count: Int) {
  for _ in 0..count {
    question = @any_question()
    broader = question.broader.map(word => @term(word))
    @expect_answer(question, answers.find(store.open("db"), @parsed(question), broader).rows)
  }
}

test "answers match the model's" (seed: u32) {
  store.create("db")
  var trial = Trial { rng: random.new(seed), word_count: 4, max_variables: 5 }
  trial.change(:add, trial.any_triples(trial.rng.below(40)))
  trial.ask(10)
}

test "answers match the model's with ranges, on variables of every kind" (seed: u32) {
  store.create("db")
  var trial = Trial {
    rng: random.new(seed),
    word_count: 4,
    max_variables: 5,
    spellings: ["7", "07", "10", "7а"],
    range_count: each(1, 2),
  }

  trial.change(:add, trial.any_triples(trial.rng.below(40)))
  trial.ask(10)
}

// About five of these keys fill a page, so each index starts with three levels.
test "answers match the model's as deep indexes grow, shrink and are compacted" (seed: u32) {
  set_time_limit(480s)  // The model is slow on patterns that share no variable.
  store.create("db")
  var trial = Trial {
    rng: random.new(seed),
    word_count: 6,
    max_variables: 4,
    padding: "x".repeat(280),
  }

  trial.change(:add, trial.any_triples(60))
  for _ in 0..4 {
    match trial.rng.below(4) {
      0 => trial.change(:add, trial.any_triples(trial.rng.below(30)))
      1 => trial.change(:remove, trial.any_triples(80))
      2 => {
        // This empties whole pages of one index.
        (part, words) = (trial.rng.below(3), trial.any_words())
        trial.change(:remove, trial.triples.filter(triple => words.has(triple[part])))
      }
      else => _ = store.compact(store.open_folder("db"))
    }

    trial.ask(3)
  }
}

// Takes the goals in any order, and finds each in any way that's open to the planner.
fn Trial.any_plan(edit self, take wanted: Goals, outer: Set<Variable>) -> Plan {
  @rng.shuffle(edit wanted.required)
  @rng.shuffle(edit wanted.optionals)
  var bound = copy outer
  steps = wanted.required.map(goal => {
    ways = possible_accesses(goal, bound)
    access = ways[@rng.below(ways.size)]
    fallbacks = access.fallbacks(goal, bound)
    bound.extend(goal.variables())
    Step { goal, access, fallbacks, yield: Yield { rows: 1.0, chance: 1.0 } }
  })

  Plan { steps, optionals: wanted.optionals.map(inner => @any_plan(inner, bound)) }
}

fn Trial.ask_by_any_plan(edit self, sharing: Sharing) {
  question = @any_question()
  (asked, broader) = (@parsed(question), question.broader.map(word => @term(word)))
  var catalog = store.open("db")
  (wanted, _) = goals.expand(edit catalog, asked.group, broader)
  var runner = Engine(catalog, sharing)
  @expect_answer(question, runner.answer(asked, @any_plan(wanted, Set())))
}

test "any order of the patterns, on any indexes, gives the model's answer" (seed: u32) {
  store.create("db")
  var trial = Trial { rng: random.new(seed), word_count: 4, max_variables: 4 }
  trial.change(:add, trial.any_triples(trial.rng.below(40)))
  for _ in 0..10 { trial.ask_by_any_plan(:off) }
}

test "sharing searches gives the model's answer, for any plan and ranges" (seed: u32) {
  store.create("db")
  var trial = Trial {
    rng: random.new(seed),
    word_count: 4,
    max_variables: 5,
    spellings: ["7", "07", "10", "7а"],
  }

  trial.change(:add, trial.any_triples(trial.rng.below(40)))
  for _ in 0..10 {
    trial.range_count = trial.rng.below(3)
    trial.ask_by_any_plan(:above(trial.rng.between(-1, 2)))
  }
}
