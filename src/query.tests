import random

fn problem_with(text: Str) -> Text {
  _ = parse(text) catch scan.ParseError(e) { return e.message }
  "none"
}

test "each kind of slot is parsed" {
  parsed = parse(`?ном topic|сэдэв under "a ""b"", c" | "under"`)
  expect parsed.variables == ["ном"] and parsed.selected == [0]
  expect parsed.group.patterns[0].slots
    == [:variable(0), :one_of(["topic", "сэдэв"]), :under([`a "b", c`, "under"])]
}

test "select chooses columns, and optional groups nest" {
  parsed = parse(`select ?n ?b where ?b is book, optional{?b by ?a, optional { ?a name ?n }}`)
  expect parsed.variables == ["n", "b", "a"] and parsed.selected == [0, 1]
  expect parsed.group.optionals[0].optionals[0].patterns[0].text == "?a name ?n"
}

test "a pattern can follow an optional group, unless it's the first to require its variable" {
  expect problem_with(
    each(
      `?b is book, optional { ?b by ?a }, ?b title ?t`,
      `?b is book, ?t is teacher, optional { ?t read ?b, ?t in ?c }, ?b title ?n`,
      `?b by ?a, optional { optional { ?a edited ?b, ?a born ?y }, ?a in ?c }`,
    )
  ) == "none"
  expect problem_with(
    each(
      `?b is book, optional { ?b by ?a, ?a born ?y }, ?a name ?n`,
      `?b is book, optional { ?a born ?y }, ?b by ?a`,
    )
  ) == "?a is optional and then required; move that pattern into the group, or before it"
}

// A variable in a query's text. `groups` numbers each optional group that it's in, from the
// outside.
data Mention { name: Int, groups: List<Int> }

fn any_group(edit rng: random.Rng, groups: [Int], edit mentions: List<Mention>) -> Text {
  size = rng.between(1, 3)
  required_at = rng.below(size)
  items = List.filled_by(size, at => {
    if at != required_at and groups.size < 3 and rng.chance(0.6) {
      return "optional \{ {any_group(edit rng, groups + [at], edit mentions)} }"
    }

    slots = List.filled_by(3, _ => {
      if rng.chance(0.6) { return "b{at}" }
      name = rng.below(4)
      mentions.push(Mention { name, groups })
      "?{name}"
    })

    slots.join(" ")
  })

  items.join(", ")
}

test "a group at any depth is refused just if it uses what's only required after it" (seed: u32) {
  var rng = random.new(seed)
  for _ in 0..20 {
    var mentions = List<Mention>(), is_out_of_place = false
    text = any_group(edit rng, [], edit mentions)
    for at, used in mentions {
      for depth in 0..used.groups.size {
        first_required = mentions.find_where(other => {
          other.name == used.name
            and other.groups == used.groups[..depth].first_items(other.groups.size)
        })

        if first_required is some(position) and position > at { is_out_of_place = true }
      }
    }

    expect (text, problem_with(text).contains("optional and then required"))
      == (text, is_out_of_place)
  }
}

test "a word that only begins with a keyword is a term" {
  expect parse("selection understands ?x").group.patterns[0].slots[1] == :one_of(["understands"])
}

// Unicode has no white space past U+3000.
fn trimmed_from_terms() -> List<Char> {
  List
    .filled_by(0x3000, code => Char.of(u32(code + 1)) else panic("no surrogate is this low"))
    .filter(char => facts.term("{char}a") == "a")
}

test "whatever is trimmed from terms separates words as a space does, except inside quotes" {
  spaced = ` select ?b ?t where ?b topic | "сэдэв" under "a""b" | c , optional { ?b title ?t } `
  spaces = trimmed_from_terms()
  expect spaces.size == 25
  for space in spaces {
    var parsed = parse(spaced.replace(" ", "{space}"))
    for edit pattern in parsed.group.patterns {
      pattern.text = pattern.text.replace("{space}", " ")
    }

    for edit pattern in parsed.group.optionals[0].patterns {
      pattern.text = pattern.text.replace("{space}", " ")
    }

    expect parsed == parse(spaced)
    title = facts.term("a\"{space}b") else panic("it isn't blank")
    expect parse("?b title \"a\"\"{space}b\"").group.patterns[0].slots[2] == :one_of([title])
  }
}

test "a term can only begin with a curly quote inside straight ones, wherever it stands" {
  quote = each("“", "”", "„", "«", "»", "‘", "’")
  form = each(
    "TERM ?p ?v",
    "?s TERM ?v",
    "?s ?p\u{a0}TERM",
    "?s ?p a|TERM",
    "?s ?p under TERM",
    `?s ?p ?v, optional {TERM ?p ?o}`,
  )

  expect problem_with(form.replace("TERM", "{quote}a b{quote}"))
    .contains(`"straight" double quotes`)
  expect problem_with(form.replace("TERM", "a{quote}")) == "none"
  expect problem_with(form.replace("TERM", "\"{quote}a\"")) == "none"
  expect parse("?s ?p \"{quote}a\"").group.patterns[0].slots[2] == :one_of(["{quote}a"])
}

test "mistakes are explained" {
  expect problem_with(each("", "?a b", "?a b c,", `?a b ""`)) == "expected a term"
  expect problem_with("?a b under ?c") == "expected a term; if `?c` is one, put it in quotes"
  expect problem_with(`?a b "c`) == "a quote isn't closed"
  expect problem_with("? b c") == "expected a name after the ?"
  expect problem_with("a b c") == "a query needs a variable, such as ?item"
  expect problem_with("select ?a b c") == "expected variables, and then `where`"
  expect problem_with("select ?x where ?a b c") == "?x is selected, but is in no pattern"
  expect problem_with("optional \{ ?a b c }") == "expected a pattern that isn't optional"
  expect problem_with("?a b c, optional \{ ?a by ?x }, optional \{ ?x name ?n }")
    == "?x is in two optional groups; put one inside the other"
  expect problem_with(`?a b c, optional { ?a d e, optional { ?a f ?x }, optional { ?a g ?x } }`)
    == "?x is in two optional groups; put one inside the other"
  expect parse("?a b c d") fails scan.ParseError { column: 8, .. }
  expect parse("optional \{".repeat(200)) fails TooDeep {}
}

const tokens: List<Text> = [
  "select",
  "where",
  "optional",
  "under",
  "\{",
  "}",
  ",",
  "|",
  "\"",
  "?",
  "я",
  " ",
]

test "no text makes the parser panic" (picks: List<u8>) {
  _ = parse(picks.map(pick => tokens[Int(pick) % tokens.size]).join("")) catch _ {}
}
