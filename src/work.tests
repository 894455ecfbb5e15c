// An answer can be right and still take minutes. These tests count a query's work on catalogs where
// one term has a large share of the facts, which no average describes.
import random
import system { FakeDisk }
import ./facts { Part }
import ./fixtures { answer_to, answer_to_parsed, given }
import ./query
import ./ranges
import ./answers { Answer }

with Fs, Disk, FileInfo, FileControl = FakeDisk.new()

const items = 200

// Saves the facts that `about` writes for each item.
fn given_items(about: fn(Int) -> Text, count: Int = items) {
  given(List.filled_by(count, about).join(","))
}

fn total_work(answer: Answer) -> Int {
  answer.work.values().sum(work => work.lookups + work.facts_read)
}

test "a collection's facts aren't all read again for each of its books" {
  given_items(n => "gift contains b{n}, b{n} title t{n}, gift title Gift")
  answer = answer_to("?c contains ?b, optional \{ ?c {each("donor", "title|нэр")} ?n }")
  expect answer.rows.size == items
  expect total_work(answer) < 30 * items
}

table Slot | text: Str {
  hub      | "?hub"
  item     | "?b"
  fresh    | "?new"
  absent   | "donor"
  term     | "title"
  terms    | "title|нэр|t7"
  topics   | "under t0"
}

test "a step reads few facts that don't fit, whichever term is crowded" (
  crowded: Part,
  slots: [Slot; 2],
  hub_at: Part,
  is_optional: Bool,
) {
  given_items(
    n => "hub holds b{n}, b{n} hub yes, b{n} in hub, b{n} title t{n}, t{n % 5} broader t0"
  )
  first = match crowded {
    :subject => "?hub holds ?b"
    :property => "?b ?hub yes"
    :value => "?b in ?hub"
  }

  var words = List.filled_by(2, at => if slots[at] is :fresh { "?new{at}" } else { slots[at].text })
  words.insert(Int(hub_at), "?hub")
  second = words.join(" ")
  answer = answer_to("{first}, {if is_optional { "optional \{ {second} }" } else { second }}")

  var rows_before = 1
  for step in answer.plan.steps + answer.plan.optionals.flat_map(optional => optional.steps) {
    work = answer.work_of(step)
    var choices = 1
    for want in step.goal.wants { choices *= want.choices() }
    expect work.lookups + work.facts_read <= choices * (30 * rows_before + 3 * work.rows)
    rows_before = work.rows
  }
}

test "a broad topic isn't searched again for each row, ahead of the pattern that leads to it" {
  given_items(n => "b{n} title t{n}, b{n} author p{n}, p{n} field art, topic{n} broader science")
  answer = answer_to(`?b title ?t, optional { ?b author ?a, ?a field under science }`)
  expect answer.rows.size == items
  expect total_work(answer) < 30 * items
}

// The patterns lead from a book to its field in one to three links, and hardly any field fits.
test "an optional group's work follows its links, however many topics it asks for" (seed: u32) {
  var rng = random.new(seed)
  (links, fitting, topics) = (rng.between(1, 3), rng.below(3), rng.between(1, items))
  given_items(n => {
    field = if n < fitting { "topic0" } else { "art{n % 3}" }
    chain = List.filled_by(links, at => "v{at}.{n} link{at} v{at + 1}.{n}").join(", ")
    "v0.{n} is book, {chain}, v{links}.{n} field {field}, topic{n % topics} broader science"
  })

  var patterns = List.filled_by(links, at => "?v{at} link{at} ?v{at + 1}")
  patterns.push("?v{links} field under science")
  rng.shuffle(edit patterns)
  answer = answer_to("?v0 is book, optional \{ {patterns.join(", ")} }")
  expect answer.rows.size == items
  expect total_work(answer) < 30 * items
}

test "looking for a book that was given twice doesn't pair all those of unknown authors" {
  given_items(n => "b{n} title t{n / 3}, b{n} author {if n % 2 == 0 { "unknown" } else { "p{n}" }}")
  answer = answer_to("select ?a ?b where ?a author ?p, ?a title ?t, ?b author ?p, ?b title ?t")
  expect total_work(answer) < 30 * items
}

// Each item is in a small `set` and in one `lot`. One lot is large, and the others have one item.
test "two items are paired by what few share, and not by what most do" (seed: u32) {
  var rng = random.new(seed)
  (set_size, large_lot) = (rng.between(2, 4), rng.between(items / 2, items))
  is_subject = [rng.chance(0.5), rng.chance(0.5)]
  given_items(n => {
    lot = if n < large_lot { "lot" } else { "lot{n}" }
    "{tie("b{n}", "set", "set{n / set_size}", is_subject[0])}, {tie("b{n}", "lot", lot, is_subject[1])}"
  })

  var patterns = List<Text>()
  for item in ["?a", "?b"] {
    patterns.push(tie(item, "set", "?set", is_subject[0]))
    patterns.push(
      tie(item, if rng.chance(0.5) { "lot" } else { "lot|бүлэг" }, "?lot", is_subject[1])
    )
  }

  rng.shuffle(edit patterns)
  expect total_work(answer_to(patterns.join(", "))) < 30 * items
}

fn tie(item: Str, property: Str, other: Str, is_subject: Bool) -> Text {
  if is_subject { "{item} {property} {other}" } else { "{other} {property} {item}" }
}

test "finding the topics that have a book and a lesson doesn't pair each book with each lesson" {
  given_items(n => "{n} type {if n % 2 == 1 { "book" } else { "lesson" }}, {n} topic t{n / 100}")
  answer = answer_to("select ?t where ?b type book, ?b topic ?t, ?l type lesson, ?l topic ?t")
  expect answer.rows.size == 2
  expect total_work(answer) < 30 * items
}

// The patterns that find one kind of item on the topic ?t, and any optional group for its grade.
fn any_side(edit rng: random.Rng, kind: Str) -> (List<Text>, List<Text>) {
  var required: List<Text> = ["?{kind} type {if rng.chance(0.3) { "under" } else { "" }} {kind}"]
  required.push("?{kind} topic ?t")
  if rng.chance(0.3) { required.push("?{kind} topic under science") }

  grade = "?{kind} grade ?{kind}-grade"
  match rng.below(3) {
    0 => (required, [])
    1 => (required + [grade], [])
    else => (required, ["optional \{ {grade} }"])
  }
}

test "a select's work is in step with the items and its rows, and not with their pairs" (
  seed: u32,
) {
  var rng = random.new(seed)

  // There are two large topics, or else one, and a topic for each of the other items.
  (count, is_skewed, kinds) = (1200, rng.chance(0.5), rng.between(2, 6))
  given_items(count: count, about: n => {
    topic = if is_skewed { max(n, count * 3 / 4) } else { 2 * n / count }
    kind = if n % kinds == 0 { "lesson" } else { "book" }
    grade = if n % 7 == 0 { "" } else { ", {n} grade {n % 11}" }
    "{n} type {kind}, {n} topic t{topic}, t{topic} broader science{grade}"
  })

  for _ in 0..3 {
    (book, book_groups) = any_side(edit rng, "book")
    (lesson, lesson_groups) = any_side(edit rng, "lesson")
    var required = copy book, groups = copy book_groups
    if rng.chance(0.3) { required.push("?t broader under science") }
    if rng.chance(0.25) {
      groups.push("optional \{ {(lesson + lesson_groups).join(", ")} }")
    } else {
      required.extend(lesson)
      groups.extend(lesson_groups)
    }

    rng.shuffle(edit required)
    rng.shuffle(edit groups)
    shown = ["?t", "?book", "?lesson", "?t ?book"][rng.below(4)]
    text = "select {shown} where {(required + groups).join(", ")}"
    var asked = query.parse(text)
    for name in asked.variables.filter(name => name.ends_with("grade")) {
      if rng.chance(0.7) {
        asked.ranges.push(ranges.parse("{name}=3..8", asked.variables))
      }
    }

    answer = answer_to_parsed(asked)
    expect not answer.rows.is_empty()
    Log.line("{text}")
    expect total_work(answer) < 40 * count
  }
}

test "a select doesn't match a small optional group again for each row of a large one" {
  given_items(
    n => "b{n} topic t{n / 100}, t{n / 100} broader science, b{n} grade 7, b{n} year 2020"
  )
  groups = `optional { ?other topic ?t }, optional { ?b grade ?g }, optional { ?b year ?y }`
  answer = answer_to("select ?b ?other ?g ?y where ?t broader science, ?b topic ?t, {groups}")
  expect answer.rows.size == 100 * items
  expect total_work(answer) < 30 * items
}
