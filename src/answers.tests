import random
import scan
import system { FakeDisk }
import ./fixtures { answer_to, answer_to_parsed, given }
import ./pages { Damaged }
import ./ranges

with Fs, Disk, FileInfo, FileControl = FakeDisk.new()

fn ask(text: Str) -> Text {
  answer_to(text).rows
    .map(row => row.map(cell => if cell is some(term) { term[..] } else { "-" }).join(" "))
    .join(", ")
}

test "patterns are joined by their variables" {
  given("b1 by ann, b2 by bat, b3 author ann, ann born 1950, bat knows bat, bat knows ann")
  expect ask("?book by|author ?who, ?who born 1950") == "b1 ann, b3 ann"
  expect ask("select ?how where ?x ?how ann") == "author, by, knows"
  expect ask("?x knows ?x") == "bat"
  expect ask("?book by nobody") == ""
}

test "a missing optional field never removes a result" {
  given("b1 is book, b2 is book, b3 is book, b1 by ann, b1 by bat, b2 by bat, ann born 1950")
  expect ask(`?b is book, optional { ?b unheard-of ?x }`) == "b1 -, b2 -, b3 -"
  expect ask(`?b is book, optional { ?b by ?a }`) == "b1 ann, b1 bat, b2 bat, b3 -"
  expect ask(`?b is book, optional { ?b by ?a, ?a born ?y }`) == "b1 ann 1950, b2 - -, b3 - -"
  expect ask(`?b is book, optional { ?b by ?a, optional { ?a born ?y } }`)
    == "b1 ann 1950, b1 bat -, b2 bat -, b3 - -"
}

test "a range never adds, alters or moves a row, or removes one for a missing field" (seed: u32) {
  var rng = random.new(seed)
  grades = ["0", "4", "5", "07", "7", "7а", "10", "11"]
  given("b0 is book, b1 is book, b2 is book, b3 is book, ungraded is book")
  given(List.filled_by(6, _ => "b{rng.below(4)} grade {grades[rng.below(8)]}").join(", "))

  text = "select {each("?b", "?g ?b")} where ?b is book, optional \{ ?b grade ?g }"
  var asked = query.parse(text)
  low = rng.below(12)
  asked.ranges.push(ranges.parse("g={low}..{rng.between(low, 12)}", asked.variables))
  left = answer_to_parsed(asked).rows
  expect left == answer_to(text).rows.filter(row => left.has(row))
  expect left.any(row => row.has("ungraded"))
}

test "a book isn't shown with another book's author" {
  given("b1 is book, b2 is book, b1 by ann, b2 by bat, ann born 1950, bat born 1970")
  expect ask(`?b is book, optional { ?b by ?a }, ?a born ?y`) fails scan.ParseError { .. }
}

// The pattern `?parent same ?child`, in group 0 if it's required, and otherwise in an optional one.
data Tie { parent: Int, child: Int, group: Int }

fn Tie.text(self) -> Text { "?{@parent} same ?{@child}" }

// Writes each group where its first pattern comes. Also returns the ties that can't be broken in a
// row: all but the optional ones whose variables were both required already.
fn written(ties: [Tie]) -> (Text, List<Tie>) {
  var items = List<Text>(), binding = List<Tie>(), required = Set<Int>(), done = Set<Int>()
  for tie in ties {
    if tie.group == 0 {
      items.push(tie.text())
      binding.push(tie)
      required.extend([tie.parent, tie.child])
    } else if done.add(tie.group) {
      members = ties.filter(each => each.group == tie.group)
      items.push("optional \{ {members.map(each => each.text()).join(", ")} }")
      binding.append(members.filter(each => not required.has_all(Set.of([
        each.parent,
        each.child,
      ]))))
    }
  }

  (items.join(", "), binding)
}

test "wherever an optional group is written, a row only pairs things that the facts do" (
  seed: u32,
) {
  given("x same x, y same y")
  var rng = random.new(seed)
  for _ in 0..20 {
    var ties = List.filled_by(4, at => {
      Tie { parent: rng.below(at + 1), child: at + 1, group: max(rng.below(5) - 2, 0) }
    })

    rng.shuffle(edit ties)
    (inner, binding) = written(ties)
    text = if rng.chance(0.5) { inner } else { "?other same x, optional \{ {inner} }" }
    answer = answer_to("select ?0 ?1 ?2 ?3 ?4 where {text}") catch scan.ParseError(_) { continue }
    expect answer.rows.size >= 2
    for row in answer.rows {
      for tie in binding {
        if row[tie.parent] is some(a) and row[tie.child] is some(b) { expect a == b }
      }
    }
  }
}

test "an item under several narrower topics appears once, even if they form a loop" {
  given("algebra broader math, geometry broader math, math broader algebra, art broader art")
  given("b1 topic algebra, b1 topic geometry, b1 topic math, b2 topic geometry, b3 topic art")
  expect ask("?b topic under math") == "b1, b2"
  expect ask("?b topic under algebra") == "b1, b2"
  expect ask("?b topic under art") == "b3"
}

test "damage isn't taken for a missing optional field, or a missing link" {
  given("b1 is book, b1 by ann, b2 by bat, book broader thing")
  asked = query.parse(`?b is under thing, optional { ?b ?p ?v }`)
  chosen = answer_to_parsed(asked).plan

  // The file begins with spo's only page, which just the optional group reads.
  Fs.files["db/catalog-1.pages"][0] ^= 1
  var runner = Engine(store.open("db"))
  expect runner.answer(asked, Plan { ..chosen, optionals: [] }).size == 1
  expect runner.answer(asked, chosen) fails Damaged { .. }

  for edit byte in Fs.files["db/catalog-1.pages"] { byte = 0 }
  var catalog = store.open("db")
  expect goals.expand(edit catalog, asked.group, ["broader"]) fails Damaged { .. }
}
