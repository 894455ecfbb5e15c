import file_details
import system { FakeDisk }

with Fs, Disk, FileInfo, FileControl = FakeDisk.new()

// Few terms, so that changes overlap. One is a prefix of another.
type Word = a | ab | b
data Change { action: Action, batch: List<(Word, Word, Word)>, compacts: Bool }

fn fact_from(words: (Word, Word, Word)) -> Fact {
  Fact { subject: words.0.name, property: words.1.name, value: words.2.name }
}

fn Store.facts_in(edit self, order: Order) -> Set<Fact> {
  var found = Set<Fact>()
  @scan(order, [], fact => { expect found.add(fact) })
  found
}

test "after any changes, each index holds what a plain set does" (changes: [Change; 4]) {
  create("db")
  var expected = Set<Fact>()
  for step in changes {
    batch = step.batch.map(fact_from)
    size_before = expected.size
    if step.action is :add {
      expected.extend(batch)
    } else {
      expected.retain(held => not batch.has(held))
    }

    expect change("db", step.action, batch) == (expected.size - size_before).abs()
    if step.compacts { _ = compact("db") }
    var store = open("db")
    store.check()
    for order in Order.all { expect store.facts_in(order) == expected }
  }
}

test "a reader keeps its view while the catalog is changed and compacted" {
  create("db")
  fact = fact_from((:a, :b, :ab))
  _ = change("db", :add, [fact])
  var reader = open("db")
  _ = change("db", :remove, [fact])
  _ = compact("db")
  expect reader.facts_in(:pos) == Set.of([fact])
}

test "compacting leaves the same people able to read and change the catalog" {
  create("db")
  mode = each(0o600, 0o664)
  for name in io.list_names("db") { file_details.chmod("db/{name}", mode) }
  _ = compact("db")
  for name in io.list_names("db") {
    details = file_details.metadata("db/{name}", follow: true) else panic("a listed file exists")
    expect details.mode & 0o777 == mode
  }
}

test "check notices an index with a fact missing or replaced" {
  create("db")
  fact = fact_from((:a, :b, :ab))
  _ = change("db", :add, [fact])
  var store = open_locked("db", to_write: true)
  order = each(Order.all)
  others = [fact_from((:a, :b, :b))].first_items(each(0, 1))
  store.head.indexes[Int(order)] =
    Tree {}.changed(edit store.pages, :add, order.sorted_keys(others))
  expect store.check() fails Damaged { .. }
}

test "check notices a wrong census" {
  create("db")
  _ = change("db", :add, [fact_from((:a, :b, :ab))])
  var store = open("db")
  store.head.census = Census {}
  expect store.check() fails Damaged { what: "the counts of shapes don't match the facts" }
}
