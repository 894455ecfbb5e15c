// An answer can be right and still take minutes. These tests count a query's work on catalogs where
// one term has a large share of the facts, which no average describes.
import system { FakeDisk }
import ./facts { Fact }
import ./query
import ./search { Answer }
import ./store

with Fs, Disk, FileInfo, FileControl = FakeDisk.new()

const items = 200

// Saves the facts that `about` gives for each item, as three words each with commas between them.
fn given(about: fn(Int) -> Text) {
  batch = List.filled_by(items, about).join(",").split(',').map(line => {
    [subject, property, value] = line.words().list() else panic("a fact has three words")
    Fact { subject, property, value }
  })

  store.create("db")
  _ = store.change("db", :add, batch)
}

fn answer_to(text: Str) -> Answer { search.run(store.open("db"), query.parse(text), ["broader"]) }

fn total_work(answer: Answer) -> Int {
  answer.work.values().sum(work => work.lookups + work.facts_read)
}

test "a collection's facts aren't all read again for each of its books" {
  given(n => "gift contains b{n}, b{n} title t{n}, gift title Gift")
  answer = answer_to("?c contains ?b, optional \{ ?c {each("donor", "title|нэр")} ?n }")
  expect answer.rows.size == items
  expect total_work(answer) < 30 * items
}
