// Fills a catalog and asks it questions, for tests that run on a FakeDisk.
import ./facts { Fact }
import ./query { Query }
import ./answers { Answer }
import ./store

// Adds these facts to the catalog in "db", which is made if it isn't there yet.
pub fn given_facts(batch: [Fact]) {
  store.create("db")
  _ = store.change(store.open_folder("db"), :add(batch))
}

// The same, for facts of three words each, with commas between them.
pub fn given(text: Str) {
  given_facts(text.split(',').map(line => {
    [subject, property, value] = line.words().list() else panic("a fact has three words")
    facts.fact(subject, property, value) else panic("a word is a term")
  }))
}

pub fn answer_to(text: Str) -> Answer { answer_to_parsed(query.parse(text)) }

pub fn answer_to_parsed(asked: Query) -> Answer {
  answers.find(store.open("db"), asked, ["broader"])
}
