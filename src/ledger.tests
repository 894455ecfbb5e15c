// Compares the catalog with a plain model, which is a set of all the gifts, the school's included.
import codec
import io
import random
import system { FakeDisk }
import ./changes { Change, Counts }
import ./store

with Fs, Disk, FileInfo, FileControl = FakeDisk.new()

// Few names, so that changes overlap. Some are prefixes of others.
const words: List<facts.Term> = ["a", "ab", "b"]
const names: List<Donor> = ["nom", "no", "school"]

type Trial { rng: random.Rng, padding: Text, given: Set<Gift> = Set() }

fn Trial.any_word(edit self) -> facts.Term { "{@padding}{words[@rng.below(words.size)]}" }
fn Trial.any_donor(edit self) -> Donor { names[@rng.below(names.size)] }

fn Trial.any_facts(edit self) -> List<Fact> {
  List.filled_by(@rng.below(20), _ => {
    Fact { subject: @any_word(), property: @any_word(), value: @any_word() }
  })
}

fn Trial.any_gifts(edit self) -> List<Gift> {
  @any_facts().map(fact => Gift { fact, donor: @any_donor() })
}

fn Trial.any_change(edit self) -> Change {
  match @rng.below(8) {
    0 => :add(@any_facts())
    1 => :remove(@any_facts())
    2 | 3 => :take_back(@any_gifts() + @given.keys().filter(_ => @rng.chance(0.2)))
    4 => :withdraw(@any_donor())
    5 => :replace(@any_donor(), @any_facts())
    else => :give(@any_gifts())
  }
}

fn Trial.facts(self) -> Set<Fact> { Set.of(@given.map(gift => copy gift.fact)) }

fn Trial.apply(edit self, change: Change) -> Counts {
  before = @facts()
  match change {
    :add(batch) => @given.extend(batch.map(fact => Gift { fact, donor: "school" }))
    :remove(batch) => @given.retain(gift => not batch.has(gift.fact))
    :give(batch) => @given.extend(batch)
    :take_back(batch) => @given.retain(gift => not batch.has(gift))
    :withdraw(donor) => @given.retain(gift => gift.donor != donor)
    :replace(donor, batch) => {
      @given.retain(gift => gift.donor != donor)
      @given.extend(batch.map(fact => Gift { fact, donor }))
    }
  }

  Counts { gained: @facts().difference(before).size, lost: before.difference(@facts()).size }
}

fn saved_gifts(order: Order) -> List<Gift> {
  var catalog = store.open("db"), found = List<Gift>()
  catalog.check()
  catalog.scan_donors(order, (fact, donors) => {
    for donor in donors { found.push(Gift { fact, donor }) }
  })

  found
}

test "after any changes, the catalog has just the model's gifts, in order" (seed: u32) {
  store.create("db")

  // With padding, a page holds about five gifts.
  var trial = Trial { rng: random.new(seed), padding: "x".repeat(each(0, 280)) }
  for _ in 0..8 {
    change = trial.any_change()
    expect store.change(store.open_folder("db"), change) == trial.apply(change)

    // A change that fills the disk while compacting may be made twice.
    if trial.rng.chance(0.2) {
      expect store.change(store.open_folder("db"), change) == Counts {}
    }

    if trial.rng.chance(0.2) { _ = store.compact(store.open_folder("db")) }
    order = Order.all[trial.rng.below(3)]
    expect saved_gifts(order) == trial.given.keys().sorted_by(gift => {
      (order.parts().map(part => copy gift.fact.at(part)), copy gift.donor)
    })
  }
}

fn from_hex(text: Str) -> List<u8> { codec.from_hex(text) else panic("the text is hex") }

// The program wrote these files before it knew of donors.
fn write_old_catalog() {
  head = "636174616c6f67206f662066616374730a7d14b1938436045c166f501edb01a301b82e861a23ad42d746"
    + "87ab13c6fcfa182f0051623100746f70696300616c6765627261001bc138b8d602182f861a23ad42d74687ab"
    + "13c6fcfa182f182f527469746c650047656f6d65747279006232001bfc7c9da402182f861a23ad42d74687ab"
    + "13c6fcfa1830185e5247656f6d65747279006232007469746c65001b4ec4dde4021830818090646145746f70"
    + "696382d02c536c01410161457469746c6582d02c536c014101190010"
  var pages = from_hex(
    "c11deba2022ad72ce051623100746f70696300616c676562726100005132007469746c650047656f6d65747279"
      + "0001c11deba2022ad72ce0527469746c650047656f6d657472790062320000506f70696300616c6765627261"
      + "0062310001c11deba2022ad72ce05247656f6d65747279006232007469746c65000051616c67656272610062"
      + "3100746f706963"
  )

  pages.grow_to(4096, 0)
  io.make_folders("db")
  io.save("db/catalog.head", from_hex(head))
  io.save("db/catalog-1.pages", pages)
}

test "the school gives all the facts in a catalog from before there were donors" {
  write_old_catalog()
  b1 = Gift { fact: Fact { subject: "b1", property: "topic", value: "algebra" }, donor: "school" }
  b2 = Gift { fact: Fact { subject: "b2", property: "title", value: "Geometry" }, donor: "school" }
  expect saved_gifts(:spo) == [b1, b2]

  expect store.change(store.open_folder("db"), :give([Gift { ..b1, donor: "nom" }])) == Counts {}
  expect saved_gifts(:spo) == [Gift { ..b1, donor: "nom" }, b1, b2]
  expect store.change(store.open_folder("db"), :withdraw("school")) == Counts { lost: 1 }
  expect saved_gifts(:spo) == [Gift { ..b1, donor: "nom" }]
}

test "the ledger's pages don't count as old ones" {
  store.create("db")
  fact = Fact { subject: "b1", property: "text", value: "z".repeat(10_000) }
  var batch = List<Gift>()
  for n in 0..20 { batch.push(Gift { fact, donor: "{n}".repeat(10_000) }) }
  _ = store.change(store.open_folder("db"), :give(batch))
  expect io.list_names("db") == ["catalog-1.pages", "catalog.head"]
}
