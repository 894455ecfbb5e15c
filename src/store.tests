import file_details
import random
import sim
import system { FakeDisk }
import ./fixtures { given_facts }
import ./folders { pages_name }
import ./gifts { Gift }
import ./pages { Damaged }
import ./tree { Action, Tree }

with Fs, Disk, FileInfo, FileControl = FakeDisk.new()

// Few terms, so that changes overlap. One is a prefix of another.
type Word = a | ab | b
data Step { action: Action, batch: List<(Word, Word, Word)>, compacts: Bool }

fn fact_from(words: (Word, Word, Word)) -> Fact {
  Fact { subject: words.0.name, property: words.1.name, value: words.2.name }
}

fn Store.facts_in(edit self, order: Order) -> Set<Fact> {
  var found = Set<Fact>()
  @scan(order, [], fact => { expect found.add(fact) })
  found
}

test "after any changes, each index holds what a plain set does" (changes: [Step; 4]) {
  create("db")
  var expected = Set<Fact>()
  for step in changes {
    batch = step.batch.map(fact_from)
    size_before = expected.size
    if step.action is :add {
      expected.extend(batch)
    } else {
      expected.retain(held => not batch.has(held))
    }

    growth = expected.size - size_before
    expect change(open_folder("db"), if step.action is :add { :add(batch) } else { :remove(batch) })
      == Counts { gained: max(growth, 0), lost: max(-growth, 0) }
    if step.compacts { _ = compact(open_folder("db")) }
    var store = open("db")
    store.check()
    for order in Order.all { expect store.facts_in(order) == expected }
  }
}

test "a reader keeps its view while the catalog is changed and compacted" {
  fact = fact_from((:a, :b, :ab))
  given_facts([fact])
  var reader = open("db")
  _ = change(open_folder("db"), :remove([fact]))
  _ = compact(open_folder("db"))
  expect reader.facts_in(:pos) == Set.of([fact])
}

test "compacting leaves the same people able to read and change the catalog" {
  create("db")
  mode = each(0o600, 0o664)
  for name in io.list_names("db") { file_details.chmod("db/{name}", mode) }
  _ = compact(open_folder("db"))
  for name in io.list_names("db") {
    details = file_details.metadata("db/{name}", follow: true) else panic("a listed file exists")
    expect details.mode & 0o777 == mode
  }
}

fn long_fact(subject: facts.Term, size: Size) -> Fact {
  Fact { subject, property: "text", value: subject + "z".repeat(size) }
}

// Makes a catalog and its twin, and returns the facts to keep and those to remove. Removing them
// rewrites some of the others' pages, and leaves enough old ones to call for a compaction.
fn catalog_to_thin_out(fact_bytes: Size) -> (List<Fact>, List<Fact>) {
  kept = [fact_from((:a, :a, :a))] + List.filled_by(8, n => long_fact("book{n}", fact_bytes))
  unwanted: List<Fact> = [long_fact("book1a", 1), long_fact("zine", 8 * fact_bytes + 30_000)]
  for folder in ["db", "twin"] {
    create("./{folder}")
    _ = change(open_folder("./{folder}"), :add(kept + unwanted))
  }

  (kept, unwanted)
}

// Returns the room that a removal's own pages need, and the room that a copy needs, by trying it on
// the twin. A large change has written some of its own pages before the copy begins.
fn room_to_remove(batch: [Fact]) -> (Int, Int) {
  var store = recover(open_folder("twin"))
  _ = store.apply(:remove(batch))
  written_early = open_folder("twin").open(pages_name(1)).size() - store.head.pages_size
  store.pages.sync()
  own_bytes = store.pages.size() - store.head.pages_size
  store.move_to_new_file(open_folder("twin"))
  store.pages.sync()
  (own_bytes, written_early + store.pages.size())
}

fn saved_facts(folder: Path = "db") -> Set<Fact> {
  var store = open(folder)
  store.check()
  store.facts_in(:spo)
}

fn expect_nothing_unfinished() {
  head = read_head(open_folder("db"))
  expect io.list_names("db") == [pages_name(head.generation), "catalog.head"]
  expect open_folder("db").open(pages_name(head.generation)).size() == head.pages_size
}

test "a change is saved if its own pages fit, and compacts if the copy does" {
  // The larger facts fill the pages' buffer, so the disk can also fill up before a commit.
  (kept, unwanted) = catalog_to_thin_out(each(2_000, 150_000))
  (own_bytes, copy_bytes) = room_to_remove(unwanted)
  expect 0 < own_bytes < copy_bytes

  // Where the pages fit exactly, the head doesn't.
  room = each(own_bytes / 2, own_bytes, (own_bytes + copy_bytes) / 2, copy_bytes) + each(0, 1000)
  Fs.free_bytes = room
  if room > own_bytes {
    expect change(open_folder("db"), :remove(unwanted)) == Counts { lost: 2 }
  } else {
    expect change(open_folder("db"), :remove(unwanted)) fails io.Error { reason: :full, .. }
  }

  expect_nothing_unfinished()
  expect read_head(open_folder("db")).generation == if room > copy_bytes { 2 } else { 1 }
  Disk.restart(0)
  expect saved_facts() == Set.of(if room > own_bytes { kept } else { kept + unwanted })
}

// Removes facts with just this much more room than a copy's pages take, and with other faults too.
fn check_removal_under_faults(spare_room: Int, replay: Str = "") {
  (kept, unwanted) = catalog_to_thin_out(1_000)
  Fs.free_bytes = room_to_remove(unwanted).1 + spare_room
  removed: Int? = simulate(
    replay: replay,
    () => some(change(open_folder("db"), :remove(unwanted)).lost) catch _ { none },
  )
  expect removed is none | some(2)

  for loses_power in [false, true] {
    if loses_power { Disk.restart(Sim.below(9)) }
    found = saved_facts()
    expect found == Set.of(kept) or (removed is none and found == Set.of(kept + unwanted))
  }
}

test "whatever else fails when a copy fills the disk, a change is whole, and lasts if it succeeded" {
  check_removal_under_faults(spare_room: 0)
}

test "a disk that only says it's full at a sync loses nothing, even if the head was replaced" {
  replay = "error(Disk.sync_yielding, {each(1..=5)}, failed(full))"
  check_removal_under_faults(spare_room: 1000, replay: replay)
}

// The bytes of each file in these folders, by its path.
fn files_in(folders: [Text]) -> Map<Text, List<u8>> {
  var found = Map<Text, List<u8>>()
  for folder in folders {
    for name in io.list_names("./{folder}") {
      found["{folder}/{name}"] = io.read("./{folder}/{name}")
    }
  }

  found
}

// Adds the fact or compacts, and may lose power partway. Returns whether it was reported as done.
fn write_to(folder: Path, fact: Fact?, edit rng: random.Rng) -> Bool {
  loses_power = rng.chance(0.4)
  if loses_power { Disk.power_loss_after = rng.below(16) }
  is_done = {
    if fact is some(added) {
      _ = change(open_folder(folder), :add([added]))
    } else {
      _ = compact(open_folder(folder))
    }

    true
  } catch io.Error(_) {
    false
  }

  expect is_done or loses_power
  if loses_power { Disk.restart(rng.below(9)) }
  is_done
}

test "however catalogs share files, writing to one changes no byte of another" (seed: u32) {
  var rng = random.new(seed), expected = Map<Text, Set<Fact>>()
  create("0")
  expected["0"] = Set()
  for turn in 0..12 {
    name = "{rng.below(expected.size)}"
    if rng.chance(0.3) {
      twin = "{expected.size}"
      io.make_folders("./{twin}")
      for file in io.list_names("./{name}") {
        file_details.make_hard_link("./{name}/{file}", "./{twin}/{file}")
      }

      io.sync("./{twin}")
      expected[twin] = expected[name]
    }

    others = expected.keys().filter(other => other != name)
    (before, fact, compacts) = (files_in(others), long_fact("b{turn}", 1), rng.chance(0.3))
    is_done = write_to("./{name}", if compacts { none } else { fact }, edit rng)
    expect files_in(others) == before

    if not compacts and (is_done or saved_facts("./{name}").has(fact)) {
      _ = expected[name].add(fact)
    }

    for folder, held in expected { expect saved_facts("./{folder}") == held }
  }
}

test "a run clears away the catalog's leftovers, and touches no name that isn't reserved" (
  seed: u32,
) {
  var rng = random.new(seed)
  create("db")
  for turn in 0..12 {
    present = read_head(open_folder("db")).generation
    numbers = [present - rng.between(2, 4), present + rng.between(2, 4), 2026]
    names: List<Text> = numbers.map(pages_name) + ["catalog-0{present}.pages", "catalog.head.bak"]
    documents = names.map(name => if rng.chance(0.5) { "{name}" } else { "{name}/essay" })
    for document in documents { Fs.files["db/{document}"] = copy document.bytes }
    io.sync_tree("db")

    is_done = write_to("db", if rng.chance(0.6) { none } else { long_fact("b{turn}", 1) }, edit rng)
    for document in documents { expect open_folder("db").read_text(document) == document }
    for name in names { io.remove_tree("db/{name}") }
    if is_done { expect_nothing_unfinished() }
  }
}

test "check notices an index with a fact missing or replaced" {
  fact = fact_from((:a, :b, :ab))
  given_facts([fact])
  var store = recover(open_folder("db"))
  order = each(Order.all)
  others = [fact_from((:a, :b, :b))].first_items(each(0, 1))
  store.head.indexes[Int(order)] =
    Tree {}.changed(edit store.pages, :add, order.sorted_keys(others))
  expect store.check() fails Damaged { .. }
}

test "check notices a wrong census" {
  given_facts([fact_from((:a, :b, :ab))])
  var store = open("db")
  store.head.census = Census {}
  expect store.check() fails Damaged { what: "the counts of shapes don't match the facts" }
}

test "check notices a gift whose fact is missing, and a key that isn't a gift" {
  create("db")
  _ = change(open_folder("db"), :give([Gift { fact: fact_from((:a, :b, :ab)), donor: "nom" }]))
  var store = recover(open_folder("db"))
  missing = Gift { fact: fact_from((:a, :b, :a)), donor: "nom" }
  key = each(missing.key(), Order.spo.key(fact_from((:a, :b, :ab))))
  store.head.ledger.tree = store.head.ledger.tree.changed(edit store.pages, :add, [key])
  expect store.check() fails Damaged { .. }
}
