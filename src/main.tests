// These tests run the real main on a simulated machine.
import file_details
import sim
import server/scenarios { CommandResult, check_all_or_nothing, check_concurrent, run_command }

const whole_state: List<Text> = [
  "db dump --index spo",
  "db dump --index pos",
  "db dump --index osp",
  "db dump --donors",
  "db shapes",
  "db check",
]

// Runs a command that has to succeed, and returns what it prints.
pub fn output_of(command: Str, input: Str = "") -> Text {
  ran = run_command(command, input: input)
  expect ran.stderr == "" and ran.exit_code == 0
  ran.stdout
}

pub fn refusal(exit_code: Int, message: Str) -> CommandResult {
  CommandResult { exit_code, stderr: "catalog: {message}\n" }
}

// Runs a scene on a machine that has the program, and no catalog.
fn with_no_catalog(scene: fn()) { scenarios.run(main, autostart: false, scene: scene) }

// Runs a scene on a machine whose catalog, db, has no facts.
pub fn with_empty_catalog(scene: fn()) {
  with_no_catalog(() => {
    expect output_of("db init") == ""
    scene()
  })
}

// Runs a scene on a machine whose catalog, db, has two facts.
pub fn with_catalog(scene: fn()) {
  with_empty_catalog(() => {
    _ = output_of("db add b1 topic algebra")
    _ = output_of("db add b2 title Geometry")
    scene()
  })
}

test "facts are added once, removed, and listed in each order" with scenarios {
  with_catalog(() => {
    expect output_of("db add b3 author Zaya") == "added 1 fact\n"
    expect output_of("db add b3 author ' Zaya'") == "added 0 facts\n"
    (b1, b2, b3) = ("b1\ttopic\talgebra\n", "b2\ttitle\tGeometry\n", "b3\tauthor\tZaya\n")
    expect output_of("db dump") == b1 + b2 + b3
    expect output_of("db dump --index pos") == b3 + b2 + b1
    expect output_of("db dump --index osp") == b2 + b3 + b1

    expect output_of("db remove b2 title Geometry") == "removed 1 fact\n"
    expect output_of("db remove b2 title Geometry") == "removed 0 facts\n"
    expect output_of("db init") == ""
    expect output_of("db dump") == b1 + b3
  })
}

// Runs a command that has to be refused with this advice, and to leave the catalog alone.
pub fn expect_refused(command: Str, advice: Str) {
  before = output_of("db dump --donors")
  ran = run_command(command)
  expect (ran.exit_code, ran.stdout) == (2, "")
  expect ran.stderr.contains(advice)
  expect output_of("db dump --donors") == before
}

pub const backup =
  "29\ttopic\tалгебр\nb1\ttitle\tАлгебр\nb1\ttopic\tалгебр\nалгебр\tbroader\tматематик\n"

pub const splits_two_ways = "id;title, full, long\n29;a, b, c\n"

test "the counts of shapes follow each change" with scenarios {
  with_catalog(() => {
    expect output_of("db shapes") == "1\ttitle\n1\ttopic\n"
    _ = output_of("db load -", "b1\ttitle\tA\nb3\ttitle\tB\nb3\ttopic\tx\nb3\ttopic\ty\n")
    expect output_of("db shapes") == "2\ttitle\ttopic\n1\ttitle\n"
    _ = output_of("db remove b2 title Geometry")
    expect output_of("db shapes") == "2\ttitle\ttopic\n"
  })
}

test "mistakes are refused" with scenarios {
  with_catalog(() => {
    expect run_command("bd add a b c") == refusal(1, "bd has no catalog; init makes one")
    expect run_command("bd add a ' ' c").exit_code == 2
    expect run_command("db add a ' ' c")
      == refusal(2, "a subject, a property or a value can't be blank or hold a zero byte")
  })
}

// Damages the byte of this file that `choose` picks.
fn flip_bit(path: Str, choose: fn([u8]) -> Int) {
  var contents = scenarios.read_file_bytes(path) else panic("the catalog has this file")
  at = choose(contents)
  contents[at] ^= 4
  scenarios.write_file(path, contents)
}

// The position of the last byte before the padding.
fn last_in_use(contents: [u8]) -> Int {
  contents.find_last_where(byte => byte != 0) else panic("the file isn't all padding")
}

// Damages the file where these bytes first come.
fn damage_at(path: Str, found: Str) {
  flip_bit(path, contents => contents.find_bytes(found) else panic("a page has these bytes"))
}

// A compacted file has no old pages, and the order of the others is spo, pos, osp and the ledger.
fn compact_and_damage_at(found: Str) {
  _ = output_of("db compact")
  damage_at("db/catalog-2.pages", found)
}

test "a lost or damaged head is never taken for an empty catalog" with scenarios {
  with_catalog(() => {
    scenarios.write_file("db/catalog.head", "")
    for command in ["db init", "db add a b c", "db dump"] {
      expect run_command(command) == refusal(3, "db is damaged: the head file can't be read")
    }

    scenarios.remove_file("db/catalog.head")
    for command in ["db init", "db check"] {
      expect run_command(command) == refusal(3, "db is damaged: the head file is missing")
    }
  })
}

test "every command reports damage if either file is lost or emptied" with scenarios {
  with_catalog(() => {
    path = each("db/catalog.head", "db/catalog-1.pages")
    if each(true, false) { scenarios.remove_file(path) } else { scenarios.write_file(path, "") }
    for command in whole_state + [
      "db init",
      "db add a b c",
      "db remove a b c",
      "db load -",
      "db unload -",
      "db compact",
      "db query '?a ?b ?c'",
    ] {
      expect (command, run_command(command).exit_code) == (command, 3)
    }
  })
}

test "a damaged byte is reported, or else changes no answer" (position: u16) with scenarios {
  with_catalog(() => {
    before = whole_state.map(command => output_of(command))

    // The live pages are at the start of the file's second block.
    (path, start) = each(("db/catalog.head", 0), ("db/catalog-1.pages", 4096))
    flip_bit(path, contents => start + Int(position) % (last_in_use(contents) + 1 - start))

    expect run_command("db check").exit_code == 3
    for at, command in whole_state {
      ran = run_command(command)
      expect ran == CommandResult { stdout: before[at] }
        or (ran.exit_code == 3 and ran.stdout == "")
    }
  })
}

test "a damaged page never gives a query a wrong answer, and isn't compacted away" with scenarios {
  with_catalog(() => {
    _ = output_of("db load -", summaries(50) + "algebra\tbroader\tmath\nb1\ttitle\tAlgebra\n")
    _ = output_of("db compact")
    reads = [
      `db query '?b topic under math, optional { ?b title ?t }'`,
      `db query 'select ?b ?p where ?b summary ?s, optional { ?b ?p ?s }'`,
      `db query 'select ?b where ?b ?p ?v'`,
    ]

    before = reads.map(command => output_of(command))
    flip_bit("db/catalog-2.pages", contents => last_in_use(contents) * each(0..=24) / 24)

    // Compacting mustn't give the damage a new checksum, or drop the page and go on.
    expect run_command("db compact").exit_code == 3
    expect run_command("db check").exit_code == 3
    for at, command in reads {
      ran = run_command(command)
      expect ran == CommandResult { stdout: before[at] }
        or (ran.exit_code == 3 and ran.stdout == "")
    }
  })
}

test "a pages file that's cut short or lost is reported" with scenarios {
  with_catalog(() => {
    command = each("db query '?a ?b ?c'", "db add a b c", "db compact")
    scenarios.write_file("db/catalog-1.pages", "")
    expect run_command(command) == refusal(3, "db is damaged: the pages file is cut short")
    scenarios.remove_file("db/catalog-1.pages")
    expect run_command(command) == refusal(3, "db is damaged: catalog-1.pages is missing")
  })
}

test "whatever fails, init makes a whole catalog or none" with scenarios {
  with_no_catalog(() => check_all_or_nothing("db init", reads: whole_state))
}

test "whatever fails, all three indexes have a change or none does" with scenarios {
  command = each("db add b3 title Physics", "db remove b1 topic algebra")
  with_catalog(() => check_all_or_nothing(command, reads: whole_state))
}

// Returns lines to load. About 20 of these facts fill a page.
fn summaries(count: Int) -> Text {
  List.filled_by(count, n => "lesson{n}\tsummary\t{"{n} ".repeat(60)}.\n").join("")
}

test "whatever fails, a load of many pages is whole or absent" with scenarios {
  with_catalog(() => check_all_or_nothing("db load -", input: summaries(30), reads: whole_state))
}

test "whatever fails, an unload that empties pages is whole or absent" with scenarios {
  with_catalog(() => {
    _ = output_of("db load -", summaries(50))
    check_all_or_nothing("db unload -", input: summaries(45), reads: whole_state)
  })
}

test "compacting keeps every fact, and frees the old file" with scenarios {
  with_catalog(() => {
    before = whole_state.map(command => output_of(command))
    expect output_of("db compact") == "compacted 8,192 bytes to 4,096\n"
    expect whole_state.map(command => output_of(command)) == before
    expect scenarios.read_file_bytes("db/catalog-1.pages") is none
  })
}

test "whatever fails, compacting loses nothing" with scenarios {
  with_catalog(() => check_all_or_nothing("db compact", reads: whole_state))
}

// After this, the next change compacts the catalog.
fn fill_with_old_pages() {
  for n in 0..15 { _ = output_of("db add b1 copy {n}") }
  expect scenarios.read_file_bytes("db/catalog-1.pages") is not none
}

test "a catalog that's mostly old pages compacts itself" with scenarios {
  with_catalog(() => {
    fill_with_old_pages()
    before = output_of("db dump")
    _ = output_of("db add b3 title Physics")
    expect scenarios.read_file_bytes("db/catalog-1.pages") is none
    expect output_of("db dump") == before + "b3\ttitle\tPhysics\n"
  })
}

test "whatever fails, a change that also compacts is whole or absent" with scenarios {
  with_catalog(() => {
    fill_with_old_pages()
    check_all_or_nothing("db add b3 title Physics", reads: whole_state)
  })
}

fn set_room(bytes: Int) {
  scenarios.main_host().edit_disk(disk => { disk.free_bytes = bytes })
}

fn catalog_files() -> List<Text> {
  paths = scenarios.main_host().edit_disk(disk => disk.files.keys())
  paths.filter(path => path.starts_with("db/")).sorted()
}

// Returns a fact's line. Unloading it takes under 20,000 bytes, and then compacting takes more.
fn load_bulky_fact() -> Text {
  bulky = "zine\ttext\t{"z".repeat(50_000)}\n"
  _ = output_of("db load -", summaries(100) + bulky)
  bulky
}

test "with no room to compact, a change is saved, and a later one compacts" with scenarios {
  with_catalog(() => {
    bulky = load_bulky_fact()
    set_room(20_000)
    expect output_of("db unload -", bulky) == "removed 1 fact\n"
    expect catalog_files() == ["db/catalog-1.pages", "db/catalog.head"]

    set_room(1_000_000)
    expect output_of("db add b3 title Physics") == "added 1 fact\n"
    expect catalog_files() == ["db/catalog-2.pages", "db/catalog.head"]
    expect output_of("db check") == "all three indexes hold the same 103 facts\n"
  })
}

test "a change or a compaction that doesn't fit leaves no unfinished copy" with scenarios {
  with_catalog(() => {
    bulky = load_bulky_fact()
    before = output_of("db dump")
    set_room(2_000)
    ran = run_command(each("db unload -", "db compact"), input: bulky)
    expect (ran.exit_code, ran.stdout) == (1, "")
    expect catalog_files() == ["db/catalog-1.pages", "db/catalog.head"]
    expect output_of("db dump") == before
  })
}

test "damage that a change only meets while compacting is reported" with scenarios {
  with_catalog(() => {
    bulky = load_bulky_fact()
    damage_at("db/catalog-1.pages", "50 50")  // This is in the summary of lesson50.
    before = output_of("db dump --index pos")

    expect run_command("db unload -", input: bulky).exit_code == 3
    expect catalog_files() == ["db/catalog-1.pages", "db/catalog.head"]
    expect output_of("db dump --index pos") == before
  })
}

test "whatever fails, a change with no room to compact is whole or absent" with scenarios {
  with_catalog(() => {
    bulky = load_bulky_fact()
    set_room(40_000)
    check_all_or_nothing("db unload -", input: bulky, reads: whole_state)
  })
}

table Concurrent | arguments: Str {
  add            | "db add b3 title Physics"
  remove         | "db remove b1 topic algebra"
  dump           | "db dump"
  compact        | "db compact"
}

test "two commands at once act as if one ran after the other" with scenarios {
  (first, second) = (each(Concurrent.all), each(Concurrent.all))
  with_catalog(() => check_concurrent(first.arguments, second.arguments, reads: whole_state))
}

// Runs a scene on a machine whose catalog, db, has the gifts of two donors who both number from 1.
pub fn with_two_donors(scene: fn()) {
  with_empty_catalog(() => {
    for (name, contents) in [
      ("nom.csv", "id,title,topic,next\n1,Алгебр,алгебр,2\n2,Бутархай,бутархай,\n"),
      ("nom-topics.tsv", "алгебр\tbroader\tматематик\nбутархай\tbroader\tматематик\n"),
      ("gerel.tsv", "1\ttitle\tТэгшитгэл\n1\ttopic\tалгебр\nалгебр\tbroader\tматематик\n"),
      ("nom-new.csv", "id,title,topic\n1,Алгебр 7,алгебр\n"),
    ] {
      scenarios.write_file(name, contents)
    }

    expect output_of("db load --donor nom --link next nom.csv nom-topics.tsv") == "added 7 facts\n"
    expect output_of("db load --donor gerel gerel.tsv") == "added 2 facts\n"
    scene()
  })
}

table DonorChange | arguments: Str {
  give            | "db load --donor gerel nom.csv nom-topics.tsv"
  take_back       | "db unload --donor nom nom.csv nom-topics.tsv"
  replace         | "db load --donor nom --replace nom-new.csv"
  withdraw        | "db withdraw gerel"
  remove          | "db remove алгебр broader математик"
  compact         | "db compact"
}

test "whatever fails, the facts and their donors change together or not at all" with scenarios {
  command = each(DonorChange.all).arguments
  with_two_donors(() => check_all_or_nothing(command, reads: whole_state))
}

test "donors' changes at once act as if one ran after the other" with scenarios {
  (first, second) = (each(DonorChange.all), each(DonorChange.give, DonorChange.withdraw))
  with_two_donors(() => check_concurrent(first.arguments, second.arguments, reads: whole_state))
}

test "wherever the disk fills up, a new edition is saved whole or not at all" with scenarios {
  // The change's own pages take under 40,000 bytes, and the copy that it then makes about 90,000.
  (room, is_saved, pages) =
    each((2_000, false, 1), (20_000, false, 1), (50_000, true, 1), (200_000, true, 2))
  with_catalog(() => {
    _ = output_of("db load --donor gerel -", summaries(100))
    others = output_of("db dump --donors")
    _ = output_of("db load --donor zaya -", "zine\ttext\t{"z".repeat(50_000)}\n")
    before = output_of("db dump --donors")

    set_room(room)
    ran = run_command("db load --donor zaya --replace -", input: "zine\ttext\tz\n")
    expect (ran.exit_code, ran.stdout)
      == if is_saved { (0, "added 1 fact\nremoved 1 fact\n") } else { (1, "") }
    expect catalog_files() == ["db/catalog-{pages}.pages", "db/catalog.head"]
    expect output_of("db dump --donors")
      == if is_saved { others + "zaya/zine\ttext\tz\tzaya\n" } else { before }
    expect output_of("db check") == "all three indexes hold the same 103 facts\n"
  })
}

test "damage to the record of donors is reported, and doesn't stop a query" with scenarios {
  with_two_donors(() => {
    reads = ["db dump", "db shapes", "db query '?b topic under математик'"]
    before = reads.map(command => output_of(command))
    compact_and_damage_at("Тэгшитгэл\0gerel")
    for command in ["db check", "db donors", "db dump --donors", "db add a b c"]
        + DonorChange.all.map(each => Str(each.arguments)) {
      ran = run_command(command)
      expect (command, ran.exit_code, ran.stdout) == (command, 3, "")
    }

    expect reads.map(command => output_of(command)) == before
  })
}

test "with one index damaged, another can be dumped with its donors" with scenarios {
  with_two_donors(() => {
    _ = output_of("db add b1 topic algebra")
    before = output_of("db dump --donors")
    compact_and_damage_at("Тэгшитгэл")
    expect run_command("db dump --donors").exit_code == 3
    _ = output_of("new init")
    _ = output_of("new load --format donors -", output_of("db dump --donors --index pos"))
    expect output_of("new dump --donors") == before
  })
}

// Copies db as `cp -al` does.
fn link_copy(name: Str) {
  io.make_folders("./{name}")
  for file in io.list_names("db") { file_details.make_hard_link("db/{file}", "./{name}/{file}") }
  io.sync("./{name}")
}

test "a hard-linked copy is a separate catalog" with scenarios {
  with_catalog(() => {
    before = output_of("db dump")
    link_copy("copy")
    expect output_of("db add b3 title B") == "added 1 fact\n"
    if each(true, false) { _ = output_of("copy compact") }
    expect output_of("copy add b4 title C") == "added 1 fact\n"
    expect output_of("db dump") == before + "b3\ttitle\tB\n"
    expect output_of("copy dump") == before + "b4\ttitle\tC\n"
  })
}

const both_catalogs: List<Text> = ["db dump", "db check", "copy dump", "copy check"]

test "whatever fails, a change to a hard-linked copy is whole or absent, and only its own"
    with scenarios {
  with_catalog(() => {
    before = output_of("db dump")
    link_copy("copy")
    check_all_or_nothing(each("copy add b3 title B", "copy compact"), reads: both_catalogs)
    expect output_of("db dump") == before
  })
}

const max_operations = 80

// Pauses a command before each of its file operations in turn, and calls `meanwhile`. Returns none
// if the command ended first.
fn run_interrupted(
  command: Str,
  meanwhile: concurrent fn() fails io.Error,
  first: Int = 1,
) -> CommandResult? {
  operation = each(first..=max_operations)
  (ran, paused) =
    sim.pause_at_file_operation(operation, 1m, () => run_command(command), _ => meanwhile())
  if paused is none { return none }
  expect operation < max_operations  // So no operation was left out.
  ran
}

test "hard-linked copies can both change at once" with scenarios {
  with_catalog(() => {
    before = output_of("db dump")
    link_copy("copy")
    (command, added) = each(("copy add b4 title C", "b4\ttitle\tC\n"), ("copy compact", ""))
    ran = run_interrupted("db add b3 title B", () => { _ = output_of(command) }) else return
    expect ran == CommandResult { stdout: "added 1 fact\n" }
    expect output_of("db dump") == before + "b3\ttitle\tB\n"
    expect output_of("copy dump") == before + added
  })
}

test "with no room for a copy of its own, a hard-linked catalog stays as it was" with scenarios {
  with_catalog(() => {
    _ = output_of("db load -", summaries(100))
    link_copy("copy")
    before = both_catalogs.map(command => output_of(command))
    set_room(30_000)
    ran = run_command("db add b3 title B")
    expect (ran.exit_code, ran.stdout) == (1, "")
    expect catalog_files() == ["db/catalog-1.pages", "db/catalog.head"]
    expect both_catalogs.map(command => output_of(command)) == before
  })
}

fn move_new_into_place() {
  io.rename("db", "old")
  io.rename("new", "db")
}

test "a catalog that's moved into place during a load is untouched" with scenarios {
  with_catalog(() => {
    before = output_of("db dump")
    _ = output_of("new init")
    _ = output_of("new add n1 title A")
    load = scenarios.start_command("db load -")
    load.type_text("b3\ttitle\tB\n")
    scenarios.wait(1s)
    move_new_into_place()
    load.close_input()
    expect load.wait_for_exit(1m) == 0
    expect output_of("db dump") == "n1\ttitle\tA\n"
    expect output_of("old dump") == before + "b3\ttitle\tB\n"
  })
}

fn files_of(folder: Path) -> List<(Text, List<u8>)> {
  io.list_names(folder).map(name => (copy name, io.read("{folder}/{name}")))
}

test "whenever its folder is replaced, a command only writes to the one that it began on"
    with scenarios {
  (command, compacts) = each(
    ("init", false),
    ("add b3 title B", false),
    ("add b3 title B", true),
    ("remove b1 topic algebra", false),
    ("load gift.tsv", false),
    ("unload gift.tsv", false),
    ("withdraw school", false),
    ("compact", false),
  )

  is_linked = each(false, true)
  with_catalog(() => {
    if compacts { fill_with_old_pages() }
    scenarios.write_file("gift.tsv", "b1\ttopic\talgebra\nb3\ttitle\tB\n")
    for (name, contents) in files_of("db") { scenarios.write_file("twin/{name}", contents) }
    for step in ["init", "add n1 title A", "compact"] { _ = output_of("new {step}") }
    replacement = files_of("new")
    if is_linked {
      io.rename("db", "first")
      io.rename("new", "second")
      file_details.make_symlink("first", "db")
      file_details.make_symlink("second", "new")
    }

    // A command has begun once it has made one file operation.
    ran = run_interrupted("db {command}", move_new_into_place, first: 2) else return
    expect files_of("db") == replacement
    expect ran == CommandResult { stdout: output_of("twin {command}") }
    expect files_of("old") == files_of("twin")
  })
}

test "whenever a catalog takes the place of an empty folder, init leaves it alone" with scenarios {
  with_no_catalog(() => {
    io.make_folders("db")
    for step in ["init", "add n1 title A"] { _ = output_of("new {step}") }
    replacement = files_of("new")
    ran = run_interrupted("db init", move_new_into_place) else return
    expect ran == CommandResult {}
    expect files_of("db") == replacement
  })
}

test "documents that are named like pages files stay as they are" with scenarios {
  with_catalog(() => {
    scenarios.write_file("db/catalog-2026.pages", "b9\ttitle\tZ\n")
    scenarios.write_file("db/catalog-2027.pages/essay.txt", "essay\n")
    _ = output_of(each("db add b3 title B", "db compact"))
    expect output_of("db load db/catalog-2026.pages") == "added 1 fact\n"
    expect scenarios.read_file("db/catalog-2027.pages/essay.txt") == "essay\n"
  })
}

test "a lost head is reported whatever the pages file's number, but a folder isn't such a file"
    with scenarios {
  with_catalog(() => {
    for _ in 0..3 { _ = output_of("db compact") }
    scenarios.remove_file("db/catalog.head")
    expect run_command("db init") == refusal(3, "db is damaged: the head file is missing")

    scenarios.write_file("docs/catalog-2027.pages/essay.txt", "essay\n")
    expect output_of("docs init") == ""
  })
}
