// These tests run the real main on a simulated machine.
import file_details
import sim
import server/scenarios { CommandResult, check_all_or_nothing, check_concurrent, run_command }

pub const whole_state: List<Text> = [
  "db dump --index spo",
  "db dump --index pos",
  "db dump --index osp",
  "db dump --donors",
  "db shapes",
  "db check",
]

// Runs a command that has to succeed, and returns what it prints.
pub fn output_of(command: Str, input: Str = "") -> Text {
  ran = run_command(command, input: input)
  expect ran.stderr == "" and ran.exit_code == 0
  ran.stdout
}

pub fn refusal(exit_code: Int, message: Str) -> CommandResult {
  CommandResult { exit_code, stderr: "catalog: {message}\n" }
}

// Runs a scene on a machine that has the program, and no catalog.
fn with_no_catalog(scene: fn()) { scenarios.run(main, autostart: false, scene: scene) }

// Runs a scene on a machine whose catalog, db, has no facts.
pub fn with_empty_catalog(scene: fn()) {
  with_no_catalog(() => {
    expect output_of("db init") == ""
    scene()
  })
}

// Runs a scene on a machine whose catalog, db, has two facts.
pub fn with_catalog(scene: fn()) {
  with_empty_catalog(() => {
    _ = output_of("db add b1 topic algebra")
    _ = output_of("db add b2 title Geometry")
    scene()
  })
}

test "facts are added once, removed, and listed in each order" with scenarios {
  with_catalog(() => {
    expect output_of("db add b3 author Zaya") == "added 1 fact\n"
    expect output_of("db add b3 author ' Zaya'") == "added 0 facts\n"
    (b1, b2, b3) = ("b1\ttopic\talgebra\n", "b2\ttitle\tGeometry\n", "b3\tauthor\tZaya\n")
    expect output_of("db dump") == b1 + b2 + b3
    expect output_of("db dump --index pos") == b3 + b2 + b1
    expect output_of("db dump --index osp") == b2 + b3 + b1

    expect output_of("db remove b2 title Geometry") == "removed 1 fact\n"
    expect output_of("db remove b2 title Geometry") == "removed 0 facts\n"
    expect output_of("db init") == ""
    expect output_of("db dump") == b1 + b3
  })
}

// Runs a command that has to be refused with this advice, and to leave the catalog alone.
pub fn expect_refused(command: Str, advice: Str) {
  before = output_of("db dump --donors")
  ran = run_command(command)
  expect (ran.exit_code, ran.stdout) == (2, "")
  expect ran.stderr.contains(advice)
  expect output_of("db dump --donors") == before
}

pub const backup =
  "29\ttopic\tалгебр\nb1\ttitle\tАлгебр\nb1\ttopic\tалгебр\nалгебр\tbroader\tматематик\n"

pub const splits_two_ways = "id;title, full, long\n29;a, b, c\n"

test "the counts of shapes follow each change" with scenarios {
  with_catalog(() => {
    expect output_of("db shapes") == "1\ttitle\n1\ttopic\n"
    _ = output_of("db load -", "b1\ttitle\tA\nb3\ttitle\tB\nb3\ttopic\tx\nb3\ttopic\ty\n")
    expect output_of("db shapes") == "2\ttitle\ttopic\n1\ttitle\n"
    _ = output_of("db remove b2 title Geometry")
    expect output_of("db shapes") == "2\ttitle\ttopic\n"
  })
}

test "mistakes are refused" with scenarios {
  with_catalog(() => {
    expect run_command("bd add a b c") == refusal(1, "bd has no catalog; init makes one")
    expect run_command("bd add a ' ' c").exit_code == 2
    expect run_command("db add a ' ' c")
      == refusal(2, "a subject, a property or a value can't be blank or hold a zero byte")
  })
}

test "whatever fails, init makes a whole catalog or none" with scenarios {
  with_no_catalog(() => check_all_or_nothing("db init", reads: whole_state))
}

test "whatever fails, all three indexes have a change or none does" with scenarios {
  command = each("db add b3 title Physics", "db remove b1 topic algebra")
  with_catalog(() => check_all_or_nothing(command, reads: whole_state))
}

// Returns lines to load. About 20 of these facts fill a page.
pub fn summaries(count: Int) -> Text {
  List.filled_by(count, n => "lesson{n}\tsummary\t{"{n} ".repeat(60)}.\n").join("")
}

test "whatever fails, a load of many pages is whole or absent" with scenarios {
  with_catalog(() => check_all_or_nothing("db load -", input: summaries(30), reads: whole_state))
}

test "whatever fails, an unload that empties pages is whole or absent" with scenarios {
  with_catalog(() => {
    _ = output_of("db load -", summaries(50))
    check_all_or_nothing("db unload -", input: summaries(45), reads: whole_state)
  })
}

test "compacting keeps every fact, and frees the old file" with scenarios {
  with_catalog(() => {
    before = whole_state.map(command => output_of(command))
    expect output_of("db compact") == "compacted 8,192 bytes to 4,096\n"
    expect whole_state.map(command => output_of(command)) == before
    expect scenarios.read_file_bytes("db/catalog-1.pages") is none
  })
}

test "whatever fails, compacting loses nothing" with scenarios {
  with_catalog(() => check_all_or_nothing("db compact", reads: whole_state))
}

// After this, the next change compacts the catalog.
fn fill_with_old_pages() {
  for n in 0..15 { _ = output_of("db add b1 copy {n}") }
  expect scenarios.read_file_bytes("db/catalog-1.pages") is not none
}

test "a catalog that's mostly old pages compacts itself" with scenarios {
  with_catalog(() => {
    fill_with_old_pages()
    before = output_of("db dump")
    _ = output_of("db add b3 title Physics")
    expect scenarios.read_file_bytes("db/catalog-1.pages") is none
    expect output_of("db dump") == before + "b3\ttitle\tPhysics\n"
  })
}

test "whatever fails, a change that also compacts is whole or absent" with scenarios {
  with_catalog(() => {
    fill_with_old_pages()
    check_all_or_nothing("db add b3 title Physics", reads: whole_state)
  })
}

pub fn catalog_files() -> List<Text> {
  paths = scenarios.main_host().edit_disk(disk => disk.files.keys())
  paths.filter(path => path.starts_with("db/")).sorted()
}

// Returns a fact's line. Unloading it takes under 20,000 bytes, and then compacting takes more.
pub fn load_bulky_fact() -> Text {
  bulky = "zine\ttext\t{"z".repeat(50_000)}\n"
  _ = output_of("db load -", summaries(100) + bulky)
  bulky
}

table Concurrent | arguments: Str {
  add            | "db add b3 title Physics"
  remove         | "db remove b1 topic algebra"
  dump           | "db dump"
  compact        | "db compact"
}

test "two commands at once act as if one ran after the other" with scenarios {
  (first, second) = (each(Concurrent.all), each(Concurrent.all))
  with_catalog(() => check_concurrent(first.arguments, second.arguments, reads: whole_state))
}

// Runs a scene on a machine whose catalog, db, has the gifts of two donors who both number from 1.
pub fn with_two_donors(scene: fn()) {
  with_empty_catalog(() => {
    for (name, contents) in [
      ("nom.csv", "id,title,topic,next\n1,Алгебр,алгебр,2\n2,Бутархай,бутархай,\n"),
      ("nom-topics.tsv", "алгебр\tbroader\tматематик\nбутархай\tbroader\tматематик\n"),
      ("gerel.tsv", "1\ttitle\tТэгшитгэл\n1\ttopic\tалгебр\nалгебр\tbroader\tматематик\n"),
      ("nom-new.csv", "id,title,topic\n1,Алгебр 7,алгебр\n"),
    ] {
      scenarios.write_file(name, contents)
    }

    expect output_of("db load --donor nom --link next nom.csv nom-topics.tsv") == "added 7 facts\n"
    expect output_of("db load --donor gerel gerel.tsv") == "added 2 facts\n"
    scene()
  })
}

pub table DonorChange | arguments: Str {
  give                | "db load --donor gerel nom.csv nom-topics.tsv"
  take_back           | "db unload --donor nom nom.csv nom-topics.tsv"
  replace             | "db load --donor nom --replace nom-new.csv"
  withdraw            | "db withdraw gerel"
  remove              | "db remove алгебр broader математик"
  compact             | "db compact"
}

test "whatever fails, the facts and their donors change together or not at all" with scenarios {
  command = each(DonorChange.all).arguments
  with_two_donors(() => check_all_or_nothing(command, reads: whole_state))
}

test "donors' changes at once act as if one ran after the other" with scenarios {
  (first, second) = (each(DonorChange.all), each(DonorChange.give, DonorChange.withdraw))
  with_two_donors(() => check_concurrent(first.arguments, second.arguments, reads: whole_state))
}

// Copies db as `cp -al` does.
pub fn link_copy(name: Str) {
  io.make_folders("./{name}")
  for file in io.list_names("db") { file_details.make_hard_link("db/{file}", "./{name}/{file}") }
  io.sync("./{name}")
}

test "a hard-linked copy is a separate catalog" with scenarios {
  with_catalog(() => {
    before = output_of("db dump")
    link_copy("copy")
    expect output_of("db add b3 title B") == "added 1 fact\n"
    if each(true, false) { _ = output_of("copy compact") }
    expect output_of("copy add b4 title C") == "added 1 fact\n"
    expect output_of("db dump") == before + "b3\ttitle\tB\n"
    expect output_of("copy dump") == before + "b4\ttitle\tC\n"
  })
}

pub const both_catalogs: List<Text> = ["db dump", "db check", "copy dump", "copy check"]

test "whatever fails, a change to a hard-linked copy is whole or absent, and only its own"
    with scenarios {
  with_catalog(() => {
    before = output_of("db dump")
    link_copy("copy")
    check_all_or_nothing(each("copy add b3 title B", "copy compact"), reads: both_catalogs)
    expect output_of("db dump") == before
  })
}

const max_operations = 80

// Pauses a command before each of its file operations in turn, and calls `meanwhile`. Returns none
// if the command ended first.
fn run_interrupted(
  command: Str,
  meanwhile: concurrent fn() fails io.Error,
  first: Int = 1,
) -> CommandResult? {
  operation = each(first..=max_operations)
  (ran, paused) =
    sim.pause_at_file_operation(operation, 1m, () => run_command(command), _ => meanwhile())
  if paused is none { return none }
  expect operation < max_operations  // So no operation was left out.
  ran
}

test "hard-linked copies can both change at once" with scenarios {
  with_catalog(() => {
    before = output_of("db dump")
    link_copy("copy")
    (command, added) = each(("copy add b4 title C", "b4\ttitle\tC\n"), ("copy compact", ""))
    ran = run_interrupted("db add b3 title B", () => { _ = output_of(command) }) else return
    expect ran == CommandResult { stdout: "added 1 fact\n" }
    expect output_of("db dump") == before + "b3\ttitle\tB\n"
    expect output_of("copy dump") == before + added
  })
}

fn move_new_into_place() {
  io.rename("db", "old")
  io.rename("new", "db")
}

test "a catalog that's moved into place during a load is untouched" with scenarios {
  with_catalog(() => {
    before = output_of("db dump")
    _ = output_of("new init")
    _ = output_of("new add n1 title A")
    load = scenarios.start_command("db load -")
    load.type_text("b3\ttitle\tB\n")
    scenarios.wait(1s)
    move_new_into_place()
    load.close_input()
    expect load.wait_for_exit(1m) == 0
    expect output_of("db dump") == "n1\ttitle\tA\n"
    expect output_of("old dump") == before + "b3\ttitle\tB\n"
  })
}

fn files_of(folder: Path) -> List<(Text, List<u8>)> {
  io.list_names(folder).map(name => (copy name, io.read("{folder}/{name}")))
}

test "whenever its folder is replaced, a command only writes to the one that it began on"
    with scenarios {
  (command, compacts) = each(
    ("init", false),
    ("add b3 title B", false),
    ("add b3 title B", true),
    ("remove b1 topic algebra", false),
    ("load gift.tsv", false),
    ("unload gift.tsv", false),
    ("withdraw school", false),
    ("compact", false),
  )

  is_linked = each(false, true)
  with_catalog(() => {
    if compacts { fill_with_old_pages() }
    scenarios.write_file("gift.tsv", "b1\ttopic\talgebra\nb3\ttitle\tB\n")
    for (name, contents) in files_of("db") { scenarios.write_file("twin/{name}", contents) }
    for step in ["init", "add n1 title A", "compact"] { _ = output_of("new {step}") }
    replacement = files_of("new")
    if is_linked {
      io.rename("db", "first")
      io.rename("new", "second")
      file_details.make_symlink("first", "db")
      file_details.make_symlink("second", "new")
    }

    // A command has begun once it has made one file operation.
    ran = run_interrupted("db {command}", move_new_into_place, first: 2) else return
    expect files_of("db") == replacement
    expect ran == CommandResult { stdout: output_of("twin {command}") }
    expect files_of("old") == files_of("twin")
  })
}

test "whenever a catalog takes the place of an empty folder, init leaves it alone" with scenarios {
  with_no_catalog(() => {
    io.make_folders("db")
    for step in ["init", "add n1 title A"] { _ = output_of("new {step}") }
    replacement = files_of("new")
    ran = run_interrupted("db init", move_new_into_place) else return
    expect ran == CommandResult {}
    expect files_of("db") == replacement
  })
}

test "documents that are named like pages files stay as they are" with scenarios {
  with_catalog(() => {
    scenarios.write_file("db/catalog-2026.pages", "b9\ttitle\tZ\n")
    scenarios.write_file("db/catalog-2027.pages/essay.txt", "essay\n")
    _ = output_of(each("db add b3 title B", "db compact"))
    expect output_of("db load db/catalog-2026.pages") == "added 1 fact\n"
    expect scenarios.read_file("db/catalog-2027.pages/essay.txt") == "essay\n"
  })
}
