// These tests run the real main on a simulated machine.
import file_details
import sim
import server/scenarios { CommandResult, check_all_or_nothing, check_concurrent, run_command }

pub const whole_state: List<Text> = [
  "db dump --index spo",
  "db dump --index pos",
  "db dump --index osp",
  "db dump --donors",
  "db shapes",
  "db check",
]

// Runs a command that has to succeed, and returns what it prints.
pub fn output_of(command: Str, input: Str = "") -> Text {
  ran = run_command(command, input: input)
  expect ran.stderr == "" and ran.exit_code == 0
  ran.stdout
}

pub fn refusal(exit_code: Int, message: Str) -> CommandResult {
  CommandResult { exit_code, stderr: "catalog: {message}\n" }
}

// Runs a scene on a machine that has the program, and no catalog.
pub fn with_no_catalog(scene: fn()) { scenarios.run(main, autostart: false, scene: scene) }

// Runs a scene on a machine whose catalog, db, has no facts.
pub fn with_empty_catalog(scene: fn()) {
  with_no_catalog(() => {
    expect output_of("db init") == ""
    scene()
  })
}

// Runs a scene on a machine whose catalog, db, has two facts.
pub fn with_catalog(scene: fn()) {
  with_empty_catalog(() => {
    _ = output_of("db add b1 topic algebra")
    _ = output_of("db add b2 title Geometry")
    scene()
  })
}

test "facts are added once, removed, and listed in each order" with scenarios {
  with_catalog(() => {
    expect output_of("db add b3 author Zaya") == "added 1 fact\n"
    expect output_of("db add b3 author ' Zaya'") == "added 0 facts\n"
    (b1, b2, b3) = ("b1\ttopic\talgebra\n", "b2\ttitle\tGeometry\n", "b3\tauthor\tZaya\n")
    expect output_of("db dump") == b1 + b2 + b3
    expect output_of("db dump --index pos") == b3 + b2 + b1
    expect output_of("db dump --index osp") == b2 + b3 + b1

    expect output_of("db remove b2 title Geometry") == "removed 1 fact\n"
    expect output_of("db remove b2 title Geometry") == "removed 0 facts\n"
    expect output_of("db init") == ""
    expect output_of("db dump") == b1 + b3
  })
}

// Runs a command that has to be refused with this advice, and to leave the catalog alone.
pub fn expect_refused(command: Str, advice: Str) {
  before = output_of("db dump --donors")
  ran = run_command(command)
  expect (ran.exit_code, ran.stdout) == (2, "")
  expect ran.stderr.contains(advice)
  expect output_of("db dump --donors") == before
}

pub const backup =
  "29\ttopic\tалгебр\nb1\ttitle\tАлгебр\nb1\ttopic\tалгебр\nалгебр\tbroader\tматематик\n"

pub const splits_two_ways = "id;title, full, long\n29;a, b, c\n"

test "the counts of shapes follow each change" with scenarios {
  with_catalog(() => {
    expect output_of("db shapes") == "1\ttitle\n1\ttopic\n"
    _ = output_of("db load -", "b1\ttitle\tA\nb3\ttitle\tB\nb3\ttopic\tx\nb3\ttopic\ty\n")
    expect output_of("db shapes") == "2\ttitle\ttopic\n1\ttitle\n"
    _ = output_of("db remove b2 title Geometry")
    expect output_of("db shapes") == "2\ttitle\ttopic\n"
  })
}

test "mistakes are refused" with scenarios {
  with_catalog(() => {
    expect run_command("bd add a b c") == refusal(1, "bd has no catalog; init makes one")
    expect run_command("bd add a ' ' c").exit_code == 2
    expect run_command("db add a ' ' c")
      == refusal(2, "a subject, a property or a value can't be blank or hold a zero byte")
  })
}

// Returns lines to load. About 20 of these facts fill a page.
pub fn summaries(count: Int) -> Text {
  List.filled_by(count, n => "lesson{n}\tsummary\t{"{n} ".repeat(60)}.\n").join("")
}

test "compacting keeps every fact, and frees the old file" with scenarios {
  with_catalog(() => {
    before = whole_state.map(command => output_of(command))
    expect output_of("db compact") == "compacted 8,192 bytes to 4,096\n"
    expect whole_state.map(command => output_of(command)) == before
    expect scenarios.read_file_bytes("db/catalog-1.pages") is none
  })
}

// After this, the next change compacts the catalog.
pub fn fill_with_old_pages() {
  for n in 0..15 { _ = output_of("db add b1 copy {n}") }
  expect scenarios.read_file_bytes("db/catalog-1.pages") is not none
}

test "a catalog that's mostly old pages compacts itself" with scenarios {
  with_catalog(() => {
    fill_with_old_pages()
    before = output_of("db dump")
    _ = output_of("db add b3 title Physics")
    expect scenarios.read_file_bytes("db/catalog-1.pages") is none
    expect output_of("db dump") == before + "b3\ttitle\tPhysics\n"
  })
}

pub fn catalog_files() -> List<Text> {
  paths = scenarios.main_host().edit_disk(disk => disk.files.keys())
  paths.filter(path => path.starts_with("db/")).sorted()
}

// Returns a fact's line. Unloading it takes under 20,000 bytes, and then compacting takes more.
pub fn load_bulky_fact() -> Text {
  bulky = "zine\ttext\t{"z".repeat(50_000)}\n"
  _ = output_of("db load -", summaries(100) + bulky)
  bulky
}

// Runs a scene on a machine whose catalog, db, has the gifts of two donors who both number from 1.
pub fn with_two_donors(scene: fn()) {
  with_empty_catalog(() => {
    for (name, contents) in [
      ("nom.csv", "id,title,topic,next\n1,Алгебр,алгебр,2\n2,Бутархай,бутархай,\n"),
      ("nom-topics.tsv", "алгебр\tbroader\tматематик\nбутархай\tbroader\tматематик\n"),
      ("gerel.tsv", "1\ttitle\tТэгшитгэл\n1\ttopic\tалгебр\nалгебр\tbroader\tматематик\n"),
      ("nom-new.csv", "id,title,topic\n1,Алгебр 7,алгебр\n"),
    ] {
      scenarios.write_file(name, contents)
    }

    expect output_of("db load --donor nom --link next nom.csv nom-topics.tsv") == "added 7 facts\n"
    expect output_of("db load --donor gerel gerel.tsv") == "added 2 facts\n"
    scene()
  })
}

pub table DonorChange | arguments: Str {
  give                | "db load --donor gerel nom.csv nom-topics.tsv"
  take_back           | "db unload --donor nom nom.csv nom-topics.tsv"
  replace             | "db load --donor nom --replace nom-new.csv"
  withdraw            | "db withdraw gerel"
  remove              | "db remove алгебр broader математик"
  compact             | "db compact"
}

// Copies db as `cp -al` does.
pub fn link_copy(name: Str) {
  io.make_folders("./{name}")
  for file in io.list_names("db") { file_details.make_hard_link("db/{file}", "./{name}/{file}") }
  io.sync("./{name}")
}

pub const both_catalogs: List<Text> = ["db dump", "db check", "copy dump", "copy check"]
