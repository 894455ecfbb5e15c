// What the tests in commands/ share. They run the real main on a simulated machine, and have a file
// for each subject.
import file_details
import server/scenarios { CommandResult, run_command }

// The commands that together show all that's in db.
pub const whole_state: List<Text> = [
  "db dump --index spo",
  "db dump --index pos",
  "db dump --index osp",
  "db dump --donors",
  "db shapes",
  "db check",
]

// Runs a command that has to succeed, and returns what it prints.
pub fn output_of(command: Str, input: Str = "") -> Text {
  ran = run_command(command, input: input)
  expect ran.stderr == "" and ran.exit_code == 0
  ran.stdout
}

pub fn refusal(exit_code: Int, message: Str) -> CommandResult {
  CommandResult { exit_code, stderr: "catalog: {message}\n" }
}

// Runs a command that has to be refused with this advice, and to leave the catalog alone.
pub fn expect_refused(command: Str, advice: Str) {
  before = output_of("db dump --donors")
  ran = run_command(command)
  expect (ran.exit_code, ran.stdout) == (2, "")
  expect ran.stderr.contains(advice)
  expect output_of("db dump --donors") == before
}

// Runs a scene on a machine that has the program, and no catalog.
pub fn with_no_catalog(scene: fn()) { scenarios.run(main, autostart: false, scene: scene) }

// Runs a scene on a machine whose catalog, db, has no facts.
pub fn with_empty_catalog(scene: fn()) {
  with_no_catalog(() => {
    expect output_of("db init") == ""
    scene()
  })
}

// Runs a scene on a machine whose catalog, db, has two facts.
pub fn with_catalog(scene: fn()) {
  with_empty_catalog(() => {
    _ = output_of("db add b1 topic algebra")
    _ = output_of("db add b2 title Geometry")
    scene()
  })
}

// Runs a scene on a machine whose catalog, db, has the gifts of two donors who both number from 1.
pub fn with_two_donors(scene: fn()) {
  with_empty_catalog(() => {
    for (name, contents) in [
      ("nom.csv", "id,title,topic,next\n1,Алгебр,алгебр,2\n2,Бутархай,бутархай,\n"),
      ("nom-topics.tsv", "алгебр\tbroader\tматематик\nбутархай\tbroader\tматематик\n"),
      ("gerel.tsv", "1\ttitle\tТэгшитгэл\n1\ttopic\tалгебр\nалгебр\tbroader\tматематик\n"),
      ("nom-new.csv", "id,title,topic\n1,Алгебр 7,алгебр\n"),
    ] {
      scenarios.write_file(name, contents)
    }

    expect output_of("db load --donor nom --link next nom.csv nom-topics.tsv") == "added 7 facts\n"
    expect output_of("db load --donor gerel gerel.tsv") == "added 2 facts\n"
    scene()
  })
}

pub table DonorChange | arguments: Str {
  give                | "db load --donor gerel nom.csv nom-topics.tsv"
  take_back           | "db unload --donor nom nom.csv nom-topics.tsv"
  replace             | "db load --donor nom --replace nom-new.csv"
  withdraw            | "db withdraw gerel"
  remove              | "db remove алгебр broader математик"
  compact             | "db compact"
}

pub const backup =
  "29\ttopic\tалгебр\nb1\ttitle\tАлгебр\nb1\ttopic\tалгебр\nалгебр\tbroader\tматематик\n"

pub const splits_two_ways = "id;title, full, long\n29;a, b, c\n"

// Returns lines to load. About 20 of these facts fill a page.
pub fn summaries(count: Int) -> Text {
  List.filled_by(count, n => "lesson{n}\tsummary\t{"{n} ".repeat(60)}.\n").join("")
}

// After this, the next change compacts the catalog.
pub fn fill_with_old_pages() {
  for n in 0..15 { _ = output_of("db add b1 copy {n}") }
  expect scenarios.read_file_bytes("db/catalog-1.pages") is not none
}

pub fn catalog_files() -> List<Text> {
  paths = scenarios.main_host().edit_disk(disk => disk.files.keys())
  paths.filter(path => path.starts_with("db/")).sorted()
}

// Returns a fact's line. Unloading it takes under 20,000 bytes, and then compacting takes more.
pub fn load_bulky_fact() -> Text {
  bulky = "zine\ttext\t{"z".repeat(50_000)}\n"
  _ = output_of("db load -", summaries(100) + bulky)
  bulky
}

// Copies db as `cp -al` does.
pub fn link_copy(name: Str) {
  io.make_folders("./{name}")
  for file in io.list_names("db") { file_details.make_hard_link("db/{file}", "./{name}/{file}") }
  io.sync("./{name}")
}

pub const both_catalogs: List<Text> = ["db dump", "db check", "copy dump", "copy check"]
