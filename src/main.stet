// catalog FOLDER COMMAND
import cli
import io
import scan
import system
import ./changes { Change }
import ./columns
import ./contents { Contents }
import ./explain
import ./facts { Fact, Order }
import ./gifts { Gift }
import ./lines
import ./pages { Damaged }
import ./query
import ./rows
import ./search { Answer }
import ./sources
import ./store

// Keeps a catalog of facts in FOLDER. Each fact has a subject, a property and a value.
data Options { folder: cli.File, command: Command }

type Command =
  | init  // make an empty catalog
  | add(subject: Text, property: Text, value: Text)  // add one fact
  | remove(subject: Text, property: Text, value: Text)  // remove one fact
  | load(files: Files, Input)  // add the facts in .csv files, or in others with a fact on each line
  | unload(files: Files, Input)  // remove the facts in such files
  | query(text: Text, Search)  // find matches, as in '?book topic under math, ?book title ?title'
  | dump(Dump)  // print every fact
  | donors  // count the facts that each donor gives, and those that nobody else does
  | shapes  // count the sets of properties that occur together
  | check  // verify the pages, and that the indexes agree
  | compact  // give back the space of old pages

type Files = List<cli.FileOrDash> where it.size > 0

data Input {
  // read every file as a fact on each line, as `dump --donors` prints, or as a table with this
  // separator
  format: sources.Format?,
}

data Search {
  explain: Bool,        // also show the expansions and the indexes that were used
  broader: List<Text>,  // a property that leads to a broader topic (default: broader)
  tabs: Bool,           // put tabs between the columns
}

data Dump {
  index: Order = :spo,  // the index to read
  donors: Bool,         // print a line for each of a fact's donors, with the donor as a fourth part
}

Options is cli.Cli { folder as "FOLDER", command as "COMMAND" }
Input is cli.Cli { format as "--format" }
Search is cli.Cli { broader as "--broader PROPERTY" }
Dump is cli.Cli { index as "--index" }

// No command saves a head whose indexes differ, unless they differed in a head that it read.
claim before store.save_head(_, saved) {
  every disk: Contents {
    if disk.fits_every_page()
        and every store.read_head(_) returned found { found.indexes_agree(disk) } {
      saved.indexes_agree(disk)
    }
  }
}

// There's no other way to write to a catalog.
claim never uses files except [files.read, store.create, store.open, store.change, store.compact]

// Files are only removed to clear away an unfinished compaction, or after a commit.
claim never uses io.remove except [store.open_locked, store.Store.commit]

// A mistake in what the user gave us.
data BadInput { message: Text }

// A terminal that's set to another encoding would otherwise save nonsense, or search for it.
fn check_encoding(argument: Str) {
  if system.raw_name_bytes(argument).utf8() is none {
    fail BadInput { message: "an argument isn't UTF-8" }
  }
}

fn change(folder: Path, wanted: Change) {
  // Nobody is told of a change until it's saved.
  claim before Console.print(_) { store.change returned _ }

  counts = store.change(folder, wanted)
  added = "added {counts.gained.with_noun("fact", "facts")}"
  removed = "removed {counts.lost.with_noun("fact", "facts")}"
  Console.print(match wanted {
    :add(_) | :give(_) => added
    :remove(_) | :take_back(_) | :withdraw(_) => removed
    :replace(_, _) => "{added}\n{removed}"
  })
}

fn read_fact(subject: Str, property: Str, value: Str) -> Fact {
  for argument in [subject, property, value] { check_encoding(argument) }
  facts.fact(subject, property, value) else fail BadInput { message: facts.bad_term_message }
}

fn loading(files: Files, input: Input) -> Change {
  if input.format is some(:donors) { return :give(sources.read_gifts(files)) }
  :add(sources.read_all(files, input.format))
}

fn unloading(files: Files, input: Input) -> Change {
  if input.format is some(:donors) { return :take_back(sources.read_gifts(files)) }
  :remove(sources.read_all(files, input.format))
}

fn run_query(folder: Path, text: Str, options: Search) {
  // What's printed is the answer that was found.
  claim if succeeds {
    last search.run returned found
      and last print_matches(shown, _) returned _
      and shown.rows == found.rows
  }

  check_encoding(text)
  asked = query.parse(text) catch failure {
    fail BadInput {
      message: match failure {
        scan.ParseError(e) => "query, line {e.line}, column {e.column}: {e.message}"
        TooDeep(_) => "the query's optional groups are nested too deeply"
      },
    }
  }

  var broader = options.broader.map(name => {
    check_encoding(name)
    facts.term(name) else fail BadInput { message: "--broader can't be blank" }
  })

  if broader.is_empty() { broader.push("broader") }
  answer = search.run(store.open(folder), asked, broader)
  print_matches(answer, options.tabs)
  if options.explain { Console.print("\n{explain.explanation(answer).trim_end()}") }
}

fn print_matches(answer: Answer, uses_tabs: Bool) {
  // Each row gets a line below the headings, even if all its cells are blank.
  claim Console.print.calls.size == answer.rows.size + 1

  var cells: List<List<Text>> = [answer.columns.map(name => lines.escaped(name))]
  for row in answer.rows {
    cells.push(row.map(cell => lines.escaped(rows.cell_text(cell))))
  }

  if uses_tabs {
    for row in cells { Console.print(row.join("\t")) }
  } else {
    columns.each_line(cells, line => Console.print(line))
  }
}

fn dump(folder: Path, order: Order) {
  var catalog = store.open(folder)
  io.with_stdout(print => catalog.scan(order, [], fact => print(lines.line_of(fact))))
}

fn dump_donors(folder: Path, order: Order) {
  var catalog = store.open(folder)
  io.with_stdout(print => catalog.scan_donors(order, (fact, donors) => {
    for donor in donors { print(lines.line_of_gift(Gift { fact, donor })) }
  }))
}

// How many facts a donor gives, and how many of those nobody else gives.
data Share { given: Int = 0, alone: Int = 0 }

fn print_donors(folder: Path) {
  var catalog = store.open(folder), shares = Map<Text, Share>()
  catalog.scan_donors(
    :spo,
    (_, donors) => for donor in donors {
      edit share = shares.get_or_insert(donor, Share {})
      share.given += 1
      if donors.size == 1 { share.alone += 1 }
    },
  )

  for entry in shares.entry_list().sorted_by(entry => entry.key[..]) {
    Console.print("{lines.escaped(entry.key)}\t{entry.value.given}\t{entry.value.alone}")
  }
}

fn print_shapes(folder: Path) {
  catalog = store.open(folder)
  for (subjects, properties) in catalog.census().ranked() {
    Console.print("{subjects}\t{properties.map(name => lines.escaped(name)).join("\t")}")
  }
}

fn check(folder: Path) {
  var catalog = store.open(folder)
  catalog.check()
  Console.print("all three indexes hold the same {catalog.size().with_noun("fact", "facts")}")
}

fn compact(folder: Path) {
  (before, after) = store.compact(folder)
  Console.print("compacted {before.with_commas()} bytes to {after.with_commas()}")
}

fn run(folder: Path, command: Command) {
  match command {
    :init => store.create(folder)
    :add(subject, property, value) => change(folder, :add([read_fact(subject, property, value)]))
    :remove(subject, property, value) =>
      change(folder, :remove([read_fact(subject, property, value)]))
    :load(files, input) => change(folder, loading(files, input))
    :unload(files, input) => change(folder, unloading(files, input))
    :query(text, options) => run_query(folder, text, options)
    :dump(options) if options.donors => dump_donors(folder, options.index)
    :dump(options) => dump(folder, options.index)
    :donors => print_donors(folder)
    :shapes => print_shapes(folder)
    :check => check(folder)
    :compact => compact(folder)
  }
}

fn report(exit_code: u8, message: Str) -> u8 {
  io.report(exit_code, "catalog: {system.unquoted_line(message)}")
}

fn main() -> u8 {
  options = cli.read<Options>("catalog") catch e { return cli.report(e) }
  run(options.folder.path(), options.command) catch failure {
    return match failure {
      io.Error(e) => report(1, e.unquoted())
      store.NoCatalog(_) => report(1, "{options.folder.text()} has no catalog; init makes one")
      BadInput(e) => report(2, e.message)
      sources.BadSource(e) => report(2, "{e.name}, line {e.line.number}: {e.line.problem}")
      Damaged(e) => report(3, "{options.folder.text()} is damaged: {e.what}")
    }
  }

  0
}
