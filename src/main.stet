// catalog FOLDER COMMAND
import cli
import io
import system
import ./answers
import ./arguments { BadInput, read_donor, read_fact }
import ./changes { Change }
import ./contents { Contents }
import ./facts { Order }
import ./folders
import ./loading { Edition, Files, Input }
import ./pages { Damaged }
import ./reports
import ./sources
import ./store
import ./updates

// Keeps a catalog of facts in FOLDER. Each fact has a subject, a property and a value.
data Options { folder: cli.File, command: Command }

type Command =
  | init                                                // make an empty catalog
  | add(subject: Text, property: Text, value: Text)     // add one fact
  | remove(subject: Text, property: Text, value: Text)  // remove one fact
  // add the facts in .csv files, or in others with a fact on each line
  | load(files: Files, Input, Edition)
  | unload(files: Files, Input)  // remove the facts in such files
  | withdraw(name: Text)         // take back all that a donor gives
  // find matches, as in '?book topic under math, ?book title ?title'
  | query(text: Text, QueryOptions)
  | dump(Dump)  // print every fact
  | donors      // count the facts that each donor gives, and those that nobody else does
  | shapes      // count the sets of properties that occur together
  | check       // verify the pages, and that the indexes and the record of donors agree
  | compact     // give back the space of old pages

data QueryOptions {
  explain: Bool,        // also show the expansions and the indexes that were used
  broader: List<Text>,  // a property that leads to a broader topic (default: broader)
  range: List<Text>,    // leave out a match if its ?NAME isn't a whole number from LOW to HIGH
  tabs: Bool,           // put tabs between the columns
}

data Dump {
  index: Order = :spo,  // the index to read
  donors: Bool,         // print a line for each of a fact's donors, with the donor as a fourth part
}

Options is cli.Cli { folder as "FOLDER", command as "COMMAND" }

QueryOptions is cli.Cli {
  broader as "--broader PROPERTY"
  range as "--range NAME=LOW..HIGH"
}

Dump is cli.Cli { index as "--index" }

// No command saves a head whose indexes differ, unless they differed in a head that it read.
claim before folders.save_head(_, saved) {
  every disk: Contents {
    if disk.fits_every_page()
        and every folders.read_head(_) returned found { found.indexes_agree(disk) } {
      saved.indexes_agree(disk)
    }
  }
}

// Nor one that has a fact without a donor, or a gift without its fact.
claim before folders.save_head(_, saved) {
  every disk: Contents {
    if updates.reads_are_right(disk)
        and every folders.read_head(_) returned found { found.is_whole(disk) } {
      saved.is_whole(disk)
    }
  }
}

// There's no other way to write to a catalog.
claim never uses files except [
  files.read,
  store.create,
  store.open,
  store.open_folder,
  store.change,
  store.compact,
]

// No file is written or removed by its path, which may have come to name another catalog's.
claim never uses io.save
claim never uses io.remove
claim never uses io.open_to_write
claim never uses io.create_new

// Files are only removed to clear away an unfinished compaction, or once the head is durable.
claim never uses io.Folder.remove except [folders.discard_unfinished, folders.remove_old_pages]

claim before folders.remove_old_pages(_, _) {
  folders.save_head returned _ or io.Folder.sync returned _
}

// No file is removed unless the catalog reserves its name, nor the present pages file until a new
// head is saved.
claim before io.Folder.remove(_, name, _) {
  any folders.read_head(_) returned found {
    folders.is_leftover(found, name)
      or (folders.is_present_pages(found, name) and folders.save_head returned _)
  }
}

fn change<E>(path: Path, read_change: fn() -> Change fails E) {
  // Nobody is told of a change until it's saved.
  claim before Console.print(_) { store.change returned _ }

  // The folder comes first, since another may take its place while the input is read.
  folder = store.open_folder(path) catch failure {
    _ = read_change()  // A mistake in the input is the one to report.
    fail failure
  }

  wanted = read_change()
  counts = store.change(folder, wanted)
  reports.print_counts(wanted, counts)
}

fn run_query(folder: Path, text: Str, options: QueryOptions) {
  // What's printed is the answer that was found.
  claim if succeeds {
    last answers.find returned found
      and last reports.print_matches(shown, _) returned _
      and shown.rows == found.rows
  }

  asked = arguments.read_query(text, options.range)
  broader = arguments.read_broader(options.broader)
  answer = answers.find(store.open(folder), asked, broader)
  reports.print_matches(answer, options.tabs)
  if options.explain { reports.print_explanation(answer) }
}

fn check(folder: Path) {
  var catalog = store.open(folder)
  catalog.check()
  reports.print_checked(catalog.size())
}

fn compact(folder: Path) {
  (before, after) = store.compact(store.open_folder(folder))
  reports.print_compacted(before, after)
}

fn run(folder: Path, command: Command) {
  match command {
    :init => store.create(folder)
    :add(subject, property, value) =>
      change(folder, () => :add([read_fact(subject, property, value)]))
    :remove(subject, property, value) =>
      change(folder, () => :remove([read_fact(subject, property, value)]))
    :load(files, input, edition) => change(folder, () => loading.load(files, input, edition))
    :unload(files, input) => change(folder, () => loading.unload(files, input))
    :withdraw(name) => change(folder, () => :withdraw(read_donor(name)))
    :query(text, options) => run_query(folder, text, options)
    :dump(options) if options.donors => reports.print_gifts(store.open(folder), options.index)
    :dump(options) => reports.print_facts(store.open(folder), options.index)
    :donors => reports.print_donors(store.open(folder))
    :shapes => reports.print_shapes(store.open(folder))
    :check => check(folder)
    :compact => compact(folder)
  }
}

fn report(exit_code: u8, message: Str) -> u8 {
  io.report(exit_code, "catalog: {system.unquoted_line(message)}")
}

// A repeated option's last value wins. But `--donor a a.csv --donor b b.csv` would then merge two
// donors' items, so a command line that names a donor is read again, to refuse any repeat.
fn read_options() -> Options {
  options = cli.read<Options>("catalog")
  if options.command is :load(_, input, _) | :unload(_, input) and input.donor is not none {
    return cli.read<Options>("catalog", reject_repeats: true)
  }

  options
}

fn main() -> u8 {
  options = read_options() catch e { return cli.report(e) }
  run(options.folder.path(), options.command) catch failure {
    return match failure {
      io.Error(e) => report(1, e.unquoted())
      folders.NoCatalog(_) => report(1, "{options.folder.text()} has no catalog; init makes one")
      BadInput(e) => report(2, e.message)
      sources.BadSource(e) => report(2, "{e.name}, line {e.line.number}: {e.line.problem}")
      Damaged(e) => report(3, "{options.folder.text()} is damaged: {e.what}")
    }
  }

  0
}
