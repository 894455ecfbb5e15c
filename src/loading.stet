// Turns the options and files of `load` and `unload` into a change.
import cli
import ./arguments { BadInput, read_broader, read_donor, read_properties }
import ./changes { Change }
import ./facts { Fact }
import ./gifts { Gift }
import ./naming { Naming }
import ./sources { Content, Format, Layout }

pub type Files = List<cli.FileOrDash> where it.size > 0

pub data Input {
  // read every file as a fact on each line, as `dump --donors` prints, or as a table with this
  // separator
  format: Format?,
  donor: Text?,         // who gives these facts; their item 17 is stored as NAME/17
  broader: List<Text>,  // a property of topics, whose facts aren't renamed (default: broader)
  link: List<Text>,     // a property whose values are renamed too
  shared_names: Bool,   // rename nothing
}

pub data Edition {
  replace: Bool,  // make these facts all that the donor gives
}

pub Input is cli.Cli {
  format as "--format"
  donor as "--donor NAME"
  broader as "--broader PROPERTY"
  link as "--link PROPERTY"
}

pub Edition is cli.Cli

// What the files are to be read as, once the options are known to fit together.
type Reading = as_written(Content) | from_donor(Naming, Layout)

// What the files turned out to hold. Plain facts come with no donor.
type Batch = facts(List<Fact>) | gifts(List<Gift>)

pub fn load(files: Files, input: Input, edition: Edition) -> Change {
  reading = input.reading()
  if edition.replace { return read_edition(files, reading) }

  match take read_batch(files, reading) {
    :facts(batch) => :add(batch)
    :gifts(batch) => :give(batch)
  }
}

pub fn unload(files: Files, input: Input) -> Change {
  match take read_batch(files, input.reading()) {
    :facts(batch) => :remove(batch)
    :gifts(batch) => :take_back(batch)
  }
}

fn Input.reading(self) -> Reading {
  content = @format?.content else Content.facts(:by_name)
  name = @donor else {
    if @broader.is_empty() and @link.is_empty() and not @shared_names {
      return :as_written(content)
    }

    fail BadInput { message: "--broader, --link and --shared-names need --donor" }
  }

  :facts(layout) = content
    else fail BadInput { message: "--donor can't be used with --format donors" }
  naming = Naming {
    donor: read_donor(name),
    broader: read_broader(@broader),
    links: read_properties("--link", @link),
    has_shared_names: @shared_names,
  }

  :from_donor(naming, layout)
}

fn read_batch(files: Files, reading: Reading) -> Batch {
  match reading {
    :as_written(:facts(layout)) => :facts(sources.read_facts(files, layout))
    :as_written(:gifts) => :gifts(sources.read_gifts(files))
    :from_donor(naming, layout) =>
      :gifts(gifts.given_by(naming.donor, read_renamed(files, layout, naming)))
  }
}

fn read_edition(files: Files, reading: Reading) -> Change {
  :from_donor(naming, layout) = reading else fail BadInput { message: "--replace needs --donor" }
  batch = read_renamed(files, layout, naming)
  if batch.is_empty() {
    fail BadInput {
      message: "the files hold no facts; to take back all of a donor's, use withdraw",
    }
  }

  :replace(naming.donor, batch)
}

fn read_renamed(files: Files, layout: Layout, naming: Naming) -> List<Fact> {
  var renamed = List<Fact>()
  for fact in take sources.read_facts(files, layout) { renamed.push(naming.renamed(fact)) }
  renamed
}
