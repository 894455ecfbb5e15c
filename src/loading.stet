// Turns the options and files of `load` and `unload` into a change.
import cli
import ./arguments { BadInput, read_broader, read_donor, read_properties }
import ./changes { Change }
import ./facts { Fact }
import ./gifts
import ./naming { Naming }
import ./sources

pub type Files = List<cli.FileOrDash> where it.size > 0

pub data Input {
  // read every file as a fact on each line, as `dump --donors` prints, or as a table with this
  // separator
  format: sources.Format?,
  donor: Text?,         // who gives these facts; their item 17 is stored as NAME/17
  broader: List<Text>,  // a property of topics, whose facts aren't renamed (default: broader)
  link: List<Text>,     // a property whose values are renamed too
  shared_names: Bool,   // rename nothing
}

pub data Edition {
  replace: Bool,  // make these facts all that the donor gives
}

pub Input is cli.Cli {
  format as "--format"
  donor as "--donor NAME"
  broader as "--broader PROPERTY"
  link as "--link PROPERTY"
}

pub Edition is cli.Cli

// Returns none if no donor is named.
fn Input.naming(self) -> Naming? {
  name = @donor else {
    if @broader.is_empty() and @link.is_empty() and not @shared_names { return none }
    fail BadInput { message: "--broader, --link and --shared-names need --donor" }
  }

  if @format is some(:donors) {
    fail BadInput { message: "--donor can't be used with --format donors" }
  }

  Naming {
    donor: read_donor(name),
    broader: read_broader(@broader),
    links: read_properties("--link", @link),
    has_shared_names: @shared_names,
  }
}

fn read_renamed(files: Files, format: sources.Format?, naming: Naming) -> List<Fact> {
  var renamed = List<Fact>()
  for fact in take sources.read_all(files, format) { renamed.push(naming.renamed(fact)) }
  renamed
}

pub fn load(files: Files, input: Input, edition: Edition) -> Change {
  naming = input.naming() else {
    if edition.replace { fail BadInput { message: "--replace needs --donor" } }
    if input.format is some(:donors) { return :give(sources.read_gifts(files)) }
    return :add(sources.read_all(files, input.format))
  }

  batch = read_renamed(files, input.format, naming)
  if not edition.replace { return :give(gifts.given_by(naming.donor, batch)) }
  if batch.is_empty() {
    fail BadInput {
      message: "the files hold no facts; to take back all of a donor's, use withdraw",
    }
  }

  :replace(naming.donor, batch)
}

pub fn unload(files: Files, input: Input) -> Change {
  naming = input.naming() else {
    if input.format is some(:donors) { return :take_back(sources.read_gifts(files)) }
    return :remove(sources.read_all(files, input.format))
  }

  :take_back(gifts.given_by(naming.donor, read_renamed(files, input.format, naming)))
}
