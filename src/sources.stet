// Reads the files that facts are loaded from.
import cli
import csv
import io
import ./facts { Fact }
import ./gifts { Gift }
import ./lines { BadLine }
import ./spreadsheet

pub data BadSource { name: Text, line: BadLine }

// A fact on each line, a fact and its donor on each line, or a CSV table with this separator.
pub table Format | separator: csv.Separator? {
  facts          | none
  donors         | none
  commas         | ','
  semicolons     | ';'
  tabs           | '\t'
  bars           | '|'
}

// Reads every file before anything is changed, so that a mistake in one leaves the catalog alone.
pub fn read_all(files: [cli.FileOrDash], format: Format?) -> List<Fact> {
  require format is not some(:donors)

  var found = List<Fact>()
  each_file(files, file => read_into(edit found, file, format))
  found
}

// The same, for files in the format `donors`.
pub fn read_gifts(files: [cli.FileOrDash]) -> List<Gift> {
  var found = List<Gift>()
  each_file(files, file => each_line(file, (line, number) => {
    if lines.parse_gift_line(line, number) is some(gift) { found.push(gift) }
  }))

  found
}

fn each_file(files: [cli.FileOrDash], visit: fn(cli.FileOrDash) fails BadLine | io.Error) {
  for file in files {
    visit(file) catch BadLine(line) { fail BadSource { name: file.text(), line } }
  }
}

fn each_line(file: cli.FileOrDash, visit: fn([u8], Int) fails BadLine) {
  var number = 0
  io.reader_or_stdin(file.path()).each_line(line => {
    number += 1
    visit(line, number)
  })
}

fn read_into(edit found: List<Fact>, file: cli.FileOrDash, format: Format?) {
  is_table = match format {
    some(named) => named is not :facts
    none => file.text().lower_ascii().ends_with(".csv")
  }

  if is_table {
    contents = io.reader_or_stdin(file.path()).read_all()
    return found.append(spreadsheet.parse(contents, format?.separator))
  }

  each_line(file, (line, number) => {
    if lines.parse_line(line, number) is some(fact) { found.push(fact) }
  })
}
