// Reads the files that facts are loaded from.
import cli
import csv
import io
import ./facts { Fact }
import ./lines { BadLine }
import ./spreadsheet

pub data BadSource { name: Text, line: BadLine }

// A fact on each line, or a CSV table with this separator.
pub table Format | separator: csv.Separator? {
  facts          | none
  commas         | ','
  semicolons     | ';'
  tabs           | '\t'
  bars           | '|'
}

// Reads every file before anything is changed, so that a mistake in one leaves the catalog alone.
pub fn read_all(files: [cli.FileOrDash], format: Format?) -> List<Fact> {
  var found = List<Fact>()
  for file in files {
    read_into(edit found, file, format) catch BadLine(line) {
      fail BadSource { name: file.text(), line }
    }
  }

  found
}

fn read_into(edit found: List<Fact>, file: cli.FileOrDash, format: Format?) {
  reader = io.reader_or_stdin(file.path())
  is_table = match format {
    some(named) => named is not :facts
    none => file.text().lower_ascii().ends_with(".csv")
  }

  if is_table {
    return found.append(spreadsheet.parse(reader.read_all(), format?.separator))
  }

  var number = 0
  reader.each_line(line => {
    number += 1
    if lines.parse_line(line, number) is some(fact) { found.push(fact) }
  })
}
