// Reads the files that facts are loaded from.
import cli
import io
import ./facts { Fact }
import ./lines { BadLine }
import ./spreadsheet

pub data BadSource { name: Text, line: BadLine }

// Reads every file before anything is changed, so that a mistake in one leaves the catalog alone.
pub fn read_all(files: [cli.FileOrDash]) -> List<Fact> {
  var found = List<Fact>()
  for file in files {
    read_into(edit found, file) catch BadLine(line) { fail BadSource { name: file.text(), line } }
  }

  found
}

fn read_into(edit found: List<Fact>, file: cli.FileOrDash) {
  reader = io.reader_or_stdin(file.path())
  if file.text().lower_ascii().ends_with(".csv") {
    return found.append(spreadsheet.parse(reader.read_all()))
  }

  var number = 0
  reader.each_line(line => {
    number += 1
    if lines.parse_line(line, number) is some(fact) { found.push(fact) }
  })
}
