// Reads the files that facts are loaded from.
import cli
import csv
import io
import ./facts { Fact }
import ./gifts { Gift }
import ./lines { BadLine }
import ./spreadsheet

pub data BadSource { name: Text, line: BadLine }

// How the facts in a file are laid out. `by_name` is a table if the file's name ends in .csv, and
// otherwise a fact on each line.
pub type Layout = by_name | fact_lines | separated_by(csv.Separator)

// What a file holds. Gifts always come one on each line.
pub type Content = facts(Layout) | gifts

pub table Format | content: Content {
  facts          | :facts(:fact_lines)
  donors         | :gifts
  commas         | :facts(:separated_by(','))
  semicolons     | :facts(:separated_by(';'))
  tabs           | :facts(:separated_by('\t'))
  bars           | :facts(:separated_by('|'))
}

// Reads every file before anything is changed, so that a mistake in one leaves the catalog alone.
pub fn read_facts(files: [cli.FileOrDash], layout: Layout) -> List<Fact> {
  var found = List<Fact>()
  each_file(files, file => read_into(edit found, file, layout))
  found
}

// The same, for files of gifts.
pub fn read_gifts(files: [cli.FileOrDash]) -> List<Gift> {
  var found = List<Gift>()
  each_file(files, file => each_line(file, (line, number) => {
    if lines.parse_gift_line(line, number) is some(gift) { found.push(gift) }
  }))

  found
}

fn each_file(files: [cli.FileOrDash], visit: fn(cli.FileOrDash) fails BadLine | io.Error) {
  for file in files {
    visit(file) catch BadLine(line) { fail BadSource { name: file.text(), line } }
  }
}

fn each_line(file: cli.FileOrDash, visit: fn([u8], Int) fails BadLine) {
  var number = 0
  io.reader_or_stdin(file.path()).each_line(line => {
    number += 1
    visit(line, number)
  })
}

fn read_into(edit found: List<Fact>, file: cli.FileOrDash, layout: Layout) {
  match layout {
    :separated_by(separator) => found.append(read_table(file, separator))
    :by_name if file.text().lower_ascii().ends_with(".csv") => found.append(read_table(file, none))
    :by_name | :fact_lines => each_line(file, (line, number) => {
      if lines.parse_line(line, number) is some(fact) { found.push(fact) }
    })
  }
}

fn read_table(file: cli.FileOrDash, separator: csv.Separator?) -> List<Fact> {
  spreadsheet.parse(io.reader_or_stdin(file.path()).read_all(), separator)
}
