// Reads a catalog that was saved as CSV. The first column names the subjects, the first row names
// the properties, and each other cell that isn't blank is a fact.
import csv
import unicode
import ./facts { Fact }
import ./lines { BadLine }

pub fn parse(contents: [u8], separator: csv.Separator? = none) -> List<Fact> {
  text = contents.utf8() else {
    valid_lines = contents.split('\n').list().find_where(line => line.utf8() is none)
      else panic("invalid text has an invalid line")
    fail BadLine { number: valid_lines + 1, problem: "it isn't UTF-8" }
  }

  parse_text(text, separator else csv.guess_separator(text)) catch csv.ParseError(e) {
    fail BadLine { number: e.line, problem: "{e.kind.message()}" }
  }
}

fn parse_text(text: Str, separator: csv.Separator) -> List<Fact> {
  var reader = csv.reader(text, separator), found = List<Fact>()
  if not reader.next() { return found }

  header = copy reader.row
  if header.size < 2 {
    fail BadLine {
      number: reader.line,
      problem: "expected a column of subjects and at least one more",
    }
  }

  while reader.next() { add_row(edit found, header, reader.row, reader.line) }
  found
}

fn add_row(edit found: List<Fact>, header: [Text], row: [Text], number: Int) {
  if row.size != header.size {
    fail BadLine { number, problem: "expected {header.size} cells, but there are {row.size}" }
  }

  for column in 1..row.size {
    if unicode.trim(row[column]).is_empty() { continue }
    fact = facts.fact(row[0], header[column], row[column])
      else fail BadLine { number, problem: facts.bad_term_message }
    found.push(fact)
  }
}
