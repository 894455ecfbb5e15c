// Reads a catalog that was saved as CSV. The first column names the subjects, the first row names
// the properties, and each other cell that isn't blank is a fact.
import csv
import unicode
import ./facts { Fact }
import ./lines { BadLine }

const line_breaks = ascii_set("\r\n")

// If no separator is given, the first row decides.
pub fn parse(contents: [u8], separator: csv.Separator? = none) -> List<Fact> {
  // What has a tab on its first line, as a dump does, is only read as a table on request.
  claim if separator is none and has_tab_on_first_line(contents) { fails }

  text = contents.utf8() else {
    valid_lines = contents.split('\n').list().find_where(line => line.utf8() is none)
      else panic("invalid text has an invalid line")
    fail BadLine { number: valid_lines + 1, problem: "it isn't UTF-8" }
  }

  parse_text(text, separator else separator_of(text)) catch csv.ParseError(e) {
    fail BadLine { number: e.line, problem: "{e.kind.message()}" }
  }
}

spec fn has_tab_on_first_line(contents: [u8]) -> Bool {
  any at, byte in contents { byte == '\t' and not contents[..at].has('\n') }
}

fn separator_of(text: Str) -> csv.Separator {
  // The reader also skips a byte-order mark and empty lines.
  rows = text.trim_prefix("\u{feff}").trim_start_chars(line_breaks)
  first_row_separator(rows) else fail BadLine {
    number: text[..text.size - rows.size].count("\n") + 1,
    problem: "the first row has a tab, or more than one kind of separator; "
      + "say how to read the file with --format facts, donors, commas, semicolons, tabs or bars",
  }
}

// Returns none if the first row leaves the separator in doubt.
fn first_row_separator(rows: [u8]) -> csv.Separator? {
  var found: csv.Separator? = none, is_quoted = false
  for byte in rows {
    match byte {
      '\t' => return none  // Even inside quotes, since a dump's terms may have those.
      '"' => is_quoted = not is_quoted
      '\n' if not is_quoted => break
      ',' | ';' | '|' if not is_quoted => {
        if found is some(earlier) and earlier != byte { return none }
        found = byte
      }
      else => {}
    }
  }

  found else ','  // With any separator, this row is one column, and is refused for that.
}

fn parse_text(text: Str, separator: csv.Separator) -> List<Fact> {
  var reader = csv.reader(text, separator), found = List<Fact>()
  if not reader.next() { return found }

  header = copy reader.row
  if header.size < 2 {
    fail BadLine {
      number: reader.line,
      problem: "expected a column of subjects and at least one more",
    }
  }

  while reader.next() { add_row(edit found, header, reader.row, reader.line) }
  found
}

fn add_row(edit found: List<Fact>, header: [Text], row: [Text], number: Int) {
  if row.size != header.size {
    fail BadLine { number, problem: "expected {header.size} cells, but there are {row.size}" }
  }

  for column in 1..row.size {
    if unicode.trim(row[column]).is_empty() { continue }
    fact = facts.fact(row[0], header[column], row[column])
      else fail BadLine { number, problem: facts.bad_term_message }
    found.push(fact)
  }
}
