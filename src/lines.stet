// Facts and gifts as lines of text, with tabs between their terms.
import unicode
import ./facts { Fact }
import ./gifts { Gift }

pub data BadLine { number: Int, problem: Text }

// Writes a term so that it can't end its cell or its line, or give orders to a terminal.
fn add_escaped(edit out: Text, term: Str) {
  for char in term.chars {
    match char {
      '\\' => out.add(`\\`)
      '\t' => out.add(`\t`)
      '\n' => out.add(`\n`)
      '\r' => out.add(`\r`)
      '\u{0}'..='\u{1f}' | '\u{7f}'..='\u{9f}' | '\u{feff}' => out.add("\\u{Int(char).hex(4)}")
      else => out.push_char(char)
    }
  }
}

pub fn escaped(term: Str) -> Text {
  var out = ""
  add_escaped(edit out, term)
  out
}

pub fn line_of(fact: Fact) -> Text {
  // Or it would be a comment.
  var line = if fact.subject.starts_with("#") { Text(`\`) } else { "" }
  add_escaped(edit line, fact.subject)
  line.push('\t')
  add_escaped(edit line, fact.property)
  line.push('\t')
  add_escaped(edit line, fact.value)
  line.push('\n')
  line
}

// A gift's line has its donor as a fourth part.
pub fn line_of_gift(gift: Gift) -> Text {
  "{line_of(gift.fact).trim_suffix("\n")}\t{escaped(gift.donor)}\n"
}

fn unescaped(cell: Str) -> Text? {
  var out = "", rest = cell
  while rest.cut('\\') is (plain, some(escape)) {
    out.add(plain)
    (char, size) = match try escape.get(0) {
      '\\' => (Char('\\'), 1)
      '#' => ('#', 1)
      't' => ('\t', 1)
      'n' => ('\n', 1)
      'r' => ('\r', 1)
      'u' => (try Char.of(u32(try (try escape.bytes.slice(1, 5)).parse_digits(16))), 5)
      else => return none
    }

    out.push_char(char)
    rest = escape[size..]
  }

  out + rest
}

// Whether this could be a comment, and could as well be a fact about an item such as #17.
fn is_ambiguous(line: Str, part_count: Int) -> Bool {
  rest = line.strip_prefix("#") else return false
  parts = line.split('\t').list()
  rest.chars.first() is some(next)
    and not next.is_space()
    and parts.size == part_count
    and parts.all(part => not unicode.trim(part).is_empty())
}

// Returns none for a blank line or a comment. A line that's neither should have `part_count` cells.
fn cells_of(line: [u8], number: Int, part_count: Int) -> List<Text>? {
  whole = line.utf8() else fail BadLine { number, problem: "it isn't UTF-8" }
  if whole.trim_end().has('\r') {
    fail BadLine { number, problem: "a CR isn't followed by an LF" }
  }

  // Where files were joined, any line may begin with a byte-order mark.
  text = whole.trim_prefix("\u{feff}")
  if is_ambiguous(text, part_count) {
    fail BadLine { number, problem: "write `\\#` for a fact, or `# ` for a comment" }
  }

  if unicode.trim(text).is_empty() or text.starts_with("#") { return none }

  text.split('\t').map(cell => {
    unescaped(cell) else fail BadLine { number, problem: `write a backslash as \\` }
  })
}

// Returns none for a blank line or a comment.
pub fn parse_line(line: [u8], number: Int) -> Fact? {
  cells = try cells_of(line, number, part_count: 3)
  [subject, property, value] = cells else fail BadLine {
    number,
    problem: "expected a subject, a property and a value, with tabs between",
  }

  facts.fact(subject, property, value) else fail BadLine { number, problem: facts.bad_term_message }
}

// Returns none for a blank line or a comment.
pub fn parse_gift_line(line: [u8], number: Int) -> Gift? {
  cells = try cells_of(line, number, part_count: 4)
  [subject, property, value, name] = cells else fail BadLine {
    number,
    problem: "expected a subject, a property, a value and a donor, with tabs between",
  }

  fact = facts.fact(subject, property, value)
    else fail BadLine { number, problem: facts.bad_term_message }
  donor = gifts.donor(name) else fail BadLine { number, problem: gifts.bad_donor_message }
  Gift { fact, donor }
}
