// Facts as lines of text, with tabs between their terms.
import ./facts { Fact }

// Writes a term so that it can't end its cell or its line, or give orders to a terminal.
pub fn add_escaped(edit out: Text, term: Str) {
  for char in term.chars {
    match char {
      '\\' => out.add(`\\`)
      '\t' => out.add(`\t`)
      '\n' => out.add(`\n`)
      '\r' => out.add(`\r`)
      '\u{0}'..='\u{1f}' | '\u{7f}'..='\u{9f}' | '\u{feff}' => out.add("\\u{Int(char).hex(4)}")
      else => out.push_char(char)
    }
  }
}

pub fn line_of(fact: Fact) -> Text {
  var line = ""
  add_escaped(edit line, fact.subject)
  line.push('\t')
  add_escaped(edit line, fact.property)
  line.push('\t')
  add_escaped(edit line, fact.value)
  line.push('\n')
  line
}
