// Turns the text of a command's arguments into facts, donors and queries, or refuses it.
import scan
import system
import ./facts { Fact, Term }
import ./gifts { Donor }
import ./lines
import ./query { Query }
import ./ranges { Range }

// A mistake in what the user gave us.
pub data BadInput { message: Text }

// A terminal that's set to another encoding would otherwise save nonsense, or search for it.
fn check_encoding(argument: Str) {
  if system.raw_name_bytes(argument).utf8() is none {
    fail BadInput { message: "an argument isn't UTF-8" }
  }
}

pub fn read_fact(subject: Str, property: Str, value: Str) -> Fact {
  for argument in [subject, property, value] { check_encoding(argument) }
  facts.fact(subject, property, value) else fail BadInput { message: facts.bad_term_message }
}

pub fn read_donor(name: Str) -> Donor {
  check_encoding(name)
  gifts.donor(name) else fail BadInput { message: gifts.bad_donor_message }
}

pub fn read_properties(option: Str, names: [Text]) -> List<Term> {
  names.map(name => {
    check_encoding(name)
    facts.term(name) else fail BadInput { message: "{option} can't be blank" }
  })
}

pub fn read_broader(names: [Text]) -> List<Term> {
  if names.is_empty() { ["broader"] } else { read_properties("--broader", names) }
}

fn read_range(text: Str, variables: [Text]) -> Range {
  ranges.parse(text, variables) catch e {
    fail BadInput { message: "--range {lines.escaped(text)}: {e.message}" }
  }
}

// `limits` has the text of each --range.
pub fn read_query(text: Str, limits: [Text]) -> Query {
  check_encoding(text)
  var asked = query.parse(text) catch failure {
    fail BadInput {
      message: match failure {
        scan.ParseError(e) => "query, line {e.line}, column {e.column}: {e.message}"
        TooDeep(_) => "the query's optional groups are nested too deeply"
      },
    }
  }

  asked.ranges = limits.map(limit => read_range(limit, asked.variables))
  asked
}
