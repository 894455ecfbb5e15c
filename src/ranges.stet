// Limits a query's variables to ranges of whole numbers.
import ./facts { Term }
import ./numbers { Whole }

// `variable` is a position in a row. Both ends are included.
pub data Range { variable: Size, low: Whole, high: Whole }

pub table BadRange | message: Str {
  malformed        | "expected NAME=LOW..HIGH with whole numbers, as in g=5..10"
  unknown_name     | "NAME has to be one of the query's variables, without its ?"
  backward         | "LOW is above HIGH"
}

// Reads NAME=LOW..HIGH, for a query that has these variables.
pub fn parse(text: Str, variables: [Text]) -> Range {
  claim if succeeds {
    result.variable < variables.size and result.low.value() <= result.high.value()
  }

  (written_name, some(ends)) = text.cut_last('=') else fail BadRange.malformed
  (first, some(last)) = ends.cut_text("..") else fail BadRange.malformed
  low = numbers.whole(first) else fail BadRange.malformed
  high = numbers.whole(last) else fail BadRange.malformed
  if high.is_below(low) { fail BadRange.backward }

  name = facts.term(written_name) else fail BadRange.unknown_name
  variable = variables.find(name) else fail BadRange.unknown_name
  Range { variable, low, high }
}

// Each value that the row has for a range's variable is a whole number in that range.
pub spec fn is_within(row: [Term?], ranges: [Range]) -> Bool {
  every range in ranges { not range.rules_out(row) }
}

spec fn Range.rules_out(self, row: [Term?]) -> Bool {
  @variable < row.size and row[@variable] is some(value) and not @includes(value)
}

pub spec fn Range.includes(self, value: Term) -> Bool {
  numbers.is_whole(value.bytes)
    and @low.value() <= value_of_digits(value.bytes, 10) <= @high.value()
}

// A range only judges a value, since a missing optional field never removes a result.
pub fn Range.admits(self, row: [Term?]) -> Bool {
  claim result == not @rules_out(row)
  claim if row[@variable] is none { result }

  value = row[@variable] else return true
  number = numbers.whole(value) else return false
  not number.is_below(@low) and not @high.is_below(number)
}
