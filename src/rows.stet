// The rows that a query builds up.
import ./facts { Term }

// A cell for each variable, which is none until the variable has a value.
pub type Row = List<Term?>

// `row` has every value that `base` has.
pub spec fn extends(row: [Term?], base: [Term?]) -> Bool {
  row.size == base.size and every at in 0..base.size { base[at] is none or row[at] == base[at] }
}

// Rows sort by their cells from the left, and an empty cell comes first.
pub fn is_before(a: Row, b: Row) -> Bool {
  for at, cell in a {
    if cell != b[at] { return cell_text(cell) < cell_text(b[at]) }
  }

  false
}

pub fn cell_text(cell: Term?) -> Str {
  if cell is some(term) { term } else { "" }
}

// `joined` has `row`'s values, and `addition`'s wherever `row` has none.
pub spec fn is_join(joined: [Term?], row: [Term?], addition: [Term?]) -> Bool {
  extends(joined, row) and every at in 0..row.size {
    if row[at] is none { at < addition.size and joined[at] == addition[at] }
  }
}

fn filled(row: Row, addition: Row) -> Row {
  claim extends(result, row)
  claim every joined: Row { is_join(joined, row, addition) == (joined == result) }

  List.filled_by(row.size, at => if row[at] is none { copy addition[at] } else { copy row[at] })
}

// Joins each row with each match of an optional group. Without a match, the rows stay as they are.
pub fn left_join(take rows: List<Row>, matches: [Row]) -> List<Row> {
  claim if matches.is_empty() { result == old rows }
  claim result.size == (old rows).size * max(matches.size, 1)
  claim every joined in result {
    any row in old rows { extends(joined, row) }
  }

  // Each row gets the values of each match, and no others.
  claim if not matches.is_empty() {
    every joined: Row {
      result.has(joined) == any row in old rows {
        any addition in matches { is_join(joined, row, addition) }
      }
    }
  }

  if matches.is_empty() { return rows }

  var joined = List<Row>()
  for row in rows {
    for addition in matches { joined.push(filled(row, addition)) }
  }

  joined
}
