// The rows that a query builds up.
import ./facts { Term }
import ./ranges { Range, is_within }

// A cell for each variable, which is none until the variable has a value.
pub type Row = List<Term?>

// `row` has every value that `base` has.
pub spec fn extends(row: [Term?], base: [Term?]) -> Bool {
  row.size == base.size and every at in 0..base.size { base[at] is none or row[at] == base[at] }
}

// Rows sort by their cells from the left, and an empty cell comes first.
pub fn is_before(a: Row, b: Row) -> Bool {
  for at, cell in a {
    if cell != b[at] { return cell_text(cell) < cell_text(b[at]) }
  }

  false
}

pub fn cell_text(cell: Term?) -> Str {
  if cell is some(term) { term } else { "" }
}

// `joined` has `row`'s values, and `addition`'s wherever `row` has none.
pub spec fn is_join(joined: [Term?], row: [Term?], addition: [Term?]) -> Bool {
  extends(joined, row) and every at in 0..row.size {
    if row[at] is none { at < addition.size and joined[at] == addition[at] }
  }
}

pub fn filled(row: Row, addition: Row) -> Row {
  claim extends(result, row)
  claim every joined: Row { is_join(joined, row, addition) == (joined == result) }

  List.filled_by(row.size, at => if row[at] is none { copy addition[at] } else { copy row[at] })
}

pub spec fn has_each_join(joined: [Row], rows: [Row], matches: [Row]) -> Bool {
  opaque
  every row in rows {
    every addition in matches {
      any whole in joined { is_join(whole, row, addition) }
    }
  }
}

// Joins each row with each match of an optional group. Without a match, the rows stay as they are.
pub fn left_join(take rows: List<Row>, matches: [Row]) -> List<Row> {
  claim if matches.is_empty() { result == old rows }
  claim result.size == (old rows).size * max(matches.size, 1)

  // Each row gets the values of each match.
  claim has_each_join(result, old rows, matches)

  // It gets no others.
  claim if not matches.is_empty() {
    every joined in result {
      any row in old rows {
        any addition in matches { is_join(joined, row, addition) }
      }
    }
  }

  if matches.is_empty() { return rows }

  var joined = List<Row>()
  for row in rows {
    for addition in matches { joined.push(filled(row, addition)) }
  }

  joined
}

// `cells` has the row's cells in these columns.
pub spec fn is_selection(cells: [Term?], row: [Term?], columns: [Size]) -> Bool {
  cells.size == columns.size
    and every at, column in columns { column < row.size and cells[at] == row[column] }
}

pub fn selection(row: Row, columns: [Size]) -> Row {
  claim is_selection(result, row, columns)

  columns.map(column => copy row[column])
}

// What an answer shows: these columns, of the rows that are within these ranges.
pub data View { columns: List<Size>, ranges: List<Range> }

// All that a view can tell about a cell. Rows that look alike can stand in for each other.
pub type Look = blank | out_of_range | hidden | shown(Term)

spec fn View.look(self, at: Int, cell: Term?) -> Look {
  term = cell else return :blank
  if any range in @ranges { range.variable == at and not range.includes(term) } {
    return :out_of_range
  }

  if any column in @columns { column == at } { :shown(term) } else { :hidden }
}

pub spec fn View.are_looks(self, looks: [Look], row: [Term?]) -> Bool {
  looks.size == row.size and every at in 0..row.size { looks[at] == @look(at, row[at]) }
}

pub spec fn View.are_alike(self, a: [Term?], b: [Term?]) -> Bool {
  opaque
  a.size == b.size and every at in 0..a.size { @look(at, a[at]) == @look(at, b[at]) }
}

pub spec fn View.has_alike(self, rows: [Row], row: Row) -> Bool {
  any other in rows { @are_alike(other, row) }
}

pub fn View.looks(self, row: Row) -> List<Look> {
  claim @are_looks(result, row)

  List.filled_by(row.size, at => {
    term = row[at] else return Look.blank
    if @ranges.any(range => range.variable == at and not range.admits(row)) { return :out_of_range }
    if @columns.has(at) { :shown(term) } else { :hidden }
  })
}

// `shown` has the view's columns of each row that's within its ranges, and nothing else.
pub spec fn shows(shown: [Row], rows: [Row], view: View) -> Bool {
  (every row in rows {
    if is_within(row, view.ranges) {
      any cells in shown { is_selection(cells, row, view.columns) }
    }
  })
    and every cells in shown {
      any row in rows {
        is_within(row, view.ranges) and is_selection(cells, row, view.columns)
      }
    }
}
