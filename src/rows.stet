// The rows that a query builds up.
import ./facts { Term }
import ./ranges { Range, is_within }

// A cell for each variable, which is none until the variable has a value.
pub type Row = List<Term?>

// `row` has every value that `base` has.
pub spec fn extends(row: [Term?], base: [Term?]) -> Bool {
  row.size == base.size and every at in 0..base.size { base[at] is none or row[at] == base[at] }
}

// Rows sort by their cells from the left, and an empty cell comes first.
pub fn is_before(a: Row, b: Row) -> Bool {
  for at, cell in a {
    if cell != b[at] { return cell_text(cell) < cell_text(b[at]) }
  }

  false
}

pub fn cell_text(cell: Term?) -> Str {
  if cell is some(term) { term } else { "" }
}

// `joined` has `row`'s values, and `addition`'s wherever `row` has none.
pub spec fn is_join(joined: [Term?], row: [Term?], addition: [Term?]) -> Bool {
  extends(joined, row) and every at in 0..row.size {
    if row[at] is none { at < addition.size and joined[at] == addition[at] }
  }
}

fn filled(row: Row, addition: Row) -> Row {
  claim extends(result, row)
  claim every joined: Row { is_join(joined, row, addition) == (joined == result) }

  List.filled_by(row.size, at => if row[at] is none { copy addition[at] } else { copy row[at] })
}

// Joins each row with each match of an optional group. Without a match, the rows stay as they are.
pub fn left_join(take rows: List<Row>, matches: [Row]) -> List<Row> {
  claim if matches.is_empty() { result == old rows }
  claim result.size == (old rows).size * max(matches.size, 1)
  claim every joined in result {
    any row in old rows { extends(joined, row) }
  }

  // Each row gets the values of each match, and no others.
  claim if not matches.is_empty() {
    every joined: Row {
      result.has(joined) == any row in old rows {
        any addition in matches { is_join(joined, row, addition) }
      }
    }
  }

  if matches.is_empty() { return rows }

  var joined = List<Row>()
  for row in rows {
    for addition in matches { joined.push(filled(row, addition)) }
  }

  joined
}

// `cells` has the row's cells in these columns.
pub spec fn is_selection(cells: [Term?], row: [Term?], columns: [Size]) -> Bool {
  cells.size == columns.size
    and every at, column in columns { column < row.size and cells[at] == row[column] }
}

fn selection(row: Row, columns: [Size]) -> Row {
  claim is_selection(result, row, columns)

  columns.map(column => copy row[column])
}

// What an answer shows: these columns, of the rows that are within these ranges.
pub data View { columns: List<Size>, ranges: List<Range> }

// `shown` has the view's columns of each row that's within its ranges, and nothing else.
pub spec fn shows(shown: [Row], rows: [Row], view: View) -> Bool {
  (every row in rows {
    if is_within(row, view.ranges) {
      any cells in shown { is_selection(cells, row, view.columns) }
    }
  })
    and every cells in shown {
      any row in rows {
        is_within(row, view.ranges) and is_selection(cells, row, view.columns)
      }
    }
}

// Gathers rows. Given a view, it keeps only what that shows, and only once.
pub type Collector {
  pub readonly view: View?,
  pub readonly whole: List<Row> = [],
  selected: Set<Row> = Set(),
  pub readonly given: ProofOnly<List<Row>> = proof_only([]),
}
  claim if @view is some(view) { shows(@selected.keys(), @given, view) } else { @whole == @given }
  // A proof's lists may be longer than code's, but these came from code.
  claim every row in @given {
    any real: Row { real == row }
  }

pub fn Collector.new(take view: View?) -> Collector { Collector { view } }

pub fn Collector.add(edit self, take row: Row) {
  claim @given == old @given + [old row] and @view == old @view

  @given = proof_only(@given + [row])
  if @view is some(view) {
    if view.ranges.all(range => range.admits(row)) {
      _ = @selected.add(selection(row, view.columns))
    }
  } else {
    @whole.push(row)
  }
}

// Returns the selected cells, in rising order.
pub fn Collector.sorted(self) -> List<Row> {
  claim if @view is some(view) { shows(result, @given, view) }
  claim every later in 0..result.size {
    every at in 0..later { result[at] != result[later] }
  }

  var distinct = @selected.keys()
  distinct.sort_with(is_before)
  distinct
}
