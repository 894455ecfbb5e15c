// Gathers the matches of a plan, and keeps only as much of them as its caller needs.
import ./ranges { is_within }
import ./rows { Look, Row, View, is_before, is_selection, selection, shows }

pub type Kept =
  | every_row(List<Row>)
  | one_of_each_look(List<Row>, Set<List<Look>>)
  | what_is_shown(Set<Row>)  // The view's columns of the rows that are within its ranges.

pub type Collector {
  pub readonly view: read View,
  pub readonly kept: Kept,
  pub readonly given: ProofOnly<List<Row>> = proof_only([]),
}
  claim match @kept {
    :every_row(whole) => whole == @given
    :one_of_each_look(whole, seen) => has_each_look(whole, @given, @view) and every looks in seen {
      any row in whole { @view.are_looks(looks, row) }
    }
    :what_is_shown(selected) => shows(selected.keys(), @given, @view)
  }

  // A proof's lists may be longer than code's, but these came from code.
  claim every row in @given {
    any real: Row { real == row }
  }

// `whole` has some of the given rows, and each of the others looks like one of those.
pub spec fn has_each_look(whole: [Row], given: [Row], view: View) -> Bool {
  (every row in whole { given.has(row) }) and every row in given { view.has_alike(whole, row) }
}

// It has the same view, keeps rows in the same way, and has been given all that it had before.
pub spec fn Collector.follows(self, before: Collector) -> Bool {
  @view == before.view
    and (@kept is :every_row(_)) == (before.kept is :every_row(_))
    and (@kept is :what_is_shown(_)) == (before.kept is :what_is_shown(_))
    and every row in before.given { @given.has(row) }
}

pub fn of_every_row(view: View) -> Collector { Collector { view, kept: :every_row([]) } }

pub fn of_each_look(view: View) -> Collector {
  Collector { view, kept: :one_of_each_look([], Set()) }
}

pub fn of_what_is_shown(view: View) -> Collector { Collector { view, kept: :what_is_shown(Set()) } }

pub fn Collector.add_all(edit self, take rows: List<Row>) {
  claim @given == old @given + old rows and @follows(old self)

  for row in take rows { @add(row) }
}

fn Collector.add(edit self, take row: Row) {
  claim @given == old @given + [old row] and @follows(old self)

  @given = proof_only(@given + [row])
  match edit @kept {
    :every_row(whole) => whole.push(row)
    :one_of_each_look(whole, seen) => if seen.add(@view.looks(row)) { whole.push(row) }
    :what_is_shown(selected) => if @view.ranges.all(range => range.admits(row)) {
      _ = selected.add(selection(row, @view.columns))
    }
  }
}

// Returns the rows that were kept. Those that are shown come in rising order.
pub fn Collector.into_rows(take self) -> List<Row> {
  claim match old @kept {
    :every_row(_) => result == old @given
    :one_of_each_look(_, _) => has_each_look(result, old @given, old @view)
    :what_is_shown(_) => shows(result, old @given, old @view) and every later in 0..result.size {
      every at in 0..later { result[at] != result[later] }
    }
  }

  // A row is shown just as well by one that looks like it.
  claim every row: Row {
    if old @kept is :what_is_shown(_)
        and (old @view).has_alike(old @given, row)
        and is_within(row, old @view.ranges) {
      any cells in result { is_selection(cells, row, old @view.columns) }
    }
  }

  prove every other: Row {
    every row: Row {
      if @view.are_alike(other, row) and is_within(row, @view.ranges) {
        is_within(other, @view.ranges)
          and every column in @view.columns { column >= row.size or other[column] == row[column] }
      }
    }
  }

  match take @kept {
    :every_row(whole) | :one_of_each_look(whole, _) => whole
    :what_is_shown(selected) => {
      var distinct = selected.keys()
      distinct.sort_with(is_before)
      distinct
    }
  }
}
