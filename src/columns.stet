// Lines up a table for people to read.
import unicode

// A longer cell, such as a book's summary, sticks out and doesn't widen every other row.
const max_aligned_width = 60

pub fn each_line<E>(cells: [List<Text>], visit: fn(Str) fails E) {
  var widths = List<Int>()
  for row in cells {
    widths.grow_to(row.size, 0)
    for at, cell in row {
      width = unicode.display_width(cell)
      if widths[at] < width <= max_aligned_width { widths[at] = width }
    }
  }

  for row in cells {
    var line = ""
    for at, cell in row { line.add("{unicode.pad_end(cell, widths[at])}  ") }
    visit(line.trim_end())
  }
}

test "cells are lined up by letters and not by bytes, unless they're very long" {
  long = "x".repeat(61)
  var shown = ""
  each_line([["ном", "a"], ["b", ""], [long, "c"], ["", "d"]], line => shown.add("{line}\n"))
  expect shown == "ном  a\nb\n{long}  c\n     d\n"
}
