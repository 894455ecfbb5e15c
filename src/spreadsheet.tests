fn lines_of(contents: [u8]) -> Text { parse(contents).map(lines.line_of).join("") }

test "a blank cell is no fact, and a repeated column gives several values" {
  expect lines_of("\u{feff}id,title,topic,topic\r\nb1,\"A, B\",x,y\r\nb2,,x,\r\n,,,\r\n")
    == "b1\ttitle\tA, B\nb1\ttopic\tx\nb1\ttopic\ty\nb2\ttopic\tx\n"
  expect lines_of("id;нэр\nb1;Алгебр\n") == "b1\tнэр\tАлгебр\n"
  expect lines_of("") == ""
}

test "the first row alone decides the separator" {
  expect lines_of("id|title\n1,2;3|a,b;c\td\n") == "1,2;3\ttitle\ta,b;c\\td\n"
  expect lines_of("\u{feff}\r\n\nid;title\n1,2;a,b\n") == "1,2\ttitle\ta,b\n"
  expect lines_of("\"a,\n\"\"|b\";\"title, full\"\n29;a, b\n") == "29\ttitle, full\ta, b\n"
}

test "a first row with a tab, or with two kinds of separator outside quotes, is refused" {
  header = each("id\ta", "id,\"a\tb\"", "id,\"a\n\tb\"", "id,a;b", "id|a,b", "id;\"a\nb\"|c")
  expect parse("\n{header}\n") fails BadLine { number: 2, .. }
}

test "a mistake is reported with its line" {
  expect parse("id\nb1\n") fails BadLine { number: 1, .. }
  expect parse(
    each("id,a\nb1,x,y\n", "id,a\n,x\n", "id,\nb1,x\n", "id,a\nb1,\"x\n")
  ) fails BadLine { number: 2, .. }
  expect parse(concat(["id,a\nb1,", [0xe0]])) fails BadLine { number: 2, .. }
}
