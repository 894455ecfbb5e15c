fn lines_of(contents: [u8]) -> Text { parse(contents).map(lines.line_of).join("") }

test "a blank cell is no fact, and a repeated column gives several values" {
  expect lines_of("\u{feff}id,title,topic,topic\r\nb1,\"A, B\",x,y\r\nb2,,x,\r\n,,,\r\n")
    == "b1\ttitle\tA, B\nb1\ttopic\tx\nb1\ttopic\ty\nb2\ttopic\tx\n"
  expect lines_of("id;нэр\nb1;Алгебр\n") == "b1\tнэр\tАлгебр\n"
  expect lines_of("") == ""
}

test "a mistake is reported with its line" {
  expect parse("id\nb1\n") fails BadLine { number: 1, .. }
  expect parse(
    each("id,a\nb1,x,y\n", "id,a\n,x\n", "id,\nb1,x\n", "id,a\nb1,\"x\n")
  ) fails BadLine { number: 2, .. }
  expect parse(concat(["id,a\nb1,", [0xe0]])) fails BadLine { number: 2, .. }
}
