const names: List<Text> = ["b", "g", "a=b", "x..y", "й"]

test "a range admits the whole numbers from its low end to its high one" {
  range = parse(each("g=5..10", "g=005..010"), names)
  values: List<Term> = ["0", "4", "5", "07", "7а", "7.0", "-7", "5-6", "10", "11", "50", "100"]
  expect values.filter(value => range.admits(["b1", value])) == ["5", "07", "10"]
}

test "a range admits a row that has no value for its variable" {
  expect parse("g=5..10", names).admits(["b1", none])
}

test "a name ends at the last =, and is composed as the query's are" {
  expect parse("a=b=1..2", names).variable == 2
  expect parse("x..y=1..2", names).variable == 3
  expect parse("и\u{306}=1..2", names).variable == 4
}

test "a name has to be one of the query's" {
  expect parse("{each("grade", "G", "?g", "", "a", "g=")}=5..10", names) fails :unknown_name
}

test "the ends may be equal, but not backward" {
  _ = parse(each("g=7..7", "g=07..7", "g=0..00", "g=9..10"), names)
  expect parse(each("g=10..5", "g=8..007", "g=1..0"), names) fails :backward
}

test "a range has just one form" {
  ends =
    each("", "5", "5..", "..5", "..", "5...10", "5..7..10", "5-10", "-1..5", "5.. 10", "1..2.0")
  expect parse("g={ends}", names) fails :malformed
  expect parse(each("", "g", "5..10"), names) fails :malformed
}
