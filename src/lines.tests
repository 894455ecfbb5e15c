fn reads_back(subject: Str, property: Str, value: Str) {
  fact = facts.fact(subject, property, value) else return
  line = line_of(fact)
  expect line.count("\n") == 1
  expect parse_line(line.trim_suffix("\n"), 1) == fact

  gift = Gift { fact, donor: gifts.donor(value.replace("/", "")) else return }
  gift_line = line_of_gift(gift)
  expect gift_line.count("\n") == 1
  expect parse_gift_line(gift_line.trim_suffix("\n"), 1) == gift
}

test "any fact's line reads back" (subject: Text, property: Text, value: Text) {
  reads_back(subject, property, value)
}

test "lines with awkward characters read back" {
  awkward = each("#1", "a\tb\r\nc", `C:\new`, "\u{1b}[2J", "\u{feff}a", "ᠮᠣᠩᠭᠣᠯ\u{202f}ᠤᠨ")
  reads_back(awkward, awkward, awkward)
}

test "a fact of invisible characters isn't taken for a blank line" {
  invisible = each("\u{200d}", "\u{200b}", "\u{180e}")
  reads_back(invisible, invisible, invisible)
}

test "comments and blank lines are skipped, and other lines have to be facts" {
  expect parse_line(each("", " \t", "# a\tb\tc"), 1) is none
  for line in [
    "a b c", "a\tb", "a\tb\tc\td", "a\t\tc", "a\tb\t\\x", "a\tb\tc\\", "a\tb\t\\ud800",
    "a\tb\t\\u0000",
  ] {
    expect parse_line(line, 7) fails BadLine { number: 7, .. }
  }

  expect parse_line([0xe0], 7) fails BadLine { problem: "it isn't UTF-8", .. }
}

test "a # line that would otherwise be a fact is refused, unless white space follows the #" {
  is_spaced = each(false, true)
  after_hash = if is_spaced { each("", " 17", "\u{a0}17") } else { each("17", "#", `\x`) }
  are_blank = List.filled_by(each(0..=3), _ => each(false, true))
  var line = "{each("", "\u{feff}")}#{after_hash}"
  for is_blank in are_blank {
    line.add("\t{if is_blank { each("", " \u{a0}") } else { each("я", "\u{200b}") }}")
  }

  if not is_spaced and are_blank == [false, false] {
    expect parse_line(line, 7) fails BadLine { number: 7, .. }
  } else {
    expect parse_line(line, 7) is none
  }
}

test "a gift's line needs a fact and a donor, and isn't taken for a comment" {
  expect parse_gift_line(each("", " \t", "# a\tb\tc\tnom"), 1) is none
  line = each(
    "a\tb\tc",
    "a\tb\tc\t",
    "a\tb\tc\tno/m",
    "a\tb\tc\tno\\u002fm",
    "a\t\tc\tnom",
    "a\tb\tc\tnom\tx",
    "#17\tb\tc\tnom",
  )

  expect parse_gift_line(line, 7) fails BadLine { number: 7, .. }
}
