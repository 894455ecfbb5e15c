fn number(text: Str) -> Whole { whole(text) else panic("this is a whole number") }

test "a whole number has digits and nothing else" {
  expect whole(each("", "7а", "7.0", "-7", "+7", "5-6", " 7", "1 000", "1_0", "1e3", "/", ":"))
    is none
}

test "the digits of other scripts don't count" { expect whole(each("᠗", "７", "٧", "⁷")) is none }

test "leading zeros change nothing" {
  expect number("07") == number("7")
  expect number("000") == number("0")
  expect number("70") != number("7")
}

test "numbers compare by their values" (a: u32, b: u32, widths: [u8; 2]) {
  (first, second) = (Int(a).zero_pad(widths[0] % 16), Int(b).zero_pad(widths[1] % 16))
  expect number(first).is_below(number(second)) == (a < b)
}

test "a number can have any length" {
  nines = "9".repeat(each(18, 19, 38, 10_000))
  rising = ["0", "00{nines}", "1{nines}", "{nines}8", "0{nines}9", "10{nines}"].map(number)
  for at, first in rising {
    for other, second in rising { expect first.is_below(second) == (at < other) }
  }
}
