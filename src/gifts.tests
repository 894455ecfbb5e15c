test "a key reads back as its gift" (gift: Gift) { expect Gift.from_key(gift.key()) == gift }

test "bytes that aren't a fact and a donor aren't a gift" {
  key = each("", "nom", "s\0p\0nom", "s\0p\0o\0", "s\0p\0o\0a/b", "s\0p\0o\0nom\0x")
  expect Gift.from_key(key) is none
}

test "a donor's name follows the rules for terms, and has no slash" {
  expect donor(" дэлхии\u{306} ") == "дэлхий"
  expect donor(each("", " \u{a0}", "a\0b", "/", "nom/", "a/b")) is none
}
