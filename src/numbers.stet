// Whole numbers of any length. They're only compared, so they stay as digits.

pub type Whole { digits: Text }
  claim is_shortest(@digits.bytes)

// There's no leading zero, so 0 has no digits at all.
spec fn is_shortest(digits: [u8]) -> Bool {
  are_digits(digits) and (digits.size == 0 or digits[0] != '0')
}

pub spec fn Whole.value(self) -> Int { value_of_digits(@digits.bytes, 10) }

// One or more of the digits 0 to 9, and nothing else.
pub spec fn is_whole(text: [u8]) -> Bool { text.size > 0 and are_digits(text) }

spec fn are_digits(text: [u8]) -> Bool {
  every byte in text { '0' <= byte <= '9' }
}

pub fn whole(text: Str) -> Whole? {
  claim (result is not none) == is_whole(text.bytes)
  claim if result is some(number) { number.value() == value_of_digits(text.bytes, 10) }

  if text.is_empty() or not text.bytes.all(byte => byte.is_digit()) { return none }
  digits = text.trim_start_chars("0")
  proof leading_zeros_add_nothing(text.bytes, text.size - digits.size)
  Whole { digits }
}

pub fn Whole.is_below(self, other: Whole) -> Bool {
  claim result == (@value() < other.value())

  proof shorter_is_smaller(@digits.bytes, other.digits.bytes)
  proof shorter_is_smaller(other.digits.bytes, @digits.bytes)
  proof same_size_sorts_by_value(@digits.bytes, other.digits.bytes)
  if @digits.size != other.digits.size { return @digits.size < other.digits.size }
  @digits < other.digits
}

proof fn leading_zeros_add_nothing(text: [u8], zeros: Int) {
  require 0 <= zeros <= text.size and every at in 0..zeros { text[at] == '0' }
  decreases text.size
  claim value_of_digits(text[zeros..], 10) == value_of_digits(text, 10)

  if text.size > 0 {
    leading_zeros_add_nothing(text[..text.size - 1], min(zeros, text.size - 1))
  }
}

proof fn shorter_is_smaller(a: [u8], b: [u8]) {
  require are_digits(a) and is_shortest(b)
  decreases b.size
  claim if a.size < b.size { value_of_digits(a, 10) < value_of_digits(b, 10) }

  if a.size < b.size { shorter_is_smaller(a[..max(a.size - 1, 0)], b[..b.size - 1]) }
}

proof fn same_size_sorts_by_value(a: [u8], b: [u8]) {
  require are_digits(a) and are_digits(b)
  decreases a.size
  claim if a.size == b.size {
    a.less(b) == (value_of_digits(a, 10) < value_of_digits(b, 10))
      and (a == b) == (value_of_digits(a, 10) == value_of_digits(b, 10))
  }

  if a.size == b.size and a.size > 0 {
    last = a.size - 1
    same_size_sorts_by_value(a[..last], b[..last])
    if a[..last] == b[..last] { less_past(a, b, last) } else { less_before(a, b, last) }
  }
}
