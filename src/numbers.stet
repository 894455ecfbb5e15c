// Whole numbers of any length. They're only compared, so they stay as digits.

// There's no leading zero, so 0 has no digits at all.
pub type Whole { digits: Text }

pub spec fn Whole.value(self) -> Int { value_of_digits(@digits.bytes, 10) }

// One or more of the digits 0 to 9, and nothing else.
pub spec fn is_whole(text: [u8]) -> Bool { text.size > 0 and are_digits(text) }

spec fn are_digits(text: [u8]) -> Bool {
  every byte in text { '0' <= byte <= '9' }
}

pub fn whole(text: Str) -> Whole? {
  if text.is_empty() or not text.bytes.all(byte => byte.is_digit()) { return none }
  Whole { digits: text.trim_start_chars("0") }
}

pub fn Whole.is_below(self, other: Whole) -> Bool {
  if @digits.size != other.digits.size { return @digits.size < other.digits.size }
  @digits < other.digits
}
