// One field's value in one step: how it's read from a log, and when two of them differ.

pub type Width = Int where 1 <= it <= 64

pub type Value = unknown | number(u64) | word(Text)

// How a log writes its numbers. In `letters`, each character is a bit, as in nvUbdIzc.
pub table Notation | radix: u8 | prefix: Str {
  hex              | 16        | "0x"
  decimal          | 10        | ""
  binary           | 2         | "0b"
  letters          | 2         | ""
}

// `is_cut` says that the log wrote more bits than the field has.
pub data Reading { value: Value, is_cut: Bool = false }

pub fn Value.is_known(self) -> Bool { self is not :unknown }

pub fn differ(a: Value, b: Value) -> Bool {
  claim if a is :unknown or b is :unknown { not result }
  claim if a is :number(x) and b is :number(y) { result == (x != y) }
  claim if a is :word(x) and b is :word(y) { result == (x != y) }

  a.is_known() and b.is_known() and a != b
}

pub fn low_bits(number: u64, width: Width) -> u64 {
  claim every bit in 0..64 {
    ((result >> bit) & 1) == if bit < width { (number >> bit) & 1 } else { 0 }
  }

  number & (u64.max_value() >> (64 - width))
}

// How far a counter of this width has moved, allowing for it to wrap around.
pub fn distance(from: u64, to: u64, width: Width) -> u64 { low_bits(to -% from, width) }

// Logs write nothing, dashes or question marks for a value that they don't have.
fn is_placeholder(token: [u8]) -> Bool { token.all(byte => byte is '-' | '?') }

// Words are compared without regard to case. Returns none if the token isn't UTF-8.
pub fn read_word(token: [u8]) -> Value? {
  if is_placeholder(token) { return :unknown }
  :word((try token.utf8()).upper_ascii())
}

// Returns none if the token isn't a number in this notation.
pub fn read_number(token: [u8], notation: Notation, width: Width) -> Reading? {
  claim if result is some(Reading { value: :number(number), .. }) {
    width == 64 or number >> width == 0
  }

  // In letters, a row of dashes means that every bit is clear.
  if notation is :letters and not token.is_empty() and not token.has('?') {
    return read_digits(token, notation, width)
  }

  if is_placeholder(token) { return Reading { value: :unknown } }
  if token[0] != '-' {
    return read_digits(without_prefix(token, notation), notation, width)
  }

  magnitude = try read_digits(without_prefix(token[1..], notation), notation, width)
  :number(number) = magnitude.value else return none
  is_cut = magnitude.is_cut or number > u64(1) << (width - 1)
  Reading { value: :number(distance(number, 0, width)), is_cut }
}

pub fn without_prefix(token: [u8], notation: Notation) -> [u8] {
  if notation is :hex and token.strip_prefix("$") is some(digits) { return digits }
  if token.starts_with_no_case_ascii(notation.prefix) {
    token[notation.prefix.size..]
  } else {
    token
  }
}

// The sum wraps on purpose: that keeps the low 64 bits exact, however many digits there are.
fn read_digits(digits: [u8], notation: Notation, width: Width) -> Reading? {
  radix = u64(notation.radix)
  var number: u64 = 0, has_digits = false, has_wrapped = false
  for byte in digits {
    if byte is ':' | '_' { continue }  // As in the banked address 03:8000.
    digit = try digit_of(byte, notation)
    shifted = number *% radix
    if number.mul_high(radix) != 0 or shifted +% digit < shifted { has_wrapped = true }
    number = shifted +% digit
    has_digits = true
  }

  if not has_digits { return none }
  kept = low_bits(number, width)
  Reading { value: :number(kept), is_cut: has_wrapped or kept != number }
}

fn digit_of(byte: u8, notation: Notation) -> u64? {
  if notation is not :letters { return u64(try byte.to_digit(Int(notation.radix))) }
  match byte {
    'A'..='Z' | '1' => 1
    'a'..='z' | '0' | '.' | '-' => 0
    else => none
  }
}
