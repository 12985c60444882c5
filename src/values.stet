// One field's value in one step: how it's read from a log, and when two of them differ.
part proofs/values

pub type Width = Int where 1 <= it <= 64

pub type Value = unknown | number(u64) | word(Text)

// How a log writes its numbers. In `letters`, each character is a bit, as in nvUbdIzc.
pub table Notation | radix: u8 | prefix: Str {
  hex              | 16        | "0x"
  decimal          | 10        | ""
  binary           | 2         | "0b"
  letters          | 2         | ""
}

pub data Reading {
  value: Value,
  is_cut_to_width: Bool = false,        // The log wrote more bits than the field has.
  is_cut_at_punctuation: Bool = false,  // That ended the value, where it may have gone on.
}

pub fn Value.is_known(self) -> Bool { self is not :unknown }

pub fn differ(a: Value, b: Value) -> Bool {
  claim if a is :unknown or b is :unknown { not result }
  claim if a is :number(x) and b is :number(y) { result == (x != y) }
  claim if a is :word(x) and b is :word(y) { result == (x != y) }

  a.is_known() and b.is_known() and a != b
}

// Like `differ`, but it leaves some bits of a number out.
pub inline fn differ_but_for(left_out: u64, a: Value, b: Value) -> Bool {
  claim if a is :number(x) and b is :number(y) {
    result == any bit in 0..64 {
      (left_out >> bit) & 1 == 0 and (x >> bit) & 1 != (y >> bit) & 1
    }
  } else {
    result == differ(a, b)
  }

  if a is :number(x) and b is :number(y) { (x ^ y) & ~left_out != 0 } else { differ(a, b) }
}

pub spec fn is_alike(left_out: u64, a: Value, b: Value) -> Bool {
  a == b
    or left_out == u64.max_value()
    or (a is :number(x) and b is :number(y) and x | left_out == y | left_out)
}

// Whether two lines show the same thing, outside these bits. That's stricter than not differing,
// since an unknown value is only identical to another unknown, unless every bit is left out.
pub inline fn are_identical_outside(bits: u64, a: Value, b: Value) -> Bool {
  claim result == is_alike(bits, a, b)

  if a is :number(x) and b is :number(y) {
    (x ^ y) & ~bits == 0
  } else {
    bits == u64.max_value() or a == b
  }
}

expect not differ_but_for(0, :unknown, :number(1))
expect not are_identical_outside(0, :unknown, :number(1))

pub fn low_bits(number: u64, width: Width) -> u64 {
  claim every bit in 0..64 {
    ((result >> bit) & 1) == if bit < width { (number >> bit) & 1 } else { 0 }
  }

  number & (u64.max_value() >> (64 - width))
}

// How far a counter of this width has moved, allowing for it to wrap around.
pub fn distance(from: u64, to: u64, width: Width) -> u64 { low_bits(to -% from, width) }

// Logs write nothing, dashes or question marks for a value that they don't have.
fn is_placeholder(token: [u8]) -> Bool { token.all(byte => byte is '-' | '?') }

// Words are compared without regard to case. Returns none if the token isn't UTF-8.
pub fn read_word(token: [u8]) -> Value? {
  claim (result is some(:unknown)) == every byte in token { byte is '-' | '?' }
  claim if result is some(:word(word)) {
    word.size == token.size and every at in 0..token.size { word[at] == token[at].upper_ascii() }
  }

  if is_placeholder(token) { return :unknown }
  :word((try token.utf8()).upper_ascii())
}

// What a byte is worth as a digit, or -1 if it isn't one.
pub spec fn worth(byte: u8, notation: Notation) -> Int {
  match (notation, byte) {
    (:letters, 'A'..='Z' | '1') => 1
    (:letters, 'a'..='z' | '0' | '.' | '-' | '_') => 0
    (:binary, '0'..='1') | (:decimal | :hex, '0'..='9') => byte - '0'
    (:hex, 'a'..='f') => byte - 'a' + 10
    (:hex, 'A'..='F') => byte - 'A' + 10
    else => -1
  }
}

// Whether a byte only parts the digits. In letters, an underscore is a clear bit.
pub spec fn is_divider(byte: u8, notation: Notation) -> Bool {
  byte is ':' | '_' and worth(byte, notation) < 0
}

pub spec fn is_numeral(digits: [u8], notation: Notation) -> Bool {
  (every byte in digits { is_divider(byte, notation) or worth(byte, notation) >= 0 })
    and any byte in digits { not is_divider(byte, notation) }
}

// The number that the digits stand for, however large.
pub spec fn number_of(digits: [u8], notation: Notation) -> Int {
  claim result >= 0

  last = digits.last() else return 0
  earlier = number_of(digits[..digits.size - 1], notation)
  if is_divider(last, notation) {
    earlier
  } else {
    earlier * notation.radix + max(worth(last, notation), 0)
  }
}

pub spec fn is_negative(token: [u8], notation: Notation) -> Bool {
  notation is not :letters and token.first() == '-'
}

// How many bytes come before a token's digits: any minus sign, and then any `$`, `0x` or `0b`.
pub spec fn lead_size(token: [u8], notation: Notation) -> Int {
  claim 0 <= result <= token.size

  sign = if is_negative(token, notation) { 1 } else { 0 }
  sign + match (notation, token.get(sign), token.get(sign + 1)) {
    (:hex, some('$'), _) => 1
    (:hex, some('0'), some('x' | 'X')) | (:binary, some('0'), some('b' | 'B')) => 2
    else => 0
  }
}

pub spec fn is_left_blank(token: [u8], notation: Notation) -> Bool {
  (every byte in token { byte is '-' | '?' })
    and (notation is not :letters or token.size == 0 or token.has('?'))
}

// With fewer letters than bits, there's no telling which bits they are.
pub spec fn lacks_letters(token: [u8], notation: Notation, width: Width) -> Bool {
  notation is :letters and token.count(byte => byte != ':') < width
}

// The reading has the number's low bits, in two's complement, and says if the others mattered.
pub spec fn Reading.is_of(self, magnitude: Int, is_negative: Bool, width: Width) -> Bool {
  kept = magnitude % (1 << width)
  @value is :number(number)
    and not @is_cut_at_punctuation
    and if is_negative {
      number == ((1 << width) - kept) % (1 << width)
        and @is_cut_to_width == (magnitude > 1 << (width - 1))
    } else {
      number == kept and @is_cut_to_width == (magnitude >= 1 << width)
    }
}

// Returns none if the token isn't a number in this notation.
pub fn read_number(token: [u8], notation: Notation, width: Width) -> Reading? {
  claim if result is some(Reading { value: :number(number), .. }) {
    width == 64 or number >> width == 0
  }

  spec digits = token[lead_size(token, notation)..]
  claim if is_left_blank(token, notation) {
    result == Reading { value: :unknown }
  } else if result is some(reading) {
    is_numeral(digits, notation)
      and not lacks_letters(token, notation, width)
      and reading.is_of(number_of(digits, notation), is_negative(token, notation), width)
  } else {
    not is_numeral(digits, notation) or lacks_letters(token, notation, width)
  }

  // In letters, a row of dashes means that every bit is clear.
  if notation is :letters and not token.is_empty() and not token.has('?') {
    if token.count(byte => byte != ':') < width { return none }
    return read_digits(token, notation, width)
  }

  if is_placeholder(token) { return Reading { value: :unknown } }
  if token[0] != '-' {
    return read_digits(without_prefix(token, notation), notation, width)
  }

  magnitude = try read_digits(without_prefix(token[1..], notation), notation, width)
  :number(number) = magnitude.value else return none
  proof negating_keeps_remainder(number, width)
  is_cut_to_width = magnitude.is_cut_to_width or number > u64(1) << (width - 1)
  Reading { value: :number(distance(number, 0, width)), is_cut_to_width }
}

// Reads letters from a range that has one character for each bit, highest first. A blank is a clear
// bit, and so is each that's missing from the end. Returns none if one is anything but a bit.
pub fn read_bits(range: [u8], width: Width) -> Reading? {
  require range.size <= width

  // Each flag is read at its own bit.
  claim if result
      is some(Reading { value: :number(number), is_cut_to_width, is_cut_at_punctuation }) {
    not is_cut_to_width and not is_cut_at_punctuation and every bit in 0..64 {
      (((number >> bit) & 1) == 1) == (range.get(width - 1 - bit) is some('A'..='Z' | '1'))
    }
  }

  claim (result?.value is some(:number(_)))
    == every byte in range { byte.is_space() or worth(byte, :letters) >= 0 }
  claim (result?.value is some(:unknown))
    == (range.has('?') and every byte in range { byte.is_space() or byte is '-' | '?' })

  var number: u64 = 0
  for at, byte in range {
    if byte.is_space() { continue }
    digit = digit_of(byte, :letters) else {
      is_unknown = range.all(each => each.is_space() or each is '-' | '?')
      return if is_unknown { Reading { value: :unknown } } else { none }
    }

    number |= digit << (width - 1 - at)
  }

  Reading { value: :number(number) }
}

pub fn without_prefix(token: [u8], notation: Notation) -> [u8] {
  claim result == token[if token.first() == '-' { 0 } else { lead_size(token, notation) }..]

  if notation is :hex and token.strip_prefix("$") is some(digits) { return digits }
  if token.starts_with_no_case_ascii(notation.prefix) {
    token[notation.prefix.size..]
  } else {
    token
  }
}

// The sum wraps on purpose: that keeps the low 64 bits exact, however many digits there are.
fn read_digits(digits: [u8], notation: Notation, width: Width) -> Reading? {
  claim (result is not none) == is_numeral(digits, notation)
  claim if result is some(reading) { reading.is_of(number_of(digits, notation), false, width) }

  radix = u64(notation.radix)
  var number: u64 = 0, has_digits = false, has_wrapped = false
  for at, byte in digits {
    invariant number == number_of(digits[..at], notation) % (1 << 64)
    invariant has_wrapped == (number_of(digits[..at], notation) >= 1 << 64)
    invariant every earlier in digits[..at] {
      is_divider(earlier, notation) or worth(earlier, notation) >= 0
    }

    invariant has_digits == any earlier in digits[..at] { not is_divider(earlier, notation) }

    // As in the banked address 03:8000.
    if byte == ':' or (byte == '_' and notation is not :letters) { continue }
    digit = try digit_of(byte, notation)
    shifted = number *% radix
    if number.mul_high(radix) != 0 or shifted +% digit < shifted { has_wrapped = true }
    number = shifted +% digit
    has_digits = true
  }

  if not has_digits { return none }
  kept = low_bits(number, width)
  proof {
    low_bits_are_remainder(number, width)
    wrapping_keeps_remainder(number_of(digits, notation), width)
  }

  Reading { value: :number(kept), is_cut_to_width: has_wrapped or kept != number }
}

fn digit_of(byte: u8, notation: Notation) -> u64? {
  claim worth(byte, notation) == if result is some(digit) { Int(digit) } else { -1 }

  if notation is not :letters { return u64(try byte.to_digit(Int(notation.radix))) }
  match byte {
    'A'..='Z' | '1' => 1
    'a'..='z' | '0' | '.' | '-' | '_' => 0
    else => none
  }
}
