fn exact(number: u64) -> Reading { Reading { value: :number(number) } }
fn cut(number: u64) -> Reading { Reading { value: :number(number), is_cut_to_width: true } }

test "a number is the same in every notation" {
  expect read_number(each("a5", "A5", "$A5", "0xa5", "0X00A5", "A5:"), :hex, 8) == exact(0xa5)
  expect read_number(each("165", "0165", "-91"), :decimal, 8) == exact(0xa5)
  expect read_number(each("10100101", "0b1010_0101"), :binary, 8) == exact(0xa5)
  expect read_number(each("NvUbdIzC", "N.U..I-C"), :letters, 8) == exact(0xa5)
}

test "an underscore among letters is a clear bit" {
  expect read_number("Z_H_", :letters, 4) == exact(0b1010)
  expect read_number("__HC", :letters, 4) == exact(0b0011)
}

test "too few letters are refused, and a divider isn't one" {
  expect read_number(each("Z", "---", "Z:HC"), :letters, 4) is none
  expect read_number("ZN:HC", :letters, 4) == exact(0b1111)
  expect read_number("?", :letters, 4) == Reading { value: :unknown }
}

test "in a range of bits, blanks are clear and question marks are unknown" {
  expect read_bits(each("Z H ", "Z H", "Z\tH-"), 4) == exact(0b1010)
  expect read_bits(each(" ", "    "), 4) == exact(0)
  expect read_bits(each("????", " ?", "?- ?"), 4) == Reading { value: :unknown }
  expect read_bits(each("Z?  ", "Z:HC", "Z]"), 4) is none
}

test "bits above the width are dropped, and that's noticed" {
  expect read_number("01FD", :hex, 8) == cut(0xfd)
  expect read_number("-128", :decimal, 8) == exact(0x80)
  expect read_number("-129", :decimal, 8) == cut(0x7f)
  expect read_number("18446744073709551615", :decimal, 64) == exact(u64.max_value())
  expect read_number("18446744073709551617", :decimal, 64) == cut(1)
  expect read_number("10000000000000002", :hex, 64) == cut(2)
}

test "any number reads back at any width" (number: u64, width: Width) {
  kept = if width == 64 { number } else { number % (u64(1) << width) }
  expected = Reading { value: :number(kept), is_cut_to_width: kept != number }
  expect read_number(number.hex(1), :hex, width) == expected
  expect read_number("{number}", :decimal, width) == expected
  expect read_number(number.to_radix(2), :binary, width) == expected
}

test "each letter keeps its place, however clear bits are written" (number: u8) {
  clear = each("z", "0", ".", "-", "_")
  token = number.to_radix(2, 8).replace("1", "Z").replace("0", clear)
  expect read_number(token, :letters, 8) == exact(number)
}

test "a placeholder is unknown" {
  expect read_number(each("", "--", "??"), :hex, 8) == Reading { value: :unknown }
  expect read_number(each("", "????"), :letters, 4) == Reading { value: :unknown }
  expect read_number("----", :letters, 4) == exact(0)
  expect read_word(each("", "???")) == :unknown
}

test "other text is refused" {
  expect read_number(each("G1", "$", "0x", ":", "1.5", "--1", "1 2"), :hex, 8) is none
  expect read_number("1A", :decimal, 8) is none
  expect read_word([0xff]) is none
}

expect read_word("lda") == :word("LDA")
expect distance(0xfffe, 3, 16) == 5
