// Why keeping 64 bits of a number, and then fewer, gives its remainder.
part of values

pub proof fn low_bits_are_remainder(number: u64, width: Width) {
  claim low_bits(number, width) == number % (1 << width)
}

pub proof fn wrapping_keeps_remainder(number: Int, width: Width) {
  require number >= 0
  claim number % (1 << 64) % (1 << width) == number % (1 << width)
}

proof fn negating_keeps_remainder(number: u64, width: Width) {
  require number < 1 << width
  claim low_bits(0 -% number, width) == ((1 << width) - number) % (1 << width) by { cases width }
}
