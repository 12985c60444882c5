// Compares logs whose map omits some bits.
import sim
import system { FakeDisk }
import ./helpers { brief, compare_logs, plain_map }
import ./values { Width }

with Fs, Disk, FileInfo, FileControl = FakeDisk.new()

test "a bit is compared just if it isn't omitted" (width: Width, drawn: u64, size: u8) {
  all = u64.max_value() >> (64 - width)
  omitted = drawn & all
  if omitted == 0 or omitted == all { return }

  // Omitted bits differ anywhere, and one line has one more bit turned over.
  (lines, bit) = (1 + Int(size), u64(1) << Sim.below(width))
  wrong = Sim.below(lines)
  var emulator = List<Text>(), reference = List<Text>()
  for at in 0..lines {
    value = any_bits() & all
    other = value ^ (any_bits() & omitted) ^ if at == wrong { bit } else { 0 }
    emulator.push("{at} {value.hex(1)} 5")
    reference.push("{at} {other.hex(1)} 5")
  }

  declaration = "v {width} {sim.one_of(["value", "flags"])}"
  map = plain_map(["pc 16 address", declaration[..], "w 8"], "omit v {omitted.hex(1)}")
  outcome = compare_logs(map, emulator.join(","), reference.join(","))
  expect brief(outcome)
    == if omitted & bit == 0 { "fields [1] at {wrong + 1}/{wrong + 1}" } else { "agreed" }
}

fn any_bits() -> u64 { u64(Sim.below(1000)) *% 0x9e37_79b9_7f4a_7c15 }

test "only the fields that differ in what's compared are blamed" {
  map = plain_map(["pc 16 address", "a 8", "p 8 flags"], "omit p 30")
  expect brief(compare_logs(map, "1 00 20, 2 10 20", "1 00 00, 2 00 10")) == "fields [1] at 2/2"
}
