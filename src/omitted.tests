// Compares logs whose map omits some bits.
import sim
import system { FakeDisk }
import ./alignment { Outcome }
import ./helpers { brief, compare_logs, counts, plain_map, timed_counts }
import ./values { Width }

with Fs, Disk, FileInfo, FileControl = FakeDisk.new()

test "a bit is compared just if it isn't omitted" (width: Width, drawn: u64, size: u8) {
  all = u64.max_value() >> (64 - width)
  omitted = drawn & all
  if omitted == 0 or omitted == all { return }

  // Omitted bits differ anywhere, and one line has one more bit turned over.
  (lines, bit) = (1 + Int(size), u64(1) << Sim.below(width))
  wrong = Sim.below(lines)
  var emulator = List<Text>(), reference = List<Text>()
  for at in 0..lines {
    value = any_bits() & all
    other = value ^ (any_bits() & omitted) ^ if at == wrong { bit } else { 0 }
    emulator.push("{at} {value.hex(1)} 5")
    reference.push("{at} {other.hex(1)} 5")
  }

  declaration = "v {width} {sim.one_of(["value", "flags"])}"
  map = plain_map(["pc 16 address", declaration[..], "w 8"], "omit v {omitted.hex(1)}")
  outcome = compare_logs(map, emulator.join(", "), reference.join(", "))
  expect brief(outcome)
    == if omitted & bit == 0 { "fields [1] at {wrong + 1}/{wrong + 1}" } else { "agreed" }
}

fn any_bits() -> u64 { u64(Sim.below(1000)) *% 0x9e37_79b9_7f4a_7c15 }

test "only the fields that differ in what's compared are blamed" {
  map = plain_map(["pc 16 address", "a 8", "p 8 flags"], "omit p 30")
  expect brief(compare_logs(map, "1 00 20, 2 10 20", "1 00 00, 2 00 10")) == "fields [1] at 2/2"
}

// The step at 8 is marked for v.
fn walk_timed(role: Str, emulator: Str, reference: Str) -> Outcome {
  rules = "state after\ntimed v when pc 8\nomit v 30"
  compare_logs(plain_map(["pc 16 address", "v 8 {role}"[..], "y 8"], rules), emulator, reference)
}

test "a timed difference is passed over, whatever omitted bits do beside it" {
  outcome =
    walk_timed(each("value", "flags"), "1 20, 8 25, 2 35, 3 25, 4 20", "1 0, 8 6, 2 6, 3 6, 4 0")
  expect brief(outcome) == "agreed" and timed_counts(outcome) == "field 1 in 3 from 2/2"
}

test "a timed value that differs only in omitted bits isn't counted, or given as a cause" {
  outcome = walk_timed(each("value", "flags"), "1 0 0, 8 25 0, 2 25 1", "1 0 0, 8 5 0, 2 5 2")
  expect brief(outcome) == "fields [2] at 3/3" and timed_counts(outcome) == ""
  expect outcome.finding.leads().is_empty()
}

test "a wait on a timed value is folded, even if it's the omitted bits that change" {
  polls = ["00", "10", "20", "30", "00", "10"].map(value => "8 {value}, 9 {value}, ")
  outcome =
    walk_timed(each("value", "flags"), "1 0, {polls.join("")}2 1", "1 0, {polls[..4].join("")}2 1")
  expect brief(outcome) == "agreed" and counts(outcome, :folded) == (4, 0)
}
