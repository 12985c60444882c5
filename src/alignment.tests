import system { FakeDisk }
import ./helpers { brief, compare_logs, counts, plain_map }

with Fs, Disk, FileInfo, FileControl = FakeDisk.new()

fn walk(emulator: Str, reference: Str) -> Outcome {
  compare_logs(plain_map(["pc 16 address", "a 8", "x 8", "dot 9 timing"]), emulator, reference)
}

test "the first difference stops the walk" {
  outcome = walk("1 0 0, 2 5 5, 3 7 0, 4 0 0", ", 1 0 0, 2 6 6, 3 8 0")
  expect brief(outcome) == "fields [1, 2] at 2/3"
  expect counts(outcome, :compared) == (2, 2) and counts(outcome, :after_stop) == (2, 1)
}

test "timing, unknown values and bits above the width are no difference" {
  outcome = walk("1 1FD -- 10, 2 0", "0001 fd 7 11, 2 0 8 12")
  expect brief(outcome) == "agreed"
  expect outcome.seen.unknown_counts == Both { emulator: [0, 0, 2, 1], reference: [0, 0, 0, 0] }
}

test "a log that stops short doesn't agree" {
  expect brief(walk("1, 2", "1, 2, 3")) == "emulator ended before 3"
  expect brief(walk("1, 2", "1")) == "reference ended before 2"
}

test "words that are too long to pack are still compared" {
  map = plain_map(["pc 16 address", "op text kind"])
  log = "1 NOP, 2 A_LONG_KIND, 3 A_LONG_KIND, 4 A_LONG_KIND, 5 NOP"
  expect brief(compare_logs(map, log, log)) == "agreed"
  expect brief(compare_logs(map, log, log.replace("KIND", "WORD"))) == "fields [1] at 2/2"
}
