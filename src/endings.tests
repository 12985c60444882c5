// What the walk concludes when it can't see all of a log.
import system { FakeDisk }
import ./alignment { Limits, Outcome }
import ./helpers { brief, compare_logs, plain_map }
import ./poller { Poller }

with Fs, Disk, FileInfo, FileControl = FakeDisk.new()

fn walk(emulator: Str, reference: Str, rules: Str = "", limits: Limits = Limits {}) -> Outcome {
  map = plain_map(
    ["pc 16 address", "op text kind", "a 8"],
    "interrupt F000\nreturn op RTI\n{rules}",
  )
  compare_logs(map, emulator, reference, limits)
}

test "a log that stops after two rounds of a main loop doesn't agree with one that does more" {
  (short, long) = (Poller {}.after([1, 1]), Poller {}.after([1, 1, 1, 1, 1]))
  expect brief(walk(short.log(), long.log())) == "emulator ended before 15"
}
