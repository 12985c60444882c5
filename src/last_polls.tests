// Waits in which the comparison can't see the value that ends them.
import system { FakeDisk }
import ./alignment { Outcome }
import ./helpers { brief, compare_logs, counts, plain_map }
import ./maps { State }

with Fs, Disk, FileInfo, FileControl = FakeDisk.new()

fn walk(emulator: Str, reference: Str, state: State = :before) -> Outcome {
  rules = "state {state.name}\ninterrupt F0 E0\nreturn pc FF"
  compare_logs(plain_map(["pc 16 address", "a 8", "p 8 flags"], rules), emulator, reference)
}

test "a log that lacks the flags may leave a wait for one of them first" {
  outcome = walk("1 0, 2 0, 1 0, 2 0, 3 0", "1 0 0, 2 0 2, 1 0 2, 2 0 2, 1 0 2, 2 0 80, 3 0 80")
  expect brief(outcome) == "agreed" and counts(outcome, :folded) == (0, 2)
}

test "a shifted handler may wait longer for a flag, though its flags are excused" {
  (failed, last) = ("F1 0 4, F2 0 4", "F1 0 4, F2 0 84, FF 0 84")
  emulator = "1 0 0, F0 0 4, {failed}, {last}, 2 0 0, 3 0 2"
  reference = "1 0 0, 2 0 0, F0 0 6, {failed}, {failed}, {last}, 3 0 2"
  expect brief(walk(emulator, reference)) == "agreed"
}
