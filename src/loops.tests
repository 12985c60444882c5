import system { FakeDisk }
import ./alignment { Limits, Outcome }
import ./helpers { brief, compare_logs, counts, plain_map }

with Fs, Disk, FileInfo, FileControl = FakeDisk.new()

fn walk(emulator: Str, reference: Str, rules: Str = "", limits: Limits = Limits {}) -> Outcome {
  map = plain_map(["pc 16 address", "a 8", "x 8", "dot 9 timing"], rules)
  compare_logs(map, emulator, reference, limits)
}

// The loop at 1 reads a status, masks it, and goes round again until its top bit is set.
fn poll(passes: Int) -> Text {
  "0 0 0, " + "1 0 0, 2 7 0, 3 0 0, ".repeat(passes) + "1 0 0, 2 87 0, 3 80 0, 4 80 0"
}

test "either log may wait longer" {
  (emulator, reference) = (each(1, 2, 9), each(1, 2, 9))
  outcome = walk(poll(emulator), poll(reference))
  expect brief(outcome) == "agreed"
  expect counts(outcome, :folded)
    == (3 * max(emulator - reference, 0), 3 * max(reference - emulator, 0))
}

test "timing fields may change in a folded loop" {
  outcome = walk("1 0 0 1, 1 0 0 2, 1 0 0 3, 2 0 0 4", "1 0 0 1, 2 0 0 2")
  expect brief(outcome) == "agreed" and counts(outcome, :folded) == (2, 0)
}

test "a loop that changes nothing at all is folded even if the other log never goes round" {
  expect brief(walk("1 0 0, 2 0 0, 1 0 0, 2 80 0", "1 0 0, 2 80 0")) == "agreed"

  (emulator, reference) = ("0 0 0, 1 0 0, 2 0 0, 1 80 0", "0 0 0, 1 80 0")
  expect brief(walk(emulator, reference, "state after")) == "agreed"
  expect brief(walk(emulator, reference, "state before")) == "fields [1] at 2/2"
}

test "a loop that counts isn't folded" {
  outcome =
    walk("1 0 0, 2 0 1, 1 0 1, 2 0 2, 1 0 2, 2 0 3, 3 0 3", "1 0 0, 2 0 1, 1 0 1, 2 0 2, 3 0 2")
  expect brief(outcome) == "fields [0] at 5/5" and counts(outcome, :folded) == (0, 0)
}

test "a loop that counts in a field that its log lacks isn't folded" {
  expect brief(walk("1 0, 2 0, 1 0, 2 0, 1 0, 2 0, 3 0", "1 0 2, 2 0 1, 1 0 1, 2 0 0, 3 0 0"))
    == "fields [0] at 5/5"
  expect brief(walk("1 0, 1 0, 2 0", "1 0 1, 2 0 0")) == "fields [0] at 2/2"
  expect brief(walk("1 0, 2 0, 1 0, 2 0, 3 0", "1 0 1, 2 0 0, 3 0 0")) == "fields [0] at 3/3"
  expect brief(walk("1 0, 2 0, 1 0, 2 0, 3 0", "1 0 1, 2 0 1, 3 0 1")) == "agreed"
}

test "a wait for a field that its log lacks is folded, if the other log shows an idle pass" {
  // In the state before, the 9 is gone by the time that the loop begins.
  (rules, first) = each(("state before", 9), ("state after", 0))
  reference = "0 0 {first}, 1 0 0, 2 0 0, 1 0 0, 2 0 80, 3 0 80"
  outcome = walk("0 0, " + "1 0, 2 0, ".repeat(5) + "3 0", reference, rules)
  expect brief(outcome) == "agreed" and counts(outcome, :folded) == (6, 0)
}

test "a wait that loads a field which its log lacks is folded, if a later pass leaves it alone" {
  reference = "0 9 9, 1 0 0, 2 0 0, 1 0 0, 2 0 0, 1 80 80, 2 80 80"
  outcome = walk("0 9, " + "1 0, 2 0, ".repeat(3) + "1 80, 2 80", reference, "state after")
  expect brief(outcome) == "agreed" and counts(outcome, :folded) == (2, 0)
}

test "a loop that was once a wait isn't folded when it counts in a field that its log lacks" {
  counting = List.filled_by(9, x => "1 0 {x}, 2 0 {x}, ").join("")
  reference = "0 0 0, " + "1 0 0, 2 0 0, ".repeat(3) + "3 0 0, {counting}3 0 8"
  emulator = "0 0, " + "1 0, 2 0, ".repeat(2) + "3 0, " + "1 0, 2 0, ".repeat(10) + "3 0"
  expect brief(walk(emulator, reference)) == "fields [0] at 25/27"
}

test "a wrong path isn't folded just because it restores the registers" {
  expect brief(walk("1 0 0, 8 0 0, 9 5 0, 1 0 0, 2 0 0", "1 0 0, 2 0 0")) == "fields [0] at 2/2"
}

test "a difference straight after a wait is found" {
  outcome = walk(poll(5).replace("2 87", "2 86"), poll(1))
  expect brief(outcome) == "fields [1] at 18/6"
  expect outcome.finding is :diverged(found) and found.waits.emulator?.passes == 4
}

test "a wait that never ends is a divergence where it began, wherever in the loop the log stops" {
  stuck = "0 0 0, " + "1 0 0, 2 7 0, 3 0 0, ".repeat(5) + each("", "1 0 0", "1 0 0, 2 7 0")
  outcome = walk(stuck, poll(1))
  expect brief(outcome) == "fields [1] at 6/6"
  expect outcome.finding is :diverged(found) and found.ran_out == :emulator
}

test "a wrong value isn't lost by folding the other log's passes of the same loop" {
  emulator = "0 0 0, 1 0 0, 2 7 0, 3 0 0, 1 0 0, 2 6 0, 3 0 0"
  reference = "0 0 0, " + "1 0 0, 2 7 0, 3 0 0, ".repeat(9) + each("", "1 0 0, 2 7 0, 4 0 0")
  expect brief(walk(emulator, reference)) == "fields [1] at 6/6"
}

test "a wrong value straight after a wait is reported there, though a round of work follows" {
  round = "1 1 0, 2 0 0, 1 0 0, 2 8 0, 3 8 0, "
  emulator = round + round.replace("2 8", "2 9") + round
  reference = round + "1 1 0, 2 0 0, 1 0 0, 2 0 0, 1 0 0, 2 8 0, 3 8 0, " + round + "4 8 0"
  expect brief(walk(emulator, reference)) == "fields [1] at 9/11"
}

test "logs that wait in different loops have diverged" {
  ending = each("", ", 4 0 0")
  expect brief(walk("1 0 0, 2 0 0, 1 0 0{ending}", "1 0 0, 3 0 0, 1 0 0{ending}")) != "agreed"
}

test "of two passes the shorter is folded, and of two equal ones the emulator's" {
  (short, long) = ("1 0 0, 2 0 0, 1 0 0, 5 0 0", "1 0 0, 3 0 0, 4 0 0, 1 0 0, 5 0 0")
  expect counts(walk(short, long), :folded) == (2, 0)
  expect counts(walk(long, short), :folded) == (0, 2)
  expect counts(walk("1 0 0, 3 0 0, 1 0 0, 5 0 0", short), :folded) == (2, 0)
}

test "a wait that has another wait inside it is folded" {
  outer = "1 0 0, 2 1 0, 3 1 0, 2 1 0, 3 1 0, 4 1 0, "
  (shorter, longer) = ("{outer.repeat(2)}5 0 0", "{outer.repeat(4)}5 0 0")
  expect counts(walk(shorter, longer), :folded) == (0, 12)
  expect counts(walk(longer, shorter), :folded) == (12, 0)
}

test "logs that end in the same loop agree" {
  expect brief(walk("1 0 0, 2 0 0, 2 0 0, 2 0 0", "1 0 0, 2 0 0")) == "agreed"
}

test "a loop is only folded up to the limit on its length" {
  expect brief(walk(poll(3), poll(1), limits: Limits { max_loop: 3 })) == "agreed"
  expect brief(walk(poll(3), poll(1), limits: Limits { max_loop: 2 })) == "fields [1] at 6/6"
}
