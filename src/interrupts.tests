import system { FakeDisk }
import ./helpers { brief, compare_logs, counts, plain_map }

with Fs, Disk, FileInfo, FileControl = FakeDisk.new()

// Handlers are entered at F0 and E0, and return at FF. F and E stand for two whole ones.
fn walk(emulator: Str, reference: Str, limits: Limits = Limits {}) -> Outcome {
  map = plain_map(["pc 16 address", "a 8"], "interrupt F0 E0\nreturn pc FF")
  compare_logs(map, expand(emulator), expand(reference), limits)
}

fn expand(log: Str) -> Text {
  log.split_text(", ")
    .map(line => match line {
      "F" => "F0, F1, FF"
      "E" => "E0, FF"
      else => line
    })
    .join(", ")
}

test "a shifted interrupt is no divergence, and its handlers are compared" {
  outcome = walk("1, F, 2, 3, 4", "1, 2, 3, F, 4")
  expect brief(outcome) == "agreed" and counts(outcome, :compared) == (7, 7)
  expect outcome.seen.early_interrupts == Both { emulator: 1, reference: 0 }
  expect outcome.seen.largest_shift?.steps == 2
}

test "interrupts may overlap, swap places and interrupt each other" {
  logs = [
    "1, F, 2, F, E, 3, 4",
    "1, 2, 3, E, F, F, 4",
    "1, F0, E, F1, FF, 2, 3, F, 4",
    "1, F0, F1, F, FF, E, 2, 3, 4",
  ]
  outcome = walk(logs[each(0..4)], logs[each(0..4)])
  expect brief(outcome) == "agreed" and outcome.seen.interrupts == 3
}

test "a difference in a shifted handler is found" {
  outcome = walk("1 0, F0 0, F1 5, FF 0, 2 0, 3 0", "1 0, 2 0, F0 0, F1 6, FF 0, 3 0")
  expect brief(outcome) == "fields [1] at 3/4"
  expect outcome.finding is :diverged(found) and found.handlers?.reference.line == 3
  expect brief(walk("1, F0, F2, FF, 2, 3", "1, 2, F, 3")) == "fields [0] at 3/4"
}

test "a difference between the two interrupts is found" {
  outcome = walk("1 0, F, 2 0, 3 5, 4 5", "1 0, 2 0, 3 6, F, 4 6")
  expect brief(outcome) == "fields [1] at 6/3"
  expect outcome.outstanding.map(interrupt => interrupt.entry.line) == [2]
}

test "an interrupt is missed once it's later than the limit" {
  (early, late) = ("1, F, 2, 3, 4, 5", "1, 2, 3, 4, F, 5")
  expect brief(walk(early, late, Limits { max_shift: 3 })) == "agreed"

  outcome = walk(late, early, Limits { max_shift: 2 })
  expect brief(outcome) == "only the reference took 2" and counts(outcome, :unmatched) == (0, 3)
}

test "an interrupt with no partner when the logs end isn't agreement" {
  expect brief(walk("1, F, 2", "1, 2")) == "the logs ended after the emulator took 2"
  expect brief(walk("1, F, 2", "1, E, 2")) == "the logs ended after the emulator took 2"
}

test "a storm of interrupts stops the walk" {
  outcome = walk("1, " + "F, ".repeat(50) + "2", "1, F, 2", Limits { max_handler: 10 })
  expect brief(outcome) == "only the emulator took 5" and counts(outcome, :unmatched) == (15, 0)

  counted = walk("1, " + "F, ".repeat(50) + "2", "1, F, 2", Limits { max_shift: 5 })
  expect brief(counted) == "only the emulator took 5" and counts(counted, :unmatched) == (21, 0)
}

// The loop at 1 polls a flag that the handler sets.
fn wait_for_interrupt(passes: Int, is_mid_pass: Bool) -> Text {
  last = if is_mid_pass { "1 0, F, 2 0, 1 0" } else { "F, 1 0" }
  "0 0, " + "1 0, 2 0, ".repeat(passes) + "{last}, 2 1, 3 1"
}

test "an interrupt may end a wait in any pass, and at any step of it" {
  emulator = wait_for_interrupt(each(0, 1, 5), each(false, true))
  reference = wait_for_interrupt(each(0, 1, 5), each(false, true))
  expect brief(walk(emulator, reference, Limits { max_shift: 4 })) == "agreed"
}

test "an interrupt may fall inside one log's wait, and after the other's" {
  expect brief(walk("1 0, 2 0, 1 0, 2 0, F, 1 0, 2 1, 3 1, 4 1", "1 0, 2 1, 3 1, F, 4 1"))
    == "agreed"
}

test "a handler may have a waiting loop" {
  outcome = walk("1, F0, F1, F1, F1, FF, 2, 3", "1, 2, F, 3")
  expect brief(outcome) == "agreed" and counts(outcome, :folded) == (2, 0)
}

test "a handler needn't return if both logs enter it together" {
  log = "1, F0, 2, 3, 4, 5, 6"
  expect brief(walk(log, log, Limits { max_handler: each(3, 100) })) == "agreed"
}

test "a shifted handler that's too long to set aside isn't agreement" {
  outcome = walk("1, F0, F1, F2, FF, 2, 3", "1, 2, F0, F1, F2, FF, 3", Limits { max_handler: 3 })
  expect brief(outcome) == "no return from the emulator's 2"
}

test "a missed interrupt is reported ahead of the difference that it causes" {
  (emulator, reference) = ("1 0, 2 0, 3 0, 4 0, 5 0, 6 0", "1 0, F, 2 0, 3 1, 4 1, 5 1, 6 1")
  outcome = walk(emulator, reference, Limits { max_shift: 3 })
  expect brief(outcome) == "only the reference took 2"
  expect outcome.finding.differing_steps()?.emulator.line == 3

  // If the log ends first, the interrupt may still have been on its way.
  expect brief(walk(emulator, reference)) == "fields [1] at 3/6"
}

test "a log may end anywhere in a shifted handler" {
  cut = each("F0", "F0, F1", "F")
  expect brief(walk("1, {cut}", "1, 2, 3, F, 4")) == "emulator ended before 2"
  expect brief(walk("1, F, 2, 3, 4", "1, 2, {cut}")).starts_with("reference ended before")
}

test "a fault that keeps a shifted handler from returning is found" {
  limits = Limits { max_handler: each(4, 100) }
  expect brief(walk("1, F0, 70, 71, 72, 73, 74", "1, 2, 3, F, 4", limits)) == "fields [0] at 3/5"
}

test "a log that ends after an interrupt that the other never takes has diverged" {
  expect brief(walk("1, F, 2", "1, 2, 3, 4, 5, 6", Limits { max_shift: 3 }))
    == "only the emulator took 2"
}

test "a log that waits to its end for an interrupt has missed it" {
  spin = "1 0, 2 0, ".repeat(9)
  reference = each("1 0, 2 0, F, 1 0, 2 1", "1 0, F, 2 0, 1 0, 2 1")
  expect brief(walk(spin + each("", "1 0"), reference, Limits { max_shift: 5 }))
    .starts_with("only the reference took")
}

test "interrupts during an endless wait aren't blamed for it" {
  stuck = "1 0, 2 0, " + "1 0, 2 0, F, ".repeat(9)
  outcome = walk(stuck, "1 0, 2 0, 1 0, 2 1, 3 1", Limits { max_handler: each(5, 100) })
  expect brief(outcome) == "fields [1] at 4/4" and outcome.outstanding.is_empty()
}

test "both logs may be interrupted just after a poll that only one has finished" {
  outcome =
    walk("1 0, 2 0, 1 0, F0 0, FF 0, 2 0, 1 0, 2 1, 3 1", "1 0, 2 0, 1 0, F0 1, FF 1, 2 1, 3 1")
  expect brief(outcome) == "agreed"
}

test "the shorter pass is the wait when both logs are interrupted just after a poll" {
  round = "1 1, 2 0, 1 0, 2 8, 3 8, 4 1"
  ready = "{round}, 1 1, 2 0, 1 0, F0 8, FF 8, 2 8, 3 8, 4 1, {round}"
  waiting = "{round}, 1 1, 2 0, 1 0, F0 0, FF 0, 2 0, 1 0, 2 8, 3 8, 4 1, {round}"
  expect counts(walk(ready, waiting), :folded) == (0, 2)
  expect counts(walk(waiting, ready), :folded) == (2, 0)
}

test "the shorter pass is the wait when only the log that's waiting is interrupted" {
  round = "1 1, 2 0, 1 0, 2 8, 3 8, 4 1"
  ready = "{round}, 1 1, 2 0, 1 0, 2 8, 3 8, F, 4 1, {round}"
  waiting = "{round}, 1 1, 2 0, 1 0, F, 2 0, 1 0, 2 8, 3 8, 4 1, {round}"
  expect counts(walk(ready, waiting), :folded) == (0, 2)
  expect counts(walk(waiting, ready), :folded) == (2, 0)
}

test "a wrong value that both logs are interrupted with is reported there, though work follows" {
  round = "1 1, 2 0, 1 0, 2 8, 3 8, 4 1"
  right = "1 1, 2 0, 1 0, 2 8, 3 8, F0 1, FF 1, 4 1, {round}, 5 1"
  wrong = "1 1, 2 0, 1 0, 2 8, 3 8, F0 3, FF 3, 4 3, {round}, 5 1"
  expect brief(walk(right, wrong)) == "fields [1] at 6/6"
  expect brief(walk(wrong, right)) == "fields [1] at 6/6"
}

test "a round of work isn't folded just because the other log is interrupted in it" {
  round = "1 1, 2 0, 1 0, 2 8, 3 8, 4 1"
  slow = "1 1, 2 0, 1 0, 2 0, 1 0, 2 8, 3 8, 4 1"
  early = "{round}, {round}, F, {round}, {slow}, 5 1"
  late = "{round}, {round}, {round}, F, {round}, 5 1"
  (first, second) = each((early, late), (late, early))
  outcome = walk(first, second)
  expect brief(outcome) == "agreed"
  expect counts(outcome, :folded) == if first == early { (2, 0) } else { (0, 2) }
}

test "a round that changes no value is still work, if its last wait was folded in both logs" {
  (start, end) = ("1, 2, 1, 2, 3, 1", "1, 2, 1, 2, 3, 4")
  outcome = walk("{start}, 2, F, 1, 2, 3, F, F, {end}", "{start}, F, 2, 1, 2, F, 3, F, {end}")
  expect brief(outcome) == "agreed" and counts(outcome, :folded) == (2, 2)
}

test "a round that changes no value is still work, if there's a wait in it" {
  early = each("1, 2, 1, F, 2, 3", "1, 2, 1, 2, F, 3")
  outcome = walk("{early}, F, 1, 2, 1, 2, 3, 4", "1, 2, 1, 2, 3, F, F, 1, 2, 1, 2, 3, 4")
  expect brief(outcome) == "agreed" and counts(outcome, :folded) == (0, 0)
}

// One pass of a wait at 1, with a counted pause at 3.
const paused_pass = "1 0, 2 0, 3 2, 3 1, 4 0, "

test "a wait with a counted pause is folded up to the interrupt that ends it" {
  (short, long) = (paused_pass.repeat(2), paused_pass.repeat(9))
  limits = Limits { max_shift: each(4, 1000) }
  outcome = walk("{short}F, 1 0, 2 1, 5 1", "{long}F, 1 0, 2 1, 5 1", limits)
  expect brief(outcome) == "agreed" and counts(outcome, :folded) == (0, 35)
  expect outcome.seen.largest_shift is none
}

test "an idle loop may go round more often between every two interrupts" {
  pass = each("1 0, 2 0, ", "1 0, 2 7, 3 0, ", paused_pass, "1, 2, 2, 2, 3, ")
  (short, long) = ("{pass.repeat(2)}F, ".repeat(40), "{pass.repeat(5)}F, ".repeat(40))
  limits = each(Limits {}, Limits { max_shift: 20 }, Limits { max_handler: 10 })
  expect brief(walk(short, long, limits)) == "agreed"
  expect brief(walk(long, short, limits)) == "agreed"
}

test "a plain wait is folded in both logs if they're interrupted in different passes" {
  pass = each("1 0, 2 0", "1 0, 2 7")
  outcome = walk("{pass}, F, {pass}, {pass}, 3", "{pass}, {pass}, {pass}, F, 3")
  expect brief(outcome) == "agreed" and counts(outcome, :folded) == (4, 4)
}

test "an endless wait may be cut off in a handler, whatever the limits" {
  limit = each(5, Int.max_value())
  limits = Limits { max_loop: limit, max_shift: limit, max_handler: limit }
  outcome = walk("1 0, 2 0, 1 0, 2 0, 1 0, 2 0, F0, F1", "1 0, 2 0, 1 0, 2 1, 3 1", limits)
  expect brief(outcome) == "fields [1] at 4/4"
  expect outcome.finding is :diverged(found) and found.ran_out == :emulator
}
