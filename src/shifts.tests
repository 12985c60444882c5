import system { FakeDisk }
import ./alignment { Outcome }
import ./helpers { brief, compare_logs, plain_map }
import ./maps { State }

with Fs, Disk, FileInfo, FileControl = FakeDisk.new()

fn walk(emulator: Str, reference: Str, state: State = :before) -> Outcome {
  fields = ["pc 16 address", "a 8", "x 8", "p 8 flags", "sp 8 stack"]
  rules = "state {state.name}\ninterrupt F0\nreturn pc FF"
  compare_logs(plain_map(fields, rules), emulator, reference)
}

// Steps 2 and 3 change x and push. The handler saves x through a, loads 7, and restores it all.
const early =
  "1 0 0 0 9, F0 0 0 0 6, F1 0 0 2 5, F2 7 0 0 4, FF 0 0 2 6, 2 0 0 0 9, 3 0 1 0 9, 4 0 1 0 8"

const late =
  "1 0 0 0 9, 2 0 0 0 9, 3 0 1 0 9, F0 0 1 0 5, F1 1 1 0 4, F2 7 1 0 3, FF 0 1 0 5, 4 0 1 0 8"

test "what a shifted handler inherits is no divergence, and is counted" {
  outcome = walk(early, late)
  expect brief(outcome) == "agreed" and outcome.seen.inherited?.steps == 4
  expect brief(walk(late, early)) == "agreed"
}

test "a new value in a shifted handler is still compared, even in a field that was inherited" {
  expect brief(walk(early.replace("F2 7 0", "F2 8 0"), late)) == "fields [1] at 4/6"
  expect brief(walk(early.replace("F2 7 0", "F2 7 5"), late)) == "fields [2] at 4/6"
  expect brief(walk(early.replace("F2 7 0 0 4", "F2 7 0 0 5"), late)) == "fields [4] at 4/6"
}

test "a value that goes wrong on entry isn't inherited" {
  expect brief(walk(early.replace("F0 0", "F0 3"), late)) == "fields [1] at 2/4"
}

test "flags are compared if the handlers begin with the same values" {
  outcome = walk(
    "1 0 0 0, F0 0 0 0, FF 0 0 1, 2 0 0 0, 3 0 0 0",
    "1 0 0 0, 2 0 0 0, F0 0 0 0, FF 0 0 2, 3 0 0 0",
  )
  expect brief(outcome) == "fields [3] at 3/4"
}

test "nothing is inherited by handlers that both logs enter together" {
  expect brief(walk("1 0, F0 5, FF 5, 2 5", "1 0, F0 6, FF 6, 2 6")) == "fields [1] at 2/2"
}

test "a copy of a field that one log lacks is unchecked" {
  emulator = "1 0, F0 0, F1 3, FF 0, 2 0, 3 0"
  expect brief(walk(emulator, "1 0 3, 2 0 3, F0 0 4, F1 4 4, FF 0 4, 3 0 4")) == "unchecked"
  expect brief(walk(emulator, "1 0 3, 2 0 3, F0 0 4, F1 5 4, FF 0 4, 3 0 4")) == "fields [1] at 3/4"
}

test "the stack tells a loop at a handler's first step from another interrupt" {
  spin = "F0 0 0 0 6, "
  outcome = walk("1, {spin.repeat(3)}FF, 2, 3", "1, 2, {spin}FF, 3")
  expect brief(outcome) == "agreed" and outcome.seen.interrupts == 1

  nested = walk("1, {spin}F0 0 0 0 3, FF, FF, 2, 3", "1, 2, {spin}F0 0 0 0 3, FF, FF, 3")
  expect brief(nested) == "agreed" and nested.seen.interrupts == 2
}

test "flags are inherited though the first step sets them, if lines show the state after" {
  emulator = "1 0 0 2, F0 0 0 4, FF 0 0 2, 2 0 0 0, 3 0 0 0"
  expect brief(walk(emulator, "1 0 0 2, 2 0 0 0, F0 0 0 4, FF 0 0 0, 3 0 0 0", :after)) == "agreed"
}

test "what the first step loads isn't inherited, if lines show the state after" {
  emulator = "1 0 0 0, F0 55 0 0, FF 0 0 0, 2 1 0 0, 3 0 0 0"
  reference = "1 0 0 0, 2 1 0 0, 3 0 0 0, F0 66 0 0, FF 0 0 0, 4 0 0 0"
  expect brief(walk("{emulator}, 4 0 0 0", reference, :after)) == "fields [1] at 2/4"
}

test "an interrupt is still shifted after a handler that jumped back to the main program" {
  start = "1 0 0 0 9, F0 0 0 0 6, F2 0 0 0 6, 1 0 0 0 9, 2 0 0 0 9"
  handler = "F0 0 0 0 6, FF 0 0 0 6"
  outcome = walk("{start}, {handler}, 3 0 0 0 9, 4", "{start}, 3 0 0 0 9, {handler}, 4")
  expect brief(outcome) == "agreed"
}

test "a loop at a handler's first step is still a jump if it pushes, or is interrupted" {
  (state, pass) = each(
    (State.before, "F0 0 0 0 6, F1 0 0 0 6, F0 0 0 0 3, FF 0 0 0 3, "),
    (:after, "F0 0 0 0 5, F1 0 0 0 6, "),
  )

  (step, handler) = ("2 0 0 0 9", "{pass.repeat(2)}FF")
  outcome = walk("1 0 0 0 9, {handler}, {step}, 3", "1 0 0 0 9, {step}, {handler}, 3", state)
  expect brief(outcome) == "agreed"
  expect outcome.seen.interrupts == if state is :before { 3 } else { 1 }
}
