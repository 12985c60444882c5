// Waits in which the comparison can't see the value that ends them.
import system { FakeDisk }
import ./alignment { Outcome }
import ./fields { Both, Side }
import ./helpers { brief, compare_logs, counts, plain_map }
import ./maps { State }
import ./toys { Toy }

with Fs, Disk, FileInfo, FileControl = FakeDisk.new()

fn walk(emulator: Str, reference: Str, state: State = :before) -> Outcome {
  rules = "state {state.name}\ninterrupt F0 E0\nreturn pc FF"
  compare_logs(plain_map(["pc 16 address", "a 8", "p 8 flags"], rules), emulator, reference)
}

test "a log that lacks the flags may leave a wait for one of them first" {
  outcome = walk("1 0, 2 0, 1 0, 2 0, 3 0", "1 0 0, 2 0 2, 1 0 2, 2 0 2, 1 0 2, 2 0 80, 3 0 80")
  expect brief(outcome) == "agreed" and counts(outcome, :folded) == (0, 2)
}

test "a shifted handler may wait longer for a flag, though its flags are excused" {
  (failed, last) = ("F1 0 4, F2 0 4", "F1 0 4, F2 0 84, FF 0 84")
  emulator = "1 0 0, F0 0 4, {failed}, {last}, 2 0 0, 3 0 2"
  reference = "1 0 0, 2 0 0, F0 0 6, {failed}, {failed}, {last}, 3 0 2"
  expect brief(walk(emulator, reference)) == "agreed"
}

// A poll only sets the flags, or loads `a` too, or does that and then sets them in a later step.
// In `left_in_the_middle`, a jump back follows the branch that isn't taken.
table Style          | pass_size: Int {
  tests              | 2
  loads              | 2
  compares           | 3
  left_in_the_middle | 3
}

// What the comparison can't see.
type Blindness = lacks_a | lacks_flags | is_in_shifted_handler

type Polls = Int where 1 <= it <= 4

// `interrupt_at` counts back from the wait's end, to where a second interrupt comes in each log.
data Setup {
  style: Style,
  state: State,
  blindness: Blindness,
  blind_side: Side,  // The log that lacks the field.
  failed_polls: Both<Polls>,
  interrupt_at: Both<Polls>?,
}

data Registers { a: Int = 9, p: Int = 0 }

// If the log that shows the field only has one poll that fails, that may as well be a pass of a
// loop that counts in it. So the other can't be folded (see README.md).
fn Setup.may_be_counting(self) -> Bool {
  (blind, sighted) = (@failed_polls.of(@blind_side), @failed_polls.of(@blind_side.other()))
  is_changed =
    @blindness is :lacks_flags or (@blindness is :lacks_a and @style is :loads | :compares)
  is_changed and sighted == 1 and blind > 1
}

fn step(edit toy: Toy<Registers>, pc: Str, a: Int? = none, p: Int? = none) {
  toy.execute(pc, (edit r) => { r = Registers { a: a else r.a, p: p else r.p } })
}

fn Setup.poll(self, edit toy: Toy<Registers>, is_ready: Bool) {
  (a, p) = if is_ready { (80, 80) } else { (0, 2) }
  match @style {
    :tests | :left_in_the_middle => step(edit toy, "10", p: p)
    :loads => step(edit toy, "10", a, p)
    :compares => {
      step(edit toy, "10", a, 1)
      step(edit toy, "11", p: p)
    }
  }

  toy.idle("12")
  if @style is :left_in_the_middle and not is_ready { toy.idle("13") }
}

// After the wait it loads `byte`.
fn Setup.log(self, side: Side, byte: Int = 5) -> Text {
  var toy = Toy { state: @state, now: Registers {} }
  is_in_handler = @blindness is :is_in_shifted_handler
  is_early = is_in_handler and side is :emulator
  toy.idle("1")
  if not is_early { step(edit toy, "2", p: 8) }
  saved = toy.now
  if is_in_handler { toy.idle("F0") }

  for _ in 0..@failed_polls.of(side) { @poll(edit toy, false) }
  @poll(edit toy, true)
  end = toy.lines.size
  step(edit toy, "20", byte, 0)
  if is_in_handler { step(edit toy, "FF", saved.a, saved.p) }
  if is_early { step(edit toy, "2", p: 8) }
  toy.idle("3")
  if @interrupt_at is some(distances) {
    toy.insert_handler(end + 1 - distances.of(side), ["E0", "FF"])
  }

  lacks = if side == @blind_side { some(@blindness) } else { none }
  toy.log(r => {
    a = if lacks == :lacks_a { "?" } else { "{r.a}" }
    p = if lacks == :lacks_flags { "?" } else { "{r.p}" }
    "{a} {p}"
  })
}

test "a longer wait is folded, whatever hides the poll that ends the shorter" (setup: Setup) {
  outcome = walk(setup.log(:emulator), setup.log(:reference), setup.state)
  if setup.may_be_counting() {
    expect outcome.finding.is_serious()
    return
  }

  expect brief(outcome) == "agreed"

  (emulator, reference) = counts(outcome, :folded)
  extra_polls = setup.failed_polls.emulator - setup.failed_polls.reference
  expect emulator - reference == setup.style.pass_size * extra_polls
}

test "a wrong value after such a wait is still found" (setup: Setup, side: Side) {
  if setup.blindness is :lacks_a or setup.may_be_counting() { return }
  logs = Both.led_by(side, setup.log(side, byte: 6), setup.log(side.other()))
  steps = walk(logs.emulator, logs.reference, setup.state).finding.differing_steps()
  expect steps?.of(side).values[1] == :number(6) and steps?.of(side.other()).values[1] == :number(5)
}

// A pass is `size` steps, of which the one at `position` counts down in `a`.
fn countdown(passes: Int, size: Int, position: Int, state: State, is_shown: Bool) -> Text {
  var toy = Toy { state, now: 9 }
  toy.idle("1")
  for at in 0..passes * size {
    toy.execute("{10 + at % size}", (edit a) => { a -= Int(at % size == position) })
  }

  toy.idle("20")
  toy.log(a => if is_shown { "{a} 0" } else { "? 0" })
}

test "a loop that counts is never folded, whichever log lacks the counter" (
  passes: Both<Polls>,
  size: Polls,
  position: u8,
  state: State,
  blind: Side,
) {
  logs = Side.all.map(side => {
    countdown(passes.of(side), size, Int(position) % size, state, is_shown: side != blind)
  })

  outcome = walk(logs[0], logs[1], state)
  expect outcome.finding.is_serious() == (passes.emulator != passes.reference)
  expect counts(outcome, :folded) == (0, 0)
}

// Each handler polls until it's loaded its last value. The emulator's log lacks y, which is 0.
fn walk_polls(emulator: [Int], reference: [Int]) -> Outcome {
  handlers = [emulator, reference].map(loads => {
    "F0 5 Y, {loads.map(a => "F1 {a} Y, F2 {a} Y, ").join("")}FF 5 Y"
  })

  compare_logs(
    plain_map(["pc 16 address", "a 8", "y 8"], "state after\ninterrupt F0\nreturn pc FF"),
    "1 5, {handlers[0].replace("Y", "")}, 2 5, 3 5",
    "1 5 0, 2 5 0, {handlers[1].replace("Y", "0")}, 3 5 0",
  )
}

test "a last poll that's paired afresh may load a value that can't be checked" {
  outcome = walk_polls([0, 0, 0, 7], [0, 0])
  expect outcome.finding.exit_code() == 3 and counts(outcome, :folded) == (4, 0)
}

test "a poll that's folded after all isn't unchecked, though it was first paired as such" {
  expect brief(walk_polls([7, 7, 7, 0], [7, 0])) == "agreed"
  expect brief(walk_polls([0, 7], [0, 0, 0, 7])) == "agreed"

  // Here the polls that fail are unchecked too, and so are the two that end the waits.
  expect walk_polls([7, 7, 7, 6], [0, 0]).seen.unchecked?.steps == 4
}
