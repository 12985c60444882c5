// Handlers that begin with timed values, or read their own.
import system { FakeDisk }
import ./helpers { brief, compare_logs, plain_map, timed_counts }

with Fs, Disk, FileInfo, FileControl = FakeDisk.new()

// The steps at 8 and F8 are marked for a, and F9 for p.
fn walk(emulator: Str, reference: Str, state: Str = "before") -> Text {
  rules = "state {state}\ninterrupt F0 E0\nreturn pc FF\ntimed a when pc 8 F8\ntimed p when pc F9"
  map = plain_map(["pc 16 address", "a 8", "x 8", "p 8 flags", "y 8"], rules)
  outcome = compare_logs(map, emulator, reference)
  "{brief(outcome)}, {outcome.seen.inherited?.steps else 0} inherited: {timed_counts(outcome)}"
}

// Each T in the log is 5 in the emulator's and 7 in the reference's.
fn walk_together(log: Str, state: Str = "before") -> Text {
  walk(log.replace("T", "5"), log.replace("T", "7"), state)
}

test "handlers that are entered together inherit timed values that differ" {
  expect walk_together("8 0 0, 2 T 0, F0 T 0, F1 T T, F2 1 T, FF T 0, 3 T 0, 4 0 0")
    == "agreed, 4 inherited: field 1 in 2 from 2/2"
  expect walk_together("8 T 0, F0 1 T, FF T 0, 3 T 0, 4 0 0", "after")
    == "agreed, 2 inherited: field 1 in 2 from 1/1"
}

test "so they do straight after the marked step, even if they don't put the value back" {
  expect walk_together("8 0 0, F0 T 0, F1 T T, FF 1 0, 2 T 0")
    == "agreed, 2 inherited: field 1 in 1 from 5/5"
  expect walk_together("8 0 0, F0 T 0, F1 T T, FF 1 0, 2 1 0") == "agreed, 2 inherited: "
}

test "a copy that such a handler leaves behind isn't timed" {
  expect walk_together("8 0 0, F0 T 0, FF T T, 2 T T") == "fields [2] at 4/4, 2 inherited: "
}

test "they inherit nothing else, whether it differs or is unknown" {
  expect walk("8 0 0, F0 5 1, FF 5 1", "8 0 0, F0 7 2, FF 7 2")
    == "fields [2] at 2/2, 0 inherited: "

  // Only the reference has y, and x takes its value there.
  nest = each("", "E0 T 0 0 Y, ")
  log = "8 0 0 0 Y, F0 T 0 0 Y, {nest}F1 T X 0 Y, FF T 0 0 Y, FF T 0 0 Y"
  emulator = log.replace("T", "5").replace("X", "3").replace("Y", "?")
  reference = log.replace("T", "7").replace("X", "4").replace("Y", "4")
  expect walk(emulator, reference).starts_with("fields [2] at")
}

test "flags are compared in handlers that begin with the same timed values" {
  expect walk("8 0 0 0, F0 5 0 0, FF 5 0 1", "8 0 0 0, F0 5 0 0, FF 5 0 2")
    == "fields [3] at 3/3, 0 inherited: "
}

test "an inner handler inherits the copies that an outer one has made" {
  expect walk_together("8 0 0, F0 T 0, F1 1 T, E0 1 T, FF 1 T, FF T 0, 2 T 0")
    == "agreed, 5 inherited: field 1 in 1 from 7/7"
}

test "what a marked step writes in a handler counts as timed" {
  expect walk_together("1 0 0, F0 0 0, F8 0 0, F1 T 0, FF 0 0, 2 0 0")
    == "agreed, 0 inherited: field 1 in 1 from 4/4"
  expect walk_together("8 0 0 0, F0 T 0 0, F9 1 0 0, F1 1 0 T, FF T 0 0, 2 0 0 0")
    == "agreed, 2 inherited: field 3 in 1 from 4/4"
}

test "it isn't unchecked, though a shifted handler may have inherited it from an unknown value" {
  emulator = "1 0 ?, F0 0 ?, F8 0 ?, F1 5 ?, FF 0 ?, 2 0 ?, 3 0 ?"
  expect walk(emulator, "1 0 7, 2 0 7, F0 0 7, F8 0 7, F1 7 7, FF 0 7, 3 0 7")
    == "agreed, 0 inherited: field 1 in 1 from 4/5"
}

test "a timed value outlasts a shifted handler" {
  emulator = "8 0, F0 5, F1 5, FF 1, 2 5, 3 5, 4 5, 5 0"
  expect walk(emulator, "8 0, 2 7, 3 7, F0 7, F1 7, FF 1, 4 7, 5 0")
    == "agreed, 2 inherited: field 1 in 3 from 5/2"
}

test "a wait's first pass isn't folded for an interrupt that only the other log has taken so far" {
  emulator = "1 0, F0 0, FF 0, 8 1, 2 1, 8 2, 2 2, 3 0"
  reference = "1 0, 8 4, 2 4, F0 4, FF 4, 8 5, 2 5, 3 0"
  expect walk(emulator, reference, "after") == "agreed, 2 inherited: field 1 in 4 from 4/2"
}

test "later passes are folded for it, even if it came straight after the first poll" {
  emulator = "1 0, 8 0, F0 5, FF 5, 2 5, 3 5, 4 0"
  passes = List.filled_by(1000, at => "2 {at % 90}, 8 {at % 90}").join(", ")
  expect walk(emulator, "1 0, 8 0, {passes}, F0 7, FF 7, 2 7, 3 7, 4 0")
    == "agreed, 2 inherited: field 1 in 2 from 5/2005"
}

// The emulator's first handler happens to read the 5 that it saved.
test "a restore that changes nothing is no divergence, though it leaves a value timed in one log" {
  emulator = "1 NOP 5, F0 GET 5, F1 PLA 5, F2 RTI 5, 2 NOP 5, 3 GET 5, 4 BPL 1, "
    + "F0 GET 1, F1 PLA 9, F2 RTI 1, 2 NOP 1, 3 GET 1, 4 BPL 80, 5 NOP 80"
  reference = "1 NOP 5, F0 GET 5, F1 PLA 6, F2 RTI 5, 2 NOP 5, "
    + "F0 GET 5, F1 PLA 9, F2 RTI 5, 3 GET 5, 4 BPL 80, 5 NOP 80"
  writes = each("", "writes a PLA")
  rules = "interrupt F0\nreturn op RTI\ntimed a when op GET\n{writes}"
  map = plain_map(["pc 16 address", "op text kind", "a 8"], rules)
  expect brief(compare_logs(map, emulator, reference)) == "agreed"
}

// These are few, so that a load often writes the value that was timed.
type Small = Int where 0 <= it <= 1
type Offset = Int where 0 <= it <= 5

// A log reads a timer, loads 0, and then waits on the timer. It takes one interrupt on the way.
data Timing { timer: Small, polls: [Small; 3], failed_polls: Offset, interrupt_at: Offset }

fn Timing.log(self, is_before: Bool) -> Text {
  // Each step has an address, and the value that it leaves.
  var steps: List<(Int, Int)> = [(1, 0), (8, @timer), (2, 0)]
  for poll in 0..=@failed_polls {
    value = if poll == @failed_polls { 0x80 } else { 4 * @polls[poll % 3] }
    steps.extend([(3, steps[steps.size - 1].1), (0xf8, value), (4, value)])
  }

  steps.extend([(5, 7), (6, 7), (7, 7)])
  steps.insert(min(3 + @interrupt_at, steps.size - 1), (0xf0, 0))
  var lines = List<Text>(), a = 0
  for (pc, written) in steps {
    if pc == 0xf0 {
      lines.push("F0 {a.hex(1)}, FF {a.hex(1)}")
      continue
    }

    lines.push("{pc.hex(1)} {(if is_before { a } else { written }).hex(1)}")
    a = written
  }

  lines.join(", ")
}

test "what a timer happened to read earlier never makes a wait a divergence" (
  emulator: Timing,
  reference: Timing,
  is_before: Bool,
) {
  state = if is_before { "before" } else { "after" }
  expect walk(emulator.log(is_before), reference.log(is_before), state).starts_with("agreed")
}
