import system { FakeDisk }
import ./helpers { brief, compare_logs, plain_map, timed_counts }

with Fs, Disk, FileInfo, FileControl = FakeDisk.new()

// The step at 8 is marked for a and p.
fn walk(emulator: Str, reference: Str, rules: Str = "") -> Text {
  marks = "state after\ntimed a when pc 8\ntimed p when pc 8\n{rules}"
  map = plain_map(["pc 16 address", "a 8", "x 8", "p 8 flags", "dot 9 timing"], marks)
  outcome = compare_logs(map, emulator, reference)
  "{brief(outcome)}: {timed_counts(outcome)}"
}

test "a timed difference is passed over and counted, for as long as it lasts" {
  expect walk(
    "1 0 0 0, 8 5 0 0, 2 5 0 0, 3 5 0 0, 4 9 0 0",
    "1 0 0 0, 8 7 0 0, 2 7 0 0, 3 7 0 0, 4 9 0 0",
  ) == "agreed: field 1 in 3 from 2/2"
  expect walk("8 5 0 0, 2 5 0 0", "8 5 0 0, 2 5 0 0") == "agreed: "
}

test "other fields are compared as ever, and the step that diverges isn't counted" {
  expect walk("8 5 0 0, 2 5 5 0", "8 7 0 0, 2 7 7 0") == "fields [2] at 2/2: field 1 in 1 from 1/1"
  expect walk("8 5 1 0", "8 7 2 0") == "fields [2] at 1/1: "
}

test "a difference has to be timed in both logs" {
  expect walk("8 5 0 0, 2 5 0 0", "8 5 0 0, 2 6 0 0") == "fields [1] at 2/2: "
  expect walk("8 5 0 0, 2 6 0 0", "8 5 0 0, 2 5 0 0") == "fields [1] at 2/2: "

  rule = "timed x when dot 3"
  expect walk("1 0 5 0 3", "1 0 6 0 3", rule) == "agreed: field 2 in 1 from 1/1"
  expect walk("1 0 5 0 3", "1 0 6 0 4", rule) == "fields [2] at 1/1: "
}

test "flags are passed over bit by bit" {
  expect walk("8 0 0 C0, 2 0 0 C1, 3 0 0 81", "8 0 0 40, 2 0 0 41, 3 0 0 01")
    == "agreed: field 3 in 3 from 1/1"
  expect walk("8 0 0 C0, 2 0 0 C1", "8 0 0 40, 2 0 0 40")
    == "fields [3] at 2/2: field 3 in 1 from 1/1"
}

test "a value that a log lacks is unknown, and not timed" {
  expect walk("8 5 0 0, 2 5 0 0, 3 5 0 0", "8 ? 0 0, 2 ? 0 0, 3 ? 0 0") == "agreed: "
}

test "words are passed over, however long" {
  map = plain_map(["pc 16 address", "mode text"], "timed mode when pc 1")
  (one, other) =
    each(("DRAW", "BLANK"), ("DRAWING_A_LINE", "BLANK"), ("A_LONG_WORD", "A_LONG_WAIT"))
  log = "1 OFF, 2 {one}, 3 {one}, 4 {one}, 5 {one}, 6 OFF"
  outcome = compare_logs(map, log, log.replace(one, other))
  expect brief(outcome) == "agreed" and timed_counts(outcome) == "field 1 in 4 from 2/2"
}

// The fields that the finding has notes on, with the lines that wrote them.
fn leads(emulator: Str, reference: Str) -> List<(Int, Int, Int)> {
  marks = "state after\ntimed p when pc 8 9\ntimed a when pc 8"
  outcome = compare_logs(
    plain_map(["pc 16 address", "a 8", "x 8", "p 8 flags"], marks),
    emulator,
    reference,
  )
  outcome.finding.leads().map(lead => (lead.field, lead.origins.emulator, lead.origins.reference))
}

test "a note is given for each field that differs as timed in the diverging step or the one above" {
  expect leads("8 5 0 1, 9 5 1 1", ", 8 7 0 2, 9 7 2 2") == [(1, 1, 2), (3, 2, 3)]
  expect leads("8 5 0 0, 8 6 1 0", "8 7 0 0, 8 6 2 0") == [(1, 1, 1)]
  expect leads("8 5 0 0, 2 6 0 0, 3 6 1 0", "8 7 0 0, 2 6 0 0, 3 6 2 0") == []
}

test "there's no note on flags that only differ where they aren't timed" {
  expect leads("9 0 0 80, 2 0 0 81", "9 0 0 80, 2 0 0 80") == []
}
