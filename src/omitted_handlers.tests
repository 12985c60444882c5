// Handlers that begin with values which have bits omitted.
import system { FakeDisk }
import ./helpers { brief, compare_logs, plain_map }

with Fs, Disk, FileInfo, FileControl = FakeDisk.new()

fn walk(rules: Str, emulator: Str, reference: Str) -> Text {
  fields = ["pc 16 address", "a 8", "x 8", "p 8 flags", "sp 8 stack"]
  outcome =
    compare_logs(plain_map(fields, "interrupt F0 E0\nreturn pc FF\n{rules}"), emulator, reference)
  "{brief(outcome)}, {outcome.seen.inherited?.steps else 0} inherited"
}

// The emulator's interrupt is a step early. Each log's code has its `values` from there on, and its
// handler has one step that shows `inside`.
fn walk_shifted(rules: Str, values: (Str, Str), inside: (Str, Str)) -> Text {
  (early, late) = values
  walk(
    rules,
    "1 {early}, F0 {early}, FF {inside.0}, 2 {early}, 3 {late}",
    "1 {early}, 2 {early}, F0 {late}, FF {inside.1}, 3 {late}",
  )
}

test "handlers that begin alike but for omitted bits are excused nothing" {
  emulator = "1 0 0 20, F0 0 0 34, FF 0 0 34, 2 0 0 20, 3 0 0 20"
  reference = "1 0 0 0, 2 0 0 0, F0 0 0 4, FF 0 0 4, 3 0 0 0"
  expect walk("omit p 30", emulator, reference) == "agreed, 0 inherited"
  expect walk("omit p 30", emulator.replace("FF 0 0 34", "FF 0 0 35"), reference)
    == "fields [3] at 3/4, 0 inherited"
  expect walk("omit p 30", emulator.replace("FF 0", "FF 34"), reference.replace("FF 0", "FF 4"))
    == "fields [1] at 3/4, 0 inherited"
}

test "nor are they if those bits are timed flags" {
  log = "8 0 0 0, F0 0 0 T0, FF 0 0 TF, 2 0 0 T0"
  outcome = walk(
    "omit p 30\ntimed p when pc 8",
    log.replace("TF", "21").replace("T", "2"),
    log.replace("TF", "0").replace("T", "0"),
  )
  expect outcome == "fields [3] at 3/3, 0 inherited"
}

test "entering a handler is at fault if the interrupted code differs only in omitted bits" {
  emulator = "1 0 0 20, F0 0 0 21, FF 0 0 21, 2 0 0 20, 3 0 0 20"
  expect walk("omit p 30", emulator, "1 0 0 0, 2 0 0 0, F0 0 0 0, FF 0 0 0, 3 0 0 0")
    == "fields [3] at 2/3, 0 inherited"
}

test "a copy of an inherited value may have the bits that are omitted from that" {
  flags = ("0 0 A5", "0 0 25")
  expect walk_shifted("omit p 30", flags, ("A5 0 0", "25 0 0")) == "agreed, 2 inherited"
  wrong = each(("B5 0 0", "25 0 0"), ("85 0 0", "05 0 0"), ("A4 0 0", "24 0 0"))
  expect walk_shifted("omit p 30", flags, wrong) == "fields [1] at 3/4, 1 inherited"
}

test "so it may if one log shows them as clear" {
  emulator = "1 0 0 A5, F0 0 0 A5, FF A5 0 0, 2 0 0 A5, 3 0 0 25"
  reference = "1 0 0 85, 2 0 0 85, F0 0 0 05, FF COPY 0 0, 3 0 0 05"
  expect walk("omit p 30", emulator, reference.replace("COPY", each("25", "05")))
    == "agreed, 2 inherited"
  expect walk("omit p 30", emulator, reference.replace("COPY", "35"))
    == "fields [1] at 3/4, 1 inherited"
}

test "a copy's own omitted bits may be anything" {
  values = ("0 12 0 F8", "0 34 0 E4")
  copies = each(("1F 0 0 F8", "30 0 0 E4"), ("F0 0 0 F8", "EF 0 0 E4"))
  expect walk_shifted("omit a F", values, copies) == "agreed, 2 inherited"
  expect walk_shifted("omit a F", values, ("22 0 0 F8", "34 0 0 E4"))
    == "fields [1] at 3/4, 1 inherited"
}

test "a difference in omitted bits is never unchecked" {
  emulator = "1 0 ?, F0 0 ?, FF COPY ?, 2 0 ?, 3 0 ?"
  reference = "1 0 4, 2 0 4, F0 0 4, FF 4 4, 3 0 4"
  expect walk("omit a 3", emulator.replace("COPY", "7"), reference) == "agreed, 0 inherited"
  expect walk("omit a 3", emulator.replace("COPY", "8"), reference) == "unchecked, 0 inherited"
}

test "what the shift changed in omitted bits may be copied, and may set flags" {
  values = ("0 0 0", "0 1 0")
  expect walk_shifted("omit x F", values, ("0 0 2", "1 1 0")) == "agreed, 1 inherited"
  expect walk_shifted("omit x F", values, ("0 0 0", "0 1 0")) == "agreed, 0 inherited"
  expect walk_shifted("omit x F", values, ("0 0 0", "2 1 0")) == "fields [1] at 3/4, 0 inherited"
}

test "so it may in a handler that interrupts that one" {
  outcome = walk(
    "omit x F",
    "1 0 0, F0 0 0, E0 0 0, FF 0 0, FF 0 0, 2 0 0, 3 0 1",
    "1 0 0, 2 0 0, F0 0 1, E0 0 1, FF 1 1, FF 0 1, 3 0 1",
  )
  expect outcome == "agreed, 1 inherited"
}

test "the shift didn't change omitted bits that differed at either interrupt" {
  emulator = "1 0 1 0, F0 0 1 0, FF 0 1 1, 2 0 1 0, 3 0 0 0, 4 0 0 0"
  reference = each(
    "1 0 0 0, 2 0 0 0, 3 0 0 0, F0 0 0 0, FF 0 0 0, 4 0 0 0",
    "1 0 1 0, 2 0 1 0, 3 0 2 0, F0 0 2 0, FF 0 2 0, 4 0 2 0",
  )
  expect walk("omit x F", emulator, reference) == "fields [3] at 3/5, 0 inherited"
}

test "nor did it change those that only entering the handler sets" {
  emulator = "1 0 0 0, F0 0 0 11, FF 0 0 13, 2 0 0 1, 3 0 0 1"
  expect walk("omit p 30", emulator, "1 0 0 0, 2 0 0 1, F0 0 0 1, FF 0 0 1, 3 0 0 1")
    == "fields [3] at 3/4, 0 inherited"
}

test "a handler may copy a timed value that differs only in omitted bits" {
  log = "8 0 0, F0 T 0, F1 T T, FF T 0, 2 T 0"
  expect walk("omit a 3\ntimed a when pc 8", log.replace("T", "5"), log.replace("T", "7"))
    == "agreed, 1 inherited"
}

test "and set flags by it, though only the later handler begins with it timed" {
  outcome = walk(
    "omit a 85\ntimed a when pc 8",
    "1 0 0 0, 8 0 0 0, 2 1 0 0, F0 1 0 0, FF 1 0 0, 3 1 0 0",
    "1 0 0 0, F0 0 0 0, FF 0 0 2, 8 0 0 0, 2 80 0 0, 3 80 0 0",
  )
  expect outcome == "agreed, 1 inherited"
}
