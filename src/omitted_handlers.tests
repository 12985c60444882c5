// Handlers that begin with values which have bits omitted.
import system { FakeDisk }
import ./helpers { brief, compare_logs, plain_map }

with Fs, Disk, FileInfo, FileControl = FakeDisk.new()

fn walk(rules: Str, emulator: Str, reference: Str) -> Text {
  fields = ["pc 16 address", "a 8", "x 8", "p 8 flags", "sp 8 stack"]
  outcome =
    compare_logs(plain_map(fields, "interrupt F0 E0\nreturn pc FF\n{rules}"), emulator, reference)
  "{brief(outcome)}, {outcome.seen.inherited?.steps else 0} inherited"
}

// The emulator's interrupt is a step early. Each log's code has its `values` from there on, and its
// handler has one step that shows `inside`.
fn walk_shifted(rules: Str, values: (Str, Str), inside: (Str, Str)) -> Text {
  (early, late) = values
  walk(
    rules,
    "1 {early}, F0 {early}, FF {inside.0}, 2 {early}, 3 {late}",
    "1 {early}, 2 {early}, F0 {late}, FF {inside.1}, 3 {late}",
  )
}

test "handlers that begin alike but for omitted bits are excused nothing" {
  emulator = "1 0 0 20, F0 0 0 34, FF 0 0 34, 2 0 0 20, 3 0 0 20"
  reference = "1 0 0 0, 2 0 0 0, F0 0 0 4, FF 0 0 4, 3 0 0 0"
  expect walk("omit p 30", emulator, reference) == "agreed, 0 inherited"
  expect walk("omit p 30", emulator.replace("FF 0 0 34", "FF 0 0 35"), reference)
    == "fields [3] at 3/4, 0 inherited"
  expect walk("omit p 30", emulator.replace("FF 0", "FF 34"), reference.replace("FF 0", "FF 4"))
    == "fields [1] at 3/4, 0 inherited"
}

test "nor are they if those bits are timed flags" {
  log = "8 0 0 0, F0 0 0 T0, FF 0 0 TF, 2 0 0 T0"
  outcome = walk(
    "omit p 30\ntimed p when pc 8",
    log.replace("TF", "21").replace("T", "2"),
    log.replace("TF", "0").replace("T", "0"),
  )
  expect outcome == "fields [3] at 3/3, 0 inherited"
}

test "entering a handler is at fault if the interrupted code differs only in omitted bits" {
  emulator = "1 0 0 20, F0 0 0 21, FF 0 0 21, 2 0 0 20, 3 0 0 20"
  expect walk("omit p 30", emulator, "1 0 0 0, 2 0 0 0, F0 0 0 0, FF 0 0 0, 3 0 0 0")
    == "fields [3] at 2/3, 0 inherited"
}

test "a copy of an inherited value may have the bits that are omitted from that" {
  flags = ("0 0 A5", "0 0 25")
  expect walk_shifted("omit p 30", flags, ("A5 0 0", "25 0 0")) == "agreed, 2 inherited"
  wrong = each(("B5 0 0", "25 0 0"), ("85 0 0", "05 0 0"), ("A4 0 0", "24 0 0"))
  expect walk_shifted("omit p 30", flags, wrong) == "fields [1] at 3/4, 1 inherited"
}

test "so it may if one log shows them as clear" {
  emulator = "1 0 0 A5, F0 0 0 A5, FF A5 0 0, 2 0 0 A5, 3 0 0 25"
  reference = "1 0 0 85, 2 0 0 85, F0 0 0 05, FF COPY 0 0, 3 0 0 05"
  expect walk("omit p 30", emulator, reference.replace("COPY", each("25", "05")))
    == "agreed, 2 inherited"
  expect walk("omit p 30", emulator, reference.replace("COPY", "35"))
    == "fields [1] at 3/4, 1 inherited"
}

test "a copy's own omitted bits may be anything" {
  values = ("0 12 0 F8", "0 34 0 E4")
  copies = each(("1F 0 0 F8", "30 0 0 E4"), ("F0 0 0 F8", "EF 0 0 E4"))
  expect walk_shifted("omit a F", values, copies) == "agreed, 2 inherited"
  expect walk_shifted("omit a F", values, ("22 0 0 F8", "34 0 0 E4"))
    == "fields [1] at 3/4, 1 inherited"
}

test "a difference in omitted bits is never unchecked" {
  emulator = "1 0 ?, F0 0 ?, FF COPY ?, 2 0 ?, 3 0 ?"
  reference = "1 0 4, 2 0 4, F0 0 4, FF 4 4, 3 0 4"
  expect walk("omit a 3", emulator.replace("COPY", "7"), reference) == "agreed, 0 inherited"
  expect walk("omit a 3", emulator.replace("COPY", "8"), reference) == "unchecked, 0 inherited"
}
