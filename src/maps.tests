import ./helpers

const sample = """
  # A comment.
  field pc 16 address
  field op text kind
  field a 8
  field dot 9 timing

  log emulator
    skip 2
    ignore # debug
    pc = column 1
    op = chars 6-8
    a = after A: decimal
  log reference
    separator tab
    pc = heading PC
    dot = column 2
  """

test "a map declares fields, and a layout for each log" {
  map = parse(sample)
  expect map.machine.address == 0 and map.machine.kind == 1
  expect map.machine.fields[1] == Field { name: "op", width: none, role: :kind }
  expect map.machine.fields[2] == Field { name: "a", width: 8, role: :value }
  expect map.layouts.emulator == Layout {
    sources: [
      Source { place: :column(0), notation: :hex },
      Source { place: :chars(5, 8), notation: :hex },
      Source { place: :after("A:"), notation: :decimal },
      none,
    ],
    skipped_lines: 2,
    ignored_prefixes: ["# debug"],
  }

  expect map.layouts.reference.separator == '\t'
  expect map.layouts.reference.sources[3] == Source { place: :column(1), notation: :decimal }
}

// Returns what's said about the sample after one edit.
fn mistake(before: Str, after: Str) -> Text {
  _ = parse(sample.replace(before, after)) catch e { return "{e.line else 0}: {e.message}" }
  "accepted"
}

test "a mistake is reported with its line" {
  expect mistake("a 8", each("a 0", "a 65", "a x"))
    == "4: the width must be from 1 to 64 bits, or `text`"
  expect mistake("a 8", "op 8") == "4: op is declared twice"
  expect mistake("a 8", "a 8 kind") == "4: only one field can be the kind"
  expect mistake("a 8", each("a 8 register", "a 8 timed_bits", "a 8 timed_origin"))
    == "4: the role must be one of address, kind, value, flags, stack, cycles, timing"
  expect mistake("pc 16", "pc text") == "2: the address field must be a number"
  expect mistake("a = after", "b = after") == "12: no field is called b"
  expect mistake("a = after", "op = after") == "12: op is mapped twice"
  expect mistake("column 1", "column 0") == "10: positions begin at 1"
  expect mistake("6-8", "8-6") == "11: the range 8-6 runs backward"
  expect mistake("skip 2", "skip -2") == "8: -2 isn't a count"
  expect mistake("decimal", "octal").starts_with("12: expected hex, decimal")
  expect mistake("decimal", "per-step") == "12: only the cycles can be per-step"
  expect mistake("log reference", "log mine") == "13: expected `log emulator` or `log reference`"
}

test "`writes` needs a value and a kind" {
  expect mistake("9 timing", "9 timing\nwrites dot LDA") == "6: dot isn't a value that steps write"
  expect mistake("field op text kind", "field b 8\nwrites b LDA")
    == "4: declare a field with the role `kind` first"
  expect mistake("op text kind", "op 8 kind\nfield b 8\nwrites b 1FF") == "5: op can't be 1FF"
}

test "an interrupt needs a return that both logs show" {
  expect mistake("9 timing", "9 timing\ninterrupt F0\nreturn pc FF") == "accepted"
  expect mistake("9 timing", "9 timing\ninterrupt F0")
    == "0: `interrupt` and `return` are needed together"
  expect mistake("9 timing", "9 timing\ninterrupt F0\nreturn op RTI")
    == "0: `log reference` must say where op is"
}

test "`timed` marks each step that has one of its values, and may be repeated" {
  rules = "timed a when pc 8000 8A10\ntimed a when op lda\ntimed p when pc 9\ntimed a when pc $7"
  machine = parse(
    helpers.plain_map(["pc 16 address", "op text kind", "a 8", "p text flags"], rules)
  ).machine
  steps = [(0x8000, "NOP"), (0x8a10, "NOP"), (1, "LDA"), (7, "NOP"), (9, "NOP"), (1, "NOP")].map(
    ((pc, op)) => Step { line: 1, values: [:number(u64(pc)), :word(op), :unknown, :unknown] }
  )
  expect steps.map(step => machine.is_marked(step, 2)) == [true, true, true, true, false, false]
  expect steps.map(step => machine.is_marked(step, 3)) == [false, false, false, false, true, false]
}

fn timed_mistake(line: Str) -> Text {
  mistake("9 timing", "9 timing\nfield sp 8 stack\nfield cyc 8 cycles\n{line}")
}

test "only a value or flags can be timed" {
  name = each("pc", "op", "dot", "sp", "cyc")
  expect timed_mistake("timed {name} when pc 1")
    == "8: only a `value` or `flags` field can be timed, and {name} isn't one"
}

test "`timed` needs values of a field that both logs show, and comes before the layouts" {
  expect timed_mistake("timed a when pc 1") == "accepted"
  expect timed_mistake(each("timed b when pc 1", "timed a when b 1")) == "8: no field is called b"
  expect timed_mistake("timed a when pc 1 10000") == "8: pc can't be 10000"
  expect timed_mistake("timed a when op LDA") == "0: `log reference` must say where op is"
  expect timed_mistake("timed a when op LDA # x") == "8: a comment needs a line of its own"
  expect timed_mistake(each("timed a", "timed a when pc", "timed a if pc 1", "timed a pc 1 2"))
    .starts_with("8: expected `field NAME")
  expect mistake("skip 2", "timed a when pc 1").starts_with("8: expected `NAME = PLACE`")
}

test "of several fields that `timed` lines need, the first that a log lacks is named" {
  expect timed_mistake("field b 8\ntimed b when op LDA\ntimed a when sp 1")
    == "0: `log reference` must say where op is"
}

fn omitted_by(width: Int, lines: Str) -> u64 {
  parse(helpers.plain_map(["pc 16 address", "v {width}"], lines)).machine.fields[1].omitted
}

test "several `omit` lines for one field add up" {
  expect omitted_by(8, "") == 0
  expect omitted_by(8, each("omit v 30", "omit v $30", "omit v 10\nomit v 0x20")) == 0x30
  expect omitted_by(9, "omit v 100\nomit v 103") == 0x103
  expect omitted_by(64, "omit v FFFFFFFFFFFFFFFE") == u64.max_value() - 1
}

fn omit_mistake(line: Str) -> Text {
  mistake("9 timing", "9 timing\nfield sp 8 stack\nfield cyc 8 cycles\nfield w text flags\n{line}")
}

test "only a numeric value or flags can have bits omitted" {
  name = each("pc", "op", "dot", "sp", "cyc", "w")
  expect omit_mistake("omit {name} 1")
    == "9: only a numeric `value` or `flags` field can have bits omitted, and {name} isn't one"
}

test "`omit` needs bits that fit the field and leave some, and comes before the layouts" {
  expect omit_mistake("omit a FE") == "accepted"
  expect omit_mistake("omit b 1") == "9: no field is called b"
  expect omit_mistake("omit a 1\nomit a 00") == "10: 00 has no bits to omit"
  bits = each("101", "10000000000000001", "G", "??")
  expect omit_mistake("omit a {bits}") == "9: a can't be {bits}"
  expect omit_mistake("omit a F0\nomit a 1F") == "10: that leaves a with no bit to compare"
  expect omitted_by(64, "omit v FFFFFFFFFFFFFFFF") fails BadMap { line: some(3), .. }
  expect omit_mistake(each("omit a", "omit a 1 2")).starts_with("9: expected `field NAME")
  expect mistake("skip 2", "omit a 1").starts_with("8: expected `NAME = PLACE`")
}

test "a comment after a list of kinds isn't taken for more of them" {
  expect mistake("9 timing", "9 timing\nwrites a LDA # but not CMP")
    == "6: a comment needs a line of its own"
}

test "no line of a map takes a comment for more of its words" {
  rules = "field op text kind\ninterrupt F0\nreturn op RTI\nwrites a LDA\nstate after"
  layout = "pc = column 1\nop = after # hex\nseparator #\nskip 1"
  text = "field pc 16 address\nfield a 8\n{rules}\nlog emulator\n{layout}\nlog reference\n{layout}"
  _ = parse(text)

  var lines = text.lines().map(line => "{line}")
  at = each(0..lines.size)
  lines[at].add(each(" # a note", " #a note"))
  expect parse(lines.join("\n")) fails BadMap { .. }
}

test "both logs need an address" {
  expect mistake("16 address", "16") == "0: no field has the role `address`"
  expect mistake("pc = heading PC", "") == "0: `log reference` must say where pc is"
}

test "a damaged map is read or refused, with no panic" (position: u16, byte: u8) {
  var bytes = copy sample.bytes
  bytes[Int(position) % bytes.size] = byte
  _ = parse(bytes.utf8_lossy()) catch _ { return }
}
