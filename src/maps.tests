const sample = """
  # A comment.
  field pc 16 address
  field op text kind
  field a 8
  field dot 9 timing

  log emulator
    skip 2
    ignore # debug
    pc = column 1
    op = chars 6-8
    a = after A: decimal
  log reference
    separator tab
    pc = heading PC
    dot = column 2
  """

test "a map declares fields, and a layout for each log" {
  map = parse(sample)
  expect map.machine.address == 0 and map.machine.kind == 1
  expect map.machine.fields[1] == Field { name: "op", width: none, role: :kind }
  expect map.machine.fields[2] == Field { name: "a", width: 8, role: :value }
  expect map.layouts.emulator == Layout {
    sources: [
      Source { place: :column(0), notation: :hex },
      Source { place: :chars(5, 8), notation: :hex },
      Source { place: :after("A:"), notation: :decimal },
      none,
    ],
    skipped_lines: 2,
    ignored_prefixes: ["# debug"],
  }

  expect map.layouts.reference.separator == '\t'
  expect map.layouts.reference.sources[3] == Source { place: :column(1), notation: :decimal }
}

// Returns what's said about the sample after one edit.
fn mistake(before: Str, after: Str) -> Text {
  _ = parse(sample.replace(before, after)) catch e { return "{e.line else 0}: {e.message}" }
  "accepted"
}

test "a mistake is reported with its line" {
  expect mistake("a 8", each("a 0", "a 65", "a x"))
    == "4: the width must be from 1 to 64 bits, or `text`"
  expect mistake("a 8", "op 8") == "4: op is declared twice"
  expect mistake("a 8", "a 8 kind") == "4: only one field can be the kind"
  expect mistake("a 8", "a 8 register").starts_with("4: the role must be one of address, kind")
  expect mistake("pc 16", "pc text") == "2: the address field must be a number"
  expect mistake("a = after", "b = after") == "12: no field is called b"
  expect mistake("a = after", "op = after") == "12: op is mapped twice"
  expect mistake("column 1", "column 0") == "10: positions begin at 1"
  expect mistake("6-8", "8-6") == "11: the range 8-6 runs backward"
  expect mistake("skip 2", "skip -2") == "8: -2 isn't a count"
  expect mistake("decimal", "octal").starts_with("12: expected hex, decimal")
  expect mistake("decimal", "per-step") == "12: only the cycles can be per-step"
  expect mistake("log reference", "log mine") == "13: expected `log emulator` or `log reference`"
}

test "`writes` needs a value and a kind" {
  expect mistake("9 timing", "9 timing\nwrites dot LDA") == "6: dot isn't a value that steps write"
  expect mistake("field op text kind", "field b 8\nwrites b LDA")
    == "4: declare a field with the role `kind` first"
  expect mistake("op text kind", "op 8 kind\nfield b 8\nwrites b 1FF") == "5: op can't be 1FF"
}

test "an interrupt needs a return that both logs show" {
  expect mistake("9 timing", "9 timing\ninterrupt F0\nreturn pc FF") == "accepted"
  expect mistake("9 timing", "9 timing\ninterrupt F0")
    == "0: `interrupt` and `return` are needed together"
  expect mistake("9 timing", "9 timing\ninterrupt F0\nreturn op RTI")
    == "0: `log reference` must say where op is"
}

test "a comment after a list of kinds isn't taken for more of them" {
  expect mistake("9 timing", "9 timing\nwrites a LDA # but not CMP")
    == "6: a comment needs a line of its own"
}

test "no line of a map takes a comment for more of its words" {
  rules = "field op text kind\ninterrupt F0\nreturn op RTI\nwrites a LDA\nstate after"
  layout = "pc = column 1\nop = after # hex\nseparator #\nskip 1"
  text = "field pc 16 address\nfield a 8\n{rules}\nlog emulator\n{layout}\nlog reference\n{layout}"
  _ = parse(text)

  var lines = text.lines().map(line => "{line}")
  at = each(0..lines.size)
  lines[at].add(each(" # a note", " #a note"))
  expect parse(lines.join("\n")) fails BadMap { .. }
}

test "both logs need an address" {
  expect mistake("16 address", "16") == "0: no field has the role `address`"
  expect mistake("pc = heading PC", "") == "0: `log reference` must say where pc is"
}

test "a damaged map is read or refused, with no panic" (position: u16, byte: u8) {
  var bytes = copy sample.bytes
  bytes[Int(position) % bytes.size] = byte
  _ = parse(bytes.utf8_lossy()) catch _ { return }
}
