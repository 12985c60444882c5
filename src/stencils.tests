import ./maps
import ./values { Value }

// Cuts a stencil from the first line, and returns the rows and clocks of those that fit it.
fn read_all(layout_lines: Str, lines: [Str]) -> List<(List<u8>, u64)> {
  fields = "field pc 16 address\nfield op text kind\nfield a 9\nfield cyc 32 cycles"
  map = maps.parse("{fields}\nlog reference\npc = column 1\nlog emulator\n{layout_lines}")
  (layout, packing) = (map.layouts.emulator, Packing.new(map.machine.fields, word_size: 4))
  var readings = List<Reading>()
  layout.read(packing.fields, lines[0], (_, reading) => readings.push(reading))
  stencil = Stencil.of(layout, packing, "{lines[0]}\n", readings)

  text = lines.join("\n") + "\n"
  var rows = List.filled(100, u8(0xee)), clocks = List.filled(100, u8(0))
  count = stencil.read(
    packing,
    text + " ".repeat(window),
    min(lines.size, text.size / stencil.line_size),
    edit rows,
    edit clocks,
    (_, _) => {},
  )
  List.filled_by(count, at => {
    bytes = clocks.load_le64(8 * at)
    clock = if stencil.form.has_decimal_clock { decimal_clock(bytes) } else { bytes }
    (copy rows[8 * at..][..8], clock)
  })
}

const labelled = "pc = column 1\nop = column 2\na = after A:\ncyc = after CYC:"

test "lines of the same shape are packed, however long they are" {
  gap = " ".repeat(each(1, 45, 200))
  lines = ["8002 TAX{gap}A:082 CYC:1234567", "c0dE lda{gap}A:1ff CYC:9000001"]
  expect read_all(labelled, [lines[0], lines[1]]) == [
    ([0x02, 0x80, 'T', 'A', 'X', 0, 0x82, 0], 1_234_567),
    ([0xde, 0xc0, 'L', 'D', 'A', 0, 0xff, 1], 9_000_001),
  ]
}

test "reading stops at a line of another shape, and at the first number that's too wide" {
  other = each(
    "8002 TAX A:082 CYC:123",
    "8002 TAX A:08G CYC:12",
    "8002 TAX A:282 CYC:12",
    "8002 TA  A:082 CYC:12",
    "",
  )
  expect read_all(labelled, ["8002 TAX A:082 CYC:12", other, "8002 TAX A:082 CYC:12"]).size == 1
}

test "other notations are read from their tokens" {
  layout = "pc = column 1 decimal\na = column 2 letters\ncyc = column 3 binary"
  expect read_all(layout, ["-002 .....nvUb 0b10", "-256 .....N.-B 0b11"])
    == [([0xfe, 0xff, 0, 0, 0, 0, 2, 0], 2), ([0, 0xff, 0, 0, 0, 0, 9, 0], 3)]
}

test "a decimal clock has the value of its digits" (number: u64) {
  var pairs: u64 = 0, rest = number
  for place in 0..8 {
    pairs |= (rest % 100) << (8 * place)
    rest /= 100
  }

  expect decimal_clock(pairs) == number % 10_000_000_000_000_000
  expect decimal_clocks(pairs.le_bytes().repeat(8)) == [decimal_clock(pairs); 8]
}
