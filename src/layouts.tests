import ./values { Value }

fn pc_and_p() -> List<Field> {
  [Field { name: "pc", width: 16, role: :address }, Field { name: "p", width: 8, role: :value }]
}

fn layout_of(pc: Place, p: Place) -> Layout {
  Layout { sources: [Source { place: pc, notation: :hex }, Source { place: p, notation: :hex }] }
}

fn values_in(layout: Layout, line: Str) -> List<Value> {
  var found = List<Value>()
  layout.read(pc_and_p(), line, (_, reading) => found.push(reading.value))
  found
}

test "a value is found by its column, its label or its characters" {
  layout = layout_of(each(Place.column(0), :chars(0, 6)), each(Place.column(3), :chars(16, 99)))
  expect values_in(layout, " C000:\tLDA  #1   24") == [:number(0xc000), :number(0x24)]

  line = each("PC:C000 SP:FD P:24,", "[SP = FD|P = 24|PC = C000]", `{"PC": "C000", "P": "24"}`)
  expect values_in(layout_of(:after("PC"), :after("P")), line) == [:number(0xc000), :number(0x24)]
}

test "a header names the columns" {
  var layout = Layout { ..layout_of(:heading("pc"), :heading("Status")), separator: ',' }
  expect layout.has_header()
  expect layout.read_header("PC,flags") fails BadLine {
    message: "the header has no column called Status",
  }

  layout = Layout { ..layout_of(:heading("pc"), :heading("Status")), separator: ',' }
  layout.read_header("\"status\", op, PC")
  expect values_in(layout, "24,, C000") == [:number(0xc000), :number(0x24)]
}

test "a register and a flag may have headings that differ only in case" {
  var layout = layout_of(:heading("C"), :heading("c"))
  layout.read_header("C c")
  expect values_in(layout, "24 1") == [:number(0x24), :number(1)]
}

test "a heading that the header spells just so is that column" (picks: List<u8>) {
  names = Set.of(picks.map(pick => ["c", "C", "pc", "Pc", "PC", "cy"][pick % 6])).keys()
  var layout = Layout {
    sources: names.map(name => some(Source { place: :heading(name), notation: :hex })),
  }

  layout.read_header(names.join(" "))
  for at, source in layout.sources { expect source?.place == :column(at) }
}

test "a column in quotes may have the separator in it" {
  layout = Layout { ..layout_of(:column(0), :column(2)), separator: ',' }
  expect values_in(layout, `C000,"LD A,B",24`) == [:number(0xc000), :number(0x24)]
}

test "a value that a line lacks is unknown" {
  layout = layout_of(:column(0), each(Place.column(2), :after("P:"), :chars(20, 22)))
  expect values_in(layout, "C000 SP:FD") == [:number(0xc000), :unknown]
}

test "only another label of the layout, after a blank, leaves a label with no value" {
  layout = layout_of(:after("C"), :after("A"))
  expect values_in(layout, each("A C 1", "C 1 A: C", "A = C = 1")) == [:number(1), :unknown]
  expect values_in(layout, "C 1 A:C") == [:number(1), :number(0xc)]
  expect values_in(layout, "C 1 A C0") == [:number(1), :number(0xc0)]
  expect values_in(layout, "C 1 A A") == [:number(1), :number(0xa)]
  expect values_in(layout, "C A 1") fails BadLine { message: "the line has no pc" }
}

fn text_in(line: Str, separator: u8? = none) -> Str {
  layout = Layout { sources: [], separator }
  field = Field { name: "op", width: none, role: :kind }
  site = layout.site_of(field, :after("OP:"), line, []) else panic("the line has the label")
  line[site.token.from..site.token.to]
}

test "a closing bracket is only part of text if that has one of its kind open" {
  expect text_in("[OP:LD(HL]") == "LD(HL" and text_in("(OP:LD[HL)") == "LD[HL"
  expect text_in("(OP:(HL)+)") == "(HL)+" and text_in("OP:A([B)]]") == "A([B)]"
}

test "the separator still ends text" { expect text_in("OP:NOP+A:01", '+') == "NOP" }

test "a number takes in no plus sign or bracket" {
  layout = layout_of(:column(0), :after("P:"))
  expect values_in(layout, each("1 P:24+1", "1 P:24(nv)")) == [:number(1), :number(0x24)]
}

test "a line with no address or a bad number isn't a step" {
  layout = layout_of(:after("PC:"), :after("P:"))
  expect values_in(layout, "P:24") fails BadLine { message: "the line has no pc" }
  expect values_in(layout, "PC:1 P:2G") fails BadLine { message: "can't read p as hex from \"2G\"" }
}

// Splits at every separator, and then joins up the parts that a column's quotes hold together.
fn split_outside_quotes(line: [u8], separator: u8) -> List<List<u8>> {
  var cells = List<List<u8>>(), quotes_left = line.count(byte => byte == '"'), is_open = false
  for part in line.split(separator) {
    cell = if is_open { concat([cells.pop() else [], [separator], part]) } else { copy part }
    quotes_left -= part.count(byte => byte == '"')
    pieces = cell.trim_start().split('"').list()
    is_open = quotes_left > 0
      and pieces.size % 2 == 0
      and pieces.chunks(2).all(outside_and_inside => outside_and_inside[0].is_empty())
    cells.push(cell)
  }

  cells
}

test "columns are split and trimmed as the library's functions would" (picks: List<u8>) {
  line = picks.map(pick => ", \t\r\"a1".bytes[pick % 7])
  for separator in [none, some(u8(',')), some(u8('\t'))] {
    layout = Layout { sources: [], separator }
    plain = match separator {
      some(byte) => split_outside_quotes(line, byte).map(cell => cell.trim().trim_chars("\""))
      none => line.words().list()
    }

    expect layout.cells(line).map(cell => layout.unquoted(line, cell).of(line)) == plain
  }
}

test "columns that are written as CSV are read back" (columns: List<List<u8>>, is_padded: Bool) {
  separator = each(u8(','), u8('\t'))
  written = ([[]] + columns).map(picks => {
    text = picks.map(pick => [",", "\t", " ", "\"", "a"][pick % 5]).join("")
    needs_quotes = text.has(separator) or text.has('"')
    cell = if needs_quotes { "\"{text.replace("\"", "\"\"")}\"" } else { text }
    if is_padded { " {cell} " } else { cell }
  })

  line = written.join("{Char(separator)}")
  layout = Layout { sources: [], separator }
  expect layout.cells(line).map(cell => cell.of(line).utf8_lossy()) == written
}
