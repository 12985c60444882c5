// Scans generated logs, and compares the batch with reading each line in the ordinary way.
import sim
import ./fields { Field, Role }
import ./layouts { Place, Source }
import ./signs { Signs }
import ./values { Notation, Value, Width }

type Style = labels | commas | blanks | fixed_places

// How a log writes one field. Without `digits`, a number has as many as it needs.
data Column { width: Width?, notation: Notation, digits: Digits?, is_upper: Bool }
type Digits = Int where 1 <= it <= 20
type Columns = List<Column> where it.size <= 6

data Setup { columns: Columns, clock: Column, style: Style, has_carriage_returns: Bool }

const place_size = 70

fn Setup.all_columns(self) -> List<Column> {
  address = Column { width: 16, notation: :hex, digits: 4, is_upper: true }
  [address, Column { ..@clock, width: @clock.width else 32 }] + @columns
}

fn Setup.machine(self) -> Machine {
  fields = List.filled_by(@all_columns().size, at => {
    role = [Role.address, :cycles].get(at) else :value
    Field { name: "F{at}", width: @all_columns()[at].width, role }
  })

  Machine {
    fields,
    address: 0,
    kind: none,
    stack: none,
    cycles: 1,
    state: :before,
    entries: Signs.new(),
    returns: Signs.new(),
    writes: fields.map(_ => Signs.new()),
    marks: fields.map(_ => Signs.new()),
  }
}

fn Setup.layout(self) -> Layout {
  sources = List.filled_by(@all_columns().size, at => {
    place: Place = match @style {
      :labels => :after("F{at}")
      :commas | :blanks => :column(at)
      :fixed_places => :chars(at * place_size, (at + 1) * place_size)
    }

    some(Source { place, notation: @all_columns()[at].notation })
  })

  Layout {
    sources,
    separator: if @style is :commas { some(u8(',')) } else { none },
    ignored_prefixes: ["#", "FF"],
  }
}

fn Column.show(self, number: u64) -> Text {
  if Sim.below(60) == 0 { return sim.one_of(["??", "-1", "1_1", "11111111111"]) }
  text = if @width is none {
    "{["ld", "lda", "bbr0", "move.l"][Int(number % 4)]}"
  } else if @notation is :letters {
    bits = number.to_radix(2, max(@digits else 1, @width else 1))
    bits.replace("1", "N").replace("0", sim.one_of(["n", "."]))
  } else {
    @notation.prefix.repeat(Int(@is_upper)) + number.to_radix(Int(@notation.radix), @digits else 1)
  }

  if @is_upper and @notation is not :letters { text.upper_ascii() } else { text }
}

fn Setup.log(self, lines: Int) -> List<u8> {
  var text = List<u8>(), clock = sim.one_of([u64(0), 65_500, 0xffff_ffc0, 9_999_999_999_999_950])
  for _ in 0..lines {
    clock += u64(Sim.below(7))
    var line = ""
    for at, column in @all_columns() {
      token = column.show(
        if at == 1 {
          clock
        } else if at == 0 {
          u64(Sim.below(0x10000))
        } else {
          u64(Sim.below(300))
        }
      )
      line.add(match @style {
        :labels => "F{at}:{token} {sim.one_of(["$10", "$FF", "(F)"])} "
        :commas => "{token},"
        :blanks => "{token}  "
        :fixed_places => token.pad_end(place_size)
      })
    }

    var bytes = line.into_bytes()
    if Sim.below(100) == 0 {
      bytes[Sim.below(bytes.size)] = sim.one_of(['#', ' ', ',', 'F', '2', 'g', '\n', 0xff])
    }

    text.extend(bytes)
    text.extend(if @has_carriage_returns { "\r\n" } else { "\n" })
  }

  if Sim.below(4) == 0 { text.pop() }
  text
}

// What a batch says, with its steps unpacked.
data Contents {
  steps: List<Step> = [],
  lines: Int = 0,
  skipped: Tally = Tally.new(),
  unreadable: Unreadable? = none,
  first_cut_lines: Map<Cut, Int> = Map(),
}

fn Batch.contents(self) -> Contents {
  Contents {
    steps: List.filled_by(@tape.size(), index => @tape.step(index)),
    lines: @lines,
    skipped: @skipped,
    unreadable: @unreadable,
    first_cut_lines: @first_cut_lines,
  }
}

fn plain_scan(fields: [Field], layout: Layout, text: [u8]) -> Contents {
  var found = Contents {}
  for line in text.lines() {
    found.lines += 1
    if layout.reason_to_skip(line) is some(reason) {
      found.skipped.add(reason)
    } else if found.unreadable is not none {
      found.skipped.add(:after_stop)
    } else {
      var values = List<Value>()
      layout.read(fields, line, (field, reading) => {
        if reading.is_cut_to_width {
          _ = found.first_cut_lines.get_or_insert(:to_width(field), found.lines)
        }

        if reading.is_cut_at_punctuation {
          _ = found.first_cut_lines.get_or_insert(:at_punctuation(field), found.lines)
        }

        values.push(reading.value)
      }) catch e {
        found.unreadable = Unreadable { line: found.lines, message: e.message }
        continue
      }

      found.steps.push(Step { line: found.lines, values })
    }
  }

  found
}

fn expect_plain_batch(setup: Setup, text: [u8], credit: Int) {
  (machine, layout) = (setup.machine(), setup.layout())
  packing = Packing.new(machine.fields, word_size: sim.one_of([3, 8]))
  var scanner = Scanner.new(machine, Frozen.of(packing), layout)
  var batch = scanner.new_batch()
  scanner.stencils.earn(credit)
  spare = List.filled(stencils.window, sim.one_of([u8('\n'), '1']))
  scanner.scan(concat([text, spare]), text.size, edit batch)
  expect batch.contents() == plain_scan(machine.fields, layout, text)
}

test "stencils read just what the layout does" (setup: Setup, lines: u8) {
  expect_plain_batch(setup, setup.log(lines / 4), credit: sim.one_of([0, 10_000, 10_000]))
}

test "a long run of one shape keeps its clocks" {
  clock = Column {
    width: each(8, 17, 64),
    notation: each(:decimal, :hex),
    digits: 7,
    is_upper: false,
  }

  setup = Setup { columns: [], clock, style: :commas, has_carriage_returns: false }
  text = List
    .filled_by(1500, at => "1234,{(131 * at).to_radix(Int(clock.notation.radix), 7)}\n")
    .join("")
  expect_plain_batch(setup, text, credit: 0)
}

test "a log with more shapes than are kept is still read" {
  column = Column { width: none, notation: :hex, digits: none, is_upper: false }
  setup = Setup {
    columns: [column],
    clock: Column { ..column, width: 32 },
    style: :commas,
    has_carriage_returns: false,
  }

  (machine, layout) = (setup.machine(), setup.layout())
  var scanner = Scanner.new(machine, Frozen.of(Packing.new(machine.fields)), layout)

  // Each word is too long for a row, and so needs a stencil of its own.
  for shape in 0..600 {
    var batch = scanner.new_batch()
    scanner.stencils.earn(1000)
    text = "1,2,long_word_{shape}\n".repeat(2)
    scanner.scan(text + " ".repeat(stencils.window), text.size, edit batch)
    expect List.filled_by(batch.tape.size(), index => batch.tape.step(index))
      == plain_scan(machine.fields, layout, text).steps
  }

  expect scanner.stencils.stencils.size == 600 - 512
}

// Each byte's effect on a stencil's output is independent of the others', so this covers what the
// proofs leave out for these shapes: where tokens are, the clock, and which numbers are cut.
test "a line with any one byte changed is read just as the layout reads it" {
  (style, line) = each(
    (Style.labels, "F0:C0a2 F1:65530 ($1) F2:1fF F3:Ld2 F4:nV-b\n"),
    (:commas, "$80:02, 199,\"0x0e1\",é_a,1.0N\r\n"),
    (:blanks, " 1FE00 131071 2ff -- ????\n"),
  )

  hex = Column { width: 9, notation: :hex, digits: none, is_upper: false }
  setup = Setup {
    columns: [hex, Column { ..hex, width: none }, Column { ..hex, width: 3, notation: :letters }],
    clock: Column { ..hex, width: 17, notation: :decimal },
    style,
    has_carriage_returns: false,
  }

  expect_plain_after_any_change(setup.machine(), setup.layout(), line)
}

test "so is a line with a range of flags, whether it has blanks there or ends there" {
  map = maps.parse(
    "field pc 16 address\nfield f 4 flags\nlog reference\npc = column 1\n"
      + "log emulator\npc = column 1\nf = chars 6-9 letters"
  )
  line = each("0100 Z h.]\n", "0100      \n", "0100  N\r\n", "0100 ? - \n", "0100 \r\n")
  expect_plain_after_any_change(map.machine, map.layouts.emulator, line)
}

test "so is a line in which a value may become a label, or a label a value" {
  map = maps.parse(
    "field pc 16 address\nfield a 8\nfield b 8\nlog reference\npc = column 1\n"
      + "log emulator\npc = column 1\na = after A:\nb = after {each("B", "B:")}"
  )
  line = each("10 A: B:01\n", "10 B:2 A: B:01\n", "10 B:2 A: 1:01\n", "10 B:2 A: B1\n")
  expect_plain_after_any_change(map.machine, map.layouts.emulator, line)
}

test "so is a line in which punctuation may come to cut a value short" {
  map = maps.parse(
    "field pc 16 address\nfield a text\nfield b 2\nlog reference\npc = column 1\nlog emulator\n"
      + "separator ;\npc = chars 1-2\na = after A:\nb = chars 9-10 letters"
  )
  line = each("10 A:12,--\n", "10 A:1|XYZ:2\n", "10 A:1,    \n", "10; A:1;10\"\n", "10 A:(1)  ]\n")
  expect_plain_after_any_change(map.machine, map.layouts.emulator, line)
}

fn expect_plain_after_any_change(machine: Machine, layout: Layout, line: Str) {
  packing = Frozen.of(Packing.new(machine.fields))
  for at in 0..line.size {
    for byte in 0..256 {
      var text = concat([line, line])
      text[line.size + at] = u8(byte)

      // A scanner only says once that a field is cut, so each text gets a new one.
      var scanner = Scanner.new(machine, packing, layout)
      var batch = scanner.new_batch()
      scanner.scan(concat([text, " ".repeat(stencils.window)]), text.size, edit batch)
      expect batch.contents() == plain_scan(machine.fields, layout, text)
      expect scanner.stencils.stencils[0].line_size == line.size
    }
  }
}
