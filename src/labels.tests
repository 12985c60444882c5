// Writes drawn registers after their labels, and reads them back from a whole log.
import system { FakeDisk }
import ./helpers { trace_of }
import ./maps
import ./values { Value }

with Fs, Disk, FileInfo, FileControl = FakeDisk.new()

// The first three could be taken for hex.
const names = ["A", "B", "DE", "SP"]

// What's on either side of a name, what pads the value, and whether the map's label has the
// punctuation.
table Style | opening: Str | closing: Str | padding: Str | is_framed: Bool {
  colon     | ""           | ":"          | ""           | true
  padded    | ""           | ":"          | "  "         | true
  equals    | ""           | "="          | ""           | true
  spaced    | ""           | " ="         | "\t"         | false
  bare      | ""           | ""           | " "          | false
  quoted    | "\""         | "\":"        | " "          | true
}

// A line begins with the register at `first`, and goes round. It may leave any value out.
data Line { first: u8, numbers: [u8?; 4] }

fn Style.framed(self, name: Str) -> Text { "{@opening}{name}{@closing}" }

fn Style.map(self) -> Text {
  fields = names.map(name => "field {name} 8\n").join("")
  layout = names.map(name => "{name} = after {if @is_framed { @framed(name) } else { name }}\n")
  "field pc 16 address\n{fields}log reference\npc = column 1\n"
    + "log emulator\npc = column 1\n{layout.join("")}"
}

fn Line.text(self, style: Style) -> Text {
  var text = "0100"
  for turn in 0..names.size {
    at = (Int(@first) + turn) % names.size
    digits = if @numbers[at] is some(number) { Int(number).hex(3).upper_ascii() } else { "" }
    text.add(" {style.framed(names[at])}{style.padding}{digits}")
  }

  "{text}\n"
}

test "each label has its own value, or none" (style: Style, drawn: List<Line>) {
  if drawn.is_empty() { return }

  // Each comes twice, so that a stencil may read the second.
  lines = drawn.flat_map(line => [line, line])
  log = lines.map(line => line.text(style)).join("")
  var trace = trace_of(maps.parse(style.map()), :emulator, log, 1)
  for at, line in lines {
    expected = line.numbers.map(number => number.map(each => Value.number(each)) else :unknown)
    expect trace.peek(at)?.values == [Value.number(0x100)] + expected
  }
}
