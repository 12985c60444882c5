// Writes drawn flags in letters, in each kind of place, and reads them back from a whole log.
import system { FakeDisk }
import ./helpers { trace_of }
import ./maps
import ./values { Value }

with Fs, Disk, FileInfo, FileControl = FakeDisk.new()

type Bits = Int where 1 <= it <= 9

type Spot = exact_range | wider_range | column | quoted_column | label

table Clear | letter: Str {
  blank     | " "
  left_out  | ""
  dash      | "-"
  lower     | "z"
}

// If it `is_trimmed`, the log leaves out the blanks at the end of a line.
data Style { bits: Bits, spot: Spot, clear: Clear, is_trimmed: Bool, has_carriage_returns: Bool }

fn Style.layout(self) -> Text {
  match @spot {
    :exact_range => "f = chars 6-{5 + @bits} letters"
    :wider_range => "f = chars 6-{6 + @bits} letters"
    :column => "f = column 2 letters"
    :quoted_column => "separator tab\nf = column 2 letters"
    :label => "f = after F: letters"
  }
}

fn Style.letters(self, flags: u64) -> Text {
  flags.to_radix(2, @bits).replace("1", "Z").replace("0", @clear.letter)
}

fn Style.line(self, flags: u64) -> Text {
  line = match @spot {
    :exact_range | :wider_range | :column => "0100 {@letters(flags)}"
    :quoted_column => "0100\t\"{@letters(flags)}\""
    :label => "0100 F:{@letters(flags)}"
  }

  ending = if @has_carriage_returns { "\r\n" } else { "\n" }
  "{if @is_trimmed { line.trim_end() } else { line }}{ending}"
}

// Returns none if the line has to be refused.
fn Style.expected(self, flags: u64) -> Value? {
  letters = @letters(flags)
  if @spot is :exact_range {
    is_missing = letters.is_empty() or (@is_trimmed and letters.is_blank())
    return if is_missing { :unknown } else { :number(flags) }
  }

  if letters.size == @bits and not letters.has(' ') { return :number(flags) }
  if letters.is_empty() or (letters.is_blank() and @spot is not :quoted_column) { return :unknown }
  none
}

test "a flag is read at its own bit, or its line is refused" (style: Style, drawn: List<u16>) {
  // In such a range, flags that are left out can't be told from blanks that were trimmed.
  if style.spot is :exact_range and style.clear is :left_out { return }

  map = maps.parse(
    "field pc 16 address\nfield f {style.bits} flags\n"
      + "log reference\npc = column 1\nlog emulator\npc = column 1\n{style.layout()}"
  )

  // The first line has to be readable. Each comes twice, so that a stencil may read the second.
  all_set = (u64(1) << style.bits) - 1
  numbers = ([all_set] + drawn.map(number => u64(number) & all_set)).flat_map(each => [each, each])
  var trace = trace_of(map, :emulator, numbers.map(flags => style.line(flags)).join(""), 1)
  for at, flags in numbers {
    expect trace.peek(at)?.values[1] == style.expected(flags)
    if style.expected(flags) is none {
      expect trace.unreadable()?.line == at + 1
      return
    }
  }
}
