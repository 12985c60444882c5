// Draws labelled values that have punctuation in them or after them, and runs the real main on
// them.
import server/scenarios
import ./helpers { run_on_files }

// Returns the report.
fn run(width: Str, layout: Str, emulator: Str, reference: Str) -> Text {
  place = "pc = after PC:\nv = after V:\n{layout}"
  map = "field pc 16 address\nfield v {width}\nlog emulator\n{place}\nlog reference\n{place}\n"
  run_on_files(map, emulator, reference).stdout
}

// Brackets are closed in the end, innermost first.
type Piece = letter | digit | plus | minus | open_round | open_square | close

fn text_of(pieces: [Piece]) -> Text {
  var text = "T", closers = List<Text>()
  for piece in pieces {
    text.add(match piece {
      :letter => "Z"
      :digit => "5"
      :plus => "+"
      :minus => "-"
      :open_round => "("
      :open_square => "["
      :close => closers.pop() else ""
    })

    if piece is :open_round { closers.push(")") }
    if piece is :open_square { closers.push("]") }
  }

  text + closers.reversed().join("")
}

table Frame | opening: Str | closing: Str {
  bare      | ""           | ""
  round     | "("          | ")"
  square    | "["          | "]"
}

test "text is read whole, without brackets that are round its label" (
  pieces: List<Piece>,
  frame: Frame,
) with scenarios {
  text = text_of(pieces)
  framed = "{frame.opening}V:{text}{frame.closing}"
  report = run("text", "", "PC:1 {framed}\nPC:2 {framed}\n", "PC:1 V:{text}\nPC:2 V:OTHER\n")
  expect report.starts_with("Divergence: v differs at emulator line 2 and reference line 2.")
  expect report.contains("> emulator      2  0002  {text}\n")
}

// What stands between a value and what follows it.
table Gap     | text: Str | is_one_character: Bool {
  comma       | ","       | true
  bar         | "|"       | true
  slash       | "/"       | true
  equals      | "="       | true
  quote       | "\""      | true
  bracket     | "]"       | true
  apostrophe  | "’"       | true
  blank       | " "       | false
  comma_blank | ", "      | false
  blank_comma | " ,"      | false
  two_commas  | ",,"      | false
}

table Follower | text: Str | is_lost: Bool {
  number       | "2000"    | true
  word         | "HL B"    | true
  negative     | "-200"    | true
  prefixed     | "$2F0"    | true
  accented     | "é"       | true
  loose_label  | "X :2"    | true
  label        | "X:02"    | false
  long_label   | "R1=2"    | false
  dashes       | "----"    | false
  blanks       | "    "    | false
  nothing      | ""        | false
}

data Line { gap: Gap, follower: Follower }

test "I'm told of the first line in which punctuation cuts a word or a number from a value" (
  drawn: List<Line>,
  is_text: Bool,
  has_separator: Bool,
) with scenarios {
  // Plain lines in between pay for more stencils, which then read any later lines that fit them.
  plain = "PC:1 V:1\n".repeat(99)
  lines = drawn.first_items(8)
  log = plain + lines.map(line => "PC:1 V:1{line.gap.text}{line.follower.text}\n{plain}").join("")
  report = run(
    if is_text { "text" } else { "8" },
    if has_separator { "separator ," } else { "" },
    log,
    log,
  )

  first = lines.find_where(line => {
    line.gap.is_one_character
      and line.follower.is_lost
      and not (has_separator and line.gap is :comma)
  })

  notes = report.lines().filter(line => line.contains("cut short"))
  expect report.starts_with("No divergence")
  expect notes.join("\n")
    == if first is some(at) {
      ["emulator", "reference"]
        .map(
          side => "  v is cut short by a mark in the {side}'s log, first at line {100 * (at + 1)}"
        )
        .join("\n")
    } else {
      ""
    }
}

test "a separator in a column's quotes is punctuation like any other" with scenarios {
  log = "PC:1,V:1,200\nPC:2,\"V:1,200\"\n"
  expect run("8", "separator ,", log, log).contains("emulator's log, first at line 2\n")
}

test "the note follows that on too many bits, and a label with no value gets none" with scenarios {
  expect run("8", "", "PC:1 V:1,2\nPC:2 V:100\n", "PC:1 V:#1\nPC:2 V:0\n").contains("""
    Not compared
      v has more than 8 bits in the emulator's log, first at line 2
      v is cut short by a mark in the emulator's log, first at line 1
      v is unknown in 1 step of the reference's log

    Lines
    """)
}
