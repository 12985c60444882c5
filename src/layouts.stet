// Finds each field's value in a line of one log.
import ./fields { Field }
import ./tallies { Reason }
import ./values { Notation, Reading }

// Positions count from 0.
pub type Place =
  | column(Size)
  | heading(Text)  // The column that the log's header gives this name.
  | after(Text)
  | chars(from: Size, to: Size)

pub data Source { place: Place, notation: Notation, is_per_step: Bool = false }

pub data Layout {
  sources: List<Source?>,  // One for each field, and none if this log lacks it.
  separator: u8? = none,   // With none, blanks separate the columns.
  skipped_lines: Size = 0,
  ignored_prefixes: List<Text> = [],
}

// Why a line isn't a step, in words for the user.
pub data BadLine { message: Text }

const label_padding = ascii_set(" \t=:\"")

const token_bytes =
  ascii_set_where(c => c.is_letter() or c.is_digit() or c is '$' | '-' | '.' | '?' | '_' | ':')

pub fn Layout.has_header(self) -> Bool {
  @sources.any(source => source?.place is some(:heading(_)))
}

// Returns none if the line should be a step or the header.
pub fn Layout.reason_to_skip(self, line: [u8]) -> Reason? {
  text = line.trim_start()
  if text.is_empty() { return :blank }
  if @ignored_prefixes.any(prefix => text.starts_with(prefix)) { return :ignored }
  none
}

// For each byte, whether a line that begins with it may have a reason to be skipped.
pub fn Layout.first_bytes_of_skipped_lines(self) -> [Bool; 256] {
  var found = [false; 256]
  for byte in " \t\n\r\u{c}".bytes { found[byte] = true }
  for prefix in @ignored_prefixes { found[prefix[0]] = true }
  found
}

// Turns each heading into the column that has it.
pub fn Layout.read_header(edit self, line: [u8]) {
  headings = columns_of(line, @separator)
  for edit slot in @sources {
    if edit slot is some(source) and source.place is :heading(name) {
      column = headings.find_where(heading => heading.equals_no_case_ascii(name))
        else fail BadLine { message: "the header has no column called {name}" }
      source.place = :column(column)
    }
  }
}

// Passes `accept` each field's position and value, in order.
pub fn Layout.read(self, fields: [Field], line: [u8], accept: fn(Int, Reading)) {
  has_columns = @sources.any(source => source?.place is some(:column(_)))
  columns = if has_columns { columns_of(line, @separator) } else { List<[u8]>() }
  for at, field in fields {
    var reading = Reading { value: :unknown }
    if @sources[at] is some(source) {
      reading = read_token(field, source.notation, token_at(source.place, line, columns))
    }

    if field.role is :address and not reading.value.is_known() {
      fail BadLine { message: "the line has no {field.name}" }
    }

    accept(at, reading)
  }
}

fn read_token(field: Field, notation: Notation, token: [u8]) -> Reading {
  width = field.width else {
    word = values.read_word(token) else fail BadLine { message: "{field.name} isn't UTF-8" }
    return Reading { value: word }
  }

  values.read_number(token, notation, width) else fail BadLine {
    message: "can't read {field.name} as {notation.name} from \"{token.utf8_lossy().first_bytes(40)}\"",
  }
}

// The token is empty if the line doesn't have that place.
fn token_at(place: Place, line: [u8], columns: [[u8]]) -> [u8] {
  match place {
    :column(column) => columns.get(column) else line[..0]
    :heading(_) => panic("the header is read before any step")
    :after(label) => token_after(label, line)
    :chars(from, to) => if from < to and from < line.size {
      line[from..min(to, line.size)].trim()
    } else {
      line[..0]
    }
  }
}

fn columns_of(line: [u8], separator: u8?) -> List<[u8]> {
  if separator is some(byte) {
    return line.split(byte).map(cell => cell.trim().trim_chars("\""))
  }

  line.words().list()
}

fn token_after(label: [u8], line: [u8]) -> [u8] {
  var from = 0
  while line[from..].find_bytes(label) is some(offset) {
    start = from + offset
    end = start + label.size
    if not is_inside_word(line, start) and not is_inside_word(line, end) {
      token_start = line.skip(end, label_padding)
      return line[token_start..line.skip(token_start, token_bytes)]
    }

    from = start + 1
  }

  line[..0]
}

// This keeps the label P: from matching the end of SP:.
fn is_inside_word(line: [u8], at: Int) -> Bool {
  0 < at < line.size and is_word_byte(line[at - 1]) and is_word_byte(line[at])
}

fn is_word_byte(byte: u8) -> Bool { byte.is_letter() or byte.is_digit() or byte == '_' }
