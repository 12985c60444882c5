// Finds each field's value in a line of one log.
import unicode
import ./fields { Field }
import ./tallies { Reason }
import ./values { Notation, Reading }

// Positions count from 0.
pub type Place =
  | column(Size)
  | heading(Text)  // The column that the log's header gives this name.
  | after(Text)
  | chars(from: Size, to: Size)
  | bits(from: Size, to: Size)  // A range of letters that has just one character for each bit.

pub data Source { place: Place, notation: Notation, is_per_step: Bool = false }

pub data Layout {
  sources: List<Source?>,  // One for each field, and none if this log lacks it.
  separator: u8? = none,   // With none, blanks separate the columns.
  skipped_lines: Size = 0,
  ignored_prefixes: List<Text> = [],
}

pub data Span { from: Size, to: Size }

// Where a line has a field. The frame is the token with its label, or its whole column or range.
pub data Site { frame: Span, token: Span }

// Why a line isn't a step, in words for the user.
pub data BadLine { message: Text }

const blanks = ascii_set_where(c => c.is_space())

const line_endings = ascii_set("\r\n")

const quotes = ascii_set("\"")

const label_padding = ascii_set(" \t=:\"")

const token_bytes =
  ascii_set_where(c => c.is_letter() or c.is_digit() or c is '$' | '-' | '.' | '?' | '_' | ':')

// Those of a word or a number that has no label, and may be one itself.
const loose_bytes = token_bytes.without(":")

pub fn Span.of(self, line: [u8]) -> [u8] { line[@from..@to] }

pub fn Layout.has_header(self) -> Bool {
  @sources.any(source => source?.place is some(:heading(_)))
}

// Returns none if the line should be a step or the header.
pub fn Layout.reason_to_skip(self, line: [u8]) -> Reason? {
  claim (result is some(:blank)) == every byte in line { byte.is_space() }
  claim (result is some(:ignored))
    == (result is not some(:blank)
      and any prefix in @ignored_prefixes { line.trim_start().starts_with(prefix) })
  claim result is none | some(:blank | :ignored)

  text = line.trim_start()
  if text.is_empty() { return :blank }
  if @ignored_prefixes.any(prefix => text.starts_with(prefix)) { return :ignored }
  none
}

// Turns each heading into the column that has it. Case only matters if it tells two columns apart.
pub fn Layout.read_header(edit self, line: [u8]) {
  headings = @cells(line).map(cell => @unquoted(line, cell))
  for edit slot in @sources {
    if edit slot is some(source) and source.place is :heading(name) {
      column = headings.find_where(heading => heading.of(line) == name.bytes)
        else headings.find_where(heading => heading.of(line).equals_no_case_ascii(name))
        else fail BadLine { message: "the header has no column called {name}" }
      source.place = :column(column)
    }
  }
}

// Passes `accept` each field's position and value, in order.
pub fn Layout.read(self, fields: [Field], line: [u8], accept: fn(Int, Reading)) {
  cells = if @has_columns() { @cells(line) } else { List<Span>() }
  for at, field in fields {
    var reading = Reading { value: :unknown }
    if @sources[at] is some(source) and @site_of(field, source.place, line, cells) is some(site) {
      reading = read_token(field, source, site.token.of(line))
      reading.is_cut_at_punctuation =
        source.place is :after(_) and @cuts_at_punctuation(line, site.token)
    }

    if field.role is :address and not reading.value.is_known() {
      fail BadLine { message: "the line has no {field.name}" }
    }

    accept(at, reading)
  }
}

fn read_token(field: Field, source: Source, token: [u8]) -> Reading {
  width = field.width else {
    word = values.read_word(token) else fail BadLine { message: "{field.name} isn't UTF-8" }
    return Reading { value: word }
  }

  reading = if source.place is :bits(_, _) {
    values.read_bits(token, width)
  } else {
    values.read_number(token, source.notation, width)
  }

  reading else fail BadLine {
    message: "can't read {field.name} as {source.notation.name} from \"{token.utf8_lossy().first_bytes(40)}\"",
  }
}

// Returns none if the line doesn't have that place.
pub fn Layout.site_of(self, field: Field, place: Place, line: [u8], cells: [Span]) -> Site? {
  match place {
    :column(column) =>
      cells.get(column).map(cell => Site { frame: cell, token: @unquoted(line, cell) })
    :heading(_) => panic("the header is read before any step")
    :after(label) => @site_after(label, line, is_text: field.width is none)
    :chars(from, to) => {
      if from >= min(to, line.size) { return none }
      frame = Span { from, to: min(to, line.size) }
      Site { frame, token: frame.trimmed(line, blanks) }
    }
    :bits(from, to) => {
      frame = Span { from, to: min(to, line.trim_end_chars(line_endings).size) }
      if from >= frame.to { return none }
      Site { frame, token: frame }
    }
  }
}

// The line's columns, with any blanks and quotes that they have around their tokens.
pub fn Layout.cells(self, line: [u8]) -> List<Span> {
  var cells = List<Span>(), from = 0
  cells.reserve(16)
  while from <= line.size {
    var to = from
    if @separator is some(byte) {
      to = end_of_quotes(line, from, byte)
      while to < line.size and line[to] != byte { to += 1 }
    } else {
      while to < line.size and not line[to].is_space() { to += 1 }
    }

    if to > from or @separator is not none { cells.push(Span { from, to }) }
    from = to + 1
  }

  cells
}

// Where the quoted text ends, if the column at `from` begins with any. A doubled quote is part of
// it, and a quote that's never closed is a byte like any other.
fn end_of_quotes(line: [u8], from: Size, separator: u8) -> Size {
  var at = from
  while at < line.size and line[at] != separator and line[at].is_space() { at += 1 }
  while separator != '"' and line.get(at) == '"' and line[at + 1..].find('"') is some(size) {
    at += size + 2
  }

  at
}

fn Layout.has_columns(self) -> Bool { @sources.any(source => source?.place is some(:column(_))) }

inline fn Layout.unquoted(self, line: [u8], cell: Span) -> Span {
  if @separator is none { cell } else { cell.trimmed(line, blanks).trimmed(line, quotes) }
}

inline fn Span.trimmed(self, line: [u8], padding: AsciiSet) -> Span {
  var from = @from, to = @to
  while from < to and padding.has(line[from]) { from += 1 }
  while from < to and padding.has(line[to - 1]) { to -= 1 }
  Span { from, to }
}

// The token is empty if another label stands where the value would.
fn Layout.site_after(self, label: [u8], line: [u8], is_text: Bool) -> Site? {
  var from = 0
  while line[from..].find_bytes(label) is some(offset) {
    start = from + offset
    end = start + label.size
    if has_label(line, label, start) {
      token_start = line.skip(end, label_padding)
      token_end = if is_text {
        @end_of_text(line, token_start)
      } else {
        line.skip(token_start, token_bytes)
      }

      var token = Span { from: token_start, to: token_end }
      @each_rival(label, line, Span { from: end, to: token_start }, (rival, at) => {
        if has_label(line, rival, at) { token.to = token_start }
      })

      return Site { frame: Span { from: start, to: token.to }, token }
    }

    from = start + 1
  }

  none
}

// Text also takes in plus signs and brackets, but not a bracket that was opened before it.
fn Layout.end_of_text(self, line: [u8], from: Size) -> Size {
  var at = line.skip(from, token_bytes), round = 0, square = 0
  while line.get(at) is some(byte) and byte != @separator {
    match byte {
      '+' => {}
      '(' => round += 1
      '[' => square += 1
      ')' if round > 0 => round -= 1
      ']' if square > 0 => square -= 1
      else => break
    }

    at = line.skip(at + 1, token_bytes)
  }

  at
}

// Whether one punctuation character parts a labelled value from a word or a number that isn't
// another label or column.
pub fn Layout.cuts_at_punctuation(self, line: [u8], token: Span) -> Bool {
  rest = after_punctuation(line, token) else return false
  is_loose_word(line, rest)
    and not (line[token.to] == @separator and @cells(line).any(cell => cell.to == token.to))
}

// What could be a word or a number, after the punctuation that ends a value. It may be empty.
// Returns none if there's no value or no punctuation.
pub fn after_punctuation(line: [u8], token: Span) -> Span? {
  if token.from == token.to or (try line.get(token.to)).is_space() { return none }
  from = token.to + if line[token.to] < 0x80 { 1 } else { line.decode_char(token.to)?.1 else 1 }
  var to = line.skip(from, loose_bytes)
  while (line.get(to) else 0) >= 0x80
      and line.decode_char(to) is some((char, size))
      and unicode.is_letter(char) {
    to = line.skip(to + size, loose_bytes)
  }

  Span { from, to }
}

// It has a letter or a digit, and isn't a label.
pub fn is_loose_word(line: [u8], word: Span) -> Bool {
  line.get(word.to) is not some(':' | '=')
    and word.of(line).any(byte => byte is not '$' | '-' | '.' | '?' | '_')
}

// Visits each of the other labels, at each position where it would leave this one with no value.
// That's anywhere after a blank in the label's `padding`, since a label may begin with a quote.
pub fn Layout.each_rival(self, label: [u8], line: [u8], padding: Span, visit: fn([u8], Int)) {
  blank = padding.of(line).find_in(blanks) else return
  for source in @sources {
    if source?.place is some(:after(rival)) and rival.bytes != label {
      for at in padding.from + blank + 1..=padding.to { visit(rival, at) }
    }
  }
}

fn has_label(line: [u8], label: [u8], at: Int) -> Bool {
  line[at..].starts_with(label)
    and not is_inside_word(line, at)
    and not is_inside_word(line, at + label.size)
}

// This keeps the label P: from matching the end of SP:.
fn is_inside_word(line: [u8], at: Int) -> Bool {
  0 < at < line.size and is_word_byte(line[at - 1]) and is_word_byte(line[at])
}

pub fn is_word_byte(byte: u8) -> Bool { byte.is_letter() or byte.is_digit() or byte == '_' }
