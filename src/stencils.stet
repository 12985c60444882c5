// Reads lines of one shape straight into packed rows, with a few vector instructions for each.
//
// A stencil is cut from a line that has been read in the ordinary way. It checks every byte of
// another line against its class, takes each byte's value in that class, and makes each byte of its
// output as a weighted sum of two such values.
part proofs/stencils, proofs/drafts

import masks
import cpu/simd512
import ./layouts { Layout, Site, Source, Span }
import ./packing { Packing, Slot, number_in }
import ./shapes { Class, Token, letter_number }
import ./tapes { Fixed }
import ./values { Notation, Reading, Width }

// A pass reads this many bytes of a line, so a text needs that many to spare after its last line.
pub const window = 64

pub const max_lines_at_once = 512

// A pass writes this many bytes of a row. The first also gives the clock, in the 8 after them.
const part_size = 16

// `picks` and `weights` have two items for each byte of the output.
data Pass {
  offset: Size,
  lows: [u8; window] = [shapes.anything.low; window],
  counts: [u8; window] = [shapes.anything.count; window],
  letters: [u8; window] = [shapes.anything.letters; window],
  picks: [u8; window] = [0; window],
  weights: [i8; window] = [0; window],
  bias: [u8; 32] = [0; 32],
}

// A number that isn't such a sum, and is read from its token afterward.
data Leftover { field: Size, token: Span, notation: Notation, width: Width, spelling: Spelling }

// A short decimal has nothing but digits, and too few to overflow 64 bits. Bits are from a range
// that has one character for each.
type Spelling = short_decimal | bits | other

// What the steps of a stencil have in common. A decimal clock has two digits in each of its bytes.
pub data Form { fixed: List<Fixed> = [], has_decimal_clock: Bool = false }

pub type Stencil {
  pub readonly line_size: Size,
  pub readonly form: Form,
  parts: List<List<Pass>>,  // For each part of a row. The first has a pass over every window.
  leftovers: List<Leftover>,
}
  claim @parts.size > 0 and (@parts[0].first()?.offset else 0) == 0

// Whether the text begins with a line whose bytes are all in their classes.
pub spec fn Stencil.fits(self, text: [u8]) -> Bool {
  every pass in @parts[0] { pass.fits(text) }
}

// The byte at `target` in the row for that line, before any leftovers are read.
pub spec fn Stencil.byte_for(self, text: [u8], target: Int) -> Int {
  row_byte(@parts, text, target)
}

pub spec fn Stencil.is_leftover(self, field: Int) -> Bool {
  any leftover in @leftovers { leftover.field == field }
}

// The row for the `other` line, which fits, has the value of its token for this field. That leaves
// out the clock, and a leftover is read afterward. `first` is the line that the stencil was cut
// from.
spec fn Stencil.reads(
  self,
  packing: Packing,
  field: Int,
  span: Span,
  notation: Notation,
  first: [u8],
  other: [u8],
) -> Bool {
  if not (0 <= field < packing.fields.size
      and span.from <= span.to <= min(first.size, other.size)) {
    return false
  }

  (token, slot) = (other[span.from..span.to], packing.slots[field])
  if is_fixed(@form, field) { return token == first[span.from..span.to] }
  if @is_leftover(field) { return are_for(@leftovers, packing, field, span, notation) }
  width = packing.fields[field].width
    else return token.size <= slot.size and every place in 0..slot.size {
      @byte_for(other, slot.offset + place) == byte_at(token, place).upper_ascii()
    }

  digits = token[values.lead_size(token, :hex)..]
  field == packing.cycles
    or (notation is :hex
      and not values.is_negative(token, :hex)
      and values.is_numeral(digits, :hex)
      and every place in 0..slot.size {
        @byte_for(other, slot.offset + place)
          == ((values.number_of(digits, :hex) % (1 << width)) >> (8 * place)) % 256
      })
}

spec fn Stencil.reads_all(
  self,
  layout: Layout,
  packing: Packing,
  sites: [Site?],
  first: [u8],
  other: [u8],
) -> Bool {
  other.size < first.size or not @fits(other) or every field in 0..packing.fields.size {
    if sites.get(field) is some(some(site)) and layout.sources.get(field) is some(some(source)) {
      @reads(packing, field, site.token, source.notation, first, other)
    }
  }
}

// A byte of the output includes `weight` times what the line's byte at `source` stands for, which
// in the first line was `value`.
data Term { source: Size, weight: Weight, value: u8 }

type Weight = u8 where 1 <= it <= 16

// `terms` has room for two for each byte of the output: first the clock's, and then the row's.
data Draft { line: [u8], terms: List<Term?>, leftovers: List<Leftover> = [], form: Form = Form {} }

const clock_terms = 16

// `line` has its ending, and `readings` is what the layout read from it. Where one of those was cut
// to its width, the stencil may do the same to other lines without saying so.
pub fn Stencil.of(layout: Layout, packing: Packing, line: [u8], readings: [Reading]) -> Stencil {
  cells = layout.cells(line)
  sites = List.filled_by(layout.sources.size, field => {
    layout.site_of(packing.fields[field], try layout.sources[field]?.place, line, cells)
  })

  Stencil.for_sites(layout, packing, line, readings, sites)
}

// `sites` says where the line has each field.
fn Stencil.for_sites(
  layout: Layout,
  packing: Packing,
  line: [u8],
  readings: [Reading],
  sites: [Site?],
) -> Stencil {
  require packing.row_size > 0, readings.size == packing.fields.size

  // For every line that fits, each field gets the value of the token that's in the same place.
  claim every other: List<u8> { result.reads_all(layout, packing, sites, line, other) }

  var draft = Draft { line, terms: List.filled(clock_terms + 2 * packing.row_size, none) }
  var tokens = List<Token?>()
  for field, reading in readings {
    invariant draft.line == line and tokens.size == field and draft.is_blank_from(packing, field)

    // Each field so far has its terms and classes, and later ones leave those alone.
    invariant draft.has_fields(layout, packing, sites, tokens)

    is_fixed = packing.pack(field, reading.value) is none
    if is_fixed { draft.form.fixed.push(Fixed { field, value: reading.value }) }
    var token: Token? = none
    if layout.sources[field] is some(source) and sites[field] is some(site) {
      var classes = site.token.of(line).map(byte => Class.only(byte))
      if not is_fixed {
        draft.add_field(packing, field, site.token, source, reading.is_cut_to_width, edit classes)
      }

      token = Token { site, classes }
    }

    tokens.push(token)
  }

  classes = shapes.classes_of(layout, line, tokens)
  parts = List.filled_by(packing.row_size.ceil_div(part_size), part => {
    passes_for(part, line, classes, draft.terms)
  })

  spec drafted = draft
  stencil = Stencil { line_size: line.size, form: draft.form, parts, leftovers: draft.leftovers }
  prove every other: List<u8> { stencil.reads_all(layout, packing, sites, line, other) } by {
    fields_are_read(stencil, drafted, layout, packing, sites, tokens, classes, other)
  }

  stencil
}

// Reads lines for as long as they fit, and returns how many. Each gets a row, and 8 bytes of
// `clocks`, and it may write a little past the last of those. It tells `on_cut` the position and
// the field of a number that's cut.
pub fn Stencil.read(
  self,
  packing: Packing,
  text: [u8],
  max_lines: Size,
  edit rows: [u8],
  edit clocks: [u8],
  on_cut: fn(Int, Int),
) -> Size {
  require packing.row_size <= part_size * @parts.size
  claim every at in 0..result { @fits(rest_of(text, at * @line_size)) }
  claim every at in 0..result {
    every field, slot in packing.slots {
      @is_leftover(field) or every target in slot.offset..slot.offset + slot.size {
        byte_at(rows, at * packing.row_size + target)
          == @byte_for(rest_of(text, at * @line_size), target)
      }
    }
  }

  count = if @parts is [[pass]] {
    read_short_lines(pass, @line_size, text, max_lines, packing.row_size, edit rows, edit clocks)
  } else {
    read_long_lines(@parts, @line_size, text, max_lines, packing.row_size, edit rows, edit clocks)
  }

  for leftover in @leftovers {
    leftover.read_all(packing, text, @line_size, count, edit rows, edit clocks, on_cut)
  }

  count
}

inline fn Leftover.read_all(
  self,
  packing: Packing,
  text: [u8],
  line_size: Size,
  count: Size,
  edit rows: [u8],
  edit clocks: [u8],
  on_cut: fn(Int, Int),
) {
  claim every field, slot in packing.slots {
    field == @field or is_slot_kept(rows, old rows, packing.row_size, slot, count)
  }

  slot = packing.slots[@field]
  for at in 0..count {
    (number, is_cut_to_width) = @read(text[at * line_size..])
    if is_cut_to_width { on_cut(at, @field) }
    if @field == packing.cycles { clocks.store_le64(8 * at, number) }
    for place, edit byte in rows[at * packing.row_size + slot.offset..][..slot.size] {
      byte = u8.wrap(number >> (8 * place))
    }
  }
}

// Also returns whether the number was cut to its width.
inline fn Leftover.read(self, line: [u8]) -> (u64, Bool) {
  spec token = @token.of(line)
  spec reading = Reading { value: :number(result.0), is_cut_to_width: result.1 }
  claim if @spelling is :other { values.read_number(token, @notation, @width) == reading }
  claim if @spelling is :bits { values.read_bits(token, @width) == reading }
  claim if @spelling is :short_decimal and every byte in token { byte is '0'..='9' } {
    reading.is_of(values.number_of(token, :decimal), false, @width)
  }

  if @spelling is :short_decimal {
    var number: u64 = 0
    digits = @token.of(line)
    for at, digit in digits {
      invariant if every byte in digits { byte is '0'..='9' } {
        number == values.number_of(digits[..at], :decimal)
      }

      number = 10 * number + u64(digit - '0')
    }

    kept = values.low_bits(number, @width)
    proof values.low_bits_are_remainder(number, @width)
    return (kept, kept != number)
  }

  found = if @spelling is :bits {
    values.read_bits(@token.of(line), @width)
  } else {
    values.read_number(@token.of(line), @notation, @width)
  }

  some(Reading { value: :number(number), is_cut_to_width, .. }) =
    found else panic("a line that fits has digits where the first line did")
  (number, is_cut_to_width)
}

// Widens the classes of the token's bytes, which begin pinned, as far as it can still read them.
fn Draft.add_field(
  edit self,
  packing: Packing,
  field: Size,
  token: Span,
  source: Source,
  is_cut_to_width: Bool,
  edit classes: [Class],
) {
  proved require field < packing.fields.size and not is_fixed(@form, field)
  proved require every leftover in @leftovers { leftover.field < field }
  proved require are_blank(@slot_terms(packing, field)) and are_pinned(classes, @text_of(token))
  claim @line == old @line
    and @form.fixed == old @form.fixed
    and @only_adds(old self, packing, field)
  claim @has_field(packing, field, token, source.notation, classes)

  notation = source.notation
  slot = packing.slots[field]
  edit terms = @terms[clock_terms + 2 * slot.offset..][..2 * slot.size]
  text = token.of(@line)
  width =
    packing.fields[field].width else return add_word(text, token.from, edit terms, edit classes)

  is_negative = notation is not :letters and text.starts_with("-")
  places =
    digit_places(text, text.size - values.without_prefix(text[Int(is_negative)..], notation).size)
  is_clock = field == packing.cycles
  if not is_clock and not is_negative and notation is :hex {
    return add_hex(text, token.from, places, width, is_cut_to_width, edit terms, edit classes)
  }

  for at in places { classes[at] = class_of_digit(text[at], notation) }
  if is_clock and not is_negative and notation is :hex | :decimal and places.size <= clock_terms {
    @form.has_decimal_clock = notation is :decimal
    for rank, at in places {
      @terms[rank] = digit_term(text[at], token.from + at, rank, notation, 15)
    }
  } else {
    spelling: Spelling = if source.place is :bits(_, _) {
      :bits
    } else if notation is :decimal and places.size == text.size and text.size < 20 {
      :short_decimal
    } else {
      :other
    }

    @leftovers.push(Leftover { field, token, notation, width, spelling })
  }
}

// The positions of the digits from `start` on, lowest first.
fn digit_places(text: [u8], start: Size) -> List<Int> {
  require start <= text.size
  claim result == places_of(text, start, text.size)

  var places = List<Int>()
  for at in reverse start..text.size {
    if text[at] is not ':' | '_' { places.push(at) }
  }

  places
}

// `from` is where the line has the token, here and in `add_hex`.
fn add_word(text: [u8], from: Size, edit terms: [Term?], edit classes: [Class]) {
  proved require are_blank(terms) and are_pinned(classes, text)
  claim terms.size == old terms.size and is_word(text, from, terms, classes, text.size)

  for at, byte in text {
    if byte.is_letter() { classes[at] = shapes.letters }
    if byte.is_digit() { classes[at] = shapes.digits }
    terms[2 * at] = Term { source: from + at, weight: 1, value: byte.upper_ascii() }
  }
}

fn add_hex(
  text: [u8],
  from: Size,
  places: [Int],
  width: Width,
  is_cut_to_width: Bool,
  edit terms: [Term?],
  edit classes: [Class],
) {
  require places.size > 0
  spec start = values.lead_size(text, :hex)
  proved require are_blank(terms)
    and are_pinned(classes, text)
    and places == places_of(text, start, text.size)
  claim terms.size == old terms.size and is_hex(text, from, width, terms, classes, places.size)

  for rank, at in places {
    invariant is_hex(text, from, width, terms, classes, rank)

    max_digit = max_digit_for(width - 4 * rank)
    term = digit_term(text[at], from + at, rank, :hex, max_digit)
    if max_digit > 0 { terms[rank] = term }

    // A digit that overflows the width for the first time has to be noticed.
    if max_digit == 15 or (max_digit == 0 and is_cut_to_width) {
      classes[at] = shapes.hex_digits
    } else if text[at] <= '0' + max_digit {
      classes[at] = Class { low: '0', count: max_digit + 1 }
    }
  }
}

// The largest hex digit that fits in this many bits.
table max_digit_for(bits: Int) -> u8 {
  ..=0 => 0
  1    => 1
  2    => 3
  3    => 7
  else => 15
}

fn digit_term(byte: u8, source: Size, rank: Int, notation: Notation, mask: u8) -> Term {
  claim values.worth(byte, :hex) >= 0 and result.value == u8.wrap(values.worth(byte, :hex)) & mask
  claim result.source == source and result.weight == if rank % 2 == 0 { 1 } else { notation.radix }

  digit = byte.to_digit(16) else panic("the line has been read")
  Term { source, weight: if rank % 2 == 0 { 1 } else { notation.radix }, value: u8(digit) & mask }
}

fn class_of_digit(byte: u8, notation: Notation) -> Class {
  match notation {
    :hex => shapes.hex_digits
    :decimal => shapes.digits
    :binary => Class { low: '0', count: 2 }
    :letters if byte.is_space() => Class.only(byte)
    :letters => Class { low: if byte.is_digit() { '0' } else { '-' }, count: 2, letters: 26 }
  }
}

// The passes that make one part of a row. The first part's also check every byte of the line.
fn passes_for(part: Size, line: [u8], classes: [Class], terms: [Term?]) -> List<Pass> {
  require classes.size == line.size
  claim (result.first()?.offset else 0) == 0 or part > 0
  claim part > 0 or every other: List<u8> { checks_classes(result, classes, other, line.size) }
  claim every other: List<u8> {
    adds_terms(result, part, line, classes, terms, other, line.size)
  }

  var passes = List<Pass>()
  for number in 0..line.size.ceil_div(window) {
    invariant part > 0 or (passes.size == number and (passes.first()?.offset else 0) == 0)
    invariant part > 0
      or every other: List<u8> { checks_classes(passes, classes, other, number * window) }

    pass = Pass.of(number * window, part, line, classes, terms)
    is_needed = part == 0 or pass.weights.any(weight => weight != 0)
    prove every other: List<u8> {
      adds_terms(
        if is_needed { passes + [pass] } else { passes },
        part,
        line,
        classes,
        terms,
        other,
        (number + 1) * window,
      )
    } by {
      pass_adds_its_terms(passes, pass, is_needed, part, line, classes, terms, other)
    }

    if is_needed { passes.push(pass) }
  }

  passes
}

fn Pass.of(offset: Size, part: Size, line: [u8], classes: [Class], terms: [Term?]) -> Pass {
  require classes.size == line.size
  claim result.offset == offset and result.has_classes(classes)
  claim every place in 0..part_size { result.has_terms(place, part, line, classes, terms) }

  var pass = Pass { offset }
  for k in 0..min(window, line.size - offset) {
    Class { low, count, letters } = classes[offset + k]
    (pass.lows[k], pass.counts[k], pass.letters[k]) = (low, count, letters)
  }

  for place in 0..part_size + if part == 0 { clock_terms / 2 } else { 0 } {
    invariant every done in 0..min(place, part_size) {
      pass.has_terms(done, part, line, classes, terms)
    }

    first = if place < part_size {
      clock_terms + 2 * (part * part_size + place)
    } else {
      2 * (place - part_size)
    }

    low = pick_for(terms.get(first) else none, offset, line, classes)
    high = pick_for(terms.get(first + 1) else none, offset, line, classes)
    (pass.picks[2 * place], pass.weights[2 * place]) = (low.position, low.weight)
    (pass.picks[2 * place + 1], pass.weights[2 * place + 1]) = (high.position, high.weight)
    pass.bias[place] = low.bias +% high.bias
  }

  pass
}

// What a term asks of the pass over one window, which is nothing if its byte is in another.
data Pick { position: u8 = 0, weight: i8 = 0, bias: u8 = 0 }

fn pick_for(wanted: Term?, offset: Size, line: [u8], classes: [Class]) -> Pick {
  require classes.size == line.size
  claim result.is_for(wanted, offset, line, classes)

  Term { source, weight, value } = wanted else return Pick {}
  if not offset <= source < min(offset + window, line.size) { return Pick {} }

  // The bias makes up the difference between a byte's value in its class and what it stands for.
  in_class = value_in_class(line[source], classes[source].low, classes[source].count)
  Pick { position: u8(source - offset), weight: i8(weight), bias: weight *% (value -% in_class) }
}

inline fn value_in_class(byte: u8, low: u8, count: u8) -> u8 {
  if byte -% low < count { byte -% low } else { letter_number(byte) +% 10 }
}

// Also returns a bit for each byte that isn't in its class.
inline fn Pass.apply(self, text: [u8]) -> ([u8; 32], u64) {
  require text.size == window
  claim if result.1 == 0 {
    every k in 0..window { @class_at(k).has(text[k]) }
  }

  claim every k in 0..32 { result.0[k] == @sum_for(text, 0, k) % 256 }

  var in_class = [u8(0); window]
  var picked = [u8(0); window]
  var sums = [i16(0); 32]
  var output = [u8(0); 32]
  for k in 0..window { in_class[k] = value_in_class(text[k], @lows[k], @counts[k]) }
  misfits = masks.bitmask_x64(k => {
    (text[k] -% @lows[k] >= @counts[k]) & (letter_number(text[k]) >= @letters[k])
  })

  for k in 0..window { picked[k] = in_class[Int(@picks[k] & 63)] }
  for k in 0..32 {
    // The clamp never applies. With it, the sum is a single instruction.
    sum = Int(picked[2 * k]) * Int(@weights[2 * k])
      + Int(picked[2 * k + 1]) * Int(@weights[2 * k + 1])
    sums[k] = i16(sum.clamp(-32_768, 32_767))
  }

  for k in 0..32 { output[k] = u8.wrap(sums[k]) +% @bias[k] }
  (output, misfits)
}

simd fn read_short_lines(
  first: Pass,
  line_size: Size,
  text: [u8],
  max_lines: Size,
  row_size: Size,
  edit rows: [u8],
  edit clocks: [u8],
) -> Size {
  require max_lines <= max_lines_at_once, line_size <= window, row_size <= part_size
  require max_lines * line_size + window <= text.size
  require max_lines * row_size + part_size <= rows.size, 8 * max_lines + 8 <= clocks.size
  proved require first.offset == 0
  claim have_been_read([[first]], text, line_size, rows, row_size, result)

  simd512.enable()
  pass = copy first
  for count in 0..max_lines {
    invariant have_been_read([[first]], text, line_size, rows, row_size, count)

    (output, misfits) = pass.apply(text[count * line_size..][..window])
    if misfits != 0 { return count }
    proof window_is_read(
      pass,
      rest_of(text, count * line_size),
      text[count * line_size..][..window],
    )
    spec earlier = rows
    edit row = rows[count * row_size..][..part_size]
    edit clock = clocks[8 * count..][..16]
    for k in 0..part_size { row[k] = output[k] }
    for k in 0..16 { clock[k] = output[part_size + k] }
    proof earlier_rows_are_kept([[first]], text, line_size, rows, earlier, row_size, count)
    prove every k in 0..row_size { byte_at(rows, count * row_size + k) == output[k] }
  }

  max_lines
}

simd fn read_long_lines(
  parts: [List<Pass>],
  line_size: Size,
  text: [u8],
  max_lines: Size,
  row_size: Size,
  edit rows: [u8],
  edit clocks: [u8],
) -> Size {
  proved require parts.size > 0 and row_size <= part_size * parts.size
  claim have_been_read(parts, text, line_size, rows, row_size, result)

  simd512.enable()
  for count in 0..max_lines {
    at = count * line_size
    spec line = rest_of(text, at)
    for part, passes in parts {
      invariant part == 0 or every pass in parts[0] { pass.fits(line) }
      invariant every target in 0..part * part_size {
        byte_at(rows, count * row_size + target) == row_byte(parts, line, target)
      }

      var total = [u8(0); 32]
      for done, pass in passes {
        invariant every earlier in passes[..done] { earlier.fits(line) }
        invariant every k in 0..32 { total[k] == total_for(passes[..done], line, k) % 256 }

        (output, misfits) = pass.apply(text[at + pass.offset..][..window])
        if misfits != 0 { return count }
        proof window_is_read(pass, line, text[at + pass.offset..][..window])
        for k in 0..32 { total[k] = total[k] +% output[k] }
      }

      edit row = rows[count * row_size + part * part_size..][..part_size]
      for k in 0..part_size { row[k] = total[k] }
      if part == 0 { clocks.store_le64(8 * count, total.load_le64(part_size)) }
    }
  }

  max_lines
}

// Turns a clock with two decimal digits in each byte into its number.
pub fn decimal_clock(pairs: u64) -> u64 {
  var number: u64 = 0
  for pair in pairs.be_bytes() { number = 100 * number + u64(pair) }
  number
}

// The same for 8 clocks at once.
pub inline fn decimal_clocks(pairs: [u8]) -> [u64; 8] {
  require pairs.size == 64

  var fours = [i16(0); 32], eights = [i32(0); 16], numbers = [u64(0); 8]
  for k in 0..32 {
    fours[k] = i16(Int(pairs[2 * k]) + 100 * Int(pairs[2 * k + 1]))
  }

  for k in 0..16 {
    eights[k] = i32(fours[2 * k]) + 10_000 * i32(fours[2 * k + 1])
  }

  for k in 0..8 {
    numbers[k] = u64(u32.wrap(eights[2 * k])) + 100_000_000 * u64(u32.wrap(eights[2 * k + 1]))
  }

  numbers
}
