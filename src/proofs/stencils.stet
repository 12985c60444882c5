// What the vector code works out, one byte at a time.
part of stencils

spec fn byte_at(bytes: [u8], at: Int) -> u8 { bytes.get(at) else 0 }

spec fn rest_of(text: [u8], at: Int) -> [u8] { text[min(max(at, 0), text.size)..] }

spec fn Pass.class_at(self, k: Int) -> Class {
  require 0 <= k < window

  Class { low: @lows[k], count: @counts[k], letters: @letters[k] }
}

spec fn Pass.fits(self, line: [u8]) -> Bool {
  every k in 0..window { @class_at(k).has(byte_at(line, @offset + k)) }
}

spec fn Pass.product_for(self, text: [u8], start: Int, pick: Int) -> Int {
  if not 0 <= pick < window { return 0 }
  k = Int(@picks[pick] & 63)
  value_in_class(byte_at(text, start + k), @lows[k], @counts[k]) * @weights[pick]
}

spec fn Pass.products_for(self, text: [u8], start: Int, place: Int) -> Int {
  sum = @product_for(text, start, 2 * place) + @product_for(text, start, 2 * place + 1)
  min(max(sum, -32_768), 32_767)
}

// It's made positive, so that its remainder is the byte that it wraps to.
spec fn Pass.sum_for(self, text: [u8], start: Int, place: Int) -> Int {
  opaque

  claim result >= 0

  32_768 + @products_for(text, start, place) + (@bias.get(place) else 0)
}

spec fn total_for(passes: [Pass], line: [u8], place: Int) -> Int {
  claim result >= 0

  last = passes.last() else return 0
  total_for(passes[..passes.size - 1], line, place) + last.sum_for(line, last.offset, place)
}

spec fn row_byte(parts: [List<Pass>], line: [u8], target: Int) -> Int {
  passes = parts.get(target / part_size) else return 0
  total_for(passes, line, target % part_size) % 256
}

spec fn have_been_read(
  parts: [List<Pass>],
  text: [u8],
  line_size: Int,
  rows: [u8],
  row_size: Int,
  count: Int,
) -> Bool {
  parts.size > 0 and every at in 0..count {
    line = rest_of(text, at * line_size)
    (every pass in parts[0] { pass.fits(line) }) and every target in 0..row_size {
      byte_at(rows, at * row_size + target) == row_byte(parts, line, target)
    }
  }
}

spec fn is_slot_kept(rows: [u8], earlier: [u8], row_size: Int, slot: Slot, count: Int) -> Bool {
  every at in 0..count {
    every target in slot.offset..slot.offset + slot.size {
      byte_at(rows, at * row_size + target) == byte_at(earlier, at * row_size + target)
    }
  }
}

proof fn window_is_read(pass: Pass, line: [u8], text: [u8]) {
  require pass.offset + window <= line.size, text == line[pass.offset..pass.offset + window]
  claim every k in 0..32 {
    pass.sum_for(text, 0, k) == pass.sum_for(line, pass.offset, k)
  }

  claim every k in 0..window { text[k] == byte_at(line, pass.offset + k) }
}

proof fn earlier_rows_are_kept(
  parts: [List<Pass>],
  text: [u8],
  line_size: Int,
  rows: [u8],
  earlier: [u8],
  row_size: Size,
  count: Int,
) {
  require have_been_read(parts, text, line_size, earlier, row_size, count)
  require every at in 0..count * row_size { byte_at(rows, at) == byte_at(earlier, at) }
  claim have_been_read(parts, text, line_size, rows, row_size, count)
}

// What a term adds to its byte of the output for the `other` line, if its source is before `end`.
spec fn share_of(wanted: Term?, line: [u8], classes: [Class], other: [u8], end: Int) -> Int {
  claim result >= 0

  term = wanted else return 0
  if term.source >= min(end, min(line.size, classes.size)) { return 0 }
  Class { low, count, .. } = classes[term.source]
  change = value_in_class(byte_at(other, term.source), low, count)
    -% value_in_class(line[term.source], low, count)
  term.weight * (term.value +% change)
}

spec fn term_at(terms: [Term?], at: Int) -> Term? { terms.get(at) else none }

// The byte at `target` in the other line's row.
spec fn terms_byte(
  terms: [Term?],
  line: [u8],
  classes: [Class],
  other: [u8],
  target: Int,
  end: Int,
) -> Int {
  (
    share_of(term_at(terms, clock_terms + 2 * target), line, classes, other, end)
      + share_of(term_at(terms, clock_terms + 2 * target + 1), line, classes, other, end)
  ) % 256
}

spec fn adds_terms(
  passes: [Pass],
  part: Int,
  line: [u8],
  classes: [Class],
  terms: [Term?],
  other: [u8],
  end: Int,
) -> Bool {
  every place in 0..part_size {
    total_for(passes, other, place) % 256
      == terms_byte(terms, line, classes, other, part * part_size + place, end)
  }
}

spec fn checks_classes(passes: [Pass], classes: [Class], other: [u8], end: Int) -> Bool {
  if every pass in passes { pass.fits(other) } {
    every at in 0..min(end, classes.size) { classes[at].has(byte_at(other, at)) }
  } else {
    true
  }
}

spec fn Pass.has_classes(self, classes: [Class]) -> Bool {
  every at in @offset..min(@offset + window, classes.size) {
    @class_at(at - @offset) == classes[at]
  }
}

spec fn Pick.is_for(self, wanted: Term?, offset: Int, line: [u8], classes: [Class]) -> Bool {
  is_pick(@position, @weight, wanted, offset, line.size)
    and @bias == bias_for(wanted, offset, line, classes)
}

spec fn is_pick(position: u8, weight: i8, wanted: Term?, offset: Int, size: Int) -> Bool {
  if wanted is some(term) and offset <= term.source < min(offset + window, size) {
    position == term.source - offset and weight == term.weight
  } else {
    weight == 0
  }
}

spec fn bias_for(wanted: Term?, offset: Int, line: [u8], classes: [Class]) -> u8 {
  term = wanted else return 0
  if not offset <= term.source < min(offset + window, min(line.size, classes.size)) { return 0 }
  Class { low, count, .. } = classes[term.source]
  term.weight *% (term.value -% value_in_class(line[term.source], low, count))
}

spec fn Pass.has_terms(
  self,
  place: Int,
  part: Int,
  line: [u8],
  classes: [Class],
  terms: [Term?],
) -> Bool {
  first = clock_terms + 2 * (part * part_size + place)
  (low, high) = (term_at(terms, first), term_at(terms, first + 1))
  0 <= place < part_size
    and is_pick(@picks[2 * place], @weights[2 * place], low, @offset, line.size)
    and is_pick(@picks[2 * place + 1], @weights[2 * place + 1], high, @offset, line.size)
    and @bias[place]
      == bias_for(low, @offset, line, classes) +% bias_for(high, @offset, line, classes)
}

proof fn pick_adds_its_share(
  pass: Pass,
  pick: Int,
  wanted: Term?,
  line: [u8],
  classes: [Class],
  other: [u8],
) {
  require 0 <= pick < window, classes.size == line.size, pass.has_classes(classes)
  require is_pick(pass.picks[pick], pass.weights[pick], wanted, pass.offset, line.size)

  spec product = pass.product_for(other, pass.offset, pick)
  claim 0 <= product <= 16 * 255
  claim (
    share_of(wanted, line, classes, other, pass.offset) + product
      + bias_for(wanted, pass.offset, line, classes)
  ) % 256 == share_of(wanted, line, classes, other, pass.offset + window) % 256
}

proof fn pass_adds_its_terms(
  passes: [Pass],
  pass: Pass,
  is_needed: Bool,
  part: Int,
  line: [u8],
  classes: [Class],
  terms: [Term?],
  other: [u8],
) {
  require classes.size == line.size, pass.has_classes(classes)
  require every place in 0..part_size { pass.has_terms(place, part, line, classes, terms) }
  require adds_terms(passes, part, line, classes, terms, other, pass.offset)
  require is_needed or every pick in 0..window { pass.weights[pick] == 0 }

  spec after = if is_needed { passes + [pass] } else { passes }
  claim adds_terms(after, part, line, classes, terms, other, pass.offset + window)

  prove every place in 0..part_size {
    total_for(after, other, place) % 256
      == terms_byte(terms, line, classes, other, part * part_size + place, pass.offset + window)
  } by {
    first = clock_terms + 2 * (part * part_size + place)
    prove pass.has_terms(place, part, line, classes, terms)
    pick_adds_its_share(pass, 2 * place, term_at(terms, first), line, classes, other)
    pick_adds_its_share(pass, 2 * place + 1, term_at(terms, first + 1), line, classes, other)
  }
}
