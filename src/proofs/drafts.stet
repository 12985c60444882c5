// Why the terms and classes that a draft gives a field add up to its value, in any line that fits.
part of stencils

spec fn is_fixed(form: Form, field: Int) -> Bool {
  any fixed in form.fixed { fixed.field == field }
}

spec fn are_for(
  leftovers: [Leftover],
  packing: Packing,
  field: Int,
  span: Span,
  notation: Notation,
) -> Bool {
  every leftover in leftovers {
    if leftover.field == field {
      leftover.token == span
        and leftover.notation == notation
        and packing.fields.get(field)?.width == leftover.width
    }
  }
}

spec fn are_blank(terms: [Term?]) -> Bool {
  every term in terms { term is none }
}

spec fn pinned(byte: u8) -> Class { Class { low: byte, count: 1 } }

spec fn are_pinned(classes: [Class], text: [u8]) -> Bool {
  classes.size == text.size and every at in 0..text.size { classes[at] == pinned(text[at]) }
}

spec fn Draft.text_of(self, span: Span) -> [u8] {
  if span.from <= span.to <= @line.size { @line[span.from..span.to] } else { [] }
}

spec fn Draft.slot_terms(self, packing: Packing, field: Int) -> [Term?] {
  slot = packing.slots.get(field) else return []
  (from, to) = (clock_terms + 2 * slot.offset, clock_terms + 2 * (slot.offset + slot.size))
  if to <= @terms.size { @terms[from..to] } else { [] }
}

spec fn Draft.is_blank_from(self, packing: Packing, first: Int) -> Bool {
  @terms.size == clock_terms + 2 * packing.row_size
    and (every fixed in @form.fixed { fixed.field < first })
    and (every leftover in @leftovers { leftover.field < first })
    and every field in first..packing.fields.size { are_blank(@slot_terms(packing, field)) }
}

// It's the earlier draft, with only this field added.
spec fn Draft.only_adds(self, earlier: Draft, packing: Packing, field: Int) -> Bool {
  @line == earlier.line
    and @terms.size == earlier.terms.size
    and (every other in 0..packing.fields.size {
      other == field
        or (@slot_terms(packing, other) == earlier.slot_terms(packing, other)
          and is_fixed(@form, other) == is_fixed(earlier.form, other))
    })
    and (@leftovers == earlier.leftovers
      or (@leftovers.last() is some(last)
        and last.field == field
        and @leftovers == earlier.leftovers + [last]))
}

spec fn Draft.has_field(
  self,
  packing: Packing,
  field: Int,
  span: Span,
  notation: Notation,
  classes: [Class],
) -> Bool {
  if not (0 <= field < packing.fields.size and span.from <= span.to <= @line.size) { return false }
  (text, terms) = (@text_of(span), @slot_terms(packing, field))
  if is_fixed(@form, field) { return are_pinned(classes, text) }
  if any leftover in @leftovers { leftover.field == field } {
    return are_for(@leftovers, packing, field, span, notation)
  }

  width =
    packing.fields[field].width else return is_word(text, span.from, terms, classes, text.size)
  field == packing.cycles
    or (notation is :hex
      and not values.is_negative(text, :hex)
      and places_of(text, values.lead_size(text, :hex), text.size).size > 0
      and is_hex(
        text,
        span.from,
        width,
        terms,
        classes,
        places_of(text, values.lead_size(text, :hex), text.size).size,
      ))
}

spec fn word_class(byte: u8) -> Class {
  match byte {
    'a'..='z' | 'A'..='Z' => shapes.letters
    '0'..='9' => shapes.digits
    else => pinned(byte)
  }
}

// The first `count` bytes of a word have their terms and classes, and the rest have none yet.
spec fn is_word(text: [u8], from: Size, terms: [Term?], classes: [Class], count: Int) -> Bool {
  classes.size == text.size
    and 0 <= count <= text.size
    and 2 * count <= terms.size + 1
    and (every at in 0..text.size {
      classes[at] == if at < count { word_class(text[at]) } else { pinned(text[at]) }
    })
    and every at in 0..terms.size {
      if at % 2 == 0 and at / 2 < count {
        terms[at] is some(term)
          and term.source == from + at / 2
          and term.weight == 1
          and term.value == text[at / 2].upper_ascii()
      } else {
        terms[at] is none
      }
    }
}

// The positions of the digits in `start..end`, lowest first.
spec fn places_of(text: [u8], start: Int, end: Int) -> [Int] {
  decreases end
  claim every at in result {
    max(start, 0) <= at < end and byte_at(text, at) is not ':' | '_'
  }

  claim every later in 0..result.size {
    every rank in 0..later { result[later] < result[rank] }
  }

  claim every at in max(start, 0)..end { byte_at(text, at) is ':' | '_' or result.has(at) }

  if end <= max(start, 0) { return [] }
  higher = places_of(text, start, end - 1)
  if byte_at(text, end - 1) is ':' | '_' { higher } else { [end - 1] + higher }
}

// A class of hex digits, which are all up to `max_digit` if it has more than one.
spec fn is_digit_class(class: Class, byte: u8, max_digit: u8) -> Bool {
  class == pinned(byte)
    or (class == shapes.hex_digits and max_digit is 0 | 15)
    or (class.low == '0'
      and class.count == max_digit + 1
      and max_digit < 8
      and class.letters == 0
      and byte <= '0' + max_digit)
}

spec fn mask_at(rank: Int, width: Width) -> u8 {
  bits = width - 4 * rank
  if bits <= 0 {
    0
  } else if bits == 1 {
    1
  } else if bits == 2 {
    3
  } else if bits == 3 {
    7
  } else {
    15
  }
}

// The lowest `count` digits of a number have their terms and classes, and the rest have none yet.
spec fn is_hex(
  text: [u8],
  from: Size,
  width: Width,
  terms: [Term?],
  classes: [Class],
  count: Int,
) -> Bool {
  places = places_of(text, values.lead_size(text, :hex), text.size)
  classes.size == text.size
    and 0 <= count <= places.size
    and (every at in 0..text.size { classes[at] == pinned(text[at]) or places[..count].has(at) })
    and (every rank in 0..count {
      values.worth(text[places[rank]], :hex) >= 0
        and is_digit_class(classes[places[rank]], text[places[rank]], mask_at(rank, width))
    })
    and every rank in 0..terms.size {
      if rank < count and 4 * rank < width {
        terms[rank] is some(term)
          and term.source == from + places[rank]
          and term.weight == (if rank % 2 == 0 { 1 } else { 16 })
          and term.value == u8.wrap(values.worth(text[places[rank]], :hex)) & mask_at(rank, width)
      } else {
        terms[rank] is none
      }
    }
}

spec fn Draft.has_fields(
  self,
  layout: Layout,
  packing: Packing,
  sites: [Site?],
  tokens: [Token?],
) -> Bool {
  every field in 0..tokens.size {
    if sites.get(field) is some(some(site)) and layout.sources.get(field) is some(some(source)) {
      tokens[field] is some(token)
        and token.site == site
        and @has_field(packing, field, site.token, source.notation, token.classes)
    }
  }
}

proof fn fields_are_read(
  stencil: Stencil,
  draft: Draft,
  layout: Layout,
  packing: Packing,
  sites: [Site?],
  tokens: [Token?],
  classes: [Class],
  other: [u8],
) {
  require draft.has_fields(layout, packing, sites, tokens), tokens.size == packing.fields.size
  require every found in tokens {
    if found is some(token) { token.is_kept_in(draft.line, classes) }
  }

  require stencil.is_cut_from(draft, packing, classes, other)
  claim stencil.reads_all(layout, packing, sites, draft.line, other)

  if other.size < draft.line.size or not stencil.fits(other) { return }
  prove every field in 0..tokens.size {
    if sites.get(field) is some(some(site)) and layout.sources.get(field) is some(some(source)) {
      stencil.reads(packing, field, site.token, source.notation, draft.line, other)
    }
  } by {
    if tokens[field] is some(token)
        and layout.sources.get(field) is some(some(source))
        and sites.get(field) is some(some(_)) {
      field_is_read(stencil, draft, packing, field, token, source.notation, classes, other)
    }
  }
}

spec fn Stencil.is_cut_from(
  self,
  draft: Draft,
  packing: Packing,
  classes: [Class],
  other: [u8],
) -> Bool {
  @form == draft.form
    and @leftovers == draft.leftovers
    and draft.terms.size == clock_terms + 2 * packing.row_size
    and classes.size == draft.line.size
    and packing.row_size <= part_size * @parts.size
    and checks_classes(@parts[0], classes, other, classes.size)
    and every part in 0..@parts.size {
      adds_terms(@parts[part], part, draft.line, classes, draft.terms, other, classes.size)
    }
}

proof fn field_is_read(
  stencil: Stencil,
  draft: Draft,
  packing: Packing,
  field: Int,
  token: Token,
  notation: Notation,
  classes: [Class],
  other: [u8],
) {
  require draft.has_field(packing, field, token.site.token, notation, token.classes)
  require stencil.is_cut_from(draft, packing, classes, other), token.is_kept_in(draft.line, classes)
  require other.size >= classes.size, stencil.fits(other)
  claim stencil.reads(packing, field, token.site.token, notation, draft.line, other)

  (span, slot, line) = (token.site.token, packing.slots[field], draft.line)
  (text, seen, terms) =
    (draft.text_of(span), other[span.from..span.to], draft.slot_terms(packing, field))
  if stencil.is_leftover(field) and not is_fixed(draft.form, field) { return }
  if field == packing.cycles
      and packing.fields[field].width is not none
      and not is_fixed(draft.form, field) {
    return
  }

  prove every at in 0..text.size {
    is_alike(seen[at], text[at], token.classes[at], classes[span.from + at])
  }

  if is_fixed(draft.form, field) {
    prove seen == text
    return
  }

  prove every place in 0..slot.size {
    stencil.byte_for(other, slot.offset + place)
      == (
        share_of(terms[2 * place], line, classes, other, line.size)
          + share_of(terms[2 * place + 1], line, classes, other, line.size)
      ) % 256
  } by {
    target = slot.offset + place
    prove adds_terms(
      stencil.parts[target / part_size],
      target / part_size,
      line,
      classes,
      draft.terms,
      other,
      line.size,
    )
    prove stencil.byte_for(other, target)
      == terms_byte(draft.terms, line, classes, other, target, line.size)
  }

  if packing.fields[field].width is some(width) {
    hex_is_read(line, other, span, width, terms, token.classes, classes)
  } else {
    prove every place in 0..slot.size {
      share_of(terms[2 * place], line, classes, other, line.size)
          == byte_at(seen, place).upper_ascii()
        and terms[2 * place + 1] is none
    } by {
      if place < text.size {
        letter_is_read(seen[place], text[place], token.classes[place], classes[span.from + place])
      }
    }
  }
}

// The byte is in its class, which is either the one that was wanted or has only the first line's.
spec fn is_alike(byte: u8, first: u8, wanted: Class, class: Class) -> Bool {
  class.has(byte) and (class == wanted or class == pinned(first))
}

proof fn letter_is_read(byte: u8, first: u8, wanted: Class, class: Class) {
  require is_alike(byte, first, wanted, class), wanted == word_class(first)
  claim first.upper_ascii() +% (
    value_in_class(byte, class.low, class.count) -% value_in_class(first, class.low, class.count)
  ) == byte.upper_ascii()
}

proof fn digit_is_read(byte: u8, first: u8, wanted: Class, class: Class, mask: u8) {
  require is_alike(byte, first, wanted, class),
    is_digit_class(wanted, first, mask),
    values.worth(first, :hex) >= 0
  require mask is 0 | 1 | 3 | 7 | 15
  claim values.worth(byte, :hex) >= 0
  claim mask == 0
    or (u8.wrap(values.worth(first, :hex)) & mask) +% (
      value_in_class(byte, class.low, class.count) -% value_in_class(first, class.low, class.count)
    ) == u8.wrap(values.worth(byte, :hex)) & mask
}

// The digit of this rank, or 0 if there aren't that many.
spec fn digit_at(text: [u8], places: [Int], rank: Int) -> Int {
  claim 0 <= result < 16

  at = places.get(rank) else return 0
  max(values.worth(byte_at(text, at), :hex), 0)
}

proof fn number_has_digit(text: [u8], start: Int, end: Int, rank: Int) {
  require 0 <= start <= end <= text.size, 0 <= rank
  claim values.number_of(text[start..end], :hex) / 16.power(rank) % 16
    == digit_at(text, places_of(text, start, end), rank)
  decreases end

  if end == start { return }
  number = values.number_of(text[start..end], :hex)
  if text[end - 1] is ':' | '_' {
    number_has_digit(text, start, end - 1, rank)
  } else if rank > 0 {
    number_has_digit(text, start, end - 1, rank - 1)
    prove number / (16 * 16.power(rank - 1)) == number / 16 / 16.power(rank - 1)
  }
}

proof fn byte_has_two_digits(number: Int, width: Width, place: Int, low: u8, high: u8) {
  require number >= 0, 0 <= place < 8
  require low == number / 16.power(2 * place) % 16, high == number / 16.power(2 * place + 1) % 16
  claim ((number % (1 << width)) >> (8 * place)) % 256
    == (low & mask_at(2 * place, width)) + 16 * (high & mask_at(2 * place + 1, width))

  word = u64.wrap(number % (1 << 64))
  values.wrapping_keeps_remainder(number, width)
  values.low_bits_are_remainder(word, width)
  word_has_digit(number, word, 2 * place)
  word_has_digit(number, word, 2 * place + 1)
  cut_word_has_digits(word, width, place)
}

proof fn word_has_digit(number: Int, word: u64, rank: Int) {
  require number >= 0, word == number % (1 << 64), 0 <= rank < 16
  claim number / 16.power(rank) % 16 == (word >> (4 * rank)) & 15

  prove 16.power(rank) == 1 << (4 * rank) by { cases rank }
  prove number / (1 << (4 * rank)) % 16 == (word >> (4 * rank)) & 15
}

proof fn cut_word_has_digits(word: u64, width: Width, place: Int) {
  require 0 <= place < 8
  claim (values.low_bits(word, width) >> (8 * place)) % 256
    == (u8.wrap((word >> (8 * place)) & 15) & mask_at(2 * place, width))
      + 16 * (u8.wrap((word >> (8 * place + 4)) & 15) & mask_at(2 * place + 1, width)) by bits
}

proof fn same_separators_same_places(text: [u8], other: [u8], start: Int, end: Int) {
  require every at in 0..end {
    (byte_at(text, at) is ':' | '_') == (byte_at(other, at) is ':' | '_')
  }

  claim places_of(text, start, end) == places_of(other, start, end)
}

proof fn hex_is_read(
  line: [u8],
  other: [u8],
  span: Span,
  width: Width,
  terms: [Term?],
  wanted: [Class],
  classes: [Class],
) {
  require span.from < span.to <= line.size,
    line.size <= other.size,
    classes.size == line.size,
    terms.size <= 16

  spec text = line[span.from..span.to]
  spec seen = other[span.from..span.to]
  spec start = values.lead_size(text, :hex)
  spec places = places_of(text, start, text.size)

  require not values.is_negative(text, :hex),
    is_hex(text, span.from, width, terms, wanted, places.size)
  require every at in 0..text.size {
    is_alike(seen[at], text[at], wanted[at], classes[span.from + at])
  }

  claim values.lead_size(seen, :hex) == start and not values.is_negative(seen, :hex)
  claim places.size == 0 or values.is_numeral(seen[start..], :hex)
  claim every place in 0..terms.size / 2 {
    (
      share_of(terms[2 * place], line, classes, other, line.size)
        + share_of(terms[2 * place + 1], line, classes, other, line.size)
    ) % 256 == ((values.number_of(seen[start..], :hex) % (1 << width)) >> (8 * place)) % 256
  }

  prove every rank in 0..places.size { values.worth(seen[places[rank]], :hex) >= 0 } by {
    at = places[rank]
    digit_is_read(seen[at], text[at], wanted[at], classes[span.from + at], mask_at(rank, width))
  }

  prove every at in 0..text.size {
    if places.has(at) {
      values.worth(seen[at], :hex) >= 0 and values.worth(text[at], :hex) >= 0
    } else {
      seen[at] == text[at]
    }
  }

  same_separators_same_places(text, seen, start, text.size)
  prove every rank in 0..terms.size {
    share_of(terms[rank], line, classes, other, line.size)
      == (if rank % 2 == 0 { 1 } else { 16 })
        * (u8.wrap(digit_at(seen, places, rank)) & mask_at(rank, width))
  } by {
    if rank < places.size {
      at = places[rank]
      digit_is_read(seen[at], text[at], wanted[at], classes[span.from + at], mask_at(rank, width))
    }
  }

  number = values.number_of(seen[start..], :hex)
  prove every place in 0..terms.size / 2 {
    (
      share_of(terms[2 * place], line, classes, other, line.size)
        + share_of(terms[2 * place + 1], line, classes, other, line.size)
    ) % 256 == ((number % (1 << width)) >> (8 * place)) % 256
  } by {
    number_has_digit(seen, start, seen.size, 2 * place)
    number_has_digit(seen, start, seen.size, 2 * place + 1)
    byte_has_two_digits(
      number,
      width,
      place,
      u8.wrap(digit_at(seen, places, 2 * place)),
      u8.wrap(digit_at(seen, places, 2 * place + 1)),
    )
  }
}
