// Works out from one line which other lines have their tokens in just the same places.
//
// Each byte gets a class, and a line of the same size whose bytes are all in their classes has that
// shape. A byte whose class has only itself is "pinned". Pinning more bytes is always safe, and
// only means that fewer lines have the shape.
import ./layouts { Layout, Place, Site, Span, is_word_byte }

// `count` bytes from `low` on, wrapping around, and the first few letters in either case.
pub data Class { low: u8, count: u8, letters: u8 = 0 }

pub const digits = Class { low: '0', count: 10 }
pub const hex_digits = Class { low: '0', count: 10, letters: 6 }
pub const letters = Class { low: 0, count: 0, letters: 26 }
pub const anything = Class { low: 'b', count: 255, letters: 26 }
const letters_and_digits = Class { low: '0', count: 10, letters: 26 }

// For text that isn't read, such as an operand. These leave out the `:` and `=` of labels.
const printable = Class { low: ' ', count: 26, letters: 26 }
const visible = Class { low: '!', count: 25, letters: 26 }

// A field's place in the line, and what each byte of its token may be. Those classes have no blank,
// quote or colon, unless they're pinned.
pub data Token { site: Site, classes: List<Class> }

// `is_free` says that no field depends on the byte yet.
type Draft { line: [u8], classes: List<Class>, is_free: List<Bool> }
  claim @classes.size == @line.size and @is_free.size == @line.size

  // Once a field depends on a byte, its class can only be pinned.
  claim every method {
    @line == old @line
      and every at in 0..@line.size { (old @is_free)[at] or @is_settled(at, (old @classes)[at]) }
  }

// A field depends on the byte, which either has this class or is pinned.
spec fn Draft.is_settled(self, at: Int, class: Class) -> Bool {
  @is_free.get(at) == false and is_kept(@line, @classes, at, class)
}

spec fn is_kept(line: [u8], classes: [Class], at: Int, class: Class) -> Bool {
  0 <= at < min(line.size, classes.size)
    and (classes[at] == class or classes[at] == Class { low: line[at], count: 1 })
}

// Each of the token's bytes either has the class that it wants or is pinned.
pub spec fn Token.is_kept_in(self, line: [u8], classes: [Class]) -> Bool {
  every offset in 0..@classes.size {
    is_kept(line, classes, @site.token.from + offset, @classes[offset])
  }
}

spec fn Draft.has_settled(self, tokens: [Token?]) -> Bool {
  every found in tokens {
    if found is some(token) {
      every offset in 0..token.classes.size {
        @is_settled(token.site.token.from + offset, token.classes[offset])
      }
    }
  }
}

pub fn Class.only(byte: u8) -> Class { Class { low: byte, count: 1 } }

pub inline fn letter_number(byte: u8) -> u8 { (byte | 0x20) -% 'a' }

pub fn Class.has(self, byte: u8) -> Bool { byte -% @low < @count or letter_number(byte) < @letters }

// `line` is a step with its line ending, and `tokens` has one for each field that's found in it.
pub fn classes_of(layout: Layout, line: [u8], tokens: [Token?]) -> List<Class> {
  claim result.size == line.size
  claim every found in tokens {
    if found is some(token) { token.is_kept_in(line, result) }
  }

  classes = line.map(byte => if printable.has(byte) { printable } else { Class.only(byte) })
  var draft = Draft { line, classes, is_free: List.filled(line.size, true) }
  for done, token in tokens {
    invariant draft.line == line and draft.has_settled(tokens[..done])

    Token { site, classes: wanted } = token else continue
    draft.pin(site.frame.from, site.token.from)
    for offset, class in wanted {
      invariant draft.line == line and draft.has_settled(tokens[..done])
      invariant every earlier in 0..offset {
        draft.is_settled(site.token.from + earlier, wanted[earlier])
      }

      draft.claim_byte(site.token.from + offset, class)
    }

    draft.pin(site.token.to, site.frame.to)
  }

  for field, source in layout.sources {
    draft.keep_place(layout, source?.place else continue, tokens[field]?.site)
  }

  // The line mustn't turn into a blank or an ignored one.
  indent = line.size - line.trim_start().size
  draft.keep_delimiters(' ', indent + 1)
  for prefix in layout.ignored_prefixes {
    invariant draft.line == line and draft.has_settled(tokens)

    if draft.may_have(prefix, indent) { draft.pin(indent, indent + prefix.size) }
  }

  draft.classes
}

fn Draft.pin(edit self, from: Int, to: Int) {
  for at in max(from, 0)..min(to, @line.size) {
    @classes[at] = Class.only(@line[at])
    @is_free[at] = false
  }
}

// Two fields may share a byte, and read it in different ways.
fn Draft.claim_byte(edit self, at: Int, class: Class) {
  claim @is_settled(at, class)

  if not @is_free[at] and @classes[at] != class { return @pin(at, at + 1) }
  @classes[at] = class
  @is_free[at] = false
}

fn Draft.keep_place(edit self, layout: Layout, place: Place, site: Site?) {
  match place {
    :column(_) => @keep_columns(layout, site.map(found => found.frame.to + 1) else @line.size)
    :after(label) => {
      if site is some(Site { frame, token }) {
        @pin(frame.from - 1, frame.from)
        @pin(frame.to, frame.to + 1)
        padding = Span { from: frame.from + label.size, to: token.from }
        layout.each_rival(label, copy @line, padding, (rival, at) => @settle_label(rival, at))
        @keep_whole(layout, token)
      }

      for at in 0..(site?.frame.from else @line.size) { @settle_label(label, at) }
    }
    :heading(_) | :chars(_, _) | :bits(_, _) => {}
  }
}

fn Draft.keep_columns(edit self, layout: Layout, end: Int) {
  @keep_delimiters(layout.separator else ' ', end)
  if layout.separator is not none { @keep_quotes(end) }
}

// No punctuation cuts the value short in other lines of the shape, unless it does in this line.
// Only the first such line is reported.
fn Draft.keep_whole(edit self, layout: Layout, token: Span) {
  rest = layouts.after_punctuation(@line, token) else return
  if layout.cuts_at_punctuation(@line, token) { return }
  if layouts.is_loose_word(@line, rest) { return @keep_unquoted(layout, token.to) }

  for at in rest.from..min(rest.to + 1, @line.size) {
    if not letters_and_digits.has(@line[at]) {
      @pin(at, at + 1)
    } else if @is_free[at] {
      @classes[at] = letters_and_digits
    }
  }
}

// The separator here still parts two columns. It would take a quote on each side to change that, so
// if the line has none, they're only kept out of the side where that narrows fewer bytes.
fn Draft.keep_unquoted(edit self, layout: Layout, at: Size) {
  if @line.has('"') { return @keep_columns(layout, at + 1) }
  before = @classes[..at].count(class => class.has('"'))
  after = @classes[at..].count(class => class.has('"'))
  if before <= after {
    @keep_delimiters('"', at)
  } else {
    @keep_delimiters('"', @line.size, start: at)
  }
}

// From `start` up to `end`, the delimiter can be neither added nor taken away. A space stands for
// any blank, since the others are always pinned.
fn Draft.keep_delimiters(edit self, delimiter: u8, end: Int, start: Size = 0) {
  for at in start..min(end, @line.size) {
    if not @classes[at].has(delimiter) { continue }
    narrower = [visible, letters_and_digits].first_where(class => {
      @is_free[at]
        and class.has(@line[at])
        and not class.has(delimiter)
        and @classes[at].low <= class.low
    })

    if narrower is some(class) { @classes[at] = class } else { @pin(at, at + 1) }
  }
}

// A quote before `end` may be closed anywhere in the line. The blanks before it matter too, and
// they stay as they are because no class without a quote has both a blank and something else.
fn Draft.keep_quotes(edit self, end: Int) {
  @keep_delimiters('"', if @line.first_items(end).has('"') { @line.size } else { end })
}

// Sees to it that other lines of the shape have the label here just if this one does.
fn Draft.settle_label(edit self, label: [u8], start: Int) {
  if not @may_have_label(label, start) { return }

  // It's often enough that words stay words, since a label doesn't count inside one.
  for at in max(start - 1, 0)..min(start + label.size + 1, @line.size) {
    if not @is_free[at] { continue }
    if letters_and_digits.has(@line[at]) {
      @classes[at] = letters_and_digits
    } else {
      @pin(at, at + 1)
    }
  }

  // Failing that, one byte that isn't the label's will do, and a free one is the least loss.
  for is_free in [true, false] {
    for offset, byte in label {
      at = start + offset
      if @may_have_label(label, start) and @is_free[at] == is_free and @line[at] != byte {
        @pin(at, at + 1)
      }
    }
  }

  // What's beside a label only matters if it could make a word with it.
  if @may_have_label(label, start) {
    (first, last) = (label[0], label[label.size - 1])
    @pin(start - Int(is_word_byte(first)), start + label.size + Int(is_word_byte(last)))
  }
}

fn Draft.may_have_label(self, label: [u8], start: Int) -> Bool {
  @may_have(label, start)
    and not (is_word_byte(label[0]) and @is_always_word_byte(start - 1))
    and not (is_word_byte(label[label.size - 1]) and @is_always_word_byte(start + label.size))
}

fn Draft.may_have(self, text: [u8], start: Int) -> Bool {
  if start + text.size > @line.size { return false }
  for offset, byte in text {
    if not @classes[start + offset].has(byte) { return false }
  }

  true
}

fn Draft.is_always_word_byte(self, at: Int) -> Bool {
  class = @classes.get(at) else return false
  for offset in 0..class.count {
    if not is_word_byte(class.low + offset) { return false }
  }

  true
}
