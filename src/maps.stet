// The map file, which declares the fields and says where each log has them.
import ./fields { Both, Field, Role, Side, Step, TimedAt }
import ./layouts { Layout, Place, Source }
import ./signs { Signs }
import ./values { Notation, Value, Width }

// Whether a line shows the values from before its step or after it.
pub type State = before | after

// What the steps mean, whichever log they come from.
pub data Machine {
  fields: List<Field>,
  address: Size,  // This and the next three are positions in `fields`.
  kind: Size?,
  stack: Size?,
  cycles: Size?,
  state: State,
  entries: Signs,       // Of the first step of an interrupt's handler.
  returns: Signs,       // Of its last.
  writes: List<Signs>,  // For each of the map's fields, of the steps that are declared to write it.
  marks: List<Signs>,   // Likewise, of the steps that are marked as writing a timed value to it.
}

pub data TraceMap { machine: Machine, layouts: Both<Layout> }

// There's no line if the mistake is in the map as a whole.
pub data BadMap { line: Int?, message: Text }

type Mistake { message: Text }

// A map that's partly read. `section` is the log that the latest `log` line named.
type Draft {
  fields: List<Field> = [],
  state: State = :before,
  entries: Signs = Signs.new(),
  returns: Signs = Signs.new(),
  writes: List<Signs> = [],
  marks: List<Signs> = [],
  marked_by: List<Size> = [],  // The fields that `timed` lines go by, in the order of those lines.
  layouts: Both<Layout>,
  section: Side? = none,
}

// The fields that the logs may have. The tracked ones come after them.
pub fn Machine.declared(self) -> [Field] {
  @fields[..@fields.count(field => field.role.family is not :tracked)]
}

// Each field that can be timed has a place for those bits.
pub fn Machine.tracks_timed_fields(self) -> Bool {
  @fields.all(field => field.timed_at is not some(at) or @fields.get(at.bits)?.role == :timed_bits)
}

pub fn Machine.timed_fields(self) -> List<Size> {
  claim every at, field in @fields { field.timed_at is none or result.has(at) }

  var found = List<Size>()
  for at, field in @fields {
    if field.timed_at is not none { found.push(at) }
  }

  found
}

pub fn Machine.address_of(self, step: Step) -> u64 {
  :number(address) = step.values[@address] else panic("a line with no address isn't a step")
  address
}

pub inline fn Machine.is_entry(self, step: Step) -> Bool { @entries.are_on(step) }

pub inline fn Machine.is_return(self, step: Step) -> Bool { @returns.are_on(step) }

pub inline fn Machine.is_declared(self, step: Step, field: Int) -> Bool {
  @writes[field].are_on(step)
}

pub inline fn Machine.is_marked(self, step: Step, field: Int) -> Bool { @marks[field].are_on(step) }

pub fn parse(text: Str) -> TraceMap {
  var draft = Draft { layouts: Both.same(Layout { sources: [] }) }
  for index, line in text.trim_prefix("\u{feff}").lines() {
    words = line.words().list()
    if words.is_empty() or words[0].starts_with("#") { continue }
    draft.read_line(words) catch e { fail BadMap { line: index + 1, message: e.message } }
  }

  draft.finish() catch e { fail BadMap { line: none, message: e.message } }
}

fn Draft.read_line(edit self, words: [Str]) {
  if words is ["log", name] {
    @section = Side.from_name(name)
      else fail Mistake { message: "expected `log emulator` or `log reference`" }
  } else if @section is some(side) {
    read_layout_line(edit @layouts.of(side), @fields, words)
  } else {
    @read_machine_line(words)
  }
}

fn Draft.read_machine_line(edit self, words: [Str]) {
  if words.any(word => word.starts_with("#")) {
    fail Mistake { message: "a comment needs a line of its own" }
  }

  match words {
    ["field", name, width] => @declare(name, width, "value")
    ["field", name, width, role] => @declare(name, width, role)
    ["state", "before"] => @state = :before
    ["state", "after"] => @state = :after
    ["writes", name, _, ..] => @declare_writes(name, words[2..])
    ["interrupt", _, ..] => add_signs(edit @entries, @fields, @field_with(:address), words[1..])
    ["return", name, _, ..] =>
      add_signs(edit @returns, @fields, position_of(@fields, name), words[2..])
    ["timed", name, "when", other, _, ..] => @declare_marks(name, other, words[4..])
    ["omit", name, bits] => @omit(name, bits)
    else => fail Mistake {
      message: "expected `field NAME WIDTH [ROLE]`, `state before|after`, `writes FIELD KIND...`, "
        + "`interrupt ADDRESS...`, `return FIELD VALUE...`, `timed FIELD when OTHER VALUE...`, "
        + "`omit FIELD BITS` or `log emulator|reference`",
    }
  }
}

fn Draft.declare_writes(edit self, name: Str, kinds: [Str]) {
  written = position_of(@fields, name)
  if not @fields[written].role.is_state {
    fail Mistake { message: "{name} isn't a value that steps write" }
  }

  add_signs(edit @writes[written], @fields, @field_with(:kind), kinds)
}

fn Draft.declare_marks(edit self, name: Str, other_name: Str, words: [Str]) {
  field = position_of(@fields, name)
  if @fields[field].role is not :value | :flags {
    fail Mistake { message: "only a `value` or `flags` field can be timed, and {name} isn't one" }
  }

  other = position_of(@fields, other_name)
  add_signs(edit @marks[field], @fields, other, words)
  @marked_by.push(other)
}

fn add_signs(edit signs: Signs, fields: [Field], field: Size, words: [Str]) {
  for word in words { signs.add(fields, field, parse_value(fields[field], word)) }
}

fn Draft.omit(edit self, name: Str, word: Str) {
  at = position_of(@fields, name)
  edit field = @fields[at]
  (:value | :flags, some(width)) = (field.role, field.width) else fail Mistake {
    message: "only a numeric `value` or `flags` field can have bits omitted, and {name} isn't one",
  }

  :number(bits) = parse_value(field, word) else panic("a field with a width holds a number")
  if bits == 0 { fail Mistake { message: "{word} has no bits to omit" } }
  if values.low_bits(~(field.omitted | bits), width) == 0 {
    fail Mistake { message: "that leaves {name} with no bit to compare" }
  }

  field.omitted |= bits
}

fn Draft.field_with(self, role: Role) -> Size {
  @fields.find_where(field => field.role == role)
    else fail Mistake { message: "declare a field with the role `{role.name}` first" }
}

// The map writes a field's numbers in hex.
fn parse_value(field: Field, word: Str) -> Value {
  reading = match field.width {
    some(width) => values.read_number(word, :hex, width)
    none => values.read_word(word).map(value => values.Reading { value })
  }

  if reading is some(read) and read.value.is_known() and not read.is_cut_to_width {
    return read.value
  }

  fail Mistake { message: "{field.name} can't be {word}" }
}

fn Draft.declare(edit self, name: Str, width_word: Str, role_word: Str) {
  if @fields.any(field => field.name == name) {
    fail Mistake { message: "{name} is declared twice" }
  }

  roles = Role.all.filter(role => role.family is not :tracked)
  role = roles.first_where(role => role.name == role_word) else fail Mistake {
    message: "the role must be one of {roles.map(role => role.name).join(", ")}",
  }

  if role.is_unique and @fields.any(field => field.role == role) {
    fail Mistake { message: "only one field can be the {role.name}" }
  }

  width = parse_width(width_word)
  if width is none and not role.may_be_text {
    fail Mistake { message: "the {role.name} field must be a number" }
  }

  @fields.push(Field { name, width, role })
  @writes.push(Signs.new())
  @marks.push(Signs.new())
  for side in Side.all { @layouts.of(side).sources.push(none) }
}

fn parse_width(word: Str) -> Width? {
  if word == "text" { return none }
  if word.parse_digits(10) is some(number) and Width.of(number) is some(width) { return width }
  fail Mistake { message: "the width must be from 1 to 64 bits, or `text`" }
}

fn position_of(fields: [Field], name: Str) -> Int {
  fields.find_where(field => field.name == name)
    else fail Mistake { message: "no field is called {name}" }
}

fn read_layout_line(edit layout: Layout, fields: [Field], words: [Str]) {
  match words {
    [name, "=", how, argument, ..] => {
      at = position_of(fields, name)
      if layout.sources[at] is not none { fail Mistake { message: "{name} is mapped twice" } }
      layout.sources[at] = parse_source(fields[at], parse_place(how, argument), words[4..])
    }
    ["separator", "tab"] => layout.separator = '\t'
    ["separator", word] if word.size == 1 => layout.separator = word[0]
    ["skip", count] => layout.skipped_lines = parse_count(count)
    ["ignore", _, ..] => layout.ignored_prefixes.push(words[1..].join(" "))
    else => fail Mistake {
      message: "expected `NAME = PLACE`, `separator CHARACTER`, `skip COUNT`, `ignore PREFIX` or `log`",
    }
  }
}

fn parse_source(field: Field, take place: Place, options: [Str]) -> Source {
  var source = Source {
    place,
    notation: if field.role.family is :timing { :decimal } else { :hex },
  }

  for option in options {
    if option == "per-step" {
      if field.role is not :cycles { fail Mistake { message: "only the cycles can be per-step" } }
      source.is_per_step = true
      continue
    }

    source.notation = Notation.from_name(option) else fail Mistake {
      message: "expected hex, decimal, binary, letters or per-step, and not {option}",
    }
  }

  if source.place is :chars(from, to) and source.notation is :letters and field.width == to - from {
    source.place = :bits(from, to)
  }

  source
}

fn parse_place(how: Str, argument: Str) -> Place {
  match how {
    "column" => :column(parse_position(argument))
    "heading" => :heading(argument)
    "after" => :after(argument)
    "chars" => {
      (first, last) = argument.cut('-')
      from = parse_position(first)
      to = parse_position(last else first) + 1
      if to <= from {
        fail Mistake { message: "the range {argument} runs backward" }
      }

      :chars(from, to)
    }
    else => fail Mistake {
      message: "expected `column N`, `heading NAME`, `after LABEL` or `chars N-M`",
    }
  }
}

fn parse_count(word: Str) -> Size {
  if word.parse_digits(10) is some(number) and Size.of(number) is some(count) { return count }
  fail Mistake { message: "{word} isn't a count" }
}

// The map counts from 1, and the result counts from 0.
fn parse_position(word: Str) -> Size {
  Size.of(parse_count(word) - 1) else fail Mistake { message: "positions begin at 1" }
}

fn Draft.finish(self) -> TraceMap {
  address = @fields.find_where(field => field.role is :address)
    else fail Mistake { message: "no field has the role `address`" }
  @require_in_both_logs(address)
  for (field, _) in @returns.list() { @require_in_both_logs(field) }
  for field in @marked_by { @require_in_both_logs(field) }
  if @entries.is_empty() != @returns.is_empty() {
    fail Mistake { message: "`interrupt` and `return` are needed together" }
  }

  kind = @fields.find_where(field => field.role is :kind)
  machine = Machine {
    fields: @all_fields(),
    address,
    kind,
    stack: @fields.find_where(field => field.role is :stack),
    cycles: @fields.find_where(field => field.role is :cycles),
    state: @state,
    entries: @entries,
    returns: @returns,
    writes: @writes,
    marks: @marks,
  }

  TraceMap { machine, layouts: @layouts }
}

// The map's fields, and then two tracked ones for each that steps are marked for.
fn Draft.all_fields(self) -> List<Field> {
  var fields = @fields
  for at, field in @fields {
    if @marks[at].is_empty() { continue }
    bits = append(edit fields, Field { name: field.name, width: 64, role: :timed_bits })
    origin = append(edit fields, Field { name: field.name, width: 64, role: :timed_origin })
    fields[at].timed_at = TimedAt { bits, origin }
  }

  fields
}

// Returns its position.
fn append(edit fields: List<Field>, take field: Field) -> Size {
  fields.push(field)
  fields.size - 1
}

fn Draft.require_in_both_logs(self, at: Int) {
  for side in Side.all {
    if @layouts.of(side).sources[at] is none {
      fail Mistake { message: "`log {side.name}` must say where {@fields[at].name} is" }
    }
  }
}
