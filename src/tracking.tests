import sim
import system { FakeDisk }
import ./fields { Both }
import ./maps { State }
import ./helpers { brief, compare_logs, plain_map, trace_of }
import ./timed

with Fs, Disk, FileInfo, FileControl = FakeDisk.new()

fn map_of(declaration: Str, rules: Str) -> Text {
  fields = ["pc 16 address", "op text kind", "v {declaration}", "cyc 8 cycles"]
  plain_map(fields.map(field => field[..]), rules)
}

// The timed bits of `v` in each line, as far as the lowest 8, and where they were written.
fn timed_in(declaration: Str, rules: Str, log: Str) -> List<(u64, Int)?> {
  map = maps.parse(map_of(declaration, rules))
  var trace = trace_of(map, :emulator, log, max_handler: 100), found = List<(u64, Int)?>()
  while trace.peek(found.size) is some(step) {
    bits = timed.bits_in(map.machine.fields, step.value, 2) & 0xff
    origin = timed.origins(map.machine.fields, 2, at => Both.same(step.values[at])).emulator
    found.push(if bits == 0 { none } else { (bits, origin) })
  }

  found
}

fn shown(declaration: Str, rules: Str, log: Str) -> Text {
  timed_in(declaration, "timed v when op LDA\n{rules}", log)
    .map(line => if line is some((bits, origin)) { "{bits.hex(2)}@{origin}" } else { "-" })
    .join(" ")
}

test "what a marked step writes is timed until another step changes it" {
  log = "1 NOP 5, 2 LDA 5, 3 NOP 5, 4 LDA 5, 5 NOP 5, 6 NOP 4, 7 NOP 5"
  declaration = each("8", "text", "text flags")
  expect shown(declaration, "", log) == "- - ff@2 ff@2 ff@4 - -"
  expect shown(declaration, "state after", log) == "- ff@2 ff@2 ff@4 ff@4 - -"
}

test "in numeric flags, only the bits that change stop being timed" {
  log = "1 LDA 80, 2 SEC 81, 3 CLC 80, 4 ORA 00, 5 PLP 00"
  expect shown("8 flags", "state after\nwrites v PLP", log) == "ff@1 fe@1 fe@1 7e@1 -"
}

test "a change in omitted bits alone only ends their own being timed" {
  log = "1 LDA 05, 2 ORA 15, 3 NOP 15, 4 ORA 17"
  expect shown("8", "state after\nomit v 30", log) == "ff@1 ef@1 ef@1 -"
  expect shown("8", "state after\nomit v 30\nwrites v ORA", log) == "ff@1 - - -"
  expect shown("8", "state after\nomit v 30", "1 LDA 05, 2 NOP ?, 3 ORA 15") == "ff@1 ff@1 ef@1"
}

test "a step that's declared to write a value ends its being timed, unless it's marked" {
  expect shown("8", "state after\nwrites v LDA AND", "1 LDA 5, 2 NOP 5, 3 AND 5") == "ff@1 ff@1 -"
}

test "nothing becomes timed where the field is unknown" {
  expect shown("8", "state after", "1 NOP 5, 2 LDA ?, 3 NOP 5, 4 NOP 6") == "- - - -"
  expect shown("8", "", "1 LDA 5, 2 NOP ?, 3 NOP 6") == "- - -"
  expect shown("8", "state after", "1 LDA 5, 2 NOP ?, 3 NOP 5, 4 NOP ?, 5 NOP 6")
    == "ff@1 ff@1 ff@1 ff@1 -"
}

const interrupts = "interrupt F0\nreturn op RTI"

test "a value that a handler leaves alone or puts back is still timed" {
  log = "1 LDA 0, 2 NOP 5, F0 NOP 5, F1 NOP 1, F2 RTI 5, 3 NOP 5"
  expect shown("8", interrupts, log) == "- ff@1 ff@1 - - ff@1"
  expect shown("8", "state after\n{interrupts}", "1 LDA 5, F0 NOP 1, F1 RTI 5, 2 NOP 5")
    == "ff@1 - ff@1 ff@1"
  expect shown("8", interrupts, log.replace("3 NOP 5", "3 NOP 1")) == "- ff@1 ff@1 - - -"
}

test "so it is if the interrupt came straight after the marked step" {
  expect shown("8", interrupts, "1 LDA 0, F0 NOP 5, F1 RTI 1, 2 NOP 5") == "- ff@1 - ff@1"

  // The handler goes back to what the marked step replaced.
  expect shown("8", interrupts, "1 LDA 0, 2 LDA 4, F0 NOP 5, F1 RTI 4, 3 NOP 4")
    == "- ff@1 ff@2 - -"
}

test "a value that's put back was written before the handler, whatever that read" {
  expect shown("8", interrupts, "1 LDA 0, F0 LDA 5, F1 RTI 6, 2 NOP 5") == "- ff@1 ff@2 ff@1"
  expect shown("8", interrupts, "1 LDA 0, F0 LDA 5, F1 RTI 6, 2 NOP 6") == "- ff@1 ff@2 ff@2"
}

test "a handler needn't put back a value's omitted bits" {
  log = "1 LDA 0, F0 LDA 5, F1 RTI 15, 2 NOP 15"
  expect shown("8", "omit v 30\n{interrupts}", log) == "- ff@1 ff@2 ff@1"
  expect shown(
    "8",
    "omit v 30\n{interrupts}",
    log.replace("F0 LDA 5, F1 RTI 15", "F0 NOP 5, F1 RTI 1"),
  ) == "- ff@1 - ef@1"
}

test "flags are put back bit by bit, and entering the handler may change them" {
  expect shown("8 flags", interrupts, "1 LDA 0, F0 NOP 84, F1 RTI 06, 2 NOP 81")
    == "- ff@1 7d@1 fa@1"
  log = "1 LDA 0, 2 NOP 80, F0 RTI 04, F0 RTI 04, 3 NOP 80"
  expect shown("8 flags", interrupts, log) == "- ff@1 7b@1 7b@1 ff@1"
  expect shown("text flags", interrupts, log) == "- ff@1 - - ff@1"
}

test "a handler may put back a value that the line after it lacks" {
  log = "1 LDA 0, F0 NOP 5, F1 NOP 1, F2 RTI ?, 2 NOP ?, 3 NOP"
  expect shown("8", interrupts, "{log} 5").ends_with(" ff@1")
  expect shown("8", interrupts, "{log} 1").ends_with(" -")
}

test "each of several handlers puts back what it began with" {
  log = "1 LDA 5, F0 LDA 6, F0 NOP 1, F2 RTI 6, F1 NOP 2, F2 RTI 5, F0 NOP 3, F2 RTI 5"
  expect shown("8", "state after\n{interrupts}", log) == "ff@1 ff@2 - ff@2 - ff@1 - ff@1"
}

test "a handler that's over the limit puts nothing back" {
  (steps, last) = each((98, " ff@1"), (99, " -"))
  log = "1 LDA 0, F0 NOP 5, {"F1 NOP 1, ".repeat(steps)}F2 RTI 1, 2 NOP 5"
  expect shown("8", interrupts, log).ends_with(last)
}

table Holder | declaration: Str {
  number     | "8"
  flags      | "8 flags"
  word       | "text"
}

data Line { number: Int, pc: Int, op: Text, value: Int?, cycles: Int }

fn Line.is_marked(self) -> Bool {
  @pc == 3 or @op == "LDA" or @op == "A_LONG_LOAD" or @cycles == 9
}

// Works out one bit of one line by README.md's rule for what's timed, looking back from it.
fn is_timed(lines: [Line], at: Int, bit: Int, holder: Holder, state: State) -> Bool {
  var shown: Int? = none
  for line in reverse 0..=at {
    author = lines.get(line - Int(state is :before)) else return false
    if lines[line].value is some(value) {
      part = if holder is :flags { (value >> bit) & 1 } else { value }
      if (shown else part) != part { return false }
      if author.is_marked() { return true }
      shown = part
    }

    if author.op == "AND" and not author.is_marked() { return false }
  }

  false
}

fn any_lines(count: Int) -> List<Line> {
  var number = 0, value = 0
  List.filled_by(count, _ => {
    number += 1 + Int(Sim.below(40) == 0)
    if Sim.below(5) == 0 { value = Sim.below(4) }
    op = ["LDA", "LDA", "AND", "A_LONG_LOAD", "A_LONG_KIND"].get(Sim.below(40)) else "NOP"
    known: Int? = if Sim.below(20) == 0 { none } else { value }
    Line { number, pc: Sim.below(30), op, value: known, cycles: Sim.below(50) }
  })
}

fn log_of(lines: [Line], holder: Holder) -> Text {
  var text = List<Text>.filled(lines[lines.size - 1].number, "")
  spellings = ["0", "1", "2", if holder is :word { "A_LONG_VALUE" } else { "3" }]
  for line in lines {
    value = if line.value is some(known) { spellings[known] } else { "?" }
    text[line.number - 1] = "{line.pc} {line.op} {value} {line.cycles}"
  }

  text.join(", ")
}

fn drawn_rules(state: State) -> Text {
  marks = "timed v when pc 3\ntimed v when op LDA A_LONG_LOAD\ntimed v when cyc 9"
  "state {state.name}\nwrites v AND\n{marks}"
}

test "each line has the timed bits that looking back from it gives" (
  holder: Holder,
  state: State,
  size: u8,
) {
  lines = any_lines(1 + Int(size))
  found = timed_in(holder.declaration, drawn_rules(state), log_of(lines, holder))
  expect found.size == lines.size
  for at, line in found {
    for bit in 0..3 {
      expect (((line?.0 else 0) >> bit) & 1 == 1) == is_timed(lines, at, bit, holder, state)
    }

    if line is some((_, origin)) {
      expect origin == lines[..at + Int(state is :after)].last_where(it => it.is_marked())?.number
    }
  }
}

test "a difference is passed over just where looking back finds it timed in both logs" (
  holder: Holder,
  state: State,
  size: u8,
) {
  // No address comes twice, so nothing can be folded. Most differences begin at a marked step.
  var emulator = any_lines(1 + Int(size) / 4)
  for at, edit line in emulator { line.pc = at }
  var reference = copy emulator, offset = 0
  for at, edit line in reference {
    author = emulator.get(at - Int(state is :before))
    if author?.is_marked() == true or Sim.below(30) == 0 { offset = Sim.below(4) }
    if Sim.below(4) == 0 and line.value != emulator.get(at - 1)?.value { offset = 0 }
    line.value = line.value.map(value => value ^ offset)
  }

  var passed = 0, expected: Text = "agreed"
  for at, line in emulator {
    (some(own), some(other)) = (line.value, reference[at].value) else continue
    is_passed = [0, 1].all(bit => {
      ((own ^ other) >> bit) & 1 == 0
        or (is_timed(emulator, at, bit, holder, state)
          and is_timed(reference, at, bit, holder, state))
    })

    if not is_passed {
      expected = "fields [2] at {line.number}/{line.number}"
      break
    }

    passed += Int(own != other)
  }

  map = map_of(holder.declaration, drawn_rules(state))
  outcome = compare_logs(map, log_of(emulator, holder), log_of(reference, holder))
  expect brief(outcome) == expected and (outcome.seen.timed.get(2)?.steps else 0) == passed
}
