import sim
import system { FakeDisk }
import ./fields { Side }
import ./helpers { compare_logs, plain_map }
import ./maps { State }
import ./packing { Packing }

with Fs, Disk, FileInfo, FileControl = FakeDisk.new()

// The lines that last wrote the first field that differs.
fn blamed(rules: Str, emulator: Str, reference: Str) -> Text {
  map = plain_map(["pc 16 address", "op text kind", "a 8"], rules)
  :diverged(divergence) = compare_logs(map, emulator, reference).finding else return "no divergence"
  Side.all
    .map(side => match divergence.suspects[0].writes.of(side) {
      none => "none"
      some(Write { by, uncertain_since: some(line), .. }) => "{line} to {by.line}"
      some(write) => "{write.by.line}"
    })
    .join("/")
}

test "the writer depends on whether a line shows the state before or after its step" {
  (emulator, reference) = ("1 LDA 0, 2 ADC 5, 3 STA 8", "1 LDA 0, 2 ADC 5, 3 STA 9")
  expect blamed(each("", "state before"), emulator, reference) == "2/2"
  expect blamed("state after", emulator, reference) == "3/3"
}

test "a write that leaves the value as it was only shows if the map declares it" {
  (emulator, reference) =
    ("1 LDA 0, 2 NOP 5, 3 ADC 5, 4 STA 5", "1 LDA 0, 2 NOP 5, 3 ADC 5, 4 STA 6")
  expect blamed("", emulator, reference) == "1/3"
  expect blamed("writes a lda adc", emulator, reference) == "3/3"
}

test "a marked step writes its field, even if it doesn't change it" {
  (emulator, reference) =
    ("1 LDA 0, 2 NOP 5, 3 LDA 5, 4 ADC 5, 5 STA 5", "1 LDA 0, 2 NOP 5, 3 LDA 5, 4 ADC 5, 5 STA 6")
  expect blamed("timed a when pc 3", emulator, reference) == "3/4"
}

test "a step that changes only omitted bits isn't the writer, unless it's declared or marked" {
  (emulator, reference) =
    ("1 LDA 0, 2 ORA 5, 3 NOP 85, 4 STA 85", "1 LDA 0, 2 ORA 5, 3 NOP 5, 4 STA 6")
  expect blamed("omit a 80", emulator, reference) == "1/3"
  expect blamed("omit a 80\n{each("writes a ORA", "timed a when pc 2")}", emulator, reference)
    == "2/3"
  expect blamed("omit a 80", "1 ORA 0, 2 NOP 80", "1 ORA 0, 2 NOP 1") == "none/1"
}

test "the step before wrote an address" {
  expect blamed(each("", "state after"), "1 CMP 0, 2 BEQ 0, 3 NOP 0", "1 CMP 0, 2 BEQ 0, 9 NOP 0")
    == "2/2"
}

test "a value that differs from the start has no writer" {
  expect blamed("", "1 NOP 0", "1 NOP 1") == "none/none"
}

test "lines that lack the field make its writer uncertain" {
  expect blamed("", "1 A 0, 2 B, 3 C, 4 D 7", "1 A 0, 2 B 0, 3 C 6, 4 D 6") == "1 to 3/2"
}

const interrupts = "interrupt F0\nreturn op RTI"

test "a handler that saves and restores a value isn't its writer" {
  emulator = "1 ADC 0, F0 PHA 8, F1 LDA 8, F2 PLA 1, F3 RTI 8, 2 STA 8"
  expect blamed(interrupts, emulator, "1 ADC 0, 2 STA 9") == "1/1"

  after = "0 NOP 0, 1 LDA 5, F0 PHA 5, F1 LDA 1, F2 PLA 5, F3 RTI 5, 2 ADC 5"
  expect blamed("state after\n{interrupts}", after, "0 NOP 0, 1 LDA 5, 2 ADC 6") == "2/3"
}

test "a return isn't the writer of the flags that entering its handler changed" {
  map = plain_map(["pc 16 address", "op text kind", "p 8 flags"], interrupts)
  log = "1 SEC 0, 2 NOP 1, F0 NOP 5, F1 RTI 5, 3 CLC 1, 4 NOP"
  finding = compare_logs(map, "{log} 1", "{log} 0").finding
  expect finding is :diverged(found) and found.suspects[0].writes.emulator?.by.line == 1
}

test "a return that's declared to write a value isn't its writer if it only restores it" {
  emulator = "1 ADC 0, 2 NOP 8, F0 LDA 8, F1 RTI 1, 3 STA 8, 4 NOP 8"
  reference = "1 ADC 0, 2 NOP 8, F0 LDA 8, F1 RTI 1, 3 STA 8, 4 NOP 9"
  expect blamed("writes a RTI\n{interrupts}", emulator, reference) == "1/5"
}

type Kept = value | flags | stack
type Bit = Int where 0 <= it <= 1

// A step loads the value if it has one.
type Loads = List<Bit?> where 1 <= it.size <= 8

test "a handler that puts a value back doesn't change which step last wrote it" (
  loads: Loads,
  position: u8,
  role: Kept,
  state: State,
  is_declared: Bool,
) {
  var lines: List<Text> = ["0 NOP 0"], values: List<Int> = [0]
  for at, load in loads {
    values.push(load else values[at])
    op = if load is none { "NOP" } else { "LOAD" }
    lines.push("{at + 1} {op} {values[at + Int(state is :after)]}")
  }

  // Entering a handler changes the flags and the stack, which hides what the step before did.
  at = Int(position) % values.size
  entered = values[at] + if role is :value { 0 } else { 4 }
  if state is :before and entered != values[at] and at > 0 and values[at] != values[at - 1] {
    return
  }

  last = values[values.size - 1]
  plain = "{lines.join(", ")}, 20 NOP {last}, 21 NOP"
  lines.insert(
    at + 1,
    "F0 LOAD {entered}, F1 NOP 7, F2 RTI {if state is :before { 7 } else { values[at] }}",
  )
  interrupted = "{lines.join(", ")}, 20 NOP {last}, 21 NOP"

  rules = "state {state.name}\n{interrupts}\n{if is_declared { "writes v LOAD RTI" } else { "" }}"
  map = plain_map(["pc 16 address", "op text kind", "v 8 {role.name}"], rules)
  writers = [plain, interrupted].map(log => {
    :diverged(found) = compare_logs(map, "{log} {last}", "{log} 9").finding else panic("9 is new")
    found.suspects[0].writes.emulator.map(write => (write.by.values[0], write.replaced))
  })

  expect writers[0] == writers[1]
}

test "a handler that fails to restore a value is its writer" {
  emulator = "1 LDA 0, F0 PHA 8, F1 LDA 8, F2 PLA 1, F3 RTI 7, 2 STA 7"
  expect blamed(interrupts, emulator, "1 LDA 0, 2 STA 8") == "4/1"
}

test "nor is one that restores all but its omitted bits" {
  rules = "omit a 80\n{interrupts}"
  emulator = "1 ADC 0, F0 PHA 8, F1 LDA 8, F2 PLA 1, F3 RTI 88, 2 STA 88"
  expect blamed(rules, emulator, "1 ADC 0, 2 STA 9") == "1/1"

  after = "0 NOP 0, 1 LDA 5, F0 PHA 5, F1 LDA 1, F2 PLA 85, F3 RTI 85, 2 ADC 85"
  expect blamed("state after\n{rules}", after, "0 NOP 0, 1 LDA 5, 2 ADC 6") == "2/3"
}

test "a shifted handler's own writes are found" {
  emulator = "1 NOP 0, F0 LDA 0, F1 RTI 5, 2 NOP 0, 3 NOP 0"
  expect blamed(interrupts, emulator, "1 NOP 0, 2 NOP 0, F0 LDA 0, F1 RTI 6, 3 NOP 0") == "2/3"
}

test "observing many steps at once is like observing each" (state: State, count: u8) {
  writes = sim.one_of(["", "writes a LDA A_LONG_KIND\nwrites x LDX"])
  marks =
    sim.one_of(["", "timed a when op LDX ANOTHER_KIND\ntimed a when pc 7 30\ntimed x when a 2"])
  omitted = sim.one_of(["", "omit a 1\nomit x 2"])
  rules = "state {state.name}\n{writes}\n{marks}\n{omitted}"
  machine = maps.parse(plain_map(["a 8", "pc 16 address", "op text kind", "x 16"], rules)).machine
  var tape = Tape.new(Frozen.of(Packing.new(machine.fields))), plain = Writers.new(machine)
  var step = Step { line: 0, values: [:number(0), :number(0), :word("NOP"), :number(0)] }
  step.values.grow_to(machine.fields.size, :number(0))
  for _ in 0..count {
    step.line += 1 + Int(Sim.below(50) == 0)
    step.values[1] = :number(u64(step.line))
    field = sim.one_of([0, 2, 2, 3])
    if Sim.below(30) == 0 {
      step.values[field] = :unknown
    } else if field == 2 {
      kinds = ["LDA", "LDX", "A_LONG_KIND", "ANOTHER_KIND"]
      step.values[field] = :word(kinds.get(Sim.below(30)) else "NOP")
    } else if Sim.below(5) == 0 {
      step.values[field] = :number(u64(Sim.below(3)))
    }

    tape.push(step)
    plain.observe(machine, Frozen.of(step))
  }

  var writers = Writers.new(machine)
  middle = Sim.below(tape.end + 1)
  writers.observe_all(machine, tape, 0, middle)
  writers.observe_all(machine, tape, middle, tape.end)
  expect writers == plain
}
