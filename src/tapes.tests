import sim
import ./fields { Field }

fn packing() -> Frozen<Packing> {
  fields = [
    Field { name: "pc", width: 16, role: :address },
    Field { name: "cyc", width: 64, role: :cycles },
    Field { name: "op", width: none, role: :kind },
    Field { name: "wide", width: 64, role: :value },
    Field { name: "carry", width: 1, role: :flags },
  ]
  Frozen.of(Packing.new(fields, word_size: 3))
}

fn any_number(usual: [u64]) -> Value {
  if Sim.below(8) == 0 { :unknown } else { :number(usual[Sim.below(usual.size)]) }
}

fn any_steps(count: Int) -> List<Step> {
  var line = 0
  List.filled_by(count, _ => {
    line += sim.one_of([1, 1, 1, 2])
    word = sim.one_of(["A", "LDA", "LDA", "É", "PUSH", "A\u{0}", "MOVEM.L D0-D7"])
    values = [
      Value.number(u64(Sim.below(0x10000))),
      any_number([0, 7, 0xffff, 0x10000, u64.max_value()]),
      :word(word),
      any_number([0, 1, u64.max_value()]),
      any_number([0, 1]),
    ]
    Step { line, values }
  })
}

fn tape_of(steps: [Step]) -> Tape {
  var tape = Tape.new(packing())
  for step in steps { tape.push(step) }
  tape
}

fn Tape.steps(self) -> List<Step> { List.filled_by(@size(), at => @step(@start + at)) }

test "a tape gives back the steps that it was given" (count: u8) {
  steps = any_steps(count)
  expect tape_of(steps).steps() == steps
}

test "steps keep their values when they're copied, and their indexes when others go" (count: u8) {
  steps = any_steps(count)
  to = Sim.below(steps.size + 1)
  from = Sim.below(to + 1)
  var tape = tape_of(steps[..from])
  tape.release_before(Sim.below(from + 1))
  tape.append(tape_of(steps), from, to, lines_before: 1000)

  moved = steps[from..to].map(step => Step { ..step, line: step.line + 1000 })
  expect tape.end == to and tape.steps() == copy steps[tape.start..from] + moved
}

test "a stretch goes on until a line is left out, a value is unknown or the epoch changes" {
  lines = [
    (1, 0xfffe, true),
    (2, 0xffff, true),
    (3, 0x10000, true),
    (5, 0x10001, true),
    (6, 0x10002, false),
    (7, 0x10003, false),
  ]
  tape = tape_of(lines.map(((line, cycles, has_carry)) => {
    carry: Value = if has_carry { :number(0) } else { :unknown }
    Step { line, values: [:number(1), :number(u64(cycles)), :word("LDA"), :number(0), carry] }
  }))

  expect List.filled_by(6, index => tape.stretch_end(index)) == [2, 2, 3, 4, 6, 6]
}

test "a tape that absorbs others has all their steps" (counts: List<u8>) {
  var tape = Tape.new(packing()), other = Tape.new(packing()), plain = List<Step>()
  for count in counts.first_items(8) {
    other.clear()
    lines_before = plain.last()?.line else 0
    for step in any_steps(count) {
      other.push(step)
      plain.push(Step { ..step, line: lines_before + step.line })
    }

    if Sim.below(4) == 0 { tape.release_before(Sim.below(tape.end + 1)) }
    tape.absorb(edit other, lines_before)
    expect tape.steps() == plain[tape.start..]
  }
}
