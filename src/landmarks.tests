import sim
import ./fields { Step }
import ./helpers { plain_map }
import ./values { Value }

type AddressSize = Int where 1 <= it <= 8
type Padding = Int where 0 <= it <= 9

test "just the entries and returns are found" (size: AddressSize, padding: Padding, count: u8) {
  fields = List.filled_by(padding, at => "r{at} 64") + ["pc {8 * size} address", "op 8"]
  entry = u64.max_value() >> (64 - 8 * size)
  machine = maps.parse(
    plain_map(fields.map(field => field[..]), "interrupt {entry.hex(1)}\nreturn op 0")
  ).machine
  var tape = Tape.new(Frozen.of(Packing.new(machine.fields))), plain = List<Int>()
  for index in 0..count {
    address = if Sim.below(9) == 0 { entry } else { entry ^ (u64(1) << Sim.below(8 * size)) }
    others = List.filled_by(padding, _ => Value.number(u64.max_value()))
    step = Step { line: index, values: others + [:number(address), :number(u64(Sim.below(9)))] }
    if machine.is_entry(step) or machine.is_return(step) { plain.push(index) }
    tape.push(step)
  }

  expect Landmarks.new(machine, tape.packing.value).find(tape) == plain
}
