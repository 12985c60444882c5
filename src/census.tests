import sim
import ./fields { Field, Step }
import ./packing { Packing }

test "every key is met once, in order, and all its steps are counted" (count: u8) {
  packing = Packing.new([Field { name: "pc", width: 64, role: :address }])
  keys = List.filled_by(4 * Int(count), _ => {
    u64(Sim.below(200)) *% sim.one_of([1, 1 << 56, u64.max_value()])
  })

  var tape = Tape.new(Frozen.of(packing)), plain = Map<u64, Int>()
  for line, key in keys {
    tape.push(Step { line, values: [:number(key)] })
    plain.increment(key)
  }

  var census = Census.new(), met = List<u64>()
  middle = Sim.below(keys.size + 1)
  census.count(tape, packing.slots[0], 0, middle, key => met.push(key))
  census.count(tape, packing.slots[0], middle, keys.size, key => met.push(key))
  expect met == plain.keys()
  expect Map.of(census.found(), entry => (entry.key, entry.measured)) == plain
}
