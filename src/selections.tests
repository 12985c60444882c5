import sim
import ./fields { Field }
import ./values { Width }

type Widths = List<Width> where 1 <= it.size <= 20

test "the first and last rows that differ in a selected field are found" (
  widths: Widths,
  count: u8,
) {
  packing = Packing.new(widths.map(width => Field { name: "r", width, role: :value }))
  chosen = widths.map(_ => Sim.below(2) == 0)
  a = List.filled(Int(count) * packing.row_size + block, u8(7))
  var b = copy a
  for _ in 0..Sim.below(6) { b[Sim.below(b.size)] = sim.one_of([6, 0x87]) }

  rows = List.filled_by(count, row => row).filter(row => {
    var differs = false
    for field, slot in packing.slots {
      start = row * packing.row_size + slot.offset
      if chosen[field] and a[start..][..slot.size] != b[start..][..slot.size] { differs = true }
    }

    differs
  })

  selection = Selection.of(packing, field => chosen[field])
  expect selection.first_difference(a, b, count) == (rows.first() else Int(count))
  expect selection.last_difference(a, b, count) == rows.last()
}

test "no rows have no difference, even if a row is longer than the spare block" {
  packing = Packing.new(List.filled(17, Field { name: "r", width: 64, role: :value }))
  (selection, spare) = (Selection.of(packing, _ => true), [u8(0); block])
  expect selection.first_difference(spare, spare, 0) == 0
  expect selection.last_difference(spare, spare, 0) is none
}
