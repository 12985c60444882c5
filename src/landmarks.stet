// Finds the steps that may enter a handler or return from one, without unpacking any.
import ./maps { Machine, Sign }
import ./packing { Packing, Slot }
import ./tapes { Tape }

type Pattern { slot: Slot, packed: u64 }

pub type Landmarks { patterns: List<Pattern> }

pub fn Landmarks.new(machine: Machine, packing: Packing) -> Landmarks {
  entries = machine.entries.map(address => Sign { field: machine.address, value: :number(address) })
  patterns = (entries + machine.returns).map(sign => Pattern {
    slot: packing.slots[sign.field],
    packed: packing.pack(sign.field, sign.value) else 0,
  })

  Landmarks { patterns }
}

// Returns their indexes, from `start` on and in order. It may add some whose slot is zero only
// because a row can't hold the value.
pub fn Landmarks.find(self, tape: Tape, start: Int) -> List<Int> {
  var found = List<Int>()
  row_size = tape.packing.row_size
  for Pattern { slot, packed } in @patterns {
    bytes = packed.le_bytes()
    var index = start
    while index < tape.end {
      rest = tape.rows_from(index)[slot.offset..(tape.end - index) * row_size]
      offset = rest.find_bytes(bytes[..slot.size]) else break
      index += offset / row_size
      if index < tape.end and offset % row_size == 0 { found.push(index) }
      index += 1
    }
  }

  found.sort()
  found.dedup()
  found
}
