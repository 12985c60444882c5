// Finds the steps that may enter a handler or return from one, without unpacking any.
import masks
import cpu/simd512
import ./maps { Machine }
import ./packing { Packing, Slot }
import ./tapes { Tape }

const block = 64

// `bytes` has a slot's value as it would be in a block that begins with that slot. The masks have a
// bit for the first, the last and all but the last of its bytes, in each row of the block.
type Pattern {
  offset: Size,
  block_rows: Size = 0,
  bytes: [u8; block] = [0; block],
  firsts: u64 = 0,
  lasts: u64 = 0,
  others: u64 = 0,
}

// With `is_everywhere`, a return is told by its cycle count, which rows don't have.
pub type Landmarks { patterns: List<Pattern>, is_everywhere: Bool }

pub fn Landmarks.new(machine: Machine, packing: Packing) -> Landmarks {
  signs = machine.entries.list() + machine.returns.list()
  patterns = signs.filter(((field, _)) => field != packing.cycles).map(((field, value)) => {
    pattern_of(packing.slots[field], packing.pack(field, value) else 0, packing.row_size)
  })

  Landmarks { patterns, is_everywhere: signs.any(((field, _)) => field == packing.cycles) }
}

// Returns their indexes in order, for a tape that starts at 0. It may add some whose slot is zero
// only because a row can't hold the value.
pub fn Landmarks.find(self, tape: Tape) -> List<Int> {
  if @is_everywhere or tape.end == 0 { return List.filled_by(tape.end, index => index) }
  var found = List<Int>()
  for pattern in @patterns {
    find_pattern(
      pattern,
      tape.rows_from(0)[pattern.offset..],
      tape.packing.row_size,
      tape.end,
      edit found,
    )
  }

  found.sort()
  found.dedup()
  found
}

fn pattern_of(slot: Slot, packed: u64, row_size: Size) -> Pattern {
  var pattern = Pattern { offset: slot.offset }
  for start in 0..=block - slot.size by row_size {
    pattern.bytes[start..][..slot.size].copy_from(packed.le_bytes()[..slot.size])
    pattern.block_rows += 1
    pattern.firsts |= u64(1) << start
    pattern.lasts |= u64(1) << (start + slot.size - 1)
  }

  pattern.others = pattern.lasts - pattern.firsts
  pattern
}

simd fn find_pattern(
  pattern: Pattern,
  rows: [u8],
  row_size: Size,
  count: Size,
  edit found: List<Int>,
) {
  simd512.enable()
  Pattern { bytes, firsts, lasts, others, .. } = copy pattern
  (step, size) = (pattern.block_rows * row_size, count * row_size)
  var at: Size = 0
  while at < size {
    text = rows[at..][..block]
    equal = masks.bitmask_x64(k => text[k] == bytes[k])

    // The carry only reaches a slot's last bit if all those before it are set.
    var matches = ((equal & others) + firsts) & equal & lasts
    while matches != 0 {
      index = (at + masks.first_set_bit(matches)) / row_size
      if index < count { found.push(index) }
      matches = masks.clear_first_set_bit(matches)
    }

    at += step
  }
}
