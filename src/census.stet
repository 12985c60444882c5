// Counts steps by one of their fields, fast enough to do that for every step.
import ./packing { Slot }
import ./tapes { Tape }

// An entry is free until it has measured a step.
pub data Entry { key: u64 = 0, measured: Int = 0, drifted: Int = 0, excess: Int = 0 }

// A hash table that's kept almost empty while it's small, so that a key is nearly always in the
// first place that's tried.
pub type Census { entries: List<Entry> = [], used: Int = 0 }

const first_size = 512
const max_sparse_size = 4096

pub fn Census.new() -> Census { Census {} }

pub fn Census.found(self) -> List<Entry> { @entries.filter(entry => entry.measured > 0) }

// Counts the steps in `from..to`, and passes each key to `meet` the first time that it comes up.
pub fn Census.count(edit self, tape: Tape, slot: Slot, from: Int, to: Int, meet: fn(u64)) {
  if @entries.is_empty() { @resize(first_size) }
  var index = from
  while index < to {
    rows = tape.rows_from(index)[slot.offset..]
    index += count_known(edit @entries, rows, tape.packing.row_size, slot.mask, to - index)
    if index == to { break }

    key = tape.packed(index, slot)
    @used += 1
    if @used * (if @entries.size < max_sparse_size { 16 } else { 2 }) > @entries.size {
      @resize(2 * @entries.size)
    }

    @entry(key) = Entry { key, measured: 1 }
    meet(key)
    index += 1
  }
}

// The key's entry, or the free one that it would get.
pub fn Census.entry(self, key: u64) -> edit Entry { @entries[place_of(@entries, key)] }

fn Census.resize(edit self, size: Int) {
  for entry in replace(edit @entries, List.filled(size, Entry {})) {
    if entry.measured > 0 { @entry(entry.key) = entry }
  }
}

// Stops at a key that has no entry, and returns how many rows came before it.
fn count_known(edit entries: [Entry], rows: [u8], row_size: Size, mask: u64, count: Size) -> Size {
  require entries.size.is_power_of_two()

  var offset: Size = 0
  for row in 0..count {
    edit entry = entries[place_of(entries, rows.load_le64(offset) & mask)]
    if entry.measured == 0 { return row }
    entry.measured += 1
    offset += row_size
  }

  count
}

inline fn place_of(entries: [Entry], key: u64) -> Int {
  require entries.size.is_power_of_two()

  var place = Int((key *% 0x9e37_79b9_7f4a_7c15).swap_bytes() >> 1) & (entries.size - 1)
  while entries[place].key != key and entries[place].measured != 0 {
    place = (place + 1) & (entries.size - 1)
  }

  place
}
