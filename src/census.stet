// Counts steps by one of their fields, fast enough to do that for every step.
import ./packing { Slot }
import ./tapes { Tape }

pub data Entry { key: u64, measured: Int, drifted: Int, excess: Int }

// A hash table that's kept almost empty while it's small, so that a key is nearly always in the
// first place that's tried, which is its home. A place is free until it has measured a step, and
// meanwhile it has a key whose home is elsewhere.
pub type Census {
  keys: List<u64> = [],
  measured: List<Int> = [],
  drifted: List<Int> = [],
  excess: List<Int> = [],
  bits: Bits = 1,  // There are 2 to this power places.
  used: Int = 0,
}

type Bits = Int where 1 <= it <= 56

const first_bits = 8
const max_sparse_size = 2048

pub fn Census.new() -> Census { Census {} }

pub fn Census.found(self) -> List<Entry> {
  var entries = List<Entry>()
  for at, measured in @measured {
    if measured == 0 { continue }
    entries.push(Entry { key: @keys[at], measured, drifted: @drifted[at], excess: @excess[at] })
  }

  entries
}

// Counts the steps in `from..to`, and passes each key to `meet` the first time that it comes up.
pub fn Census.count(edit self, tape: Tape, slot: Slot, from: Int, to: Int, meet: fn(u64)) {
  if from == to { return }
  if @keys.is_empty() { @resize(first_bits) }
  rows = tape.rows_from(from)[slot.offset..]
  row_size = tape.packing.row_size
  var at: Size = 0
  loop {
    at = count_known(
      @keys,
      edit @measured,
      @bits,
      rows,
      at,
      (to - from) * row_size,
      row_size,
      slot.mask,
    )
    if at >= (to - from) * row_size { return }

    key = rows.load_le64(at) & slot.mask
    @used += 1
    if @used * (if @keys.size < max_sparse_size { 32 } else { 2 }) > @keys.size {
      @resize(@bits + 1)
    }

    @put(Entry { key, measured: 1, drifted: 0, excess: 0 })
    meet(key)
    at += row_size
  }
}

// The key has to have been counted. Returns whether it's the first time that it has drifted.
pub inline fn Census.add_drift(edit self, key: u64, excess: Int) -> Bool {
  place = place_of(@keys, @measured, @bits, key)
  @drifted[place] += 1
  @excess[place] += excess
  @drifted[place] == 1
}

fn Census.put(edit self, entry: Entry) {
  at = place_of(@keys, @measured, @bits, entry.key)
  (@keys[at], @measured[at]) = (entry.key, entry.measured)
  (@drifted[at], @excess[at]) = (entry.drifted, entry.excess)
}

fn Census.resize(edit self, bits: Bits) {
  entries = @found()
  zeros = List.filled(1 << bits, 0)
  self = Census {
    keys: List.filled(1 << bits, 0),
    measured: zeros,
    drifted: zeros,
    excess: zeros,
    bits,
    used: @used,
  }

  @keys[0] = 1  // This is the home of 0.
  for entry in entries { @put(entry) }
}

// Counts the rows in the bytes `from..to`. Stops at one whose key is new, and returns where.
fn count_known(
  keys: [u64],
  edit measured: [Int],
  bits: Bits,
  rows: [u8],
  from: Size,
  to: Size,
  row_size: Size,
  mask: u64,
) -> Int {
  require measured.size == keys.size, to + 8 <= rows.size

  var at: Int = from
  while at < to {
    key = rows.load_le64(at) & mask
    var place = home_of(key, bits)
    if keys[place] != key {
      place = place_of(keys, measured, bits, key)
      if measured[place] == 0 { break }
    }

    measured[place] += 1
    at += row_size
  }

  at
}

inline fn home_of(key: u64, bits: Bits) -> Int {
  Int((key *% 0x9e37_79b9_7f4a_7c15) >> (64 - bits))
}

// The key's place, or the free one that it would get.
inline fn place_of(keys: [u64], measured: [Int], bits: Bits, key: u64) -> Int {
  var place = home_of(key, bits)
  while keys[place] != key and measured[place] != 0 { place = (place + 1) & (keys.size - 1) }
  place
}
