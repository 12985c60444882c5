// Measures many steps at once, as `Drift.measure` would one at a time.
part of drift

const lanes = 64

// The steps of a tape from `start` on. All that are measured, and the one after them, are in one
// stretch and agree with the other log's. None of them enters a handler.
pub data Run { tape: read Tape, start: Int, is_per_step: Bool }

// What has been measured in bulk, and isn't in a Drift's totals yet. `drifted` is scratch space.
pub type Unsettled { by_kind: Census, by_address: Census, drifted: List<Size> = [] }

pub fn Unsettled.new() -> Unsettled {
  Unsettled { by_kind: Census.new(), by_address: Census.new() }
}

// A step's cycles are its tick in `ends`, less the bits of its tick in `starts` that `mask` has.
data Clock { starts: [u16], ends: [u16], mask: u16, max_cycles: u16 }

// Measures up to `max_steps` steps, and returns how many. It stops where a counter wraps or is
// reset. A timing field that has never differed mustn't differ in these steps.
pub fn Drift.measure_all(
  edit self,
  edit unsettled: Unsettled,
  machine: Machine,
  runs: Both<Run>,
  max_steps: Size,
) -> Size {
  claim result <= max_steps

  var steps = max_steps
  if machine.cycles is some(field) and is_known_in_both(runs, field) {
    emulator = clock_of(machine, field, runs.emulator) else return 0
    reference = clock_of(machine, field, runs.reference) else return 0
    clocks = Both { emulator, reference }
    steps = find_drifted(clocks, max_steps, edit unsettled.drifted)
    @measure_cycles(edit unsettled, machine, runs, clocks, steps)
  }

  for field, edit skew in @skews {
    if not is_known_in_both(runs, field) { continue }
    slot = runs.emulator.tape.packing.slots[field]
    for at in 0..steps {
      skew.steps += Int(runs.emulator.packed(at, slot) != runs.reference.packed(at, slot))
    }
  }

  steps
}

pub fn Drift.settle(edit self, machine: Machine, packing: Packing, unsettled: Unsettled) {
  if machine.kind is some(field) { @add_census(machine, packing, field, unsettled.by_kind) }
  @add_census(machine, packing, machine.address, unsettled.by_address)
}

pub fn Run.packed(self, at: Int, slot: Slot) -> u64 { @tape.packed(@start + at, slot) }

pub fn Run.step(self, at: Int) -> Frozen<Step> { Frozen.of(@tape.step(@start + at)) }

pub fn Run.stretch(self) -> read Stretch { @tape.stretch_at(@start) }

fn Run.has(self, field: Int) -> Bool { @stretch().fixed_value(field) is none }

fn is_known_in_both(runs: Both<Run>, field: Int) -> Bool {
  runs.emulator.has(field) and runs.reference.has(field)
}

fn Drift.add_census(edit self, machine: Machine, packing: Packing, field: Int, census: Census) {
  for entry in census.found() {
    edit totals = @kinds[kind_by(machine, packing, field, entry.key)]
    totals.measured += entry.measured
    totals.drifted += entry.drifted
    totals.excess += entry.excess
  }
}

fn kind_by(machine: Machine, packing: Packing, field: Int, key: u64) -> Kind {
  if field == machine.address { :at_address(key) } else { :named(packing.unpack(field, key)) }
}

fn Drift.measure_cycles(
  edit self,
  edit unsettled: Unsettled,
  machine: Machine,
  runs: Both<Run>,
  clocks: Both<Clock>,
  steps: Size,
) {
  var field = machine.address, side = Side.emulator
  if machine.kind is some(kind)
      and Side.all.first_where(each => runs.of(each).has(kind)) is some(named) {
    (field, side) = (kind, named)
  }

  run = runs.of(side)
  packing = run.tape.packing.value
  slot = packing.slots[field]
  edit census = if field == machine.address { unsettled.by_address } else { unsettled.by_kind }

  // The report lists kinds that tie in the order that they came up.
  census.count(run.tape, slot, run.start, run.start + steps, key => {
    _ = @kinds.get_or_insert(kind_by(machine, packing, field, key), Totals {})
  })

  (rows, row_size) = (run.tape.rows_from(run.start)[slot.offset..], packing.row_size)
  for at in unsettled.drifted {
    key = rows.load_le64(at * row_size) & slot.mask
    cycles = Both { emulator: clocks.emulator.cycles(at), reference: clocks.reference.cycles(at) }
    if census.add_drift(key, Int(cycles.emulator) - Int(cycles.reference)) {
      @keep_first(kind_by(machine, packing, field, key), runs, at, cycles)
    }
  }
}

fn Drift.keep_first(edit self, kind: Kind, runs: Both<Run>, at: Int, cycles: Both<u16>) {
  if @kinds[kind].first is not none { return }
  @kinds[kind].first = Sample {
    steps: Both { emulator: runs.emulator.step(at), reference: runs.reference.step(at) },
    cycles: Both { emulator: u64(cycles.emulator), reference: u64(cycles.reference) },
  }
}

// Returns none if the first step's cycles can't be told from the ticks alone.
fn clock_of(machine: Machine, field: Int, run: Run) -> Clock? {
  if run.is_per_step {
    if run.stretch().epoch != 0 { return none }
    ticks = run.tape.ticks_from(run.start)
    return Clock { starts: ticks, ends: ticks, mask: 0, max_cycles: 0xffff }
  }

  first = run.start - Int(machine.state is :after)
  if first < max(run.tape.start, run.stretch().start) { return none }
  width = machine.fields[field].width else panic("a cycle count is a number")
  max_cycles = u16((1 << min(width - 1, 16)) - 1)
  ticks = run.tape.ticks_from(first)
  Clock { starts: ticks, ends: ticks[1..], mask: 0xffff, max_cycles }
}

inline fn Clock.cycles(self, at: Int) -> u16 { @ends[at] -% (@starts[at] & @mask) }

inline fn Clock.block(self, at: Int) -> Clock {
  Clock { ..self, starts: @starts[at..][..lanes], ends: @ends[at..][..lanes] }
}

inline fn Clock.jumps(self, at: Int) -> Bool {
  (@ends[at] < (@starts[at] & @mask)) | (@cycles(at) > @max_cycles)
}

// Lists the steps whose cycles differ. Returns how many steps come before the first that can't be
// measured, and only lists those.
simd fn find_drifted(clocks: Both<Clock>, max_steps: Size, edit drifted: List<Size>) -> Size {
  claim result <= max_steps

  simd512.enable()
  drifted.clear()
  for at in 0..max_steps by lanes {
    (emulator, reference) = (clocks.emulator.block(at), clocks.reference.block(at))
    jumps = masks.bitmask_x64(k => emulator.jumps(k) | reference.jumps(k))
    var found = masks.bitmask_x64(k => emulator.cycles(k) != reference.cycles(k))
    size = min(masks.first_set_bit(jumps), max_steps - at)
    if size < lanes { found &= (u64(1) << size) - 1 }
    while found != 0 {
      drifted.push(at + masks.first_set_bit(found))
      found = masks.clear_first_set_bit(found)
    }

    if size < lanes { return at + size }
  }

  max_steps
}
