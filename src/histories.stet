// The latest steps that both logs agreed on. Only those that are asked for are unpacked.
import ./fields { Both, Limit, Pair, Side, Step }
import ./packing { Packing }
import ./tapes { Tape }
import ./traces { Trace }
import ./values { differ }

pub type History {
  pub readonly tapes: Both<Tape>,
  max_size: Limit,
  unpacked: Deque<Pair> = Deque(),  // The last few.
}

pub fn History.new(packing: Frozen<Packing>, max_size: Limit) -> History {
  History { tapes: Both.same(Tape.new(packing)), max_size }
}

pub fn History.size(self) -> Size { @tapes.emulator.size() }

// Adds the traces' next steps, which are `pair`.
pub fn History.add_pair(edit self, traces: Both<Trace>, take pair: Pair) {
  @add_rows(traces, 1)
  @unpacked.push_back(pair)
  if @unpacked.size > @max_size { @unpacked.pop_front() }
}

// Adds the traces' next `count` steps.
pub fn History.add(edit self, traces: Both<Trace>, count: Size) {
  @add_rows(traces, count)
  @unpacked.clear()
}

// At least the last `count` pairs, or all if there are fewer. The oldest is first.
pub fn History.latest(edit self, count: Int) -> edit Deque<Pair> {
  while @unpacked.size < min(count, @size()) {
    index = @tapes.emulator.end - 1 - @unpacked.size
    @unpacked.push_front(Both {
      emulator: Frozen.of(@tapes.emulator.step(index)),
      reference: Frozen.of(@tapes.reference.step(index)),
    })
  }

  @unpacked
}

pub fn History.last_step(self, side: Side) -> Step { @tapes.of(side).step(@tapes.of(side).end - 1) }

// The addresses of the last `count` steps, or of all if there are fewer.
pub fn History.route(self, address: Size, count: Int) -> List<u64> {
  tape = @tapes.emulator
  size = min(count, @size())
  List.filled_by(size, at => tape.packed(tape.end - size + at, tape.packing.slots[address]))
}

// Whether the logs differ in the field's omitted bits in the last `count` steps, other than in a
// timed value. Timed flags are no exception, since a mark covers those that its step leaves alone.
pub fn History.differs_in_omitted_bits(self, at: Size, count: Int) -> Bool {
  Both { emulator, reference } = @tapes
  (field, slots) = (emulator.packing.fields[at], emulator.packing.slots)
  for index in reverse emulator.end - min(count, @size())..emulator.end {
    var bits =
      (emulator.packed(index, slots[at]) ^ reference.packed(index, slots[at])) & field.omitted
    if field.role is :value and field.timed_at is some(timed_at) {
      slot = slots[timed_at.bits]
      bits &= ~(emulator.packed(index, slot) & reference.packed(index, slot))
    }

    if bits != 0 and differ(emulator.value(index, at), reference.value(index, at)) { return true }
  }

  false
}

fn History.add_rows(edit self, traces: Both<Trace>, count: Size) {
  kept = min(count, @max_size)
  for side in Side.all {
    edit tape = @tapes.of(side)
    tape.release_before(tape.end - (@max_size - kept))
    end = traces.of(side).passed + count
    tape.append(traces.of(side).tape, end - kept, end)
  }
}
