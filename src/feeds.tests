import system { FakeDisk }
import ./helpers { plain_map }
import ./logs
import ./maps
import ./packing { Packing }

with Fs, Disk, FileInfo, FileControl = FakeDisk.new()

const lines = 40

// Opens a log whose addresses count up from 0, in pieces of a few lines.
fn open_counting(side: Side) {
  map = maps.parse(plain_map(["pc 16 address"]))
  layout = map.layouts.of(side)
  opened = logs.open("./{side.name}", map.machine.fields, layout, cores: 3, max_piece_size: 10)
  packing = Frozen.of(Packing.new(map.machine.fields))
  open(side, take opened.inputs, Scanner.new(map.machine, packing, layout))
}

// Takes a batch of each log in turn, and returns the addresses in each.
fn read_both() -> Both<List<u64>> {
  Feed.plan(3)
  for side in Side.all { open_counting(side) }
  var found = Both.same(List<u64>()), spent = Both.same<Batch?>(none), is_over = false
  while not is_over {
    is_over = true
    for side in Side.all {
      batch = next_batch(side, is_after_stop: false, spent: spent.of(side).take()) else continue
      for index in 0..batch.tape.end {
        found.of(side).push(batch.tape.packed(index, batch.tape.packing.slots[0]))
      }

      spent.of(side) = batch
      is_over = false
    }
  }

  found
}

fn write_logs() {
  text = List.filled_by(lines, at => "{at.hex(1)}\n").join("")
  for side in Side.all { io.save("./{side.name}", text, durable: false) }
}

test "the batches come in order, however the helpers and the walk take turns" {
  write_logs()
  simulate(only: [], () => {
    expect with_helpers(read_both) == Both.same(List.filled_by(lines, at => u64(at)))
  })
}

test "a piece that can't be read fails the walk, and the helpers stop" {
  write_logs()
  expect with_helpers(() => {
    Feed.plan(3)
    open_counting(:emulator)
    io.open_to_write("./emulator").resize(65)
    while next_batch(:emulator, is_after_stop: false, spent: none) is not none {}
  }) fails io.Error { reason: :busy, .. }
}
