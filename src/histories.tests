import sim
import system { FakeDisk }
import ./helpers { plain_map, trace_of }
import ./maps

with Fs, Disk, FileInfo, FileControl = FakeDisk.new()

type Count = Int where 1 <= it <= 12

test "a history has the latest pairs, however they were added" (counts: List<Count>, limit: Count) {
  map = maps.parse(plain_map(["pc 16 address"]))
  log = List.filled_by(counts.sum() + 1, at => at.hex(1)).join(", ")
  var traces = Both {
    emulator: trace_of(map, :emulator, log, 1),
    reference: trace_of(map, :reference, ", {log}", 1),
  }

  var history = History.new(traces.emulator.tape.packing, limit), plain = List<Pair>()
  for count in counts {
    for at in 0..count {
      plain.push(Both {
        emulator: traces.emulator.peek(at) else panic("the log is long enough"),
        reference: traces.reference.peek(at) else panic("the log is long enough"),
      })
    }

    if count == 1 {
      history.add_pair(traces, plain[plain.size - 1])
    } else {
      history.add(traces, count)
    }

    for side in Side.all { traces.of(side).skip(count) }

    asked = Sim.below(15)
    latest = history.latest(asked).map(pair => pair)
    expect history.size() == min(plain.size, limit)
    expect min(asked, history.size()) <= latest.size <= history.size()
    expect latest == plain.last_items(latest.size)
    expect history.route(0, asked) == plain.last_items(min(asked, limit))
      .map(pair => map.machine.address_of(pair.emulator.value))
  }
}
