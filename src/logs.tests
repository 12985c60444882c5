import system { FakeDisk }
import ./fields { Step }
import ./heads { BadLog }
import ./helpers
import ./layouts { Layout, Source }

with Fs, Disk, FileInfo, FileControl = FakeDisk.new()

fn log_of(text: Str) -> Log {
  Fs.files["log"] = copy text.bytes
  layout = Layout {
    sources: [Source { place: :heading("pc"), notation: :hex }],
    skipped_lines: 1,
    ignored_prefixes: ["#"],
  }

  machine = maps.parse(helpers.plain_map(["pc 8 address"])).machine
  Log.new(
    :emulator,
    open("log", machine.fields, layout),
    machine,
    Frozen.of(Packing.new(machine.fields)),
    max_handler: 1,
  )
}

fn counted(summary: Summary) -> Text {
  reasons = Reason.all.filter(reason => summary.tally.count(reason) > 0)
  reasons.map(reason => "{summary.tally.count(reason)} {reason.name}").join(", ")
}

// Says that the first step was compared, and that the rest of those on the tape weren't.
fn one_compared(tape: Tape) -> Tally {
  var steps = Tally.new()
  steps.add(:compared)
  steps.add(:after_stop, tape.size() - 1)
  steps
}

test "every line is a step, or is counted under a reason" {
  var log = log_of("\u{feff}banner\r\n# note\r\nPC\r\n \r\n110\r\n  # more\r\n11\r\n\r\n12")
  var tape = Tape.new(log.packing)
  expect log.load(edit tape, _ => {})
  expect tape.step(0) == Step { line: 5, values: [:number(0x10)] }
  is_loaded = each(false, true)
  if is_loaded {
    expect log.load(edit tape, _ => {}) and log.unfinished_line == 9
  }

  summary = log.finish(one_compared(tape), first_unread: 7)
  expect counted(summary) == "1 compared, 1 skipped, 1 header, 2 blank, 2 ignored, 2 after_stop"
  expect summary.first_cut_lines == Map.of_pairs([(Cut.to_width(0), 5)])
}

test "the steps end at an unreadable line" {
  var log = log_of("\npc\n10\noops\n11\n"), tape = Tape.new(log.packing)
  expect List.filled_by(3, _ => log.load(edit tape, _ => {})) == [true, false, false]
  expect log.unreadable == Unreadable { line: 4, message: "can't read pc as hex from \"oops\"" }
  expect counted(log.finish(one_compared(tape), first_unread: none))
    == "1 compared, 1 skipped, 1 header, 1 unreadable, 1 after_stop"
}

test "what's wrong with a line isn't reported unless the line was asked for" {
  var log = log_of("\npc\n10\n111\noops\n"), tape = Tape.new(log.packing)
  expect log.load(edit tape, _ => {}) and log.unreadable is none
  summary = log.finish(one_compared(tape), first_unread: 4)
  expect counted(summary) == "1 compared, 1 skipped, 1 header, 2 after_stop"
  expect summary.first_cut_lines.is_empty()
}

test "a log has to begin with a step that can be read" {
  expect log_of(each("", "\u{feff}", "\npc\n# note\n")) fails BadLog { line: none, .. }
  expect log_of("\nclock\n10\n") fails BadLog { line: some(2), .. }
  expect log_of("\npc\noops\n10\n") fails BadLog { line: some(3), .. }
}

test "however a log's lines end, it gives all its steps or is refused" (more: u8) {
  (ending, is_last_ended) = (each("\n", "\r\n", "\r\r\n", "\n\r", "\r"), each(false, true))
  steps = List.filled(1 + Int(more), "10").join(ending) + if is_last_ended { ending } else { "" }
  var log = log_of("banner\npc\n{steps}") catch BadLog(_) {
    expect ending == "\r"
    return
  }

  var tape = Tape.new(log.packing)
  while log.load(edit tape, _ => {}) {}
  expect tape.size() == 1 + Int(more)
}

test "the rest of a log is counted line by line" (lines: List<u8>) {
  kinds = ["10", "", " \r", "#", "  # note", " 10", "x#", "1".repeat(70)]
  text = lines.map(line => "{kinds[line % 8]}\n").join("")
  var log = log_of("\npc\n10\noops\n{text}"), tape = Tape.new(log.packing)
  expect log.load(edit tape, _ => {})
  tally = log.finish(one_compared(tape), first_unread: none).tally
  expect tally.count(:blank) == lines.count(line => line % 8 is 1 | 2)
  expect tally.count(:ignored) == lines.count(line => line % 8 is 3 | 4)
  expect tally.total == 4 + lines.size
}
