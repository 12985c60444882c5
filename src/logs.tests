import system { FakeDisk }
import ./helpers
import ./layouts { Source }

with Fs, Disk, FileInfo, FileControl = FakeDisk.new()

fn open(text: Str) -> Log {
  Fs.files["log"] = copy text.bytes
  layout = Layout {
    sources: [Source { place: :heading("pc"), notation: :hex }],
    skipped_lines: 1,
    ignored_prefixes: ["#"],
  }

  Log.new(io.reader("log"), maps.parse(helpers.plain_map(["pc 8 address"])).machine, layout)
}

fn counted(summary: Summary) -> Text {
  reasons = Reason.all.filter(reason => summary.tally.count(reason) > 0)
  reasons.map(reason => "{summary.tally.count(reason)} {reason.name}").join(", ")
}

fn one_compared() -> Tally {
  var steps = Tally.new()
  steps.add(:compared)
  steps
}

test "every line is a step, or is counted under a reason" {
  var log = open("\u{feff}banner\r\n# note\r\nPC\r\n \r\n110\r\n  # more\r\n11\r\n\r\n12")
  expect log.next_step() == Step { line: 5, values: [:number(0x10)] }

  summary = log.finish(one_compared())
  expect counted(summary) == "1 compared, 1 skipped, 1 header, 2 blank, 2 ignored, 2 after_stop"
  expect summary.first_cut_lines == [5]
  expect log.unfinished_line == 9
}

test "the steps end at an unreadable line" {
  var log = open("\npc\n10\noops\n11\n")
  expect log.next_step() is not none and log.next_step() is none and log.next_step() is none
  expect log.unreadable == Unreadable { line: 4, message: "can't read pc as hex from \"oops\"" }
  expect counted(log.finish(one_compared()))
    == "1 compared, 1 skipped, 1 header, 1 unreadable, 1 after_stop"
}
