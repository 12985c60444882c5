// What became of each line of a log.

pub table Reason | text: Str {
  compared       | "compared"
  folded         | "folded, as extra passes of a waiting loop"
  unmatched      | "in an interrupt that the other log didn't match"
  skipped        | "skipped at the start, as the map says"
  header         | "the header"
  blank          | "blank"
  ignored        | "ignored, as the map says"
  unreadable     | "unreadable"
  after_stop     | "after the comparison stopped"
}

pub type Tally { counts: List<Int>, pub readonly total: Int }
  claim @counts.size == Reason.all.size
  claim @total == @counts.sum()

pub fn Tally.new() -> Tally {
  claim result.total == 0 and every reason: Reason { result.count(reason) == 0 }

  Tally { counts: List.filled(Reason.all.size, 0), total: 0 }
}

pub fn Tally.count(self, reason: Reason) -> Int { @counts[Int(reason)] }

pub fn Tally.add(edit self, reason: Reason, lines: Int = 1) {
  claim @count(reason) == (old self).count(reason) + lines
  claim every other: Reason {
    if other != reason { @count(other) == (old self).count(other) }
  }

  @counts[Int(reason)] += lines
  @total += lines
}
