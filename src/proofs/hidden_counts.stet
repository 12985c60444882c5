// Why a loop that counts in the history also does in the laps that are cut from it.
part of hidden_counts

spec fn Laps.is_cut_from(
  self,
  history: Deque<Pair>,
  side: Side,
  ahead: [Frozen<Step>],
  size: Int,
) -> Bool {
  @size == size
    and @now == min(history.size, passes_recalled * size)
    and @start <= @now <= @end
    and @steps.size == @now + ahead.size
    and every at in 0..@steps.size {
      line_at(history, side, ahead, history.size - @now + at) == @steps[at]
    }
}

spec fn Laps.is_steady(self, field: Int, left_out: u64) -> Bool {
  every at in 1..@steps.size { show_same(field, left_out, @steps[at - 1], @steps[at]) }
}

spec fn Laps.shows_new(self, machine: Machine, field: Int, at: Int) -> Bool {
  line = at + if machine.state is :before { 1 } else { 0 }
  is_new_beside(
    machine.fields,
    field,
    @steps.get(line),
    @steps.get(line - 1),
    @steps.get(line - @size),
  )
}

spec fn Laps.shows_thrice(self, machine: Machine, field: Int, at: Int) -> Bool {
  @now - @size <= at + 2 * @size < @end
    and @shows_new(machine, field, at)
    and @shows_new(machine, field, at + @size)
    and @shows_new(machine, field, at + 2 * @size)
}

proof fn thrice_shows_in_laps(
  laps: Laps,
  machine: Machine,
  history: Deque<Pair>,
  side: Side,
  pass: [Frozen<Step>],
  ahead: [Frozen<Step>],
  field: Int,
  first: Int,
) {
  require counts_thrice(machine, history, side, pass, ahead, field, first)
  require laps.is_cut_from(history, side, ahead, pass.size)
  require laps.start <= max(laps.now - 3 * pass.size, 0)
    or laps.steps[laps.start - 1].values.get(machine.address)
      != pass[(laps.start - 1 - laps.now).floor_mod(pass.size)].values.get(machine.address)
  claim laps.start <= first - history.size + laps.now < laps.now
  claim laps.shows_thrice(machine, field, first - history.size + laps.now)
}
