# Notes

## Open questions about the spec
- If lines show the state after, and only a shifted handler's first line shows a register, is that what it began
  with? It's taken to be, as before, since a log may show a register that's only read (rule 2). But in logs that
  only show writes, a wrong value that the first step loads then passes as inherited (rules 1 and 22).
- Should a value that a log only last showed excuse flags, as an inherited one does? The ticket makes it a source
  of copies and leaves the rest as it was, so it doesn't. If nothing else is inherited, flags that are set by
  restoring it are a divergence (rule 2), and a real fault in them is still found (rule 22).
- Should a first pass that keeps half of a register pair be repeated by the next (rule 20)? The ticket only takes
  numeric `flags` bit by bit, so it isn't.

## Rules that must always hold
1. A value that really differs is never passed over, and I'm shown the first one.
2. Timing alone is never called a divergence: not a longer wait, a shifted interrupt or a cycle count.
3. A loop is folded only when it changes nothing except declared timing fields and timed values.
4. Every line of both logs is either compared or counted under a stated reason.
5. A field that a log lacks is unknown. It never counts as a difference, and I'm told it wasn't compared.
6. Values are compared exactly at their declared widths, however each log writes them. Every bit that I
   didn't omit is compared.
7. I'm never told that the logs agree when one stopped short or couldn't be read.
8. Extra passes of a wait are folded in whichever log has them, however short the main loop is.
9. Up to the first real difference, the work that both logs do between waits is compared, never folded.
10. The report doesn't depend on the number of cores, or on how far ahead a log has been loaded.
11. A flag is read at its own bit, or its line is refused, wherever the map leaves no doubt of its place.
12. I'm never told that the logs agree if a value that differs was passed over as a copy of an unknown one.
13. A loop that the other log plainly shows counting is never folded, unless the count is timed.
14. Only a step that I marked can begin a difference that's passed over as timed, and I'm told of every field
    in which one was.
15. A wait that changes only timed values is folded like any other.
16. A map with no `timed` line gives the same answers as it did before there were any, as fast. That never
    forbids mending a wrong answer.
17. A difference between the logs in omitted bits is never a divergence, and isn't counted as timed,
    inherited or unchecked.
18. I'm always told which bits were omitted.
19. A map with no `omit` line gives the same answers as it did before there were any, as fast. That never
    forbids mending a wrong answer.
20. What a wait's first pass only keeps from before the loop never makes a longer wait a divergence, unless
    a log lacks a field.
21. I'm told whenever one mark cuts a word or number from a labelled value, unless that's another label or
    column.
22. In a handler, a real difference that nothing inherited accounts for is still a divergence.

## Other rules
The owner has kept the first six as they are, though each makes an exception to the rules above.
- Where both logs have a pass, the shorter is the wait. That holds even if it's a trip round the main
  loop, and the other is a wait with a long pause (rules 2 and 8).
- A main loop in which nothing has to wait may have a round folded in both logs, around a shifted
  interrupt. If the log that's then a round ahead leaves the loop before the other reaches a wrong value,
  the divergence is reported where it leaves (rules 1 and 9).
- If a log has only one poll that fails, and that changes a field which the other log lacks, the other's
  longer wait is a divergence. So it is with two, if the first pass keeps something in that field from before
  the loop, and rarely after polls were folded up to an interrupt (rules 2 and 5).
- If a shifted handler doesn't restore a register, the steps between the two interrupts differ, and
  that's a divergence (rule 2).
- A loop that changes only omitted bits isn't folded, and an extra pass of it is a divergence (rules 3 and 17).
- `return` and `timed ... when` match a line's whole value, with any omitted bits (rules 14 and 17).
- Only the low bits of a number that's wider than its field count, and the report names the first such
  line of each field.
- A loop in a log that lacks a field is folded unless the other log shows the field changing in it. A
  change doesn't count if the next pass keeps the new value, or if it's from the first pass of a loop
  that has been folded in the other log.
- If the other log shows that field taking a new value in each of three passes running, the loop is
  judged as if it had never been a wait. While those passes are under way or have only just ended, it
  isn't folded at all. A value is new if a step changes the field, and not to what it did a pass earlier.
- If the value that ends a wait is unknown or excused, the longer wait's last poll is set beside the
  other's, and the poll that had been is folded in its place. The new pair may be unchecked, and the old
  one no longer is.
- Flags that differ never make a step unchecked, and the step that diverges isn't counted as unchecked.
- The values that shifted handlers inherit, save and restore count as timing, and the report says in how
  many steps they differed.
- If the first pass of a loop changes a register, and the other log never makes that pass, that's a
  divergence.
- A pass began with what the line before it shows. Its own first line is used if a log or a handler begins
  with it, or if lines show the state before and the line before it leads into the loop.
- A log that ends in a wait which the other left has diverged where the logs parted. The report has a
  note if a whole pass was folded.
- If a shifted handler is still in such a wait after `--max-handler` steps, the comparison is
  incomplete, and the report says that it may be stuck.
- If one log ends and the other goes on round a loop to its own end, they only agree if that loop
  changes no value, or is waiting for an interrupt that the first has taken. Otherwise the first has
  stopped short.
- A line that can't be read is an error if the finding depends on what follows it. If a divergence
  comes first, that's reported, and the line is mentioned if it was reached.
- A log with no steps is an error, and so is one whose first step has a carriage return inside it.
- A negative number is read in two's complement. `$`, `0x` and `0b` may begin a number, and `:` and
  `_` may part its digits.
- In `letters`, dots, dashes and underscores are clear bits, so only `?` marks an unknown value. A `:`
  spells no bit, and question marks beside a letter make the line unreadable.
- A label has no value if another follows its padding, and there's a blank anywhere in that, as in
  `A: "B":`. Its own label again is read as a value.
- A plus sign or a bracket that's the layout's separator still ends text after a label.
- A mark that cuts a value short is any one character but a blank, and may be the separator if that's in a
  column's quotes. What it cuts off may have a sign or a `$`. A label with no value, as in `A=#10`, gets no note.
- A cycle counter that moves by half its range or more is taken to have been reset, and that step
  isn't measured.
- The cycles for entering a handler can't be told from those of the step that shares their interval,
  so the two are reported together as "interrupt entry".
- If both logs have a pass of the same length, the emulator's is folded. But where only one log is
  entering a handler, it's the other's.
- If a log's wait is followed by a longer pass that leads nowhere, the logs are said to part after the
  wait. Passes after that point still count as folded.
- While one log is entering a handler, the other's pass is compared as work if a shorter loop shows
  inside it. It's folded all the same if that loop is a pause, and both logs leave the outer loop by the
  same step after different numbers of passes, or if the interrupt would otherwise be too late.
  A loop that has been folded before, with no shorter one inside it, is taken for a wait again.
- Interrupts with the same address are paired in order. Steps of a folded wait don't make one late,
  unless the log ends without it.
- A handler that reaches its own first step again has been interrupted again, unless a `stack` field
  has the value that it had on entry, and the line before doesn't show an interrupt's push.
- A handler that never returns is compared like any other code, if both logs enter it together.
- So is one that's inside 32 others, and then the logs have to enter it together.
- Outside handlers, a shift excuses nothing. If a shifted handler reads memory that the steps in between
  changed, that's a divergence.
- A handler that saves and restores a value isn't named as its writer. But if lines show the state
  before, its return is named for flags or a stack pointer that the step just before it changed too.
- If handlers come in a row, both the previous one's return and the interrupted code's step count as the step
  just before the last interrupt. Only the last return is named beside it.
- The finding is printed at once. The rest of both logs is then read, only to count its lines.
- A marked step whose field is unknown begins nothing and ends nothing. If lines lack a timed field, a
  change is judged from the last value that was shown.
- In judging a wait, what's timed in the pass is left out. The rest of it has to be as it was earlier,
  even if it was timed then.
- While one log is entering a handler, the other's pass isn't folded if it puts a timed value in place of
  one that wasn't, as a wait's first pass does. A `value` has to have been timed in both logs. Once both have
  gone round, only its last step counts.
- If the logs part at a value inside a timed wait, and folding only takes one of them out of the loop, the
  divergence is where they parted.
- If one log has ended, the other's loop changes a value if a step that isn't marked ends a timed one.
- A handler has put a timed value back if it's the one that it began with, bit by bit in numeric `flags`.
  Those may also be as they were before entering changed them, unless the step before wrote them.
- Handlers that are entered together inherit only the timed values that differ, and what an outer one has
  inherited. What a marked step writes inside a handler counts as timed, and not as inherited.
- The note on a timed field goes by the diverging step if the field differs as timed there, and otherwise
  by the one above. It's also given for a timed value that a handler inherited.
- A loop isn't folded while the other log shows omitted bits taking a new value in each of three passes
  running, even if its own log shows them unchanged.
- A step that changes only omitted bits of a timed value ends their being timed, and not the other bits'.
- A copy of an inherited value may have the source's omitted bits as its own log showed them, or in both
  logs as one of them did. Bits that are omitted from the copy's own field may be anything.
- If lines show the state after, the last value that a log showed before a handler is a source of copies even if
  the handler's first step writes that field. If the other log has never shown the field, a copy is unchecked.
  In handlers that are entered together, it's only a source if it's timed or an outer one inherited it.
- The bytes of one copy may come from different inherited values. Text has no bytes to copy.
- Handlers that begin apart only in omitted bits inherit nothing by that, unless timing accounts for it
  (rule 2). It does if a `value` field is timed in both logs, or if the interrupted code has those bits
  different, though from just before one interrupt up to the other they were the same, or a timed `value`.
