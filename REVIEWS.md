# Reviews

Bugs 1, 2, 7, 9 and 10 have since been mended, as far as README.md says. Of those, a number that a mark cuts
is only noted (1), a log that lacks a field keeps its limits (7), and a copy of a register that neither log
has is still a divergence (9). The other bugs are open.

## 2027-01-09, at 57209b5

Six bugs were found. None is a panic or lost data.

**Tried, with no fault found:**
- 1,000 pairs of logs of up to 20,000 lines, with mixed layouts, widths, notations, line endings and omitted
  bits. The divergence, last writers and drift were as planted, and the same from a pipe on one core.
- 120,000 scrambled pairs with nested, shifted and unfinished handlers and extreme limits. None crashed or hung.
- A link, a pipe, a folder, an empty log, 300 MB of zeros, a log that shrank while it was read, and the
  program's own report as a log.

**Also tried:** over 40,000 runs of a 6502-like console with random programs, waits and two interrupts, whose
false divergences led to bug 4 and to some of the gaps below; small logs written by hand; and 17 loads of a
million lines, which led to bug 5.

Below, ` / ` parts a log's lines. Unless a layout is given, both logs have the fields in columns, in the order
given. "Interrupts" stands for the map's lines `interrupt F000` and `return op RTI`.

### Bugs, worst first

**1. A value after a label is cut at a comma, a plus or a bracket, and logs that differ are said to agree.**

| Field, beside `pc = column 1` | Emulator | Reference |
|-|-|-|
| `field f text flags`, `f = after F:` | `C000 F:Z+C+` | `C000 F:Z+C-` |
| `field n 16`, `n = after N: decimal` | `C000 N:1,200` | `C000 N:1,999` |
| `field op text kind`, `op = after OP:` | `C000 OP:LD(HL)` | `C000 OP:LD(BC)` |

- Right: a divergence, a refusal, or at least a note (rules 1 and 6). README.md doesn't say that a value ends
  at such a mark, and with `f = column 2` the first is a divergence.
- Got: "the logs agree to their ends" and exit code 0, with nothing under "Not compared". In the same way,
  cycles of `CYC:1,000 / CYC:1,009` against `CYC:1,000 / CYC:1,002` give a drift of "none in the 1 step that
  could be measured".

**2. A shifted handler that writes half of a register pair is called a divergence.** That's ordinary code on
a console like the Game Boy. The fields are `pc 16 address`, `op text kind` and `hl 16`, with `state after`
and interrupts. `LDH` puts C0 in the high byte.

    emulator   8000 NOP 1201 / F000 PUSH 1201 / F001 LDH C001 / F002 POP 1201 / F003 RTI 1201 / 8001 INC 1202 / 8002 NOP 1202
    reference  8000 NOP 1201 / 8001 INC 1202 / F000 PUSH 1202 / F001 LDH C002 / F002 POP 1202 / F003 RTI 1202 / 8002 NOP 1202

- Right: no divergence (rule 2). Both ran the same code, the interrupt is one step apart, and the handler
  restores what it saved. The low byte is just what it inherited. No limit or note covers this.
- Got: "hl differs at emulator line 3 and reference line 4", exit code 1, blaming `LDH`. So it is if a handler
  copies one byte of the pair to an 8-bit register.

**3. A shifted interrupt is called a divergence if a banked register holds its return address,** as on an
ARM. The fields are `pc 16 address`, `op text kind` and `lr 16`, with interrupts.

    emulator   8000 NOP 1234 / F000 RTI 8001 / 8001 NOP 1234 / 8002 NOP 1234
    reference  8000 NOP 1234 / 8001 NOP 1234 / F000 RTI 8002 / 8002 NOP 1234

- Right: no divergence (rule 2). Each `lr` is exactly where its own log resumes, and README.md says that the
  values which shifted handlers begin with may differ.
- Got: "lr differs at emulator line 2 and reference line 3", exit code 1.

**4. A short counted loop is folded before a shifted interrupt, if its log lacks the counter.** The fields are
`pc 16 address`, `op text kind`, `x 8` and `p 8 flags`, with `state after` and interrupts. The emulator's
layout has no `x`.

    emulator   8000 LDX 02 00 / 8001 DEX 01 00 / 8002 BNE 01 00 / 8001 DEX 00 02 / 8002 BNE 00 02 / F000 RTI 00 02 / 8003 NOP 00 02
    reference  8000 LDX 02 00 / F000 RTI 02 00 / 8001 DEX 01 00 / 8002 BNE 01 00 / 8001 DEX 00 02 / 8002 BNE 00 02 / 8003 NOP 00 02

- Right: no divergence (rules 2, 5 and 9), which is the answer with `x` mapped. Both logs make the same two
  passes, and the reference shows `x` changing in each. README.md warns that such a loop may pass for a wait,
  but not that logs with the very same passes may then diverge.
- Got: the emulator's first pass is folded, and then "p differs at emulator line 4 and reference line 3",
  exit code 1. With `x` lacking, 5 of 1,500 runs of the console gave a false divergence, and the four that I
  read were like this.

**5. Two minutes in place of a second, if interrupts come late in a loop that counts in a field that its log
lacks.** The fields are `pc 16 address`, `op text kind` and `x 16`, with interrupts and the default limits.
The emulator's layout has no `x`, and its log is 0.log.

    for s in 0 1; do awk -v s=$s 'BEGIN { for (i = 0; i < 10000000; i++) {
      if (i % 100 == 11 - s) printf "F000 RTI %04X\n", i % 65536
      printf "800%d NOP %04X\n", i % 4, i % 65536 } }' > $s.log; done

- Right: seconds at most for ten million lines. It takes 0.7 s with `x` mapped, or if the emulator is the early
  one. README.md only warns of seconds, and at a `--max-loop` of 100,000.
- Got: the right answer after 111 s. With an interrupt every 20 steps, one million lines took 39 s.

**6. A log that's cut off inside its last line is said to agree,** if the other ends at that step too. The
fields are `pc 16 address` and `a 8`, with `pc = column 1` and `a = after A:`.

    emulator   C000 A:01 / C001 A:       (with no line ending)
    reference  C000 A:01 / C001 A:07

- Right: exit code 3, or at least the note that the line may be cut off, which a divergence there gets (rule 7).
- Got: "the logs agree to their ends" and exit code 0. The only hint is "a is unknown in 1 step".

### Gaps for the owner to decide

README.md or NOTES.md names each of these, and I saw each one happen.

These can give exit code 0 in spite of a real fault:
- **If one log lacks any register, every shifted handler's flags are excused,** even if all the logged values
  began the same. A `SEC` there that doesn't set the carry is a divergence with `y` mapped. Without it the logs
  agree, and the step is called inherited, not unchecked. That sits badly with rule 12.
- **`text` flags ignore case,** so `nvzC` equals `nvZc`, with no note. And `----` is unknown, so it matches
  `Z--C`. The map should have used a width and `letters`, but nothing says so when it's run.
- **Work that changes no logged value is folded:** an extra pass of a loop that stores, or a stray detour such
  as `BNE / STA / JMP / BNE` that only the emulator takes. It's only listed among the waiting loops.
- **A wrong value in a shifted handler passes as inherited** if it looks like a copy, as when `LDA` gives 00
  against 01 and `x` began as 00 against 01.
- **A step that's marked for the flags hides a wrong carry** that it should have left alone.
- **A log that leaves clear flags out is misread** in a `chars` range of their width, so `Z` equals `C`.
- **Bits above the width are dropped, and `A=#10` is unknown.** Both are noted under "Not compared".

These give a divergence for timing alone, or for omitted bits alone:
- **A wait whose first poll succeeds in just one log,** as when the interrupt that it waits for comes just before
  it. This was the console's usual false divergence, in 20 of 1,500 runs where that could happen.
- **A wait that reads noise in omitted bits.** With `omit a 1F`, polls of 01, 02, 03, 04 and 80 in the reference
  against six of 00 and then 80 diverge. With the reference's noise cleared they agree. The ticket says that a
  difference in omitted bits is never a divergence.
- **A copy of omitted flags,** as by `PHP` and `PLA`, and a `timed ... when` whose value differs in omitted bits.
- **A wait on a value that one log lacks,** if the other has one failed poll, or an interrupt after its first.
- **A shifted handler that doesn't restore a register,** or that reads the timed value which it then restores.
- **A log that's cut short in a wait** which the other left. The report does say that it may have been.

One more gives a wrong number: a 16-bit cycle counter that's reset from 59,998 to 2 is taken to have wrapped,
so that step is shown as drifting by 5,536 cycles.

## 2027-01-09, second review, at fc208e7

Eleven more bugs were found, in the same code. None is a panic or lost data. The notation is as above, and
"two interrupts" stands for `interrupt F000 F100` and `return op RTI`. The fields begin with `pc 16 address`
and `op text kind`.

**Tried:** about 60,000 runs of a new console with subroutines, a stack, six kinds of wait, two interrupts that
nest, and logs that lack a field or show only what was written. Also 24 loads of up to two million lines, named
pipes, and small logs written by hand.

**No fault was found** in waits with two or more failed polls, no interrupt and no field lacking. Drift was never
put down to the wrong kind of step, and where `writes` was declared, a fault planted in the main code was always
put down to its own step. Lines of 64 registers, idle loops and handlers that never return were fast. A UTF-16
or gzipped log was refused, and a full disk was reported.

### Bugs, worst first

**7. A plain `LDA / CMP / BNE` wait is called a divergence, if one log has just one failed poll.** It only takes
the carry being set on the way in. The fields are `a 8` and `p 8 flags`, with `state after`. Both logs begin

    8000 SEC 00 01 / 8001 LDA 00 03 / 8003 CMP 00 80 / 8005 BNE 00 80

The reference alone goes on with `8001 LDA 00 02 / 8003 CMP 00 80 / 8005 BNE 00 80`, and then both end with

    8001 LDA 01 00 / 8003 CMP 01 03 / 8005 BNE 01 03 / 8007 NOP 01 03

- Right: no divergence (rules 2 and 8), which is the answer with that extra pass in both and more in one.
  Both logs enter the wait and make its first pass, and neither lacks a field, so no limit in README.md applies.
- Got: "a, p differ at emulator line 5 and reference line 5", exit code 1. So it is with `state before`, or with
  just `timed a when pc 8001`. With 1 to 6 failed polls in each wait, 413 of 1,000 runs gave a false divergence.
- With `state before` and a log that lacks `p`, it also happens with two failed polls against three.

**8. Two interrupts that nest in opposite orders are never paired.** The map has two interrupts.

    emulator   8000 NOP / F000 CLI / F100 CLI / F101 RTI / F001 RTI / 8001 NOP
    reference  8000 NOP / F100 CLI / F000 CLI / F001 RTI / F101 RTI / 8001 NOP

- Right: the logs agree (rule 2). Each runs both handlers, and only the order of their arrival differs.
- Got: "the emulator takes an interrupt at line 2, and the reference's log ends without it", exit code 3. With
  1,100 more steps in both, it's a divergence, with exit code 1. A value that really differs in one of those
  handlers is passed over, with "no value differs" (rule 1).

**9. A shifted handler that restores a register diverges, if both logs only show a register when it's written.**
The field is `a 8`, with `a = after A:`, `state after` and interrupts.

    emulator   8000 LDA A:01 / 8001 NOP / F000 PHA / F001 PLA A:01 / F002 RTI / 8002 LDA A:02 / 8003 NOP / 8004 NOP
    reference  8000 LDA A:01 / 8001 NOP / 8002 LDA A:02 / 8003 NOP / F000 PHA / F001 PLA A:02 / F002 RTI / 8004 NOP

- Right: no divergence (rules 2 and 5). Each handler puts back just what its own log last showed.
- Got: "a differs at emulator line 4 and reference line 6", exit code 1. So it is if a handler copies a declared
  register that neither log has, as by `TXA`. If only one lacks it, that's unchecked, with exit code 3.

**10. If `RTI` fails to restore the flags, the step before the interrupt is blamed.** The field is `p 8 flags`,
with interrupts, `state before` and `writes p RTI`. The emulator's `RTI` leaves the interrupt flag, 04, set.

    emulator   8000 STA 20 / F000 SEC 24 / F001 RTI 25 / 8001 NOP 24
    reference  8000 STA 20 / F000 SEC 24 / F001 RTI 25 / 8001 NOP 20

- Right: the last write is `RTI`, on line 3. It's declared to write `p`, it changed it, and it's the first step
  whose result differs between the logs.
- Got: the right divergence, but "Last write of p: emulator line 1 (8000 STA) 20 -> 24", with no doubt shown.
  The handler's steps are left out of the table, too. It's the same without `writes`, or with a shift.

**11. A label inside an operand is read in place of the register.** The field is `es 16`, with `es = after ES:`.

    emulator   0100 MOV AX,ES:0040 ES:B800
    reference  0100 MOV ES:B800

- Right: agreement, or a refusal of the line as ambiguous. README.md doesn't say that the first match is taken.
- Got: "es differs", 0040 against B800, exit code 1. Against `0100 MOV AX,ES:0040 ES:A000`, "the logs agree",
  with exit code 0 and no note (rule 1).

**12. A log diverges from itself, if one layout lacks the stack and a handler begins with a wait.** The field is
`sp 8 stack`, which the emulator's layout lacks, with interrupts. Both logs are

    8000 NOP FF / F000 BVC FC / F000 BVC FC / F002 RTI FC / 8001 NOP FF

- Right: the logs agree (rule 5), which is the answer if both layouts have `sp`, or if neither has.
- Got: "pc, op differ at emulator line 5 and reference line 4", exit code 1.

**13. It hangs if one program writes both logs to pipes.** The map has just `pc = column 1`. After `mkfifo a b`:

    seq 3 | tee a b >/dev/null & tracediff MAP a b
    awk 'BEGIN { for (i = 0; i < 2000000; i++) { printf "%04X\n", i % 65536
      printf "%04X\n", (i == 5 ? 9 : i % 65536) > "b" } }' | tracediff MAP b -

- Right: an answer, since "either log may be a pipe". `cmp a b` and `diff a b` both finish the first, and the
  second finishes if the logs don't differ.
- Got: the first prints nothing, and the second prints the divergence. Both then hang, until they're killed.

**14. Some logs take minutes in place of seconds.** The answers were right.
- *Shifted bursts of interrupts,* as when a request is held for a while: 77 s for a million lines, against 1.7 s
  for 0.log against itself. With 200 in each burst, 350,000 lines take 3.8 s. The map has interrupts.

      for s in 0 1; do awk -v s=$s 'BEGIN { for (i = 0; i < 150000; i++) { printf "%04X NOP\n", i % 300
        if (i % 300 == s) for (k = 0; k < 900; k++) print "F000 NOP\nF001 RTI" } }' > $s.log; done

- *Lines that each show one of 32 registers at random,* as in `0005 r17=00000005` with `r17 = after r17=`: 50 s
  for ten million against themselves. README.md promises a few million lines a second for such logs.
- *Bug 5, with omitted bits:* map `x` in both logs, with `omit x 7FFF`, and let it be 0 in the emulator's and
  `i % 32768` in the reference's. A million lines take 18 s, and the ticket allows seconds for ten million.

**15. An interrupt that's one step late is called missed, if long handlers come in a row.** Each log has four
handlers of 40,002 steps, one straight after another. The emulator's come before `8001 NOP`, and the
reference's after it.

- Right: the logs agree (rule 2), since each handler is within both limits as README.md gives them.
- Got: "the reference doesn't take it in time (see --max-shift)", exit code 1. Raising that doesn't help, but
  `--max-handler 200000` does.

**16. A shifted handler's stack pointer can be blamed, if another handler follows it at once.** The field is
`sp 8 stack`, with `state before` and two interrupts. It came up in about one run in a thousand at most.

    emulator   9000 PHA FD / 9001 PLA FC / 9002 RTS FD / F000 RTI FC / F100 RTI FC / 8001 NOP FF
    reference  9000 PHA FD / F000 RTI F9 / 9001 PLA FC / 9002 RTS FD / F100 RTI FC / 8001 NOP FF

- Right: no divergence (rule 2). Each entry pushes three bytes, on stacks that were at FF and FC.
- Got: "sp differs at emulator line 4 and reference line 2", exit code 1.

**17. An unreadable line in a wait's first extra pass gives a divergence.**

    emulator   8000 BIT / 8001 BPL / 8000 BIT / vblank / 8001 BPL / 8002 NOP
    reference  8000 BIT / 8001 BPL / 8002 NOP

- Right: exit code 2, as it is a pass later, since the finding depends on what follows that line (NOTES.md).
  With `ignore vblank`, the logs agree.
- Got: "pc, op differ at emulator line 3 and reference line 3", exit code 1. The line is mentioned below that.

### More gaps for the owner to decide

README.md or NOTES.md names each of these or implies it, and I saw each one happen.

These give exit code 1 or 3 for timing alone:
- **Two sources that share a handler's address, and arrive in the other order,** are compared with each other.
  That's the usual design on a 6502.
- **A longer wait that takes one more interrupt,** as from a timer, is a missed interrupt.
- **Two interrupts that swap places in an idle loop,** if one is over `--max-shift` idle steps late. The report
  blames the other, though that came at almost the same step in both. Without the swap, the logs agree.
- **A shifted handler that works out a value from what it inherited,** as by `TSX / INX`.
- **A round of a short main loop is folded around a shifted interrupt,** and then one log "ends first". That was
  so in about 15 of 8,000 runs with timed waits, and in those that I read, the loop's own wait was folded too.

And these mislead in other ways:
- **A wrong branch just before an interrupt is blamed on `RTI`,** as the last write of the address.
- **A colon is just dropped from a number,** so `1:100` differs from `01:0100`, and `1:1234` equals `11:234`.
- **`skip` can't start further on in a log with headings,** since it skips the header too. That's exit code 2.
