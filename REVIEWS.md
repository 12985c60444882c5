# Reviews

## 2027-01-09, at 57209b5

Six bugs were found. None is a panic or lost data.

**Tried, with no fault found:**
- 1,000 pairs of logs of up to 20,000 lines, with mixed layouts, widths, notations, line endings and omitted
  bits. The divergence, last writers and drift were as planted, and the same from a pipe on one core.
- 120,000 scrambled pairs with nested, shifted and unfinished handlers and extreme limits. None crashed or hung.
- A link, a pipe, a folder, an empty log, 300 MB of zeros, a log that shrank while it was read, and the
  program's own report as a log.

**Also tried:** over 40,000 runs of a 6502-like console with random programs, waits and two interrupts, whose
false divergences led to bug 4 and to some of the gaps below; small logs written by hand; and 17 loads of a
million lines, which led to bug 5.

Below, ` / ` parts a log's lines. Unless a layout is given, both logs have the fields in columns, in the order
given. "Interrupts" stands for the map's lines `interrupt F000` and `return op RTI`.

### Bugs, worst first

**1. A value after a label is cut at a comma, a plus or a bracket, and logs that differ are said to agree.**

| Field, beside `pc = column 1` | Emulator | Reference |
|-|-|-|
| `field f text flags`, `f = after F:` | `C000 F:Z+C+` | `C000 F:Z+C-` |
| `field n 16`, `n = after N: decimal` | `C000 N:1,200` | `C000 N:1,999` |
| `field op text kind`, `op = after OP:` | `C000 OP:LD(HL)` | `C000 OP:LD(BC)` |

- Right: a divergence, a refusal, or at least a note (rules 1 and 6). README.md doesn't say that a value ends
  at such a mark, and with `f = column 2` the first is a divergence.
- Got: "the logs agree to their ends" and exit code 0, with nothing under "Not compared". In the same way,
  cycles of `CYC:1,000 / CYC:1,009` against `CYC:1,000 / CYC:1,002` give a drift of "none in the 1 step that
  could be measured".

**2. A shifted handler that writes half of a register pair is called a divergence.** That's ordinary code on
a console like the Game Boy. The fields are `pc 16 address`, `op text kind` and `hl 16`, with `state after`
and interrupts. `LDH` puts C0 in the high byte.

    emulator   8000 NOP 1201 / F000 PUSH 1201 / F001 LDH C001 / F002 POP 1201 / F003 RTI 1201 / 8001 INC 1202 / 8002 NOP 1202
    reference  8000 NOP 1201 / 8001 INC 1202 / F000 PUSH 1202 / F001 LDH C002 / F002 POP 1202 / F003 RTI 1202 / 8002 NOP 1202

- Right: no divergence (rule 2). Both ran the same code, the interrupt is one step apart, and the handler
  restores what it saved. The low byte is just what it inherited. No limit or note covers this.
- Got: "hl differs at emulator line 3 and reference line 4", exit code 1, blaming `LDH`. So it is if a handler
  copies one byte of the pair to an 8-bit register.

**3. A shifted interrupt is called a divergence if a banked register holds its return address,** as on an
ARM. The fields are `pc 16 address`, `op text kind` and `lr 16`, with interrupts.

    emulator   8000 NOP 1234 / F000 RTI 8001 / 8001 NOP 1234 / 8002 NOP 1234
    reference  8000 NOP 1234 / 8001 NOP 1234 / F000 RTI 8002 / 8002 NOP 1234

- Right: no divergence (rule 2). Each `lr` is exactly where its own log resumes, and README.md says that the
  values which shifted handlers begin with may differ.
- Got: "lr differs at emulator line 2 and reference line 3", exit code 1.

**4. A short counted loop is folded before a shifted interrupt, if its log lacks the counter.** The fields are
`pc 16 address`, `op text kind`, `x 8` and `p 8 flags`, with `state after` and interrupts. The emulator's
layout has no `x`.

    emulator   8000 LDX 02 00 / 8001 DEX 01 00 / 8002 BNE 01 00 / 8001 DEX 00 02 / 8002 BNE 00 02 / F000 RTI 00 02 / 8003 NOP 00 02
    reference  8000 LDX 02 00 / F000 RTI 02 00 / 8001 DEX 01 00 / 8002 BNE 01 00 / 8001 DEX 00 02 / 8002 BNE 00 02 / 8003 NOP 00 02

- Right: no divergence (rules 2, 5 and 9), which is the answer with `x` mapped. Both logs make the same two
  passes, and the reference shows `x` changing in each. README.md warns that such a loop may pass for a wait,
  but not that logs with the very same passes may then diverge.
- Got: the emulator's first pass is folded, and then "p differs at emulator line 4 and reference line 3",
  exit code 1. With `x` lacking, 5 of 1,500 runs of the console gave a false divergence, and the four that I
  read were like this.

**5. Two minutes in place of a second, if interrupts come late in a loop that counts in a field that its log
lacks.** The fields are `pc 16 address`, `op text kind` and `x 16`, with interrupts and the default limits.
The emulator's layout has no `x`, and its log is 0.log.

    for s in 0 1; do awk -v s=$s 'BEGIN { for (i = 0; i < 10000000; i++) {
      if (i % 100 == 11 - s) printf "F000 RTI %04X\n", i % 65536
      printf "800%d NOP %04X\n", i % 4, i % 65536 } }' > $s.log; done

- Right: seconds at most for ten million lines. It takes 0.7 s with `x` mapped, or if the emulator is the early
  one. README.md only warns of seconds, and at a `--max-loop` of 100,000.
- Got: the right answer after 111 s. With an interrupt every 20 steps, one million lines took 39 s.

**6. A log that's cut off inside its last line is said to agree,** if the other ends at that step too. The
fields are `pc 16 address` and `a 8`, with `pc = column 1` and `a = after A:`.

    emulator   C000 A:01 / C001 A:       (with no line ending)
    reference  C000 A:01 / C001 A:07

- Right: exit code 3, or at least the note that the line may be cut off, which a divergence there gets (rule 7).
- Got: "the logs agree to their ends" and exit code 0. The only hint is "a is unknown in 1 step".

### Gaps for the owner to decide

README.md or NOTES.md names each of these, and I saw each one happen.

These can give exit code 0 in spite of a real fault:
- **If one log lacks any register, every shifted handler's flags are excused,** even if all the logged values
  began the same. A `SEC` there that doesn't set the carry is a divergence with `y` mapped. Without it the logs
  agree, and the step is called inherited, not unchecked. That sits badly with rule 12.
- **`text` flags ignore case,** so `nvzC` equals `nvZc`, with no note. And `----` is unknown, so it matches
  `Z--C`. The map should have used a width and `letters`, but nothing says so when it's run.
- **Work that changes no logged value is folded:** an extra pass of a loop that stores, or a stray detour such
  as `BNE / STA / JMP / BNE` that only the emulator takes. It's only listed among the waiting loops.
- **A wrong value in a shifted handler passes as inherited** if it looks like a copy, as when `LDA` gives 00
  against 01 and `x` began as 00 against 01.
- **A step that's marked for the flags hides a wrong carry** that it should have left alone.
- **A log that leaves clear flags out is misread** in a `chars` range of their width, so `Z` equals `C`.
- **Bits above the width are dropped, and `A=#10` is unknown.** Both are noted under "Not compared".

These give a divergence for timing alone, or for omitted bits alone:
- **A wait whose first poll succeeds in just one log,** as when the interrupt that it waits for comes just before
  it. This was the console's usual false divergence, in 20 of 1,500 runs where that could happen.
- **A wait that reads noise in omitted bits.** With `omit a 1F`, polls of 01, 02, 03, 04 and 80 in the reference
  against six of 00 and then 80 diverge. With the reference's noise cleared they agree. The ticket says that a
  difference in omitted bits is never a divergence.
- **A copy of omitted flags,** as by `PHP` and `PLA`, and a `timed ... when` whose value differs in omitted bits.
- **A wait on a value that one log lacks,** if the other has one failed poll, or an interrupt after its first.
- **A shifted handler that doesn't restore a register,** or that reads the timed value which it then restores.
- **A log that's cut short in a wait** which the other left. The report does say that it may have been.

One more gives a wrong number: a 16-bit cycle counter that's reset from 59,998 to 2 is taken to have wrapped,
so that step is shown as drifting by 5,536 cycles.
