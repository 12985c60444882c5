# tracediff

Finds the first difference that matters between an emulator's execution trace and a reference
trace. It folds waiting loops, realigns around shifted interrupts, and tells timing drift from
values that really differ. The logs are streamed, and two of 11 million lines each are compared in
about a tenth of a second.

    stet build -o tracediff
    ./tracediff example/console.map example/emulator.log example/reference.csv

The report begins like this. It goes on to list the folded loops, the shifted interrupts, the
fields that couldn't be compared, and what became of every line.

```
Divergence: a differs at emulator line 27 and reference line 21.

             line  pc    op   a   x   y   p  sp  cyc
  emulator     25  C013  SEC  80  03  ?   0  FF  88
  reference    19  C013  SEC  80  03  00  0  FF  71
  emulator     26  C014  ADC  80  03  ?   1  FF  90
  reference    20  C014  ADC  80  03  00  1  FF  73
> emulator     27  C016  STA  90  03  ?   8  FF  92
> reference    21  C016  STA  91  03  00  8  FF  75
                              ^^

Last write of a
  emulator   line 26 (C014 ADC)  80 -> 90
  reference  line 20 (C014 ADC)  80 -> 91

Cycle drift
  kind   steps  net cycles  first in emulator  in reference
  STA   3 of 3          +3  5 at line 19       4 at line 9
```

Either log may be a pipe, or `-` for standard input.

| Exit code | Meaning |
|-|-|
| 0 | The logs agree to their ends, apart from timing. |
| 1 | A value differs, or only one log takes an interrupt. |
| 2 | An argument, the map or a log couldn't be used. |
| 3 | No value differs, but the comparison is incomplete, as when one log ends first. |

## The map

A map declares the fields, and then says where each log has them. See
[example/console.map](example/console.map). A line that begins with `#` is a comment, and the map
writes addresses and values in hex.

| Line | Meaning |
|-|-|
| `field NAME WIDTH [ROLE]` | The width is 1 to 64 bits, or `text` for a word in either case. |
| `state before`, `state after` | Whether a line shows the values from before its step (the default) or after it. Both logs must do the same. |
| `interrupt ADDRESS...` | Where handlers begin. |
| `return FIELD VALUE...` | What marks a handler's last step, as in `return op RTI`. |
| `writes FIELD KIND...` | Kinds of step that write the field. Without this, a write only shows if it changes the value. |
| `log emulator`, `log reference` | Begins that log's layout. |

| Role | Meaning |
|-|-|
| `address` | Where the step's instruction is. It's the only field that's required. |
| `kind` | The opcode or mnemonic. Drift is grouped by it. |
| `value` | A register, or anything else that has to match. This is the default. |
| `flags`, `stack` | Values too. Naming them keeps a shifted handler from being blamed for what it inherits. |
| `cycles` | The cycle counter, which may wrap at its width. |
| `timing` | Anything else that may differ, such as a scanline. |

| Layout line | Meaning |
|-|-|
| `NAME = column 3` | Columns and characters count from 1. |
| `NAME = heading PC` | The column with that name, in the first line that isn't skipped or ignored. |
| `NAME = after A:` | The value that follows a label. |
| `NAME = chars 17-19` | A fixed position, in bytes. |
| `separator ,` | What parts the columns: one character, or `tab`. By default, blanks do. |
| `skip 2` | Passes over the first lines. Use it to start further on, too. |
| `ignore #` | Passes over lines that begin with this. |

After a place, `hex`, `decimal`, `binary` or `letters` (as in `nvUbdIzc`) says how the log writes
the number. Cycles and timing are decimal by default, and the rest hex. Add `per-step` if a log
gives each step's own cycles. A field is unknown if a layout or a line lacks it, or shows `--` or `??`.

## How the logs are lined up

- **Waiting loops.** Where the logs part, one may go round a loop more often. A pass is folded if it
  ends with the values that it began with, and either changes no value on the way or repeats the
  pass that was just compared. If both logs have such a pass, as they may in a short main loop, the
  one with the shorter pass is waiting. A pass may have up to `--max-loop` steps (256). A counter
  that isn't in the map or in either log can't be seen, so look over the list of folded loops.
- **Interrupts.** A handler is set aside until the other log enters the same one, at most
  `--max-shift` compared steps later (1,000), and then the two are compared. It may have up to
  `--max-handler` steps (100,000). Shifted handlers begin with different values, so copies of those,
  the offset between their stacks and their flags may differ. The report counts such steps.
- **Drift.** A step's cycles are compared when both logs go on to the same place.

## Limits

- **Bits above a field's width are dropped,** so `01FD` equals `FD` at 8 bits. A register that an
  emulator forgot to wrap isn't a divergence, but the report names the first such line of each field.
- **A loop in a log that lacks a field is folded,** unless the other log shows that field changing in
  it. So a loop that counts in that field may pass for a wait.
- **What shifted handlers inherit is excused.** A real fault in their flags, or one that looks like a
  copy of an inherited value, only shows once it has another effect.
- **A wait that only one log enters is a divergence** if its first pass changes a register, even
  though the cause may be timing alone.
- **A log that ends in a wait which the other left is a divergence,** though it may only have been
  cut short.
- **A main loop can pass for a wait** if its rounds repeat exactly. That happens if it's shorter
  than a pass of a wait that changes no logged value, which can cause a false divergence. Around a
  shifted interrupt, a round may be folded if the interrupt would otherwise be too late, if no wait
  shows in the loop within `--max-loop` steps, or if only whole rounds of it have been folded so
  far. And rounds after a divergence may be counted as folded.

## Speed

[slow/load.sh](slow/load.sh) writes two logs of 11 million lines, 1 GB in all, and times the program
on them. On four cores with AVX-512, and with the files in the system's cache, that takes 65 to
110 ms and 6 MB. About half of the time is the system copying the files. Up to six cores are used,
and `STET_CORES=1` keeps it to one. The report is the same with any number.

- **Reading.** A *stencil* is cut from one line, and reads others of the same shape into short rows
  of bytes with a few vector instructions each. Other cores do that for the pieces ahead.
- **Comparing.** Runs of steps that agree, and the repeats of a waiting loop's pass, are compared on
  those rows. Wherever there's something to decide, the steps are unpacked and taken one at a time.

So it slows to a few million lines a second if runs are very short: when every few lines there's an
ignored line, a value that only some lines show, or a word of over 8 bytes. If the words in the first
4 KB of both logs all have one size, any longer one counts as such a word.

## What's proved and what's tested

Proved, for every input, of the rules that decide about single lines and steps:
- Two steps differ in exactly those fields that aren't timing and are known and unequal in both.
- A number that's read fits its width, and cutting one to a width keeps exactly its low bits.
- A pass that's accepted as waiting ends with every logged value as it was when the logs last
  agreed, and holds no value that wasn't in a step that agreed.
- A shift never excuses a different address or kind.

Checked on every run: the counts in the report add up to the number of lines in each log.

Most lines and steps don't go through those rules. That stencils read the same values, that runs are
compared and measured the same, and that a pass's repeats can be folded with it, is only tested. The
tests compare each with its plain version on generated logs.

Also only tested: reading the map and the digits, sharing the reading among cores, finding the loops
and handlers, telling which log is waiting and whether a pass is work, the walk that uses the proved
rules, which values a shift excuses, the last writer, drift and the report. That includes a toy
console and a short polling loop, which are both run with generated timing and planted faults, and
two logs of two million lines.
