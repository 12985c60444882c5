# tracediff

When you write an emulator, you can check it by logging every step that it executes, and setting that log beside
one from a machine that you trust. A plain diff is no use for that, since the logs are laid out differently, wait
for different times and take their interrupts at different steps. tracediff looks past all that. It shows the
first value that really differs, the step that wrote it, and the kinds of step whose cycle counts drift.

The comparison's main rules are [proved, and the rest are tested](#whats-proved-and-whats-tested).

## An example

These three files are in [example/short](example/short). The emulator wrote emulator.log:

```
C000 BIT $2002 A:80 CYC:0
C003 BPL $C000 A:80 CYC:4
C000 BIT $2002 A:80 CYC:7
C003 BPL $C000 A:80 CYC:11
C005 STA $0200 A:80 CYC:13
C008 ADC #$11  A:80 CYC:18
C00A RTS       A:90 CYC:20
```

The trusted machine wrote reference.csv:

```
clock,address,mnemonic,acc
7,0xc000,bit,128
11,0xc003,bpl,128
13,0xc005,sta,128
17,0xc008,adc,128
19,0xc00a,rts,145
```

You write a *map*, console.map, which declares the fields and says where each log has them:

```
field pc  16   address
field op  text kind
field a   8
field cyc 32   cycles

log emulator
  pc  = column 1
  op  = column 2
  a   = after A:
  cyc = after CYC:

log reference
  separator ,
  pc  = heading address
  op  = heading mnemonic
  a   = heading acc decimal
  cyc = heading clock
```

From the top of the project, build the program and run it:

```
stet build -o tracediff
./tracediff example/short/console.map example/short/emulator.log example/short/reference.csv
```

The emulator went round the wait at C000 once more, which is no fault, so that pass is *folded* away. But its
`ADC` gave the wrong sum, and its `STA` took a cycle too long:

```
Divergence: a differs at emulator line 7 and reference line 6.

             line  pc    op   a   cyc
  emulator      5  C005  STA  80  13
  reference     4  C005  STA  80  13
  emulator      6  C008  ADC  80  18
  reference     5  C008  ADC  80  17
> emulator      7  C00A  RTS  90  20
> reference     6  C00A  RTS  91  19
                              ^^

Last write of a
  emulator   line 6 (C008 ADC)  80 -> 90
  reference  line 5 (C008 ADC)  80 -> 91

Cycle drift
  kind   steps  net cycles  first in emulator  in reference
  STA   1 of 1          +1  5 at line 5        4 at line 4

Extra passes of waiting loops
  loop at  emulator  reference
  C000            1          0

Lines
  emulator  reference
         5          5  compared
         2          0  folded, as extra passes of a waiting loop
         0          1  the header
         7          6  in all
```

[example/console.map](example/console.map) and the two logs beside it are a longer example, with flags and an
interrupt.

## Running it

    tracediff MAP EMULATOR REFERENCE [--max-loop N] [--max-shift N] [--max-handler N]

Either log may be a pipe, or `-` for standard input, though [two pipes can hang](#a-run-can-be-slow-or-hang).
The options are explained under [How the logs are lined up](#how-the-logs-are-lined-up).

| Exit code | Meaning |
|-|-|
| 0 | The logs agree to their ends, apart from timing and omitted bits. |
| 1 | A value differs, or only one log takes an interrupt. |
| 2 | An argument, the map or a log couldn't be used. |
| 3 | The comparison is incomplete, as when one log ends first or a value couldn't be checked. |

## The map

A map describes the machine, and then gives each log's layout. A line that begins with `#` is a comment, and
addresses and values are in hex.

| Line | Meaning |
|-|-|
| `field NAME WIDTH [ROLE]` | Declares a field. Its width is 1 to 64 bits, or `text` for a word in either case. |
| `state before`, `state after` | Says whether a line shows the values from before its step (the default) or after it. Both logs must do the same. |
| `interrupt ADDRESS...` | Says where the handlers of interrupts begin. |
| `return FIELD VALUE...` | Picks out a handler's last step, as in `return op RTI`. |
| `writes FIELD KIND...` | Lists kinds of step that write the field. Without this, a write only shows if it changes the value. |
| `timed FIELD when OTHER VALUE...` | Marks steps that write a [timed value](#timed-values) to a `value` or `flags` field. Both logs must have OTHER. |
| `omit FIELD BITS` | [Omits some bits](#omitted-bits) of a numeric `value` or `flags` field. |
| `log emulator`, `log reference` | Begins that log's layout. |

| Role | Meaning |
|-|-|
| `address` | This is where the step's instruction is. It's the only field that's required. |
| `kind` | This is the opcode or mnemonic. Drift is grouped by it. |
| `value` | This is a register, or anything else that has to match. It's the default. |
| `flags`, `stack` | These are values too. Naming them keeps a handler from being blamed for what it inherits. |
| `cycles` | This is the cycle counter, which may wrap at its width. |
| `timing` | This is anything else that may differ, such as a scanline. |

| Layout line | Meaning |
|-|-|
| `NAME = column 3` | Reads a column. Columns and characters count from 1. |
| `NAME = heading PC` | Reads the column with that name, in the first line that isn't skipped or ignored. Case only matters if it tells two columns apart. |
| `NAME = after A:` | Reads the value that follows a label. It's unknown if blanks and then another label of this layout follow. |
| `NAME = chars 17-19` | Reads a fixed range of bytes. |
| `separator ,` | Parts the columns at one character, or at a `tab`, outside a column's double quotes. By default, blanks part them. |
| `skip 2` | Passes over the first lines. |
| `ignore #` | Passes over lines that begin with this. |

After a place, `hex`, `decimal`, `binary` or `letters` (as in `nvUbdIzc`) says how the log writes the number.
Cycles and timing are decimal by default, and the rest are hex. Add `per-step` if a log gives each step's own
cycles. A field is *unknown* if a layout or a line lacks it, or shows `--` or `??`.

## The finer rules

[NOTES.md](NOTES.md) has the rules that must always hold, and those for rarer cases.

### How the logs are lined up

**Waits.** Where the logs part, one may go round a loop more often. A pass is folded if it ends with the values
that it began with, and either changes no value on the way or repeats the pass that was just compared. It still
repeats that one if, wherever they differ, each shows what it began with, as when a first pass keeps a carry from
before the loop. Numeric `flags` go bit by bit. If both logs have such a pass, the one with the shorter is
waiting. A pass may have up to `--max-loop` steps (256).

**Last polls.** If a log lacks the value that ends a wait, or a shift excuses it, a poll that fails may be paired
with one that succeeds. The longer wait's last poll then takes its place, the old one is folded, and what was
noted of the old pair is taken back.

**Interrupts.** A handler is set aside until the other log enters the same one, at most `--max-shift` compared
steps later (1,000), and then the two are compared. It may have up to `--max-handler` steps (100,000). Handlers
that interrupt different steps are *shifted*, and begin with different values, which they *inherit*. So copies of
those, the offset between their stacks and their flags may differ. The report counts such steps.

**Copies.** A value is also a copy if each byte in which it differs is a byte of an inherited value, the same one
in both logs. So a handler may write half of a register pair. Where a log doesn't show what a handler began with,
the value that it last showed is a source of copies too. If a value differs and can only be a copy of one that a
log lacks, its step is *unchecked*. It's counted under "Not compared", and logs that would otherwise agree get exit
code 3.

**Returns.** If a log diverges straight after a return, and the last write seems to be the step just before that
interrupt, either may be at fault. So the report names both, for `flags`, `stack` or a field that the return is
declared to write.

**Drift.** A step's cycles are compared when both logs go on to the same place.

### Timed values

A game may wait for a scanline by reading its number, which differs between the logs for no fault of the
emulator's:

    8001  LDA $4006
    8004  CMP #$90
    8006  BNE $8001

Mark each step for the fields that it writes such a value to. Here the load writes `a` and the flags, and the
comparison writes the flags:

    timed a when pc 8001
    timed p when pc 8001 8004

A marked step writes its field, even if it doesn't change it. The value is then *timed* until a step that isn't
marked for that field changes it, or is declared by `writes` to write it. In numeric `flags`, a change only ends
this for the bits that changed. Copies, and values worked out from it, aren't timed unless you mark those steps
too. A value that a handler leaves alone or puts back stays timed.

A difference is passed over where it's timed in both logs, and the report counts it under "Timed values". In a
wait, timed values count as timing, even if only one log has the field. Handlers inherit timed values that differ,
and those steps are counted under "Interrupts". If a field differs as timed at a divergence, or in the step above
it, a note names the marked steps that wrote it.

### Omitted bits

An emulator may keep a spare bit of its flags set, where the reference writes a dash, as in `P:24` and `nv--dIzc`.
The line `omit p 30` leaves those bits out of the comparison. Several lines for one field add up, and they have to
leave it a bit to compare. The report lists the omitted bits under "Not compared", and shows values with them
clear. A step that changes only them isn't named as the last write, unless it's declared or marked to write the
field.

### Labels and letters

After a label, a value has letters, digits and any of `$ - . ? _ :`. Text also takes in plus signs, opening round
or square brackets, and each closing one that matches one of those. So `OP:LD(HL)` is `LD(HL)`, and `[OP:NOP]` is
`NOP`. Any other punctuation ends a value, since `PPU:241,123` holds two numbers. If one such character, other
than the separator, parts a value from a word or a number that no `:` or `=` directly follows, the report notes
the first line where the field is "cut short by a mark". So `N:1,200` gets a note, and `A:01,X:02` doesn't. The
note doesn't change the exit code.

If a `chars` range in `letters` has just as many characters as its field has bits, each blank in it is a clear
bit, and so is each character that's missing because the line ends inside it. Any other value in `letters` that
spells too few bits makes its line unreadable, unless it's empty, and so unknown.

## Limits

### A fault can be missed

In reading the logs:
- Bits above a field's width are dropped, so `01FD` equals `FD` at 8 bits. The report names the first such line
  of each field.
- A colon is dropped from a number, so `1:1234` equals `11:234`, and `1:100` differs from `01:0100`.
- Flags in `text` ignore case, so `nvzC` equals `nvZc`, and `----` is unknown. Give them a width and `letters`.
- A log that leaves clear flags out, and so moves the others, is misread in a `chars` range of their width.
- A label is read where it first matches, even in an operand, as in `MOV AX,ES:0040 ES:B800`.
- After a label, blanks, `=`, `:` and quotes are passed over. So in `A: B:01` the next label is read as the value
  if the layout doesn't have it, and in `A:B:01` even if it does. A value that's spelled like another label, after
  a blank, is unknown. So is one that begins with other punctuation, as in `A=#10`, unless the label has that.
- What punctuation cuts from a labelled value isn't compared, so `N:1,200` equals `N:1,999`. There's no note if a
  blank or more punctuation comes between, as in `OP:LD A` or `OP:LD,(HL)`, or if no word follows, as in `F:Z*`.
  Use a column or a range for those.
- A last line that's cut off counts as a step if it can be read, so the logs may agree if both end there.

In loops:
- Work that changes no logged value is folded, such as an extra pass that only stores, or a detour that comes
  back. So look over the report's list of folded loops.
- A loop that counts in a field that its log lacks may pass for a wait, unless the other log shows the field
  taking a new value in each of three passes running. One or two are often enough, but not if the loop has been
  folded in the other log before.

In shifted handlers:
- A wrong flag is excused if the handlers inherit anything, even a register that one log lacks. So is a wrong
  value that looks like a copy. Such a fault only shows once it has another effect.
- A wrong value that the first step loads passes as inherited, if lines show the state after and neither log
  shows that register on the line before.
- An unchecked step may be right or wrong. If one log lacks a register, any value looks like a copy where the
  other log's equals what it has in that register. So even a handler that only saves it gives exit code 3.
- In logs that only show writes, a wrong value may be called unchecked, though both logs showed every register
  earlier.

With timed values:
- A wrong value that a marked step writes goes unseen until it has another effect, so mark as few steps as you
  can. A step that's marked for the flags makes all of them timed, even those that it leaves alone.

### There can be a false alarm

Each of these can be called a divergence, unless it says otherwise.

In waits:
- Only one log enters a wait, and its first pass changes a register that isn't timed. If a poll may succeed at
  once, mark it as timed.
- One log has just one failed poll, and its first pass copies or works on a value from before the loop, or keeps
  only part of one that isn't numeric `flags`.
- A log lacks a field, and the other has just one failed poll, which changes that field and so looks like
  counting. So it is with two, if the first pass keeps something in that field from before the loop. Rarely,
  folding the other log's polls up to an interrupt has the same effect.
- A short loop counts in a field that its log lacks, and a pass of it is folded before a shifted interrupt.
- A main loop's rounds repeat exactly, and are shorter than a pass of a wait that changes no logged value. The
  main loop is then taken for the wait.
- A log was cut short in a wait which the other left, or has an unreadable line in a wait's first extra pass.

Around interrupts:
- A longer wait takes one more interrupt, as from a timer.
- Two sources share a handler's address and arrive in the other order, so they're compared with each other.
- Two interrupts nest in opposite orders. They're never paired or compared, and near the logs' ends that gives
  exit code 3.
- Two interrupts swap places in an idle loop, and one is over `--max-shift` idle steps late. The report blames
  the other.
- Shifted handlers come in a row, and together have more than `--max-handler` steps. The report points to
  `--max-shift`, but it's the other limit that you have to raise.
- Just one layout lacks the stack pointer, and a handler begins with a wait.

In shifted handlers:
- A handler doesn't restore a register, so the steps between the two interrupts differ.
- A handler works something out from an inherited value, as by `TSX` and `INX`. So it is if it copies less than a
  byte, one byte of a stack pointer that has moved since the entry, or a register that neither log has.
- A handler reads the timed value which it then restores.
- A banked register holds the return address, as on an ARM.
- Another handler follows at once, and then the stack pointer is occasionally blamed.
- The logs only last showed a value, and the handlers inherit no other. That excuses copies of it, but not flags
  that are set by restoring it, or the offset between stacks that neither entry shows. And if a step changed it
  unseen, the old value is taken for the source.

With timed values:
- Timed flags hide a poll that isn't marked, if it happens to leave them as it found them. That rarely matters,
  and only around an interrupt, but mark the poll too.
- An interrupt comes straight after a marked step, and lines show the state before. The flags that entering the
  handler changes aren't timed afterward, nor are any in `text` flags.
- An interrupt comes before a wait's first timed value, and so isn't waited for. The passes that both logs go on
  to make count toward `--max-shift`.
- Logs that end just at a successful poll that's marked as timed may get "log ends first", with exit code 3.

With omitted bits:
- Extra passes of a loop change omitted bits, which counts as changing a value. If those depend on timing, mark
  the steps as timed.
- Omitted bits are copied to a field that doesn't omit them, and no handler inherited them.
- The logs differ in omitted bits of a value that `return` or `timed ... when` goes by. Those match the whole
  value, so list both.

### The report can mislead

- Around a shifted interrupt, a round of a short main loop may be folded if the rounds repeat exactly. That
  happens if the interrupt would otherwise be too late, if no wait shows in the loop within `--max-loop` steps, or
  if only whole rounds of it have been folded so far. That log is then a round ahead. So it may be said to end
  first, or to diverge where it leaves the loop, ahead of a wrong value that the other goes on to show.
- After a wrong value in a short main loop whose rounds are all alike, the other log may be called stuck. Rounds
  after a divergence may also be counted as folded.
- A return's fault is put down to the step before its interrupt, with no doubt shown, if the logs don't diverge
  straight after the return, or if the field isn't `flags`, `stack` or one that `writes` declares for it.
- A wrong branch just before an interrupt is blamed on the handler's return.
- A cycle counter that's reset from the top half of its range may be taken to have wrapped, which shows as drift.
- Flags that are blank when clear need a `chars` range of just their width. Anywhere else the line is refused, or
  its flags are unknown if all are blank, and a blank column shifts those after it.
- After a label, text takes in a bracket that touches it, as in `OP:NOP[2]`.
- `skip` passes over the header too, so using it to start further on in a log with headings gives an error.

### A run can be slow, or hang

- It can hang if one program writes both logs to pipes, either at the start or after the finding is printed.
  Send one of the logs to a file.
- Interrupts that come late in a loop that counts in a field that its log lacks, or in omitted bits, can take
  from 10 to 40 seconds for each million lines. Even without interrupts, the time for such a loop grows with the
  square of `--max-loop`, and is seconds when that's 100,000.
- Shifted bursts of hundreds of interrupts can take over a minute for a million lines.
- A million lines can take several seconds if each shows just one of many registers, or if every round of a short
  main loop has a wait of another length.
- It slows to a few million lines a second at best if every few lines there's an ignored line, a value that only
  some lines show, or a word of over 8 bytes. If the words in the first 4 KB of both logs all have one size, any
  longer one counts as such a word.
- Ten million lines that mostly wait on timed values take one or two seconds, or about four if the waits are only
  a few dozen lines long. If the bits that are timed change from pass to pass, folding slows to two million lines
  a second.
- Omitted bits that differ in every line add about half a second for ten million lines.

## Speed

[slow/load.sh](slow/load.sh) writes two logs of 11 million lines, 1 GB in all, and times the program on them. On
four cores with AVX-512, and with the files in the system's cache, that takes 65 to 110 ms and 6 MB. Up to six
cores are used, and `STET_CORES=1` keeps it to one.

The logs are streamed. A *stencil* is cut from one line, and reads others of the same shape into short rows of
bytes. Runs of steps that agree, and the repeats of a wait's pass, are compared on those rows. Steps are only
unpacked where there's something to decide.

## What's proved and what's tested

The proofs hold for every input, but only of calls that return, so they don't rule out a crash or a hang. Those of
the comparison start from the steps as they've been loaded, and end before the report is written. A wait's last
poll is an exception to several of them. Each run checks that its new pair agrees, but picking those steps, and
taking back just the right notes, are only tested.

### Proved

A field *really differs* if it isn't timing, both steps know it, it's unequal in a bit that's neither omitted nor
timed in both, and it isn't excused as inherited.

Of comparing:
- No pair that's counted as compared really differs, apart from the divergence itself. Both logs have the same
  number of compared steps, and each field that's unknown in one is counted as unknown.
- A divergence blames just the fields that really differ in its two steps, and there's at least one.
- Exit code 0 is only given if both logs were loaded to their ends with no unreadable line, no pair differed, no
  step was counted as anything but compared or folded, and none is noted as unchecked. An unchecked step is always
  noted.
- Each field that's passed over as timed is noted at that moment, except in handlers that are shifted or have
  sources of copies.
- Only a marked step makes bits timed, and a return only gives back bits that were timed and have their old value.
  That's proved of a single step, and not of a whole log.

Of waits, where timed values count as timing and omitted bits count like any others:
- Each folded step repeats a step of a pass that was judged to be a wait in that log, apart from timing. For the
  last pass of each fold, that's checked on every run instead.
- A pass is only judged to be a wait if it's a loop that meets the rule for [waits](#how-the-logs-are-lined-up).
  So each value or flag in it is also in a step that was compared.
- Every such pass is accepted, unless its log lacks a value nearby, or the other log changes or lacks omitted bits
  nearby. Where the search finds a pass in both logs, it takes the shorter.
- A loop that counts in a field that its log lacks isn't judged to be a wait, once both logs have gone round it
  three times and the other showed the same step giving that field a new value each time. If the loop has never
  been folded in the other log, it's enough that the field changed in the last two passes, if neither was the first.
- A pass that changes a value after the other log has ended is taken for possible work, if it's looked at and no
  interrupt is still owed.

Of handlers:
- Nothing is excused as inherited outside handlers, or in handlers that have no source of copies. An address or a
  kind never is.
- Shifted handlers inherit each value that they begin with and that differs or that just one log lacks, unless it
  isn't timed and the interrupted code shows the same value in both logs, before and after them. The values that
  the logs last showed are sources of copies by the same test.
- If handlers inherit anything, every difference in their flags is excused, and none is unchecked. Otherwise flags
  are only excused as a copy of known values.
- Any other value is excused just if it looks like a copy of a source, whole or by bytes, or of inherited stack
  pointers that are as far apart as they were on entry. It's unchecked just if it can only be a copy of a value
  that a log lacks.
- Handlers that aren't shifted only have sources that they begin with or that were last shown, and that differ.

Of reading and packing:
- A token is read as the low bits of the number that it spells, in each notation, and is said to be too wide
  exactly if other bits mattered. Just the tokens that spell none, or too few letters, are refused or unknown.
- In a range with one character for each bit, each flag is read at its own bit, and the rest are clear.
- For any line that fits it, a stencil puts the same low bits of a hex number, or a word in upper case, in the
  field's slot. That goes by where the token was in the line that it was cut from, and leaves out the cycle count.
- A step that's packed is unpacked as it was, if its values suit their fields. Moving or copying rows changes no
  step, and the vector search finds the first row that differs.

Every run also checks that the counts in the report add up to the number of lines in each log.

### Only tested

- The rest of reading is only tested. That's the map, where tokens and ranges are in a line, that they're in the
  same places in every line that fits a stencil, the other jobs of a stencil, the note on punctuation, following
  what's timed through a log, and sharing the work among cores.
- It's only tested that timing alone never makes the logs part, and that a log which stops short never agrees.
- It's only tested that the search finds every wait, including those with timed values or an unlike first pass,
  and tells a wait from work before an interrupt. So are counts that show in passes still ahead or in omitted
  bits, and passes that go round a shorter loop several times.
- Finding and pairing handlers is only tested, as is whether they're shifted or too late. So is finding what they
  began with or last showed, whether timing accounts for a difference there, and that those which aren't shifted
  inherit just what's timed or what an outer one has.
- The report is only tested. That includes the last writer, drift, omitted bits, the counts of timed and unchecked
  steps, that a timed field's note is kept, and the reason for each line that isn't compared or folded.

The tests run toy machines with generated timing and planted faults, and compare the fast code with plain
versions. They also try logs that are cut off at each line, every one-byte change to a few lines, deep nests of
handlers, and logs of ten million lines.
