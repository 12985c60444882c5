// Expects the whole report on logs with timed values.
import server/scenarios { CommandResult }
import ./helpers { expect_result, plain_map }

test "a wait for a scanline is folded, and its values are counted as timed" with scenarios {
  map = plain_map(
    ["pc 16 address", "op text kind", "a 8", "p 8 flags"],
    "timed a when pc 8001\ntimed p when pc 8001 8004",
  )
  emulator = "8000 NOP 00 00, 8001 LDA 00 00, 8004 CMP 8F 80, 8006 BNE 8F 80, 8001 LDA 8F 80, "
    + "8004 CMP 90 80, 8006 BNE 90 03, 8008 STA 90 03"
  reference = "8000 NOP 00 00, 8001 LDA 00 00, 8004 CMP 8D 80, 8006 BNE 8D 80, 8001 LDA 8D 80, "
    + "8004 CMP 8E 80, 8006 BNE 8E 80, 8001 LDA 8E 80, 8004 CMP 8F 80, 8006 BNE 8F 80, "
    + "8001 LDA 8F 80, 8004 CMP 90 80, 8006 BNE 90 03, 8008 STA 90 03"
  stdout = """
    No divergence: the logs agree to their ends.

    Timed values
      a differs in 5 steps, first at emulator line 3 and reference line 3
      p differs in 1 step, first at emulator line 7 and reference line 7

    Extra passes of waiting loops
      loop at  emulator  reference
      8001            0          2

    Lines
      emulator  reference
             8          8  compared
             0          6  folded, as extra passes of a waiting loop
             8         14  in all

    """
  expect_result(map, emulator, reference, CommandResult { exit_code: 0, stdout })
}

test "a poll may succeed at once in one log, and a later fault is still found" with scenarios {
  map = plain_map(
    ["pc 16 address", "op text kind", "arg 16", "a 8", "p 8 flags"],
    "state after\ntimed a when arg 2002\ntimed p when arg 2002",
  )
  emulator = "8000 LDX 0001 00 00, 8002 LDA 2002 00 02, 8005 BPL 8002 00 02, "
    + "8002 LDA 2002 00 02, 8005 BPL 8002 00 02, 8002 LDA 2002 80 80, "
    + "8005 BPL 8002 80 80, 8007 LDA 0010 10 00, 8009 NOP 0000 10 00, "
    + "800A ADC 0001 12 00"
  reference = "8000 LDX 0001 00 00, 8002 LDA 2002 80 80, 8005 BPL 8002 80 80, "
    + "8007 LDA 0010 10 00, 8009 NOP 0000 10 00, 800A ADC 0001 11 00"
  stdout = """
    Divergence: a differs at emulator line 10 and reference line 6.

                 line  pc    op   arg   a   p
      emulator      8  8007  LDA  0010  10  00
      reference     4  8007  LDA  0010  10  00
      emulator      9  8009  NOP  0000  10  00
      reference     5  8009  NOP  0000  10  00
    > emulator     10  800A  ADC  0001  12  00
    > reference     6  800A  ADC  0001  11  00
                                        ^^

    Last write of a
      emulator   line 10 (800A ADC)  10 -> 12
      reference  line 6 (800A ADC)   10 -> 11

    Timed values
      a differs in 2 steps, first at emulator line 2 and reference line 2
      p differs in 2 steps, first at emulator line 2 and reference line 2

    Extra passes of waiting loops
      loop at  emulator  reference
      8002            2          0

    Lines
      emulator  reference
             6          6  compared
             4          0  folded, as extra passes of a waiting loop
            10          6  in all

    """
  expect_result(map, emulator, reference, CommandResult { exit_code: 1, stdout })
}

test "a copy of a timed value isn't timed, and a note names the marked steps" with scenarios {
  map = plain_map(["pc 16 address", "op text kind", "a 8", "x 8"], "timed a when pc 8000")
  emulator = "8000 LDA 00 00, 8003 STA 05 00, 8005 TAX 05 00, 8006 NOP 05 05, 8007 RTS 05 05"
  reference = "8000 LDA 00 00, 8003 STA 07 00, 8005 TAX 07 00, 8006 NOP 07 07, 8007 RTS 07 07"
  stdout = """
    Divergence: x differs at emulator line 4 and reference line 4.

                 line  pc    op   a   x
      emulator      2  8003  STA  05  00
      reference     2  8003  STA  07  00
      emulator      3  8005  TAX  05  00
      reference     3  8005  TAX  07  00
    > emulator      4  8006  NOP  05  05
    > reference     4  8006  NOP  07  07
                                      ^^

    Last write of x
      emulator   line 3 (8005 TAX)  00 -> 05
      reference  line 3 (8005 TAX)  00 -> 07

    This may be the cause: a is timed and differs,
    as written at emulator line 1 and reference line 1.

    Timed values
      a differs in 2 steps, first at emulator line 2 and reference line 2

    Lines
      emulator  reference
             4          4  compared
             1          1  after the comparison stopped
             5          5  in all

    """
  expect_result(map, emulator, reference, CommandResult { exit_code: 1, stdout })
}

test "a flag that another step changes is no longer timed" with scenarios {
  map = plain_map(
    ["pc 16 address", "op text kind", "p 8 flags"],
    "state after\ntimed p when op BIT",
  )
  emulator = "8000 NOP 00, 8001 BIT C0, 8004 SEC C1, 8005 CLV C1"
  reference = "8000 NOP 00, 8001 BIT 40, 8004 SEC 41, 8005 CLV 01"
  stdout = """
    Divergence: p differs at emulator line 4 and reference line 4.

                 line  pc    op   p
      emulator      2  8001  BIT  C0
      reference     2  8001  BIT  40
      emulator      3  8004  SEC  C1
      reference     3  8004  SEC  41
    > emulator      4  8005  CLV  C1
    > reference     4  8005  CLV  01
                                  ^^

    Last write of p
      emulator   line 3 (8004 SEC)  C0 -> C1
      reference  line 4 (8005 CLV)  41 -> 01

    This may be the cause: p is timed and differs,
    as written at emulator line 2 and reference line 2.

    Timed values
      p differs in 2 steps, first at emulator line 2 and reference line 2

    Lines
      emulator  reference
             4          4  compared
             4          4  in all

    """
  expect_result(map, emulator, reference, CommandResult { exit_code: 1, stdout })
}

test "a step that's declared to write a timed value ends that" with scenarios {
  map = plain_map(
    ["pc 16 address", "op text kind", "a 8"],
    "state after\nwrites a LDA\ntimed a when pc 8001",
  )
  emulator = "8000 NOP 00, 8001 LDA 05, 8004 STA 05, 8006 LDA 05"
  reference = "8000 NOP 00, 8001 LDA 07, 8004 STA 07, 8006 LDA 07"
  stdout = """
    Divergence: a differs at emulator line 4 and reference line 4.

                 line  pc    op   a
      emulator      2  8001  LDA  05
      reference     2  8001  LDA  07
      emulator      3  8004  STA  05
      reference     3  8004  STA  07
    > emulator      4  8006  LDA  05
    > reference     4  8006  LDA  07
                                  ^^

    Last write of a
      emulator   line 4 (8006 LDA)  05 -> 05
      reference  line 4 (8006 LDA)  07 -> 07

    This may be the cause: a is timed and differs,
    as written at emulator line 2 and reference line 2.

    Timed values
      a differs in 2 steps, first at emulator line 2 and reference line 2

    Lines
      emulator  reference
             4          4  compared
             4          4  in all

    """
  expect_result(map, emulator, reference, CommandResult { exit_code: 1, stdout })
}

test "a loop that counts isn't folded, though it reads a timed value" with scenarios {
  map = plain_map(["pc 16 address", "op text kind", "a 8", "x 8"], "timed a when op LDA")
  emulator = "8000 INX 00 00, 8001 LDA 00 01, 8004 BPL 80 01, 8006 STA 80 01"
  reference = "8000 INX 00 00, 8001 LDA 00 01, 8004 BPL 00 01, 8000 INX 00 01, 8001 LDA 00 02, "
    + "8004 BPL 80 02, 8006 STA 80 02"
  stdout = """
    Divergence: pc, op differ at emulator line 4 and reference line 4.

                 line  pc    op   a   x
      emulator      2  8001  LDA  00  01
      reference     2  8001  LDA  00  01
      emulator      3  8004  BPL  80  01
      reference     3  8004  BPL  00  01
    > emulator      4  8006  STA  80  01
    > reference     4  8000  INX  00  01
                       ^^^^  ^^^

    Last write of pc
      emulator   line 3 (8004 BPL)  8004 -> 8006
      reference  line 3 (8004 BPL)  8004 -> 8000

    This may be the cause: a is timed and differs,
    as written at emulator line 2 and reference line 2.

    Timed values
      a differs in 1 step, first at emulator line 3 and reference line 3

    Lines
      emulator  reference
             4          4  compared
             0          3  after the comparison stopped
             4          7  in all

    """
  expect_result(map, emulator, reference, CommandResult { exit_code: 1, stdout })
}

test "a timed value that a handler puts back is inherited in it, and timed after it"
    with scenarios {
  map = plain_map(
    ["pc 16 address", "op text kind", "a 8"],
    "interrupt F000\nreturn op RTI\ntimed a when pc 8000",
  )
  emulator = "8000 LDA 00, 8003 NOP 05, F000 PHA 05, F001 LDA 05, F003 PLA 01, F004 RTI 05, "
    + "8004 STA 05, 8006 LDA 05, 8008 STA 10"
  reference = "8000 LDA 00, 8003 NOP 07, F000 PHA 07, F001 LDA 07, F003 PLA 01, F004 RTI 07, "
    + "8004 STA 07, 8006 LDA 07, 8008 STA 10"
  stdout = """
    No divergence: the logs agree to their ends.

    Timed values
      a differs in 3 steps, first at emulator line 2 and reference line 2

    Interrupts
      1 matched: the emulator took 0 early and 0 late
      3 steps in shifted handlers differed only in inherited values,
        first at emulator line 3 and reference line 3

    Lines
      emulator  reference
             9          9  compared
             9          9  in all

    """
  expect_result(map, emulator, reference, CommandResult { exit_code: 0, stdout })
}

test "an address can't be timed" with scenarios {
  map = plain_map(["pc 16 address", "op text kind", "a 8"], "timed pc when op JMP")
  emulator = "8000 JMP 00"
  reference = "8000 JMP 00"
  stderr =
    "tracediff: console.map:4: only a `value` or `flags` field can be timed, and pc isn't one\n"
  expect_result(map, emulator, reference, CommandResult { exit_code: 2, stderr })
}
