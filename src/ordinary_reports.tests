// Runs the real main on the owner's cases from ordinary logs, and expects the whole report.
import server/scenarios { CommandResult }
import ./helpers { expect_result, plain_map }

const interrupts = "interrupt F000\nreturn op RTI"

test "a wait may be longer though its first pass keeps the carry" with scenarios {
  map = plain_map(["pc 16 address", "op text kind", "a 8", "p 8 flags"], "state after")
  emulator = "8000 SEC 00 01, 8001 LDA 00 03, 8003 CMP 00 80, 8005 BNE 00 80, 8001 LDA 01 00, "
    + "8003 CMP 01 03, 8005 BNE 01 03, 8007 NOP 01 03"
  reference = "8000 SEC 00 01, 8001 LDA 00 03, 8003 CMP 00 80, 8005 BNE 00 80, 8001 LDA 00 02, "
    + "8003 CMP 00 80, 8005 BNE 00 80, 8001 LDA 01 00, 8003 CMP 01 03, 8005 BNE 01 03, "
    + "8007 NOP 01 03"
  stdout = """
    No divergence: the logs agree to their ends.

    Extra passes of waiting loops
      loop at  emulator  reference
      8001            0          1

    Lines
      emulator  reference
             8          8  compared
             0          3  folded, as extra passes of a waiting loop
             8         11  in all

    """
  expect_result(map, emulator, reference, CommandResult { exit_code: 0, stdout })
}

test "a wrong value after such a wait is found" with scenarios {
  map = plain_map(["pc 16 address", "op text kind", "a 8", "p 8 flags"])
  emulator = "8000 SEC 00 00, 8001 LDA 00 01, 8003 CMP 00 03, 8005 BNE 00 80, 8001 LDA 00 80, "
    + "8003 CMP 00 02, 8005 BNE 00 80, 8001 LDA 00 80, 8003 CMP 00 02, 8005 BNE 00 80, "
    + "8001 LDA 00 80, 8003 CMP 01 00, 8005 BNE 01 03, 8007 ADC 01 03, 8009 STA 05 00"
  reference = "8000 SEC 00 00, 8001 LDA 00 01, 8003 CMP 00 03, 8005 BNE 00 80, 8001 LDA 00 80, "
    + "8003 CMP 01 00, 8005 BNE 01 03, 8007 ADC 01 03, 8009 STA 06 00"
  stdout = """
    Divergence: a differs at emulator line 15 and reference line 9.

                 line  pc    op   a   p
      emulator     13  8005  BNE  01  03
      reference     7  8005  BNE  01  03
      emulator     14  8007  ADC  01  03
      reference     8  8007  ADC  01  03
    > emulator     15  8009  STA  05  00
    > reference     9  8009  STA  06  00
                                  ^^

    Last write of a
      emulator   line 14 (8007 ADC)  01 -> 05
      reference  line 8 (8007 ADC)   01 -> 06

    Extra passes of waiting loops
      loop at  emulator  reference
      8001            2          0

    Lines
      emulator  reference
             9          9  compared
             6          0  folded, as extra passes of a waiting loop
            15          9  in all

    """
  expect_result(map, emulator, reference, CommandResult { exit_code: 1, stdout })
}

test "text after a label has its plus signs and brackets" with scenarios {
  map = """
    field pc 16 address
    field op text kind
    field f text flags
    log emulator
    pc = column 1
    op = after OP:
    f = after F:
    log reference
    pc = column 1
    op = after OP:
    f = after F:
    """
  emulator = "C000 [OP:NOP] F:Z-C-, C001 [OP:LD(HL)] F:Z+C-, C002 [OP:LD(HL)] F:Z+C+"
  reference = "C000 OP:NOP F:Z-C-, C001 OP:LD(HL) F:Z+C-, C002 OP:LD(HL) F:Z+C-"
  stdout = """
    Divergence: f differs at emulator line 3 and reference line 3.

                 line  pc    op      f
      emulator      1  C000  NOP     Z-C-
      reference     1  C000  NOP     Z-C-
      emulator      2  C001  LD(HL)  Z+C-
      reference     2  C001  LD(HL)  Z+C-
    > emulator      3  C002  LD(HL)  Z+C+
    > reference     3  C002  LD(HL)  Z+C-
                                     ^^^^

    Last write of f
      emulator   line 2 (C001 LD(HL))  Z+C- -> Z+C+
      reference  line 1 (C000 NOP)     Z-C- -> Z+C-

    Lines
      emulator  reference
             3          3  compared
             3          3  in all

    """
  expect_result(map, emulator, reference, CommandResult { exit_code: 1, stdout })
}

test "a value that punctuation cuts short is noted" with scenarios {
  map = """
    field pc 16 address
    field a 8
    field n 16
    log emulator
    pc = column 1
    a = after A:
    n = after N: decimal
    log reference
    pc = column 1
    a = after A:
    n = after N: decimal
    """
  emulator = "C000 A:01,N:999, C001 A:02,N:1,200, C002 A:03,N:1,300"
  reference = "C000 [A:01] N:999,, C001 [A:02] N:1, C002 [A:03] N:1,999"
  stdout = """
    No divergence: the logs agree to their ends.

    Not compared
      n is cut short by a mark in the emulator's log, first at line 2
      n is cut short by a mark in the reference's log, first at line 3

    Lines
      emulator  reference
             3          3  compared
             3          3  in all

    """
  expect_result(map, emulator, reference, CommandResult { exit_code: 0, stdout })
}

test "a shifted handler may write half of a pair, and copy the other half" with scenarios {
  map = plain_map(["pc 16 address", "op text kind", "a 8", "hl 16"], "state after\n{interrupts}")
  emulator = "8000 NOP 00 1201, F000 PUSH 00 1201, F001 LDH 00 C001, F002 LDA 01 C001, "
    + "F003 POP 00 1201, F004 RTI 00 1201, 8001 INC 00 1202, 8002 NOP 00 1202"
  reference = "8000 NOP 00 1201, 8001 INC 00 1202, F000 PUSH 00 1202, F001 LDH 00 C002, "
    + "F002 LDA 02 C002, F003 POP 00 1202, F004 RTI 00 1202, 8002 NOP 00 1202"
  stdout = """
    No divergence: the logs agree to their ends.

    Interrupts
      1 matched: the emulator took 1 early and 0 late
      the largest shift is 1 step, at emulator line 2 and reference line 3
      5 steps in shifted handlers differed only in inherited values,
        first at emulator line 2 and reference line 3

    Lines
      emulator  reference
             8          8  compared
             8          8  in all

    """
  expect_result(map, emulator, reference, CommandResult { exit_code: 0, stdout })
}

test "a byte that's new in a shifted handler is still compared" with scenarios {
  map = plain_map(["pc 16 address", "op text kind", "a 8", "hl 16"], "state after\n{interrupts}")
  emulator = "8000 NOP 00 1201, F000 PUSH 00 1201, F001 LDH 00 C001, F002 INH 00 C101, "
    + "F003 POP 00 1201, F004 RTI 00 1201, 8001 INC 00 1202, 8002 NOP 00 1202"
  reference = "8000 NOP 00 1201, 8001 INC 00 1202, F000 PUSH 00 1202, F001 LDH 00 C002, "
    + "F002 INH 00 C202, F003 POP 00 1202, F004 RTI 00 1202, 8002 NOP 00 1202"
  stdout = """
    Divergence: hl differs at emulator line 4 and reference line 5.
    That's in the interrupt that begins at emulator line 2 and reference line 3.

                 line  pc    op    a   hl
      emulator      2  F000  PUSH  00  1201
      reference     3  F000  PUSH  00  1202
      emulator      3  F001  LDH   00  C001
      reference     4  F001  LDH   00  C002
    > emulator      4  F002  INH   00  C101
    > reference     5  F002  INH   00  C202
                                       ^^^^

    Last write of hl
      emulator   line 4 (F002 INH)  C001 -> C101
      reference  line 5 (F002 INH)  C002 -> C202

    Interrupts
      1 matched: the emulator took 1 early and 0 late
      the largest shift is 1 step, at emulator line 2 and reference line 3
      2 steps in shifted handlers differed only in inherited values,
        first at emulator line 2 and reference line 3

    Lines
      emulator  reference
             5          5  compared
             3          3  after the comparison stopped
             8          8  in all

    """
  expect_result(map, emulator, reference, CommandResult { exit_code: 1, stdout })
}

test "a shifted handler may put back what its log last showed" with scenarios {
  map = """
    field pc 16 address
    field op text kind
    field a 8
    state after
    interrupt F000
    return op RTI
    log emulator
    pc = column 1
    op = column 2
    a = after A:
    log reference
    pc = column 1
    op = column 2
    a = after A:
    """
  emulator = "8000 LDA A:01, 8001 NOP, F000 PHA, F001 PLA A:01, F002 RTI, 8002 LDA A:02, "
    + "8003 NOP, 8004 NOP"
  reference = "8000 LDA A:01, 8001 NOP, 8002 LDA A:02, 8003 NOP, F000 PHA, F001 PLA A:02, "
    + "F002 RTI, 8004 NOP"
  stdout = """
    No divergence: the logs agree to their ends.

    Interrupts
      1 matched: the emulator took 1 early and 0 late
      the largest shift is 2 steps, at emulator line 3 and reference line 5
      1 step in shifted handlers differed only in inherited values,
        first at emulator line 4 and reference line 6

    Not compared
      a is unknown in 5 steps of the emulator's log
      a is unknown in 5 steps of the reference's log

    Lines
      emulator  reference
             8          8  compared
             8          8  in all

    """
  expect_result(map, emulator, reference, CommandResult { exit_code: 0, stdout })
}

test "a return is named beside the step before its interrupt" with scenarios {
  map = plain_map(
    ["pc 16 address", "op text kind", "p 8 flags"],
    "{interrupts}\nstate before\nwrites p RTI",
  )
  emulator = "8000 STA 20, F000 SEC 24, F001 RTI 25, 8001 NOP 24"
  reference = "8000 STA 20, F000 SEC 24, F001 RTI 25, 8001 NOP 20"
  stdout = """
    Divergence: p differs at emulator line 4 and reference line 4.

                 line  pc    op   p
      emulator      1  8000  STA  20
      reference     1  8000  STA  20
    > emulator      4  8001  NOP  24
    > reference     4  8001  NOP  20
                                  ^^

    Last write of p
      emulator   line 1 (8000 STA)  20 -> 24
      reference  none seen          20 since it was first logged
      The emulator's return at line 3 (F001 RTI) may have written it instead.

    Interrupts
      1 matched: the emulator took 0 early and 0 late

    Lines
      emulator  reference
             4          4  compared
             4          4  in all

    """
  expect_result(map, emulator, reference, CommandResult { exit_code: 1, stdout })
}
