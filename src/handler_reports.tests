// Expects the whole report on values that differ in shifted handlers.
import server/scenarios { CommandResult }
import ./helpers { expect_result, plain_map }

const interrupts = "interrupt F000\nreturn op RTI"

test "a shifted handler may write half of a pair, and copy the other half" with scenarios {
  map = plain_map(["pc 16 address", "op text kind", "a 8", "hl 16"], "state after\n{interrupts}")
  emulator = "8000 NOP 00 1201, F000 PUSH 00 1201, F001 LDH 00 C001, F002 LDA 01 C001, "
    + "F003 POP 00 1201, F004 RTI 00 1201, 8001 INC 00 1202, 8002 NOP 00 1202"
  reference = "8000 NOP 00 1201, 8001 INC 00 1202, F000 PUSH 00 1202, F001 LDH 00 C002, "
    + "F002 LDA 02 C002, F003 POP 00 1202, F004 RTI 00 1202, 8002 NOP 00 1202"
  stdout = """
    No divergence: the logs agree to their ends.

    Interrupts
      1 matched: the emulator took 1 early and 0 late
      the largest shift is 1 step, at emulator line 2 and reference line 3
      5 steps in shifted handlers differed only in inherited values,
        first at emulator line 2 and reference line 3

    Lines
      emulator  reference
             8          8  compared
             8          8  in all

    """
  expect_result(map, emulator, reference, CommandResult { exit_code: 0, stdout })
}

test "a byte that's new in a shifted handler is still compared" with scenarios {
  map = plain_map(["pc 16 address", "op text kind", "a 8", "hl 16"], "state after\n{interrupts}")
  emulator = "8000 NOP 00 1201, F000 PUSH 00 1201, F001 LDH 00 C001, F002 INH 00 C101, "
    + "F003 POP 00 1201, F004 RTI 00 1201, 8001 INC 00 1202, 8002 NOP 00 1202"
  reference = "8000 NOP 00 1201, 8001 INC 00 1202, F000 PUSH 00 1202, F001 LDH 00 C002, "
    + "F002 INH 00 C202, F003 POP 00 1202, F004 RTI 00 1202, 8002 NOP 00 1202"
  stdout = """
    Divergence: hl differs at emulator line 4 and reference line 5.
    That's in the interrupt that begins at emulator line 2 and reference line 3.

                 line  pc    op    a   hl
      emulator      2  F000  PUSH  00  1201
      reference     3  F000  PUSH  00  1202
      emulator      3  F001  LDH   00  C001
      reference     4  F001  LDH   00  C002
    > emulator      4  F002  INH   00  C101
    > reference     5  F002  INH   00  C202
                                       ^^^^

    Last write of hl
      emulator   line 4 (F002 INH)  C001 -> C101
      reference  line 5 (F002 INH)  C002 -> C202

    Interrupts
      1 matched: the emulator took 1 early and 0 late
      the largest shift is 1 step, at emulator line 2 and reference line 3
      2 steps in shifted handlers differed only in inherited values,
        first at emulator line 2 and reference line 3

    Lines
      emulator  reference
             5          5  compared
             3          3  after the comparison stopped
             8          8  in all

    """
  expect_result(map, emulator, reference, CommandResult { exit_code: 1, stdout })
}

test "a shifted handler may put back what its log last showed" with scenarios {
  map = """
    field pc 16 address
    field op text kind
    field a 8
    state after
    interrupt F000
    return op RTI
    log emulator
    pc = column 1
    op = column 2
    a = after A:
    log reference
    pc = column 1
    op = column 2
    a = after A:
    """
  emulator = "8000 LDA A:01, 8001 NOP, F000 PHA, F001 PLA A:01, F002 RTI, 8002 LDA A:02, "
    + "8003 NOP, 8004 NOP"
  reference = "8000 LDA A:01, 8001 NOP, 8002 LDA A:02, 8003 NOP, F000 PHA, F001 PLA A:02, "
    + "F002 RTI, 8004 NOP"
  stdout = """
    No divergence: the logs agree to their ends.

    Interrupts
      1 matched: the emulator took 1 early and 0 late
      the largest shift is 2 steps, at emulator line 3 and reference line 5
      1 step in shifted handlers differed only in inherited values,
        first at emulator line 4 and reference line 6

    Not compared
      a is unknown in 5 steps of the emulator's log
      a is unknown in 5 steps of the reference's log

    Lines
      emulator  reference
             8          8  compared
             8          8  in all

    """
  expect_result(map, emulator, reference, CommandResult { exit_code: 0, stdout })
}

test "logs don't agree if a shifted handler's value can only be a copy of an unknown one"
    with scenarios {
  map = """
    field pc 16 address
    field op text kind
    field a 8
    field y 8
    interrupt F000
    return op RTI
    log emulator
    pc = column 1
    op = column 2
    a = after A:
    log reference
    pc = column 1
    op = column 2
    a = after A:
    y = after Y:
    """
  emulator = "8000 NOP A:11, F000 PHA A:11, F001 LDA A:11, F003 STA A:7F, F006 PLA A:7F, "
    + "F007 RTI A:11, 8001 NOP A:11, 8002 NOP A:11, 8003 NOP A:11"
  reference = "8000 NOP A:11 Y:00, 8001 NOP A:11 Y:00, F000 PHA A:11 Y:00, F001 LDA A:11 Y:00, "
    + "F003 STA A:00 Y:00, F006 PLA A:00 Y:00, F007 RTI A:11 Y:00, 8002 NOP A:11 Y:00, "
    + "8003 NOP A:11 Y:00"
  stdout = """
    Incomplete: some values in shifted handlers couldn't be checked.

    Interrupts
      1 matched: the emulator took 1 early and 0 late
      the largest shift is 1 step, at emulator line 2 and reference line 3

    Not compared
      y is unknown in every step of the emulator's log
      2 steps in shifted handlers differed in what may be copies of unknown values,
        first at emulator line 4 and reference line 5

    Lines
      emulator  reference
             9          9  compared
             9          9  in all

    """
  expect_result(map, emulator, reference, CommandResult { exit_code: 3, stdout })
}

test "the comparison goes on after such a value, and a later divergence stands" with scenarios {
  map = """
    field pc 16 address
    field op text kind
    field a 8
    field x 8
    field y 8
    interrupt F000
    return op RTI
    log emulator
    pc = column 1
    op = column 2
    a = after A:
    x = after X:
    log reference
    pc = column 1
    op = column 2
    a = after A:
    x = after X:
    y = after Y:
    """
  emulator = "8000 NOP A:11 X:02, F000 PHA A:11 X:02, F001 LDA A:11 X:02, F003 STA A:7F X:02, "
    + "F006 PLA A:7F X:02, F007 RTI A:11 X:02, 8001 INX A:11 X:02, 8002 ADC A:11 X:03, "
    + "8004 STA A:21 X:03"
  reference = "8000 NOP A:11 X:02 Y:00, 8001 INX A:11 X:02 Y:00, F000 PHA A:11 X:03 Y:00, "
    + "F001 LDA A:11 X:03 Y:00, F003 STA A:00 X:03 Y:00, F006 PLA A:00 X:03 Y:00, "
    + "F007 RTI A:11 X:03 Y:00, 8002 ADC A:11 X:03 Y:00, 8004 STA A:22 X:03 Y:00"
  stdout = """
    Divergence: a differs at emulator line 9 and reference line 9.

                 line  pc    op   a   x   y
      emulator      7  8001  INX  11  02  ?
      reference     2  8001  INX  11  02  00
      emulator      8  8002  ADC  11  03  ?
      reference     8  8002  ADC  11  03  00
    > emulator      9  8004  STA  21  03  ?
    > reference     9  8004  STA  22  03  00
                                  ^^

    Last write of a
      emulator   line 8 (8002 ADC)  11 -> 21
      reference  line 8 (8002 ADC)  11 -> 22

    Interrupts
      1 matched: the emulator took 1 early and 0 late
      the largest shift is 1 step, at emulator line 2 and reference line 3
      3 steps in shifted handlers differed only in inherited values,
        first at emulator line 2 and reference line 3

    Not compared
      y is unknown in every step of the emulator's log
      2 steps in shifted handlers differed in what may be copies of unknown values,
        first at emulator line 4 and reference line 5

    Lines
      emulator  reference
             9          9  compared
             9          9  in all

    """
  expect_result(map, emulator, reference, CommandResult { exit_code: 1, stdout })
}

test "a shifted handler may copy its stack pointer" with scenarios {
  map = plain_map(
    ["pc 16 address", "op text kind", "x 8", "sp 8 stack"],
    "state after\ninterrupt F000\nreturn op RTI",
  )
  emulator = "8000 NOP 00 FF, F000 TSX FC FC, F001 LDX 00 FC, F002 RTI 00 FF, 8001 PHA 00 FE, "
    + "8002 NOP 00 FE"
  reference = "8000 NOP 00 FF, 8001 PHA 00 FE, F000 TSX FB FB, F001 LDX 00 FB, F002 RTI 00 FE, "
    + "8002 NOP 00 FE"
  stdout = """
    No divergence: the logs agree to their ends.

    Interrupts
      1 matched: the emulator took 1 early and 0 late
      the largest shift is 1 step, at emulator line 2 and reference line 3
      3 steps in shifted handlers differed only in inherited values,
        first at emulator line 2 and reference line 3

    Lines
      emulator  reference
             6          6  compared
             6          6  in all

    """
  expect_result(map, emulator, reference, CommandResult { exit_code: 0, stdout })
}
