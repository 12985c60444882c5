// Runs the real main on small logs that the owner wrote, and expects the whole report.
import server/scenarios { CommandResult }
import ./helpers { expect_result }

test "flags that are blank when clear differ if other ones are set" with scenarios {
  map = """
    field pc 16 address
    field op text kind
    field a 8
    field f 4 flags
    log emulator
    pc = column 1
    op = column 2
    f = chars 11-14 letters
    a = after A:
    log reference
    pc = column 1
    op = column 2
    f = chars 11-14 letters
    a = after A:
    """
  emulator = "0100 XOR [Z   ] A:00, 0101 SUB [Z   ] A:00, 0102 NOP [Z   ] A:00"
  reference = "0100 XOR [Z   ] A:00, 0101 SUB [Z   ] A:00, 0102 NOP [   C] A:00"
  stdout = """
    Divergence: f differs at emulator line 3 and reference line 3.

                 line  pc    op   a   f
      emulator      1  0100  XOR  00  8
      reference     1  0100  XOR  00  8
      emulator      2  0101  SUB  00  8
      reference     2  0101  SUB  00  8
    > emulator      3  0102  NOP  00  8
    > reference     3  0102  NOP  00  1
                                      ^

    Last write of f
      emulator   none seen          8 since it was first logged
      reference  line 2 (0101 SUB)  8 -> 1

    Lines
      emulator  reference
             3          3  compared
             3          3  in all

    """
  expect_result(map, emulator, reference, CommandResult { exit_code: 1, stdout })
}

test "a line may end inside its range of flags, or before it" with scenarios {
  map = """
    field pc 16 address
    field op text kind
    field a 8
    field f 4 flags
    log emulator
    pc = column 1
    op = column 2
    a = after A:
    f = chars 15-18 letters
    log reference
    pc = column 1
    op = column 2
    a = after A:
    f = after F:
    """
  emulator = "0100 XOR A:01     , 0101 AND A:00 Z, 0102 SCF A:00 Z H , 0103 SUB A:00    C, "
    + "0104 NOP A:FF"
  reference = "0100 XOR A:01 F:0, 0101 AND A:00 F:8, 0102 SCF A:00 F:A, 0103 SUB A:00 F:1, "
    + "0104 NOP A:FF F:7"
  stdout = """
    No divergence: the logs agree to their ends.

    Not compared
      f is unknown in 1 step of the emulator's log

    Lines
      emulator  reference
             5          5  compared
             5          5  in all

    """
  expect_result(map, emulator, reference, CommandResult { exit_code: 0, stdout })
}

test "too few letters make a line unreadable" with scenarios {
  map = """
    field pc 16 address
    field op text kind
    field f 4 flags
    log emulator
    pc = column 1
    op = column 2
    f = after F: letters
    log reference
    pc = column 1
    op = column 2
    f = after F: letters
    """
  emulator = "0100 XOR F:ZNHC, 0101 SUB F:Z"
  reference = "0100 XOR F:ZNHC, 0101 SUB F:---C"
  stderr = "tracediff: emulator.log:2: can't read f as letters from \"Z\"\n"
  expect_result(map, emulator, reference, CommandResult { exit_code: 2, stderr })
}

test "a label with no value is unknown, and doesn't take the next label for one" with scenarios {
  map = """
    field pc 16 address
    field op text kind
    field a 8
    field b 8
    log emulator
    pc = column 1
    op = column 2
    a = after A:
    b = after B:
    log reference
    pc = column 1
    op = column 2
    a = after A:
    b = after B:
    """
  emulator = "0100 NOP A:05 B:01, 0101 NOP A: B:01, 0102 NOP A: 5 B: 1"
  reference = "0100 NOP A:05 B:01, 0101 NOP A:05 B:01, 0102 NOP A:05 B:01"
  stdout = """
    No divergence: the logs agree to their ends.

    Not compared
      a is unknown in 1 step of the emulator's log

    Lines
      emulator  reference
             3          3  compared
             3          3  in all

    """
  expect_result(map, emulator, reference, CommandResult { exit_code: 0, stdout })
}

test "logs don't agree if a shifted handler's value can only be a copy of an unknown one"
    with scenarios {
  map = """
    field pc 16 address
    field op text kind
    field a 8
    field y 8
    interrupt F000
    return op RTI
    log emulator
    pc = column 1
    op = column 2
    a = after A:
    log reference
    pc = column 1
    op = column 2
    a = after A:
    y = after Y:
    """
  emulator = "8000 NOP A:11, F000 PHA A:11, F001 LDA A:11, F003 STA A:7F, F006 PLA A:7F, "
    + "F007 RTI A:11, 8001 NOP A:11, 8002 NOP A:11, 8003 NOP A:11"
  reference = "8000 NOP A:11 Y:00, 8001 NOP A:11 Y:00, F000 PHA A:11 Y:00, F001 LDA A:11 Y:00, "
    + "F003 STA A:00 Y:00, F006 PLA A:00 Y:00, F007 RTI A:11 Y:00, 8002 NOP A:11 Y:00, "
    + "8003 NOP A:11 Y:00"
  stdout = """
    Incomplete: some values in shifted handlers couldn't be checked.

    Interrupts
      1 matched: the emulator took 1 early and 0 late
      the largest shift is 1 step, at emulator line 2 and reference line 3

    Not compared
      y is unknown in every step of the emulator's log
      2 steps in shifted handlers differed in what may be copies of unknown values,
        first at emulator line 4 and reference line 5

    Lines
      emulator  reference
             9          9  compared
             9          9  in all

    """
  expect_result(map, emulator, reference, CommandResult { exit_code: 3, stdout })
}

test "the comparison goes on after such a value, and a later divergence stands" with scenarios {
  map = """
    field pc 16 address
    field op text kind
    field a 8
    field x 8
    field y 8
    interrupt F000
    return op RTI
    log emulator
    pc = column 1
    op = column 2
    a = after A:
    x = after X:
    log reference
    pc = column 1
    op = column 2
    a = after A:
    x = after X:
    y = after Y:
    """
  emulator = "8000 NOP A:11 X:02, F000 PHA A:11 X:02, F001 LDA A:11 X:02, F003 STA A:7F X:02, "
    + "F006 PLA A:7F X:02, F007 RTI A:11 X:02, 8001 INX A:11 X:02, 8002 ADC A:11 X:03, "
    + "8004 STA A:21 X:03"
  reference = "8000 NOP A:11 X:02 Y:00, 8001 INX A:11 X:02 Y:00, F000 PHA A:11 X:03 Y:00, "
    + "F001 LDA A:11 X:03 Y:00, F003 STA A:00 X:03 Y:00, F006 PLA A:00 X:03 Y:00, "
    + "F007 RTI A:11 X:03 Y:00, 8002 ADC A:11 X:03 Y:00, 8004 STA A:22 X:03 Y:00"
  stdout = """
    Divergence: a differs at emulator line 9 and reference line 9.

                 line  pc    op   a   x   y
      emulator      7  8001  INX  11  02  ?
      reference     2  8001  INX  11  02  00
      emulator      8  8002  ADC  11  03  ?
      reference     8  8002  ADC  11  03  00
    > emulator      9  8004  STA  21  03  ?
    > reference     9  8004  STA  22  03  00
                                  ^^

    Last write of a
      emulator   line 8 (8002 ADC)  11 -> 21
      reference  line 8 (8002 ADC)  11 -> 22

    Interrupts
      1 matched: the emulator took 1 early and 0 late
      the largest shift is 1 step, at emulator line 2 and reference line 3
      3 steps in shifted handlers differed only in inherited values,
        first at emulator line 2 and reference line 3

    Not compared
      y is unknown in every step of the emulator's log
      2 steps in shifted handlers differed in what may be copies of unknown values,
        first at emulator line 4 and reference line 5

    Lines
      emulator  reference
             9          9  compared
             9          9  in all

    """
  expect_result(map, emulator, reference, CommandResult { exit_code: 1, stdout })
}

test "a loop that was once a wait isn't folded if the other log shows it count three times"
    with scenarios {
  map = """
    field pc 16 address
    field op text kind
    field x 8
    state before
    log emulator
    pc = column 1
    op = column 2
    log reference
    pc = column 1
    op = column 2
    x = column 3
    """
  emulator = "9000 JSR, 8000 ADX, 8002 BNE, 8000 ADX, 8002 BNE, 8004 LDX, 8006 RTS, 9010 JSR, "
    + "8000 ADX, 8002 BNE, 8000 ADX, 8002 BNE, 8000 ADX, 8002 BNE, 8000 ADX, 8002 BNE, 8004 LDX, "
    + "8006 RTS"
  reference = "9000 JSR 00, 8000 ADX 00, 8002 BNE 00, 8000 ADX 00, 8002 BNE 00, 8000 ADX 00, "
    + "8002 BNE 00, 8000 ADX 00, 8002 BNE 00, 8004 LDX 00, 8006 RTS 00, 9010 JSR 00, 8000 ADX 00, "
    + "8002 BNE 01, 8000 ADX 01, 8002 BNE 02, 8000 ADX 02, 8002 BNE 03, 8004 LDX 03, 8006 RTS 00"
  stdout = """
    Divergence: pc, op differ at emulator line 15 and reference line 19.

                 line  pc    op   x
      emulator     13  8000  ADX  ?
      reference    17  8000  ADX  02
      emulator     14  8002  BNE  ?
      reference    18  8002  BNE  03
    > emulator     15  8000  ADX  ?
    > reference    19  8004  LDX  03
                       ^^^^  ^^^

    Last write of pc
      emulator   line 14 (8002 BNE)  8002 -> 8000
      reference  line 18 (8002 BNE)  8002 -> 8004

    Extra passes of waiting loops
      loop at  emulator  reference
      8000            0          2

    Not compared
      x is unknown in every step of the emulator's log

    Lines
      emulator  reference
            15         15  compared
             0          4  folded, as extra passes of a waiting loop
             3          1  after the comparison stopped
            18         20  in all

    """
  expect_result(map, emulator, reference, CommandResult { exit_code: 1, stdout })
}

test "a log that stops between rounds after an interrupt doesn't agree" with scenarios {
  map = """
    field pc 16 address
    field op text kind
    field a 8
    interrupt F000
    return op RTI
    log emulator
    pc = column 1
    op = column 2
    a = column 3
    log reference
    pc = column 1
    op = column 2
    a = column 3
    """
  emulator = "7000 CLI 00, F000 NOP 00, F001 RTI 00, 7001 NOP 00, 8000 LDA 00, 8002 STA 01, "
    + "8005 LDA 01, 8007 JMP 00, 8000 LDA 00, 8002 STA 01, 8005 LDA 01, 8007 JMP 00"
  reference = "7000 CLI 00, F000 NOP 00, F001 RTI 00, 7001 NOP 00, 8000 LDA 00, 8002 STA 01, "
    + "8005 LDA 01, 8007 JMP 00, 8000 LDA 00, 8002 STA 01, 8005 LDA 01, 8007 JMP 00, 8000 LDA 00, "
    + "8002 STA 01, 8005 LDA 01, 8007 JMP 00, 8000 LDA 00, 8002 STA 01, 8005 LDA 01, 8007 JMP 00"
  stdout = """
    Incomplete: no value differs, but the emulator's log ends first.
    The reference goes on at line 13 (8000 LDA).

    Extra passes of waiting loops
      loop at  emulator  reference
      8000            0          2

    Interrupts
      1 matched: the emulator took 0 early and 0 late

    Lines
      emulator  reference
            12         12  compared
             0          8  folded, as extra passes of a waiting loop
            12         20  in all

    """
  expect_result(map, emulator, reference, CommandResult { exit_code: 3, stdout })
}
