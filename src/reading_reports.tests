// Expects the whole report on logs whose values take care to read.
import server/scenarios { CommandResult }
import ./helpers { expect_result }

test "flags that are blank when clear differ if other ones are set" with scenarios {
  map = """
    field pc 16 address
    field op text kind
    field a 8
    field f 4 flags
    log emulator
    pc = column 1
    op = column 2
    f = chars 11-14 letters
    a = after A:
    log reference
    pc = column 1
    op = column 2
    f = chars 11-14 letters
    a = after A:
    """
  emulator = "0100 XOR [Z   ] A:00, 0101 SUB [Z   ] A:00, 0102 NOP [Z   ] A:00"
  reference = "0100 XOR [Z   ] A:00, 0101 SUB [Z   ] A:00, 0102 NOP [   C] A:00"
  stdout = """
    Divergence: f differs at emulator line 3 and reference line 3.

                 line  pc    op   a   f
      emulator      1  0100  XOR  00  8
      reference     1  0100  XOR  00  8
      emulator      2  0101  SUB  00  8
      reference     2  0101  SUB  00  8
    > emulator      3  0102  NOP  00  8
    > reference     3  0102  NOP  00  1
                                      ^

    Last write of f
      emulator   none seen          8 since it was first logged
      reference  line 2 (0101 SUB)  8 -> 1

    Lines
      emulator  reference
             3          3  compared
             3          3  in all

    """
  expect_result(map, emulator, reference, CommandResult { exit_code: 1, stdout })
}

test "a line may end inside its range of flags, or before it" with scenarios {
  map = """
    field pc 16 address
    field op text kind
    field a 8
    field f 4 flags
    log emulator
    pc = column 1
    op = column 2
    a = after A:
    f = chars 15-18 letters
    log reference
    pc = column 1
    op = column 2
    a = after A:
    f = after F:
    """
  emulator = "0100 XOR A:01     , 0101 AND A:00 Z, 0102 SCF A:00 Z H , 0103 SUB A:00    C, "
    + "0104 NOP A:FF"
  reference = "0100 XOR A:01 F:0, 0101 AND A:00 F:8, 0102 SCF A:00 F:A, 0103 SUB A:00 F:1, "
    + "0104 NOP A:FF F:7"
  stdout = """
    No divergence: the logs agree to their ends.

    Not compared
      f is unknown in 1 step of the emulator's log

    Lines
      emulator  reference
             5          5  compared
             5          5  in all

    """
  expect_result(map, emulator, reference, CommandResult { exit_code: 0, stdout })
}

test "too few letters make a line unreadable" with scenarios {
  map = """
    field pc 16 address
    field op text kind
    field f 4 flags
    log emulator
    pc = column 1
    op = column 2
    f = after F: letters
    log reference
    pc = column 1
    op = column 2
    f = after F: letters
    """
  emulator = "0100 XOR F:ZNHC, 0101 SUB F:Z"
  reference = "0100 XOR F:ZNHC, 0101 SUB F:---C"
  stderr = "tracediff: emulator.log:2: can't read f as letters from \"Z\"\n"
  expect_result(map, emulator, reference, CommandResult { exit_code: 2, stderr })
}

test "a label with no value is unknown, and doesn't take the next label for one" with scenarios {
  map = """
    field pc 16 address
    field op text kind
    field a 8
    field b 8
    log emulator
    pc = column 1
    op = column 2
    a = after A:
    b = after B:
    log reference
    pc = column 1
    op = column 2
    a = after A:
    b = after B:
    """
  emulator = "0100 NOP A:05 B:01, 0101 NOP A: B:01, 0102 NOP A: 5 B: 1"
  reference = "0100 NOP A:05 B:01, 0101 NOP A:05 B:01, 0102 NOP A:05 B:01"
  stdout = """
    No divergence: the logs agree to their ends.

    Not compared
      a is unknown in 1 step of the emulator's log

    Lines
      emulator  reference
             3          3  compared
             3          3  in all

    """
  expect_result(map, emulator, reference, CommandResult { exit_code: 0, stdout })
}

test "text after a label has its plus signs and brackets" with scenarios {
  map = """
    field pc 16 address
    field op text kind
    field f text flags
    log emulator
    pc = column 1
    op = after OP:
    f = after F:
    log reference
    pc = column 1
    op = after OP:
    f = after F:
    """
  emulator = "C000 [OP:NOP] F:Z-C-, C001 [OP:LD(HL)] F:Z+C-, C002 [OP:LD(HL)] F:Z+C+"
  reference = "C000 OP:NOP F:Z-C-, C001 OP:LD(HL) F:Z+C-, C002 OP:LD(HL) F:Z+C-"
  stdout = """
    Divergence: f differs at emulator line 3 and reference line 3.

                 line  pc    op      f
      emulator      1  C000  NOP     Z-C-
      reference     1  C000  NOP     Z-C-
      emulator      2  C001  LD(HL)  Z+C-
      reference     2  C001  LD(HL)  Z+C-
    > emulator      3  C002  LD(HL)  Z+C+
    > reference     3  C002  LD(HL)  Z+C-
                                     ^^^^

    Last write of f
      emulator   line 2 (C001 LD(HL))  Z+C- -> Z+C+
      reference  line 1 (C000 NOP)     Z-C- -> Z+C-

    Lines
      emulator  reference
             3          3  compared
             3          3  in all

    """
  expect_result(map, emulator, reference, CommandResult { exit_code: 1, stdout })
}

test "a value that punctuation cuts short is noted" with scenarios {
  map = """
    field pc 16 address
    field a 8
    field n 16
    log emulator
    pc = column 1
    a = after A:
    n = after N: decimal
    log reference
    pc = column 1
    a = after A:
    n = after N: decimal
    """
  emulator = "C000 A:01,N:999, C001 A:02,N:1,200, C002 A:03,N:1,300"
  reference = "C000 [A:01] N:999,, C001 [A:02] N:1, C002 [A:03] N:1,999"
  stdout = """
    No divergence: the logs agree to their ends.

    Not compared
      n is cut short by a mark in the emulator's log, first at line 2
      n is cut short by a mark in the reference's log, first at line 3

    Lines
      emulator  reference
             3          3  compared
             3          3  in all

    """
  expect_result(map, emulator, reference, CommandResult { exit_code: 0, stdout })
}
