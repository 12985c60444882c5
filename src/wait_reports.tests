// Expects the whole report on loops that are folded, and on those that mustn't be.
import server/scenarios { CommandResult }
import ./helpers { expect_result, plain_map, run_on_files }
import ./poller { Poller }

test "a wait may be longer though its first pass keeps the carry" with scenarios {
  map = plain_map(["pc 16 address", "op text kind", "a 8", "p 8 flags"], "state after")
  emulator = "8000 SEC 00 01, 8001 LDA 00 03, 8003 CMP 00 80, 8005 BNE 00 80, 8001 LDA 01 00, "
    + "8003 CMP 01 03, 8005 BNE 01 03, 8007 NOP 01 03"
  reference = "8000 SEC 00 01, 8001 LDA 00 03, 8003 CMP 00 80, 8005 BNE 00 80, 8001 LDA 00 02, "
    + "8003 CMP 00 80, 8005 BNE 00 80, 8001 LDA 01 00, 8003 CMP 01 03, 8005 BNE 01 03, "
    + "8007 NOP 01 03"
  stdout = """
    No divergence: the logs agree to their ends.

    Extra passes of waiting loops
      loop at  emulator  reference
      8001            0          1

    Lines
      emulator  reference
             8          8  compared
             0          3  folded, as extra passes of a waiting loop
             8         11  in all

    """
  expect_result(map, emulator, reference, CommandResult { exit_code: 0, stdout })
}

test "a wrong value after such a wait is found" with scenarios {
  map = plain_map(["pc 16 address", "op text kind", "a 8", "p 8 flags"])
  emulator = "8000 SEC 00 00, 8001 LDA 00 01, 8003 CMP 00 03, 8005 BNE 00 80, 8001 LDA 00 80, "
    + "8003 CMP 00 02, 8005 BNE 00 80, 8001 LDA 00 80, 8003 CMP 00 02, 8005 BNE 00 80, "
    + "8001 LDA 00 80, 8003 CMP 01 00, 8005 BNE 01 03, 8007 ADC 01 03, 8009 STA 05 00"
  reference = "8000 SEC 00 00, 8001 LDA 00 01, 8003 CMP 00 03, 8005 BNE 00 80, 8001 LDA 00 80, "
    + "8003 CMP 01 00, 8005 BNE 01 03, 8007 ADC 01 03, 8009 STA 06 00"
  stdout = """
    Divergence: a differs at emulator line 15 and reference line 9.

                 line  pc    op   a   p
      emulator     13  8005  BNE  01  03
      reference     7  8005  BNE  01  03
      emulator     14  8007  ADC  01  03
      reference     8  8007  ADC  01  03
    > emulator     15  8009  STA  05  00
    > reference     9  8009  STA  06  00
                                  ^^

    Last write of a
      emulator   line 14 (8007 ADC)  01 -> 05
      reference  line 8 (8007 ADC)   01 -> 06

    Extra passes of waiting loops
      loop at  emulator  reference
      8001            2          0

    Lines
      emulator  reference
             9          9  compared
             6          0  folded, as extra passes of a waiting loop
            15          9  in all

    """
  expect_result(map, emulator, reference, CommandResult { exit_code: 1, stdout })
}

test "a loop that was once a wait isn't folded if the other log shows it count three times"
    with scenarios {
  map = """
    field pc 16 address
    field op text kind
    field x 8
    state before
    log emulator
    pc = column 1
    op = column 2
    log reference
    pc = column 1
    op = column 2
    x = column 3
    """
  emulator = "9000 JSR, 8000 ADX, 8002 BNE, 8000 ADX, 8002 BNE, 8004 LDX, 8006 RTS, 9010 JSR, "
    + "8000 ADX, 8002 BNE, 8000 ADX, 8002 BNE, 8000 ADX, 8002 BNE, 8000 ADX, 8002 BNE, 8004 LDX, "
    + "8006 RTS"
  reference = "9000 JSR 00, 8000 ADX 00, 8002 BNE 00, 8000 ADX 00, 8002 BNE 00, 8000 ADX 00, "
    + "8002 BNE 00, 8000 ADX 00, 8002 BNE 00, 8004 LDX 00, 8006 RTS 00, 9010 JSR 00, 8000 ADX 00, "
    + "8002 BNE 01, 8000 ADX 01, 8002 BNE 02, 8000 ADX 02, 8002 BNE 03, 8004 LDX 03, 8006 RTS 00"
  stdout = """
    Divergence: pc, op differ at emulator line 15 and reference line 19.

                 line  pc    op   x
      emulator     13  8000  ADX  ?
      reference    17  8000  ADX  02
      emulator     14  8002  BNE  ?
      reference    18  8002  BNE  03
    > emulator     15  8000  ADX  ?
    > reference    19  8004  LDX  03
                       ^^^^  ^^^

    Last write of pc
      emulator   line 14 (8002 BNE)  8002 -> 8000
      reference  line 18 (8002 BNE)  8002 -> 8004

    Extra passes of waiting loops
      loop at  emulator  reference
      8000            0          2

    Not compared
      x is unknown in every step of the emulator's log

    Lines
      emulator  reference
            15         15  compared
             0          4  folded, as extra passes of a waiting loop
             3          1  after the comparison stopped
            18         20  in all

    """
  expect_result(map, emulator, reference, CommandResult { exit_code: 1, stdout })
}

fn expect_report(emulator: Poller, reference: Poller, exit_code: u8, stdout: Str) {
  fields = ["pc 16 address", "op text kind", "a 8", "cyc 32 cycles"]
  map = plain_map(fields, "state {emulator.toy.state.name}")
  expect run_on_files(map, emulator.log(), reference.log()) == CommandResult { exit_code, stdout }
}

test "the reference may wait longer in a short main loop" with scenarios {
  expected = """
    No divergence: the logs agree to their ends.

    Cycle drift
      none in the 20 steps that could be measured

    Extra passes of waiting loops
      loop at  emulator  reference
      8000            0          3

    Lines
      emulator  reference
            21         21  compared
             0          6  folded, as extra passes of a waiting loop
            21         27  in all

    """
  expect_report(Poller().after([1, 1, 1]), Poller().after([2, 2, 2]), 0, expected)
}

test "the logs may take turns to wait longer in a short main loop" with scenarios {
  expected = """
    No divergence: the logs agree to their ends.

    Cycle drift
      none in the 27 steps that could be measured

    Extra passes of waiting loops
      loop at  emulator  reference
      8000            3          3

    Lines
      emulator  reference
            28         28  compared
             6          6  folded, as extra passes of a waiting loop
            34         34  in all

    """
  expect_report(Poller().after([2, 1, 3, 1]), Poller().after([1, 3, 1, 2]), 0, expected)
}

test "a wrong value in a later round of a short main loop is found" with scenarios {
  expected = """
    Divergence: a differs at emulator line 20 and reference line 26.

                 line  pc    op   a   cyc
      emulator     18  8003  BPL  80  55
      reference    24  8003  BPL  80  76
      emulator     19  8005  LDA  80  57
      reference    25  8005  LDA  80  78
    > emulator     20  8007  STA  03  59
    > reference    26  8007  STA  01  80
                                  ^^

    Last write of a
      emulator   line 19 (8005 LDA)  80 -> 03
      reference  line 25 (8005 LDA)  80 -> 01

    Cycle drift
      none in the 19 steps that could be measured

    Extra passes of waiting loops
      loop at  emulator  reference
      8000            0          3

    Lines
      emulator  reference
            20         20  compared
             0          6  folded, as extra passes of a waiting loop
             1          1  after the comparison stopped
            21         27  in all

    """
  var emulator = Poller().after([1, 1])
  emulator.run_round(1, byte: 3)
  expect_report(emulator, Poller().after([2, 2, 2]), 1, expected)
}

test "drift is measured in every round of a short main loop" with scenarios {
  expected = """
    No divergence: the logs agree to their ends.

    Cycle drift
      kind   steps  net cycles  first in emulator  in reference
      STA   3 of 3          +3  5 at line 6        4 at line 10

    Extra passes of waiting loops
      loop at  emulator  reference
      8000            0          6

    Lines
      emulator  reference
            21         21  compared
             0         12  folded, as extra passes of a waiting loop
            21         33  in all

    """
  emulator = Poller(state: :after, store_cycles: 5).after([1, 1, 1])
  expect_report(emulator, Poller(state: :after).after([3, 3, 3]), 0, expected)
}

test "a wait with a counted pause is folded in a short main loop" with scenarios {
  expected = """
    No divergence: the logs agree to their ends.

    Cycle drift
      none in the 38 steps that could be measured

    Extra passes of waiting loops
      loop at  emulator  reference
      8000            0          3

    Lines
      emulator  reference
            39         39  compared
             0         24  folded, as extra passes of a waiting loop
            39         63  in all

    """
  paused = Poller(style: :paused)
  expect_report(paused.after([1, 1, 1]), paused.after([2, 2, 2]), 0, expected)
}

test "the log that's stuck in a short main loop is the one that's blamed" with scenarios {
  expected = """
    Divergence: a differs at emulator line 11 and reference line 11.

                 line  pc    op   a   cyc
      emulator      9  8003  BPL  00  26
      reference     9  8003  BPL  00  26
      emulator     10  8000  LDA  00  29
      reference    10  8000  LDA  00  29
    > emulator     11  8003  BPL  80  33
    > reference    11  8003  BPL  00  33
                                  ^^

    Last write of a
      emulator   line 10 (8000 LDA)  00 -> 80
      reference  line 8 (8000 LDA)   01 -> 00

    After this, the reference went round a waiting loop 3 more times, from line 11 (8003 BPL).
    Its log ends there, so it's stuck, unless the log was cut short.

    Cycle drift
      none in the 10 steps that could be measured

    Extra passes of waiting loops
      loop at  emulator  reference
      8000            0          3

    Lines
      emulator  reference
            10         10  compared
             0          6  folded, as extra passes of a waiting loop
            11          0  after the comparison stopped
            21         16  in all

    """
  var stuck = Poller().after([1])
  stuck.fail_polls(5)
  stuck.toy.lines.pop()
  expect_report(Poller().after([1, 1, 1]), stuck, 1, expected)
}

test "a pass that's longer than --max-loop isn't folded" with scenarios {
  map = plain_map(["pc 16 address", "op text kind"])
  emulator = "8000 BIT, 8003 BPL, 8000 BIT, 8003 BPL, 8005 NOP"
  reference = "8000 BIT, 8003 BPL, 8005 NOP"
  stdout = """
    Divergence: pc, op differ at emulator line 3 and reference line 3.

                 line  pc    op
      emulator      1  8000  BIT
      reference     1  8000  BIT
      emulator      2  8003  BPL
      reference     2  8003  BPL
    > emulator      3  8000  BIT
    > reference     3  8005  NOP
                       ^^^^  ^^^

    Last write of pc
      emulator   line 2 (8003 BPL)  8003 -> 8000
      reference  line 2 (8003 BPL)  8003 -> 8005

    Lines
      emulator  reference
             3          3  compared
             2          0  after the comparison stopped
             5          3  in all

    """
  expect_result(
    map,
    emulator,
    reference,
    CommandResult { exit_code: 1, stdout },
    options: "--max-loop 1",
  )
}
