// Expects the whole report on logs whose map omits some bits.
import server/scenarios { CommandResult }
import ./helpers { expect_result, plain_map }

fn map_with(rules: Str) -> Text {
  plain_map(["pc 16 address", "op text kind", "a 8", "p 8 flags"], rules)
}

test "spare bits of the flags may differ, however each log writes them" with scenarios {
  map = """
    field pc 16 address
    field op text kind
    field a 8
    field p 8 flags
    omit p 30
    log emulator
    pc = column 1
    op = column 2
    a = after A:
    p = after P:
    log reference
    pc = column 1
    op = column 2
    a = after A:
    p = after P: letters
    """
  emulator = "C000 LDA A:00 P:24, C002 SEC A:80 P:A4, C003 NOP A:80 P:A5"
  reference = "C000 LDA A:00 P:nv--dIzc, C002 SEC A:80 P:Nv--dIzc, C003 NOP A:80 P:Nv--dIzC"
  stdout = """
    No divergence: the logs agree to their ends.

    Not compared
      p has the bits in 30 omitted by the map

    Lines
      emulator  reference
             3          3  compared
             3          3  in all

    """
  expect_result(map, emulator, reference, CommandResult { exit_code: 0, stdout })
}

test "a field's omitted bits are given together, ahead of its other lines" with scenarios {
  map = plain_map(["pc 16 address", "a 8", "hl 16"], "omit hl 100\nomit hl 103")
  emulator = "0100 ?? 1234, 0101 05 ????, 0102 05 0103, 0103 05 0107"
  reference = "0100 00 1337, 0101 05 1337, 0102 05 0000, 0103 05 0000"
  stdout = """
    Divergence: hl differs at emulator line 4 and reference line 4.

                 line  pc    a   hl
      emulator      2  0101  05  ?
      reference     2  0101  05  1234
      emulator      3  0102  05  0000
      reference     3  0102  05  0000
    > emulator      4  0103  05  0004
    > reference     4  0103  05  0000
                                 ^^^^

    Last write of hl
      emulator   line 3 (0102)  0000 -> 0004
      reference  line 2 (0101)  1234 -> 0000

    Not compared
      a is unknown in 1 step of the emulator's log
      hl has the bits in 0103 omitted by the map
      hl is unknown in 1 step of the emulator's log

    Lines
      emulator  reference
             4          4  compared
             4          4  in all

    """
  expect_result(map, emulator, reference, CommandResult { exit_code: 1, stdout })
}

test "omitted bits are reported even if they never differ" with scenarios {
  stdout = """
    Incomplete: no value differs, but the emulator's log ends first.
    The reference goes on at line 2 (8001 NOP).

    Not compared
      a has the bits in 01 omitted by the map
      p has the bits in 30 omitted by the map
      p is unknown in every step of the emulator's log
      p has more than 8 bits in the reference's log, first at line 1

    Lines
      emulator  reference
             1          1  compared
             0          1  after the comparison stopped
             1          2  in all

    """
  expect_result(
    map_with("omit p 30\nomit a 1"),
    "8000 NOP 00",
    "8000 NOP 00 100, 8001 NOP 00 00",
    CommandResult { exit_code: 3, stdout },
  )
}

test "a mistake in an `omit` line is reported at that line" with scenarios {
  (rules, message) = each(
    ("omit p F0\nomit p 0F", "6: that leaves p with no bit to compare"),
    (
      "omit pc 8000",
      "5: only a numeric `value` or `flags` field can have bits omitted, and pc isn't one",
    ),
    ("omit p 30\nomit a 100", "6: a can't be 100"),
  )

  refusal = CommandResult { exit_code: 2, stderr: "tracediff: console.map:{message}\n" }
  expect_result(map_with(rules), "8000 NOP 00 00", "8000 NOP 00 00", refusal)
}

test "a step that changes only omitted bits isn't the last write" with scenarios {
  map = map_with("state after\nomit p 30")
  emulator = "8000 NOP 00 24, 8001 SEC 00 25, 8002 PLP 00 35, 8003 CLC 00 35"
  reference = "8000 NOP 00 04, 8001 SEC 00 05, 8002 PLP 00 05, 8003 CLC 00 04"
  stdout = """
    Divergence: p differs at emulator line 4 and reference line 4.

                 line  pc    op   a   p
      emulator      2  8001  SEC  00  05
      reference     2  8001  SEC  00  05
      emulator      3  8002  PLP  00  05
      reference     3  8002  PLP  00  05
    > emulator      4  8003  CLC  00  05
    > reference     4  8003  CLC  00  04
                                      ^^

    Last write of p
      emulator   line 2 (8001 SEC)  04 -> 05
      reference  line 4 (8003 CLC)  05 -> 04

    Not compared
      p has the bits in 30 omitted by the map

    Lines
      emulator  reference
             4          4  compared
             4          4  in all

    """
  expect_result(map, emulator, reference, CommandResult { exit_code: 1, stdout })
}

test "a difference in omitted bits isn't counted as timed" with scenarios {
  map = map_with("state after\ntimed p when op BIT\nomit p 30")
  emulator = "8000 NOP 00 20, 8001 BIT 00 60, 8004 BIT 00 A0, 8007 LDA 01 20"
  reference = "8000 NOP 00 00, 8001 BIT 00 40, 8004 BIT 00 00, 8007 LDA 01 00"
  stdout = """
    No divergence: the logs agree to their ends.

    Timed values
      p differs in 1 step, first at emulator line 3 and reference line 3

    Not compared
      p has the bits in 30 omitted by the map

    Lines
      emulator  reference
             4          4  compared
             4          4  in all

    """
  expect_result(map, emulator, reference, CommandResult { exit_code: 0, stdout })
}

test "omitted bits aren't counted as inherited" with scenarios {
  map = map_with("interrupt F000\nreturn op RTI\nomit p 30")
  emulator =
    "8000 NOP 00 20, F000 NOP 00 34, F001 RTI 00 34, 8001 NOP 00 20, 8002 NOP 00 20, 8003 NOP 00 20"
  reference =
    "8000 NOP 00 00, 8001 NOP 00 00, 8002 NOP 00 00, F000 NOP 00 04, F001 RTI 00 04, 8003 NOP 00 00"
  stdout = """
    No divergence: the logs agree to their ends.

    Interrupts
      1 matched: the emulator took 1 early and 0 late
      the largest shift is 2 steps, at emulator line 2 and reference line 4

    Not compared
      p has the bits in 30 omitted by the map

    Lines
      emulator  reference
             6          6  compared
             6          6  in all

    """
  expect_result(map, emulator, reference, CommandResult { exit_code: 0, stdout })
}
