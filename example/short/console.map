field pc  16   address
field op  text kind
field a   8
field cyc 32   cycles

log emulator
  pc  = column 1
  op  = column 2
  a   = after A:
  cyc = after CYC:

log reference
  separator ,
  pc  = heading address
  op  = heading mnemonic
  a   = heading acc decimal
  cyc = heading clock
