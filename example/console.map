# A made-up 8-bit console.
field pc    16   address
field op    text kind
field a     8
field x     8
field y     8
field p     4    flags
field sp    8    stack
field cyc   32   cycles

interrupt F000
return op RTI
writes a LDA ADC PLA

# C000  LDA #$7E   A:00 X:00 SP:FF nvzc CYC:0
log emulator
  ignore #
  pc  = column 1
  op  = column 2
  a   = after A:
  x   = after X:
  sp  = after SP:
  p   = chars 34-37 letters
  cyc = after CYC:

# clock,address,mnemonic,acc,x,y,status,stack
log reference
  separator ,
  cyc = heading clock
  pc  = heading address
  op  = heading mnemonic
  a   = heading acc decimal
  x   = heading x decimal
  y   = heading y decimal
  p   = heading status
  sp  = heading stack
