clock,address,mnemonic,acc
7,0xc000,bit,128
11,0xc003,bpl,128
13,0xc005,sta,128
17,0xc008,adc,128
19,0xc00a,rts,145
