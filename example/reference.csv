clock,address,mnemonic,acc,x,y,status,stack
7,0xc000,lda,0,0,0,0,ff
9,0xc002,lda,126,0,0,0,ff
13,0xc005,bpl,0,0,0,2,ff
16,0xc002,lda,0,0,0,2,ff
20,0xc005,bpl,0,0,0,2,ff
23,0xc002,lda,0,0,0,2,ff
27,0xc005,bpl,128,0,0,8,ff
29,0xc007,sta,128,0,0,8,ff
33,0xc00a,inx,128,0,0,8,ff
42,0xf000,pha,128,1,0,0,fc
45,0xf001,lda,128,1,0,0,fb
49,0xf004,pla,64,1,0,0,fb
53,0xf005,rti,128,1,0,8,fc
59,0xc00b,sta,128,1,0,0,ff
63,0xc00e,inx,128,1,0,0,ff
65,0xc00f,sta,128,2,0,0,ff
69,0xc012,inx,128,2,0,0,ff
71,0xc013,sec,128,3,0,0,ff
73,0xc014,adc,128,3,0,1,ff
75,0xc016,sta,145,3,0,8,ff
79,0xc019,inx,145,3,0,8,ff
81,0xc01a,brk,145,4,0,0,ff
