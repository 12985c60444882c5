C000 BIT $2002 A:80 CYC:0
C003 BPL $C000 A:80 CYC:4
C000 BIT $2002 A:80 CYC:7
C003 BPL $C000 A:80 CYC:11
C005 STA $0200 A:80 CYC:13
C008 ADC #$11  A:80 CYC:18
C00A RTS       A:90 CYC:20
