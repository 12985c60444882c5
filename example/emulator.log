# my emulator, build 12
C000  LDA #$7E   A:00 X:00 SP:FF nvzc CYC:0
C002  LDA $2002  A:7E X:00 SP:FF nvzc CYC:2
C005  BPL $C002  A:00 X:00 SP:FF nvZc CYC:6
C002  LDA $2002  A:00 X:00 SP:FF nvZc CYC:9
C005  BPL $C002  A:00 X:00 SP:FF nvZc CYC:13
C002  LDA $2002  A:00 X:00 SP:FF nvZc CYC:16
C005  BPL $C002  A:00 X:00 SP:FF nvZc CYC:20
C002  LDA $2002  A:00 X:00 SP:FF nvZc CYC:23
C005  BPL $C002  A:00 X:00 SP:FF nvZc CYC:27
C002  LDA $2002  A:00 X:00 SP:FF nvZc CYC:30
C005  BPL $C002  A:00 X:00 SP:FF nvZc CYC:34
C002  LDA $2002  A:00 X:00 SP:FF nvZc CYC:37
C005  BPL $C002  A:80 X:00 SP:FF Nvzc CYC:41
F000  PHA        A:80 X:00 SP:FC Nvzc CYC:50
F001  LDA $4015  A:80 X:00 SP:FB Nvzc CYC:53
F004  PLA        A:40 X:00 SP:FB nvzc CYC:57
F005  RTI        A:80 X:00 SP:FC Nvzc CYC:61
C007  STA $0200  A:80 X:00 SP:FF Nvzc CYC:67
C00A  INX        A:80 X:00 SP:FF Nvzc CYC:72
C00B  STA $0200  A:80 X:01 SP:FF nvzc CYC:74
C00E  INX        A:80 X:01 SP:FF nvzc CYC:79
C00F  STA $0200  A:80 X:02 SP:FF nvzc CYC:81
C012  INX        A:80 X:02 SP:FF nvzc CYC:86
C013  SEC        A:80 X:03 SP:FF nvzc CYC:88
C014  ADC #$10   A:80 X:03 SP:FF nvzC CYC:90
C016  STA $0210  A:90 X:03 SP:FF Nvzc CYC:92
C019  INX        A:90 X:03 SP:FF Nvzc CYC:97
C01A  BRK        A:90 X:04 SP:FF nvzc CYC:99
