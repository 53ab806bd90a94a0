44544131f1d1a2fa04000000000000000000000000000000000000000000000075692933ba68ab4003000000040000003000000000000000392a92261a00000000000000bdbf9c3c040000000000000035a3116200000000010000002800000001000000020000001e00000000000000020000005a0000000100000000000000280000004454523175692933ba68ab4002000201020202010001bdbf9c3ce800c0c0
44544131ffcd6e8a020000000000000001000000000000000100000000000000bdf31084d420ff6f03000000040000000d0000000000000045b965101a000000000000007303e7140200000000000000f23101ce0b00000000020000003c00000044545231bdf31084d420ff6f020002010202010101017303e714f0c0
4454413139151761010000000000000002000000000000000200000000000000ef1c1b2a3c72c4b004000000040000001b00000000000000bcb6269d12000000000000008b53e373020000000000000022cbd335010700000000020000005a0000000602000000030000000a00000044545231ef1c1b2a3c72c4b000008b53e373b580
445441319e9cf81200000000000000000000000000000000000000000000000075692933ba68ab400300000004000000000000000000000000000000000000000000000000000000000000000000000000000000
44544131e1aa79a6010000000000000004000000000000000400000000000000a5570b4b9667b12e03000000050000000d000000000000001693d45812000000000000006cc02d4c02000000000000005c9f3abd1202000000000000007011010044545231a5570b4b9667b12e00006cc02d4cfe40
