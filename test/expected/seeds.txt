5 3788890765 2N2N2-N2PX8 120 0
6 1717708026 36363-633VA 75 2
7 1992260636 3M3M3-M3GVK 245 0
8 2679499264 46464-643WQ 216 0
9 4206443475 4Q4Q4-Q4YQW 74 0
10 2520841444 59595-95CEB 200 1
11 3611820434 5V5V5-V5RQJ 166 1
12 4186373218 6C6C6-C6EYM 11 0
13 2728989595 6W6W6-W6J8A 136 0
14 951316854 7D7D7-D7D9H 6 0
15 1134106362 7Z7Z7-Z7Z3K 148 0
16 2470859219 8G8G8-G8BV0 222 1
17 3434200302 91919-18W8G 125 0
18 3347027039 9J9J9-J919Y 48 1
19 791500111 A3A3A-39PKQ 118 0
20 3401741372 AMAMA-MA6G6 54 0
21 205166911 B5B5B-5AGGG 234 0
22 446683084 BPBPB-PB3HG 55 0
23 2876260155 C7C7C-7BVR3 134 1
24 1437293094 CRCRC-RCE60 131 2
25 759668029 D9D9D-9CS2N 3 0
26 3107946766 DTDTD-TD0QN 32 0
27 484100314 EBEBE-BDH01 165 1
28 4267631723 EWEWE-WEAAM 84 1
29 1722895295 FDFDF-DEQ3M 227 0
30 1803105293 FYFYF-YFC6M 17 0
31 4065879139 GFGFG-FFJZB 24 1
32 1349188870 H0H0H-0G6AK 69 0
33 3633867170 HHHHH-HGX8F 214 1
34 4168188387 J2J2J-2H8NJ 81 1
35 2113307452 JKJKJ-KHP26 95 0
36 296806855 K4K4K-4JFN1 187 3
37 2626057456 KNKNK-NJS6X 214 1
38 4245358384 M6M6M-6K1J2 195 0
39 1290846121 MQMQM-QKKK6 50 0
40 4085598544 N8N8N-8M249 55 0
41 1237885615 NSNSN-SMT35 250 1
42 2176863990 PAPAP-AN5MC 33 0
43 503758075 PVPVP-VNT80 181 1
44 576711788 QCQCQ-CP82D 128 0
45 3473168139 QXQXQ-XPNDG 22 0
46 1077238896 RERER-EQ2Z6 249 2
47 2785346645 RZRZR-ZQKFT 250 1
48 2925523733 SGSGS-GRB1N 190 2
49 87362685 T1T1T-1RRTN 252 2
50 3008356161 TJTJT-JS621 48 2
51 3708009130 V3V3V-3SJJS 168 0
52 3414559230 VMVMV-MTAQ8 226 0
53 4120578905 W5W5W-5TPZR 27 0
54 1456339552 WPWPW-PV5S5 65 1
55 766716286 X7X7X-7VKEG 44 0
56 3964561134 XRXRX-RW38C 1 0
57 1352273389 Y9Y9Y-9WH93 154 0
58 3149347805 YTYTY-TX6FP 254 0
59 4247748058 ZBZBZ-BXV5V 209 0
60 3738156667 ZWZWZ-WYADP 28 0
