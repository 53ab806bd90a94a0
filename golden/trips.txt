228 3397693032 f77b7abfc1c085
74 3124369743 cb22c0
162 2406818507 ca7b8fda5eed0a10
61 627718798 daf75780
106 631027266 e705f740
245 568502127 e0c67ecd6278
42 3934092560 e39760
54 732116641 d23c
43 3065598370 fb10
0 0 00
61 1249212788 cbb8
68 2623273027 fe12d56c5680
140 1906214733 e717b9b880
70 3031191234 f3deb408
243 3045335812 cc6a7039f5d8
59 1124878820 bfffea50
60 3593660009 d67d90
167 1095614896 cafbbfe3c635d0
160 530081563 d862b33f4400
78 610677592 cf6772aba0
200 3787812521 c4df1e
141 199380567 dfd3e59520
197 1231954536 bdeb2ecbe0
245 1804557136 dc7b79daf534
12 1668525988 ff8ce6ab608f
74 2380967816 faac
105 1346048680 d3db8f80
182 4264176512 c9f2b2
282 4294659707 ff27264b677dc75cf42820
281 1741531005 c768ae39ed1ecb5a83
43 877541289 cfe52ef6d530
51 2336099777 d8f0f0d9d140
155 2331462633 d06db8
269 3032437823 d46fe0fb79efe737e7db5b08
65 855245255 ff7780
10 1515111211 f518
131 1762942506 def161efc910
129 2776489792 e741bbbb65d45e1380
140 2444521779 dcf7e5d8d811a0
266 3971775075 eb6fd780
137 4159261940 da6af5e9b0
54 1675312332 c23a
98 778121588 ef9f9ebb644c80
11 3392573129 e7ee00
172 1112702278 c95bebd5cedd1d4b70
206 2268394462 cd622e589e6e6700
32 1850777274 e7267d
264 1614550614 fe9af5ffdff8ac798480
47 1850575373 eb35a4d75c0fc0
53 169281846 d974e47a7b747661
204 4176065971 d9e41780
0 0 00
48 1864836228 efff5100
71 2823342410 db6195c0
226 1234387485 eee9b7d785d2e010e0
80 1065208126 e36164
184 538370818 d1f1f1dd6d2d80
68 2459311067 d534
73 741432118 c32740
23 239180233 e9b0
196 911437413 ee3a765490b600
311 2923254510 8e2205e215f21eaa128e5494c7d0
52 3442275256 826b339b5661d0f0
139 1353460093 e3da988fa2988e547a171432e0
227 747454256 fc26780d50
146 208611062 e0f5e0
181 3005703203 8649df6baa989afcc47c6e7141a0
79 1470873865 ba469c0a1b72b48c80d0
245 1369636401 9a86957a71be29527b6a523a882c5b50
88 2250588084 fd5b82f8
89 3389571504 9a0ab36a72903088
60 1715593737 f691ce7ef7430abf3322be
231 2130612448 86ef30c7ed359cc72c9108fa00
20 403094173 840f8d1d74
100 631350137 b4c633c699b80470
159 3249393647 b1ee0a060a220a2190
172 4168543233 8289ed17976841f0b180
142 4093897175 fcf3a4fff52cecfff4ccacd2110de0
153 2314133665 ba1e0d06204fb743c0
206 2032539681 bcce81eda0
48 1547903222 9e4b2e3d50
198 200727330 fc3787a11500
148 3527782711 dff7826b5b0b5b2088
51 1093620518 9c70a400
139 4024089713 f37fa856b0
178 1791616420 efa22f7e3a5a6e0e81e40280
213 3026225098 af23d8341eb20480
224 2160708390 b3721d925ab06400
142 2648685805 9e7af8e0
73 1405780680 ec7220
125 2984932417 fc504c50495720
274 1753735572 ea6f138a0c46c7050305031e782788
248 745848667 df9bb6a303a24578
253 251494788 f3838257d015b8
129 899725460 a8b6959e959c8110
155 3329775089 fc01f89040
41 2789610756 f24a5a14fa14f84440
218 766039005 b002f3067be9a960
79 768047224 841b7c0e00
24 3009909298 870ddba1e0
159 4105808724 e3d505115b2a2880
256 1209508098 f63ab612ca523a69de07ce2b0253b6a3bc4290
68 1024201895 b282142a7f080880
283 774204240 925bd96cfa429a859b7c59645960cc00
97 3666762373 e37c6c
260 3555402953 f2a5d671e30b1dd3122917852d24115c
42 422378925 9d6a87620e882c30
228 2441849519 f3ae333383432c7f3f605e68
262 1398411438 9076a3523c9e3fa783b4a5691860
64 3659936638 b44984
141 2152146848 a5e78bec00
204 103282806 e3460f460f460f13063198
59 1359238700 98ae8cea9940cb50
83 3175016705 8fb188
43 1266840587 a4dc2310
213 3616001042 f21ef258c228920abe092c2fc8
64 3856195836 ee8cfa55b24d0cf100
183 3897973836 a8829fff21a83518
148 896002961 fc6954e6446c843b1d4da5179517943bc010f0
74 2050480909 883c6048
