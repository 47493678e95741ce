1 5600 3114 494643cd
2 8100 3001 d1f44ab9
3 2400 2864 57d6e695
4 5000 3080 df40887c
5 6000 3218 9d186925
6 2500 3286 5d94551f
7 6600 3097 c19c50e9
8 8700 2186 903af80c
9 7600 3382 90c66d1c
10 6500 3007 6d53bfd2
11 4700 2847 7d4af3f3
12 5400 2636 3dd183f3
13 5400 3224 54a2486c
14 6300 2708 e09b8610
15 5600 3170 a9e7c07f
16 1200 2080 929e4b3d
17 4400 3336 855c7697
18 7900 2292 74aab54f
19 5100 2818 10114292
20 5900 2990 7dca9fe9
21 5200 3342 75520dea
22 9200 1857 0b201161
23 7600 2274 87faeca0
24 6800 3257 9795e878
25 6800 3195 1831d8a6
26 3800 3255 b16ba91a
27 6100 3235 0e6a2eaf
28 7100 2752 b18a82ec
29 7600 3127 1835f22f
30 2500 2450 125ee721
31 5900 3225 3145a23c
32 7900 2490 5def2882
33 1300 2037 a503f257
34 3800 2773 a03a961f
35 2800 3093 57dc5713
36 9200 1785 539eb93a
37 6700 3240 02681bd6
38 6100 2813 7048778a
39 9100 2100 d5709537
40 6200 3190 56812582
41 4700 3232 2c9efa71
42 7700 3130 33a28bbb
43 7700 2426 84e472ba
44 2200 3245 02460916
45 1900 2730 2bde88d5
46 8000 2791 172d3f66
47 3700 2810 7a7ed1bb
48 5100 3032 99ce6943
49 1700 2367 ad166610
50 7600 3236 f6e35602
51 2900 3178 ad09cd42
52 6600 3364 65aaff8f
53 7000 2578 ddc828da
54 3500 2347 d251f7dd
55 7700 2873 a51c032b
56 6900 2831 1f9c7812
57 5900 2825 fb62694f
58 800 1657 9aa9f2a2
59 6400 3315 ba1e08bd
60 7700 2443 80317eb5
61 9000 1800 73e30516
62 6400 2432 69a045d4
63 4600 3275 8ef5a5f8
64 2900 3036 a415c14f
65 3300 3347 6557c34f
66 4800 2740 a570c9c7
67 7500 3066 3475be2f
68 5900 2980 4f325686
69 6700 2728 9cbec245
70 6100 3064 952e1543
71 6900 3167 f73e04b7
72 3200 2725 4d009a3b
73 6300 2762 2e3d6176
74 8200 2107 b2d5c594
75 7500 2980 dba385b0
76 6900 2985 bca0d6cd
77 5700 3187 599dbe09
78 7600 2927 c210a54e
79 2600 3335 8fad2f2b
80 2300 2790 d35b70ec
81 5100 2913 93ae675e
82 4500 2960 4267ebee
83 2000 2768 6a6e59d8
84 2700 3120 bc33f737
85 6100 3157 63fa0b61
86 5300 3035 b9934d64
87 5300 3236 37433131
88 3400 3181 9df3f6e8
89 3100 2461 5ac52ff2
90 6200 2800 7283c8d0
91 4700 3155 b4bccf67
92 5500 2772 525eff43
93 4000 2850 a933ffce
94 7700 2508 4d250c89
95 7000 2587 b6495a6f
96 4200 3094 91b8c962
97 8100 2298 15c95e2c
98 2100 2800 5c511fa5
99 7400 3160 243f7ff6
100 6500 2760 f7a611ab
101 6300 2428 27c0cfbc
102 7300 2932 86aa0a6e
103 4200 3203 e87ace38
104 9000 1766 9220ed23
105 4400 3004 13b58bcd
106 8200 2245 da2d877a
107 2300 3245 4ec43ebb
108 7000 3090 c006bcbd
109 3900 3010 052b9b5b
110 2400 2524 85513a84
111 3700 3250 3ca24c63
112 5600 3010 0f3223c1
113 3800 2720 45c13fa3
114 2900 2710 b080bc27
115 2100 2798 c40ef9a3
116 8100 2265 4a37fa2f
117 2200 2168 b371a43c
118 7800 2432 5e6e768d
119 6900 2966 942d7859
120 6800 2955 c12d457d
121 5300 3253 2951907f
122 3100 2776 05026859
123 3200 3085 c19d1fbf
124 2300 2840 cde33e9f
125 4700 2842 f4b261fb
126 2800 3170 4a5387dd
127 4900 3406 85e8167f
128 4300 3178 6d0a2e92
129 3700 3178 22bb96fc
130 8700 2198 92881f8b
131 4800 3158 40bc756e
132 4400 2821 7a5b11aa
133 2700 3147 3c750948
134 6800 2632 938c58e5
135 2400 3330 8203ff92
136 8200 1787 f97b6cd5
137 6000 2669 a3d2b570
138 2300 2800 33d3108a
139 4400 3200 ee902a8d
140 6500 3048 0e5b14bb
141 5000 3062 1d0faeff
142 6400 2732 b395793b
143 5900 2795 660e45d4
144 3200 2690 8d67f03a
145 3800 2566 979c9eab
146 2300 2469 1dcf482b
147 3700 3195 1b997b30
148 2700 2982 9b97a11b
149 5100 3176 c79e547a
150 4900 3032 e42d2be5
151 8800 1632 a960f119
152 6400 3275 298e1f79
153 7100 2639 c108d33f
154 2700 2852 4c0dc9f0
155 7300 3261 b0744fba
156 6800 2667 f97a174c
157 4000 3036 04103fff
158 6100 2852 d0f8310b
159 2100 3131 c369cb23
160 9200 1876 b698509b
161 4300 3136 eea8c814
162 5300 3258 7eedad00
163 8600 2113 49ae076f
164 3100 2676 35e7b31e
165 6500 3229 818edf3e
166 4000 3120 f5253e38
167 4900 3080 6bae73e8
168 7300 2875 c0b261fb
169 3900 3220 fb63d41e
170 3300 3040 e612f7eb
171 6300 3157 4909e817
172 5900 3117 7d12e4fb
173 7300 3155 bfe5b326
174 7500 2845 21cb88e9
175 6600 3066 a386dabc
176 4800 3082 8ae86e2a
177 800 1756 525d4f90
178 5900 3288 c7749a42
179 3700 3148 0b1fc9cf
180 2200 2557 e5eee1ee
181 3900 2716 f9f99657
182 2700 3210 d188dcfe
183 8500 2024 66414687
184 1500 2172 a1e52c2f
185 3700 3066 f9dee3ce
186 4300 3185 bdfcca57
187 4600 3251 84ee3a0a
188 3100 3182 5f1ca893
189 9200 1645 92e8ef90
190 4100 2850 bbc25124
191 2300 2450 a2d6628c
192 3700 2377 637b6b97
193 7900 3198 e785190e
194 3600 2906 eaa8ce81
195 8900 1884 428adf47
196 3800 2748 f656b28c
197 1800 2590 8eb015f2
198 3900 2805 06bef427
199 3100 2630 8eddd4e7
200 2900 2618 1d17c2f7
201 7500 2398 083eaf62
202 8400 2246 3bbd0ac8
203 5400 3160 7e07fd92
204 4600 2899 98cd70fa
205 4800 3204 03a3b77d
206 4600 3052 cc0c0490
207 7700 2532 c8790751
208 3400 3130 61ac88bb
209 2700 2729 e35091bc
210 5200 3090 66943fc4
211 6500 2882 499025cf
212 3200 3096 4ffa0aa7
213 3600 3208 02b93f01
214 2600 2581 74ccaa53
215 3800 2818 17c10122
216 6900 2950 374b6fc0
217 3800 2550 0273220d
218 1000 1865 6f38e327
219 5000 2998 dac0b476
220 6400 2702 f3655ff6
221 2800 3238 d08f2173
222 6700 3273 84911cd8
223 7700 3070 ef610c7b
224 7200 3005 f13061d6
225 1900 2414 e9f19e30
226 6600 3048 511d00c7
227 6400 2446 eaf510e9
228 6100 3040 8df1fdaa
229 2700 2965 9b167492
230 6300 3240 a23511cc
231 8800 1972 4c3a54b8
232 4400 2712 519512dc
233 1900 3095 bc16f16e
234 2900 2515 d4568b33
235 6200 3190 2681c070
236 3400 2845 624cf0e7
237 1600 2004 76dac887
238 6900 3099 35527c83
239 6900 2703 3641a7b4
240 6600 3198 51412fa4
241 7100 2457 bb919317
242 7300 3253 868cb030
243 3700 2800 a9f28705
244 7900 2938 acece6cd
245 7300 2450 fef53926
246 4600 3210 2dbdddd7
247 3100 2894 19537d7f
248 9200 1778 ebad15d8
249 4500 3205 bb2c613f
250 6800 2883 edba975c
251 7300 3263 b5b7337d
252 4100 3030 2d30d3a4
253 1800 2609 68e00665
254 2300 2334 f13ac6b0
255 6300 2284 baa63e81
256 2700 2856 45a37f70
257 6700 2550 e299f82f
258 2300 3233 baafcc81
259 3100 2927 06235f40
260 7600 3232 0304f83d
261 2600 2570 714c2b76
262 5200 2998 e3454886
263 3700 3218 7217df27
264 3800 3174 c2b236d1
265 6500 3248 6abef6ab
266 6200 3256 e9f9dbad
267 4900 3056 1dc077db
268 7600 2510 de5fddae
269 3900 2459 c31a13c5
270 4400 2796 307cbc86
271 4300 2950 aa7714b8
272 5200 3207 d597222d
273 8100 2706 2b4fa94a
274 6700 2640 bb7065e0
275 2000 3016 31cd0333
276 3900 3202 7e7367cf
277 4200 3154 3fed0ead
278 4300 3243 dfd4c7fe
279 2900 3175 0e069b8f
280 5100 3284 c2ae7854
281 5100 3130 2f1683b8
282 2500 2795 ccf002b6
283 4700 3297 7f8b9f96
284 2000 3067 4f550a33
285 6500 2984 43a1d3eb
286 6800 3243 2d162e20
287 6400 3168 6ee4f5c7
288 2500 2977 fa650ddc
289 3600 3208 a9a22909
290 8500 1946 9aa29328
291 7100 2420 3efd44d2
292 7000 2650 af337b33
293 2900 2717 898a37f8
294 8100 2775 df7b661a
295 3000 2805 60ebd455
296 6600 3166 3fffcea8
297 3100 2988 f2a947dd
298 8700 1961 982120d1
299 7400 2837 28174fcc
300 2400 2634 08765ba6
301 6200 3095 c89fa2f8
302 8200 3158 2abe2ad7
303 6600 3183 f79a94ff
304 3100 2835 cc185f11
305 1900 2845 b6b38760
306 1900 3212 e55fd44c
307 7100 2700 424996cb
308 5100 2870 e4cd58d0
309 4300 2730 bd8e945c
310 7200 2516 84167388
311 3200 3098 9ea99643
312 3400 2880 5f44c037
313 2700 2537 d6737fb2
314 5300 2680 7918cc2e
315 4600 2874 896ae2ef
316 3200 2995 a757903b
317 8500 2012 a052847f
318 6400 3245 b4f3441f
319 6500 2870 481a839b
320 6000 3390 25ef6963
321 1800 2382 9cf33a72
322 5800 3140 c5f4098c
323 5800 3247 1af7eb1b
324 8300 2054 cf7eb25e
325 4600 3222 cc5d4599
326 1900 3206 8698ea5c
327 6000 2730 3af53daf
328 8000 2674 061e97cc
329 7100 2714 ed295199
330 1000 1570 6abbd73f
331 5600 3211 a324e44f
332 3000 2426 1e3e0c5e
333 7800 3151 aac38b65
334 7800 2492 c26c8709
335 5100 3318 c14a957c
336 5500 3334 9e73c0d7
337 6100 3143 f629d997
338 5200 3080 4ca0c978
339 1100 2015 4a1b73ba
340 3500 3130 643f266a
341 4500 2746 f6d638e2
342 6300 3262 46c6a38c
343 1800 2466 d7f368d8
344 8700 1946 e8a033e6
345 3800 3120 5be37ed0
346 5600 2820 aa5133f2
347 7500 2835 aa217c37
348 6100 2748 e8fa39ab
349 1700 2278 5da37794
350 2000 2450 6d101754
351 4900 3189 8819708d
352 2700 2820 3ff5a071
353 5700 3161 0d4648cf
354 2000 2584 9879b1fe
355 9100 1843 7e547fec
356 3600 2966 c0327a93
357 6900 3160 0765f2ed
358 6900 2500 8ff91bd1
359 7400 2888 37f61144
360 3200 3068 32137ad2
361 7700 2815 f03413f9
362 4200 3043 c3c686ce
363 4900 3300 e0d40d83
364 1300 1992 d9d9a9e8
365 7400 2802 afb07ecf
