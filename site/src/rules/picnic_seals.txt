1 5122e6017a987111 013245:Iris 013425:Boris 043125:Miles 043125:Theo 041325:Freda 041325:Lila
2 0770b97cef1948ac 032145:Asha 532140:Yara 532401:Hal 534021:Rex 530421:Ted 530421:Priya
3 ac9f8d268f4435e3 102345:Idris 145203:Lewis 140325:Dilys 145320:Sadie 143520:Opal 143520:Hari
4 ee52490b92722d9c 025341:Giles 521403:Rosa 520143:Isaac 521043:Pearl 521043:Anya 521043:Miles
5 47dadedb784f6762 012354:Davy 021354:Ernie 421350:Rosa 420351:Ivy 420351:Arlo 420351:Betty
6 488e76ab62f24296 042315:Jean 240315:Lucy 240315:Wes 245310:Max 243510:Kofi 243510:Ida
7 f81c103e2f0e9eb8 012435:Davy 140532:Freda 104532:Theo 105432:Edith 501432:Gita 501432:Rafi
8 c70db7f30d7cc1d9 043215:Rosa 043251:Otto 543201:Gita 540231:Jude 340251:Mina 340251:Arun
9 329de19561b32f3d 032145:Avis 532140:Nadia 530214:Giles 530214:Ida 530214:Davy 530214:Miles
10 6a8b9eec54728840 102345:Mabel 132045:Emil 132405:Hugh 142305:Greta 143205:Bruno 143205:Lila
11 7abdaa6cbed0707a 042315:Nadia 340215:Freda 302415:Wes 302415:Tilly 302415:Isaac 302415:Luca
12 6d713749a6f71e0f 412305:Lila 402315:Etta 431025:Felix 401325:Isaac 401325:Daisy 401325:Giles
13 67e2578f65b3bfd0 512340:Lila 514023:Tom 513420:Beryl 512430:Denis 512430:Giles 512430:Asha
14 a3a33a097166311c 210345:Faye 204315:Cleo 203415:Rufus 203415:Daisy 203415:Zeke 203415:Jude
15 9965756955de5604 102345:Ernie 120435:Giles 120534:Vera 120435:Freda 125430:Chen 125430:Thea
16 5d16a1eb67e4d710 312045:Aisha 310245:Rufus 350241:Felix 350421:Cleo 350421:Noel 350421:Ivy
17 c9d744ade5d376a2 210345:Iris 201354:Thea 210534:Anya 250134:Luca 250134:Boris 250134:Davy
18 57c46484e05070a3 102345:Enid 104523:Dilys 125403:Hari 145203:Amos 145203:Bina 145203:Felix
19 1c8e6aa5b2826605 312045:Bruno 345120:Pearl 345120:Faye 341520:Amos 341520:Cecil 341520:Etta
20 59282d4363d3402b 014325:Rosa 453021:Ida 453021:Pearl 453021:Alfie 435021:Miles 435021:Hal
21 11ad90c217d3ebe9 210345:Kiko 201435:Colin 251430:Ted 254130:Jean 245130:Greta 245130:Miles
22 148ee1f4a3246f5f 512340:Yusuf 502431:Colin 532401:Etta 530241:Anya 530241:Polly 530241:Denis
23 141a3040ad2d95ff 412305:Tariq 415203:Davy 405123:Bess 401253:Enid 401253:Alec 401253:Nell
24 31f020abc59ee2f5 412305:Opal 413025:Frank 410352:Davy 410532:Angus 410532:Joan 410532:Beryl
25 68fdcf059ecde4e9 042315:Noel 032415:Betty 432510:Polly 034512:Rosa 034512:Cyril 034512:Max
26 392793e8223036d9 032145:Sadie 134025:Rufus 034125:Gita 034125:Jack 034125:Tariq 034125:Priya
27 bd73446cfa4f4bd0 052341:Priya 352041:Chen 354201:Rita 350241:Kofi 351240:Ines 351240:Tom
28 f55eac0f02bfc564 042315:Hugh 045312:Jack 043512:Davy 543012:Ida 543012:Rosa 543012:Nora
29 1c147a71ab22949e 014325:Maud 314025:Iris 310425:Giles 310425:Asha 013425:Omar 013425:Jude
30 f3dfc4ec38788827 014325:Joan 104523:Alec 503124:Hugh 503124:Silas 503124:Iris 503124:Nadia
31 d37d7f36d1f2c6e2 021345:Vera 521340:Jean 520314:Ivy 520314:Lewis 520314:Hari 520314:Max
32 1d27ee98d1211242 013254:Rosa 431250:Hal 134250:Oscar 134250:Percy 130254:Lila 130254:Avis
33 23cbc24be0237459 042315:Sadie 420513:Amara 520413:Priya 523410:Isaac 524310:Kofi 524310:Emil
34 c3db5a2394c98dc1 042315:Milo 354210:Oscar 234510:Luca 235410:Nadia 532410:Edith 532410:Vera
35 fde758896c63a8fd 042315:Nell 534210:Jack 435210:Arlo 345210:Opal 345210:Ted 345210:Greta
36 652d0687e903d2e4 201345:Lucy 301254:Sami 301524:Pearl 302154:Hari 301254:Chen 301254:Greta
37 dd416a5b23f2d1e5 012354:Ines 412350:Jack 431250:Kofi 401253:Nell 401253:Felix 401253:Amara
38 665515d11d13c695 014325:Asha 154320:Iris 450123:Davy 150324:Hilda 150324:Toby 150324:Lewis
39 b09fdc7e0cd68b82 042315:Ravi 240315:Yara 245310:Frank 205314:Lila 204315:Greta 204315:Max
40 60847e86fe01e8ea 042513:Dilys 051423:Eli 051243:Max 054123:Tariq 054123:Ivy 054123:Lena
41 80f23eb9260d29d1 032145:Beryl 032514:Zeke 532014:Kiko 032514:Tom 532014:Ernie 532014:Pearl
42 12cfe484bab02372 120345:Greta 521340:Ralph 123540:Tariq 123540:Felix 123540:Yara 123540:Alice
43 283e2c7199e87b5a 012354:Thea 024153:Eric 142053:Oscar 140253:Rita 120453:Dilys 120453:Luca
44 7c6cab629075a4a0 412035:Ines 540132:Polly 510432:Colin 415032:Avis 415032:Sami 415032:Jude
45 04f1b624ce32f03d 312045:Davy 315042:Lena 510432:Amara 510342:Ralph 514302:Kiko 514302:Wes
46 75818e129e9a337c 012354:Colin 015324:Percy 035124:Edith 035124:Rosa 135024:Davy 135024:Jean
47 fd010db8ca6a35f2 042315:Giles 230514:Emil 230514:Agnes 035214:Thea 530214:Silas 530214:Bess
48 b83975d0e45f06a8 102543:Eddie 412503:Cleo 214503:Aisha 214503:Jack 215403:Bruno 215403:Gwen
49 4ab888114e70506c 045312:Leo 405312:Alice 435012:Suki 405312:Bina 435012:Jonah 435012:Eddie
50 dc21031a62135bed 012354:Sadie 342051:Opal 432051:Emil 421053:Amos 421053:Lena 421053:Denis
51 0aac7da1e2ce2c59 412305:Esme 314205:Yusuf 514203:Alice 145203:Tilly 145203:Hari 145203:Jude
52 71b33634838f2eb6 210543:Miles 243510:Daisy 235410:Percy 215430:Felix 215430:Esme 215430:Opal
53 555ae69e1044c694 152340:Tilly 253140:Colin 254130:Percy 250134:Lena 250134:Hana 250134:Emil
54 c2c6508593fdc815 302145:Abel 345012:Cecil 315024:Hal 345021:Kiko 345021:Enid 345021:Mabel
55 3dbe1532ffd7a486 210354:Lewis 240351:Maud 042153:Edith 043152:Hiro 043152:Bina 043152:Alec
56 979005a08e68523c 015342:Alfie 051324:Bruno 015234:Dora 035214:Joan 035214:Rosa 035214:Hal
57 af8f579b5adbe359 012435:Alec 512430:Yara 512340:Frank 512043:Eli 510243:Carys 510243:Bess
58 c7fa44a56fe6f64c 312054:Joan 201354:Eddie 204351:Cecil 402351:Rafi 402351:Ivy 402351:Anya
59 3b926f19e44ad63b 012534:Cyril 102534:Arlo 102534:Yara 150234:Rita 150234:Ernie 150234:Bina
60 349b1bb4badacb80 042315:Eddie 354012:Sami 435012:Rafi 530412:Opal 530412:Lena 530412:Gita
61 60b59f8a5c3ce1ff 240315:Hugh 245301:Polly 245301:Toby 245301:Vera 245301:Dilys 245301:Zeke
62 66cb12cfe50e7bf1 042315:Jonah 043512:Rita 042513:Greta 042513:Nora 042513:Emil 042513:Tom
63 3ea7ccb4648fb3e2 240315:Hiro 042315:Ines 042351:Effie 043251:Alec 045231:Max 045231:Suki
64 5253d58c6a305317 032145:Dora 021435:Alfie 032145:Ivy 012345:Jean 021345:Emil 021345:Wes
65 3650fdd70a9d8b78 032145:Boris 032145:Mina 024135:Tom 012435:Rita 021435:Hal 021435:Elsie
66 e4e7047f7b3727cc 012435:Dora 210435:Jude 512034:Iris 510234:Nell 510234:Rex 510234:Bruno
67 2cc60fdb5404f992 512340:Rafi 512340:Mina 513420:Nora 513420:Polly 513420:Frank 513420:Sami
68 e62e91293606fc5d 102345:Greta 102534:Ines 120435:Neil 102435:Maud 102435:Eddie 102435:Leo
69 10473cb9e2ffa573 230145:Polly 032145:Sami 032145:Nora 031245:Lucy 031245:Idris 031245:Felix
70 926f71360432ff69 012354:Enid 032154:Lila 134052:Zeke 132054:Sami 231054:Carys 231054:Jude
71 efe41911bc1ca241 012543:Ida 012543:Neil 510342:Agnes 513042:Ravi 513042:Suki 513042:Felix
72 e20210deed28c06a 502341:Delia 402351:Arlo 405321:Thea 405321:Eddie 405321:Suki 405321:Miles
73 0f887085b2a82139 102435:Lila 132405:Nadia 142305:Avis 142305:Chen 142305:Milo 142305:Jack
74 e6e97d25f969981b 142305:Omar 542301:Kiko 451302:Idris 154302:Cecil 154302:Jean 154302:Mina
75 cd537d1f03becf1d 012534:Silas 210534:Hana 205134:Bruno 215430:Imani 245130:Cyril 245130:Joan
76 992306d07a50c338 312540:Hana 324510:Dora 234510:Ted 254310:Jonah 245310:Wes 245310:Lucy
77 470e34accbe4107a 012354:Rafi 012354:Otto 102354:Suki 201354:Cleo 201354:Agnes 201354:Miles
78 6653f20285b9a1c1 132054:Sami 132504:Joan 312504:Avis 312504:Tariq 315204:Idris 315204:Nadia
79 efe4ec18de022704 312054:Hazel 014253:Rufus 104253:Noel 103254:Amara 103254:Lucy 103254:Idris
80 f73429f8be7905d9 132045:Ines 134025:Dilys 132045:Milo 132045:Theo 123045:Rosa 123045:Emil
81 c62cd8b284e742d0 210354:Rufus 031254:Cleo 130452:Lila 430152:Hana 130452:Isaac 130452:Amos
82 59d8c6ee8a193f98 342015:Ernie 342015:Cyril 324015:Hana 324015:Luca 320415:Jean 320415:Iris
83 3f358b4a515a2470 412305:Gita 214503:Jonah 234501:Ted 234501:Alfie 234501:Enid 234501:Hana
84 42534a9de2b31618 412035:Hiro 105234:Pearl 405231:Amos 405231:Nell 405132:Leo 405132:Rosa
85 8ce34c40e7b9a020 042135:Lila 425130:Delia 402135:Eddie 402135:Wes 402135:Imani 402135:Rufus
86 8188bb2f8576be14 042315:Milo 240315:Abel 243510:Pearl 243510:Colin 243510:Gwen 243510:Bina
87 aad588b1f1aa4b48 402315:Maud 402513:Betty 502413:Alfie 502143:Rosa 501243:Frank 501243:Idris
88 75f2efa7d86ef31a 210345:Cleo 430125:Hal 412305:Sadie 412035:Angus 412035:Opal 412035:Frank
89 53b792814f81efbb 012354:Neil 012354:Beryl 230154:Gwen 210354:Hilda 210354:Oscar 210354:Abel
90 7908f373c9beab88 042513:Joan 042513:Angus 042513:Thea 042513:Gita 240513:Hiro 240513:Rufus
91 26e3fdd77b9f3fca 352041:Mabel 354021:Luca 054321:Joan 154023:Iris 154320:Arun 154320:Wes
92 c77a8ffcfcbef657 014523:Maud 014523:Davy 314520:Hari 134520:Rita 134520:Boris 134520:Edith
93 61374af85fed53fa 342015:Sami 302415:Ida 502413:Pearl 052413:Lila 250413:Kofi 250413:Ralph
94 4bbdc1e80c39e630 102354:Hal 032451:Opal 032451:Felix 234051:Alice 432051:Bina 432051:Chen
95 aec4f39997453000 210345:Mabel 510342:Ravi 521043:Frank 521043:Beryl 521043:Amara 521043:Eddie
96 bfb1b151cb6ef0c9 032145:Etta 032145:Tom 023145:Anya 021345:Davy 024315:Hugh 024315:Faye
97 190957ca81c403ef 012534:Amara 021534:Kofi 021534:Ida 025134:Lewis 025134:Rufus 025134:Sadie
98 c1b6eda7fbe42252 012354:Imani 312054:Bina 310254:Rita 301254:Percy 301254:Wes 301254:Leo
99 3c4dfd7494cdf03d 032145:Hilda 035142:Frank 015342:Rafi 501342:Aisha 510342:Greta 510342:Noel
100 f2b4e78d964ac8a4 412305:Aisha 254301:Gwen 452301:Denis 423501:Eddie 423501:Toby 423501:Yara
101 0edf272efe8ac012 042315:Milo 342051:Lena 342051:Neil 142053:Opal 142053:Bina 142053:Cyril
102 8ed03d8ec3b7d7f3 312045:Esme 352014:Yara 301524:Giles 301254:Rita 302154:Arlo 302154:Miles
103 8811dc0af0fb4c09 021435:Jack 051432:Anya 451032:Sami 405132:Lucy 405132:Oscar 405132:Cleo
104 3aa2f6008495f1af 012543:Arlo 051423:Lewis 021453:Effie 021543:Cyril 025143:Greta 025143:Nora
105 d9bf1ca43f4e05f9 312405:Thea 132504:Nadia 512304:Angus 521304:Rufus 521304:Ines 521304:Hiro
106 677cea9cf0be0791 502341:Hilda 512403:Rita 501243:Priya 501243:Omar 501423:Sami 501423:Tariq
107 319b78038af4480f 021435:Gita 401532:Otto 402531:Ralph 412530:Lucy 421530:Betty 421530:Jack
108 a0296505b0f57da0 142305:Elsie 542301:Kofi 524301:Ivy 524103:Pearl 524103:Alec 524103:Felix
109 4263729fbf4c45df 142305:Milo 142530:Gwen 142530:Chen 145230:Imani 145320:Omar 145320:Vera
110 9b0f13f3d491397b 014235:Rufus 514230:Enid 541230:Davy 541032:Hana 540132:Giles 540132:Aisha
111 6bdc671f0025b9ac 012435:Hilda 021435:Arlo 024531:Faye 024531:Davy 024531:Miles 024531:Beryl
112 c083cbab220473a3 012354:Miles 014253:Esme 314250:Anya 124350:Frank 134250:Yusuf 134250:Gwen
113 dfe1196789b416c0 013425:Tariq 310425:Colin 310425:Mina 310425:Bina 310425:Sadie 310425:Eli
114 135f85dcfc6e59ce 014325:Vera 305124:Isaac 405123:Silas 504123:Pearl 504123:Greta 504123:Hugh
115 27fe567741a6e389 342105:Bruno 245103:Opal 143502:Ted 143502:Lucy 143502:Ravi 143502:Nell
116 55325cc3f219216c 015342:Arlo 510342:Hana 530142:Jonah 534102:Polly 534102:Enid 534102:Ralph
117 255bf66271a937a3 140325:Cyril 150423:Angus 150423:Milo 120543:Jean 120543:Tilly 120543:Polly
118 12b24c3170492414 052431:Carys 250413:Esme 254013:Sadie 254013:Felix 254013:Wes 254013:Yusuf
119 ffda75ce0e749f2d 142305:Polly 154302:Ravi 124503:Betty 124503:Daisy 124503:Yusuf 124503:Wes
120 79856e2b533e03c1 032415:Asha 402315:Toby 305412:Sadie 503412:Giles 305412:Percy 305412:Etta
121 0fe7868d00ab47e0 054321:Mabel 452013:Rufus 452013:Omar 452103:Tilly 451203:Freda 451203:Giles
122 db2b3e7be1700d06 410325:Giles 130425:Noel 104325:Jonah 134025:Priya 134025:Agnes 134025:Dora
123 498a26749aa828ec 314520:Ted 354120:Chen 354210:Nadia 354210:Hazel 354210:Maud 354210:Omar
124 b9f52c3ec15800f2 102345:Greta 140352:Pearl 154302:Jonah 135402:Tom 135402:Angus 135402:Edith
125 5bccc58446a3fcb0 314025:Chen 315024:Arun 415023:Lila 451023:Yusuf 453021:Betty 453021:Hazel
126 e8b2ae0441f6919a 510342:Imani 310542:Hana 345012:Jonah 354012:Otto 354012:Maud 354012:Arlo
127 04b55fd3cc504e27 012354:Beryl 201354:Frank 302154:Cecil 203154:Tilly 201354:Vera 201354:Hiro
128 7f62bd216303e414 134025:Max 134025:Rafi 154023:Otto 153024:Faye 150324:Dora 150324:Priya
129 e1862d2444a9f481 034125:Jack 541320:Vera 041325:Oscar 541320:Yara 541320:Mina 541320:Rex
130 c98ecd00cad49d03 042135:Isaac 045132:Kofi 045132:Maud 045132:Cleo 145032:Arun 145032:Nadia
131 b13aedac97f65ca3 210354:Idris 213054:Bruno 312054:Amara 312054:Nadia 312054:Kiko 312054:Felix
132 0305daf28e806aeb 201345:Enid 205314:Arun 215304:Wes 210354:Sadie 213054:Rafi 213054:Hilda
133 ba21502800a8aad0 342015:Ida 043215:Oscar 302415:Bess 324015:Dilys 324015:Abel 324015:Felix
134 1c08f1b029a19187 052431:Felix 052431:Opal 250431:Joan 250431:Lucy 250431:Milo 250431:Giles
135 be1177756ffc09a3 214305:Alec 412305:Ernie 412305:Suki 412305:Daisy 432105:Max 432105:Freda
136 958ffce950a47e4d 102543:Lena 102543:Omar 102543:Asha 104523:Hari 104523:Jean 104523:Ernie
137 eae12fcb64cdbebc 032145:Opal 351240:Lena 301245:Frank 301245:Arlo 301245:Sami 301245:Bess
138 a16fc7b5c976b65d 402315:Imani 413025:Jack 143025:Kofi 103425:Avis 103425:Bina 103425:Luca
139 302c5462b12236fa 241305:Amos 251304:Neil 452103:Freda 254103:Hugh 452103:Etta 452103:Jean
140 f2ddb6d7f4648508 210345:Imani 012345:Giles 015243:Alec 015342:Lucy 015342:Maud 015342:Cyril
141 94c14b8560db0239 032541:Jude 240531:Hari 420531:Bess 403521:Pearl 403521:Colin 403521:Faye
142 91d7734869d80dd3 541320:Amos 501324:Percy 501342:Elsie 501432:Jack 501432:Mabel 501432:Cleo
143 cbbefd5e96969827 452301:Bess 402315:Arlo 420315:Silas 401325:Effie 401325:Nora 401325:Hugh
144 5a3f79f00eba7e8a 312540:Ines 321540:Cleo 324510:Lucy 124530:Boris 124530:Percy 124530:Zeke
145 dcefabc57bdf0781 012534:Tilly 253104:Oscar 523104:Max 523104:Rafi 523104:Carys 523104:Beryl
146 8047540898736b08 250143:Yusuf 204513:Kofi 024513:Nell 052413:Denis 054213:Lila 054213:Polly
147 da7ac71d51a38540 502341:Rex 513204:Ted 531204:Aisha 534201:Jean 534201:Gita 534201:Eric
148 ab7907dbe3f93d8b 102345:Greta 201345:Toby 250341:Chen 205341:Nadia 203541:Wes 203541:Kiko
149 f8b4858112bca316 302154:Emil 312054:Rita 210354:Leo 210534:Boris 210534:Kiko 210534:Ivy
150 e41e4d00e6cbca12 342015:Davy 240315:Alice 250314:Cecil 054312:Hazel 054312:Betty 054312:Kofi
151 38c0f18de70b799e 214503:Dora 234105:Joan 234105:Edith 234105:Chen 234105:Angus 234105:Felix
152 4305021327da13ba 210354:Rita 130254:Beryl 140253:Carys 142350:Davy 142350:Sami 142350:Milo
153 380a034f3a2f49f3 045312:Davy 145302:Eddie 142503:Kiko 140253:Nell 140523:Jonah 140523:Faye
154 ab2bcf9d8cd861e4 042513:Toby 420513:Sami 420513:Effie 024513:Polly 024513:Jack 024513:Hana
155 31b5768830fab18d 412503:Hugh 423510:Davy 452310:Pearl 425310:Maud 425310:Arun 425310:Betty
156 88bb841fd7b40359 032145:Avis 032145:Daisy 035142:Ivy 031245:Lewis 031245:Noel 031245:Rufus
157 4f69ab2f368a4c7f 051324:Greta 352014:Boris 052314:Eddie 053214:Abel 053214:Mabel 053214:Thea
158 adad2463cc2580b8 314025:Hari 150423:Miles 150423:Sadie 451023:Aisha 451023:Kofi 451023:Bess
159 c707563981ff8a42 412035:Lila 214035:Hilda 215034:Bess 251034:Yusuf 250134:Idris 250134:Ralph
160 28b6a1b2d6000a66 034125:Faye 430125:Percy 435120:Isaac 534120:Anya 435120:Rita 435120:Cecil
161 c878462048f3ea55 312054:Ted 321054:Omar 321054:Effie 123054:Ravi 123054:Lena 123054:Maud
162 3353fe298900512d 230145:Faye 430215:Lena 130245:Cyril 032145:Emil 230145:Betty 230145:Tom
163 33f177f8c8da859b 142305:Carys 142305:Jude 142305:Vera 142305:Ivy 142305:Zeke 142305:Rex
164 54a69ad63f82e0b4 045312:Milo 405312:Daisy 402513:Beryl 432510:Greta 432510:Colin 432510:Amos
165 ba541fdca5c2996a 152304:Toby 251304:Felix 250314:Gita 251304:Esme 254301:Suki 254301:Alec
166 9136e3764694e2a3 102345:Iris 201345:Edith 231045:Suki 230145:Hiro 235140:Oscar 235140:Felix
167 a5fdb82b61f0e8a3 031254:Abel 130254:Ernie 124053:Pearl 124053:Zeke 142053:Tilly 142053:Iris
168 fbcd0eaeca2618fd 514320:Lucy 154320:Percy 354120:Jude 154320:Ida 451320:Eli 451320:Agnes
169 4689e499edb4f1da 032415:Isaac 320415:Leo 032415:Cleo 203415:Anya 203415:Kiko 203415:Giles
170 7c6d5c9363deafe6 120345:Nora 521340:Arlo 425310:Hilda 421350:Polly 421350:Luca 421350:Ernie
171 0f68b7253cac9fcd 142305:Ralph 124503:Percy 134502:Frank 231504:Tilly 231504:Lena 231504:Hana
172 9866a5ce5e1729fe 215304:Aisha 215304:Yara 412305:Gita 412305:Cyril 413205:Max 413205:Ted
173 4077c95bdb0a6469 402351:Mabel 042351:Daisy 041352:Ravi 013452:Effie 014352:Hugh 014352:Silas
174 71cd0e014678fe83 412035:Angus 451230:Omar 541230:Lila 512430:Rex 512430:Yara 512430:Hana
175 07a25f75736b0fa9 014523:Edith 015324:Daisy 045321:Alec 504321:Lila 405321:Chen 405321:Percy
176 bcb4fa243ca7877f 513240:Lila 215430:Arun 235410:Daisy 135420:Eli 135420:Rafi 135420:Beryl
177 885ccff90f787cac 142503:Mabel 152403:Carys 351204:Delia 253104:Ernie 253104:Silas 253104:Frank
178 5d27661d0f856efc 032145:Aisha 502143:Daisy 512340:Boris 501342:Lila 502341:Giles 502341:Noel
179 6d4b083c2966e31b 402513:Faye 402513:Arlo 451023:Ines 452013:Hugh 452013:Cecil 452013:Edith
180 e2a4374a0cfffa5b 023145:Felix 203145:Silas 105342:Wes 205143:Nadia 205143:Imani 205143:Aisha
181 5b1f9eb5c45ef625 102345:Nell 123540:Yara 153402:Eli 103542:Jude 103542:Wes 103542:Bina
182 75a69311f74b9e71 012354:Idris 215304:Thea 215403:Kiko 512403:Jack 412503:Rita 412503:Alec
183 bffb413b4042b1e4 342015:Rafi 302514:Tilly 302514:Sami 302514:Effie 302514:Arlo 302514:Betty
184 2ea777d04c65c37b 015234:Arlo 015234:Hazel 015324:Thea 051324:Silas 053124:Mina 053124:Otto
185 a7a8f3be6f704dcb 152340:Tom 125043:Anya 152043:Felix 153042:Priya 153042:Gita 153042:Noel
186 31e281e753067936 032145:Jonah 234105:Toby 231054:Giles 234051:Etta 234150:Aisha 234150:Ida
187 8adb6a3f8ea9f58e 052314:Rufus 520413:Jude 502413:Mabel 502413:Ted 502413:Priya 502413:Lena
188 6c2c36fa13d2c784 102345:Eli 351240:Gita 531240:Nadia 501243:Miles 501243:Frank 501243:Amara
189 1dcff1ffdb1c305c 210345:Amara 014325:Ravi 410325:Zeke 410235:Bess 413205:Hal 413205:Dilys
190 f716fb7bbd2cf49c 432150:Lucy 123054:Milo 423051:Cecil 432051:Noel 432051:Esme 432051:Dora
191 ce7d6e5b6cda6574 352401:Hiro 052134:Otto 253104:Amara 250134:Daisy 250134:Polly 250134:Rex
192 3ae6b1ae2dd58ac2 201345:Otto 520341:Eddie 502341:Rex 302541:Hilda 203541:Beryl 203541:Nell
193 0363652aaa9321f9 154320:Elsie 124035:Freda 134025:Rita 104325:Tom 104325:Jack 104325:Oscar
194 8bf9754ff8f81c10 013254:Kiko 043251:Milo 041253:Jack 140253:Alec 142053:Suki 142053:Effie
195 4ac93b8f8418625c 014523:Imani 014325:Otto 214305:Amos 514320:Nell 514320:Mina 514320:Felix
196 fd60d861d89569bd 301254:Giles 401253:Suki 401253:Mabel 403152:Rita 401352:Cecil 401352:Yusuf
197 d2950b2964e72c54 201345:Silas 102543:Bess 102345:Jean 103245:Isaac 102345:Hal 102345:Vera
198 aa409fcba8b818a1 054321:Frank 034521:Hana 031524:Oscar 031524:Thea 031524:Davy 031524:Edith
199 63eb9552e8c9e34e 120543:Mabel 125403:Jack 124503:Denis 120543:Lucy 120543:Nora 120543:Ted
200 993c3e316ebd1448 012543:Alice 013542:Cyril 023541:Otto 032541:Sadie 032541:Tariq 032541:Freda
