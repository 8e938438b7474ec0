attic 302145:Dot
attic 302145:Dot 320415:Ezra
attic 302145:Dot 320415:Ezra 310425:Flo
attic 302145:Dot 320415:Ezra 310425:Flo 321405:Basil
attic 302145:Dot 320415:Ezra 310425:Flo 321405:Basil 301425:Alma
attic 302145:Dot 320415:Ezra 310425:Flo 321405:Basil 301425:Alma 301425:Clem
attic 302145:Dot 320415:Ezra 310452:Flo
attic 302145:Dot 320415:Ezra 310452:Flo 321450:Basil
attic 302145:Dot 320415:Ezra 310452:Flo 321450:Basil 301452:Alma
attic 302145:Dot 320415:Ezra 310452:Flo 321450:Basil 301452:Alma 301452:Clem
attic 302145:Dot 320415:Ezra 312450:Flo
attic 302145:Dot 320451:Ezra
attic 302145:Dot 320541:Ezra
attic 302145:Dot 320541:Ezra 310245:Flo
attic 302145:Dot 320541:Ezra 310245:Flo 321045:Basil
attic 302145:Dot 320541:Ezra 310245:Flo 321045:Basil 301245:Alma
attic 302145:Dot 320541:Ezra 310245:Flo 321045:Basil 301245:Alma 301245:Clem
attic 302145:Dot 320541:Ezra 312045:Flo
attic 302145:Dot 320541:Ezra 312540:Flo
attic 302145:Dot 320541:Ezra 312540:Flo 321540:Basil
attic 302145:Dot 320541:Ezra 312540:Flo 321540:Basil 301542:Alma
attic 302145:Dot 320541:Ezra 312540:Flo 321540:Basil 301542:Alma 301542:Clem
attic 302145:Dot 325041:Ezra
attic 302145:Dot 352041:Ezra
attic 302451:Dot
attic 302541:Dot
attic 304521:Dot
attic 305421:Dot
attic 321045:Dot
attic 321054:Dot
attic 321405:Dot
attic 321450:Dot
attic 324105:Dot
attic 324510:Dot
attic 325410:Dot
attic 342105:Dot
attic 345021:Dot
attic 345210:Dot
attic 350214:Dot
attic 350241:Dot
attic 350421:Dot
attic 352104:Dot
attic 352140:Dot
attic 352410:Dot
attic 354021:Dot
attic 354210:Dot
nursery 102345:Bert
nursery 102345:Bert 102435:Dev
nursery 102345:Bert 102435:Dev 102534:Cora
nursery 102345:Bert 102435:Dev 102534:Cora 102435:Edie
nursery 102345:Bert 102435:Dev 102534:Cora 102435:Edie 152430:Ada
nursery 102345:Bert 102435:Dev 102534:Cora 102435:Edie 152430:Ada 152430:Fred
nursery 102345:Bert 102435:Dev 102534:Cora 142035:Ada
nursery 102345:Bert 102435:Dev 102534:Cora 142035:Ada 152034:Edie
nursery 102345:Bert 102435:Dev 102534:Cora 142035:Ada 152034:Edie 152034:Fred
nursery 102345:Bert 102435:Dev 105234:Cora
nursery 102345:Bert 102435:Dev 105234:Cora 104235:Edie
nursery 102345:Bert 102435:Dev 105234:Cora 104235:Edie 154230:Ada
nursery 102345:Bert 102435:Dev 105234:Cora 104235:Edie 154230:Ada 154230:Fred
nursery 102345:Bert 102435:Dev 150234:Cora
nursery 102345:Bert 104235:Dev
nursery 102345:Bert 104532:Dev
nursery 102345:Bert 120435:Dev
nursery 102345:Bert 123450:Ada
nursery 102345:Bert 124035:Dev
nursery 102345:Bert 124350:Ada
nursery 102345:Bert 124530:Dev
nursery 102345:Bert 134250:Ada
nursery 102345:Bert 140235:Dev
nursery 102345:Bert 140532:Dev
nursery 102345:Bert 142035:Dev
nursery 102345:Bert 142350:Ada
nursery 102345:Bert 142350:Ada 124530:Dev
nursery 102345:Bert 142350:Ada 142530:Dev
nursery 102345:Bert 142350:Ada 142530:Dev 125430:Edie
nursery 102345:Bert 142350:Ada 142530:Dev 125430:Edie 152430:Cora
nursery 102345:Bert 142350:Ada 145230:Dev
nursery 102345:Bert 142350:Ada 152430:Dev
nursery 102345:Bert 142530:Dev
nursery 102345:Bert 143520:Ada
nursery 102345:Bert 145230:Dev
nursery 102345:Bert 150234:Dev
nursery 102345:Bert 153420:Ada
nursery 102354:Bert
nursery 102435:Bert
nursery 102453:Bert
nursery 102534:Bert
nursery 102543:Bert
nursery 103245:Bert
nursery 103254:Bert
nursery 103425:Bert
nursery 103452:Bert
nursery 103524:Bert
nursery 103542:Bert
nursery 104235:Bert
nursery 104253:Bert
nursery 104325:Bert
nursery 104352:Bert
nursery 104523:Bert
nursery 104532:Bert
nursery 105234:Bert
nursery 105243:Bert
nursery 105324:Bert
nursery 105342:Bert
nursery 105423:Bert
nursery 105432:Bert
nursery 120345:Bert
nursery 120354:Bert
nursery 120435:Bert
nursery 120453:Bert
nursery 120534:Bert
nursery 120543:Bert
nursery 123045:Bert
nursery 123054:Bert
nursery 123405:Bert
nursery 123450:Bert
nursery 123504:Bert
nursery 123540:Bert
nursery 124035:Bert
nursery 124053:Bert
nursery 124305:Bert
nursery 124350:Bert
nursery 124503:Bert
nursery 124530:Bert
nursery 125034:Bert
nursery 125043:Bert
nursery 125304:Bert
nursery 125340:Bert
nursery 125403:Bert
nursery 125430:Bert
nursery 130245:Bert
nursery 130254:Bert
nursery 130425:Bert
nursery 130452:Bert
nursery 130524:Bert
nursery 130542:Bert
nursery 132045:Bert
nursery 132054:Bert
nursery 132405:Bert
nursery 132450:Bert
nursery 132504:Bert
nursery 132540:Bert
nursery 134025:Bert
nursery 134052:Bert
nursery 134205:Bert
nursery 134250:Bert
nursery 134502:Bert
nursery 134520:Bert
nursery 135024:Bert
nursery 135042:Bert
nursery 135204:Bert
nursery 135240:Bert
nursery 135402:Bert
nursery 135420:Bert
nursery 140235:Bert
nursery 140253:Bert
nursery 140325:Bert
nursery 140352:Bert
nursery 140523:Bert
nursery 140532:Bert
nursery 142035:Bert
nursery 142053:Bert
nursery 142305:Bert
nursery 142350:Bert
nursery 142503:Bert
nursery 142530:Bert
nursery 143025:Bert
nursery 143052:Bert
nursery 143205:Bert
nursery 143250:Bert
nursery 143502:Bert
nursery 143520:Bert
nursery 145023:Bert
nursery 145032:Bert
nursery 145203:Bert
nursery 145230:Bert
nursery 145302:Bert
nursery 145320:Bert
nursery 150234:Bert
nursery 150243:Bert
nursery 150324:Bert
nursery 150342:Bert
nursery 150423:Bert
nursery 150432:Bert
nursery 152034:Bert
nursery 152043:Bert
nursery 152304:Bert
nursery 152340:Bert
nursery 152403:Bert
nursery 152430:Bert
nursery 153024:Bert
nursery 153042:Bert
nursery 153204:Bert
nursery 153240:Bert
nursery 153402:Bert
nursery 153420:Bert
nursery 154023:Bert
nursery 154032:Bert
nursery 154203:Bert
nursery 154230:Bert
nursery 154302:Bert
nursery 154320:Bert
orchard 204351:Olive
orchard 205143:Olive
orchard 205431:Olive
orchard 210453:Olive
orchard 210543:Olive
orchard 213450:Olive
orchard 213540:Olive
orchard 214053:Olive
orchard 214350:Olive
orchard 214503:Olive
orchard 214530:Olive
orchard 215043:Olive
orchard 215340:Olive
orchard 215340:Olive 203451:Ruth
orchard 215340:Olive 204351:Ruth
orchard 215340:Olive 204351:Ruth 213054:Mei
orchard 215340:Olive 204351:Ruth 231054:Mei
orchard 215340:Olive 204351:Ruth 231054:Mei 243051:Ned
orchard 215340:Olive 204351:Ruth 231054:Mei 243051:Ned 234051:Quinn
orchard 215340:Olive 204351:Ruth 231054:Mei 243051:Ned 234051:Quinn 234051:Pip
orchard 215340:Olive 230451:Ruth
orchard 215340:Olive 234051:Ruth
orchard 215340:Olive 240351:Ruth
orchard 215340:Olive 243051:Ruth
orchard 215403:Olive
orchard 215430:Olive
orchard 231450:Olive
orchard 231540:Olive
orchard 234051:Olive
orchard 235140:Olive
orchard 235401:Olive
orchard 240153:Olive
orchard 240351:Olive
orchard 240513:Olive
orchard 243051:Olive
orchard 243150:Olive
orchard 243510:Olive
orchard 245031:Olive
orchard 245301:Olive
orchard 250431:Olive
orchard 251043:Olive
orchard 251340:Olive
orchard 251403:Olive
orchard 251430:Olive
orchard 253401:Olive
orchard 254013:Olive
orchard 254031:Olive
orchard 254310:Olive
schoolroom 012435:Lola
schoolroom 014235:Lola
schoolroom 014325:Lola
schoolroom 041235:Lola
schoolroom 041325:Lola
schoolroom 043125:Lola
schoolroom 102435:Lola
schoolroom 104235:Lola
schoolroom 104325:Lola
schoolroom 120435:Lola
schoolroom 124035:Lola
schoolroom 124305:Lola
schoolroom 140235:Lola
schoolroom 140325:Lola
schoolroom 142035:Lola
schoolroom 142305:Lola
schoolroom 143025:Lola
schoolroom 143205:Lola
schoolroom 201435:Lola
schoolroom 204135:Lola
schoolroom 204315:Lola
schoolroom 240135:Lola
schoolroom 240315:Lola
schoolroom 243015:Lola
schoolroom 401235:Lola
schoolroom 401325:Lola
schoolroom 403125:Lola
schoolroom 410235:Lola
schoolroom 410325:Lola
schoolroom 412035:Lola
schoolroom 412305:Lola
schoolroom 412305:Lola 012345:Gus
schoolroom 412305:Lola 012345:Gus 021435:June
schoolroom 412305:Lola 012345:Gus 021435:June 012435:Ivo
schoolroom 412305:Lola 012345:Gus 021435:June 012435:Ivo 042135:Kit
schoolroom 412305:Lola 012345:Gus 021435:June 012435:Ivo 042135:Kit 042135:Hetty
schoolroom 412305:Lola 012345:Gus 021435:June 014235:Ivo
schoolroom 412305:Lola 012345:Gus 021435:June 014235:Ivo 041235:Hetty
schoolroom 412305:Lola 012345:Gus 021435:June 014235:Ivo 041235:Hetty 041235:Kit
schoolroom 412305:Lola 012345:Gus 024135:June
schoolroom 412305:Lola 012345:Gus 024315:June
schoolroom 412305:Lola 012345:Gus 024315:June 014325:Ivo
schoolroom 412305:Lola 012345:Gus 024315:June 014325:Ivo 041325:Hetty
schoolroom 412305:Lola 012345:Gus 024315:June 014325:Ivo 041325:Hetty 041325:Kit
schoolroom 412305:Lola 013245:Gus
schoolroom 412305:Lola 013425:Gus
schoolroom 412305:Lola 023415:Gus
schoolroom 412305:Lola 031245:Gus
schoolroom 412305:Lola 031425:Gus
schoolroom 412305:Lola 032415:Gus
schoolroom 412305:Lola 034125:Gus
schoolroom 412305:Lola 034215:Gus
schoolroom 413025:Lola
schoolroom 413205:Lola
schoolroom 420135:Lola
schoolroom 420315:Lola
schoolroom 423015:Lola
schoolroom 430125:Lola
schoolroom 431025:Lola
schoolroom 431205:Lola
schoolroom 432015:Lola
vicarage 402513:Wilf
vicarage 405123:Wilf
vicarage 405213:Wilf
vicarage 405312:Wilf
vicarage 410253:Wilf
vicarage 412053:Wilf
vicarage 412503:Wilf
vicarage 412503:Wilf 410325:Zora
vicarage 412503:Wilf 410352:Uma
vicarage 412503:Wilf 410352:Uma 450312:Vic
vicarage 412503:Wilf 410352:Uma 450312:Vic 405312:Tess
vicarage 412503:Wilf 410352:Uma 450312:Vic 405312:Tess 450312:Sid
vicarage 412503:Wilf 410352:Uma 450312:Vic 405312:Tess 450312:Sid 450312:Zora
vicarage 412503:Wilf 410352:Uma 453012:Vic
vicarage 412503:Wilf 410352:Uma 453012:Vic 403512:Tess
vicarage 412503:Wilf 410352:Uma 453012:Vic 403512:Tess 453012:Sid
vicarage 412503:Wilf 410352:Uma 453012:Vic 403512:Tess 453012:Sid 453012:Zora
vicarage 412503:Wilf 413205:Zora
vicarage 412503:Wilf 431025:Zora
vicarage 412503:Wilf 432015:Zora
vicarage 412503:Wilf 432105:Zora
vicarage 412503:Wilf 432105:Zora 423105:Uma
vicarage 412503:Wilf 432105:Zora 423105:Uma 420135:Tess
vicarage 412503:Wilf 432105:Zora 423105:Uma 420135:Tess 423105:Sid
vicarage 412503:Wilf 432105:Zora 423105:Uma 420135:Tess 423105:Sid 423105:Vic
vicarage 412503:Wilf 432105:Zora 423105:Uma 421035:Tess
vicarage 412503:Wilf 432105:Zora 423105:Uma 421035:Tess 421305:Sid
vicarage 412503:Wilf 432105:Zora 423105:Uma 421035:Tess 421305:Sid 421305:Vic
vicarage 415023:Wilf
vicarage 415203:Wilf
vicarage 420153:Wilf
vicarage 420513:Wilf
vicarage 420531:Wilf
vicarage 421053:Wilf
vicarage 421503:Wilf
vicarage 425013:Wilf
vicarage 425031:Wilf
vicarage 425103:Wilf
vicarage 425301:Wilf
vicarage 450123:Wilf
vicarage 450213:Wilf
vicarage 450231:Wilf
vicarage 451023:Wilf
vicarage 451203:Wilf
vicarage 452013:Wilf
vicarage 452031:Wilf
vicarage 452103:Wilf
vicarage 453012:Wilf
vicarage 453021:Wilf
