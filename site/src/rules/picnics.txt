Kindly leave only a flattened patch|Miles:passes_triangles:302 Lila:trades_bigger:035 Boris:reaches_past:514 Freda:takes_jam:453 Theo:pushes_smelly:141 Iris:passes_crusts:220|cake:cheese:eg-sa-ch-cr-pl-st blancmange:strawberry:eg-ch-st-sa-pl-cr cake:egg:st-cr-sa-eg-pl-ch pie:sardine:eg-pl-ch-cr-sa-st tart:egg:st-pl-eg-ch-cr-sa sponge:sardine:ch-sa-cr-st-pl-eg
Good children never trouble the ants|Priya:passes_crusts:430 Hal:copies:354 Rex:trades_bigger:512 Asha:pushes_smelly:241 Ted:takes_jam:123 Yara:passes_triangles:005|cake:sardine:cr-eg-pl-sa-st-ch blancmange:strawberry:ch-eg-sa-cr-pl-st pie:sardine:cr-st-sa-pl-ch-eg blancmange:cress:sa-st-eg-pl-cr-ch sponge:cheese:ch-cr-sa-eg-pl-st roly_poly:cress:pl-eg-ch-st-sa-cr
Please fold the blanket after you|Sadie:swaps_across:424 Idris:passes_triangles:545 Dilys:reaches_past:052 Hari:passes_crusts:110 Lewis:copies:303 Opal:takes_jam:231|cake:egg:sa-eg-ch-st-pl-cr pie:strawberry:cr-pl-sa-eg-ch-st cake:plum:pl-ch-cr-eg-st-sa sponge:strawberry:pl-st-cr-sa-ch-eg roly_poly:cress:cr-ch-sa-st-eg-pl sponge:sardine:cr-st-ch-sa-eg-pl
One ought not to outstay lunch|Anya:takes_jam:243 Miles:trades_smaller:502 Giles:pushes_smelly:314 Isaac:trades_bigger:151 Pearl:copies:030 Rosa:passes_triangles:425|blancmange:egg:ch-sa-st-cr-pl-eg cake:strawberry:ch-cr-eg-pl-st-sa blancmange:egg:st-ch-pl-sa-eg-cr roly_poly:cress:sa-pl-eg-cr-st-ch tart:sardine:st-sa-pl-ch-cr-eg sponge:cress:st-pl-ch-sa-eg-cr
A polite guest casts no shadow|Betty:wants_own:404 Ivy:takes_jam:012 Ernie:pushes_smelly:351 Arlo:passes_crusts:140 Rosa:passes_triangles:223 Davy:reaches_past:535|pie:cress:sa-st-eg-pl-ch-cr blancmange:egg:ch-sa-eg-pl-cr-st roly_poly:strawberry:ch-cr-sa-eg-st-pl tart:cress:st-cr-ch-pl-sa-eg roly_poly:plum:st-sa-cr-pl-eg-ch tart:cress:pl-cr-eg-st-sa-ch
The grass will soon spring back|Max:trades_bigger:103 Wes:reaches_past:342 Lucy:passes_triangles:051 Ida:takes_jam:220 Jean:pushes_smelly:415 Kofi:passes_crusts:534|pie:sardine:ch-cr-st-eg-sa-pl blancmange:strawberry:sa-ch-st-cr-pl-eg pie:cress:pl-st-ch-cr-eg-sa roly_poly:strawberry:eg-cr-st-ch-pl-sa sponge:cheese:sa-st-eg-ch-cr-pl roly_poly:cress:eg-ch-st-cr-pl-sa
Do not wave with sticky fingers|Theo:pushes_smelly:320 Rafi:swaps_across:142 Freda:passes_triangles:401 Davy:reaches_past:553 Edith:takes_jam:015 Gita:passes_crusts:234|blancmange:cress:eg-sa-cr-pl-ch-st pie:strawberry:st-ch-sa-cr-eg-pl blancmange:sardine:sa-eg-cr-ch-pl-st sponge:plum:eg-ch-cr-st-sa-pl tart:sardine:ch-st-pl-cr-eg-sa sponge:plum:cr-pl-sa-ch-st-eg
It is kinder not to call|Jude:passes_crusts:104 Otto:trades_bigger:520 Gita:takes_jam:012 Mina:passes_triangles:441 Rosa:pushes_smelly:233 Arun:trades_smaller:355|pie:egg:ch-cr-pl-eg-sa-st cake:sardine:ch-cr-eg-st-sa-pl roly_poly:strawberry:st-ch-eg-pl-cr-sa sponge:cheese:ch-cr-pl-sa-eg-st roly_poly:cress:eg-ch-cr-pl-sa-st sponge:sardine:cr-eg-sa-pl-st-ch
Nice children blow away quite quietly|Davy:swaps_across:101 Giles:reaches_past:515 Ida:takes_jam:023 Avis:pushes_smelly:250 Miles:trades_bigger:342 Nadia:passes_triangles:434|cake:sardine:st-eg-cr-sa-pl-ch blancmange:strawberry:cr-eg-ch-pl-sa-st pie:plum:pl-st-sa-ch-eg-cr roly_poly:cheese:sa-cr-ch-pl-st-eg tart:strawberry:st-sa-ch-eg-cr-pl pie:cress:sa-st-eg-pl-ch-cr
There is more room than before|Hugh:reaches_past:120 Mabel:passes_triangles:013 Bruno:takes_jam:304 Lila:trades_bigger:445 Greta:pushes_smelly:251 Emil:passes_crusts:532|blancmange:strawberry:ch-st-sa-eg-pl-cr cake:cheese:pl-st-ch-sa-eg-cr blancmange:egg:eg-st-ch-cr-pl-sa sponge:sardine:pl-st-ch-cr-sa-eg tart:egg:eg-sa-cr-st-ch-pl pie:sardine:st-eg-ch-sa-cr-pl
Always thank the wasps for coming|Luca:trades_bigger:350 Nadia:reaches_past:441 Isaac:takes_jam:105 Wes:swaps_across:522 Tilly:trades_smaller:233 Freda:passes_triangles:014|cake:strawberry:eg-cr-sa-pl-ch-st pie:cheese:pl-ch-st-cr-eg-sa cake:plum:pl-ch-sa-cr-st-eg pie:cheese:ch-cr-sa-pl-st-eg tart:egg:eg-ch-st-cr-sa-pl roly_poly:strawberry:st-cr-pl-sa-eg-ch
We shall not need the bus|Isaac:wants_own:321 Giles:passes_crusts:155 Felix:takes_jam:500 Daisy:swaps_across:432 Lila:passes_triangles:214 Etta:copies:043|blancmange:strawberry:cr-ch-eg-pl-st-sa cake:cheese:eg-sa-ch-cr-pl-st roly_poly:strawberry:cr-pl-ch-st-eg-sa sponge:egg:pl-ch-eg-sa-st-cr roly_poly:cheese:eg-st-ch-sa-pl-cr tart:sardine:cr-pl-sa-eg-st-ch
Never point at an empty place|Beryl:swaps_across:234 Tom:pushes_smelly:120 Asha:copies:045 Denis:takes_jam:303 Giles:trades_smaller:551 Lila:passes_triangles:412|pie:cress:pl-st-sa-ch-eg-cr cake:egg:pl-ch-st-eg-sa-cr pie:strawberry:ch-sa-eg-st-pl-cr tart:egg:eg-st-ch-cr-pl-sa sponge:plum:eg-ch-sa-cr-pl-st roly_poly:cress:st-eg-sa-pl-ch-cr
The basket is lighter going home|Cleo:pushes_smelly:203 Daisy:swaps_across:424 Faye:passes_triangles:012 Rufus:takes_jam:145 Jude:copies:351 Zeke:passes_crusts:530|pie:cress:pl-eg-cr-ch-st-sa blancmange:egg:ch-eg-pl-sa-cr-st tart:strawberry:ch-cr-pl-eg-st-sa pie:egg:pl-eg-cr-ch-st-sa sponge:cheese:eg-cr-sa-ch-pl-st tart:sardine:ch-cr-eg-pl-st-sa
Do stay until you have gone|Thea:swaps_across:052 Ernie:passes_triangles:523 Vera:takes_jam:201 Giles:reaches_past:134 Freda:trades_smaller:440 Chen:copies:315|cake:strawberry:eg-st-cr-sa-ch-pl blancmange:plum:ch-sa-st-eg-pl-cr tart:cress:pl-ch-sa-cr-st-eg cake:cheese:ch-sa-pl-eg-cr-st sponge:egg:st-sa-cr-pl-eg-ch roly_poly:cress:sa-cr-pl-st-eg-ch
Fresh air agrees with absent friends|Rufus:pushes_smelly:323 Felix:passes_crusts:101 Cleo:copies:234 Aisha:passes_triangles:452 Noel:takes_jam:540 Ivy:wants_own:015|blancmange:cress:pl-eg-st-cr-ch-sa cake:egg:sa-ch-pl-eg-cr-st pie:cheese:st-pl-cr-eg-ch-sa tart:strawberry:eg-pl-st-sa-cr-ch sponge:sardine:st-ch-cr-pl-sa-eg tart:cress:st-ch-sa-cr-eg-pl
Leave the gate as you vanish|Boris:copies:501 Davy:swaps_across:120 Iris:passes_triangles:235 Anya:takes_jam:014 Thea:passes_crusts:452 Luca:pushes_smelly:343|cake:cress:st-pl-cr-sa-eg-ch blancmange:cheese:st-ch-eg-sa-pl-cr sponge:cress:pl-cr-eg-sa-ch-st tart:sardine:pl-st-cr-ch-eg-sa sponge:egg:sa-pl-eg-ch-cr-st roly_poly:cress:eg-pl-cr-st-ch-sa
Nobody likes a child who lingers|Amos:takes_jam:510 Enid:passes_triangles:443 Bina:trades_bigger:032 Dilys:swaps_across:225 Felix:wants_own:101 Hari:pushes_smelly:354|pie:cress:st-cr-ch-sa-pl-eg cake:egg:st-pl-eg-ch-cr-sa tart:cress:ch-pl-sa-cr-st-eg roly_poly:strawberry:st-sa-eg-pl-ch-cr tart:cress:eg-cr-pl-st-sa-ch sponge:sardine:sa-st-cr-ch-pl-eg
Such a lovely day for leaving|Faye:passes_crusts:025 Etta:trades_smaller:403 Cecil:swaps_across:534 Bruno:passes_triangles:341 Pearl:copies:250 Amos:pushes_smelly:112|cake:strawberry:ch-cr-sa-st-pl-eg pie:egg:sa-pl-st-cr-ch-eg roly_poly:cheese:ch-pl-eg-sa-cr-st pie:cress:pl-ch-sa-cr-st-eg sponge:strawberry:ch-cr-eg-st-pl-sa cake:plum:ch-pl-eg-sa-st-cr
Wipe your feet before fading away|Ida:copies:435 Pearl:trades_smaller:002 Rosa:reaches_past:210 Hal:trades_bigger:351 Alfie:passes_triangles:123 Miles:takes_jam:544|blancmange:sardine:cr-st-sa-ch-pl-eg pie:strawberry:st-ch-cr-pl-sa-eg blancmange:sardine:sa-cr-pl-ch-st-eg cake:cress:ch-sa-pl-cr-eg-st roly_poly:egg:st-sa-pl-eg-cr-ch tart:plum:ch-cr-sa-pl-eg-st
It is vulgar to be missed|Ted:swaps_across:105 Jean:copies:231 Kiko:passes_triangles:023 Colin:takes_jam:344 Greta:trades_bigger:450 Miles:wants_own:512|cake:strawberry:pl-sa-st-ch-eg-cr tart:sardine:sa-cr-ch-st-pl-eg blancmange:strawberry:eg-pl-st-sa-ch-cr roly_poly:cress:eg-cr-ch-st-sa-pl tart:egg:sa-ch-eg-cr-pl-st roly_poly:sardine:eg-st-ch-sa-cr-pl
Save your crusts for the crows|Denis:takes_jam:514 Colin:passes_crusts:101 Anya:trades_smaller:253 Etta:pushes_smelly:420 Polly:swaps_across:035 Yusuf:passes_triangles:342|blancmange:strawberry:sa-pl-cr-eg-ch-st pie:sardine:cr-ch-eg-sa-pl-st blancmange:egg:cr-pl-sa-eg-ch-st pie:cheese:sa-eg-ch-st-cr-pl roly_poly:egg:eg-sa-cr-ch-st-pl sponge:cress:st-eg-ch-pl-sa-cr
Mother will not wait up tonight|Bess:pushes_smelly:032 Nell:copies:454 Alec:trades_bigger:525 Davy:passes_crusts:110 Tariq:passes_triangles:341 Enid:takes_jam:203|blancmange:cress:sa-ch-pl-st-cr-eg cake:plum:ch-eg-cr-pl-sa-st pie:egg:pl-eg-st-sa-ch-cr roly_poly:cheese:pl-sa-cr-st-eg-ch sponge:sardine:sa-eg-ch-cr-st-pl tart:cress:st-eg-ch-sa-cr-pl
Sit nicely while you still can|Davy:takes_jam:532 Frank:pushes_smelly:320 Joan:swaps_across:443 Beryl:trades_smaller:201 Opal:passes_triangles:014 Angus:copies:155|blancmange:strawberry:cr-eg-pl-ch-st-sa pie:sardine:ch-eg-sa-cr-pl-st sponge:strawberry:sa-pl-cr-ch-eg-st tart:cress:eg-pl-ch-cr-st-sa blancmange:egg:pl-cr-sa-st-eg-ch cake:cress:eg-ch-st-pl-cr-sa
The meadow thanks you for coming|Max:takes_jam:150 Noel:reaches_past:513 Rosa:passes_crusts:001 Betty:pushes_smelly:222 Cyril:passes_triangles:345 Polly:trades_smaller:434|cake:cress:sa-cr-ch-pl-st-eg pie:egg:sa-ch-pl-eg-st-cr blancmange:strawberry:pl-sa-cr-eg-ch-st cake:plum:eg-cr-pl-st-sa-ch tart:egg:sa-pl-st-eg-cr-ch roly_poly:cress:cr-eg-st-ch-sa-pl
Loose threads belong in the basket|Tariq:swaps_across:132 Priya:trades_bigger:215 Rufus:reaches_past:300 Sadie:pushes_smelly:453 Gita:passes_triangles:024 Jack:takes_jam:541|blancmange:sardine:ch-pl-st-sa-eg-cr pie:plum:eg-st-pl-cr-ch-sa blancmange:sardine:ch-pl-cr-sa-eg-st sponge:cheese:ch-cr-sa-pl-eg-st tart:strawberry:st-eg-ch-pl-cr-sa roly_poly:egg:ch-eg-st-pl-sa-cr
Say goodbye with your mouth closed|Ines:takes_jam:050 Tom:copies:144 Rita:trades_bigger:433 Chen:passes_triangles:512 Kofi:swaps_across:301 Priya:pushes_smelly:225|blancmange:sardine:cr-st-eg-ch-pl-sa pie:strawberry:eg-ch-sa-st-pl-cr blancmange:cress:st-eg-sa-ch-cr-pl roly_poly:egg:ch-pl-eg-st-sa-cr sponge:cheese:ch-pl-eg-cr-sa-st tart:cress:ch-st-pl-cr-eg-sa
A little absence never hurt anyone|Ida:takes_jam:255 Jack:reaches_past:334 Rosa:passes_crusts:441 Davy:passes_triangles:102 Hugh:pushes_smelly:523 Nora:swaps_across:010|blancmange:egg:pl-st-ch-sa-eg-cr cake:strawberry:eg-pl-ch-sa-st-cr blancmange:sardine:ch-st-pl-cr-sa-eg roly_poly:egg:cr-eg-ch-sa-st-pl pie:sardine:pl-eg-sa-cr-st-ch roly_poly:cheese:pl-eg-cr-sa-st-ch
Kindly take your shadow with you|Jude:wants_own:504 Iris:copies:255 Maud:reaches_past:431 Omar:pushes_smelly:320 Giles:trades_smaller:113 Asha:takes_jam:042|cake:cheese:eg-st-ch-pl-cr-sa pie:sardine:ch-sa-st-cr-pl-eg cake:plum:st-eg-ch-cr-pl-sa sponge:sardine:st-cr-pl-ch-eg-sa roly_poly:cress:pl-sa-st-eg-ch-cr sponge:cheese:st-pl-eg-cr-sa-ch
The quiet ones are asked again|Alec:swaps_across:114 Silas:copies:330 Joan:reaches_past:202 Iris:takes_jam:041 Hugh:passes_crusts:523 Nadia:pushes_smelly:455|pie:egg:sa-ch-eg-cr-st-pl cake:strawberry:st-sa-pl-cr-eg-ch pie:sardine:pl-ch-st-cr-eg-sa tart:plum:pl-eg-sa-ch-st-cr sponge:strawberry:st-sa-eg-cr-ch-pl blancmange:sardine:ch-pl-cr-st-eg-sa
Please do not feed the silence|Max:swaps_across:301 Ivy:copies:243 Vera:pushes_smelly:012 Hari:takes_jam:530 Lewis:trades_smaller:124 Jean:passes_triangles:455|cake:sardine:st-ch-sa-pl-eg-cr pie:cress:st-pl-sa-eg-cr-ch roly_poly:sardine:sa-st-eg-cr-pl-ch pie:egg:ch-pl-cr-st-eg-sa sponge:plum:sa-eg-ch-pl-st-cr roly_poly:cress:ch-eg-pl-st-sa-cr
Good manners outlast those having them|Lila:pushes_smelly:415 Oscar:passes_triangles:334 Percy:passes_crusts:121 Hal:takes_jam:543 Avis:swaps_across:202 Rosa:reaches_past:050|blancmange:cheese:sa-cr-ch-pl-st-eg sponge:plum:cr-pl-sa-ch-eg-st blancmange:cress:st-cr-eg-ch-pl-sa sponge:sardine:cr-eg-ch-sa-pl-st roly_poly:strawberry:eg-st-cr-pl-ch-sa sponge:plum:ch-st-eg-pl-cr-sa
Let the daisies have a turn|Isaac:trades_bigger:333 Sadie:reaches_past:404 Amara:swaps_across:022 Kofi:takes_jam:140 Emil:pushes_smelly:511 Priya:passes_triangles:255|blancmange:sardine:st-sa-ch-pl-eg-cr cake:plum:st-sa-pl-ch-cr-eg sponge:strawberry:cr-sa-ch-pl-eg-st pie:egg:pl-st-sa-eg-cr-ch tart:sardine:eg-cr-st-sa-pl-ch sponge:egg:cr-pl-st-ch-sa-eg
We hope you enjoyed being here|Oscar:passes_triangles:533 Milo:reaches_past:354 Edith:trades_bigger:022 Luca:pushes_smelly:115 Nadia:takes_jam:200 Vera:swaps_across:441|pie:cheese:st-ch-sa-cr-eg-pl cake:plum:sa-pl-ch-eg-st-cr sponge:egg:st-cr-eg-ch-sa-pl roly_poly:cheese:sa-eg-pl-cr-ch-st sponge:plum:cr-eg-pl-ch-st-sa pie:cheese:sa-pl-ch-eg-cr-st
Last one gone shakes the rug|Arlo:takes_jam:302 Nell:reaches_past:053 Jack:passes_crusts:525 Greta:pushes_smelly:234 Opal:swaps_across:440 Ted:wants_own:111|pie:cress:pl-cr-st-ch-eg-sa cake:cheese:cr-ch-pl-sa-eg-st tart:plum:eg-ch-st-sa-pl-cr roly_poly:sardine:sa-st-pl-cr-ch-eg sponge:egg:cr-st-sa-eg-ch-pl roly_poly:sardine:sa-eg-ch-pl-cr-st
Do not keep the evening waiting|Lucy:pushes_smelly:012 Greta:passes_crusts:430 Chen:trades_smaller:104 Sami:passes_triangles:325 Pearl:swaps_across:251 Hari:takes_jam:543|pie:egg:eg-pl-ch-st-cr-sa cake:cress:eg-sa-pl-st-cr-ch blancmange:strawberry:cr-ch-pl-eg-st-sa tart:cheese:pl-ch-st-eg-cr-sa roly_poly:sardine:st-sa-pl-eg-cr-ch tart:cress:ch-st-pl-sa-eg-cr
Small helpings make for short goodbyes|Nell:swaps_across:021 Kofi:takes_jam:143 Amara:passes_crusts:210 Felix:trades_bigger:305 Jack:passes_triangles:532 Ines:reaches_past:454|blancmange:sardine:eg-sa-st-pl-ch-cr pie:egg:st-pl-cr-ch-eg-sa sponge:strawberry:cr-pl-st-ch-eg-sa cake:cheese:ch-eg-cr-st-pl-sa sponge:cress:eg-st-sa-cr-ch-pl roly_poly:strawberry:ch-st-sa-eg-cr-pl
Remember to return your own spoon|Davy:takes_jam:111 Toby:passes_triangles:520 Asha:reaches_past:453 Hilda:copies:042 Lewis:trades_bigger:305 Iris:swaps_across:234|cake:cheese:sa-cr-ch-st-eg-pl pie:strawberry:pl-ch-cr-sa-eg-st tart:plum:ch-pl-sa-eg-st-cr roly_poly:egg:eg-ch-cr-sa-st-pl sponge:strawberry:sa-st-ch-cr-pl-eg roly_poly:cress:cr-pl-st-ch-eg-sa
How well you all have kept|Lila:swaps_across:205 Ravi:reaches_past:520 Frank:passes_triangles:151 Yara:trades_smaller:433 Max:trades_bigger:312 Greta:takes_jam:044|blancmange:cheese:cr-ch-st-pl-sa-eg pie:strawberry:st-sa-pl-eg-ch-cr cake:egg:eg-sa-ch-cr-st-pl tart:cress:sa-st-ch-cr-pl-eg sponge:plum:eg-ch-sa-cr-pl-st tart:cheese:cr-st-eg-sa-ch-pl
No need to write and explain|Max:passes_triangles:340 Lena:passes_crusts:021 Ivy:swaps_across:402 Dilys:copies:235 Tariq:takes_jam:114 Eli:pushes_smelly:553|cake:cheese:sa-pl-eg-st-ch-cr pie:egg:cr-st-eg-pl-ch-sa cake:cress:st-eg-ch-sa-cr-pl tart:strawberry:ch-sa-cr-st-pl-eg cake:egg:sa-st-ch-pl-cr-eg roly_poly:plum:eg-sa-ch-cr-pl-st
Kindly leave only a flattened patch|Ernie:wants_own:324 Zeke:copies:510 Kiko:passes_triangles:202 Beryl:pushes_smelly:435 Tom:takes_jam:143 Pearl:reaches_past:051|cake:egg:cr-st-ch-pl-eg-sa blancmange:cheese:cr-ch-st-pl-sa-eg cake:egg:sa-st-pl-eg-cr-ch sponge:sardine:pl-eg-cr-ch-st-sa roly_poly:cress:st-pl-ch-sa-cr-eg tart:sardine:st-cr-ch-eg-sa-pl
Good children never trouble the ants|Ralph:passes_crusts:534 Tariq:passes_triangles:351 Greta:pushes_smelly:223 Alice:trades_bigger:442 Felix:trades_smaller:115 Yara:takes_jam:000|pie:egg:sa-st-eg-cr-ch-pl roly_poly:plum:ch-cr-pl-sa-st-eg pie:cress:sa-st-eg-cr-ch-pl cake:sardine:ch-eg-st-pl-sa-cr sponge:cress:pl-sa-st-ch-eg-cr roly_poly:sardine:ch-st-cr-sa-eg-pl
Please fold the blanket after you|Rita:copies:030 Oscar:swaps_across:343 Luca:trades_bigger:515 Eric:passes_triangles:104 Dilys:takes_jam:251 Thea:reaches_past:422|blancmange:cheese:cr-st-pl-eg-sa-ch pie:strawberry:ch-cr-eg-st-sa-pl blancmange:sardine:sa-cr-pl-st-ch-eg roly_poly:plum:pl-eg-cr-sa-ch-st tart:strawberry:sa-ch-st-cr-pl-eg roly_poly:cress:cr-eg-st-pl-sa-ch
One ought not to outstay lunch|Avis:takes_jam:400 Colin:pushes_smelly:333 Polly:passes_crusts:044 Ines:reaches_past:221 Sami:passes_triangles:152 Jude:swaps_across:515|blancmange:cress:cr-sa-eg-st-pl-ch cake:plum:sa-eg-cr-pl-st-ch blancmange:sardine:cr-sa-pl-eg-st-ch tart:egg:st-cr-ch-pl-sa-eg sponge:cress:pl-ch-sa-st-cr-eg roly_poly:egg:pl-st-ch-sa-eg-cr
A polite guest casts no shadow|Kiko:swaps_across:011 Davy:pushes_smelly:544 Lena:passes_crusts:400 Ralph:takes_jam:152 Wes:trades_bigger:333 Amara:passes_triangles:225|pie:egg:pl-st-cr-eg-sa-ch blancmange:cheese:pl-eg-ch-sa-cr-st pie:cress:cr-st-pl-eg-ch-sa roly_poly:strawberry:sa-cr-pl-st-eg-ch tart:egg:ch-pl-cr-eg-sa-st roly_poly:cress:st-eg-pl-ch-sa-cr
The grass will soon spring back|Davy:takes_jam:134 Jean:trades_bigger:241 Percy:reaches_past:322 Edith:pushes_smelly:400 Colin:passes_crusts:553 Rosa:passes_triangles:015|pie:plum:pl-sa-eg-cr-st-ch blancmange:strawberry:eg-cr-st-sa-ch-pl pie:sardine:pl-eg-cr-sa-st-ch blancmange:egg:eg-sa-st-pl-ch-cr roly_poly:cress:cr-eg-st-pl-ch-sa cake:sardine:cr-sa-eg-pl-st-ch
Do not wave with sticky fingers|Bess:takes_jam:025 Giles:reaches_past:533 Thea:trades_smaller:242 Agnes:pushes_smelly:410 Emil:passes_triangles:301 Silas:swaps_across:154|pie:cheese:cr-st-ch-pl-eg-sa sponge:cress:sa-st-eg-pl-cr-ch cake:sardine:eg-st-pl-sa-cr-ch pie:cress:cr-ch-sa-eg-pl-st blancmange:egg:sa-pl-eg-cr-ch-st sponge:sardine:cr-st-sa-eg-pl-ch
It is kinder not to call|Cleo:reaches_past:035 Jack:swaps_across:553 Aisha:passes_triangles:224 Eddie:passes_crusts:110 Bruno:takes_jam:341 Gwen:trades_smaller:402|pie:cheese:pl-ch-st-eg-sa-cr blancmange:cress:eg-st-ch-pl-cr-sa cake:strawberry:ch-sa-st-pl-eg-cr pie:egg:st-cr-pl-sa-ch-eg sponge:plum:sa-ch-eg-st-cr-pl roly_poly:egg:st-ch-eg-sa-pl-cr
Nice children blow away quite quietly|Jonah:swaps_across:315 Bina:passes_crusts:252 Leo:copies:123 Eddie:trades_smaller:544 Alice:passes_triangles:401 Suki:pushes_smelly:030|tart:plum:cr-pl-eg-st-ch-sa cake:strawberry:eg-pl-sa-ch-st-cr tart:cress:st-eg-ch-sa-cr-pl cake:sardine:pl-cr-st-sa-eg-ch blancmange:cress:eg-st-ch-sa-cr-pl cake:strawberry:cr-ch-eg-pl-st-sa
There is more room than before|Opal:passes_crusts:454 Lena:takes_jam:223 Amos:swaps_across:115 Denis:trades_bigger:300 Emil:passes_triangles:541 Sadie:reaches_past:032|cake:sardine:ch-cr-sa-eg-st-pl pie:strawberry:ch-pl-cr-eg-sa-st blancmange:cress:eg-pl-sa-ch-cr-st roly_poly:plum:st-eg-pl-cr-sa-ch sponge:strawberry:ch-eg-st-pl-cr-sa tart:egg:ch-st-pl-cr-eg-sa
Always thank the wasps for coming|Esme:reaches_past:201 Hari:pushes_smelly:123 Yusuf:trades_smaller:340 Alice:takes_jam:034 Tilly:copies:415 Jude:passes_crusts:552|pie:cress:cr-eg-sa-pl-st-ch blancmange:plum:cr-st-pl-eg-ch-sa tart:cress:pl-sa-ch-cr-st-eg cake:sardine:pl-eg-ch-cr-sa-st roly_poly:cheese:cr-st-eg-ch-pl-sa tart:sardine:pl-sa-cr-ch-eg-st
We shall not need the bus|Daisy:passes_crusts:001 Opal:trades_smaller:423 Miles:passes_triangles:332 Felix:trades_bigger:545 Esme:takes_jam:214 Percy:pushes_smelly:150|blancmange:egg:sa-cr-pl-ch-eg-st cake:plum:st-ch-eg-pl-cr-sa blancmange:strawberry:cr-pl-st-sa-eg-ch roly_poly:egg:pl-cr-st-sa-ch-eg tart:plum:eg-st-sa-pl-ch-cr roly_poly:sardine:cr-sa-eg-pl-st-ch
Never point at an empty place|Emil:takes_jam:325 Percy:pushes_smelly:152 Colin:passes_triangles:540 Hana:trades_smaller:004 Lena:passes_crusts:233 Tilly:copies:411|cake:egg:sa-cr-st-ch-pl-eg pie:cress:ch-sa-pl-eg-st-cr blancmange:egg:ch-st-cr-sa-pl-eg cake:cheese:pl-st-sa-cr-ch-eg pie:strawberry:pl-eg-st-ch-cr-sa tart:cress:pl-sa-cr-eg-ch-st
The basket is lighter going home|Kiko:feeds_absent:013 Mabel:takes_jam:424 Hal:copies:145 Abel:passes_triangles:551 Enid:passes_crusts:202 Cecil:pushes_smelly:330|blancmange:strawberry:sa-st-cr-pl-eg-ch pie:egg:st-sa-ch-eg-pl-cr blancmange:sardine:ch-sa-pl-st-eg-cr sponge:strawberry:st-pl-cr-ch-sa-eg tart:cress:eg-ch-st-cr-sa-pl roly_poly:sardine:cr-sa-eg-pl-st-ch
Do stay until you have gone|Edith:passes_triangles:022 Alec:takes_jam:345 Hiro:trades_bigger:110 Bina:copies:254 Maud:pushes_smelly:433 Lewis:reaches_past:501|pie:strawberry:sa-pl-eg-ch-cr-st tart:sardine:eg-st-cr-ch-sa-pl roly_poly:cress:sa-eg-pl-cr-st-ch pie:egg:ch-cr-st-sa-eg-pl sponge:strawberry:st-cr-sa-eg-ch-pl roly_poly:plum:st-sa-pl-cr-ch-eg
Fresh air agrees with absent friends|Alfie:passes_triangles:552 Hal:trades_smaller:324 Dora:takes_jam:440 Joan:pushes_smelly:201 Bruno:passes_crusts:135 Rosa:swaps_across:013|cake:egg:cr-eg-sa-st-ch-pl pie:plum:cr-sa-eg-ch-st-pl roly_poly:cheese:st-cr-sa-eg-pl-ch tart:sardine:cr-eg-st-sa-pl-ch roly_poly:strawberry:eg-cr-sa-pl-ch-st cake:egg:eg-cr-ch-st-sa-pl
Leave the gate as you vanish|Bess:passes_crusts:421 Alec:pushes_smelly:532 Carys:takes_jam:040 Eli:copies:104 Frank:swaps_across:315 Yara:passes_triangles:253|blancmange:egg:sa-cr-pl-eg-ch-st cake:cress:eg-pl-cr-sa-ch-st pie:egg:sa-pl-eg-ch-st-cr cake:cress:pl-eg-sa-st-ch-cr tart:plum:st-ch-sa-cr-pl-eg sponge:cress:sa-st-pl-eg-ch-cr
Nobody likes a child who lingers|Eddie:copies:155 Cecil:passes_crusts:503 Anya:swaps_across:414 Ivy:takes_jam:221 Rafi:pushes_smelly:330 Joan:reaches_past:042|pie:egg:cr-ch-sa-eg-pl-st cake:cress:cr-ch-pl-eg-st-sa pie:plum:pl-st-cr-eg-ch-sa cake:sardine:ch-eg-pl-cr-sa-st tart:strawberry:ch-cr-st-sa-pl-eg roly_poly:sardine:st-eg-sa-pl-cr-ch
Such a lovely day for leaving|Rita:pushes_smelly:445 Arlo:passes_triangles:351 Ernie:takes_jam:123 Yara:passes_crusts:014 Cyril:copies:502 Bina:trades_smaller:230|pie:plum:eg-sa-ch-st-cr-pl cake:strawberry:ch-st-sa-pl-eg-cr pie:sardine:st-eg-sa-ch-pl-cr blancmange:egg:ch-eg-st-cr-pl-sa roly_poly:sardine:st-ch-pl-sa-cr-eg sponge:cress:st-cr-pl-sa-ch-eg
Wipe your feet before fading away|Lena:copies:242 Eddie:reaches_past:320 Sami:takes_jam:155 Rafi:swaps_across:511 Gita:trades_bigger:003 Opal:passes_triangles:434|blancmange:cheese:pl-st-ch-sa-eg-cr sponge:egg:sa-pl-cr-ch-st-eg pie:plum:sa-ch-st-pl-eg-cr cake:cress:st-sa-cr-pl-ch-eg sponge:egg:st-ch-eg-cr-sa-pl blancmange:strawberry:sa-cr-ch-pl-eg-st
It is vulgar to be missed|Polly:reaches_past:443 Vera:takes_jam:015 Dilys:trades_bigger:232 Toby:trades_smaller:351 Hugh:pushes_smelly:104 Zeke:swaps_across:520|blancmange:sardine:cr-ch-sa-eg-st-pl cake:cress:pl-ch-st-sa-eg-cr blancmange:sardine:ch-st-eg-cr-pl-sa sponge:cheese:st-ch-pl-cr-sa-eg roly_poly:sardine:ch-sa-pl-cr-eg-st tart:egg:st-eg-sa-pl-cr-ch
Save your crusts for the crows|Tom:trades_bigger:555 Jonah:reaches_past:122 Nora:takes_jam:000 Emil:swaps_across:311 Greta:pushes_smelly:433 Rita:trades_smaller:244|blancmange:sardine:ch-st-sa-cr-pl-eg pie:strawberry:eg-pl-cr-st-ch-sa blancmange:egg:pl-st-sa-eg-ch-cr roly_poly:plum:sa-pl-cr-st-ch-eg tart:strawberry:eg-sa-st-ch-pl-cr sponge:plum:eg-sa-pl-cr-st-ch
Mother will not wait up tonight|Ines:passes_triangles:004 Effie:copies:242 Alec:takes_jam:530 Max:trades_smaller:315 Hiro:pushes_smelly:153 Suki:passes_crusts:421|pie:sardine:st-eg-sa-ch-pl-cr cake:cress:pl-ch-st-cr-eg-sa blancmange:sardine:ch-sa-eg-st-pl-cr roly_poly:strawberry:eg-sa-st-ch-cr-pl blancmange:cress:cr-st-eg-ch-sa-pl tart:egg:eg-sa-pl-cr-st-ch
Sit nicely while you still can|Alfie:passes_triangles:514 Emil:takes_jam:123 Wes:trades_bigger:345 Jean:trades_smaller:000 Ivy:passes_crusts:432 Dora:copies:251|blancmange:cheese:cr-ch-st-eg-pl-sa pie:egg:cr-eg-ch-sa-pl-st blancmange:plum:eg-cr-ch-st-sa-pl roly_poly:strawberry:st-ch-pl-sa-eg-cr sponge:egg:pl-eg-st-cr-ch-sa tart:cress:cr-st-sa-ch-eg-pl
The meadow thanks you for coming|Boris:passes_triangles:520 Hal:passes_crusts:304 Elsie:wants_own:413 Tom:reaches_past:131 Rita:takes_jam:242 Mina:swaps_across:055|pie:egg:sa-st-ch-pl-cr-eg blancmange:strawberry:sa-cr-ch-eg-st-pl pie:sardine:eg-ch-st-pl-sa-cr sponge:cress:sa-pl-st-eg-cr-ch roly_poly:cheese:sa-ch-st-cr-pl-eg tart:cress:sa-st-pl-ch-cr-eg
Loose threads belong in the basket|Rex:takes_jam:342 Jude:swaps_across:501 Nell:trades_smaller:230 Dora:reaches_past:454 Iris:passes_crusts:023 Bruno:passes_triangles:115|pie:cheese:eg-ch-cr-pl-sa-st cake:egg:st-pl-eg-ch-cr-sa pie:cheese:pl-cr-ch-eg-st-sa blancmange:cress:sa-cr-st-pl-ch-eg roly_poly:strawberry:eg-st-cr-sa-ch-pl tart:cress:st-eg-ch-pl-sa-cr
Say goodbye with your mouth closed|Mina:passes_crusts:415 Sami:wants_own:521 Nora:copies:042 Polly:trades_smaller:230 Frank:takes_jam:104 Rafi:passes_triangles:353|cake:egg:cr-pl-ch-sa-eg-st pie:cheese:st-cr-pl-eg-ch-sa roly_poly:egg:pl-st-cr-eg-ch-sa sponge:cress:ch-eg-st-pl-cr-sa tart:egg:sa-cr-pl-ch-eg-st sponge:cress:eg-st-pl-sa-cr-ch
A little absence never hurt anyone|Maud:swaps_across:222 Greta:passes_triangles:055 Leo:trades_bigger:540 Ines:reaches_past:403 Neil:trades_smaller:331 Eddie:takes_jam:114|cake:egg:eg-cr-sa-st-ch-pl blancmange:sardine:eg-pl-st-sa-cr-ch sponge:plum:pl-cr-ch-st-eg-sa cake:sardine:ch-cr-sa-st-eg-pl tart:egg:sa-ch-pl-cr-st-eg sponge:sardine:st-cr-eg-pl-ch-sa
Kindly take your shadow with you|Sami:passes_triangles:504 Felix:copies:331 Lucy:trades_bigger:013 Polly:pushes_smelly:445 Nora:takes_jam:250 Idris:swaps_across:122|pie:sardine:st-cr-sa-eg-ch-pl cake:cress:st-cr-ch-eg-sa-pl sponge:cheese:sa-cr-ch-pl-eg-st tart:plum:st-eg-pl-sa-ch-cr pie:strawberry:st-pl-sa-cr-ch-eg blancmange:cress:cr-sa-st-ch-pl-eg
The quiet ones are asked again|Zeke:trades_bigger:531 Jude:wants_own:352 Carys:copies:045 Lila:pushes_smelly:214 Sami:takes_jam:120 Enid:reaches_past:403|pie:strawberry:ch-sa-cr-eg-st-pl blancmange:sardine:st-eg-sa-pl-ch-cr cake:egg:st-sa-cr-pl-eg-ch roly_poly:plum:eg-ch-cr-sa-pl-st sponge:sardine:cr-eg-pl-st-sa-ch tart:cheese:eg-st-sa-cr-ch-pl
Please do not feed the silence|Felix:wants_own:551 Neil:swaps_across:312 Agnes:takes_jam:435 Ravi:trades_smaller:144 Ida:copies:203 Suki:reaches_past:020|cake:sardine:cr-eg-ch-pl-sa-st blancmange:cress:ch-cr-pl-eg-sa-st tart:strawberry:ch-eg-sa-pl-st-cr roly_poly:sardine:st-cr-sa-pl-ch-eg tart:cress:pl-ch-cr-eg-sa-st sponge:cheese:st-eg-ch-sa-pl-cr
Good manners outlast those having them|Eddie:pushes_smelly:320 Delia:passes_crusts:255 Thea:copies:413 Suki:takes_jam:042 Arlo:passes_triangles:501 Miles:swaps_across:134|cake:cheese:st-pl-cr-ch-eg-sa pie:strawberry:pl-cr-eg-ch-st-sa roly_poly:cheese:cr-sa-ch-pl-eg-st blancmange:egg:pl-cr-eg-ch-st-sa roly_poly:sardine:eg-ch-cr-sa-pl-st tart:cress:sa-eg-ch-st-cr-pl
Let the daisies have a turn|Nadia:reaches_past:414 Lila:passes_triangles:240 Milo:takes_jam:151 Chen:copies:535 Avis:pushes_smelly:002 Jack:trades_smaller:323|cake:strawberry:pl-cr-ch-sa-eg-st blancmange:cheese:st-pl-ch-eg-cr-sa pie:egg:pl-ch-st-cr-eg-sa sponge:strawberry:ch-cr-pl-st-eg-sa tart:cress:sa-eg-ch-cr-pl-st blancmange:egg:cr-sa-st-ch-pl-eg
We hope you enjoyed being here|Omar:reaches_past:135 Jean:takes_jam:454 Mina:swaps_across:243 Kiko:passes_crusts:021 Cecil:trades_bigger:512 Idris:pushes_smelly:300|blancmange:strawberry:st-ch-eg-cr-pl-sa cake:cress:cr-eg-st-pl-ch-sa blancmange:egg:sa-pl-eg-ch-st-cr sponge:sardine:cr-st-ch-pl-eg-sa tart:egg:sa-pl-cr-st-ch-eg roly_poly:sardine:cr-ch-st-pl-eg-sa
Last one gone shakes the rug|Imani:passes_crusts:022 Cyril:trades_smaller:504 Hana:passes_triangles:210 Silas:reaches_past:343 Joan:takes_jam:435 Bruno:pushes_smelly:151|cake:plum:eg-sa-cr-pl-ch-st pie:cress:eg-sa-st-ch-cr-pl tart:strawberry:cr-sa-st-ch-eg-pl pie:plum:eg-pl-sa-st-ch-cr blancmange:cheese:sa-pl-eg-st-ch-cr tart:strawberry:sa-eg-pl-st-ch-cr
Do not keep the evening waiting|Hana:passes_crusts:040 Dora:reaches_past:432 Ted:swaps_across:114 Jonah:takes_jam:303 Lucy:trades_bigger:251 Wes:pushes_smelly:525|pie:plum:st-cr-pl-ch-sa-eg cake:cress:sa-eg-cr-st-ch-pl pie:plum:cr-st-pl-sa-ch-eg roly_poly:cheese:sa-pl-cr-ch-st-eg sponge:sardine:pl-ch-st-sa-cr-eg roly_poly:egg:sa-ch-cr-eg-pl-st
Small helpings make for short goodbyes|Suki:takes_jam:024 Agnes:copies:232 Cleo:swaps_across:443 Miles:passes_triangles:315 Otto:trades_bigger:100 Rafi:reaches_past:551|blancmange:sardine:cr-ch-pl-st-eg-sa pie:cheese:st-sa-cr-eg-pl-ch roly_poly:plum:cr-ch-eg-st-sa-pl pie:egg:eg-cr-pl-sa-ch-st tart:strawberry:pl-eg-st-sa-cr-ch sponge:sardine:sa-st-cr-eg-pl-ch
Remember to return your own spoon|Joan:reaches_past:225 Tariq:swaps_across:553 Idris:takes_jam:334 Avis:passes_triangles:011 Sami:passes_crusts:142 Nadia:trades_smaller:400|cake:plum:pl-eg-st-sa-cr-ch pie:egg:eg-sa-pl-ch-st-cr blancmange:strawberry:sa-eg-cr-st-pl-ch cake:egg:ch-st-pl-sa-cr-eg sponge:cheese:eg-pl-st-sa-ch-cr tart:cress:sa-ch-st-cr-eg-pl
How well you all have kept|Idris:copies:553 Noel:passes_triangles:335 Rufus:trades_bigger:114 Lucy:takes_jam:222 Amara:swaps_across:040 Hazel:reaches_past:401|blancmange:cheese:ch-sa-eg-cr-pl-st cake:plum:cr-sa-ch-eg-pl-st pie:egg:sa-eg-st-cr-ch-pl cake:strawberry:ch-cr-eg-sa-st-pl tart:plum:sa-eg-cr-ch-st-pl sponge:cress:st-cr-ch-pl-eg-sa
No need to write and explain|Theo:takes_jam:112 Ines:passes_triangles:403 Emil:trades_bigger:354 Rosa:pushes_smelly:220 Milo:trades_smaller:541 Dilys:passes_crusts:035|blancmange:egg:sa-ch-eg-cr-pl-st pie:plum:sa-ch-st-cr-pl-eg cake:cress:sa-cr-st-ch-pl-eg sponge:egg:ch-st-eg-cr-sa-pl tart:strawberry:st-sa-cr-eg-pl-ch blancmange:cress:sa-cr-eg-st-ch-pl
Kindly leave only a flattened patch|Hana:copies:402 Isaac:trades_bigger:554 Lila:passes_triangles:245 Cleo:takes_jam:020 Amos:swaps_across:331 Rufus:reaches_past:113|blancmange:sardine:sa-ch-cr-eg-pl-st tart:plum:sa-ch-pl-cr-st-eg sponge:sardine:sa-ch-cr-eg-pl-st tart:plum:ch-sa-cr-st-eg-pl sponge:strawberry:ch-st-eg-pl-cr-sa roly_poly:egg:eg-cr-ch-sa-st-pl
Good children never trouble the ants|Iris:takes_jam:011 Ernie:reaches_past:304 Hana:pushes_smelly:253 Luca:swaps_across:125 Jean:trades_smaller:432 Cyril:passes_triangles:540|pie:cress:cr-ch-eg-st-sa-pl blancmange:cheese:ch-st-pl-sa-cr-eg cake:egg:cr-st-eg-pl-sa-ch roly_poly:cress:st-cr-ch-pl-eg-sa cake:sardine:eg-st-pl-ch-sa-cr roly_poly:strawberry:cr-ch-pl-st-sa-eg
Please fold the blanket after you|Gita:reaches_past:420 Alfie:takes_jam:512 Hana:wants_own:044 Ted:trades_smaller:131 Enid:swaps_across:205 Jonah:passes_crusts:353|cake:strawberry:pl-ch-sa-st-eg-cr pie:egg:eg-st-ch-cr-pl-sa roly_poly:cheese:st-sa-cr-eg-ch-pl sponge:cress:st-cr-ch-sa-eg-pl tart:egg:st-eg-ch-pl-sa-cr roly_poly:cheese:st-ch-pl-eg-cr-sa
One ought not to outstay lunch|Nell:swaps_across:230 Rosa:copies:053 Leo:trades_bigger:114 Hiro:reaches_past:525 Amos:passes_triangles:342 Pearl:takes_jam:401|cake:cheese:sa-eg-ch-pl-st-cr tart:plum:sa-ch-cr-eg-pl-st cake:strawberry:sa-pl-cr-eg-st-ch blancmange:egg:pl-sa-st-cr-ch-eg sponge:cress:eg-st-cr-sa-pl-ch tart:strawberry:cr-ch-sa-pl-st-eg
A polite guest casts no shadow|Eddie:pushes_smelly:501 Delia:passes_crusts:240 Rufus:copies:315 Lila:reaches_past:434 Imani:trades_bigger:052 Wes:takes_jam:123|blancmange:plum:eg-pl-sa-cr-st-ch cake:egg:cr-pl-st-eg-sa-ch blancmange:sardine:pl-cr-eg-ch-sa-st roly_poly:strawberry:sa-ch-eg-pl-st-cr sponge:sardine:sa-cr-st-eg-pl-ch roly_poly:strawberry:pl-ch-sa-cr-st-eg
The grass will soon spring back|Pearl:passes_crusts:224 Milo:reaches_past:340 Bina:pushes_smelly:451 Gwen:trades_bigger:015 Abel:swaps_across:502 Colin:takes_jam:133|pie:plum:pl-eg-cr-st-ch-sa blancmange:strawberry:ch-eg-cr-pl-st-sa cake:cheese:pl-eg-cr-ch-sa-st sponge:sardine:eg-cr-st-ch-pl-sa tart:strawberry:cr-sa-pl-st-ch-eg pie:sardine:eg-cr-sa-ch-pl-st
Do not wave with sticky fingers|Maud:pushes_smelly:420 Idris:trades_bigger:114 Frank:takes_jam:543 Betty:passes_crusts:202 Rosa:trades_smaller:031 Alfie:passes_triangles:355|cake:egg:ch-cr-pl-sa-eg-st blancmange:cheese:st-eg-cr-ch-sa-pl cake:cress:sa-pl-eg-st-ch-cr blancmange:sardine:cr-st-sa-ch-eg-pl sponge:egg:cr-ch-st-sa-pl-eg tart:cress:st-pl-ch-sa-eg-cr
It is kinder not to call|Angus:copies:345 Sadie:pushes_smelly:403 Frank:takes_jam:520 Opal:swaps_across:231 Hal:passes_triangles:152 Cleo:passes_crusts:014|blancmange:plum:sa-st-eg-ch-cr-pl cake:strawberry:cr-ch-sa-st-pl-eg blancmange:sardine:sa-st-cr-ch-pl-eg sponge:cheese:ch-eg-cr-sa-pl-st roly_poly:sardine:cr-eg-ch-sa-st-pl sponge:egg:sa-st-pl-ch-eg-cr
Nice children blow away quite quietly|Oscar:takes_jam:150 Abel:passes_triangles:335 Gwen:swaps_across:242 Hilda:copies:001 Beryl:trades_bigger:423 Neil:reaches_past:514|pie:sardine:pl-cr-eg-st-ch-sa tart:cheese:sa-cr-pl-st-eg-ch blancmange:sardine:pl-cr-eg-sa-st-ch tart:strawberry:sa-cr-pl-ch-eg-st sponge:sardine:st-pl-eg-sa-cr-ch cake:cheese:ch-eg-sa-cr-pl-st
There is more room than before|Rufus:takes_jam:355 Joan:reaches_past:431 Hiro:trades_bigger:503 Gita:passes_triangles:242 Angus:pushes_smelly:114 Thea:trades_smaller:020|cake:cress:cr-eg-sa-st-ch-pl pie:egg:ch-st-pl-cr-eg-sa cake:plum:eg-ch-pl-sa-st-cr roly_poly:cheese:pl-st-ch-eg-cr-sa cake:egg:sa-pl-eg-st-cr-ch sponge:cress:cr-sa-pl-ch-st-eg
Always thank the wasps for coming|Arun:reaches_past:314 Iris:takes_jam:420 Luca:copies:501 Wes:trades_bigger:153 Joan:passes_triangles:235 Mabel:pushes_smelly:042|cake:sardine:st-cr-pl-sa-ch-eg blancmange:strawberry:eg-pl-st-ch-sa-cr cake:sardine:cr-st-pl-ch-eg-sa tart:plum:st-sa-pl-ch-eg-cr sponge:sardine:eg-sa-ch-cr-st-pl cake:egg:pl-eg-cr-sa-ch-st
We shall not need the bus|Hari:passes_triangles:114 Edith:wants_own:422 Maud:reaches_past:245 Rita:pushes_smelly:000 Boris:takes_jam:353 Davy:trades_smaller:531|blancmange:sardine:ch-st-eg-cr-pl-sa pie:cheese:cr-pl-sa-eg-st-ch cake:cress:ch-sa-pl-eg-cr-st blancmange:sardine:st-eg-cr-sa-ch-pl tart:strawberry:eg-pl-cr-sa-st-ch roly_poly:sardine:cr-st-eg-pl-sa-ch
Never point at an empty place|Ralph:pushes_smelly:314 Sami:reaches_past:542 Kofi:wants_own:100 Pearl:takes_jam:433 Ida:trades_smaller:051 Lila:copies:225|blancmange:plum:st-pl-sa-cr-eg-ch pie:cheese:eg-cr-st-sa-ch-pl roly_poly:strawberry:sa-pl-cr-st-eg-ch cake:egg:eg-sa-st-cr-ch-pl tart:sardine:cr-eg-st-sa-ch-pl roly_poly:cheese:sa-st-pl-ch-cr-eg
The basket is lighter going home|Alice:takes_jam:231 Opal:passes_triangles:422 Chen:trades_smaller:343 Felix:swaps_across:514 Bina:pushes_smelly:005 Hal:reaches_past:150|blancmange:strawberry:ch-eg-cr-st-sa-pl cake:cheese:cr-eg-st-ch-sa-pl blancmange:sardine:pl-eg-st-sa-cr-ch tart:egg:st-sa-cr-pl-eg-ch sponge:cheese:pl-sa-ch-st-eg-cr roly_poly:cress:eg-pl-cr-ch-sa-st
Do stay until you have gone|Frank:trades_bigger:310 Eddie:takes_jam:533 Beryl:pushes_smelly:404 Amara:passes_crusts:221 Mabel:reaches_past:042 Ravi:passes_triangles:155|pie:cheese:sa-ch-pl-st-eg-cr cake:strawberry:cr-ch-eg-pl-sa-st blancmange:cress:st-cr-pl-ch-eg-sa tart:egg:pl-sa-eg-ch-st-cr roly_poly:plum:pl-sa-ch-st-cr-eg sponge:cress:sa-pl-st-ch-eg-cr
Fresh air agrees with absent friends|Etta:passes_triangles:043 Hugh:reaches_past:500 Anya:pushes_smelly:234 Davy:trades_smaller:152 Faye:takes_jam:421 Tom:passes_crusts:315|blancmange:strawberry:pl-sa-ch-cr-st-eg cake:plum:ch-cr-sa-eg-st-pl pie:sardine:ch-st-sa-pl-cr-eg cake:egg:eg-sa-ch-cr-pl-st tart:cress:st-cr-sa-eg-ch-pl sponge:egg:eg-cr-st-ch-sa-pl
Leave the gate as you vanish|Lewis:pushes_smelly:512 Rufus:trades_smaller:304 Kofi:swaps_across:141 Amara:copies:053 Ida:takes_jam:230 Sadie:reaches_past:425|pie:cheese:eg-st-cr-ch-sa-pl blancmange:plum:ch-st-pl-eg-cr-sa tart:egg:eg-pl-sa-ch-st-cr roly_poly:sardine:ch-eg-pl-cr-sa-st tart:cress:pl-sa-st-ch-cr-eg roly_poly:cheese:st-eg-sa-pl-ch-cr
Nobody likes a child who lingers|Percy:pushes_smelly:321 Leo:trades_bigger:112 Wes:takes_jam:530 Bina:passes_triangles:053 Imani:passes_crusts:204 Rita:copies:445|blancmange:plum:ch-eg-cr-sa-pl-st pie:strawberry:eg-cr-ch-st-sa-pl sponge:egg:sa-ch-eg-cr-pl-st blancmange:sardine:sa-st-pl-eg-ch-cr tart:cheese:st-ch-pl-eg-sa-cr sponge:egg:pl-ch-st-eg-cr-sa
Such a lovely day for leaving|Greta:takes_jam:225 Noel:trades_smaller:514 Frank:passes_triangles:341 Rafi:trades_bigger:100 Hilda:reaches_past:452 Aisha:swaps_across:033|blancmange:cress:cr-eg-st-ch-pl-sa cake:sardine:st-ch-eg-cr-sa-pl blancmange:plum:pl-ch-sa-cr-eg-st cake:egg:eg-sa-cr-pl-ch-st sponge:strawberry:st-cr-eg-ch-sa-pl tart:egg:st-eg-pl-ch-cr-sa
Wipe your feet before fading away|Aisha:reaches_past:411 Gwen:trades_smaller:224 Yara:passes_triangles:035 Toby:takes_jam:353 Denis:swaps_across:542 Eddie:copies:100|pie:strawberry:pl-st-ch-sa-eg-cr sponge:sardine:sa-st-cr-eg-ch-pl cake:cheese:st-pl-eg-sa-cr-ch roly_poly:strawberry:st-ch-cr-eg-pl-sa sponge:cress:eg-ch-pl-cr-sa-st pie:sardine:pl-st-eg-sa-ch-cr
It is vulgar to be missed|Neil:trades_bigger:551 Cyril:wants_own:320 Bina:takes_jam:444 Opal:passes_crusts:203 Milo:pushes_smelly:115 Lena:reaches_past:032|blancmange:egg:eg-pl-ch-sa-st-cr cake:cress:cr-ch-st-eg-sa-pl blancmange:sardine:st-cr-sa-ch-pl-eg tart:plum:st-ch-cr-pl-eg-sa roly_poly:cress:ch-st-cr-eg-pl-sa tart:egg:cr-st-eg-ch-pl-sa
Save your crusts for the crows|Giles:pushes_smelly:143 Arlo:passes_crusts:502 Miles:swaps_across:324 Esme:passes_triangles:011 Yara:copies:430 Rita:takes_jam:255|cake:strawberry:ch-eg-sa-pl-cr-st pie:plum:st-pl-sa-cr-ch-eg blancmange:egg:ch-pl-eg-cr-sa-st roly_poly:cheese:eg-st-pl-sa-ch-cr sponge:sardine:st-pl-sa-ch-eg-cr tart:cress:pl-eg-st-cr-sa-ch
Mother will not wait up tonight|Lucy:pushes_smelly:455 Oscar:trades_smaller:143 Anya:takes_jam:204 Jack:reaches_past:310 Sami:passes_triangles:531 Cleo:swaps_across:022|cake:strawberry:eg-st-cr-pl-ch-sa sponge:sardine:cr-sa-pl-st-eg-ch roly_poly:egg:ch-cr-pl-sa-eg-st pie:sardine:st-eg-sa-ch-cr-pl roly_poly:cress:sa-ch-eg-st-cr-pl sponge:egg:eg-st-sa-pl-ch-cr
Sit nicely while you still can|Lewis:passes_triangles:503 Nora:swaps_across:431 Effie:copies:240 Arlo:passes_crusts:155 Cyril:trades_smaller:312 Greta:pushes_smelly:024|roly_poly:plum:eg-pl-ch-st-sa-cr pie:strawberry:ch-st-cr-pl-sa-eg blancmange:egg:cr-pl-eg-st-sa-ch pie:plum:cr-sa-ch-eg-pl-st cake:cress:cr-eg-pl-st-sa-ch blancmange:strawberry:st-cr-sa-pl-ch-eg
The meadow thanks you for coming|Thea:reaches_past:211 Hiro:trades_bigger:320 Rufus:copies:505 Ines:takes_jam:454 Nadia:passes_triangles:033 Angus:swaps_across:142|blancmange:plum:pl-eg-st-cr-ch-sa pie:sardine:st-pl-sa-cr-eg-ch blancmange:plum:st-pl-sa-eg-ch-cr cake:sardine:eg-st-sa-cr-pl-ch tart:egg:ch-eg-pl-sa-cr-st roly_poly:strawberry:pl-st-eg-sa-cr-ch
Loose threads belong in the basket|Priya:pushes_smelly:231 Omar:takes_jam:554 Sami:trades_smaller:303 Rita:feeds_absent:015 Tariq:passes_crusts:122 Hilda:passes_triangles:440|cake:strawberry:cr-ch-st-sa-eg-pl tart:plum:pl-eg-sa-st-cr-ch cake:egg:cr-eg-pl-ch-sa-st tart:strawberry:eg-cr-sa-st-pl-ch blancmange:sardine:ch-cr-st-pl-sa-eg roly_poly:egg:eg-st-pl-sa-ch-cr
Say goodbye with your mouth closed|Lucy:takes_jam:044 Jack:wants_own:103 Betty:swaps_across:450 Gita:reaches_past:225 Otto:passes_triangles:531 Ralph:passes_crusts:312|pie:egg:st-ch-eg-cr-pl-sa cake:strawberry:ch-pl-st-eg-sa-cr blancmange:sardine:cr-ch-pl-sa-eg-st tart:cress:cr-st-sa-eg-ch-pl roly_poly:plum:sa-st-cr-eg-ch-pl tart:sardine:sa-pl-cr-eg-ch-st
A little absence never hurt anyone|Elsie:reaches_past:444 Alec:trades_bigger:312 Ivy:swaps_across:025 Pearl:copies:250 Felix:takes_jam:103 Kofi:passes_triangles:531|cake:cheese:pl-ch-eg-sa-st-cr pie:strawberry:sa-cr-ch-eg-pl-st blancmange:cheese:sa-cr-st-eg-ch-pl cake:cress:ch-st-eg-pl-cr-sa sponge:egg:st-cr-pl-ch-sa-eg roly_poly:plum:cr-ch-sa-eg-pl-st
Kindly take your shadow with you|Chen:swaps_across:122 Gwen:passes_triangles:234 Omar:passes_crusts:353 Vera:trades_bigger:015 Milo:pushes_smelly:540 Imani:takes_jam:401|blancmange:egg:eg-cr-ch-pl-st-sa pie:strawberry:st-eg-ch-pl-cr-sa blancmange:cress:cr-st-pl-ch-eg-sa sponge:strawberry:eg-cr-st-sa-ch-pl pie:egg:sa-eg-pl-cr-st-ch tart:sardine:cr-ch-eg-st-pl-sa
The quiet ones are asked again|Aisha:passes_crusts:043 Giles:takes_jam:102 Hana:reaches_past:250 Rufus:feeds_absent:535 Davy:pushes_smelly:321 Enid:passes_triangles:414|blancmange:plum:eg-cr-st-sa-pl-ch cake:strawberry:eg-st-cr-sa-ch-pl pie:sardine:pl-eg-cr-ch-sa-st blancmange:strawberry:ch-cr-st-pl-sa-eg roly_poly:plum:pl-st-eg-ch-cr-sa sponge:cheese:ch-pl-sa-cr-eg-st
Please do not feed the silence|Miles:wants_own:501 Davy:takes_jam:134 Arlo:pushes_smelly:313 Hilda:reaches_past:455 Faye:trades_smaller:020 Beryl:copies:242|pie:cheese:st-ch-eg-pl-cr-sa roly_poly:egg:st-pl-eg-cr-ch-sa cake:plum:sa-st-ch-eg-cr-pl sponge:cress:eg-cr-ch-st-pl-sa roly_poly:egg:st-eg-sa-cr-pl-ch sponge:sardine:ch-cr-sa-st-pl-eg
Good manners outlast those having them|Anya:passes_triangles:241 Frank:swaps_across:100 Yusuf:pushes_smelly:355 Gwen:copies:013 Esme:takes_jam:422 Miles:reaches_past:534|blancmange:cheese:eg-ch-sa-st-cr-pl tart:strawberry:cr-pl-st-ch-eg-sa blancmange:egg:pl-st-cr-ch-sa-eg roly_poly:sardine:pl-eg-ch-cr-st-sa sponge:cress:st-sa-eg-ch-cr-pl roly_poly:sardine:pl-ch-eg-sa-st-cr
Let the daisies have a turn|Bina:takes_jam:443 Mina:pushes_smelly:224 Tariq:copies:131 Eli:trades_smaller:555 Sadie:reaches_past:012 Colin:passes_triangles:300|cake:cheese:sa-eg-ch-st-pl-cr pie:strawberry:cr-eg-st-ch-pl-sa cake:sardine:eg-sa-pl-ch-st-cr tart:plum:sa-st-pl-ch-eg-cr pie:egg:pl-ch-eg-st-cr-sa tart:sardine:pl-eg-cr-sa-st-ch
We hope you enjoyed being here|Hugh:trades_bigger:134 Isaac:passes_crusts:343 Vera:reaches_past:050 Silas:passes_triangles:511 Greta:takes_jam:205 Pearl:swaps_across:422|pie:strawberry:cr-ch-st-pl-sa-eg cake:plum:eg-ch-pl-cr-st-sa blancmange:cress:eg-pl-cr-st-ch-sa cake:strawberry:st-cr-pl-sa-ch-eg sponge:cheese:pl-ch-sa-cr-eg-st tart:plum:pl-cr-sa-ch-st-eg
Last one gone shakes the rug|Bruno:reaches_past:523 Lucy:passes_triangles:450 Ted:passes_crusts:331 Nell:trades_bigger:204 Opal:swaps_across:042 Ravi:takes_jam:115|cake:cheese:sa-eg-cr-st-pl-ch blancmange:egg:st-sa-pl-ch-cr-eg cake:cheese:eg-sa-st-pl-cr-ch roly_poly:strawberry:ch-st-sa-eg-pl-cr sponge:plum:eg-ch-st-pl-cr-sa tart:cress:st-cr-ch-eg-sa-pl
Do not keep the evening waiting|Ralph:swaps_across:545 Enid:copies:452 Arlo:passes_crusts:131 Jonah:pushes_smelly:324 Polly:takes_jam:003 Hana:passes_triangles:210|cake:cheese:ch-pl-cr-st-sa-eg blancmange:cress:pl-sa-eg-st-ch-cr cake:sardine:cr-ch-pl-sa-eg-st tart:plum:sa-pl-cr-eg-ch-st roly_poly:cress:sa-eg-pl-ch-st-cr sponge:sardine:st-cr-ch-sa-pl-eg
Small helpings make for short goodbyes|Milo:pushes_smelly:300 Cyril:passes_triangles:145 Tilly:copies:252 Angus:swaps_across:533 Jean:takes_jam:411 Polly:passes_crusts:024|pie:egg:st-sa-ch-cr-eg-pl cake:cress:st-sa-pl-cr-ch-eg blancmange:egg:sa-pl-cr-st-eg-ch tart:sardine:pl-cr-eg-ch-st-sa sponge:egg:ch-eg-cr-sa-pl-st roly_poly:sardine:cr-st-eg-ch-pl-sa
Remember to return your own spoon|Wes:copies:111 Yusuf:trades_smaller:300 Esme:passes_triangles:032 Felix:swaps_across:524 Sadie:takes_jam:253 Carys:pushes_smelly:445|pie:sardine:cr-pl-eg-sa-ch-st cake:cress:pl-st-eg-cr-ch-sa sponge:strawberry:st-ch-sa-cr-eg-pl roly_poly:cress:pl-st-ch-cr-sa-eg sponge:cheese:pl-cr-sa-eg-ch-st roly_poly:egg:cr-pl-ch-sa-eg-st
How well you all have kept|Yusuf:trades_bigger:303 Polly:passes_triangles:012 Daisy:pushes_smelly:440 Betty:trades_smaller:225 Ravi:takes_jam:134 Wes:swaps_across:551|pie:cress:sa-st-eg-cr-pl-ch tart:plum:eg-ch-pl-sa-st-cr pie:cress:cr-sa-pl-ch-eg-st sponge:egg:cr-pl-eg-st-sa-ch roly_poly:strawberry:pl-st-ch-cr-sa-eg tart:egg:cr-eg-st-ch-pl-sa
No need to write and explain|Toby:pushes_smelly:103 Asha:copies:211 Sadie:passes_crusts:432 Etta:swaps_across:055 Giles:reaches_past:320 Percy:takes_jam:544|pie:cress:pl-cr-ch-sa-st-eg cake:egg:st-eg-ch-cr-pl-sa pie:cheese:pl-eg-st-ch-sa-cr cake:plum:eg-ch-cr-st-sa-pl roly_poly:cheese:eg-ch-pl-cr-st-sa tart:sardine:eg-cr-pl-ch-st-sa
Kindly leave only a flattened patch|Tilly:trades_bigger:013 Freda:copies:235 Giles:swaps_across:352 Omar:takes_jam:540 Rufus:passes_triangles:124 Mabel:pushes_smelly:401|blancmange:sardine:cr-sa-st-eg-pl-ch pie:strawberry:eg-ch-st-cr-pl-sa sponge:cheese:ch-eg-pl-cr-sa-st tart:cress:cr-sa-pl-st-eg-ch pie:strawberry:ch-sa-cr-pl-st-eg cake:cress:eg-ch-sa-pl-cr-st
Good children never trouble the ants|Dora:trades_bigger:412 Noel:passes_triangles:335 Agnes:takes_jam:020 Priya:copies:253 Jonah:pushes_smelly:101 Giles:passes_crusts:544|cake:plum:st-eg-pl-cr-ch-sa pie:cress:eg-pl-st-cr-ch-sa tart:strawberry:eg-st-pl-ch-cr-sa cake:egg:pl-eg-cr-st-sa-ch roly_poly:cress:pl-cr-st-sa-ch-eg tart:egg:st-eg-ch-cr-pl-sa
Please fold the blanket after you|Ted:copies:100 Nadia:reaches_past:044 Hazel:passes_crusts:432 Omar:wants_own:555 Maud:takes_jam:211 Chen:pushes_smelly:323|pie:plum:pl-cr-eg-ch-st-sa blancmange:egg:sa-st-cr-ch-pl-eg sponge:strawberry:sa-cr-st-eg-pl-ch pie:cheese:cr-sa-ch-pl-eg-st roly_poly:sardine:cr-sa-eg-st-pl-ch sponge:cheese:eg-sa-cr-st-ch-pl
One ought not to outstay lunch|Jonah:takes_jam:341 Greta:passes_triangles:052 Pearl:copies:414 Tom:wants_own:130 Angus:swaps_across:525 Edith:passes_crusts:203|cake:egg:ch-st-eg-cr-pl-sa pie:cheese:sa-st-pl-cr-ch-eg roly_poly:plum:sa-eg-pl-cr-st-ch sponge:egg:eg-ch-cr-st-pl-sa tart:cress:cr-eg-ch-sa-pl-st sponge:egg:ch-eg-cr-sa-pl-st
A polite guest casts no shadow|Arun:trades_bigger:343 Betty:passes_crusts:225 Chen:reaches_past:100 Hazel:takes_jam:452 Lila:passes_triangles:031 Yusuf:swaps_across:514|pie:plum:st-ch-eg-pl-sa-cr cake:cress:sa-eg-pl-cr-ch-st blancmange:strawberry:sa-ch-eg-st-pl-cr pie:cress:cr-eg-st-ch-pl-sa roly_poly:plum:pl-st-cr-sa-ch-eg sponge:egg:sa-ch-st-pl-eg-cr
The grass will soon spring back|Jonah:reaches_past:310 Otto:takes_jam:532 Imani:passes_crusts:453 Hana:passes_triangles:241 Arlo:trades_bigger:125 Maud:swaps_across:004|pie:plum:st-ch-eg-cr-sa-pl sponge:cress:st-sa-pl-cr-eg-ch blancmange:cheese:eg-st-pl-sa-ch-cr roly_poly:sardine:ch-cr-pl-eg-st-sa sponge:plum:cr-ch-sa-eg-st-pl roly_poly:cress:eg-ch-sa-cr-pl-st
Do not wave with sticky fingers|Frank:pushes_smelly:300 Hiro:trades_bigger:511 Tilly:trades_smaller:052 Vera:takes_jam:423 Beryl:copies:245 Cecil:passes_crusts:134|cake:plum:ch-cr-eg-st-sa-pl blancmange:egg:cr-pl-eg-sa-ch-st cake:cheese:eg-sa-ch-cr-pl-st blancmange:egg:pl-st-eg-cr-sa-ch tart:sardine:sa-st-cr-pl-eg-ch sponge:plum:eg-pl-st-cr-ch-sa
It is kinder not to call|Priya:reaches_past:451 Rafi:passes_triangles:113 Max:copies:330 Dora:trades_smaller:245 Faye:takes_jam:024 Otto:pushes_smelly:502|pie:plum:sa-eg-st-pl-ch-cr cake:strawberry:sa-st-cr-ch-pl-eg pie:sardine:pl-cr-ch-eg-st-sa sponge:strawberry:st-cr-pl-eg-ch-sa tart:egg:sa-ch-st-pl-eg-cr pie:strawberry:ch-st-pl-cr-sa-eg
Nice children blow away quite quietly|Yara:takes_jam:252 Mina:swaps_across:020 Jack:reaches_past:503 Vera:trades_smaller:415 Oscar:copies:334 Rex:wants_own:141|blancmange:strawberry:ch-eg-pl-sa-st-cr cake:plum:st-pl-cr-sa-ch-eg roly_poly:cheese:st-pl-eg-cr-ch-sa sponge:cress:cr-pl-sa-eg-st-ch tart:egg:eg-st-pl-sa-ch-cr sponge:cress:cr-ch-sa-eg-st-pl
There is more room than before|Arun:passes_crusts:502 Nadia:trades_bigger:420 Kofi:passes_triangles:144 Isaac:reaches_past:335 Maud:pushes_smelly:011 Cleo:takes_jam:253|blancmange:strawberry:eg-st-pl-ch-cr-sa pie:cheese:sa-eg-st-pl-cr-ch cake:sardine:st-eg-pl-ch-sa-cr sponge:strawberry:pl-ch-st-eg-cr-sa pie:cheese:pl-eg-sa-st-cr-ch sponge:egg:cr-eg-sa-ch-st-pl
Always thank the wasps for coming|Nadia:takes_jam:054 Amara:pushes_smelly:241 Felix:passes_crusts:330 Kiko:trades_smaller:403 Bruno:trades_bigger:522 Idris:reaches_past:115|blancmange:strawberry:pl-sa-cr-eg-st-ch roly_poly:cress:eg-pl-ch-cr-sa-st pie:egg:eg-pl-st-sa-ch-cr tart:cress:cr-eg-st-sa-ch-pl blancmange:egg:sa-st-cr-eg-pl-ch tart:sardine:pl-st-sa-ch-cr-eg
We shall not need the bus|Hilda:swaps_across:453 Wes:copies:520 Enid:passes_triangles:235 Rafi:trades_bigger:104 Arun:trades_smaller:342 Sadie:takes_jam:011|blancmange:egg:pl-eg-sa-cr-ch-st cake:strawberry:st-ch-eg-pl-sa-cr blancmange:cress:st-sa-ch-pl-eg-cr tart:plum:cr-sa-eg-pl-st-ch sponge:cheese:st-pl-eg-ch-sa-cr tart:egg:cr-pl-eg-ch-sa-st
Never point at an empty place|Dilys:reaches_past:443 Ida:copies:030 Felix:trades_bigger:102 Bess:pushes_smelly:221 Abel:takes_jam:315 Oscar:passes_crusts:554|pie:cress:pl-cr-eg-st-ch-sa blancmange:plum:ch-st-cr-sa-pl-eg cake:cheese:cr-eg-pl-st-sa-ch pie:sardine:pl-st-sa-ch-eg-cr roly_poly:egg:cr-eg-st-ch-pl-sa tart:sardine:eg-cr-sa-pl-st-ch
The basket is lighter going home|Milo:copies:103 Lucy:takes_jam:044 Giles:trades_smaller:551 Felix:reaches_past:335 Joan:pushes_smelly:412 Opal:swaps_across:220|pie:cheese:cr-st-eg-sa-pl-ch cake:sardine:eg-cr-pl-st-ch-sa blancmange:cress:pl-sa-st-eg-ch-cr tart:cheese:cr-ch-pl-eg-st-sa sponge:sardine:eg-sa-pl-cr-ch-st tart:cheese:eg-ch-sa-cr-st-pl
Do stay until you have gone|Alec:reaches_past:155 Max:takes_jam:302 Daisy:pushes_smelly:244 Freda:feeds_absent:420 Ernie:passes_triangles:513 Suki:swaps_across:031|cake:plum:st-ch-eg-cr-pl-sa pie:cress:sa-st-eg-pl-cr-ch blancmange:strawberry:sa-eg-ch-pl-st-cr pie:cress:ch-st-eg-sa-cr-pl roly_poly:sardine:sa-eg-st-pl-cr-ch tart:strawberry:ch-sa-pl-eg-st-cr
Fresh air agrees with absent friends|Lena:pushes_smelly:211 Asha:passes_triangles:042 Hari:swaps_across:503 Omar:passes_crusts:150 Jean:takes_jam:435 Ernie:trades_smaller:324|cake:egg:st-sa-eg-ch-cr-pl pie:cheese:eg-st-cr-ch-sa-pl blancmange:egg:cr-st-eg-sa-pl-ch cake:sardine:sa-ch-cr-pl-eg-st sponge:plum:cr-st-ch-sa-pl-eg roly_poly:egg:pl-eg-cr-ch-st-sa
Leave the gate as you vanish|Frank:pushes_smelly:531 Sami:reaches_past:105 Lena:takes_jam:412 Arlo:passes_triangles:324 Opal:copies:043 Bess:trades_smaller:250|pie:cheese:pl-eg-st-cr-ch-sa tart:strawberry:st-sa-pl-cr-eg-ch blancmange:egg:eg-sa-pl-ch-cr-st sponge:strawberry:cr-eg-pl-st-ch-sa tart:cheese:sa-ch-st-pl-cr-eg sponge:cress:eg-pl-sa-cr-ch-st
Nobody likes a child who lingers|Luca:passes_crusts:354 Kofi:swaps_across:115 Jack:copies:541 Bina:trades_smaller:032 Avis:takes_jam:220 Imani:feeds_absent:403|blancmange:strawberry:st-eg-cr-ch-sa-pl pie:cress:ch-eg-sa-pl-st-cr blancmange:plum:eg-cr-sa-st-pl-ch tart:egg:pl-eg-st-ch-cr-sa sponge:cheese:cr-eg-st-sa-ch-pl roly_poly:egg:sa-cr-pl-ch-eg-st
Such a lovely day for leaving|Amos:reaches_past:333 Freda:passes_crusts:242 Jean:swaps_across:425 Hugh:takes_jam:514 Etta:copies:001 Neil:pushes_smelly:150|blancmange:cress:eg-ch-pl-st-cr-sa cake:egg:sa-ch-pl-cr-st-eg pie:plum:pl-sa-st-ch-eg-cr sponge:sardine:pl-ch-st-eg-sa-cr roly_poly:cress:eg-sa-ch-cr-st-pl sponge:cheese:st-eg-pl-ch-sa-cr
Wipe your feet before fading away|Giles:passes_triangles:354 Alec:swaps_across:520 Lucy:takes_jam:011 Maud:trades_bigger:242 Imani:reaches_past:433 Cyril:trades_smaller:105|cake:plum:st-sa-ch-pl-eg-cr pie:strawberry:st-eg-sa-ch-pl-cr blancmange:sardine:ch-sa-st-cr-eg-pl tart:cheese:eg-sa-cr-st-pl-ch roly_poly:egg:sa-cr-eg-pl-st-ch tart:sardine:eg-st-sa-ch-pl-cr
It is vulgar to be missed|Colin:trades_bigger:352 Jude:passes_crusts:504 Faye:trades_smaller:223 Pearl:pushes_smelly:035 Bess:passes_triangles:411 Hari:takes_jam:140|pie:plum:ch-st-eg-pl-sa-cr roly_poly:cress:sa-eg-ch-pl-cr-st tart:strawberry:pl-ch-sa-eg-st-cr sponge:cress:eg-pl-sa-ch-cr-st roly_poly:egg:sa-pl-cr-st-eg-ch cake:cheese:sa-cr-pl-st-eg-ch
Save your crusts for the crows|Percy:pushes_smelly:542 Jack:copies:123 Elsie:takes_jam:050 Mabel:trades_bigger:405 Cleo:trades_smaller:211 Amos:passes_triangles:334|blancmange:cress:eg-sa-cr-st-ch-pl pie:sardine:st-cr-sa-pl-eg-ch sponge:cheese:sa-pl-st-ch-cr-eg cake:cress:ch-sa-st-pl-cr-eg pie:strawberry:sa-ch-pl-cr-eg-st tart:egg:sa-pl-st-cr-ch-eg
Mother will not wait up tonight|Hugh:passes_crusts:333 Effie:pushes_smelly:214 Nora:takes_jam:042 Arlo:copies:551 Bess:passes_triangles:400 Silas:trades_smaller:125|cake:cress:ch-pl-eg-cr-st-sa tart:plum:eg-pl-st-ch-cr-sa pie:strawberry:sa-pl-cr-ch-eg-st sponge:cress:pl-sa-cr-ch-eg-st roly_poly:egg:cr-pl-eg-st-sa-ch tart:cress:sa-st-pl-ch-cr-eg
Sit nicely while you still can|Ines:passes_crusts:022 Zeke:trades_smaller:133 Cleo:pushes_smelly:414 Boris:trades_bigger:305 Lucy:passes_triangles:240 Percy:takes_jam:551|blancmange:plum:pl-st-cr-ch-eg-sa pie:egg:cr-ch-eg-pl-sa-st blancmange:sardine:pl-ch-sa-st-eg-cr pie:egg:ch-pl-st-cr-eg-sa roly_poly:plum:sa-st-eg-pl-ch-cr sponge:cheese:cr-st-sa-eg-pl-ch
The meadow thanks you for coming|Rafi:takes_jam:350 Oscar:trades_bigger:525 Beryl:wants_own:043 Carys:passes_crusts:412 Tilly:copies:234 Max:passes_triangles:101|blancmange:sardine:cr-ch-st-pl-sa-eg tart:cress:cr-eg-ch-pl-st-sa blancmange:strawberry:eg-sa-cr-pl-ch-st roly_poly:cress:st-eg-ch-sa-pl-cr tart:sardine:sa-pl-cr-ch-st-eg roly_poly:cress:eg-sa-pl-ch-st-cr
Loose threads belong in the basket|Nell:swaps_across:024 Kofi:reaches_past:530 Lila:takes_jam:242 Yusuf:feeds_absent:311 Polly:trades_bigger:453 Denis:pushes_smelly:105|cake:strawberry:sa-pl-ch-cr-eg-st blancmange:egg:sa-cr-eg-ch-st-pl cake:strawberry:st-ch-eg-cr-sa-pl pie:egg:ch-st-eg-sa-pl-cr roly_poly:strawberry:cr-ch-st-sa-pl-eg tart:sardine:st-pl-ch-eg-cr-sa
Say goodbye with your mouth closed|Ted:copies:545 Jean:swaps_across:250 Aisha:takes_jam:414 Eric:wants_own:131 Gita:pushes_smelly:003 Rex:passes_triangles:322|cake:cress:st-cr-ch-sa-pl-eg roly_poly:cheese:st-ch-sa-eg-pl-cr tart:sardine:sa-cr-ch-pl-st-eg blancmange:cress:sa-st-cr-eg-ch-pl roly_poly:strawberry:cr-ch-sa-pl-eg-st tart:sardine:eg-ch-sa-pl-st-cr
A little absence never hurt anyone|Nadia:takes_jam:431 Chen:feeds_absent:144 Toby:passes_triangles:503 Wes:pushes_smelly:350 Greta:reaches_past:012 Kiko:copies:225|pie:plum:sa-eg-pl-cr-st-ch tart:cress:st-eg-cr-pl-ch-sa cake:strawberry:ch-pl-sa-cr-st-eg roly_poly:plum:cr-sa-st-pl-ch-eg blancmange:cress:pl-sa-cr-eg-ch-st roly_poly:strawberry:st-ch-pl-sa-cr-eg
Kindly take your shadow with you|Ivy:takes_jam:253 Rita:pushes_smelly:042 Leo:passes_triangles:514 Boris:trades_smaller:131 Emil:copies:305 Kiko:passes_crusts:420|cake:cheese:pl-eg-cr-ch-sa-st pie:sardine:eg-cr-ch-sa-st-pl cake:cress:st-ch-sa-cr-pl-eg pie:strawberry:st-ch-eg-sa-pl-cr sponge:egg:sa-cr-eg-st-ch-pl tart:cress:pl-st-cr-sa-eg-ch
The quiet ones are asked again|Betty:trades_bigger:212 Davy:reaches_past:525 Hazel:takes_jam:454 Alice:passes_crusts:041 Kofi:trades_smaller:300 Cecil:swaps_across:133|blancmange:egg:eg-cr-pl-ch-sa-st pie:cheese:st-ch-cr-eg-pl-sa roly_poly:egg:cr-st-ch-pl-sa-eg sponge:cress:cr-ch-st-pl-eg-sa tart:cheese:sa-pl-ch-st-eg-cr roly_poly:egg:st-ch-eg-cr-sa-pl
Please do not feed the silence|Dora:copies:203 Angus:takes_jam:331 Edith:passes_triangles:410 Joan:pushes_smelly:044 Felix:wants_own:155 Chen:reaches_past:522|cake:sardine:st-sa-pl-cr-eg-ch blancmange:egg:eg-sa-ch-st-cr-pl cake:strawberry:pl-sa-st-ch-cr-eg blancmange:egg:cr-sa-eg-pl-ch-st sponge:sardine:st-sa-cr-ch-pl-eg tart:cress:ch-cr-eg-st-pl-sa
Good manners outlast those having them|Sami:passes_triangles:315 Beryl:feeds_absent:251 Milo:takes_jam:102 Davy:copies:524 Carys:pushes_smelly:430 Rita:reaches_past:043|blancmange:plum:pl-ch-sa-eg-cr-st cake:cheese:sa-eg-ch-pl-st-cr pie:egg:sa-ch-st-pl-eg-cr sponge:strawberry:st-eg-pl-sa-cr-ch pie:egg:eg-ch-cr-st-sa-pl roly_poly:strawberry:st-ch-cr-sa-pl-eg
Let the daisies have a turn|Nell:pushes_smelly:013 Eddie:passes_triangles:321 Jonah:trades_bigger:130 Kiko:trades_smaller:444 Davy:copies:555 Faye:takes_jam:202|pie:sardine:cr-eg-sa-ch-st-pl cake:strawberry:eg-sa-pl-ch-st-cr pie:egg:sa-ch-pl-eg-st-cr roly_poly:strawberry:sa-ch-st-pl-eg-cr pie:egg:cr-eg-st-ch-sa-pl sponge:cress:pl-cr-eg-sa-ch-st
We hope you enjoyed being here|Jack:trades_bigger:315 Toby:copies:150 Sami:pushes_smelly:524 Effie:trades_smaller:401 Polly:takes_jam:232 Hana:reaches_past:043|pie:strawberry:eg-st-sa-cr-ch-pl cake:egg:ch-cr-eg-sa-pl-st blancmange:sardine:st-ch-sa-eg-cr-pl roly_poly:egg:pl-eg-cr-ch-st-sa tart:sardine:sa-pl-eg-cr-st-ch roly_poly:cress:pl-eg-st-sa-cr-ch
Last one gone shakes the rug|Arun:takes_jam:140 Davy:reaches_past:504 Maud:swaps_across:431 Pearl:passes_crusts:023 Hugh:passes_triangles:312 Betty:copies:255|cake:strawberry:st-sa-cr-ch-pl-eg blancmange:plum:sa-cr-ch-eg-st-pl pie:egg:pl-eg-cr-sa-ch-st sponge:cheese:cr-pl-st-sa-eg-ch roly_poly:sardine:sa-ch-cr-st-pl-eg sponge:egg:sa-cr-ch-pl-eg-st
Do not keep the evening waiting|Daisy:passes_triangles:433 Rufus:trades_bigger:302 Lewis:trades_smaller:154 Ivy:swaps_across:245 Avis:reaches_past:021 Noel:takes_jam:510|cake:cheese:sa-st-ch-cr-eg-pl tart:strawberry:st-eg-pl-ch-sa-cr pie:sardine:cr-sa-st-eg-pl-ch blancmange:egg:pl-st-ch-cr-sa-eg tart:sardine:ch-st-eg-cr-pl-sa sponge:egg:eg-st-ch-pl-cr-sa
Small helpings make for short goodbyes|Eddie:passes_triangles:504 Boris:reaches_past:120 Abel:trades_bigger:312 Thea:takes_jam:251 Greta:passes_crusts:433 Mabel:swaps_across:045|cake:plum:ch-cr-eg-st-sa-pl pie:strawberry:sa-eg-ch-st-cr-pl cake:cress:cr-eg-pl-st-sa-ch pie:cheese:pl-sa-ch-cr-st-eg sponge:cress:eg-ch-sa-pl-st-cr tart:sardine:pl-eg-sa-st-cr-ch
Remember to return your own spoon|Aisha:copies:435 Bess:takes_jam:053 Hari:reaches_past:310 Miles:passes_triangles:124 Kofi:passes_crusts:542 Sadie:pushes_smelly:201|cake:strawberry:st-pl-cr-sa-eg-ch pie:cress:ch-sa-pl-cr-eg-st blancmange:sardine:st-pl-eg-ch-cr-sa roly_poly:strawberry:st-eg-ch-pl-sa-cr pie:sardine:st-ch-eg-cr-sa-pl sponge:cheese:eg-ch-pl-sa-st-cr
How well you all have kept|Idris:wants_own:513 Ralph:trades_smaller:102 Hilda:passes_triangles:430 Lila:reaches_past:041 Bess:takes_jam:224 Yusuf:pushes_smelly:355|pie:plum:ch-pl-eg-st-sa-cr blancmange:egg:cr-st-eg-ch-pl-sa roly_poly:cress:sa-eg-cr-pl-st-ch tart:sardine:cr-pl-ch-eg-st-sa sponge:cheese:pl-st-cr-sa-ch-eg tart:sardine:st-eg-ch-pl-sa-cr
No need to write and explain|Isaac:takes_jam:505 Anya:copies:450 Percy:swaps_across:113 Faye:pushes_smelly:224 Cecil:trades_bigger:331 Rita:wants_own:042|pie:egg:eg-st-ch-cr-sa-pl cake:sardine:st-pl-sa-eg-cr-ch roly_poly:cress:cr-eg-pl-ch-sa-st tart:sardine:pl-st-eg-sa-cr-ch roly_poly:egg:eg-sa-st-cr-ch-pl sponge:sardine:sa-cr-st-ch-pl-eg
Kindly leave only a flattened patch|Ravi:copies:132 Maud:feeds_absent:450 Effie:pushes_smelly:044 Lena:takes_jam:213 Omar:passes_triangles:501 Ted:reaches_past:325|blancmange:strawberry:eg-cr-st-ch-sa-pl pie:plum:cr-st-pl-sa-eg-ch cake:sardine:ch-pl-st-sa-eg-cr tart:strawberry:ch-eg-cr-pl-st-sa roly_poly:cheese:ch-pl-sa-eg-st-cr sponge:sardine:eg-sa-pl-cr-ch-st
Good children never trouble the ants|Betty:takes_jam:000 Emil:passes_crusts:121 Tom:trades_smaller:553 Faye:pushes_smelly:215 Cyril:swaps_across:334 Lena:copies:442|blancmange:egg:sa-cr-pl-ch-eg-st cake:cheese:ch-cr-eg-pl-sa-st pie:egg:st-pl-sa-ch-eg-cr blancmange:sardine:ch-st-eg-sa-cr-pl sponge:cress:pl-ch-cr-st-eg-sa tart:strawberry:eg-cr-st-pl-ch-sa
Please fold the blanket after you|Carys:reaches_past:454 Zeke:trades_bigger:140 Rex:swaps_across:333 Jude:trades_smaller:512 Vera:pushes_smelly:221 Ivy:takes_jam:005|blancmange:plum:cr-sa-eg-st-ch-pl pie:strawberry:sa-eg-st-ch-pl-cr blancmange:sardine:eg-sa-st-ch-cr-pl sponge:cheese:pl-cr-eg-st-sa-ch roly_poly:cress:eg-st-pl-ch-sa-cr sponge:cheese:st-eg-pl-sa-cr-ch
One ought not to outstay lunch|Colin:takes_jam:144 Milo:reaches_past:503 Beryl:feeds_absent:250 Greta:pushes_smelly:031 Daisy:passes_triangles:422 Amos:copies:315|blancmange:plum:ch-st-cr-sa-pl-eg pie:strawberry:pl-sa-cr-eg-st-ch roly_poly:cheese:pl-st-cr-eg-sa-ch sponge:sardine:ch-eg-pl-sa-st-cr tart:egg:ch-sa-cr-eg-pl-st sponge:cress:sa-st-pl-eg-cr-ch
A polite guest casts no shadow|Esme:swaps_across:450 Suki:trades_smaller:222 Felix:passes_triangles:515 Gita:takes_jam:004 Alec:copies:141 Toby:pushes_smelly:333|cake:sardine:st-sa-cr-ch-pl-eg blancmange:strawberry:cr-pl-st-ch-sa-eg tart:cress:cr-sa-pl-st-ch-eg roly_poly:egg:pl-eg-sa-st-cr-ch tart:cress:sa-ch-eg-cr-st-pl roly_poly:strawberry:ch-pl-st-cr-sa-eg
The grass will soon spring back|Felix:passes_crusts:311 Hiro:takes_jam:150 Edith:passes_triangles:042 Suki:pushes_smelly:235 Iris:reaches_past:424 Oscar:feeds_absent:503|pie:plum:ch-eg-pl-sa-st-cr blancmange:strawberry:ch-cr-st-eg-pl-sa pie:sardine:st-eg-pl-sa-ch-cr sponge:cress:sa-st-pl-eg-cr-ch roly_poly:egg:sa-st-eg-ch-cr-pl sponge:cheese:ch-pl-sa-st-eg-cr
Do not wave with sticky fingers|Zeke:passes_crusts:345 Ernie:passes_triangles:101 Tilly:takes_jam:220 Pearl:swaps_across:434 Iris:trades_smaller:012 Abel:reaches_past:553|cake:sardine:eg-st-sa-ch-pl-cr pie:strawberry:pl-st-cr-ch-sa-eg cake:egg:ch-pl-eg-st-sa-cr pie:sardine:ch-st-eg-pl-sa-cr roly_poly:cress:eg-ch-st-cr-pl-sa sponge:cheese:cr-st-pl-sa-ch-eg
It is kinder not to call|Jude:takes_jam:120 Agnes:trades_smaller:413 Lucy:reaches_past:035 Ida:trades_bigger:252 Eli:passes_triangles:304 Percy:swaps_across:541|pie:plum:st-cr-pl-eg-sa-ch blancmange:egg:sa-st-cr-ch-pl-eg tart:cheese:eg-st-cr-ch-sa-pl blancmange:egg:st-cr-pl-sa-ch-eg pie:strawberry:ch-pl-eg-cr-st-sa sponge:cheese:cr-ch-st-pl-eg-sa
Nice children blow away quite quietly|Anya:swaps_across:203 Isaac:reaches_past:532 Giles:trades_bigger:125 Kiko:takes_jam:041 Leo:trades_smaller:350 Cleo:passes_crusts:414|cake:plum:eg-sa-st-pl-ch-cr blancmange:strawberry:st-ch-pl-eg-cr-sa pie:plum:pl-cr-st-sa-ch-eg cake:sardine:cr-pl-ch-eg-sa-st sponge:strawberry:ch-sa-st-pl-eg-cr roly_poly:plum:sa-ch-pl-st-cr-eg
There is more room than before|Arlo:passes_crusts:544 Luca:takes_jam:320 Nora:pushes_smelly:405 Ernie:trades_bigger:131 Hilda:passes_triangles:213 Polly:swaps_across:052|blancmange:egg:sa-pl-st-ch-cr-eg cake:cheese:st-ch-eg-sa-cr-pl blancmange:strawberry:pl-eg-ch-cr-sa-st tart:sardine:eg-pl-ch-sa-st-cr sponge:egg:pl-cr-eg-st-ch-sa tart:plum:ch-pl-st-cr-eg-sa
Always thank the wasps for coming|Ralph:reaches_past:534 Lena:takes_jam:023 Hana:copies:210 Frank:pushes_smelly:355 Tilly:passes_crusts:401 Percy:trades_smaller:142|pie:strawberry:st-sa-cr-eg-pl-ch blancmange:cheese:eg-pl-ch-sa-st-cr pie:egg:ch-sa-cr-eg-pl-st roly_poly:plum:ch-st-sa-cr-pl-eg sponge:sardine:ch-cr-pl-st-eg-sa tart:cress:ch-cr-st-pl-eg-sa
We shall not need the bus|Aisha:reaches_past:453 Yara:pushes_smelly:021 Max:takes_jam:104 Ted:swaps_across:345 Gita:passes_triangles:232 Cyril:copies:510|blancmange:plum:eg-ch-cr-sa-st-pl pie:sardine:st-sa-ch-pl-cr-eg cake:cress:sa-ch-eg-pl-st-cr pie:egg:sa-pl-st-cr-ch-eg tart:cress:pl-sa-st-eg-ch-cr roly_poly:plum:cr-st-ch-pl-sa-eg
Never point at an empty place|Daisy:passes_triangles:411 Effie:trades_smaller:054 Ravi:feeds_absent:122 Silas:copies:340 Hugh:takes_jam:505 Mabel:reaches_past:233|pie:plum:pl-eg-cr-ch-sa-st cake:cress:cr-ch-st-pl-eg-sa pie:plum:cr-ch-st-sa-eg-pl cake:strawberry:cr-st-sa-pl-eg-ch sponge:plum:ch-st-pl-eg-sa-cr roly_poly:egg:sa-cr-eg-ch-st-pl
The basket is lighter going home|Omar:feeds_absent:155 Yara:takes_jam:034 Rex:pushes_smelly:541 Angus:reaches_past:320 Hana:swaps_across:212 Lila:passes_triangles:403|blancmange:strawberry:sa-eg-st-pl-ch-cr pie:cress:eg-pl-sa-st-ch-cr blancmange:strawberry:sa-pl-ch-eg-cr-st pie:cress:ch-sa-st-eg-pl-cr roly_poly:strawberry:ch-eg-pl-st-sa-cr sponge:cress:eg-ch-sa-pl-st-cr
Do stay until you have gone|Lila:pushes_smelly:423 Alec:takes_jam:304 Edith:reaches_past:251 Daisy:passes_crusts:030 Chen:trades_bigger:542 Percy:trades_smaller:115|cake:cress:st-eg-sa-pl-cr-ch pie:plum:cr-pl-st-ch-sa-eg sponge:egg:eg-st-pl-sa-cr-ch pie:sardine:eg-ch-pl-cr-st-sa sponge:egg:st-eg-cr-pl-ch-sa roly_poly:cress:eg-cr-st-ch-sa-pl
Fresh air agrees with absent friends|Lila:passes_crusts:405 Rafi:trades_bigger:342 Eli:reaches_past:153 Daisy:pushes_smelly:230 Arun:takes_jam:511 Beryl:trades_smaller:024|blancmange:plum:st-ch-cr-pl-eg-sa sponge:cress:eg-st-cr-sa-ch-pl cake:egg:cr-pl-sa-eg-ch-st tart:cress:eg-st-cr-ch-sa-pl roly_poly:sardine:ch-sa-st-pl-cr-eg sponge:egg:sa-cr-ch-pl-st-eg
Leave the gate as you vanish|Mabel:reaches_past:041 Silas:copies:534 Frank:trades_smaller:155 Ernie:takes_jam:303 Delia:trades_bigger:410 Carys:pushes_smelly:222|cake:plum:ch-eg-pl-st-sa-cr blancmange:sardine:eg-st-pl-cr-ch-sa cake:egg:st-eg-cr-ch-pl-sa tart:strawberry:pl-eg-st-ch-sa-cr sponge:plum:ch-cr-sa-pl-eg-st roly_poly:cheese:cr-pl-st-ch-eg-sa
Nobody likes a child who lingers|Lila:swaps_across:424 Noel:trades_bigger:535 Giles:pushes_smelly:102 Boris:takes_jam:351 Aisha:reaches_past:010 Daisy:passes_triangles:243|blancmange:cheese:sa-st-cr-ch-eg-pl cake:cress:eg-ch-pl-cr-sa-st tart:strawberry:cr-pl-eg-ch-st-sa pie:sardine:pl-sa-ch-eg-st-cr tart:cress:pl-ch-eg-sa-st-cr sponge:plum:eg-sa-ch-pl-cr-st
Such a lovely day for leaving|Edith:passes_crusts:251 Hugh:takes_jam:314 Cecil:pushes_smelly:102 Arlo:swaps_across:545 Faye:passes_triangles:433 Ines:copies:020|pie:cress:st-pl-sa-cr-eg-ch blancmange:egg:cr-sa-ch-eg-st-pl cake:cress:sa-ch-pl-cr-st-eg tart:cheese:pl-ch-eg-cr-sa-st sponge:cress:st-cr-eg-ch-pl-sa roly_poly:plum:pl-ch-sa-eg-st-cr
Wipe your feet before fading away|Silas:pushes_smelly:321 Imani:copies:230 Aisha:passes_crusts:452 Nadia:trades_bigger:004 Felix:reaches_past:545 Wes:takes_jam:113|pie:strawberry:pl-st-sa-eg-ch-cr blancmange:egg:cr-sa-pl-ch-st-eg roly_poly:strawberry:pl-eg-st-cr-sa-ch sponge:egg:sa-pl-st-cr-eg-ch roly_poly:strawberry:eg-pl-ch-cr-sa-st sponge:sardine:ch-eg-sa-st-cr-pl
It is vulgar to be missed|Wes:passes_crusts:351 Nell:passes_triangles:232 Eli:copies:514 Yara:pushes_smelly:045 Jude:takes_jam:120 Bina:swaps_across:403|cake:cress:ch-eg-st-pl-sa-cr blancmange:egg:cr-ch-st-pl-eg-sa cake:sardine:cr-eg-ch-st-sa-pl roly_poly:cress:eg-ch-st-sa-cr-pl sponge:egg:st-cr-sa-ch-eg-pl tart:sardine:cr-st-eg-ch-sa-pl
Save your crusts for the crows|Thea:reaches_past:012 Idris:takes_jam:343 Jack:copies:505 Kiko:passes_triangles:430 Rita:pushes_smelly:224 Alec:feeds_absent:151|sponge:strawberry:eg-pl-sa-ch-st-cr blancmange:plum:st-ch-cr-pl-eg-sa pie:cress:cr-pl-sa-st-ch-eg roly_poly:sardine:st-cr-pl-eg-ch-sa sponge:cheese:cr-ch-st-sa-eg-pl cake:egg:cr-eg-sa-ch-pl-st
Mother will not wait up tonight|Tilly:copies:002 Effie:takes_jam:440 Arlo:trades_smaller:533 Rafi:passes_triangles:315 Sami:passes_crusts:124 Betty:swaps_across:251|pie:cress:ch-st-pl-eg-sa-cr sponge:strawberry:st-eg-pl-cr-sa-ch pie:cheese:cr-eg-ch-st-pl-sa sponge:cress:cr-sa-ch-eg-st-pl tart:plum:eg-sa-pl-cr-ch-st roly_poly:strawberry:ch-eg-st-pl-sa-cr
Sit nicely while you still can|Hazel:passes_triangles:221 Mina:copies:002 Thea:reaches_past:433 Otto:takes_jam:145 Arlo:passes_crusts:354 Silas:swaps_across:510|pie:plum:pl-ch-st-cr-sa-eg cake:strawberry:pl-ch-cr-st-sa-eg blancmange:egg:cr-ch-eg-sa-pl-st cake:cress:pl-ch-st-eg-sa-cr sponge:plum:ch-eg-sa-st-pl-cr roly_poly:sardine:st-ch-cr-pl-sa-eg
The meadow thanks you for coming|Anya:passes_crusts:035 Noel:wants_own:151 Priya:takes_jam:200 Gita:trades_smaller:412 Tom:reaches_past:323 Felix:swaps_across:544|blancmange:cress:ch-st-eg-sa-pl-cr pie:egg:sa-ch-st-cr-eg-pl roly_poly:cress:st-sa-eg-ch-pl-cr tart:cheese:sa-cr-ch-pl-eg-st sponge:cress:st-sa-cr-ch-eg-pl roly_poly:egg:ch-st-eg-cr-sa-pl
Loose threads belong in the basket|Aisha:passes_crusts:453 Ida:trades_smaller:000 Toby:passes_triangles:132 Jonah:feeds_absent:544 Etta:pushes_smelly:225 Giles:takes_jam:311|pie:cress:pl-eg-sa-ch-st-cr blancmange:egg:st-ch-sa-cr-eg-pl sponge:plum:st-cr-ch-sa-pl-eg pie:cress:pl-eg-cr-st-sa-ch tart:egg:pl-sa-ch-st-cr-eg pie:cheese:cr-ch-eg-sa-pl-st
Say goodbye with your mouth closed|Mabel:pushes_smelly:200 Rufus:copies:541 Lena:passes_crusts:032 Ted:reaches_past:354 Priya:takes_jam:413 Jude:passes_triangles:125|pie:strawberry:cr-st-eg-ch-sa-pl blancmange:cress:eg-st-sa-pl-cr-ch pie:sardine:sa-eg-ch-pl-st-cr blancmange:strawberry:eg-cr-ch-pl-sa-st sponge:sardine:sa-eg-pl-cr-st-ch tart:egg:st-sa-pl-cr-ch-eg
A little absence never hurt anyone|Frank:feeds_absent:143 Amara:takes_jam:435 Gita:copies:020 Miles:pushes_smelly:511 Eli:reaches_past:352 Nadia:passes_triangles:204|blancmange:strawberry:cr-eg-sa-st-pl-ch roly_poly:sardine:ch-pl-st-eg-sa-cr cake:strawberry:sa-ch-pl-cr-eg-st tart:cheese:sa-pl-st-eg-ch-cr roly_poly:egg:eg-st-pl-ch-cr-sa sponge:cress:ch-st-eg-pl-sa-cr
Kindly take your shadow with you|Dilys:takes_jam:035 Ravi:pushes_smelly:102 Bess:trades_smaller:253 Hal:trades_bigger:324 Zeke:passes_triangles:540 Amara:passes_crusts:411|blancmange:plum:cr-eg-sa-ch-pl-st cake:egg:pl-st-sa-ch-eg-cr pie:cress:eg-sa-st-pl-cr-ch roly_poly:egg:cr-eg-sa-ch-pl-st tart:plum:eg-ch-pl-st-cr-sa sponge:sardine:sa-pl-ch-st-eg-cr
The quiet ones are asked again|Milo:takes_jam:130 Dora:trades_bigger:205 Esme:trades_smaller:414 Noel:pushes_smelly:553 Cecil:passes_triangles:342 Lucy:reaches_past:021|pie:plum:pl-st-sa-ch-cr-eg sponge:sardine:pl-st-ch-sa-eg-cr cake:strawberry:pl-ch-eg-cr-st-sa tart:sardine:st-pl-eg-sa-cr-ch roly_poly:cress:st-ch-cr-eg-pl-sa tart:egg:cr-st-sa-ch-eg-pl
Please do not feed the silence|Polly:swaps_across:450 Rex:wants_own:134 Amara:passes_triangles:241 Daisy:trades_smaller:013 Otto:takes_jam:322 Hiro:pushes_smelly:505|blancmange:sardine:st-pl-eg-cr-sa-ch sponge:cheese:sa-pl-eg-ch-cr-st blancmange:egg:pl-sa-st-cr-eg-ch cake:cress:ch-pl-cr-st-sa-eg roly_poly:cheese:st-pl-cr-eg-ch-sa sponge:cress:eg-st-sa-pl-cr-ch
Good manners outlast those having them|Rex:swaps_across:553 Eddie:passes_crusts:134 Nell:pushes_smelly:242 Beryl:trades_smaller:415 Otto:reaches_past:300 Hilda:takes_jam:021|blancmange:cress:cr-pl-st-ch-eg-sa cake:plum:sa-eg-pl-st-ch-cr blancmange:sardine:pl-cr-ch-eg-st-sa roly_poly:cheese:pl-cr-st-eg-sa-ch tart:sardine:st-ch-pl-sa-eg-cr sponge:plum:ch-eg-sa-st-cr-pl
Let the daisies have a turn|Jack:wants_own:510 Elsie:passes_triangles:034 Rita:takes_jam:221 Oscar:swaps_across:153 Tom:passes_crusts:302 Freda:copies:445|cake:egg:cr-sa-eg-pl-ch-st blancmange:strawberry:cr-ch-eg-sa-pl-st roly_poly:egg:cr-ch-sa-eg-pl-st tart:cheese:sa-st-ch-pl-eg-cr sponge:egg:st-cr-eg-pl-ch-sa tart:cress:sa-cr-pl-ch-st-eg
We hope you enjoyed being here|Suki:takes_jam:220 Alec:passes_triangles:115 Effie:reaches_past:054 Jack:trades_bigger:501 Milo:pushes_smelly:332 Kiko:copies:443|blancmange:cheese:cr-st-eg-ch-sa-pl roly_poly:sardine:st-ch-pl-cr-sa-eg cake:egg:st-ch-eg-cr-sa-pl pie:strawberry:pl-st-sa-cr-ch-eg roly_poly:egg:eg-ch-st-pl-sa-cr sponge:sardine:cr-eg-pl-ch-sa-st
Last one gone shakes the rug|Nell:pushes_smelly:014 Amos:takes_jam:351 Felix:trades_bigger:523 Otto:copies:145 Imani:feeds_absent:202 Mina:passes_triangles:430|blancmange:plum:sa-cr-st-eg-ch-pl cake:cheese:pl-eg-cr-ch-sa-st tart:strawberry:cr-pl-eg-st-sa-ch sponge:cheese:eg-ch-cr-sa-st-pl cake:egg:pl-eg-st-cr-sa-ch tart:cress:pl-cr-st-eg-sa-ch
Do not keep the evening waiting|Mabel:pushes_smelly:400 Yusuf:trades_smaller:532 Rita:feeds_absent:223 Cecil:takes_jam:151 Suki:passes_triangles:014 Giles:copies:345|pie:plum:pl-eg-ch-cr-sa-st cake:strawberry:sa-ch-eg-st-pl-cr blancmange:sardine:sa-st-eg-cr-ch-pl roly_poly:plum:ch-pl-st-sa-eg-cr sponge:sardine:ch-st-sa-cr-eg-pl roly_poly:egg:eg-cr-st-pl-ch-sa
Small helpings make for short goodbyes|Bess:swaps_across:020 Isaac:pushes_smelly:515 Vera:trades_smaller:231 Hal:takes_jam:154 Silas:reaches_past:302 Jean:passes_crusts:443|cake:cress:ch-pl-cr-st-sa-eg blancmange:strawberry:st-cr-ch-pl-sa-eg tart:sardine:st-cr-sa-ch-pl-eg cake:cheese:st-cr-pl-sa-eg-ch sponge:egg:st-cr-pl-eg-ch-sa roly_poly:cheese:cr-st-sa-ch-eg-pl
Remember to return your own spoon|Edith:takes_jam:424 Davy:passes_triangles:550 Frank:reaches_past:341 Thea:pushes_smelly:213 Oscar:trades_bigger:105 Hana:trades_smaller:032|pie:plum:st-pl-eg-ch-cr-sa blancmange:sardine:st-ch-pl-cr-sa-eg pie:cress:eg-sa-pl-ch-st-cr tart:egg:ch-eg-st-pl-sa-cr roly_poly:sardine:ch-cr-st-sa-pl-eg tart:cress:cr-ch-pl-sa-eg-st
How well you all have kept|Lucy:copies:043 Jack:swaps_across:524 Denis:passes_triangles:100 Mabel:passes_crusts:251 Ted:trades_bigger:332 Nora:takes_jam:415|cake:plum:sa-pl-eg-ch-st-cr blancmange:sardine:sa-cr-eg-st-ch-pl cake:cheese:pl-ch-st-cr-sa-eg pie:sardine:eg-sa-st-cr-pl-ch tart:plum:eg-cr-st-sa-ch-pl sponge:strawberry:eg-cr-pl-ch-sa-st
No need to write and explain|Tariq:pushes_smelly:304 Otto:takes_jam:125 Freda:passes_crusts:012 Sadie:swaps_across:250 Alice:reaches_past:443 Cyril:trades_smaller:531|pie:strawberry:sa-cr-pl-eg-ch-st blancmange:cress:st-ch-eg-cr-pl-sa tart:egg:eg-pl-sa-cr-st-ch roly_poly:cheese:sa-pl-ch-eg-st-cr tart:cress:st-cr-ch-sa-eg-pl sponge:cheese:cr-ch-st-pl-eg-sa
