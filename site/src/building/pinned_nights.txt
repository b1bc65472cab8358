1: The Patent Office | bump first>1, contains T?>2/3, clip last>1, starts with A–M?>4/5, next vowel>d0, clip first>6, clip first>d1 | block>cluck rowed>wed
2: Advertising | contains I?>1/3, bump first>2, starts with A–M?>4/6, bump first>5, clip first>d0, clip last>d1, trade ao>d2 | flint>lint revere>sever soiled>tailed
3: The Switchboard | starts with A–M?>1/2, bump first>3, bump first>3, trade nt>4, contains I?>d0/d1 | mailed>tailed sapped>napped
4: The Boardroom | contains A?>1/2, clip last>3, longer than 5?>4/7, starts with A–M?>5/6, clip last>6, bump first>d1, next vowel>d0, next vowel>8, trade iu>d2 | slushy>slash later>mate clock>click
5: The Legal Department | trade dt>1, longer than 5?>2/4, trade rt>3, clip first>d0, longer than 4?>5/6, trade ai>d1, next vowel>d2 | closed>loser grant>grind font>fund
6: Personnel | next vowel>1, contains T?>2/3, clip first>d1, contains E?>4/5, replace ei>d0, trade pt>d2 | falls>fills grunts>rants pecks>ticks
7: The Director’s Suite | bump first>1, starts with A–M?>2/3, trade dt>5, length is 5?>4/8, clip first>5, starts with A–M?>6/7, trade nt>d0, clip last>d1, trade rt>9, ends in S?>10/11, trade lr>d2, reverse>d3 | freed>green rowed>owe saps>laps sail>liar
8: Foreign Sales | contains L?>1/3, reverse>2, reverse>5, starts with A–M?>4/6, next vowel>5, length is 5?>d0/7, replace nl>8, clip first>d1, bump first>d2 | curry>carry flow>low noose>moose
9: The Archives | longer than 5?>1/6, contains R?>2/3, clip last>1, ends in D?>4/5, clip first>d0, clip first>d1, reverse>d2 | swiped>wiped ledger>edge denim>mined
10: Accounts | clip first>1, longer than 4?>2/3, clip last>d1, trade mn>d0 | sworn>worm plunge>lung
11: The Patent Office | clip last>1, length is 3?>2/3, clip first>1, contains A?>4/5, replace ai>d0, bump first>6, bump first>d1 | range>ring fully>hull
12: Advertising | longer than 5?>1/3, trade ln>2, contains L?>4/6, bump first>5, clip first>d0, next vowel>d1, reverse>d2 | coined>oiled block>cluck spools>snoops
13: The Switchboard | contains E?>1/2, reverse>3, next vowel>3, trade ai>4, contains L?>d0/d1 | lump>limp truck>trick
14: The Boardroom | contains L?>1/2, reverse>3, contains E?>4/7, contains O?>5/6, trade pt>6, clip first>d1, trade nt>d0, bump first>8, next vowel>d2 | patted>napped loops>pool rung>sang
15: The Legal Department | trade ou>1, contains T?>2/4, next vowel>3, trade nt>d0, starts with A–M?>5/6, bump first>d1, clip first>d2 | spurt>spurn logged>mugged smog>mug
16: Personnel | next vowel>1, ends in S?>2/3, trade pt>d1, contains T?>4/5, clip first>d0, clip last>d2 | stock>tuck pills>tolls flashy>flesh
17: The Director’s Suite | clip first>1, starts with A–M?>2/3, clip last>5, contains I?>4/8, replace ia>5, length is 3?>6/7, trade pt>d0, trade ai>d1, next vowel>9, ends in S?>10/11, reverse>d2, bump first>d3 | spit>tap awhile>while opens>snip brush>sash
18: Foreign Sales | contains L?>1/3, bump first>2, clip first>5, starts with A–M?>4/6, bump first>5, length is 5?>d0/7, next vowel>8, clip last>d1, trade ae>d2 | bolder>older gate>hat putty>petty
19: The Archives | starts with A–M?>1/6, longer than 5?>2/3, clip first>1, contains L?>4/5, next vowel>d0, replace oe>d1, bump first>d2 | dwells>wills arouse>reuse swine>twine
20: Accounts | trade ai>1, contains A?>2/3, bump first>d1, next vowel>d0 | bland>blond litter>matter
21: The Patent Office | bump first>1, length is 4?>2/3, clip last>1, starts with A–M?>4/5, clip first>d0, trade pt>6, next vowel>d1 | braved>raved sears>piers
22: Advertising | contains A?>1/3, clip first>2, ends in S?>4/6, bump first>5, trade ln>d0, clip last>d1, clip last>d2 | brains>rails revere>sever ceased>ease
23: The Switchboard | longer than 5?>1/2, clip last>3, bump first>3, trade au>4, longer than 4?>d0/d1 | slushy>slash lush>mash
24: The Boardroom | starts with A–M?>1/2, next vowel>3, contains O?>4/7, longer than 4?>5/6, clip last>6, bump first>d1, trade io>d0, bump first>8, trade rt>d2 | rodeo>ride fells>gills sagged>ragged
25: The Legal Department | bump first>1, longer than 4?>2/4, clip last>3, clip first>d0, contains A?>5/6, next vowel>d1, replace ua>d2 | revere>ever lash>mesh rung>sang
26: Personnel | bump first>1, contains E?>2/3, clip last>d1, starts with A–M?>4/5, clip first>d0, next vowel>d2 | brooks>rooks seethe>teeth rung>sang
27: The Director’s Suite | reverse>1, length is 3?>2/3, clip first>5, length is 4?>4/8, trade pt>5, contains T?>6/7, next vowel>d0, clip last>d1, reverse>9, starts with A–M?>10/11, clip first>d2, replace ln>d3 | spit>pots rats>spa devil>evil spool>spoon
28: Foreign Sales | contains I?>1/3, trade nt>2, clip first>5, contains O?>4/6, bump first>5, length is 4?>d0/7, trade ae>8, next vowel>d1, trade ai>d2 | pinch>itch block>cluck well>will
29: The Archives | starts with A–M?>1/6, ends in S?>2/3, clip first>1, contains R?>4/5, bump first>d0, trade au>d1, clip first>d2 | brush>crush flash>flush scurry>curry
30: Accounts | clip first>1, contains I?>2/3, bump first>d1, clip last>d0 | awoken>woke height>fight
31: The Patent Office | clip first>1, starts with A–M?>2/3, clip last>1, contains E?>4/5, bump first>d0, reverse>6, reverse>d1 | boiled>piled apart>part
32: Advertising | longer than 5?>1/3, clip last>2, starts with A–M?>4/6, next vowel>5, clip first>d0, bump first>d1, clip first>d2 | chosen>hose lush>mash touchy>ouch
33: The Switchboard | contains L?>1/2, trade ai>3, trade ou>3, bump first>4, starts with A–M?>d0/d1 | litter>matter rubbed>sobbed
34: The Boardroom | contains I?>1/2, bump first>3, ends in S?>4/7, contains L?>5/6, bump first>6, trade ao>d1, next vowel>d0, trade ai>8, clip first>d2 | blocks>clucks soiled>tailed swatch>witch
35: The Legal Department | clip first>1, length is 3?>2/4, next vowel>3, bump first>d0, length is 5?>5/6, trade ai>d1, replace rl>d2 | crib>sob adrift>draft drift>lift
36: Personnel | trade ai>1, starts with A–M?>2/3, clip first>d1, contains E?>4/5, clip last>d0, reverse>d2 | shiver>shave filter>alter stank>knits
37: The Director’s Suite | next vowel>1, contains T?>2/3, clip first>5, length is 5?>4/8, bump first>5, ends in T?>6/7, trade ae>d0, clip last>d1, trade ei>9, contains I?>10/11, reverse>d2, replace dt>d3 | grunt>rent trump>ram pans>snip bend>bent
38: Foreign Sales | contains R?>1/3, clip first>2, bump first>5, contains L?>4/6, clip first>5, longer than 4?>d0/7, next vowel>8, clip last>d1, trade ae>d2 | bright>sight wrung>sun mush>mesh
39: The Archives | contains T?>1/6, contains R?>2/3, clip last>1, starts with A–M?>4/5, clip first>d0, trade pt>d1, replace pt>d2 | afloat>float touch>pouch cheap>cheat
40: Accounts | bump first>1, contains T?>2/3, trade rt>d1, clip last>d0 | blank>clan sipped>ripped
100: Accounts | trade iu>1, length is 5?>2/3, next vowel>d1, clip first>d0 | clucks>licks wrung>wrong
365: The Legal Department | trade nt>1, contains A?>2/4, replace ai>3, next vowel>d0, contains R?>5/6, trade ou>d1, clip first>d2 | snacks>stocks spurns>sports pinch>itch
1000: Accounts | bump first>1, contains O?>2/3, clip first>d1, clip last>d0 | revere>sever marrow>arrow
2027: The Director’s Suite | next vowel>1, length is 4?>2/3, trade ae>5, contains E?>4/8, clip last>5, starts with A–M?>6/7, clip first>d0, reverse>d1, trade ou>9, starts with A–M?>10/11, trade io>d2, next vowel>d3 | gray>ray pans>snap folly>filly wrong>wrung
65536: Personnel | clip first>1, starts with A–M?>2/3, bump first>d1, length is 4?>4/5, trade ai>d0, trade ao>d2 | crank>rink blower>mower swords>wards
1000000: Accounts | trade lr>1, longer than 5?>2/3, bump first>d1, clip last>d0 | frown>flow lagged>sagged
123456789: The Archives | contains T?>1/6, contains O?>2/3, clip first>1, starts with A–M?>4/5, clip last>d0, clip first>d1, trade io>d2 | budget>budge tissue>issue wring>wrong
999999990: Accounts | next vowel>1, starts with A–M?>2/3, bump first>d1, replace ai>d0 | slung>sling curt>dart
999999991: The Patent Office | bump first>1, length is 4?>2/3, clip last>1, contains O?>4/5, trade ou>d0, clip first>6, next vowel>d1 | block>cluck brush>rash
999999992: Advertising | longer than 5?>1/3, clip last>2, contains A?>4/6, bump first>5, trade au>d0, next vowel>d1, trade lr>d2 | sparse>spurs block>cluck browse>blows
999999993: The Switchboard | starts with A–M?>1/2, reverse>3, bump first>3, clip last>4, starts with T?>d0/d1 | loot>too revere>sever
999999994: The Boardroom | longer than 5?>1/2, clip last>3, contains R?>4/7, starts with A–M?>5/6, bump first>6, clip first>d1, trade ao>d0, trade dt>8, trade eo>d2 | stolen>stale awoken>woke doll>tell
999999995: The Legal Department | clip last>1, longer than 4?>2/4, clip first>3, trade ai>d0, contains E?>5/6, bump first>d1, next vowel>d2 | staler>tile shed>the bushy>bash
999999996: Personnel | clip first>1, starts with A–M?>2/3, replace ln>d1, longer than 3?>4/5, replace rt>d0, reverse>d2 | bright>tight blight>night atop>pot
999999997: The Director’s Suite | reverse>1, contains E?>2/3, clip first>5, starts with A–M?>4/8, bump first>5, contains A?>6/7, replace tr>d0, next vowel>d1, reverse>9, contains R?>10/11, trade ai>d2, replace nt>d3 | stab>cars tub>cat strap>strip spins>spits
999999998: Foreign Sales | contains A?>1/3, next vowel>2, replace ei>5, longer than 5?>4/6, trade bp>5, ends in S?>d0/7, trade mn>8, clip first>d1, bump first>d2 | balls>bills ball>ill line>mime
999999999: The Archives | starts with A–M?>1/6, contains A?>2/3, clip first>1, contains L?>4/5, bump first>d0, replace dt>d1, next vowel>d2 | blown>clown dying>tying sport>spurt
