a i

ad am an as at be by do go he hi if in is it me my no of oh on or ox so to up us we

ace act add ads age ago aid aim air all and ant any ape apt arc are arm art ash ask ate awe axe bad
bag ban bar bat bay bed bee beg bet bib bid big bin bit bob bog bow box boy bud bug bun bus but buy
bye cab can cap car cat cob cod cog con cop cot cow coy cry cub cue cup cut dab dad dam day den dew
did die dig dim din dip doe dog dot dry dub due dug duo dye ear eat ebb eel egg ego elf elk elm emu
end era err eve ewe eye fad fan far fat fax fed fee few fib fig fin fir fit fix flu fly foe fog for
fox fry fun fur gag gap gas gel gem get gig gin god got gum gun gut guy gym had ham has hat hay hem
hen her hey hid him hip his hit hoe hog hop hot how hub hue hug hum hut ice icy ill imp ink inn ion
its ivy jab jam jar jaw jet job jog jot joy jug keg key kid kin kit lab lad lag lap law lay led leg
let lid lie lip lit lob log lot low lug mad man map mat may men met mid mix mob mom mop mow mud mug
nab nag nap net new nip nod nor not now nun nut oak oar oat odd off oil old one opt orb ore our out
owe owl own pad pal pan pat paw pay pea peg pen per pet pew pie pig pin pit pod pop pot pro pry pub
pun pup put rag ram ran rap rat raw ray red rib rid rig rim rip rob rod rot row rub rug rum run rut
rye sad sag sap sat saw say sea see set sew she shy sin sip sir sit six ski sky sly sob son sow soy
spa spy sue sum sun tab tag tan tap tar tax tea tee ten the tie tin tip toe ton too top tot tow toy
try tub tug two urn use van vat vet via vow wag war was wax way web wed wet who why wig win wit woe
won wow yak yam yap yes yet you zap zip zoo

able aced aces ache acid acre acts adds aged ages ahoy aids aims airs ajar akin ally also alto amid
anew ants apes apex arch arcs area arid arms army arts asks atom atop aunt aura auto avid away awry
axed axes axis axle babe baby back bags bail bait bake bald bale ball balm band bang bank bans bare
bark barn bars base bash bask bass bath bats bays bead beak beam bean bear beat beds beef been beep
beer bees beet begs bell belt bend bent best beta bets bias bibs bids bike bill bind bins bird bite
bits bled blew blob blog blot blow blue blur boar boat bobs body bogs boil bold bolt bomb bond bone
book boom boot bore born boss both bout bowl bows boys brag brat bred brew brim brow buck buds buff
bugs bulb bulk bull bump bunk buns buoy burn burp bury bush bust busy buys buzz byte cabs cafe cage
cake calf call calm came camp cane cans cape caps card care cars cart case cash cast cats cave cell
cent chap char chat chef chew chin chip chop chow chum cite city clad clam clan clap claw clay clip
clog clot club clue coal coat coax code cogs coil coin cola cold colt comb come cone cons cook cool
cope cops copy cord core cork corn cost cots cove cows cozy crab cram crew crib crop crow cube cubs
cued cues cuff cult cups curb cure curl curt cute cuts dabs dads dame damp dams dare dark darn dart
dash data date dawn days daze dead deaf deal dear debt deck deed deem deep deer deft defy deli demo
dens dent deny desk dial dice died dies diet digs dime dims dine dips dire dirt disc dish disk dive
dock does dogs doll dome done doom door dose dots dove down doze drab drag draw drew drip drop drug
drum dual dubs duck duct dude duel dues duke dull duly dump dune dunk dupe dusk dust duty dyed dyes
each earl earn ears ease east easy eats ebbs echo edge edgy edit eels eggs egos elks elms else emit
emus ends envy epic eras errs even ever evil exam exit eyed eyes face fact fade fads fail fair fake
fall fame fang fans fare farm fast fate fats fawn fear feat feed feel fees feet fell felt fend fern
feud fibs figs file fill film find fine fins fire firm firs fish fist fits five fizz flag flap flat
flaw flea fled flee flew flex flip flop flow flux foam foes fogs foil fold folk fond font food fool
foot fore fork form fort foul four fowl free fret frog from fuel full fume fund furs fury fuse fuss
gags gain gala gale game gang gape gaps gasp gate gave gaze gear gels gems germ gets gift gigs gill
girl give glad glee glen glow glue glum gnaw goal goat gods goes gold golf gone good gore gory gown
grab gram gray grew grey grid grim grin grip grit grow grub gulf gull gulp gums guns guru gush gust
guts guys gyms hack hail hair half hall halo halt hams hand hang hard hare harm harp hate hats haul
have hawk haze hazy head heal heap hear heat heed heel heir held helm help hens herb herd here hero
hers hide high hike hill hint hips hire hiss hits hive hoes hogs hold hole holy home hone honk hood
hoof hook hoop hoot hope hops horn hose host hour howl hubs hues huff huge hugs hulk hull hump hums
hung hunk hunt hurl hurt hush husk huts hymn hype iced ices icon idea idle idol imps inch info inks
inns into ions iris iron isle itch item jabs jade jail jams jars jaws jazz jeep jeer jerk jest jets
jobs jogs join joke jolt jots joys jugs jump jury just kale keel keen keep kegs kelp kept keys kick
kids kiln kilt kind king kiss kite kits kiwi knee knew knit knob knot know labs lace lack lacy lads
lady lags laid lain lair lake lamb lame lamp land lane laps lard lark lash last late lava lawn laws
lays lazy lead leaf leak lean leap left legs lend lens lent less lets levy liar lick lids lied lies
life lift like lily limb lime limo limp line link lint lion lips list live load loaf loan lobe lobs
lock loft logo logs lone long look loom loop loot lord lore lose loss lost lots loud love luck lugs
lull lump lung lure lurk lush lute made maid mail main make male mall malt mama mane many maps mare
mark mash mask mass mast mate math mats maze meal mean meat meek meet melt memo mend menu mere mesh
mess mice mild mile milk mill mime mind mine mink mint miss mist mite mitt moan moat mobs mock mode
mold mole moms monk mood moon moor mope mops more moss most moth move mows much muck mugs mule muse
mush musk must mute myth nabs nags nail name naps navy near neat neck need neon nerd nest nets news
newt next nice nick nine nips node nods none nook noon norm nose nosy note noun numb nuns nuts oaks
oars oath oats obey odds odor ogre oils oily okay omen omit once ones only onto ooze opal open opts
oral orbs ores ouch ours outs oval oven over owed owes owls owns pace pack pact pads page paid pail
pain pair pale palm pals pane pang pans pant papa park part pass past path pats pave pawn paws pays
peak pear peas peat peck peek peel peep peer pegs pelt pens perk pest pets pews pick pier pies pigs
pike pile pill pine pink pins pint pipe pits pity plan play plea plod plot plow ploy plug plum plus
pods poem poet poke pole poll polo pond pony pool poor pops pore pork port pose posh post pots pour
pout pray prey prod prop pros pubs puck puff pull pulp puma pump puns puny pups pure purr push puts
quip quit quiz race rack raft rage rags raid rail rain rake ramp rams rang rank rant raps rare rash
rate rats rave rays read real reap rear reds reed reef reek reel rein rely rent rest ribs rice rich
ride rift rigs rims rind ring rink riot ripe rips rise risk rite road roam roar robe robs rock rode
rods role roll roof rook room root rope rose rosy rots rows rubs ruby rude rugs ruin rule rung runs
rush rust ruts sack safe saga sage sags said sail sake sale salt same sand sane sang sank saps sash
save saws says scan scar seal seam sear seas seat seed seek seem seen seep sees self sell send sent
sets sewn sews shed shin ship shoe shop shot show shut sick side sift sigh sign silk sill silo silt
sing sink sins sips sirs site sits size skid skim skin skip skis slab slam slap slat slaw sled slew
slid slim slip slit slob slop slot slow slug slum slur smog smug snag snap snip snob snow snub snug
soak soap soar sobs sock soda sofa soft soil sold sole solo some song sons soon soot sore sort soul
soup sour sown sows span spar spat sped spin spit spot spun spur stab stag star stay stem step stew
stir stop stow stub stud stun such sued sues suit sulk sums sung sunk suns sure surf swam swan swap
swat sway swim tabs tack taco tags tail take tale talk tall tame tank tans tape taps tars tart task
taut taxi teal team tear teas teen tees tell tend tens tent term test text than that thaw them then
they thin this thud thug thus tick tide tidy tied tier ties tile tilt time tins tint tiny tips tire
toad toes tofu toil told toll tomb tone tons took tool tops tore torn toss tots tour town tows toys
tram trap tray tree trek trim trio trip trot true tuba tube tubs tuck tuft tugs tuna tune turn tusk
twig twin twos type ugly undo unit unto upon urge urns used user uses vain vans vary vase vast vats
veal veer veil vein vent verb very vest veto vets vice view vile vine visa void volt vote vows wade
waft wage wags wail wait wake walk wall wand wane want ward warm warn warp wars wart wary wash wasp
watt wave wavy ways weak wean wear webs weds weed week weep weld well went wept were west what when
whim whip whom wick wide wife wigs wild will wilt wily wind wine wing wink wins wipe wire wiry wise
wish with wits woke wolf wood wool word wore work worm worn wove wows wrap wren yaks yams yank yaps
yard yarn yawn yeah year yell yelp yoga yolk your zaps zeal zero zest zinc zips zone zoom zoos

abide about above ached aches acids acing acorn acres acted actor acute adapt added admit adopt
adore adorn adult after again agent agile aging aglow agony agree ahead aided aimed aired aisle
alarm album alert alias alibi alien align alike alive alley allow aloft alone along aloof aloud
alpha altar alter amaze amber amble amend amiss among ample amuse angel anger angle angry ankle
annoy anvil apart apple apply apron arced areas arena argue arise armed armor aroma arose array
arrow ashen ashes aside asked askew asset atlas atoms attic audio audit aunts auras autos avail
avert avoid await awake award aware awful awoke axing axles babes backs bacon badge badly bagel
baggy bails baits baked baker bakes bales balls balmy bands bangs banjo banks bared bares barge
barks barns baron based bases basic basil basin basis basks batch bathe baths baton beach beads
beady beaks beams beans beard bears beast beats beeps beers beets began begin begun beige being
belch bells belly below belts bench bends beret berry bible biker bikes bills binds birch birds
birth bison bites black blade blame bland blank blare blast blaze bleak bleat bleed blend bless
blimp blind blink bliss blobs block blogs blond blood bloom blots blown blows blues bluff blunt
blurs blurt blush board boars boast boats bogus boils bolts bombs bonds bones bonus books booms
boost booth boots bored bores bossy bound bouts bowed bowel bowls boxed boxer boxes brace brags
braid brain brake brand brass brats brave brawl brawn bread break breed brews bribe brick bride
brief brims brine bring brink brisk broad broil broke brook broom broth brown brows brush brute
bucks buddy budge buffs buggy bugle build built bulbs bulge bulky bulls bully bumps bumpy bunch
bunks bunny buoys burly burns burnt burps burst buses bushy busts buyer bytes cabin cable cache
cacti cadet cafes caged cages caked cakes calls calms camel cameo camps canal candy caned canes
canoe caper capes cards cared cares cargo carol carry carts carve cased cases casts catch cater
cause caved caves cease cedar cello cells cents chain chair chalk champ chant chaos chaps charm
chars chart chase chasm chats cheap cheat check cheek cheer chefs chess chest chews chewy chick
chief child chili chill chime chimp china chins chips chirp choir choke chops chord chore chose
chump chums chunk churn cider cigar cited cites civic civil claim clamp clams clang clank clans
claps clash clasp class claws clays clean clear cleat cleft clerk click cliff climb cling clink
clips cloak clock clogs clone close cloth clots cloud clout clove clown clubs cluck clues clump
clung coach coals coast coats cobra cocoa coded codes coils coins colas colds colon color colts
combs comes comet comfy comic comma cones cooks cools coped copes coral cords cores corks corns
corny costs couch cough could count court cover coves crabs crack craft cramp crams crane crank
crash crass crate crave crawl craze crazy creak cream creek creep crepe crept crest crews cribs
cried cries crime crisp croak crook crops cross crowd crown crows crude cruel crumb crush crust
cubed cubes cubic cuffs cuing cults curbs cured cures curls curly curry curse curve cuter cycle
daddy daily dairy daisy dames damps dance dandy dared dares darns darts dated dates dawns dazed
dazes deals dealt dears death debit debts debut decay decks decoy deeds deems defer deity delay
delta delve demon demos denim dense dents depot depth desks deter devil dials diary diced dices
diets digit dimes dined diner dines dingy dirty disco discs disks ditch ditto dived diver dives
dizzy docks dodge doing dolls domes donor donut dooms doors dosed doses doubt dough douse doves
downs dozed dozen dozes draft drags drain drama drank drape drawl drawn draws dread dream dress
dried drier dries drift drill drink drips drive drone drool droop drops drove drown drugs drums
drunk dryer ducks ducts dudes duels dukes dummy dumps dunes dunks duped dupes dusts dusty dwarf
dwell dying eager eagle earls early earns earth eased easel eases eater ebbed ebony edged edges
edits eerie eight elbow elder elect elite elope elude elves email ember emits empty enact ended
enemy enjoy enter entry envoy epics epoch equal equip erase erect erode erred error erupt essay
ether ethic evade event every evict evils evoke exact exams excel exert exile exist exits expel
extra eying fable faced faces facts faded fades fails faint fairs fairy faith faked fakes falls
false fancy fangs fares farms fasts fatal fates fatty fault favor fawns faxed faxes fears feast
feats feeds feels fells fence fends feral ferns ferry fetal fetch feuds fever fewer fiber field
fiend fiery fifth fifty fight filed files fills filly films filth final finch finds fined finer
fines fired fires first fishy fists fives fixed fixes fizzy flags flair flake flaky flame flank
flaps flare flash flask flats flaws fleas flees fleet flesh flick flier flies fling flint flips
flirt float flock flood floor flops floss flour flown flows fluff fluid fluke flung flush flute
flyer foams foamy focus foggy foils folds folks folly fonts foods fools force forge forks forms
forth forts forty forum fouls found fours fowls foxes foyer frail frame frank fraud freak freed
frees fresh frets fried fries frill frisk frock frogs front frost froth frown froze fruit fudge
fuels fully fumed fumes funds fungi funky funny furry fused fuses fussy fuzzy gains gales gamer
games gangs gaped gapes gasps gates gaudy gauge gaunt gauze gazed gazes gears geese genie genre
germs ghost giant giddy gifts gills girls given gives glade gland glare glass glaze gleam glens
glide glint gloat globe gloom glory gloss glove glows glued glues gnaws gnome goals goats godly
going golfs goods goofy goose gorge gouge gourd gowns grabs grace grade graft grain grams grand
grant grape graph grasp grass grate grave gravy graze great greed green greet grids grief grill
grime grimy grind grins grips groan groom gross group grove growl grown grows grubs gruff grunt
guard guess guest guide guilt gulfs gulls gully gulps gummy gurus gusts gusty habit hacks hails
hairs hairy halls halos halts halve hands handy hangs happy hardy hares harms harps harsh haste
hasty hatch hated hates hauls haunt haven havoc hawks hazel heads heals heaps heard hears heart
heath heats heave heavy hedge heeds heels hefty heirs hello helps hence herbs herds heron hides
highs hiked hiker hikes hills hilly hinge hints hippo hired hires hitch hives hoard hobby hoist
holds holed holes holly homes honed hones honey honks honor hoods hooks hoops hoots hoped hopes
horns horse hosed hoses hosts hotel hound hours house hover howls huffs hulks hulls human humid
humor humps hunch hunks hunts hurls hurry hurts husks husky hutch hyena hymns icing icons ideal
ideas idled idles idols igloo image imply incur index infer inked inlet inner input irate irons
irony isles issue itchy items ivory jails jazzy jeans jeeps jeers jelly jerks jerky jests jewel
joins joint joked joker jokes jolly jolts judge juice juicy jumbo jumps jumpy juror karma kayak
keels keeps keyed kicks kilns kilts kinds kings kites kitty kiwis knack knead kneel knees knelt
knife knits knobs knock knots known knows koala label labor laced laces lacks ladle lairs lakes
lambs lamps lance lands lanes lanky lapse large larks laser lasts latch later laugh lawns layer
leads leafy leaks leaky leans leaps leapt learn lease leash least leave ledge leech legal lemon
lemur lends level lever liars licks lifts light liked liken likes lilac limbs limes limit limps
lined linen liner lines lingo links lions lists liter lived liver lives llama loads loans lobby
lobes local locks lodge lofts lofty logic logos longs looks looms loops loose loots lords lorry
loser loses lousy loved lover loves lower lowly loyal lucid lucky lulls lumps lumpy lunar lunch
lunge lungs lurch lured lures lurks lutes lying lyric macho madam madly magic magma maids mails
mains maize major maker makes males malls manes mango mania manic manly manor maple march mares
marks marry marsh masks mason masts match mated mates maybe mayor mazes meals means meant meats
meaty medal media medic meets melon melts memos mends menus mercy merge merit merry messy metal
meter midst might miles milks milky mills mimed mimes mimic mince minds mined miner mines minor
mints minty minus mirth miser mists misty mites mitts mixed mixer mixes moans moats mocks model
modes moist molar molds moldy moles money monks month moods moody moons moors moose moped mopes
moral morph mossy motel moths motor motto mound mount mourn mouse mousy mouth moved moves movie
mowed mower mucus muddy mulch mules mummy munch mural murky mused muses mushy music musty muted
mutes myths nails naive named names nanny nasal nasty naval navel nears necks needs needy nerds
nerve nests never newer newly newts nicer nicks niece nifty night nines ninja ninth noble nodes
noise noisy nomad nooks noose norms north nosed noses notch noted notes nouns novel nudge nurse
nutty nylon oasis oaths obeys occur ocean odder oddly odors offer often ogres oiled older olive
omens omits onion onset oozed oozes opals opens opera opted orbit order organ other otter ought
ounce outer ovals ovens owing owned owner oxide ozone paced paces packs pacts paddy pagan pager
pages pails pains paint pairs paler palms panda panel panes pangs panic pansy pants paper parks
parse parts party pasta paste patch paths patio patty pause paved paves pawed pawns peace peach
peaks pearl pears pecan pecks pedal peeks peels peeps peers pelts penny perch peril perks perky
pesky pests petal petty phase phone phony photo piano picks picky piece piers piggy pikes piled
piles pills pilot pinch pined pines pinks pints pious piped piper pipes pitch pithy pivot pixel
pizza place plaid plain plane plank plans plant plate plays plaza plead pleas pleat plods plots
plows pluck plugs plume plump plums plush poach poems poets point poise poked poker pokes polar
poles polka polls ponds pools poppy porch pored pores ports posed poses posts pouch pound pours
pouts power prank prawn prays press preys price pride pried pries prime print prior prism prize
probe prods prone prong proof props prose proud prove prowl proxy prude prune psalm pucks puffs
puffy pulls pulse pumas pumps punch pupil puppy purer purge purrs purse pushy putty quack quail
quake quart queen query quest queue quick quiet quill quilt quips quirk quite quits quota quote
rabbi rabid raced racer races racks radar radio rafts raged rages raids rails rains rainy raise
raked rakes rally ramps ranch range ranks rants rapid rarer rated rates ratio raved raven raves
rawer razor reach react reads ready realm reaps rears rebel recap reeds reefs reeks reels refer
regal reign reins relax relay relic renew rents repay repel reply rerun reset resin rests retry
reuse rhyme rider rides ridge rifle rifts right rigid rinds rings rinks rinse riots ripen riper
risen rises risks risky rites rival river roads roams roars roast robes robin robot rocks rocky
rodeo rogue roles rolls roofs rooks rooms roomy roost roots roped ropes roses rough round rouse
route rover rowdy rowed royal ruddy ruder rugby ruins ruled ruler rules rumor rungs runny rural
rusts rusty sacks sadly safer sagas sages sails saint salad sales salon salsa salts salty sands
sandy sassy satin sauce saucy sauna saved saver saves savor savvy sawed scald scale scalp scaly
scamp scans scant scare scarf scars scary scene scent scoff scold scone scoop scoot scope score
scorn scour scout scowl scrap screw scrub seals seams sears seats sedan seeds seedy seeks seems
seeps seize sells sends sense serum serve setup seven sever sewed sewer shack shade shady shaft
shake shaky shale shall shame shape shard share shark sharp shave shawl shear sheds sheen sheep
sheer sheet shelf shell shift shine shins shiny ships shirt shoal shock shoes shone shook shoot
shops shore short shots shout shove shown shows showy shred shrub shrug shuts shyly sides siege
sieve sifts sighs sight signs silks silky sills silly silos since sinew sings sinks siren sites
sixth sixty sized sizes skate skids skied skier skies skill skims skins skips skirt skull skunk
slabs slack slain slams slang slant slaps slash slate slats sleds sleek sleep sleet slept slice
slick slide slime slimy sling slink slips slits slobs slope slosh sloth slots slows slugs slump
slums slung slurp slurs slush slyly smack small smart smash smear smell smelt smile smirk smith
smock smoke smoky snack snags snail snake snaps snare snarl sneak sneer snide sniff snips snobs
snoop snore snort snout snows snowy snubs snuff soaks soaps soapy soars sober socks sodas sofas
soggy soils solar soles solid solos solve songs sonic sooty sorer sores sorry sorts souls sound
soups south sowed space spade spans spare spark spars spawn speak spear speck speed spell spelt
spend spent spice spicy spied spies spike spiky spill spilt spine spins spiny spire spite spits
splat split spoil spoke spoof spook spool spoon spore sport spots spout spray spree sprig spurn
spurs spurt squad squat squid stabs stack staff stage stags staid stain stair stake stale stalk
stall stamp stand stank stare stark stars start stash state stave stays stead steak steal steam
steed steel steep steer stems steps stern stews stick stiff still stilt sting stink stirs stock
stoke stole stomp stone stony stood stool stoop stops store stork storm story stout stove stows
strap straw stray strip strut stubs stuck studs study stuff stump stung stunk stuns stunt style
suave sugar suing suite suits sulks sulky sunny super surfs surge surly sushi swamp swans swaps
swarm swats sways swear sweat sweep sweet swell swept swift swims swine swing swipe swirl swish
swoon swoop sword swore sworn swung syrup tabby table taboo tacks tacky tacos tails taint taken
taker takes tales talks tally talon tamed tamer tames tango tangy tanks taped taper tapes tardy
tarot tarts tasks taste tasty taunt taxed taxes taxis teach teams tears teary tease teddy teens
teeth tells tempo tempt tends tenor tense tenth tents tepid terms terse tests texts thank thaws
theft their theme there these thick thief thigh thing think third thorn those three threw throw
thuds thugs thumb thump thyme tiara ticks tidal tides tiers tiger tight tiled tiles tilts timed
timer times timid tinge tints tipsy tired tires title toads toast today toils token tolls tombs
toned tones tonic tools tooth topaz topic torch torso total totem touch tough tours towed towel
tower towns toxic toxin toyed trace track tract trade trail train trait tramp trams traps trash
trays tread treat trees treks trend trial tribe trick tried tries trims trios trips trite troll
troop trots trout truce truck truly trump trunk trust truth tubas tubes tucks tufts tulip tummy
tuned tuner tunes tunic turns tusks tutor tweak tweed tweet twice twigs twine twins twirl twist
tying typed types udder ulcer ultra uncle uncut under undid undue unfit unify union unite units
unlit untie until unzip upper upset urban urged urges usage users usher using usual utter vague
valet valid valor value valve vapor vases vault veers vegan veils veins venom vents venue verbs
verge verse vests vices video views vigil vigor villa vines vinyl viola viper viral virus visas
visit visor vista vital vivid vocal vodka vogue voice voids volts voted voter votes vouch vowed
vowel wacky waded wades wafer wafts waged wager wages wagon wails waist waits waive waked wakes
walks walls waltz wands waned wanes wants wards warms warns warps warts wasps waste watch water
watts waved waver waves waxed waxes weans wears weary weave wedge weeds weedy weeks weeps weigh
weird welds wells whale wharf wheat wheel where which whiff while whims whine whips whirl whisk
white whole whose wicks widen wider widow width wield wills wilts wimpy wince winds windy wines
wings winks wiped wiper wipes wired wires wiser wispy witch witty wives woken woman women woods
woody wooly words wordy works world worms worry worse worst worth would wound woven wowed wraps
wrath wreck wrens wring wrist write wrong wrote wrung yacht yanks yards yarns yawns yearn years
yeast yells yelps yield yodel yolks young yours youth yummy zebra zeros zoned zones zooms

abided abides aboard abound abroad abrupt absent absorb absurd accent accept access accord accuse
aching acorns across acting action active actors actual adapts adding adhere adjust admire admits
adopts adored adores adorns adrift adults advent adverb advice advise aerial affair affect affirm
afford afloat afraid agency agenda agents aghast agreed agrees aiding aiming airing aisles alarms
albums alcove alerts aliens aligns allege alleys allied allies allows allure almond almost alpine
altars alters always amazed amazes ambush amends amount amused amuses anchor angels angers angled
angler angles animal ankles annoys annual answer anthem antler anvils anyhow anyone anyway apathy
appeal appear apples aprons arcade arched archer arches arcing ardent arenas argued argues arises
armful armies arming armory armpit aromas around arouse arrays arrest arrive arrows artery artist
ascend ascent ashore asking asleep aspect aspire assent assert assess assets assign assist assume
assure asthma astray astute asylum attach attack attain attend attest attics attire auburn audits
author autumn avenge avenue averts avoids awaits awaken awards awhile awning awoken babble babies
baboon backed backer backup bacons badger badges baffle bagels bagged bailed baited bakers bakery
baking ballad balled ballet ballot bamboo banana banded bandit banged banish banjos banked banker
banned banner banter barber barely barges baring barked barley barons barred barrel barren barter
bashed bashes basing basins basked basket bathed bathes batons batted batter battle bazaar beacon
beaded beagle beaker beamed beards beasts beaten beater beauty beaver became beckon become bedbug
bedded beeped beetle before beggar begged begins behalf behave behind behold beings belief bellow
belong belted berets beside betray better beware beyond bibles bicker bidder bigger bikers bikini
billow binary binder biopsy births bishop biting bitten bitter blades blamed blames blanks blared
blares blasts blazed blazer blazes bleach bleats bleeds blends blight blimps blinds blinks blocks
blonde blonds bloody blooms blotch blouse blower bluffs blunts blurry blurts boards boasts bobbed
bobbin bodies bodily boiled boiler bolder boldly bolted bombed bonded bonnet booked boomed boosts
booted booths border boring borrow bossed bosses botany bother bottle bottom bought bounce bouncy
bounds bounty bovine bowels bowing bowled bowler boxers boxing boyish braced braces braids brains
brainy braked brakes branch brands brandy brassy braved braver braves brawls brawny brazen breach
breads breaks breath breeds breeze breezy brewed brewer bribed bribes bricks bridal brides bridge
bridle briefs bright brings broken broker bronze brooch brooks brooms browns browse bruise brunch
brutal brutes bubble bubbly bucked bucket buckle budded budged budges budget buffer buffet bugged
bugles builds bulged bulges bullet bumped bumper bundle bungle bunker burden bureau burger burial
buried buries burned burner burped burrow bursts bushel bushes busied busies busily bustle butler
butter button buyers buying buzzed buzzer buzzes bygone bypass cabins cables cackle cactus cadets
caging caking called caller callus calmed calmer calmly calves camels cameos camera camped camper
campus canals cancel candid candle canine caning cannon cannot canoes canopy canter canvas canyon
capers capped carbon career caress caring carols carpet carrot carted cartel carton carved carver
carves cashed cashes cashew casing casino casket castle casual catchy caters cattle caught caused
causes cavern caviar caving cavity ceased ceases cedars celery cellar cellos cement censor census
center cereal chains chairs chalet chalks chalky champs chance change chants chapel charge charms
charts chased chaser chases chatty cheats checks cheeks cheeky cheers cheery cheese cheesy cherry
cherub chests chewed chicks chiefs chills chilly chimed chimes chimps chirps chisel choice choirs
choked chokes choose choppy chords chores chorus chosen chrome chubby chunks chunky church churns
ciders cigars cinder cinema cipher circle circus cities citing citrus claims clammy clamps clangs
clasps classy clause clawed cleans clears cleats cleave clench clergy clerks clever clicks client
cliffs climax climbs clinch clings clinic clinks cloaks clocks cloned clones closed closer closes
closet clothe cloths clouds cloudy clover cloves clowns clucks clumps clumsy clutch coarse coasts
coated coaxed coaxes cobras cobweb cocoon coding coffee coffin coiled coined colder coldly collar
colons colony colors column combat combed comedy comets comics coming commas commit common compel
comply concur condor confer conned convex convey convoy cooked cooker cookie cooled cooler coolly
copied copier copies coping copper corals corked corner cornet corral corset cosmic cosmos cotton
cougar coughs counts county couple coupon course courts cousin covers covert coward cowboy coyote
crabby cracks cradle crafts crafty cramps craned cranes cranks cranky cranny crater crates craved
craves crawls crayon creaks creaky creams creamy crease create credit creeks creeps creepy crepes
crests crimes cringe crises crisis crisps crispy critic croaks crooks crouch crowds crowed crowns
cruise crumbs crunch crusts crusty crutch crying cubing cuckoo cuddle cuddly cupped curbed curdle
curfew curing curled cursed curses cursor curtsy curved curves custom cutest cutlet cutter cycled
cycles cymbal dabbed dabble dagger dainty damage dammed damped dampen damper damsel danced dancer
dances danger dangle dapper daring darken darker darkly darned darted dashed dashes dating dawdle
dawned dazing dazzle deacon deadly deafen dealer dearer dearly debate debits debris debtor debuts
decade decays deceit decent decide decked decode decoys decree deduce deduct deemed deepen deeper
deeply deface defeat defect defend defers defied defies define deform deftly defuse degree delays
delete deltas deluge deluxe delved delves demand demise demons demote denial denied denies denote
denser dental dented depart depend depict deploy deport depose depots depths deputy derail derive
desert design desire detach detail detain detect deters detest detour device devils devise devote
devour devout dialed diaper dicing diesel dieted differ digest digger digits dilute dimmed dimmer
dimple diners dinghy dining dinned dinner dipped dipper direct disarm discos dished dishes dismal
dismay disown dispel divers divert divide divine diving docile docked doctor dodged dodges dollar
dollop domain domino donate donkey donors donuts doodle doomed dosage dosing dotted double doubts
doused douses downed dozens dozing drafts dragon drains dramas draped drapes drawer dreads dreams
dreamy dreary dredge drench drifts drills drinks drivel driven driver drives droned drones drools
droops droopy drowns drowsy dryers drying dubbed ducked dueled duller dumped dunked duping duplex
during dusted duster duties dwarfs dwells dyeing dynamo eagles earned earths earthy earwig easels
easier easily easing eaters eating ebbing echoed echoes edging edible edited editor effect effort
eighth eights eighty either elapse elbows elders eldest elects eleven eloped elopes eluded eludes
emails embark embers emblem embody embryo emerge empire employ enable enacts enamel encode encore
ending endure energy engage engine engulf enigma enjoys enlist enough enrage enrich enroll ensure
entail enters entice entire entity envied envies equals equate equips equity erased eraser erases
erects eroded erodes errand erring errors erupts escape escort essays estate esteem ethics evaded
evades evenly events evicts evoked evokes evolve exceed excels except excess excise excite excuse
exempt exerts exhale exiled exiles exists exited exotic expand expect expels expert expire export
expose extend extent extort extras eyelid fables fabric facade facial facing factor fading failed
faints fairer fairly faiths faking falcon fallen falter family famine famous fanned farmed farmer
fasted fasten faster father fathom fatten fatter faucet faults faulty favors faxing feared feasts
fedora feeble feeder feeler feline felled fellow felony female fenced fencer fences fended fender
ferret fervor fester fevers fiance fiasco fibers fickle fiddle fidget fields fiends fierce fifths
fights figure filing filled filler fillet filmed filter filthy finale finals finder finely finest
finger fining finish finite firing firmer firmly fiscal fished fisher fishes fitted fitter fixate
fixing fizzed fizzes fizzle flabby flaked flakes flamed flames flanks flared flares flashy flasks
flatly flaunt flavor fleece fleets fleshy flexed flexes flicks fliers flight flimsy flinch flings
flirts floats flocks floods floors floppy floral flours flowed flower fluent fluffy fluids flukes
flurry flutes flyers flying foamed fodder fogged foiled folded folder follow fonder fondly fondue
fooled forage forbid forced forces forest forged forger forges forget forgot forked formal format
formed former forums fossil foster fought fouled founds fourth framed frames frauds freaks freely
freeze frenzy fridge friend fright frigid frills frilly fringe frisky frocks frolic fronts frosts
frosty frothy frowns frozen frugal fruits fruity frying fueled fuller fumble fuming funded fungus
funnel furrow fusing fusion fussed fusses futile future gadget gagged gained galaxy galley gallon
gallop galore gambit gamble gamers gander gaping garage garden gargle garlic garnet garter gasket
gasped gassed gather gauged gauges gazebo gazing geared gelled gender genies genius genres gentle
gently gerbil geyser ghosts giants gifted giggle ginger girder girdle giving glades gladly glance
glands glared glares glassy glazed glazes gleams glided glider glides glints glitch gloats global
globes gloomy glossy gloves glowed gluing gnawed gnomes gobble goblet goblin golden golfed golfer
gopher gorged gorges gospel gossip gouged gouges gourds govern graced graces graded grader grades
grafts grains grainy granny grants grapes graphs grasps grassy grated grater grates gravel graves
grazed grazes grease greasy greedy greens greets grieve grille grills grimly grinds grisly gritty
groans grocer groggy grooms groove groovy grotto grouch ground groups grouse grovel groves grower
growls growth grubby grudge grumpy grunts guards guests guided guides guilty guitar gulped gummed
gunned gunner gurgle gushed gushes gutted gutter guzzle habits hacked hacker haggle hailed halted
halter halves hamlet hammer hamper handed handle hangar hanged hanger happen harbor harden harder
hardly harmed harrow hassle hasten hating hatred hatter hauled haunts havens having hazard headed
header healed healer health heaped hearse hearth hearts hearty heated heater heaved heaven heaves
heckle hectic hedged hedges heeded height helium helmet helped helper hemmed herald herbal herded
hereby heresy hermit heroes heroic herons hiccup hidden hiding higher highly hijack hikers hiking
hinder hinged hinges hinted hippie hippos hiring hissed hisses hither hoards hoarse hobble hockey
hoists holded holder holing holler hollow homage homely honest honing honked honors hoodie hooked
hooray hooted hooves hoping hopped hopper hornet horrid horror horses hosing hosted hostel hotels
hotter hounds hourly housed houses hovers howled hubcap huddle huffed hugged humane humans humble
hummed hunger hungry hunted hunter hurdle hurled hurray hurtle hushed hushes hustle hybrid hyenas
hyphen icicle ideals idling igloos ignite ignore iguana images immune impact impair impale impart
impede import impose impure inched inches income incurs indeed indent indigo indoor induce infant
infect infers infest inform infuse inhale inject injure injury inking inland inlets inmate innate
inning inputs inroad insane insect insert inside insist instep insult insure intact intake intend
intent intern invade invent invert invest invite invoke inward iodine ironed ironic island issued
issues italic itched itches itself jabbed jackal jacket jagged jaguar jailed jailer jammed jangle
jargon jarred jaunty jeered jerked jersey jester jetted jewels jiggle jigsaw jingle jockey jogged
jogger joined joints jokers joking jolted jostle jotted jovial joyful joyous judged judges juggle
juices jumble jumped jumper jungle junior juries jurors karate kayaks keener keenly keeper kennel
kernel kettle keying keypad kicked kicker kidded kidney kimono kinder kindle kindly kissed kisser
kisses kitten knacks kneads kneels knight knives knocks knotty koalas kosher labels labors lacing
lacked ladder ladies ladles lagged lagoon lament lances landed lander lapped lapsed lapses laptop
larder larger larynx lasers lashed lashes lasted lately latent latest lather latter laughs launch
laurel lavish lawful lawyer layers laying layman layout lazily leader league leaked leaned leaner
leaped learns leased leases leaves ledger ledges legacy legend legion lemons lemurs lender length
lentil lesion lessen lesser lesson lethal letter levels levers levity liable licked lifted lifter
lights likely liking lilacs lilies limber limits limped linear linens liners linger lining linked
linker liquid liquor listed listen liters litter little lively livers livery living lizard llamas
loaded loader loafer loaned loathe loaves lobbed locale locals locate locked locker locket locust
lodged lodger lodges logged logger lonely longed longer looked lookup loomed looped loosen looser
looted looter losers losing losses lotion louder loudly lounge lovely lovers loving lowers lowest
lugged lulled lumber lumped lunged lunges luring lurked luster luxury lyrics madame madden madder
madman maggot magnet magpie maiden mailed mainly majors makers makeup making malady malice mallet
mammal manage manger mangle maniac manned manner manors mantel mantle manual manure maples mapped
marble margin marina marine marked marker market maroon marrow martyr marvel mascot mashed masher
mashes masked masons master mating matrix matron matted matter mature mayhem mayors meadow meager
meaner medals meddle median medics medium medley meekly mellow melody melons melted member memoir
memory menace mended mental mentor merely merged merger merges merits meshed meshes messed messes
metals meteor meters method metric midday middle midway mighty milder mildew mildly milked milled
miller mimics miming minced minces minded miners mingle mining minnow minors minted minute mirage
mirror misers misery misfit mishap mislay misled missed misses mister misuse mitten mixers mixing
moaned mobile mocked models modern modest modify module molars molded molten moment monkey months
moored moping mopped morale morals morbid morphs morsel mortal mortar mosaic mosque mostly motels
mother motion motive motley motors mounds mounts mourns mouths movies moving mowers mowing muddle
muffin muffle mugged mumble murals murmur muscle museum musing musket mussel muster mutant mutate
muting mutiny mutter mutton mutual muzzle myriad myself mystic nabbed nagged nailed namely naming
napkin napped narrow nation native nature nausea nearby neared nearer nearly neater neatly nebula
nectar needed needle negate nephew nerves nested nestle netted nettle neuron neuter newest nibble
nicely nicest nicked nickel nieces nights nimble ninety ninjas nipped nipple nobles nobody nodded
noises nomads noodle normal nosing notice notify noting notion novels novice nozzle nuance nudged
nudges nugget number nursed nurses nutmeg nuzzle nylons obeyed object oblige oblong obtain occult
occupy occurs oceans octave oddest oddity offend offers office offset oiling oldest olives omelet
onions online onward oozing opaque opened opener openly operas oppose opting option oracle orange
orator orbits orchid ordeal orders organs orient origin ornate orphan others otters ounces outcry
outfit outing outlaw outlet output outrun outset outwit overdo owners owning oxides oxygen oyster
pacify pacing packed packer packet padded paddle pagers pagoda paints paired palace palate palest
pallet pamper pandas panels panics panted pantry papaya papers parade parcel pardon parent parish
parked parlor parody parole parrot parsed parses parson parted partly passed passes pasted pastel
pastes pastor pastry patent patios patrol patron patted patter pauper paused pauses paving pawing
paying payoff peaked peanut pearls pebble pecans pecked pedals peddle peeked peeled peeler peeped
peered pegged pellet pelted pelvis pencil penned people pepper perils period perish permit person
peruse pester petals petite petrol petted pewter phased phases phobia phoned phones photos phrase
pianos picked picker picket pickle pickup picnic pieced pieces pigeon piglet pigsty piling pillar
pillow pilots pimple pincer pining pinned pipers piping piracy pirate pistol piston pitied pities
pitted pivots pixels pizzas placed places placid plague plains planes planet planks plants plaque
plasma plated plates played player plazas pleads please pleats pledge plenty pliers plight plowed
plucks plumes plunge plural pocket podium poetic poetry points poison pokers poking police policy
polish polite polled pollen poncho ponder ponies poodle pooled poorer poorly poplar popped poring
porous portal porter portly posing possum postal posted poster potato potent potion potted potter
pounce pounds poured pouted powder powers praise prance pranks prawns prayed prayer preach prefer
prefix pretty preyed priced prices prides priest primal primed primer primes prince prints prisms
prison prizes probed probes profit prompt prongs proofs propel proper proses proved proven proves
prowls pruned prunes prying public pucker puddle puffed pulled pulley pulpit pulsed pulses pumice
pummel pumped punish pupils puppet purely purest purged purges purify purity purple purred purses
pursue pushed pusher pushes putrid putter puzzle python quacks quails quaint quaked quakes quarry
quarts quartz quaver queasy queens quench quests queued queues quiche quills quilts quirks quirky
quiver quizes quotas quoted quotes rabbit rabble racers racing racked racket radars radial radios
radish radius raffle rafter ragged raging raided raider rained raised raises raisin raking ramble
rammed rancid random ranged ranger ranges ranked ransom ranted rapids rapped rapper rarely rarest
rarity rascal rather ratify rating ration ratios rattle ravage ravens ravine raving rawest razors
reacts reader really realms reaped reaper reared reason rebate rebels reboot reborn rebuke recall
recede recent recess recipe recite reckon recoil record redder redeem redone reduce reeked reeled
refers refill refine reflex reform refuge refund refuse refute regain regard regime region regret
rehash reheat reigns reject rejoin relate relays relent relics relied relief relies relish relive
reload remain remake remark remedy remind remote remove rename render renews renown rental rented
renter reopen repaid repair repeal repeat repels repent replay report repose reread rescue resell
resent resets reside resign resist resort rested result resume retail retain retake retina retire
retold retort return reveal revere revert review revise revive revoke revolt reward rewind rework
rhymed rhymes rhythm ribbed ribbon richer riches richly ridden riddle riders ridges riding rifles
rigged rights ringer rinsed rinses rioted ripens ripest ripped ripple rising risked ritual rivals
rivers roamed roared roasts robbed robber robins robots robust rocked rocker rocket rodent rodeos
rogues rolled roller rookie roosts rooted roping roster rotary rotate rotted rotten rounds roused
rouses routed routes rovers rowing royals rubbed rubber rubble rubies rudder rudely rudest ruffle
rugged ruined rulers ruling rumble rumors rumple runner runway rushed rushes rusted rustic rustle
sacked sacred sadden sadder saddle safari safely safest safety sagged sailed sailor saints salads
salami salary saline saliva salmon salons saloon salted salute sample sandal sanded sander sanity
sapped sashes satire saucer sauces saunas savage savers saving savior savory sawing saying scalds
scaled scales scalps scarab scarce scared scares scarfs scenes scenic scents scheme school scoffs
scolds scones scoops scoots scopes scorch scored scorer scores scorns scours scouts scowls scrape
scraps scrawl scream screen screws scribe script scroll scrubs scruff sculpt scurry scythe sealed
seaman seance search seared season seated second secret sector secure sedans sedate seeing seeker
seemed seeped seesaw seethe seized seizes seldom select seller selves senate sender senior sensed
senses sensor sentry septic sequel sequin serene serial series sermon served server serves sesame
settle sevens severe severs sewage sewers sewing shabby shacks shaded shades shadow shafts shaggy
shaken shaker shakes shamed shames shanty shaped shapes shards shared shares sharks shaved shaven
shaver shaves shawls shears sheath sheets shells sherry shield shifts shifty shined shines shirts
shiver shoals shocks shoddy shoots shores shorts should shouts shoved shovel shoves showed shower
shrank shreds shrewd shriek shrill shrimp shrine shrink shroud shrubs shrugs shrunk sicken sicker
sickle sickly siding sieges siesta sieves sifted sighed sights signal signed silent silken silver
simile simmer simple simply sinful singer single singly sinker sinned sinner siphon sipped sirens
sister sitcom sitter sixths sizing sizzle skated skater skates sketch skewer skiers skiing skills
skimpy skinny skirts skulls skunks slacks slalom slants slates sleazy sledge sleeps sleepy sleeve
sleigh sleuth sliced slicer slices slider slides slight slings slinky sliver slogan sloped slopes
sloppy sloths slouch slowed slower slowly sludge slumps slurps slushy smacks smarts smears smells
smelly smiled smiles smirks smocks smoked smoker smokes smooth smudge smugly snacks snails snakes
snappy snared snares snarls snatch sneaks sneaky sneers sneeze sniffs snitch snoops snooty snooze
snored snores snorts snouts snowed snugly soaked soared sobbed soccer social socket sodden sodium
soften softer softly soiled solace solder solely solemn solids solved solver solves somber sonata
sonnet sooner soothe sorbet sordid sorely sorest sorrow sorted sorter sought sounds source sourer
sowing spaced spaces spades spared spares sparks sparse spawns speaks spears specks speech speeds
speedy spells spends sphere sphinx spiced spices spider spiked spikes spills spinal spines spiral
spires spirit spites splash spleen splice splint splits spoils spoilt spoken spokes sponge spongy
spoofs spooks spooky spools spoons spores sports sporty spotty spouse spouts sprain sprang sprawl
sprays spread sprees sprigs spring sprint sprite sprout spruce sprung spurns spurts spying squads
square squash squats squawk squeak squeal squids squint squire squirm squirt stable stacks staffs
staged stages stains stairs staked stakes staler stalks stalls stamps stance stands stanza staple
starch stared stares starry starts starve stated states static statue status staves stayed steady
steaks steals steams steamy steeds steels steeps steers stench stereo stewed sticks sticky stifle
stigma stills stilts stings stingy stinks stinky stitch stocks stocky stoked stokes stolen stomps
stoned stones stools stoops stored stores storks storms stormy stoves stowed strain strait strand
straps straws strays streak stream street stress strewn strict stride strife strike string stripe
strips strive strobe strode stroke stroll strong strove struck strung struts stubby studio stuffs
stuffy stumps stumpy stunts stupor sturdy styled styles stylus subdue sublet submit subset subtle
subtly suburb subway sudden suffer suffix sugars sugary suited suites suitor sulfur sulked sullen
sultan sultry summed summer summit summon sundae sunken sunlit sunned sunset superb supper supple
supply surely surfed surfer surged surges survey swamps swampy swarms swatch swayed swears sweats
sweaty sweeps sweets swells swerve swings swiped swipes swirls switch swivel swoons swoops swords
symbol syntax syrups system tables tablet tacked tackle tactic tagged tailed tailor taints takers
taking talent talked talker taller talons tamest taming tamper tandem tangle tanker tanned tanner
tapers taping tapped target tariff tartan tartar tassel tasted taster tastes tattoo taught taunts
tavern taxing teacup teamed teapot teased teaser teases teeter teethe teller temper temple tempts
tenant tended tender tendon tennis tenors tenths tenure tested tester tether texted thanks thatch
thawed thefts theirs themes theory thesis thighs things thinks thinly thirds thirst thirty thorns
thorny though thrash thread threat thrice thrift thrill thrive throat throne throng thrown throws
thrush thrust thumbs thumps thwart tiaras ticked ticker ticket tickle tidbit tidied tidies tigers
tiling tiller tilted timber timely timers timing tinder tinges tingle tinker tinkle tinsel tinted
tipped tiptoe tirade tiring tissue titles toasts toddle toffee toggle toiled toilet tokens tolled
tomato tomboy tomcat tongue tonics toning tonsil topics topped topple torque torsos tossed tosses
totals totems toucan touchy toupee toured toward towels towers towing toxins toying traced tracer
traces tracks tracts traded trader trades tragic trails trains traits tramps trance trashy trauma
travel treads treats treaty treble tremor trench trends trendy trials tribal tribes tricks tricky
trifle triple tripod trivia trolls troops trophy tropic trough troupe trouts trowel truant truces
trucks trudge trumps trunks trusts trusty truths trying tucked tugged tulips tumble tumult tundra
tuners tunics tuning tunnel turban turkey turned turnip turret turtle tussle tutors tuxedo tweaks
tweets twelve twenty twinge twirls twists twitch tycoon typing typist tyrant uglier ulcers umpire
unable unbolt unborn uncles unclog uncoil undone unduly uneasy uneven unfair unfold unfurl unholy
unhook unhurt unions unique unison united unites unjust unkind unless unlike unload unlock unmask
unpack unpaid unplug unread unreal unrest unripe unroll unruly unsafe unsaid unseen unsold unsung
unsure untidy untied unties untold untrue unused unveil unwell unwind unwise unwrap unzips upbeat
update upheld uphill uphold upkeep uplift upload uproar uproot upsets upshot upside uptake uptown
upward urchin urgent urging usable useful ushers utmost utopia utters vacant vacate vacuum valets
valley valued values valves vandal vanish vanity vapors varied varies vaster vastly vaults veered
vegans veiled velvet vendor veneer vented venues verbal verify vermin verses versus vessel vetoed
vetoes vetted viable victim victor videos viewed viewer vigils villas violet violin vipers virtue
vision visits visors vistas visual voiced voices volley volume voodoo vortex voters voting vowels
vowing voyage vulgar waddle wading wafers waffle wafted wagers wagged waging wagons wailed waists
waited waiter waived waiver waives waking walked walker walled wallet wallop wallow walnut walrus
wander waning wanted warble warded warden warmed warmer warmly warmth warned warped warren washed
washer washes wasted wastes waters watery wavers waving waxing weaken weaker weakly wealth weaned
weapon weasel weaved weaver weaves wedded wedged wedges weeded weekly weevil weighs weight welded
welder wetter whaler whales wheels wheeze whiffs whined whines whinny whirls whisks whisky whites
wholly wicked wicker wicket widely widens widest widget widows widths wields wiggle wigwam wilder
wildly willow wilted winced winces window winery winged winked winner winter wintry wipers wiping
wiring wisdom wisely wisest wished wishes wither within wizard wobble wobbly woeful wolves wombat
wonder wooden woolen woolly worked worker worlds worsen worthy wounds wowing wreath wrecks wrench
wretch wrings wrists writer writes writhe wrongs yachts yanked yapped yawned yearly yearns yelled
yellow yelped yields yodels yogurt yonder youths zapped zealot zebras zenith zigzag zinger zipped
zipper zither zodiac zombie zoning zoomed
