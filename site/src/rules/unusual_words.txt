ah aw ax eh em en er ex ha ho id lo ma om ow oy pa pi re uh um ye yo

aah abs ado aft aha ail alb ale alp alt amp app arf ark asp auk ave awl awn aye baa bah bam bap bio
biz boa bod boo bop bot bra bro brr bub bum bur cad cam caw cay cel chi col coo cos cox cud cur deb
dib doc doh don dos dud duh dun eco eek eft eke ell eon ere erg ern eta fen fey fez fie fob fop fro
gab gad gal gam gar gay gee git gnu gob goo hag hah hap haw heh hew hex hie hmm hob hod hon hoy huh
ick ilk ire irk ism jag jay jib jig jut kea ken kip koi lam lav lax lea lee lei leu lib loo lop lox
lye mac mag mar maw max med meg meh mew mic mil moa mod moo mum nah nan nay nee nib nil nit nix nob
non nth nub oaf obi ode oft ohm oho oik ole ooh orc ort ova pah pap par pep pic pip pis pix ply poi
pom pow pox pug pus pyx rad rah reb rec ref rem rep ret rev rho roc roe rue sac sax sec sex shh sib
sic sim sod sol sop sot sty sub sup tad tam tat tau taw ted tho thy tic til tis tog tom tor tsk tun
tup tut tux ugh umm ump ute veg vex vie vim vis wad wan wee wen wok woo wry yah yaw yay yea yen yep
yew yin yip yob yon yum yup zag zed zee zen zig zit

abed abet ably abut achy acme acne adze aeon afar agar agog ague ahem aide ails airy alas albs alee
ales alga alit alms aloe alps alum amen ammo amok amps ankh anon ante anti aped apps apse aqua aria
aril arks arty arum ashy asps auks aver aves avow awed awes awls awns axel axil axon ayah ayes baas
bade balk bane baps barb bard barf barm bate baud bawd bawl beau beck berg berm bevy bide bier bile
bilk bios blab blah blip bloc boas bode bods boll bolo bong bonk bony boon boor boos bops bosh bots
boxy bozo brad brae bran bras bray brie brig brio bros brut bubs bums bung bunt burb burg burl burr
burs butt cads calk cams cant capo carb carp cask caws cays cede cels chad chai chic chis chit chub
chug ciao cine clef clew clod clop cloy cobs coda cods coed coho coif coir coke cole cols coma comp
conk coop coos coot cosy cote coup cowl crag craw crud crux cuds cull curd curs cusp cuss cyan cyst
czar dace dada dado daft dais dale dals damn dank daub daws dean debs deco dell dews dewy dhow dibs
dike dill ding dins dint dirk diss diva docs dodo doer doff doge dojo dole dolt dona dons dope dopy
dork dorm dory doss dost dote doth dour dozy dram drat dray dreg drey drub duds duff dumb dung duns
duos dyad dyer dyne eave ecru edam eddy efts egad eked ekes ells emir eons ergo ergs erns erst espy
etas etch eves ewes eyre faun faux fava faze fens feta fete fiat fief fife fink flab flak flan flay
flit floe flog flub flue foal fobs foci fogy fops ford foxy frat fray froe funk furl fuzz gabs gads
gaff gaga gait gall gals gams gamy gaol garb gars gash gaur gawk gawp geek gees geld gene gent ghat
ghee gibe gild gilt gins gird gist gits glam glia glib glob glop glut gnat gnus goad gobs gong goof
goon goop goos gosh goth gout grad gran grog grok grot guff gunk gyre gyro haft hags hajj haka hake
hale hank hark hart hash hasp hath haws hays heck heft hell hemp hems hewn hews hick hied hies hilt
hind hiya hoax hobo hobs hock hods hoed holt homy hons hora hove hued hypo iamb ibex ibis icky idly
iffy ills inky iota irks isms jags jamb jape jays jean jibe jibs jigs jilt jink jinx jive jock joey
josh jowl judo junk jute juts kart kata kava keas keno kens kepi kern khan kill kine kink kins kips
kirk kith knap koan kohl kola kook kudo kudu lade lama lams lank lass lath laud lave laze leas leek
leer lees leis lest lido lien lieu lilt limn limy ling lino lira lire lisp lite loam loch loci loco
lode loge logy loin loll loon loos lope lops lory loup lour lout lows luau lube luff luge lulu lune
lust lynx lyre mace mach macs mage magi mags maim mana marc marl mars mart maul maws maxi mayo mazy
mead meds megs meld meme meow mesa meta mete mewl mews mica mics midi mien miff mike mils milt mini
minx mire miry miso moas mods moil mojo moke moll molt mono moos moot mora morn mote moue mown muds
muff mull mums muon murk muss mutt naan nada naff nana nans nape narc nard nary nave nays neap neep
ness nett nevi nibs nigh nill nite nits nobs nock noel noir nope nori nosh nova nubs nude nuke null
oafs oast obis oboe oche odes offs ogee ogle ohms oiks oink okra oleo olio onus onyx oops oozy opus
orca orcs orts oryx orzo otic oust ouzo ovum owly oxen oyez pacy pall paps para pard pare parr pars
pate peal pecs peen peke pelf pend pent peon peps perm pert peso phat phew pica pics pied ping piny
pion pips pipy pita pith pixy pleb plie plop pock poco poky poly pome pomp poms pone pong poop pope
posy pram prat prep prig prim prof prom prow psst puce pugs puja puke pule punk punt pupa puri purl
putt pyre pyro quad quag quay quid quin racy rads raga raja rand rani rapt rasp raze razz ream rebs
recs redo refs rems rend repo reps rets revs rhea rhos rial rick rife riff rile rill rime rimy ritz
rive roan rocs roes roil romp rood ropy rota rote roti roue rout roux rove rube ruck rued ruer rues
ruff rump rums rune runt ruse rusk ruth ryes sacs sago sans sari sass sate sawn scab scad scam scat
scow scry scud scum scut sect seer semi sept sera sere serf sett sexy shad shag shah sham shay shew
shim shiv shod shoo shul shun sibs sika sims sine sire skat skew skit skua slag slay sloe slog slub
slue smew smit smut snit snog snot sods sols soma soph sops sots souk sous soya spam spas spay spec
spew spiv spry spud stat stet stoa stye subs suck suds suet sumo sump sups sura suss swab swag swig
swot swum sync tact tads talc tamp tams tang tapa tare tarn taro tarp tats taus taws teak teat tech
teds teed teem teff temp tern thee thew thou thro thru tics tiff tike tiki till tils tine ting tipi
toed toff toga togs toke tole tome toms tong tony toon toot tope torc tori torr tors tort tory tosh
tote tout trad trey trig trod trog troy trug tsar tufa tuff tung tuns tups turf tuts tutu twas twee
twit tyke typo tyre tyro ulna umbo umps urea uric utes vail vale vamp vane vape veep vela veld vend
vert vial vibe vied vies viol vise vita viva vole wack wadi wads waif wain wale ware waxy weal weft
weir weka welt wend wens wets wham whap whee whet whew whey whig whir whit whiz whoa whop whys wile
wimp wino wisp wist wive woad woes woks wold womb wonk wont woof woos wort writ yack yang yawl yawp
yaws yeas yens yeps yeti yews yins yipe yips yobs yogi yoke yore yowl yuan yuck yule yurt zags zany
zebu zeds zees zeta zigs zing ziti zits zonk

aback abase abash abate abbey abbot abets abhor abode abort abuse abuts abyss acidy acmes acrid
adage adder addle adept adieu admin adobe adzes aegis aeons aerie affix afire afoot afoul agape
agars agate agave agues aider aides ailed aioli alder algae algal algas allay allot alloy aloes
aloha altos alums amass amens amigo amine amino amity amour amply ampul angst anime anion anise
ankhs annex annul anode anted antes antic antis antsy aorta apace aphid aping apish apnea appal
apses aptly aquas arbor ardor argon argot arias arils arras arson artsy arums ascot asker aspen
aspic assay aster astir atoll atone auger aught augur aunty aural avers avian avows awash awing
axels axial axils axiom axons ayahs azure baaed babel baled baler balks balms balsa banal bandy
banes barbs bards barfs barms basal baste bated bates batik batty bauds bawds bawdy bawls bayou
beamy beaus beaut becks bedew beech beefs beefy befit befog begat beget belay belie belle bergs
berms berth beryl beset besot betas betel bevel bezel bicep biddy bided bides bidet biers bigot
bijou biked biles bilge bilks binge bingo biome biota biped biter bitsy bitty blabs blase blear
bleep blent blips blitz bloat blocs bloke bloop blowy bluer blurb bobby boded bodes boffo bogey
boggy bolls bolos bolus boned boney bongo bongs bonks bonny booby boons boors booty booze boozy
borax borer borne boron bosom boson bosun botch bough boule bower bozos bract brads braes brans
brash brava bravo brays bream breve briar brier bries brigs briny brios bronc brood brunt bruts
buffo bulgy bulks bumph bungs bunts burbs burgh burgs burls burro burrs bursa bused butte butts
butty buxom bylaw byway cabal cabby cacao caddy cadge cadre cagey cairn calks calla calve calyx
campy canny canon canto cants capos carat carbs carer caret carny carob carom carps carte casks
caste catty caulk cavil ceded cedes chads chafe chaff chais chard chary cheep chert chide chino
chits chive chock choky chomp chows chubs chuck chuff chugs churl chute chyme cilia cinch cines
circa civet clack clade clary clefs clews clime cline clods clomp clops cloys cloze clued clunk
coati cocky codas codec coder codex coeds cohos coifs coirs cokes coles colic comas combo comer
comps conch condo coned coney conga conic conks cooed coops coots copse cored corer corgi corps
corse coses costa cotes coupe coups coven covet covey cowed cower cowls coxes coyly crags crake
crape craws credo creed creel creme cress crick crier crimp crock crone crony croon croup cruds
cruet cruse crypt cubby cubit culls cumin cupid curds curer curia curio curvy cushy cusps cutie
cutup cyans cyber cynic cysts czars daces dados daffy dales dally damns darer dater datum daubs
daunt deans debar debug decaf decal decor decry deice deify deign delis dells demur derby detox
deuce dhows dicer dicey dicta diked dikes dills dilly dimly dinar dingo dings dinky dints diode
dippy direr dirge dirks ditty ditzy divan divas divot divvy djinn dodgy dodos doers doffs doges
doggy dogma doily dojos doled doles dolly dolor dolts domed donee doozy doped dopes dopey dorks
dorky dorms doted doter dotes dotty dowdy dowel downy dowry dowse doyen dozer drake drams drays
drear dregs dreys drily droll dross drubs druid drupe dryad dryly ducal ducat duchy ducky duffs
dully dumpy dunce dungs duper duple durst dusky duvet dweeb dwelt dyads dyers eared eaten eaves
eclat ecrus edams edema edger edict edify educe egest egged egret eider eject eking eland elate
elegy elfin elide elver embed emcee emend emery emirs emote endow endue enema ennui ensue envoi
epoxy ergot ester ethos ethyl etude evens exalt extol exude exult eyres eyrie facet faker fakir
famed fames farad farce fared fauna fauns fazed fazes fecal feces feign feint felon felts femur
ferny feted fetes fetid fetus fezes fiats fibre fichu ficus fiefs fifes filch filer filet filmy
finis finks finny fiord firms firth fixer fjord flabs flack flail flans flays fleck fleer flits
floes flogs flora flout flubs flues fluky flume flunk fluty foals focal fogey foist folio folky
foots foray fords forgo forte fount foxed frack franc frats frays freer friar frier frizz froes
frond frump fryer fugal fugue fumer funks furls furor furze fusee fusty futon gabby gable gaffe
gaffs gaily gaits galas galls gamed gamey gamin gamma gammy gamut gaols garbs gassy gated gator
gaurs gauzy gavel gawks gawky gawps gazer gecko geeks geeky gelds gelid genes gents genus geode
germy getup ghats ghoul gibed gibes gilds gilts gimme girds girly girth gists giver gizmo glace
glean glitz globs glops gluey gluts glyph gnarl gnash gnats goads gofer golds golem golly gonad
goner gongs gonna gonzo goody gooey goofs goons goops goopy gored gores gorse goths gotta gouts
gouty grads grail gramp grans grebe greys grift griot gripe grist grits groat grogs groin grope
grots grout gruel grump guano guava guild guile guise gulag gulch gumbo gunky gunny guppy gushy
gusto gutsy gyres gyros hadst haiku hajjs hakas hakes halal haled haler hales hallo halva hammy
hanks hanky haply hared harem harks harpy harry harts hasps hater haute haves hawed hazed hazer
hazes heady hefts heist helix hells helms helve hemps henna hertz hewed hewer hexed hexes hicks
hider hijab hilts hinds hippy hirer hived hoagy hoary hobos hocks hoick hokey hokum holey holts
homed homer homey hooch hooey hoofs hooky horas horde horsy hotly hovel howdy hubby huffy huing
hullo humph humus hunky huzza hydra hydro hying hyped hyper hypes hypos iambs ichor icier icily
idiom idiot idler idyll ileum iliac imago imbue impel inane inapt inbox incus indie inept inert
infix infra ingot inker inlay inset inter intro inure ionic iotas irked islet jabot jaded jades
jambs jammy japan japed japes jaunt jawed jello jenny jetty jibed jibes jiffy jilts jimmy jingo
jinks jived jives jocks joeys joist jokey joule joust jowls jowly julep junco junks junky junta
jutes kabob kales kanji kapok kappa kaput karat karst karts katas kavas kazoo kebab keens kefir
kelps kenos kepis kerns ketch khaki khans kicky kiddo kiddy kills kinks kinky kiosk kirks kited
kluge knaps knave kneed knell knish knoll knurl koans kohls koine kolas kooks kooky korma kraal
krill krona krone kudos kudus kudzu laded laden lades lager laird laity laker lamas lamed lamer
lames lanai lapel larch lards largo larva lasso latex lathe latke latte lauds lavas laved laves
laxer laxly layup lazed lazes leach leafs leant leeks leers leery lefts lefty leggy legit lemma
leper letup levee liana libel licit lidos liege liens lifer liker lilts limbo limed limey limns
limos lings linos lints lipid lippy liras lisle lisps lithe litre liven livid llano loafs loams
loamy loath lobed locum locus lodes loess loges login logon loins lolls loner loons loony loopy
loped lopes lores loris lotto lotus loups lours louse louts lowed luaus lubed lubes lucks lucre
luffs luged luges lulus lumen lunes lupin lupus lurid lusts lusty lymph lynch lyrae lyres macaw
maces macro mafia mages maims malts mamas mamba mambo mamma manas maned manga mange mangy manna
manse manta marcs maria marls marly marts maser masse mater matey matte matzo mauls mauve maven
maxim maxis meads mealy meany mecca melds melee memes meows merle mesas meson meted metes metre
metro mewed mewls mezzo micas micro middy midge midis miens miffs mikes milch milts mimeo mimer
minim minis mired mires mirin misos miter mitre mixup mocha modal modem mogul moils moire mojos
mokes molls molly molts momma mommy monad mondo monos mooch mooed moony moots moper mopey moras
moray morel mores morns motes motet mothy motif moues moult mover mucks mucky muffs mufti muggy
mulct mulls muons murks muser musks musky musts muter mutts muzzy myrrh naans nabob nacho nacre
nadir naiad naked namer nanas napes nappy narcs nards natal natty naves navvy neaps neath neeps
neigh nerdy nervy netts newel newsy nexus niche ninny nippy niter nites nitro nitty nobby nobly
nocks nodal noels nohow noirs nonce nonet noris nosey noter novas nubby nudes nuked nukes nulls
numbs nymph oaken oakum oared oases oasts oaten obese oboes ocher oches ochre octal octet offal
ogees ogled ogler ogles oiler oinks okapi okays okras olden oldie oleos olios omega oomph opine
opium optic orate orcas oriel orris orzos osier ousts outdo outgo outre ouzos ovary ovate overs
overt ovine ovoid ovule owlet oxbow pacer pacey padre paean paled pales palls pally palsy pampa
paned panty papal papas pappy paras parch pards pared parer pares parka parrs parry passe pasty
paten pater pates patsy paver payed payee payer peaky peals peaty peens peeve pekes pekoe pelfs
penal pence penne peons peony peppy perms pesos pesto peter phage phial phish phlox picas piety
piked piker pilaf piney pings pinky pinto pinup pions pipit pique piste pitas piton pixie plait
plash plats plebe plebs plena plied plier plies plink plonk plops ploys plumb plunk pocks pocos
podgy poesy pokey poled polio polos polyp pomes pomps pones pongs pooch poops popes porks porky
poser posit posse potty pouty prams prang prate prats preen preps prexy prick prigs primo primp
prims prink prion prise privy profs promo proms prosy prows psych puces pudgy pujas puked pukes
puled pules pulps pulpy punks punky punts pupae pupal pupas puree purls putts pylon pyres pyros
pyxes quads quaff quags qualm quark quash quasi quays quell quern quids quins quint quire quoit
quoth radii radix radon ragas rajah rajas raker ramen rands randy rangy ranis rasps raspy rater
ratty ravel raver rayon razed razer razes reals reams rearm rebar rebid rebus rebut recon recto
recur recut redid redly redox redux redye reedy reeve refit rehab rehem reify relit remap remit
remix renal rends repot resat resaw resee resew resow retag retch retie retro revel revue rheas
rheum rhino rials ribby riced ricer rices ricks riffs rigor riled riles rills rimed rimes riser
ritzy riven rives rivet roach roans robed roger roils romps rondo roods ropey rotas rotes rotis
rotor roues rouge roust routs roved roves rowan rowel rower rubes ruble rucks ruers ruffs rugae
ruing rumba rummy rumps runes runic runts runty rupee ruses rusks rutty saber sable sabot sabre
sager sagos sahib saith sally salve salvo samba saner sappy saran sarge saris satay sated sates
satyr saute savoy sawer scabs scads scams scape scarp scats scion scows scram scree scrim scrip
scrod scrum scuba scuds scuff scull scums scurf scuts seamy sebum sects seder sedge sedum seers
segue semis senna sepal sepia sepoy seres serfs serge serif servo setts shads shags shahs shako
shalt shaly shams shank shays sheaf sheik shewn shied shier shies shill shims shire shirk shirr
shiva shivs shoed shoos shorn shrew shuck shuls shuns shunt shush shyer sibyl sided sidle sigil
sigma sikas silts silty sines singe sinus sired sires sisal sitar sited sixer sizer skald skats
skeet skein skews skiff skimp skink skint skits skive skuas skulk slags slake slave slays slews
slier slily sloes slogs sloop slops slubs slues slunk slyer smews smite smote smuts snafu snaky
snarf snark snick snipe snits snogs snood snook snoot snots snuck snugs softy soled solon somas
sonar sonny sooth soots sophs soppy sorel sough souks soupy sours souse sower soyas spacy spake
spall spams spank spasm spate spats spays specs spews spica spiel spiff spivs splay spoor sprat
sprog sprue spuds spume squab squib stagy stats stein stela stele steno stent stets sties stile
stint stoae stoas stoat stoic stoma stope strew stria strop strum stupa styes styli sucks sudsy
suede suets suety sulfa sully sumac sumps sunup suras surer swabs swags swain swale swami swank
sward swarf swash swath swede swigs swill swots sylph synch syncs synod synth tabla tacit taffy
taiga talky talus tamps tangs tansy tapas tapir tared tares tarns taros tarps tarry tarty tater
tatty taupe tawny taxer taxon teaks teals teats techy teems teeny teffs telex telly temps tenet
tenon tepee terns terra terry testy tetra thane theta thews thine thins thong thrip throb throe
thrum tibia tided tiffs tikes tikis tilde tiler tills tilth tines tings tinny tipis tippy titan
tithe tizzy toady toddy toffs togas toked tokes toles tomes tonal toner tongs tonne toons toots
toped topes toque torah torcs torrs torte torts torus toted toter totes touts towny trads trawl
treed treys triad trice trier trigs trike trill tripe trogs trope troth trove troys truer trugs
truss tryst tsars tubal tubby tubed tuber tufas tuffs tulle tumor tunas tungs tuple turbo turfs
turfy tusky tutti tutus tuxes twain twang tween twerp twill twiny twits twixt tykes typal typos
tyres tyros ulnar ulnas umami umber umbos umbra unapt unarm unary unbar unbox uncap unfed unfix
unity unman unmet unmix unpeg unpin unsay unset unwed upend upped ureas urine usurp uteri uvula
vagal vails vales vamps vanes vaped vaper vapes vapid varia vaunt veeps veiny veldt venal vends
verso verts verve vetch vexed vexer vexes vials viand vibes vicar viced villi vined viney viols
vireo vises vitae vivas vixen vizor voila voile voles vomit vying wacks wader wadis wahoo waifs
wains waken waker waled wales wanly wares warty washy waspy waxen waxer weals weeny weepy weest
wefts weirs wekas welsh welts wends wetly whack whams whaps wheal whelk whelm whelp whets wheys
whiny whirr whirs whish whist whits whizz whoop whops whorl whoso whump wight wilds wiled wiles
wimps winch wined winey winos wirer wisps withe wived wizen woads wolds wolfs wonks wonky wooed
wooer woofs wools woozy wormy worts wrack wrapt wreak wrest writs wryer wryly xenon xylem yacks
yahoo yangs yappy yawls yawny yawps yenta yetis yikes yipes yippy yobbo yogis yoked yokel yokes
yowls yuans yucca yucky yukky yules yurts zappy zebus zests zesty zetas zilch zings zingy zippy
zitis zonal zonks

abacus abased abases abated abates abbots abduct abhors abject abjure ablaze abodes aborts abrade
abseil abused abuser abuses acacia accede accost accrue acetic acidic acquit acuity acumen adages
adagio adders addict addled addles adduce adieus adjoin adjure admins adobes adroit adsorb aerate
aeries affine affray afield aflame afresh agates agaves ageism ageist ailing aiolis airbag airily
airman airway akimbo albeit albino alders alight alkali allays allots alloys allude alpaca alphas
alumni ambled ambler ambles amidst amigos amines aminos amoeba amoral amours ampere ampuls amulet
analog anemia anemic angina angora animes anions anises anneal annuls anodes anoint anomie anorak
antics aortas aphids apiary apiece aplomb apneas apogee appall appals append arable arbors arbour
arcane argons argots argyle aright arisen armada armlet armour arrant arsons artful ascots ashlar
aslant aspens aspics assail assays astern asters astral atolls atomic atonal atoned atones atrium
attune augers augurs augury aurora auteur autism avails avatar averse aviary avidly avowal avowed
axioms azalea azures baaing babels baddie badged bagful bagger bailer bailey balboa baleen baling
balked balsam balsas banger bangle bantam banyan baobab barbed barded barfed barfly barged barium
barker barman barony barrio barrow basalt basher basics basset basted bastes bather bathos batiks
bating batten bauble bawled bayous beadle beaned beanie bearer beauts becalm bedeck bedews bedlam
bedpan bedsit beefed beeper befall befell befits befogs befoul begets begone behead beheld behest
belays belfry belied belies belike belles beluga bemoan bemuse bender benign benumb berate bereft
berths beryls besots bested bestir bestow betels betide bettor bevels bevies bewail bezels biased
biases biceps bidden bidets biding biffed bigamy bigots bigwig bijous biking bilged bilges bilked
billed billet binged binger binges bingos biomes bionic biotas biotic bipeds birder birdie bisect
bisque bistro biters bitmap blanch blears bleary bleeps blintz blithe bloats blokes bloods bloops
blotto blowup bluest bluish blurbs boated boater bobble bobcat bodega bodice boding bodkin boffin
boffos bogeys boggle bolero bolter bomber bonbon bonged bongos boning bonito bonked bonsai boogie
bookie boomer bootee bootie boozed boozer boozes bopped bopper borers borons borzoi bosoms bosons
bosuns botfly boughs bougie boules bowers bowery bowleg bowman bowwow boxcar bracer bracts braise
bratty brayed breams breast breech breves brevet briars briers briery brined brines broach brogue
broils brolly bronco broncs broods broody broths browny bruins brunts budgie buffed buffos bugled
bugler bulgur bulked bumble bummed bummer bumphs bunged bunion bunked bunted buoyed burble burghs
burgle burlap burled burley burred burros bursar busboy busker busted buster butane butted buttes
buxoms bylaws byline byplay byroad byword cabala cabals cabana cabbie cabled cacaos cached caches
cachet caddie cadged cadger cadges cadres caftan cagier cagily caiman cairns cajole calico caliph
callas callow calved camber canape canard cancan cancer candor canker canned canner canoed canola
canons canted canton cantor cantos captor carafe carats carboy carded carder careen carers carets
carhop caries carnal carobs caroms carpal carped carpel carper carrel carter cartes casaba casein
cassia caster castes castor catgut catkin catnap catnip catsup caucus caudal caulks causal caveat
cavils cayman ceding celiac censer centre cerise cervix chafed chafes chaffs chaise chancy chanty
chards chasms chaste cheeps cheque cherts chewer chided chides chinos chintz chippy chirpy chitin
chives chocks choker choler chomps choosy choral chorea chowed chrism chucks chuffs chummy chumps
churls chutes chymes cicada cilium cirque cirrus citron civets civics clacks clades clamor clanks
claque claret clayey clefts cleric clevis clewed cliche climes clines clingy clique cloaca cloche
clomps clonal clouts cloven cloyed clozes clubby cluing clunks clunky coaled coatis coaxer cobalt
cobble coccyx cockle coddle codecs coders codger codify coerce coeval coffer cogent cognac cohere
cohort coifed coiner colics collie colour comber combos comely comers comfit comity commie concha
condom condos confab congas conger conics coning conked conker consul cooing cooped cooper cootie
copped copses copter copula corbel corded cordon corers corgis coring corker cornea corned corona
corpse corpus corses cortex corvid cosign cosine cosset costar costas costly cotter coulee coupes
covens covets cowers cowing cowled coyest cozier cozily craggy crakes crapes crated cravat craven
crawly crazed crazes creche credos creeds creels cremes creole crewed crewel cricks criers crimps
crimpy croaky crocks crocus crones croons crotch croups croupy cruddy cruder cruets crumby crummy
cruses cruxes crypts cubism cubist cubits cuboid cudgel cuffed culled cumins cupful cupids cupola
curacy curare curate curded curers curias curios curler curlew curtly cuspid cussed cusses cutely
cutesy cuties cutoff cutout cutups cybers cyborg cyclic cygnet cynics cypher cystic dactyl daemon
dahlia daises damask damned damply damson dander dandle danish dapple darers darner darter dasher
daters dative datums daubed dauber daunts daybed deader dearie dearth debark debars debase debone
debugs debunk decafs decals decamp decant decker decors deeded deejay defame defile defray dehorn
deiced deicer deices deigns deject delude delver demean demist demure demurs dengue denier denude
depute deride dermal dermis descry desist despot detent detune devoid dewlap diadem dialer dialog
diatom dibble dicker dictum diddle diddly dieter diking dilate dimwit dinars dinged dinger dingle
dingos dinkum dinted diodes dipole direly direst dirges dirndl disbar discus dissed disses distil
disuse dither dittos divans divest divots djinns doable docent docker docket dodder dodger doffed
dogged doggie dogleg dogmas doling dolled dolmen dolors doming donees dongle donjon donned doodad
doofus dopier doping dories dormer dorsal dosser dosses dotage dotard doters doting doubly doughy
dourly douser dowels downer dowsed dowser dowses doyens dozers dozily drably drachm drafty drakes
draper drawls dressy driest drippy drogue drolly dropsy drover drowse drudge druids drupes dryest
dubbin ducals ducats ducted duffed duffel duffer dugong dugout dulcet dumber dumbly dumper dunces
dunged dunker dunned duples duress durian dustup duvets dweebs dyadic earbud earful earlap earner
eatery echoic eclair eclats eczema eddied eddies edemas edgers edgier edgily edicts educed educes
eerier eerily efface effete effigy efflux effuse egests eggcup egging eggnog egoism egoist egress
egrets eiders ejects ekings elands elated elates elicit elided elides elixir eloper elvers elvish
embalm embank embeds emboss emcees emends emetic emigre emoted emotes enamor encamp encase encyst
endear endive endows endued endues enemas enfold enjoin enlace enmesh enmity enrobe ensign ensued
ensues entomb entrap entree envois enwrap enzyme epilog equine ergots ermine errant errata ersatz
eschew escrow espied esprit esters etcher ethane ethnic ethyls etudes eunuch eureka evader evilly
evince exacts exalts exhort exhume exodus expend expiry extant extern extols exuded exudes exults
eyeful eyeing eyelet fabled facets facile faerie fakers fakery fakirs fallow faming famish fanboy
fandom fanged farads farces farina faring farrow fascia fatted faunal faunas favour fawned fawner
fazing fealty fecund feigns feints feisty feller felons felted femurs fennel ferric fervid fescue
festal feting fetish fetter fettle feudal feuded fewest fibbed fibber fibres fibril fibula fichus
fiddly fiesta filers filets filial fillip finery finial finned fiords firkin firmed firths fisted
fitful fixers fixity fjords flacks flacon flagon flails flakey flambe flamer flange flawed flaxen
flayed flayer flecks fledge fleecy fleers flexor flinty flirty floaty floras floret florid florin
flossy floury flouts fluffs flumes flunks fluted flyway foaled fobbed fogies foible foiler foists
foliar folios folksy foment fondle footed footer footie forays forbad forded forego forgos formic
fortes fouler foully founts foxier foxily foxing fracas fracks fraise framer francs frappe frayed
freaky freest fresco friars friary friers frieze frisks frizzy fronds froths frowsy frumps frumpy
fryers fuddle fudged fudges fugues fulmar fumers fumier fungal funked furies furled furore furors
furzes fusees fusser futons futzed gabbed gabble gabled gables gadded gaffed gaffer gaffes gaggle
gaiety gainer gaited gaiter galena galled galoot galosh gambol gamely gamete gamine gaming gamins
gammas gammon gamuts ganged ganger gangly gannet gantry gaoler gapped garbed garble garish garner
garret gasbag gashed gashes gasify gasper gateau gating gators gauche gaucho gauger gavels gawked
gawker gawped gayest gazers geckos geezer geisha gelato gelded genera genial genome gentry geodes
gerund getups gewgaw ghetto ghouls gibber gibbet gibbon gibing giblet gigged giggly gigolo gilded
gilder gimbal gimlet ginkgo girded girlie girths givers gizmos glaces glazer gleamy gleans glibly
glitzy gloved glower glumly gluten glyphs gnarls gnarly gnomic gnomon goaded goalie goatee gobbed
gobbet godson gofers goggle goiter golems gonads goners gonged goober goodie goodly goofed googol
gooier goosed gooses gorgon gorier gorily goring gorses gothic gotten gouger grabby grails gramme
gramps grange gratin gratis graved graven graver grayer grazer grebes greyed grifts grimed grimes
griots griped gripes grippe grists groats groins groped gropes grotty grouts gruels grumps grungy
guanos guavas guffaw guilds guiles guinea guised guises gulags gulled gullet gumbos gunman gunmen
gusher gusset gusted gustos gypsum gyrate hackle haggis haikus hairdo halals haling halite hallos
hallow haloed halvas halved hangup hanker hansom happed harass harems haring harked harken harped
harper hashed hashes hasped hasted hastes hatbox haters hatpin hauler haunch hawing hawked hawker
hawser hazers hazier hazily hazing hazmat hearer heaver hedger heehaw heeled hefted heifer heists
helmed helved helves hempen henbit hennas hepcat herder herein hereof hereto hernia heroin hewers
hewing hexing heyday hiatus hiders hinter hipper hirers hitman hitter hiving hoagie hoaxed hoaxer
hoaxes hobbit hobnob hocked hoeing hogged hogtie hoicks hokums holdup holier hombre homers homier
homily homing hominy honcho honeys honker honour hooded hoodoo hoofed hoofer hookah hookup hooped
hooper hoopla hoopoe hooter hoover hordes horned horsey hosier hotbed hotdog hotpot hovels howdah
howler hubbub hubris hugely hugest hugger hulked hulled hullos humbly humbug hummer hummus humors
humour humped hurler hurrah husked husker hussar hydras hydros hymnal hyping iambic ibexes ibises
icebox icecap iceman iciest iconic ideate idiocy idioms idiots idlers idlest idylls imaged imagos
imbibe imbued imbues immure impels impish impost impugn impute inborn inbred incant incise incite
indict indies indite induct infamy infill infirm inflow influx ingest ingots inhere inkers inkjet
inkpot inlaid inline inmost inrush inseam insets insole instar instil inters intone intros intuit
inured inures iodide iodize ionize ipecac ireful irking ironer islets isobar isomer issuer jabber
jabots jading jalopy jammer japans japing jasper jaunts jawing jazzed jazzes jejune jellos jerkin
jested jetlag jetsam jibbed jibing jigged jigger jiggly jilted jingly jingos jinked jinxed jinxes
jitney jitter jiving jobber jocose jocund joggle joiner joists joshed joshes jotter joules jounce
jousts judder jugful juiced juicer jujube juleps juncos junked junker junket junkie juntas jurist
justly jutted kabobs kaftan kahuna kaiser kanjis kaolin kapoks kappas karats karmic karsts kazoos
kebabs keeled keened kelpie kelvin kenned kerned khakis kibble kibitz kibosh kidder kiddie kiddos
kidnap killed killer kilter kingly kinked kiosks kipper kirsch kirtle kismet kitbag kiting kitsch
klaxon kludge kluges klutzy knaves knells knifed knifes knobby knolls knurls koines kopeck kormas
kowtow kraals kraken krills kronas kroner krones kudzus labial labile labour lacier lackey lactic
lacuna laddie lading ladled lagers lairds lakers lambda lambed lamely lamina laming lammed lanais
lanced lancer lancet landau lapdog lapels lappet larded largos lariat larked larvae larval lasher
lasses lassie lassos lastly lateen lathes latish latkes lattes laving lawman laxity layoff layups
lazier lazing leaden leafed leaper learnt leaven leaver lecher lector leered leeway legate legato
legume lemmas lenity lepers leptin lepton lessee lessor letups levees levied levies lewdly liaise
lianas libels libido lichen licker lidded lieder lifers ligand ligate lignin likens likers lilted
limbed limbos limier liming limned limpet limpid limply linage linden lineal lineup lingua linnet
lintel lipase lipids lisles lisped lisper lissom lister litany litchi litmus litres livens llanos
loafed loaner lobing lobule loches locums lofted logier logins logjam logoff logons logout lolled
lollop loners loofah looker looper loosed looses loping lopped lopper loquat lorded lordly lories
lottos louche loured loused louses louted louver louvre lowboy lowing lowish lubber lubing lucent
lucked luffed lugger luging lumens lummox lunacy lunate lupine lupins lurker lushes lushly lusted
lustre lutein lyceum lychee lymphs lynxes lyrist macaws maches macros madcap madras maenad mafias
magnum mahout mailer maimed maimer malign mallow malted mambas mambos mammas mammon manana manful
manges manila manioc mannas manque manses mantas mantis mantra maraca maraud markup marled marlin
marmot marque marred marshy marten martin masers masque massed masses massif masted mastic maters
matins mattes matzos mauled mauler mavens maxima mayday mayfly meagre mealie meanie meanly measly
meccas medial medico medusa melded melees melter menage mender menial mensch meowed mercer merino
merles merlin merlot merman mescal mesons methyl metier meting metres metros mettle mewing mewled
mezzos miasma micron micros midair midden midges midrib miffed mights mignon mikado milady milden
milieu milker millet milord mimeos mimers mimosa mincer minder minima minims minion minter minuet
minxes miring mirins miscue misdid mishit missal missus misted miters mitres mixups mizzen moaner
mobbed mochas mocker modals modems modish modulo moguls mohair moiety moiled moires molder molest
molted mommas monads monger monies monism monody mooing mooned mooted mopeds mopers moppet morass
morels morgue morose morrow mosher motets motifs motile mottle mouldy moults moused mouser mouses
mousse mouthy movers mucked mucous mudded muftis mugger mukluk mulcts mulish mullah mulled mullet
mummer mumper munchy murder muscat musers mushed musher mushes muskeg muskox muslin mussed musses
mutely muumuu myopia myopic myrrhs myrtle mythic mythos nabobs nachos nacres nadirs nagger naiads
nailer naiver namers napalm napper narced narwal natant natter naught neaten neaths necked needer
neighs nerved nether newbie newels newish newton niacin nicety niches niggle nigher nimbly nimbus
nimrod nipper niters nitric nitros nitwit nobble nobler nocked nodule noggin noised nonage nonces
nonets nonfat noosed nooses noshed noshes nosier nosily notary noters nougat nought novena nubbin
nubile nuclei nudism nudist nudity nuking numbed numbly nuncio nutria nutter nymphs oafish oaring
oboist obsess obtuse ocelot ochers ochres octane octets ocular oddish odious oeuvre offals offing
oglers ogling ogress oilcan oilers oilier oinked okapis okayed oldies omegas onrush onside onuses
onyxes oodles oolong oozier opiate opined opines optics optima opuses orally orates orchis ordain
oriels oriole orison ornery orrery oryxes osiers osmium osprey ossify ostler otiose ousted ouster
outage outbid outbox outdid outdos outfox outlay outlie outran outrig outsit overly ovoids ovules
owlets owlish oxalic oxbows oxcart oxford oxided oxtail pablum pacers pacier padder padres paeans
paella paging pained palely paling palled pallid pallor palmed paltry pampas panama pander panged
panned panzer papacy papery papist papped parers pariah paring parity parkas parlay parley parred
parsec parser passel passer passim pastie patchy patens paters patina patois paunch pavane pavers
pawned pawpaw payday payees payers payola payout peachy peahen pealed pearly pebbly pectin pedant
pedlar peened peeper peeved peeves peewee pekoes pelvic penman pennes pennon penury pepped peptic
perked permed peseta pestle pestos petard peters petrel phages phasic phenol phenom phials phlegm
phloem phoebe phoney phonic phooey photon phylum physic piazza pickax piddle pidgin piffle pigged
pigpen pikers piking pilafs pileup pilfer pimply pinata pineal pinged pinion pinked pinker pinkie
pinkly pinner pintos pinups pipits pipped pippin piqued piques piquet pistes pitier pitman pitons
pixies placer plaice plaint plaits planar planed planer platen plebes pleura plexus pliant plinks
plinth plonks plough plover plucky plugin plumbs plumed plummy plumps plunks plunky plying pocked
podded pointy poised poises pokier polder polies poling polios polity poller pollex polyps pomade
pomelo pommel pompom ponged pooped popgun popish poplin popper poppet porker ported posers poseur
posher posits posses posset potash potboy pother potpie pouffe powwow prangs prated prater prates
praxis precis preens premed prenup prepay preppy preset presto pretax prewar pricey pricks prided
primly primps prinks prions priory prised prises prissy privet prized prober prolix promos pronto
propyl proton pruner pseudo psyche psycho pueblo puffer puffin puking puling puller pullet pulped
pulsar pumper punchy pundit punier punned punnet punted punter pupate pupped purdah pureed purees
purger purism purist purled pursed purser purvey pushup putsch pylons pyrite quaffs quahog quaker
qualms quanta quarks quarto quasar quells querns quiets quince quinoa quints quires quoits quorum
rabies raceme racial racier racily racism racist racoon radian radium radons raffia rafted ragbag
raglan ragout ragtag railed raiser rajahs rakers rakish ramens ramify ramjet ramped ramrod rancor
ranker rankle rankly ranter rapier raptly raptor rarefy raring rasher rashly rasped raster ratbag
raters rattan ratted ratter ravels ravers ravish rayons razers razing razzed razzes razzle reamed
reamer rearms rebars rebids rebind rebook rebuff rebuts recant recaps recast recons recoup rector
rectos recurs recuse recuts redact redcap redden redial redoes redraw redyed redyes reecho reefed
reefer reeler reeves refile refits reflow reflux refold refuel regale regent reggae regrow rehabs
rehang rehear rehems rehire reined reiver relaid relist remade remand remaps remelt remiss remits
remold remora renege rennet repack repast repave repine replan repots repute resale reseal reseat
reseed resees resend resews reshow resize resold resows retags retell retest retied reties retile
retime retook retool retros retted retype reused reuses revamp revels revile revues revved rewash
rewire reword rewrap rheums rheumy rhinos ribald ricers ricing ricked ridged riffed riffle rifled
rifler rifted rigger rigors rigour riling riming rimmed ringed rioter ripoff ripper ripsaw risers
risque rivets riving roadie roamer roarer robing rococo rogers roiled romped romper rondos roofed
roofer rooked roomed roomer roomie rooter ropier rosary rosier rosily rotgut rotors rotund rouble
rouged rouges roughs rousts router rouxes roving rowans rowels rowers rubato rubled rubles rubric
ruched rucked ruckus rueful ruffed ruiner rumbas rumour rumpus runnel runoff rupees rusher russet
rutted sabers sables sabots sabres sachem sachet sacker sacral sacrum sadism sadist sagely sahibs
sailer salaam sallow salved salver salves salvos sambas samosa sampan sanely sapper sarans sarges
sarong sashay sashed sassed sasses sateen sating satrap satyrs sauced savant savors savour sawers
sawfly sawyer scabby scalar scaler scampi scamps scanty scapes scarps scathe scatty schema schism
schist schlep scions sconce scoped scotch scrags scrams screed screes screwy scries scrimp scrims
scrips scrods scrums scubas scuffs sculls scummy scurfs scurvy seabed sealer seamed seaway sebums
secant secede seders sedged sedges seduce sedums seeded seeder seemly segued segues selfie senile
sennas senora sensei sepals sepsis septet septum serape seraph serges serifs servos setter sexism
sexist sextet sexton shakos shaman shandy shanks shaper sharer sharps sheafs sheeny sheikh sheiks
shekel shelve sherpa shiest shills shimmy shiner shinny shires shirks shirrs shivas shofar shogun
shooed shored shorty shrews shrift shrike shrive shtick shucks shunts shyest shying sibyls sidled
sidles sieged sienna sierra sieved sifter sigils sigmas signee signer signet silage silica silvan
simian simper sinewy singed singes siring sirrah sisals siskin sitars siting sixers sizers skalds
skeets skeins skerry skewed skiddy skiffs skimps skinks skints skived skives skivvy skulks skycap
slaked slakes slangy slated slaved slaver slaves slayer sleaze sleeks sleets sleety slewed slicks
slimed slimes slinks slippy sloops slough sloven sluice slummy slurry slyest smarmy smarty smelts
smiler smiley smirch smithy smoggy smokey smooch smudgy snafus snaggy snaked snarfs snarks snarky
snarly snazzy snicks sniffy sniped sniper snipes snippy snivel snobby snoods snooks snoopy snoots
snorer snotty snuffs snuffy soaker soaped sobers socked sodded soffit softie soiree soling soloed
solons solute sombre sonars sooted sopped sorels sorrel sortie soughs souped soured sourly soused
souses soviet sowers spacer spacey spaded spalls spanks sparer sparky spasms spated spates spavin
spayed specie speedo spewed spewer spicas spiels spiffs spiffy spigot spinet spinny spired spited
splats splays spline splosh spoors spored sprats sprier spries sprogs sprues spryly spumed spumes
spunky sputum squabs squall squibs squish stably stager stagey stalag stamen stanch starer stasis
stater stator staved stayer steins stelas steles stenos stents steppe sterns stiffs stiles stints
stoats stodge stodgy stogie stoker stolid stomas stoner stooge stoped stopes storey strafe strata
strews stripy strops strums stucco stupas stupid styler stymie subbed suborn subpar succor sucked
sucker suckle suedes sulfas sulker sumacs sunbed sunder sundry sunhat suntan sunups supped surety
surtax sussed susses suture svelte swains swales swamis swanks swanky swards swathe swaths swedes
swills swirly swishy swoosh sylphs sylvan synods synths syrupy tabard tabbed tablas tabled taboos
tacker tagger tahini taigas taipan talcum tallow tamale tamely tamped tampon tangly tangos tanked
tannic tannin tantra tapirs tapper taring tarmac tarpon tarred tarsal tarsus tarted tartly tasked
tatami taters tatted tatter tattle tauten tautly tawdry taxers taxied taxman taxons teabag teasel
teches techie techno tedium teeing teemed teensy teepee telnet temped tempeh tenets tenner tenons
tenpin tensed tenses tensor tented tenter tepees tercet termly terras terror terser tetchy tetrad
tetras thanes thawer theism theist themed thence thetas thieve thongs thorax thrall thresh thrips
throbs throes throve thrums thwack thymus tibial tibias tidier tidily tiding tiepin tiered tiffed
tiffin tights tildes tilers tilter tilths timbre tinged tingly tinier tinkly tinned tinpot tipper
tippet tipple tiptop tisane titans tithed tither tithes titled titter tittle toasty tocsin toecap
toeing toerag togged toking tomtit toners tonnes tooled tooted tooter toothy tootle toping topper
toques torahs torero toroid torpid torpor torrid tortes tosser tossup toters toting totted totter
touche toughs tourer tousle touted towhee townie trawls trepan triads triage triced trices tricot
triers trikes trilby trills trimly triode tripes triton triune trivet troika troped tropes troths
troves truest truism trysts tubbed tubers tubful tubing tubule tucker tuffet tufted tulles tumors
tumour tuneup tuples turbid turbos turbot tureen turgid turner tusked tusker tutted tuttis twangs
twangy tweedy tweeze twerps twiggy twills twined twines twirly twisty twofer tympan typhus typify
uglify ulster ultimo umamis umbers umbras umlaut unarms unbars unbend unbent unbind uncaps unclad
uncool uncork uncurl undead undies undoes unease unfelt unfree unglue unhand unisex unkept unlace
unlink unmade unmake unmans unmoor unpegs unpick unpins unseal unseat unsent unshod unsnap unstop
untame untuck unwary unworn unyoke upcast upends upland uplink upmost uppity uprate uprise uprose
uprush upsell uptick upturn upwind urbane ureter urinal ursine usurer usurps uterus uvulas vagary
vainer vainly valise valour valuer vamped vapers vaping vapour varlet vassal vatted vaunts vector
veined veldts vellum velour venial venous verged verges verily verity vernal versed versos vertex
verves vesper vestal vested vestry vexers vexing viands vicars viking vilely vilest vilify vining
vinous virago vireos virgin virile visage viscid vitals vixens vizier vizors vogued vogues voided
voider voiles vomits votary votive voyeur wadded waders waggle wahine wahoos wailer wakens wakers
waling walkup wampum wangle wanton wapiti warder warier warily warmup warper warred warted waster
wattle wavier waxers waxier waylay weaner wearer webbed webcam wedgie weeder weenie weensy weeper
weirdo weired welkin welled welted welter wended wether wetted whacks whacky whammy wharfs wheals
wheezy whelks whelms whelps whence wherry whiled whiles whilst whimsy whiner whirrs whists whiten
whiter whizes whoops whoosh whorls whumps wiener wifely wigged wiggly wights wilful wilier wiling
willed wimped wimple winded winder winger wining winker winkle winnow wirers wirier wisers wisher
withal withes wiving wizens wolfed wooded woodsy wooers woofed woofer wooing worded wormed worser
wracks wraith wrasse wreaks wrests wright wursts wyvern xenons xylems yacked yahoos yakked yammer
yapper yarned yarrow yawled yawped yeasts yeasty yeller yelper yenned yentas yeoman yeomen yipped
yippee yobbos yokels yoking yowled yuccas yuppie zaftig zagged zanier zapper zephyr zeroed zeroes
zested zester zigged zinged zinnia zircon zonked zygote
