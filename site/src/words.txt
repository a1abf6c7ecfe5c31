# The word list. A word has the tag of every section that it stands in.
# Words are singular, and have 3, 4, 5 or 7 letters, since those are the lengths in the grids.

[animal]
ANT APE ASP AUK BAT BEE BOA BUG CAT COB COD COW CUB CUR DAB DOE DOG EEL EFT ELK EMU EWE FLY FOX GNU
HEN HOG JAY KID KOI NAG NIT OWL PET PIG PUG PUP RAM RAT RAY ROE SOW TOM YAK
BEAR BIRD BOAR BUCK BULL CALF CARP CHUB CLAM COLT COOT CRAB CROW DEER DODO DOVE DUCK FAWN FISH FLEA
FOAL FOWL FROG GNAT GOAT GRUB GULL HAKE HARE HART HAWK HIND IBEX IBIS KITE KIWI LAMB LARK LION LOON
LYNX MARE MINK MITE MOLE MOTH MULE MUTT NEWT ORCA PIKE PONY PUMA RHEA ROOK SEAL SLUG SOLE STAG SWAN
TEAL TERN TICK TOAD TUNA VOLE WASP WOLF WORM WREN
ADDER APHID BEAST BISON BREAM CAMEL CHICK CHIMP COBRA CORAL CORGI CRANE DINGO DRAKE EAGLE EGRET
EIDER FILLY FINCH GECKO GOOSE GREBE HERON HIPPO HORSE HOUND HYENA KOALA KRILL LARVA LEECH LEMUR
LLAMA LOACH LOUSE MACAW MIDGE MOOSE MOUSE OTTER PANDA PERCH POOCH PRAWN PUPPY QUAIL RAVEN RHINO
ROBIN SABLE SHARK SHEEP SHREW SKATE SKINK SKUNK SLOTH SNAIL SNAKE SNIPE SPRAT SQUID STEED STEER
STOAT STORK SWIFT SWINE TABBY TAPIR TIGER TROUT VIPER VIXEN WHALE WHELK ZEBRA
ANCHOVY AXOLOTL BUFFALO BULLDOG BULLOCK BUZZARD CARIBOU CATFISH CHAMOIS CHEETAH CHICKEN CRICKET
DOGFISH DOLPHIN FIREFLY GAZELLE GIRAFFE GORILLA GOSLING GRIZZLY HADDOCK HALIBUT HAMSTER HERRING
KESTREL LEOPARD LIONESS LOBSTER MALLARD MAMMOTH MANATEE MASTIFF MEERKAT MONGREL MUSTANG NARWHAL
OCTOPUS OPOSSUM OSTRICH PANTHER PEACOCK PELICAN PENGUIN PIRANHA POLECAT RACCOON REPTILE ROOSTER
SARDINE SCALLOP SEAGULL SKYLARK SPANIEL SPARROW SWALLOW TADPOLE TERMITE TERRIER TIGRESS VULTURE
WAGTAIL WALLABY WARBLER WARTHOG WHIPPET WHITING WILDCAT

[plant]
ASH BAY BOX BUD BUR ELM FIG FIR HAY HOP IVY LOG NUT OAK OAT PEA PIP POD RUE RYE SAP SOD TEA YAM YEW
ALOE BARK BEAN BEET BULB BUSH CANE CONE CORN CROP DILL DOCK FERN FLAX HEMP HERB HUSK IRIS KALE KELP
LEAF LEEK LILY LIME MINT MOSS OKRA PALM PEAR PINE PLUM REED RICE ROOT ROSE RUSH SAGE SEED SLOE STEM
TREE TURF TWIG VINE WEED WOOD
ACORN ALDER APPLE ASPEN ASTER BASIL BEECH BERRY BIRCH BLOOM BOUGH BRIAR BROOM CEDAR CHIVE CRESS
DAISY ELDER FROND GORSE GOURD GRAPE GRASS HAZEL HEDGE HOLLY LARCH LEMON LILAC LOTUS LUPIN MAIZE
MANGO MAPLE MELON OLIVE ONION PANSY PEACH PEONY PETAL PLANT POPPY ROWAN SEDGE SHOOT SHRUB STALK
STRAW THORN THYME TULIP WHEAT YUCCA
ANEMONE APRICOT BEGONIA BLOSSOM BRACKEN BRAMBLE BULRUSH BURDOCK CABBAGE CATMINT COCONUT CONIFER
COWSLIP CYPRESS FOLIAGE FREESIA HEATHER HEMLOCK HICKORY JASMINE JUNIPER LETTUCE LOBELIA MUSTARD
OREGANO PARSLEY PARSNIP PETUNIA PUMPKIN RAGWORT REDWOOD RHUBARB SAFFRON SAPLING SEAWEED SPINACH
THISTLE TUSSOCK VERBENA

[food]
ALE BAP BUN COD DIP EGG FIG GIN HAM ICE JAM LOX NUT OAT OIL PEA PIE POP ROE RUM RYE SOY TEA YAM
BEAN BEEF BEER BEET BRAN BREW BRIE CAKE CHIP CHOP CLAM COLA CORN CRAB CURD DATE DILL DISH DUCK FETA
FISH FOOD GRUB HAKE HASH HERB KALE KIWI LAMB LARD LEEK LIME LOAF MALT MASH MEAD MEAL MEAT MILK MINT
MUSH NOSH OKRA PATE PEAR PLUM PORK PORT RICE RIND ROLL RUSK SAGE SAGO SALT SLOE SODA SOLE SOUP SPUD
STEW SUET TACO TART TOFU TUNA VEAL WHEY WINE YOLK
APPLE BACON BAGEL BASIL BERRY BREAD BRINE BROTH CANDY CHIVE CIDER CLOVE COCOA CREAM CREPE CRESS
CRUMB CRUST CURRY DOUGH DRINK FEAST FLOUR FRUIT FUDGE GRAIN GRAPE GRAVY GRUEL HONEY ICING JELLY
JUICE KEBAB LAGER LEMON LUNCH MAIZE MANGO MELON MINCE OLIVE ONION PASTA PASTY PEACH PECAN PIZZA
PRAWN PRUNE PUNCH ROAST SALAD SALSA SAUCE SCONE SNACK SPICE STEAK STOUT SUGAR SUSHI SWEET SYRUP
THYME TOAST TREAT TRIPE TROUT WAFER WATER WHEAT YEAST
ANCHOVY APRICOT BANQUET BISCUIT BRIOCHE BRISKET BROWNIE CABBAGE CARAMEL CHICKEN CHOWDER CHUTNEY
COCONUT CORDIAL CRACKER CRUMBLE CRUMPET CUPCAKE CURRANT CUSTARD DESSERT FRITTER GOULASH HADDOCK
HALIBUT HERRING KETCHUP LASAGNE LETTUCE LOBSTER MUSTARD OATCAKE OATMEAL OREGANO PANCAKE PAPRIKA
PARSLEY PARSNIP POPCORN PRETZEL PUDDING PUMPKIN RAVIOLI RHUBARB RISOTTO SAFFRON SARDINE SAUSAGE
SCALLOP SHERBET SPINACH SULTANA TAPIOCA TREACLE TRUFFLE VANILLA VENISON VINEGAR WHITING YOGHURT

[body]
ARM EAR EYE FIN GUM GUT HIP JAW LAP LEG LIP MAW PAW RIB TOE TUM
BACK BEAK BODY BONE BROW CALF CELL CHIN CLAW FACE FANG FEET FIST FOOT GILL HAIR HAND HEAD HEEL HIDE
HOOF HORN IRIS JOWL KNEE LASH LIMB LOBE LUNG MANE NAIL NAPE NECK NOSE PALM PELT PORE RUMP SHIN SKIN
SOLE TAIL TUSK VEIN WING WOMB
ANKLE AORTA BEARD BELLY BLOOD BOWEL BRAIN CHEEK CHEST ELBOW FEMUR FLANK FLESH GLAND HEART JOINT
LIVER MOLAR MOUTH NAVEL NERVE ORGAN PUPIL SCALP SHANK SINEW SKULL SNOUT SPINE TALON THIGH THUMB
TIBIA TOOTH TORSO TRUNK WAIST WRIST
ABDOMEN BLADDER EARDRUM EARLOBE EYEBALL EYEBROW EYELASH FEATHER FOREARM INCISOR JAWBONE KNEECAP
KNUCKLE MIDRIFF NOSTRIL RIBCAGE STERNUM STOMACH THYROID TOENAIL WHISKER

[clothing]
BIB BOA BOW CAP FEZ FUR HAT HEM MAC TIE WIG
BELT BOOT CAPE CLOG COAT COWL CUFF GARB GOWN HOOD HOSE KILT MASK MITT MUFF RING ROBE RUFF SARI SASH
SHOE SLIP SOCK SUIT TOGA TUTU VEIL VEST
APRON BADGE BERET CLOAK CROWN DRESS FROCK GLOVE JEANS LAPEL SCARF SHAWL SHIRT SKIRT SMOCK STOLE
TIARA TUNIC
BANDANA CASSOCK COSTUME DOUBLET EARRING GARMENT HAIRNET LEOTARD MONOCLE MUFFLER NECKTIE NIGHTIE
OVERALL PENDANT RAIMENT SINGLET SLIPPER SWEATER TOPCOAT UNIFORM YASHMAK

[tool]
AWL AXE BIT BOW COG GUN HOE KEY NET NIB OAR PEG PEN PIN ROD SAW TAP
ADZE BOLT COMB DART FILE FORK GEAR HOOK JACK LENS LOOM MACE NAIL PICK POLE PUMP RAKE RASP REEL ROPE
SPUR TACK TOOL TRAP VICE VISE WAND WHIP WIRE
ANVIL ARROW AUGER BLADE BROOM BRUSH CHAIN CLAMP CRANE DRILL GAUGE HINGE KNIFE LANCE LASSO LATHE
LEVER PLANE PROBE QUILL RAZOR RIVET RULER SABRE SCOOP SCREW SIEVE SPADE SPEAR SWORD TONGS TORCH
WEDGE WHISK WINCH
BELLOWS BRADAWL CLEAVER COMPASS CROWBAR CUTLASS FORCEPS FRETSAW HACKSAW HANDSAW HARPOON HATCHET
LANTERN MACHETE MATTOCK PADLOCK PICKAXE PLUNGER RATCHET SCALPEL SCRAPER SEXTANT SPANNER SPATULA
STAPLER THIMBLE TOOLBOX

[household]
BAG BED BIN BOX CAN COT CUP FAN HOB JAR JUG KEG KEY LID MAT MOP MUG PAN PEW POT RUG TAP TIN TOY TUB
URN VAT WOK
BATH BOWL BUNK CASK COMB CORK CRIB DESK DISH DOOR EWER FORK IRON LAMP OVEN PAIL PLUG RACK SACK SEAT
SINK SOAP SOFA TANK TRAY VASE VIAL WICK
BASIN BENCH BROOM BRUSH CHAIR CHEST CLOCK COUCH CRATE DIVAN DOILY DUVET EASEL FLASK FUTON GLASS
GRATE KNIFE LADLE LINEN PLATE POKER QUILT RADIO SHEET SHELF SIEVE SPOON STOOL STOVE TABLE TOWEL
TRUNK WHISK
ASHTRAY BATHTUB BEDDING BLANKET BOLSTER CABINET CHALICE COASTER CURTAIN CUSHION CUTLERY DOORMAT
DRESSER DUSTBIN DUSTPAN FREEZER HAMMOCK INKWELL LANTERN OTTOMAN PICTURE PITCHER PLATTER SKILLET
SPATULA TANKARD TOASTER TUMBLER WASHTUB

[place]
BAR BAY BOG DAM DEN FEN GYM HUT INN LAB LEA PIT PUB RUT SEA SPA STY TOR WAY ZOO
ARCH AREA BANK BARN BECK CAFE CAMP CAPE CAVE CITY CLUB COOP COVE CRAG DALE DELL DOCK DOME DUNE FARM
FELL FORD FORT GLEN GULF HALL HILL HIVE HOME ISLE JAIL LAIR LAKE LAND LANE LAWN LIDO LOCH LOFT MALL
MART MAZE MERE MILL MINE MIRE MOAT MOOR NEST NOOK PARK PASS PATH PEAK PIER POND POOL PORT QUAY REEF
RINK ROAD ROOM SHED SHOP SILO SITE SLUM TARN TENT TOMB TOWN VALE WARD WEIR WELL WOOD YARD ZONE
ABBEY ABYSS AISLE ALLEY ARENA ATOLL ATTIC BEACH BOOTH BROOK CABIN CANAL CLIFF COAST COPSE COURT
CREEK CRYPT DELTA DEPOT DITCH EARTH FIELD FJORD FORUM GLADE GORGE GROVE HAVEN HEATH HOTEL HOUSE
HOVEL INLET ISLET JETTY KIOSK KNOLL LEDGE LODGE MANOR MARSH MOTEL MOUND MOUNT OASIS OCEAN PLAIN
PLAZA PORCH RANCH REALM RIDGE RIVER SHACK SHOAL SHORE SLOPE STAGE STORE SWAMP TOWER TRACK TRAIL
VAULT VILLA WHARF WORLD
ACADEMY AIRPORT ARCHIVE BREWERY CAPITAL CHATEAU CITADEL COLLEGE CONVENT COTTAGE COUNTRY DUNGEON
ESTUARY FACTORY GALLERY GLACIER HARBOUR HIGHWAY HILLTOP HOSPICE ISTHMUS KINGDOM KITCHEN LAUNDRY
LIBRARY MANSION NURSERY ORCHARD PASTURE PLATEAU PRAIRIE PYRAMID RECTORY SEASIDE STATION THEATRE
THICKET VILLAGE VOLCANO WALKWAY

[weather]
DEW FOG ICE SKY SUN
BOLT CALM COLD DAMP GALE GUST HAIL HAZE HEAT MIST RAIN RIME SMOG SNOW THAW WIND
CHILL CLOUD FLOOD FOGGY FROST HUMID MISTY RAINY SLEET SLUSH SNOWY STORM SUNNY WINDY
CLIMATE CYCLONE DRIZZLE DROUGHT MONSOON RAINBOW SUNRISE TEMPEST THUNDER TORNADO TWISTER TYPHOON
WEATHER

[person]
ACE BOY CAD COP DAD DOC DON ELF FAN FOE FOP GAL GOD GUY HAG IMP KID LAD MAN MEN MUM NUN OAF PAL PRO
REP SIR SON SOT SPY TOT VET WAG WIT
AIDE ALLY AUNT BABE BARD BEAU BORE BOSS CHAP CHEF CHUM COOK CZAR DAME DEAN DIVA DOLT DUKE DUPE EARL
FOOL GENT GIRL GURU HEIR HERO HOST KING LADY LASS LIAR LORD LOUT MAID MAMA MATE MONK NERD PAGE PAPA
PEER POET POPE SAGE SEER SERF SIRE SNOB SPIV TEEN TOFF TSAR TWIN TWIT TYKE USER WAIF WIFE
ABBOT ACTOR ADULT AGENT ANGEL BAKER BARON BLOKE BOXER BRIDE BUYER CADET CHIEF CHILD CLERK CLOWN
COACH COMIC COUNT CROOK DIVER DONOR DUNCE ELDER ENEMY ENVOY FAIRY FRIAR GHOST GIANT GIVER GROOM
GUARD GUEST GUIDE HATER JUDGE KNAVE LOSER LOVER MAJOR MAKER MASON MAYOR MEDIC MINER MISER MODEL
NIECE NINNY NOMAD NURSE OWNER PAYER PILOT PIPER PRIOR PUPIL QUEEN RACER REBEL RIDER RIVAL ROGUE
ROWER RULER SAINT SAVER SCOUT TAKER TAMER TENOR THIEF TUTOR UNCLE USHER VALET VICAR WIDOW WITCH
WOMAN YOUTH
ACROBAT ADMIRAL ANALYST ATHLETE AUDITOR BAILIFF BROTHER BUILDER BURGLAR BUTCHER CAPTAIN CASHIER
CHEMIST CITIZEN COBBLER COLONEL CONVICT COURIER CURATOR CYCLIST DENTIST DRUMMER DUCHESS EMPEROR
EMPRESS FIDDLER FLORIST FOOTMAN GENERAL GYMNAST HEIRESS HEROINE HUSBAND JANITOR JUGGLER LEARNER
MANAGER MARINER MIDWIFE MILKMAN MONARCH OFFICER PAINTER PARTNER PATIENT PEASANT PIANIST PILGRIM
PIONEER PLUMBER POACHER POSTMAN PRINTER SCHOLAR SENATOR SERVANT SETTLER SHERIFF SKIPPER SOLDIER
SOPRANO SPEAKER STEWARD STUDENT SURGEON TEACHER TOURIST TRAITOR TROOPER VAGRANT VETERAN VICEROY
VILLAIN VISITOR WARLOCK WARLORD WARRIOR WATCHER WIDOWER WINDBAG WITNESS WORKMAN

[colour]
DUN HUE RED TAN
AQUA BLUE BUFF CYAN ECRU FAWN GOLD GREY JADE LIME NAVY PINK PLUM PUCE ROSE RUBY RUST TEAL TINT
AMBER AZURE BEIGE BLACK BROWN CORAL CREAM EBONY GREEN HAZEL IVORY KHAKI LEMON LILAC MAUVE OCHRE
OLIVE PEACH SABLE SEPIA TAUPE UMBER WHITE
APRICOT CRIMSON EMERALD FUCHSIA MAGENTA MUSTARD SAFFRON SCARLET

[music]
AIR GIG HUM JIG KEY LAY RAP SAX
ALTO ARIA BAND BASS BEAT BELL CLEF CODA DRUM DUET FIFE GONG HARP HORN HYMN JAZZ LUTE LYRE NOTE OBOE
OPUS REEL RIFF ROCK SING SOLO SONG TONE TRIO TUBA TUNE VIOL
BANJO BLUES BUGLE CAROL CELLO CHANT CHIME CHOIR CHORD DIRGE DITTY FLUTE FUGUE LYRIC MARCH MUSIC
OCTET OPERA ORGAN PIANO PITCH POLKA PSALM RONDO RUMBA SAMBA SCALE SITAR TANGO TEMPO TENOR VIOLA
WALTZ
ALLEGRO ANDANTE BAGPIPE BASSOON CADENCE CALYPSO CANTATA CONCERT DESCANT FOXTROT HARMONY LULLABY
MARIMBA OCARINA PICCOLO PRELUDE QUARTET QUINTET RAGTIME RECITAL REFRAIN REQUIEM SOPRANO TIMPANI
TOCCATA TRUMPET UKULELE

[vehicle]
ARK BUS CAB CAR GIG JET RIG SUB TUG VAN
BIKE BOAT BRIG CART DHOW DRAY HULK JEEP JUNK LIMO PUNT RAFT SHIP SLED TANK TAXI TRAM YAWL
BARGE BUGGY CANOE COACH COUPE CYCLE FERRY FLOAT KAYAK KETCH LINER LORRY MOPED PLANE SEDAN SKIFF
SLOOP TRAIN TRUCK WAGON YACHT
AIRSHIP BICYCLE CARAVAN CHARIOT CLIPPER CORACLE CRUISER DREDGER FRIGATE GALLEON GONDOLA MINIBUS
OMNIBUS ROWBOAT SCOOTER SHUTTLE STEAMER TRACTOR TRAILER TRAWLER TROLLEY TUGBOAT WARSHIP

[action]
ACT ADD AID AIL AIM ARE ASK ATE BAA BAN BEG BET BID BOB BOP BUY CON COO CRY CUT DID DIE DIG DIN DRY
DUB DUG DYE EAT EBB EKE END ERR FED FIT FIX GAB GAD GAG GET GOT HAD HAS HEW HEX HID HIT HUG IRK JAB
JOG JOT JUT LAG LAM LED LET LIE LIT LOB LOP LUG MAR MET MEW MIX MOB MOO MOW NAB NAP NIP NOD OPT OWE
OWN PAD PAT PAY PLY PRY PUT RAN REV RID RIP ROB ROT ROW RUB RUN SAG SAT SAY SEE SET SEW SIN SIP SIT
SKI SOB SUE SUM SUP TAG TEE TIP TOP TOW TRY TUT USE VEX VIE VOW WAD WAS WED WIN WON WOO YAP YEN YIP
ZAG ZAP ZIP
ACHE BAKE BASH BASK BATE BAWL BEEN BEND BIDE BIND BITE BLED BLEW BLOW BOIL BRAG BRED BURN BURY BUZZ
CALL CAME CARE CAST CEDE CHAR CHAT CHEW CHUG CITE CLAD CLAP CLIP COAX COIL COME COPE COPY CRAM CULL
CURB CURE CURL DARE DARN DASH DAUB DEAL DEEM DEFY DENT DENY DICE DINE DIVE DOFF DOLE DONE DOOM DOTE
DOZE DRAG DRAW DRIP DROP DUMP DUNK EARN EASE EDIT EMIT ENVY FADE FAIL FALL FARE FEED FEEL FELT FEND
FILL FIND FIZZ FLAP FLAY FLED FLEE FLEW FLIP FLIT FLOG FLOP FLOW FOIL FOLD FRET FUME FUSE GAIN GAPE
GASH GASP GAVE GAWK GAZE GIRD GIVE GLOW GNAW GOAD GONE GRAB GREW GRIN GRIP GROW GULP GUSH HACK HALT
HANG HARM HATE HAUL HAVE HEAL HEAR HEED HELD HELP HIKE HIRE HISS HOLD HONE HONK HOOT HOPE HOWL HUNT
HURL HURT HUSH ITCH JEER JEST JIBE JILT JOIN JOLT JUMP KEEP KEPT KICK KISS KNEW KNIT KNOW LAUD LEAD
LEAK LEAN LEAP LEER LEND LENT LICK LIFT LIKE LIMP LIVE LOAD LOAN LOCK LOLL LOOK LOPE LOSE LOVE LULL
LURE LURK MADE MAKE MAUL MELT MEND MISS MOAN MOCK MOPE MOVE MUCK MULL MUSE NEED NICK OBEY OGLE OMIT
OOZE PACE PACK PAID PALE PANG PANT PARE PAVE PEAL PECK PEEK PEEL PEEP PLAN PLAY PLOD PLOP PLOT POKE
POSE POUR POUT PRAY PROD PUFF PULL PURR PUSH QUIT RACE RAGE RAID RANG RANT RATE RAVE RAZE READ REAP
REEK RELY RENT REST RIDE RILE RIOT RISE ROAM ROAR RODE ROMP ROUT ROVE RUIN RULE SAID SAIL SANG SANK
SAVE SCAM SCAN SEAR SEEK SEEM SEEN SEEP SELL SEND SENT SHOT SHUN SHUT SIFT SIGH SKEW SKID SKIM SKIP
SLAM SLAP SLAY SLID SLIT SLOG SLUR SNAG SNAP SNIP SNUB SOAK SOAR SOLD SORT SOWN SPAR SPEW SPIN SPIT
STAB STAY STEP STIR STOP STOW STUB STUN SULK SUNG SUNK SWAP SWAY SWIM TAKE TALK TAME TEAR TELL TEND
TEST TILT TIRE TOIL TOLD TOOK TORE TOSS TOTE TOUR TOUT TREK TRIM TRIP TROT TUCK TUFT TURN UNDO URGE
VARY VEER VENT VOTE WADE WAFT WAIL WAIT WAKE WALK WANE WANT WARN WARP WASH WAVE WEAN WEAR WEEP WELD
WENT WEPT WHIZ WILE WILT WINK WIPE WISH WOKE WORE WORK WRAP YANK YAWN YELL YELP ZOOM
ABIDE ADAPT ADMIT ADOPT ADORE AGREE ALLOW ALTER AMAZE AMBLE AMEND AMUSE ANNOY APPLY ARGUE ARISE
AVERT AVOID AWAKE BASTE BATHE BEGIN BLAME BLARE BLAST BLEAT BLEND BLESS BLINK BLUSH BOAST BOOST
BRACE BREAK BREED BRING BUDGE BUILD BURST CARRY CARVE CATCH CEASE CHASE CHEAT CHECK CHEER CHIDE
CHOKE CHURN CLAIM CLASH CLASP CLIMB CLING COUGH COVER CRACK CRASH CRAVE CRAWL CREAK CREEP CROAK
CROSS CRUSH DANCE DELAY DELVE DODGE DRAIN DREAM DRIFT DRIVE DROOP DROWN DWELL ELECT ELOPE ELUDE
ENACT ENJOY ENTER ERASE ERODE ERUPT EVADE EVICT EXALT EXCEL EXIST EXPEL FETCH FIGHT FLASH FLICK
FLING FLOUT FLUSH FORGE FROWN GLARE GLEAM GLEAN GLIDE GLOAT GRANT GRASP GRAZE GREET GRIND GROAN
GROWL GRUNT GUESS HATCH HAUNT HEAVE HOARD HOIST HOVER HURRY IMPLY INFER KNEAD KNEEL KNOCK LAUGH
LEARN LEASE LEAVE LURCH MARRY MERGE MIMIC MOURN MUNCH NUDGE OFFER PAINT PARSE PAUSE PINCH PLEAD
PLUCK POINT POUND PRIZE PROVE PROWL QUAKE QUELL QUOTE RAISE RALLY REACH REACT RELAX RENEW REPAY
REPLY RINSE ROUSE SCARE SCOLD SCORN SCOUR SCOWL SCRUB SEIZE SERVE SHAKE SHARE SHAVE SHEAR SHIFT
SHINE SHOUT SHOVE SHRUG SKULK SLASH SLEEP SLICE SLIDE SLINK SMASH SMEAR SMELL SMILE SNEAK SNEER
SNIFF SNORE SNORT SOLVE SPARE SPEAK SPELL SPEND SPILL SPLIT SPOIL SPRAY STACK STAIN STAMP STAND
STARE START STEAL STICK STING STRAY STUDY SURGE SWEAR SWEEP SWELL SWING SWOON SWOOP TASTE TEACH
TEASE TEMPT THANK THINK THROW TOUCH TRACE TRADE TREAD TRUST TWIRL TWIST UNITE UNTIE VISIT WAIVE
WASTE WATCH WAVER WEAVE WEIGH WHINE WHIRL WIDEN WIELD WINCE WORRY WRECK WRING WRITE YEARN YIELD
YODEL
ABANDON ABOLISH ACHIEVE ACQUIRE ADVANCE AGITATE APPROVE ARRANGE ATTEMPT ATTRACT BELIEVE BEWITCH
BREATHE BROADEN CAPTURE CHERISH CHUCKLE CLARIFY CLATTER COLLECT COMBINE COMFORT COMMAND COMPARE
COMPETE COMPOSE CONCEAL CONCEDE CONDEMN CONDUCT CONFESS CONFIDE CONFIRM CONFUSE CONJURE CONNECT
CONQUER CONSENT CONSULT CONSUME CONTAIN CONVERT CORRECT CRACKLE DECEIVE DECLARE DECLINE DEFLATE
DELIGHT DELIVER DEPOSIT DESCEND DESERVE DESPAIR DESTROY DEVELOP DICTATE DISCARD DISCUSS DISMISS
DISPLAY DISPUTE DISTURB DWINDLE EDUCATE ELEVATE EMBRACE ENCHANT ENFORCE ENLARGE ENTREAT EXAMINE
EXCLAIM EXPLAIN EXPLODE EXPLORE FALSIFY FLATTER FLICKER FLUTTER FORGIVE FORTIFY FURNISH GLIMMER
GLISTEN GLITTER GRUMBLE IMAGINE IMITATE IMPRESS IMPROVE INCLUDE INFLATE INHERIT INSPECT INSPIRE
INVOICE JUSTIFY LECTURE MAGNIFY MEANDER MEASURE MENTION MIGRATE MISLEAD MISTAKE MYSTIFY NARRATE
NEGLECT NOURISH OBSERVE OPERATE OVERLAP PERFORM PERSIST PLUNDER PREDICT PREPARE PRESENT PRESUME
PRETEND PREVAIL PREVENT PROCEED PRODUCE PROMISE PROPOSE PROSPER PROTECT PROTEST PROVIDE PROVOKE
PUBLISH QUALIFY QUARREL REALISE REBUILD RECEIVE RECOVER RECTIFY REFLECT REFRESH REJOICE RELEASE
REPLACE REQUEST RESCIND RESOLVE RESPOND RESTORE RETRACT RETREAT REUNITE REVERSE REVOLVE REWRITE
SATISFY SAUNTER SCAMPER SCATTER SCRATCH SHATTER SHELTER SHIMMER SHUDDER SHUFFLE SLITHER SLUMBER
SMOTHER SPARKLE STAGGER STARTLE STRETCH STUMBLE SUCCEED SUGGEST SUPPORT SUPPOSE SURPASS SURVIVE
SUSPECT SWAGGER SWEETEN SWINDLE TESTIFY TIGHTEN TRAMPLE TREMBLE TRICKLE TROUBLE TWIDDLE TWINKLE
UNCOVER UNDERGO UNEARTH UNRAVEL UPGRADE UPSTAGE VENTURE VIBRATE WARRANT WELCOME WHIMPER WHISPER
WHISTLE WHITTLE WORSHIP WRANGLE WRESTLE WRIGGLE WRINKLE

[quality]
ALL APT BAD BIG COY DIM DUE FAR FAT FEW FUN GAY HOT ICY ILL LAX LOW MAD NEW ODD OFF OLD RAW SAD SHY
SLY WAN WEE WET WRY
ABLE AGED AIRY AJAR ARID AVID BALD BARE BASE BENT BEST BOLD BONY BUSY COOL COSY CURT CUTE DAFT DANK
DARK DEAD DEAF DEAR DEEP DEFT DEWY DIRE DOUR DRAB DUAL DULL EASY EDGY EPIC EVEN EVIL FAIR FAKE FAST
FAUX FINE FIRM FLAT FOND FOUL FREE FULL GAME GLAD GLIB GLUM GOOD GORY GRIM HALE HALF HARD HAZY HIGH
HOLY HUGE IDLE IFFY INKY JUST KEEN KIND LACY LAME LANK LAST LATE LAZY LEFT LONE LONG LOST LOUD LUSH
MAIN MALE MEAN MEEK MILD MUTE NEAR NEAT NEXT NICE NOSY NUDE NULL NUMB OILY OKAY OPEN ORAL OVAL PERT
POOR POSH PRIM PUNY PURE RACY RANK RAPT RARE RASH REAL RICH RIFE RIPE ROSY RUDE SAFE SAME SANE SERE
SICK SLIM SLOW SMUG SNUG SOFT SORE SOUR SPRY SURE TALL TAUT THIN TIDY TINY TORN TRUE UGLY VAIN VAST
VILE VOID WARM WARY WAVY WEAK WIDE WILD WILY WIRY WISE WORN ZANY
ACUTE AGILE ALERT ALIKE ALIVE ALOOF AMPLE ANGRY AWARE AWFUL BASIC BLANK BLEAK BLIND BLUNT BRASH
BRAVE BRIEF BRISK BROAD BULKY BURLY CHEAP CIVIL CLEAN CLEAR CLOSE CRISP CRUDE CRUEL CURLY DENSE
DIRTY DIZZY DUSTY EAGER EARLY EERIE ELITE EMPTY EQUAL EXACT FAINT FALSE FANCY FATAL FIERY FINAL
FLAKY FLEET FRAIL FRANK FRESH FUNNY FUSSY GAUNT GIDDY GRAND GRAVE GREAT GRUFF HAIRY HANDY HAPPY
HARDY HARSH HASTY HEAVY HUSKY IDEAL INEPT INERT INNER IRATE JOLLY LARGE LEAFY LEGAL LEVEL LIGHT
LITHE LIVID LOCAL LOFTY LOOSE LOWLY LOYAL LUCID LUCKY LUMPY MERRY MESSY MINOR MOIST MOODY MORAL
MUDDY MURKY MUSTY NAIVE NASTY NIFTY NOBLE NOISY NOVEL OUTER PETTY PLUMP PRIME PRONE PROUD QUICK
QUIET RAPID READY REGAL RIGID ROCKY ROOMY ROUGH ROUND ROWDY ROYAL RURAL RUSTY SALTY SANDY SCANT
SHADY SHARP SHEER SHINY SHORT SILKY SILLY SLEEK SLICK SMALL SMART SOBER SOLAR SOLID SORRY STALE
STARK STEEP STERN STIFF STILL SUAVE SULKY SURLY TACKY TASTY TENSE TEPID TERSE THICK TIGHT TIMID
TIPSY TIRED TOTAL TOUGH TRITE URBAN USUAL UTTER VAGUE VALID VITAL VIVID WEARY WEIRD WHOLE WITTY
WOODY WORDY WRONG YOUNG ZESTY
ADAMANT AMIABLE ANCIENT ANGELIC ANXIOUS ARCHAIC AUSTERE AWKWARD BASHFUL BIZARRE BRITTLE CALLOUS
CAPABLE CAREFUL CENTRAL CERTAIN CHRONIC CLASSIC COMICAL COMPACT COMPLEX CONTENT CROOKED CRYPTIC
CUNNING CURIOUS DEFIANT DEVIOUS DISTANT DUBIOUS DURABLE EARNEST EASTERN ELASTIC ELDERLY ELEGANT
EMINENT ENDLESS ENVIOUS ETERNAL EVIDENT EXTINCT EXTREME FEARFUL FERTILE FERVENT FOOLISH FOREIGN
FORLORN FRAGILE FRANTIC FURIOUS GALLANT GENUINE GHASTLY GLEEFUL GRADUAL HARMFUL HATEFUL HAUGHTY
HEALTHY HELPFUL HOPEFUL HOSTILE ILLEGAL IMMENSE INTENSE JEALOUS LEARNED LENIENT LIBERAL LOGICAL
MAGICAL MASSIVE MAXIMUM MINIMAL NATURAL NERVOUS NEUTRAL NOTABLE OBSCURE OBVIOUS OMINOUS OPULENT
ORGANIC PAINFUL PARTIAL PENSIVE PERFECT PLAYFUL POMPOUS POPULAR PRECISE PRICKLY PRIVATE PRUDENT
RADIANT REGULAR RESTFUL ROGUISH SECULAR SELFISH SERIOUS SEVERAL SHALLOW SINCERE SLENDER SPECIAL
STATELY STRANGE SUBLIME SUPREME TACTFUL TEARFUL TEDIOUS THIRSTY THRIFTY TRIVIAL TYPICAL UNAWARE
UNHAPPY UNKNOWN UNLUCKY UNTAMED UNUSUAL UPRIGHT USELESS VALIANT VARIANT VERBOSE VIBRANT VICIOUS
VIRTUAL VISIBLE WARLIKE WAYWARD WEALTHY WESTERN WILLING WISHFUL WISTFUL WORLDLY YAWNING ZEALOUS

[sundry]
ADO AFT AGE AGO AMP AND ANY ARC ART AWE AYE BUT CAM CUD CUE DAY DOT DUD DUO EGO EON ERA EVE FAD FEE
FIB FLU FOB FOR GAP GAS GEL GEM GOO HER HEY HIM HIS HOW HUB ILK INK ION IRE ITS JIB JOB JOY KEN KIN
KIT LAW LEE LOT LYE MAP MAY MID MOD MUD NAY NIL NOR NOT NOW NUB ODE OFT OHM ONE ORB ORE OUR OUT PAR
PEP PER POX PUN RAG RIM SAC SHE SIX SOP TAB TAD TAR TAT TAX TEN THE TIC TON TOO TWO VIA VIM WAR WAX
WEB WHO WHY WOE WOW YEA YES YET YOU ZED ZEN
ACID ACRE ALSO ARMY ATOM AURA AWAY AXIS AXLE BAIL BAIT BALE BALL BANE BANG BARB BEAD BEAM BIAS BILL
BLOB BLOT BLUR BOND BOOK BOOM BOON BOTH BOUT BRIM BULK BUMP CAGE CARD CASE CASH CENT CLAN CLAY CLOD
CLOT CLUE COAL CODE COIN CORD CORE COST CREW CUBE CULT CUSP DATA DAWN DAZE DECK DEED DIAL DIET DIME
DINT DIRT DISC DOLL DOSE DOWN DRAM DUCT DUEL DUSK DUST DUTY EACH EAST ECHO EDGE ELSE EVER EXAM EXIT
FACT FAME FATE FEAR FEAT FEUD FILM FIRE FIVE FLAG FLAK FLAW FLUX FOAM FONT FORM FOUR FRAY FROM FUEL
FUND FUSS GAIT GALA GALL GANG GATE GIFT GIST GLEE GLUE GLUT GOAL GOLF GORE GOUT GRAM GRID GRIT HALO
HEAP HELL HERD HERE HILT HINT HOAX HOLE HOOP HOUR HULL HUMP HUNK HYPE ICON IDEA IDOL INCH INTO ITEM
JINX JOKE KEEL KILN KINK KNOB KNOT LACE LACK LAVA LESS LEVY LIEN LIFE LILT LINE LINK LINT LISP LIST
LOOP LOOT LORE LOSS LUCK LUMP MAIL MANY MARK MASS MAST MEMO MENU MESH MESS MILE MIME MIND MODE MOOD
MOON MORE MOST MUCH MYTH NAME NEWS NINE NODE NONE NOON NORM OATH OMEN ONCE ONLY ONTO OPAL OVER PACT
PAIN PAIR PALL PANE PART PAST PAWN PEAT PERK PEST PILE PILL PINT PIPE PITH PITY PLEA PLOY POCK POEM
POLL POMP POST PREY PROP PROW PULP QUIP QUIZ RAIL RAMP REIN RIFT RISK RITE ROLE ROOF ROTA RUNE RUNG
RUSE SAGA SAKE SALE SAND SCAB SCAR SCUM SEAM SECT SELF SHOW SIDE SIGN SILK SILL SILT SIZE SLAB SLAT
SLOT SOIL SOME SOON SOOT SOUL SPAM SPAN SPAT SPOT STAR STUD SUCH SUDS SURF TACT TALE TANG TAPE TASK
TEAM TERM TEXT THAN THAT THEM THEN THEY THIS THUS TIDE TIER TILE TILL TIME TOLL TOME TUBE TYPE UNIT
UNTO UPON VANE VERB VERY VETO VIEW VOLT WAGE WALL WARE WART WATT WEEK WEFT WELT WERE WEST WHAT WHEN
WHIM WHOM WILL WISP WITH WOOL WORD YARN YEAR YOGA YOKE YORE YOUR ZEAL ZERO ZEST ZINC
ABOUT ABOVE AFTER AGAIN ALARM ALBUM ALIBI ALONG ALTAR AMONG ANGER ANGLE ARRAY ASSET ATLAS AWARD
BATCH BEING BELOW BLISS BLOCK BOARD BONUS BRAND BRASS BRICK BRINK BUNCH CABLE CAMEO CARGO CAUSE
CHALK CHAOS CHARM CHART CHESS CHUNK CLASS CLOTH COMET COULD CRAFT CRAZE CREED CREST CRIME CROWD
CURSE CURVE DEPTH DIARY DIGIT DOUBT DOZEN DRAFT DRAMA DREAD EIGHT EMBER ENTRY EPOCH ERROR ESSAY
EVENT EVERY FABLE FAITH FAULT FENCE FEVER FIBRE FIRST FLAIR FLAME FLINT FLOCK FLOOR FLUKE FOCUS
FOLLY FORCE FRAME FRAUD FRONT FROTH GLOBE GLOOM GLORY GRACE GRADE GRAPH GREED GRIEF GROUP GUILE
GUILT HABIT HASTE HEIST HOBBY HUNCH IDIOM IMAGE INDEX IRONY ISSUE JEWEL LABEL LAPSE LATER LAYER
LEAST LIMIT LOGIC MAGIC MATCH MAXIM MEDAL MERCY MERIT METAL METRE MIGHT MIRTH MONEY MONTH MOTOR
MOTTO MOULD NEVER NIGHT NOISE NORTH NOTCH OFTEN ORBIT ORDER OTHER OUNCE PANEL PANIC PAPER PARTY
PASTE PATCH PEACE PEARL PEDAL PENNY PERIL PHASE PHONE PHOTO PIECE PIVOT PLACE PLANK PLUME POUCH
POWER PRANK PRESS PRICE PRIDE PRINT PRISM PROOF PROSE PULSE PURSE QUEST QUEUE QUIRK QUOTA RADAR
RANGE RATIO REIGN RELIC RHYME ROUTE SCENE SCENT SCOPE SCORE SCRAP SENSE SEVEN SHADE SHAFT SHAME
SHAPE SHARD SHELL SHOCK SIEGE SIGHT SINCE SKILL SLATE SLIME SMOKE SOUND SOUTH SPACE SPARK SPEED
SPIKE SPIRE SPITE SPOKE SPOOL SPORT SPOUT SQUAD STAFF STAIR STAKE STATE STEAM STEEL STILE STOCK
STONE STORY STRAP STRIP STUMP STYLE SUITE SWARM THEIR THEME THERE THESE THING THOSE THREE TITLE
TOKEN TOPIC TRAIT TREND TRIAL TRIBE TRICE TRICK TROOP TRUCE TRUTH TWEED TWINE UNDER UNION UNITY
UNTIL VALUE VALVE VERSE VIDEO VIGIL VOICE VOWEL WAGER WHEEL WHERE WHICH WHILE WIDTH WORTH WOULD
WOUND WRATH
ABSENCE ACCOUNT ADDRESS ALMANAC ANAGRAM ANGUISH ANTIQUE APOLOGY ARTICLE BALANCE BALLOON BARGAIN
BATTERY BEDTIME BENEFIT BEQUEST BLUNDER BOOKEND BOOKLET BRAVADO CAUTION CENTURY CHAPTER CHARITY
CHARTER CHIMNEY COMMENT COMPANY CONTEST CONTEXT COUNCIL COURAGE CULTURE CUSTODY CUTTING DAYTIME
DECENCY DENSITY DIAGRAM DIALECT DIAMOND DIGNITY DIPLOMA DISEASE DOSSIER DYNASTY ECLIPSE ECONOMY
EDITION ELEMENT EPISODE EPITAPH ERRATUM ESSENCE EVENING EXAMPLE EXCERPT EXHIBIT FALLACY FANTASY
FARMING FASHION FEATURE FICTION FINDING FOOTAGE FORGERY FORMULA FORTUNE FREEDOM FUNERAL GESTURE
GOODBYE GRAMMAR GRANITE GRAVITY HABITAT HAIRCUT HARVEST HEARSAY HISTORY HOLIDAY HONESTY HORIZON
ILLNESS IMPULSE INQUEST INQUIRY INSIGHT INSTANT JOURNAL JOURNEY JUSTICE KEYHOLE LEAFLET LEATHER
LEISURE LIBERTY LUGGAGE MACHINE MEANING MEETING MESSAGE MILEAGE MINERAL MIRACLE MISSION MIXTURE
MODESTY MORNING MYSTERY NETWORK NOTHING OPINION OUTCOME OUTLINE OUTRAGE PACKAGE PAGEANT PARADOX
PASSAGE PASSION PASTIME PATTERN PAYMENT PENALTY PLASTER PORTION POSTAGE POTTERY POVERTY PREFACE
PREMISE PROBLEM PROCESS PRODUCT PROFILE PROJECT PROVERB PURPOSE REALITY RECEIPT REMORSE REPLICA
RESERVE RESPECT REVENUE ROMANCE ROUTINE RUBBISH SARCASM SCANDAL SCIENCE SECRECY SECTION SERVICE
SESSION SETBACK SILENCE SOCIETY STATURE SUBJECT SUMMARY SURFACE SYMPTOM TANTRUM TEXTURE THOUGHT
TONIGHT TORRENT TRAGEDY TREASON TRIBUTE TRINKET TRIUMPH UTILITY VACANCY VARIETY VARNISH VERDICT
VERSION VESTIGE VICTORY VINTAGE VOUCHER WARNING WEDDING WEEKDAY WEEKEND WELFARE WORDING WRAPPER
WRITING ZOOLOGY
