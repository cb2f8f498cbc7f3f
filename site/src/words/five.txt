ABIDE ABODE ABOUT ABOVE ABUSE ACORN ACRES ACTED ACTOR ACUTE ADAPT ADDED ADEPT ADMIT ADOPT ADORE
ADORN ADULT AFTER AGAIN AGENT AGILE AGING AGREE AHEAD AIDED AIDES AIMED AIRED AISLE ALARM ALBUM
ALDER ALERT ALGAE ALIEN ALIGN ALIKE ALIVE ALLEY ALLOW ALOFT ALONE ALONG ALOUD ALTAR ALTER AMBER
AMBLE AMEND AMINO AMONG AMPLE AMUSE ANGEL ANGER ANGLE ANGRY ANISE ANKLE ANTIC APART APPLE APPLY
APRON ARDOR AREAS ARENA ARGUE ARISE ARMED ARMOR AROMA AROSE ARRAY ARROW ARSON ASHEN ASHES ASIDE
ASKED ASPEN ASPIC ASSET ASTER ATLAS ATOMS ATONE ATTIC AUDIO AUDIT AUNTS AVERT AVOID AWAIT AWAKE
AWARD AWARE AWFUL BACKS BACON BADGE BADLY BAGEL BAILS BAITS BAKED BAKER BAKES BALED BALER BALES
BALLS BALMY BANDS BANKS BARED BARGE BARKS BARNS BARON BASED BASES BASIC BASIL BASIN BASTE BATCH
BATHE BATHS BATON BEACH BEADS BEAKS BEAMS BEANS BEARD BEARS BEAST BEATS BEECH BEERS BEETS BEGAN
BEGIN BEING BELLS BELLY BELOW BELTS BENCH BENDS BERRY BERTH BIKES BILLS BINDS BINGE BIRCH BIRDS
BIRTH BISON BITER BITES BLACK BLADE BLAME BLAND BLANK BLARE BLAST BLAZE BLEAK BLEAT BLEED BLEND
BLESS BLIND BLINK BLISS BLOAT BLOCK BLOKE BLOND BLOOD BLOOM BLOTS BLOWN BLOWS BLUES BLUNT BLUSH
BOARD BOARS BOAST BOATS BOILS BOLTS BONDS BONED BONES BONUS BOOKS BOOST BOOTH BOOTS BORED BORES
BORNE BOUND BOUTS BOWED BOWLS BOXED BOXER BOXES BRACE BRAGS BRAID BRAIN BRAKE BRAND BRASH BRASS
BRATS BRAVE BRAWL BRAWN BREAD BREAK BREAM BREED BREWS BRIBE BRICK BRIDE BRIEF BRINE BRING BRINK
BRINY BRISK BROAD BROIL BROKE BROOD BROOK BROOM BROTH BROWN BROWS BRUNT BRUSH BRUTE BUCKS BUDGE
BUGLE BUILD BUILT BULGE BUMPS BUNCH BURNS BURNT BURPS BURST BUSES BUYER CABIN CABLE CACAO CADET
CAFES CAGED CAGES CAIRN CAKED CAKES CALLS CALMS CAMEL CAMEO CAMPS CANAL CANDY CANED CANES CANOE
CAPER CAPES CARDS CARED CARER CARES CARGO CAROB CAROL CARPS CARRY CARTS CARVE CASED CASES CASTE
CASTS CATCH CATER CAUSE CAVES CEASE CEDAR CELLS CENTS CHAIN CHAIR CHALK CHAMP CHANT CHAOS CHAPS
CHARD CHARM CHARS CHART CHASE CHATS CHEAP CHEAT CHECK CHEEK CHEER CHEFS CHESS CHEST CHEWS CHEWY
CHICK CHIDE CHIEF CHILD CHILI CHILL CHIME CHINA CHINS CHIPS CHIRP CHIVE CHOIR CHOKE CHOMP CHOPS
CHORD CHORE CHOSE CHUNK CHURN CHUTE CIDER CIGAR CITED CITES CLAIM CLAMP CLAMS CLANG CLANK CLANS
CLAPS CLASH CLASP CLASS CLAWS CLEAN CLEAR CLEAT CLERK CLICK CLIFF CLIMB CLING CLINK CLIPS CLOAK
CLOCK CLODS CLOGS CLONE CLOSE CLOTH CLOTS CLOUD CLOUT CLOVE CLOWN CLUBS CLUED CLUES CLUMP COACH
COALS COAST COATS COBRA COCOA CODED CODER CODES COILS COINS COLAS COLDS COLOR COLTS COMBS COMES
COMET COMIC CONES COOKS COOLS COPED COPES COPSE CORAL CORDS CORED CORES CORKS CORNS CORNY COSTS
COUCH COUGH COULD COUNT COURT COVER COVES COVET CRABS CRACK CRAFT CRAMP CRAMS CRANE CRANK CRASH
CRATE CRAVE CRAWL CRAZE CRAZY CREAK CREAM CREDO CREED CREEK CREEP CREPE CREPT CRESS CREST CREWS
CRIBS CRIED CRIES CRIME CRIMP CRISP CROAK CRONE CROOK CROPS CROSS CROWD CROWN CROWS CRUDE CRUEL
CRUET CRUMB CRUSH CRUST CUBED CUBES CUMIN CURDS CURED CURES CURLS CURLY CURRY CURSE CURVE CUTER
CYCLE DAILY DAIRY DAISY DALES DANCE DARED DARES DARTS DATED DATES DAZED DEALS DEALT DEANS DEARS
DEATH DEBIT DEBTS DEBUT DECAL DECAY DECKS DECOR DEEDS DELAY DELIS DELTA DEMON DENSE DENTS DEPOT
DEPTH DESKS DETER DEVIL DIALS DIARY DICED DICES DIETS DIMES DINED DINER DINES DIRGE DIRTY DISCS
DITCH DIVED DIVER DIVES DOCKS DODGE DOERS DOING DOLED DOLES DOLLS DOMES DONOR DONUT DOORS DOSED
DOSES DOTED DOTES DOUBT DOUGH DOUSE DOVES DOWNS DOZEN DRAFT DRAGS DRAIN DRAKE DRAMA DRANK DRAPE
DRAWL DRAWN DRAWS DREAD DREAM DREGS DRESS DRIED DRIER DRIES DRIFT DRILL DRINK DRIPS DRIVE DROLL
DRONE DROOL DROOP DROPS DROVE DROWN DRUMS DRUNK DRYER DUCKS DUELS DUETS DUMPS DUNCE DUNES DUNKS
DUSTS DUSTY DWELL EAGER EAGLE EARLS EARLY EARNS EARTH EASED EASEL EASES EATEN EATER EAVES EDGED
EDGES EDITS EIGHT ELATE ELBOW ELDER ELECT ELITE ELOPE ELVES EMAIL EMBER EMITS EMPTY ENDED ENEMY
ENJOY ENTER ENTRY EQUAL ERASE ERODE ERROR ERUPT ESSAY ETHER EVENT EVERY EXACT EXAMS EXILE EXIST
EXITS EXTRA FABLE FACED FACES FACTS FADED FADES FAILS FAINT FAIRS FAIRY FAITH FAKED FAKES FALLS
FALSE FAMED FANCY FARCE FARED FARES FARMS FASTS FATAL FATED FATES FAULT FAVOR FEARS FEAST FEATS
FEEDS FEELS FEINT FENCE FERAL FERNS FERRY FETCH FEVER FEWER FIBER FIELD FIEND FIERY FIFTH FIFTY
FIGHT FILED FILES FILET FILLS FILMS FINAL FINCH FINDS FINED FINER FINES FIRED FIRES FIRMS FIRST
FISTS FIXED FIZZY FLAGS FLAIR FLAKE FLAKY FLAME FLANK FLANS FLAPS FLARE FLASH FLASK FLATS FLAWS
FLEAS FLEET FLESH FLICK FLIER FLIES FLING FLINT FLIPS FLIRT FLOAT FLOCK FLOOD FLOOR FLORA FLOSS
FLOUR FLOUT FLOWN FLOWS FLUID FLUKE FLUSH FLUTE FOALS FOAMS FOAMY FOCUS FOILS FOLDS FOLKS FONTS
FOODS FOOLS FORCE FORGE FORKS FORMS FORTE FORTH FORTS FORTY FOUND FOURS FRAIL FRAME FRANK FRAUD
FREAK FREED FRESH FRIED FRIES FRILL FRISK FROCK FROGS FROND FRONT FROST FROTH FROWN FROZE FRUIT
FRYER FUDGE FUELS FULLY FUMES FUNDS FUNNY FUSED GAINS GALES GAMER GAMES GATES GAUGE GAZED GAZER
GAZES GEARS GEESE GENRE GENTS GHOST GIANT GIFTS GIRLS GIVEN GIVER GIVES GLADE GLAND GLARE GLASS
GLAZE GLEAM GLEAN GLIDE GLINT GLOAT GLOBE GLOOM GLORY GLOSS GLOVE GLOWS GLUED GLUES GNATS GNOME
GOALS GOATS GOING GOODS GOOEY GOOSE GORGE GOURD GRABS GRACE GRADE GRAFT GRAIL GRAIN GRAMS GRAND
GRANT GRAPE GRAPH GRASP GRASS GRATE GRAVE GRAVY GRAZE GREAT GREED GREEN GREET GRIDS GRIEF GRILL
GRIME GRIND GRINS GRIPE GRIPS GRITS GROAN GROIN GROOM GROSS GROUP GROUT GROVE GROWL GROWN GROWS
GRUBS GRUEL GRUNT GUARD GUAVA GUESS GUEST GUIDE GUILD GUILT GUISE GULPS GUSTO HABIT HAILS HAIRS
HAIRY HALLS HALTS HALVE HANDS HANDY HANGS HAPPY HARDY HARES HARMS HARPS HARSH HASTE HASTY HATCH
HATED HATER HATES HAULS HAUNT HAVEN HAZEL HEADS HEALS HEAPS HEARD HEARS HEART HEATH HEATS HEAVE
HEAVY HEDGE HEELS HEIRS HEIST HELLO HELPS HENCE HERBS HERDS HERON HIDES HIKED HIKER HIKES HILLS
HINGE HINTS HIRED HIRES HIVES HOARD HOIST HOLDS HOLED HOLES HOLLY HOMES HONED HONES HONEY HONOR
HOOKS HOOPS HOPED HOPES HORDE HORNS HORSE HOSED HOSES HOSTS HOTEL HOUND HOURS HOUSE HOVER HOWLS
HUMAN HUMID HUMOR HUNCH HUNTS HURLS HURRY HURTS ICIER ICING ICONS IDEAL IDEAS IDLER IDLES IDOLS
IMAGE INDEX INEPT INERT INFER INGOT INKED INLET INNER INPUT INSET IRATE IRONS IRONY ISLES ISLET
ISSUE ITEMS IVORY JEANS JELLY JEWEL JOINS JOINT JOKED JOKER JOKES JOLLY JOUST JUDGE JUICE JUICY
JUMBO JUMPS KEBAB KEEPS KINDS KINGS KITES KNEAD KNEEL KNEES KNELT KNIFE KNITS KNOCK KNOTS KNOWN
KNOWS LABEL LABOR LACED LACES LACKS LADEN LADLE LAGER LAIRS LAKES LAMBS LAMPS LANCE LANDS LANES
LAPEL LAPSE LARCH LARDS LARGE LARKS LASER LASTS LATCH LATER LATHE LATTE LAUGH LAWNS LAYER LEACH
LEADS LEAFY LEAKS LEANS LEANT LEAPS LEAPT LEARN LEASE LEASH LEAST LEAVE LEDGE LEEKS LEGAL LEMON
LEMUR LENDS LEVEL LEVER LIARS LICKS LIFTS LIGHT LIKED LIKEN LIKES LIMBS LIMES LIMIT LINED LINEN
LINER LINES LINGO LINKS LIONS LISTS LITER LITHE LITRE LIVED LIVER LIVES LOADS LOAFS LOANS LOBES
LOCAL LOCKS LODGE LOFTS LOGIC LOINS LONER LONGS LOOKS LOOPS LOOSE LOPED LORDS LOSER LOSES LOTUS
LOUSE LOVED LOVER LOVES LOWER LOYAL LUCID LUCKY LUMPS LUNAR LUNCH LUNGE LUNGS LURCH LURED LURES
LUTES LYING MADLY MAGIC MAIDS MAILS MAINS MAIZE MAJOR MAKER MAKES MALES MALTS MALTY MANES MANGO
MANOR MAPLE MARCH MARES MARKS MARRY MARSH MASON MATCH MATED MATES MAYBE MAYOR MEALS MEALY MEANS
MEANT MEATS MEATY MEDAL MEDIA MEETS MELON MELTS MENDS MENUS MERCY MERGE MERIT MERRY METAL METER
METRO MIDST MIGHT MILES MILKS MILKY MILLS MIMED MINCE MINDS MINED MINER MINES MINOR MINTS MINTY
MINUS MIRED MIRTH MISER MISTY MITER MITES MIXED MIXER MOANS MOATS MOCHA MODAL MODEL MODES MOIST
MOLAR MOLDS MOLES MONEY MONTH MOODS MOONS MOOSE MOPED MORAL MOREL MOTEL MOTHS MOTOR MOULD MOUND
MOUNT MOURN MOUSE MOUTH MOVED MOVER MOVES MOVIE MOWER MULES MUNCH MURAL MUSED MUSIC MUTED NACHO
NAILS NAIVE NAMED NAMES NASTY NAVEL NEARS NECKS NEEDS NERDS NERVE NESTS NEVER NEWER NEWLY NEWTS
NICER NICHE NIECE NIGHT NOBLE NODES NOISE NOISY NOMAD NORMS NORTH NOSED NOSES NOTCH NOTED NOTES
NOVEL NUDGE NURSE NUTTY OASIS OATEN OATHS OCEAN OCHRE OFFER OFTEN OGRES OILED OILER OLDEN OLDER
OLIVE OMEGA OMENS OMITS ONION ONSET OPALS OPENS OPERA OPTED ORATE ORBIT ORCAS ORDER ORGAN OTHER
OTTER OUGHT OUNCE OUTER OVALS OVENS OVERT OWING OWNED OWNER PACED PACER PACES PACKS PACTS PAGED
PAGER PAGES PAILS PAINS PAINT PAIRS PALED PALER PALES PALMS PANEL PANES PANIC PANTS PAPER PARCH
PARED PARES PARKS PARSE PARTS PARTY PASTA PASTE PASTY PATCH PATHS PATIO PAUSE PAVED PAWNS PEACE
PEACH PEAKS PEALS PEARL PEARS PECAN PECKS PEDAL PEELS PEERS PELTS PENAL PENCE PENNE PENNY PERCH
PERIL PERKS PESTO PESTS PETAL PHASE PHONE PHOTO PIANO PICKS PIECE PIERS PILAF PILED PILES PILLS
PILOT PINCH PINED PINES PINKS PINTO PINTS PIOUS PIPED PIPER PIPES PITCH PIVOT PIZZA PLACE PLAID
PLAIN PLAIT PLANE PLANK PLANS PLANT PLATE PLAYS PLAZA PLEAD PLEAS PLEAT PLIED PLIES PLOTS PLUCK
PLUGS PLUMB PLUME PLUMP PLUMS PLUSH POACH POEMS POETS POINT POISE POKED POKER POKES POLAR POLES
POLLS PONDS POOLS PORCH PORED PORES PORTS POSED POSER POSES POSTS POUCH POUND POURS POUTS POWER
PRANK PRAWN PRAYS PRESS PRICE PRIDE PRIED PRIES PRIME PRINT PRIOR PRISM PRIZE PROBE PRODS PRONE
PRONG PROOF PROPS PROSE PROUD PROVE PROWL PRUNE PUFFS PUFFY PULLS PULSE PUNCH PUNTS PUPIL PUREE
PURER PURGE PURSE QUAIL QUART QUEEN QUEST QUICK QUIET QUILT QUITE QUOTE RACED RACER RACES RACKS
RADAR RADIO RAFTS RAGED RAGES RAIDS RAILS RAINS RAINY RAISE RAKED RAKES RALLY RAMEN RAMPS RANCH
RANGE RANKS RANTS RAPID RARER RATED RATES RATIO RAVED RAVEN RAVES RAZED RAZOR REACH REACT READS
READY REALM REAMS REAPS REARS REBEL RECAP RECUR REEDS REEFS REELS REFER REGAL REIGN REINS RELAX
RELAY RELIC REMIT RENAL RENDS RENEW RENTS REPAY REPEL REPLY RESET RESIN RESTS RETRO RHINO RHYME
RIDER RIDES RIDGE RIFLE RIFTS RIGHT RIGID RILED RINDS RINGS RINSE RIOTS RIPEN RIPER RISEN RISER
RISES RISKS RITES RIVAL RIVER RIVET ROACH ROADS ROAMS ROARS ROAST ROBED ROBES ROBIN ROBOT ROCKS
ROCKY RODEO ROGUE ROLES ROLLS ROMAN ROOMS ROOST ROOTS ROPED ROPES ROSES ROSIN ROUGE ROUGH ROUND
ROUSE ROUTE ROVER ROWED ROWER ROYAL RUINS RULED RULER RULES RUMOR RUNES RUNGS RUNTS RURAL RUSTS
RUSTY SABER SABLE SADLY SAFER SAGES SAILS SAINT SALAD SALES SALON SALSA SALTS SALTY SALVE SANDS
SANDY SANER SATED SATIN SAUCE SAUCY SAUNA SAUTE SAVED SAVER SAVES SAVOR SCALD SCALE SCALP SCAMP
SCANT SCARE SCARF SCARS SCARY SCENE SCENT SCOLD SCONE SCOOP SCOOT SCOPE SCORE SCORN SCOUR SCOUT
SCRAM SCRAP SCREW SCRUB SEALS SEAMS SEARS SEATS SEDAN SEEDS SEEMS SEIZE SELLS SENDS SENSE SEPIA
SERUM SERVE SETUP SEVEN SEVER SEWER SHADE SHADY SHAFT SHAKE SHAKY SHALE SHALL SHAME SHANK SHAPE
SHARD SHARE SHARK SHARP SHAVE SHAWL SHEAF SHEAR SHEDS SHEEN SHEEP SHEER SHEET SHELF SHELL SHIED
SHIFT SHINE SHINS SHINY SHIPS SHIRE SHIRT SHOAL SHOCK SHOES SHONE SHOOK SHOOT SHOPS SHORE SHORN
SHORT SHOTS SHOUT SHOVE SHOWN SHOWS SHRED SHREW SHRUB SHRUG SHUNT SIDED SIDES SIEGE SIEVE SIGHT
SIGNS SILKY SILLY SILOS SINCE SINEW SINGE SINGS SINKS SIRED SIREN SITED SITES SIXTH SIXTY SIZED
SKATE SKEIN SKIED SKIER SKIES SKILL SKINS SKIRT SKULL SLABS SLACK SLAIN SLAKE SLANT SLAPS SLASH
SLATE SLATS SLEDS SLEEK SLEEP SLEET SLEPT SLICE SLICK SLIDE SLIME SLING SLINK SLIPS SLOPE SLOTH
SLOTS SLUGS SLUMP SLURP SMALL SMART SMASH SMEAR SMELL SMELT SMILE SMIRK SMITE SMOCK SMOKE SMOKY
SMOTE SNACK SNAIL SNAKE SNAPS SNARE SNARL SNEAK SNEER SNIDE SNIFF SNIPE SNORE SNORT SNOUT SNOWS
SNOWY SOAKS SOAPS SOARS SOBER SOCKS SODAS SOFTY SOILS SOLAR SOLED SOLES SOLID SOLVE SONAR SONGS
SONIC SORES SORRY SORTS SOULS SOUND SOUPS SOUPY SOURS SOUTH SOWED SPACE SPADE SPARE SPARK SPARS
SPATE SPAWN SPEAK SPEAR SPECK SPEED SPELL SPELT SPEND SPENT SPICE SPICY SPIED SPIEL SPIES SPIKE
SPILL SPILT SPINE SPINS SPIRE SPITE SPLAT SPLIT SPOIL SPOKE SPOON SPORE SPORT SPOTS SPOUT SPRAY
SPREE SPRIG SPUDS SPURN SPURT SQUAD SQUID STACK STAFF STAGE STAGS STAID STAIN STAIR STAKE STALE
STALK STALL STAMP STAND STANK STARE STARK STARS START STATE STAVE STAYS STEAD STEAK STEAL STEAM
STEED STEEL STEEP STEER STEIN STEMS STEPS STERN STEWS STICK STIFF STILE STILL STING STINK STINT
STIRS STOCK STOIC STOKE STOLE STOMP STONE STONY STOOD STOOL STOOP STOPS STORE STORK STORM STORY
STOUT STOVE STRAP STRAW STRAY STREW STRIP STRUM STRUT STUCK STUDY STUFF STUMP STUNG STUNT STYLE
SUEDE SUGAR SUITE SUITS SUNNY SUPER SURGE SUSHI SWAMP SWANS SWAPS SWARM SWEAR SWEAT SWEDE SWEEP
SWEET SWELL SWEPT SWIFT SWIMS SWINE SWING SWIPE SWIRL SWORD SWORE SWORN SYRUP TABLE TACKS TACOS
TAFFY TAILS TAKEN TAKER TAKES TALES TALKS TALON TAMED TAMER TAMES TANGO TANGY TANKS TAPAS TAPED
TAPER TAPES TAPIR TARDY TAROT TARTS TASKS TASTE TASTY TAUNT TAXES TEACH TEALS TEAMS TEARS TEARY
TEASE TEENS TEETH TELLS TEMPO TENDS TENOR TENSE TENTH TENTS TEPID TERMS TERNS TERSE TESTS THANK
THEFT THEIR THEME THERE THESE THICK THIEF THIGH THINE THING THINK THINS THIRD THORN THOSE THREE
THREW THROW THUMB THUMP THYME TIARA TICKS TIDAL TIDES TIERS TIGER TIGHT TILED TILER TILES TILTS
TIMED TIMER TIMES TIMID TINES TINGE TINTS TIRED TIRES TITLE TOADS TOAST TODAY TOILS TOKEN TOMES
TONAL TONED TONER TONES TONGS TONIC TOOLS TOOTH TOPIC TORCH TORSO TORTE TOTAL TOTED TOTEM TOTES
TOUCH TOUGH TOURS TOWED TOWEL TOWER TOWNS TRACE TRACK TRACT TRADE TRAIL TRAIN TRAIT TRAMP TRAMS
TRAPS TRASH TRAWL TRAYS TREAD TREAT TREES TREKS TREND TRIAD TRIAL TRIBE TRICE TRICK TRIED TRIES
TRIMS TRIOS TRIPE TRIPS TRITE TROLL TROOP TROPE TROTS TROUT TROVE TRUCE TRUCK TRUER TRULY TRUNK
TRUST TRUTH TUBAS TUBER TUBES TULIP TUMMY TUNAS TUNED TUNER TUNES TUNIC TURNS TUTOR TWEAK TWICE
TWIGS TWINE TWINS TWIRL TWIST TYPED TYPES ULCER ULTRA UNCLE UNDER UNDUE UNFIT UNION UNITE UNITS
UNITY UNLIT UNTIE UNTIL UPEND UPPER UPSET URBAN URGED URGES USAGE USERS USHER USING USUAL UTTER
VAGUE VALES VALET VALID VALUE VALVE VANES VAPOR VASES VAULT VEGAN VEILS VEINS VENTS VENUE VERBS
VERGE VERSE VESTS VIDEO VIEWS VIGOR VINES VIOLA VIPER VIRAL VIRUS VISIT VISOR VISTA VITAL VOCAL
VOICE VOLES VOLTS VOTED VOTER VOTES VOWEL WADED WADER WADES WAFER WAFTS WAGED WAGER WAGES WAGON
WAILS WAIST WAITS WAKEN WAKES WALKS WALLS WALTZ WANDS WANED WANES WANTS WARDS WARES WARMS WARNS
WARPS WARTS WASPS WASTE WATCH WATER WAVED WAVER WAVES WEANS WEARS WEARY WEAVE WEDGE WEEDS WEEKS
WEIGH WEIRD WELLS WHALE WHEAT WHEEL WHERE WHICH WHILE WHINE WHIPS WHIRL WHISK WHITE WHOLE WHOSE
WIDEN WIDER WIDOW WIDTH WIELD WILES WILLS WILTS WINCE WINCH WINDS WINDY WINED WINES WINGS WINKS
WIPED WIPER WIPES WIRED WIRES WISER WITCH WIVES WOKEN WOMAN WOMEN WOODS WORDS WORKS WORLD WORMS
WORRY WORSE WORST WORTH WOULD WOUND WOVEN WRAPS WRATH WRECK WRENS WREST WRING WRIST WRITE WRONG
WROTE YARDS YARNS YEARN YEARS YEAST YIELD YOLKS YOUNG YOURS YOUTH YUMMY ZEBRA ZESTY ZONES
