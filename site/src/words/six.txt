ALMOND ANSWER ANTLER ARCHES AROUND ASHORE ASPIRE ASSERT BAGELS BAKERS BAKERY BAKING BANANA
BANTER BARLEY BARONS BASKET BASTED BATTER BEARDS BEASTS BEATEN BEATER BEFORE BELTED BERATE
BISTRO BITTER BLADES BLAMED BLAZER BLAZES BLEATS BLENDS BOARDS BOILED BOILER BOTTLE BRAIDS
BRAINS BRAISE BRANCH BRANDS BREADS BREAKS BREATH BREWED BREWER BRIDGE BRIGHT BRINES BROTHS
BROWNS BROWSE BRUNCH BUBBLE BUCKET BURGER BURNED BURNER BUTTER CABLES CAMELS CANDLE CANOES
CANTER CAPERS CARBON CARETS CARPET CARROT CARTED CARTON CARVED CASHEW CASTER CASTLE CATERS
CELERY CELLAR CENTER CEREAL CHAINS CHAIRS CHANGE CHANTS CHARGE CHARMS CHARTS CHASED CHASER
CHEATS CHEERS CHEESE CHERRY CHEWED CHIVES CHOMPS CHORES CHURNS CHURRO CIDERS CITRUS CLAIMS
CLEANS CLEARS CLEVER CLOSED CLOSER CLOSET CLOUDS CLOVER CLOVES COATED COFFEE COOKED COOKER
COOKIE COOLED COOLER CORALS CORNER CORSET COURSE COVERS CRADLE CRAFTS CRANES CRATED CRATER
CRATES CRAVED CRAVES CREAMS CREAMY CREASE CREATE CREDIT CREPES CRISPS CRISPY CROWNS CRUETS
CRUMBS CRUNCH CRUSTS CRUSTY CURLED CUSTOM DAINTY DANCER DANCES DANGER DANISH DARTED DEALER
DEARTH DECENT DELISH DEMAND DENTAL DEPART DESERT DESIGN DETAIL DEVOUR DINERS DINNER DIPPED
DISHES DIVERS DOLLAR DOLLOP DONUTS DOUBLE DOUGHS DOUGHY DOZENS DRAGON DRAINS DRAPES DREAMS
DREARY DREDGE DRINKS DRIVEN DRIVES DRONES DUNKED DUNKER DUSTED DUSTER EARNED EARTHS EASTER
EATERS EATING ECLAIR EDIBLE EDITOR ELATED ENAMEL ENTERS ENTREE ERRAND FABLES FARMER FASTER
FATHER FEASTS FENNEL FIELDS FIESTA FILETS FILLED FILLER FILLET FILTER FINEST FINGER FLAKES
FLAMED FLAMES FLARED FLARES FLAVOR FLOATS FLORAL FLOURS FLOURY FLOWER FOLDER FOREST FORKED
FOSTER FRIEND FROSTS FROSTY FROTHY FROZEN FRUITS FRUITY FRYERS FRYING FUDGES GANDER GARDEN
GARLIC GARNET GATHER GELATO GENTLE GINGER GLADES GLANCE GLARED GLARES GLAZED GLAZER GLAZES
GOLDEN GOSSIP GRAINS GRANTS GRAPES GRATED GRATER GRATES GRAZED GREASE GREASY GREATS GREENS
GRILLS GRINDS GROANS GROUND GROWER GUESTS HALTER HALVED HAMPER HANDLE HARDEN HASTEN HATRED
HEARTH HEARTS HEARTY HEATED HEATER HELPER HERBAL HINTED HONEST HONEYS HORSES HOTELS HOUNDS
HOUSES HUNGER HUNGRY HUNTER IDEALS INSERT INSIDE ISLAND JAMMED JUICED JUICER JUICES JUMBLE
KERNEL KETTLE KITTEN KNEADS LADDER LADIES LADLES LAGERS LAMENT LANDER LARDER LARGER LASTED
LATEST LATHER LATTES LAYERS LEADER LEANER LEARNS LEAVEN LEAVES LEGUME LEMONS LEMONY LENTIL
LETTER LIFTED LINENS LINERS LINGER LIQUID LISTEN LITTER LITTLE LOADED LOAVES LOCKER LONGER
LOVELY LOVERS LUNGES MAILED MAKERS MALTED MANGOS MANNER MANTLE MAPLES MARBLE MARINE MARKET
MASHED MASHER MASTER MEADOW MEDALS MELLOW MELONS MELTED MENTAL MENTOR MERITS METALS MINCED
MINERS MINTED MINUTE MISTER MIXERS MIXING MOCHAS MODERN MOLTEN MONTHS MORSEL MOTHER MOUSSE
MUESLI MUFFIN MUSTER NAPKIN NEARLY NEATER NECTAR NESTLE NIBBLE NICEST NOODLE NORMAL NOTICE
NOUGAT NUDGES NUGGET NUTMEG OCEANS OILING OLDEST OLIVES ONIONS OPENED ORANGE ORDERS ORIENT
ORNATE OTHERS OUNCES OYSTER PACKED PACKET PADDLE PAINTS PALATE PALEST PANELS PANTRY PARCEL
PARENT PARTED PASTEL PASTES PASTRY PEANUT PEARLS PECANS PEDALS PEELED PEELER PEPPER PERIOD
PERSON PESTLE PETALS PHRASE PICKED PICKLE PICNIC PIECES PILOTS PIPING PIRATE PISTOL PLACED
PLACES PLAINS PLANES PLANET PLANTS PLATED PLATES PLAYER PLEADS PLEASE PLEATS PLENTY POCKET
POINTS POISED POLISH PONDER PORTER POSTED POSTER POTATO POUNDS POURED POWDER PRAISE PRAWNS
PRICES PRIEST PRIMES PRINCE PRINTS PRIZED PROOFS PROVED PRUNES PUREES QUICHE RADISH RAISED
RAISIN RANGES RAREST RATHER RATION RAVENS REACTS READER REALMS REASON RECENT RECIPE REGAIN
REGION RELATE RELAYS RELISH REMAIN REMOTE RENTAL REPAIR REPEAT RESCUE RESORT RESTED RESULT
RETAIL RETAIN RETURN REWARD RIDGES RINSED RIPENS RIPEST RISING RIVALS ROASTS ROCKET ROLLED
ROLLER ROOSTS ROUNDS ROUTES RULERS RUSTED SAILED SAILOR SAINTS SALADS SALAMI SALMON SALTED
SALUTE SAMPLE SAUCER SAUCES SAVORY SCALED SCALES SCARED SCARES SCONES SCOOPS SCORED SCORES
SCRAPE SCREAM SEALED SEARCH SEARED SEASON SEATED SECOND SECRET SEEDED SENIOR SERVED SERVER
SERVES SESAME SHAKER SHAKES SHAPED SHAPES SHARED SHARES SHERRY SHINES SHORED SHOWER SHRIMP
SIFTED SIFTER SIGNAL SILENT SILVER SIMMER SIMPLE SINGER SINGLE SISTER SIZZLE SKATER SKEWER
SLATED SLICED SLICER SLICES SLIDER SLIDES SMILED SMILES SMOKED SMOKER SNACKS SNAILS SNARED
SOAKED SOFTEN SOFTER SORBET SORTED SOURCE SOURED SPARED SPARES SPEARS SPICED SPICES SPIDER
SPIRAL SPLASH SPOILS SPONGE SPOONS SPORTS SPREAD SPRING SPRINT SPROUT SQUARE SQUASH STABLE
STACKS STAGED STAINS STAIRS STAKES STALED STAPLE STARCH STARED STARES STEAKS STEALS STEAMS
STEAMY STEERS STEWED STICKS STICKY STOLEN STONES STORED STORES STOVES STRAIN STRAND STRAWS
STREAK STREAM STREET STRIDE STRING STRIPE STRIVE STROKE STRONG SUGARS SUGARY SUITES SUMMER
SUNDAE SUNSET SUPPER SWEETS SWIRLS SYRUPS SYRUPY TABLES TAILOR TALENT TAMALE TAPERS TARTED
TASTED TASTER TASTES TEACUP TEAPOT TEASED TEASER TEMPER TENDER TENNIS THANKS THIRST THREAD
THREAT THRONE TIGERS TIMBER TIMERS TINDER TINSEL TIPPED TOASTS TOASTY TOFFEE TOMATO TONGUE
TOPPED TOSSED TOWELS TOWERS TRACED TRACES TRADER TRADES TRAILS TRAINS TRAVEL TREADS TREATS
TRENDS TRIALS TRIBES TRIFLE TRIPLE TROUTS TUNERS TURKEY TURNED TURNER TURNIP TWINES TWIRLS
TWISTS UMPIRE UNITES UNREST UNTIED USEFUL VENDOR WAFERS WAFFLE WAGERS WAITED WAITER WALNUT
WANDER WANTED WARDEN WARMED WARMER WARMTH WASHED WASHER WASTED WATERS WEALTH WHEATS WHISKS
WINDER WINTER WONDER WOODEN WRITES YEASTS YEASTY YOGURT ZESTED ZESTER
