ACE AIR ALE ANT APE ARM ART ASH BAG BAKE BALE BAND BAR BARN BAT BAY BEAN BEAR BED BEE BEET BELL
BIB BIG BIN BIRD BIT BITE BOAT BOIL BOW BOWL BOX BRAN BREW BRIE BUD BUN BUNS CAB CAFE CAKE CAN
CANE CAP CAR CART CAT CHEF CHEW CHIP CHOP CLAM COAL COAT COD COIN COLA COLD CONE COOK COOL CORN
COT COW CRAB CUB CUBE CUP CUPS CURD CUT DAB DATE DAY DELI DEN DEW DICE DIG DINE DIP DIPS DISH
DOG DOT DRIP DROP DRY DUCK DUNK DUST EAR EAST EAT EATS EEL EGG EGGS ELF ELM END FAIR FAN FARM
FERN FETA FIG FIGS FIN FIRE FISH FIT FLAN FLIP FOAM FOG FOLD FOOD FORK FOWL FOX FRY FUN GEM
GIFT GLOW GOAT GOLD GRIN GULP GUM HAM HAND HARE HAT HEAT HEN HERB HIVE HOME HOP HOT HUG HUT ICE
ICED INK INN JAM JAR JARS JET JOG JOY JUG KALE KEG KELP KEY KID KIT KITE LAKE LAMB LAMP LAP
LARD LEAF LEEK LEG LICK LID LIME LION LIP LOAF LOG MALT MAP MAT MEAL MEAT MELT MENU MILK MILL
MINT MIX MOON MOP MUD MUG MUGS NAP NEST NET NEW NICE NOD NOTE NUT NUTS OAK OAR OAT OATS OIL
OILY OKRA OLD ONE OVEN OWL PAIL PAN PANS PAT PAW PEA PEAR PEAS PEEL PEG PEN PET PIE PIES PIG
PIN PINE PINK PINT PIP PITA PLUM POD POP PORK POT POTS POUR PUB PUG PUP RAIN RAM RAT RAW RED
RIB RICE RICH RIM RIND RING RIPE RISE ROD ROE ROLL ROSE RUG RUM RUN RYE SAGE SAIL SALE SALT
SAND SEA SEAL SEAR SEED SHOP SIFT SIP SIPS SKY SNAP SNOW SODA SOFT SOUP SOUR SOY SPA SPIN STAR
STEW STIR SUN SWAN TACO TAG TAN TANG TAP TART TEA TEAS TEN TIDE TIN TINS TIP TOE TOFU TON TOP
TOY TRAY TREE TUB TUNA TURN VAN VAT WARM WAVE WEB WET WIN WINE WOK WRAP YAM YAMS YOLK YUM ZEST
ZIP
