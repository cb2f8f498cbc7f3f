ACE ACT ADD ADO AFT AGE AGO AHA AID AIL AIM AIR ALE ALL ALP AMP AND ANT ANY APE APP APT ARC ARE
ARK ARM ART ASH ASK ASP ATE AUK AWE AWL AXE AYE BAA BAD BAG BAN BAP BAR BAT BAY BED BEE BEG BET
BIB BID BIG BIN BIO BIT BOA BOB BOD BOG BOO BOP BOT BOW BOX BOY BRA BRO BUD BUG BUM BUN BUR BUS
BUT BUY BYE CAB CAD CAM CAN CAP CAR CAT CAW COB COD COG CON COO COP COT COW COX COY CRY CUB CUD
CUE CUP CUR CUT DAB DAD DAM DAY DEN DEW DID DIE DIG DIM DIN DIP DOC DOE DOG DON DOT DRY DUB DUD
DUE DUG DUO DYE EAR EAT EBB EEL EGG EGO EKE ELF ELK ELM EMU END EON ERA ERE ERG ERR ETA EVE EWE
EYE FAB FAD FAN FAR FAT FAX FED FEE FEN FEW FEZ FIB FIG FIN FIR FIT FIX FLU FLY FOB FOE FOG FOP
FOR FOX FRO FRY FUN FUR GAB GAG GAL GAP GAS GEE GEL GEM GET GIG GIN GNU GOB GOD GOO GOT GUM GUN
GUT GUY GYM HAD HAG HAM HAS HAT HAW HAY HEM HEN HER HEW HEX HEY HID HIM HIP HIS HIT HOB HOD HOE
HOG HOP HOT HOW HUB HUE HUG HUH HUM HUT ICE ICY ILK ILL IMP INK INN ION IRE IRK ITS IVY JAB JAG
JAM JAR JAW JAY JET JIB JIG JOB JOG JOT JOY JUG JUT KEG KEN KEY KID KIN KIP KIT KOI LAB LAD LAG
LAM LAP LAW LAX LAY LEA LED LEE LEG LEI LET LID LIE LIP LIT LOB LOG LOO LOP LOT LOW LOX LUG LYE
MAC MAD MAN MAP MAR MAT MAW MAX MAY MEN MET MEW MIC MID MIX MOB MOD MOM MOO MOP MOW MUD MUG MUM
NAB NAG NAN NAP NAY NET NEW NIB NIL NIP NIT NOD NOR NOT NOW NUB NUN NUT OAF OAK OAR OAT ODD ODE
OFF OFT OHM OIL OLD ONE OOH OPT ORB ORC ORE OUR OUT OVA OWE OWL OWN PAD PAL PAN PAP PAR PAT PAW
PAY PEA PEG PEN PEP PER PET PEW PIE PIG PIN PIP PIT PLY POD POP POT POX PRO PRY PUB PUD PUG PUN
PUP PUS PUT RAG RAJ RAM RAN RAP RAT RAW RAY RED REF REP REV RIB RID RIG RIM RIP ROB ROC ROD ROE
ROT ROW RUB RUE RUG RUM RUN RUT RYE SAC SAD SAG SAP SAT SAW SAY SEA SEE SET SEW SHE SHY SIC SIN
SIP SIR SIS SIT SIX SKA SKI SKY SLY SOB SOD SON SOP SOW SOY SPA SPY STY SUB SUE SUM SUN SUP TAB
TAD TAG TAN TAP TAR TAT TAX TEA TEE TEN THE THY TIC TIE TIN TIP TOE TOG TOM TON TOO TOP TOR TOT
TOW TOY TRY TUB TUG TUN TUT TUX TWO UGH URN USE VAN VAT VET VEX VIA VIE VIM VOW WAD WAG WAN WAR
WAS WAX WAY WEB WED WEE WET WHO WHY WIG WIN WIT WOE WOK WON WOO WOW WRY YAK YAM YAP YAW YAY YEA
YEN YEP YES YET YEW YIN YIP YOU YUM ZAG ZAP ZED ZEN ZIG ZIP ZIT ZOO
