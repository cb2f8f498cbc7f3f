{"numbered":1} BSRTED/ZALGMO GLAZED,LAMB 14 45 16 23 34 13 46 12 475
{"numbered":2} SESPEY/NRAGUI SUGARY,PEAR 25 23 55 24 16 26 22 46 445
{"numbered":3} ONURTS/ATTDNT DONUTS,TART 13 14 56 44 36 35 16 14 515
{"numbered":4} BPTESR/DEITAE BATTER,PIES 33 25 12 46 23 15 14 46 400
{"numbered":5} ACRMBS/ULPIDT CRUMBS,PLUM 13 12 22 14 15 26 55 46 440
{"numbered":6} COFETN/SNIUFE COFFEE,FUN,TINS 45 56 55 16 23 14 22 16 535
{"numbered":7} SDLERN/EAFOGA GOLDEN,SALE,FERN 22 33 15 16 25 66 11 15 590
{"numbered":8} ASOKRS/MAYRTP PASTRY,YAMS,OKRA 15 13 16 66 25 14 55 16 410
{"numbered":9} CYSPRP/AUANSI CRISPY,SNAP,RUN 35 23 36 13 26 22 16 11 475
{"numbered":10} TSEGLT/EMDOUN NUTMEG,MELT,NUTS 14 16 44 34 15 56 23 46 415
{"numbered":11} ONIRSA/LCLEEI ECLAIR,EEL,LION 15 46 26 36 12 35 11 16 435
{"numbered":12} SIFZIE/PLZTOO SIZZLE,SIFT,TOE 44 55 25 66 15 46 16 44 425
{"numbered":13} CPOULR/EORPHO CHURRO,POUR,CHOP 25 35 36 34 16 66 46 55 350
{"numbered":14} TIDOAS/MLTEPN ALMOND,TIDE,POTS 44 35 56 13 25 46 15 13 520
{"numbered":15} SIIATD/OTPSPW TWISTS,SIPS,TOP 35 12 44 26 11 45 56 16 455
{"numbered":16} SWLERH/OADOSP POWDER,SODA,ASH,OWL 15 55 16 44 45 13 66 14 490
{"numbered":17} KTEBIE/TRPLYA BAKERY,BAY,KELP,KIT 56 25 44 11 13 46 23 11 490
{"numbered":18} UIESRA/POPDIV DEVOUR,PIES,POUR,DIP 11 46 56 15 23 26 12 15 435
{"daily":"2027-01-01"} PSBEOR/LOCSAO SCOOPS,BEAR,COLA 55 14 36 16 34 12 46 23 560
{"daily":"2027-01-02"} EEBTET/SAEKIB BASKET,EAST,BITE 13 44 11 16 66 56 36 11 490
{"daily":"2027-01-03"} PRCIPS/CELAAG GARLIC,ALE,ACE 16 44 35 66 15 13 11 12 455
{"daily":"2027-01-04"} SSOUKE/PACCEN SCONES,CAKE,CUP 24 33 46 55 16 11 25 13 545
{"daily":"2027-01-05"} BAEYLR/OSNNMU BARLEY,YUM,BARN 56 35 46 14 45 16 33 45 485
{"daily":"2027-01-06"} CNPIFR/GUIYTN FRYING,PINT,CUP 56 22 16 34 13 36 26 15 450
{"daily":"2027-01-07"} RRLRLE/CAUASI SAUCER,ACE,AIR 15 56 46 12 36 55 24 25 435
{"daily":"2027-01-08"} SNNDOY/ABEKRE BAKERY,BAND,DRY 12 55 34 66 36 16 13 23 470
{"daily":"2027-01-09"} FREIST/PSTAUY FRUITY,EAST,SPA 44 35 66 12 34 56 45 46 710
{"daily":"2027-01-10"} RROSAL/SHSIEP RELISH,ROSE,SPA 55 56 26 11 24 46 22 26 505
{"daily":"2027-01-11"} LMEAES/CGABTA BAGELS,MEAT,ACE 55 14 45 44 16 34 36 15 655
{"daily":"2027-01-12"} OSTRSM/RAEAYF FROSTY,YAM,SEAR 45 14 16 12 46 13 33 36 495
{"daily":"2027-01-13"} OEOSES/EIPICR RECIPE,PIE,ROSE 16 24 25 26 35 11 36 22 410
{"daily":"2027-01-14"} CHIEMO/LDNAIP ALMOND,CHIP,ICE 46 26 12 16 11 36 33 16 465
{"daily":"2027-01-15"} RLOUSY/PNITFI FLOURY,TINS,FLIP 24 15 55 36 12 33 26 56 515
{"daily":"2027-01-16"} RUORNS/EIIAMC RAISIN,RUM,CORN 35 36 25 55 14 56 11 22 585
{"daily":"2027-01-17"} UMTOSE/IRUYGO YOGURT,RISE,YUM 14 33 26 22 34 11 25 66 330
{"daily":"2027-01-18"} FSELNO/GIOCTA FLOATS,COIN,GOAT 24 22 46 12 36 34 15 14 585
{"daily":"2027-01-19"} FOSDEA/OPRCLW POWDER,FOWL,CAFE 36 45 12 24 34 56 14 23 500
{"daily":"2027-01-20"} YEYSTE/DMKTIA YEASTY,KITE,YAMS 33 45 36 23 22 16 44 55 545
{"daily":"2027-01-21"} FAIVER/AHLTOO FLAVOR,HIVE,OAR 22 23 55 25 15 16 26 24 380
{"daily":"2027-01-22"} PPLUTS/SEBACN PLATES,CUBE,TEN 44 25 24 66 55 12 36 34 505
{"daily":"2027-01-23"} UWAEDT/ESSNLV WALNUT,SEED,WAVE 13 35 12 36 22 11 56 14 430
{"daily":"2027-01-24"} AKESPL/OHSIFA FLAKES,SPA,FISH 66 15 26 25 56 14 11 14 545
{"daily":"2027-01-25"} PICSCN/TNANUI PICNIC,PANS,SUN 23 55 26 11 66 45 16 33 400
{"daily":"2027-01-26"} WLFOSE/EIRFAA WAFFLE,ROSE,FAIR 33 25 55 46 44 11 24 56 335
{"daily":"2027-01-27"} LEHFID/SALNAP FILLED,HAND,ASH 45 12 15 26 22 16 44 33 490
{"daily":"2027-01-28"} INTREG/LKIPOC PICKLE,LEG,COIN 14 36 46 33 12 35 56 66 420
{"daily":"2027-01-29"} WESRFE/TAOLMI WAFERS,LOAF,LIME 24 36 25 11 33 34 26 45 515
{"daily":"2027-01-30"} HRSNUA/TEMIFS FIESTA,MENU,FISH 23 33 15 36 46 45 12 45 440
{"daily":"2027-01-31"} DMNINA/SARCEP PECANS,RAIN,ARM 23 16 44 35 12 25 46 23 535
{"daily":"2027-02-01"} TWRIAE/RSTPSW TWISTS,RISE,WRAP 55 45 26 12 36 33 16 14 480
{"daily":"2027-02-02"} PTASGS/SEGEEF FEASTS,PEAS,EGGS 22 34 16 66 14 26 46 35 625
{"daily":"2027-02-03"} PUARPS/ENITEN PEANUT,TINS,PEAR 25 34 46 56 66 16 11 23 575
{"daily":"2027-02-04"} LESEFT/IGRTMI TRIFLE,GIFT,RIM 14 55 36 35 56 16 11 23 425
{"daily":"2027-02-05"} RTFCLA/LEINRE ECLAIR,ELF,FERN 12 46 26 25 16 22 36 14 400
{"daily":"2027-02-06"} ASTMES/ILOPYR PASTRY,LIME,SOY 13 56 14 45 35 16 36 44 580
{"daily":"2027-02-07"} EALTTS/ASRRRR TREATS,SALT,EAR 12 44 14 55 26 16 35 44 535
{"daily":"2027-02-08"} UNKEDD/PILFOS DUNKED,FLIP,SUN 16 26 11 33 12 36 22 11 440
{"daily":"2027-02-09"} SLANRY/TPEMLR PANTRY,SPA,MELT 22 14 13 46 36 15 35 36 475
{"daily":"2027-02-10"} MINATS/EEFTFO TOFFEE,EATS,MINT 13 14 26 56 46 15 36 16 530
{"daily":"2027-02-11"} DPSPKP/TIRSUN DRINKS,DRIP,PUP 23 55 46 35 16 12 25 15 555
{"daily":"2027-02-12"} DRIIVE/HAPDLW PADDLE,HIVE,PAW 13 55 34 36 16 11 14 36 490
{"daily":"2027-02-13"} FOOYTO/TSAAAD TOASTY,FOOD,DAY 46 66 15 12 16 23 34 16 530
{"daily":"2027-02-14"} DOUFYG/LTOHIR DOUGHY,FIG,FRY 55 56 45 16 24 12 34 26 485
{"daily":"2027-02-15"} OSTNRE/WRGAAN ORANGE,STAR,SWAN 44 35 22 12 16 24 25 66 670
{"daily":"2027-02-16"} RONGTE/TIPAMU TEAPOT,RING,GUM 22 56 16 33 14 11 45 36 400
{"daily":"2027-02-17"} DNPTSS/OEUIRO DONUTS,RIPE,DOT 33 25 26 36 34 16 22 14 560
{"daily":"2027-02-18"} DUTNFG/ERIUMD NUTMEG,MUG,FIRE 45 15 24 16 25 34 22 56 405
{"daily":"2027-02-19"} ASRPST/UCAETE TEACUP,CUT,TEAS 15 26 35 13 44 11 16 33 570
{"daily":"2027-02-20"} GDICOR/ELANNI DINNER,COAL,DIG 45 15 14 26 55 11 36 13 555
{"daily":"2027-02-21"} UTAIFT/IGENOS NOUGAT,GIFT,NET 14 33 25 22 16 23 24 36 480
{"daily":"2027-02-22"} ILTASA/ETSENS TASTES,NEST,SAIL 15 66 13 46 11 45 14 22 565
{"daily":"2027-02-23"} MIPRVE/UODKLA DEVOUR,MILK,LAP 35 46 15 66 12 56 16 12 430
{"daily":"2027-02-24"} ENRRAB/CINLBA NIBBLE,CRAB,RIB 13 36 33 11 23 56 45 24 470
{"daily":"2027-02-25"} HRSYTU/PSAERA SYRUPS,HARE,TEAS 26 33 15 66 25 22 11 26 715
{"daily":"2027-02-26"} WUSTSY/CEPARM CRUSTY,WRAP,RUM 25 11 35 46 16 36 14 46 635
{"daily":"2027-02-27"} ETTEWR/SANTCL NECTAR,STEW,NET 12 13 35 26 15 46 45 35 540
{"daily":"2027-02-28"} WIRRKE/OFLSSL SWIRLS,FORK,ELF 13 56 14 22 16 24 36 11 425
{"daily":"2027-03-01"} UEDCRH/BCNRAE CRUNCH,BED,BARN 11 25 13 55 14 56 44 24 470
{"daily":"2027-03-02"} LPKABD/NAECIN NAPKIN,NICE,BEAN 16 23 35 14 56 24 13 56 440
{"daily":"2027-03-03"} TSWELS/AESSEW SWEETS,SEAL,WET 14 36 13 11 23 16 45 44 615
{"daily":"2027-03-04"} PLUBOS/RCKOMC CRUMBS,PLUM,COOK 45 12 55 22 36 35 15 22 440
{"daily":"2027-03-05"} MUINUF/TASGFT MUFFIN,NUT,MUGS 66 34 36 11 26 23 25 11 465
{"daily":"2027-03-06"} DNUPPS/URESTI SUPPER,NUTS,DIP 45 26 12 34 13 16 36 34 455
{"daily":"2027-03-07"} CREUSP/LPYIBA CRISPY,CRAB,CUPS 36 35 33 23 16 44 15 25 445
{"daily":"2027-03-08"} MMELLE/DOSORS MORSEL,ROSE,ELM 35 46 22 25 13 55 16 24 395
{"daily":"2027-03-09"} SULDNI/PIEHSA SUNDAE,ASH,SIP 36 34 45 16 44 22 25 12 415
{"daily":"2027-03-10"} CIPOES/DEBRIE CREPES,BEE,RIPE 24 34 33 16 14 11 25 11 515
{"daily":"2027-03-11"} DCHIES/XIMRPR MIXERS,CHIP,RIM 55 13 45 14 26 16 15 35 535
{"daily":"2027-03-12"} ARYOGS/NIPUKL SUGARY,YOLK,PINK 56 15 36 12 44 16 45 36 465
{"daily":"2027-03-13"} NFLMDY/ERCNAO CREAMY,FLAN,RED 45 13 55 44 12 66 25 12 485
{"daily":"2027-03-14"} AAEIET/TLAMSD MELTED,MALT,MEAT 14 66 22 33 15 34 16 26 490
{"daily":"2027-03-15"} TSHOMY/KECITS STICKY,ICE,HOME 15 13 14 24 16 55 34 56 540
{"daily":"2027-03-16"} EKGSED/IGOOCE COOKIE,EGGS,KID 22 15 66 14 55 12 26 33 475
{"daily":"2027-03-17"} RBAMAE/UCLABI MARBLE,BALE,CUB 35 12 14 23 24 46 22 13 370
{"daily":"2027-03-18"} TPSDUC/KSYMAE STEAMY,PEA,DUCK 36 12 22 15 66 33 26 12 470
{"daily":"2027-03-19"} DFFESE/ORALCA COFFEE,ROSE,LARD 14 15 22 16 24 26 46 15 565
{"daily":"2027-03-20"} MILPME/SNOLLI LEMONS,MILL,LIP 45 56 16 11 12 13 26 11 490
{"daily":"2027-03-21"} ERINST/GUDAPS SPREAD,DUST,RING 24 16 46 33 26 11 55 25 795
{"daily":"2027-03-22"} CTRUSI/FDLOGP CITRUS,GOLD,FIT 26 22 36 11 66 35 12 26 435
{"daily":"2027-03-23"} TGADES/LLNAUC LADLES,TANG,CUT 22 24 14 16 33 44 36 46 475
{"daily":"2027-03-24"} SCNGIE/KPLAOP SPONGE,COAL,LICK 35 22 45 15 66 12 55 35 465
{"daily":"2027-03-25"} ALRURK/OHSIMC CHURRO,ASH,MILK 23 35 16 12 36 24 25 16 405
{"daily":"2027-03-26"} TITTLS/KEPIDE KETTLE,DIPS,KID 35 11 26 55 46 15 45 16 360
{"daily":"2027-03-27"} PCTSPD/EOINIO SPICED,POTS,TIN 22 45 15 56 66 12 14 35 505
{"daily":"2027-03-28"} ERBHRY/LOCASS CHERRY,BAR,COLA 44 13 24 11 36 35 15 66 415
{"daily":"2027-03-29"} CESRJS/KNIUSG JUICES,INK,JUG 15 11 45 36 34 12 35 56 430
{"daily":"2027-03-30"} ETURBE/OSTEEB SORBET,SOUR,BEET 12 36 35 16 45 33 46 14 460
{"daily":"2027-03-31"} AEOOPL/HCCERN CEREAL,CHOP,COAL 13 22 35 44 14 16 25 56 390
{"daily":"2027-04-01"} NNHUIC/YENIRG HUNGRY,GRIN,NICE 36 24 16 26 23 12 66 35 400
{"daily":"2027-04-02"} SNIKCR/PESEPA SNACKS,SNAP,ACE 36 44 55 35 16 13 33 11 485
{"daily":"2027-04-03"} CDTACH/AEWHSI CASHEW,DISH,CHEW 36 25 33 12 45 66 35 14 495
{"daily":"2027-04-04"} FSSHON/EIYNRE HONEYS,FISH,FERN 22 26 14 15 11 66 12 35 440
{"daily":"2027-04-05"} CEDBSL/UTNIMN SLICED,MINT,TUB 16 46 12 36 22 35 33 16 490
{"daily":"2027-04-06"} LANFLN/DLOCRE CANDLE,COLD,LOAF 14 23 66 15 44 35 16 36 460
{"daily":"2027-04-07"} PIFTSA/EERGEG GREASE,PEG,GIFT 25 16 14 12 11 36 55 15 450
{"daily":"2027-04-08"} SZSEKY/NELAZI SIZZLE,ALE,SKY 26 46 55 23 14 66 15 22 310
{"daily":"2027-04-09"} RMTTTR/NENIUB BUTTER,MINT,TEN 34 16 66 36 12 22 24 56 430
{"daily":"2027-04-10"} HARAAG/SEPERT GRAPES,HARE,EAT 44 66 16 15 22 14 56 36 620
{"daily":"2027-04-11"} MMEOHE/DITISR SIMMER,TIDE,HOME 15 66 35 23 12 44 16 36 435
{"daily":"2027-04-12"} BRIRCN/EUNAAH BRUNCH,BRAN,AIR 34 23 66 15 35 26 24 16 430
{"daily":"2027-04-13"} PDARPK/EELOGN GOLDEN,LEEK,PEAR 15 44 66 25 16 22 35 11 530
{"daily":"2027-04-14"} NSESPD/FIUOTP SIFTED,SOUP,SIP 34 13 45 36 11 26 55 12 575
{"daily":"2027-04-15"} NHSEID/RBERAI BRAISE,HARE,DINE 35 46 12 25 22 66 15 23 500
{"daily":"2027-04-16"} GFLAZT/YERIAD GLAZED,FAIR,DRY 66 35 25 16 14 11 15 33 520
{"daily":"2027-04-17"} NSESSH/KAAWON SHAKES,SNOW,SWAN 36 14 56 26 23 16 25 33 515
{"daily":"2027-04-18"} BFAINO/TTSRIR BISTRO,FAIR,ANT 45 24 22 16 36 23 46 14 445
{"daily":"2027-04-19"} AGNTER/IMEGLT GINGER,MINT,MEAT 12 23 14 66 25 35 11 36 460
{"daily":"2027-04-20"} ESAMSE/ARKOOA SESAME,OKRA,SEA 15 25 11 36 35 16 45 36 465
{"daily":"2027-04-21"} STERBA/TNREFI BATTER,FERN,SIFT 26 46 13 36 55 56 34 12 420
{"daily":"2027-04-22"} MLATTO/GAUNEP GELATO,MENU,LAP 25 11 35 56 26 15 23 15 425
{"daily":"0001-12-31"} PSTLTS/WEEISD TWISTS,PEEL,DEW 23 25 12 24 16 46 44 26 460
{"daily":"1969-12-31"} PAECHT/AECERI RECIPE,EAT,CHIP 15 46 66 13 56 45 12 34 465
{"daily":"1970-01-01"} ESILND/OMAWAA ALMOND,SWAN,WIN 34 44 14 26 45 66 11 36 495
{"daily":"2028-02-29"} SDAOEP/UBRTTE SORBET,DATE,TUB 44 56 24 13 45 16 35 24 455
{"daily":"9999-12-31"} FACOEE/TFACSS COFFEE,TACO,CAFE 11 24 13 26 33 55 14 66 425
{"surprise":0} ESILND/OMAWAA ALMOND,SWAN,WIN 34 44 14 26 45 66 11 36 495
{"surprise":1} TGITEL/SLABNA BAGELS,BALE,TANG 24 26 44 16 11 14 46 14 650
{"surprise":2} ERYKOL/CILOAB BAKERY,LICK,COOL 13 44 16 45 12 24 15 26 440
{"surprise":3} GLIFAM/BTYERA BARLEY,YAM,GIFT 34 24 11 26 45 15 16 46 485
{"surprise":4} LUETBA/STNKEE BASKET,LEEK,TUNA 26 55 13 24 36 45 12 46 515
{"surprise":5} TNELAR/SBSTUI BATTER,NUTS,SUN 35 12 55 23 16 56 33 25 390
{"surprise":6} KROIST/IYABLO BISTRO,BAY,YOLK 14 46 26 11 36 33 25 12 375
{"surprise":7} CRLAIS/EOBWEH BRAISE,COLA,CHEW 22 23 26 16 24 25 11 35 450
{"surprise":8} UNBONH/LWACRR BRUNCH,CAN,BOWL 34 14 25 46 12 13 16 36 415
{"surprise":9} UTERTE/IKBDNU BUTTER,KITE,DUNK 14 34 26 16 13 23 15 33 425
{"surprise":10} CDLNEE/TTIKAT CANDLE,KITE,END 25 33 45 22 16 35 12 25 435
{"surprise":11} WSOTED/NAHSCE CASHEW,HAND,DOT 15 46 26 36 12 35 11 56 485
{"surprise":12} RCSSAL/GGEEDR CEREAL,EGGS,EAR 13 12 24 66 45 34 16 13 440
{"surprise":13} PEYOLR/HCLERK CHERRY,YOLK,PEEL 66 34 12 46 23 16 15 56 515
{"surprise":14} CHORLY/PISIUR CHURRO,OILY,LIP 44 35 56 13 25 46 15 13 440
{"surprise":15} UESFMA/RTOUIC CITRUS,MAT,TOFU 36 66 14 12 46 13 25 16 365
{"surprise":16} CUFEFR/NESPWO COFFEE,CUPS,COW 34 26 33 23 16 45 55 14 470
{"surprise":17} STECOI/KOWPWR COOKIE,STEW,COW 45 15 46 36 24 16 13 25 465
{"surprise":18} AMCALY/LOEERE CREAMY,MEAL,COLA 33 13 25 16 36 26 45 24 510
{"surprise":19} CIESRC/EPDLOP CREPES,COLD,PIES 25 36 13 44 45 14 16 34 515
{"surprise":20} GSASES/IRCGPY CRISPY,RISE,EGGS 13 66 55 25 12 56 45 16 475
{"surprise":21} CBGGSI/LEMUYR CRUMBS,EGGS,YUM 22 26 36 35 16 23 13 15 455
{"surprise":22} NCHCRR/AEBWEU CRUNCH,CHEW,BEAR 45 15 36 12 26 16 56 15 465
{"surprise":23} DUCRTR/YDOOFS CRUSTY,FOOD,FRY 16 22 14 35 45 66 15 14 570
{"surprise":24} BEASVO/DDURER DEVOUR,BEAR,RED 46 11 35 66 14 23 16 13 530
{"surprise":25} ERISRN/TAONDE DINNER,RISE,OATS 56 13 26 12 14 16 24 26 485
{"surprise":26} MCEDTP/OUNEIS DONUTS,MENU,DICE 24 12 66 25 22 16 23 14 590
{"surprise":27} DYAGHU/AGORDA DOUGHY,DOG,DRY 66 23 36 45 13 16 35 56 405
{"surprise":28} DAVKES/ENIWRA DRINKS,WINE,WAVE 24 34 25 46 36 16 44 15 505
{"surprise":29} EUTSDI/DCEKUN DUNKED,NUTS,ICED 34 11 36 46 15 13 26 34 460
{"surprise":30} IOECLA/MRPANS ECLAIR,SNAP,CLAM 26 15 55 34 66 13 45 11 475
{"surprise":31} STTRIE/CFHSAO FEASTS,ASH,RICH 25 13 36 14 56 16 33 14 575
{"surprise":32} FZISTP/TEEPUA FIESTA,ZEST,PUP 66 33 23 16 24 14 26 66 440
{"surprise":33} IEDSAE/LMILLF FILLED,LIME,SALE 25 15 16 56 14 66 36 13 490
{"surprise":34} FLAEKS/KNURDT FLAKES,LARD,DUNK 55 44 45 16 24 11 13 46 665
{"surprise":35} LMIAVR/IFOTNO FLAVOR,MINT,OIL 45 35 11 12 24 16 36 22 385
{"surprise":36} FSCTLL/RGOOOA FLOATS,COOL,LOG 45 24 46 16 44 13 35 56 535
{"surprise":37} CFLORU/YRALOW FLOURY,COLA,OWL 25 36 46 16 11 55 44 16 420
{"surprise":38} FYOSTU/MDPIRR FROSTY,DRIP,YUM 22 35 26 36 14 66 25 16 405
{"surprise":39} SWAAYP/URFTNI FRUITY,SWAN,NAP 45 55 13 46 33 15 44 16 555
{"surprise":40} FLNYIT/DGASER FRYING,NEST,DRY 45 26 55 11 25 56 36 46 500
{"surprise":41} ARLTCA/GSPISO GARLIC,SIPS,OAR 15 22 16 12 25 11 36 13 460
{"surprise":42} UNTAKO/LEEDGA GELATO,EEL,DUNK 13 24 15 26 44 16 25 16 430
{"surprise":43} MOGNGE/RIOCAT GINGER,MOON,TACO 33 23 16 15 36 13 56 26 535
{"surprise":44} MEEDGP/ALMLAZ GLAZED,MEAL,LAMP 35 46 13 45 16 36 34 16 505
{"surprise":45} RLDNUE/EMAKOG GOLDEN,MENU,OKRA 13 12 16 36 26 45 14 16 495
{"surprise":46} GRPEOE/NMLASA GRAPES,SALE,GEM 35 33 36 23 15 66 25 13 475
{"surprise":47} DSOTPE/EIRGAR GREASE,RIPE,TEAS 24 45 13 12 46 55 16 14 540
{"surprise":48} EOLATS/CNOHYU HONEYS,COLA,NUT 11 55 14 46 25 36 23 15 550
{"surprise":49} FISAEO/UGNHYR HUNGRY,FISH,FAN 44 24 56 12 35 45 11 26 425
{"surprise":50} FOCJUS/IEDLOP JUICES,FOLD,POD 25 44 13 16 56 33 24 46 475
{"surprise":51} EOFLRN/UTTTKE KETTLE,TURN,TOFU 14 66 23 15 33 46 13 15 440
{"surprise":52} AUDLRS/BLIDEA LADLES,BUD,LARD 11 12 55 26 16 56 25 11 410
{"surprise":53} ONFLEK/YOSROM LEMONS,FORK,SOY 45 15 33 36 55 11 26 55 485
{"surprise":54} MEBLAE/ATCIDR MARBLE,DICE,MAT 35 23 36 11 55 16 26 35 465
{"surprise":55} ETRLIS/OEDAEM MELTED,DELI,ROE 23 12 44 16 56 36 33 15 495
{"surprise":56} STIXER/WMAEVA MIXERS,WAVE,EAT 12 36 26 16 34 14 13 16 500
{"surprise":57} CMORLE/SLAOON MORSEL,COAL,MOON 24 15 26 16 36 25 13 26 505
{"surprise":58} UFTDAN/RBIMFE MUFFIN,BRAN,FETA 14 24 45 46 56 11 26 24 445
{"surprise":59} GPOAEN/NTIKAI NAPKIN,KITE,GOAT 24 23 11 25 66 45 13 22 550
{"surprise":60} NOKWTR/LCEARE NECTAR,OKRA,NEW 45 23 44 26 15 14 33 46 415
{"surprise":61} INEISE/EGRLBB NIBBLE,RISE,LEG 33 26 15 16 22 14 36 12 485
{"surprise":62} NOETGA/DSUPNI NOUGAT,PUG,PINE 34 46 36 16 33 35 14 56 455
{"surprise":63} EGURMS/PANNIT NUTMEG,TIN,SNAP 46 14 36 13 15 44 66 14 395
{"surprise":64} ORINTG/TFAGET ORANGE,ANT,GIFT 33 56 55 16 45 46 12 34 575
{"surprise":65} EEIFTK/GDLAPD PADDLE,GIFT,LEEK 12 15 36 56 26 66 13 46 455
{"surprise":66} YFTRPA/SNRSGI PANTRY,FIGS,PANS 36 14 46 23 25 16 56 26 530
{"surprise":67} AKYSTR/SPSOSS PASTRY,SKY,SPA 11 13 26 16 25 14 15 66 430
{"surprise":68} PLNSTS/LTTUAE PEANUT,NUTS,EAST 44 26 45 22 11 15 36 56 400
{"surprise":69} FOSDPL/ACONDE PECANS,FOOD,OLD 33 36 14 22 16 66 34 56 475
{"surprise":70} EIICKL/LPWETS PICKLE,LICK,STEW 12 26 25 11 16 46 66 15 435
{"surprise":71} NAEIIC/SCPWET PICNIC,STEW,ICE 13 46 25 56 16 45 24 55 470
{"surprise":72} PAKESD/RSTOPL PLATES,POTS,LAKE 26 36 44 14 34 16 66 24 625
{"surprise":73} SEIOWD/RPELAB POWDER,SIP,BALE 23 22 16 14 36 34 13 45 415
{"surprise":74} UTRTIS/INTAOG RAISIN,GOAT,RUG 26 15 22 25 56 16 13 35 450
{"surprise":75} ECETNS/NAPPIR RECIPE,PANS,PEA 15 33 16 46 14 23 25 56 470
{"surprise":76} RGISHG/SEEMIL RELISH,LIME,EGGS 22 36 46 16 23 15 13 15 490
{"surprise":77} LAEAKE/CUDRAS SAUCER,DUCK,LAKE 14 11 34 16 23 25 12 56 450
{"surprise":78} CIOMES/HSBNAL SCONES,HOME,LAMB 12 22 44 16 33 46 11 16 660
{"surprise":79} CEOPSR/HSTALO SCOOPS,SHOP,COLA 12 22 36 46 16 45 14 25 665
{"surprise":80} SOGGSS/OEAEME SESAME,EGGS,GEM 22 46 34 16 14 44 12 16 490
{"surprise":81} SWSKPD/OHINAE SHAKES,SWAN,KID 35 44 22 56 13 55 16 46 440
{"surprise":82} SGISAN/ADDETF SIFTED,GIFT,SAND 46 36 26 25 11 33 44 26 395
{"surprise":83} SMHRST/MPIAEE SIMMER,HEAT,SIP 45 56 14 33 11 13 16 46 370
{"surprise":84} SIURLZ/EEZIPO SIZZLE,SIP,POUR 35 46 26 24 15 14 66 14 485
{"surprise":85} BELDIS/ECISLI SLICED,BELL,LID 45 56 15 22 26 36 13 45 495
{"surprise":86} KSAANN/RABSCE SNACKS,BARN,SEA 14 36 23 22 16 55 33 15 505
{"surprise":87} BESAET/NIPORD SORBET,PINE,BED 14 11 35 12 66 34 22 25 565
{"surprise":88} OVEIDP/ECISNK SPICED,OVEN,KID 45 46 15 35 36 12 66 36 600
{"surprise":89} GOLGED/NIPSRS SPONGE,SPIN,GOLD 15 35 16 33 36 25 66 14 465
{"surprise":90} TCSPRR/AEEBUD SPREAD,CUBE,EAR 35 15 66 46 12 24 33 16 405
{"surprise":91} YNEYST/AMAAWS STEAMY,YAM,SWAN 23 36 14 56 12 22 46 13 525
{"surprise":92} YMEASD/ECITTK STICKY,ICED,MEAT 15 56 11 14 24 33 46 13 510
{"surprise":93} LYHSUD/ROGNAA SUGARY,HAND,GOLD 45 11 15 46 55 26 16 56 480
{"surprise":94} YODTST/ENUSAD SUNDAE,NEST,DAY 14 46 66 12 55 16 56 12 385
{"surprise":95} UORNED/CSGEPP SUPPER,CORN,PEG 11 36 66 12 34 56 22 23 645
{"surprise":96} SOETGS/EWUMEO SWEETS,WET,MUGS 22 34 35 14 12 46 66 12 430
{"surprise":97} RASRLE/SLAAIW SWIRLS,SALE,RAW 44 36 35 16 24 25 22 13 460
{"surprise":98} YRUDMS/AYPSUA SYRUPS,YAMS,RUM 14 24 45 66 15 12 13 11 475
{"surprise":99} ANSESN/ESTAET TASTES,ANT,TEAS 33 16 55 26 35 13 46 12 515
{"surprise":100} UPPIAC/SAETSE TEACUP,PIES,TEAS 56 14 36 12 15 22 16 56 540
{"surprise":101} TDEOIO/ATPLPA TEAPOT,DELI,POP 44 36 35 26 12 66 15 36 395
{"surprise":102} TTOSEY/NOTKAR TOASTY,TON,OAK 13 35 44 11 26 45 46 24 445
{"surprise":103} FFDETO/DEESYA TOFFEE,SEED,DAY 14 56 22 16 33 15 12 26 485
{"surprise":104} TFLTPS/AERITR TREATS,FLIP,EAR 44 55 14 56 26 35 45 16 650
{"surprise":105} ILESFL/TRATAP TRIFLE,TART,PAIL 14 26 25 33 15 66 34 44 590
{"surprise":106} TGSTTS/EIBEWG TWISTS,WEB,EGGS 25 46 35 24 11 36 55 23 425
{"surprise":107} ERWUFS/DSMAYT WAFERS,YAMS,YUM 15 22 13 45 26 34 55 11 435
{"surprise":108} SFLAFE/EDONIW WAFFLE,SODA,DINE 23 45 16 56 66 36 12 33 405
{"surprise":109} UWOLTT/OCNBAO WALNUT,COOL,CAB 12 25 33 11 44 16 34 36 420
{"surprise":110} YTAIEE/NSUYTR YEASTY,TART,TURN 46 24 33 66 14 56 13 15 520
{"surprise":111} GCAFUY/AOTREE YOGURT,CAFE,ACE 55 36 11 13 12 16 66 56 395
{"surprise":65536} BOCOEI/FFLWNE COFFEE,BOWL,FIN 34 66 14 56 35 22 16 11 470
{"surprise":123456789} IDSSEN/VOECLS SLICED,OVEN,LID 14 16 44 46 33 26 12 35 475
{"surprise":999999999} GBESRA/EROAEL GREASE,BEAR,ALE 44 22 56 45 35 16 15 12 420
{"surprise":2147483648} WFEOCE/FMRALG COFFEE,WARM,LEG 24 35 13 66 14 55 33 12 415
{"surprise":4294967295} ESOSTE/ATFPIR FEASTS,RIPE,OAT 13 26 22 35 12 46 66 36 655
{"daily":"2027-07-29"} LSIMEE/PILZZN SIZZLE,LIME,SIP 23 13 35 36 56 12 34 35 460
{"daily":"2028-01-02"} SSECCE/FAINPN PECANS,NICE,CAFE 34 15 56 25 66 23 11 36 465
{"daily":"2029-12-05"} SGOABS/TWEEST SWEETS,GOAT,BEET 56 22 34 35 16 26 13 36 505
{"daily":"2030-04-23"} RADSOT/IEBUCL SORBET,CUBE,DICE 25 11 13 66 24 35 55 11 440
{"daily":"2029-04-19"} ERSYLS/PIHCUD SYRUPS,CHIP,DELI 15 13 34 22 16 35 26 56 530
{"daily":"2029-06-30"} AIELIN/OCISRD RAISIN,COIN,DELI 14 12 15 33 36 23 13 36 500
{"daily":"2033-01-05"} ECRSOS/DRAEPO CREPES,PEAR,SODA 25 13 15 26 16 56 23 44 610
