ABS ADS MEH NAH PHO RAD SEC SIM
ALMOST AMBLED BETTER BLASTS BLAZED BOASTS BOLTED FAMILY GAMBLE GLOBES GRADES LANDED LESSON
LISTED MODELS MORALS NAILED NATION NUMBER PASTED RENTED REPORT TESTED TRADED
