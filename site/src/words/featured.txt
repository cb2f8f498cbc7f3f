ALMOND BAGELS BAKERY BARLEY BASKET BATTER BISTRO BRAISE BRUNCH BUTTER CANDLE CASHEW CEREAL
CHERRY CHURRO CITRUS COFFEE COOKIE CREAMY CREPES CRISPY CRUMBS CRUNCH CRUSTY DEVOUR DINNER
DONUTS DOUGHY DRINKS DUNKED ECLAIR FEASTS FIESTA FILLED FLAKES FLAVOR FLOATS FLOURY FROSTY
FRUITY FRYING GARLIC GELATO GINGER GLAZED GOLDEN GRAPES GREASE HONEYS HUNGRY JUICES KETTLE
LADLES LEMONS MARBLE MELTED MIXERS MORSEL MUFFIN NAPKIN NECTAR NIBBLE NOUGAT NUTMEG ORANGE
PADDLE PANTRY PASTRY PEANUT PECANS PICKLE PICNIC PLATES POWDER RAISIN RECIPE RELISH SAUCER
SCONES SCOOPS SESAME SHAKES SIFTED SIMMER SIZZLE SLICED SNACKS SORBET SPICED SPONGE SPREAD
STEAMY STICKY SUGARY SUNDAE SUPPER SWEETS SWIRLS SYRUPS TASTES TEACUP TEAPOT TOASTY TOFFEE
TREATS TRIFLE TWISTS WAFERS WAFFLE WALNUT YEASTY YOGURT
