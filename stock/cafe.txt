brew, bean, grind, grounds, roast, latte, mocha, espresso, drip, perk, mug, cup, sip, tea,
chai, steam, foam, froth, java, joe, pour, press, filter, decaf, blend, shot, kettle, pot,
leaf, steep, matcha, cocoa, milk, spoon, saucer, barista, caffeine, coffee, crema, aroma, urn,
oolong, mint, herbal, stir, syrup, honey, chill, cold brew, flat white, tamp, frappe
