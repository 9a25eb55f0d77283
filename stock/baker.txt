knead, dough, flour, bread, loaf, rye, yeast, wheat, bun, roll, crust, crumb, bake, cake, pie,
tart, scone, toast, grain, oven, batter, butter, whisk, muffin, bagel, pastry, slice, rise,
sweet, sugar, icing, jam, cream, cookie, biscuit, baguette, batch, oat, bran, seed, proof,
glaze, sponge, pita, naan, wafer, pretzel, strudel, donut, mousse, puff, tier
