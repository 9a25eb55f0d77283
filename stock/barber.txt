hair, shear, curl, dye, comb, cut, mane, lock, fringe, bangs, perm, wave, braid, shave, razor,
blade, beard, trim, snip, clip, fade, bob, blonde, tint, bleach, root, strand, brush, gel,
spray, wig, weave, plait, tress, scissors, style, salon, parting, layer, rinse, lather, quiff,
mullet, stubble, whisker, crop, buzz, frizz, tangle, scalp, shampoo, afro
