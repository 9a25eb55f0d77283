cod, sole, plaice, hake, eel, bass, tuna, trout, carp, pike, perch, ray, skate, prawn, shrimp,
crab, clam, mussel, oyster, squid, fin, gill, scale, reel, bait, hook, net, sea, tide, shell,
roe, herring, haddock, salmon, kipper, fry, chip, fish, catch, brine, shoal, pier, wharf,
lobster, scallop, whelk, bream, halibut, sardine, kelp, buoy, fillet
