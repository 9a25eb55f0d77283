paw, fur, tail, bark, purr, pup, mutt, hound, wag, woof, growl, howl, claw, leash, collar,
bone, fetch, heel, pooch, pet, cat, kitten, meow, mew, flea, tick, suds, soap, bath, groom,
fluff, ruff, snout, muzzle, collie, poodle, pug, terrier, beagle, corgi, lab, husky, boxer,
spaniel, tabby, feline, canine, kennel, treat, sniff, lick, dog
