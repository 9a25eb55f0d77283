expect fair_share(20, 50) == 2 and fair_share(20, 3) == 7
