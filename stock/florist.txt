rose, thyme, bloom, bud, stem, petal, fern, iris, lily, daisy, tulip, poppy, peony, aster, ivy,
moss, sage, vine, thorn, stalk, plant, sow, hoe, bulb, wreath, vase, posy, bouquet, orchid,
violet, pansy, lilac, aloe, yew, fir, beech, palm, pine, reed, sprig, shoot, soil, mulch,
prune, frond, pollen, blossom, clover, heather, willow, thistle, bee
