# Notes

## Open questions
Each of these was tried on made-up images. The spec doesn't settle them, so they work as described.

1. Should a thermal value of exactly 0 mean no data? Today it's 0 degrees. With the top quarter of the sample flight's thermal grid filled with zeros, 170 vines scored 80 or more, where 24 should.
2. Do any blocks have a cover crop in every alley, paired rows, or a track across the rows? Today a cover crop is listed as rows, paired rows gain empty ones, and past a track the places can fall between the vines. Taking the row spacing from the caller would settle a cover crop, and also dead rows past README.md's limits. A block with a track can be given as two.
3. Should a gap be found when its neighbors grow far into it? Today it's missing only if under 5% of its middle is green. With canopies 1.3 to 1.6 spacings long, two blocks in three hide a gap, and one in five scores a gap from its neighbors' leaves. A looser rule would call some small replants missing.
4. Should a bare block with a few clumps of weeds be refused? Today about 7% of such blocks, and half of those that are one row wide, are listed as rows of missing vines, and a clump can be scored. Refusing them would also refuse a row that has lost nearly all its vines.
5. Do first-year vines have to be found? With canopies under 30 cm, over half of the blocks are `NoRows`, and young rows beside just one or two grown ones can be left out. A lower threshold found rows in bare, weedy ground. A saved layout avoids both.
6. Should a vine that's mostly hidden by a hole in the data be scored? Today 10 clean pixels are enough, and in a hedge they can be its neighbor's.
7. May the colors just outside a mask matter? They're the one exception to rule 5, as "Other rules" says. The alternative is to drop every leaf pixel at a mask's edge.

## Rules that must always hold
1. No pixel counts for two vines, or for a vine of another block.
2. Soil and mixed pixels never change a leaf temperature, however hot they are, and even if they have no temperature.
3. A vine with too few clean pixels gets no score, and nor does one whose middle is mostly hidden by a hole in the data.
4. A missing vine keeps its number, and so do its neighbors, within the limits that README.md gives.
5. A hotter vine never scores lower than a cooler one in its block, and other blocks don't change its score.
6. A vine isn't called missing where the camera didn't see the ground.
7. Where the gaps show the true spacing, each vine and each gap has its true number, however long the row.

## Other rules
- A direction is from -52.5 up to 127.5 degrees, clockwise from the image's x axis. Plants are numbered that way, and row 1 is on the left of someone who walks that way.
- A place is in a block if its center is within an eighth of a plant spacing of the mask, both along the row and across it. A row whose canopy shows only one center has to end inside the mask, and one that shows none an eighth of a spacing inside. Places in a hole of the mask aren't listed, but use up their numbers.
- A place is one plant spacing long, and reaches a third of the way to the next row. A lone row reaches the width of its canopy to each side.
- A dead row keeps its number, provided that the other rows show their spacing. Where lines could be read as weeds or as rows between dead ones, the dead rows come first. A line is then weeds only if it's narrow and shows no separate plants, or if three quarters of the gaps fit the wider spacing.
- If vines form lines both ways, those that are one plant spacing apart cross the rows. If the two fit the given spacing within 2% of each other, the grid is square, and the lower direction is the rows'.
- A block that's under 5 plant spacings wide and at least 3 times as long, with one line of canopy along it that's under 1.5 spacings wide, is one row, however many vines it has lost. So one clump of weeds can make a bare strip a row.
- Many gaps, or separate vines, correct a plant spacing that's up to a quarter off. But one that's more than 2% from the given spacing has to fit much better than any within 2%.
- The plant spacing isn't corrected if a pixel is 0.3 of it or more.
- A vine is missing if under 5% of the middle of its place is green, and its center and 75% of that middle were seen. The middle is half the place's length and width. So weeds there, or a large neighbor's leaves, can hide a gap. Ground past the image's edge is unseen.
- Leaves count for a vine only if one of its wholly leaf pixels is in that middle. Otherwise they're taken to be its neighbors'.
- The pixels around a wholly leaf one have to look like leaves whichever block they're in, as rule 2 needs. So the colors within `leaf_margin` of a block's mask are the one thing outside it that can change its scores.
- A leaf temperature is the median of the clean pixels, or the lower of two, to a hundredth of a degree.
- A pixel has no data if a band is negative or not finite, or both are 0. It has no temperature unless that's from -273.15 to 1,000 degrees, and isn't exactly 0.
- The whole call is refused if a grid has the wrong size, a block is listed twice, or its plants are under two pixels apart. A block that's absent or shows no rows doesn't stop the others.
