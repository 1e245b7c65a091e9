# Notes

## Open questions
None.

## Rules that must always hold
1. No pixel, color or thermal, counts for two vines, or for a vine of another block.
2. Soil and mixed pixels never change a leaf temperature, however hot they are, and even if they have no temperature. A thermal pixel that covers any of them, or parts of two vines, changes nothing in any table.
3. A vine with too few clean pixels gets no score, and nor does one whose middle is mostly hidden by a hole in the data.
4. A missing vine keeps its number, and so do its neighbors, within the limits that README.md gives.
5. A hotter vine never scores lower than a cooler one in its block, and other blocks don't change its score.
6. A vine isn't called missing where the camera didn't see the ground.
7. Where the gaps show the true spacing, each vine and each gap has its true number, however long the row.
8. Given the row spacing, and within the limits that README.md gives, a cover crop or a dead row changes no vine's number.
9. A thermal grid with the colors' own size and corner gives exactly the table that `survey` does, when a score takes the same number of pixels.
10. A thermal scale of 1 and an offset of 0 give exactly the table of the grid's values, read as degrees Celsius.
11. The thermal scale and offset never change the layout, a vine's number, or which places are `Missing` or `Unseen`.
12. The marks for no data that README.md lists give exactly the table that NaN gives in their place.
13. Within the limits that README.md gives, a short break in a hedge, a narrower stretch or a patch of weeds changes no vine's number. The first two hide no missing vine, and a patch hides only those whose places it grows into.

## Other rules
- A direction is from -52.5 up to 127.5 degrees, clockwise from the image's x axis. Plants are numbered that way, and row 1 is on the left of someone who walks that way.
- A place is in a block if its center is within an eighth of a plant spacing of the mask, both along the row and across it. A row whose canopy shows only one center has to end inside the mask, and one that shows none an eighth of a spacing inside. Places in a hole of the mask aren't listed, but use up their numbers.
- A place is one plant spacing long, and reaches a third of the way to the next row. A lone row reaches the width of its canopy to each side, or a third of the row spacing if that's given.
- With a row spacing, a line of foliage is a row only if it's within a tenth of a spacing of where one should be. If the living rows are all a multiple of two or more spacings apart, the block is `NoRows` unless the mask agrees, and either that step is two or just two rows live. So is a block that's under a quarter of the spacing wide.
- A block with a cover crop and no side that's parallel to its rows is `NoRows`, since only the mask says which lines are the vines.
- Without a row spacing, a dead row keeps its number, provided that the other rows show their spacing. Where lines could be read as weeds or as rows between dead ones, the dead rows come first. A line is then weeds only if it's narrow and shows no separate plants, or if three quarters of the gaps fit the wider spacing.
- If vines form lines both ways, those that are one plant spacing apart cross the rows. If the two fit the given spacing within 2% of each other, the grid is square, and the lower direction is the rows', unless a cover crop runs the other way.
- A block that's under 5 plant spacings wide and at least 3 times as long, with one line of canopy along it that's under 1.5 spacings wide, is one row, however many vines it has lost. So one clump of weeds can make a bare strip a row.
- Many gaps, or separate vines, correct a plant spacing that's up to a quarter off. But one that's more than 2% from the given spacing has to fit much better than any within 2%.
- One patch of weeds is left out of the search for the rows' direction and lines, unless no rows show without it. A patch is unbroken foliage that's at least 1.2 m and 3% of the block's width across every way, is about half again as wide as any elsewhere in the block, and spreads over under a third of the block's diagonal.
- Along a row, foliage is canopy if it reaches 36 cm in width or three fifths of the row's usual width, whichever is less. It lasts until it falls to two thirds of that.
- A bare stretch of a row that's under a quarter of a plant spacing, plus a pixel and a half, is a break, and says nothing about where the plants are. So is one between a hedge and the mask's edge or a hole in the data, unless the row has one at each end.
- Such stretches count as the spaces between vines only if the row and its block are mostly separate vines, or if they're whole spacings apart, both in the row and in the block, more often than chance would give. That takes six distances or more, or thirteen for a spacing that's over 2% from the given one. If most of those are the same few spacings, they're posts.
- A row that shows no center is divided from an eighth of a spacing outside the mask. Its places are moved on by up to three eighths, if that fits each of the first five rows that show two centers or more, and there are at least two of those.
- The plant spacing isn't corrected if a pixel is 0.3 of it or more.
- A vine is missing if under 5% of the middle of its place is green, and its center and 75% of that middle were seen. The middle is half the place's length and width. So weeds there, or a large neighbor's leaves, can hide a gap. Ground past the image's edge is unseen.
- A thermal pixel covers each color pixel that it overlaps, however little, but edges within a thousandth of a color pixel are the same edge. It belongs to a vine if all that it covers are wholly leaf, in the block's mask and in the vine's place. Past a thermal grid's edges its pixels go on, with no temperature.
- A vine's clean pixels are the thermal pixels that belong to it and have a temperature. A score takes 10 by default, or 3 if the thermal grid has its own pixels.
- Leaves count for a vine only if a thermal pixel that belongs to it has its center in that middle. Otherwise they're taken to be its neighbors'. A center that's exactly on the middle's edge can be rounded to either side.
- Holes in the colors and in the temperatures are each judged alone. So a vine is scored if 40% of its middle has no colors, and 40% of the leaves that are left have no temperature.
- The pixels around a wholly leaf one have to look like leaves whichever block they're in, as rule 2 needs. So the colors within `leaf_margin` of a block's mask are the one thing outside it that can change its scores.
- A leaf temperature is the median of the clean pixels, or the lower of two, to a hundredth of a degree.
- A pixel's temperature is the scale times its thermal value, plus the offset. It has none if that's exactly 0 or outside -273.15 to 1,000 degrees, or if the value itself is exactly 0, 65535 or -9999.
- The whole call is refused if a grid has the wrong size, a block is listed twice, or its plants or its given rows are under two color pixels apart. So it is if a thermal pixel is smaller than a color pixel, by however little, or its size or its grid's corner isn't finite, and if the thermal scale isn't above zero, or it or the offset isn't finite. A block that's absent or shows no rows doesn't stop the others.
- The mapping job prints its usage for an option that it can't read, or a `--min-pixels` of 0. A `--thermal` or `--thermal-units` whose numbers can be read, even as NaN, is left for the library to refuse.
