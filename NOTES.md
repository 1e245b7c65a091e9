# Notes

## Open questions
None.

## Rules that must always hold
1. No pixel, color or thermal, counts for two vines, or for a vine of another block.
2. Soil and mixed pixels never change a leaf temperature, however hot they are, and even if they have no temperature. A thermal pixel that covers any of them, or parts of two vines, changes nothing in any table.
3. A vine with too few clean pixels gets no score, and nor does one whose middle is mostly hidden by a hole in the data.
4. Within the limits that README.md gives, each vine and each gap has its true number, however long its row. A missing vine, a short break in a hedge, a narrower stretch or a patch of weeds changes no number, and given the row spacing, nor does a cover crop or a dead row. A break or a narrower stretch hides no missing vine, and a patch hides only those whose places it grows into.
5. A hotter vine never scores lower than a cooler one in its block, and other blocks don't change its score.
6. A vine isn't called missing where the camera didn't see the ground, and each mark for no data that README.md lists gives exactly the table that NaN does.
7. The two calls give exactly the same table for a thermal grid with the colors' own size and corner, when a score takes the same number of pixels.
8. The thermal scale and offset never change the layout, a vine's number, or which places are `Missing` or `Unseen`.

## Other rules
- A place is in a block if its center is within an eighth of a plant spacing of the mask, both along the row and across it. A row whose canopy shows only one center has to end inside the mask, and one that shows none an eighth of a spacing inside. Places in a hole of the mask aren't listed, but use up their numbers.
- A place is one plant spacing long, and reaches a third of the way to the next row. A lone row reaches the width of its canopy to each side, or a third of the row spacing if that's given. A pixel's center that's exactly on the edge of a place's middle can be rounded to either side.
- With a row spacing, a line of foliage is a row only if it's within a tenth of a spacing of where one should be. If the living rows are all a multiple of two or more spacings apart, the block is `NoRows` unless the mask agrees, and either that step is two or just two rows live. So is a block that's under a quarter of the spacing wide.
- Without a row spacing, where lines could be read as weeds or as rows between dead ones, the dead rows come first. A line is then weeds only if it's narrow and shows no separate plants, or if three quarters of the gaps fit the wider spacing.
- If vines form lines both ways, those that are one plant spacing apart cross the rows. If the two fit the given spacing within 2% of each other, the grid is square, and the lower direction is the rows', unless a cover crop runs the other way.
- A block that's under 5 plant spacings wide and at least 3 times as long, with one line of canopy along it that's under 1.5 spacings wide, is one row, however many vines it has lost. So one clump of weeds can make a bare strip a row.
- One patch of weeds is left out of the search for the rows' direction and lines, unless no rows show without it. A patch is unbroken foliage that's at least 1.2 m and 3% of the block's width across every way, is about half again as wide as any elsewhere in the block, and spreads over under a third of the block's diagonal.
- Along a row, foliage is canopy if it reaches 36 cm in width or three fifths of the row's usual width, whichever is less. It lasts until it falls to two thirds of that.
- A bare stretch that's as short as a break counts as the space between two vines only if the row and its block are mostly separate vines, or if such stretches are whole spacings apart, both in the row and in the block, more often than chance would give. That takes six distances or more, or thirteen for a spacing that's over 2% from the given one. If most of those are the same few spacings, they're posts.
- A stretch that short between a hedge and the mask's edge, or a hole in the data, doesn't show where the hedge ends, unless the row has one at each end.
- Many gaps, or separate vines, correct a plant spacing that's up to a quarter off. But one that's more than 2% from the given spacing has to fit much better than any within 2%. The spacing isn't corrected if a pixel is 0.3 of it or more.
- A row that shows no center is divided from an eighth of a spacing outside the mask. Its places are moved on by up to three eighths, if that fits each of the first five rows that show two centers or more, and there are at least two of those.
- Holes in the colors and in the temperatures are each judged alone. So a vine is scored if 40% of its middle has no colors, and 40% of the leaves that are left have no temperature.
- The job doesn't print its usage for a `--thermal` or `--thermal-units` whose numbers can be read, even as NaN. It leaves those for the library to refuse.
