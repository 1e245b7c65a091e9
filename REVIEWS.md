# Reviews

## 2027-01-09, at b0b60e2

I called the library from Rust on about 8,000 blocks that my own painter drew from known answers. They had slanted, triangular and L-shaped masks, staggered and closely spaced rows, small vines, cover crops, dead rows, trees, holes in the data and heavy losses. I also tried long hedges with bunched gaps, extreme thermal units, odd arguments to the job, and 100 hectares, which took 5 seconds. Every image was made up.

I found no fault in measuring, scoring or converting units. Bugs 1 to 4 are in finding a layout. Each is given here for `Vineyard` in src/vineyard.tests, where I saw it too, with the default settings.

### Bugs, worst first

**1. One patch of weeds has most of a row's living vines listed as missing.**
- Input: `Vineyard { rows: 8, plants: 20, canopy_length: 0.5, canopy_width: 0.5, pixel_size: 0.05 }`, given 1.2 by 2.5 or just 1.2. Every pixel within 1.5 m of `center_of(4, 10)` is then made green, with red 0.04, near-infrared 0.5 and 36 degrees.
- Right: 8 rows of 20, with none missing, as without the patch. It touches only plants 9 to 11. The other 17 stand apart and show where they are, so rule 7 gives them their true numbers. README.md says that such weeds can be measured as leaves, but not that they can move a living row's places.
- Seen: row 4 has 21 places, which lie between its vines, and 17 of them are `Missing`. There's no warning. With 0.8 m canopies and a radius of 2.7 m, row 4 again has 21 places, and all are scored.

**2. Rows that are closer together than their plants are turned by 90 degrees, and a quarter of the vines aren't listed.**
- Input: `Vineyard { direction: 20.0, rows: 8, plants: 20, plant_spacing: 3.0, row_spacing: 2.0, end_margin: 1.5, side_margin: 1.0, pixel_size: 0.05 }`, given 3.0.
- Right: 8 rows of 20 at 20 degrees. NOTES.md says that the lines which are one plant spacing apart cross the rows, and the same block at 0 degrees is surveyed truly.
- Seen: 20 rows of 6 at 109.83 degrees, so 120 places for 160 vines. All are scored, with no warning. Given 3.0 by 2.0, both exact, the block is `NoRows`.
- It's common: of 150 drawn blocks whose rows were 0.55 to 0.95 plant spacings apart, 52 were wrong or `NoRows` without the row spacing, and 7 with it.
- Staggering the plants doesn't help. In my painter, round 1.2 m vines, 2.0 m apart in rows 1.5 m apart at 20 degrees, had every other row shifted by 1 m. Given 2.0 by 1.5, the 8 rows were listed as 23 at 76.3 degrees, with a plant spacing of 1.8.

**3. Small vines on a wide grid are `NoRows` or turned, though they're over README.md's 40 cm.**
- Input: `Vineyard { direction: 20.0, rows: 8, plants: 20, plant_spacing: 3.5, row_spacing: 3.5, end_margin: 1.75, side_margin: 1.75, canopy_length: 0.5, canopy_width: 0.5, pixel_size: 0.05 }`, given 3.5 by 3.5 or just 3.5.
- Right: 8 rows of 20. No vine is missing, the ground is bare, and README.md says that finding rows takes canopies of about 40 cm, whatever the spacing.
- Seen: `NoRows`. With spacings of 3.0, margins of 1.5 and canopies of 0.45, given just 3.0, it's 20 rows of 8 at 109.58 degrees, though NOTES.md gives a square grid the lower direction. With canopies of 0.5 that block is 8 rows at 20 degrees, so growing 5 cm renumbers it.

**4. Near 127.5 degrees, losing one vine reverses every number in the block.**
- Input: `Vineyard { direction: 127.55 }`, given 1.2, and then the same `.without((1, 1))`.
- Right: the same numbers both times, by SPEC.md and rule 4. NOTES.md gives the range of directions, but README.md's limits don't include this.
- Seen: the direction goes from 127.46 to -52.46, and row 1's plant 1 moves from (16.20, 7.71) to the opposite corner, (1.70, 10.19). I saw it only for rows within about a tenth of a degree of 127.5, and a saved layout avoids it.

**5. The mapping job panics if its folder's name isn't UTF-8.**
- Input: README.md's first flight and command, with the folder reached as `$'vi\xf1a'`, which is "viña" in Latin-1.
- Right: the table, or a message that says what's wrong.
- Seen: a Rust panic, and no table.

### For the owner to decide

README.md or NOTES.md names each of these, and each gives a wrong table with no warning. The first three are on 50 vines from 28 to 33 degrees.

- **A no-data mark can spoil every score in a block.** With 65535 over one end of the rows, in hundredths of a kelvin, the reference is 28 to 382.2, and the thirstiest vine scores 1 and not 100. With -9999 in hundredths of a degree Celsius, it's -99.99 to 33, and a vine that should score 20 scores 96. Should a caller be able to name the mark, or the job warn of such a reference?
- **A thermal 0 is dropped even where it's a real reading.** This is NOTES.md's open question. In an 8-bit grid with units of `0.1,28`, 0 is the coolest leaves. The five coolest vines are `TooFewPixels`, the reference starts at 28.5, and a vine that should score 20 scores 11. The ticket says that each value is converted.
- **A grid in Fahrenheit with no units given** is scored, with a reference of 82.4 to 91.4 degrees Celsius.
- **A thermal grid that's out of line** by 30 cm, in README.md's flight with 17 cm pixels, has all 193 vines scored. 44 are over half a degree too warm, and one by 6.2 degrees.

## 2027-01-09, a second review, at 8f4396c

I looked where the first didn't, with about 5,000 made-up blocks called from Rust. They had broken and narrowing hedges, replants, seams and speckles of no data, grass verges, stray mask pixels, very short rows, and pixels from 1.5 to 30 cm. I also tried saved layouts that no longer fit, spacings in the wrong units, 338 blocks in one call, six callers at once, and the job with files cut short, swapped sizes and a full disk. None of 236,000 small random images stopped a call, and each layout found in them gave the same survey when it was passed back. No call on 10 hectares took over about 5 seconds.

All three bugs are in finding a layout, and none gives a warning. They're given for `Vineyard` in src/vineyard.tests, with the default settings. `hedge` is `Vineyard { rows: 8, plants: 20, pixel_size: 0.05 }.hedge()`, and bare soil has red 0.2, near-infrared 0.26 and 52 degrees. A pixel is changed if its center is in the given area. The first review's bugs are still open, since no code has changed.

### Bugs, worst first

**6. One 20 cm break in a hedge misnumbers its whole row, and can hide a missing vine.**
- Input: `hedge`, given 1.2 or 1.2 by 2.5. With `c = center_of(4, 10)`, make bare soil where x is from `c.x - 0.2` to `c.x` and y is within 0.6 of `c.y`, as a broken cane or a post would.
- Right: 8 rows of 20, each vine with its own temperature, as without the break. The spacing is exact and the mask is drawn as README.md says, so it promises true numbers. It says that such holes misnumber a row in about one small block in 10,000.
- Seen: row 4 has 21 places, all scored, and plant 1 is 0.7 m before its trunk. The other 20 have a neighbor's temperature, so plant 16 scores 70 and not 30. It's the same with 18 true gaps scattered over six other rows, against rule 7.
- With the break and `.without((4, 16))`, row 4 is back to 20 places. So that loss renumbers the row, against SPEC.md and rule 4. And the dead vine isn't `Missing`, but scores 100 from its neighbor's leaves.
- It's common: I put one break at a random spot in each of 200 drawn blocks of hedges. A 15 cm one gave the wrong number of places in 49 blocks, and a 40 cm one in 66. With 5% of the vines missing too, it was 22 and 26. With no break, it was none.

**7. So does a hedge that gets narrower, with no break in it.**
- Input: `Vineyard { ..hedge, canopy_width: 1.2 }`, given 1.2 or 1.2 by 2.5. Make bare soil where x is over `c.x + 0.15` and y is from 0.225 to 1.0 away from `c.y`. That leaves the second half of row 4 at 45 cm wide, as on poorer soil.
- Right: 8 rows of 20. No vine is missing, and every canopy is over README.md's 40 cm. It says that its limits were found with canopies that vary by 10%, but not that a row has to be that even.
- Seen: row 4 has 21 places, which lie between its vines, and 9 have the wrong temperature. Of 200 drawn blocks whose hedges all narrowed smoothly from 1.2 m to about 45 cm, 17 had the wrong number of places.

**8. Without a row spacing, a thin line of no data along a living row can drop that row from the table.**
- Input: `Vineyard { rows: 3, plants: 20, pixel_size: 0.05 }`, given 1.2. Make all three grids NaN where y is up to 0.05 past `center_of(2, 1).y`. That's one line of pixels, like a seam in a mosaic.
- Right: 3 rows of 20, as it is given 1.2 by 2.5. Every vine is alive, and nearly all of each is in view. README.md says to use NaN for no data, and its limits on rows are about weeds and dead vines.
- Seen: 2 rows of 20. Row 2's vines aren't listed, even as `Unseen`, and row 3 is numbered 2. With such a line along row 3 as well, it's 16 rows of 20, many of them `Missing`.
- It takes a seam that's parallel to the rows, and a small block or several seams. In my painter, seams every 64 pixels gave wrong rows in 1 of 60 blocks that lay within a degree of an axis, where 7 rows were listed as 4.

### For the owner to decide

Each follows from a rule in README.md or NOTES.md, and gives a wrong table with no warning.

- **A replant in a hedge can get its neighbor's temperature.** Take `hedge.without((4, 4))`, and put leaves at 36 degrees within 0.2 m of `center_of(4, 4)`. That's the block's hottest vine, but it's listed at 29.5 degrees and scores 30, since its neighbors have more leaves in its place than it does. README.md warns of this only for gaps. Should such a vine go unscored, or be measured from its middle?
- **White padding in the colors is read as bare soil.** With 255 or 65535 in both bands over the last five plants of eight rows, 40 living vines are `Missing`, even where the thermal grid is NaN. README.md says to use NaN, but mosaics are often padded with white, and rule 6 is there to prevent this.
- **Nothing checks that a saved layout still fits.** One from a flight that covered part of a block lists just 60 of 160 vines on a later flight of all of it. If the images have drifted 1 m across the rows, all 160 are `Missing`. At 0.7 m along them, 1 place is `Missing` where 8 vines are gone.
- **A thermal grid with its width and height swapped is scored.** README.md's flight with `--thermal 178,215,0.17,-0.03,-0.11` has 176 vines scored, many at the soil's 50 degrees, and the job succeeds.
