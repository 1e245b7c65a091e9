# Reviews

## 2027-01-09, at b0b60e2

I called the library from Rust on about 8,000 blocks that my own painter drew from known answers. They had slanted, triangular and L-shaped masks, staggered and closely spaced rows, small vines, cover crops, dead rows, trees, holes in the data and heavy losses. I also tried long hedges with bunched gaps, extreme thermal units, odd arguments to the job, and 100 hectares, which took 5 seconds. Every image was made up.

I found no fault in measuring, scoring or converting units. Bugs 1 to 4 are in finding a layout. Each is given here for `Vineyard` in src/vineyard.tests, where I saw it too, with the default settings.

### Bugs, worst first

**1. One patch of weeds has most of a row's living vines listed as missing.**
- Input: `Vineyard { rows: 8, plants: 20, canopy_length: 0.5, canopy_width: 0.5, pixel_size: 0.05 }`, given 1.2 by 2.5 or just 1.2. Every pixel within 1.5 m of `center_of(4, 10)` is then made green, with red 0.04, near-infrared 0.5 and 36 degrees.
- Right: 8 rows of 20, with none missing, as without the patch. It touches only plants 9 to 11. The other 17 stand apart and show where they are, so rule 7 gives them their true numbers. README.md says that such weeds can be measured as leaves, but not that they can move a living row's places.
- Seen: row 4 has 21 places, which lie between its vines, and 17 of them are `Missing`. There's no warning. With 0.8 m canopies and a radius of 2.7 m, row 4 again has 21 places, and all are scored.

**2. Rows that are closer together than their plants are turned by 90 degrees, and a quarter of the vines aren't listed.**
- Input: `Vineyard { direction: 20.0, rows: 8, plants: 20, plant_spacing: 3.0, row_spacing: 2.0, end_margin: 1.5, side_margin: 1.0, pixel_size: 0.05 }`, given 3.0.
- Right: 8 rows of 20 at 20 degrees. NOTES.md says that the lines which are one plant spacing apart cross the rows, and the same block at 0 degrees is surveyed truly.
- Seen: 20 rows of 6 at 109.83 degrees, so 120 places for 160 vines. All are scored, with no warning. Given 3.0 by 2.0, both exact, the block is `NoRows`.
- It's common: of 150 drawn blocks whose rows were 0.55 to 0.95 plant spacings apart, 52 were wrong or `NoRows` without the row spacing, and 7 with it.
- Staggering the plants doesn't help. In my painter, round 1.2 m vines, 2.0 m apart in rows 1.5 m apart at 20 degrees, had every other row shifted by 1 m. Given 2.0 by 1.5, the 8 rows were listed as 23 at 76.3 degrees, with a plant spacing of 1.8.

**3. Small vines on a wide grid are `NoRows` or turned, though they're over README.md's 40 cm.**
- Input: `Vineyard { direction: 20.0, rows: 8, plants: 20, plant_spacing: 3.5, row_spacing: 3.5, end_margin: 1.75, side_margin: 1.75, canopy_length: 0.5, canopy_width: 0.5, pixel_size: 0.05 }`, given 3.5 by 3.5 or just 3.5.
- Right: 8 rows of 20. No vine is missing, the ground is bare, and README.md says that finding rows takes canopies of about 40 cm, whatever the spacing.
- Seen: `NoRows`. With spacings of 3.0, margins of 1.5 and canopies of 0.45, given just 3.0, it's 20 rows of 8 at 109.58 degrees, though NOTES.md gives a square grid the lower direction. With canopies of 0.5 that block is 8 rows at 20 degrees, so growing 5 cm renumbers it.

**4. Near 127.5 degrees, losing one vine reverses every number in the block.**
- Input: `Vineyard { direction: 127.55 }`, given 1.2, and then the same `.without((1, 1))`.
- Right: the same numbers both times, by SPEC.md and rule 4. NOTES.md gives the range of directions, but README.md's limits don't include this.
- Seen: the direction goes from 127.46 to -52.46, and row 1's plant 1 moves from (16.20, 7.71) to the opposite corner, (1.70, 10.19). I saw it only for rows within about a tenth of a degree of 127.5, and a saved layout avoids it.

**5. The mapping job panics if its folder's name isn't UTF-8.**
- Input: README.md's first flight and command, with the folder reached as `$'vi\xf1a'`, which is "viña" in Latin-1.
- Right: the table, or a message that says what's wrong.
- Seen: a Rust panic, and no table.

### For the owner to decide

README.md or NOTES.md names each of these, and each gives a wrong table with no warning. The first three are on 50 vines from 28 to 33 degrees.

- **A no-data mark can spoil every score in a block.** With 65535 over one end of the rows, in hundredths of a kelvin, the reference is 28 to 382.2, and the thirstiest vine scores 1 and not 100. With -9999 in hundredths of a degree Celsius, it's -99.99 to 33, and a vine that should score 20 scores 96. Should a caller be able to name the mark, or the job warn of such a reference?
- **A thermal 0 is dropped even where it's a real reading.** This is NOTES.md's open question. In an 8-bit grid with units of `0.1,28`, 0 is the coolest leaves. The five coolest vines are `TooFewPixels`, the reference starts at 28.5, and a vine that should score 20 scores 11. The ticket says that each value is converted.
- **A grid in Fahrenheit with no units given** is scored, with a reference of 82.4 to 91.4 degrees Celsius.
- **A thermal grid that's out of line** by 30 cm, in README.md's flight with 17 cm pixels, has all 193 vines scored. 44 are over half a degree too warm, and one by 6.2 degrees.
