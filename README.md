# Thirsty Vines from Above

This library tells a vineyard's irrigation manager which vines are short of water. A thirsty vine's leaves are warmer than its neighbors', but in an aerial image the hot soil between the rows swamps that difference. So the library finds each block's rows and plants, measures only the pixels that are wholly leaf, and scores each vine from 0 to 100 against the rest of its block. It also lists the vines that are missing.

It's written in Stet and called from Rust. The library itself reads no files and controls nothing, but it comes with a small mapping job that reads a flight from a folder and prints a table.

How a vine is measured and scored is [proved](#whats-proved). Finding the rows and plants is [only tested](#whats-only-tested), and has [limits](#limits). All the test images are made up, so the library hasn't seen a real flight.

## Try it

You need `stet` and Rust's `cargo`. Run this from the project's top folder:

```sh
stet release --lib rust vines.stet -o dist/rust
cd hosts/rust
cargo run --release --example sample_flight /tmp/flight
cargo run --release -- /tmp/flight 728 603 0.05 1=1.2
```

The first command builds the library, which takes a few minutes the first time because it runs the proofs and tests. The example then writes a made-up flight whose row 3 has a blocked drip line. The last command surveys it, and prints a line for each of its 200 places. These are some of them:

```csv
block,row,plant,x,y,clean_pixels,condition,leaf_temperature,stress
1,1,1,7.69,1.95,234,scored,29.47,19
1,1,2,8.82,2.36,0,missing,,
1,3,1,5.97,6.65,177,scored,33.01,98
```

## Survey your own flight

### Prepare four files

Put these files in one folder. Each is a grid of raw little-endian numbers with no header, written line by line from the top left. The grids have the same width and height, and cover the same ground with square pixels.

| File | Each pixel is | It holds |
|-|-|-|
| `red.f32` | A 32-bit float | Red reflectance, on any scale that the two bands share |
| `near_infrared.f32` | A 32-bit float | Near-infrared reflectance |
| `thermal.f32` | A 32-bit float | The temperature in degrees Celsius, unless you [give its units](#a-thermal-grid-in-the-cameras-own-units) |
| `block_ids.u16` | An unsigned 16-bit integer | The id of the pixel's block. Give other ground an id that no block has, such as 0 |

- **Draw each block's mask** about half a plant spacing past the end trunks, measured along the row, and half a row spacing outside the outer rows. A block's mask is the pixels that have its id, and its rows and plants are numbered from the mask's edge.
- **Use NaN where there's no data,** or [another of these marks](#marks-for-no-data).
- **Don't scale up a thermal grid whose pixels are larger than the colors'.** Pass it [as the camera made it](#a-thermal-grid-with-its-own-pixels).

### Run the job

From hosts/rust, give the folder, the grids' width and height in pixels, a pixel's side in meters, and the blocks to survey:

```text
cargo run --release -- FOLDER WIDTH HEIGHT PIXEL_SIZE BLOCK=PLANT_SPACING[xROW_SPACING]...
```

For example, `1=1.2 2=1.5x2.5` says that block 1's plants are 1.2 m apart, and that block 2's are 1.5 m apart in rows 2.5 m apart. **Give the row spacing if you know it,** since a cover crop or many dead rows need it. The plant spacing [has to be close](#how-exact-the-plant-spacing-must-be).

These options may go anywhere among the arguments:

| Option | What it says |
|-|-|
| `--thermal WIDTH,HEIGHT,PIXEL_SIZE,X,Y` | The thermal grid has [its own pixels](#a-thermal-grid-with-its-own-pixels). |
| `--thermal-units SCALE,OFFSET` | The thermal grid is in [the camera's own units](#a-thermal-grid-in-the-cameras-own-units). |
| `--min-pixels N` | A score takes N clean pixels. The default is 10, or 3 with `--thermal`. |

### Read the table

Each line is a *place*, where a vine is or should be. A missing vine keeps its number, so its neighbors keep theirs.

- **`row` and `plant`** count from 1. Plants are numbered in the rows' direction, which is from -52.5 up to 127.5 degrees clockwise from the image's x axis. Row 1 is on the left of someone who walks that way.
- **`x` and `y`** are the place's center, in meters to the right of the image's top left corner and down from it.
- **`clean_pixels`** counts the vine's pixels that are wholly leaf and have a temperature. A pixel is wholly leaf if it and the eight around it have an NDVI of at least 0.7. NDVI measures greenness, and is near-infrared minus red, divided by their sum.
- **`leaf_temperature`** is the median of the clean pixels, or the lower of the middle two, in degrees Celsius.
- **`stress`** runs from 0 at the block's 5th percentile of leaf temperature to 100 at its 95th, or at 2 degrees above the 5th if that's more.

The `condition` is one of four. A place's *middle* is half its length and width, and a pixel is *green* if its NDVI is at least 0.4.

| In the table | In Rust | What it means |
|-|-|-|
| `scored` | `Scored` | The vine has a temperature and a score. |
| `too_few_pixels` | `TooFewPixels` | A vine is there, but it has too few clean pixels. It has 0 if no wholly leaf pixel is in its middle, if over half of those have no temperature, or if over half of the mask's pixels there have no colors. |
| `missing` | `Missing` | Under 5% of the place's middle is green. |
| `unseen` | `Unseen` | No vine was seen, but the mask, the image's edge or a hole in the data hides the place. |

### When the job fails

The job says why on standard error, and exits with 1. It prints no table in these cases:

- An argument can't be read, an option is repeated, or `--min-pixels` is 0. The job then prints its usage.
- A file can't be read, or ends in the middle of a number. The message names the file.
- A grid doesn't have width times height values.
- A block is listed twice, or its plants or its given rows are under two pixels apart.
- A number is out of range, such as a spacing of 0. The thermal scale has to be above zero, and it and the offset have to be finite.
- A thermal grid's own pixels are smaller than the colors', or their size or the grid's corner isn't finite.

It also fails if a block `isn't in this flight`, because no pixel has its id, or `shows no rows`, as when it's bare, its canopy is closed or its rows don't fit the given spacing. The other blocks' lines are still printed. In Rust, those two outcomes are `NotInFlight` and `NoRows`.

With `--thermal`, if over half of a block's vines have too few clean pixels, the job warns with a line such as `block 1: 40 of 60 vines have too few clean pixels`, and still succeeds. Missing and unseen places aren't counted.

## Call it from Rust

Build the library as above, and add `stet_vines = { path = "dist/rust" }` to your dependencies. A `Flight` holds the same four grids, and `cargo doc` describes every field.

```rust
use stet_vines::{survey, Block, Condition, Flight, Layout, Outcome, Planting, Settings};

/// Prints block 1's thirsty vines, and returns the layout to save for the next flight.
fn thirsty(flight: &Flight, saved: Option<Layout>) -> Result<Layout, Box<dyn std::error::Error>> {
    let spacings = Planting::SpacedWithRows { plant_spacing: 1.2, row_spacing: 2.5 };
    let planting = saved.map_or(spacings, Planting::Known);
    let mut outcomes = survey(flight, &[Block { id: 1, planting }], &Settings::default())?;
    let Outcome::Surveyed(found) = outcomes.remove(0) else {
        return Err("block 1 isn't in the flight, or shows no rows".into());
    };
    for vine in &found.vines {
        if let Condition::Scored { stress: 80.., .. } = vine.condition {
            println!("row {}, plant {}", vine.row, vine.plant);
        }
    }
    Ok(found.layout)
}
```

- **Save the layout, and pass it with later flights** whose grids have the same top left corner. That keeps every vine's number. The job can't do this, and finds the layout afresh each time.
- **`Planting::Spaced(1.2)`** gives just the plant spacing.
- **`Settings`** changes the two NDVI thresholds, the margin of one pixel around a wholly leaf one, the 10 clean pixels and the 2 degrees. A survey's `reference` gives the temperatures that score 0 and 100.
- **`borrowed::survey`** takes the grids as slices.
- **A call is refused** for the same grids, blocks and numbers that the job refuses. For a number that's out of range, the error is a `stet::Error::Call` that says why.

## Other kinds of grid

### Marks for no data

Each of these gives exactly the table that NaN would, so a mosaic can be padded with it.

| In | No data is |
|-|-|
| The colors | NaN, an infinity or a negative number in either band. Or both bands exactly 0, both 1, both 255 or both 65535 |
| The thermal grid, in any units | NaN, or a stored value of exactly 0, 65535 or -9999 |

### A thermal grid with its own pixels

Scaling a thermal grid up spreads the soil's heat over pixels that look wholly leaf. So pass it as the camera made it, with its width, height, pixel size and top left corner. The corner is in meters from the color grids' corner, and may be negative. The axes are the same, and the grid may cover more or less ground than the colors do. From hosts/rust:

```sh
cargo run --release --example sample_flight /tmp/coarse 0.17
cargo run --release -- /tmp/coarse 728 603 0.05 1=1.2 --thermal 215,178,0.17,-0.03,-0.11
```

That's the same made-up flight with 17 cm thermal pixels, and these are the same lines:

```csv
1,1,1,7.69,1.95,11,scored,29.45,19
1,1,2,8.82,2.36,0,missing,,
1,3,1,5.97,6.65,8,scored,32.99,97
```

In Rust, put the camera's values in `flight.thermal`, and say where they lie. `borrowed::survey_with_thermal_grid` takes the grids as slices.

```rust
use stet_vines::{survey_with_thermal_grid, Block, Outcome, Planting};
use stet_vines::{ThermalGrid, ThermalSettings};

// A made-up flight, whose thermal grid has 215 by 178 values.
use vine_map::sample::{coarsen, THERMAL_CORNER, VINEYARD};
let (mut flight, corner) = (VINEYARD.fly(), THERMAL_CORNER);
coarsen(&mut flight, 0.17, corner);

let grid = ThermalGrid { width: 215, height: 178, pixel_size: 0.17, corner };
let blocks = [Block { id: 1, planting: Planting::Spaced(1.2) }];
let outcomes = survey_with_thermal_grid(&flight, &grid, &blocks, &ThermalSettings::default());
assert!(matches!(&outcomes.unwrap()[0], Outcome::Surveyed(found) if found.reference.is_some()));
```

- **A thermal pixel belongs to a vine** only if every color pixel that it overlaps, however little, is wholly leaf, in the block's mask and in that vine's place. Edges within a thousandth of a color pixel are the same edge.
- **A vine's clean pixels** are those that belong to it and have a temperature. A score takes 3, or `ThermalSettings::min_pixels`. A vine is `TooFewPixels`, with 0 clean pixels, if none that belong to it have their centers in its middle, or if over half of those have no temperature. Pixels past the grid's edges have none, so a grid that misses a block scores nothing there.
- **The colors alone** give the layout, the numbers, and which places are `Missing` or `Unseen`.

The pixels have to be [fine enough and well aligned](#limits-of-a-thermal-grid-with-its-own-pixels).

### A thermal grid in the camera's own units

Give a scale and an offset, and each thermal value is read as scale times value, plus offset, in degrees Celsius. The grid isn't copied, and the survey takes no longer.

| The grid is in | Scale | Offset |
|-|-|-|
| Degrees Celsius, the default | 1 | 0 |
| Kelvin | 1 | -273.15 |
| Hundredths of a kelvin | 0.01 | -273.15 |
| Degrees Fahrenheit | 0.555556 | -17.7778 |

The job takes them as `--thermal-units 0.01,-273.15`. In Rust, `Settings` and `ThermalSettings` both have `thermal_units`:

```rust
use stet_vines::{Settings, ThermalUnits};

let mut settings = Settings::default();
settings.thermal_units = ThermalUnits { scale: 0.01, offset: -273.15 };
```

- **All else is in Celsius:** the limits of -273.15 and 1,000 degrees, the rounding to a hundredth, the least spread, the leaf temperatures and the reference.
- **The [marks for no data](#marks-for-no-data) are the stored values,** so they're the same in any units. A value that converts to exactly 0 degrees has no temperature either.

## How long it takes

These times are for one call on four cores, with 5 cm colors. They leave out reading the files. The grids take up to 14 bytes a pixel, and the library needs little memory beyond them.

| Block | Thermal pixels | Seconds |
|-|-|-|
| 10 hectares | The colors' own | 0.6 to 0.7 |
| 100 hectares | The colors' own | 5 to 6 |
| 100 hectares | 17 cm | 4 to 4.5 |
| 100 hectares | 5 cm, with their own corner | 8 to 10 |

## Limits

Past these limits a table can be wrong with no warning, so check the rows and plants of a block's first survey before you save its layout. Every rate comes from made-up blocks.

### The vineyard and its mask

- Rows must be straight, parallel and evenly spaced within a block, with mostly bare soil between them unless you give the row spacing. Paired rows aren't supported, and nor are tracks, so make each side of one its own block.
- Finding the rows usually takes canopies of about 40 cm, but on a wide grid even canopies of 42 to 55 cm can be `NoRows`. With canopies under 30 cm, over half of the blocks are `NoRows`, and young rows beside just one or two grown ones can be left out. A saved layout avoids these.
- Rows that are closer together than their plants can be turned by 90 degrees, or be `NoRows`.
- The numbering reverses at 127.5 degrees, so rows near that direction need a saved layout.
- A headland inside the mask is listed as missing vines. A mask's edge that meets the rows at under 45 degrees can add a place to them.
- A layout that's found afresh can differ by a few centimeters between flights, which is enough to renumber a row whose first vine is right at the mask's limit.
- Weeds that are scattered along a dead row can add a place to it, or take one away.
- A few clumps of weeds can make a bare block into rows of missing vines, and a clump can be scored. That happens to about 7% of such blocks, and half of those that are one row wide.

### Scores and missing vines

- Scores need pixels of about 10 cm or finer.
- A canopy that's evenly thin can reach an NDVI of 0.7 with a little soil showing, so set the threshold just under your camera's NDVI for dense leaves.
- A gap isn't reported if weeds or a neighbor's leaves make 5% of its middle green, and it can even be scored from them. With canopies 1.3 to 1.6 spacings long, two blocks in three hide a gap, and one in five scores one from its neighbors' leaves.
- A small replant in a hedge can get its neighbors' temperature.
- The colors just outside a mask, within the leaf margin, can change which of its pixels are wholly leaf.

### Mistakes in the input

- Nothing checks that a saved layout still fits, that a thermal grid's width and height aren't swapped, or that its units were given.
- Replace any mark for no data that isn't [listed above](#marks-for-no-data) with NaN. In the colors it's read as ground, so living vines can be `Missing`. In the thermal grid it's read as a temperature if it converts to one from -273.15 to 1,000 degrees, as 65534 does in hundredths of a kelvin, and that spoils the whole block's scores.
- An 8-bit thermal grid loses its coolest leaves if they're stored as 0. Their vines can go unscored, and the others are then scored against a warmer reference. So store temperatures from 1 up.
- The job panics on an argument that isn't UTF-8.

### How exact the plant spacing must be

A saved layout is used as it is. Otherwise the plant spacing is measured from the distances between the gaps and visible ends of each row, and the returned layout has the one that was used.

**If the gaps show the spacing, the given one only has to be within 2%,** however long the rows are. They show it when just one spacing in that range puts them a whole number of vines apart. Vines that don't touch each other show it by themselves. In hedges, count each row's gaps after its first:

- Twelve in the block are enough, if they're scattered along the rows' whole length at irregular distances. Five or six usually are, if the vines are even.
- One alone is never enough. Gaps that are bunched together, or always the same long distance apart, may not be, however many there are.

**If they don't, the block is surveyed with the given spacing, unchanged.** Each row is lined up with its own gaps or ends. One that shows neither is divided from where it enters the mask. The spacing's error, times the number of vines in a row, must then be under a tenth of a spacing:

| Vines in a row | 1.2 m must be right to |
|-|-|
| 12 | 1 cm |
| 40 | 3 mm |
| 120 | 1 mm |

To get it that close, measure a row from its first trunk to its last, and divide by the number of spaces between them. With a larger error, vines can get wrong numbers, and losing one can renumber others.

Within either limit, and with the mask drawn as above, each vine and gap has its true number, so a missing vine renumbers nothing. Both limits were found with canopies that vary by 10% and trunks about 5 cm off their marks. Whole rows can also be up to 40% smaller than the others, though about one such made-up block in 2,000 still has a misnumbered row. So does one in 6,000 whose vines are about a meter apart and nearly touch.

### Limits with a row spacing

The row spacing only has to be within 5%, however many rows there are, since it's measured from them. If just one is alive, it's used as given. With the mask half a row spacing outside the outer rows:

- **Strips down the middle of any or all alleys change no number and no temperature.** They may be as green as the vines and a quarter of a row spacing wide, if they don't touch them. Where canopies cover over 60% of the row spacing and leave under four pixels of bare ground beside the strips, about 3 made-up blocks in 100 are `NoRows`, and a rare one gains a row.
- **With bare alleys, any dead rows keep their numbers,** while at least half the rows live.

A block is `NoRows` if the given spacing is over 10% from its rows' own, or if lines about as wide as the rows are off both the rows and the alleys' middles, and hold a quarter of the foliage. A few rows can fit a wrong spacing by chance, and rows with weeds between them fit half of theirs.

A cover crop can look just like rows, so **the mask decides: its long sides run along the middles of alleys.** For that, a side has to be parallel to the rows, and from a third to two thirds of a row spacing outside the outer one. These are that rule's limits:

- If the mask doesn't say, bare alleys or a few strips of weeds are still fine, but a cover crop gives `NoRows`.
- So does a cover crop that's wider than both the vines and a quarter of the spacing, or that has over twice as many lines as there are living rows.
- If the mask's sides run through the outer rows, or a whole spacing outside them, a cover crop can be listed in place of the vines. So it can if no vine shows leaves and it grows on the mask's sides too.
- Rows that are as narrow as a cover crop give `NoRows` if the mask is a whole spacing outside them.

### Limits without a row spacing

Weeds down the middle of an alley look like a row, and dead rows look like a wide alley. A layout that's found afresh keeps the true numbers with any one of these:

- Strips of weeds up to half as wide as the canopy, in up to every other alley of a block of four rows or more.
- One strip as wide as the canopy, in a block of eight rows or more.
- Any two dead rows, in a block of six rows or more.
- Any dead rows, if two neighboring rows live, and no longer step from one living row to the next divides three quarters of those steps. So rows 2, 4 and 6 of nine may be dead, but not of seven. An unbroken hedge that's under three fifths as wide as the others can be taken for weeds here.
- A dead stretch across every row, up to half their length, in a block of four rows of twelve vines or more.

Past those limits, or in a small block that has lost half its vines, rows can be added, lost or turned without warning. A line of no data along a row can also drop that row from a small block. Weeds that come within a third of a row spacing of a row can be measured as its leaves.

### Breaks, narrow stretches and patches of weeds

These hold with a row spacing or without, if the mask and the plant spacing are within the limits above. The rates are from 1,000 to 6,000 made-up blocks of each kind.

**In a hedge, a break of up to a quarter of a plant spacing changes no number and hides no missing vine.** The images can't tell a break from a gap that has nearly grown over, so the rule is that bare soil shorter than that, plus a pixel and a half, says nothing about where the plants are. It only counts where it's the space between vines, which shows in most of them standing apart, or in many such spaces being whole spacings from each other.

| Breaks | Blocks with a wrong number or a hidden gap |
|-|-|
| One in the block | None |
| Ten in the block | About 1 in 1,000 |
| Up to one for every two vines of a row | About 1 in 1,000 |
| One for every five vines, in rows of 3 to 8 | About 1 in 200 |

- Breaks with no canopy between them are one longer break, which is read as a gap. A break at nearly every vine is read as the spaces between them.
- A break across a vine's middle can leave it with too few pixels for a score.
- Vines that touch except here and there may not show the spacing, so give it as exactly as for a hedge. With canopies 0.95 to 1.1 spacings long, no gaps, and a spacing up to 2% off, one block in twelve was misnumbered.

**A hedge may narrow to a third of its width, suddenly or gradually, if it's still 40 cm wide.** Foliage that wide is always canopy, so weeds that wide in a gap are too. About one such block in 3,000 is misnumbered. In one in 600, a narrow vine gets a wide neighbor's temperature, since a row with no gap can have its places a quarter of a spacing off. The hedge has to stay over its trunks: where one side alone was cut back, one block in fifty was `NoRows` or had wrong rows.

**In a row of separate vines, one patch of weeds may touch up to a quarter of them,** and may cover other rows too. It changes no number, but it can be measured as leaves, or hide a gap, in the places that it grows into. Among blocks of at least four rows of twelve, under one in 1,000 went wrong. Among smaller ones, one in 250 did, and about half of those were `NoRows`. A patch that joins rows has to be unbroken green, and clearly the widest foliage in its block, so rows may still be lost to two such patches.

### Limits of a thermal grid with its own pixels

**Thermal pixels should be at most a quarter of the canopy's width,** or of a vine's length if that's less. With 5 cm colors and the default settings, that scored about 95% or more of made-up vines, in rows of any direction. Coarser pixels lose scores, and at half the width a fifth or fewer are left. If you lower `min_pixels` to get some back, the median no longer hides a stray pixel. A thin seam of soil between two vines can pass for leaf, and it made one made-up vine 0.17 degrees too warm.

| Canopy's width | Thermal pixels, at most |
|-|-|
| 0.4 m | 10 cm |
| 0.6 m | 15 cm |
| 0.8 m | 20 cm |

**The margin allows for a misalignment of `leaf_margin` color pixels along each axis,** which is 5 cm for 5 cm colors and the default of 1. It doesn't grow with the thermal pixels. Within it, a clean pixel stays on ground that looks like leaves, though in a hedge a sliver of it can be a neighbor's. Past it, vines are scored too warm, with no warning: at 10 cm a few made-up vines were over 0.2 degrees off, and at 15 cm one in nine. A camera's blur uses up the same allowance. Each pixel that you add to the margin takes two from the canopy's usable width, so it needs finer thermal pixels.

## What's proved

These rules hold for both calls, whenever they return. A bug could still stop a call with an error, since indexes and arithmetic are checked as it runs. In `survey`, the thermal pixels that belong to a vine are just its wholly leaf pixels.

- **Refusals.** An argument that's out of range, such as a spacing or a scale of 0, is refused before the proved code runs. Otherwise a call is refused just when a grid has the wrong size, a block is listed twice, or its plants or its given rows are under two pixels apart. `survey_with_thermal_grid` also refuses thermal pixels that are smaller than the colors', or whose size or corner isn't finite.
- **Outcomes.** A block is `NotInFlight` just when no pixel has its id. A saved layout is returned unchanged. A surveyed block's table comes from its returned layout, and your grids and settings.
- **Pixels.** No place is listed twice. No thermal pixel belongs to two places or two blocks, or is counted twice for one.
- **Leaf temperatures.** Each is the median of that vine's clean pixels. Changing or removing the temperatures of pixels that cover soil, a mixed pixel, another block or parts of two vines changes nothing in a block's outcome.
- **Thermal values.** A NaN, a stored 0, 65535 or -9999, a value that converts to exactly 0 degrees and a pixel past the grid's edge all have no temperature. Any other value is read as the scale times it, plus the offset, to a hundredth of a degree, if that's from -273.15 to 1,000. Putting NaN in place of any of those three marks changes nothing in a block's outcome.
- **Colors.** A pixel has none just when it has one of the [marks for no data](#marks-for-no-data), or its bands are too large to add up. With a saved layout, which mark it has changes nothing in the table.
- **Units.** A scale of 1 and an offset of 0 change no reading. No scale or offset changes a block's layout, its numbers, or which places are `Missing` or `Unseen`.
- **The two calls agree** on a thermal grid with the colors' own size and corner, if their settings are the same. Their defaults aren't: a score takes 10 clean pixels in `survey`, and 3 in the other.
- **Who gets a score.** A vine with too few clean pixels gets none. Nor does one whose middle is mostly hidden by a hole in the temperatures or the colors. Any other gets one just when at least 5% of its middle is green, and one of its thermal pixels is centered there.
- **Scores.** The `reference` comes from the block's own scored vines, as [Read the table](#read-the-table) says, and each score is its vine's position between those two temperatures. Within a block, a hotter vine never scores lower, and two that are equally hot score the same.
- **Other blocks.** With a saved layout, nothing outside a block changes its table, except the colors within the leaf margin of its mask. Those say whether a leaf at its edge is mixed with soil.
- **Numbers.** With a saved layout and the same mask, the table has the same numbered places in the same order, whichever vines are missing.
- **Missing vines.** A place is `Missing` just when under 5% of its middle is green, and its center and at least 75% of its middle have colors and are in the mask.

The proofs leave out three things:

- **Finding a layout.** They don't say that one is found, or that it's the true one. If its places lie between the vines, living vines can be `Missing` with every rule above still true.
- **What's really on the ground.** "Soil", "mixed" and "green" mean what the NDVI thresholds say. Weeds or thinly covered soil can pass for leaf, and a thermal grid that's out of line can give a leaf the soil's heat.
- **The geometry.** They trust the code for where a place and its middle are, and which pixels lie in them. For a thermal grid with its own pixels, they also trust it for where each one is, and which color pixels it covers.

## What's only tested

- That geometry, and which places the mask includes. A place's measurement is compared with a plain scan of drawn images and thermal grids, including at their edges.
- How fine and how well aligned a thermal grid must be.
- Finding a layout: the direction, the rows, the plants and their spacing, both limits on that spacing, those on cover crops, weeds and dead vines with a row spacing and without, nearly square grids, stunted rows, breaks, narrow stretches and patches of weeds.
- That a loss renumbers nothing when the layout is found afresh. Drawn blocks of 1 to 12 rows, with hedges or separate vines 0.9 to 2.4 m apart, are surveyed before and after a loss. Every number and temperature has to be true, and every gap missing unless a neighbor's painted leaves make 5% of its middle green.
- That the colors and masks of other blocks don't change a found layout, and nor does which mark for no data is used.
- The default settings, that a bad scale or offset is refused with its reason, and which `Problem` or `GridProblem` a refused call reports.
- The Rust caller, with its options and its warning, and the Rust and the tables' sample lines on this page. Those tests are run by `test/hosts.sh`.

## Working on it

Run `stet prove --thorough` and then `stet test --thorough --scripts` to check a change. NOTES.md has the rules that must always hold, and the finer ones that this page leaves out.

| Where | What's there |
|-|-|
| vines.stet | The two calls and their types. |
| src/finder.stet | The search for a layout, which leads to the modules for the direction, the rows and the plants. |
| src/table.stet | Measuring and scoring each place of a layout. |
| src/vines_laws.stet and src/measure_laws.stet | The proved rules that compare two surveys or two measurements. |
| tests/ | Tests of whole surveys, with a file for each subject. Each module's own tests are beside it. |
| hosts/rust/ | The mapping job and its tests. |
