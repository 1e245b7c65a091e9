# Thirsty Vines from Above

A Stet library, called from Rust, that finds the vines in aerial images and scores each one for water stress against the rest of its block. It measures only pixels that are wholly leaf, so the hot soil between the rows is left out. It reads no files and controls nothing.

## Try it

```sh
stet release --lib rust vines.stet -o dist/rust
cd hosts/rust
cargo run --release --example sample_flight /tmp/flight
cargo run --release -- /tmp/flight 728 603 0.05 1=1.2
```

The first run writes a made-up flight whose row 3 has a blocked drip line. The second surveys it, given the grids' width and height, the pixel size, and each block's plant spacing in meters. To give the row spacing too, write `1=1.2x2.5`, plants first. These are some of its lines:

```csv
block,row,plant,x,y,clean_pixels,condition,leaf_temperature,stress
1,1,1,7.69,1.95,234,scored,29.47,19
1,1,2,8.82,2.36,0,missing,,
1,3,1,5.97,6.65,177,scored,33.01,98
```

## Call it

Add `stet_vines = { path = "dist/rust" }` to your dependencies. `cargo doc` describes every field.

```rust
use stet_vines::{survey, Block, Condition, Flight, Layout, Outcome, Planting, Settings};

/// Prints block 1's thirsty vines, and returns the layout to save for the next flight.
fn thirsty(flight: &Flight, saved: Option<Layout>) -> Result<Layout, Box<dyn std::error::Error>> {
    let spacings = Planting::SpacedWithRows { plant_spacing: 1.2, row_spacing: 2.5 };
    let planting = saved.map_or(spacings, Planting::Known);
    let mut outcomes = survey(flight, &[Block { id: 1, planting }], &Settings::default())?;
    let Outcome::Surveyed(found) = outcomes.remove(0) else {
        return Err("block 1 isn't in the flight, or shows no rows".into());
    };
    for vine in &found.vines {
        if let Condition::Scored { stress: 80.., .. } = vine.condition {
            println!("row {}, plant {}", vine.row, vine.plant);
        }
    }
    Ok(found.layout)
}
```

- **A flight** is four aligned grids: red, near-infrared, thermal, and the masks as a block id for each pixel. If the thermal camera's pixels are larger, don't scale them up, but see the next section. Its values are degrees Celsius, unless you [give its units](#a-thermal-grid-in-the-cameras-own-units). `borrowed::survey` takes the grids as slices. Where there's no data, use NaN or [another of these marks](#marks-for-no-data).
- **Give the row spacing if you know it.** `Planting::Spaced(1.2)` works without one, but not with a cover crop or many dead rows.
- **Draw each mask** about half a plant spacing past the end trunks, measured along the row, and half a row spacing outside the outer rows. Rows and plants are numbered from its edge, so a headland inside it is listed as missing vines. An edge that meets the rows at under 45 degrees can add a place to them.
- **Save the layout, and pass it with later flights** whose grids have the same top left corner. A layout that's found afresh can differ by a few centimeters, which is enough to renumber a row whose first vine is right at the mask's limit.
- **A place** is `Scored`, `TooFewPixels`, `Missing`, or `Unseen` if the mask, the image's edge or a hole in the data hides it. It's missing if under 5% of its middle half has an NDVI of 0.4, so a gap isn't reported if weeds or a neighbor's leaves grow that far into it, and it can even be scored from them. A vine is `TooFewPixels`, with 0 clean pixels, if over half of the wholly leaf pixels in its middle have no temperature, or over half of the mask's pixels there have no colors.
- **Stress** runs from 0 at the block's 5th percentile of leaf temperature to 100 at its 95th, or at 2 degrees above the 5th if that's more. `reference` gives both temperatures.
- **Wholly leaf** means an NDVI of at least 0.7 in a pixel and the eight around it, and a score takes 10 such pixels. `Settings` changes these and the 2 degrees. A canopy that's evenly thin can reach 0.7 with a little soil showing, so set the threshold just under your camera's NDVI for dense leaves.

Rows must be straight, parallel and evenly spaced within a block, with mostly bare soil between them unless you give the row spacing. Paired rows aren't supported, and nor are tracks, so make each side of one its own block. Finding the rows takes canopies of about 40 cm, and scores need pixels of about 10 cm or finer. On four cores, 10 hectares at 5 cm take under a second, and 100 hectares take 5 seconds and little memory beyond the grids.

## Marks for no data

Each of these gives exactly the table that NaN would, so a mosaic can be padded with it.

| In | No data is |
|-|-|
| The colors | NaN, an infinity or a negative number in either band. Or both bands exactly 0, both 1, both 255 or both 65535 |
| The thermal grid, in any units | NaN, or a stored value of exactly 0, 65535 or -9999 |

- **Replace any other mark with NaN.** In the colors it's read as ground, so living vines can be `Missing`. In the thermal grid it's read as a temperature if it converts to one from -273.15 to 1,000 degrees, as 65534 does in hundredths of a kelvin, and that spoils the whole block's scores.
- **An 8-bit thermal grid loses its coolest leaves if they're stored as 0.** Their vines can go unscored, and the others are then scored against a warmer reference. So store temperatures from 1 up.

## A thermal grid with its own pixels

Scaling a thermal grid up spreads the soil's heat over pixels that look wholly leaf. So pass it as the camera made it, with its width, height, pixel size and top left corner. The corner is in meters from the color grids' corner, and may be negative. The axes are the same, and the grid may cover more or less ground than the colors do. From hosts/rust:

```sh
cargo run --release --example sample_flight /tmp/coarse 0.17
cargo run --release -- /tmp/coarse 728 603 0.05 1=1.2 --thermal 215,178,0.17,-0.03,-0.11
```

That's the same made-up flight with 17 cm thermal pixels, and these are the same lines:

```csv
1,1,1,7.69,1.95,11,scored,29.45,19
1,1,2,8.82,2.36,0,missing,,
1,3,1,5.97,6.65,8,scored,32.99,97
```

`--min-pixels N` sets how many clean pixels a score takes, with `--thermal` or without, and both may go anywhere among the arguments. With `--thermal`, if over half of a block's vines are `TooFewPixels`, the job prints a line such as `block 1: 40 of 60 vines have too few clean pixels` on standard error, and still succeeds. Missing and unseen places aren't counted.

In Rust, put the camera's values in `flight.thermal`, and say where they lie. `borrowed::survey_with_thermal_grid` takes the grids as slices.

```rust
use stet_vines::{survey_with_thermal_grid, Block, Outcome, Planting};
use stet_vines::{ThermalGrid, ThermalSettings};

// A made-up flight, whose thermal grid has 215 by 178 values.
use vine_map::sample::{coarsen, THERMAL_CORNER, VINEYARD};
let (mut flight, corner) = (VINEYARD.fly(), THERMAL_CORNER);
coarsen(&mut flight, 0.17, corner);

let grid = ThermalGrid { width: 215, height: 178, pixel_size: 0.17, corner };
let blocks = [Block { id: 1, planting: Planting::Spaced(1.2) }];
let outcomes = survey_with_thermal_grid(&flight, &grid, &blocks, &ThermalSettings::default());
assert!(matches!(&outcomes.unwrap()[0], Outcome::Surveyed(found) if found.reference.is_some()));
```

- **A thermal pixel belongs to a vine** only if every color pixel that it overlaps, however little, is wholly leaf, in the block's mask and in that vine's place. Edges within a thousandth of a color pixel are the same edge.
- **A vine's clean pixels** are those that belong to it and have a temperature. A score takes 3, or `ThermalSettings::min_pixels`. A vine is `TooFewPixels`, with 0 clean pixels, if none that belong to it have their centers in its middle, or if over half of those have no temperature. Pixels past the grid's edges have none, so a grid that misses a block scores nothing there.
- **The colors alone** give the layout, the numbers, and which places are `Missing` or `Unseen`.
- **The call is refused** if the grid doesn't have width times height values, its pixel is smaller than a color pixel, or its size or corner isn't finite.

**Thermal pixels should be at most a quarter of the canopy's width,** or of a vine's length if that's less. With 5 cm colors and the default settings, that scored about 95% or more of made-up vines, in rows of any direction. Coarser pixels lose scores, and at half the width a fifth or fewer are left. If you lower `min_pixels` to get some back, the median no longer hides a stray pixel. A thin seam of soil between two vines can pass for leaf, and it made one made-up vine 0.17 degrees too warm.

| Canopy's width | Thermal pixels, at most |
|-|-|
| 0.4 m | 10 cm |
| 0.6 m | 15 cm |
| 0.8 m | 20 cm |

**The margin allows for a misalignment of `leaf_margin` color pixels along each axis,** which is 5 cm for 5 cm colors and the default of 1. It doesn't grow with the thermal pixels. Within it, a clean pixel stays on ground that looks like leaves, though in a hedge a sliver of it can be a neighbor's. Past it, vines are scored too warm, with no warning: at 10 cm a few made-up vines were over 0.2 degrees off, and at 15 cm one in nine. A camera's blur uses up the same allowance. Each pixel that you add to the margin takes two from the canopy's usable width, so it needs finer thermal pixels.

On four cores, 100 hectares take about 5 seconds with 17 cm thermal pixels, and up to 10 with ones as fine as the colors.

## A thermal grid in the camera's own units

Give a scale and an offset, and each thermal value is read as scale times value, plus offset, in degrees Celsius. The grid isn't copied, and the survey takes no longer.

| The grid is in | Scale | Offset |
|-|-|-|
| Degrees Celsius, the default | 1 | 0 |
| Kelvin | 1 | -273.15 |
| Hundredths of a kelvin | 0.01 | -273.15 |
| Degrees Fahrenheit | 0.555556 | -17.7778 |

The job takes them as `--thermal-units 0.01,-273.15`, anywhere among its arguments, with or without its other options. In Rust, `Settings` and `ThermalSettings` both have `thermal_units`:

```rust
use stet_vines::{Settings, ThermalUnits};

let mut settings = Settings::default();
settings.thermal_units = ThermalUnits { scale: 0.01, offset: -273.15 };
```

- **All else is in Celsius:** the limits of -273.15 and 1,000 degrees, the rounding to a hundredth, the least spread, the leaf temperatures and the reference.
- **The [marks for no data](#marks-for-no-data) are the stored values,** so they're the same in any units. A value that converts to exactly 0 degrees has no temperature either.
- **The call is refused** if the scale isn't above zero, or either number isn't finite. As for any other bad setting, the error is a `stet::Error::Call` that says why.

## How exact the plant spacing must be

A saved layout is used as it is. Otherwise the plant spacing is measured from the distances between the gaps and visible ends of each row, and the returned layout has the one that was used.

**If the gaps show the spacing, the given one only has to be within 2%,** however long the rows are. They show it when just one spacing in that range puts them a whole number of vines apart. Vines that don't touch each other show it by themselves. In hedges, count each row's gaps after its first:

- Twelve in the block are enough, if they're scattered along the rows' whole length at irregular distances. Five or six usually are, if the vines are even.
- One alone is never enough. Gaps that are bunched together, or always the same long distance apart, may not be, however many there are.

**If they don't, the block is surveyed with the given spacing, unchanged.** Each row is lined up with its own gaps or ends. One that shows neither is divided from where it enters the mask. The spacing's error, times the number of vines in a row, must then be under a tenth of a spacing:

| Vines in a row | 1.2 m must be right to |
|-|-|
| 12 | 1 cm |
| 40 | 3 mm |
| 120 | 1 mm |

To get it that close, measure a row from its first trunk to its last, and divide by the number of spaces between them. With a larger error, vines can get wrong numbers, and losing one can renumber others.

Within either limit, and with the mask drawn as above, each vine and gap has its true number, so a missing vine renumbers nothing. Both limits were found with canopies that vary by 10% and trunks about 5 cm off their marks. Whole rows can also be up to 40% smaller than the others, though about one such made-up block in 2,000 still has a misnumbered row. So does one in 6,000 whose vines are about a meter apart and nearly touch.

## Breaks, narrow stretches and patches of weeds

These hold with a row spacing or without, if the mask and the plant spacing are within the limits above. The rates are from 1,000 to 6,000 made-up blocks of each kind.

**In a hedge, a break of up to a quarter of a plant spacing changes no number and hides no missing vine.** The images can't tell a break from a gap that has nearly grown over, so the rule is that bare soil shorter than that, plus a pixel and a half, says nothing about where the plants are. It only counts where it's the space between vines, which shows in most of them standing apart, or in many such spaces being whole spacings from each other.

| Breaks | Blocks with a wrong number or a hidden gap |
|-|-|
| One in the block | None |
| Ten in the block | About 1 in 1,000 |
| Up to one for every two vines of a row | About 1 in 1,000 |
| One for every five vines, in rows of 3 to 8 | About 1 in 200 |

- Breaks with no canopy between them are one longer break, which is read as a gap. A break at nearly every vine is read as the spaces between them.
- A break across a vine's middle can leave it with too few pixels for a score.
- Vines that touch except here and there may not show the spacing, so give it as exactly as for a hedge. With canopies 0.95 to 1.1 spacings long, no gaps, and a spacing up to 2% off, one block in twelve was misnumbered.

**A hedge may narrow to a third of its width, suddenly or gradually, if it's still 40 cm wide.** Foliage that wide is always canopy, so weeds that wide in a gap are too. About one such block in 3,000 is misnumbered. In one in 600, a narrow vine gets a wide neighbor's temperature, since a row with no gap can have its places a quarter of a spacing off. The hedge has to stay over its trunks: where one side alone was cut back, one block in fifty was `NoRows` or had wrong rows.

**In a row of separate vines, one patch of weeds may touch up to a quarter of them,** and may cover other rows too. It changes no number, but it can be measured as leaves, or hide a gap, in the places that it grows into. Among blocks of at least four rows of twelve, under one in 1,000 went wrong. Among smaller ones, one in 250 did, and about half of those were `NoRows`. A patch that joins rows has to be unbroken green, and clearly the widest foliage in its block, so rows may still be lost to two such patches.

## With a row spacing

It only has to be within 5%, however many rows there are, since it's measured from them. If just one is alive, it's used as given. With the mask half a row spacing outside the outer rows:

- **Strips down the middle of any or all alleys change no number and no temperature.** They may be as green as the vines and a quarter of a row spacing wide, if they don't touch them. Where canopies cover over 60% of the row spacing and leave under four pixels of bare ground beside the strips, about 3 made-up blocks in 100 are `NoRows`, and a rare one gains a row.
- **With bare alleys, any dead rows keep their numbers,** while at least half the rows live.

A block is `NoRows` if the given spacing is over 10% from its rows' own, or if lines about as wide as the rows are off both the rows and the alleys' middles, and hold a quarter of the foliage. A few rows can fit a wrong spacing by chance, and rows with weeds between them fit half of theirs.

A cover crop can look just like rows, so **the mask decides: its long sides run along the middles of alleys.** For that, a side has to be parallel to the rows, and from a third to two thirds of a row spacing outside the outer one. These are that rule's limits:

- If the mask doesn't say, bare alleys or a few strips of weeds are still fine, but a cover crop gives `NoRows`.
- So does a cover crop that's wider than both the vines and a quarter of the spacing, or that has over twice as many lines as there are living rows.
- If the mask's sides run through the outer rows, or a whole spacing outside them, a cover crop can be listed in place of the vines. So it can if no vine shows leaves and it grows on the mask's sides too.
- Rows that are as narrow as a cover crop give `NoRows` if the mask is a whole spacing outside them.

## Without a row spacing

Weeds down the middle of an alley look like a row, and dead rows look like a wide alley. A layout that's found afresh keeps the true numbers with any one of these:

- Strips of weeds up to half as wide as the canopy, in up to every other alley of a block of four rows or more.
- One strip as wide as the canopy, in a block of eight rows or more.
- Any two dead rows, in a block of six rows or more.
- Any dead rows, if two neighboring rows live, and no longer step from one living row to the next divides three quarters of those steps. So rows 2, 4 and 6 of nine may be dead, but not of seven. An unbroken hedge that's under three fifths as wide as the others can be taken for weeds here.
- A dead stretch across every row, up to half their length, in a block of four rows of twelve vines or more.

Past those limits, or in a small block that has lost half its vines, rows can be added, lost or turned without warning, so check the row count of a first survey before you save its layout. Weeds that come within a third of a row spacing of a row can be measured as its leaves.

## Other limits

- Weeds that are scattered along a dead row can add a place to it, or take one away.
- Large neighbors can hide a gap. With canopies 1.3 to 1.6 spacings long, two made-up blocks in three hide one, and one in five scores a gap from its neighbors' leaves.
- A few clumps of weeds can make a bare block into rows of missing vines, and a clump can be scored. That happens to about 7% of such blocks, and half of those that are one row wide.
- With canopies under 30 cm, over half of the blocks are `NoRows`, and young rows beside just one or two grown ones can be left out. A saved layout avoids both.
- The colors just outside a mask, within the leaf margin, can change which of its pixels are wholly leaf.

## What's proved

These rules hold for both calls, whenever they return. A bug could still stop a call with an error, since indexes and arithmetic are checked as it runs. In `survey`, the thermal pixels that belong to a vine are just its wholly leaf pixels.

- **Refusals.** An argument that's out of range, such as a spacing or a scale of 0, is refused before the proved code runs. Otherwise a call is refused just when a grid has the wrong size, a block is listed twice, or its plants or its given rows are under two pixels apart. `survey_with_thermal_grid` also refuses thermal pixels that are smaller than the colors', or whose size or corner isn't finite.
- **Outcomes.** A block is `NotInFlight` just when no pixel has its id. A saved layout is returned unchanged. A surveyed block's table comes from its returned layout, and your grids and settings.
- **Pixels.** No place is listed twice. No thermal pixel belongs to two places or two blocks, or is counted twice for one.
- **Leaf temperatures.** Each is the median of that vine's clean pixels. Changing or removing the temperatures of pixels that cover soil, a mixed pixel, another block or parts of two vines changes nothing in a block's outcome.
- **Thermal values.** A NaN, a stored 0, 65535 or -9999, a value that converts to exactly 0 degrees and a pixel past the grid's edge all have no temperature. Any other value is read as the scale times it, plus the offset, to a hundredth of a degree, if that's from -273.15 to 1,000. Putting NaN in place of any of those three marks changes nothing in a block's outcome.
- **Colors.** A pixel has none just when it has one of the marks above, or its bands are too large to add up. With a saved layout, which mark it has changes nothing in the table.
- **Units.** A scale of 1 and an offset of 0 change no reading. No scale or offset changes a block's layout, its numbers, or which places are `Missing` or `Unseen`.
- **The two calls agree** on a thermal grid with the colors' own size and corner, if their settings are the same. Their defaults aren't: a score takes 10 clean pixels in `survey`, and 3 in the other.
- **Who gets a score.** A vine with too few clean pixels gets none. Nor does one whose middle is mostly hidden by a hole in the temperatures or the colors. Any other gets one just when at least 5% of its middle is green, and one of its thermal pixels is centered there.
- **Scores.** The `reference` comes from the block's own scored vines, as **Stress** says above, and each score is its vine's position between those two temperatures. Within a block, a hotter vine never scores lower, and two that are equally hot score the same.
- **Other blocks.** With a saved layout, nothing outside a block changes its table, except the colors within the leaf margin of its mask. Those say whether a leaf at its edge is mixed with soil.
- **Numbers.** With a saved layout and the same mask, the table has the same numbered places in the same order, whichever vines are missing.
- **Missing vines.** A place is `Missing` just when under 5% of its middle is green, and its center and at least 75% of its middle have colors and are in the mask.

The proofs leave out three things:

- **Finding a layout.** They don't say that one is found, or that it's the true one. If its places lie between the vines, living vines can be `Missing` with every rule above still true.
- **What's really on the ground.** "Soil", "mixed" and "green" mean what the NDVI thresholds say. Weeds or thinly covered soil can pass for leaf, and a thermal grid that's out of line can give a leaf the soil's heat.
- **The geometry.** They trust the code for where a place and its middle are, and which pixels lie in them. For a thermal grid with its own pixels, they also trust it for where each one is, and which color pixels it covers.

## What's only tested

- That geometry, and which places the mask includes. A place's measurement is compared with a plain scan of drawn images and thermal grids, including at their edges.
- How fine and how well aligned a thermal grid must be.
- Finding a layout: the direction, the rows, the plants and their spacing, both limits on that spacing, those on cover crops, weeds and dead vines with a row spacing and without, nearly square grids, stunted rows, breaks, narrow stretches and patches of weeds.
- That a loss renumbers nothing when the layout is found afresh. Drawn blocks of 1 to 12 rows, with hedges or separate vines 0.9 to 2.4 m apart, are surveyed before and after a loss. Every number and temperature has to be true, and every gap missing unless a neighbor's painted leaves make 5% of its middle green.
- That the colors and masks of other blocks don't change a found layout, and nor does which mark for no data is used.
- The default settings, that a bad scale or offset is refused with its reason, and which `Problem` or `GridProblem` a refused call reports.
- The Rust caller, with its options and its warning, and the Rust on this page. Those tests are run by `test/hosts.sh`.

All the test images are made up. The library hasn't seen a real flight.
