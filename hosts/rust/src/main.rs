use std::{env, error::Error, io, io::Write, path::Path, process::ExitCode};
use stet_vines::{survey, survey_with_thermal_grid, Block, Condition, Flight, Outcome, Planting};
use stet_vines::{Point, Settings, Survey, ThermalGrid, ThermalSettings, ThermalUnits};
use vine_map::{read_flight, write_vines, HEADER};

const USAGE: &str =
    "usage: vine-map FOLDER WIDTH HEIGHT PIXEL_SIZE BLOCK=PLANT_SPACING[xROW_SPACING]... \
     [--thermal WIDTH,HEIGHT,PIXEL_SIZE,X,Y] [--thermal-units SCALE,OFFSET] [--min-pixels N]";

#[derive(Default)]
struct Options {
    thermal: Option<ThermalGrid>,
    thermal_units: Option<ThermalUnits>,
    min_pixels: Option<u32>,
}

fn main() -> ExitCode {
    run().unwrap_or_else(|error| {
        eprintln!("{error}");
        ExitCode::FAILURE
    })
}

fn run() -> Result<ExitCode, Box<dyn Error>> {
    let (options, args) = split_options(env::args().skip(1)).ok_or(USAGE)?;
    let [folder, width, height, pixel_size, blocks @ ..] = &args[..] else {
        return Err(USAGE.into());
    };
    let blocks: Option<Vec<Block>> = blocks.iter().map(|it| parse_block(it)).collect();
    let (Ok(width), Ok(height), Ok(pixel_size), Some(blocks)) = (
        width.parse(),
        height.parse(),
        pixel_size.parse(),
        blocks.filter(|it| !it.is_empty()),
    ) else {
        return Err(USAGE.into());
    };

    let flight = read_flight(Path::new(folder), width, height, pixel_size)?;
    let outcomes = survey_with(&flight, &blocks, &options)?;

    let mut out = io::BufWriter::new(io::stdout().lock());
    let mut code = ExitCode::SUCCESS;
    writeln!(out, "{HEADER}")?;
    for (block, outcome) in blocks.iter().zip(&outcomes) {
        let why = match outcome {
            Outcome::Surveyed(found) => {
                write_vines(&mut out, block.id, found)?;
                if options.thermal.is_some() {
                    warn_of_unscored_vines(block.id, found);
                }
                continue;
            }
            Outcome::NotInFlight => "isn't in this flight",
            Outcome::NoRows => "shows no rows",
        };
        eprintln!("block {} {why}", block.id);
        code = ExitCode::FAILURE;
    }
    out.flush()?;
    Ok(code)
}

fn survey_with(
    flight: &Flight,
    blocks: &[Block],
    options: &Options,
) -> Result<Vec<Outcome>, Box<dyn Error>> {
    if let Some(grid) = &options.thermal {
        let mut settings = ThermalSettings::default();
        settings.min_pixels = options.min_pixels.unwrap_or(settings.min_pixels);
        settings.thermal_units = options.thermal_units.unwrap_or_default();
        Ok(survey_with_thermal_grid(flight, grid, blocks, &settings)?)
    } else {
        let mut settings = Settings::default();
        settings.scoring.min_pixels = options.min_pixels.unwrap_or(settings.scoring.min_pixels);
        settings.thermal_units = options.thermal_units.unwrap_or_default();
        Ok(survey(flight, blocks, &settings)?)
    }
}

/// If most vines have no score, the thermal pixels are likely too large, or the grid is misplaced.
fn warn_of_unscored_vines(block: u16, survey: &Survey) {
    let (mut vines, mut unscored) = (0, 0);
    for vine in &survey.vines {
        match vine.condition {
            Condition::Scored { .. } => {}
            Condition::TooFewPixels => unscored += 1,
            Condition::Missing | Condition::Unseen => continue,
        }
        vines += 1;
    }
    if unscored > vines / 2 {
        eprintln!("block {block}: {unscored} of {vines} vines have too few clean pixels");
    }
}

/// Returns the options and the other arguments, or `None` if an option is malformed or repeated.
fn split_options(mut args: impl Iterator<Item = String>) -> Option<(Options, Vec<String>)> {
    let (mut options, mut others) = (Options::default(), vec![]);
    while let Some(arg) = args.next() {
        match &arg[..] {
            "--thermal" if options.thermal.is_none() => {
                options.thermal = Some(parse_grid(&args.next()?)?);
            }
            "--thermal-units" if options.thermal_units.is_none() => {
                options.thermal_units = Some(parse_units(&args.next()?)?);
            }
            "--min-pixels" if options.min_pixels.is_none() => {
                options.min_pixels = Some(args.next()?.parse().ok().filter(|&it| it >= 1)?);
            }
            "--thermal" | "--thermal-units" | "--min-pixels" => return None,
            _ => others.push(arg),
        }
    }
    Some((options, others))
}

fn parse_grid(arg: &str) -> Option<ThermalGrid> {
    let [width, height, pixel_size, x, y] = arg.split(',').collect::<Vec<_>>()[..] else {
        return None;
    };
    Some(ThermalGrid {
        width: width.parse().ok()?,
        height: height.parse().ok()?,
        pixel_size: pixel_size.parse().ok()?,
        corner: Point {
            x: x.parse().ok()?,
            y: y.parse().ok()?,
        },
    })
}

fn parse_units(arg: &str) -> Option<ThermalUnits> {
    let (scale, offset) = arg.split_once(',')?;
    Some(ThermalUnits {
        scale: scale.parse().ok()?,
        offset: offset.parse().ok()?,
    })
}

fn parse_block(arg: &str) -> Option<Block> {
    let (id, spacings) = arg.split_once('=')?;
    let planting = match spacings.split_once('x') {
        Some((plants, rows)) => Planting::SpacedWithRows {
            plant_spacing: plants.parse().ok()?,
            row_spacing: rows.parse().ok()?,
        },
        None => Planting::Spaced(spacings.parse().ok()?),
    };
    Some(Block {
        id: id.parse().ok()?,
        planting,
    })
}
