use std::{env, error::Error, io, io::Write, path::Path, process::ExitCode};
use stet_vines::{survey, Block, Outcome, Planting, Settings};
use vine_map::{read_flight, write_vines, HEADER};

const USAGE: &str =
    "usage: vine-map FOLDER WIDTH HEIGHT PIXEL_SIZE BLOCK=PLANT_SPACING[xROW_SPACING]...";

fn main() -> ExitCode {
    run().unwrap_or_else(|error| {
        eprintln!("{error}");
        ExitCode::FAILURE
    })
}

fn run() -> Result<ExitCode, Box<dyn Error>> {
    let args: Vec<String> = env::args().skip(1).collect();
    let [folder, width, height, pixel_size, blocks @ ..] = &args[..] else {
        return Err(USAGE.into());
    };
    let blocks: Option<Vec<Block>> = blocks.iter().map(|it| parse_block(it)).collect();
    let (Ok(width), Ok(height), Ok(pixel_size), Some(blocks)) = (
        width.parse(),
        height.parse(),
        pixel_size.parse(),
        blocks.filter(|it| !it.is_empty()),
    ) else {
        return Err(USAGE.into());
    };

    let flight = read_flight(Path::new(folder), width, height, pixel_size)?;
    let outcomes = survey(&flight, &blocks, &Settings::default())?;

    let mut out = io::BufWriter::new(io::stdout().lock());
    let mut code = ExitCode::SUCCESS;
    writeln!(out, "{HEADER}")?;
    for (block, outcome) in blocks.iter().zip(&outcomes) {
        let why = match outcome {
            Outcome::Surveyed(found) => {
                write_vines(&mut out, block.id, found)?;
                continue;
            }
            Outcome::NotInFlight => "isn't in this flight",
            Outcome::NoRows => "shows no rows",
        };
        eprintln!("block {} {why}", block.id);
        code = ExitCode::FAILURE;
    }
    out.flush()?;
    Ok(code)
}

fn parse_block(arg: &str) -> Option<Block> {
    let (id, spacings) = arg.split_once('=')?;
    let planting = match spacings.split_once('x') {
        Some((plants, rows)) => Planting::SpacedWithRows {
            plant_spacing: plants.parse().ok()?,
            row_spacing: rows.parse().ok()?,
        },
        None => Planting::Spaced(spacings.parse().ok()?),
    };
    Some(Block {
        id: id.parse().ok()?,
        planting,
    })
}
