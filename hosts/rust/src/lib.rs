//! A small mapping job: reads a flight's grids from a folder, and writes its vines as CSV.
//! Each grid is a file of raw little-endian numbers, as `gdal_translate -of ENVI` writes them.

pub mod sample;

use std::{fs, io, path::Path};
use stet_vines::{Condition, Flight, Survey};

pub const HEADER: &str = "block,row,plant,x,y,clean_pixels,condition,leaf_temperature,stress";

pub fn read_flight(folder: &Path, width: u32, height: u32, pixel_size: f64) -> io::Result<Flight> {
    Ok(Flight {
        width,
        height,
        pixel_size,
        red: read_grid(&folder.join("red.f32"), f32::from_le_bytes)?,
        near_infrared: read_grid(&folder.join("near_infrared.f32"), f32::from_le_bytes)?,
        thermal: read_grid(&folder.join("thermal.f32"), f32::from_le_bytes)?,
        block_ids: read_grid(&folder.join("block_ids.u16"), u16::from_le_bytes)?,
    })
}

fn read_grid<T, const N: usize>(path: &Path, decode: fn([u8; N]) -> T) -> io::Result<Vec<T>> {
    let fault = |why: String| io::Error::other(format!("{}: {why}", path.display()));
    let bytes = fs::read(path).map_err(|error| fault(error.to_string()))?;
    if bytes.len() % N != 0 {
        return Err(fault("ends in the middle of a number".into()));
    }
    let numbers = bytes.chunks_exact(N);
    Ok(numbers.map(|it| decode(it.try_into().unwrap())).collect())
}

pub fn write_vines(out: &mut impl io::Write, block: u16, survey: &Survey) -> io::Result<()> {
    for vine in &survey.vines {
        let condition = match vine.condition {
            Condition::Scored {
                stress,
                leaf_temperature,
            } => format!("scored,{leaf_temperature:.2},{stress}"),
            Condition::TooFewPixels => "too_few_pixels,,".into(),
            Condition::Missing => "missing,,".into(),
            Condition::Unseen => "unseen,,".into(),
        };
        writeln!(
            out,
            "{block},{},{},{:.2},{:.2},{},{condition}",
            vine.row, vine.plant, vine.center.x, vine.center.y, vine.clean_pixels
        )?;
    }
    Ok(())
}

/// Has `cargo test` build and run the examples in README.md.
#[cfg(doctest)]
#[doc = include_str!("../../../README.md")]
struct Readme;
