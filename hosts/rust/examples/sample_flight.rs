//! Writes a made-up flight to a folder, and prints the arguments that survey it. Given a pixel
//! size, its thermal grid has pixels of that size and its own corner.

use std::{env, error::Error, path::Path};
use vine_map::sample::{coarsen, grid_argument, write_flight};
use vine_map::sample::{PIXEL_SIZE, PLANT_SPACING, THERMAL_CORNER, VINEYARD};

fn main() -> Result<(), Box<dyn Error>> {
    let usage = "usage: sample_flight FOLDER [THERMAL_PIXEL_SIZE]";
    let folder = env::args().nth(1).ok_or(usage)?;
    let mut flight = VINEYARD.fly();
    let mut option = String::new();
    if let Some(arg) = env::args().nth(2) {
        let size = arg
            .parse()
            .ok()
            .filter(|&it| it >= PIXEL_SIZE)
            .ok_or(usage)?;
        let grid = coarsen(&mut flight, size, THERMAL_CORNER);
        option = format!(" --thermal {}", grid_argument(&grid));
    }
    write_flight(Path::new(&folder), &flight)?;
    let (width, height) = (flight.width, flight.height);
    println!("{folder} {width} {height} {PIXEL_SIZE} 1={PLANT_SPACING}{option}");
    Ok(())
}
