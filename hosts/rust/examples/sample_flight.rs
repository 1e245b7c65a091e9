//! Writes a made-up flight to a folder, and prints the arguments that survey it. Given a pixel
//! size, its thermal grid has pixels of that size and its own corner.

use std::{env, error::Error, path::Path};
use stet_vines::Point;
use vine_map::sample::{coarsen, grid_argument, write_flight, Vineyard, PIXEL_SIZE, PLANT_SPACING};

fn main() -> Result<(), Box<dyn Error>> {
    let usage = "usage: sample_flight FOLDER [THERMAL_PIXEL_SIZE]";
    let folder = env::args().nth(1).ok_or(usage)?;
    let vineyard = Vineyard {
        rows: 8,
        plants: 25,
        direction: 20.0,
        half_length: 0.5,
    };
    let mut flight = vineyard.fly();
    let mut option = String::new();
    if let Some(arg) = env::args().nth(2) {
        let size = arg
            .parse()
            .ok()
            .filter(|&it| it >= PIXEL_SIZE)
            .ok_or(usage)?;
        let grid = coarsen(&mut flight, size, Point { x: -0.03, y: -0.11 });
        option = format!(" --thermal {}", grid_argument(&grid));
    }
    write_flight(Path::new(&folder), &flight)?;
    let (width, height) = (flight.width, flight.height);
    println!("{folder} {width} {height} {PIXEL_SIZE} 1={PLANT_SPACING}{option}");
    Ok(())
}
