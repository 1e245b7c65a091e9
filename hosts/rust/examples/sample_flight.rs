//! Writes a made-up flight to a folder, and prints the arguments that survey it.

use std::{env, error::Error, path::Path};
use vine_map::sample::{write_flight, Vineyard, PIXEL_SIZE, PLANT_SPACING};

fn main() -> Result<(), Box<dyn Error>> {
    let folder = env::args().nth(1).ok_or("usage: sample_flight FOLDER")?;
    let vineyard = Vineyard {
        rows: 8,
        plants: 25,
        direction: 20.0,
        half_length: 0.5,
    };
    let flight = vineyard.fly();
    write_flight(Path::new(&folder), &flight)?;
    let (width, height) = (flight.width, flight.height);
    println!("{folder} {width} {height} {PIXEL_SIZE} 1={PLANT_SPACING}");
    Ok(())
}
