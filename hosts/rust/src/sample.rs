//! A made-up flight over one block, for trying the job and for its tests. Its vines differ in size
//! and stand a little off their marks, its sensors are noisy, and its soil is at 50 degrees.

use std::{fs, io, path::Path};
use stet_vines::{Flight, Point, ThermalGrid};

pub const PIXEL_SIZE: f64 = 0.05;
pub const ROW_SPACING: f64 = 2.5;
pub const PLANT_SPACING: f64 = 1.2;

/// The vineyard of README.md's examples. Its flight is 728 by 603 pixels.
pub const VINEYARD: Vineyard = Vineyard {
    rows: 8,
    plants: 25,
    direction: 20.0,
    half_length: 0.5,
};

/// Where a coarser thermal grid begins, so that its edges aren't the colors'.
pub const THERMAL_CORNER: Point = Point { x: -0.03, y: -0.11 };

pub struct Vineyard {
    pub rows: i64,
    pub plants: i64,
    pub direction: f64,
    /// Half of a typical vine's length. Above half the plant spacing, the rows are hedges.
    pub half_length: f64,
}

impl Vineyard {
    pub fn is_missing(&self, row: i64, plant: i64) -> bool {
        noise(row, plant, 0) < -0.9
    }

    /// Row 3 has a blocked drip line.
    pub fn leaf_temperature(&self, row: i64, plant: i64) -> f64 {
        29.0 + 0.5 * noise(row, plant, 1) + if row == 3 { 4.0 } else { 0.0 }
    }

    pub fn fly(&self) -> Flight {
        let (sin, cos) = self.direction.to_radians().sin_cos();
        let length = self.plants as f64 * PLANT_SPACING + 0.4;
        let breadth = self.rows as f64 * ROW_SPACING;
        let pixels = |meters: f64| (meters / PIXEL_SIZE) as u32 + 20;
        let mut flight = Flight {
            width: pixels(length * cos.abs() + breadth * sin.abs()),
            height: pixels(length * sin.abs() + breadth * cos.abs()),
            pixel_size: PIXEL_SIZE,
            red: vec![],
            near_infrared: vec![],
            thermal: vec![],
            block_ids: vec![],
        };
        for j in 0..i64::from(flight.height) {
            for i in 0..i64::from(flight.width) {
                let x = (i as f64 - f64::from(flight.width) / 2.0) * PIXEL_SIZE;
                let y = (j as f64 - f64::from(flight.height) / 2.0) * PIXEL_SIZE;
                let (along, across) = (x * cos + y * sin, y * cos - x * sin);
                let (leaf, degrees) = self.foliage_at(along, across);
                let mix = |of_leaf: f64, of_soil: f64, error: f64, salt: i64| {
                    (leaf * of_leaf + (1.0 - leaf) * of_soil + error * noise(i, j, salt)) as f32
                };
                flight.red.push(mix(0.04, 0.2, 0.015, 2));
                flight.near_infrared.push(mix(0.5, 0.26, 0.05, 3));
                flight.thermal.push(mix(degrees, 50.0, 0.3, 4));
                let is_inside = along.abs() < length / 2.0 && across.abs() < breadth / 2.0;
                flight.block_ids.push(is_inside.into());
            }
        }
        flight
    }

    /// Returns how much of a pixel is leaf, and the leaves' temperature.
    fn foliage_at(&self, along: f64, across: f64) -> (f64, f64) {
        let row_position = across / ROW_SPACING + (self.rows + 1) as f64 / 2.0;
        let position = along / PLANT_SPACING + (self.plants + 1) as f64 / 2.0;
        let row = row_position.round() as i64;
        let mut most = (0.0, 0.0);
        for plant in [position.floor() as i64, position.ceil() as i64] {
            let is_planted = (1..=self.rows).contains(&row) && (1..=self.plants).contains(&plant);
            if !is_planted || self.is_missing(row, plant) {
                continue;
            }
            let size = 1.0 + 0.1 * noise(row, plant, 5);
            let u = (position - plant as f64) * PLANT_SPACING + 0.06 * noise(row, plant, 6);
            let v = (row_position - row as f64) * ROW_SPACING + 0.06 * noise(row, plant, 7);
            let radius = ((u / self.half_length).powi(2) + (v / 0.45).powi(2)).sqrt();
            let leaf = (0.5 + (size - radius) * 0.45 / PIXEL_SIZE).clamp(0.0, 1.0);
            if leaf > most.0 {
                most = (leaf, self.leaf_temperature(row, plant));
            }
        }
        most
    }
}

/// Replaces a flight's temperatures with what a coarser camera would see, which is the mean of the
/// ground under each of its pixels. Returns that camera's grid, which reaches the colors' far edges.
pub fn coarsen(flight: &mut Flight, pixel_size: f64, corner: Point) -> ThermalGrid {
    let columns = shares(flight.width, flight.pixel_size, corner.x, pixel_size);
    let lines = shares(flight.height, flight.pixel_size, corner.y, pixel_size);
    let mut thermal = vec![];
    for line in &lines {
        for column in &columns {
            let (mut total, mut area) = (0.0, 0.0);
            for &(y, height) in line {
                for &(x, width) in column {
                    let degrees = flight.thermal[y * flight.width as usize + x];
                    total += width * height * f64::from(degrees);
                    area += width * height;
                }
            }
            thermal.push((total / area) as f32);
        }
    }
    flight.thermal = thermal;
    ThermalGrid {
        width: columns.len() as u32,
        height: lines.len() as u32,
        pixel_size,
        corner,
    }
}

/// For each thermal pixel along one axis, lists the color pixels under it and how much of each.
fn shares(colors: u32, color_size: f64, corner: f64, size: f64) -> Vec<Vec<(usize, f64)>> {
    let edge = |index: usize| (corner + index as f64 * size) / color_size;
    let on_the_image = (0..).take_while(|&index| edge(index) < f64::from(colors));
    let share = |index| {
        let (start, end) = (edge(index), edge(index + 1).min(colors.into()));
        (start as usize..end.ceil() as usize)
            .map(|at| (at, end.min(at as f64 + 1.0) - start.max(at as f64)))
            .collect()
    };
    on_the_image.map(share).collect()
}

/// Replaces a flight's temperatures with the nearest whole numbers of hundredths of a kelvin.
pub fn store_in_centikelvin(flight: &mut Flight) {
    for value in &mut flight.thermal {
        *value = ((f64::from(*value) + 273.15) * 100.0).round() as f32;
    }
}

/// Writes a grid as the job's `--thermal` takes it.
pub fn grid_argument(grid: &ThermalGrid) -> String {
    let Point { x, y } = grid.corner;
    format!("{},{},{},{x},{y}", grid.width, grid.height, grid.pixel_size)
}

pub fn write_flight(folder: &Path, flight: &Flight) -> io::Result<()> {
    fs::create_dir_all(folder)?;
    for (name, grid) in [
        ("red.f32", &flight.red),
        ("near_infrared.f32", &flight.near_infrared),
        ("thermal.f32", &flight.thermal),
    ] {
        let bytes: Vec<u8> = grid.iter().flat_map(|it| it.to_le_bytes()).collect();
        fs::write(folder.join(name), bytes)?;
    }
    let ids = flight.block_ids.iter().flat_map(|it| it.to_le_bytes());
    fs::write(folder.join("block_ids.u16"), ids.collect::<Vec<u8>>())
}

/// A number from -1 to 1 that's always the same for the same arguments.
fn noise(a: i64, b: i64, salt: i64) -> f64 {
    let mut bits = ((a << 36) ^ (b << 8) ^ salt) as u64;
    for _ in 0..2 {
        bits = (bits ^ (bits >> 31)).wrapping_mul(0x9e37_79b9_7f4a_7c15);
    }
    (bits >> 11) as f64 / (1u64 << 52) as f64 - 1.0
}
