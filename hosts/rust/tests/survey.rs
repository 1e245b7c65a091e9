//! The library, as Rust calls it.

use std::time::Instant;
use stet_vines::{borrowed, Point, Settings, Survey, ThermalSettings};
use stet_vines::{stet, survey, Block, Condition, Flight, Outcome, Planting, Problem};
use stet_vines::{survey_with_thermal_grid, ThermalGrid, ThermalUnits};
use vine_map::sample::{coarsen, store_in_centikelvin, THERMAL_CORNER, VINEYARD};
use vine_map::sample::{Vineyard, PLANT_SPACING, ROW_SPACING};

fn try_survey(flight: &Flight, planting: Planting) -> Result<Survey, stet::Error<Problem>> {
    match survey(flight, &[Block { id: 1, planting }], &Settings::default())?.pop() {
        Some(Outcome::Surveyed(found)) => Ok(found),
        other => panic!("block 1 wasn't surveyed: {other:?}"),
    }
}

fn assert_surveyed_truly(vineyard: &Vineyard, planting: Planting) {
    let flight = vineyard.fly();
    let start = Instant::now();
    let found = try_survey(&flight, planting).unwrap();
    println!("{} pixels in {:?}", flight.red.len(), start.elapsed());
    assert_true_table(vineyard, &found);
}

fn assert_true_table(vineyard: &Vineyard, found: &Survey) {
    assert_eq!(found.vines.len() as i64, vineyard.rows * vineyard.plants);
    for vine in &found.vines {
        let degrees = vineyard.leaf_temperature(vine.row, vine.plant);
        let is_missing = vineyard.is_missing(vine.row, vine.plant);
        match vine.condition {
            Condition::Missing => assert!(is_missing, "{vine:?}"),
            Condition::Scored {
                leaf_temperature, ..
            } => assert!(
                !is_missing && (leaf_temperature - degrees).abs() < 0.2,
                "{vine:?}"
            ),
            _ => panic!("every place is in plain view: {vine:?}"),
        }
    }
}

#[test]
fn every_vine_is_found_and_measured() {
    for direction in [-40.0, 0.0, 20.0, 90.0, 111.0] {
        for half_length in [0.3, 0.5, 0.7] {
            let vineyard = Vineyard {
                direction,
                half_length,
                ..VINEYARD
            };
            assert_surveyed_truly(&vineyard, Planting::Spaced(PLANT_SPACING));
        }
    }
}

fn ten_hectares(half_length: f64) -> Vineyard {
    Vineyard {
        rows: 125,
        plants: 270,
        direction: 7.3,
        half_length,
    }
}

#[test]
fn a_ten_hectare_block_is_numbered_to_its_far_corner() {
    for half_length in [0.5, 0.7] {
        let vineyard = ten_hectares(half_length);
        for given_spacing in [PLANT_SPACING, 1.02 * PLANT_SPACING] {
            assert_surveyed_truly(&vineyard, Planting::Spaced(given_spacing));
        }
        let planting = Planting::SpacedWithRows {
            plant_spacing: PLANT_SPACING,
            row_spacing: 1.05 * ROW_SPACING,
        };
        assert_surveyed_truly(&vineyard, planting);
    }
}

#[test]
fn a_ten_hectare_thermal_grid_is_read_where_it_lies_in_any_units() {
    let vineyard = ten_hectares(0.7);
    let mut flight = vineyard.fly();
    let grid = coarsen(&mut flight, 0.13, THERMAL_CORNER);
    let mut settings = ThermalSettings::default();
    assert_true_table(&vineyard, &survey_in_place(&flight, &grid, &settings));

    store_in_centikelvin(&mut flight);
    settings.thermal_units = ThermalUnits {
        scale: 0.01,
        offset: -273.15,
    };
    assert_true_table(&vineyard, &survey_in_place(&flight, &grid, &settings));
}

fn survey_in_place(flight: &Flight, grid: &ThermalGrid, settings: &ThermalSettings) -> Survey {
    let slices = borrowed::FlightRef {
        width: flight.width,
        height: flight.height,
        pixel_size: flight.pixel_size,
        red: &flight.red,
        near_infrared: &flight.near_infrared,
        thermal: &flight.thermal,
        block_ids: &flight.block_ids,
    };
    let planting = borrowed::PlantingRef::Spaced(PLANT_SPACING);
    let blocks = [borrowed::BlockRef { id: 1, planting }];

    // A copy of the thermal grid wouldn't fit in this.
    let limits = stet::Limits::new().memory(size_of_val(slices.thermal).try_into().unwrap());
    let outcomes =
        limits.run(|| borrowed::survey_with_thermal_grid(&slices, grid, &blocks, settings));
    match outcomes.unwrap().pop() {
        Some(Outcome::Surveyed(found)) => found,
        other => panic!("block 1 wasn't surveyed: {other:?}"),
    }
}

#[test]
fn a_saved_layout_gives_the_same_table() {
    let flight = VINEYARD.fly();
    let first = try_survey(&flight, Planting::Spaced(PLANT_SPACING)).unwrap();
    let again = try_survey(&flight, Planting::Known(first.layout.clone())).unwrap();
    assert_eq!(again, first);
}

#[test]
fn the_callers_settings_reach_the_library() {
    let flight = VINEYARD.fly();
    let planting = Planting::Spaced(PLANT_SPACING);
    let blocks = [Block { id: 1, planting }];
    let reference = |settings: &Settings| match survey(&flight, &blocks, settings).unwrap().pop() {
        Some(Outcome::Surveyed(found)) => found.reference,
        other => panic!("block 1 wasn't surveyed: {other:?}"),
    };

    let mut settings = Settings::default();
    settings.scoring.min_spread = 2500;
    let wide = reference(&settings).unwrap();
    assert_eq!((100.0 * (wide.hot - wide.cool)).round(), 2500.0);

    settings.thresholds.leaf_ndvi = 1.0;
    assert_eq!(reference(&settings), None);
}

#[test]
fn a_bad_spacing_or_layout_is_rejected() {
    let flight = VINEYARD.fly();
    let found = try_survey(&flight, Planting::Spaced(PLANT_SPACING));
    let mut layout = found.unwrap().layout;
    layout.rows.swap(0, 1);
    for planting in [
        Planting::Spaced(0.0),
        Planting::Spaced(f64::NAN),
        Planting::SpacedWithRows {
            plant_spacing: PLANT_SPACING,
            row_spacing: f64::NAN,
        },
        Planting::Known(layout),
    ] {
        let result = try_survey(&flight, planting);
        assert!(matches!(result, Err(stet::Error::Call(_))), "{result:?}");
    }
}

#[test]
fn bad_thermal_units_are_rejected_with_the_reason() {
    let bad_scale = "the thermal scale must be finite and above zero";
    let bad_offset = "the thermal offset must be finite";
    let mut flight = VINEYARD.fly();
    let grid = coarsen(&mut flight, 0.05, Point { x: 0.0, y: 0.0 });
    for (scale, offset, why) in [
        (0.0, 0.0, bad_scale),
        (-0.01, 0.0, bad_scale),
        (f64::NAN, 0.0, bad_scale),
        (f64::INFINITY, 0.0, bad_scale),
        (1.0, f64::INFINITY, bad_offset),
        (1.0, f64::NEG_INFINITY, bad_offset),
        (1.0, f64::NAN, bad_offset),
    ] {
        let (mut plain, mut own) = (Settings::default(), ThermalSettings::default());
        plain.thermal_units = ThermalUnits { scale, offset };
        own.thermal_units = plain.thermal_units;
        for message in [
            survey(&flight, &[], &plain).unwrap_err().to_string(),
            survey_with_thermal_grid(&flight, &grid, &[], &own)
                .unwrap_err()
                .to_string(),
        ] {
            assert!(message.ends_with(why), "{scale},{offset}: {message}");
        }
    }
}
