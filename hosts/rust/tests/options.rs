//! The mapping job's `--thermal`, `--thermal-units` and `--min-pixels`.

mod common;

use common::{refusal, run, run_on_sample, save, Output};
use stet_vines::Flight;
use vine_map::sample::{coarsen, grid_argument, store_in_centikelvin, THERMAL_CORNER, VINEYARD};

/// Runs the job on a saved flight of `twelve_rows`.
fn run_on(folder: &str, options: &[&str]) -> Output {
    run(&[&[folder, "720", "760", "0.05", "1=1.2x2.5"], options].concat())
}

const GAPS: [(i64, i64); 2] = [(3, 7), (8, 20)];

fn leaf_temperature(row: i64, plant: i64) -> f64 {
    28.0 + ((3 * row + 7 * plant) % 11) as f64 / 2.0
}

/// Twelve rows of 20 vines at 20 degrees. Each is a rounded box, 0.95 m long and 0.8 m wide.
fn twelve_rows() -> Flight {
    let (sin, cos) = 20f64.to_radians().sin_cos();
    let mut flight = Flight {
        width: 720,
        height: 760,
        pixel_size: 0.05,
        red: vec![],
        near_infrared: vec![],
        thermal: vec![],
        block_ids: vec![],
    };
    for index in 0..720 * 760 {
        let x = (f64::from(index % 720) - 359.5) * 0.05;
        let y = (f64::from(index / 720) - 379.5) * 0.05;
        let along = (x * cos + y * sin) / 1.2 + 10.5;
        let across = (y * cos - x * sin) / 2.5 + 6.5;
        let (row, plant) = (across.round() as i64, along.round() as i64);
        let is_inside = (1..=12).contains(&row) && (1..=20).contains(&plant);
        let past_end = (along - along.round()).abs() * 1.2 - 0.225;
        let past_side = (across - across.round()).abs() * 2.5 - 0.15;
        let outside = past_end.max(0.0).hypot(past_side.max(0.0)) - 0.25;
        let has_vine = is_inside && !GAPS.contains(&(row, plant));
        let leaf = f64::from(has_vine) * (0.5 - outside / 0.05).clamp(0.0, 1.0);
        let mix = |of_leaf: f64, of_soil: f64| (leaf * of_leaf + (1.0 - leaf) * of_soil) as f32;
        flight.red.push(mix(0.04, 0.2));
        flight.near_infrared.push(mix(0.5, 0.26));
        flight.thermal.push(mix(leaf_temperature(row, plant), 50.0));
        flight.block_ids.push(is_inside.into());
    }
    flight
}

/// Saves a flight with a coarser thermal grid, and returns the argument for that grid.
fn save_coarse(folder: &str, mut flight: Flight, pixel_size: f64) -> String {
    let grid = coarsen(&mut flight, pixel_size, THERMAL_CORNER);
    save(folder, &flight);
    grid_argument(&grid)
}

/// Lists each place's row, plant and remaining cells, beginning with its clean pixels.
fn places(table: &str) -> Vec<(i64, i64, Vec<&str>)> {
    let lines = table.lines().skip(1).map(|it| it.split(',').collect());
    let number = |cell: &str| cell.parse().unwrap();
    lines
        .map(|cells: Vec<&str>| (number(cells[1]), number(cells[2]), cells[5..].to_vec()))
        .collect()
}

fn count(table: &str, condition: &str) -> usize {
    table.matches(&format!(",{condition},")).count()
}

#[test]
fn a_thermal_grid_of_17_cm_scores_every_vine() {
    let grid = save_coarse("fine", twelve_rows(), 0.17);
    let (code, table, errors) = run_on("fine", &["--thermal", &grid]);
    assert_eq!((code, &errors[..]), (Some(0), ""));
    assert_eq!(places(&table).len(), 240);
    for (row, plant, cells) in places(&table) {
        if GAPS.contains(&(row, plant)) {
            assert_eq!(cells, ["0", "missing", "", ""]);
        } else {
            let degrees: f64 = cells[2].parse().unwrap();
            assert!((degrees - leaf_temperature(row, plant)).abs() < 0.2);
        }
    }
}

#[test]
fn a_thermal_grid_of_60_cm_scores_none_and_says_so() {
    let grid = save_coarse("coarse", twelve_rows(), 0.6);
    let (code, table, errors) = run_on("coarse", &["--thermal", &grid]);
    let warning = "block 1: 238 of 238 vines have too few clean pixels\n";
    assert_eq!((code, &errors[..]), (Some(0), warning));
    let missing = places(&table).into_iter().filter(|it| it.2[1] == "missing");
    assert_eq!(missing.map(|it| (it.0, it.1)).collect::<Vec<_>>(), GAPS);
}

#[test]
fn the_warning_takes_over_half_of_the_vines_and_counts_no_other_places() {
    // Two gaps and two unseen places leave 236 vines.
    for (lost, warning) in [
        (118, ""),
        (119, "block 1: 119 of 236 vines have too few clean pixels\n"),
    ] {
        let mut flight = twelve_rows();
        let all = (1..=12).flat_map(|row| (1..=20).map(move |plant| (row, plant)));
        let vines: Vec<_> = all.filter(|it| !GAPS.contains(it)).collect();
        for &vine in &vines[..lost] {
            blank(&mut flight.thermal, vine);
        }
        blank(&mut flight.red, (10, 5));
        blank(&mut flight.red, (11, 9));

        let grid = save_coarse("holes", flight, 0.1);
        let (code, table, errors) = run_on("holes", &["--thermal", &grid]);
        assert_eq!((count(&table, "missing"), count(&table, "unseen")), (2, 2));
        assert_eq!((code, &errors[..]), (Some(0), warning));
    }
}

/// Takes the data out of an 80 cm square around a vine's trunk.
fn blank(grid: &mut [f32], (row, plant): (i64, i64)) {
    let (sin, cos) = 20f64.to_radians().sin_cos();
    let (along, across) = ((plant as f64 - 10.5) * 1.2, (row as f64 - 6.5) * 2.5);
    let x = ((along * cos - across * sin) / 0.05 + 360.0).round() as usize;
    let y = ((along * sin + across * cos) / 0.05 + 380.0).round() as usize;
    for line in y - 8..y + 8 {
        grid[line * 720 + x - 8..][..16].fill(f32::NAN);
    }
}

#[test]
fn a_score_takes_three_thermal_pixels_or_as_many_as_the_option_says() {
    let grid = save_coarse("few", twelve_rows(), 0.24);
    for (options, least) in [
        (&[][..], 3),
        (&["--min-pixels", "1"], 1),
        (&["--min-pixels", "4"], 4),
    ] {
        let (_, table, _) = run_on("few", &[&["--thermal", &grid], options].concat());
        let places = places(&table);
        assert!(places.iter().any(|it| it.2[0] == "2") && places.iter().any(|it| it.2[0] == "3"));
        for (_, _, cells) in places {
            let clean_pixels: u32 = cells[0].parse().unwrap();
            assert_eq!(cells[1] == "scored", clean_pixels >= least, "{cells:?}");
        }
    }
}

#[test]
fn the_colors_own_grid_gives_the_plain_table_and_only_it_warns() {
    save("plain", &twelve_rows());
    let own = ["--thermal", "720,760,0.05,0,0", "--min-pixels"];
    let plain = run_on("plain", &[]);
    assert_eq!(count(&plain.1, "scored"), 238);
    assert_eq!(run_on("plain", &[&own[..], &["10"]].concat()), plain);

    let (code, table, errors) = run_on("plain", &["--min-pixels", "1000"]);
    assert_eq!((code, &errors[..]), (Some(0), ""));
    assert_eq!(count(&table, "too_few_pixels"), 238);
    let warning = "block 1: 238 of 238 vines have too few clean pixels\n".into();
    let warned = run_on("plain", &[&own[..], &["1000"]].concat());
    assert_eq!(warned, (Some(0), table, warning));
}

#[test]
fn the_options_may_go_anywhere() {
    let grid = save_coarse("anywhere", twelve_rows(), 0.24);
    let (thermal, least) = (["--thermal", &grid], ["--min-pixels", "2"]);
    let expected = run_on("anywhere", &[thermal, least].concat());
    assert_eq!(expected.0, Some(0));
    let args = ["anywhere", "720", "760", "0.05", "1=1.2x2.5"];
    for at in 0..=args.len() {
        let (before, after) = args.split_at(at);
        assert_eq!(run(&[&least, before, &thermal, after].concat()), expected);
        assert_eq!(run(&[before, &least, after, &thermal].concat()), expected);
    }
}

#[test]
fn a_malformed_or_repeated_option_prints_the_usage() {
    for options in [
        "--thermal",
        "--thermal 36,10,0.2,0",
        "--thermal 36,10,0.2,0,0,0",
        "--thermal 36,10,0.2,0,",
        "--thermal 36.5,10,0.2,0,0",
        "--thermal 36,-10,0.2,0,0",
        "--thermal 36,10,wide,0,0",
        "--thermal=36,10,0.2,0,0",
        "--thermal 36,10,0.2,0,0 --thermal 36,10,0.2,0,0",
        "--thermal --min-pixels 3",
        "--thermal-units",
        "--thermal-units 0.01",
        "--thermal-units 0.01,",
        "--thermal-units ,0",
        "--thermal-units a,b",
        "--thermal-units 0.01,-273.15,0",
        "--thermal-units=1,0",
        "--thermal-units 1,0 --thermal-units 1,0",
        "--thermal-units --min-pixels 3",
        "--min-pixels",
        "--min-pixels 0",
        "--min-pixels -1",
        "--min-pixels 2.5",
        "--min-pixels 3 --min-pixels 3",
    ] {
        let (code, table, errors) = run_on("absent", &options.split(' ').collect::<Vec<_>>());
        assert_eq!((code, &table[..]), (Some(1), ""), "{options}");
        assert!(errors.starts_with("usage"), "{options}: {errors}");
    }
}

#[test]
fn a_refused_grid_says_why() {
    save("refused", &twelve_rows());
    for (grid, why) in [
        (
            "720,760,0.04,0,0",
            "the thermal grid's pixels are smaller than the color pixels",
        ),
        (
            "720,760,0.2,NaN,0",
            "the thermal grid's pixel size or corner isn't finite",
        ),
        (
            "36,10,0.2,0,0",
            "the thermal grid has 547200 values, and not width times height",
        ),
    ] {
        assert_eq!(run_on("refused", &["--thermal", grid]), refusal(why));
    }
}

const CENTIKELVIN: [&str; 2] = ["--thermal-units", "0.01,-273.15"];

#[test]
fn the_sample_flight_gives_the_same_vines_in_hundredths_of_a_kelvin() {
    let (plain, mut coarse) = (VINEYARD.fly(), VINEYARD.fly());
    coarsen(&mut coarse, 0.17, THERMAL_CORNER);
    let own_pixels = ["--thermal", "215,178,0.17,-0.03,-0.11"];
    for (mut flight, options) in [(plain, &[][..]), (coarse, &own_pixels)] {
        let args = [&["1=1.2"], options].concat();
        save("sample", &flight);
        let before = run_on_sample("sample", &args);
        let in_celsius =
            run_on_sample("sample", &[&args[..], &["--thermal-units", "1,0"]].concat());
        assert_eq!(in_celsius, before);

        store_in_centikelvin(&mut flight);
        save("sample", &flight);
        let (code, table, errors) = run_on_sample("sample", &[&args[..], &CENTIKELVIN].concat());
        assert_eq!((code, &errors[..]), (Some(0), ""));
        assert_eq!(places(&table).len(), 200);
        let counts = (count(&table, "scored"), count(&table, "missing"));
        assert_eq!(counts, (193, 7));
        for (new, old) in places(&table).iter().zip(places(&before.1)) {
            assert_eq!((new.0, new.1, &new.2[..2]), (old.0, old.1, &old.2[..2]));
            if new.2[1] == "scored" {
                let hundredths = |cell: &str| cell.replace('.', "").parse::<i64>().unwrap();
                assert!(hundredths(new.2[2]).abs_diff(hundredths(old.2[2])) <= 1);
            }
        }
    }
}

#[test]
fn the_units_may_go_anywhere_among_the_other_options() {
    let mut flight = twelve_rows();
    store_in_centikelvin(&mut flight);
    let grid = save_coarse("units", flight, 0.17);
    let (thermal, least) = (["--thermal", &grid], ["--min-pixels", "2"]);
    let expected = run_on("units", &[thermal, CENTIKELVIN, least].concat());
    assert_eq!(count(&expected.1, "scored"), 238);
    let args = ["units", "720", "760", "0.05", "1=1.2x2.5"];
    for at in 0..=args.len() {
        let (before, after) = args.split_at(at);
        let all = [before, &CENTIKELVIN, after, &least, &thermal].concat();
        assert_eq!(run(&all), expected);
    }
}

#[test]
fn refused_units_say_why() {
    save("bad_units", &twelve_rows());
    let bad_scale = "the thermal scale must be finite and above zero\n";
    for (units, why) in [
        ("0,0", bad_scale),
        ("-0.01,0", bad_scale),
        ("NaN,0", bad_scale),
        ("1,inf", "the thermal offset must be finite\n"),
    ] {
        let (code, table, errors) = run_on("bad_units", &["--thermal-units", units]);
        assert_eq!((code, &table[..]), (Some(1), ""), "{units}");
        assert!(errors.ends_with(why), "{units}: {errors}");
    }
}
