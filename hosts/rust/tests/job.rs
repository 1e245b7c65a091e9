//! The mapping job's table, and what it says when a block, a file or an argument is wrong.

mod common;

use common::{refusal, run, run_on_sample, save};
use std::fs;
use vine_map::sample::{coarsen, THERMAL_CORNER, VINEYARD};

/// Saves the sample flight, and returns its table.
fn save_and_survey(folder: &str) -> String {
    save(folder, &VINEYARD.fly());
    let (code, table, errors) = run_on_sample(folder, &["1=1.2"]);
    assert_eq!((code, &errors[..]), (Some(0), ""));
    assert_eq!(table.lines().count(), 1 + 8 * 25);
    table
}

#[test]
fn the_table_shows_each_gap_and_the_thirsty_row() {
    for line in save_and_survey("table").lines().skip(1) {
        let cells: Vec<&str> = line.split(',').collect();
        let (row, plant) = (cells[1].parse().unwrap(), cells[2].parse().unwrap());
        if VINEYARD.is_missing(row, plant) {
            assert_eq!(cells[5..], ["0", "missing", "", ""]);
        } else {
            assert_eq!(cells[8].parse::<u8>().unwrap() > 50, row == 3, "{line}");
        }
    }
}

#[test]
fn the_readme_shows_lines_that_the_job_prints() {
    let mut flight = VINEYARD.fly();
    coarsen(&mut flight, 0.17, THERMAL_CORNER);
    save("readme_coarse", &flight);
    let args = ["1=1.2", "--thermal", "215,178,0.17,-0.03,-0.11"];
    let tables = [
        save_and_survey("readme"),
        run_on_sample("readme_coarse", &args).1,
    ];

    let readme = include_str!("../../../README.md");
    let samples: Vec<&str> = readme.split("```csv\n").skip(1).collect();
    assert_eq!(samples.len(), tables.len());
    for (sample, table) in samples.iter().zip(&tables) {
        for line in sample.lines().take_while(|&it| it != "```") {
            assert!(table.lines().any(|it| it == line), "{line}");
        }
    }
}

#[test]
fn the_true_row_spacing_gives_the_same_table() {
    let table = save_and_survey("row_spacing");
    assert_eq!(run_on_sample("row_spacing", &["1=1.2x2.5"]).1, table);
}

#[test]
fn a_row_spacing_under_two_pixels_is_refused() {
    save("close_rows", &VINEYARD.fly());
    assert_eq!(
        run_on_sample("close_rows", &["1=1.2x0.09"]),
        refusal("the plants or rows of block 1 are less than two pixels apart")
    );
}

#[test]
fn a_malformed_spacing_prints_the_usage() {
    save("bad_spacing", &VINEYARD.fly());
    for bad in ["1=1.2x", "1=x2.5", "1=1.2x2.5x3"] {
        let (code, _, errors) = run_on_sample("bad_spacing", &[bad]);
        assert!(code == Some(1) && errors.starts_with("usage"), "{errors}");
    }
}

#[test]
fn an_absent_block_fails_the_job_but_leaves_the_table() {
    let table = save_and_survey("absent_block");
    assert_eq!(
        run_on_sample("absent_block", &["1=1.2", "2=1.2"]),
        (Some(1), table, "block 2 isn't in this flight\n".into())
    );
}

#[test]
fn a_block_with_no_rows_fails_the_job_but_leaves_the_table() {
    let table = save_and_survey("bare_block");
    assert_eq!(
        run_on_sample("bare_block", &["0=1.2", "1=1.2"]),
        (Some(1), table, "block 0 shows no rows\n".into())
    );
}

#[test]
fn a_block_that_is_listed_twice_is_refused() {
    save("twice", &VINEYARD.fly());
    assert_eq!(
        run_on_sample("twice", &["1=1.2", "1=1.3"]),
        refusal("block 1 is listed twice")
    );
}

#[test]
fn a_file_that_is_cut_short_is_refused() {
    let file = save("short", &VINEYARD.fly()).join("thermal.f32");
    let bytes = fs::read(&file).unwrap();
    for (lost, why) in [
        (1, "short/thermal.f32: ends in the middle of a number"),
        (
            4,
            "the thermal grid has 438983 values, and not width times height",
        ),
    ] {
        fs::write(&file, &bytes[..bytes.len() - lost]).unwrap();
        assert_eq!(run_on_sample("short", &["1=1.2"]), refusal(why));
    }
}

#[test]
fn a_file_that_is_absent_is_named() {
    fs::remove_file(save("no_file", &VINEYARD.fly()).join("thermal.f32")).unwrap();
    let (code, table, errors) = run_on_sample("no_file", &["1=1.2"]);
    assert_eq!((code, &table[..]), (Some(1), ""));
    assert!(errors.starts_with("no_file/thermal.f32: "), "{errors}");
}

#[test]
fn a_wrong_width_is_refused() {
    save("wrong_width", &VINEYARD.fly());
    assert_eq!(
        run(&["wrong_width", "7", "603", "0.05", "1=1.2"]),
        refusal("the red grid has 438984 values, and not width times height")
    );
}
