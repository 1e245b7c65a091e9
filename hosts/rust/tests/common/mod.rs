//! Runs the built job on flights in a scratch folder. Tests run side by side, so each one saves its
//! flight under its own name.

use std::path::{Path, PathBuf};
use std::process::Command;
use stet_vines::Flight;
use vine_map::sample::write_flight;

const SCRATCH: &str = env!("CARGO_TARGET_TMPDIR");

/// The exit code, the table and what was printed on standard error.
pub type Output = (Option<i32>, String, String);

pub fn run(args: &[&str]) -> Output {
    let output = Command::new(env!("CARGO_BIN_EXE_vine-map"))
        .current_dir(SCRATCH)
        .args(args)
        .output()
        .unwrap();
    let text = |bytes| String::from_utf8(bytes).unwrap();
    let code = output.status.code();
    (code, text(output.stdout), text(output.stderr))
}

/// Runs the job on a saved flight with the sample's size. `rest` has the blocks and any options.
pub fn run_on_sample(folder: &str, rest: &[&str]) -> Output {
    run(&[&[folder, "728", "603", "0.05"], rest].concat())
}

/// Returns the folder's whole path.
pub fn save(folder: &str, flight: &Flight) -> PathBuf {
    let path = Path::new(SCRATCH).join(folder);
    write_flight(&path, flight).unwrap();
    path
}

/// What the job gives when it stops with this message, and prints no table.
pub fn refusal(why: &str) -> Output {
    (Some(1), String::new(), format!("{why}\n"))
}
