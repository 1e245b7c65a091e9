[package]
name = "vine-map"
version = "0.1.0"
edition = "2021"

[dependencies]
stet_vines = { path = "../../dist/rust" }
