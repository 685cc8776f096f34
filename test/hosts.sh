#!/bin/sh
set -eu

# Builds the library as a crate, and runs the Rust caller's tests.
stet build --lib rust drift.stet -o dist/rust
cargo test --offline --quiet --release --manifest-path hosts/rust/Cargo.toml
