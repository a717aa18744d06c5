#!/bin/sh
# Gives each race between a run and other threads 500 tries. Run it from the project's folder.
set -eu

stet release --lib rust interrupts.stet -o dist/interrupts
stet release --lib rust waiting.stet -o dist/waiting

RUNS=500 cargo test --offline --release --manifest-path hosts/rust/Cargo.toml --test races
