#!/bin/sh
# Builds the library for Rust, and runs the Rust tests. It runs in the project's folder.
set -eu

# Only in a release does the generated Rust keep off the heap.
stet release --lib rust interrupts.stet -o dist/interrupts
stet release --lib rust waiting.stet -o dist/waiting

cargo test --offline --quiet --manifest-path hosts/rust/Cargo.toml
