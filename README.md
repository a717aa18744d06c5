# Waiting On Masked Lines

A simulated interrupt controller, which lets a Rust driver sleep until an unmasked line fires.
