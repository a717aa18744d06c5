[package]
name = "interrupts"
description = "A simulated interrupt controller that a driver can sleep on"
version = "0.1.0"
edition = "2021"

[dependencies]
stet_interrupts = { path = "../../dist/interrupts" }
stet_waiting = { path = "../../dist/waiting" }

[[example]]
name = "uart"
test = true

# Some tests make millions of calls. This keeps the checks of a debug build.
[profile.test]
opt-level = 1
