# Reviews

## 2027-01-07, at 6e4bf35
One bug, found from a Rust caller on release builds.

### Bug: a run gives up on its driver when another thread raises a line
A timer ticks every microsecond, and a device thread raises line 5 now and then.

```rust
let controller = Controller::new(8)?;
controller.schedule_repeating(0, 1000, 1000)?;
// Meanwhile another thread loops: it sleeps for 100 µs, and calls controller.raise(5).
let outcome = controller.run(1_000_000_000, async {
    while controller.now() < 10_000_000 {
        if let Wake::Line(line) = controller.wait_until_simulated(controller.now() + 5000).await {
            controller.acknowledge(line).unwrap();
        }
    }
});
```

**The right answer** is `Ok(())`, wherever the raises fall. README.md lets devices raise lines from
any thread, and by NOTES.md's rule 1 a driver never sleeps through one. This driver needs nothing
from the other thread, its wait is the only one under way, and the limit is 100 times what it needs.

**What it did:** 161 of 1,000 runs on 4 cores dropped the driver partway, with an answer such as
`Err(Unfinished { now: 5253000 })`. Line 5 was then pending and unmasked. So a correct driver's test
fails at random, and the error blames the driver for being asleep.

- One raise is enough: 13 of 5,000 shorter runs failed with a single `raise(5)`.
- It also happens if the thread masks, raises and unmasks the line (98 of 1,000), if the driver uses
  `wait()` (3 of 108), and if follow-ups drive the timer (8 of 110, with `wait()`).
- None of 1,000 runs failed if the thread did nothing, scheduled a later raise, or set a delay.

### For the owner to decide
The first five are as NOTES.md says, but could hurt a user. Each was tried.
- **A run's limit doesn't stop a driver that polls.** With line 3 scheduled for 50, a driver that
  repeats `wait_until_simulated(now())` until it gets a line hangs `run(1000, …)`, with the clock
  at 0.
- **A wait that's kept across a pause ends the run.** With line 3 scheduled for 50, a driver polls a
  wait once, as `select!` on a pinned wait does, and then pauses until 100. The run is unfinished
  at 50.
- **A busy machine can cause a real timeout.** A wait with a 20 ms deadline, whose line was raised
  at once, gave `Timeout` when it next ran at 30 ms.
- **A thread that moves the clock outruns a driver that's between waits.** With a raise every
  100 ns, the clock reached 1 ms while the driver serviced one line. Raises that it passes count as
  one.
- **The 32,746th `wait()` under way at once panics.** The controller works again once they're
  dropped. With `RUST_BACKTRACE` on, the process hung while it printed the panic.
- **Giving a line each to a crowd of waits takes quadratic time,** which isn't noted. With one raise
  for each, 10,000 simulated waits took 0.13 s, and 100,000 took 41 s. No likely harness has that
  many, so it isn't counted as a bug.

### Tried, with nothing found
- 8 million random steps against a new model that counts each nanosecond, with 367,000 follow-ups,
  many ties, up to three waits and pauses, lines 0, 31, 32 and 63, and a clock that began at 0 or
  near 2^32, 2^63 or its end. Delays and periods went up to 2^64 - 1.
- A million waits that slept, a million that were dropped, a million controllers and 70,000 threads
  in turn. Memory stayed at 3 MB.
- 40,000 short real deadlines on 8 threads. None was early, or over 2.3 ms late.
- Calls and waits in a thread-local's destructor, during a panic, and on a 32 KB stack. On 16 KB,
  `Controller::new` is refused.
- The refusals' messages, and 1,000 repeating raises beside a follow-up on one line.
