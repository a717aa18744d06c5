# Waiting On Masked Lines

A simulated interrupt controller with up to 64 lines, for testing Rust drivers before their hardware
exists. Devices raise lines from any thread, and a driver sleeps until an unmasked one fires.

```rust
use interrupts::{block_on, Controller, Wake};
use std::time::{Duration, Instant};

fn main() -> Result<(), Box<dyn std::error::Error>> {
    let controller = Controller::new(8)?;
    controller.mask(2)?;
    controller.raise(2)?;
    controller.raise(5)?;

    block_on(async {
        assert_eq!(controller.wait().await, 5); // Line 2 is masked.
        controller.acknowledge(5)?;

        let device = controller.clone();
        std::thread::spawn(move || device.unmask(2));
        assert_eq!(controller.wait().await, 2);
        controller.acknowledge(2)?;

        let deadline = Instant::now() + Duration::from_millis(10);
        assert_eq!(controller.wait_until(deadline).await, Wake::Timeout);
        Ok(())
    })
}
```

A line is *ready* if it's pending, unmasked, and hasn't been delivered since it was last raised.

| Call | What it does |
|-|-|
| `Controller::new(n)` | Makes lines 0 to n - 1, with none pending or masked. Clones share them. |
| `raise(line)` | Makes a line pending. |
| `mask(line)`, `unmask(line)`, `set_mask(word)` | Change the mask. Bit n set means that line n is masked. |
| `wait().await` | Sleeps until a line is ready, and returns the lowest that is. |
| `wait_until(deadline).await` | The same, or `Wake::Timeout` once the deadline passes, in real time. |
| `acknowledge(line)` | Clears the line's pending bit. |
| `pending_word()`, `mask_word()` | Read the two words. |

**Acknowledge a line before you service its device.** Acknowledging also clears a raise that came
after the wait returned, and then gives `Acknowledgment::Discarded`.

A wait runs on `block_on`, or on any other executor. Dropping a wait takes no line, so it's safe in
a `select!`.

## Building
You need Stet, cargo and cc, on Linux with glibc.

```sh
stet release --lib rust interrupts.stet -o dist/interrupts
stet release --lib rust waiting.stet -o dist/waiting
cargo run --manifest-path hosts/rust/Cargo.toml --example uart
```

Then add `interrupts = { path = "…/hosts/rust" }` to your dependencies. Use release builds as
above, since in any other the generated Rust allocates.

| Where | What |
|-|-|
| interrupts.stet | The controller |
| waiting.stet | The wait and its deadline |
| hosts/rust/src/ | The crate that you call, which adds a lock and wakes tasks |
| hosts/rust/examples/uart.rs | A serial driver and its simulated device |
| test/hosts.sh | Builds all that, and runs the Rust tests |

## What's proved
Of the controller:
- It delivers a line whenever one is ready, and always the lowest, so never a masked one.
- A raised line stays owed to a waiter until it's delivered or acknowledged, whatever happens to the
  mask. After that, only another raise makes it ready.
- Acknowledging clears that line's pending bit, leaves the other lines and the mask alone, and says
  when it discarded a raise.
- A call that names a line is refused exactly when the controller lacks it, and then changes nothing.
- Raising, masking and acknowledging never allocate or free.

Of the wait:
- It asks the controller for a line before each sleep, takes at most one, and returns the one it took.
- It only times out if it has a deadline and no time is left, and then it has taken no line.
- It never asks for a longer sleep than the time that was left when it last checked. After a sleep
  it takes no line until it has seen that it isn't canceled, and that it still has time.
- It doesn't spin on the lines or on the clock. Between two looks for a line it sleeps once, and
  asks to sleep for all the time that's left, or for at least a year.
- It fails only if it's canceled, or if its sleep gives a broken answer.

The Stet code of both can't panic, unless memory runs out.

## Where the proofs stop
- The controller and the wait are proved apart. The Rust crate that joins them isn't proved.
- The wait's proofs trust the Rust crate for the time that's left, and Stet's runtime for whether
  it's canceled. They stop at the sleep that it asks for. That a sleep ends on time, or once a line
  is ready, is only tested.
- The Rust crate panics if a wait fails. It only cancels a wait that has been dropped, and its sleep
  has no answer to get wrong, so that shouldn't happen. It also panics if the machine has no stack,
  memory or thread left for a call, and passes on a panic in a waker that the call woke.

## What's only tested
- A sleeping waiter is woken once by a raise or an unmask, even one in the middle of a poll, and
  isn't woken while no line is ready. Random steps with four waiters are compared with a plain
  model.
- With many waiters and threads, each raise reaches exactly one.
- A wait keeps to its `Instant`. On a clock that the tests move, a waiter that runs 1 ns before its
  deadline gets its line, one that runs at it times out, and a sleeper is woken about a millisecond
  after it. A stall in the middle of a poll doesn't move the deadline. A deadline that has passed
  makes a poll. Deadlines up to 32 years off are waited out on that clock, and up to 20 ms on the
  real one.
- A dropped wait takes no line.
- A waker may use the controller, drop its task, or wait for a thread that does. One that panics
  stops neither the controller nor the other waiters, and their deadlines still pass.
- The Rust side of raising, masking and acknowledging keeps off the heap too, even while waiters
  sleep in `block_on`. What another executor's waker does is up to it.

The number of lines is checked at run time, when a controller is made.
