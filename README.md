# Waiting On Masked Lines

A simulated interrupt controller with up to 64 lines, for testing Rust drivers before their hardware
exists. Devices raise lines from any thread, and a driver sleeps until an unmasked one fires.

```rust
use interrupts::{block_on, Controller, Wake};
use std::time::{Duration, Instant};

fn main() -> Result<(), Box<dyn std::error::Error>> {
    let controller = Controller::new(8)?;
    controller.mask(2)?;
    controller.raise(2)?;
    controller.raise(5)?;

    block_on(async {
        assert_eq!(controller.wait().await, 5); // Line 2 is masked.
        controller.acknowledge(5)?;

        let device = controller.clone();
        std::thread::spawn(move || device.unmask(2));
        assert_eq!(controller.wait().await, 2);
        controller.acknowledge(2)?;

        let deadline = Instant::now() + Duration::from_millis(10);
        assert_eq!(controller.wait_until(deadline).await, Wake::Timeout);
        Ok(())
    })
}
```

A line is *ready* if it's pending, unmasked, and hasn't been delivered since it was last raised.

| Call | What it does |
|-|-|
| `Controller::new(n)` | Makes lines 0 to n - 1, with none pending or masked. Clones share them. |
| `raise(line)` | Makes a line pending. |
| `mask(line)`, `unmask(line)`, `set_mask(word)` | Change the mask. Bit n set means that line n is masked. |
| `wait().await` | Sleeps until a line is ready, and returns the lowest that is. |
| `wait_until(deadline).await` | The same, or `Wake::Timeout` once the deadline passes, in real time. |
| `acknowledge(line)` | Clears the line's pending bit. |
| `pending_word()`, `mask_word()` | Read the two words. |

**Acknowledge a line before you service its device.** Acknowledging also clears a raise that came
after the wait returned, and then gives `Acknowledgment::Discarded`.

A wait runs on `block_on`, or on any executor whose wakers schedule a task instead of polling it on
the spot. Dropping a wait takes no line, so it's safe in a `select!`.

## Building
You need Stet, cargo and cc, on Linux with glibc.

```sh
stet release --lib rust interrupts.stet -o dist/interrupts
stet release --lib rust waiting.stet -o dist/waiting
cargo run --manifest-path hosts/rust/Cargo.toml --example uart
```

Then add `interrupts = { path = "…/hosts/rust" }` to your dependencies. Use release builds as
above, since in any other the generated Rust allocates.

| Where | What |
|-|-|
| interrupts.stet | The controller |
| waiting.stet | The wait and its deadline |
| hosts/rust/src/ | The crate that you call, which adds a lock and wakes tasks |
| hosts/rust/examples/uart.rs | A serial driver and its simulated device |
| test/hosts.sh | Builds all that, and runs the Rust tests |

## What's proved
Of the controller:
- It delivers a line whenever one is ready, and always the lowest, so never a masked one.
- A raised line stays owed to a waiter until it's delivered or acknowledged, whatever happens to the
  mask. After that, only another raise makes it ready.
- Acknowledging clears that line's pending bit, leaves the other lines and the mask alone, and says
  when it discarded a raise.
- A call that names a line is refused exactly when the controller lacks it, and then changes nothing.
- Raising, masking and acknowledging never allocate or free.

Of the wait:
- It asks the controller for a line before it sleeps, takes at most one, and returns the one it took.
- It only times out if it was given a timeout and its clock has moved on that far, and then it has
  taken no line.

Neither can panic.

## What's only tested
The Rust crate that joins the two isn't proved, and nor is anything about when a sleep ends. So it's
only tested:
- that a sleeping waiter is woken by a raise or an unmask, and not by a masked line
- that with many waiters and threads, each raise reaches exactly one
- that a wait does time out at its `Instant`, and that a dropped wait takes no line
- that the Rust side of raising, masking and acknowledging keeps off the heap too, even while waiters
  sleep. What your executor's own waker does is up to it.

The number of lines is checked when a controller is made.
