# Waiting On Masked Lines

This is a simulated interrupt controller with up to 64 lines, for testing Rust drivers before their
hardware exists. Your test's devices raise lines from any thread, and your driver sleeps until an
unmasked one fires. A test can run in real time, or on a simulated clock where its timing is exact.

Its core is written and proved in Stet, and you call it through a Rust crate.

## Building
You need Stet, cargo and cc, on Linux with glibc. From this folder, generate the two crates that the
Rust one depends on, and then run the example, which is a serial driver and its simulated device.

```sh
stet release --lib rust interrupts.stet -o dist/interrupts
stet release --lib rust waiting.stet -o dist/waiting
cargo run --manifest-path hosts/rust/Cargo.toml --example uart
```

The example prints `received: hello, board`. Use `stet release` as above, since in any other build
the generated Rust allocates.

To use the library, add `interrupts = { path = "…/hosts/rust" }` to your dependencies. Each Rust
example below is a whole program, and is run as a test.

## Waiting for an interrupt
A driver awaits a line and acknowledges it. Here it gets line 5 at once, sleeps until another thread
unmasks line 2, and then times out.

```rust
use interrupts::{block_on, Controller, Wake};
use std::time::{Duration, Instant};

fn main() -> Result<(), Box<dyn std::error::Error>> {
    let controller = Controller::new(8)?;
    controller.mask(2)?;
    controller.raise(2)?;
    controller.raise(5)?;

    block_on(async {
        assert_eq!(controller.wait().await, 5); // Line 2 is masked.
        controller.acknowledge(5)?;

        let device = controller.clone();
        std::thread::spawn(move || device.unmask(2));
        assert_eq!(controller.wait().await, 2);
        controller.acknowledge(2)?;

        let deadline = Instant::now() + Duration::from_millis(10);
        assert_eq!(controller.wait_until(deadline).await, Wake::Timeout);
        Ok(())
    })
}
```

A line is *ready* if it's pending, unmasked, and hasn't been delivered since it was last raised.

| Call | What it does |
|-|-|
| `Controller::new(n)` | Makes lines 0 to n - 1, with none pending or masked. Clones share them. |
| `raise(line)` | Makes a line pending. |
| `mask(line)`, `unmask(line)`, `set_mask(word)` | Change the mask. Bit n set means that line n is masked. |
| `wait().await` | Sleeps until a line is ready, and returns the lowest that is. |
| `wait_until(deadline).await` | The same, or `Wake::Timeout` once the deadline passes, in real time. |
| `acknowledge(line)` | Clears the line's pending bit, which may start a [follow-up](#devices-that-answer-an-acknowledgment). |
| `pending_word()`, `mask_word()` | Read the two words. |

**Acknowledge a line before you service its device.** Acknowledging also clears a raise that came
after the wait returned, and then gives `Acknowledgment::Discarded`.

A wait runs on `block_on`, or on any other executor. Dropping a wait takes no line, so it's safe in
a `select!`.

## Testing on simulated time
Each controller has a simulated clock, which counts nanoseconds from 0 to 2^64 - 1 and only changes
when it's moved. A test of timing on it is exact, and doesn't wait for real time.

```rust
use interrupts::{Controller, Wake};

const MICROSECOND: u64 = 1000;
const MILLISECOND: u64 = 1000 * MICROSECOND;
const SECOND: u64 = 1000 * MILLISECOND;

/// The driver, which gives its device 1 ms to answer.
async fn await_answer(controller: &Controller) -> Wake {
    controller.wait_until_simulated(controller.now() + MILLISECOND).await
}

fn main() -> Result<(), Box<dyn std::error::Error>> {
    let quick = Controller::new(8)?;
    quick.schedule(3, 200 * MICROSECOND)?;
    assert_eq!(quick.run(SECOND, await_answer(&quick))?, Wake::Line(3));
    assert_eq!(quick.now(), 200 * MICROSECOND);

    let slow = Controller::new(8)?;
    slow.schedule(3, 2 * MILLISECOND)?;
    assert_eq!(slow.run(SECOND, await_answer(&slow))?, Wake::Timeout);
    assert_eq!(slow.now(), MILLISECOND);
    Ok(())
}
```

| Call | What it does |
|-|-|
| `now()` | Reads the clock. |
| `schedule(line, time)` | Raises a line when the clock reaches that time, or at once if it's there now. |
| `schedule_repeating(line, time, period)` | The same, and again after each period. |
| `cancel(line)` | Removes all of the line's future raises, including a follow-up. |
| `wait_until_simulated(deadline).await` | Waits for a line, or gives `Wake::Timeout` once the clock reaches the deadline. |
| `pause_until(time).await` | Sleeps until that time, to stand for time spent servicing. It ignores the lines. |
| `move_toward(time)` | Moves the clock from any thread, and returns the time reached. |
| `run(limit, driver)` | Runs a future on this thread, and moves the clock toward the limit whenever it's asleep. |

The clock stops at the first moment when a wait or pause that's under way could end, and wakes its
task. It goes no further while that holds, however late the task runs. So drop a wait that you've
polled and no longer want.

A run gives the driver's result, or else drops the driver and gives
`RunError::Unfinished { now, reason }`. That has the clock's reading, and the first of the reasons
below that applies. Its message gives both too. A *spin* is a wait or pause that ends without
sleeping and with no line, as one does if its time has already come.

| `Reason` | What happened |
|-|-|
| `PolledWithoutSleeping` | While the clock stood still and the driver got no line, it spun 1,000,000 times. The next wait or pause that would have spun gave no answer. |
| `LimitReached` | The driver is asleep, and the clock is at or past the limit. |
| `ClockHeld` | The driver is asleep, and a wait or pause that could end holds the clock. Look for one that was polled and then kept, in the driver or outside it. |

A run may wait for another thread to finish waking a task. It never waits for a call that's yet to
be made, or for a real deadline.

### What to watch for
- **A run can't stop a driver that stays busy in any other way.** The test hangs if its driver loops
  without waiting, yields for ever, or keeps raising a line and taking it. It also hangs if the
  driver keeps spinning inside `block_on`, or on another controller.
- **Several drivers belong in one run.** Join them into one future. With a run for each, one
  driver's wait holds the clock against the other's run, which ends unfinished.
- **A run outruns real deadlines.** It moves the clock at once, so `wait_until` with 10 ms to go
  gets a line that's scheduled for 500 ms, and a test of a slow device passes. In a run, use
  `wait_until_simulated`.
- **A busy line keeps a loop from its deadline.** A line that's ready when a wait begins beats a
  deadline that has passed, on either clock. So a loop that waits until one fixed time never times
  out while a line is always ready. Have it read the clock too.

## Devices that answer an acknowledgment
Many devices go at their driver's pace. Give a line a *follow-up delay*, in nanoseconds on the
simulated clock, and it's raised again that long after it's acknowledged.

```rust
use interrupts::Controller;

fn main() -> Result<(), Box<dyn std::error::Error>> {
    // A transmitter that's ready now, and again 87 µs after each time that it's dealt with.
    let controller = Controller::new(8)?;
    controller.set_follow_up_delay(3, 87_000)?;
    controller.raise(3)?;

    let driver = async {
        for time in [0, 97_000, 194_000] {
            assert_eq!((controller.wait().await, controller.now()), (3, time));
            controller.pause_until(time + 10_000).await;
            controller.acknowledge(3).unwrap();
        }
    };
    Ok(controller.run(1_000_000_000, driver)?)
}
```

| Call | What it does |
|-|-|
| `set_follow_up_delay(line, delay)` | Sets or changes a line's delay. It refuses an unknown line, and then a delay of 0. |
| `remove_follow_up_delay(line)` | Leaves the line with no delay, as it was at first. |

Either can be called at any time, from any thread, and neither raises anything.

- An acknowledgment starts a follow-up if the line was pending, even if it's masked or its raise is
  discarded.
- A device does one job at a time. While a line's follow-up is still to come, acknowledging the line
  starts no other, and doesn't move it. The line's other scheduled raises go on beside it.
- Once started, a follow-up is a scheduled raise like any other. Changing or removing the delay
  leaves it as it is. `cancel` removes it, and keeps the delay.
- One that would fall past the clock's end isn't started.

## What's proved
`stet prove --thorough` proves what follows, which is all about the Stet code.

Of the controller:
- When a wait looks for a line, it gets the lowest that's ready, if any is. So it never gets a
  masked one.
- A raised line stays owed to a waiter until it's delivered or acknowledged, whatever happens to the
  mask. After that, only another raise makes it ready.
- Acknowledging clears that line's pending bit, leaves the other lines and the mask alone, and says
  when it discarded a raise.
- It refuses just these: an unknown line, a period or a delay of 0, and scheduling or moving to a
  time that has passed. A refused call changes nothing.
- Raising, masking and acknowledging never allocate or free.

Of the simulated clock:
- It starts at 0, only a move changes it, and it never goes back.
- Scheduling adds just the raise and the repeats that were asked for, and one that's due now happens
  at once. Canceling removes just that line's future raises. Acknowledging adds at most its
  follow-up. Nothing else adds or removes any.
- A move raises exactly the lines that have a raise due by the time that it reaches.
- A move passes no moment when a wait or pause that's under way could end, and only stops short of
  its target at such a moment.
- A wait never times out before its simulated deadline. Once that has come, it times out and takes
  no line, unless it's just beginning and a line is ready.
- If an unmasked line is due before a sleeping wait's deadline, moves alone never time it out. It
  can still time out if that line is masked, canceled, acknowledged or taken by another wait.

Of follow-ups:
- A line has no delay at first. Only setting or removing its delay changes that, and doing so
  changes nothing else.
- An acknowledgment starts a follow-up exactly when the line was pending, has a delay and has no
  follow-up still to come, and the time fits on the clock. It's due that delay later.
- A follow-up is a scheduled raise, so all that's proved of moves and waits holds for it. Nothing
  moves it, and only canceling its line removes it before its time.
- If a line has nothing else scheduled, its follow-up makes it pending just when the delay has
  passed, and leaves no raise to come. That holds through any series of moves, changes to the mask
  or the delay, and raises that are acknowledged before it's due.

Of the wait with a real deadline, or none:
- It looks for a line before each sleep, takes at most one, and returns the one that it took.
- It only times out if it has a deadline and no time is left, and then it has taken no line.
- It never asks for a longer sleep than the time that was left when it last checked. After a sleep
  it takes no line until it has seen that it isn't canceled, and that it still has time.
- Between two looks for a line it asks to sleep once, for all the time that's left, or for at least
  a year.
- It fails only if it's canceled, or if its sleep gives a broken answer.

The Stet code of all these can't panic, unless memory runs out. The number of lines is checked at
run time, when a controller is made.

### Where the proofs stop
- The controller and the wait are proved apart. The Rust crate that joins them isn't proved, so
  waking a task when its line or its time comes is only tested.
- The clock's proofs trust the Rust crate to say which waits and pauses are under way, and whether a
  wait has slept. Pauses and runs are all in Rust. That includes refusing a run's limit, counting
  its driver's spins, and deciding when and why it gives up.
- The real wait's proofs trust the Rust crate for the time that's left, and Stet's runtime for
  whether it's canceled. They stop at the sleep that it asks for. That the sleep lasts until a line
  is ready or its time is up, so that the wait neither stays busy nor ends late, is only tested.
- The Rust crate panics if a wait fails. It only cancels a wait that has been dropped, and its sleep
  has no answer to get wrong, so that shouldn't happen. It also panics if the machine has no stack,
  memory or thread left for a call, and passes on a panic in a waker that the call woke.

## What's only tested
Everything that the Rust crate adds is only tested. `stet test --thorough --scripts` runs those
tests along with the Stet ones, and `sh slow/races.sh` gives the races many more tries.

- **Waking.** A raise, an unmask or a move wakes just the waits and pauses that could then end, and
  wakes each once, even in the middle of a poll. Each holds the clock until it ends or is dropped,
  and a dropped wait takes no line. Random steps with four waiters, including follow-ups and runs,
  are compared with a model that counts each nanosecond.
- **Real deadlines.** A wait that runs 1 ns before its `Instant` gets its line, one that runs at it
  times out, and a sleeper is woken about a millisecond after it. A stalled thread doesn't move the
  deadline. The tests wait up to 32 years on a clock that they move, and briefly on the real one.
- **Runs.** A run ends when and why this page says, and gives the same lines at the same times even
  if its thread is held up. It allows just 1,000,000 spins of any kind, and counts again when the
  clock moves or the driver gets a line. Nothing stops them outside a run.
- **Threads.** Each raise reaches exactly one of many waiters, threads that move the clock cause no
  timeout, and threads that acknowledge a line at once start just one follow-up. Whatever they call,
  a run doesn't give up on a driver that polls its waits and pauses when they're woken, and it ends
  even if some call is always under way. That's tried on random drivers of up to eight tasks, with
  wakers like those of `FuturesUnordered`, but not on the futures crate itself.
- **Other executors' wakers.** A waker may use the controller, drop its task, or wait for a thread
  that does, though not for another thread's run to give up. One that panics stops neither the
  controller nor the other waiters, and their deadlines still pass.
- **Costs.** The Rust side of raising, masking and acknowledging keeps off the heap, apart from what
  another executor's waker does. A thread that's blocked on a wait, a pause or a run uses under
  50 ms of processor time in 500 ms. Empty time and repeats that wake nobody cost next to nothing.
  The tests go up to a year of repeats 1 ns apart, 500,000 scheduled raises, 500,000 follow-ups and
  100,000 sleepers.

## What's where
| Where | What |
|-|-|
| interrupts.stet | The controller, its simulated clock and its follow-ups |
| schedule.stet | One line's scheduled raises, apart from its follow-up |
| sequences.stet | Claims about sequences of calls |
| waiting.stet | The wait with a real deadline, or none |
| hosts/rust/src/ | The crate that you call. The head of lib.rs says what each module does |
| hosts/rust/tests/ | Its tests, by subject, with their shared helpers in support/ |
| hosts/rust/examples/uart.rs | A serial driver and its simulated device |
| test/hosts.sh | Builds all that, and runs the Rust tests |
| slow/races.sh | Gives the races between a run and other threads many more tries |
| NOTES.md | The rules that must always hold, the finer ones that this page leaves out, and the limits |
