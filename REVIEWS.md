# Reviews
The three bugs below have since been fixed. A run now also stops a driver that polls, and says when
a wait that was kept holds the clock.

## 2027-01-07, at 6e4bf35
One bug, found from a Rust caller on release builds.

### Bug: a run gives up on its driver when another thread raises a line
A timer ticks every microsecond, and a device thread raises line 5 now and then.

```rust
let controller = Controller::new(8)?;
controller.schedule_repeating(0, 1000, 1000)?;
// Meanwhile another thread loops: it sleeps for 100 µs, and calls controller.raise(5).
let outcome = controller.run(1_000_000_000, async {
    while controller.now() < 10_000_000 {
        if let Wake::Line(line) = controller.wait_until_simulated(controller.now() + 5000).await {
            controller.acknowledge(line).unwrap();
        }
    }
});
```

**The right answer** is `Ok(())`, wherever the raises fall. README.md lets devices raise lines from
any thread, and by NOTES.md's rule 1 a driver never sleeps through one. This driver needs nothing
from the other thread, its wait is the only one under way, and the limit is 100 times what it needs.

**What it did:** 161 of 1,000 runs on 4 cores dropped the driver partway, with an answer such as
`Err(Unfinished { now: 5253000 })`. Line 5 was then pending and unmasked. So a correct driver's test
fails at random, and the error blames the driver for being asleep.

- One raise is enough: 13 of 5,000 shorter runs failed with a single `raise(5)`.
- It also happens if the thread masks, raises and unmasks the line (98 of 1,000), if the driver uses
  `wait()` (3 of 108), and if follow-ups drive the timer (8 of 110, with `wait()`).
- None of 1,000 runs failed if the thread did nothing, scheduled a later raise, or set a delay.

### For the owner to decide
The first five are as NOTES.md says, but could hurt a user. Each was tried.
- **A run's limit doesn't stop a driver that polls.** With line 3 scheduled for 50, a driver that
  repeats `wait_until_simulated(now())` until it gets a line hangs `run(1000, …)`, with the clock
  at 0.
- **A wait that's kept across a pause ends the run.** With line 3 scheduled for 50, a driver polls a
  wait once, as `select!` on a pinned wait does, and then pauses until 100. The run is unfinished
  at 50.
- **A busy machine can cause a real timeout.** A wait with a 20 ms deadline, whose line was raised
  at once, gave `Timeout` when it next ran at 30 ms.
- **A thread that moves the clock outruns a driver that's between waits.** With a raise every
  100 ns, the clock reached 1 ms while the driver serviced one line. Raises that it passes count as
  one.
- **The 32,746th `wait()` under way at once panics.** The controller works again once they're
  dropped. With `RUST_BACKTRACE` on, the process hung while it printed the panic.
- **Giving a line each to a crowd of waits takes quadratic time,** which isn't noted. With one raise
  for each, 10,000 simulated waits took 0.13 s, and 100,000 took 41 s. No likely harness has that
  many, so it isn't counted as a bug.

### Tried, with nothing found
- 8 million random steps against a new model that counts each nanosecond, with 367,000 follow-ups,
  many ties, up to three waits and pauses, lines 0, 31, 32 and 63, and a clock that began at 0 or
  near 2^32, 2^63 or its end. Delays and periods went up to 2^64 - 1.
- A million waits that slept, a million that were dropped, a million controllers and 70,000 threads
  in turn. Memory stayed at 3 MB.
- 40,000 short real deadlines on 8 threads. None was early, or over 2.3 ms late.
- Calls and waits in a thread-local's destructor, during a panic, and on a 32 KB stack. On 16 KB,
  `Controller::new` is refused.
- The refusals' messages, and 1,000 repeating raises beside a follow-up on one line.

## 2027-01-07, second review, at e474d17
Two more ways for `run` to give up on a correct driver, found from a Rust caller on release builds,
on 4 cores. The bug above isn't fixed yet, and all three may have one cause. But neither of these
has another thread raise or unmask a line, so a fix should be tried on each.

### Bug: a run gives up on a driver with its own wakers when another thread moves the clock
`FuturesUnordered` and the like give each task a waker, and only poll a task that's been woken. This
is the smallest such wrapper.

```rust
struct Child(AtomicBool, Waker);

impl std::task::Wake for Child {
    fn wake(self: Arc<Self>) {
        self.0.store(true, SeqCst);
        self.1.wake_by_ref();
    }
}

async fn when_woken<T>(task: impl Future<Output = T>) -> T {
    let parent = poll_fn(|context| Poll::Ready(context.waker().clone())).await;
    let child = Arc::new(Child(AtomicBool::new(true), parent));
    let (mut task, waker) = (pin!(task), Waker::from(child.clone()));
    poll_fn(|_| match child.0.swap(false, SeqCst) {
        true => task.as_mut().poll(&mut Context::from_waker(&waker)),
        false => Poll::Pending,
    })
    .await
}

let controller = Controller::new(8)?;
// Meanwhile another thread loops: it sleeps for 100 µs, and calls
// controller.move_toward(controller.now() + 1000).
let outcome = controller.run(1_000_000_000, when_woken(async {
    for _ in 0..5000 {
        controller.pause_until(controller.now() + 1000).await;
    }
}));
```

**The right answer** is `Ok(())`. README.md lets any thread move the clock, and says that the clock
wakes the task whose pause could end. The driver's pause is the only one under way, and the limit is
over 100 times what it needs.

**What it did:** 10 of 1,000 runs dropped the driver, with an answer such as
`Err(Unfinished { now: 3835000 })`. Each time, the clock read just the time that the pause was for.

- With a wrapper that keeps a queue of woken tasks, 48 of 1,000 failed, and 363 if the other thread
  didn't sleep. Both wrappers were written for this review. The futures crate itself wasn't tried.
- It also happens if the driver waits for a repeating raise (7 of 1,000).
- None of 1,000 failed without the wrapper, without the moves, or on `block_on`.

### Bug: a run gives up on a driver of two tasks when another thread sets an unrelated delay
One task raises a line for the other. `join` polls both, every time that it's polled.

```rust
let controller = Controller::new(8)?;
// Meanwhile another thread calls controller.set_follow_up_delay(5, 100) in a loop.
let handler = async {
    for _ in 0..5000 {
        assert_eq!(controller.wait_until_simulated(controller.now() + 5000).await, Wake::Line(0));
        controller.acknowledge(0).unwrap();
    }
};
let device = async {
    for _ in 0..5000 {
        controller.pause_until(controller.now() + 1000).await;
        controller.raise(0).unwrap();
    }
};
let outcome = controller.run(1_000_000_000, join(handler, device));
```

**The right answer** is success. A delay can be set "at any time, from any thread", line 5 is never
raised, and by NOTES.md's rule 1 a driver never sleeps through a line.

**What it did:** 4 of 500 runs gave an answer such as `Err(Unfinished { now: 3363000 })`, with
line 0 pending and unmasked.

- It also happens if the thread masks line 5 (7 of 500), or moves the clock to where it is (2 of
  500). None of 500 failed if it only read the clock.
- It's rare if the thread sleeps for 100 µs between calls: 1 of 6,000 runs on a busy machine.

### For the owner to decide
These are as README.md or NOTES.md says, but could hurt a user. Each was tried.
- **Two runs can't share a controller,** as two simulated cores might. With a driver on each of two
  threads that only pauses 1,000 times, a run was unfinished in 987 of 1,000 tries.
- **A run outruns a real deadline, with no warning.** A driver that gives its device 10 ms by
  `wait_until` got `Line(3)` from a raise scheduled for 500 ms. So a test of a slow device passes.
- **A busy line keeps a loop from its deadline.** With a raise every 1,000 ns, a driver that waits
  until 10,000, acknowledges and pauses for 1,000 never timed out, and ran to the limit of 1 s.
- **One blocked waker delays every controller's real deadlines,** so one test can fail another.
  While a waker slept for 2 s, another controller's 20 ms wait took 2 s.

### Tried, with nothing found
- 170,000 runs of random drivers with up to five tasks, joins and selects, on 16 threads at once,
  each with its own controller. All three kinds of wait gave the same lines at the same times.
- 2.6 million raises to waits that moved between short-lived worker threads. Each came just once.
- Real deadlines after idle gaps of up to 2 s, after a fork, under a flood of signals, and with no
  file descriptors left. Also a 130 s deadline, 30,000 at once, and exiting in the middle of waits.
- Heap calls in raising, masking and acknowledging: as the main thread's first call, after large
  schedules and cancels, under contention, on a 16 KB stack and on a coroutine's. There were none.
- Memory over 20 million cancels, 4 million waits that ended long before their deadlines, and 10
  million polls of one wait. Also 5 million scheduled raises, 2 million ties, and 200,000
  controllers at once.
- README.md's build steps in a new clone, valgrind on the example, and callers built for debugging,
  statically, and with LTO and `panic = "abort"`.
