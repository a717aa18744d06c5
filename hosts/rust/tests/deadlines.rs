//! Deadlines, on a clock that only moves when a test moves it, so that each test is exact.
//!
//! It stands in for C's `clock_gettime`, which both Rust and the generated crate call. Timed waits
//! on channels and locks don't work under it, so these tests have a program to themselves. The test
//! runner reads it too, and will report that they took years.

mod support;

use std::cell::Cell;
use std::ffi::c_int;
use std::future::{poll_fn, Future};
use std::panic::catch_unwind;
use std::pin::pin;
use std::sync::atomic::{AtomicBool, AtomicU64, Ordering::SeqCst};
use std::sync::{Arc, Mutex, MutexGuard, PoisonError};
use std::task::Poll::{Pending, Ready};
use std::time::{Duration, Instant};

use interrupts::{Controller, Wake};
use support::wakers::{broken_waker, waker_with, Use};
use support::{eventually, poll_with, Task};

const NANOSECOND: Duration = Duration::from_nanos(1);

/// A sleeping waiter has to be woken by this long after its deadline.
const TICK: Duration = Duration::from_micros(1002);

/// This starts a year after boot, since the test runner spins while it's behind the real clock.
static NOW_IN_NANOS: AtomicU64 = AtomicU64::new(1 << 55);

thread_local! {
    /// After this many more readings, the thread seems to be held up for a second.
    static STALL_AFTER: Cell<Option<u32>> = const { Cell::new(None) };

    /// A device that raises line 3 during that second.
    static DEVICE: Cell<Option<&'static Controller>> = const { Cell::new(None) };
}

#[no_mangle]
extern "C" fn clock_gettime(_clock: c_int, time: &mut [u64; 2]) -> c_int {
    if STALL_AFTER.get() == Some(0) {
        NOW_IN_NANOS.fetch_add(1_000_000_000, SeqCst);
        if let Some(controller) = DEVICE.take() {
            controller.raise(3).unwrap();
        }
    }
    STALL_AFTER.set(STALL_AFTER.get().and_then(|left| left.checked_sub(1)));
    let now = NOW_IN_NANOS.load(SeqCst);
    *time = [now / 1_000_000_000, now % 1_000_000_000];
    0
}

/// The right to move the clock, which one test has at a time.
struct Clock {
    _turn: MutexGuard<'static, ()>,
}

impl Clock {
    /// Starts this many nanoseconds into a millisecond, since rounding depends on that.
    fn starting_at(nanos: u64) -> Self {
        static TURN: Mutex<()> = Mutex::new(());
        let _turn = TURN.lock().unwrap_or_else(PoisonError::into_inner);
        NOW_IN_NANOS.store(NOW_IN_NANOS.load(SeqCst).next_multiple_of(1_000_000) + nanos, SeqCst);
        Self { _turn }
    }

    fn move_to(&self, time: Instant) {
        let step = time.checked_duration_since(Instant::now()).expect("time only moves on");
        NOW_IN_NANOS.fetch_add(step.as_nanos().try_into().unwrap(), SeqCst);
    }
}

/// The library's timer thread sleeps in real time, and looks at the clock at least every 200 ms.
fn is_woken_soon<T>(task: &Task<T>) -> bool {
    eventually(|| task.is_woken())
}

/// Tries each way that a wait's start and its length can fall within a microsecond.
fn for_each_rounding(test: impl Fn(&Clock, &Controller, Instant)) {
    for start in [0, 1, 500, 999, 999_000, 999_999] {
        for length in [1, 500, 999, 1000, 1001, 1999, 999_999, 1_000_000, 20_000_999] {
            println!("a wait of {length} ns that starts at {start} ns");
            let clock = Clock::starting_at(start);
            test(&clock, &Controller::new(8).unwrap(), Instant::now() + NANOSECOND * length);
        }
    }
}

#[test]
fn a_wait_whose_deadline_has_come_ends_without_sleeping() {
    let _clock = Clock::starting_at(0);
    let controller = Controller::new(8).unwrap();
    for ago in [Duration::ZERO, NANOSECOND, Duration::from_secs(1 << 50)] {
        let deadline = Instant::now() - ago;
        assert_eq!(Task::new(controller.wait_until(deadline)).poll(), Ready(Wake::Timeout));
        controller.raise(3).unwrap();
        assert_eq!(Task::new(controller.wait_until(deadline)).poll(), Ready(Wake::Line(3)));
    }
}

#[test]
fn a_waiter_that_runs_a_nanosecond_before_its_deadline_gets_its_line() {
    for_each_rounding(|clock, controller, deadline| {
        let mut task = Task::asleep(controller.wait_until(deadline));
        clock.move_to(deadline - NANOSECOND);
        controller.raise(3).unwrap();
        assert_eq!(task.poll(), Ready(Wake::Line(3)));
    });
}

#[test]
fn a_waiter_that_runs_at_its_deadline_times_out_and_leaves_the_line() {
    for_each_rounding(|clock, controller, deadline| {
        let mut task = Task::asleep(controller.wait_until(deadline));
        controller.raise(3).unwrap();
        clock.move_to(deadline);
        assert_eq!(task.poll(), Ready(Wake::Timeout));
        assert_eq!(Task::new(controller.wait()).poll(), Ready(3));
    });
}

#[test]
fn a_sleeper_is_woken_within_a_tick_of_its_deadline() {
    for_each_rounding(|clock, controller, deadline| {
        let mut task = Task::asleep(controller.wait_until(deadline));
        clock.move_to(deadline + TICK);
        assert!(is_woken_soon(&task));
        assert_eq!(task.poll(), Ready(Wake::Timeout));
    });
}

#[test]
fn a_deadline_from_a_second_to_decades_off_passes_on_time() {
    // The last is 32 years, which is more than one sleep can be. There's no room for much more: once
    // the clock reads 2^50 us, or 35 years since boot, Stet's runtime wakes tasks for no reason.
    for seconds in (0..=24).step_by(2).map(|power| 1 << power).chain([32 * 365 * 24 * 3600]) {
        println!("a wait of {seconds} s");
        let clock = Clock::starting_at(0);
        let controller = Controller::new(8).unwrap();
        let deadline = Instant::now() + Duration::from_secs(seconds);
        let mut task = Task::asleep(controller.wait_until(deadline));
        clock.move_to(deadline - TICK);
        assert_eq!(task.poll(), Pending);
        clock.move_to(deadline + TICK);
        assert!(is_woken_soon(&task));
        assert_eq!(task.poll(), Ready(Wake::Timeout));
    }
}

#[test]
fn a_wait_that_is_first_polled_late_keeps_its_deadline() {
    let clock = Clock::starting_at(0);
    let controller = Controller::new(8).unwrap();
    let deadline = Instant::now() + Duration::from_secs(1);
    let mut task = Task::new(controller.wait_until(deadline));
    clock.move_to(deadline);
    assert_eq!(task.poll(), Ready(Wake::Timeout));
}

/// A stall can make the runtime yield, which mustn't let the caller drop a wait that has a line.
#[test]
fn a_wait_that_stalls_and_is_then_dropped_loses_no_line() {
    let _clock = Clock::starting_at(0);
    for has_slept in [false, true] {
        for readings in 0..20 {
            let controller = Controller::new(8).unwrap();
            let wait = controller.wait_until(Instant::now() + Duration::from_secs(60));
            let mut task = if has_slept { Task::asleep(wait) } else { Task::new(wait) };
            controller.raise(3).unwrap();
            STALL_AFTER.set(Some(readings));
            let mut answer = task.poll_once();
            STALL_AFTER.set(None);
            if answer.is_pending() {
                assert!(task.is_woken());
                drop(task);
                answer = Task::new(controller.wait_until(Instant::now())).poll();
            }
            assert_eq!(answer, Ready(Wake::Line(3)), "with a stall after {readings} readings");
        }
    }
}

#[test]
fn a_wait_that_is_held_up_as_it_begins_keeps_its_deadline() {
    let clock = Clock::starting_at(0);
    let controller = Controller::new(8).unwrap();
    let deadline = Instant::now() + Duration::from_secs(5);
    STALL_AFTER.set(Some(1));
    let mut task = Task::asleep(controller.wait_until(deadline));
    clock.move_to(deadline + Duration::from_millis(500));
    controller.raise(3).unwrap();
    assert_eq!(task.poll(), Ready(Wake::Timeout));
}

/// Holds a wait up at each reading of the clock in turn, in its first poll or in a later one.
fn for_each_stall(test: impl Fn(&Clock, &Controller, Instant, Task<Wake>)) {
    for has_slept in [false, true] {
        for readings in 0.. {
            println!("a stall after {readings} readings, having slept: {has_slept}");
            let clock = Clock::starting_at(0);
            let controller = Controller::new(8).unwrap();
            let deadline = Instant::now() + Duration::from_secs(5);
            let mut task = Task::new(controller.wait_until(deadline));
            if has_slept {
                assert_eq!(task.poll(), Pending);
            }
            STALL_AFTER.set(Some(readings));
            assert_eq!(task.poll_once(), Pending);
            if STALL_AFTER.take().is_some() {
                assert!(readings > 0);
                break;
            }
            test(&clock, &controller, deadline, task);
        }
    }
}

#[test]
fn no_stall_makes_a_deadline_later() {
    for_each_stall(|clock, controller, deadline, mut task| {
        clock.move_to(deadline);
        controller.raise(3).unwrap();
        assert_eq!(task.poll(), Ready(Wake::Timeout));
    });
}

#[test]
fn no_stall_makes_a_deadline_earlier() {
    for_each_stall(|clock, controller, deadline, mut task| {
        clock.move_to(deadline - NANOSECOND);
        controller.raise(3).unwrap();
        assert_eq!(task.poll(), Ready(Wake::Line(3)));
    });
}

#[test]
fn a_line_raised_at_any_point_in_a_poll_is_not_slept_through() {
    let _clock = Clock::starting_at(0);
    for has_slept in [false, true] {
        for readings in 0.. {
            let controller = Box::leak(Box::new(Controller::new(8).unwrap()));
            let mut task = Task::new(controller.wait());
            if has_slept {
                assert_eq!(task.poll(), Pending);
            }
            DEVICE.set(Some(controller));
            STALL_AFTER.set(Some(readings));
            let answer = task.poll();
            STALL_AFTER.set(None);
            if DEVICE.take().is_some() {
                assert!(readings >= 2);
                break;
            }
            assert_eq!(answer, Ready(3), "with a raise after {readings} readings");
        }
    }
}

/// Two tasks compete for each line, so it shows if a stall lets the second go first.
#[test]
fn no_stall_changes_a_run() {
    let _clock = Clock::starting_at(0);
    for readings in 0.. {
        let controller = Controller::new(8).unwrap();
        controller.schedule_repeating(3, 0, 100).unwrap();
        let (mut seen, mut polls) = (Vec::new(), 0);
        let first = async {
            for _ in 0..3 {
                seen.push((controller.wait().await, controller.now()));
            }
        };
        let second = async { (controller.wait_until_simulated(1000).await, controller.now()) };
        let outcome = {
            let (mut first, mut second, mut is_first_done) = (pin!(first), pin!(second), false);
            let both = poll_fn(|context| {
                polls += 1;
                is_first_done = is_first_done || first.as_mut().poll(context).is_ready();
                second.as_mut().poll(context)
            });
            STALL_AFTER.set(Some(readings));
            controller.run(1000, both)
        };
        assert_eq!(
            (outcome, seen, polls),
            (Ok((Wake::Line(3), 300)), vec![(3, 0), (3, 100), (3, 200)], 4),
            "with a stall after {readings} readings"
        );
        if STALL_AFTER.take().is_some() {
            assert!(readings > 0);
            break;
        }
    }
}

#[test]
fn a_waker_that_panics_at_its_deadline_does_not_stop_another_controllers_deadline() {
    let clock = Clock::starting_at(0);
    let (one, other) = (Controller::new(8).unwrap(), Controller::new(8).unwrap());
    let (first, second) = (Instant::now() + TICK, Instant::now() + TICK * 3);
    let waker = broken_waker();
    let mut broken = pin!(one.wait_until(first));
    assert_eq!(poll_with(broken.as_mut(), &waker), Pending);
    let mut task = Task::asleep(other.wait_until(second));
    clock.move_to(second + TICK);
    assert!(is_woken_soon(&task));
    assert_eq!(task.poll(), Ready(Wake::Timeout));
}

#[test]
fn a_waker_that_breaks_during_a_sleep_stops_no_wait_whatever_wakes_it() {
    let changes: [(&str, fn(&Controller)); 4] = [
        ("only the deadline", |_| ()),
        ("a raise", |controller| controller.raise(4).unwrap()),
        ("an unmask", |controller| controller.unmask(3).unwrap()),
        ("a new mask", |controller| controller.set_mask(0)),
    ];
    for broken_use in [Use::Clone, Use::Wake, Use::Drop] {
        for (cause, change) in changes {
            println!("a waker that panics at {broken_use:?}, woken by {cause}");
            let clock = Clock::starting_at(0);
            let (controller, other) = (Controller::new(8).unwrap(), Controller::new(8).unwrap());
            let (first, second) = (Instant::now() + TICK, Instant::now() + TICK * 3);
            controller.mask(3).unwrap();
            controller.raise(3).unwrap();

            let is_broken = Arc::new(AtomicBool::new(false));
            let waker = waker_with({
                let is_broken = is_broken.clone();
                move |how| assert!(how != broken_use || !is_broken.load(SeqCst), "it's broken")
            });
            let mut broken = Box::pin(controller.wait_until(first));
            assert_eq!(poll_with(broken.as_mut(), &waker), Pending);
            let others = [&controller, &other].map(|each| Task::asleep(each.wait_until(second)));

            is_broken.store(true, SeqCst);
            _ = catch_unwind(|| change(&controller));
            clock.move_to(second + TICK);
            assert!(others.iter().all(is_woken_soon));
            is_broken.store(false, SeqCst);
            for mut task in others.into_iter().chain([Task::new(broken)]) {
                assert_eq!(task.poll(), Ready(Wake::Timeout));
            }
        }
    }
}
