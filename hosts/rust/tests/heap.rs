//! The proofs stop at the Stet code, so this counts heap calls on the whole path from Rust.
//!
//! It stands in for C's allocator, which both Rust and the generated crates call. They only
//! support glibc.

mod support;

use std::cell::Cell;
use std::ffi::c_void;
use std::hint::black_box;
use std::sync::atomic::{AtomicBool, Ordering::SeqCst};
use std::task::Poll::{Pending, Ready};
use std::thread;
use std::time::{Duration, Instant};

use interrupts::{block_on, Acknowledgment, Controller, Wake};
use support::wakers::{on_wake, DoomedWait};
use support::{eventually, poll_with, Task};

thread_local! {
    static HEAP_CALLS: Cell<usize> = const { Cell::new(0) };
}

macro_rules! count_calls {
    ($name:ident, $real:ident, ($($argument:ident: $type:ty),*) -> $result:ty) => {
        #[no_mangle]
        unsafe extern "C" fn $name($($argument: $type),*) -> $result {
            extern "C" {
                fn $real($($argument: $type),*) -> $result;
            }
            HEAP_CALLS.set(HEAP_CALLS.get() + 1);
            $real($($argument),*)
        }
    };
}

count_calls!(malloc, __libc_malloc, (size: usize) -> *mut c_void);
count_calls!(calloc, __libc_calloc, (count: usize, size: usize) -> *mut c_void);
count_calls!(realloc, __libc_realloc, (block: *mut c_void, size: usize) -> *mut c_void);
count_calls!(free, __libc_free, (block: *mut c_void) -> ());

/// Counts on a new thread, since a thread's first call is the likeliest to allocate.
fn heap_calls(work: impl FnOnce() + Send) -> usize {
    thread::scope(|scope| {
        let counted = scope.spawn(|| {
            let before = HEAP_CALLS.get();
            work();
            HEAP_CALLS.get() - before
        });
        counted.join().unwrap()
    })
}

#[test]
fn the_count_sees_the_heap() {
    assert_eq!(heap_calls(|| drop(black_box(Box::new(1)))), 2);
}

#[test]
fn raising_masking_and_acknowledging_keep_off_the_heap() {
    for waiter_count in [0, 1, 100] {
        let controller = Controller::new(64).unwrap();
        let tasks: Vec<_> = (0..waiter_count).map(|_| Task::asleep(controller.wait())).collect();
        let calls = heap_calls(|| {
            // This includes the lines that are refused.
            for line in 0..=u8::MAX {
                assert_eq!(controller.raise(line).is_ok(), line < 64);
                assert_eq!(controller.mask(line).is_ok(), line < 64);
                assert_eq!(controller.unmask(line).is_ok(), line < 64);
                controller.set_mask(line.into());
                assert_eq!(controller.acknowledge(line).is_ok(), line < 64);
            }
        });
        assert_eq!(calls, 0, "with {waiter_count} waiters");
        assert!(tasks.iter().all(Task::is_woken));
    }
}

#[test]
fn scheduled_raises_and_simulated_waits_bring_no_heap_calls_into_those() {
    let controller = Controller::new(8).unwrap();
    for time in 1..100 {
        controller.schedule(3, time).unwrap();
        controller.schedule_repeating(3, time, time).unwrap();
    }
    controller.mask(3).unwrap();
    let wait = Task::asleep(controller.wait_until_simulated(1000));
    let pause = Task::asleep(controller.pause_until(1000));
    controller.move_toward(500).unwrap();
    let calls = heap_calls(|| {
        controller.acknowledge(3).unwrap();
        controller.raise(3).unwrap();
        controller.unmask(3).unwrap();
        controller.set_mask(u64::MAX);
    });
    assert_eq!((calls, wait.wakes(), pause.wakes()), (0, 1, 0));
}

#[test]
fn acknowledging_keeps_off_the_heap_whatever_it_finds() {
    let controller = Controller::new(8).unwrap();
    controller.raise(3).unwrap();
    assert_eq!(Task::new(controller.wait()).poll(), Ready(3));
    controller.raise(4).unwrap();
    let calls = heap_calls(|| {
        assert_eq!(controller.acknowledge(3), Ok(Acknowledgment::Cleared));
        assert_eq!(controller.acknowledge(4), Ok(Acknowledgment::Discarded));
        assert_eq!(controller.acknowledge(5), Ok(Acknowledgment::NotPending));
    });
    assert_eq!(calls, 0);
}

#[test]
fn starting_a_follow_up_keeps_off_the_heap() {
    let controller = Controller::new(64).unwrap();
    (0..64).for_each(|line| controller.set_follow_up_delay(line, 100).unwrap());

    // Those at 50 find a follow-up still to come, and the last would fall past the clock's end.
    for (time, pending) in [(0, 0), (50, 0), (100, u64::MAX), (u64::MAX, u64::MAX)] {
        assert_eq!(controller.move_toward(time), Ok(time));
        assert_eq!(controller.pending_word(), pending);
        let calls = heap_calls(|| {
            for line in 0..64 {
                controller.raise(line).unwrap();
                controller.acknowledge(line).unwrap();
            }
        });
        assert_eq!(calls, 0, "at {time} ns");
    }
}

#[test]
fn waking_a_driver_in_block_on_keeps_off_the_heap() {
    const ROUNDS: usize = 100;
    let controller = Controller::new(8).unwrap();
    thread::scope(|scope| {
        scope.spawn(|| {
            for _ in 0..ROUNDS {
                let deadline = Instant::now() + Duration::from_secs(30);
                assert_eq!(block_on(controller.wait_until(deadline)), Wake::Line(3));
                controller.acknowledge(3).unwrap();
            }
        });
        for _ in 0..ROUNDS {
            // This gives the driver time to go to sleep, which it does in most rounds.
            thread::sleep(Duration::from_millis(1));
            assert_eq!(heap_calls(|| controller.raise(3).unwrap()), 0);
            assert!(eventually(|| controller.pending_word() == 0));
        }
    });
}

/// The device is then the last to use the wait's waker.
#[test]
fn raising_keeps_off_the_heap_if_the_wait_ends_as_it_is_woken() {
    let controller = Controller::new(8).unwrap();
    let wait = DoomedWait::new(&controller);
    let dropper = wait.dropper();
    wait.sleep_with(&on_wake(move || {
        // What the waker itself does isn't counted.
        let before = HEAP_CALLS.get();
        dropper.wake_by_ref();
        HEAP_CALLS.set(before);
    }));
    assert_eq!(heap_calls(|| controller.raise(3).unwrap()), 0);
    assert!(wait.is_dropped());
}

/// Now and then, the driver's thread has ended before the raise returns.
#[test]
fn waking_a_thread_that_then_ends_keeps_off_the_heap() {
    let controller = Controller::new(8).unwrap();
    for _ in 0..1000 {
        thread::scope(|scope| {
            scope.spawn(|| assert_eq!(block_on(controller.wait()), 3));
            thread::sleep(Duration::from_micros(500));
            assert_eq!(heap_calls(|| controller.raise(3).unwrap()), 0);
        });
    }
}

#[test]
fn raising_keeps_off_the_heap_while_a_run_waits_for_it_to_end() {
    static IS_WAKING: AtomicBool = AtomicBool::new(false);
    let controller = Controller::new(8).unwrap();
    let waker = on_wake(|| {
        IS_WAKING.store(true, SeqCst);
        thread::sleep(Duration::from_millis(200));
    });
    let mut wait = Box::pin(controller.wait());
    assert_eq!(poll_with(wait.as_mut(), &waker), Pending);
    thread::scope(|scope| {
        scope.spawn(|| assert_eq!(heap_calls(|| controller.raise(3).unwrap()), 0));
        assert!(eventually(|| IS_WAKING.load(SeqCst)));
        assert!(controller.run(1000, controller.pause_until(100)).is_err());
    });
}
