//! A thread that's blocked on a wait has to sleep. One that spun would give the same answers, so
//! these tests look at how much processor time it uses.

mod support;

use std::ffi::c_int;
use std::future::Future;
use std::pin::pin;
use std::thread;
use std::time::{Duration, Instant};

use interrupts::{block_on, Controller, Wake};
use support::wakers::slow_waker;
use support::{poll_with, HOUR};

const BLOCKED_FOR: Duration = Duration::from_millis(500);

/// A spin only stays under this if it gets less than a tenth of a core.
const ALLOWANCE: Duration = Duration::from_millis(50);

fn processor_time_of_this_thread() -> Duration {
    const CLOCK_THREAD_CPUTIME_ID: c_int = 3;
    extern "C" {
        fn clock_gettime(clock: c_int, time: &mut [u64; 2]) -> c_int;
    }
    let mut time = [0; 2];
    // SAFETY: On 64-bit Linux, a timespec is two 64-bit numbers.
    assert_eq!(unsafe { clock_gettime(CLOCK_THREAD_CPUTIME_ID, &mut time) }, 0);
    Duration::from_secs(time[0]) + Duration::from_nanos(time[1])
}

/// Blocks on a future while another thread acts, and expects that to take little processor time.
fn sleep_on<T>(future: impl Future<Output = T>, meanwhile: impl FnOnce() + Send) -> T {
    thread::scope(|scope| {
        scope.spawn(meanwhile);
        let before = processor_time_of_this_thread();
        let result = block_on(future);
        let used = processor_time_of_this_thread() - before;
        assert!(used < ALLOWANCE, "a blocked thread used {used:?} of processor time");
        result
    })
}

/// A wakeup for one wait mustn't keep the thread awake through the next.
#[test]
fn a_thread_sleeps_until_each_of_its_lines() {
    let controller = Controller::new(8).unwrap();
    let driver = async { [controller.wait().await, controller.wait().await] };
    let device = || {
        for line in [3, 4] {
            thread::sleep(BLOCKED_FOR);
            controller.raise(line).unwrap();
        }
    };
    assert_eq!(sleep_on(driver, device), [3, 4]);
}

#[test]
fn a_thread_sleeps_until_its_real_deadline() {
    let controller = Controller::new(8).unwrap();
    let wait = controller.wait_until(Instant::now() + BLOCKED_FOR);
    assert_eq!(sleep_on(wait, || ()), Wake::Timeout);
}

#[test]
fn a_thread_sleeps_until_its_time_on_the_simulated_clock() {
    let controller = Controller::new(8).unwrap();
    let driver = async {
        let wake = controller.wait_until_simulated(1).await;
        // A ready line mustn't keep a pause awake.
        controller.raise(3).unwrap();
        controller.pause_until(2).await;
        wake
    };
    let mover = || {
        while controller.now() < 2 {
            thread::sleep(BLOCKED_FOR);
            controller.move_toward(controller.now() + 1).unwrap();
        }
    };
    assert_eq!(sleep_on(driver, mover), Wake::Timeout);
}

#[test]
fn moving_the_clock_neither_wakes_a_thread_nor_passes_its_real_deadline() {
    let controller = Controller::new(8).unwrap();
    let deadline = Instant::now() + BLOCKED_FOR;
    let wait = async { (controller.wait_until(deadline).await, Instant::now()) };
    let (wake, ended) = sleep_on(wait, || {
        thread::sleep(BLOCKED_FOR / 10);
        assert_eq!(controller.move_toward(HOUR), Ok(HOUR));
    });
    assert_eq!(wake, Wake::Timeout);
    assert!(ended >= deadline);
}

#[test]
fn a_run_sleeps_while_another_thread_is_held_up_in_a_waker() {
    let controller = Controller::new(8).unwrap();
    let (waker, entered) = slow_waker(BLOCKED_FOR, || ());
    let mut wait = pin!(controller.wait());
    assert!(poll_with(wait.as_mut(), &waker).is_pending());
    let run = async {
        entered.recv().unwrap();
        controller.run(HOUR, controller.pause_until(100))
    };
    assert!(sleep_on(run, || controller.raise(3).unwrap()).is_err());
}
