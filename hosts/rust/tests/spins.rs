//! Drivers that spin: their waits and pauses end without sleeping, and with no line.

mod support;

use std::future::poll_fn;
use std::panic::catch_unwind;
use std::pin::pin;
use std::task::Poll::{Pending, Ready};
use std::task::Waker;
use std::thread;
use std::time::{Duration, Instant};

use interrupts::Reason::PolledWithoutSleeping;
use interrupts::{block_on, Controller, Wake};
use support::groups::{all, Style};
use support::{poll_once, poll_with, unfinished, Random, Task};

const ALLOWED: u64 = 1_000_000;

fn with_line_3_at_50() -> Controller {
    let controller = Controller::new(8).unwrap();
    controller.schedule(3, 50).unwrap();
    controller
}

/// Takes a line if one is ready, and never sleeps.
async fn look(controller: &Controller) -> Wake {
    controller.wait_until_simulated(controller.now()).await
}

async fn time_out(controller: &Controller, count: u64) {
    for _ in 0..count {
        assert_eq!(look(controller).await, Wake::Timeout);
    }
}

fn expect_a_run_to_stop(step: impl AsyncFn(&Controller)) {
    let controller = with_line_3_at_50();
    let mut count = 0;
    let driver = async {
        while count <= ALLOWED {
            step(&controller).await;
            count += 1;
        }
    };
    assert_eq!(controller.run(1000, driver), unfinished(0, PolledWithoutSleeping));
    assert_eq!(count, ALLOWED);
    assert_eq!((controller.run(1000, controller.wait()), controller.now()), (Ok(3), 50));
}

#[test]
fn a_run_stops_a_driver_that_keeps_looking_for_a_line() {
    expect_a_run_to_stop(async |controller| time_out(controller, 1).await);
}

#[test]
fn a_run_stops_a_driver_that_keeps_pausing_until_now() {
    expect_a_run_to_stop(async |controller| controller.pause_until(0).await);
}

#[test]
fn a_driver_may_spin_as_often_again_once_the_clock_has_moved() {
    let controller = with_line_3_at_50();
    let driver = async {
        time_out(&controller, ALLOWED).await;
        controller.pause_until(10).await;
        time_out(&controller, ALLOWED).await;
        controller.wait().await
    };
    assert_eq!((controller.run(1000, driver), controller.now()), (Ok(3), 50));
}

#[test]
fn nothing_stops_spins_outside_a_run() {
    let controller = with_line_3_at_50();
    assert_eq!(controller.run(1000, look(&controller)), Ok(Wake::Timeout));
    assert!(catch_unwind(|| controller.run(1000, async { panic!("a broken driver") })).is_err());
    assert_eq!(Task::new(time_out(&controller, ALLOWED + 1)).poll(), Ready(()));
}

const KINDS_OF_SPIN: usize = 5;

/// Ends without sleeping, and with no line.
async fn any_spin(controller: &Controller, kind: usize) {
    match kind {
        0 => time_out(controller, 1).await,
        1 => assert_eq!(controller.wait_until_simulated(0).await, Wake::Timeout),
        2 => assert_eq!(controller.wait_until(Instant::now()).await, Wake::Timeout),
        3 => controller.pause_until(controller.now()).await,
        _ => controller.pause_until(0).await,
    }
}

/// Does something that isn't a spin of the driver's, gives it no line and leaves the clock alone.
async fn anything_else(controller: &Controller, random: &mut Random) {
    match random.below(5) {
        0 => assert!(poll_once(pin!(controller.wait())).await.is_pending()),
        1 => _ = controller.move_toward(controller.now()).unwrap(),
        2 => {
            controller.raise(4).unwrap();
            controller.acknowledge(4).unwrap();
        }
        3 => thread::scope(|scope| {
            scope.spawn(|| {
                block_on(time_out(controller, 1));
                controller.raise(4).unwrap();
                assert_eq!(block_on(controller.wait()), 4);
            });
        }),
        _ => {
            let mut has_yielded = false;
            let yield_once = poll_fn(|context| {
                if std::mem::replace(&mut has_yielded, true) {
                    return Ready(());
                }
                context.waker().wake_by_ref();
                Pending
            });
            yield_once.await
        }
    }
}

const KINDS_OF_PROGRESS: usize = 7;

/// Moves the clock, or gets a line.
async fn any_progress(controller: &Controller, kind: usize) {
    if (2..=5).contains(&kind) {
        controller.raise(4).unwrap();
    }
    match kind {
        0 => controller.pause_until(controller.now() + 1).await,
        1 => _ = controller.move_toward(controller.now() + 1).unwrap(),
        2 => assert_eq!(controller.wait().await, 4),
        3 => assert_eq!(look(controller).await, Wake::Line(4)),
        4 => assert_eq!(controller.wait_until(Instant::now()).await, Wake::Line(4)),
        5 => assert_eq!(block_on(controller.wait()), 4),
        _ => {
            let mut wait = pin!(controller.wait());
            assert!(poll_once(wait.as_mut()).await.is_pending());
            controller.raise(4).unwrap();
            assert_eq!(wait.await, 4);
        }
    }
}

/// Makes just as many spins as are allowed. The last few are of any kind, among other things.
async fn use_up_the_spins(controller: &Controller, random: &mut Random) {
    // This one sleeps, so it's no spin, although the clock stands still.
    let mut wait = pin!(controller.wait_until(Instant::now() + Duration::from_millis(20)));
    let has_slept = poll_once(wait.as_mut()).await.is_pending();
    time_out(controller, ALLOWED - 101).await;
    if has_slept {
        thread::sleep(Duration::from_millis(20));
        assert_eq!(wait.await, Wake::Timeout);
        time_out(controller, 1).await;
    }
    for _ in 0..100 {
        any_spin(controller, random.below(KINDS_OF_SPIN)).await;
        anything_else(controller, random).await;
    }
}

#[test]
fn any_driver_gets_just_a_million_spins_after_the_clock_moves_or_it_gets_a_line() {
    for kind in 0..KINDS_OF_PROGRESS {
        let (controller, mut random) = (Controller::new(8).unwrap(), Random(1 << (20 + kind)));
        let mut has_had_them_all = false;
        let outcome = controller.run(1000, async {
            use_up_the_spins(&controller, &mut random).await;
            any_progress(&controller, kind).await;
            use_up_the_spins(&controller, &mut random).await;
            has_had_them_all = true;
            any_spin(&controller, kind % KINDS_OF_SPIN).await;
            panic!("a spin too many was answered, after progress of kind {kind}");
        });
        assert!(has_had_them_all, "it was stopped early, after progress of kind {kind}");
        assert_eq!(outcome, unfinished(controller.now(), PolledWithoutSleeping));
    }
}

/// The driver goes on to get a line and end, and the clock is at the limit too.
#[test]
fn nothing_that_follows_a_spin_too_many_changes_how_the_run_ends() {
    let controller = Controller::new(8).unwrap();
    let driver = async {
        time_out(&controller, ALLOWED).await;
        assert_eq!(poll_once(pin!(look(&controller))).await, Pending);
        any_progress(&controller, 2).await;
        assert_eq!(poll_once(pin!(look(&controller))).await, Pending);
    };
    assert_eq!(controller.run(0, driver), unfinished(0, PolledWithoutSleeping));
}

#[test]
fn a_spin_too_many_that_outlives_its_run_holds_the_clock_and_then_gets_its_line() {
    for (style, is_moved) in [(Style::Join, true), (Style::Flags, false), (Style::Queue, false)] {
        let controller = with_line_3_at_50();
        let task = async {
            time_out(&controller, ALLOWED).await;
            assert_eq!(controller.wait_until(Instant::now()).await, Wake::Line(4));
        };
        let mut driver = all(style, vec![Box::pin(task)]);
        assert_eq!(controller.run(1000, &mut driver), unfinished(0, PolledWithoutSleeping));
        // A move would wake it, even if the run's end hadn't.
        if is_moved {
            assert_eq!(controller.move_toward(100), Ok(0));
        }
        controller.raise(4).unwrap();
        assert_eq!(poll_with(driver.as_mut(), Waker::noop()), Ready(()));
    }
}

#[test]
fn a_run_does_not_count_spins_in_block_on_in_another_run_or_on_another_controller() {
    let (controller, other) = (with_line_3_at_50(), with_line_3_at_50());
    let driver = async {
        time_out(&controller, ALLOWED).await;
        block_on(time_out(&controller, 1));
        assert_eq!(controller.run(1000, time_out(&controller, 1)), Ok(()));
        time_out(&other, 1).await;
    };
    assert_eq!(controller.run(1000, driver), Ok(()));
}

#[test]
fn a_line_from_a_run_on_another_controller_starts_the_count_again() {
    let (controller, other) = (Controller::new(8).unwrap(), with_line_3_at_50());
    let driver = async {
        time_out(&controller, ALLOWED).await;
        assert_eq!(other.run(1000, other.wait()), Ok(3));
        time_out(&controller, ALLOWED).await;
    };
    assert_eq!((controller.run(1000, driver), controller.now()), (Ok(()), 0));
}
