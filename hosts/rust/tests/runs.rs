//! Drivers that are run on simulated time, with no other threads. races.rs has those.

mod support;

use std::future::{pending, poll_fn};
use std::rc::Rc;
use std::task::Poll::{Pending, Ready};
use std::time::{Duration, Instant};

use interrupts::Reason::{ClockHeld, LimitReached, PolledWithoutSleeping};
use interrupts::{Acknowledgment, Controller, RunError, TimeHasPassed, Wake};
use support::{poll_once, unfinished, Task, HOUR, MICROSECOND, MILLISECOND, SECOND};

#[test]
fn a_line_beats_a_deadline_by_a_nanosecond_and_loses_a_tie() {
    for time in [200 * MICROSECOND, 999_999] {
        let controller = Controller::new(8).unwrap();
        controller.schedule(3, time).unwrap();
        let wake = controller.run(SECOND, controller.wait_until_simulated(MILLISECOND));
        assert_eq!((wake, controller.now()), (Ok(Wake::Line(3)), time));
    }

    let controller = Controller::new(8).unwrap();
    controller.schedule(3, MILLISECOND).unwrap();
    for expected in [Wake::Timeout, Wake::Line(3)] {
        let wake = controller.run(SECOND, controller.wait_until_simulated(MILLISECOND));
        assert_eq!((wake, controller.now()), (Ok(expected), MILLISECOND));
    }
}

/// Waits and acknowledges three times, and notes each line with its time.
async fn service_three(controller: &Controller, seen: &mut Vec<(u8, u64)>) {
    for _ in 0..3 {
        let line = controller.wait().await;
        seen.push((line, controller.now()));
        controller.acknowledge(line).unwrap();
    }
}

#[test]
fn raises_that_are_due_together_all_happen_before_a_wait_sees_them() {
    let controller = Controller::new(8).unwrap();
    for (line, time) in [(5, 100_000), (2, 100_000), (0, 100_001)] {
        controller.schedule(line, time).unwrap();
    }
    let mut seen = Vec::new();
    assert_eq!(controller.run(SECOND, service_three(&controller, &mut seen)), Ok(()));
    assert_eq!(seen, [(2, 100_000), (5, 100_000), (0, 100_001)]);
}

#[test]
fn a_slow_driver_discards_raises_unless_it_acknowledges_first() {
    for (acknowledges_first, micros, outcome) in [
        (false, [100, 400, 700], Acknowledgment::Discarded),
        (true, [100, 350, 600], Acknowledgment::Cleared),
    ] {
        let controller = Controller::new(8).unwrap();
        controller.schedule_repeating(1, 100 * MICROSECOND, 100 * MICROSECOND).unwrap();
        let driver = async {
            for micros in micros {
                assert_eq!((controller.wait().await, controller.now()), (1, micros * MICROSECOND));
                if acknowledges_first {
                    assert_eq!(controller.acknowledge(1), Ok(outcome));
                }
                controller.pause_until(controller.now() + 250 * MICROSECOND).await;
                if !acknowledges_first {
                    assert_eq!(controller.acknowledge(1), Ok(outcome));
                }
            }
        };
        assert_eq!(controller.run(SECOND, driver), Ok(()));
    }
}

#[test]
fn a_year_of_masked_repeats_takes_no_time() {
    const YEAR: u64 = 365 * 24 * HOUR;
    let controller = Controller::new(8).unwrap();
    controller.mask(2).unwrap();
    controller.schedule_repeating(2, 1, 1).unwrap();
    let started = Instant::now();
    let driver = async {
        assert_eq!(controller.wait_until_simulated(YEAR).await, Wake::Timeout);
        assert_eq!(controller.now(), YEAR);
        controller.unmask(2).unwrap();
        [controller.wait_until_simulated(YEAR).await, controller.wait_until_simulated(YEAR).await]
    };
    assert_eq!(controller.run(YEAR, driver), Ok([Wake::Line(2), Wake::Timeout]));
    assert!(started.elapsed() < Duration::from_secs(1));
}

#[test]
fn a_driver_that_outlasts_its_schedule_is_unfinished_at_the_limit() {
    let controller = Controller::new(8).unwrap();
    controller.schedule(6, MILLISECOND).unwrap();
    controller.schedule_repeating(6, 2 * MILLISECOND, 2 * MILLISECOND).unwrap();
    controller.schedule(7, 3 * MILLISECOND).unwrap();
    controller.move_toward(MILLISECOND).unwrap();
    controller.cancel(6).unwrap();

    let mut seen = Vec::new();
    let outcome = controller.run(SECOND, service_three(&controller, &mut seen));
    assert_eq!((outcome, controller.now()), (unfinished(SECOND, LimitReached), SECOND));
    assert_eq!(seen, [(6, MILLISECOND), (7, 3 * MILLISECOND)]);

    // Its wait has been dropped, so it doesn't hold the clock.
    controller.raise(0).unwrap();
    assert_eq!(controller.move_toward(HOUR), Ok(HOUR));
}

#[test]
fn a_limit_may_be_now_but_no_earlier() {
    let controller = Controller::new(8).unwrap();
    controller.move_toward(MILLISECOND).unwrap();
    let driver = || async { controller.raise(3).unwrap() };
    let passed = TimeHasPassed { time: 999_999, now: MILLISECOND };
    assert_eq!(controller.run(999_999, driver()), Err(RunError::TimeHasPassed(passed)));
    assert_eq!((controller.now(), controller.pending_word()), (MILLISECOND, 0));
    assert_eq!(controller.run(MILLISECOND, driver()), Ok(()));
    assert_eq!((controller.now(), controller.pending_word()), (MILLISECOND, 1 << 3));
}

#[test]
fn an_unfinished_driver_is_dropped() {
    let controller = Controller::new(8).unwrap();
    let owned = Rc::new(());
    let held = owned.clone();
    let outcome = controller.run(SECOND, async move {
        pending::<()>().await;
        drop(held);
    });
    assert_eq!(
        outcome.unwrap_err().to_string(),
        "the run is unfinished at 1000000000 ns: the clock had reached the limit"
    );
    assert_eq!(Rc::strong_count(&owned), 1);
}

#[test]
fn the_clock_stands_still_for_a_driver_that_only_yields() {
    let controller = Controller::new(8).unwrap();
    let mut yields = 0..100;
    let driver = poll_fn(|context| {
        if yields.next().is_none() {
            return Ready(controller.now());
        }
        context.waker().wake_by_ref();
        Pending
    });
    assert_eq!(controller.run(SECOND, driver), Ok(0));
}

#[test]
fn a_run_waits_neither_for_real_time_nor_for_another_task() {
    let controller = Controller::new(8).unwrap();
    let wait = controller.wait_until(Instant::now() + Duration::from_secs(3600));
    assert_eq!(controller.run(SECOND, wait), unfinished(SECOND, LimitReached));

    let mut other = Task::asleep(controller.pause_until(2 * SECOND));
    let outcome = controller.run(HOUR, controller.pause_until(3 * SECOND));
    assert_eq!(outcome, unfinished(2 * SECOND, ClockHeld));
    assert_eq!((other.wakes(), other.poll()), (1, Ready(())));
}

#[test]
fn a_run_moves_the_clock_for_a_wait_with_a_real_deadline() {
    let controller = Controller::new(8).unwrap();
    controller.schedule(3, 500 * MILLISECOND).unwrap();
    let wait = controller.wait_until(Instant::now() + Duration::from_secs(3600));
    assert_eq!((controller.run(SECOND, wait), controller.now()), (Ok(Wake::Line(3)), 500_000_000));
}

#[test]
fn a_busy_line_keeps_a_loop_from_its_deadline() {
    let controller = Controller::new(8).unwrap();
    controller.schedule_repeating(3, 1000, 1000).unwrap();
    let mut seen = Vec::new();
    let driver = async {
        while let Wake::Line(line) = controller.wait_until_simulated(2500).await {
            seen.push(line);
            controller.acknowledge(line).unwrap();
            controller.pause_until(controller.now() + 1000).await;
        }
    };
    assert_eq!(controller.run(10_000, driver), unfinished(10_000, LimitReached));
    assert_eq!(seen, [3; 10]);
}

#[test]
fn a_run_ends_if_the_clock_is_moved_past_its_limit() {
    let controller = Controller::new(8).unwrap();
    let driver = poll_fn(|_| {
        controller.move_toward(controller.now() + HOUR).unwrap();
        Pending::<()>
    });
    let outcome = controller.run(SECOND, driver);
    assert_eq!(outcome, unfinished(controller.now(), LimitReached));
}

#[test]
fn an_unfinished_run_gives_its_time_and_its_reason_in_words() {
    for (reason, words) in [
        (PolledWithoutSleeping, "its driver polled without sleeping"),
        (LimitReached, "the clock had reached the limit"),
        (ClockHeld, "the clock was held by a wait or pause that could end"),
    ] {
        let message = RunError::Unfinished { now: 50, reason }.to_string();
        assert_eq!(message, format!("the run is unfinished at 50 ns: {words}"));
    }
}

#[test]
fn a_wait_that_is_kept_across_a_pause_holds_the_clock_and_the_run_says_so() {
    let run = |limit, is_kept: bool| {
        let controller = Controller::new(8).unwrap();
        controller.schedule(3, 50).unwrap();
        controller.run(limit, async {
            let mut wait = Box::pin(controller.wait());
            assert!(poll_once(wait.as_mut()).await.is_pending());
            let _kept = is_kept.then_some(wait);
            controller.pause_until(100).await;
            (controller.now(), controller.pending_word())
        })
    };
    assert_eq!(run(1000, true), unfinished(50, ClockHeld));
    assert_eq!(run(50, true), unfinished(50, LimitReached));
    assert_eq!(run(1000, false), Ok((100, 1 << 3)));
}

#[test]
fn a_wait_outside_a_run_holds_the_clock_and_the_run_says_so() {
    let controller = Controller::new(8).unwrap();
    let _kept = Task::asleep(controller.wait());
    controller.raise(3).unwrap();
    assert_eq!(controller.run(1000, controller.pause_until(100)), unfinished(0, ClockHeld));
}
