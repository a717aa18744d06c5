//! The simulated clock, moved by hand.

mod support;

use std::task::Poll::{Pending, Ready};
use std::time::{Duration, Instant};

use interrupts::{Acknowledgment, Controller, NoSuchLine, ScheduleError};
use interrupts::{TimeHasPassed, Wake, ZeroPeriod};
use support::{Task, HOUR, MICROSECOND, MILLISECOND, SECOND};

#[test]
fn a_refusal_says_why_and_changes_nothing() {
    let controller = Controller::new(8).unwrap();
    assert_eq!(controller.move_toward(MILLISECOND), Ok(MILLISECOND));

    let no_such_line = NoSuchLine { line: 8, line_count: 8 };
    let passed = TimeHasPassed { time: 999_999, now: MILLISECOND };
    assert_eq!(controller.cancel(8), Err(no_such_line));
    assert_eq!(controller.move_toward(999_999), Err(passed));
    for (outcome, reason) in [
        (controller.schedule(8, SECOND), ScheduleError::NoSuchLine(no_such_line)),
        (controller.schedule_repeating(8, 0, 0), ScheduleError::NoSuchLine(no_such_line)),
        (
            controller.schedule_repeating(0, MILLISECOND, 0),
            ScheduleError::ZeroPeriod(ZeroPeriod {}),
        ),
        (controller.schedule_repeating(0, 0, 0), ScheduleError::ZeroPeriod(ZeroPeriod {})),
        (controller.schedule(0, 999_999), ScheduleError::TimeHasPassed(passed)),
        (controller.schedule_repeating(0, 999_999, 1), ScheduleError::TimeHasPassed(passed)),
    ] {
        assert_eq!(outcome, Err(reason));
    }
    assert_eq!(
        controller.schedule(0, 5).unwrap_err().to_string(),
        "5 ns has passed: the clock reads 1000000 ns"
    );

    assert_eq!(controller.now(), MILLISECOND);
    assert_eq!(controller.move_toward(u64::MAX), Ok(u64::MAX));
    assert_eq!(controller.pending_word(), 0);
}

#[test]
fn a_raise_may_be_due_now_and_a_repeat_past_the_clocks_end_never_happens() {
    let controller = Controller::new(8).unwrap();
    controller.move_toward(MILLISECOND).unwrap();
    controller.schedule(0, MILLISECOND).unwrap();
    assert_eq!(controller.pending_word(), 0b01);

    controller.schedule_repeating(1, u64::MAX - 4, 10).unwrap();
    assert_eq!(controller.move_toward(u64::MAX - 4), Ok(u64::MAX - 4));
    assert_eq!(controller.pending_word(), 0b11);
    controller.acknowledge(1).unwrap();
    assert_eq!(controller.move_toward(u64::MAX), Ok(u64::MAX));
    assert_eq!(controller.pending_word(), 0b01);
}

#[test]
fn a_raise_that_is_due_now_wakes_a_wait() {
    let controller = Controller::new(8).unwrap();
    let mut task = Task::asleep(controller.wait());
    controller.schedule_repeating(3, 0, SECOND).unwrap();
    assert_eq!(task.wakes(), 1);
    assert_eq!(task.poll(), Ready(3));
}

#[test]
fn masking_and_acknowledging_cancel_nothing_and_canceling_leaves_a_line_pending() {
    let controller = Controller::new(8).unwrap();
    controller.schedule_repeating(3, 10, 10).unwrap();
    controller.mask(3).unwrap();
    for time in [10, 20] {
        controller.move_toward(time - 1).unwrap();
        assert_eq!(controller.acknowledge(3), Ok(Acknowledgment::NotPending));
        controller.move_toward(time).unwrap();
        assert_eq!(controller.acknowledge(3), Ok(Acknowledgment::Discarded));
    }
    controller.move_toward(30).unwrap();
    controller.cancel(3).unwrap();
    assert_eq!(controller.acknowledge(3), Ok(Acknowledgment::Discarded));
    controller.move_toward(HOUR).unwrap();
    assert_eq!(controller.pending_word(), 0);
}

#[test]
fn a_line_that_is_ready_holds_the_clock_for_a_wait_with_a_real_deadline_or_none() {
    let controller = Controller::new(8).unwrap();
    let deadline = Instant::now() + Duration::from_secs(3600);
    let waits = [
        Task::new(controller.wait_until(deadline)),
        Task::new(async { Wake::Line(controller.wait().await) }),
    ];
    for mut task in waits {
        let due = controller.now() + 300;
        controller.schedule(4, due).unwrap();
        assert!(task.poll().is_pending());
        assert_eq!(controller.move_toward(due - 1), Ok(due - 1));
        assert_eq!(task.wakes(), 0);
        for _ in 0..2 {
            assert_eq!(controller.move_toward(due + HOUR), Ok(due));
            assert_eq!(task.wakes(), 1);
        }
        assert_eq!(task.poll(), Ready(Wake::Line(4)));

        // A wait that has returned holds nothing, though its future is still there.
        controller.raise(5).unwrap();
        assert_eq!(controller.move_toward(due + HOUR), Ok(due + HOUR));
        controller.acknowledge(5).unwrap();
    }
}

#[test]
fn a_woken_wait_holds_the_clock_until_it_runs_or_is_dropped() {
    for is_dropped in [false, true] {
        let controller = Controller::new(8).unwrap();
        let mut task = Task::asleep(controller.wait_until_simulated(MILLISECOND));
        controller.schedule(4, 300 * MICROSECOND).unwrap();
        for _ in 0..2 {
            assert_eq!(controller.move_toward(5 * MILLISECOND), Ok(300 * MICROSECOND));
            assert_eq!(task.wakes(), 1);
        }
        if is_dropped {
            drop(task);
            assert_eq!(controller.move_toward(5 * MILLISECOND), Ok(5 * MILLISECOND));
            assert_eq!(Task::new(controller.wait()).poll(), Ready(4));
        } else {
            assert_eq!(task.poll(), Ready(Wake::Line(4)));
        }
    }
}

#[test]
fn a_line_that_is_ready_when_a_wait_begins_beats_a_deadline_that_has_come() {
    let controller = Controller::new(8).unwrap();
    controller.move_toward(100).unwrap();
    for deadline in [0, 99, 100] {
        let look = || Task::new(controller.wait_until_simulated(deadline)).poll_once();
        assert_eq!(look(), Ready(Wake::Timeout));
        controller.raise(3).unwrap();
        assert_eq!(look(), Ready(Wake::Line(3)));
    }
}

#[test]
fn a_deadline_may_be_the_clocks_last_nanosecond() {
    let controller = Controller::new(8).unwrap();
    let mut task = Task::asleep(controller.wait_until_simulated(u64::MAX));
    assert_eq!(controller.move_toward(u64::MAX - 1), Ok(u64::MAX - 1));
    assert_eq!((task.wakes(), task.poll()), (0, Pending));
    assert_eq!(controller.move_toward(u64::MAX), Ok(u64::MAX));
    assert_eq!((task.wakes(), task.poll()), (1, Ready(Wake::Timeout)));
}

#[test]
fn a_pause_takes_no_line_and_no_line_wakes_it() {
    let controller = Controller::new(8).unwrap();
    controller.schedule_repeating(1, 1, 1).unwrap();
    let mut task = Task::asleep(controller.pause_until(HOUR));
    controller.raise(2).unwrap();
    assert_eq!(controller.move_toward(HOUR - 1), Ok(HOUR - 1));
    assert_eq!((task.wakes(), task.poll()), (0, Pending));
    for _ in 0..2 {
        assert_eq!(controller.move_toward(2 * HOUR), Ok(HOUR));
        assert_eq!(task.wakes(), 1);
    }
    assert_eq!(task.poll(), Ready(()));
    for time in [0, HOUR] {
        assert_eq!(Task::new(controller.pause_until(time)).poll_once(), Ready(()));
    }
    for line in [1, 2] {
        assert_eq!(Task::new(controller.wait()).poll(), Ready(line));
    }
}
