//! Waits with no deadline, or one on the real clock.

mod support;

use std::sync::Arc;
use std::task::Poll::{Pending, Ready};
use std::thread::{self, sleep};
use std::time::{Duration, Instant};

use interrupts::{block_on, Acknowledgment, Controller, Wake};
use support::Task;

/// Takes a line if one is ready, and never sleeps.
fn look(controller: &Controller) -> Wake {
    block_on(controller.wait_until(Instant::now()))
}

#[test]
fn lines_raised_before_a_wait_come_once_each_and_lowest_first() {
    let controller = Controller::new(64).unwrap();
    (0..64).rev().for_each(|line| controller.raise(line).unwrap());
    for line in 0..64 {
        assert_eq!(Task::new(controller.wait()).poll(), Ready(line));
    }
    assert_eq!(look(&controller), Wake::Timeout);
    assert_eq!(controller.pending_word(), u64::MAX);
    assert_eq!(controller.acknowledge(63), Ok(Acknowledgment::Cleared));
}

#[test]
fn a_masked_line_wakes_nobody_until_it_is_unmasked() {
    let unmaskers: [fn(&Controller); 2] = [|c| c.unmask(3).unwrap(), |c| c.set_mask(0)];
    for unmask in unmaskers {
        let controller = Controller::new(8).unwrap();
        controller.mask(3).unwrap();
        let mut task = Task::asleep(controller.wait());
        controller.raise(3).unwrap();
        assert!(!task.is_woken());
        unmask(&controller);
        assert!(task.is_woken());
        assert_eq!(task.poll(), Ready(3));
        assert_eq!(look(&controller), Wake::Timeout);
    }
}

#[test]
fn mask_bits_past_the_last_line_are_kept_and_mask_nothing() {
    let controller = Controller::new(8).unwrap();
    controller.set_mask(1 << 8 | 1 << 63);
    controller.raise(0).unwrap();
    controller.raise(7).unwrap();
    for line in [0, 7] {
        assert_eq!(Task::new(controller.wait()).poll(), Ready(line));
    }
    assert_eq!(controller.mask_word(), 1 << 8 | 1 << 63);
}

#[test]
fn one_interrupt_wakes_a_task_once() {
    let controller = Controller::new(8).unwrap();
    controller.mask(2).unwrap();
    let mut task = Task::asleep(controller.wait());
    controller.raise(3).unwrap();
    controller.raise(2).unwrap();
    controller.raise(8).unwrap_err();
    let wakes = task.wakes();
    assert_eq!(task.poll(), Ready(3));
    assert_eq!((wakes, task.wakes()), (1, 0));
}

#[test]
fn the_line_is_chosen_when_the_waiter_runs() {
    let controller = Controller::new(8).unwrap();
    let mut task = Task::asleep(controller.wait());
    [5, 2, 1].into_iter().for_each(|line| controller.raise(line).unwrap());
    controller.mask(1).unwrap();
    assert_eq!(task.poll(), Ready(2));
}

#[test]
fn a_waiter_that_loses_a_line_sleeps_until_the_next() {
    let controller = Controller::new(8).unwrap();
    let (mut winner, mut loser) =
        (Task::asleep(controller.wait()), Task::asleep(controller.wait()));
    controller.raise(3).unwrap();
    assert_eq!((winner.poll(), loser.poll()), (Ready(3), Pending));
    assert!(!loser.is_woken());
    controller.raise(4).unwrap();
    assert!(loser.is_woken());
    assert_eq!(loser.poll(), Ready(4));
}

#[test]
fn a_dropped_wait_leaves_its_line_for_another_and_lets_go_of_its_waker() {
    let controller = Controller::new(8).unwrap();
    let (dropped, mut other) = (Task::asleep(controller.wait()), Task::asleep(controller.wait()));
    let waker = dropped.woken.clone();
    controller.raise(3).unwrap();
    drop(dropped);
    assert_eq!(Arc::strong_count(&waker), 1);
    assert!(other.is_woken());
    assert_eq!(other.poll(), Ready(3));
}

#[test]
fn a_wait_that_moves_to_another_task_and_thread_ends_there() {
    let controller = Controller::new(8).unwrap();
    let mut task = Task::asleep(controller.wait());
    task.woken = Arc::default();
    assert_eq!(task.poll(), Pending);
    controller.raise(3).unwrap();
    assert!(task.is_woken());
    assert_eq!(thread::scope(|scope| scope.spawn(|| task.poll()).join().unwrap()), Ready(3));
}

#[test]
fn a_timeout_is_never_early() {
    let controller = Controller::new(8).unwrap();
    for micros in [0, 1, 10, 999, 1000, 1001, 20_000] {
        let deadline = Instant::now() + Duration::from_micros(micros);
        assert_eq!(block_on(controller.wait_until(deadline)), Wake::Timeout);
        assert!(Instant::now() >= deadline);
    }
}

/// A busy machine can make any one timeout late, but not all of them.
#[test]
fn a_timeout_comes_promptly_in_real_time() {
    let controller = Controller::new(8).unwrap();
    assert!((0..200).any(|_| {
        let deadline = Instant::now() + Duration::from_millis(20);
        assert_eq!(block_on(controller.wait_until(deadline)), Wake::Timeout);
        deadline.elapsed() < Duration::from_millis(3)
    }));
}

#[test]
fn a_line_raised_after_the_deadline_is_left_for_the_next_wait() {
    let controller = Controller::new(8).unwrap();
    let deadline = Instant::now() + Duration::from_secs(1);
    let mut task = Task::asleep(controller.wait_until(deadline));
    sleep(Duration::from_millis(1100));
    controller.raise(3).unwrap();
    assert_eq!(task.poll(), Ready(Wake::Timeout));
    assert_eq!(block_on(controller.wait_until(deadline)), Wake::Line(3));
}

#[test]
fn a_distant_deadline_is_as_good_as_none() {
    let controller = Controller::new(8).unwrap();
    let longest = Duration::from_micros((1 << 60) - 2);
    for left in [longest, longest + Duration::from_secs(3600), Duration::from_secs(1 << 60)] {
        let mut task = Task::asleep(controller.wait_until(Instant::now() + left));
        sleep(Duration::from_millis(20));
        assert!(!task.is_woken());
        controller.raise(3).unwrap();
        assert_eq!(task.poll(), Ready(Wake::Line(3)));
    }
}
