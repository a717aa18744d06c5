//! Large schedules and crowds. Each test takes seconds at most, and would take many minutes if a
//! move looked at every raise or every sleeper.

mod support;

use std::task::Poll::Ready;
use std::time::{Duration, Instant};

use interrupts::{Controller, Wake};
use support::Task;

fn in_good_time(test: impl FnOnce(&Controller)) {
    let started = Instant::now();
    test(&Controller::new(64).unwrap());
    assert!(started.elapsed() < Duration::from_secs(60));
}

#[test]
fn half_a_million_raises_each_come_at_their_time() {
    const COUNT: u64 = 500_000;
    let line_at = |time: u64| (time % 64) as u8;
    in_good_time(|controller| {
        // This takes each time once, and out of order, since 7919 is a prime.
        for time in (0..COUNT).map(|index| 1 + index * 7919 % COUNT) {
            controller.schedule(line_at(time), time).unwrap();
        }
        let driver = async {
            for time in 1..=COUNT {
                assert_eq!(
                    controller.wait_until_simulated(u64::MAX).await,
                    Wake::Line(line_at(time))
                );
                assert_eq!(controller.now(), time);
            }
        };
        assert_eq!(controller.run(u64::MAX, driver), Ok(()));
    });
}

#[test]
fn many_repeats_that_wake_nobody_do_not_slow_a_driver() {
    const COUNT: u64 = 100_000;
    in_good_time(|controller| {
        controller.mask(0).unwrap();
        (1..=COUNT).for_each(|time| controller.schedule_repeating(0, time, 1).unwrap());
        let driver = async {
            for round in 1..=COUNT {
                assert_eq!(controller.wait_until_simulated(round << 30).await, Wake::Timeout);
            }
        };
        assert_eq!(controller.run(u64::MAX, driver), Ok(()));
    });
}

#[test]
fn each_of_many_sleepers_is_woken_at_its_own_time() {
    const COUNT: u64 = 100_000;
    in_good_time(|controller| {
        let tasks: Vec<_> =
            (1..=COUNT).map(|time| Task::asleep(controller.wait_until_simulated(time))).collect();
        for (time, mut task) in (1..).zip(tasks) {
            assert_eq!(task.wakes(), 0);
            assert_eq!(controller.move_toward(u64::MAX), Ok(time));
            assert_eq!((task.wakes(), task.poll()), (1, Ready(Wake::Timeout)));
        }
    });
}

#[test]
fn half_a_million_follow_ups_on_64_lines_each_come_at_their_time() {
    in_good_time(|controller| {
        for line in 0..64 {
            controller.set_follow_up_delay(line, 64).unwrap();
            controller.schedule(line, line.into()).unwrap();
        }
        let driver = async {
            for time in 0..500_000 {
                let line = (time % 64) as u8;
                assert_eq!(controller.wait_until_simulated(u64::MAX).await, Wake::Line(line));
                assert_eq!(controller.now(), time);
                controller.acknowledge(line).unwrap();
            }
        };
        assert_eq!(controller.run(u64::MAX, driver), Ok(()));
    });
}
