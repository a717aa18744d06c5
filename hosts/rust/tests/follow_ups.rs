//! Devices that answer an acknowledgment.

mod support;

use std::task::Poll::Ready;

use interrupts::Acknowledgment::{Cleared, Discarded, NotPending};
use interrupts::Reason::LimitReached;
use interrupts::{Controller, DelayError, NoSuchLine, Wake, ZeroDelay};
use support::{unfinished, Task, SECOND};

/// Makes a controller of 8 lines, whose line 3 has this delay.
fn with_delay(delay: u64) -> Controller {
    let controller = Controller::new(8).unwrap();
    controller.set_follow_up_delay(3, delay).unwrap();
    controller
}

fn raise_and_acknowledge(controller: &Controller, line: u8) {
    controller.raise(line).unwrap();
    assert_eq!(controller.acknowledge(line), Ok(Discarded));
}

/// Moves the clock to `time`, and returns the pending word there.
fn pending_at(controller: &Controller, time: u64) -> u64 {
    assert_eq!(controller.move_toward(time), Ok(time));
    controller.pending_word()
}

/// Waits for a line, and returns it with its time.
async fn next_line(controller: &Controller) -> (u8, u64) {
    (controller.wait().await, controller.now())
}

#[test]
fn a_device_goes_at_its_drivers_pace() {
    for (acknowledges_first, times) in [(false, [0, 97_000, 194_000]), (true, [0, 87_000, 174_000])]
    {
        let controller = with_delay(87_000);
        controller.raise(3).unwrap();
        let driver = async {
            for time in times {
                assert_eq!(next_line(&controller).await, (3, time));
                if acknowledges_first {
                    assert_eq!(controller.acknowledge(3), Ok(Cleared));
                }
                controller.pause_until(controller.now() + 10_000).await;
                if !acknowledges_first {
                    assert_eq!(controller.acknowledge(3), Ok(Cleared));
                }
            }
        };
        assert_eq!(controller.run(SECOND, driver), Ok(()));
    }
}

#[test]
fn only_a_pending_line_is_followed_up_even_if_it_is_masked_and_discarded() {
    let controller = with_delay(100);
    assert_eq!(controller.acknowledge(3), Ok(NotPending));
    assert_eq!(pending_at(&controller, 1000), 0);
    controller.mask(3).unwrap();
    raise_and_acknowledge(&controller, 3);
    assert_eq!(pending_at(&controller, 1099), 0);
    assert_eq!(pending_at(&controller, 1100), 1 << 3);
}

#[test]
fn a_device_does_one_job_at_a_time() {
    let controller = with_delay(100);
    for time in [0, 40] {
        assert_eq!(pending_at(&controller, time), 0);
        raise_and_acknowledge(&controller, 3);
        raise_and_acknowledge(&controller, 4);
    }
    let mut seen = Vec::new();
    let driver = async {
        loop {
            seen.push(next_line(&controller).await);
        }
    };
    assert_eq!(controller.run(SECOND, driver), unfinished::<()>(SECOND, LimitReached));
    assert_eq!((seen, controller.now()), (vec![(3, 100)], SECOND));
}

#[test]
fn other_scheduled_raises_go_on_beside_a_follow_up() {
    let controller = with_delay(100);
    controller.raise(3).unwrap();
    controller.schedule(3, 130).unwrap();
    let driver = async {
        for time in [0, 100, 130, 200, 300] {
            assert_eq!(next_line(&controller).await, (3, time));
            assert_eq!(controller.acknowledge(3), Ok(Cleared));
        }
    };
    assert_eq!(controller.run(SECOND, driver), Ok(()));
}

#[test]
fn changing_or_removing_a_delay_leaves_a_follow_up_as_it_is() {
    let controller = with_delay(100);
    raise_and_acknowledge(&controller, 3);
    controller.set_follow_up_delay(3, 500).unwrap();
    let mut seen = Vec::new();
    let driver = async {
        loop {
            seen.push(next_line(&controller).await);
            assert_eq!(controller.acknowledge(3), Ok(Cleared));
            controller.remove_follow_up_delay(3).unwrap();
        }
    };
    assert_eq!(controller.run(SECOND, driver), unfinished::<()>(SECOND, LimitReached));
    assert_eq!(seen, [(3, 100), (3, 600)]);
}

#[test]
fn canceling_removes_a_follow_up_and_keeps_the_delay() {
    let controller = with_delay(100);
    raise_and_acknowledge(&controller, 3);
    assert_eq!(pending_at(&controller, 50), 0);
    controller.cancel(3).unwrap();
    raise_and_acknowledge(&controller, 3);
    assert_eq!(pending_at(&controller, 149), 0);
    assert_eq!(pending_at(&controller, 150), 1 << 3);
}

#[test]
fn a_follow_up_on_a_sleeping_waits_deadline_is_left_for_the_next_wait() {
    let controller = with_delay(100);
    raise_and_acknowledge(&controller, 3);
    let driver = async {
        for expected in [Wake::Timeout, Wake::Line(3)] {
            let wake = controller.wait_until_simulated(100).await;
            assert_eq!((wake, controller.now()), (expected, 100));
        }
    };
    assert_eq!(controller.run(SECOND, driver), Ok(()));
}

#[test]
fn a_refusal_says_why_and_leaves_the_delay_as_it_was() {
    let controller = with_delay(100);
    let no_such_line = NoSuchLine { line: 8, line_count: 8 };
    assert_eq!(controller.remove_follow_up_delay(8), Err(no_such_line));
    for delay in [100, 0] {
        let outcome = controller.set_follow_up_delay(8, delay);
        assert_eq!(outcome, Err(DelayError::NoSuchLine(no_such_line)));
    }
    let refusal = controller.set_follow_up_delay(3, 0).unwrap_err();
    assert_eq!(refusal, DelayError::ZeroDelay(ZeroDelay {}));
    assert_eq!(refusal.to_string(), "a follow-up delay has to be at least 1 ns");

    raise_and_acknowledge(&controller, 3);
    assert_eq!(pending_at(&controller, 99), 0);
    assert_eq!(pending_at(&controller, 100), 1 << 3);
}

#[test]
fn a_follow_up_may_fall_on_the_clocks_last_nanosecond() {
    let controller = with_delay(100);
    assert_eq!(pending_at(&controller, u64::MAX - 100), 0);
    raise_and_acknowledge(&controller, 3);
    assert_eq!(pending_at(&controller, u64::MAX - 1), 0);
    assert_eq!(pending_at(&controller, u64::MAX), 1 << 3);
    assert_eq!(controller.acknowledge(3), Ok(Discarded));
    assert_eq!(pending_at(&controller, u64::MAX), 0);
}

#[test]
fn a_follow_up_that_starts_while_a_wait_sleeps_wakes_it_once_and_holds_the_clock() {
    let controller = with_delay(100);
    controller.raise(3).unwrap();
    assert_eq!(Task::new(controller.wait()).poll(), Ready(3));
    let mut task = Task::asleep(controller.wait());
    assert_eq!(controller.acknowledge(3), Ok(Cleared));
    assert_eq!((pending_at(&controller, 99), task.wakes()), (0, 0));
    for _ in 0..2 {
        assert_eq!((controller.move_toward(SECOND), task.wakes()), (Ok(100), 1));
    }
    assert_eq!(task.poll(), Ready(3));
}

#[test]
fn a_delay_may_be_many_seconds() {
    let controller = with_delay(10 * SECOND);
    raise_and_acknowledge(&controller, 3);
    assert_eq!(controller.run(60 * SECOND, next_line(&controller)), Ok((3, 10_000_000_000)));
}

#[test]
fn a_line_whose_delay_was_removed_starts_no_follow_up_until_it_has_another() {
    let controller = with_delay(100);
    controller.remove_follow_up_delay(3).unwrap();
    raise_and_acknowledge(&controller, 3);
    controller.set_follow_up_delay(3, 200).unwrap();
    raise_and_acknowledge(&controller, 3);
    assert_eq!(controller.run(1000, next_line(&controller)), Ok((3, 200)));
}
