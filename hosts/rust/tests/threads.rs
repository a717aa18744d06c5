//! Devices and drivers on threads of their own. Runs beside other threads are in races.rs.

mod support;

use std::future::{poll_fn, Future};
use std::pin::pin;
use std::sync::mpsc::{channel, Receiver};
use std::sync::Barrier;
use std::task::Poll;
use std::thread;
use std::time::{Duration, Instant};

use interrupts::{block_on, Acknowledgment, Controller, Wake};
use support::{two_movers, while_repeating, without_deadlock, Task, PATIENCE};

/// Raises a line `rounds` times, and expects one report of it each time before it goes on.
fn run_device(controller: &Controller, line: u8, rounds: usize, reports: &Receiver<()>) {
    for round in 0..rounds {
        if round % 2 == 0 {
            controller.raise(line).unwrap();
        } else {
            controller.mask(line).unwrap();
            controller.raise(line).unwrap();
            thread::yield_now();
            assert!(reports.try_recv().is_err(), "line {line} was delivered while masked");
            controller.unmask(line).unwrap();
        }
        reports.recv_timeout(PATIENCE).expect("an interrupt was lost");
        assert_eq!(controller.acknowledge(line), Ok(Acknowledgment::Cleared));
    }
}

/// Each raise races with the driver going back to sleep, and nothing else would wake it.
#[test]
fn a_lone_driver_never_sleeps_through_a_raise() {
    const ROUNDS: usize = 20_000;
    let controller = &Controller::new(1).unwrap();
    let (report, reports) = channel();
    thread::scope(|scope| {
        scope.spawn(move || run_device(controller, 0, ROUNDS, &reports));
        for _ in 0..ROUNDS {
            assert_eq!(block_on(controller.wait_until(Instant::now() + PATIENCE)), Wake::Line(0));
            report.send(()).unwrap();
        }
    });
}

#[test]
fn block_on_keeps_a_wakeup_that_comes_while_its_future_parks_the_thread() {
    without_deadlock(|| {
        let mut has_polled = false;
        block_on(poll_fn(|context| {
            if std::mem::replace(&mut has_polled, true) {
                return Poll::Ready(());
            }
            context.waker().wake_by_ref();
            thread::park_timeout(Duration::ZERO);
            Poll::Pending
        }));
    });
}

fn wait_briefly(controller: &Controller) -> Option<u8> {
    match block_on(controller.wait_until(Instant::now() + Duration::from_micros(200))) {
        Wake::Line(line) => Some(line),
        Wake::Timeout => None,
    }
}

/// Gives devices a moment to wake the wait, and then drops it.
fn wait_and_give_up(controller: &Controller) -> Option<u8> {
    let mut wait = pin!(controller.wait());
    block_on(poll_fn(|context| match wait.as_mut().poll(context) {
        Poll::Ready(line) => Poll::Ready(Some(line)),
        Poll::Pending => {
            thread::yield_now();
            Poll::Ready(None)
        }
    }))
}

#[test]
fn each_raise_reaches_one_driver_while_waits_time_out_and_are_dropped() {
    let controller = &Controller::new(64).unwrap();
    let (senders, receivers): (Vec<_>, Vec<_>) = (0..64).map(|_| channel()).unzip();
    let drivers = [wait_briefly, wait_briefly, wait_and_give_up, wait_and_give_up].map(|wait| {
        let senders = &senders;
        move || {
            if let Some(line) = wait(controller) {
                senders[usize::from(line)].send(()).unwrap();
            }
        }
    });
    let outcomes: Vec<_> = while_repeating(drivers, || {
        thread::scope(|scope| {
            let start_device = |(line, reports)| {
                scope.spawn(move || {
                    run_device(controller, line, 300, &reports);
                    reports
                })
            };
            let devices: Vec<_> = (0..).zip(receivers).map(start_device).collect();
            devices.into_iter().map(|device| device.join()).collect()
        })
    });
    for reports in outcomes {
        assert!(reports.unwrap().try_recv().is_err(), "a line was delivered twice");
    }
    assert_eq!(controller.pending_word(), 0);
}

/// Between its waits, the driver holds the clock with a pause that it doesn't poll again.
#[test]
fn threads_that_move_the_clock_neither_cause_a_timeout_nor_break_a_tie() {
    let controller = &Controller::new(8).unwrap();
    let mut hold = Task::asleep(controller.pause_until(100));
    while_repeating(two_movers(controller), move || {
        for round in 1..2000 {
            let (start, deadline) = (round * 100, round * 100 + 100);
            let is_tie = round % 2 == 0;
            block_on(controller.pause_until(start));
            assert_eq!(controller.now(), start);
            controller.schedule(3, if is_tie { deadline } else { deadline - 1 }).unwrap();
            let mut wait = pin!(controller.wait_until_simulated(deadline));
            assert!(Task::new(wait.as_mut()).poll().is_pending());
            drop(std::mem::replace(&mut hold, Task::asleep(controller.pause_until(deadline))));
            if is_tie {
                assert_eq!(block_on(wait), Wake::Timeout);
                assert_eq!(block_on(controller.wait_until_simulated(deadline)), Wake::Line(3));
            } else {
                assert_eq!(block_on(wait), Wake::Line(3));
            }
        }
    });
}

#[test]
fn threads_that_change_a_delay_and_acknowledge_at_once_start_one_follow_up() {
    const DELAYS: [u64; 4] = [100, 200, 300, 400];
    for _ in 0..500 {
        let controller = &Controller::new(8).unwrap();
        let start = &Barrier::new(DELAYS.len());
        thread::scope(|scope| {
            for delay in DELAYS {
                scope.spawn(move || {
                    start.wait();
                    for _ in 0..20 {
                        controller.set_follow_up_delay(3, delay).unwrap();
                        controller.raise(3).unwrap();
                        controller.acknowledge(3).unwrap();
                    }
                });
            }
        });
        let wait = || controller.run(1000, controller.wait_until_simulated(1000));
        assert_eq!(wait(), Ok(Wake::Line(3)));
        assert!(DELAYS.contains(&controller.now()));
        assert_eq!(wait(), Ok(Wake::Timeout));
    }
}
