//! Devices and drivers on threads of their own.

use std::future::{poll_fn, Future};
use std::pin::pin;
use std::sync::atomic::{AtomicBool, Ordering::SeqCst};
use std::sync::mpsc::{channel, Receiver};
use std::task::Poll;
use std::thread;
use std::time::{Duration, Instant};

use interrupts::{block_on, Acknowledgment, Controller, Wake};

/// Only a lost interrupt takes this long.
const PATIENCE: Duration = Duration::from_secs(30);

/// Raises a line `rounds` times, and expects one report of it each time before it goes on.
fn run_device(controller: &Controller, line: u8, rounds: usize, reports: &Receiver<()>) {
    for round in 0..rounds {
        if round % 2 == 0 {
            controller.raise(line).unwrap();
        } else {
            controller.mask(line).unwrap();
            controller.raise(line).unwrap();
            thread::yield_now();
            assert!(reports.try_recv().is_err(), "line {line} was delivered while masked");
            controller.unmask(line).unwrap();
        }
        reports.recv_timeout(PATIENCE).expect("an interrupt was lost");
        assert_eq!(controller.acknowledge(line), Ok(Acknowledgment::Cleared));
    }
}

/// Each raise races with the driver going back to sleep, and nothing else would wake it.
#[test]
fn a_lone_driver_never_sleeps_through_a_raise() {
    const ROUNDS: usize = 20_000;
    let controller = &Controller::new(1).unwrap();
    let (report, reports) = channel();
    thread::scope(|scope| {
        scope.spawn(move || run_device(controller, 0, ROUNDS, &reports));
        for _ in 0..ROUNDS {
            assert_eq!(block_on(controller.wait_until(Instant::now() + PATIENCE)), Wake::Line(0));
            report.send(()).unwrap();
        }
    });
}

#[test]
fn block_on_keeps_a_wakeup_that_comes_while_its_future_parks_the_thread() {
    let (done, wait_for_done) = channel();
    thread::spawn(move || {
        let mut has_polled = false;
        block_on(poll_fn(|context| {
            if std::mem::replace(&mut has_polled, true) {
                return Poll::Ready(());
            }
            context.waker().wake_by_ref();
            thread::park_timeout(Duration::ZERO);
            Poll::Pending
        }));
        done.send(()).unwrap();
    });
    wait_for_done.recv_timeout(PATIENCE).expect("a wakeup was lost");
}

fn wait_briefly(controller: &Controller) -> Option<u8> {
    match block_on(controller.wait_until(Instant::now() + Duration::from_micros(200))) {
        Wake::Line(line) => Some(line),
        Wake::Timeout => None,
    }
}

/// Gives devices a moment to wake the wait, and then drops it.
fn wait_and_give_up(controller: &Controller) -> Option<u8> {
    let mut wait = pin!(controller.wait());
    block_on(poll_fn(|context| match wait.as_mut().poll(context) {
        Poll::Ready(line) => Poll::Ready(Some(line)),
        Poll::Pending => {
            thread::yield_now();
            Poll::Ready(None)
        }
    }))
}

#[test]
fn each_raise_reaches_one_driver_while_waits_time_out_and_are_dropped() {
    let controller = &Controller::new(64).unwrap();
    let (senders, receivers): (Vec<_>, Vec<_>) = (0..64).map(|_| channel()).unzip();
    let is_done = AtomicBool::new(false);
    let outcomes: Vec<_> = thread::scope(|scope| {
        for wait in [wait_briefly, wait_briefly, wait_and_give_up, wait_and_give_up] {
            let (senders, is_done) = (&senders, &is_done);
            scope.spawn(move || {
                while !is_done.load(SeqCst) {
                    if let Some(line) = wait(controller) {
                        senders[usize::from(line)].send(()).unwrap();
                    }
                }
            });
        }
        let start_device = |(line, reports)| {
            scope.spawn(move || {
                run_device(controller, line, 300, &reports);
                reports
            })
        };
        let devices: Vec<_> = (0..).zip(receivers).map(start_device).collect();
        let outcomes = devices.into_iter().map(|device| device.join()).collect();
        is_done.store(true, SeqCst);
        outcomes
    });
    for reports in outcomes {
        assert!(reports.unwrap().try_recv().is_err(), "a line was delivered twice");
    }
    assert_eq!(controller.pending_word(), 0);
}
