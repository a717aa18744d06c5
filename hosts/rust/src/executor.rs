//! Runs a future, in real time or on the simulated clock, for a harness that has no executor.
//!
//! The generated crate has a `block_on` too, but its waker frees memory if the thread that it woke
//! has ended by then.

use std::fmt;
use std::future::Future;
use std::pin::pin;
use std::sync::atomic::{AtomicBool, Ordering::SeqCst};
use std::sync::Arc;
use std::task::{Context, Poll, Wake, Waker};
use std::thread::{self, Thread};

use crate::idle::idle;
use crate::spins::{Outer, Spins};
use crate::{Controller, TimeHasPassed};

/// Runs a future on this thread, which sleeps whenever the future does.
pub fn block_on<T>(future: impl Future<Output = T>) -> T {
    // Inside a driver, a spin that gave no answer would block the run for ever.
    let _outer = Outer::set_aside();
    let sleeper = Sleeper::new();
    let waker = Waker::from(sleeper.clone());
    let mut future = pin!(future);
    loop {
        if let Poll::Ready(result) = future.as_mut().poll(&mut Context::from_waker(&waker)) {
            return result;
        }
        while !sleeper.take_wakeup() {
            thread::park();
        }
    }
}

pub(crate) fn run<T>(
    controller: &Controller,
    limit: u64,
    driver: impl Future<Output = T>,
) -> Result<T, RunError> {
    let mut now = controller.now();
    if limit < now {
        return Err(RunError::TimeHasPassed(TimeHasPassed { time: limit, now }));
    }

    let sleeper = Sleeper::new();
    let waker = Waker::from(sleeper.clone());
    let mut spins = Spins::new(controller);
    let stopped_at = {
        let mut driver = pin!(driver);
        loop {
            let answer = spins.count(|| driver.as_mut().poll(&mut Context::from_waker(&waker)));
            if spins.are_too_many() {
                break controller.now();
            }
            if let Poll::Ready(result) = answer {
                return Ok(result);
            }
            if !sleeper.is_woken() {
                now = idle(controller, limit, now, || sleeper.is_woken())?;
            }
            // The next poll answers every wakeup so far. One that was left would cause another.
            sleeper.take_wakeup();
        }
    };

    // The driver has been dropped. If it was only lent, the spin that gave no answer lives on, and
    // can now begin again.
    controller.wake_due(controller.lock(), stopped_at);
    Err(RunError::Unfinished { now: stopped_at, reason: Reason::PolledWithoutSleeping })
}

/// Why a run didn't give its driver's result.
#[derive(Clone, Copy, Debug, PartialEq, Eq)]
pub enum RunError {
    /// The limit was earlier than the clock, so the driver wasn't started.
    TimeHasPassed(TimeHasPassed),
    /// The run gave up on its driver when the clock read `now`.
    Unfinished { now: u64, reason: Reason },
}

impl fmt::Display for RunError {
    fn fmt(&self, formatter: &mut fmt::Formatter) -> fmt::Result {
        match self {
            Self::TimeHasPassed(refusal) => refusal.fmt(formatter),
            Self::Unfinished { now, reason } => {
                write!(formatter, "the run is unfinished at {now} ns: {reason}")
            }
        }
    }
}

impl std::error::Error for RunError {}

/// Why a run is unfinished. If several apply, it's the first.
#[derive(Clone, Copy, Debug, PartialEq, Eq)]
pub enum Reason {
    /// While the clock stood still and the driver got no line, 1,000,000 of its waits and pauses
    /// ended without sleeping, and another would have.
    PolledWithoutSleeping,
    /// The clock is at or past the limit.
    LimitReached,
    /// A wait or pause could end, but hasn't been polled or dropped. It may be outside the run.
    ClockHeld,
}

impl fmt::Display for Reason {
    fn fmt(&self, formatter: &mut fmt::Formatter) -> fmt::Result {
        formatter.write_str(match self {
            Self::PolledWithoutSleeping => "its driver polled without sleeping",
            Self::LimitReached => "the clock had reached the limit",
            Self::ClockHeld => "the clock was held by a wait or pause that could end",
        })
    }
}

struct Sleeper {
    thread: Thread,
    /// The future's own code may park the thread too, and use up an `unpark`.
    is_woken: AtomicBool,
}

impl Sleeper {
    fn new() -> Arc<Self> {
        Arc::new(Self { thread: thread::current(), is_woken: AtomicBool::new(false) })
    }

    fn is_woken(&self) -> bool {
        self.is_woken.load(SeqCst)
    }

    fn take_wakeup(&self) -> bool {
        self.is_woken.swap(false, SeqCst)
    }
}

impl Wake for Sleeper {
    fn wake(self: Arc<Self>) {
        self.is_woken.store(true, SeqCst);
        self.thread.unpark();
    }
}
