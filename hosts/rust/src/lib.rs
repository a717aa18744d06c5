//! A simulated interrupt controller, which a test harness's devices and drivers share.
//!
//! Two crates that are generated from Stet hold the proved rules: one for the lines and the
//! simulated clock, and one for a wait with a real deadline, or none. This crate is only tested. It
//! puts the controller behind a lock, wakes tasks, and adds pauses and runs.
//!
//! - `waiter` and `relay` run a wait in real time. `simulated` has the waits and pauses on the
//!   simulated clock, and `ending` has the loop that they all share.
//! - Each one keeps a `place` among its controller's `alarms`, where an `alarm` wakes its task.
//! - `executor` has [`block_on`] and runs. `idle` decides when a run gives up on a driver that's
//!   asleep, and `spins` stops one that never sleeps.
#![forbid(unsafe_code)]

mod alarm;
mod alarms;
mod ending;
mod executor;
mod idle;
mod place;
mod relay;
mod simulated;
mod spins;
mod waiter;

use std::future::Future;
use std::ops::RangeInclusive;
use std::panic::resume_unwind;
use std::sync::{Arc, Mutex, MutexGuard, PoisonError};
use std::time::Instant;

use alarms::{Alarms, Cause};
pub use executor::{block_on, Reason, RunError};
use idle::Listeners;
use spins::counted;
use stet_interrupts::stet::Error;
pub use stet_interrupts::ControllerScheduleFailure as ScheduleError;
pub use stet_interrupts::ControllerSetFollowUpDelayFailure as DelayError;
pub use stet_interrupts::{stet::CallError, Acknowledgment};
pub use stet_interrupts::{NoSuchLine, TimeHasPassed, ZeroDelay, ZeroPeriod};
pub use stet_waiting::Wake;

/// The library is proved not to panic, so a call only stops for want of stack, memory or threads.
const STOPPED: &str = "a call of the interrupt controller was stopped";

/// An interrupt controller. Clones refer to the same one, and can be used from any thread.
///
/// In the pending word and the mask word, bit n stands for line n. A time that's a `u64` is in
/// nanoseconds on the controller's simulated clock.
#[derive(Clone, Debug)]
pub struct Controller(Arc<Mutex<State>>);

#[derive(Debug)]
struct State {
    lines: stet_interrupts::Controller,
    alarms: Alarms,
    listeners: Listeners,
}

impl State {
    fn has_ready_line(&self) -> bool {
        self.lines.has_ready_line().expect(STOPPED)
    }

    fn now(&self) -> u64 {
        self.lines.now().expect(STOPPED)
    }

    /// Returns the causes for which a wait or pause could end now.
    fn causes_met(&self) -> RangeInclusive<Cause> {
        let first = if self.has_ready_line() { Cause::Line } else { Cause::Time(0) };
        first..=Cause::Time(self.now())
    }

    fn move_toward(&mut self, time: u64) -> Result<u64, TimeHasPassed> {
        let Self { lines, alarms, .. } = self;
        lines.move_toward(time, alarms.is_line_awaited(), alarms.earliest_time()).map_err(refusal)
    }
}

impl Controller {
    /// Makes a controller with 1 to 64 lines, numbered from 0. None is pending or masked.
    pub fn new(line_count: u8) -> Result<Self, CallError> {
        let lines = stet_interrupts::Controller::new(line_count)?;
        let state = State { lines, alarms: Alarms::default(), listeners: Listeners::default() };
        Ok(Self(Arc::new(Mutex::new(state))))
    }

    /// Makes a line pending, even if it's masked.
    pub fn raise(&self, line: u8) -> Result<(), NoSuchLine> {
        self.change(|lines| lines.raise(line)).map_err(refusal)
    }

    /// Masks one line, which stays pending if it was.
    pub fn mask(&self, line: u8) -> Result<(), NoSuchLine> {
        self.change(|lines| lines.mask(line)).map_err(refusal)
    }

    /// Unmasks one line.
    pub fn unmask(&self, line: u8) -> Result<(), NoSuchLine> {
        self.change(|lines| lines.unmask(line)).map_err(refusal)
    }

    /// Replaces the mask word. A bit that's set masks its line.
    pub fn set_mask(&self, word: u64) {
        self.change(|lines| lines.set_mask(word)).expect(STOPPED)
    }

    /// Clears a line's pending bit, and says whether that discarded a raise that no wait returned.
    /// If the line was pending, this may start a [follow-up](Self::set_follow_up_delay).
    pub fn acknowledge(&self, line: u8) -> Result<Acknowledgment, NoSuchLine> {
        self.change(|lines| lines.acknowledge(line)).map_err(refusal)
    }

    /// Returns the pending word, which includes masked lines.
    pub fn pending_word(&self) -> u64 {
        self.lock().lines.pending_word().expect(STOPPED)
    }

    /// Returns the mask word.
    pub fn mask_word(&self) -> u64 {
        self.lock().lines.mask_word().expect(STOPPED)
    }

    /// Sleeps until a line is pending, unmasked and not delivered since it was raised, and returns
    /// the lowest such line. Dropping the future takes no line.
    pub async fn wait(&self) -> u8 {
        match counted(self, || waiter::wait(self, None)).await {
            Wake::Line(line) => line,
            Wake::Timeout => unreachable!("a wait with no deadline timed out"),
        }
    }

    /// Like [`wait`](Self::wait), but gives up once `deadline` passes. A line that's ready at the
    /// start is returned whatever the deadline, so with one in the past, this never sleeps.
    pub async fn wait_until(&self, deadline: Instant) -> Wake {
        counted(self, || waiter::wait(self, Some(deadline))).await
    }

    /// Like [`wait_until`](Self::wait_until), with a deadline on the simulated clock. If a raise
    /// falls exactly on it while the wait sleeps, the wait times out and leaves the line.
    pub async fn wait_until_simulated(&self, deadline: u64) -> Wake {
        counted(self, || simulated::wait(self, deadline)).await
    }

    /// Sleeps until the simulated clock reaches `time`. It takes no line, and no line wakes it.
    pub async fn pause_until(&self, time: u64) {
        counted(self, || simulated::pause(self, time)).await
    }

    /// Reads the simulated clock, which starts at 0 and only changes when it's moved.
    pub fn now(&self) -> u64 {
        self.lock().now()
    }

    /// Raises a line when the clock reaches `time`, or at once if it's there now.
    pub fn schedule(&self, line: u8, time: u64) -> Result<(), ScheduleError> {
        self.change(|lines| lines.schedule(line, time, None)).map_err(refusal)
    }

    /// Like [`schedule`](Self::schedule), and again after each `period` until the clock ends.
    pub fn schedule_repeating(
        &self,
        line: u8,
        time: u64,
        period: u64,
    ) -> Result<(), ScheduleError> {
        self.change(|lines| lines.schedule(line, time, Some(period))).map_err(refusal)
    }

    /// Has a line raised again `delay` after each acknowledgment that finds it pending, unless such
    /// a follow-up is still to come. One that has started is left as it is.
    pub fn set_follow_up_delay(&self, line: u8, delay: u64) -> Result<(), DelayError> {
        self.change(|lines| lines.set_follow_up_delay(line, Some(delay))).map_err(refusal)
    }

    /// Removes a line's follow-up delay, if it has one. A follow-up that has started still comes.
    pub fn remove_follow_up_delay(&self, line: u8) -> Result<(), NoSuchLine> {
        let outcome = self.change(|lines| lines.set_follow_up_delay(line, None));
        outcome.map_err(|error| match refusal(error) {
            DelayError::NoSuchLine(reason) => reason,
            DelayError::ZeroDelay(_) => unreachable!("no delay was refused as a delay of 0"),
        })
    }

    /// Removes all of a line's future raises, including a follow-up. It stays pending if it was,
    /// and keeps its follow-up delay.
    pub fn cancel(&self, line: u8) -> Result<(), NoSuchLine> {
        self.change(|lines| lines.cancel(line)).map_err(refusal)
    }

    /// Moves the clock toward `time`, and returns the time reached. It stops at the first moment
    /// when a wait or pause that's under way could end, and wakes its task. The clock goes no
    /// further while that holds.
    pub fn move_toward(&self, time: u64) -> Result<u64, TimeHasPassed> {
        let mut state = self.lock();
        let reached = state.move_toward(time)?;
        self.wake_due(state, reached);
        Ok(reached)
    }

    /// Runs a driver on this thread, and moves the clock toward `limit` whenever the driver is
    /// asleep. Once it's asleep and the clock can go no further, it's dropped, and the run is
    /// unfinished. So it is if the driver [spins for too long](Reason::PolledWithoutSleeping).
    ///
    /// It may wait for another thread to finish waking a task, but never for a call that's yet to
    /// be made, or for a real deadline.
    pub fn run<T>(&self, limit: u64, driver: impl Future<Output = T>) -> Result<T, RunError> {
        executor::run(self, limit, driver)
    }

    fn change<T>(&self, edit: impl FnOnce(&mut stet_interrupts::Controller) -> T) -> T {
        let mut state = self.lock();
        let result = edit(&mut state.lines);
        self.wake_all(state, &[Cause::Line]);
        result
    }

    /// Wakes every wait and pause that could end. The clock has passed none of their times.
    fn wake_due<'a>(&'a self, state: MutexGuard<'a, State>, now: u64) {
        self.wake_all(state, &[Cause::Line, Cause::Time(now)]);
    }

    /// Wakes those that sleep until one of `causes`. That's every wait while a line is ready, since
    /// any one may time out or be dropped before it takes the line. If a waker panics, the rest are
    /// still woken before the panic carries on.
    fn wake_all<'a>(&'a self, mut state: MutexGuard<'a, State>, causes: &[Cause]) {
        let mut first_panic = None;
        for &cause in causes {
            let mut waiters = state.alarms.waiters_so_far();
            while cause != Cause::Line || state.has_ready_line() {
                let Some(alarm) = state.alarms.next_to_ring(cause, &mut waiters) else { break };
                state = alarm.ring(self, state, |panic| _ = first_panic.get_or_insert(panic));
            }
        }
        drop(state);
        if let Some(panic) = first_panic {
            resume_unwind(panic);
        }
    }

    /// No waker may be cloned, woken or dropped under this lock. That runs the executor's code,
    /// which may use the controller, or wait for a thread that does.
    fn lock(&self) -> MutexGuard<'_, State> {
        // No panic leaves the state half changed, and a second one would hide the first.
        self.0.lock().unwrap_or_else(PoisonError::into_inner)
    }
}

fn refusal<Reason>(error: Error<Reason>) -> Reason {
    error.failed_or_else(|stop| panic!("{STOPPED}: {stop}"))
}

/// Runs the README's examples as tests.
#[cfg(doctest)]
#[doc = include_str!("../../../README.md")]
struct Readme;
