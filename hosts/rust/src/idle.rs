//! What a run does while its driver sleeps: it moves the clock, waits for a wakeup, or gives up.
//!
//! It must never give up on a good driver, which polls each wait and pause when it's woken. The
//! danger is that the clock is held by the driver's own wait, whose wakeup hasn't reached it yet.
//! That wait has an alarm, and under the lock its [`Wakeup`] is one of three things:
//!
//! - *To come.* The run rings it, and doesn't wait for the call that should have.
//! - *Under way.* The run sleeps until the waker returns, or the driver is woken.
//! - *Over.* Then the driver has been woken, or another wakeup that's under way will wake it.
//!
//! So a run only gives up if it finds no wakeup of the first two kinds, and *after that* finds its
//! driver still asleep.

use std::collections::BTreeMap;
use std::ops::Range;
use std::sync::{Arc, MutexGuard};
use std::thread::{self, Thread};

use crate::alarm::{Alarm, ThreadMark, Wakeup};
use crate::{Controller, Reason, RunError, State};

/// Moves the clock for a driver that's asleep, and returns its reading once the driver should be
/// polled again. That's when it's been woken, or the clock has moved on from `before`.
pub(crate) fn idle(
    controller: &Controller,
    limit: u64,
    before: u64,
    is_woken: impl Fn() -> bool,
) -> Result<u64, RunError> {
    let mut state = controller.lock();
    // No later alarm is the driver's. Each of these rings once, so busy threads can't keep it here.
    let numbers = state.alarms.alarms_so_far();
    loop {
        // A move is only refused if another thread has taken the clock past the limit.
        let now = state.move_toward(limit).unwrap_or_else(|passed| passed.now);
        if now.min(limit) > before {
            controller.wake_due(state, now);
            return Ok(now);
        }

        let backlog = backlog(&state, &numbers);
        match backlog {
            Backlog::ToCome => controller.wake_due(state, now),
            Backlog::UnderWay => listen(controller, state),
            Backlog::Nothing => drop(state),
        }
        if is_woken() {
            return Ok(now);
        }
        if backlog == Backlog::Nothing {
            // A move only stops short for a wait or pause that could end.
            let reason = if now >= limit { Reason::LimitReached } else { Reason::ClockHeld };
            return Err(RunError::Unfinished { now, reason });
        }
        state = controller.lock();
    }
}

/// The wakeups that may have yet to reach a run's driver.
#[derive(Clone, Copy, PartialEq)]
enum Backlog {
    /// A wait or pause could end, and the call that has to ring its alarm hasn't got to it.
    ToCome,
    /// A wait or pause could end, and another thread is still in a waker.
    UnderWay,
    Nothing,
}

/// `numbers` covers the alarms that may be the driver's.
fn backlog(state: &State, numbers: &Range<u64>) -> Backlog {
    let counts = |alarm: &&Arc<Alarm>| numbers.contains(&alarm.number());
    let mut due = state.alarms.for_causes(state.causes_met()).filter(counts).peekable();
    if due.peek().is_none() {
        return Backlog::Nothing;
    }
    if due.any(|alarm| alarm.wakeup() == Wakeup::ToCome) {
        return Backlog::ToCome;
    }

    // Any alarm may matter, since an executor may drop a wakeup for a task that another is still
    // waking. But a waker may itself be in a run, and runs mustn't wait for each other.
    let is_in_a_run = |thread| thread == ThreadMark::current() || state.listeners.has(thread);
    let is_awaited = |wakeup| matches!(wakeup, Wakeup::UnderWay(thread) if !is_in_a_run(thread));
    if state.alarms.all().filter(counts).any(|alarm| is_awaited(alarm.wakeup())) {
        Backlog::UnderWay
    } else {
        Backlog::Nothing
    }
}

/// Lets go of the lock, and sleeps until some wakeup is over, or the driver is woken.
fn listen(controller: &Controller, mut state: MutexGuard<State>) {
    state.listeners.0.insert(ThreadMark::current(), thread::current());
    drop(state);
    thread::park();
    controller.lock().listeners.0.remove(&ThreadMark::current());
}

/// The threads whose runs are asleep in [`listen`].
#[derive(Debug, Default)]
pub(crate) struct Listeners(BTreeMap<ThreadMark, Thread>);

impl Listeners {
    /// An alarm calls this as its waker returns.
    pub(crate) fn wake_all(&self) {
        self.0.values().for_each(Thread::unpark);
    }

    fn has(&self, thread: ThreadMark) -> bool {
        self.0.contains_key(&thread)
    }
}
