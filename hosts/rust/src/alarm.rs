//! Stands between a task's waker, which is the executor's code, and whatever wakes it.

use std::collections::BTreeMap;
use std::future::Future;
use std::ops::Range;
use std::panic::catch_unwind;
use std::pin::Pin;
use std::sync::atomic::{AtomicBool, Ordering::SeqCst};
use std::sync::{Arc, MutexGuard};
use std::task::{Context, Poll, Wake, Waker};

use crate::{Controller, State};

/// Wakes the task that polled a wait, at most once. Each poll sets a new one.
#[derive(Debug)]
pub(crate) struct Alarm {
    task: Waker,
    is_set: AtomicBool,
    /// While this is true, the generated crate's next wakeup clears it, and doesn't reach the task.
    is_polling: AtomicBool,
}

impl Alarm {
    pub(crate) fn new(task: &Waker) -> Arc<Self> {
        Arc::new(Self {
            task: task.clone(),
            is_set: AtomicBool::new(true),
            is_polling: AtomicBool::new(false),
        })
    }

    pub(crate) fn ring(&self) {
        if self.is_set.swap(false, SeqCst) {
            // It's woken by reference, since dropping a waker may free memory.
            self.task.wake_by_ref();
        }
    }

    /// Polls a call of the generated crate until it ends or sleeps. Stet's runtime yields if its
    /// thread is held up. Passing that on would let the driver's other futures go first, so a run
    /// would depend on how busy the machine is.
    pub(crate) fn poll<F: Future>(self: Arc<Self>, mut call: Pin<&mut F>) -> Poll<F::Output> {
        let waker = Waker::from(self.clone());
        loop {
            self.is_polling.store(true, SeqCst);
            let answer = call.as_mut().poll(&mut Context::from_waker(&waker));
            if self.is_polling.swap(false, SeqCst) || answer.is_ready() {
                return answer;
            }
        }
    }

    /// Drops it. A waker that panics then mustn't break a wait, which may be another task's, or may
    /// have taken a line.
    pub(crate) fn release(self: Arc<Self>) {
        _ = catch_unwind(|| drop(self));
    }
}

/// This is how the generated crate wakes a task. One thread of its own does that for every deadline
/// in the process, so a panic has to stop here. The panic hook has reported it by then.
impl Wake for Alarm {
    fn wake(self: Arc<Self>) {
        if !self.is_polling.swap(false, SeqCst) {
            _ = catch_unwind(move || self.ring());
        }
    }
}

/// What a waiter sleeps until.
#[derive(Clone, Copy, Debug, PartialEq, Eq, PartialOrd, Ord)]
pub(crate) enum Cause {
    /// Some line is ready.
    Line,
    /// The simulated clock has reached this time.
    Time(u64),
}

/// The alarms of one controller's waits and pauses. Each has one from its first poll until it ends,
/// even once that has rung, so these are also what holds the clock.
///
/// A device rings one outside the lock, so its wait may end meanwhile. The device mustn't be left
/// to free it, so an alarm is kept here until nobody else holds it.
#[derive(Debug, Default)]
pub(crate) struct Alarms {
    by_cause: BTreeMap<(Cause, u64), Arc<Alarm>>,
    retired: Vec<Arc<Alarm>>,
    next_waiter: u64,
}

impl Alarms {
    pub(crate) fn new_waiter(&mut self) -> u64 {
        self.next_waiter += 1;
        self.next_waiter - 1
    }

    pub(crate) fn waiters_so_far(&self) -> Range<u64> {
        0..self.next_waiter
    }

    pub(crate) fn is_line_awaited(&self) -> bool {
        self.by_cause.range(..(Cause::Time(0), 0)).next().is_some()
    }

    pub(crate) fn earliest_time(&self) -> Option<u64> {
        self.by_cause.range((Cause::Time(0), 0)..).find_map(|((cause, _), _)| match cause {
            Cause::Time(time) => Some(*time),
            Cause::Line => None,
        })
    }

    /// Returns the first of these waiters' alarms that's set for `cause`, and moves the range on
    /// past it.
    pub(crate) fn next_set(&self, cause: Cause, waiters: &mut Range<u64>) -> Option<Arc<Alarm>> {
        let mut alarms = self.by_cause.range((cause, waiters.start)..(cause, waiters.end));
        let ((_, waiter), alarm) = alarms.find(|(_, alarm)| alarm.is_set.load(SeqCst))?;
        waiters.start = waiter + 1;
        Some(alarm.clone())
    }

    /// Replaces or removes a waiter's alarm, whose causes are the same each time. Returns the
    /// alarms that can now be freed.
    #[must_use = "they have to be dropped outside the lock"]
    pub(crate) fn replace(
        &mut self,
        waiter: u64,
        causes: &[Cause],
        alarm: Option<&Arc<Alarm>>,
    ) -> Vec<Arc<Alarm>> {
        let mut replaced = None;
        for &cause in causes {
            replaced = match alarm {
                Some(alarm) => self.by_cause.insert((cause, waiter), alarm.clone()),
                None => self.by_cause.remove(&(cause, waiter)),
            };
        }
        if let Some(replaced) = replaced {
            // The generated crate may still have it, and would ring it as the sleep ends.
            replaced.is_set.store(false, SeqCst);
            self.retired.push(replaced);
        }
        let (unused, held) =
            self.retired.drain(..).partition(|alarm| Arc::strong_count(alarm) == 1);
        self.retired = held;
        unused
    }
}

/// One wait's or pause's place among a controller's alarms, which it gives up when it's dropped.
pub(crate) struct Place<'a> {
    controller: &'a Controller,
    waiter: u64,
    causes: &'a [Cause],
}

impl<'a> Place<'a> {
    pub(crate) fn new(controller: &'a Controller, causes: &'a [Cause]) -> Self {
        Self { controller, waiter: controller.lock().alarms.new_waiter(), causes }
    }

    /// Replaces or removes its alarm, and lets go of the lock.
    pub(crate) fn set(&self, mut state: MutexGuard<State>, alarm: Option<&Arc<Alarm>>) {
        let unused = state.alarms.replace(self.waiter, self.causes, alarm);
        drop(state);
        unused.into_iter().for_each(Alarm::release);
    }
}

impl Drop for Place<'_> {
    fn drop(&mut self) {
        self.set(self.controller.lock(), None);
    }
}
