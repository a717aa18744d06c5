//! Stands between a task's waker, which is the executor's code, and whatever wakes it.

use std::any::Any;
use std::collections::BTreeMap;
use std::ops::{Range, RangeInclusive};
use std::panic::catch_unwind;
use std::sync::atomic::{AtomicU64, AtomicUsize, Ordering::Relaxed};
use std::sync::{Arc, MutexGuard};
use std::task::Waker;

use crate::{Controller, State};

/// Wakes the task that polled a wait or pause, at most once. Each poll sets a new one.
#[derive(Debug)]
pub(crate) struct Alarm {
    task: Waker,
    /// How many of its controller's alarms were set before it. This and `wakeup` are only used under
    /// the controller's lock, so their ordering is relaxed.
    number: AtomicU64,
    /// A packed `Wakeup`.
    wakeup: AtomicUsize,
}

/// How far an alarm has got with waking its task. It only ever moves down this list.
#[derive(Clone, Copy, PartialEq)]
pub(crate) enum Wakeup {
    ToCome,
    /// This thread is in the task's waker.
    UnderWay(ThreadMark),
    /// The waker has returned or panicked, or the alarm was canceled before it rang.
    Over,
}

impl Wakeup {
    /// No thread's mark is 0 or 1, since it's an address.
    fn pack(self) -> usize {
        match self {
            Self::ToCome => 0,
            Self::Over => 1,
            Self::UnderWay(ThreadMark(address)) => address,
        }
    }

    fn unpack(word: usize) -> Self {
        match word {
            0 => Self::ToCome,
            1 => Self::Over,
            address => Self::UnderWay(ThreadMark(address)),
        }
    }
}

impl Alarm {
    pub(crate) fn new(task: &Waker) -> Arc<Self> {
        let wakeup = AtomicUsize::new(Wakeup::ToCome.pack());
        Arc::new(Self { task: task.clone(), number: AtomicU64::new(0), wakeup })
    }

    pub(crate) fn number(&self) -> u64 {
        self.number.load(Relaxed)
    }

    pub(crate) fn wakeup(&self) -> Wakeup {
        Wakeup::unpack(self.wakeup.load(Relaxed))
    }

    fn set_wakeup(&self, wakeup: Wakeup) {
        self.wakeup.store(wakeup.pack(), Relaxed);
    }

    /// Wakes the task if that's still to come, and lets go of the lock meanwhile. If the waker
    /// panics, `on_panic` is given that.
    pub(crate) fn ring<'a>(
        &self,
        controller: &'a Controller,
        state: MutexGuard<'a, State>,
        on_panic: impl FnOnce(Box<dyn Any + Send>),
    ) -> MutexGuard<'a, State> {
        if self.wakeup() != Wakeup::ToCome {
            return state;
        }
        self.set_wakeup(Wakeup::UnderWay(ThreadMark::current()));
        drop(state);

        // It's woken by reference, since dropping a waker may free memory.
        catch_unwind(|| self.task.wake_by_ref()).unwrap_or_else(on_panic);

        let state = controller.lock();
        self.set_wakeup(Wakeup::Over);
        state.listeners.wake_all();
        state
    }

    /// Stops it from ringing. A wakeup that's under way stays so, since a run may be waiting for it.
    pub(crate) fn cancel(&self) {
        if self.wakeup() == Wakeup::ToCome {
            self.set_wakeup(Wakeup::Over);
        }
    }

    /// Drops it. A waker that panics then mustn't break a wait, which may be another task's, or may
    /// have taken a line.
    pub(crate) fn release(self: Arc<Self>) {
        _ = catch_unwind(|| drop(self));
    }
}

/// Tells a running thread from the others. `thread::current` may allocate, which a raise mustn't.
#[derive(Clone, Copy, Debug, PartialEq, Eq, PartialOrd, Ord)]
pub(crate) struct ThreadMark(usize);

impl ThreadMark {
    pub(crate) fn current() -> Self {
        thread_local!(static MARK: u8 = const { 0 });
        Self(MARK.with(|mark| std::ptr::from_ref(mark).addr()))
    }
}

/// What a waiter sleeps until.
#[derive(Clone, Copy, Debug, PartialEq, Eq, PartialOrd, Ord)]
pub(crate) enum Cause {
    /// Some line is ready.
    Line,
    /// The simulated clock has reached this time.
    Time(u64),
}

/// The alarms of one controller's waits and pauses. Each has one from its first poll until it ends,
/// even once that has rung, so these are also what holds the clock.
///
/// A device rings one outside the lock, so its wait may end meanwhile. The device mustn't be left
/// to free it, so an alarm is kept here until nobody else holds it.
#[derive(Debug, Default)]
pub(crate) struct Alarms {
    by_cause: BTreeMap<(Cause, u64), Arc<Alarm>>,
    retired: Vec<Arc<Alarm>>,
    next_waiter: u64,
    next_alarm: u64,
}

impl Alarms {
    pub(crate) fn new_waiter(&mut self) -> u64 {
        self.next_waiter += 1;
        self.next_waiter - 1
    }

    pub(crate) fn waiters_so_far(&self) -> Range<u64> {
        0..self.next_waiter
    }

    pub(crate) fn alarms_so_far(&self) -> Range<u64> {
        0..self.next_alarm
    }

    pub(crate) fn is_line_awaited(&self) -> bool {
        self.by_cause.range(..(Cause::Time(0), 0)).next().is_some()
    }

    pub(crate) fn earliest_time(&self) -> Option<u64> {
        self.by_cause.range((Cause::Time(0), 0)..).find_map(|((cause, _), _)| match cause {
            Cause::Time(time) => Some(*time),
            Cause::Line => None,
        })
    }

    /// Returns the first of these waiters' alarms that's set for `cause`, and moves the range on
    /// past it.
    pub(crate) fn next_set(&self, cause: Cause, waiters: &mut Range<u64>) -> Option<Arc<Alarm>> {
        let mut alarms = self.by_cause.range((cause, waiters.start)..(cause, waiters.end));
        let ((_, waiter), alarm) = alarms.find(|(_, alarm)| alarm.wakeup() == Wakeup::ToCome)?;
        waiters.start = waiter + 1;
        Some(alarm.clone())
    }

    /// Returns the alarms that are set for these causes.
    pub(crate) fn for_causes(
        &self,
        causes: RangeInclusive<Cause>,
    ) -> impl Iterator<Item = &Arc<Alarm>> {
        let keys = (*causes.start(), 0)..=(*causes.end(), u64::MAX);
        self.by_cause.range(keys).map(|(_, alarm)| alarm)
    }

    /// Returns every alarm, including those that have been replaced and may still be ringing.
    pub(crate) fn all(&self) -> impl Iterator<Item = &Arc<Alarm>> {
        self.by_cause.values().chain(&self.retired)
    }

    /// Replaces or removes a waiter's alarm, whose causes are the same each time. Returns the
    /// alarms that can now be freed.
    #[must_use = "they have to be dropped outside the lock"]
    pub(crate) fn replace(
        &mut self,
        waiter: u64,
        causes: &[Cause],
        alarm: Option<&Arc<Alarm>>,
    ) -> Vec<Arc<Alarm>> {
        if let Some(alarm) = alarm {
            alarm.number.store(self.next_alarm, Relaxed);
            self.next_alarm += 1;
        }
        let mut replaced = None;
        for &cause in causes {
            replaced = match alarm {
                Some(alarm) => self.by_cause.insert((cause, waiter), alarm.clone()),
                None => self.by_cause.remove(&(cause, waiter)),
            };
        }
        if let Some(replaced) = replaced {
            // The generated crate may still have it, and would ring it as the sleep ends.
            replaced.cancel();
            self.retired.push(replaced);
        }
        let (unused, held) =
            self.retired.drain(..).partition(|alarm| Arc::strong_count(alarm) == 1);
        self.retired = held;
        unused
    }
}

/// One wait's or pause's place among a controller's alarms, which it gives up when it's dropped.
pub(crate) struct Place<'a> {
    controller: &'a Controller,
    waiter: u64,
    causes: &'a [Cause],
}

impl<'a> Place<'a> {
    pub(crate) fn new(controller: &'a Controller, causes: &'a [Cause]) -> Self {
        Self { controller, waiter: controller.lock().alarms.new_waiter(), causes }
    }

    /// Replaces or removes its alarm, and lets go of the lock.
    pub(crate) fn set(&self, mut state: MutexGuard<State>, alarm: Option<&Arc<Alarm>>) {
        let unused = state.alarms.replace(self.waiter, self.causes, alarm);
        drop(state);
        unused.into_iter().for_each(Alarm::release);
    }
}

impl Drop for Place<'_> {
    fn drop(&mut self) {
        self.set(self.controller.lock(), None);
    }
}
