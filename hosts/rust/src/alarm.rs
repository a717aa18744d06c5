//! Stands between a task's waker, which is the executor's code, and whatever wakes it.

use std::collections::BTreeMap;
use std::ops::Range;
use std::panic::catch_unwind;
use std::sync::atomic::{AtomicBool, Ordering::SeqCst};
use std::sync::Arc;
use std::task::{Wake, Waker};

/// Wakes the task that polled a wait, at most once. Each poll sets a new one.
#[derive(Debug)]
pub(crate) struct Alarm {
    task: Waker,
    is_set: AtomicBool,
}

impl Alarm {
    pub(crate) fn new(task: &Waker) -> Arc<Self> {
        Arc::new(Self { task: task.clone(), is_set: AtomicBool::new(true) })
    }

    pub(crate) fn ring(&self) {
        if self.is_set.swap(false, SeqCst) {
            // It's woken by reference, since dropping a waker may free memory.
            self.task.wake_by_ref();
        }
    }
}

/// This is how the generated crate wakes a task. One thread of its own does that for every deadline
/// in the process, so a panic has to stop here. The panic hook has reported it by then.
impl Wake for Alarm {
    fn wake(self: Arc<Self>) {
        _ = catch_unwind(move || self.ring());
    }
}

/// The alarms of one controller's waits.
///
/// A device rings one outside the lock, so its wait may end meanwhile. The device mustn't be left
/// to free it, so an alarm is kept here until nobody else holds it.
#[derive(Debug, Default)]
pub(crate) struct Alarms {
    by_waiter: BTreeMap<u64, Arc<Alarm>>,
    retired: Vec<Arc<Alarm>>,
    next_waiter: u64,
}

impl Alarms {
    pub(crate) fn new_waiter(&mut self) -> u64 {
        self.next_waiter += 1;
        self.next_waiter - 1
    }

    pub(crate) fn waiters_so_far(&self) -> Range<u64> {
        0..self.next_waiter
    }

    /// A wait has an alarm from its first poll until it ends, even once that has rung.
    pub(crate) fn is_line_awaited(&self) -> bool {
        !self.by_waiter.is_empty()
    }

    /// Returns the first of these waiters' alarms that's set, and moves the range on past it.
    pub(crate) fn next_set(&self, waiters: &mut Range<u64>) -> Option<Arc<Alarm>> {
        let (waiter, alarm) =
            self.by_waiter.range(waiters.clone()).find(|(_, alarm)| alarm.is_set.load(SeqCst))?;
        waiters.start = waiter + 1;
        Some(alarm.clone())
    }

    /// Replaces or removes a waiter's alarm. Returns the alarms that can now be freed.
    #[must_use = "they have to be dropped outside the lock"]
    pub(crate) fn replace(&mut self, waiter: u64, alarm: Option<Arc<Alarm>>) -> Vec<Arc<Alarm>> {
        let replaced = match alarm {
            Some(alarm) => self.by_waiter.insert(waiter, alarm),
            None => self.by_waiter.remove(&waiter),
        };
        if let Some(replaced) = replaced {
            // The generated crate may still have it, and would ring it as the sleep ends.
            replaced.is_set.store(false, SeqCst);
            self.retired.push(replaced);
        }
        let (unused, held) =
            self.retired.drain(..).partition(|alarm| Arc::strong_count(alarm) == 1);
        self.retired = held;
        unused
    }
}
