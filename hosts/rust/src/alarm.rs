//! Stands between a task's waker, which is the executor's code, and whatever wakes it.

use std::panic::catch_unwind;
use std::sync::atomic::{AtomicBool, Ordering::SeqCst};
use std::sync::Arc;
use std::task::{Wake, Waker};

/// Wakes the task that polled a wait, at most once. Each poll sets a new one.
#[derive(Debug)]
pub(crate) struct Alarm {
    task: Waker,
    is_set: AtomicBool,
}

impl Alarm {
    pub(crate) fn new(task: &Waker) -> Arc<Self> {
        Arc::new(Self { task: task.clone(), is_set: AtomicBool::new(true) })
    }

    pub(crate) fn turn_off(&self) {
        self.is_set.store(false, SeqCst);
    }

    pub(crate) fn ring(&self) {
        if self.is_set.swap(false, SeqCst) {
            // It's woken by reference, since dropping a waker may free memory.
            self.task.wake_by_ref();
        }
    }
}

/// This is how the generated crate wakes a task. One thread of its own does that for every deadline
/// in the process, so a panic has to stop here. The panic hook has reported it by then.
impl Wake for Alarm {
    fn wake(self: Arc<Self>) {
        _ = catch_unwind(move || self.ring());
    }
}
