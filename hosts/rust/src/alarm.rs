//! Stands between a task's waker, which is the executor's code, and whatever wakes it.

use std::panic::catch_unwind;
use std::sync::Arc;
use std::task::{Wake, Waker};

/// Wakes the task that polled a wait.
#[derive(Debug)]
pub(crate) struct Alarm {
    task: Waker,
}

impl Alarm {
    pub(crate) fn new(task: &Waker) -> Arc<Self> {
        Arc::new(Self { task: task.clone() })
    }

    pub(crate) fn ring(&self) {
        // It's woken by reference, since dropping a waker may free memory.
        self.task.wake_by_ref();
    }
}

/// This is how the generated crate wakes a task. One thread of its own does that for every deadline
/// in the process, so a panic has to stop here. The panic hook has reported it by then.
impl Wake for Alarm {
    fn wake(self: Arc<Self>) {
        _ = catch_unwind(move || self.ring());
    }
}
