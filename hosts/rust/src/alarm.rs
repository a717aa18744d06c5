//! Stands between a task's waker, which is the executor's code, and whatever wakes it.

use std::any::Any;
use std::panic::catch_unwind;
use std::sync::atomic::{AtomicU64, AtomicUsize, Ordering::Relaxed};
use std::sync::{Arc, MutexGuard};
use std::task::Waker;

use crate::{Controller, State};

/// Wakes the task that polled a wait or pause, at most once. Each poll sets a new one.
#[derive(Debug)]
pub(crate) struct Alarm {
    task: Waker,
    /// How many of its controller's alarms were set before it. This and `wakeup` are only used
    /// under the controller's lock, so their ordering is relaxed.
    number: AtomicU64,
    /// A packed `Wakeup`.
    wakeup: AtomicUsize,
}

/// How far an alarm has got with waking its task. It only ever moves down this list.
#[derive(Clone, Copy, PartialEq)]
pub(crate) enum Wakeup {
    ToCome,
    /// This thread is in the task's waker.
    UnderWay(ThreadMark),
    /// The waker has returned or panicked, or the alarm was canceled before it rang.
    Over,
}

impl Wakeup {
    /// No thread's mark is 0 or 1, since it's an address.
    fn pack(self) -> usize {
        match self {
            Self::ToCome => 0,
            Self::Over => 1,
            Self::UnderWay(ThreadMark(address)) => address,
        }
    }

    fn unpack(word: usize) -> Self {
        match word {
            0 => Self::ToCome,
            1 => Self::Over,
            address => Self::UnderWay(ThreadMark(address)),
        }
    }
}

impl Alarm {
    pub(crate) fn new(task: &Waker) -> Arc<Self> {
        let wakeup = AtomicUsize::new(Wakeup::ToCome.pack());
        Arc::new(Self { task: task.clone(), number: AtomicU64::new(0), wakeup })
    }

    pub(crate) fn number(&self) -> u64 {
        self.number.load(Relaxed)
    }

    pub(crate) fn set_number(&self, number: u64) {
        self.number.store(number, Relaxed);
    }

    pub(crate) fn wakeup(&self) -> Wakeup {
        Wakeup::unpack(self.wakeup.load(Relaxed))
    }

    fn set_wakeup(&self, wakeup: Wakeup) {
        self.wakeup.store(wakeup.pack(), Relaxed);
    }

    /// Wakes the task if that's still to come, and lets go of the lock meanwhile. If the waker
    /// panics, `on_panic` is given that.
    pub(crate) fn ring<'a>(
        &self,
        controller: &'a Controller,
        state: MutexGuard<'a, State>,
        on_panic: impl FnOnce(Box<dyn Any + Send>),
    ) -> MutexGuard<'a, State> {
        if self.wakeup() != Wakeup::ToCome {
            return state;
        }
        self.set_wakeup(Wakeup::UnderWay(ThreadMark::current()));
        drop(state);

        // It's woken by reference, since dropping a waker may free memory.
        catch_unwind(|| self.task.wake_by_ref()).unwrap_or_else(on_panic);

        let state = controller.lock();
        self.set_wakeup(Wakeup::Over);
        state.listeners.wake_all();
        state
    }

    /// Stops it from ringing. A wakeup that's under way stays so, since a run may wait for it.
    pub(crate) fn cancel(&self) {
        if self.wakeup() == Wakeup::ToCome {
            self.set_wakeup(Wakeup::Over);
        }
    }

    /// Drops it. A waker that panics then mustn't break a wait, which may be another task's, or may
    /// have taken a line.
    pub(crate) fn release(self: Arc<Self>) {
        _ = catch_unwind(|| drop(self));
    }
}

/// Tells a running thread from the others. `thread::current` may allocate, which a raise mustn't.
#[derive(Clone, Copy, Debug, PartialEq, Eq, PartialOrd, Ord)]
pub(crate) struct ThreadMark(usize);

impl ThreadMark {
    pub(crate) fn current() -> Self {
        thread_local!(static MARK: u8 = const { 0 });
        Self(MARK.with(|mark| std::ptr::from_ref(mark).addr()))
    }
}
