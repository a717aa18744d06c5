//! Wakers that run a test's code as they're used.

use std::future::Future;
use std::mem::ManuallyDrop;
use std::pin::Pin;
use std::sync::mpsc::{channel, Receiver};
use std::sync::{Arc, Mutex};
use std::task::{RawWaker, RawWakerVTable, Waker};
use std::thread::sleep;
use std::time::Duration;

use interrupts::Controller;

use super::poll_with;

#[derive(Clone, Copy, Debug, PartialEq)]
pub enum Use {
    Clone,
    Wake,
    Drop,
}

/// Makes a waker that calls `hook` whenever it, or a clone of it, is used.
pub fn waker_with<F: Fn(Use) + Send + Sync + 'static>(hook: F) -> Waker {
    fn raw<F: Fn(Use)>(hook: Arc<F>) -> RawWaker {
        let table = &const {
            RawWakerVTable::new(
                |data| raw(Arc::clone(&call::<F>(data, Use::Clone))),
                |data| drop(ManuallyDrop::into_inner(call::<F>(data, Use::Wake))),
                |data| _ = call::<F>(data, Use::Wake),
                |data| drop(ManuallyDrop::into_inner(call::<F>(data, Use::Drop))),
            )
        };
        RawWaker::new(Arc::into_raw(hook).cast(), table)
    }

    fn call<F: Fn(Use)>(data: *const (), how: Use) -> ManuallyDrop<Arc<F>> {
        // SAFETY: `data` came from `raw`, and each waker gives up its count once.
        let hook = ManuallyDrop::new(unsafe { Arc::from_raw(data.cast::<F>()) });
        hook(how);
        hook
    }

    // SAFETY: The table's functions keep RawWaker's contract, and the hook is Send and Sync.
    unsafe { Waker::from_raw(raw(Arc::new(hook))) }
}

/// Makes a waker that only acts when it's woken.
pub fn on_wake(act: impl Fn() + Send + Sync + 'static) -> Waker {
    waker_with(move |how| {
        if how == Use::Wake {
            act();
        }
    })
}

pub fn broken_waker() -> Waker {
    on_wake(|| panic!("this waker is broken"))
}

/// Makes a waker that holds up the thread that wakes it, and then acts. The receiver hears when a
/// thread has come in.
pub fn slow_waker(
    delay: Duration,
    act: impl Fn() + Send + Sync + 'static,
) -> (Waker, Receiver<()>) {
    let (enter, entered) = channel();
    let waker = on_wake(move || {
        enter.send(()).unwrap();
        sleep(delay);
        act();
    });
    (waker, entered)
}

type Wait = Pin<Box<dyn Future<Output = u8> + Send>>;

/// A wait that its own waker can drop.
pub struct DoomedWait(Arc<Mutex<Option<Wait>>>);

impl DoomedWait {
    pub fn new(controller: &Controller) -> Self {
        let driver = controller.clone();
        Self(Arc::new(Mutex::new(Some(Box::pin(async move { driver.wait().await })))))
    }

    /// Makes a waker that drops the wait when it's woken.
    pub fn dropper(&self) -> Waker {
        let wait = self.0.clone();
        on_wake(move || *wait.lock().unwrap() = None)
    }

    /// Polls the wait, and expects it to go to sleep.
    pub fn sleep_with(&self, waker: &Waker) {
        assert!(poll_with(self.0.lock().unwrap().as_mut().unwrap().as_mut(), waker).is_pending());
    }

    pub fn is_dropped(&self) -> bool {
        self.0.lock().unwrap().is_none()
    }
}
