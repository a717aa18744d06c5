//! Carries the generated crate's wakeups to a wait's alarm. Only a wait with a real deadline, or
//! none, runs in that crate.

use std::future::Future;
use std::panic::catch_unwind;
use std::pin::Pin;
use std::sync::atomic::{AtomicBool, Ordering::SeqCst};
use std::sync::{Arc, Mutex, Weak};
use std::task::{Context, Poll, Wake, Waker};

use crate::alarm::Alarm;
use crate::{Controller, State};

/// The waker that the generated crate is given, in place of the task's own.
struct Relay {
    alarm: Arc<Alarm>,
    controller: Weak<Mutex<State>>,
    /// While this is true, the next wakeup clears it, and doesn't ring the alarm.
    is_polling: AtomicBool,
}

/// Polls a call of the generated crate until it ends or sleeps. Stet's runtime yields if its thread
/// is held up. Passing that on would let the driver's other futures go first, so a run would depend
/// on how busy the machine is.
pub(crate) fn poll<F: Future>(
    controller: &Controller,
    alarm: Arc<Alarm>,
    mut call: Pin<&mut F>,
) -> Poll<F::Output> {
    let controller = Arc::downgrade(&controller.0);
    let relay = Arc::new(Relay { alarm, controller, is_polling: AtomicBool::new(true) });
    let waker = Waker::from(relay.clone());
    loop {
        let answer = call.as_mut().poll(&mut Context::from_waker(&waker));
        if relay.is_polling.swap(false, SeqCst) || answer.is_ready() {
            return answer;
        }
        relay.is_polling.store(true, SeqCst);
    }
}

/// One thread of the generated crate's does this for every deadline in the process, so a panic has
/// to stop here. The panic hook has reported it by then.
impl Wake for Relay {
    fn wake(self: Arc<Self>) {
        if !self.is_polling.swap(false, SeqCst) {
            _ = catch_unwind(move || {
                if let Some(controller) = self.controller.upgrade().map(Controller) {
                    drop(self.alarm.ring(&controller, controller.lock(), drop));
                }
            });
        }
    }
}
