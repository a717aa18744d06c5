//! Stops a run whose driver polls without sleeping.
//!
//! Here a *poll* is a wait or pause that ends without sleeping, and with no line. A driver that
//! only polls never returns to its run, so the wait itself has to hold its answer back.

use std::cell::Cell;
use std::future::{poll_fn, Future};
use std::pin::pin;
use std::sync::{Arc, Mutex};
use std::task::Poll;

use crate::alarms::Cause;
use crate::{simulated, Controller, State, Wake};

/// How many polls a driver may make while the clock stands still and it gets no line.
const ALLOWED: u32 = 1_000_000;

thread_local! {
    /// The count of the run whose driver this thread is in.
    static CURRENT: Cell<Option<Polls>> = const { Cell::new(None) };

    /// How many lines this thread's waits have returned.
    static LINES: Cell<u64> = const { Cell::new(0) };
}

/// One run's count of its driver's polls.
#[derive(Clone, Copy)]
pub(crate) struct Polls {
    controller: *const Mutex<State>,
    /// The clock and `LINES` at the last poll. The count starts again when either changes.
    progress: (u64, u64),
    in_a_row: u32,
}

impl Polls {
    pub(crate) fn new(controller: &Controller) -> Self {
        Self { controller: Arc::as_ptr(&controller.0), progress: (0, 0), in_a_row: 0 }
    }

    /// Counts the polls that `driver` makes.
    pub(crate) fn count<T>(&mut self, driver: impl FnOnce() -> T) -> T {
        let _outer = Outer(CURRENT.replace(Some(*self)));
        let result = driver();
        *self = CURRENT.get().expect("whatever sets the count aside puts it back");
        result
    }

    /// Once this is true, it stays so.
    pub(crate) fn are_too_many(&self) -> bool {
        self.in_a_row > ALLOWED
    }

    fn current(controller: &Controller) -> Option<Self> {
        CURRENT.get().filter(|polls| polls.controller == Arc::as_ptr(&controller.0))
    }
}

/// A count that has been set aside, and is put back when this is dropped.
pub(crate) struct Outer(Option<Polls>);

impl Outer {
    pub(crate) fn set_aside() -> Self {
        Self(CURRENT.take())
    }
}

impl Drop for Outer {
    fn drop(&mut self) {
        CURRENT.set(self.0);
    }
}

/// Runs the wait or pause that `start` makes. A poll too many gives no answer in its run. It has
/// taken nothing, so it can start again if it's kept for longer.
pub(crate) async fn counted<F>(controller: &Controller, start: impl Fn() -> F) -> Wake
where
    F: Future<Output = Wake>,
{
    loop {
        let (mut wait, mut has_slept) = (pin!(start()), false);
        let wake = poll_fn(|context| {
            let answer = wait.as_mut().poll(context);
            has_slept |= answer.is_pending();
            answer
        })
        .await;
        match wake {
            Wake::Line(_) => LINES.set(LINES.get() + 1),
            Wake::Timeout if has_slept || add_poll(controller) => {}
            Wake::Timeout => {
                hold_back(controller).await;
                continue;
            }
        }
        return wake;
    }
}

/// Counts a poll, if it's a driver's, and returns false if it's one too many.
fn add_poll(controller: &Controller) -> bool {
    let Some(mut polls) = Polls::current(controller) else { return true };
    if !polls.are_too_many() {
        let progress = (controller.now(), LINES.get());
        polls.in_a_row = if progress == polls.progress { polls.in_a_row + 1 } else { 1 };
        polls.progress = progress;
        CURRENT.set(Some(polls));
    }
    !polls.are_too_many()
}

/// Sleeps until the run has ended. It holds the clock, as any wait that could end does.
async fn hold_back(controller: &Controller) {
    let now = controller.now();
    let look = |state: &mut State| match Polls::current(controller) {
        Some(polls) if polls.are_too_many() && state.now() == now => Poll::Pending,
        _ => Poll::Ready(()),
    };
    simulated::sleep(controller, &[Cause::Time(now)], look).await
}
