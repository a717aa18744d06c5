//! Stops a run whose driver never sleeps, with [`PolledWithoutSleeping`].
//!
//! A *spin* is a wait or pause that ends without sleeping, and with no line. A driver that only
//! spins never returns to its run, so the wait itself has to hold its answer back.
//!
//! [`PolledWithoutSleeping`]: crate::Reason::PolledWithoutSleeping

use std::cell::Cell;
use std::future::Future;
use std::sync::{Arc, Mutex};
use std::task::Poll;

use crate::alarms::Cause;
use crate::ending::Ending;
use crate::{simulated, Controller, State, Wake};

/// How many spins a driver may make while the clock stands still and it gets no line.
const ALLOWED: u32 = 1_000_000;

thread_local! {
    /// The count of the run whose driver this thread is in.
    static CURRENT: Cell<Option<Spins>> = const { Cell::new(None) };

    /// How many lines this thread's waits have returned.
    static LINES: Cell<u64> = const { Cell::new(0) };
}

/// One run's count of its driver's spins.
#[derive(Clone, Copy)]
pub(crate) struct Spins {
    controller: *const Mutex<State>,
    /// The clock and `LINES` at the last spin. The count starts again when either changes.
    progress: (u64, u64),
    in_a_row: u32,
}

impl Spins {
    pub(crate) fn new(controller: &Controller) -> Self {
        Self { controller: Arc::as_ptr(&controller.0), progress: (0, 0), in_a_row: 0 }
    }

    /// Counts the spins that `driver` makes.
    pub(crate) fn count<T>(&mut self, driver: impl FnOnce() -> T) -> T {
        let _outer = Outer(CURRENT.replace(Some(*self)));
        let result = driver();
        *self = CURRENT.get().expect("whatever sets the count aside puts it back");
        result
    }

    /// Once this is true, it stays so.
    pub(crate) fn are_too_many(&self) -> bool {
        self.in_a_row > ALLOWED
    }

    fn current(controller: &Controller) -> Option<Self> {
        CURRENT.get().filter(|spins| spins.controller == Arc::as_ptr(&controller.0))
    }
}

/// A count that has been set aside, and is put back when this is dropped.
pub(crate) struct Outer(Option<Spins>);

impl Outer {
    pub(crate) fn set_aside() -> Self {
        Self(CURRENT.take())
    }
}

impl Drop for Outer {
    fn drop(&mut self) {
        CURRENT.set(self.0);
    }
}

/// What a wait or a pause ends with.
pub(crate) trait Answer {
    fn is_line(&self) -> bool;
}

impl Answer for Wake {
    fn is_line(&self) -> bool {
        matches!(self, Wake::Line(_))
    }
}

impl Answer for () {
    fn is_line(&self) -> bool {
        false
    }
}

/// Runs the wait or pause that `start` makes. A spin too many gives no answer in its run. It has
/// taken nothing, so it can start again if it's kept for longer.
pub(crate) async fn counted<T: Answer, F>(controller: &Controller, start: impl Fn() -> F) -> T
where
    F: Future<Output = Ending<T>>,
{
    loop {
        let Ending { answer, has_slept } = start().await;
        if answer.is_line() {
            LINES.set(LINES.get() + 1);
            return answer;
        }
        if has_slept || add_spin(controller) {
            return answer;
        }
        hold_back(controller).await;
    }
}

/// Counts a spin, if it's a driver's, and returns false if it's one too many.
fn add_spin(controller: &Controller) -> bool {
    let Some(mut spins) = Spins::current(controller) else { return true };
    if !spins.are_too_many() {
        let progress = (controller.now(), LINES.get());
        spins.in_a_row = if progress == spins.progress { spins.in_a_row + 1 } else { 1 };
        spins.progress = progress;
        CURRENT.set(Some(spins));
    }
    !spins.are_too_many()
}

/// Sleeps until the run has ended. It holds the clock, as any wait that could end does.
async fn hold_back(controller: &Controller) {
    let now = controller.now();
    let look = |state: &mut State, _| match Spins::current(controller) {
        Some(spins) if spins.are_too_many() && state.now() == now => Poll::Pending,
        _ => Poll::Ready(()),
    };
    simulated::sleep(controller, &[Cause::Time(now)], look).await;
}
