//! Runs the generated `wait` against a shared controller.

use std::future::{poll_fn, Future};
use std::pin::pin;
use std::sync::{Arc, Mutex};
use std::task::{Poll, Waker};
use std::time::Instant;

use stet_waiting::stet::{BoxError, Micros};
use stet_waiting::{Board, Deadline, Wake};

use crate::alarm::Alarm;
use crate::alarms::Cause;
use crate::ending::{until_answered, Ending};
use crate::place::Place;
use crate::{relay, Controller, STOPPED};

/// The longest time that Stet takes, which is about 36,000 years.
const MAX_MICROS: u128 = 1 << 60;

pub(crate) async fn wait(controller: &Controller, deadline: Option<Instant>) -> Ending<Wake> {
    let waiter = Waiter::new(controller);
    let deadline = Until(deadline);
    let mut call = pin!(stet_waiting::wait(&waiter, &deadline));
    let Ending { answer, has_slept } = until_answered(|context, _| {
        // This comes first, so that any change that the call doesn't see wakes the task again.
        let alarm = waiter.register(context.waker());
        waiter.end_sleep_if_ready();
        relay::poll(controller, alarm, call.as_mut())
    })
    .await;
    Ending { answer: answer.expect(STOPPED), has_slept }
}

struct Until(Option<Instant>);

impl Deadline for Until {
    fn time_left(&self) -> Result<Option<Micros>, BoxError> {
        let Some(deadline) = self.0 else { return Ok(None) };
        let left = deadline.saturating_duration_since(Instant::now());
        // This rounds up, since a timeout mustn't be early.
        Ok(Some(Micros(left.as_nanos().div_ceil(1000).min(MAX_MICROS).try_into()?)))
    }
}

/// One wait's view of the controller.
struct Waiter<'a> {
    controller: &'a Controller,
    /// The waker of `sleep_until_ready`. It belongs to the generated crate, and waking it
    /// allocates. So a device only wakes the task, and the task wakes this.
    sleep: Mutex<Option<Waker>>,
    /// The sleep's waker holds the alarm too, so this has to be dropped after it.
    place: Place<'a>,
}

impl<'a> Waiter<'a> {
    fn new(controller: &'a Controller) -> Self {
        Self { controller, sleep: Mutex::new(None), place: Place::new(controller, &[Cause::Line]) }
    }

    /// Sets a new alarm for the task, and returns it.
    fn register(&self, task: &Waker) -> Arc<Alarm> {
        let alarm = Alarm::new(task);
        self.place.set(self.controller.lock(), Some(&alarm));
        alarm
    }

    fn end_sleep_if_ready(&self) {
        if self.is_ready() {
            if let Some(sleep) = self.replace_sleep(None) {
                sleep.wake();
            }
        }
    }

    fn is_ready(&self) -> bool {
        self.controller.lock().has_ready_line()
    }

    fn replace_sleep(&self, waker: Option<Waker>) -> Option<Waker> {
        std::mem::replace(&mut self.sleep.lock().expect("nothing panics under this lock"), waker)
    }
}

impl Board for Waiter<'_> {
    fn deliver(&self) -> Result<Option<u8>, BoxError> {
        Ok(self.controller.lock().lines.deliver()?)
    }

    fn sleep_until_ready(&self) -> impl Future<Output = Result<(), BoxError>> {
        poll_fn(|context| {
            if self.is_ready() {
                return Poll::Ready(Ok(()));
            }
            self.replace_sleep(Some(context.waker().clone()));
            Poll::Pending
        })
    }
}

/// No clock that the library accepts goes this far, so tests/deadlines.rs can't wait it out.
#[test]
fn a_deadline_36_000_years_off_is_still_a_deadline() {
    let years = std::time::Duration::from_secs(36_000 * 365 * 24 * 3600);
    assert!(Until(Some(Instant::now() + years)).time_left().unwrap().is_some());
}
