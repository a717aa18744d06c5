//! Waits and pauses that end at a time on the simulated clock.
//!
//! They need no timer, so they don't use the generated `wait`. Each poll looks at the controller
//! and sets its alarm under one lock, so no move comes between the two.

use std::task::Poll;

use stet_interrupts::WaitStep;

use crate::alarm::Alarm;
use crate::alarms::Cause;
use crate::ending::{until_answered, Ending};
use crate::place::Place;
use crate::{Controller, State, Wake, STOPPED};

pub(crate) async fn wait(controller: &Controller, deadline: u64) -> Ending<Wake> {
    sleep(controller, &[Cause::Line, Cause::Time(deadline)], |state, has_slept| {
        match state.lines.step_wait(deadline, has_slept).expect(STOPPED) {
            WaitStep::Line(line) => Poll::Ready(Wake::Line(line)),
            WaitStep::Timeout => Poll::Ready(Wake::Timeout),
            WaitStep::Sleep => Poll::Pending,
        }
    })
    .await
}

pub(crate) async fn pause(controller: &Controller, time: u64) -> Ending<()> {
    let look =
        |state: &mut State, _| if state.now() < time { Poll::Pending } else { Poll::Ready(()) };
    sleep(controller, &[Cause::Time(time)], look).await
}

/// Sleeps until `look` has an answer. It's given the locked state, and whether this has slept.
pub(crate) async fn sleep<T>(
    controller: &Controller,
    causes: &[Cause],
    mut look: impl FnMut(&mut State, bool) -> Poll<T>,
) -> Ending<T> {
    let place = Place::new(controller, causes);
    until_answered(|context, has_slept| {
        let alarm = Alarm::new(context.waker());
        let mut state = controller.lock();
        let answer = look(&mut state, has_slept);
        place.set(state, answer.is_pending().then_some(&alarm));
        alarm.release();
        answer
    })
    .await
}
