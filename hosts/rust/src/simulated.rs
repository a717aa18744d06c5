//! Waits and pauses that end at a time on the simulated clock.
//!
//! They need no timer, so they don't use the generated `wait`. Each poll looks at the controller
//! and sets its alarm under one lock, so no move comes between the two.

use std::future::poll_fn;
use std::task::Poll;

use stet_interrupts::WaitStep;

use crate::alarm::Alarm;
use crate::alarms::Cause;
use crate::place::Place;
use crate::{Controller, State, Wake, STOPPED};

pub(crate) async fn wait(controller: &Controller, deadline: u64) -> Wake {
    let mut has_slept = false;
    sleep(controller, &[Cause::Line, Cause::Time(deadline)], |state| {
        match state.lines.step_wait(deadline, has_slept).expect(STOPPED) {
            WaitStep::Line(line) => Poll::Ready(Wake::Line(line)),
            WaitStep::Timeout => Poll::Ready(Wake::Timeout),
            WaitStep::Sleep => {
                has_slept = true;
                Poll::Pending
            }
        }
    })
    .await
}

/// Its end is given as a timeout.
pub(crate) async fn pause(controller: &Controller, time: u64) -> Wake {
    let look = |state: &mut State| if state.now() < time { Poll::Pending } else { Poll::Ready(()) };
    sleep(controller, &[Cause::Time(time)], look).await;
    Wake::Timeout
}

pub(crate) async fn sleep<T>(
    controller: &Controller,
    causes: &[Cause],
    mut look: impl FnMut(&mut State) -> Poll<T>,
) -> T {
    let place = Place::new(controller, causes);
    poll_fn(|context| {
        let alarm = Alarm::new(context.waker());
        let mut state = controller.lock();
        let answer = look(&mut state);
        place.set(state, answer.is_pending().then_some(&alarm));
        alarm.release();
        answer
    })
    .await
}
