//! The loop that every wait and pause shares, which remembers whether it has slept.

use std::future::{poll_fn, Future};
use std::task::{Context, Poll};

/// How a wait or pause ended.
pub(crate) struct Ending<T> {
    pub(crate) answer: T,
    pub(crate) has_slept: bool,
}

/// Calls `step` at each poll until it has an answer. It's told whether an earlier one had none.
pub(crate) fn until_answered<T>(
    mut step: impl FnMut(&mut Context, bool) -> Poll<T>,
) -> impl Future<Output = Ending<T>> {
    let mut has_slept = false;
    poll_fn(move |context| {
        let answer = step(context, has_slept);
        has_slept |= answer.is_pending();
        answer.map(|answer| Ending { answer, has_slept })
    })
}
