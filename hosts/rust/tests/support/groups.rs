//! The ways that one driver may run a group of jobs.

use std::collections::VecDeque;
use std::future::{poll_fn, Future};
use std::pin::Pin;
use std::sync::atomic::{AtomicBool, Ordering::SeqCst};
use std::sync::{Arc, Mutex};
use std::task::{Poll, Wake, Waker};

use super::poll_with;

pub type Job<'a> = Pin<Box<dyn Future<Output = ()> + 'a>>;

#[derive(Clone, Copy, Debug, PartialEq)]
pub enum Style {
    /// Polls every job each time, with the driver's own waker.
    Join,
    /// Gives each job a waker, and polls those that have been woken.
    Flags,
    /// The same, from a queue. As in `FuturesUnordered`, waking a job that's been woken does
    /// nothing, even if the first wakeup has yet to reach the driver.
    Queue,
}

/// Runs jobs until they've all ended.
pub fn all(style: Style, jobs: Vec<Job>) -> Job {
    all_with_lag(style, jobs, || ())
}

/// The same, but calls `lag` wherever a thread could be held up as it polls or wakes a job.
pub fn all_with_lag(style: Style, jobs: Vec<Job>, lag: fn()) -> Job {
    let queue = Mutex::new((0..jobs.len()).collect());
    let group = Arc::new(Group { style, lag, queue, parent: Mutex::new(Waker::noop().clone()) });
    let child = |index| Arc::new(Child { index, is_woken: true.into(), group: group.clone() });
    let children: Vec<_> = (0..jobs.len()).map(child).collect();
    let mut jobs: Vec<_> = jobs.into_iter().map(Some).collect();
    Box::pin(poll_fn(move |context| {
        group.parent.lock().unwrap().clone_from(context.waker());
        let mut indexes = 0..jobs.len();
        let mut next = || match style {
            Style::Join => indexes.next(),
            Style::Flags => indexes.find(|&index| children[index].is_woken.load(SeqCst)),
            Style::Queue => group.queue.lock().unwrap().pop_front(),
        };
        while let Some(index) = next() {
            children[index].is_woken.store(false, SeqCst);
            let own = Waker::from(children[index].clone());
            let waker = if style == Style::Join { context.waker() } else { &own };
            jobs[index].take_if(|job| poll_with(job.as_mut(), waker).is_ready());
            lag();
        }
        if jobs.iter().all(Option::is_none) {
            Poll::Ready(())
        } else {
            Poll::Pending
        }
    }))
}

struct Group {
    style: Style,
    lag: fn(),
    queue: Mutex<VecDeque<usize>>,
    parent: Mutex<Waker>,
}

struct Child {
    index: usize,
    is_woken: AtomicBool,
    group: Arc<Group>,
}

impl Wake for Child {
    fn wake(self: Arc<Self>) {
        (self.group.lag)();
        let was_woken = self.is_woken.swap(true, SeqCst);
        (self.group.lag)();
        if self.group.style == Style::Queue {
            if was_woken {
                return;
            }
            self.group.queue.lock().unwrap().push_back(self.index);
        }
        let parent = self.group.parent.lock().unwrap().clone();
        parent.wake();
    }
}
