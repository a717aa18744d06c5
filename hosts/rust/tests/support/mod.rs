// Each test program uses only some of this.
#![allow(dead_code)]

pub mod groups;
pub mod wakers;

use std::future::{poll_fn, Future};
use std::panic::{catch_unwind, resume_unwind, AssertUnwindSafe};
use std::pin::Pin;
use std::sync::atomic::{AtomicBool, AtomicUsize, Ordering::SeqCst};
use std::sync::mpsc::channel;
use std::sync::Arc;
use std::task::{Context, Poll, Wake, Waker};
use std::thread::{self, sleep};
use std::time::Duration;

use interrupts::{Controller, Reason, RunError};

/// Lengths on the simulated clock.
pub const MICROSECOND: u64 = 1000;
pub const MILLISECOND: u64 = 1000 * MICROSECOND;
pub const SECOND: u64 = 1000 * MILLISECOND;
pub const HOUR: u64 = 3600 * SECOND;

/// Only a deadlock or a lost wakeup takes this long.
pub const PATIENCE: Duration = Duration::from_secs(30);

pub fn unfinished<T>(now: u64, reason: Reason) -> Result<T, RunError> {
    Err(RunError::Unfinished { now, reason })
}

/// Gives another thread about 30 seconds to make something true. It doesn't read the clock.
pub fn eventually(is_true: impl Fn() -> bool) -> bool {
    (0..30_000).any(|_| {
        sleep(Duration::from_millis(1));
        is_true()
    })
}

/// Runs a test while other threads keep making these calls, one thread for each.
pub fn while_repeating<T>(
    calls: impl IntoIterator<Item = impl FnMut() + Send>,
    test: impl FnOnce() -> T,
) -> T {
    let is_done = &AtomicBool::new(false);
    let outcome = thread::scope(|scope| {
        for mut call in calls {
            scope.spawn(move || {
                while !is_done.load(SeqCst) {
                    call();
                }
            });
        }
        let outcome = catch_unwind(AssertUnwindSafe(test));
        is_done.store(true, SeqCst);
        outcome
    });
    outcome.unwrap_or_else(|panic| resume_unwind(panic))
}

/// Makes two calls to repeat, each of which moves the clock on a little.
pub fn two_movers(controller: &Controller) -> [impl FnMut() + Send + '_; 2] {
    [0, 0].map(|mut last| {
        move || {
            // It's refused if another thread has got further.
            let now = controller.move_toward(last + 1000).unwrap_or_else(|late| late.now);
            assert!(now >= last, "the clock went back");
            last = now;
            thread::yield_now();
        }
    })
}

/// Turns a deadlock into a failure.
pub fn without_deadlock(test: fn()) {
    let (done, wait_for_done) = channel();
    thread::spawn(move || {
        test();
        done.send(()).unwrap();
    });
    wait_for_done.recv_timeout(PATIENCE).expect("it deadlocked or panicked");
}

/// Marsaglia's xorshift, so that a seed repeats its steps.
pub struct Random(pub u64);

impl Random {
    fn word(&mut self) -> u64 {
        self.0 ^= self.0 << 13;
        self.0 ^= self.0 >> 7;
        self.0 ^= self.0 << 17;
        self.0
    }

    pub fn below(&mut self, limit: usize) -> usize {
        (self.word() >> 32) as usize % limit
    }
}

/// A future that a test runs by hand, so that it can act between any two polls.
pub struct Task<'a, T> {
    future: Pin<Box<dyn Future<Output = T> + Send + 'a>>,
    pub woken: Arc<WakeCount>,
}

#[derive(Default)]
pub struct WakeCount(AtomicUsize);

impl Wake for WakeCount {
    fn wake(self: Arc<Self>) {
        self.0.fetch_add(1, SeqCst);
    }
}

impl<'a, T> Task<'a, T> {
    pub fn new(future: impl Future<Output = T> + Send + 'a) -> Self {
        Self { future: Box::pin(future), woken: Arc::default() }
    }

    /// Starts a future, and expects it to go to sleep.
    pub fn asleep(future: impl Future<Output = T> + Send + 'a) -> Self {
        let mut task = Self::new(future);
        assert!(task.poll().is_pending());
        assert!(!task.is_woken());
        task
    }

    pub fn is_woken(&self) -> bool {
        self.wakes() > 0
    }

    /// Returns how often it has been woken since its last poll began.
    pub fn wakes(&self) -> usize {
        self.woken.0.load(SeqCst)
    }

    /// Runs the future until it ends or sleeps. A change in the middle of a poll may wake the task
    /// to be polled again. Only a spin does so every time.
    pub fn poll(&mut self) -> Poll<T> {
        for _ in 0..10 {
            let answer = self.poll_once();
            if answer.is_ready() || !self.is_woken() {
                return answer;
            }
        }
        panic!("the task keeps waking itself");
    }

    pub fn poll_once(&mut self) -> Poll<T> {
        self.woken.0.store(0, SeqCst);
        self.future.as_mut().poll(&mut Context::from_waker(&Waker::from(self.woken.clone())))
    }
}

pub fn poll_with<F: Future + ?Sized>(future: Pin<&mut F>, waker: &Waker) -> Poll<F::Output> {
    future.poll(&mut Context::from_waker(waker))
}

/// Polls a future from inside a driver, and goes on whether or not it has ended.
pub async fn poll_once<F: Future>(mut future: Pin<&mut F>) -> Poll<F::Output> {
    poll_fn(|context| Poll::Ready(future.as_mut().poll(context))).await
}
