// Each test program uses only some of this.
#![allow(dead_code)]

use std::future::Future;
use std::pin::Pin;
use std::sync::atomic::{AtomicBool, Ordering::SeqCst};
use std::sync::Arc;
use std::task::{Context, Poll, Wake, Waker};
use std::thread::sleep;
use std::time::Duration;

/// Gives another thread about 30 seconds to make something true. It doesn't read the clock.
pub fn eventually(is_true: impl Fn() -> bool) -> bool {
    (0..30_000).any(|_| {
        sleep(Duration::from_millis(1));
        is_true()
    })
}

/// A future that a test runs by hand, so that it can act between any two polls.
pub struct Task<'a, T> {
    future: Pin<Box<dyn Future<Output = T> + Send + 'a>>,
    pub woken: Arc<Flag>,
}

#[derive(Default)]
pub struct Flag(AtomicBool);

impl Wake for Flag {
    fn wake(self: Arc<Self>) {
        self.0.store(true, SeqCst);
    }
}

impl<'a, T> Task<'a, T> {
    pub fn new(future: impl Future<Output = T> + Send + 'a) -> Self {
        Self { future: Box::pin(future), woken: Arc::default() }
    }

    /// Starts a future, and expects it to go to sleep.
    pub fn asleep(future: impl Future<Output = T> + Send + 'a) -> Self {
        let mut task = Self::new(future);
        assert!(task.poll().is_pending());
        assert!(!task.is_woken());
        task
    }

    pub fn is_woken(&self) -> bool {
        self.woken.0.load(SeqCst)
    }

    /// Runs the future until it ends or sleeps. If the thread is held up in the middle of a poll,
    /// Stet's runtime yields, and wakes the task to be polled again. Only a spin does so every time.
    pub fn poll(&mut self) -> Poll<T> {
        for _ in 0..10 {
            let answer = self.poll_once();
            if answer.is_ready() || !self.is_woken() {
                return answer;
            }
        }
        panic!("the task keeps waking itself");
    }

    pub fn poll_once(&mut self) -> Poll<T> {
        self.woken.0.store(false, SeqCst);
        self.future.as_mut().poll(&mut Context::from_waker(&Waker::from(self.woken.clone())))
    }
}
