//! Wakers that run a test's code as they're used, so that it can act in the middle of a call.

mod support;

use std::panic::catch_unwind;
use std::pin::pin;
use std::sync::atomic::{AtomicBool, AtomicUsize, Ordering::SeqCst};
use std::sync::{Arc, Mutex};
use std::task::Poll::{Pending, Ready};
use std::thread;

use interrupts::{block_on, Acknowledgment, Controller, Wake};
use support::wakers::{broken_waker, on_wake, waker_with, DoomedWait, Use};
use support::{poll_with, without_deadlock, Task};

/// Polls a wait with a new waker, and raises a line at that waker's `nth` clone or drop. Returns
/// false if the poll didn't have that many.
fn raise_during_a_poll(nth: usize, has_slept: bool) -> bool {
    let controller = Controller::new(8).unwrap();
    let mut wait = pin!(controller.wait());
    if has_slept {
        assert_eq!(poll_with(wait.as_mut(), &waker_with(|_| ())), Pending);
    }

    let (uses, is_woken) = (Arc::new(AtomicUsize::new(0)), Arc::new(AtomicBool::new(false)));
    let waker = waker_with({
        let (device, uses, is_woken) = (controller.clone(), uses.clone(), is_woken.clone());
        move |how| {
            if how == Use::Wake {
                is_woken.store(true, SeqCst);
            } else if uses.fetch_add(1, SeqCst) == nth {
                device.raise(3).unwrap();
            }
        }
    });
    let answer = poll_with(wait.as_mut(), &waker);
    if uses.load(SeqCst) <= nth {
        return false;
    }
    if answer.is_pending() {
        assert!(is_woken.load(SeqCst), "it slept through a raise at use {nth} of its waker");
        assert_eq!(block_on(wait), 3);
    } else {
        assert_eq!(answer, Ready(3));
    }
    true
}

#[test]
fn a_line_raised_in_the_middle_of_a_poll_is_not_slept_through() {
    without_deadlock(|| {
        for has_slept in [false, true] {
            let points = (0..).take_while(|&nth| raise_during_a_poll(nth, has_slept)).count();
            // This comes before the wait has looked for a line. deadlines.rs has the later points.
            assert!(points >= 1);
        }
    });
}

#[test]
fn a_waker_is_never_used_under_the_lock() {
    without_deadlock(|| {
        let controller = Controller::new(8).unwrap();
        let reader = controller.clone();
        let waker = waker_with(move |_| _ = reader.pending_word());
        let (mut dropped, mut ended) = (Box::pin(controller.wait()), pin!(controller.wait()));
        // The second round replaces the wakers of the first.
        for _ in 0..2 {
            assert_eq!(poll_with(dropped.as_mut(), &waker), Pending);
            assert_eq!(poll_with(ended.as_mut(), &waker), Pending);
        }
        controller.raise(3).unwrap();
        drop(dropped);
        assert_eq!(block_on(ended), 3);
    });
}

#[test]
fn dropping_a_wait_may_drop_a_task_that_has_a_wait_of_its_own() {
    without_deadlock(|| {
        let controller = Controller::new(8).unwrap();
        let driver = controller.clone();
        let owned = Task::asleep(async move { driver.wait().await });
        let owned_waker = owned.woken.clone();
        let owned = Mutex::new(owned);

        let mut wait = Box::pin(controller.wait());
        assert_eq!(poll_with(wait.as_mut(), &waker_with(move |_| _ = &owned)), Pending);
        assert!(Arc::strong_count(&owned_waker) > 1);
        drop(wait);
        assert_eq!(Arc::strong_count(&owned_waker), 1);
    });
}

/// An executor that has shut down has nowhere to queue a task, so its wakers drop theirs.
#[test]
fn waking_a_task_may_drop_it() {
    without_deadlock(|| {
        let controller = Controller::new(8).unwrap();
        let wait = DoomedWait::new(&controller);
        wait.sleep_with(&wait.dropper());
        controller.raise(3).unwrap();
        assert!(wait.is_dropped());
        assert_eq!(Task::new(controller.wait()).poll(), Ready(3));
    });
}

/// The waker waits for another thread, as it would for a lock on its executor's queue. Meanwhile
/// that thread uses the controller, or the wait that's being woken.
#[test]
fn a_waker_may_wait_for_a_thread_that_does_anything_with_the_controller() {
    type Wait = Option<Task<'static, u8>>;
    const CHANGES: [fn(&Controller); 3] =
        [|c| c.raise(4).unwrap(), |c| c.unmask(3).unwrap(), |c| c.set_mask(0)];
    const ACTS: [fn(&Controller, &mut Wait); 6] = [
        |_, wait| *wait = None,
        |_, wait| assert!(wait.take().unwrap().poll().is_ready()),
        |c, _| assert!(Task::new(c.wait()).poll().is_ready()),
        |c, _| c.raise(5).unwrap(),
        |c, _| c.set_mask(u64::MAX),
        |c, _| _ = c.acknowledge(3),
    ];
    without_deadlock(|| {
        for (change, act) in CHANGES.into_iter().flat_map(|change| ACTS.map(|act| (change, act))) {
            let controller = Controller::new(8).unwrap();
            controller.mask(3).unwrap();
            controller.raise(3).unwrap();
            let (driver, other) = (controller.clone(), controller.clone());
            let mut future = Box::pin(async move { driver.wait().await });

            let wait = Arc::new(Mutex::new(None));
            let waker = on_wake({
                let wait = wait.clone();
                move || {
                    let act = || act(&other, &mut wait.lock().unwrap());
                    thread::scope(|scope| scope.spawn(act).join().unwrap());
                }
            });
            assert_eq!(poll_with(future.as_mut(), &waker), Pending);
            *wait.lock().unwrap() = Some(Task::new(future));
            let bystander = Task::asleep(controller.wait());
            change(&controller);

            controller.set_mask(0);
            controller.raise(0).unwrap();
            assert!(bystander.is_woken());
            assert_eq!(Task::new(controller.wait()).poll(), Ready(0));
            // By now the controller has let go of the waker.
            *wait.lock().unwrap() = None;
            drop(waker);
            assert_eq!(Arc::strong_count(&wait), 1);
        }
    });
}

#[test]
fn a_wait_that_gets_its_line_before_the_device_reaches_it_is_not_woken() {
    let controller = Controller::new(8).unwrap();
    let mut first = pin!(controller.wait());
    let driver = controller.clone();
    let second = Arc::new(Mutex::new(Task::new(async move { driver.wait().await })));
    let waker = on_wake({
        let second = second.clone();
        move || assert_eq!(second.lock().unwrap().poll(), Ready(3))
    });
    assert_eq!(poll_with(first.as_mut(), &waker), Pending);
    assert_eq!(second.lock().unwrap().poll(), Pending);
    controller.raise(3).unwrap();
    assert_eq!(Task::new(controller.wait()).poll(), Pending);
    assert!(!second.lock().unwrap().is_woken());
}

#[test]
fn the_controller_still_works_after_a_waker_panics() {
    let controller = Controller::new(8).unwrap();
    let mut broken = Box::pin(controller.wait());
    assert_eq!(poll_with(broken.as_mut(), &broken_waker()), Pending);
    let panic = catch_unwind(|| controller.raise(3)).unwrap_err();
    assert_eq!(panic.downcast_ref(), Some(&"this waker is broken"));
    drop(broken);

    assert_eq!(controller.pending_word(), 1 << 3);
    assert_eq!(Task::new(controller.wait()).poll(), Ready(3));
    assert_eq!(controller.acknowledge(3), Ok(Acknowledgment::Cleared));
    let mut task = Task::asleep(controller.wait());
    controller.raise(4).unwrap();
    assert!(task.is_woken());
    assert_eq!(task.poll(), Ready(4));
}

/// A waker whose wait ends as it's woken is left for the next wait to drop.
#[test]
fn a_waker_that_panics_as_it_is_dropped_does_not_break_a_later_wait() {
    let controller = Controller::new(8).unwrap();
    let wait = DoomedWait::new(&controller);
    let dropper = wait.dropper();
    let waker = waker_with(move |how| match how {
        Use::Clone => {}
        Use::Wake => dropper.wake_by_ref(),
        Use::Drop => panic!("this waker is broken"),
    });
    wait.sleep_with(&waker);
    std::mem::forget(waker);
    controller.raise(3).unwrap();
    assert_eq!(Task::new(controller.wait()).poll(), Ready(3));
}

#[test]
fn a_waker_that_panics_does_not_keep_other_waiters_asleep() {
    let controller = Controller::new(8).unwrap();
    let mut waiters = [(); 3].map(|()| {
        let mut broken = Box::pin(controller.wait());
        assert_eq!(poll_with(broken.as_mut(), &broken_waker()), Pending);
        (broken, Task::asleep(controller.wait()))
    });
    assert!(catch_unwind(|| controller.raise(3)).is_err());
    assert!(waiters.iter().all(|(_, task)| task.is_woken()));
    assert_eq!(waiters[2].1.poll(), Ready(3));
}

#[test]
fn a_waker_that_panics_in_a_move_stops_neither_the_move_nor_the_other_tasks() {
    let controller = Controller::new(8).unwrap();
    controller.schedule(3, 100).unwrap();
    let (mut broken_wait, mut broken_pause) =
        (pin!(controller.wait()), pin!(controller.pause_until(100)));
    assert_eq!(poll_with(broken_wait.as_mut(), &broken_waker()), Pending);
    assert_eq!(poll_with(broken_pause.as_mut(), &broken_waker()), Pending);
    let (wait, pause) =
        (Task::asleep(controller.wait()), Task::asleep(controller.pause_until(100)));
    assert!(catch_unwind(|| controller.move_toward(200)).is_err());
    assert_eq!((controller.now(), wait.wakes(), pause.wakes()), (100, 1, 1));
}

/// Each time it's used, the waker moves the clock as far as it can.
#[test]
fn a_simulated_wait_never_uses_its_waker_under_the_lock_or_lets_go_of_the_clock() {
    without_deadlock(|| {
        let controller = Controller::new(8).unwrap();
        controller.schedule(3, 50).unwrap();
        let mut wait = pin!(controller.wait_until_simulated(100));
        assert_eq!(poll_with(wait.as_mut(), &waker_with(|_| ())), Pending);
        let mover = controller.clone();
        let waker = waker_with(move |_| _ = mover.move_toward(1000));
        let mut pause = pin!(controller.pause_until(200));
        assert_eq!(poll_with(pause.as_mut(), &waker), Pending);
        assert_eq!(controller.now(), 50);
        assert_eq!(poll_with(wait, &waker), Ready(Wake::Line(3)));
        assert_eq!(controller.now(), 200);
        assert_eq!(poll_with(pause, &waker), Ready(()));
        assert_eq!(controller.now(), 1000);
    });
}

#[test]
fn a_waker_that_panics_as_it_is_dropped_does_not_cost_a_simulated_wait_its_line() {
    let controller = Controller::new(8).unwrap();
    controller.raise(3).unwrap();
    let waker = waker_with(|how| assert!(how != Use::Drop, "this waker is broken"));
    let answer = poll_with(pin!(controller.wait_until_simulated(100)), &waker);
    std::mem::forget(waker);
    assert_eq!(answer, Ready(Wake::Line(3)));
}
