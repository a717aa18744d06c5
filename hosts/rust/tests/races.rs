//! Runs, while other threads use the controller. What such a run costs is measured elsewhere: its
//! processor time in sleeping.rs, and a raise's heap calls in heap.rs.

mod support;

use std::cell::RefCell;
use std::future::{poll_fn, Future};
use std::pin::pin;
use std::sync::atomic::{AtomicBool, AtomicUsize, Ordering::SeqCst};
use std::sync::{mpsc::channel, Arc, Barrier};
use std::task::Poll::{Pending, Ready};
use std::thread;
use std::time::{Duration, Instant};

use interrupts::Reason::{ClockHeld, LimitReached};
use interrupts::{Controller, RunError, Wake};
use support::groups::{all, all_with_lag, Job, Style};
use support::wakers::{on_wake, slow_waker};
use support::{eventually, poll_with, two_movers, unfinished, while_repeating, without_deadlock};
use support::{Random, Task, MILLISECOND, PATIENCE, SECOND};

type Call = fn(&Controller);

/// slow/races.sh asks for more.
fn runs() -> u64 {
    std::env::var("RUNS").map_or(10, |runs| runs.parse().unwrap())
}

fn nap() {
    thread::sleep(Duration::from_micros(100));
}

fn for_each_run(call: Call, test: impl Fn(&Controller)) {
    for _ in 0..runs() {
        let controller = Controller::new(8).unwrap();
        while_repeating([|| call(&controller)], || test(&controller));
    }
}

#[test]
fn a_run_finishes_while_another_thread_raises_a_line() {
    let raise: Call = |controller| {
        nap();
        controller.raise(5).unwrap();
    };
    let raise_masked: Call = |controller| {
        nap();
        controller.mask(5).unwrap();
        controller.raise(5).unwrap();
        controller.unmask(5).unwrap();
    };
    for (call, has_deadline) in [(raise, true), (raise_masked, true), (raise, false)] {
        for_each_run(call, |controller| {
            controller.schedule_repeating(0, 1000, 1000).unwrap();
            let driver = async {
                while controller.now() < 10 * MILLISECOND {
                    let wake = match has_deadline {
                        true => controller.wait_until_simulated(controller.now() + 5000).await,
                        false => Wake::Line(controller.wait().await),
                    };
                    let Wake::Line(line) = wake else { panic!("line 0 didn't come") };
                    controller.acknowledge(line).unwrap();
                }
            };
            assert_eq!(controller.run(SECOND, driver), Ok(()));
            assert_eq!(controller.now(), 10 * MILLISECOND);
        });
    }
}

/// Now and then, a mover has brought the clock to the pause's time, but not yet woken the driver.
#[test]
fn a_run_finishes_while_other_threads_move_the_clock_too() {
    let controller = &Controller::new(8).unwrap();
    while_repeating(two_movers(controller), || {
        let driver = async {
            for _ in 0..200_000 {
                controller.pause_until(controller.now() + 500).await;
            }
        };
        assert_eq!(controller.run(u64::MAX, driver), Ok(()));
    });
}

#[test]
fn a_driver_with_its_own_wakers_finishes_while_another_thread_moves_the_clock() {
    // Nothing holds the clock between two pauses, so this stays clear of the limit in case the
    // driver is held up there. A move is refused if the run has got further.
    fn nudge(controller: &Controller) {
        _ = controller.move_toward((controller.now() + 1000).min(900 * MILLISECOND));
    }
    let busy: Call = nudge;
    let sleepy: Call = |controller| {
        nap();
        nudge(controller);
    };
    for (call, style) in [(busy, Style::Flags), (sleepy, Style::Flags), (busy, Style::Queue)] {
        for_each_run(call, |controller| {
            let task = async {
                for _ in 0..5000 {
                    controller.pause_until(controller.now() + 1000).await;
                }
            };
            assert_eq!(controller.run(SECOND, all(style, vec![Box::pin(task)])), Ok(()));
        });
    }
}

#[test]
fn a_driver_of_two_tasks_finishes_while_another_thread_touches_an_unrelated_line() {
    let calls: [Call; 2] = [|c| c.set_follow_up_delay(5, 100).unwrap(), |c| c.mask(5).unwrap()];
    for call in calls {
        for_each_run(call, |controller| {
            let handler = async {
                for _ in 0..5000 {
                    let wake = controller.wait_until_simulated(controller.now() + 5000).await;
                    assert_eq!(wake, Wake::Line(0));
                    controller.acknowledge(0).unwrap();
                }
            };
            let device = async {
                for _ in 0..5000 {
                    controller.pause_until(controller.now() + 1000).await;
                    controller.raise(0).unwrap();
                }
            };
            let driver = all(Style::Join, vec![Box::pin(handler), Box::pin(device)]);
            assert_eq!(controller.run(SECOND, driver), Ok(()));
            assert_eq!(controller.now(), 5 * MILLISECOND);
        });
    }
}

/// Runs a driver that only polls its task once that's woken. As the task first goes to sleep,
/// `prompt` has another thread wake it, and the driver goes to sleep once that thread is in the
/// waker. The thread is held up there, passes the wakeup on, and then calls `linger`.
fn run_with_a_slow_waker<T>(
    controller: &Controller,
    limit: u64,
    task: impl Future<Output = T>,
    prompt: impl FnOnce(),
    linger: impl Fn() + Send + Sync + 'static,
) -> Result<T, RunError> {
    let mut answer = None;
    let held_up = async {
        let mut task = pin!(task);
        let own = poll_fn(|context| Ready(context.waker().clone())).await;
        let (waker, entered) = slow_waker(Duration::from_millis(50), move || {
            own.wake_by_ref();
            linger();
        });
        assert!(poll_with(task.as_mut(), &waker).is_pending());
        prompt();
        entered.recv().unwrap();
        let mut has_slept = false;
        poll_fn(|_| if std::mem::replace(&mut has_slept, true) { Ready(()) } else { Pending })
            .await;
        answer = Some(task.await);
    };
    controller.run(limit, all(Style::Flags, vec![Box::pin(held_up)]))?;
    Ok(answer.unwrap())
}

/// The same, where a new thread makes a call. Whichever thread wakes the task then stays in the
/// waker until the run has ended.
fn run_with_a_late_wakeup(
    controller: &Controller,
    limit: u64,
    task: impl Future,
    call: Call,
) -> Result<(), RunError> {
    let has_ended = Arc::new(AtomicBool::new(false));
    let await_the_end = {
        let has_ended = has_ended.clone();
        move || assert!(eventually(|| has_ended.load(SeqCst)))
    };
    thread::scope(|scope| {
        let start_call = || _ = scope.spawn(move || call(controller));
        let outcome = run_with_a_slow_waker(controller, limit, task, start_call, await_the_end);
        has_ended.store(true, SeqCst);
        outcome.map(drop)
    })
}

#[test]
fn a_run_waits_for_a_call_that_is_waking_its_driver() {
    let calls: [Call; 5] = [
        |c| c.raise(4).unwrap(),
        |c| c.unmask(3).unwrap(),
        |c| c.set_mask(0),
        |c| c.schedule(4, 0).unwrap(),
        |c| assert_eq!(c.move_toward(1000), Ok(100)),
    ];
    // The move ends the wait just at the first limit.
    for (call, limit) in calls.into_iter().flat_map(|call| [(call, 100), (call, SECOND)]) {
        let controller = Controller::new(8).unwrap();
        controller.mask(3).unwrap();
        controller.raise(3).unwrap();
        let wait = controller.wait_until_simulated(100);
        assert_eq!(run_with_a_late_wakeup(&controller, limit, wait, call), Ok(()));
    }
}

/// No call wakes this one. The thread that keeps real deadlines does.
#[test]
fn a_run_waits_for_a_real_deadline_that_has_passed_to_wake_its_driver() {
    let controller = Controller::new(8).unwrap();
    controller.schedule(3, 50).unwrap();
    let wait = controller.wait_until(Instant::now() + Duration::from_secs(1));
    assert_eq!(run_with_a_late_wakeup(&controller, SECOND, wait, |_| ()), Ok(()));
}

/// Two threads take turns, so the second run waits for a thread that has waited in a run itself.
#[test]
fn a_run_waits_for_a_thread_whose_own_run_has_ended() {
    without_deadlock(|| {
        let (controller, meeting) = (Controller::new(8).unwrap(), Barrier::new(2));
        let meet = || _ = meeting.wait();
        let run = || {
            let outcome = run_with_a_slow_waker(&controller, 1000, controller.wait(), meet, || ());
            meet();
            (outcome, controller.now())
        };
        let raise = || {
            meet();
            controller.raise(3).unwrap();
            meet();
        };
        thread::scope(|scope| {
            let second = scope.spawn(|| {
                raise();
                run()
            });
            let first = run();
            raise();
            assert_eq!([first, second.join().unwrap()], [(Ok(3), 0); 2]);
        });
    });
}

#[test]
fn a_run_stops_waiting_for_a_waker_that_panics() {
    without_deadlock(|| {
        let controller = Controller::new(8).unwrap();
        let (waker, entered) = slow_waker(Duration::from_millis(200), || panic!("it's broken"));
        let mut kept = pin!(controller.wait());
        assert_eq!(poll_with(kept.as_mut(), &waker), Pending);
        thread::scope(|scope| {
            let device = scope.spawn(|| controller.raise(3));
            entered.recv().unwrap();
            let outcome = controller.run(1000, controller.pause_until(100));
            assert_eq!(outcome, unfinished(0, ClockHeld));
            assert_eq!(device.join().unwrap_err().downcast_ref(), Some(&"it's broken"));
        });
    });
}

#[test]
fn a_run_wakes_its_own_driver_if_a_call_is_held_up_in_an_earlier_waker() {
    without_deadlock(|| {
        let controller = &Controller::new(8).unwrap();
        let meeting = Arc::new(Barrier::new(2));
        let waker = on_wake({
            let meeting = meeting.clone();
            move || _ = [meeting.wait(), meeting.wait()]
        });
        let (mut earlier, mut own) = (pin!(controller.wait()), pin!(controller.wait()));
        assert_eq!(poll_with(earlier.as_mut(), &waker), Pending);
        thread::scope(|scope| {
            let driver = poll_fn(|context| {
                let answer = own.as_mut().poll(context);
                if answer.is_pending() {
                    scope.spawn(|| controller.raise(3).unwrap());
                    meeting.wait();
                }
                answer
            });
            assert_eq!(controller.run(1000, driver), Ok(3));
            meeting.wait();
        });
    });
}

/// Each run finds the clock held by the waits that are being woken, one of them by its own thread.
#[test]
fn wakers_on_two_threads_may_each_start_a_run() {
    without_deadlock(|| {
        let controller = Controller::new(8).unwrap();
        let (runner, both_are_in) = (controller.clone(), Barrier::new(2));
        let waker = on_wake(move || {
            both_are_in.wait();
            let outcome = runner.run(1000, runner.pause_until(100));
            assert_eq!(outcome, unfinished(0, ClockHeld));
        });
        let mut waits = [(); 2].map(|()| Box::pin(controller.wait()));
        waits.iter_mut().for_each(|wait| assert_eq!(poll_with(wait.as_mut(), &waker), Pending));
        thread::scope(|scope| {
            scope.spawn(|| controller.raise(3).unwrap());
            controller.raise(3).unwrap();
        });
    });
}

/// Two threads take turns to raise a line, and each stays in a waker until the other is in one.
#[test]
fn a_run_ends_even_if_there_is_always_a_call_under_way() {
    static CALLS: AtomicUsize = AtomicUsize::new(0);
    static HAS_ENDED: AtomicBool = AtomicBool::new(false);
    fn await_calls(count: usize) -> bool {
        assert!(eventually(|| CALLS.load(SeqCst) >= count || HAS_ENDED.load(SeqCst)));
        !HAS_ENDED.load(SeqCst)
    }
    without_deadlock(|| {
        let controller = &Controller::new(8).unwrap();
        let _hold = Task::asleep(controller.pause_until(50));
        controller.move_toward(50).unwrap();
        let waker = &on_wake(|| _ = await_calls(CALLS.fetch_add(1, SeqCst) + 2));
        let outcome = thread::scope(|scope| {
            for first in 0..2 {
                scope.spawn(move || {
                    for _ in (first..).step_by(2).take_while(|&turn| await_calls(turn)) {
                        controller.acknowledge(3).unwrap();
                        let mut wait = pin!(controller.wait());
                        assert_eq!(poll_with(wait.as_mut(), waker), Pending);
                        controller.raise(3).unwrap();
                    }
                });
            }
            await_calls(2);
            let outcome = controller.run(1000, controller.pause_until(100));
            HAS_ENDED.store(true, SeqCst);
            outcome
        });
        assert_eq!(outcome, unfinished(50, ClockHeld));
    });
}

#[test]
fn a_run_reaches_its_limit_without_waiting_for_a_raise_that_is_yet_to_be_made() {
    let controller = &Controller::new(8).unwrap();
    let (end, ended) = channel();
    thread::scope(|scope| {
        scope.spawn(move || {
            _ = ended.recv_timeout(PATIENCE);
            controller.raise(3).unwrap();
        });
        let outcome = controller.run(1000, controller.wait());
        _ = end.send(());
        assert_eq!(outcome, unfinished(1000, LimitReached));
    });
}

/// Holds this thread up, now and then.
fn lag() {
    thread_local!(static RANDOM: RefCell<Random> = const { RefCell::new(Random(1)) });
    if RANDOM.with_borrow_mut(|random| random.below(4)) == 0 {
        nap();
    }
}

/// Makes any call that changes the controller, but leaves line 0 alone.
fn make_any_call(controller: &Controller, random: &mut Random) {
    let (line, length) = (1 + random.below(2) as u8, 1 + random.below(200) as u64);
    // Those with a time are refused if another thread has moved the clock past it.
    let time = controller.now() + length - 1;
    match random.below(13) {
        0 | 1 => controller.raise(line).unwrap(),
        2 => controller.mask(line).unwrap(),
        3 => controller.unmask(line).unwrap(),
        4 => controller.set_mask(2 * random.below(4) as u64),
        5 => _ = controller.acknowledge(line).unwrap(),
        6 => _ = controller.schedule(line, time),
        7 => _ = controller.schedule_repeating(line, time, length),
        8 => controller.cancel(line).unwrap(),
        9 => controller.set_follow_up_delay(line, length).unwrap(),
        10 => controller.remove_follow_up_delay(line).unwrap(),
        _ => _ = controller.move_toward(time),
    }
}

/// Draws a task of waits, pauses and calls, or a group of tasks. It ends if line 0 keeps coming.
fn any_task<'a>(controller: &'a Controller, random: &mut Random, depth: u8) -> Job<'a> {
    if depth > 0 {
        let style = [Style::Join, Style::Flags, Style::Queue][random.below(3)];
        let jobs = (0..=random.below(2)).map(|_| any_task(controller, random, depth - 1));
        return all_with_lag(style, jobs.collect(), lag);
    }
    let mut random = Random(1 + random.below(1 << 30) as u64);
    Box::pin(async move {
        for _ in 0..20 {
            let time = controller.now() + random.below(200) as u64;
            let real_time = Instant::now() + Duration::from_micros(random.below(200) as u64);
            match random.below(5) {
                0 => _ = controller.wait().await,
                1 => _ = controller.wait_until(real_time).await,
                2 => _ = controller.wait_until_simulated(time).await,
                3 => controller.pause_until(time).await,
                _ => make_any_call(controller, &mut random),
            }
        }
    })
}

#[test]
fn any_good_driver_finishes_whatever_other_threads_call() {
    for seed in 1..=20 * runs() {
        let controller = &Controller::new(8).unwrap();
        controller.schedule_repeating(0, 100, 100).unwrap();
        let calls = [seed << 20, seed << 40].map(Random).map(|mut random| {
            move || {
                make_any_call(controller, &mut random);
                lag();
            }
        });
        let driver = any_task(controller, &mut Random(seed << 30), (seed % 4) as u8);
        let run = || controller.run(u64::MAX, driver);
        assert_eq!(while_repeating(calls, run), Ok(()), "seed {seed}");
    }
}
