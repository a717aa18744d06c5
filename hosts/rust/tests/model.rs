//! The whole crate against a plain model, with waits and pauses that run in any order.

mod support;

use std::sync::Arc;
use std::task::Poll::{self, Pending, Ready};

use interrupts::{Acknowledgment, Controller, Reason, RunError, Wake};
use support::{Random, Task};

/// With only a few lines, random steps often name the same one.
const LINES: [u8; 4] = [0, 1, 32, 63];

/// The last thing that happened to a line.
#[derive(Clone, Copy, PartialEq)]
enum Event {
    Raised,
    Delivered,
    Acknowledged,
}

struct Model {
    last: [Event; 64],
    is_masked: [bool; 64],
    now: u64,
    /// The line, the first time and the period of each raise that was scheduled.
    scheduled: Vec<(u8, u64, Option<u64>)>,
    delays: [Option<u64>; 64],
    /// The nanoseconds that are left of each device's job, if it's doing one.
    jobs: [Option<u64>; 64],
}

impl Model {
    fn new() -> Self {
        Self {
            last: [Event::Acknowledged; 64],
            is_masked: [false; 64],
            now: 0,
            scheduled: Vec::new(),
            delays: [None; 64],
            jobs: [None; 64],
        }
    }

    fn lowest_ready(&self) -> Option<usize> {
        (0..64).find(|&line| self.last[line] == Event::Raised && !self.is_masked[line])
    }

    fn deliver(&mut self) -> Option<u8> {
        let line = self.lowest_ready()?;
        self.last[line] = Event::Delivered;
        Some(line as u8)
    }

    fn acknowledge(&mut self, line: usize) -> Acknowledgment {
        if self.last[line] != Event::Acknowledged && self.jobs[line].is_none() {
            self.jobs[line] = self.delays[line];
        }
        match std::mem::replace(&mut self.last[line], Event::Acknowledged) {
            Event::Raised => Acknowledgment::Discarded,
            Event::Delivered => Acknowledgment::Cleared,
            Event::Acknowledged => Acknowledgment::NotPending,
        }
    }

    /// Moves the clock by a nanosecond.
    fn tick(&mut self) {
        self.now += 1;
        for &(line, first, period) in &self.scheduled {
            let repeats_now = |period| self.now > first && (self.now - first) % period == 0;
            if self.now == first || period.is_some_and(repeats_now) {
                self.last[usize::from(line)] = Event::Raised;
            }
        }
        for (job, last) in self.jobs.iter_mut().zip(&mut self.last) {
            if *job == Some(1) {
                *last = Event::Raised;
            }
            *job = job.map(|left| left - 1).filter(|&left| left > 0);
        }
    }

    fn could_end(&self, kind: Kind) -> bool {
        match kind {
            Kind::Wait => self.lowest_ready().is_some(),
            Kind::WaitUntil(deadline) => self.lowest_ready().is_some() || self.now >= deadline,
            Kind::Pause(time) => self.now >= time,
        }
    }

    fn poll(&mut self, kind: Kind, has_slept: bool) -> Poll<Wake> {
        match kind {
            _ if !self.could_end(kind) => Pending,
            Kind::Pause(_) => Ready(Wake::Timeout),
            Kind::WaitUntil(deadline) if has_slept && self.now >= deadline => Ready(Wake::Timeout),
            _ => Ready(self.deliver().map_or(Wake::Timeout, Wake::Line)),
        }
    }

    /// Does what `Controller::run` should with a driver of one wait or pause, beside others that
    /// nobody polls.
    fn run(
        &mut self,
        limit: u64,
        kind: Kind,
        others: &mut [Option<Sleeper>],
    ) -> Result<Wake, RunError> {
        let mut has_slept = false;
        loop {
            let mut is_held = false;
            for other in others.iter_mut().flatten().filter(|other| self.could_end(other.kind)) {
                (other.has_had_cause, is_held) = (true, true);
            }
            let reason = match self.poll(kind, has_slept) {
                Ready(wake) => return Ok(wake),
                Pending if self.now >= limit => Reason::LimitReached,
                Pending if is_held => Reason::ClockHeld,
                Pending => {
                    has_slept = true;
                    self.tick();
                    continue;
                }
            };
            return Err(RunError::Unfinished { now: self.now, reason });
        }
    }
}

#[derive(Clone, Copy)]
enum Kind {
    Wait,
    WaitUntil(u64),
    /// Its end is given as a timeout.
    Pause(u64),
}

async fn sleep(controller: &Controller, kind: Kind) -> Wake {
    match kind {
        Kind::Wait => Wake::Line(controller.wait().await),
        Kind::WaitUntil(deadline) => controller.wait_until_simulated(deadline).await,
        Kind::Pause(time) => {
            controller.pause_until(time).await;
            Wake::Timeout
        }
    }
}

struct Sleeper<'a> {
    task: Task<'a, Wake>,
    kind: Kind,
    /// Whether it could have ended at any time since it went to sleep.
    has_had_cause: bool,
}

/// Some of these times have passed.
fn random_kind(random: &mut Random, now: u64) -> Kind {
    let time = (now + random.below(12) as u64).saturating_sub(2);
    [Kind::Wait, Kind::WaitUntil(time), Kind::WaitUntil(time), Kind::Pause(time)][random.below(4)]
}

fn word_of(bits: [bool; 64]) -> u64 {
    (0..64).filter(|&line| bits[line]).map(|line| 1 << line).sum()
}

#[derive(Clone, Copy)]
enum Step {
    Raise,
    Mask,
    Unmask,
    SetMask,
    Acknowledge,
    DropSleeper,
    PollSleeper,
    Schedule,
    Cancel,
    Move,
    SetDelay,
    Run,
}

/// How much of the library a trial uses. Each of these includes those before it.
#[derive(Clone, Copy, PartialEq, PartialOrd)]
enum Scope {
    Lines,
    Clock,
    FollowUps,
    Runs,
}

/// The steps that each scope adds, with their weights. A step that's added again grows likelier.
const STEPS: &[(Scope, Step, usize)] = &[
    (Scope::Lines, Step::Raise, 2),
    (Scope::Lines, Step::Mask, 1),
    (Scope::Lines, Step::Unmask, 1),
    (Scope::Lines, Step::SetMask, 1),
    (Scope::Lines, Step::Acknowledge, 1),
    (Scope::Lines, Step::DropSleeper, 1),
    (Scope::Lines, Step::PollSleeper, 5),
    (Scope::Clock, Step::Schedule, 2),
    (Scope::Clock, Step::Cancel, 1),
    (Scope::Clock, Step::Move, 6),
    (Scope::Clock, Step::PollSleeper, 7),
    (Scope::FollowUps, Step::SetDelay, 2),
    (Scope::FollowUps, Step::Acknowledge, 4),
    (Scope::Runs, Step::Run, 6),
];

/// Takes a controller and the model through the same steps.
struct Trial<'a> {
    controller: &'a Controller,
    model: Model,
    sleepers: [Option<Sleeper<'a>>; 4],
    scope: Scope,
    random: Random,
    /// The seed and the step's number, for a failure's message.
    at: String,
}

impl Trial<'_> {
    fn take_one_of(&mut self, steps: &[Step]) {
        let line = LINES[self.random.below(LINES.len())];
        let slot = self.random.below(self.sleepers.len());
        let Self { controller, model, random, at, .. } = self;
        match steps[random.below(steps.len())] {
            Step::Raise => {
                controller.raise(line).unwrap();
                model.last[usize::from(line)] = Event::Raised;
            }
            Step::Mask => {
                controller.mask(line).unwrap();
                model.is_masked[usize::from(line)] = true;
            }
            Step::Unmask => {
                controller.unmask(line).unwrap();
                model.is_masked[usize::from(line)] = false;
            }
            Step::SetMask => {
                model.is_masked = [(); 64].map(|()| random.below(2) == 0);
                controller.set_mask(word_of(model.is_masked));
            }
            Step::Acknowledge => {
                assert_eq!(controller.acknowledge(line), Ok(model.acknowledge(line.into())), "{at}")
            }
            Step::DropSleeper => self.sleepers[slot] = None,
            Step::PollSleeper => self.poll_sleeper(slot),
            Step::Schedule => self.schedule(line),
            Step::Cancel => self.cancel(line),
            Step::Move => self.move_the_clock(),
            Step::SetDelay => self.set_delay(line),
            Step::Run => self.run_a_driver(),
        }
    }

    /// Polls the wait or pause in this slot, or a new one if it's empty.
    fn poll_sleeper(&mut self, slot: usize) {
        let Self { controller, model, sleepers, scope, random, at } = self;
        let slot = &mut sleepers[slot];
        let has_slept = slot.is_some();
        let (mut task, kind) = slot.take().map(|s| (s.task, s.kind)).unwrap_or_else(|| {
            let kind =
                if *scope >= Scope::Clock { random_kind(random, model.now) } else { Kind::Wait };
            (Task::new(sleep(controller, kind)), kind)
        });
        if random.below(4) == 0 {
            task.woken = Arc::default(); // The wait moves to another task.
        }
        let answer = task.poll();
        assert_eq!(answer, model.poll(kind, has_slept), "{at}");
        assert!(!task.is_woken(), "a wait woke its own task: {at}");
        *slot = answer.is_pending().then_some(Sleeper { task, kind, has_had_cause: false });
    }

    fn schedule(&mut self, line: u8) {
        let Self { controller, model, random, .. } = self;
        let time = model.now + random.below(10) as u64;
        let period = (random.below(2) == 0).then(|| 1 + random.below(20) as u64);
        match period {
            Some(period) => controller.schedule_repeating(line, time, period).unwrap(),
            None => controller.schedule(line, time).unwrap(),
        }
        model.scheduled.push((line, time, period));
        if time == model.now {
            model.last[usize::from(line)] = Event::Raised;
        }
    }

    fn cancel(&mut self, line: u8) {
        self.controller.cancel(line).unwrap();
        self.model.scheduled.retain(|raise| raise.0 != line);
        self.model.jobs[usize::from(line)] = None;
    }

    fn move_the_clock(&mut self) {
        let Self { controller, model, sleepers, random, at, .. } = self;
        let target = model.now + random.below(20) as u64;
        while model.now < target && !sleepers.iter().flatten().any(|s| model.could_end(s.kind)) {
            model.tick();
        }
        assert_eq!(controller.move_toward(target), Ok(model.now), "{at}");
    }

    fn set_delay(&mut self, line: u8) {
        let Self { controller, model, random, .. } = self;
        let delay = (random.below(4) != 0).then(|| 1 + random.below(30) as u64);
        match delay {
            Some(delay) => controller.set_follow_up_delay(line, delay).unwrap(),
            None => controller.remove_follow_up_delay(line).unwrap(),
        }
        model.delays[usize::from(line)] = delay;
    }

    fn run_a_driver(&mut self) {
        let Self { controller, model, sleepers, random, at, .. } = self;
        let kind = random_kind(random, model.now);
        let limit = model.now + random.below(20) as u64;
        let expected = model.run(limit, kind, sleepers);
        assert_eq!(controller.run(limit, sleep(controller, kind)), expected, "{at}");
    }

    fn expect_agreement(&mut self) {
        let Self { controller, model, sleepers, at, .. } = self;
        for Sleeper { task, kind, has_had_cause } in sleepers.iter_mut().flatten() {
            let could_end = model.could_end(*kind);
            *has_had_cause |= could_end;
            assert!(task.is_woken() || !could_end, "a waiter oversleeps: {at}");
            assert!(!task.is_woken() || *has_had_cause, "a waiter was woken for nothing: {at}");
            assert!(task.wakes() <= 1, "a waiter was woken twice: {at}");
        }
        assert_eq!(controller.now(), model.now, "{at}");
        let pending = word_of(model.last.map(|event| event != Event::Acknowledged));
        assert_eq!(controller.pending_word(), pending, "{at}");
        assert_eq!(controller.mask_word(), word_of(model.is_masked), "{at}");
    }
}

fn compare_with_the_model(seed: u64, scope: Scope) {
    let in_scope = STEPS.iter().filter(|(first_scope, ..)| *first_scope <= scope);
    let steps: Vec<_> = in_scope.flat_map(|&(_, step, weight)| vec![step; weight]).collect();
    let controller = Controller::new(64).unwrap();
    let mut trial = Trial {
        controller: &controller,
        model: Model::new(),
        sleepers: Default::default(),
        scope,
        random: Random(seed),
        at: String::new(),
    };
    for number in 0..500 {
        trial.at = format!("seed {seed}, step {number}");
        trial.take_one_of(&steps);
        trial.expect_agreement();
    }
}

#[test]
fn waiters_are_woken_and_given_lines_as_the_model_says() {
    (1..=200).for_each(|seed| compare_with_the_model(seed, Scope::Lines));
}

#[test]
fn the_clock_stops_and_wakes_tasks_as_the_model_says() {
    (1..=500).for_each(|seed| compare_with_the_model(seed, Scope::Clock));
}

#[test]
fn follow_ups_start_and_come_as_the_model_says() {
    (1..=500).for_each(|seed| compare_with_the_model(seed, Scope::FollowUps));
}

#[test]
fn runs_end_when_and_why_the_model_says() {
    (1..=300).for_each(|seed| compare_with_the_model(seed, Scope::Runs));
}
