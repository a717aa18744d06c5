//! The whole crate against a plain model, with several waits that begin, run and end in any order.

mod support;

use std::sync::Arc;
use std::task::Poll::{Pending, Ready};

use interrupts::{Acknowledgment, Controller};
use support::Task;

/// With only a few lines, random steps often name the same one.
const LINES: [u8; 4] = [0, 1, 32, 63];

/// The last thing that happened to a line.
#[derive(Clone, Copy, PartialEq)]
enum Event {
    Raised,
    Delivered,
    Acknowledged,
}

struct Model {
    last: [Event; 64],
    is_masked: [bool; 64],
}

impl Model {
    fn lowest_ready(&self) -> Option<usize> {
        (0..64).find(|&line| self.last[line] == Event::Raised && !self.is_masked[line])
    }

    fn deliver(&mut self) -> Option<u8> {
        let line = self.lowest_ready()?;
        self.last[line] = Event::Delivered;
        Some(line as u8)
    }

    fn acknowledge(&mut self, line: usize) -> Acknowledgment {
        match std::mem::replace(&mut self.last[line], Event::Acknowledged) {
            Event::Raised => Acknowledgment::Discarded,
            Event::Delivered => Acknowledgment::Cleared,
            Event::Acknowledged => Acknowledgment::NotPending,
        }
    }
}

struct Sleeper<'a> {
    task: Task<'a, u8>,
    /// Whether any line has been ready since it went to sleep.
    has_had_cause: bool,
}

/// Marsaglia's xorshift, so that a seed repeats its steps.
struct Random(u64);

impl Random {
    fn word(&mut self) -> u64 {
        self.0 ^= self.0 << 13;
        self.0 ^= self.0 >> 7;
        self.0 ^= self.0 << 17;
        self.0
    }

    fn below(&mut self, limit: usize) -> usize {
        (self.word() >> 32) as usize % limit
    }
}

fn word_of(bits: [bool; 64]) -> u64 {
    (0..64).filter(|&line| bits[line]).map(|line| 1 << line).sum()
}

fn run(seed: u64) {
    let mut random = Random(seed);
    let controller = Controller::new(64).unwrap();
    let mut model = Model { last: [Event::Acknowledged; 64], is_masked: [false; 64] };
    let mut sleepers: [Option<Sleeper>; 4] = Default::default();
    for step in 0..500 {
        let at = format!("seed {seed}, step {step}");
        let line = LINES[random.below(LINES.len())];
        let slot = &mut sleepers[random.below(4)];
        match random.below(12) {
            0 | 1 => {
                controller.raise(line).unwrap();
                model.last[usize::from(line)] = Event::Raised;
            }
            2 => {
                controller.mask(line).unwrap();
                model.is_masked[usize::from(line)] = true;
            }
            3 => {
                controller.unmask(line).unwrap();
                model.is_masked[usize::from(line)] = false;
            }
            4 => {
                model.is_masked = [(); 64].map(|()| random.below(2) == 0);
                controller.set_mask(word_of(model.is_masked));
            }
            5 => {
                assert_eq!(controller.acknowledge(line), Ok(model.acknowledge(line.into())), "{at}")
            }
            6 => *slot = None,
            _ => {
                let mut task = slot.take().map_or_else(|| Task::new(controller.wait()), |s| s.task);
                if random.below(4) == 0 {
                    task.woken = Arc::default(); // The wait moves to another task.
                }
                let answer = task.poll();
                assert_eq!(answer, model.deliver().map_or(Pending, Ready), "{at}");
                assert!(!task.is_woken(), "a wait woke its own task: {at}");
                *slot = answer.is_pending().then_some(Sleeper { task, has_had_cause: false });
            }
        }

        let is_ready = model.lowest_ready().is_some();
        for Sleeper { task, has_had_cause } in sleepers.iter_mut().flatten() {
            *has_had_cause |= is_ready;
            assert!(task.is_woken() || !is_ready, "a waiter sleeps through a line: {at}");
            assert!(!task.is_woken() || *has_had_cause, "a waiter was woken for nothing: {at}");
            assert!(task.wakes() <= 1, "a waiter was woken twice: {at}");
        }
        let pending = word_of(model.last.map(|event| event != Event::Acknowledged));
        assert_eq!(controller.pending_word(), pending, "{at}");
        assert_eq!(controller.mask_word(), word_of(model.is_masked), "{at}");
    }
}

#[test]
fn waiters_are_woken_and_given_lines_as_the_model_says() {
    (1..=200).for_each(run);
}
