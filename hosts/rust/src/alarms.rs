//! One controller's alarms, filed by what each is waiting for.

use std::collections::BTreeMap;
use std::ops::{Range, RangeInclusive};
use std::sync::Arc;

use crate::alarm::{Alarm, Wakeup};

/// What a waiter sleeps until.
#[derive(Clone, Copy, Debug, PartialEq, Eq, PartialOrd, Ord)]
pub(crate) enum Cause {
    /// Some line is ready.
    Line,
    /// The simulated clock has reached this time.
    Time(u64),
}

/// The alarms of one controller's waits and pauses. Each has one from its first poll until it ends,
/// even once that has rung, so these are also what holds the clock.
///
/// A device rings one outside the lock, so its wait may end meanwhile. The device mustn't be left
/// to free it, so an alarm is kept here until nobody else holds it.
#[derive(Debug, Default)]
pub(crate) struct Alarms {
    by_cause: BTreeMap<(Cause, u64), Arc<Alarm>>,
    retired: Vec<Arc<Alarm>>,
    next_waiter: u64,
    next_alarm: u64,
}

impl Alarms {
    pub(crate) fn new_waiter(&mut self) -> u64 {
        self.next_waiter += 1;
        self.next_waiter - 1
    }

    pub(crate) fn waiters_so_far(&self) -> Range<u64> {
        0..self.next_waiter
    }

    pub(crate) fn alarms_so_far(&self) -> Range<u64> {
        0..self.next_alarm
    }

    pub(crate) fn is_line_awaited(&self) -> bool {
        self.by_cause.range(..(Cause::Time(0), 0)).next().is_some()
    }

    pub(crate) fn earliest_time(&self) -> Option<u64> {
        self.by_cause.range((Cause::Time(0), 0)..).find_map(|((cause, _), _)| match cause {
            Cause::Time(time) => Some(*time),
            Cause::Line => None,
        })
    }

    /// Returns the first of these waiters' alarms for `cause` that has yet to ring, and moves the
    /// range on past it.
    pub(crate) fn next_to_ring(
        &self,
        cause: Cause,
        waiters: &mut Range<u64>,
    ) -> Option<Arc<Alarm>> {
        let mut alarms = self.by_cause.range((cause, waiters.start)..(cause, waiters.end));
        let ((_, waiter), alarm) = alarms.find(|(_, alarm)| alarm.wakeup() == Wakeup::ToCome)?;
        waiters.start = waiter + 1;
        Some(alarm.clone())
    }

    /// Returns the alarms for these causes, whether or not they have rung.
    pub(crate) fn for_causes(
        &self,
        causes: RangeInclusive<Cause>,
    ) -> impl Iterator<Item = &Arc<Alarm>> {
        let keys = (*causes.start(), 0)..=(*causes.end(), u64::MAX);
        self.by_cause.range(keys).map(|(_, alarm)| alarm)
    }

    /// Returns every alarm, including those that have been replaced and may still be ringing.
    pub(crate) fn all(&self) -> impl Iterator<Item = &Arc<Alarm>> {
        self.by_cause.values().chain(&self.retired)
    }

    /// Replaces or removes a waiter's alarm, whose causes are the same each time. Returns the
    /// alarms that can now be freed.
    #[must_use = "they have to be dropped outside the lock"]
    pub(crate) fn replace(
        &mut self,
        waiter: u64,
        causes: &[Cause],
        alarm: Option<&Arc<Alarm>>,
    ) -> Vec<Arc<Alarm>> {
        if let Some(alarm) = alarm {
            alarm.set_number(self.next_alarm);
            self.next_alarm += 1;
        }
        let mut replaced = None;
        for &cause in causes {
            replaced = match alarm {
                Some(alarm) => self.by_cause.insert((cause, waiter), alarm.clone()),
                None => self.by_cause.remove(&(cause, waiter)),
            };
        }
        if let Some(replaced) = replaced {
            // The generated crate may still have it, and would ring it as the sleep ends.
            replaced.cancel();
            self.retired.push(replaced);
        }
        // This works in place, so that the next alarm to be retired needs no allocation.
        let mut unused = Vec::new();
        self.retired.retain(|alarm| {
            let is_held = Arc::strong_count(alarm) > 1;
            if !is_held {
                unused.push(alarm.clone());
            }
            is_held
        });
        unused
    }
}
