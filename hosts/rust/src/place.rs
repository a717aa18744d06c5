//! Ties a wait's or pause's alarm to its future, so that it holds the clock for just that long.

use std::sync::{Arc, MutexGuard};

use crate::alarm::Alarm;
use crate::alarms::Cause;
use crate::{Controller, State};

/// One wait's or pause's place among a controller's alarms, which it gives up when it's dropped.
pub(crate) struct Place<'a> {
    controller: &'a Controller,
    waiter: u64,
    causes: &'a [Cause],
}

impl<'a> Place<'a> {
    pub(crate) fn new(controller: &'a Controller, causes: &'a [Cause]) -> Self {
        Self { controller, waiter: controller.lock().alarms.new_waiter(), causes }
    }

    /// Replaces or removes its alarm, and lets go of the lock.
    pub(crate) fn set(&self, mut state: MutexGuard<State>, alarm: Option<&Arc<Alarm>>) {
        let unused = state.alarms.replace(self.waiter, self.causes, alarm);
        drop(state);
        unused.into_iter().for_each(Alarm::release);
    }
}

impl Drop for Place<'_> {
    fn drop(&mut self) {
        self.set(self.controller.lock(), None);
    }
}
