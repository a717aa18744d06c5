// The raises that are scheduled for one line. Times are nanoseconds on the simulated clock.

must not panic

pub type Period = u64 where it > 0

// A raise at `time`, and if it has a period, at each period after that until the clock ends.
pub data Raise { time: u64, period: Period? }

pub spec fn Raise.falls_on(self, time: Int) -> Bool {
  time == @time or @period is some(period) and time > @time and (time - @time) % period == 0
}

// Raises stay here after their time, until something asks what comes next. So time that passes
// costs nothing in itself.
pub type Schedule { raises: Heap<Raise> }
  claim is_heap(@raises.items(), is_earlier)

pub spec fn Schedule.is_due(self, time: Int) -> Bool {
  any raise in @raises.items() { raise.falls_on(time) }
}

// This compares what's stored, which is enough to see that a call changed nothing.
pub Schedule is Equal {
  fn equals(self, other: Schedule) -> Bool { @raises.unordered() == other.raises.unordered() }
}

pub fn Schedule.new() -> Schedule {
  claim every time: u64 { not result.is_due(time) }

  Schedule { raises: Heap() }
}

pub fn Schedule.add(edit self, raise: Raise) {
  claim every time: u64 {
    @is_due(time) == ((old self).is_due(time) or raise.falls_on(time))
  }

  @raises.push(raise, is_earlier)
}

// Returns the time of the first raise after `now`, if there is one, and forgets those before it.
pub fn Schedule.next_after(edit self, now: u64) -> u64? {
  claim terminates
  claim if result is some(next) { next > now and (old self).is_due(next) }
  claim every time: u64 {
    if time > now and (old self).is_due(time) { result is some(next) and next <= time }
  }

  claim every time: u64 {
    if time > now { @is_due(time) == (old self).is_due(time) }
  }

  loop {
    decreases @raises.items().count(raise => raise.time <= now)
    invariant every time: u64 {
      if time > now { @is_due(time) == (old self).is_due(time) }
    }

    first = try @raises.peek()
    if first.time > now { return first.time }
    if first.repeat_after(now) is some(repeat) {
      @raises.replace_first(repeat, is_earlier)
    } else {
      @raises.pop(is_earlier)
    }
  }
}

// Returns what's left of a raise whose time has come, however many repeats that skips.
fn Raise.repeat_after(self, now: u64) -> Raise? {
  require @time <= now
  claim if result is some(repeat) { repeat.time > now }
  claim every time: u64 {
    if time > now {
      @falls_on(time) == (result is some(repeat) and repeat.falls_on(time))
    }
  }

  period = try @period
  Raise { time: try now.checked_add(period - (now - @time) % period), period }
}

fn is_earlier(a: Raise, b: Raise) -> Bool { a.time < b.time }
