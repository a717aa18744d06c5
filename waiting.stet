// Sleeps until an interrupt controller has a line to deliver, or a deadline passes.
//
// This is built as a crate of its own. In a crate with an async function, the Rust side of any call
// may allocate, and raising, masking and acknowledging mustn't.

must not panic

import tasks

// The controller that a wait watches. A call keeps its handles while it waits, so a wait that took
// the controller itself would lock out the devices that have to wake it.
pub port Board {
  // Calls the controller's `deliver`.
  deliver() -> u8?

  // Returns once the controller has a ready line, and at once if it already has one. That's what
  // catches a line that's raised just after `deliver` found none.
  sleep_until_ready() readonly within forever
}

// When a wait has to give up. The host keeps the time, since a timeout that it worked out
// beforehand would be late by however long the call took to begin.
pub port Deadline {
  // Returns the time that's left now, or none if there's no deadline.
  time_left() readonly -> Duration?
}

claim never uses Board.deliver except [wait]
claim never uses Board.sleep_until_ready except [wait]
claim never uses Deadline.time_left except [wait]

// A limit of `forever`, which is about 31 years, or more is no limit. So a longer wait sleeps in
// stages.
const longest_sleep = forever / 2

// How a wait ended.
pub type Wake =
  // The line to service, and to acknowledge.
  | line(u8)
  // The deadline passed. No line was taken.
  | timeout

// Sleeps until a line is ready, and returns it, unless the deadline passes first. A line that's
// ready at the start is returned whatever the deadline. If it's canceled in its sleep, it fails and
// takes no line.
export fn wait() waits -> Wake fails NoAnswer {
  // **Never gives up.** Rust would turn a failure into a panic. But it only cancels a wait that it
  // has dropped, and its sleep has no answer to get wrong.
  claim fails == (is_canceled() returned true or Board.sleep_until_ready() returned :malformed)

  // **Never lost.** A line that it takes is the line that it returns, so it takes at most one.
  claim every Board.deliver() returned taken {
    if taken is some(line) { succeeds and result == :line(line) }
  }

  claim before Board.deliver() {
    every Board.deliver() returned taken { taken is none }
  }

  // It makes no line up, and doesn't sleep or give up without having looked for one.
  claim if succeeds {
    match result {
      :line(line) => last Board.deliver() returned taken and taken == line
      :timeout => last Board.deliver() returned none
    }
  }

  claim before Board.sleep_until_ready() { last Board.deliver() returned none }

  // **Never early.** It only times out if it has a deadline, and no time is left.
  claim if succeeds and result is :timeout {
    last Deadline.time_left() returned some(left) and left <= 0s
  }

  // **Never late.** It asks for no longer a sleep than the time that's left once it has looked for
  // a line, and nothing else waits.
  claim before sleep_at_most(_) {
    after Board.deliver() returned _ { Deadline.time_left() called }
  }

  claim before sleep_at_most(limit) {
    last Deadline.time_left() returned time
      and (time is none or time is some(left) and limit <= left and limit < forever)
  }

  claim never uses Board.sleep_until_ready except [sleep_at_most]
  claim never uses tasks except [sleep_at_most, tasks.is_canceled]
  claim never uses Timer except [sleep_at_most]

  // After a sleep, it only looks again once it has seen that it isn't canceled, and that it still
  // has time.
  claim before Board.deliver() {
    after Board.sleep_until_ready() returned _ {
      is_canceled() returned false and Deadline.time_left() called
    }
  }

  claim before Board.deliver() {
    not (last Deadline.time_left() returned some(left) and left <= 0s)
  }

  // **Never spins.** Looking and sleeping take turns, it checks the time at most twice for each
  // look, and it asks to sleep for all the time that's left, or else for at least a year.
  claim before Board.deliver() { looks() == sleeps() }
  claim before Board.sleep_until_ready() { looks() == sleeps() + 1 }
  claim before Deadline.time_left() { Deadline.time_left.calls.size < 2 * looks() }
  claim never uses Clock except [sleep_at_most]
  claim before sleep_at_most(limit) {
    limit >= 24h * 366 or last Deadline.time_left() returned some(left) and limit == left
  }

  loop {
    if Board.deliver() is some(line) { return :line(line) }

    limit = Deadline.time_left().map(left => min(left, longest_sleep)) else forever
    outcome = sleep_at_most(limit)

    // Nobody would get a line that was taken after a cancel, even if the sleep ended well.
    if is_canceled() or outcome is :malformed { fail NoAnswer {} }

    // The clock decides, since a waiter that was woken in time may only get to run too late.
    if Deadline.time_left() is some(left) and left <= 0s { return :timeout }
  }
}

spec fn looks() -> Int { Board.deliver.calls.size }

spec fn sleeps() -> Int { Board.sleep_until_ready.calls.size }

fn sleep_at_most(limit: Duration) -> Board.sleep_until_ready {
  // In here, running out of time would look like a cancel.
  claim is_canceled() never called

  tasks.limit_waits(limit, () => Board.sleep_until_ready())
}

// A claim can ask about calls of this, but not about those of a function in `tasks`.
fn is_canceled() -> Bool { tasks.is_canceled() }
