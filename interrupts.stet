// A simulated interrupt controller, for testing drivers before their hardware exists.

// A panic would cost the harness its controller.
must not panic

import ./schedule { Period, Raise, Schedule }

// Each line has one bit of a 64-bit word.
pub type LineCount = u8 where 1 <= it <= 64

// A line number that the controller doesn't have.
pub data NoSuchLine { line: u8, line_count: LineCount }

NoSuchLine is Shown {
  fn text(self) -> Text {
    "there's no line {@line}: the lines are 0 to {@line_count - 1}"
  }
}

// A time that's earlier than the simulated clock. Both are in nanoseconds.
pub data TimeHasPassed { time: u64, now: u64 }

TimeHasPassed is Shown {
  fn text(self) -> Text { "{@time} ns has passed: the clock reads {@now} ns" }
}

// A raise that would repeat without any time passing.
pub data ZeroPeriod {}

ZeroPeriod is Shown {
  fn text(self) -> Text { "a period has to be at least 1 ns" }
}

// How long after an acknowledgment a device raises its line again, in nanoseconds.
type FollowUpDelay = u64 where it > 0

// A follow-up that would come without any time passing.
pub data ZeroDelay {}

ZeroDelay is Shown {
  fn text(self) -> Text { "a follow-up delay has to be at least 1 ns" }
}

// What acknowledging a line did.
pub type Acknowledgment =
  // It cleared a line whose last raise had been delivered.
  | cleared
  // It cleared a line whose last raise hadn't been delivered, and now never will be.
  | discarded
  // The line wasn't pending, so nothing changed.
  | not_pending

// What a wait with a deadline on the simulated clock does next.
pub type WaitStep = line(u8) | timeout | sleep

// The state of an interrupt controller. In each word, bit n stands for line n.
pub type Controller {
  line_count: LineCount,
  pending: u64 = 0,
  mask: u64 = 0,
  // The lines whose last raise is still owed to a waiter. A line stays pending until it's
  // acknowledged, so the pending word alone can't stop a second delivery.
  undelivered: u64 = 0,
  // The simulated clock, in nanoseconds.
  clock: u64 = 0,
  schedules: [Schedule; 64] = [Schedule.new(); 64],
  delays: [FollowUpDelay?; 64] = [none; 64],
  // The time of each line's latest follow-up, or 0. It's still to come while that's after the
  // clock. These aren't in `schedules`, since adding to one may allocate.
  follow_ups: [u64; 64] = [0; 64],
}
  claim every line in 0..64 {
    if @is_pending(line) { line < @line_count }
  }
  claim every line in 0..64 {
    if @is_undelivered(line) { @is_pending(line) }
  }
  claim every method { @line_count == old @line_count }
  // **Never twice.** Only a raise makes a line owed to a waiter. A scheduled one counts.
  claim every method except [raise, schedule, move_toward] {
    every line in 0..64 {
      if @is_undelivered(line) { (old self).is_undelivered(line) }
    }
  }
  // **Never lost.** It's owed until it's delivered or acknowledged, whatever happens to the mask.
  claim every method except [deliver, step_wait, acknowledge] {
    every line in 0..64 {
      if (old self).is_undelivered(line) { @is_undelivered(line) }
    }
  }
  // **Never back.** Only a move changes the clock.
  claim every method { @clock >= old @clock }
  claim every method except [move_toward] { @clock == old @clock }
  // Masking, moving and changing a delay neither cancel a future raise nor make one up.
  claim every method except [schedule, cancel, acknowledge] {
    every line in 0..64 {
      every time: u64 {
        if time > @clock {
          @is_scheduled(line, time) == (old self).is_scheduled(line, time)
        }
      }
    }
  }
  claim every method except [set_follow_up_delay] { identical(@delays, old @delays) }
  claim every method except [acknowledge, cancel] { identical(@follow_ups, old @follow_ups) }

pub spec fn Controller.is_pending(self, line: Int) -> Bool { has_bit(@pending, line) }

spec fn Controller.is_masked(self, line: Int) -> Bool { has_bit(@mask, line) }

spec fn Controller.is_undelivered(self, line: Int) -> Bool { has_bit(@undelivered, line) }

spec fn Controller.is_ready(self, line: Int) -> Bool {
  @is_pending(line) and not @is_masked(line) and @is_undelivered(line)
}

pub spec fn Controller.is_scheduled(self, line: Int, time: Int) -> Bool {
  0 <= line < 64 and time > @clock and (@schedules[line].is_due(time) or @follow_ups[line] == time)
}

// The time of the line's follow-up, if one is still to come.
pub spec fn Controller.follow_up(self, line: Int) -> u64? {
  if 0 <= line < 64 and @follow_ups[line] > @clock { @follow_ups[line] } else { none }
}

spec fn Controller.delay(self, line: Int) -> u64? {
  if 0 <= line < 64 and @delays[line] is some(delay) { delay } else { none }
}

spec fn Controller.has_same_future(self, other: Controller) -> Bool {
  every line in 0..64 {
    every time: u64 { @is_scheduled(line, time) == other.is_scheduled(line, time) }
  }
}

// They may differ in which past raises they've forgotten.
spec fn Controller.is_same_as(self, other: Controller) -> Bool {
  identical(other, Controller { ..self, schedules: other.schedules }) and @has_same_future(other)
}

// These two look ahead to `time`, supposing that nothing happens meanwhile but the clock's moving.
spec fn Controller.is_raised_by(self, line: Int, time: Int) -> Bool {
  any due: u64 { due <= time and @is_scheduled(line, due) }
}

pub spec fn Controller.has_ready_line_by(self, time: Int) -> Bool {
  any line in 0..@line_count {
    @is_ready(line) or not @is_masked(line) and @is_raised_by(line, time)
  }
}

// Makes a controller whose lines are numbered from 0, with none pending and none masked.
export fn Controller.new(line_count: LineCount) -> Controller {
  claim result.line_count == line_count and result.pending == 0 and result.mask == 0
  claim result.clock == 0
  claim every line in 0..64 {
    result.delay(line) is none and result.follow_up(line) is none
  }

  claim every line in 0..64 {
    every time: u64 { not result.is_scheduled(line, time) }
  }

  Controller { line_count }
}

// Returns the pending word, which has a bit set for each pending line, masked or not.
export fn Controller.pending_word(self) -> u64 {
  claim every line in 0..64 { has_bit(result, line) == @is_pending(line) }

  @pending
}

// Returns the mask word, which has a bit set for each masked line.
export fn Controller.mask_word(self) -> u64 {
  claim every line in 0..64 { has_bit(result, line) == @is_masked(line) }

  @mask
}

// Makes a line pending, even if it's masked. Raises that come before one delivery count as one.
export fn Controller.raise(edit self, line: u8) fails NoSuchLine {
  claim never allocates
  claim never frees
  claim fails == (line >= @line_count)
  claim @mask == old @mask
  claim every each in 0..64 {
    @is_pending(each) == ((old self).is_pending(each) or succeeds and each == line)
  }

  claim every each in 0..64 {
    @is_undelivered(each) == ((old self).is_undelivered(each) or succeeds and each == line)
  }

  @check_line(line)
  bit = bit_of(line)
  @pending |= bit
  @undelivered |= bit
}

// Replaces the mask word. Bits past the last line have no effect, so all ones masks every line.
export fn Controller.set_mask(edit self, word: u64) {
  claim never allocates
  claim never frees
  claim identical(self, Controller { ..old self, mask: word })

  @mask = word
}

// Masks one line, which stays pending if it was.
export fn Controller.mask(edit self, line: u8) fails NoSuchLine {
  claim never allocates
  claim never frees
  claim fails == (line >= @line_count)
  claim identical(self, Controller { ..old self, mask: @mask })
  claim every each in 0..64 {
    @is_masked(each) == ((old self).is_masked(each) or succeeds and each == line)
  }

  @check_line(line)
  @mask |= bit_of(line)
}

// Unmasks one line.
export fn Controller.unmask(edit self, line: u8) fails NoSuchLine {
  claim never allocates
  claim never frees
  claim fails == (line >= @line_count)
  claim identical(self, Controller { ..old self, mask: @mask })
  claim every each in 0..64 {
    @is_masked(each) == ((old self).is_masked(each) and not (succeeds and each == line))
  }

  @check_line(line)
  @mask &= ~bit_of(line)
}

// Returns true if some line is ready: pending, unmasked, and not delivered since it was raised.
export fn Controller.has_ready_line(self) -> Bool {
  claim never allocates
  claim never frees
  claim result == any line in 0..64 { @is_ready(line) }

  @ready_word() != 0
}

// Returns the lowest ready line, if there is one. It stays pending, but isn't ready again until
// it's next raised.
export fn Controller.deliver(edit self) -> u8? {
  claim never allocates
  claim never frees
  claim (result is none) == every line in 0..64 { not (old self).is_ready(line) }
  claim if result is some(line) {
    (old self).is_ready(line) and every lower in 0..line { not (old self).is_ready(lower) }
  }

  claim if result is some(line) {
    line < @line_count and @is_pending(line) and not @is_masked(line)
  }

  claim identical(self, Controller { ..old self, undelivered: @undelivered })
  claim every each in 0..64 {
    @is_undelivered(each) == ((old self).is_undelivered(each) and result != u8(each))
  }

  ready = @ready_word()
  if ready == 0 { return none }
  line = u8(ready.trailing_zeros())
  @undelivered &= ~bit_of(line)
  line
}

// Clears a line's pending bit, whether or not it's masked or has been delivered. If it was pending
// and has a follow-up delay, that starts a follow-up, unless one is still to come.
export fn Controller.acknowledge(edit self, line: u8) -> Acknowledgment fails NoSuchLine {
  claim never allocates
  claim never frees
  claim fails == (line >= @line_count)
  claim if fails { identical(self, old self) }
  claim @mask == old @mask
  claim every each in 0..64 {
    if succeeds and each == line {
      not @is_pending(each)
    } else {
      @is_pending(each) == (old self).is_pending(each)
        and @is_undelivered(each) == (old self).is_undelivered(each)
    }
  }

  // A raise is never thrown away without the caller being told.
  claim if succeeds { (result is :discarded) == (old self).is_undelivered(line) }
  claim if succeeds { (result is :not_pending) == not (old self).is_pending(line) }

  // **One job at a time.** It starts a follow-up just when it should, and moves none.
  claim every each in 0..64 {
    is_answered =
      each == line and (old self).is_pending(each) and (old self).follow_up(each) is none
    if is_answered and @delay(each) is some(delay) and @clock + delay <= u64.max_value() {
      @follow_up(each) is some(time) and time == @clock + delay
    } else {
      @follow_up(each) == (old self).follow_up(each)
    }
  }

  // It cancels no future raise, and makes up none but that follow-up.
  claim every each in 0..64 {
    every time: u64 {
      @is_scheduled(each, time) == ((old self).is_scheduled(each, time) or @follow_up(each) == time)
    }
  }

  @check_line(line)
  bit = bit_of(line)
  if (@pending & bit) == 0 { return :not_pending }
  was_delivered = (@undelivered & bit) == 0
  @pending &= ~bit
  @undelivered &= ~bit
  if @delays[line] is some(delay) and @follow_ups[line] <= @clock {
    if @clock.checked_add(delay) is some(time) { @follow_ups[line] = time }
  }

  if was_delivered { :cleared } else { :discarded }
}

// Sets or removes the time from a line's acknowledgment to its follow-up. One that has started is
// left as it is.
export fn Controller.set_follow_up_delay(edit self, line: u8, delay: u64?)
    fails NoSuchLine | ZeroDelay {
  claim if line >= @line_count {
    fails NoSuchLine
  } else if delay == 0 {
    fails ZeroDelay
  } else {
    succeeds
  }

  claim if fails { identical(self, old self) }
  claim identical(self, Controller { ..old self, delays: @delays })
  claim every each in 0..64 {
    @delay(each) == if succeeds and each == line { delay } else { (old self).delay(each) }
  }

  @check_line(line)
  @delays[line] = delay.map(length => FollowUpDelay.of(length) else fail ZeroDelay {})
}

// Returns the simulated clock's time, in nanoseconds.
export fn Controller.now(self) -> u64 {
  claim result == @clock

  @clock
}

// Schedules a raise for a time on the clock, and with a period, for each period after that. One
// that's due now happens at once.
export fn Controller.schedule(edit self, line: u8, time: u64, period: u64?)
    fails NoSuchLine | ZeroPeriod | TimeHasPassed {
  claim if line >= @line_count {
    fails NoSuchLine
  } else if period == 0 {
    fails ZeroPeriod
  } else if time < @clock {
    fails TimeHasPassed
  } else {
    succeeds
  }

  claim if fails { identical(self, old self) }
  claim @mask == old @mask
  claim if succeeds {
    every each in 0..64 {
      is_raised = each == line and time == @clock
      @is_pending(each) == ((old self).is_pending(each) or is_raised)
        and @is_undelivered(each) == ((old self).is_undelivered(each) or is_raised)
    }
  }

  claim if succeeds {
    every each in 0..64 {
      every due: u64 {
        is_repeat = period is some(length) and due > time and (due - time) % length == 0
        is_added = each == line and due > @clock and (due == time or is_repeat)
        @is_scheduled(each, due) == ((old self).is_scheduled(each, due) or is_added)
      }
    }
  }

  @check_line(line)
  repeat = period.map(length => Period.of(length) else fail ZeroPeriod {})
  if time < @clock { fail TimeHasPassed { time, now: @clock } }

  // A move doesn't look at a line that's still owed, whose past raises would otherwise pile up.
  _ = @schedules[line].next_after(@clock)
  @schedules[line].add(Raise { time, period: repeat })
  if time == @clock { @raise(line) }
}

// Removes all of a line's future raises, including a follow-up. It stays pending if it was, and
// keeps its follow-up delay.
export fn Controller.cancel(edit self, line: u8) fails NoSuchLine {
  claim fails == (line >= @line_count)
  claim if fails { identical(self, old self) }
  claim identical(self, Controller { ..old self, schedules: @schedules, follow_ups: @follow_ups })
  claim every each in 0..64 {
    @follow_up(each) == if succeeds and each == line { none } else { (old self).follow_up(each) }
  }

  claim if succeeds {
    every each in 0..64 {
      every time: u64 {
        @is_scheduled(each, time) == ((old self).is_scheduled(each, time) and each != line)
      }
    }
  }

  @check_line(line)
  @schedules[line] = Schedule.new()
  @follow_ups[line] = 0
}

// Moves the clock toward `target`, makes the raises that fall due, and returns the time reached.
// It stops at the first moment when a wait or a pause could end. `is_line_awaited` says whether any
// wait is under way, and `wakeup` is the earliest simulated deadline or pause's time.
export fn Controller.move_toward(edit self, target: u64, is_line_awaited: Bool, wakeup: u64?) -> u64
    fails TimeHasPassed {
  claim terminates
  claim fails == (target < old @clock)
  claim if fails { identical(self, old self) }
  claim if succeeds { result == @clock and @clock <= target }
  claim @mask == old @mask

  // **Never early or late.** The raises that it makes are just those whose time it reaches.
  claim every line in 0..@line_count {
    is_raised = (old self).is_raised_by(line, @clock)
    @is_pending(line) == ((old self).is_pending(line) or is_raised)
      and @is_undelivered(line) == ((old self).is_undelivered(line) or is_raised)
  }

  // **Never too far.** It passes no moment when a wait or a pause could end.
  claim if wakeup is some(time) { @clock <= max(time, old @clock) }
  claim if is_line_awaited and @clock > old @clock { not (old self).has_ready_line_by(@clock - 1) }

  // **Never stuck.** It only stops short for one that can end now.
  claim if succeeds and @clock < target {
    wakeup is some(time) and time <= @clock or is_line_awaited and @has_ready_line()
  }

  if target < @clock { fail TimeHasPassed { time: target, now: @clock } }

  var stop = min(target, max(wakeup else target, @clock))
  if is_line_awaited { stop = min(stop, @first_ready_time() else stop) }
  for line in 0..@line_count {
    invariant @has_same_future(old self)
    invariant every each in 0..64 {
      is_raised = each < line and (old self).is_raised_by(each, stop)
      @is_pending(each) == ((old self).is_pending(each) or is_raised)
        and @is_undelivered(each) == ((old self).is_undelivered(each) or is_raised)
    }

    if @next_raise(line) is some(time) and time <= stop {
      @raise(line) catch _ { never }
    }
  }

  @clock = stop
  stop
}

// Takes the next step of a wait with a deadline on the clock. A line beats a deadline that had come
// when the wait began, but not one that came in its sleep. It's one call, so that no move can come
// between reading the clock and taking a line.
export fn Controller.step_wait(edit self, deadline: u64, has_slept: Bool) -> WaitStep {
  claim identical(self, Controller { ..old self, undelivered: @undelivered })
  claim (result is :sleep) == (@clock < deadline and not (old self).has_ready_line())
  claim (result is :timeout)
    == (@clock >= deadline and (has_slept or not (old self).has_ready_line()))
  claim if result is :line(line) {
    (old self).is_ready(line) and every lower in 0..line { not (old self).is_ready(lower) }
  }

  // It takes the line that it returns and no other, so a timeout takes none.
  claim every each in 0..64 {
    @is_undelivered(each) == ((old self).is_undelivered(each) and result != :line(u8(each)))
  }

  has_come = @clock >= deadline
  if has_come and has_slept { return :timeout }
  if @deliver() is some(line) { return :line(line) }
  if has_come { :timeout } else { :sleep }
}

// Returns when a line will first be ready, if only the clock moves.
fn Controller.first_ready_time(edit self) -> u64? {
  claim (old self).is_same_as(self)
  claim if @has_ready_line() { result == @clock }
  claim if result is some(first) { first >= @clock and (old self).has_ready_line_by(first) }
  claim every line in 0..@line_count {
    every time: u64 {
      if (old self).is_scheduled(line, time) and not @is_masked(line) {
        result is some(first) and first <= time
      }
    }
  }

  if @has_ready_line() { return @clock }
  var first: u64? = none
  for line in 0..@line_count {
    invariant (old self).is_same_as(self)
    invariant every done in 0..line {
      every time: u64 {
        if (old self).is_scheduled(done, time) and not @is_masked(done) {
          first is some(earliest) and earliest <= time
        }
      }
    }

    if (@mask & bit_of(line)) == 0 and @next_raise(line) is some(time) {
      first = min(time, first else time)
    }
  }

  first
}

// Returns when a line is next raised, unless it's still owed, since a raise then changes nothing.
fn Controller.next_raise(edit self, line: u8) -> u64? {
  require line < @line_count
  claim (old self).is_same_as(self)
  claim if result is some(next) { (old self).is_scheduled(line, next) }
  claim every time: u64 {
    if (old self).is_scheduled(line, time) and not @is_undelivered(line) {
      result is some(next) and next <= time
    }
  }

  if (@undelivered & bit_of(line)) != 0 { return none }
  next = @schedules[line].next_after(@clock)
  follow_up = @follow_ups[line]
  if follow_up > @clock { min(follow_up, next else follow_up) } else { next }
}

fn Controller.ready_word(self) -> u64 { @undelivered & ~@mask }

fn Controller.check_line(self, line: u8) fails NoSuchLine {
  if line >= @line_count { fail NoSuchLine { line, line_count: @line_count } }
}

fn bit_of(line: u8) -> u64 {
  require line < 64

  u64(1) << line
}
