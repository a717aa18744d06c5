test "raising a line sets its pending bit, even if it's masked" {
  var controller = Controller.new(64)
  controller.mask(63)
  for line in [u8(0), 63, 0] { controller.raise(line) }
  expect controller.pending_word() == 0x8000_0000_0000_0001
}

test "the mask changes as a word, or a line at a time" {
  var controller = Controller.new(8)
  expect controller.mask_word() == 0
  controller.set_mask(0b0110)
  controller.mask(0)
  controller.unmask(2)
  expect controller.mask_word() == 0b0011
}

test "a line that the controller doesn't have is refused, and nothing changes" {
  (line_count, line) = each((u8(1), u8(1)), (8, 8), (8, 63), (64, 64), (64, 255))
  var controller = Controller.new(line_count)
  expect controller.raise(line) fails NoSuchLine { .. }
  expect controller.mask(line) fails NoSuchLine { .. }
  expect controller.unmask(line) fails NoSuchLine { .. }
  expect controller.schedule(line, 0, none) fails NoSuchLine { .. }
  expect controller.cancel(line) fails NoSuchLine { .. }
  for delay in [none, some(u64(0)), some(100)] {
    expect controller.set_follow_up_delay(line, delay) fails NoSuchLine { .. }
  }

  expect controller == Controller.new(line_count)
}

expect "{NoSuchLine { line: 8, line_count: 8 }}" == "there's no line 8: the lines are 0 to 7"

test "lines are delivered lowest first, once each, and stay pending" {
  var controller = Controller.new(64)
  for line in [u8(63), 5, 0, 5] { controller.raise(line) }
  for line in [u8(0), 5, 63] { expect controller.deliver() == line }
  expect controller.deliver() is none
  expect controller.pending_word() == 0x8000_0000_0000_0021
}

test "a masked line is held until it's unmasked, and unmasking it again doesn't repeat it" {
  line = u8(each(0..64))
  var controller = Controller.new(64)
  controller.mask(line)
  controller.raise(line)
  expect controller.deliver() is none
  controller.unmask(line)
  expect controller.deliver() == line
  controller.mask(line)
  controller.unmask(line)
  expect controller.deliver() is none
}

test "a line that's raised again is delivered again, even before it's acknowledged" {
  var controller = Controller.new(8)
  for _ in 0..2 {
    controller.raise(3)
    expect controller.deliver() == 3
  }

  expect controller.acknowledge(3) == :cleared
  expect controller.acknowledge(3) == :not_pending
}

test "acknowledging says when it discards a raise, and leaves other lines alone" {
  var controller = Controller.new(8)
  controller.raise(3)
  controller.raise(4)
  expect controller.deliver() == 3
  controller.raise(3)
  expect controller.acknowledge(3) == :discarded
  expect controller.pending_word() == 0b1_0000
  expect controller.deliver() == 4
}

test "a period of 0, or a time that has passed, is refused, and nothing changes" {
  var controller = Controller.new(8)
  controller.schedule(1, 10, 10)
  expect controller.move_toward(100, false, none) == 100
  before = copy controller
  expect controller.schedule(1, each(u64(99), 100, 101), 0) fails ZeroPeriod {}
  expect controller.schedule(1, 99, none) fails TimeHasPassed { time: 99, now: 100 }
  expect controller.move_toward(99, false, none) fails TimeHasPassed { time: 99, now: 100 }
  expect controller == before
}

expect "{ZeroPeriod {}}" == "a period has to be at least 1 ns"
expect "{TimeHasPassed { time: 99, now: 100 }}" == "99 ns has passed: the clock reads 100 ns"

test "a move stops for a line only while a wait is under way, and stays until it's taken" {
  var controller = Controller.new(8)
  controller.schedule(4, 300, 1000)
  for _ in 0..2 { expect controller.move_toward(5000, true, 1000) == 300 }
  expect controller.deliver() == 4
  for _ in 0..2 { expect controller.move_toward(5000, true, 1000) == 1000 }
  expect controller.move_toward(5000, false, none) == 5000
  expect controller.deliver() == 4
}

test "a masked line's repeats don't stop a move, however many there are" {
  var controller = Controller.new(8)
  controller.mask(2)
  controller.schedule(2, 1, 1)
  expect controller.move_toward(u64.max_value(), true, none) == u64.max_value()
  expect controller.acknowledge(2) == :discarded
  expect controller.move_toward(u64.max_value(), true, none) == u64.max_value()
  expect controller.pending_word() == 0
}

test "a raise on a sleeping wait's deadline is left for the next wait" {
  var controller = Controller.new(8)
  controller.schedule(3, 1000, none)
  expect controller.step_wait(1000, has_slept: false) == :sleep
  expect controller.move_toward(5000, true, 1000) == 1000
  expect controller.step_wait(1000, has_slept: true) == :timeout
  expect controller.step_wait(1000, has_slept: false) == :line(3)
  expect controller.step_wait(1000, has_slept: false) == :timeout
}

test "a delay of 0 is refused, and the line keeps the delay that it had" {
  var controller = Controller.new(8)
  controller.set_follow_up_delay(3, 100)
  before = copy controller
  expect controller.set_follow_up_delay(3, 0) fails ZeroDelay {}
  expect controller == before
}

expect "{ZeroDelay {}}" == "a follow-up delay has to be at least 1 ns"

test "a follow-up is timed from its acknowledgment, and a later one doesn't move it" {
  var controller = Controller.new(8)
  controller.raise(3)
  controller.set_follow_up_delay(3, 100)
  expect controller.move_toward(30, false, none) == 30
  expect controller.acknowledge(3) == :discarded
  expect controller.move_toward(129, true, none) == 129
  controller.raise(3)
  expect controller.acknowledge(3) == :discarded
  expect controller.move_toward(5000, true, none) == 130
  expect controller.deliver() == 3
  expect controller.move_toward(5000, true, none) == 5000
}

test "a follow-up that would fall past the clock's end isn't started, and holds up no other" {
  clock_end = u64.max_value()
  var controller = Controller.new(8)
  expect controller.move_toward(1, false, none) == 1
  for delay in [clock_end, clock_end - 1] {
    controller.set_follow_up_delay(3, delay)
    controller.raise(3)
    expect controller.acknowledge(3) == :discarded
  }

  expect controller.move_toward(clock_end - 1, true, none) == clock_end - 1
  expect controller.deliver() is none
  expect controller.move_toward(clock_end, true, none) == clock_end
  expect controller.deliver() == 3
}

// The model keeps each line's history, and works out its state from that whenever it's asked.
type Event = raised | delivered | acknowledged

type ModelLine {
  history: List<Event> = [],
  is_masked: Bool = false,
  // The time and the period of each raise that was scheduled.
  scheduled: List<(u64, u64?)> = [],
  delay: u64? = none,
  // The nanoseconds that are left of its device's job, if it's doing one.
  job: u64? = none,
}

// Makes the raises that are due at one moment.
fn ModelLine.tick(edit self, now: u64) {
  for edit raise in @scheduled {
    if raise.0 == now {
      @history.push(:raised)
      if raise.1 is some(period) { raise.0 += period }
    }
  }

  if @job == 1 { @history.push(:raised) }
  @job = if @job is some(left) and left > 1 { left - 1 } else { none }
}

fn ModelLine.is_pending(self) -> Bool { @history.last() is some(:raised | :delivered) }

fn ModelLine.can_wake(self) -> Bool { @history.last() == :raised and not @is_masked }

// With only a few lines, random steps often name the same one.
type Choice = Int where 0 <= it < 5
const sample_lines: [u8; 5] = [0, 1, 31, 32, 63]

// The model moves its clock a nanosecond at a time.
type Delay = u64 where it < 12

type Step =
  | raise(Choice)
  | mask(Choice)
  | unmask(Choice)
  | acknowledge(Choice)
  | set_mask(u64)
  | deliver
  | schedule(Choice, Delay, Delay?)
  | cancel(Choice)
  | set_delay(Choice, Delay?)
  | move(Delay, Bool, Delay?)

test "a controller agrees with a history of each line" (steps: List<Step>) {
  var controller = Controller.new(64), model = List.filled(64, ModelLine {}), now = u64(0)
  for step in steps {
    match step {
      :raise(choice) => {
        controller.raise(sample_lines[choice])
        model[sample_lines[choice]].history.push(:raised)
      }
      :mask(choice) => {
        controller.mask(sample_lines[choice])
        model[sample_lines[choice]].is_masked = true
      }
      :unmask(choice) => {
        controller.unmask(sample_lines[choice])
        model[sample_lines[choice]].is_masked = false
      }
      :set_mask(word) => {
        controller.set_mask(word)
        for line in 0..64 { model[line].is_masked = (word >> line) % 2 == 1 }
      }
      :acknowledge(choice) => {
        edit line = model[sample_lines[choice]]
        expected: Acknowledgment = match line.history.last() else :acknowledged {
          :raised => :discarded
          :delivered => :cleared
          :acknowledged => :not_pending
        }

        expect controller.acknowledge(sample_lines[choice]) == expected
        if line.is_pending() and line.job is none { line.job = line.delay }
        line.history.push(:acknowledged)
      }
      :deliver => {
        lowest = model.find_where(line => line.can_wake())
        expect controller.deliver() == lowest.map(line => u8(line))
        if lowest is some(line) { model[line].history.push(:delivered) }
      }
      :schedule(choice, delay, some(0)) => {
        expect controller.schedule(sample_lines[choice], now + delay, 0) fails ZeroPeriod {}
      }
      :schedule(choice, delay, period) => {
        controller.schedule(sample_lines[choice], now + delay, period)
        edit line = model[sample_lines[choice]]
        if delay == 0 { line.history.push(:raised) }
        first = if delay == 0 { period } else { delay }
        if first is some(length) { line.scheduled.push((now + length, period)) }
      }
      :cancel(choice) => {
        controller.cancel(sample_lines[choice])
        model[sample_lines[choice]].scheduled.clear()
        model[sample_lines[choice]].job = none
      }
      :set_delay(choice, some(0)) => {
        expect controller.set_follow_up_delay(sample_lines[choice], 0) fails ZeroDelay {}
      }
      :set_delay(choice, delay) => {
        controller.set_follow_up_delay(sample_lines[choice], delay)
        model[sample_lines[choice]].delay = delay
      }
      :move(length, is_line_awaited, offset) => {
        target = now + length

        // Some of these have come already.
        wakeup = offset.map(each => max(now + each, 2) - 2)
        while now < target {
          if is_line_awaited and model.any(line => line.can_wake()) { break }
          if wakeup is some(time) and time <= now { break }
          now += 1
          for edit line in model { line.tick(now) }
        }

        expect controller.move_toward(target, is_line_awaited, wakeup) == now
      }
    }

    expect controller.now() == now
    expect controller.has_ready_line() == model.any(line => line.can_wake())
    for line in 0..64 {
      expect ((controller.pending_word() >> line) % 2 == 1) == model[line].is_pending()
      expect ((controller.mask_word() >> line) % 2 == 1) == model[line].is_masked
    }
  }
}
