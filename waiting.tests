import sim
import tasks
import ./interrupts { Controller }

// The tests' devices and waiters share one controller, as a harness's do.
shared port Lines = Controller { raise, mask, unmask, acknowledge, deliver, has_ready_line }

const changed = tasks.Notify.new()

// `lag` is how long a waiter takes to run again once it's woken.
type FakeBoard { lag: Duration = 0s }

FakeBoard is Board {
  fn deliver(self) -> u8? { Lines.deliver() }

  fn sleep_until_ready(self) -> Board.sleep_until_ready {
    was_woken = changed.wait_until(forever, () => Lines.has_ready_line())
    if was_woken and @lag > 0s { _ = tasks.uncanceled(1h, () => tasks.sleep(@lag)) }
    :ok
  }
}

type FakeDeadline { at: MonotonicTime? }

FakeDeadline is Deadline {
  fn time_left(self) -> Duration? { (try @at) - Clock.monotonic() }
}

with Lines = Controller.new(8), Board = FakeBoard {}

fn raise_after(delay: Duration, line: u8) {
  _ = tasks.sleep(delay)
  Lines.raise(line)
  changed.wake_all()
}

fn unmask_after(delay: Duration, line: u8) {
  _ = tasks.sleep(delay)
  Lines.unmask(line)
  changed.wake_all()
}

fn wait_for(timeout: Duration?) -> Wake {
  at = timeout.map(length => Clock.monotonic() + length)
  with Deadline = FakeDeadline { at } { wait() }
}

// Returns how a wait ended, and how long it took.
fn timed_wait(timeout: Duration?) -> (Wake, Duration) {
  started = Clock.monotonic()
  wake = wait_for(timeout)
  (wake, Clock.monotonic() - started)
}

test "a line that's raised before a wait wakes it once, whatever the timeout" {
  timeout: Duration? = each(none, -1s, 0s, 1s, forever)
  Lines.raise(3)
  expect timed_wait(timeout) == (:line(3), 0s)
  expect timed_wait(1s) == (:timeout, 1s)
}

test "a wait with no time left doesn't sleep" {
  expect timed_wait(each(0s, -1s, -forever)) == (:timeout, 0s)
}

test "a wait sleeps once, until a line is raised" {
  timeout: Duration? = each(none, 2h, forever)
  (waited, _) = tasks.all(() => timed_wait(timeout), () => raise_after(1h, 3))
  expect waited == (:line(3), 1h)
  expect Board.sleep_until_ready.calls.size == 1
}

// Timers tick once a millisecond. These two go up to about 70 years, since simulated time ends
// before twice that.
test "a wait of any length times out on the first tick after its deadline" {
  sim.set_max_delay(0ms)
  timeout = 1us * (1 << each(0..=51))
  expect timed_wait(timeout) == (:timeout, timeout.round_up(1ms))
  expect Board.sleep_until_ready.calls.size == timeout.round_up(longest_sleep) / longest_sleep
}

test "a wait of any length gets a line that's raised on the last tick before its deadline" {
  sim.set_max_delay(0ms)
  quarter = 1ms * (1 << each(0..=39))
  (waited, _) = tasks.all(
    () => timed_wait(quarter * 4),
    () => {
      // One sleep can't be as long as the longest wait.
      for _ in 0..3 { _ = tasks.sleep(quarter) }
      raise_after(quarter - 1ms, 3)
    },
  )
  expect waited == (:line(3), quarter * 4 - 1ms)
}

test "a masked line wakes nobody until it's unmasked, and then wakes once" {
  Lines.mask(3)
  Lines.raise(3)
  expect wait_for(1s) == :timeout
  (waited, _) = tasks.all(() => timed_wait(none), () => unmask_after(5s, 3))
  expect waited == (:line(3), 5s)
  expect wait_for(1s) == :timeout
}

test "the line is chosen when the waiter runs, and not when it's woken" {
  with Board = FakeBoard { lag: 2s } {
    (wake, _, _) =
      tasks.all(() => wait_for(none), () => raise_after(1s, 5), () => raise_after(2s, 2))
    expect wake == :line(2)
  }
}

test "a waiter that runs after its deadline times out, and leaves the line for the next" {
  with Board = FakeBoard { lag: 2s } {
    (wake, _) = tasks.all(() => wait_for(2s), () => raise_after(1s, 3))
    expect wake == :timeout
    expect wait_for(0s) == :line(3)
  }
}

test "waking to find nothing doesn't move the deadline" {
  with Board = FakeBoard { lag: 1s } {
    (waited, _) = tasks.all(
      () => timed_wait(5s),
      () => {
        raise_after(1s, 3)
        _ = tasks.sleep(500ms)
        expect wait_for(0s) == :line(3)
      },
    )
    expect waited == (:timeout, 5s)
  }
}

test "a canceled wait takes no line, even if it had been woken" {
  with Board = FakeBoard { lag: 2s } {
    _ = tasks.all(
      () => raise_after(1s, 3),
      () => {
        expect tasks.limit_waits(2s, () => wait_for(none)) fails NoAnswer {}
      },
    )
    expect wait_for(0s) == :line(3)
  }
}

test "a broken sleep isn't reported as a timeout" {
  Board.sleep_until_ready.answer_next(:malformed)
  expect wait_for(1s) fails NoAnswer {}
}

test "in any order of waiters and devices, each raise wakes exactly one waiter" {
  Lines.mask(0)
  Lines.mask(7)
  (wakes, _, _) = simulate(
    only: [],
    () => tasks.all(
      () => tasks.map_index(4, _ => wait_for(1h)),
      () => tasks.map([u8(0), 1, 2, 7], line => raise_after(0s, line)),
      () => unmask_after(0s, 0),
    ),
  )
  for wake in [Wake.line(0), :line(1), :line(2), :timeout] {
    expect wakes.count(each => each == wake) == 1
  }
}

test "a line that ties with a deadline is returned by that wait or the next" {
  (first, _) = simulate(only: [], () => tasks.all(() => wait_for(1s), () => raise_after(1s, 3)))
  second = wait_for(0s)
  expect (first, second) is (:line(3), :timeout) | (:timeout, :line(3))
}
