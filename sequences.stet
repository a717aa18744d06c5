// Claims about sequences of calls. Nothing uses these functions. Each makes the real calls, just so
// that its claims can be proved.

import ./interrupts { Controller, WaitStep }

// **No timeout from a slow machine.** A wait is asleep, and a device is due to answer before its
// deadline. However often and however far the clock is moved before the wait gets to run, it
// doesn't time out.
pub fn step_wait_after_moves(
  edit controller: Controller,
  deadline: u64,
  targets: [u64],
) -> WaitStep {
  proved require controller.now() < deadline and controller.has_ready_line_by(deadline - 1)
  claim result is not :timeout

  for target in targets {
    invariant controller.now() < deadline and controller.has_ready_line_by(deadline - 1)

    _ = controller.move_toward(target, is_line_awaited: true, wakeup: deadline) catch _ { continue }
  }

  controller.step_wait(deadline, has_slept: true)
}

// What a harness may do while a line's device is at work.
pub type Meanwhile = move(u64) | set_mask(u64) | set_delay(u64?) | raise_and_acknowledge

// **Once, and on time.** A line with nothing scheduled is given a delay, and acknowledged. After
// any of those steps, it's pending just when that delay has passed, and has no other raise to come.
pub fn await_follow_up(edit controller: Controller, line: u8, delay: u64, steps: [Meanwhile]) {
  proved require controller.is_pending(line) and 0 < delay <= u64.max_value() - controller.now()
  proved require every time: u64 { not controller.is_scheduled(line, time) }
  claim succeeds
  claim controller.is_pending(line) == (controller.now() >= (old controller).now() + delay)
  claim every time: u64 {
    if controller.is_scheduled(line, time) { time == (old controller).now() + delay }
  }

  due = controller.now() + delay
  controller.set_follow_up_delay(line, delay)
  _ = controller.acknowledge(line)
  for step in steps {
    invariant if controller.now() < due {
      controller.follow_up(line) == due and controller.is_scheduled(line, due)
    }

    invariant every time: u64 {
      if controller.is_scheduled(line, time) { time == due }
    }

    match step {
      :move(target) => _ = controller.move_toward(target, false, none) catch _ { continue }
      :set_mask(word) => controller.set_mask(word)
      :set_delay(other) => controller.set_follow_up_delay(line, other) catch _ { continue }
      :raise_and_acknowledge => {
        if controller.now() >= due { continue }
        controller.raise(line)
        _ = controller.acknowledge(line)
      }
    }
  }
}
