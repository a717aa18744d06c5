// What holds across several calls of the controller.

import ./interrupts { Controller, WaitStep }

// **No timeout from a slow machine.** A wait is asleep, and a device is due to answer before its
// deadline. However often and however far the clock is moved before the wait gets to run, it
// doesn't time out.
pub fn run_late(edit controller: Controller, deadline: u64, targets: [u64]) -> WaitStep {
  proved require controller.now() < deadline and controller.has_ready_line_by(deadline - 1)
  claim result is not :timeout

  for target in targets {
    invariant controller.now() < deadline and controller.has_ready_line_by(deadline - 1)

    _ = controller.move_toward(target, is_line_awaited: true, wakeup: deadline) catch _ { continue }
  }

  controller.step_wait(deadline, has_slept: true)
}
