# Notes

## Rules that must always hold
1. My driver never sleeps through an interrupt. A pending, unmasked line wakes a waiter, whether it
   was raised before the wait, raised during it, or unmasked during it.
2. I never get a line twice unless it was raised again, however many waiters there are.
3. A masked line never wakes anyone.
4. Of the lines that could wake me, I get the lowest-numbered. A wait passes over a line that's
   delivered but unacknowledged.
5. Acknowledging a line clears its pending bit, and leaves every other line and the mask alone. It
   also clears a raise that came after the line's delivery, and says so.
6. A wait times out once its deadline passes, unless rule 13 stops it, and never before. One that
   times out or is dropped takes no interrupt with it. A line that's ready when a wait begins beats
   a deadline that has passed, on either clock.
7. Raising, masking and acknowledging never touch the heap, even to start a follow-up.
8. A thread that's blocked on a wait sleeps, and doesn't stay busy.
9. The simulated clock never goes back, and never passes a moment when a wait or pause that's under
   way could end. So a slow machine never causes a simulated timeout.
10. A line is only raised when I raise it, or when a scheduled raise or a follow-up falls due. Each
    of those that isn't canceled happens once, just when the clock reaches its time. A follow-up's
    time is exactly its delay after the acknowledgment that started it.
11. A run of the same driver, schedule and follow-up delays, with no other threads or real
    deadlines, gives the same lines at the same times, every time.
12. Whatever other threads call, a run never gives up short of its limit on a driver that sleeps,
    and polls each wait and pause when it's woken, unless one outside the run holds the clock. Yet
    it never waits for a call that's still to be made, or for a real deadline.
13. A wait or pause *spins* if it ends without sleeping and with no line. In a run, while the clock
    stands still and the driver gets no line, it may spin 1,000,000 times. The next wait or pause
    that would spin gives no answer, and the run is unfinished.
14. An unfinished run gives the clock's reading, and the first reason that applies: rule 13 stopped
    its driver, the clock is at or past the limit, or the clock was held.

## Other rules
On lines:
- Raises that come before a line's delivery count as one, whether they're made by hand, scheduled or
  follow-ups. One that comes after it is delivered again, even if the line is unacknowledged.
- Any line can be acknowledged, even one that's masked, undelivered or not pending.
- Mask bits past the last line are kept and read back, but have no effect.
- If a call could be refused for several reasons, it gives the first of these: an unknown line, a
  period or a delay of 0, and a time that's earlier than the clock.

On waits and wakers:
- A wait or pause begins when its future is first polled, and is under way until it returns or is
  dropped.
- Several waits may be under way at once. Which of them gets a line isn't fixed. The others' tasks
  may be woken too, and go back to sleep.
- A wait that has gone to sleep, and resumes once its deadline has come, times out and leaves any
  line for the next wait. On the simulated clock, that decides a raise that falls exactly on the
  deadline. In real time, a busy machine can cause it even if the line was raised in time.
- A timeout may come about a millisecond after its real deadline. It may be later by as long as its
  thread was held up. One thread wakes the waits of every controller for those deadlines, so another
  wait's waker that blocks, or a long call on that wait's controller, delays it too.
- If a waker panics, the change still happens and the other waiters are still woken. The panic then
  reaches whoever made the change, and the controller goes on working. If it was a real deadline
  that woke it, or it was being dropped, the panic is only printed.
- If a wait ends while it's being woken, its waker is kept until a wait or pause on that controller
  is next polled, or the controller is dropped.

On simulated time:
- All the raises that are due at one moment happen before any wait sees them.
- Repeats past the clock's end never happen.
- Canceling a line leaves it pending if it was.
- Real deadlines ignore the clock, and one that passes doesn't stop it.
- Nothing holds the clock for a driver that's between two waits. Another thread can move it then.

On runs:
- A limit that's earlier than the clock is refused, and the driver isn't started.
- A run may poll its driver when it hasn't been woken.
- A run only counts the spins that its driver makes on the run's own controller and thread. It
  leaves out those inside `block_on` or another run. But any line that the thread gets, from any
  controller, starts the count again.
- Once a wait or pause has given no answer, so does each later one in that run that would spin. The
  run is unfinished even if its driver then ends. If one of them outlives its run, it's woken and
  begins again, and it holds the clock until then.
- If another thread moves the clock past a run's limit, the run ends once its driver sleeps, and no
  wakeup is on its way to it.
- Before it gives up while a wait or pause could end, a run waits for the controller's wakers that
  other threads are in, whichever task they wake. So a waker mustn't wait for another thread's run
  on that controller to give up. It may start a run itself.

On follow-ups:
- A follow-up is no longer to come once the clock reaches its time, delivered or not. So an
  acknowledgment at that very moment starts the next.
- An acknowledgment that starts none, because one is still to come, isn't made up for later.
- Giving a delay to a line that's already pending counts for its next acknowledgment.
- Removing the delay of a line that has none does nothing, and isn't refused.

On limits:
- A call panics in Rust if the machine has no stack, memory or thread left for it. A thread's stack
  of 32 KB is enough, but on one of 16 KB, `Controller::new` is refused.
- With Linux's default limit on memory mappings, a process has room for about 32,000 waits at once.
  Pauses, and waits with a simulated deadline, don't count toward that. The next wait panics, and
  the controller works again once some are dropped. With `RUST_BACKTRACE` on, the process may hang
  as it prints that panic.
- Giving a line each to a crowd of waits takes quadratic time. With one raise for each, 10,000
  simulated waits took 0.13 s, and 100,000 took 41 s.
- Skipping any number of one raise's repeats takes one step. A line takes that step for each of its
  repeating raises when it's scheduled again, or at the first move after it's delivered or
  acknowledged.
