# Notes

## Open questions about the spec
- Should a run count its driver's polls on another controller? For now it doesn't, since they go by
  another clock. So a driver that spins on one hangs its run, as README.md warns.

## Rules that must always hold
1. My driver never sleeps through an interrupt. A pending, unmasked line wakes a waiter, whether it
   was raised before the wait, raised during it, or unmasked during it.
2. I never get a line twice unless it was raised again, however many waiters there are.
3. A masked line never wakes anyone.
4. Of the lines that could wake me, I get the lowest-numbered. A wait passes over a line that's
   delivered but unacknowledged.
5. Acknowledging a line clears its pending bit, and leaves every other line and the mask alone. It
   also clears a raise that came after the line's delivery, and says so.
6. A wait times out once its deadline passes, unless rule 16 stops it, and never before. One that
   times out or is dropped takes no interrupt with it. A line that's ready when a wait begins beats
   a deadline that has passed, on either clock.
7. Raising, masking and acknowledging never touch the heap, even to start a follow-up.
8. A thread that's blocked on a wait sleeps, and doesn't spin.
9. The simulated clock never goes back, and never passes a moment when a wait or pause that's under
   way could end. So a slow machine never causes a simulated timeout.
10. Every scheduled raise that isn't canceled has happened once the clock reaches its time, and none
    happens earlier.
11. A run of the same driver, schedule and follow-up delays, with no other threads or real
    deadlines, gives the same lines at the same times, every time.
12. A follow-up that isn't canceled happens once, exactly its delay after the acknowledgment that
    started it.
13. A line that has never had a follow-up delay is only raised when I raise or schedule it.
14. Whatever other threads call, a run never gives up short of its limit on a driver that sleeps,
    and polls each wait and pause when it's woken, unless one outside the run holds the clock.
15. A run never waits for a call that's yet to be made, or for a real deadline.
16. In a run, while the clock stands still and the driver gets no line, 1,000,000 of its waits and
    pauses may end without sleeping. The next that would gives no answer, and the run is unfinished.
    Outside a run there's no such limit.
17. An unfinished run gives the clock's reading, and the first reason that applies: its driver
    polled without sleeping, the clock is at or past the limit, or the clock was held.

## Other rules
- A line that's raised several times before it's delivered is delivered once.
- A line that's raised again after its delivery is delivered again, acknowledged or not.
- Any line can be acknowledged, even one that's masked, undelivered or not pending.
- Mask bits past the last line are kept and read back, but have no effect.
- Several waits may be under way at once. Which of them gets a line isn't fixed. The others' tasks
  may be woken too, and go back to sleep.
- A wait or pause begins when its future is first polled, and is under way until it returns or is
  dropped.
- A wait that has gone to sleep, and resumes after its real deadline, times out even if its line was
  raised in time. That line is left for the next wait.
- A timeout may come about a millisecond after its real deadline. It may be later by as long as its
  thread was held up. One thread wakes every wait for those deadlines, so another wait's waker that
  blocks, or a long call on that wait's controller, delays it too.
- If a waker panics, the change still happens and the other waiters are still woken. The panic then
  reaches whoever made the change, and the controller goes on working. If it was a real deadline
  that woke it, or it was being dropped, the panic is only printed.
- If a wait ends while it's being woken, its waker is kept until a wait or pause on that controller
  is next polled, or the controller is dropped.
- A call panics in Rust if the machine has no stack, memory or thread left for it. With Linux's
  default limit on memory mappings, a process has room for about 32,000 waits at once. Pauses, and
  waits with a simulated deadline, don't count toward that.

On simulated time:
- All the raises that are due at one moment happen before any wait sees them.
- Repeats past the clock's end never happen.
- Masking and acknowledging cancel nothing. Canceling a line leaves it pending if it was.
- If a raise falls exactly on a sleeping wait's deadline, the wait times out, and the line is left
  for the next.
- Real deadlines ignore the clock, and one that passes doesn't stop it.
- Nothing holds the clock for a driver that's between two waits. Another thread can move it then.
- A wait or pause that could end holds the clock even if nobody polls it again, or it belongs to
  another thread. A run then ends unfinished, short of its limit.
- A run may poll its driver when it hasn't been woken.
- A run counts the waits and pauses that its driver polls on the run's thread. It leaves out those
  inside `block_on` or another run, but any line that the thread gets starts the count again. A wait
  that finds a line as it begins always returns it.
- Once a wait or pause has given no answer, so does each later one in that run that would end
  without sleeping or a line. The run is unfinished even if its driver then ends.
- If one that gave no answer outlives its run, it's woken and begins again. It holds the clock until
  then.
- If another thread moves the clock past a run's limit, the run ends once its driver sleeps, and no
  wakeup is on its way to it.
- Before it gives up while a wait or pause could end, a run waits for the controller's wakers that
  other threads are in, whichever task they wake. So a waker mustn't wait for another thread's run
  on that controller to give up. It may start a run itself.
- Skipping any number of one raise's repeats takes one step. A line takes that step for each of its
  repeating raises when it's scheduled again, or at the first move after it's delivered or
  acknowledged.
- An unknown line, a period of 0, and a raise, move or limit that's earlier than the clock are
  refused, and change nothing. If several apply, the first of those is the reason that's given.

On follow-ups:
- A follow-up is no longer to come once the clock reaches its time, delivered or not. So an
  acknowledgment at that very moment starts the next.
- An acknowledgment that starts none, because one is still to come, isn't made up for later.
- A follow-up that would fall past the clock's end isn't started, so it holds up no other.
- A follow-up that comes while the line's last raise is undelivered counts as one with that raise.
- Giving a delay to a line that's already pending counts for its next acknowledgment.
- Removing the delay of a line that has none does nothing, and isn't refused.
- An unknown line, and then a delay of 0, are refused, and change nothing.
