# Notes

## Open questions about the spec
1. **What does a wait return while a lower line is delivered but not yet acknowledged?** That line
   is still pending and unmasked, so "always the lowest" asks for it, and "not delivered twice"
   forbids it. Here the wait passes over it, and returns the lowest line that hasn't been delivered
   since it was last raised. The other choice is to hold higher lines back until the
   acknowledgment, but then a line raised before a wait wouldn't wake it.
2. **Should a raise between a line's delivery and its acknowledgment survive?** The spec says that
   acknowledging clears the pending bit, so here it doesn't, as on hardware with one bit for each
   line. The loss isn't silent: acknowledging says when it discarded a raise that no wait had
   returned. A driver that acknowledges first, and then services its device, misses nothing.
3. **Which wins if a line is ready and the deadline has already passed when a wait begins?** Here
   the line does, since a line raised before a wait has to wake it. So a past deadline makes a
   poll, and a loop that waits on one fixed deadline goes on for as long as a line is always ready.
   A wait that has gone to sleep, and resumes after its deadline, always times out, even if its line
   was raised in time. That line is left for the next wait.

## Rules that must always hold
1. My driver never sleeps through an interrupt. A pending, unmasked line wakes a waiter, whether it
   was raised before the wait, raised during it, or unmasked during it.
2. I never get a line twice unless it was raised again, however many waiters there are.
3. A masked line never wakes anyone.
4. Of the lines that could wake me, I get the lowest-numbered.
5. Acknowledging a line clears its pending bit, and leaves every other line and the mask alone.
6. A wait times out once its deadline passes, and never before. One that times out or is dropped
   takes no interrupt with it.
7. Raising, masking and acknowledging never touch the heap.

## Other rules
- A line that's raised several times before it's delivered is delivered once.
- A line that's raised again after its delivery is delivered again, acknowledged or not.
- Any line can be acknowledged, even one that's masked, undelivered or not pending.
- Mask bits past the last line are kept and read back, but have no effect.
- Several waits may be under way at once. Which of them gets a line isn't fixed. The others' tasks
  may be woken too, and go back to sleep.
- A wait begins when its future is first polled.
- A timeout may come about a millisecond after its deadline. It may be later by as long as its
  thread was held up, or another wait's waker blocks, since one thread wakes them all for their
  deadlines.
- If a waker panics, the change still happens and the other waiters are still woken. The panic then
  reaches whoever made the change, and the controller goes on working. If it was a deadline that
  woke it, or it was being dropped, the panic is only printed.
- If a wait ends while it's being woken, its waker is kept until a wait on that controller is next
  polled, or the controller is dropped.
- A call panics in Rust if the machine has no stack, memory or thread left for it. With Linux's
  default limit on memory mappings, a process has room for about 32,000 waits at once.
