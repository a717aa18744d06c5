const clock_end = u64.max_value()

fn schedule_of(raises: [Raise]) -> Schedule {
  var schedule = Schedule.new()
  for raise in raises { schedule.add(raise) }
  schedule
}

test "raises come in order of time, and those at one moment count as one" {
  var schedule = schedule_of([u64(30), 10, 20, 10].map(time => Raise { time, period: none }))
  expect schedule.next_after(0) == 10
  expect schedule.next_after(9) == 10
  expect schedule.next_after(10) == 20
  expect schedule.next_after(30) is none
  expect schedule.raises.is_empty()
}

test "any number of repeats are skipped at once" {
  var schedule = schedule_of([Raise { time: 1, period: 3 }])
  expect schedule.next_after(3_000_000_000_000_000_000) == 3_000_000_000_000_000_001
  expect schedule.next_after(3_000_000_000_000_000_001) == 3_000_000_000_000_000_004
}

test "a repeat may fall on the clock's last nanosecond, but not past it" {
  var fits = schedule_of([Raise { time: 0, period: clock_end }])
  expect fits.next_after(0) == clock_end
  expect fits.next_after(clock_end) is none

  var overflows = schedule_of([Raise { time: 1, period: clock_end }])
  expect overflows.next_after(1) is none
}

type Small = u64 where it < 20
type SmallPeriod = u64 where 1 <= it < 20
type Step = add(Small, SmallPeriod?) | pass(Small)

// It starts 300 ns before the clock's end, so that the list is short, and some runs get there.
test "a schedule agrees with a list of every raise's time" (steps: List<Step>) {
  var schedule = Schedule.new(), times = List<u64>(), now = clock_end - 300
  for step in steps {
    match step {
      :add(delay, period) => {
        var time = now.checked_add(delay)
        if time is some(first) { schedule.add(Raise { time: first, period }) }
        while time is some(each) {
          times.push(each)
          time = each.checked_add(period else break)
        }
      }
      :pass(length) => {
        now = now.checked_add(length) else clock_end
        expect schedule.next_after(now) == times.filter(time => time > now).min()
      }
    }
  }
}
