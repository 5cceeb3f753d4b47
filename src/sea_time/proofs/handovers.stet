// The lemmas behind proved_handovers.stet. Each is about the log's first `size` events.
part of proved_handovers

// Once a voyage has started, no duty on the day is of an earlier one.
proof fn no_duty_is_older(log: [Event], at: Int, size: Int, day: Day) {
  spec page = page_for(log[..size], day)

  require is_log(log), is_consistent(log), 0 <= at < size <= log.size
  require is_between_voyages(log, at), log[at].day() <= day, at == 0 or log[at - 1].day() < day

  claim log[at].day() <= voyage_start(log[..size]) <= log[size - 1].day()
  claim log[at].day() <= page.joined <= day
  claim every duty in page.earlier { log[at].day() <= duty.joined <= day }

  if size > at + 1 {
    no_duty_is_older(log, at, size - 1, day)
  } else {
    nothing_is_left_earlier(log[..at], day)
  }
}

// If no voyage started in the `count` days through this one, no duty's did.
proof fn no_duty_is_new(log: [Event], size: Int, count: Int, day: Day) {
  spec page = page_for(log[..size], day)

  require 0 <= size <= log.size
  require every at in 0..log.size { not is_among_first_days(log, at, count, day) }

  claim size == 0 or not (0 <= Int(day) - Int(voyage_start(log[..size])) < count)
  claim page.berth is none or not (0 <= Int(day) - Int(page.joined) < count)
  claim every duty in page.earlier { not (0 <= Int(day) - Int(duty.joined) < count) }

  if size > 0 { no_duty_is_new(log, size - 1, count, day) }
}
