// Why the fold agrees with the diary.
part of records

// Whether the fold's state stands for these events.
spec fn Fold.has_read(self, done: [Event]) -> Bool {
  latest =
    done.last() else return @stint is none and @stretches.size == 0 and @last_yard_days.size == 0

  stint = @stint else return false
  stint.ends_with(latest)
    and latest_berth(done) == stint.berth
    and voyage_start(done) == stint.joined
    and every day: Day {
      if day < latest.day() { @has_settled(done, stint, day) } else { @has_open(done, stint, day) }
    }
}

spec fn Stint.ends_with(self, latest: Event) -> Bool {
  if latest is :leave(leave) {
    @left == leave.on and @since <= leave.on
  } else {
    @left is none and @since == latest.day()
  }
}

// No later event can change this day, which is in the stretches or else in the stint.
spec fn Fold.has_settled(self, done: [Event], stint: Stint, day: Day) -> Bool {
  every duty: Duty {
    served(done, day, duty)
      == (has_day(@stretches, day, duty) or stint.has(day) and duty == @duty_on(day, stint))
  }
}

// A later event may change this day, so the fold knows each part of its page.
spec fn Fold.has_open(self, done: [Event], stint: Stint, day: Day) -> Bool {
  page = page_for(done, day)
  page.berth == (if stint.has(day) { some(stint.berth) } else { none })
    and page.joined == stint.joined
    and (every ship: Text { page.ships_in_yard.has(ship) == @is_in_yard(ship, day) })
    and every duty: Duty { page.earlier.has(duty) == has_day(@stretches, day, duty) }
}

spec fn Stint.has(self, day: Day) -> Bool { @since <= day <= (@left else latest_day) }

spec fn Fold.is_in_yard(self, ship: Text, day: Day) -> Bool {
  @last_yard_days.get(ship) is some(last) and day <= last
}

spec fn Fold.duty_on(self, day: Day, stint: Stint) -> Duty {
  Stint { berth, joined, .. } = stint
  is_in_yard = @is_in_yard(ship_named(berth.ship), day)
  Duty { activity: if is_in_yard { :yard(berth) } else { :sea(berth) }, joined }
}
