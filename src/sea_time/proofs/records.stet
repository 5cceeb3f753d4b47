// Why the fold agrees with the diary.
part of records

// Whether the fold's state stands for these events.
spec fn Fold.has_read(self, done: [Event]) -> Bool {
  latest =
    done.last() else return @posting is none and @stretches.size == 0 and @last_yard_days.size == 0

  posting = @posting else return false
  posting.ends_with(latest)
    and latest_berth(done) == posting.berth
    and voyage_start(done) == posting.joined
    and every day: Day {
      if day < latest.day() {
        @has_settled(done, posting, day)
      } else {
        @has_open(done, posting, day)
      }
    }
}

spec fn Posting.ends_with(self, latest: Event) -> Bool {
  if latest is :leave(leave) {
    @left == leave.on and @since <= leave.on
  } else {
    @left is none and @since == latest.day()
  }
}

// No later event can change this day, which is in the stretches or else in the posting.
spec fn Fold.has_settled(self, done: [Event], posting: Posting, day: Day) -> Bool {
  every duty: Duty {
    served(done, day, duty)
      == (has_day(@stretches, day, duty) or posting.has(day) and duty == @duty_on(day, posting))
  }
}

// A later event may change this day, so the fold knows each part of its page.
spec fn Fold.has_open(self, done: [Event], posting: Posting, day: Day) -> Bool {
  page = page_for(done, day)
  page.berth == (if posting.has(day) { some(posting.berth) } else { none })
    and page.joined == posting.joined
    and (every ship: Text { page.ships_in_yard.has(ship) == @is_in_yard(ship, day) })
    and every duty: Duty { page.earlier.has(duty) == has_day(@stretches, day, duty) }
}

spec fn Posting.has(self, day: Day) -> Bool { @since <= day <= (@left else latest_day) }

spec fn Fold.is_in_yard(self, ship: Text, day: Day) -> Bool {
  @last_yard_days.get(ship) is some(last) and day <= last
}

spec fn Fold.duty_on(self, day: Day, posting: Posting) -> Duty {
  Posting { berth, joined, .. } = posting
  is_in_yard = @is_in_yard(ship_named(berth.ship), day)
  Duty { activity: if is_in_yard { :yard(berth) } else { :sea(berth) }, joined }
}
