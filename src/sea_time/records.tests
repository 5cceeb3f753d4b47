import ./logbooks { Length, join, leave, promote, yard }
import ./samples { cadet, days, march, mate, stretch }

fn folded(events: [Event]) -> List<Stretch> { career_of(events, march(31)).stretches }

test "a promotion or new waters start on their day, however the events are listed" {
  coastal: Event = :waters(NewWaters { on: march(15), waters: "coastal" })
  events: List<Event> = [join(1, cadet), promote(10, "mate"), coastal, leave(20)]
  expect folded(each(events, events.reversed())) == [
    stretch(1, 9, :sea(cadet)),
    stretch(10, 14, :sea(mate), joined: 1),
    stretch(15, 20, :sea(Berth { ..mate, waters: "coastal" }), joined: 1),
  ]
}

test "a yard stay takes the place of days at sea, and outlasts a promotion or a shorter stay" {
  expect folded([join(1, cadet), yard(5, 12), promote(8, "mate"), yard(8, 9), leave(20)]) == [
    stretch(1, 4, :sea(cadet)),
    stretch(5, 7, :yard(cadet), joined: 1),
    stretch(8, 12, :yard(mate), joined: 1),
    stretch(13, 20, :sea(mate), joined: 1),
  ]
}

test "a yard stay doesn't follow the seafarer ashore or to another ship" {
  other = Berth { ..cadet, ship: "Borealis" }
  expect folded([join(1, cadet), yard(1, 25), leave(5), join(5, other), leave(9)])
    == [stretch(1, 5, :yard(cadet)), stretch(5, 9, :sea(other))]
}

test "a yard stay that starts on the day of changing ships goes by the order listed" {
  (other, stay) = (Berth { ..cadet, ship: "Borealis" }, yard(5, 7))
  expect folded([join(1, cadet), leave(5), join(5, other), stay, leave(9)]) == [
    stretch(1, 5, :sea(cadet)),
    stretch(5, 7, :yard(other)),
    stretch(8, 9, :sea(other), joined: 5),
  ]
  expect folded([join(1, cadet), stay, leave(5), join(5, other), leave(9)]) == [
    stretch(1, 4, :sea(cadet)),
    stretch(5, 5, :yard(cadet), joined: 1),
    stretch(5, 9, :sea(other)),
  ]
  expect folded([join(1, cadet), leave(5), stay, join(5, other), leave(9)]) fails :not_aboard(_)
}

test "a voyage that hasn't ended runs through today, or through its last event" {
  expect folded([join(20, cadet)]) == [stretch(20, 31, :sea(cadet))]
  expect folded([join(40, cadet)]) == [stretch(40, 40, :sea(cadet))]
  expect folded([join(20, cadet), promote(40, "mate")])
    == [stretch(20, 39, :sea(cadet)), stretch(40, 40, :sea(mate), joined: 20)]
}

test "a voyage goes on if she's rejoined that day or the next, in any berth or capitals" {
  (on, ship, joined) = each(
    (5, "Aurora", 1),
    (6, "Aurora", 1),
    (6, "AURORA", 1),
    (7, "Aurora", 7),
    (5, "Borealis", 5),
    (6, "Borealis", 6),
  )
  berth = Berth { ..mate, ship }
  expect folded([join(1, cadet), leave(5), join(on, berth), leave(9)]).last()
    == stretch(on, 9, :sea(berth), joined)
}

test "a voyage ends if another ship comes before she's rejoined" {
  other = Berth { ..cadet, ship: "Borealis" }
  on = each(5, 6)
  expect folded([join(1, cadet), leave(5), join(5, other), leave(5), join(on, cadet), leave(9)])
    == [stretch(1, 5, :sea(cadet)), stretch(5, 5, :sea(other)), stretch(on, 9, :sea(cadet))]
}

test "a missing join or leave is refused" {
  expect folded([join(1, cadet), join(9, mate)]) fails :still_aboard(_, "Aurora")
  event = each(leave(9), promote(9, "mate"), yard(9, 10))
  expect folded([event]) fails :not_aboard(_)
  expect folded([join(1, cadet), leave(5), event]) fails :not_aboard(_)
}

test "training and certificates are read from JSON" {
  text = `
    {"seafarer": "Ana", "events": [
    {"event": "training", "course": "radar", "from": "2026-03-02", "to": "2026-03-06"},
    {"event": "certificate", "name": "Watch", "issued": "2026-03-10", "expires": "2026-03-20"},
    {"event": "certificate", "name": "Rating", "issued": "2026-03-10"}]}
    `
  career = career_of(json.decode_strict<Record>(text).events, march(31))
  expect career.stretches == [stretch(2, 6, :training("radar"))]
  expect [9, 10, 20, 21].map(number => career.holds("Watch", march(number)))
    == [false, true, true, false]
  expect career.holds("Rating", latest_day)
}

type VoyageStep = next_day | promote(Bool) | yard(Length) | split_overnight | split_same_day

test "a voyage has one activity for each day, as a diary would, wherever it's split" (
  steps: List<VoyageStep>,
) {
  var events: List<Event> = [join(1, cadet)], diary = List<Activity>()
  var berth = copy cadet, yard_days = Set<Int>()
  for step in steps {
    today = diary.size + 1
    match step {
      :next_day => {}
      :promote(is_mate) => {
        berth.rank = if is_mate { "mate" } else { "cadet" }
        events.push(promote(today, berth.rank))
      }
      :yard(length) => {
        events.push(yard(today, today + length))
        for number in today..=today + length { yard_days.add(number) }
      }
      :split_overnight => events.extend([leave(today), join(today + 1, berth)])
      :split_same_day => events.extend([leave(today), join(today, berth)])
    }

    if step is :next_day | :split_overnight {
      diary.push(if yard_days.has(today) { :yard(berth) } else { :sea(berth) })
    }
  }

  diary.push(if yard_days.has(diary.size + 1) { :yard(berth) } else { :sea(berth) })
  events.push(leave(diary.size))

  var found = List<Activity>()
  for Stretch { period, activity, joined } in folded(events) {
    expect period.from == march(found.size + 1) and joined == march(1)
    found.grow_by(period.day_count(), activity)
  }

  expect found == diary
}
