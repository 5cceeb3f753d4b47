import ./careers { Stretch }
import ./model { DayNumber, Entry, Rule }
import ./samples { as_mate, at_sea, cadet, days, in_yard, mate, on_course, stretch, watch_held }

fn earned(credits: [Credit], career: Career) -> Text {
  "{Ledger(credits, career).total(days(-999, 999))}"
}

test "an empty career earns nothing" { expect earned([at_sea], Career {}) == "0" }

test "the day of changing ships counts once" {
  career = Career { stretches: [stretch(1, 10, :sea(cadet)), stretch(10, 20, :sea(mate))] }
  expect earned([at_sea], career) == "20"
}

test "a course during a yard stay earns the better rate, and not both" {
  career = Career { stretches: [stretch(1, 10, :yard(cadet)), stretch(1, 3, :training("radar"))] }
  expect earned(each([in_yard, on_course], [on_course, in_yard]), career) == "5 1/2"
}

test "service that needs a certificate counts from its issue, and not while it has lapsed" {
  career = Career {
    stretches: [stretch(1, 30, :sea(mate))],
    holdings: [watch_held(11, 15), watch_held(29, 99)],
  }

  expect earned([as_mate], career) == "7"
}

test "part days from separate stretches make whole ones" {
  career = Career { stretches: [1, 5, 9].map(day => stretch(day, day, :training("radar"))) }
  expect earned([on_course], career) == "2"
}

test "a handover is the first calendar days of the voyage, whether or not they'd have counted" {
  career = Career {
    stretches: [stretch(1, 2, :yard(cadet)), stretch(3, 10, :sea(mate), joined: 1)],
  }

  (handover_days, total) =
    each((0, "8"), (2, "8"), (3, "7"), (9, "1"), (10, "0"), (Int.max_value(), "0"))
  expect earned([Credit { ..at_sea, handover_days }], career) == total
}

test "the old ship pays for the day of changing ships, once her own handover is over" {
  (joined, total) = each((7, "9"), (8, "8"))
  career = Career { stretches: [stretch(joined, 10, :sea(cadet)), stretch(10, 20, :sea(mate))] }
  expect earned([Credit { ..at_sea, handover_days: 3 }], career) == total
}

test "a voyage and its handover may reach both ends of the calendar" {
  always = Period { from: earliest_day, to: latest_day }
  career = Career {
    stretches: [Stretch { period: always, activity: :sea(mate), joined: earliest_day }],
  }

  (handover_days, total) =
    each((0, "3652425"), (3_652_424, "1"), (3_652_425, "0"), (3_652_426, "0"))
  expect "{Ledger([Credit { ..at_sea, handover_days }], career).total(always)}" == total
}

test "any period's total matches the model's" (
  rules: List<Rule>,
  entries: List<Entry>,
  a: DayNumber,
  b: DayNumber,
) {
  (from, to) = (min(a, b), max(a, b))
  ledger = Ledger(rules.map(rule => rule.credit()), model.career_of(entries))
  expect ledger.total(days(from, to)).parts * 6
    == model.sixths_earned(rules, entries, from, to) * parts_per_day
}
