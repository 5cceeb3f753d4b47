import ./logbooks { join, leave, promote }
import ./samples { contract, days, march, mate }

test "a contract in the middle of a voyage is refused, however that is split" {
  cut: List<Event> = each(
    [],
    [leave(5), join(5, mate)],
    [leave(4), join(5, mate)],
    [leave(5), join(6, mate)],
    [promote(6, "cadet")],
  )
  expect contract(5, each(5, 6)).add_to([join(1, mate), leave(10)] + cut, march(1)) fails Clash {
    ship,
    period,
  } and (ship, period) == ("Aurora", days(1, 10))
}

test "a contract can't run over a planned join, or a voyage that's still going today" {
  expect contract(35, 50).add_to([join(40, mate)], march(31)) fails Clash { .. }
  expect contract(30, 50).add_to([join(1, mate)], march(31)) fails Clash { .. }
  expect contract(35, 50).add_to([join(1, mate)], march(31))
    == [join(1, mate), leave(31)] + contract(35, 50).events()
}

test "any contract can be added to an empty record" (offer: Contract, today: Day) {
  career = records.career_of(offer.add_to([], today), today)
  expect career.stretches.sum(added => added.period.day_count()) == offer.period.day_count()
}
