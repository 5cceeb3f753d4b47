// The lemma behind proved_yards.stet. It's about the log's first `size` events.
part of proved_yards

proof fn each_ship_in_yard_has_a_stay(log: [Event], size: Int, day: Day) {
  spec page = page_for(log[..size], day)

  require is_log(log), is_consistent(log), 0 <= size <= log.size

  claim if size > 0 and log[size - 1].day() <= day and page.berth is not none {
    page.berth == latest_berth(log[..size])
  }

  claim every ship in page.ships_in_yard { may_be_in_yard(ship, log, day) }
  claim every duty in page.earlier {
    if duty.activity is :yard(berth) { may_be_in_yard(ship_named(berth.ship), log, day) }
  }

  if size > 0 { each_ship_in_yard_has_a_stay(log, size - 1, day) }
}
