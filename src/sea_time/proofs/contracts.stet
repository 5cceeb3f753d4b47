// Writing a contract into a log takes no yard stay away from its ship.
part of contracts

proof fn stays_keep_their_ships(log: [Event], at: Int, added: [Event], extended: [Event]) {
  require is_consistent(log), is_between_voyages(log, at)
  require every event in added {
    if event is :yard(stay) { stay.ship is none }
  }

  require extended == log[..at] + added + log[at..]
  claim every i, event in extended { names_right_ship(event, extended[..i]) } by {
    if i > at + added.size {
      later = log[at..i - added.size]
      same_sequel_gives_same_berth(log[..at] + added, log[..at], later)
    }
  }
}
