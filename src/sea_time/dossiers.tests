// These start from a record's events, as a user does.
import ./amounts { parts_per_day }
import ./logbooks { DaysAgo, Length, Logbook, Rank, Ship, Steps, berth_of, dossier, join, leave }
import ./model { ModelRoute }
import ./records { Join, YardStay }
import ./samples { contract, days }

test "the status matches the model's, whatever is planned for later" (
  route: ModelRoute,
  steps: Steps,
  days_ago: DaysAgo,
) {
  book = Logbook(steps)
  today = book.today - days_ago
  standing = dossier(route, book.split, today).status()[0]
  expect standing.qualifies() == model.qualifies([route], book.entries, today)
  expect standing.routes[0].total.earned.parts * 6
    == route.sixths_counted(route.rules + [route.featured], book.entries, today) * parts_per_day
}

test "splitting voyages changes neither the status nor its explanation" (
  route: ModelRoute,
  steps: Steps,
) {
  book = Logbook(steps)
  (whole, split) = (dossier(route, book.whole, book.today), dossier(route, book.split, book.today))
  expect split.status() == whole.status()
  expect split.statements("Chief") == whole.statements("Chief")
}

test "a course after a split doesn't break the voyage's line in two" (route: ModelRoute) {
  book = Logbook([:split_overnight, :course(0)])
  expect dossier(route, book.split, book.today).statements("Chief")
    == dossier(route, book.whole, book.today).statements("Chief")
}

// A contract that could start on any day. Its yard stay may outlast it.
data Offer { ship: Ship, rank: Rank, extra_days: Length, yard: (Length, Length)? }

fn Offer.starting(self, from: Int) -> Contract {
  var offered = contract(from, from + @extra_days, berth: berth_of(@ship, @rank))
  if @yard is some((delay, length)) and delay <= @extra_days {
    offered.yard_stays.push(days(from + delay, from + delay + length))
  }

  offered
}

// Returns the status on the contract's last day, for each place in the record where the agency
// could write it in and have that accepted.
fn statuses_once_served(
  route: ModelRoute,
  events: [Event],
  offer: Offer,
  from: Int,
) -> List<List<Standing>> {
  to = from + offer.extra_days
  var served: List<Event> = [join(from, berth_of(offer.ship, offer.rank))]
  for stay in offer.starting(from).yard_stays { served.push(Event.yard_stay(stay)) }
  served.push(leave(to))

  var statuses = List<List<Standing>>()
  for at in 0..=events.size {
    written = dossier(route, events[..at] + served + events[at..], to) catch _ { continue }
    statuses.push_unique(written.status())
  }

  statuses
}

test "an offer is refused if it overlaps a voyage, and else agrees with status once it's served" (
  route: ModelRoute,
  steps: Steps,
  offer: Offer,
) {
  set_time_limit(120s)
  book = Logbook(steps)
  before = dossier(route, book.whole, book.today)
  for from in -1..=book.today + 1 {
    to = from + offer.extra_days
    if book.voyages.first_where(voyage => voyage.from < to and from < voyage.to) is some(voyage) {
      expect before.try_offer(offer.starting(from)) fails Clash { ship, period }
        and (ship, period) == (voyage.ship.name, days(voyage.from, voyage.to))
      continue
    }

    outlooks = before.try_offer(offer.starting(from))
    with_contract = outlooks.map(outlook => outlook.with_contract)
    statuses = statuses_once_served(route, book.closed(), offer, from)
    without = dossier(route, book.closed(), to).status()

    // Only a one-day contract could be written either before or after a voyage of that same day.
    expect statuses.has(with_contract) and (statuses.size == 1 or from == to)
    expect outlooks.map(outlook => outlook.without) == without
    for at, outlook in outlooks {
      expect (outlook.verdict is :closes_gap(_))
        == (with_contract[at].qualifies() and not without[at].qualifies())
    }
  }
}

fn answer(dossier: Dossier, offered: Contract) -> (List<Outlook>, Text) {
  (dossier.try_offer(offered), "accepted") catch refusal { ([], "{refusal}") }
}

test "splitting voyages changes no answer to an offer" (
  route: ModelRoute,
  steps: Steps,
  offer: Offer,
) {
  book = Logbook(steps)
  (whole, split) = (dossier(route, book.whole, book.today), dossier(route, book.split, book.today))
  for from in -1..=book.today + 1 {
    expect answer(split, offer.starting(from)) == answer(whole, offer.starting(from))
  }
}

table Capitals | aurora: Str | borealis: Str {
  lower        | "aurora"    | "borealis"
  upper        | "AURORA"    | "BOREALIS"
  mixed        | "AuroRa"    | "bOrealiS"
}

fn Capitals.spell(self, ship: Str) -> Text {
  if ship == "aurora" { @aurora } else { @borealis }
}

// The joins take the capitals in turn.
fn respelled(take events: List<Event>, capitals: [Capitals]) -> List<Event> {
  var join_count = 0
  for edit event in events {
    if event is :join(join) {
      event = :join(Join { ..join, ship: capitals[join_count % capitals.size].spell(join.ship) })
      join_count += 1
    }
  }

  events
}

test "the capitals in a ship's name change no total, explanation, verdict or refusal" (
  route: ModelRoute,
  steps: Steps,
  offer: Offer,
  in_record: [Capitals; 5],
  in_contract: Capitals,
) {
  book = Logbook(steps)
  plain = dossier(route, book.split, book.today)
  varied = dossier(route, respelled(book.split, in_record), book.today)
  expect varied.status() == plain.status()
  expect "{varied.statements("Chief")}".lower_ascii() == "{plain.statements("Chief")}".lower_ascii()
  for from in -1..=book.today + 1 {
    offered = offer.starting(from)
    (outlooks, refusal) =
      answer(varied, Contract { ..offered, ship: in_contract.spell(offered.ship) })
    expect (outlooks, refusal.lower_ascii()) == answer(plain, offered)
  }
}

test "naming a yard stay's ship changes nothing if it's hers, and is refused if it isn't" (
  route: ModelRoute,
  steps: Steps,
  ships: [Ship?; 3],
  capitals: Capitals,
) {
  book = Logbook(steps)
  var named = copy book.split, stay_count = 0, mistakes = List<Text>()
  for edit event in named {
    :yard(stay) = event else continue
    (right, given) = (book.stay_ships[stay_count], ships[stay_count % ships.size])
    stay_count += 1
    ship = given else continue
    name = capitals.spell(ship.name)
    if ship != right {
      mistakes.push(
        "a yard stay from {stay.from} names {name}, but the seafarer is aboard {right.name} then"
      )
    }

    event = :yard(YardStay { ..stay, ship: name })
  }

  found = dossier(route, named, book.today) catch refusal {
    expect mistakes.first() == "{refusal}"
    return
  }

  expect mistakes.is_empty() and found.career == dossier(route, book.split, book.today).career
}
