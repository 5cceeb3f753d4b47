// Generates records, as an agency would write them. It keeps its own account of what happened on
// each day, which shares no logic with the library's fold.
import ./careers { Berth }
import ./dates { Day }
import ./dossiers { Dossier }
import ./model { Doing, Entry, ModelRoute }
import ./records { Event, Issue, Join, Leave, Promotion, Record, Training }
import ./requirements { Certificate, Rulebook }
import ./samples { cadet, days, march }

pub type Ship = aurora | borealis
pub type Rank = cadet | mate
pub type Length = Int where 0 <= it <= 4
pub type DaysAgo = Int where 0 <= it <= 6

pub fn berth_of(ship: Ship, rank: Rank) -> Berth {
  Berth { ..cadet, ship: ship.name, rank: rank.name }
}

pub fn join(on: Int, berth: Berth) -> Event {
  Berth { ship, gross_tonnage, waters, rank } = berth
  :join(Join { on: march(on), ship, gross_tonnage, waters, rank })
}

pub fn promote(on: Int, rank: Str) -> Event { :promotion(Promotion { on: march(on), rank }) }

pub fn yard(from: Int, to: Int) -> Event { Event.yard_stay(days(from, to)) }

pub fn leave(on: Int) -> Event { :leave(Leave { on: march(on) }) }

// A step that needs a ship does nothing ashore, and a join first leaves the last ship.
pub type Step =
  | wait(Length)
  | join(Ship, Rank)
  | leave
  | promote(Rank)
  | yard(Length)
  | course(Length)
  | certificate(Length)
  | split_same_day
  | split_overnight

// So few steps stay within the days that the model's calendar knows.
pub type Steps = List<Step> where it.size <= 16

// An unbroken run of days aboard one ship.
pub data Voyage { ship: Ship, from: Int, to: Int }

// `whole` and `split` are the same record, without and with the steps that split a voyage.
pub type Logbook {
  pub today: Int = 1,
  pub whole: List<Event> = [],
  pub split: List<Event> = [],
  pub entries: List<Entry> = [],
  pub voyages: List<Voyage> = [],
  pub stay_ships: List<Ship> = [],  // The ship of each yard stay, in order.
  pub aboard: (Ship, Rank)? = none,
  pub last_shipboard_event: Int = 1,  // The day of the last one in `whole`.
  left_today: List<(Ship, Entry)> = [],
  yard_days: List<(Ship, Int)> = [],
}

// Starts aboard on day 1. A voyage that's still going on the last day has no leave.
pub fn Logbook.new(steps: [Step]) -> Logbook {
  var book = Logbook {}
  book.take_step(:join(:aurora, :cadet))
  for step in steps { book.take_step(step) }
  book.write_up_day()
  book
}

fn Logbook.take_step(edit self, step: Step) {
  today = @today
  match step {
    :wait(length) => for _ in 0..length { @next_day() }
    :join(ship, rank) => {
      @take_leave()
      if @left_today.last() is some((last, _)) and last == ship { _ = @left_today.pop() }
      if not (@voyages.last() is some(last) and last.ship == ship and last.to >= today - 1) {
        @voyages.push(Voyage { ship, from: today, to: today })
      }

      @aboard = (ship, rank)
      @extend_voyage()
      @write(join(today, berth_of(ship, rank)))
    }
    :leave => @take_leave()
    :promote(rank) => if @aboard is some((ship, _)) {
      @aboard = (ship, rank)
      @write(promote(today, rank.name))
    }
    :yard(length) => if @aboard is some((ship, _)) {
      for day in today..=today + length { @yard_days.push((ship, day)) }
      @stay_ships.push(ship)
      @write(yard(today, today + length))
    }
    :course(length) => {
      @entries.push(Entry { doing: :training, from: today, extra_days: length })
      @write(:training(Training { course: "radar", from: march(today), to: march(today + length) }))
    }
    :certificate(length) => {
      @entries.push(Entry { doing: :holding_watch, from: today, extra_days: 5 * length })
      expires = march(today + 5 * length)
      @write(:certificate(Issue { name: "Watch", issued: march(today), expires }))
    }
    :split_same_day | :split_overnight => if @aboard is some((ship, rank)) {
      if step is :split_overnight { @next_day() }
      @split.extend([leave(today), join(@today, berth_of(ship, rank))])
    }
  }
}

fn Logbook.write(edit self, event: Event) {
  if event is not :training(_) | :certificate(_) { @last_shipboard_event = @today }
  @whole.push(event)
  @split.push(event)
}

fn Logbook.take_leave(edit self) {
  (ship, rank) = @aboard else return
  @left_today.push((ship, @entry(ship, rank)))
  @aboard = none
  @write(leave(@today))
}

fn Logbook.doing(self, ship: Ship, rank: Rank) -> Doing {
  if @yard_days.has((ship, @today)) { return :refitting }
  if rank is :mate { :sailing_as_mate } else { :sailing_as_cadet }
}

// Returns today's entry for the latest voyage.
fn Logbook.entry(self, ship: Ship, rank: Rank) -> Entry {
  days_aboard = @today - @voyages[@voyages.size - 1].from
  Entry { doing: @doing(ship, rank), from: @today, extra_days: 0, days_aboard }
}

fn Logbook.write_up_day(edit self) {
  for (_, entry) in @left_today { @entries.push(entry) }
  if @aboard is some((ship, rank)) { @entries.push(@entry(ship, rank)) }
}

fn Logbook.next_day(edit self) {
  @write_up_day()
  @left_today.clear()
  @today += 1
  @extend_voyage()
}

fn Logbook.extend_voyage(edit self) {
  if @aboard is not none { @voyages[@voyages.size - 1].to = @today }
}

// Returns the events with a leave on the last day, if the seafarer is still aboard then.
pub fn Logbook.closed(self) -> List<Event> {
  if @aboard is none { @whole } else { @whole + [leave(@today)] }
}

// The rulebook lists every other name that a logbook uses.
pub fn dossier_for(certificates: [Certificate], events: [Event], today: Day) -> Dossier {
  rulebook = Rulebook {
    ranks: ["cadet", "mate"],
    waters: ["ocean"],
    courses: ["radar"],
    certificates,
  }

  Dossier(rulebook, Record { seafarer: "Ana", events }, today)
}

// The route is the only one to "Chief", and the only one for keeping "Watch".
pub fn dossier(route: ModelRoute, events: [Event], today: Int) -> Dossier {
  chief = Certificate { name: "Chief", seek: [route.to_route()], keep: [] }
  watch = Certificate { name: "Watch", seek: [], keep: [route.to_route()] }
  dossier_for([chief, watch], events, march(today))
}
