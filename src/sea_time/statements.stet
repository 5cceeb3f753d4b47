// Explains a route's total: what each stretch earned, or why it earned nothing.

pub module

import ./amounts { Rate, Service }
import ./careers { Activity, Career, Stretch }
import ./dates { Day, Period }
import ./ledgers { Ledger, deciding_periods }
import ./progress { counted_period }
import ./requirements { Credit, Route }
import ./spells { count_before, cut_calendar }

pub data Statement { route: Text, lines: List<Line> }

// A run of days with the same activity and the same outcome.
pub data Line { period: Period, activity: Activity, outcome: Outcome }

pub type Outcome =
  | credited(credit: Text, rate: Rate)
  | not_accepted
  | uncertified(needed: Text)
  | handover  // A credit would pay for these days, however old, if it had no handover.
  | too_old
  | counted_elsewhere  // Another line has these days, at a rate that's at least as good.

pub fn Line.earned(self) -> Service {
  :credited(_, rate) = @outcome else return Service { parts: 0 }
  Service { parts: @period.day_count() * rate.parts }
}

// Lists the days served through `today`, in order of date.
pub fn Statement.new(route: Route, career: Career, today: Day) -> Statement {
  ledger = Ledger(route.credits, career)
  counted = counted_period(route, today)
  spells = cut_calendar(deciding_periods(route.credits, career) + [counted])
  var lines = List<Line>()

  // The spells that a line has been paid for, each by its first day. Every stretch is cut into the
  // same spells, so a stretch that has any day of a spell has its first.
  var paid_spells = Set<Day>()
  for stretch in career.stretches {
    for period in spells[count_before(spells, Int(stretch.period.from))..] {
      day = period.from  // It stands for all of the spell's days.
      if day > min(stretch.period.to, today) { break }
      var outcome = best_credit(route.credits, stretch, career, day)
      if outcome is :credited(_, rate) {
        if not counted.has(day) {
          outcome = :too_old
        } else if paid_spells.has(day) or has_better_rate(ledger, period, rate) {
          outcome = :counted_elsewhere
        } else {
          paid_spells.add(day)
        }
      }

      add_or_merge(edit lines, Line { period, activity: stretch.activity, outcome })
    }
  }

  Statement { route: route.name, lines: lines.sorted_by(line => line.period.from) }
}

// Whether some stretch earns more than this rate during the spell. The ledger gives each of its
// days the best rate of any stretch, so it has more than this rate would give just if another's is
// better. In a tie, the stretch that comes first is the one that's paid.
fn has_better_rate(ledger: Ledger, spell: Period, rate: Rate) -> Bool {
  ledger.total(spell).parts > rate.parts * spell.day_count()
}

// Returns what a day of this stretch would earn if it were recent, and had no rival.
fn best_credit(credits: [Credit], stretch: Stretch, career: Career, day: Day) -> Outcome {
  var best: Outcome = :not_accepted
  for credit in credits {
    if not credit.service.accepts(stretch.activity) { continue }
    if credit.missing_certificate(career, day) is some(needed) {
      if best is :not_accepted { best = :uncertified(needed) }
    } else if credit.is_handover(stretch, day) {
      if best is not :credited(_, _) { best = :handover }
    } else if not (best is :credited(_, rate) and rate.parts >= credit.rate.parts) {
      best = :credited(credit.name, credit.rate)
    }
  }

  best
}

fn add_or_merge(edit lines: List<Line>, take line: Line) {
  if edit lines.last() is some(last)
      and last.period.to + 1 == line.period.from
      and last.activity.is_same_as(line.activity)
      and last.outcome == line.outcome {
    last.period.to = line.period.to
  } else {
    lines.push(line)
  }
}
