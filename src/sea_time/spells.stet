// Cuts the calendar into spells, which are runs of days in which nothing starts or ends. Working a
// spell at a time costs the same whether it lasts a day or a thousand years.

pub module

import ./dates { Day, Period, earliest_day, latest_day }

// Whether the spells follow one another from the calendar's first day to its last.
pub spec fn is_calendar(spells: [Period]) -> Bool {
  spells.size > 0
    and spells[0].from == earliest_day
    and spells[spells.size - 1].to == latest_day
    and (every at in 1..spells.size { Int(spells[at].from) == Int(spells[at - 1].to) + 1 })
    and every j in 0..spells.size {
      every i in 0..j { spells[i].from < spells[j].from }
    }
}

// Whether the period has all of the spell's days, or none of them.
pub spec fn is_all_or_none(period: Period, spell: Period) -> Bool {
  period.from <= spell.from and spell.to <= period.to
    or spell.to < period.from
    or period.to < spell.from
}

// Returns the spells that the calendar falls into, if it's cut at both ends of each period.
pub fn cut_calendar(periods: [Period]) -> List<Period> {
  claim is_calendar(result)
  claim every spell in result {
    every period in periods { is_all_or_none(period, spell) }
  }

  starts = first_days(periods)
  List.filled_by(starts.size, at => Period {
    from: starts[at],
    to: if at + 1 < starts.size { starts[at + 1] - 1 } else { latest_day },
  })
}

// Returns the first day of each spell, in order.
fn first_days(periods: [Period]) -> List<Day> {
  claim result.size > 0 and result[0] == earliest_day
  claim every j in 0..result.size {
    every i in 0..j { result[i] < result[j] }
  }

  claim every period in periods {
    result.has(period.from) and (period.to == latest_day or result.has(period.to + 1))
  }

  var days: List<Day> = [earliest_day]
  for period in periods {
    days.push(period.from)
    if period.to < latest_day { days.push(period.to + 1) }
  }

  days.sort_by_int(day => Int(day))
  days.dedup()
  days
}

// Returns how many of the spells start before this day.
pub fn count_before(spells: [Period], day: Int) -> Size {
  proved require is_calendar(spells)
  claim result <= spells.size
  claim every at, spell in spells { (at < result) == (Int(spell.from) < day) }

  spells.partition_point(spell => Int(spell.from) < day)
}
