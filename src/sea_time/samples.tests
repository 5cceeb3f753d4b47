// Short ways to write the values that the library's tests share.
import ./amounts { Rate }
import ./dates { Day, Period }

pub fn day(text: Str) -> Day { Day.read(text) else panic("not a date") }

pub fn period(from: Str, to: Str) -> Period { Period { from: day(from), to: day(to) } }

pub fn rate(text: Str) -> Rate { Rate.read(text) else panic("not a rate") }
