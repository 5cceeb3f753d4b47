// Exact amounts of service. They're whole numbers of tiny parts of a day, so that three days at 2/3
// make exactly two, and nothing is rounded until it's shown.

pub module

// Every number from 1 to 16 divides this, and so do 24 and 10,000.
pub const parts_per_day = 90_090_000

// The share of a day that one calendar day earns. It's written as "1", "2/3" or "0.75".
pub data Rate { parts: Int } where 1 <= parts <= parts_per_day

pub const full_rate: Rate = Rate { parts: parts_per_day }

type FourPlaces = Decimal(4)

// Returns none unless the fraction is above 0, at most 1, and can be held without rounding.
pub fn Rate.of_fraction(numerator: Int, denominator: Int) -> Rate? {
  if not (1 <= numerator <= denominator) { return none }
  scaled = i128(numerator) * parts_per_day
  if scaled % denominator != 0 { return none }
  Rate { parts: Int(scaled / denominator) }
}

pub Rate is Shown {
  fn text(self) -> Text { "{Service { parts: @parts }}" }
}

pub Rate is FromText {
  is_number = true
  misfit = "must be above 0 and at most 1: a simple fraction, or up to 4 decimal places"

  fn read(text: Str) -> Rate? {
    match text.cut('/') {
      (top, some(bottom)) => Rate.of_fraction(try top.to_int(), try bottom.to_int())
      (_, none) => Rate.of_fraction((try FourPlaces.read(text)).units, 10_000)
    }
  }
}

// An amount of service. It prints in days, exactly, as in "12 2/3".
pub data Service { parts: Size }

pub fn Service.whole_days(self) -> Size { @parts / parts_per_day }

pub Service is Shown {
  fn text(self) -> Text {
    rest = @parts % parts_per_day
    if rest == 0 { return "{@whole_days()}" }
    common = rest.gcd(parts_per_day)
    fraction = "{rest / common}/{parts_per_day / common}"
    if @whole_days() == 0 { fraction } else { "{@whole_days()} {fraction}" }
  }
}

// The difference between two amounts of service. A loss prints as in "-1/3".
pub data Gain { parts: Int }

pub Gain is Shown {
  fn text(self) -> Text {
    sign = if @parts < 0 { "-" } else { "" }
    "{sign}{Service { parts: @parts.abs() }}"
  }
}
