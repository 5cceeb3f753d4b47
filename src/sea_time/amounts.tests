import ./samples { rate }

test "a rate is a fraction or a decimal" {
  expect rate("1") == full_rate
  expect rate("0.75") == rate("3/4")
  expect rate("17/34") == rate("1/2")
  expect rate("2/3").parts * 3 == 2 * parts_per_day
}

test "every simple fraction is exact" {
  denominator = each(1..=16)
  expect rate("1/{denominator}").parts * denominator == parts_per_day
}

test "a rate is refused if it's out of range, or would have to be rounded" {
  expect Rate.read(each("0", "3/2", "1.5", "-1/2", "-1/-2", "1/0", "1/17", "0.66667", "half", ""))
    is none
}

test "a rate reads back from its text" (any_rate: Rate) {
  expect Rate.read("{any_rate}") == any_rate
}

test "service prints exactly, and whole days round down" {
  service = Service { parts: 19 * rate("2/3").parts }
  expect "{service}" == "12 2/3"
  expect service.whole_days() == 12
  expect "{Service { parts: 0 }}" == "0"
}
