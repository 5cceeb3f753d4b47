const berth: Berth = Berth { ship: "Aurora", gross_tonnage: 1600, waters: "ocean", rank: "mate" }

test "rank, waters and vessel size all have to fit" {
  kind: ServiceKind = :sea(BerthFilter {
    ranks: ["master", "mate"],
    waters: ["ocean"],
    min_gross_tonnage: 500,
    max_gross_tonnage: 2999,
  })

  expect kind.accepts(:sea(Berth { ..berth, gross_tonnage: each(500, 2999) }))
  expect not kind.accepts(:sea(Berth { ..berth, gross_tonnage: each(499, 3000) }))
  expect not kind.accepts(:sea(Berth { ..berth, rank: "cadet" }))
  expect not kind.accepts(:sea(Berth { ..berth, waters: "coastal" }))
}

test "days at sea, in the yard and in training are told apart" {
  kinds: List<ServiceKind> = [:sea(BerthFilter {}), :yard(BerthFilter {}), :training(["radar"])]
  activities: List<Activity> = [:sea(berth), :yard(berth), :training("radar"), :training("cooking")]
  kind = each(0..3)
  activity = each(0..4)
  expect kinds[kind].accepts(activities[activity]) == (kind == activity)
}

test "a credit is read from JSON, with its rate as a number or a fraction" {
  rate = each("0.5", `"1/2"`)
  credit =
    json.decode_strict<Credit>(`{"name": "refit", "service": {"yard": {}}, "rate": ` + rate + "}")
  expect "{credit.rate}" == "1/2"
  expect credit.service == :yard(BerthFilter {})
}

test "a filter that nothing could fit is refused" {
  filter = each(`{"ranks": []}`, `{"min_gross_tonnage": 500, "max_gross_tonnage": 499}`)
  text = `{"name": "at sea", "service": {"sea": FILTER}}`
  _ = json.decode_strict<Credit>(text.replace("FILTER", `{}`))
  expect json.decode_strict<Credit>(text.replace("FILTER", filter)) fails json.Error { .. }
}
