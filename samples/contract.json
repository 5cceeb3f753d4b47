{
  "ship": "Polaris", "gross_tonnage": 52000, "waters": "ocean", "rank": "second mate",
  "period": {"from": "2027-02-01", "to": "2027-08-31"},
  "yard_stays": [{"from": "2027-05-03", "to": "2027-05-16"}]
}
