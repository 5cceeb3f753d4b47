{
  "seafarer": "Ana Reyes",
  "events": [
    {"event": "join", "on": "2021-02-01", "ship": "Aurora", "gross_tonnage": 24000, "waters": "ocean", "rank": "cadet"},
    {"event": "promotion", "on": "2022-02-01", "rank": "third mate"},
    {"event": "certificate", "name": "Officer of the Watch", "issued": "2022-02-15", "expires": "2027-12-31"},
    {"event": "leave", "on": "2022-04-15"},

    {"event": "join", "on": "2023-03-01", "ship": "Kittiwake", "gross_tonnage": 1600, "waters": "coastal", "rank": "third mate"},
    {"event": "leave", "on": "2023-08-31"},

    {"event": "join", "on": "2026-01-10", "ship": "Meridian", "gross_tonnage": 41000, "waters": "ocean", "rank": "third mate"},
    {"event": "yard", "from": "2026-04-01", "to": "2026-04-30"},
    {"event": "training", "course": "bridge simulator", "from": "2026-04-13", "to": "2026-04-17"},
    {"event": "promotion", "on": "2026-06-01", "rank": "second mate"},
    {"event": "waters", "on": "2026-09-01", "waters": "coastal"},
    {"event": "leave", "on": "2026-09-30"}
  ]
}
