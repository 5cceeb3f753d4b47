{
  "until": "2030-12-31",
  "postings": [
    {"contract": {"ship": "Polaris", "gross_tonnage": 52000, "waters": "ocean", "rank": "second mate",
                  "period": {"from": "2027-02-01", "to": "2027-05-01"}},
     "rotation": {"tours": 6, "days_off": 90}}
  ],
  "applications": [
    {"certificate": "Officer of the Watch", "not_before": "2027-10-01", "wait_days": 30, "valid_months": 60},
    {"certificate": "Chief Mate", "wait_days": 30, "valid_months": 60}
  ]
}
