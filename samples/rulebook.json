{
  "ranks": ["cadet", "third mate", "second mate", "chief mate"],
  "waters": ["inland", "coastal", "ocean"],
  "courses": ["bridge simulator"],
  "certificates": [
    {
      "name": "Officer of the Watch",
      "seek": [
        {
          "name": "cadetship", "days": 360, "within_months": 60,
          "credits": [
            {"name": "at sea", "min_days": 300,
             "service": {"sea": {"min_gross_tonnage": 500, "waters": ["coastal", "ocean"]}}},
            {"name": "in the yard", "rate": "1/2", "service": {"yard": {}}},
            {"name": "simulator", "rate": "2/3", "service": {"training": ["bridge simulator"]}}
          ]
        }
      ],
      "keep": [
        {
          "name": "a year in the last five", "days": 360, "within_months": 60,
          "credits": [{"name": "at sea", "holding": "Officer of the Watch", "service": {"sea": {}}}]
        },
        {
          "name": "three months in the last six", "days": 90, "within_months": 6,
          "credits": [{"name": "at sea", "holding": "Officer of the Watch", "service": {"sea": {}}}]
        }
      ]
    },
    {
      "name": "Chief Mate",
      "seek": [
        {
          "name": "watchkeeping", "days": 540, "within_months": 60,
          "prerequisites": ["Officer of the Watch"],
          "credits": [
            {"name": "large ocean ships", "holding": "Officer of the Watch", "min_days": 360,
             "service": {"sea": {"ranks": ["third mate", "second mate"],
                                 "min_gross_tonnage": 3000, "waters": ["ocean"]}}},
            {"name": "other seagoing ships", "holding": "Officer of the Watch", "rate": "2/3",
             "service": {"sea": {"ranks": ["third mate", "second mate"],
                                 "min_gross_tonnage": 500, "waters": ["coastal", "ocean"]}}},
            {"name": "in the yard", "holding": "Officer of the Watch", "rate": "1/2",
             "service": {"yard": {"ranks": ["third mate", "second mate"]}}},
            {"name": "simulator", "holding": "Officer of the Watch", "rate": "2/3",
             "service": {"training": ["bridge simulator"]}}
          ]
        }
      ],
      "keep": [
        {
          "name": "a year in the last five", "days": 360, "within_months": 60,
          "credits": [{"name": "at sea", "holding": "Chief Mate", "service": {"sea": {}}}]
        }
      ]
    }
  ]
}
