{
  "losses": [
    { "name": "outages", "per_year": 3,
      "median": 100000, "one_in_100": 3000000, "largest": 20000000 },
    { "name": "lawsuits", "per_year": 1,
      "median": 300000, "one_in_100": 10000000, "largest": 50000000 }
  ],
  "programs": [
    { "name": "Basic", "layers": [
      { "name": "liability", "premium": 600000, "excludes": ["outages"],
        "deductible": 500000, "event_limit": 10000000, "yearly_cap": 15000000 }
    ] }
  ]
}
