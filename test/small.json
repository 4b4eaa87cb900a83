{
  "losses": [
    { "name": "outage", "per_year": 2, "median": 10, "one_in_100": 50, "largest": 90 },
    { "name": "suit", "per_year": 0.5, "shape": "pareto",
      "median": 40, "one_in_100": 400, "largest": 5000 }
  ],
  "programs": [
    { "name": "A", "layers": [
      { "name": "top", "deductible": 30, "event_limit": 40, "yearly_cap": 60, "excludes": ["suit"] },
      { "name": "low", "deductible": 5, "event_limit": 25, "yearly_cap": 75, "premium": 3 }
    ] }
  ]
}
