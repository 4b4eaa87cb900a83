{
  "losses": [
    { "name": "processing errors", "per_year": 180,
      "median": 9000, "one_in_100": 300000, "largest": 250000000 },
    { "name": "external fraud", "per_year": 60,
      "median": 15000, "one_in_100": 450000, "largest": 100000000 },
    { "name": "outages", "per_year": 8,
      "median": 150000, "one_in_100": 7000000, "largest": 400000000 },
    { "name": "lawsuits", "per_year": 3,
      "median": 500000, "one_in_100": 25000000, "largest": 900000000 },
    { "name": "data breaches", "per_year": 0.4, "shape": "pareto",
      "median": 1000000, "one_in_100": 30000000, "largest": 600000000 },
    { "name": "rogue trading", "per_year": 0.02, "shape": "pareto",
      "median": 8000000, "one_in_100": 300000000, "largest": 2000000000 }
  ],
  "programs": [
    { "name": "Tower", "layers": [
      { "name": "primary", "premium": 3400000,
        "deductible": 5000000, "event_limit": 20000000, "yearly_cap": 40000000,
        "excludes": ["rogue trading"] },
      { "name": "first excess", "premium": 1300000,
        "deductible": 25000000, "event_limit": 75000000, "yearly_cap": 75000000,
        "excludes": ["rogue trading"] },
      { "name": "second excess", "premium": 600000,
        "deductible": 100000000, "event_limit": 200000000, "yearly_cap": 200000000,
        "excludes": ["rogue trading"] }
    ] },
    { "name": "Tower as quoted", "layers": [
      { "name": "primary", "premium": 3400000,
        "deductible": 5000000, "event_limit": 20000000, "yearly_cap": 40000000,
        "excludes": ["rogue trading"], "percent_paid": 90, "yearly_deductible": 10000000 },
      { "name": "first excess", "premium": 1300000,
        "deductible": 25000000, "event_limit": 75000000, "yearly_cap": 75000000,
        "excludes": ["rogue trading"], "percent_paid": 90,
        "sublimits": [{ "name": "cyber", "losses": ["data breaches"], "yearly_cap": 25000000 }] },
      { "name": "second excess", "premium": 600000,
        "deductible": 100000000, "event_limit": 200000000, "yearly_cap": 200000000,
        "excludes": ["rogue trading"], "percent_paid": 90,
        "sublimits": [{ "name": "cyber", "losses": ["data breaches"], "yearly_cap": 25000000 }] }
    ] }
  ]
}
