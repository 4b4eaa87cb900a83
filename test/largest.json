{
  "losses": [
    { "name": "ruin", "per_year": 1000000,
      "median": 1000000000000, "one_in_100": 1000000000000, "largest": 1000000000000 }
  ],
  "programs": [
    { "name": "Token", "layers": [
      { "name": "only", "premium": 1000000000000,
        "deductible": 1, "event_limit": 1000000000000, "yearly_cap": 1000000000000 }
    ] }
  ]
}
