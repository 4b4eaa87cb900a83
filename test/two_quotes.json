{"losses": [
  {"name": "errors", "per_year": 20, "median": 50000, "one_in_100": 3000000, "largest": 100000000},
  {"name": "outages", "per_year": 3, "median": 1000000, "one_in_100": 20000000,
    "largest": 200000000},
  {"name": "lawsuits", "per_year": 2, "median": 2000000, "one_in_100": 60000000,
    "largest": 900000000}
], "programs": [
  {"name": "Tower", "layers": [
    {"name": "primary", "deductible": 5000000, "event_limit": 20000000, "yearly_cap": 30000000,
      "premium": 3400000},
    {"name": "excess", "deductible": 25000000, "event_limit": 75000000, "yearly_cap": 75000000,
      "premium": 1300000}
  ]},
  {"name": "As quoted", "layers": [
    {"name": "primary", "deductible": 5000000, "event_limit": 20000000, "yearly_cap": 30000000,
      "premium": 2100000, "yearly_deductible": 10000000, "percent_paid": 90, "excludes": ["errors"],
      "sublimits": [{"name": "cyber", "losses": ["outages"], "yearly_cap": 15000000}]}
  ]}
]}
