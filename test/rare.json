{"losses": [
  {"name": "rogue trading", "per_year": 0.0005, "median": 10000000, "one_in_100": 100000000,
    "largest": 1000000000}
], "programs": [
  {"name": "p1", "layers": [{"name": "only", "deductible": 1000000, "event_limit": 1000000000,
    "yearly_cap": 10000000000}]},
  {"name": "p2", "layers": [{"name": "only", "deductible": 2000000, "event_limit": 1000000000,
    "yearly_cap": 10000000000}]},
  {"name": "p3", "layers": [{"name": "only", "deductible": 3000000, "event_limit": 1000000000,
    "yearly_cap": 10000000000}]},
  {"name": "p4", "layers": [{"name": "only", "deductible": 4000000, "event_limit": 1000000000,
    "yearly_cap": 10000000000}]},
  {"name": "p5", "layers": [{"name": "only", "deductible": 5000000, "event_limit": 1000000000,
    "yearly_cap": 10000000000}]},
  {"name": "p6", "layers": [{"name": "only", "deductible": 6000000, "event_limit": 1000000000,
    "yearly_cap": 10000000000}]},
  {"name": "p7", "layers": [{"name": "only", "deductible": 7000000, "event_limit": 1000000000,
    "yearly_cap": 10000000000}]},
  {"name": "p8", "layers": [{"name": "only", "deductible": 8000000, "event_limit": 1000000000,
    "yearly_cap": 10000000000}]}
]}
