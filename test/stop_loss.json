{"losses": [
  {"name": "lawsuits", "per_year": 3, "median": 500000, "one_in_100": 25000000,
    "largest": 900000000},
  {"name": "data breaches", "per_year": 0.4, "median": 1000000, "one_in_100": 30000000,
    "largest": 600000000, "shape": "pareto"},
  {"name": "rogue trading", "per_year": 0.02, "median": 8000000, "one_in_100": 300000000,
    "largest": 2000000000, "shape": "pareto"}
], "programs": [
  {"name": "p1", "layers": [{"name": "only", "deductible": 0, "event_limit": 1000000000000,
    "yearly_cap": 1000000000000, "yearly_deductible": 1000000}]},
  {"name": "p2", "layers": [{"name": "only", "deductible": 0, "event_limit": 1000000000000,
    "yearly_cap": 1000000000000, "yearly_deductible": 2000000}]},
  {"name": "p3", "layers": [{"name": "only", "deductible": 0, "event_limit": 1000000000000,
    "yearly_cap": 1000000000000, "yearly_deductible": 3000000}]},
  {"name": "p4", "layers": [{"name": "only", "deductible": 0, "event_limit": 1000000000000,
    "yearly_cap": 1000000000000, "yearly_deductible": 4000000}]},
  {"name": "p5", "layers": [{"name": "only", "deductible": 0, "event_limit": 1000000000000,
    "yearly_cap": 1000000000000, "yearly_deductible": 5000000}]},
  {"name": "p6", "layers": [{"name": "only", "deductible": 0, "event_limit": 1000000000000,
    "yearly_cap": 1000000000000, "yearly_deductible": 6000000}]},
  {"name": "p7", "layers": [{"name": "only", "deductible": 0, "event_limit": 1000000000000,
    "yearly_cap": 1000000000000, "yearly_deductible": 7000000}]},
  {"name": "p8", "layers": [{"name": "only", "deductible": 0, "event_limit": 1000000000000,
    "yearly_cap": 1000000000000, "yearly_deductible": 8000000}]}
]}
