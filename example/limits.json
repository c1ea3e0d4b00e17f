{
  "stages": [
    {"name": "dryer", "capacity_kg": 24, "min_stay": "55m"},
    {"name": "melter", "from": "dryer", "capacity_kg": 4, "max_stay": "18m"},
    {"name": "pipe-a", "from": "melter", "capacity_kg": 2},
    {"name": "pipe-b", "from": "melter", "capacity_kg": 3}
  ],
  "sensors": [
    {"name": "dryer-temp", "stage": "dryer", "at": "inside", "max_gap": "20m", "low": 165},
    {"name": "melt-pressure", "stage": "melter", "at": "outlet", "max_gap": "20m", "low": 110, "high": 130}
  ]
}
