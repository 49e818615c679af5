{
  "cycle": 91,
  "movements": [
    {"name": "North", "type": "car", "count": 500, "lane_capacity": 1800},
    {"name": "East", "type": "car", "count": 500, "lane_capacity": 1800}
  ],
  "conflicts": [["North", "East"]],
  "stages": [
    {"name": "A", "movements": ["East"], "clearance": 5},
    {"name": "B", "movements": ["North"], "clearance": 5}
  ]
}
