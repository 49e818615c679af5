{
  "cycle": 90,
  "movements": [
    {"name": "East", "type": "car", "count": 800, "lane_capacity": 1800},
    {"name": "West", "type": "car", "count": 700, "lane_capacity": 1800},
    {"name": "Turn", "type": "car", "count": 100, "lane_capacity": 1800},
    {"name": "Side", "type": "car", "count": 400, "lane_capacity": 1800}
  ],
  "conflicts": [["West", "Turn"], ["East", "Side"], ["West", "Side"], ["Turn", "Side"]],
  "stages": [
    {"name": "A", "movements": ["East", "West"], "clearance": 4, "maximum": 36},
    {"name": "B", "movements": ["East", "Turn"], "clearance": 5, "maximum": 20},
    {"name": "C", "movements": ["Side"], "clearance": 5}
  ]
}
