{
  "cycle": 90,
  "movements": [
    {"name": "Bus", "type": "bus", "count": 30, "lane_capacity": 900},
    {"name": "Main", "type": "car", "count": 900, "lane_capacity": 1800},
    {"name": "Side", "type": "car", "count": 100, "lane_capacity": 1800},
    {"name": "Walk", "type": "pedestrian", "length": 26}
  ],
  "conflicts": [["Main", "Walk"]],
  "stages": [
    {"name": "A", "movements": ["Bus", "Walk"], "clearance": 5},
    {"name": "B", "movements": ["Main"], "clearance": 5},
    {"name": "C", "movements": ["Side", "Walk"], "clearance": 5}
  ]
}
