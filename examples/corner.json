{
  "cycle": 90,
  "movements": [
    {"name": "Main", "type": "car", "count": 800, "lane_capacity": 1800},
    {"name": "Bus", "type": "bus", "count": 30, "lane_capacity": 900},
    {"name": "Side", "type": "car", "count": 480, "lane_capacity": 1800},
    {"name": "Walk", "type": "pedestrian", "length": 12}
  ],
  "conflicts": [["Main", "Side"], ["Main", "Walk"], ["Bus", "Side"], ["Bus", "Walk"]],
  "stages": [
    {"name": "A", "movements": ["Main", "Bus"], "clearance": 5},
    {"name": "B", "movements": ["Side", "Walk"], "clearance": 5}
  ]
}
