{
  "cycle": 90,
  "movements": [
    {"name": "Main", "type": "car", "count": 900, "lane_capacity": 1800},
    {"name": "Side", "type": "car", "count": 300, "lane_capacity": 1800},
    {"name": "Walk", "type": "pedestrian", "length": 12}
  ],
  "conflicts": [["Main", "Side"], ["Main", "Walk"]],
  "stages": [
    {"name": "A", "movements": ["Main"], "clearance": 5, "maximum": 50},
    {"name": "B", "movements": ["Side", "Walk"], "clearance": 5}
  ]
}
