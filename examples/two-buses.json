{
  "cycle": 90,
  "movements": [
    {"name": "Main", "type": "car", "count": 700, "lane_capacity": 1800},
    {"name": "Side", "type": "car", "count": 400, "lane_capacity": 1800},
    {"name": "Express", "type": "bus", "count": 30, "lane_capacity": 900},
    {"name": "Local", "type": "bus", "count": 20, "lane_capacity": 900},
    {"name": "Walk", "type": "pedestrian", "length": 18}
  ],
  "conflicts": [["Main", "Side"], ["Main", "Walk"], ["Express", "Local"]],
  "stages": [
    {"name": "A", "movements": ["Main", "Express"], "clearance": 5},
    {"name": "B", "movements": ["Side", "Local", "Walk"], "clearance": 5}
  ]
}
