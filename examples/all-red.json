{
  "cycle": 90,
  "movements": [
    {"name": "Main", "type": "car", "count": 900, "lane_capacity": 1800},
    {"name": "Side", "type": "car", "count": 300, "lane_capacity": 1800}
  ],
  "conflicts": [["Main", "Side"]],
  "stages": [
    {"name": "A", "movements": ["Main"], "clearance": 5, "maximum": 30},
    {"name": "Red", "movements": [], "clearance": 0},
    {"name": "B", "movements": ["Side"], "clearance": 5, "maximum": 20}
  ]
}
