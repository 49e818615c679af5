{
  "cycle": 80,
  "movements": [
    {"name": "Main", "type": "car", "count": 600, "lane_capacity": 1800},
    {"name": "Turn", "type": "car", "count": 150, "lane_capacity": 1800},
    {"name": "Side", "type": "car", "count": 400, "lane_capacity": 1800},
    {"name": "Bus", "type": "bus", "count": 30, "lane_capacity": 900}
  ],
  "conflicts": [["Main", "Turn"], ["Main", "Side"], ["Turn", "Side"], ["Bus", "Side"]],
  "stages": [
    {"name": "A", "movements": ["Main", "Bus"], "clearance": 4, "maximum": 38},
    {"name": "B", "movements": ["Turn", "Bus"], "clearance": 5},
    {"name": "C", "movements": ["Side"], "clearance": 5}
  ]
}
