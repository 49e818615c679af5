{
  "cycle": 90,
  "movements": [
    {"name": "Main", "type": "car", "count": 700, "lane_capacity": 1800},
    {"name": "Side", "type": "car", "count": 350, "lane_capacity": 1800},
    {"name": "Bus", "type": "bus", "count": 30, "lane_capacity": 900}
  ],
  "conflicts": [["Main", "Side"], ["Main", "Bus"], ["Side", "Bus"]],
  "stages": [
    {"name": "A", "movements": ["Main"], "clearance": 5},
    {"name": "Gate", "movements": ["Bus"], "clearance": 4, "maximum": 11},
    {"name": "B", "movements": ["Side"], "clearance": 5}
  ]
}
