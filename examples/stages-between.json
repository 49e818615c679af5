{
  "cycle": 80,
  "movements": [
    {"name": "Main", "type": "car", "count": 700, "lane_capacity": 1800},
    {"name": "Turn", "type": "car", "count": 100, "lane_capacity": 1800},
    {"name": "Side", "type": "car", "count": 300, "lane_capacity": 1800},
    {"name": "Walk", "type": "pedestrian", "length": 6}
  ],
  "conflicts": [["Main", "Side"], ["Main", "Turn"], ["Turn", "Side"]],
  "intergreens": [
    {"from": "Walk", "to": "Main", "seconds": 24},
    {"from": "Main", "to": "Side", "seconds": 4},
    {"from": "Main", "to": "Walk", "seconds": 3}
  ],
  "stages": [
    {"name": "A", "movements": ["Main"], "clearance": 4},
    {"name": "B", "movements": ["Walk"], "clearance": 2},
    {"name": "Red", "movements": [], "clearance": 0},
    {"name": "C", "movements": ["Turn"], "clearance": 4},
    {"name": "D", "movements": ["Main"], "clearance": 4},
    {"name": "E", "movements": ["Side"], "clearance": 4}
  ]
}
