{
  "cycle": 90,
  "movements": [
    {"name": "Main", "type": "car", "count": 800, "lane_capacity": 1800},
    {"name": "Side", "type": "car", "count": 400, "lane_capacity": 1800},
    {"name": "Walk", "type": "pedestrian", "length": 12}
  ],
  "conflicts": [],
  "intergreens": [
    {"from": "Main", "to": "Side", "seconds": 5},
    {"from": "Side", "to": "Main", "seconds": 6},
    {"from": "Main", "to": "Walk", "seconds": 7},
    {"from": "Walk", "to": "Main", "seconds": 4}
  ],
  "stages": [
    {"name": "A", "movements": ["Main"]},
    {"name": "B", "movements": ["Side", "Walk"]}
  ]
}
