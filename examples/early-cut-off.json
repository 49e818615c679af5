{
  "cycle": 90,
  "movements": [
    {"name": "Main", "type": "car", "count": 700, "lane_capacity": 1800},
    {"name": "Side", "type": "car", "count": 450, "lane_capacity": 1800},
    {"name": "Bus", "type": "bus", "count": 30, "lane_capacity": 900},
    {"name": "Walk", "type": "pedestrian", "length": 12}
  ],
  "conflicts": [["Main", "Side"]],
  "intergreens": [
    {"from": "Main", "to": "Side", "seconds": 5},
    {"from": "Side", "to": "Main", "seconds": 4},
    {"from": "Bus", "to": "Side", "seconds": 5},
    {"from": "Side", "to": "Bus", "seconds": 4},
    {"from": "Main", "to": "Walk", "seconds": 5},
    {"from": "Walk", "to": "Main", "seconds": 12},
    {"from": "Bus", "to": "Walk", "seconds": 5},
    {"from": "Walk", "to": "Bus", "seconds": 9}
  ],
  "stages": [
    {"name": "A", "movements": ["Main", "Bus"], "clearance": 6},
    {"name": "B", "movements": ["Side", "Walk"]},
    {"name": "C", "movements": ["Side"]}
  ]
}
