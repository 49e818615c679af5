{
  "cycle": 80,
  "movements": [
    {"name": "Main", "type": "car", "count": 1500, "lane_capacity": 1800, "lanes": 2},
    {"name": "Slip", "type": "car", "count": 300, "lane_capacity": 1800},
    {"name": "Walk", "type": "pedestrian", "length": 14.5, "walking_speed": 0.9, "step_off": 4}
  ],
  "conflicts": [["Main", "Walk"]],
  "stages": [
    {"name": "A", "movements": ["Main", "Slip"], "clearance": 5},
    {"name": "B", "movements": ["Walk", "Slip"], "clearance": 4}
  ]
}
