{
  "cycle": 22,
  "movements": [
    {"name": "a", "type": "car", "count": 600, "lane_capacity": 1800, "minimum": 2},
    {"name": "b", "type": "car", "count": 257, "lane_capacity": 1651, "lanes": 2, "minimum": 2},
    {"name": "Bus", "type": "bus", "count": 300, "lane_capacity": 1200, "lanes": 3, "minimum": 3},
    {"name": "Walk", "type": "pedestrian", "length": 3.52, "walking_speed": 1.76, "step_off": 4},
    {"name": "c", "type": "car", "count": 1824, "lane_capacity": 1255, "lanes": 3, "minimum": 2},
    {"name": "d", "type": "car", "count": 1833, "lane_capacity": 815, "minimum": 1}
  ],
  "conflicts": [],
  "stages": [
    {"name": "A", "movements": ["a", "Bus", "d"], "clearance": 0},
    {"name": "B", "movements": ["b", "Bus", "Walk"], "clearance": 0},
    {"name": "C", "movements": ["a", "Walk"], "clearance": 1},
    {"name": "D", "movements": ["b", "c", "d"], "clearance": 1}
  ]
}
