{
  "cycle": 90,
  "movements": [
    {"name": "High east", "type": "car", "count": 1500, "lanes": 2, "lane_capacity": 1800},
    {"name": "High west", "type": "car", "count": 900, "lanes": 2, "lane_capacity": 1800},
    {"name": "High turn", "type": "car", "count": 200, "lane_capacity": 1600},
    {"name": "Mill north", "type": "car", "count": 380, "lane_capacity": 1700},
    {"name": "Bus gate", "type": "bus", "count": 30, "lane_capacity": 900, "minimum": 6},
    {"name": "Across High", "type": "pedestrian", "length": 15.5},
    {"name": "Across Mill", "type": "pedestrian", "length": 9}
  ],
  "conflicts": [
    ["High east", "Mill north"], ["High east", "Bus gate"], ["High east", "Across High"],
    ["High west", "Mill north"], ["High west", "Bus gate"], ["High west", "Across High"],
    ["High turn", "Mill north"], ["High turn", "Bus gate"], ["High turn", "Across High"],
    ["High turn", "High west"], ["High turn", "Across Mill"],
    ["Mill north", "Bus gate"], ["Mill north", "Across Mill"],
    ["Bus gate", "Across High"], ["Bus gate", "Across Mill"]
  ],
  "stages": [
    {"name": "High Street", "movements": ["High east", "High west", "Across Mill"], "clearance": 4},
    {"name": "Turn", "movements": ["High east", "High turn"], "clearance": 5},
    {"name": "Bus", "movements": ["Bus gate"], "clearance": 5},
    {"name": "Mill Lane", "movements": ["Mill north", "Across High"], "clearance": 6}
  ]
}
