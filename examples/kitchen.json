{
  "title": "Kitchen wall on a January morning",
  "width_mm": 2800,
  "height_mm": 2100,
  "inside_c": 21,
  "outside_c": -5,
  "layers": [
    {"material": "drywall", "thickness_mm": 13},
    {"material": "fiberglass", "thickness_mm": 90},
    {"material": "plywood", "thickness_mm": 12},
    {"material": "stucco", "thickness_mm": 20}
  ],
  "features": [
    {"kind": "stud", "name": "Stud A", "layer": 2, "left_mm": 180},
    {"kind": "stud", "name": "Stud B", "layer": 2, "left_mm": 780},
    {"kind": "stud", "name": "Doubled stud C", "layer": 2, "left_mm": 1360, "width_mm": 76},
    {"kind": "stud", "name": "Stud D", "layer": 2, "left_mm": 1980},
    {"kind": "stud", "name": "Stud E", "layer": 2, "left_mm": 2580},
    {"kind": "stud", "name": "Cabinet blocking", "layer": 2,
     "left_mm": 1436, "width_mm": 544, "bottom_mm": 1500, "height_mm": 38},
    {"kind": "gap", "name": "Slumped batt", "layer": 2,
     "left_mm": 818, "width_mm": 542, "bottom_mm": 1680},
    {"kind": "gap", "name": "Old vent hole", "layer": 2,
     "left_mm": 2230, "width_mm": 120, "bottom_mm": 1650, "height_mm": 120},
    {"kind": "pipe", "name": "Hot feed to the sink", "depth_mm": 40, "water_c": 55,
     "route_mm": [[1700, 0], [1700, 650], [2300, 650], [2300, 1050]]},
    {"kind": "pipe", "name": "Cold feed to the sink", "depth_mm": 40, "water_c": 11.5,
     "route_mm": [[1850, 0], [1850, 450], [2460, 450], [2460, 1050]]},
    {"kind": "cable", "name": "Oven circuit", "depth_mm": 25, "amps": 16,
     "route_mm": [[0, 1250], [1080, 1250], [1080, 400]]},
    {"kind": "cable", "name": "Porch light circuit", "depth_mm": 90, "amps": 0.5,
     "wire_mm2": 1.5, "diameter_mm": 8, "route_mm": [[500, 2100], [500, 500]]}
  ],
  "camera": {"noise_c": 0.08, "blur_mm": 12}
}
