{
  "title": "A brick-faced wall from the street",
  "width_mm": 2400,
  "height_mm": 1500,
  "cell_mm": 20,
  "inside_c": 20,
  "outside_c": 2,
  "layers": [
    {"material": "drywall", "thickness_mm": 13},
    {"material": "mineral_wool", "thickness_mm": 90},
    {"material": "plywood", "thickness_mm": 12},
    {"material": "air", "thickness_mm": 25},
    {"material": "brick", "thickness_mm": 100}
  ],
  "features": [
    {"kind": "stud", "name": "Wooden stud", "layer": 2, "left_mm": 280},
    {"kind": "stud", "name": "Steel stud", "layer": 2, "left_mm": 880, "material": "steel"},
    {"kind": "gap", "name": "Boarded-up window", "layer": 2,
     "left_mm": 1600, "width_mm": 550, "bottom_mm": 700, "height_mm": 600},
    {"kind": "pipe", "name": "Radiator feed", "depth_mm": 75, "diameter_mm": 22, "water_c": 70,
     "route_mm": [[1250, 1500], [1250, 280], [2400, 280]]},
    {"kind": "cable", "name": "Space heater circuit", "depth_mm": 20, "amps": 10,
     "route_mm": [[0, 400], [580, 400], [580, 1100]]}
  ],
  "camera": {"side": "outside", "pixels": 240, "noise_c": 0.04, "blur_mm": 20, "scale_c": [2, 4]}
}
