{
  "trainee": "Trainee 7",
  "findings": [
    {"kind": "stud", "at_mm": [200, 600]},
    {"kind": "stud", "at_mm": [800, 400]},
    {"kind": "stud", "at_mm": [1400, 800]},
    {"kind": "stud", "at_mm": [2000, 1300]},
    {"kind": "stud", "at_mm": [2600, 1400]},
    {"kind": "gap", "at_mm": [1100, 1900]},
    {"kind": "pipe", "at_mm": [1700, 160]},
    {"kind": "pipe", "at_mm": [1080, 700]},
    {"kind": "pipe", "at_mm": [2300, 900]},
    {"kind": "stud", "at_mm": [2290, 1710]}
  ]
}
