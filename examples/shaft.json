{
  "stock": {"radius": 16000, "length": 62000},
  "chuck": {"jaw_radius": 24000, "jaw_length": 12000, "body_radius": 50000},
  "tolerance": 10,
  "allowance": {"radial": 300, "axial": 100},
  "profile": [
    [0, 16000], [8000, 16000], [8000, 14000],
    [16000, 14000], [16000, 9000], [20000, 9000], [20000, 14000],
    [24000, 14000], [34000, 9000],
    [40000, 9000], [40000, 7800], [41100, 7800], [41100, 9000],
    [46000, 9000], [46000, 5000], [48000, 5000], [49500, 6000],
    [59000, 6000], [60000, 5000]
  ]
}
